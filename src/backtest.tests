import ./backlog { Milestone }
import ./helpers {
  ShortHistory, calendar_of, chance_of, count_by_listing, daily_history, draws, january, sprint,
  sprints_header,
}

fn milestone(as_of: Int, items_left: Size, reached: Int?) -> PastMilestone {
  PastMilestone {
    milestone: Milestone { name: "M", items_left },
    as_of: january(as_of),
    reached: reached.map(number => january(number)),
  }
}

test "a replay draws from the sprints up to its day, and no others" (
  earlier: ShortHistory,
  later: ShortHistory,
) {
  sprints = daily_history(draws(earlier) + draws(later))
  replayed = replay(sprints, milestone(earlier.size, 4, none), 3)
  expect replayed.outlook.history.last_end() == january(earlier.size)
  for ahead in 1..=3 {
    expect replayed.outlook.chances[ahead - 1]
      == chance_of(u64(count_by_listing(draws(earlier), 4, ahead)), u64(earlier.size.pow(ahead)))
  }
}

test "a replay draws from the sprints that were recent on its day, and no others" (
  older: ShortHistory,
  recent: ShortHistory,
  later: ShortHistory,
) {
  sprints = daily_history(draws(older) + draws(recent) + draws(later), recent: recent.size)
  replayed = replay(sprints, milestone(older.size + recent.size, 4, none), 3)
  for ahead in 1..=3 {
    expect replayed.outlook.chances[ahead - 1]
      == chance_of(u64(count_by_listing(draws(recent), 4, ahead)), u64(recent.size.pow(ahead)))
  }
}

// On January 1, this forecast is certain of January 4. The history goes on until `today`.
fn certain(today: Size, reached: Int?, horizon: Horizon = 10) -> Replay {
  replay(daily_history(List.filled(today, sprint(2, 1))), milestone(1, 3, reached), horizon)
}

fn verdict_on(today: Size, reached: Int?) -> Verdict? { certain(today, reached).judge(85)?.verdict }

test "a promise is kept up to its last day" {
  expect certain(9, reached: 4).judge(85)?.date == january(4)
  expect verdict_on(9, reached: each(2, 4)) == :kept
  expect verdict_on(9, reached: 5) == :missed
}

test "an open milestone has missed its promise once that sprint has ended" {
  expect verdict_on(3, reached: none) == :not_due
  expect verdict_on(4, reached: none) == :missed
}

test "a milestone that was reached early keeps its promise only once that's due" {
  expect verdict_on(3, reached: each(2, 3)) == :not_due
  expect verdict_on(4, reached: each(2, 3, 4)) == :kept
}

test "a replay promises nothing if its horizon is too short" {
  expect certain(9, reached: 2, horizon: 2).judge(50) is none
}

test "a certain forecast's error is the number of sprints that it was off by" {
  reached = each(2..10)
  expect certain(9, reached).error() == F64((reached - 4).abs())
}

test "a reached milestone's error covers the sprints that haven't ended too" {
  expect certain(2, reached: 2).error() == 2.0
}

test "an open milestone's error covers only the sprints that have ended" {
  expect certain(1, reached: none).error() is none
  expect certain(3, reached: none).error() == 0.0
  expect certain(5, reached: none).error() == 2.0
}

test "an uncertain forecast's error adds up the squared gaps" {
  // The chances are 1/2, 3/4 and 7/8, and the outcomes are 0, 1 and 1.
  sprints = daily_history([sprint(1, 0), sprint(0, 0), sprint(0, 0), sprint(1, 0)])
  replayed = replay(sprints, milestone(2, 1, 4), 3)
  expect replayed.error() == 1.0 / 4.0 + 1.0 / 16.0 + 1.0 / 64.0
}

// The team stopped on January 3 and 4, and so reached this milestone on the 5th and not the 3rd.
fn interrupted(announced: Int) -> Replay {
  sprints = history.parse(
    "{sprints_header}2026-01-01,1,0\n2026-01-02,1,0\n2026-01-05,1,0",
    none,
    calendar_of("break,2026-01-03,2026-01-04,{january(announced)}"),
  )
  replay(sprints, milestone(2, 1, 5), 10)
}

test "a replay knows of a break that was announced by its day" {
  replayed = interrupted(announced: each(1, 2))
  expect replayed.judge(85) == JudgedPromise { ahead: 1, date: january(5), verdict: :kept }
  expect replayed.error() == 0.0
}

test "a break that was announced later doesn't excuse a missed promise" {
  replayed = interrupted(announced: 3)
  expect replayed.judge(85) == JudgedPromise { ahead: 1, date: january(3), verdict: :missed }
  expect replayed.error() == 2.0
}

test "an open milestone is judged at every expected end that has passed, despite a later break" {
  sprints = history.parse(
    "{sprints_header}2026-01-01,1,0\n2026-01-03,0,0",
    none,
    calendar_of("break,2026-01-02,2026-01-02,"),
  )

  // Two sprints were expected by January 3, though only one was run.
  expect replay(sprints, milestone(1, 1, none), 2).error() == 2.0
  expect replay(sprints, milestone(1, 2, none), 2).judge(85)
    == JudgedPromise { ahead: 2, date: january(3), verdict: :missed }
}

test "a sprint's length is known from the start, even if a later break is in the only gap" {
  sprints = history.parse(
    "{sprints_header}2026-01-01,1,0\n2026-01-29,1,0",
    none,
    calendar_of("break,2026-01-05,2026-01-18,"),
  )
  expect replay(sprints, milestone(1, 1, 29), 10).judge(85)
    == JudgedPromise { ahead: 1, date: january(15), verdict: :missed }
}
