import ./helpers { calendar_of, day, sprint, sprints_header }

fn problem(
  text: Str,
  given_days: SprintDays? = none,
  calendar: Calendar = Calendar.empty(),
) -> Text {
  _ = parse(text, given_days, calendar) catch e { return e.message }
  "accepted"
}

test "future sprints are as long as the past ones" {
  history = parse("{sprints_header}2028-02-11,8,3\n2028-02-18,0,5\n", none)
  expect history.draws() == [sprint(8, 3), sprint(0, 5)]
  expect "{history.future_end(1)} {history.future_end(2)}" == "2028-02-25 2028-03-03"
}

test "a single sprint needs its length" {
  expect "{parse("{sprints_header}2026-01-09,8,3", 10).future_end(1)}" == "2026-01-19"
  expect problem("{sprints_header}2026-01-09,8,3")
    == "there's only one sprint, so give its length with --sprint-days"
}

test "no sprint ends after the year 9999" {
  history = parse("{sprints_header}9999-12-17,8,3", 14)
  expect "{history.future_end(1)}" == "9999-12-31"
  expect history.future_end(each(2, Int.max_value())) fails BeyondYear9999 {}
}

test "a sprint that's missing, repeated or out of order is refused" {
  start = "{sprints_header}2026-01-09,8,3\n2026-01-23,8,3\n"
  expect problem("{start}2026-02-20,8,3")
    == "line 4: this is a 28-day sprint, but 14-day sprints were expected"
  expect problem("{start}2026-02-05,8,3")
    == "line 4: this is a 13-day sprint, but 14-day sprints were expected"
  expect problem(start, 7) == "line 3: this is a 14-day sprint, but 7-day sprints were expected"
  expect problem("{start}{each("2026-01-23", "2026-01-09")},8,3")
    == "line 4: list each sprint once, with the oldest first"
}

test "a file with no sprints is refused" {
  expect problem(each("", sprints_header)) == "there are no sprints to draw from"
}

test "the history as of a day has the sprints that had ended by its close" {
  history = parse("{sprints_header}2026-01-09,8,3\n2026-01-23,0,5\n", none)
  expect history.as_of(day("2026-01-08")) is none
  expect history.as_of(day(each("2026-01-09", "2026-01-22")))?.draws() == [sprint(8, 3)]
  expect history.as_of(day(each("2026-01-23", "9999-12-31"))) == history
}

test "a century is a leap year only every 400 years" {
  expect "{parse("{sprints_header}2100-02-15,8,3", 14).future_end(1)}" == "2100-03-01"
  expect "{parse("{sprints_header}2400-02-15,8,3", 14).future_end(1)}" == "2400-02-29"
}

const holidays = "break,2026-12-21,2027-01-03,\nbreak,2027-01-22,2027-01-28,"

test "a break's days belong to no sprint, past or future" {
  history = parse("{sprints_header}2026-12-11,3,1\n2027-01-08,2,1", none, calendar_of(holidays))
  expect history.sprint_days == 14
  expect "{history.future_end(1)} {history.future_end(2)}" == "2027-01-29 2027-02-12"
}

test "sprints have to be evenly spaced by the days outside breaks" {
  expect problem(
    "{sprints_header}2026-11-13,3,1\n2026-12-11,3,1\n2027-01-08,2,1",
    none,
    calendar_of(holidays),
  ) == "line 4: this is a 14-day sprint, but 28-day sprints were expected"
  expect problem("{sprints_header}2026-12-11,3,1\n2027-01-08,2,1", 28, calendar_of(holidays))
    == "line 3: this is a 14-day sprint, but 28-day sprints were expected"
  expect problem("{sprints_header}2027-01-08,3,1\n2026-12-11,2,1", none, calendar_of(holidays))
    == "line 3: list each sprint once, with the oldest first"
}

test "no sprint may end inside a break, even the first" {
  ended = each("2026-12-21", "2027-01-03")
  expect problem("{sprints_header}{ended},3,1", 14, calendar_of(holidays))
    == "line 2: this sprint ends inside a break"
  expect problem("{sprints_header}2026-12-06,3,1\n{ended},3,1", 14, calendar_of(holidays))
    == "line 3: this sprint ends inside a break"
}

const three_sprints = "{sprints_header}2026-11-27,9,0\n2026-12-11,3,1\n2026-12-25,2,4"

test "only the recent sprints are drawn from, or all if there are no more" {
  expect parse(three_sprints, none, recent: 1).draws() == [sprint(2, 4)]
  expect parse(three_sprints, none, recent: 2).draws() == [sprint(3, 1), sprint(2, 4)]
  expect parse(three_sprints, none, recent: each(3, 4, 4_294_967_295)).draws()
    == [sprint(9, 0), sprint(3, 1), sprint(2, 4)]
}

test "the history as of a day draws from the sprints that were recent then" {
  history = parse(three_sprints, none, recent: 2)
  expect history.as_of(day("2026-11-27"))?.draws() == [sprint(9, 0)]
  expect history.as_of(day("2026-12-11"))?.draws() == [sprint(9, 0), sprint(3, 1)]
  expect history.as_of(day("2026-12-25"))?.draws() == [sprint(3, 1), sprint(2, 4)]
}

test "a break doesn't use up a recent sprint" {
  text = "{sprints_header}2026-11-27,9,0\n2026-12-11,3,1\n2027-01-08,2,4"
  expect parse(text, none, calendar_of(holidays), recent: 2).draws() == [sprint(3, 1), sprint(2, 4)]
}

test "the older sprints still give the length, and still have to be evenly spaced" {
  expect parse(three_sprints, none, recent: 1).sprint_days == 14
  expect parse("{three_sprints}\n2027-01-01,1,0\n2027-01-08,1,0", none, recent: 1) fails Invalid {
    message: "line 5: this is a 7-day sprint, but 14-day sprints were expected",
  }
}
