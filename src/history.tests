import ./helpers { day, sprint }

const header = "ended,finished,added\n"

fn problem(text: Str, given_days: SprintDays? = none) -> Text {
  _ = parse(text, given_days) catch e { return e.message }
  "accepted"
}

test "future sprints are as long as the past ones" {
  history = parse("{header}2028-02-11,8,3\n2028-02-18,0,5\n", none)
  expect history.draws() == [sprint(8, 3), sprint(0, 5)]
  expect "{history.future_end(1)} {history.future_end(2)}" == "2028-02-25 2028-03-03"
}

test "a single sprint needs its length" {
  expect "{parse("{header}2026-01-09,8,3", 10).future_end(1)}" == "2026-01-19"
  expect problem("{header}2026-01-09,8,3")
    == "there's only one sprint, so give its length with --sprint-days"
}

test "the calendar ends with the year 9999" {
  history = parse("{header}9999-12-17,8,3", 14)
  expect "{history.future_end(1)}" == "9999-12-31"
  expect history.future_end(each(2, Int.max_value())) fails BeyondCalendar {}
}

test "a sprint that's missing, repeated or out of order is refused" {
  start = "{header}2026-01-09,8,3\n2026-01-23,8,3\n"
  expect problem("{start}2026-02-20,8,3")
    == "line 4: this is a 28-day sprint, but 14-day sprints were expected"
  expect problem("{start}2026-02-05,8,3")
    == "line 4: this is a 13-day sprint, but 14-day sprints were expected"
  expect problem(start, 7) == "line 3: this is a 14-day sprint, but 7-day sprints were expected"
  expect problem("{start}{each("2026-01-23", "2026-01-09")},8,3")
    == "line 4: list each sprint once, with the oldest first"
}

test "a file with no sprints is refused" {
  expect problem(each("", header)) == "there are no sprints to draw from"
}

test "the history as of a day has the sprints that had ended by its close" {
  history = parse("{header}2026-01-09,8,3\n2026-01-23,0,5\n", none)
  expect history.as_of(day("2026-01-08")) is none
  expect history.as_of(day(each("2026-01-09", "2026-01-22")))?.draws() == [sprint(8, 3)]
  expect history.as_of(day(each("2026-01-23", "9999-12-31"))) == history
}

test "a century is a leap year only every 400 years" {
  expect "{parse("{header}2100-02-15,8,3", 14).future_end(1)}" == "2100-03-01"
  expect "{parse("{header}2400-02-15,8,3", 14).future_end(1)}" == "2400-02-29"
}
