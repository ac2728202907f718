import ./helpers { calendar_of, day }

fn problem(rows: Str) -> Text {
  _ = calendar_of(rows) catch e { return e.message }
  "accepted"
}

test "rows may come in any order or case, and may repeat" {
  freeze = "Freeze,2027-03-22,2027-04-11,2027-01-05\n"
  periods = calendar_of("{freeze}BREAK,2027-02-06,2027-02-19,2026-11-02\n{freeze}").periods
  expect periods.map(period => period.kind) == [:break, :freeze, :freeze]
  expect (periods[0].from, periods[0].to, periods[0].announced)
    == (day("2027-02-06"), day("2027-02-19"), day("2026-11-02"))
}

test "a blank announced is the period's first day" {
  expect calendar_of("break,2027-02-06,2027-02-19,").periods[0].announced == day("2027-02-06")
}

test "a period may be announced, start and end on one day" {
  expect problem("break,2027-02-06,2027-02-06,2027-02-06") == "accepted"
}

test "a bad row is refused by its line and column" {
  expect problem("{each("holiday", "")},2027-02-06,2027-02-19,")
    == "line 2: kind must be break or freeze"
  expect problem("break,2027-02-06,2027-02-05,") == "line 2: to can't be before from"
  expect problem("freeze,2027-02-06,2027-02-19,2027-02-07")
    == "line 2: announced can't be after from"
  expect problem("break,,2027-02-19,") == "line 2: from must be a date such as 2026-01-31"
  expect problem("break,2027-02-06,,") == "line 2: to must be a date such as 2026-01-31"
  expect problem("break,2027-02-06,2027-02-19,soon")
    == "line 2: announced must be a date such as 2026-01-31"
}

test "a calendar with no rows is refused" {
  expect problem("") == "there are no breaks or freezes, so leave out --calendar"
}

test "a period holds its first and last days" {
  frozen = calendar_of("freeze,2027-02-06,2027-02-19,")
  expect frozen.has(:freeze, day(each("2027-02-06", "2027-02-19")))
  expect not frozen.has(:freeze, day(each("2027-02-05", "2027-02-20")))
  expect not frozen.has(:break, day("2027-02-06"))
}

test "a 14-day sprint ends on the day that completes its length" {
  (rows, end) = each(
    ("break,2027-02-05,2027-02-11,", "2027-02-12"),
    ("break,2027-02-06,2027-02-12,", "2027-02-05"),
    ("break,2027-01-23,2027-01-23,", "2027-02-06"),
    ("break,2027-01-01,2027-01-21,", "2027-02-05"),
    ("freeze,2027-02-05,2027-02-11,", "2027-02-05"),
    ("freeze,2027-02-01,2027-02-20,\nbreak,2027-02-05,2027-02-11,", "2027-02-12"),
    ("break,2027-02-05,2027-02-11,\nbreak,2027-02-05,2027-02-11,", "2027-02-12"),
    ("break,2027-02-06,2027-02-07,\nbreak,2027-02-05,2027-02-11,", "2027-02-12"),
    ("break,2027-02-08,2027-02-18,\nbreak,2027-02-05,2027-02-11,", "2027-02-19"),
    ("break,2027-02-12,2027-02-18,\nbreak,2027-02-05,2027-02-11,", "2027-02-19"),
    ("break,2027-02-05,9999-12-30,", "9999-12-31"),
  )
  expect calendar_of(rows).plus_work_days(day("2027-01-22"), 14) == day(end)
  expect calendar_of(rows).work_days_between(day("2027-01-22"), day(end)) == 14
}

test "there's no work day after a break that runs to the end of 9999" {
  endless = calendar_of("break,2027-02-05,9999-12-31,")
  expect endless.plus_work_days(day("2027-01-22"), each(14, Int.max_value())) is none
}
