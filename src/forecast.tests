import ./helpers { chance_of, day }

// Each sprint is a coin toss between clearing the backlog and leaving it.
fn coin_toss(last_days: (Str, Str), horizon: Horizon) -> Forecast {
  past = history.parse("ended,finished,added\n{last_days.0},1,0\n{last_days.1},0,0\n", none)
  for_milestones(past, [Milestone { name: "M", items_left: 1 }], horizon)[0]
}

test "a promise has its own sprint's date and chance" {
  outlook = coin_toss(("2027-12-18", "2028-01-18"), 3)
  expect outlook.promise(75)
    == FutureSprint { ahead: 2, date: day("2028-03-20"), chance: chance_of(3, 4) }
  expect outlook.promise(87.5)?.ahead == 3
  expect outlook.promise(87.51) is none
}

test "a promise may be for the calendar's last day, but no later" {
  outlook = coin_toss(("9999-12-29", "9999-12-30"), 2)
  expect outlook.promise(50)?.date == day("9999-12-31")
  expect outlook.promise(75) fails history.BeyondCalendar {}
}
