import ./calendar { Calendar }
import ./helpers { calendar_of, chance_of, day, sprints_header }

// Each sprint is a coin toss between clearing the backlog and leaving it.
fn coin_toss(
  last_days: (Str, Str),
  horizon: Horizon,
  calendar: Calendar = Calendar.empty(),
) -> Forecast {
  sprints = history.parse("{sprints_header}{last_days.0},1,0\n{last_days.1},0,0\n", none, calendar)
  for_milestones(sprints, [Milestone { name: "M", items_left: 1 }], horizon)[0]
}

test "a promise has its own sprint's date and chance" {
  outlook = coin_toss(("2027-12-18", "2028-01-18"), 3)
  expect outlook.promise(75)
    == FutureSprint { ahead: 2, date: day("2028-03-20"), chance: chance_of(3, 4) }
  expect outlook.promise(87.5)?.ahead == 3
  expect outlook.promise(87.51) is none
}

test "a promise may be for the last day of 9999, but no later" {
  outlook = coin_toss(("9999-12-29", "9999-12-30"), 2)
  expect outlook.promise(50)?.date == day("9999-12-31")
  expect outlook.promise(75) fails history.BeyondYear9999 {}
}

test "a sprint that ends in a freeze has the chance of the one before, or 0 if it's the first" {
  freezes = calendar_of("freeze,2027-01-03,2027-01-03,\nfreeze,2027-01-05,2027-01-06,")
  outlook = coin_toss(("2027-01-01", "2027-01-02"), 5, freezes)
  expect outlook.chances.map(by_then => by_then.fraction_text())
    == ["0/1", "3/4", "3/4", "3/4", "31/32"]
  expect outlook.promise(0.01)?.date == day("2027-01-04")
  expect outlook.promise(75.01)?.date == day("2027-01-07")
}

test "a freeze between two sprint ends changes nothing" {
  freeze = calendar_of("freeze,2027-01-16,2027-01-28,")
  expect coin_toss(("2027-01-01", "2027-01-15"), 1, freeze).chances == [chance_of(1, 2)]
}

test "a break can move a sprint's end into a freeze, or out of one" {
  (frozen_day, promised) = each(("2027-01-29", "2027-02-05"), ("2027-02-05", "2027-02-19"))
  both = calendar_of("break,2027-01-18,2027-01-24,\nfreeze,{frozen_day},{frozen_day},")
  expect coin_toss(("2027-01-01", "2027-01-15"), 2, both).promise(50)?.date == day(promised)
}

test "nothing is promised if a freeze outlasts the horizon" {
  endless = calendar_of("freeze,2026-01-01,9999-12-31,")
  expect coin_toss(("2027-01-01", "2027-01-15"), 26, endless).promise(0.01) is none
}
