import ./helpers { ShortHistory, calendar_of, daily_history, draws, january, sprint }

type Backlog = Int where 1 <= it <= 20
type SprintsAhead = Int where 1 <= it <= 22

fn sprints_counted(counts: ShortHistory, level: Confidence, horizon: Horizon) -> Int {
  milestone = Milestone { name: "M", items_left: 1 }
  until_promised(daily_history(draws(counts)), [milestone], [level], horizon)[0].chances.size
}

test "the counting stops at the last promise, or at the horizon if one is missing" (
  counts: ShortHistory,
  backlogs: [Backlog; 2],
  freeze: (SprintsAhead, SprintsAhead),
) {
  from = january(counts.size + min(freeze.0, freeze.1))
  to = january(counts.size + max(freeze.0, freeze.1))
  sprints = daily_history(draws(counts), calendar_of("freeze,{from},{to},"))
  milestones = backlogs.map(items_left => Milestone { name: "M", items_left })
  usual: List<Confidence> = [25, 50, 75, 95, 100]
  levels = usual[..each(1..6)]

  last_promises = forecast.for_milestones(sprints, milestones, 30)
    .map(whole => whole.promise(levels[levels.size - 1])?.ahead else 30)
  for outlook in until_promised(sprints, milestones, levels, 30) {
    expect outlook.chances.size == last_promises.max()
  }
}

test "a chance that only comes ever closer to the level is counted to the horizon" {
  expect sprints_counted([(1, 0), (0, 1), (0, 1)], 50, 700) == 700
  expect sprints_counted([(1, 0), (0, 0)], 100, 1200) == 1200
}

test "a chance that's a hair below the level waits for just one sprint more" {
  // Half of the 41-sprint futures have 21 fast sprints, but a few of those are an item short.
  sprints = daily_history([sprint(0, 0), sprint(1, 0), sprint(100, 0), sprint(101, 0)])
  outlook = until_promised(sprints, [Milestone { name: "M", items_left: 2101 }], [50], 9999)[0]
  expect outlook.chances.size == 42
  expect outlook.promise(50)?.ahead == 42
}
