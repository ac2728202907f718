import ./helpers { ShortHistory, ShortHorizon, chance_of, count_by_listing, sprint }

fn fractions(past: [Sprint], left: Size, horizon: Horizon) -> Text {
  chances(past, [left], horizon)[0].map(chance => chance.fraction_text()).join(" ")
}

type SmallBacklog = Int where 0 <= it <= 14

test "matches a list of every future" (
  history: ShortHistory,
  first: SmallBacklog,
  second: SmallBacklog,
  horizon: ShortHorizon,
) {
  found = chances(history.map(pair => sprint(pair.0, pair.1)), [first, second], horizon)
  for i, left in [first, second] {
    for ahead in 1..=Int(horizon) {
      expect found[i][ahead - 1]
        == chance_of(u64(count_by_listing(history, left, ahead)), u64(history.size.pow(ahead)))
    }
  }
}

test "finished and added are drawn together" {
  // Drawn apart, 10 finished could meet 0 added, and reach the milestone at once.
  expect fractions([sprint(10, 9), sprint(1, 0)], 3, 3) == "0/1 0/1 1/1"
}

test "a milestone stays reached when the backlog grows again" {
  expect fractions([sprint(1, 0), sprint(0, 1)], 1, 5) == "1/2 1/2 5/8 5/8 11/16"
}

test "a backlog that never shrinks is never finished" {
  expect fractions([sprint(4, 4), sprint(2, 7)], 1, 2) == "0/1 0/1"
}

test "the counts stay exact when they outgrow a machine word" {
  last = chances([sprint(1, 0), sprint(0, 0)], [1], 200)[0][199]
  expect last.possible == Nat.from_u64(1).shl(200)
  expect last.favorable.add(Nat.from_u64(1)) == last.possible
}

test "one huge count doesn't make a huge table" {
  expect fractions([sprint(4_294_967_295, 0), sprint(0, 1)], 5, 2) == "1/2 3/4"
  expect fractions([sprint(0, 4_294_967_295), sprint(5, 0)], 5, 2) == "1/2 1/2"
}
