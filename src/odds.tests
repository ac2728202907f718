import ./helpers {
  FewItems, ShortHistory, ShortHorizon, chance_of, count_by_listing, draws, sprint,
}

fn fractions(pool: [Sprint], left: Size, horizon: Horizon) -> Text {
  chances(pool, [left], horizon)[0].map(chance => chance.fraction_text()).join(" ")
}

type SmallBacklog = Int where 0 <= it <= 14

test "matches a list of every future" (
  history: ShortHistory,
  first: SmallBacklog,
  second: SmallBacklog,
  horizon: ShortHorizon,
) {
  pool = draws(history)
  found = chances(pool, [first, second], horizon)
  for i, left in [first, second] {
    for ahead in 1..=Int(horizon) {
      expect found[i][ahead - 1]
        == chance_of(u64(count_by_listing(pool, left, ahead)), u64(pool.size.pow(ahead)))
    }
  }
}

test "finished and added are drawn together" {
  // Drawn apart, 10 finished could meet 0 added, and reach the milestone at once.
  expect fractions([sprint(10, 9), sprint(1, 0)], 3, 3) == "0/1 0/1 1/1"
}

test "a milestone stays reached when the backlog grows again" {
  expect fractions([sprint(1, 0), sprint(0, 1)], 1, 5) == "1/2 1/2 5/8 5/8 11/16"
}

test "a backlog that never shrinks is never finished" {
  expect fractions([sprint(4, 4), sprint(2, 7)], 1, 2) == "0/1 0/1"
}

test "the counts stay exact when they outgrow a machine word" {
  last = chances([sprint(1, 0), sprint(0, 0)], [1], 200)[0][199]
  expect last.possible == Nat.from_u64(1).shl(200)
  expect last.favorable.add(Nat.from_u64(1)) == last.possible
}

test "one huge count doesn't make a huge table" {
  expect fractions([sprint(4_294_967_295, 0), sprint(0, 1)], 5, 2) == "1/2 3/4"
  expect fractions([sprint(0, 4_294_967_295), sprint(5, 0)], 5, 2) == "1/2 1/2"
}

test "a huge gain and a huge loss don't make a huge table" {
  // Each sprint clears the backlog or undoes one that would, as with counts of 1.
  pool = [sprint(4_000_000_000, 0), sprint(0, 4_000_000_000)]
  expect fractions(pool, 24, 5) == "1/2 1/2 5/8 5/8 11/16"
  expect chances(pool, [24], 26) == chances([sprint(1, 0), sprint(0, 1)], [1], 26)
}

// Sums of these land on each other, and just either side.
type Bulk = u32 where it <= 2
type Count = (Bulk, FewItems)
type BulkyHistory = List<(Count, Count)> where 1 <= it.size <= 4

fn total(count: Count) -> u32 { count.0 * 2_000_000_000 + count.1 }

test "matches a list of every future when small and huge counts are mixed" (
  history: BulkyHistory,
  backlog: Count,
  horizon: ShortHorizon,
) {
  pool = history.map(pair => sprint(total(pair.0), total(pair.1)))
  found = chances(pool, [total(backlog)], horizon)[0]
  for ahead in 1..=Int(horizon) {
    expect found[ahead - 1]
      == chance_of(u64(count_by_listing(pool, total(backlog), ahead)), u64(pool.size.pow(ahead)))
  }
}

test "a guess doesn't take a tiny risk for certainty" {
  expect guess_sprints([sprint(1, 0), sprint(0, 0)], 1, 0.0, 1200) == 1200
}
