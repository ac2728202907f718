// Counts the futures in which a milestone is reached.
//
// A future is a sequence of past sprints, drawn from a `pool` with replacement, so all futures of
// one length are equally likely. They're far too many to list, but how one goes on depends only on
// how many items are left. So the counts for each length follow from those for the length before,
// and one pass serves every milestone. Backlogs of neighboring sizes often have the same count, so
// the table holds runs of sizes. That keeps it small when the history has huge counts.
part odds_guess, odds_proofs

import big { Nat, power }
import ./chance { Chance }

pub data Sprint { finished: u32, added: u32 }

// How many sprints to look ahead.
pub type Horizon = u32 where it >= 1, "must be at least 1"

// The definition of a forecast: how many of the futures that are `ahead` sprints long get `left`
// down to nothing at the end of some sprint.
pub spec fn futures_reaching(pool: [Sprint], left: Int, ahead: Int) -> Int {
  if left <= 0 { return power(pool.size, ahead) }
  if ahead <= 0 { return 0 }
  pool.sum(drawn => futures_reaching(pool, left_after(drawn, left), ahead - 1))
}

// Both counts come from the one sprint that's drawn.
pub spec fn left_after(drawn: Sprint, left: Int) -> Int { left - drawn.finished + drawn.added }

// True if `chances[i]` is the exact chance of reaching a milestone within i + 1 sprints.
pub spec fn is_exact(chances: [Chance], pool: [Sprint], left: Int) -> Bool {
  every i, chance in chances {
    chance.favorable.value() == futures_reaching(pool, left, i + 1)
      and chance.possible.value() == power(pool.size, i + 1)
  }
}

// Takes the number of items that are left for each milestone, and returns each one's chances of
// being reached by each sprint up to the horizon.
pub fn chances(pool: [Sprint], items_left: [Size], horizon: Horizon) -> List<List<Chance>> {
  require pool.size > 0
  claim result.size == items_left.size
  claim every i, left in items_left {
    result[i].size == horizon and is_exact(result[i], pool, left)
  }

  worst_loss = worst_loss_in(pool)
  farthest = items_left.max() else return []

  draws = group_by_gain(pool)
  var by_milestone = List.filled(items_left.size, List<Chance>())
  var counts = Counts { possible: Nat.from_u64(1), runs: [] }
  for ahead in 1..Int(horizon) + 1 {
    invariant is_right(counts, pool, ahead - 1, farthest + (horizon - ahead + 1) * worst_loss)
    invariant by_milestone.size == items_left.size
    invariant every i, left in items_left {
      by_milestone[i].size == ahead - 1 and is_exact(by_milestone[i], pool, left)
    }

    // These futures are the last `ahead` sprints before the horizon. A backlog needs a count only
    // if it could build up before them.
    largest_met = farthest + (horizon - ahead) * worst_loss
    longer = counts.one_sprint_longer(draws, pool.size, largest_met)
    proof step_is_right(counts, longer, pool, draws, ahead, largest_met, worst_loss)
    counts = longer
    counts.add_chances(items_left, edit by_milestone)
  }

  by_milestone
}

// How much the sprint shrank the backlog, which is negative if it grew.
fn Sprint.gain(self) -> Int { Int(@finished) - @added }

fn worst_loss_in(pool: [Sprint]) -> Int {
  pool.map(sprint => max(-sprint.gain(), 0)).max() else panic("there's a past sprint")
}

// `sprints` of the past sprints had this gain, and so all lead to the same backlog.
type Draw { gain: Int, sprints: Size }

fn group_by_gain(pool: [Sprint]) -> List<Draw> {
  claim stands_for(result, pool)

  by_gain = pool.group_by(sprint => sprint.gain())
  draws = by_gain.entry_list().map(entry => Draw { gain: entry.key, sprints: entry.value.size })
  prove every counts: Counts {
    every left: Int {
      count_after_draw(counts, draws, left) == count_after_sprint(counts, pool, left)
    }
  } by {
    grouping_keeps_count(counts, pool, by_gain, left)
  }

  draws
}

// Adds `count` futures for each of the draw's sprints.
fn Draw.add_to(self, total: Nat, count: Nat) -> Nat {
  claim result.value() == total.value() + @sprints * count.value()

  if @sprints == 1 { total.add(count) } else { total.add(count.mul(Nat.from_u64(u64(@sprints)))) }
}

// The futures of one length. The runs go up from a backlog of 1 item, with no gaps.
type Counts { possible: Nat, runs: List<Run> }
  claim every i in 0..@runs.size {
    every j in 0..i { @runs[j].largest < @runs[i].largest }
  }

// `favorable` futures clear any backlog that's above the previous run, and at most `largest` items.
type Run { largest: Int, favorable: Nat }

const no_futures = Nat.zero()

fn Counts.reaching(self, left: Int) -> read Nat {
  claim result.value() == count_for(self, left)

  if left <= 0 { return @possible }
  index = @runs.partition_point(run => run.largest < left)
  if index < @runs.size { @runs[index].favorable } else { no_futures }
}

fn Counts.add_chances(self, items_left: [Size], edit by_milestone: [List<Chance>]) {
  require by_milestone.size == items_left.size
  claim every i, left in items_left {
    by_milestone[i].size == (old by_milestone)[i].size + 1
      and by_milestone[i][..(old by_milestone)[i].size] == (old by_milestone)[i]
      and by_milestone[i][(old by_milestone)[i].size].favorable.value() == count_for(self, left)
      and by_milestone[i][(old by_milestone)[i].size].possible == @possible
  }

  for i, left in items_left {
    by_milestone[i].push(Chance { favorable: @reaching(left), possible: @possible })
  }
}

// Puts one more draw in front of these futures, for backlogs of up to `largest` items.
fn Counts.one_sprint_longer(self, draws: [Draw], sprints: Size, largest: Int) -> Counts {
  claim follows(self, result, draws, sprints, largest)

  var runs = List<Run>(), covered = 0, cursors = List.filled(draws.size, 0)
  while covered < largest {
    invariant covered >= 0 and every run in runs { run.largest <= covered }

    invariant every left in 1..covered + 1 {
      is_covered(runs, left) and count_in(runs, left) == count_after_draw(self, draws, left)
    }

    // No cursor has passed the run that its draw leads into next.
    invariant are_cursors(self, draws, covered + 1, cursors)

    run = @run_after_draw(draws, covered + 1, largest, edit cursors)
    covered = run.largest
    runs.push(run)
  }

  Counts { possible: @possible.mul(Nat.from_u64(u64(sprints))), runs }
}

// Returns the longer futures' run that starts at `left`. It ends as soon as any draw would lead
// into another run of this table. Each draw's cursor is the run that it last led into, which saves
// a search, since `left` only grows.
fn Counts.run_after_draw(self, draws: [Draw], left: Int, limit: Int, edit cursors: [Int]) -> Run {
  proved require left <= limit, are_cursors(self, draws, left, cursors)
  claim left <= result.largest and are_cursors(self, draws, left, cursors)
  claim every size in left..result.largest + 1 {
    result.favorable.value() == count_after_draw(self, draws, size)
  }

  var favorable = Nat.zero(), largest = limit
  for i, drawn in draws {
    invariant every size in left..largest + 1 {
      favorable.value() == count_after_draw(self, draws[..i], size)
    }

    if left <= drawn.gain {
      favorable = drawn.add_to(favorable, @possible)
      largest = min(largest, drawn.gain)
      continue
    }

    index = @find_run(left - drawn.gain, cursors[i])
    cursors[i] = index
    if index < @runs.size {
      favorable = drawn.add_to(favorable, @runs[index].favorable)
      largest = min(largest, @runs[index].largest + drawn.gain)
    }
  }

  Run { largest, favorable }
}

// Returns the index of the run that holds `left`, or the number of runs if it's above them all.
fn Counts.find_run(self, left: Int, from: Int) -> Int {
  proved require is_cursor(@runs, left, from)
  claim is_cursor(@runs, left, result)
  claim if result < @runs.size {
    left <= @runs[result].largest and every size in left..@runs[result].largest + 1 {
      count_in(@runs, size) == @runs[result].favorable.value()
    }
  } else {
    every size: Int { size < left or count_in(@runs, size) == 0 }
  }

  var index = from
  while index < @runs.size and @runs[index].largest < left { index += 1 }
  index
}
