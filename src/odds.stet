// Counts the futures in which a milestone is reached.
//
// A future is a sequence of past sprints, drawn with replacement, so all futures of one length are
// equally likely. They're far too many to list, but how one goes on depends only on how many items
// are left. So the counts for each length follow from those for the length before, and one pass
// serves every milestone.
part odds_proofs

import big { Nat, power }
import ./chance { Chance }

pub data Sprint { finished: u32, added: u32 }

// How many sprints to look ahead.
pub type Horizon = u32 where it >= 1, "must be at least 1"

// The definition of a forecast: how many of the futures that are `ahead` sprints long get `left`
// down to nothing at the end of some sprint.
pub spec fn futures_reaching(past: [Sprint], left: Int, ahead: Int) -> Int {
  if left <= 0 { return power(past.size, ahead) }
  if ahead <= 0 { return 0 }
  past.sum(drawn => futures_reaching(past, left_after(drawn, left), ahead - 1))
}

// Both counts come from the one sprint that's drawn.
pub spec fn left_after(drawn: Sprint, left: Int) -> Int { left - drawn.finished + drawn.added }

// True if `chances[i]` is the exact chance of reaching a milestone within i + 1 sprints.
pub spec fn is_exact(chances: [Chance], past: [Sprint], left: Int) -> Bool {
  every i, chance in chances {
    chance.favorable.value() == futures_reaching(past, left, i + 1)
      and chance.possible.value() == power(past.size, i + 1)
  }
}

// Takes the number of items that are left for each milestone, and returns each one's chances of
// being reached by each sprint up to the horizon.
pub fn chances(past: [Sprint], items_left: [Size], horizon: Horizon) -> List<List<Chance>> {
  require past.size > 0
  claim result.size == items_left.size
  claim every i, left in items_left {
    result[i].size == horizon and is_exact(result[i], past, left)
  }

  best_gain = past.map(sprint => max(sprint.gain(), 0)).max() else panic("there's a past sprint")
  worst_loss = past.map(sprint => max(-sprint.gain(), 0)).max() else panic("there's a past sprint")
  farthest = items_left.max() else return []

  var by_milestone = List.filled(items_left.size, List<Chance>())
  var counts = Counts { possible: Nat.from_u64(1), favorable: [] }
  for ahead in 1..Int(horizon) + 1 {
    invariant is_right(counts, past, ahead - 1, farthest + (horizon - ahead + 1) * worst_loss)
    invariant by_milestone.size == items_left.size
    invariant every i, left in items_left {
      by_milestone[i].size == ahead - 1 and is_exact(by_milestone[i], past, left)
    }

    // These futures are the last `ahead` sprints before the horizon. A backlog needs a count only
    // if it could build up before them, and could then be cleared.
    largest_met = farthest + (horizon - ahead) * worst_loss
    largest_cleared = ahead * best_gain
    longer = counts.one_sprint_longer(past, min(largest_met, largest_cleared))
    proof step_is_right(counts, longer, past, ahead, largest_met, best_gain, worst_loss)
    counts = longer
    counts.add_chances(items_left, edit by_milestone)
  }

  by_milestone
}

// How much the sprint shrank the backlog, which is negative if it grew.
fn Sprint.gain(self) -> Int { Int(@finished) - @added }

// The futures of one length. `favorable[i]` of them clear a backlog of i + 1 items.
type Counts { possible: Nat, favorable: List<Nat> }

const no_futures = Nat.zero()

fn Counts.reaching(self, left: Int) -> read Nat {
  claim result.value() == count_for(self, left)

  if left <= 0 { return @possible }
  if left <= @favorable.size { @favorable[left - 1] } else { no_futures }
}

fn Counts.add_chances(self, items_left: [Size], edit by_milestone: [List<Chance>]) {
  require by_milestone.size == items_left.size
  claim every i, left in items_left {
    by_milestone[i].size == (old by_milestone)[i].size + 1
      and by_milestone[i][..(old by_milestone)[i].size] == (old by_milestone)[i]
      and by_milestone[i][(old by_milestone)[i].size].favorable.value() == count_for(self, left)
      and by_milestone[i][(old by_milestone)[i].size].possible == @possible
  }

  for i, left in items_left {
    by_milestone[i].push(Chance { favorable: @reaching(left), possible: @possible })
  }
}

// Puts one more draw in front of these futures, for backlogs of up to `largest` items.
fn Counts.one_sprint_longer(self, past: [Sprint], largest: Size) -> Counts {
  claim result.favorable.size == largest and follows(self, result, past)

  var favorable = List<Nat>()
  for i in 0..largest { favorable.push(@reaching_after_draw(past, i + 1)) }
  Counts { possible: @possible.mul(Nat.from_u64(u64(past.size))), favorable }
}

fn Counts.reaching_after_draw(self, past: [Sprint], left: Int) -> Nat {
  claim result.value() == count_after_draw(self, past, left)

  var total = Nat.zero()
  for drawn in past { total = total.add(@reaching(left - drawn.gain())) }

  total
}
