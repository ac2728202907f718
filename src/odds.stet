// Counts the futures in which a milestone is reached.
//
// A future is a sequence of past sprints, drawn with replacement, so all futures of one length are
// equally likely. They're far too many to list, but how one goes on depends only on how many items
// are left. So the counts for each length follow from those for the length before, and one pass
// serves every milestone.
import big { Nat }
import ./chance { Chance }

pub data Sprint { finished: u32, added: u32 }

// How many sprints to look ahead.
pub type Horizon = u32 where it >= 1, "must be at least 1"

// Takes the number of items that are left for each milestone, and returns each one's chances of
// being reached by each sprint up to the horizon.
pub fn chances(past: [Sprint], items_left: [Size], horizon: Horizon) -> List<List<Chance>> {
  require past.size > 0

  best_gain = past.map(sprint => max(sprint.gain(), 0)).max() else panic("there's a past sprint")
  worst_loss = past.map(sprint => max(-sprint.gain(), 0)).max() else panic("there's a past sprint")
  farthest = items_left.max() else return []

  var by_milestone = List.filled(items_left.size, List<Chance>())
  var counts = Counts { possible: Nat.from_u64(1), favorable: [] }
  for ahead in 1..Int(horizon) + 1 {
    // No larger backlog can be cleared in time, or can have built up before this many remain.
    largest = min(ahead * best_gain, farthest + (horizon - ahead) * worst_loss)
    counts = counts.one_sprint_longer(past, largest)
    for i, left in items_left { by_milestone[i].push(counts.chance(left)) }
  }

  by_milestone
}

// How much the sprint shrank the backlog, which is negative if it grew.
fn Sprint.gain(self) -> Int { Int(@finished) - @added }

// The futures of one length. `favorable[i]` of them clear a backlog of i + 1 items.
type Counts { possible: Nat, favorable: List<Nat> }

const no_futures = Nat.zero()

fn Counts.reaching(self, left: Int) -> read Nat {
  if left <= 0 {
    @possible
  } else if left <= @favorable.size {
    @favorable[left - 1]
  } else {
    no_futures
  }
}

fn Counts.chance(self, left: Int) -> Chance {
  Chance { favorable: @reaching(left), possible: @possible }
}

// Puts one more draw in front of these futures, for backlogs of up to `largest` items.
fn Counts.one_sprint_longer(self, past: [Sprint], largest: Int) -> Counts {
  Counts {
    possible: @possible.mul(Nat.from_u64(u64(past.size))),
    favorable: List.filled_by(largest, i => @reaching_after_draw(past, i + 1)),
  }
}

fn Counts.reaching_after_draw(self, past: [Sprint], left: Int) -> Nat {
  var total = Nat.zero()
  for drawn in past { total = total.add(@reaching(left - drawn.gain())) }
  total
}
