// Work goes on in a freeze, but no milestone is reached at a sprint that ends inside one.
import big { Nat }
import ./chance { Chance }
import ./history { History, is_frozen }

// Turns the chances that a milestone's work is done into the chances that it's reached. Work that's
// done stays done while it waits, so a sprint that ends outside the freezes keeps its chance.
pub fn wait_out(take chances: List<Chance>, history: History) -> List<Chance> {
  claim result.size == (old chances).size and are_held(result, old chances, history, result.size)

  for i in 0..chances.size {
    invariant every later in i..chances.size { chances[later] == (old chances)[later] }

    if history.ends_in_freeze(i + 1) {
      chances[i] = if i == 0 { no_chance() } else { chances[i - 1] }
    }
  }

  chances
}

fn no_chance() -> Chance { Chance { favorable: Nat.zero(), possible: Nat.from_u64(1) } }

// The latest of the next `ahead` sprints that ends outside every freeze, or 0 if none does.
pub spec fn last_unfrozen(history: History, ahead: Int) -> Int {
  claim 0 <= result <= max(ahead, 0)

  if ahead <= 0 { return 0 }
  if is_frozen(history, ahead) { last_unfrozen(history, ahead - 1) } else { ahead }
}

// True if each of the first `count` chances is the one that `work_done` has for the last unfrozen
// sprint up to it.
pub spec fn are_held(chances: [Chance], work_done: [Chance], history: History, count: Int) -> Bool {
  count <= chances.size and count <= work_done.size and every i in 0..count {
    sprints = last_unfrozen(history, i + 1)
    if sprints == 0 {
      chances[i].favorable.value() == 0 and chances[i].possible.value() == 1
    } else {
      chances[i] == work_done[sprints - 1]
    }
  }
}
