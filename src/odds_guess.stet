// Guesses how far ahead the futures need to be counted. Counting gets dearer very quickly with the
// horizon, so it pays to find that out in floats first. A wrong guess costs only time.
part of odds

// A `Run` that has only the rough share of futures that don't clear its backlogs.
type RoughRun { largest: Int, risk: F64 }

const cleared = RoughRun { largest: 0, risk: 0.0 }

// Any risk counts as at least this, so that one which is too small for a float isn't taken for 0.
const least_risk = 1e-30

// Returns about how many sprints it takes for the risk of not clearing `left` items to fall to
// `accepted_risk`, or the horizon if that's too short.
pub fn guess_sprints(pool: [Sprint], left: Size, accepted_risk: F64, horizon: Horizon) -> Horizon {
  require pool.size > 0
  claim result <= horizon

  draws = group_by_gain(pool)
  worst_loss = worst_loss_in(pool)

  // Even the first sprints' tables grow with the horizon, so this tries shorter ones first.
  var tried = 0
  while tried < horizon {
    tried = min(tried + tried / 4 + 1, Int(horizon))
    var runs: List<RoughRun> = [cleared, RoughRun { largest: left + tried * worst_loss, risk: 1.0 }]
    for ahead in 1..tried + 1 {
      runs = roughly_one_longer(runs, draws, pool.size, left + (tried - ahead) * worst_loss)
      index = runs.partition_point(run => run.largest < left)
      if runs[index].risk <= accepted_risk { return u32(ahead) }
    }
  }

  horizon
}

// Does in floats what `Counts.one_sprint_longer` does exactly. `runs` has to cover every backlog
// that a draw can lead to.
fn roughly_one_longer(
  runs: [RoughRun],
  draws: [Draw],
  sprints: Size,
  limit: Int,
) -> List<RoughRun> {
  var longer: List<RoughRun> = [cleared], covered = 0, cursors = List.filled(draws.size, 0)
  while covered < limit {
    var total_risk = 0.0, largest = limit
    for i, drawn in draws {
      while runs[cursors[i]].largest + drawn.gain <= covered { cursors[i] += 1 }
      run = runs[cursors[i]]
      total_risk += run.risk * F64(drawn.sprints)
      largest = min(largest, run.largest + drawn.gain)
    }

    risk = if total_risk == 0.0 { 0.0 } else { max(total_risk / F64(sprints), least_risk) }
    longer.push(RoughRun { largest, risk })
    covered = largest
  }

  longer
}
