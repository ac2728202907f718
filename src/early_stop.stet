// Counts futures only as far as the last promise, since the work grows quickly with the horizon.
//
// That sprint is guessed in floats, and a wrong guess costs only time. The chances up to it are
// counted exactly, and are used only if they make every promise, so a guess that's too short is
// dropped. One that's too long changes no promise (`forecast.longer_horizon_keeps_promise`).
import ./backlog { Milestone }
import ./chance { Confidence }
import ./forecast { Forecast, is_sure_by }
import ./history { History }
import ./odds { Horizon }

// This is far more than a guess's rounding errors, as a share of the risk.
const rounding_margin = 1e-9

// Floats can't tell a chance that equals its level from one that's just below. So the first guess
// accepts a hair more risk than the level does, and the second a hair less.
table CloseCall | risk_factor: F64 {
  reaches_level | 1.0 + rounding_margin
  falls_short   | 1.0 - rounding_margin
}

// Like `forecast.for_milestones`, but stops short of the horizon if every promise can be made
// sooner.
pub fn until_promised(
  history: History,
  milestones: [Milestone],
  levels: [Confidence],
  horizon: Horizon,
) -> List<Forecast> {
  require milestones.size > 0, levels.size > 0
  claim result.size == milestones.size
  claim every i, milestone in milestones {
    result[i].milestone == milestone
      and result[i].history == history
      and every level in levels { goes_far_enough(result[i], level, horizon) }
  }

  for close_call in CloseCall.all {
    guess = guess_last_promise(history, milestones, levels, horizon, close_call)
    if guess == horizon { break }

    forecasts = forecast.for_milestones(history, milestones, guess)
    if forecasts.all(outlook => makes_every_promise(outlook, levels)) { return forecasts }
  }

  // No guess has shown that fewer sprints will do.
  forecast.for_milestones(history, milestones, horizon)
}

// The last promise is the farthest milestone's, at the surest level.
fn guess_last_promise(
  history: History,
  milestones: [Milestone],
  levels: [Confidence],
  horizon: Horizon,
  close_call: CloseCall,
) -> Horizon {
  require milestones.size > 0, levels.size > 0
  claim result <= horizon

  farthest =
    milestones.map(milestone => milestone.items_left).max() else panic("there's a milestone")
  surest = levels.max() else panic("there's a level")
  risk = chance.accepted_risk(surest) * close_call.risk_factor
  work_done = odds.guess_sprints(history.draws(), farthest, risk, horizon)
  first_unfrozen(history, work_done, horizon)
}

// The first sprint, starting at `from`, that ends outside every freeze, or else the horizon.
fn first_unfrozen(history: History, from: Horizon, horizon: Horizon) -> Horizon {
  var ahead = from
  while ahead < horizon and history.ends_in_freeze(ahead) { ahead += 1 }
  ahead
}

fn makes_every_promise(outlook: Forecast, levels: [Confidence]) -> Bool {
  claim result == every level in levels { is_sure_by(outlook, outlook.chances.size, level) }

  levels.all(level => outlook.chances[outlook.chances.size - 1].reaches(level))
}

// True if the forecast runs to the horizon, or to an earlier sprint that reaches the level.
pub spec fn goes_far_enough(outlook: Forecast, level: Confidence, horizon: Int) -> Bool {
  sprints = outlook.chances.size
  sprints == horizon or (sprints < horizon and is_sure_by(outlook, sprints, level))
}
