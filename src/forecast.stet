// Puts the history and the backlog together.
part forecast_proofs

import big { Nat, power }
import time { Date }
import ./alike_histories
import ./backlog { Milestone }
import ./chance { Chance, Confidence }
import ./history { History, Recent, is_frozen, is_sprints_after }
import ./odds { Horizon, futures_reaching }
import ./promise { promised_sprint }

// `chances[i]` is the chance of reaching the milestone within i + 1 sprints. The history is kept
// with them, so that their dates can't be taken from another.
pub type Forecast {
  pub readonly history: History,
  pub readonly milestone: Milestone,
  pub readonly chances: List<Chance>,
} where chances.size > 0
  claim are_exact(@chances, @history, @milestone.items_left)

// The sprint that's `ahead` of the history: its last day, and the chance of being done by then.
pub data FutureSprint { ahead: Int, date: Date, chance: Chance }

pub fn for_milestones(
  history: History,
  milestones: [Milestone],
  horizon: Horizon,
) -> List<Forecast> {
  claim result.size == milestones.size
  claim every i, milestone in milestones {
    result[i].milestone == milestone
      and result[i].history == history
      and result[i].chances.size == horizon
      and are_exact(result[i].chances, history, milestone.items_left)
  }

  items_left = milestones.map(milestone => milestone.items_left)
  var forecasts = List<Forecast>()
  for i, work_done in take odds.chances(history.draws(), items_left, horizon) {
    chances = wait_out_freezes(work_done, history)
    forecasts.push(Forecast { history, milestone: milestones[i], chances })
  }

  forecasts
}

// This is far more than a guess's rounding errors, as a share of the risk.
const rounding_margin = 1e-9

// Like `for_milestones`, but stops short of the horizon if every promise can be made sooner.
pub fn until_promised(
  history: History,
  milestones: [Milestone],
  levels: [Confidence],
  horizon: Horizon,
) -> List<Forecast> {
  require milestones.size > 0, levels.size > 0
  claim result.size == milestones.size
  claim every i, milestone in milestones {
    result[i].milestone == milestone
      and result[i].history == history
      and every level in levels { goes_far_enough(result[i], level, horizon) }
  }

  farthest =
    milestones.map(milestone => milestone.items_left).max() else panic("there's a milestone")
  surest = levels.max() else panic("there's a level")

  // Floats can't tell a chance that equals the level from one that's just below. So this first
  // supposes that it's equal, and then that it isn't.
  for margin in [rounding_margin, -rounding_margin] {
    risk = chance.accepted_risk(surest) * (1.0 + margin)
    var needed = odds.guess_sprints(history.draws(), farthest, risk, horizon)
    while needed < horizon and history.ends_in_freeze(needed) { needed += 1 }
    if needed == horizon { break }

    forecasts = for_milestones(history, milestones, needed)
    if forecasts.all(outlook => outlook.promises_all(levels)) { return forecasts }
  }

  for_milestones(history, milestones, horizon)
}

fn Forecast.promises_all(self, levels: [Confidence]) -> Bool {
  claim result == every level in levels { is_sure_by(self, @chances.size, level) }

  levels.all(level => @chances[@chances.size - 1].reaches(level))
}

// True if the forecast runs to the horizon, or to an earlier sprint that reaches the level.
pub spec fn goes_far_enough(outlook: Forecast, level: Confidence, horizon: Int) -> Bool {
  sprints = outlook.chances.size
  sprints == horizon or (sprints < horizon and is_sure_by(outlook, sprints, level))
}

// Turns the chances that a milestone's work is done into the chances that it's reached. Work that's
// done stays done while it waits, so a sprint that ends outside the freezes keeps its chance.
fn wait_out_freezes(take chances: List<Chance>, history: History) -> List<Chance> {
  claim result.size == (old chances).size and are_held(result, old chances, history, result.size)

  for i in 0..chances.size {
    invariant every later in i..chances.size { chances[later] == (old chances)[later] }

    if history.ends_in_freeze(i + 1) {
      chances[i] = if i == 0 { no_chance() } else { chances[i - 1] }
    }
  }

  chances
}

// True if each of the first `count` chances is the one that `work_done` has for the last unfrozen
// sprint up to it.
spec fn are_held(chances: [Chance], work_done: [Chance], history: History, count: Int) -> Bool {
  count <= chances.size and count <= work_done.size and every i in 0..count {
    sprints = last_unfrozen(history, i + 1)
    if sprints == 0 {
      chances[i].favorable.value() == 0 and chances[i].possible.value() == 1
    } else {
      chances[i] == work_done[sprints - 1]
    }
  }
}

fn no_chance() -> Chance { Chance { favorable: Nat.zero(), possible: Nat.from_u64(1) } }

pub fn Forecast.sprint(self, ahead: Int) -> FutureSprint {
  require 1 <= ahead <= @chances.size
  claim if succeeds { result.ahead == ahead and is_true_of(result, self) }
  claim fails == (@history.future_end(ahead) fails _)

  FutureSprint { ahead, date: @history.future_end(ahead), chance: @chances[ahead - 1] }
}

// Returns the sprint to promise, or none if the horizon is too short.
pub fn Forecast.promise(self, level: Confidence) -> FutureSprint? {
  claim if succeeds {
    (result is none) == every ahead in 1..@chances.size + 1 { not is_sure_by(self, ahead, level) }
  }

  claim if succeeds and result is some(promised) {
    is_earliest(self, promised.ahead, level) and is_true_of(promised, self)
  }

  // A promised day is after every listed sprint, and its chance is never below the level.
  claim if succeeds and result is some(promised) {
    chance.is_at_least(promised.chance, level)
      and every sprint in @history.sprints { sprint.ended < promised.date }
  }

  // Nobody is promised a day on which the team is away, or nothing may go live.
  claim if succeeds and result is some(promised) {
    every period in @history.calendar.periods { not (period.from <= promised.date <= period.to) }
  }

  claim if @history.future_end(@chances.size) succeeds { succeeds }

  @sprint(try promised_sprint(@chances, level))
}

// The counts of the last `recent` sprints, or of them all if there's no limit or they're within it.
pub spec fn draws_of(history: History) -> [odds.Sprint] {
  older = if history.recent is some(limit) { max(history.sprints.size - limit, 0) } else { 0 }
  history.sprints[older..].map(sprint => sprint.counts)
}

// The latest of the next `ahead` sprints that ends outside every freeze, or 0 if none does.
pub spec fn last_unfrozen(history: History, ahead: Int) -> Int {
  claim 0 <= result <= max(ahead, 0)

  if ahead <= 0 { return 0 }
  if is_frozen(history, ahead) { last_unfrozen(history, ahead - 1) } else { ahead }
}

// A milestone is reached within `ahead` sprints if its work is done by the last unfrozen one. So
// these two count the futures of that length.
pub spec fn possible_futures(history: History, ahead: Int) -> Int {
  power(draws_of(history).size, last_unfrozen(history, ahead))
}

pub spec fn favorable_futures(history: History, left: Int, ahead: Int) -> Int {
  sprints = last_unfrozen(history, ahead)
  if sprints == 0 { 0 } else { futures_reaching(draws_of(history), left, sprints) }
}

// True if `chances[i]` is the exact chance of reaching a milestone within i + 1 sprints.
pub spec fn are_exact(chances: [Chance], history: History, left: Int) -> Bool {
  every i, chance in chances {
    chance.favorable.value() == favorable_futures(history, left, i + 1)
      and chance.possible.value() == possible_futures(history, i + 1)
  }
}

// True if at least `level` of the possible futures reach the milestone within `ahead` sprints.
pub spec fn is_sure_by(outlook: Forecast, ahead: Int, level: Confidence) -> Bool {
  10_000 * favorable_futures(outlook.history, outlook.milestone.items_left, ahead)
    >= level.units * possible_futures(outlook.history, ahead)
}

// True if this is the first sprint in the horizon that reaches the level.
pub spec fn is_earliest(outlook: Forecast, ahead: Int, level: Confidence) -> Bool {
  1 <= ahead <= outlook.chances.size
    and is_sure_by(outlook, ahead, level)
    and every earlier in 1..ahead { not is_sure_by(outlook, earlier, level) }
}

// True if the date and the chance both belong to the sprint that's `future.ahead`.
pub spec fn is_true_of(future: FutureSprint, outlook: Forecast) -> Bool {
  history = outlook.history
  last_end = history.sprints[history.sprints.size - 1].ended
  is_sprints_after(future.date, last_end, future.ahead, history)
    and future.chance.favorable.value()
      == favorable_futures(history, outlook.milestone.items_left, future.ahead)
    and future.chance.possible.value() == possible_futures(history, future.ahead)
}
