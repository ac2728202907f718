// Puts the history and the backlog together.
import big { power }
import time { Date }
import ./backlog { Milestone }
import ./chance { Chance, Confidence }
import ./history { History, is_sprints_after }
import ./odds { Horizon, futures_reaching }
import ./promise { promised_sprint }

// `chances[i]` is the chance of reaching the milestone within i + 1 sprints. The history is kept
// with them, so that their dates can't be taken from another.
pub type Forecast {
  pub readonly history: History,
  pub readonly milestone: Milestone,
  pub readonly chances: List<Chance>,
} where chances.size > 0
  claim odds.is_exact(@chances, draws_of(@history), @milestone.items_left)

// The sprint that's `ahead` of the history: its last day, and the chance of being done by then.
pub data FutureSprint { ahead: Int, date: Date, chance: Chance }

pub fn for_milestones(
  history: History,
  milestones: [Milestone],
  horizon: Horizon,
) -> List<Forecast> {
  claim result.size == milestones.size
  claim every i, milestone in milestones {
    result[i].milestone == milestone
      and result[i].history == history
      and result[i].chances.size == horizon
      and odds.is_exact(
        result[i].chances,
        history.sprints.map(sprint => sprint.counts),
        milestone.items_left,
      )
  }

  items_left = milestones.map(milestone => milestone.items_left)
  var forecasts = List<Forecast>()
  for i, chances in take odds.chances(history.draws(), items_left, horizon) {
    forecasts.push(Forecast { history, milestone: milestones[i], chances })
  }

  forecasts
}

pub fn Forecast.sprint(self, ahead: Int) -> FutureSprint {
  require 1 <= ahead <= @chances.size
  claim if succeeds { result.ahead == ahead and is_true_of(result, self) }
  claim fails == (@history.future_end(ahead) fails _)

  FutureSprint { ahead, date: @history.future_end(ahead), chance: @chances[ahead - 1] }
}

// Returns the sprint to promise, or none if the horizon is too short.
pub fn Forecast.promise(self, level: Confidence) -> FutureSprint? {
  claim if succeeds {
    (result is none) == every ahead in 1..@chances.size + 1 { not is_sure_by(self, ahead, level) }
  }

  claim if succeeds and result is some(promised) {
    is_earliest(self, promised.ahead, level) and is_true_of(promised, self)
  }

  // A promised day is after every listed sprint, and its chance is never below the level.
  claim if succeeds and result is some(promised) {
    chance.is_at_least(promised.chance, level)
      and every sprint in @history.sprints { sprint.ended < promised.date }
  }

  claim if @history.future_end(@chances.size) succeeds { succeeds }

  @sprint(try promised_sprint(@chances, level))
}

pub spec fn draws_of(history: History) -> [odds.Sprint] {
  history.sprints.map(sprint => sprint.counts)
}

// True if at least `level` of the possible futures reach the milestone within `ahead` sprints.
pub spec fn is_sure_by(outlook: Forecast, ahead: Int, level: Confidence) -> Bool {
  past = draws_of(outlook.history)
  10_000 * futures_reaching(past, outlook.milestone.items_left, ahead)
    >= level.units * power(past.size, ahead)
}

// True if this is the first sprint in the horizon that reaches the level.
pub spec fn is_earliest(outlook: Forecast, ahead: Int, level: Confidence) -> Bool {
  1 <= ahead <= outlook.chances.size
    and is_sure_by(outlook, ahead, level)
    and every earlier in 1..ahead { not is_sure_by(outlook, earlier, level) }
}

// True if the date and the chance both belong to the sprint that's `future.ahead`.
pub spec fn is_true_of(future: FutureSprint, outlook: Forecast) -> Bool {
  history = outlook.history
  past = draws_of(history)
  last_end = history.sprints[history.sprints.size - 1].ended
  is_sprints_after(future.date, last_end, future.ahead, history)
    and future.chance.favorable.value()
      == futures_reaching(past, outlook.milestone.items_left, future.ahead)
    and future.chance.possible.value() == power(past.size, future.ahead)
}
