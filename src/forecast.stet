// Puts the history and the backlog together.
part forecast_proofs, forecast_specs

import big { power }
import time { Date }
import ./alike_histories
import ./backlog { Milestone }
import ./chance { Chance, Confidence }
import ./freezes { last_unfrozen }
import ./history { History, Recent, is_sprints_after, last_listed_end }
import ./odds { Horizon, futures_reaching }
import ./promise { promised_sprint }

// `chances[i]` is the chance of reaching the milestone within i + 1 sprints. The history is kept
// with them, so that their dates can't be taken from another.
pub type Forecast {
  pub readonly history: History,
  pub readonly milestone: Milestone,
  pub readonly chances: List<Chance>,
} where chances.size > 0
  claim are_exact(@chances, @history, @milestone.items_left)

// The sprint that's `ahead` of the history: its last day, and the chance of being done by then.
pub data FutureSprint { ahead: Int, date: Date, chance: Chance }

pub fn for_milestones(
  history: History,
  milestones: [Milestone],
  horizon: Horizon,
) -> List<Forecast> {
  claim result.size == milestones.size
  claim every i, milestone in milestones {
    result[i].milestone == milestone
      and result[i].history == history
      and result[i].chances.size == horizon
      and are_exact(result[i].chances, history, milestone.items_left)
  }

  items_left = milestones.map(milestone => milestone.items_left)
  var forecasts = List<Forecast>()
  for i, work_done in take odds.chances(history.draws(), items_left, horizon) {
    chances = freezes.wait_out(work_done, history)
    forecasts.push(Forecast { history, milestone: milestones[i], chances })
  }

  forecasts
}

pub fn Forecast.sprint(self, ahead: Int) -> FutureSprint {
  require 1 <= ahead <= @chances.size
  claim if succeeds { result.ahead == ahead and is_true_of(result, self) }
  claim fails == (@history.future_end(ahead) fails _)

  FutureSprint { ahead, date: @history.future_end(ahead), chance: @chances[ahead - 1] }
}

// Returns the sprint to promise, or none if the horizon is too short.
pub fn Forecast.promise(self, level: Confidence) -> FutureSprint? {
  claim if succeeds {
    (result is none) == every ahead in 1..@chances.size + 1 { not is_sure_by(self, ahead, level) }
  }

  claim if succeeds and result is some(promised) {
    is_earliest(self, promised.ahead, level) and is_true_of(promised, self)
  }

  // A promised day is after every listed sprint, and its chance is never below the level.
  claim if succeeds and result is some(promised) {
    chance.is_at_least(promised.chance, level)
      and every sprint in @history.sprints { sprint.ended < promised.date }
  }

  // Nobody is promised a day on which the team is away, or nothing may go live.
  claim if succeeds and result is some(promised) {
    every period in @history.calendar.periods { not (period.from <= promised.date <= period.to) }
  }

  claim if @history.future_end(@chances.size) succeeds { succeeds }

  @sprint(try promised_sprint(@chances, level))
}
