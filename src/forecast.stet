// Puts the history and the backlog together.
import ./backlog { Milestone }
import ./chance { Chance }
import ./history { History }
import ./odds { Horizon }

// `chances[i]` is the chance of reaching the milestone within i + 1 sprints.
pub data Forecast { milestone: Milestone, chances: List<Chance> }

pub fn for_milestones(
  history: History,
  milestones: [Milestone],
  horizon: Horizon,
) -> List<Forecast> {
  claim result.size == milestones.size
  claim every i, milestone in milestones {
    result[i].milestone == milestone
      and result[i].chances.size == horizon
      and odds.is_exact(
        result[i].chances,
        history.sprints.map(sprint => sprint.counts),
        milestone.items_left,
      )
  }

  items_left = milestones.map(milestone => milestone.items_left)
  var forecasts = List<Forecast>()
  for i, chances in take odds.chances(history.draws(), items_left, horizon) {
    forecasts.push(Forecast { milestone: milestones[i], chances })
  }

  forecasts
}
