// The terms that the claims about forecasts use. They're kept apart from the code that they check,
// so that one slip can't change both.
part of forecast

// The counts of the last `recent` sprints, or of them all if there's no limit or they're within it.
pub spec fn draws_of(history: History) -> [odds.Sprint] {
  older = if history.recent is some(limit) { max(history.sprints.size - limit, 0) } else { 0 }
  history.sprints[older..].map(sprint => sprint.counts)
}

// A milestone is reached within `ahead` sprints if its work is done by the last unfrozen one. So
// these two count the futures of that length.
pub spec fn possible_futures(history: History, ahead: Int) -> Int {
  power(draws_of(history).size, last_unfrozen(history, ahead))
}

pub spec fn favorable_futures(history: History, left: Int, ahead: Int) -> Int {
  sprints = last_unfrozen(history, ahead)
  if sprints == 0 { 0 } else { futures_reaching(draws_of(history), left, sprints) }
}

// True if `chances[i]` is the exact chance of reaching a milestone within i + 1 sprints.
pub spec fn are_exact(chances: [Chance], history: History, left: Int) -> Bool {
  every i, chance in chances {
    chance.favorable.value() == favorable_futures(history, left, i + 1)
      and chance.possible.value() == possible_futures(history, i + 1)
  }
}

// True if at least `level` of the possible futures reach the milestone within `ahead` sprints.
pub spec fn is_sure_by(outlook: Forecast, ahead: Int, level: Confidence) -> Bool {
  10_000 * favorable_futures(outlook.history, outlook.milestone.items_left, ahead)
    >= level.units * possible_futures(outlook.history, ahead)
}

// True if this is the first sprint in the horizon that reaches the level.
pub spec fn is_earliest(outlook: Forecast, ahead: Int, level: Confidence) -> Bool {
  1 <= ahead <= outlook.chances.size
    and is_sure_by(outlook, ahead, level)
    and every earlier in 1..ahead { not is_sure_by(outlook, earlier, level) }
}

// True if the date and the chance both belong to the sprint that's `future.ahead`.
pub spec fn is_true_of(future: FutureSprint, outlook: Forecast) -> Bool {
  history = outlook.history
  is_sprints_after(future.date, last_listed_end(history), future.ahead, history)
    and future.chance.favorable.value()
      == favorable_futures(history, outlook.milestone.items_left, future.ahead)
    and future.chance.possible.value() == possible_futures(history, future.ahead)
}
