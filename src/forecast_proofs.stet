// What follows for every forecast, whatever its calendar and its recent sprints.
part of forecast

// A longer horizon never changes a promise that a shorter one made, or its chance.
pub proof fn longer_horizon_keeps_promise(shorter: Forecast, longer: Forecast, level: Confidence) {
  require shorter.history == longer.history, shorter.milestone == longer.milestone
  require shorter.chances.size <= longer.chances.size
  claim if shorter.promise(level) returns some(made) {
    longer.promise(level) returns some(kept)
      and kept.ahead == made.ahead
      and kept.date == made.date
      and kept.chance.favorable.value() == made.chance.favorable.value()
      and kept.chance.possible.value() == made.chance.possible.value()
  }
}

// Freezes can't make more work likelier.
pub proof fn more_work_is_never_likelier(history: History, less: Int, more: Int, ahead: Int) {
  require less <= more
  claim favorable_futures(history, more, ahead) <= favorable_futures(history, less, ahead)

  odds.more_work_is_never_likelier(draws_of(history), less, more, last_unfrozen(history, ahead))
}

// Freezes can't make a sprint's chance lower than the one before.
pub proof fn more_time_is_never_worse(history: History, left: Int, ahead: Int) {
  require ahead >= 0
  claim favorable_futures(history, left, ahead) * possible_futures(history, ahead + 1)
    <= favorable_futures(history, left, ahead + 1) * possible_futures(history, ahead)

  odds.later_is_never_worse(draws_of(history), left, last_unfrozen(history, ahead), ahead + 1)
}

// However fast the team once was, a sprint from before the recent ones changes no chance.
pub proof fn older_sprints_have_no_say(
  one: History,
  other: History,
  limit: Recent,
  left: Int,
  ahead: Int,
) {
  require one.recent == limit, other.recent == limit
  require one.sprints.last_items(limit) == other.sprints.last_items(limit)
  require one.sprint_days == other.sprint_days, one.calendar == other.calendar
  claim favorable_futures(one, left, ahead) == favorable_futures(other, left, ahead)
  claim possible_futures(one, ahead) == possible_futures(other, ahead)

  alike_histories.alike_sprints_freeze_alike(one, other, ahead)
}
