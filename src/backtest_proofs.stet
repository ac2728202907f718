// Why a past forecast's promise uses all that was known on its day, and nothing more.
part of backtest

// Neither the later sprints nor what became of the milestone can change what was promised.
pub proof fn promise_has_no_hindsight(
  history: History,
  other_history: History,
  past_milestone: PastMilestone,
  other_outcome: PastMilestone,
  horizon: Horizon,
  level: Confidence,
) {
  require history.sprints.any(sprint => sprint.ended == past_milestone.as_of)
  require other_history.sprints.any(sprint => sprint.ended == past_milestone.as_of)
  require history.as_of(past_milestone.as_of) == other_history.as_of(past_milestone.as_of)
  require other_outcome.as_of == past_milestone.as_of,
    other_outcome.milestone == past_milestone.milestone
  claim if replay(history, past_milestone, horizon).judge(level) returns one
      and replay(other_history, other_outcome, horizon).judge(level) returns other {
    one?.date == other?.date
  }
}

// A break or a freeze that was announced later can't change what was promised.
pub proof fn promise_ignores_later_periods(
  history: History,
  other_history: History,
  past_milestone: PastMilestone,
  horizon: Horizon,
  level: Confidence,
) {
  require history.sprints.any(sprint => sprint.ended == past_milestone.as_of)
  require other_history.sprints == history.sprints, other_history.sprint_days == history.sprint_days
  require other_history.recent == history.recent
  require every period: Period {
    if period.announced <= past_milestone.as_of {
      history.calendar.periods.has(period) == other_history.calendar.periods.has(period)
    }
  }

  claim if replay(history, past_milestone, horizon).judge(level) returns one
      and replay(other_history, past_milestone, horizon).judge(level) returns other {
    one?.date == other?.date
  }

  if replay(history, past_milestone, horizon) returns one
      and replay(other_history, past_milestone, horizon) returns other {
    calendar.same_periods_cover_same_days(
      one.outlook.history.calendar, other.outlook.history.calendar,
    )
    alike_replays_promise_alike(one, other, level)
  }
}

proof fn alike_replays_promise_alike(one: Replay, other: Replay, level: Confidence) {
  require alike_histories.are_alike(one.outlook.history, other.outlook.history)
  require draws_of(one.outlook.history) == draws_of(other.outlook.history)
  require one.past_milestone == other.past_milestone,
    one.outlook.chances.size == other.outlook.chances.size
  claim if one.judge(level) returns made and other.judge(level) returns other_made {
    made?.date == other_made?.date
  }

  prove every ahead: Int {
    is_sure_by(one.outlook, ahead, level) == is_sure_by(other.outlook, ahead, level)
  } by {
    alike_histories.alike_sprints_freeze_alike(one.outlook.history, other.outlook.history, ahead)
  }

  if one.judge(level) returns some(made) {
    alike_histories.alike_sprints_end_alike(
      one.outlook.history, other.outlook.history, one.past_milestone.as_of, made.ahead,
    )
    prove one.outlook.history.future_end(made.ahead) returns date and date == made.date
  }
}

// No past promise is for a day inside a break or a freeze that had been announced.
pub proof fn promise_avoids_known_periods(
  history: History,
  past_milestone: PastMilestone,
  horizon: Horizon,
  level: Confidence,
  period: Period,
) {
  require history.sprints.any(sprint => sprint.ended == past_milestone.as_of)
  require history.calendar.periods.has(period), period.announced <= past_milestone.as_of
  claim if replay(history, past_milestone, horizon).judge(level) returns some(made) {
    not (period.from <= made.date <= period.to)
  }
}
