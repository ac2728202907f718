// Makes each past forecast again, and compares it with what happened.
part backtest_proofs

import time { Date, epoch_day }
import ./alike_histories
import ./calendar { Period, work_days }
import ./chance { Confidence }
import ./forecast { Forecast, FutureSprint, draws_of, is_earliest, is_sure_by }
import ./history { History, is_sprints_after, last_listed_end }
import ./odds { Horizon }
import ./past_milestones { PastMilestone }

// The forecast that would have been made for `past_milestone`. Nothing is known after
// `last_recorded`.
pub type Replay {
  pub readonly past_milestone: PastMilestone,
  pub readonly outlook: Forecast,
  pub readonly last_recorded: Date,
}
  claim @outlook.milestone == @past_milestone.milestone
  claim last_listed_end(@outlook.history) == @past_milestone.as_of

pub table Verdict | label: Str {
  kept            | "kept"
  missed          | "missed"
  not_due         | "not due"
}

// No verdict is shown under another's name.
claim every shown: Verdict {
  shown.label == if shown is :not_due { "not due" } else { shown.name }
}

pub data JudgedPromise { ahead: Int, date: Date, verdict: Verdict }

pub fn replay(history: History, past_milestone: PastMilestone, horizon: Horizon) -> Replay {
  require history.sprints.any(sprint => sprint.ended == past_milestone.as_of)
  claim result.past_milestone == past_milestone and result.last_recorded == history.last_end()

  // No sprint that ended later has a say.
  claim forecast.are_exact(
    result.outlook.chances, result.outlook.history, past_milestone.milestone.items_left,
  )
  claim result.outlook.chances.size == horizon
  claim result.outlook.history.sprints
    == history.sprints.filter(sprint => sprint.ended <= past_milestone.as_of)
  claim result.outlook.history.sprint_days == history.sprint_days
  claim result.outlook.history.recent == history.recent
  claim every sprint in result.outlook.history.sprints { sprint.ended <= past_milestone.as_of }

  // Nor has any break or freeze that was announced later.
  claim result.outlook.history.calendar.periods
    == history.calendar.periods.filter(period => period.announced <= past_milestone.as_of)

  known =
    history.as_of(past_milestone.as_of) else panic("a past milestone dates from a sprint's end")
  outlook = forecast.for_milestones(known, [past_milestone.milestone], horizon)[0]
  Replay { past_milestone, outlook, last_recorded: history.last_end() }
}

// Judges a promise to be done by the end of `date`. It's due once the record reaches that day.
fn verdict(date: Date, reached: Date?, last_recorded: Date) -> Verdict {
  // Late or unfinished work never counts as a success, and overdue work can't hide as not due.
  claim (result is :kept) == (reached is some(day) and day <= date <= last_recorded)
  claim (result is :not_due) == (last_recorded < date)

  // An early success has to wait too, or it would count before a failure could.
  if last_recorded < date { return :not_due }
  if reached is some(day) and day <= date { :kept } else { :missed }
}

// Returns none if nothing would have been promised.
pub fn Replay.judge(self, level: Confidence) -> JudgedPromise? {
  claim if succeeds {
    (result is none)
      == every ahead in 1..@outlook.chances.size + 1 { not is_sure_by(@outlook, ahead, level) }
  }

  // The date is counted from the replay's own day, to the earliest sprint that reaches the level.
  claim if succeeds and result is some(made) {
    is_earliest(@outlook, made.ahead, level)
      and is_sprints_after(made.date, @past_milestone.as_of, made.ahead, @outlook.history)
  }

  claim if succeeds and result is some(made) {
    (made.verdict is :kept)
        == (@past_milestone.reached is some(day) and day <= made.date <= @last_recorded)
      and (made.verdict is :not_due) == (@last_recorded < made.date)
  }

  claim if @outlook.history.future_end(@outlook.chances.size) succeeds { succeeds }

  FutureSprint { ahead, date, .. } = try @outlook.promise(level)
  JudgedPromise { ahead, date, verdict: verdict(date, @past_milestone.reached, @last_recorded) }
}

// The ranked probability score: the squared gap between each sprint's chance and what happened,
// added up over the sprints whose outcome is known. A forecast that was certain of one sprint
// scores the number of sprints that it was off by. Returns none if no outcome is known yet.
pub fn Replay.error(self) -> F64? {
  claim if succeeds { (result is not none) == has_known_outcome(self) }

  var squares = List<F64>()
  for i, chance in @outlook.chances {
    // A milestone stays reached, so only an open one has sprints whose outcome isn't known.
    sprint_end = @outlook.history.future_end(i + 1)
    if @past_milestone.reached is none and @last_recorded < sprint_end { break }

    outcome = if @past_milestone.is_reached_by(sprint_end) { 1.0 } else { 0.0 }
    gap = outcome - chance.to_float()
    squares.push(gap * gap)
  }

  if squares.is_empty() { none } else { squares.sum() }
}

// True if the milestone was reached, or a whole sprint has been recorded since the forecast.
pub spec fn has_known_outcome(replayed: Replay) -> Bool {
  known = replayed.outlook.history
  replayed.past_milestone.reached is not none
    or known.sprint_days <= work_days(
      known.calendar,
      epoch_day(replayed.past_milestone.as_of),
      epoch_day(replayed.last_recorded),
    )
}
