// Lemmas for the proofs that compare two histories, in backtest_proofs and forecast_proofs: if the
// two are alike, their future sprints end on the same days, and in the same freezes.
import time { Date, epoch_day }
import ./calendar
import ./freezes { last_unfrozen }
import ./history { History, is_frozen, is_sprints_after, last_listed_end }

// True if two histories go on from the same day with sprints of the same length, and their
// calendars differ only in how they list the same days.
pub spec fn are_alike(one: History, other: History) -> Bool {
  last_listed_end(one) == last_listed_end(other)
    and one.sprint_days == other.sprint_days
    and calendar.cover_same_days(one.calendar, other.calendar)
}

pub proof fn alike_sprints_end_alike(one: History, other: History, start: Date, ahead: Int) {
  require are_alike(one, other)
  claim every date: Date {
    is_sprints_after(date, start, ahead, one) == is_sprints_after(date, start, ahead, other)
  } by {
    calendar.same_days_count_alike(one.calendar, other.calendar, epoch_day(start), epoch_day(date))
  }
}

proof fn alike_sprint_is_frozen(one: History, other: History, ahead: Int) {
  require are_alike(one, other)
  claim if is_frozen(one, ahead) { is_frozen(other, ahead) }

  last_end = last_listed_end(one)
  alike_sprints_end_alike(one, other, last_end, ahead)
  prove every date: Date {
    if is_sprints_after(date, last_end, ahead, one)
        and calendar.is_inside(one.calendar, :freeze, epoch_day(date)) {
      is_sprints_after(date, last_end, ahead, other)
        and calendar.is_inside(other.calendar, :freeze, epoch_day(date))
    }
  }
}

pub proof fn alike_sprints_freeze_alike(one: History, other: History, ahead: Int) {
  require are_alike(one, other)
  claim last_unfrozen(one, ahead) == last_unfrozen(other, ahead)
  decreases ahead

  // If this sprint is frozen in either history, then it's frozen in both.
  alike_sprint_is_frozen(one, other, ahead)
  alike_sprint_is_frozen(other, one, ahead)
  if ahead > 0 { alike_sprints_freeze_alike(one, other, ahead - 1) }
}
