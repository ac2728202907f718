// Why skipping a whole break at once counts the same days as going one day at a time.
part of calendar

proof fn stretch_outside_breaks(calendar: Calendar, start: Int, passed: Int, end: Int) {
  require start <= passed
  require every day in passed + 1..end + 1 { not is_inside(calendar, :break, day) }
  claim if passed <= end {
    work_days(calendar, start, end) == work_days(calendar, start, passed) + end - passed
  }

  decreases end - passed

  if passed < end { stretch_outside_breaks(calendar, start, passed, end - 1) }
}

proof fn stretch_inside_breaks(calendar: Calendar, start: Int, passed: Int, end: Int) {
  require passed <= end
  require every day in passed + 1..end + 1 { is_inside(calendar, :break, day) }
  claim work_days(calendar, start, end) == work_days(calendar, start, passed)
  decreases end - passed

  if passed < end { stretch_inside_breaks(calendar, start, passed, end - 1) }
}

// True if no break before the period `at` lasts beyond the day `passed`.
spec fn are_over(calendar: Calendar, at: Int, passed: Date) -> Bool {
  every i, period in calendar.periods {
    if i < at and period.kind is :break { epoch_day(period.to) <= epoch_day(passed) }
  }
}

// On the way from `passed` into the next break, only the days before that break count.
proof fn into_next_break(calendar: Calendar, at: Int, start: Date, passed: Date, end: Date) {
  require 0 <= at < calendar.periods.size, calendar.periods[at].kind is :break
  require are_over(calendar, at, passed), start <= passed <= end
  require calendar.periods[at].from <= end <= calendar.periods[at].to
  claim work_days(calendar, epoch_day(start), epoch_day(end))
    == work_days(calendar, epoch_day(start), epoch_day(passed))
      + max(epoch_day(calendar.periods[at].from) - epoch_day(passed) - 1, 0)

  eve = max(epoch_day(calendar.periods[at].from) - 1, epoch_day(passed))
  stretch_outside_breaks(calendar, epoch_day(start), epoch_day(passed), eve)
  stretch_inside_breaks(calendar, epoch_day(start), eve, epoch_day(end))
}

// A work day is the first to reach its own count, and no other work day has that count.
proof fn is_first_with_its_count(calendar: Calendar, start: Int, found: Int) {
  require start < found, not is_inside(calendar, :break, found)
  claim every day: Int {
    (found <= day) == (work_days(calendar, start, found) <= work_days(calendar, start, day))
  }

  claim every day: Int {
    if found < day and not is_inside(calendar, :break, day) {
      work_days(calendar, start, found) < work_days(calendar, start, day)
    }
  }
}

// True if the two calendars put the same days inside breaks, and the same days inside freezes.
pub spec fn cover_same_days(one: Calendar, other: Calendar) -> Bool {
  every kind: Kind {
    every day: Int { is_inside(one, kind, day) == is_inside(other, kind, day) }
  }
}

pub proof fn same_periods_cover_same_days(one: Calendar, other: Calendar) {
  require every period in one.periods { other.periods.has(period) }
  require every period in other.periods { one.periods.has(period) }
  claim cover_same_days(one, other)
}

pub proof fn same_days_count_alike(one: Calendar, other: Calendar, start: Int, end: Int) {
  require cover_same_days(one, other)
  claim work_days(one, start, end) == work_days(other, start, end)
  decreases end - start

  if start < end { same_days_count_alike(one, other, start, end - 1) }
}

// No calendar can hide another's break or freeze, however the periods are split or ordered.
pub proof fn combining_loses_no_day(calendars: [Calendar], kind: Kind, day: Int) {
  claim is_inside(combine(calendars), kind, day)
    == any listed in calendars { is_inside(listed, kind, day) }
}
