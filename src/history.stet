// The past sprints, and the dates that they and the calendar set for future ones.
import time { Date, epoch_day }
import ./calendar { Calendar, completes, is_inside, work_days }
import ./odds { Sprint }
import ./sheet { Invalid, Row }

pub type SprintDays = u32 where it >= 1, "must be at least 1"

// How many of the latest sprints to draw from.
pub type Recent = Int where 1 <= it <= 4_294_967_295

pub data PastSprint { ended: Date, counts: Sprint }

// The oldest sprint is first. `recent` limits only the draws, so the older sprints are kept: a past
// forecast may need them.
pub type History {
  pub readonly sprints: List<PastSprint>,
  pub readonly sprint_days: SprintDays,
  pub readonly calendar: Calendar,
  pub readonly recent: Recent?,
} where sprints.size > 0
  claim are_in_order(@sprints)
  claim end_outside_breaks(@sprints, @calendar)
  claim are_evenly_spaced(@sprints, @sprint_days, @calendar)

pub spec fn are_in_order(sprints: [PastSprint]) -> Bool {
  every i in 0..sprints.size {
    every j in 0..i { sprints[j].ended < sprints[i].ended }
  }
}

pub spec fn end_outside_breaks(sprints: [PastSprint], calendar: Calendar) -> Bool {
  every sprint in sprints { not is_inside(calendar, :break, epoch_day(sprint.ended)) }
}

pub spec fn are_evenly_spaced(sprints: [PastSprint], days: Int, calendar: Calendar) -> Bool {
  every i in 1..sprints.size {
    work_days(calendar, epoch_day(sprints[i - 1].ended), epoch_day(sprints[i].ended)) == days
  }
}

pub data BeyondYear9999 {}

// What a future sprint is drawn from.
pub fn History.draws(self) -> List<Sprint> {
  claim result.size
    == if @recent is some(limit) { min(limit, @sprints.size) } else { @sprints.size }

  @sprints.last_items(@recent else @sprints.size).map(sprint => sprint.counts)
}

pub fn History.last_end(self) -> Date {
  claim any sprint in @sprints { sprint.ended == result }
  claim every sprint in @sprints { sprint.ended <= result }

  @sprints[@sprints.size - 1].ended
}

// What `last_end` should return. Spec functions use this in its place, so that a slip in that code
// can't change them too.
pub spec fn last_listed_end(history: History) -> Date {
  history.sprints[history.sprints.size - 1].ended
}

// The history as it stood at the end of `day`, or none if no sprint had ended.
pub fn History.as_of(self, day: Date) -> History? {
  claim (result is none) == every sprint in @sprints { day < sprint.ended }
  claim if result is some(known) {
    known.sprints == @sprints.filter(sprint => sprint.ended <= day)
      and known.sprint_days == @sprint_days
      and known.recent == @recent
      and known.calendar.periods == @calendar.periods.filter(period => period.announced <= day)
  }

  sprints = @sprints[..@sprints.partition_point(sprint => sprint.ended <= day)]
  if sprints.is_empty() { return none }
  History { sprints, sprint_days: @sprint_days, calendar: @calendar.as_of(day), recent: @recent }
}

// True if `date` completes `ahead` of the history's sprints after the day `start`.
pub spec fn is_sprints_after(date: Date, start: Date, ahead: Int, history: History) -> Bool {
  completes(history.calendar, start, ahead * history.sprint_days, date)
}

// Returns the last day of a future sprint, where the next one is 1 ahead.
pub fn History.future_end(self, ahead: Int) -> Date {
  require ahead >= 1
  claim if succeeds { is_sprints_after(result, @last_end(), ahead, self) }

  // It fails only if there's no such day up to the year 9999.
  claim every date: Date {
    if is_sprints_after(date, @last_end(), ahead, self) { succeeds and result == date }
  }

  days = ahead.checked_mul(@sprint_days) else fail BeyondYear9999 {}
  @calendar.plus_work_days(@last_end(), days) else fail BeyondYear9999 {}
}

// True if the future sprint that's `ahead` has its last day inside a freeze.
pub spec fn is_frozen(history: History, ahead: Int) -> Bool {
  any date: Date {
    is_sprints_after(date, last_listed_end(history), ahead, history)
      and is_inside(history.calendar, :freeze, epoch_day(date))
  }
}

pub fn History.ends_in_freeze(self, ahead: Int) -> Bool {
  require ahead >= 1
  claim result == is_frozen(self, ahead)

  // No freeze lasts beyond the year 9999.
  last_day = @future_end(ahead) catch BeyondYear9999(_) { return false }
  @calendar.has(:freeze, last_day)
}

// A sprint is as long as the gap between the first two, unless `given_days` says. Every gap has to
// be that long, since a row that's missing or repeated would skew the draws. Breaks don't count.
pub fn parse(
  text: Str,
  given_days: SprintDays?,
  calendar: Calendar = Calendar.empty(),
  recent: Recent? = none,
) -> History {
  from_rows(sheet.rows(text, ["ended", "finished", "added"]), given_days, calendar, recent)
}

fn from_rows(rows: [Row], given_days: SprintDays?, calendar: Calendar, recent: Recent?) -> History {
  // Each row is one sprint, which keeps that row's date and both of its counts.
  claim if succeeds {
    result.sprints.size == rows.size
      and every i, row in rows { is_read_from(result.sprints[i], row) }
  }

  claim if succeeds and given_days is some(days) { result.sprint_days == days }
  claim if succeeds { result.calendar == calendar and result.recent == recent }

  var sprints = List<PastSprint>(), known_days = given_days
  for at, row in rows {
    invariant sprints.size == at and every i in 0..at { is_read_from(sprints[i], rows[i]) }
    invariant if known_days is some(days) {
      are_evenly_spaced(sprints, days, calendar)
    } else {
      at <= 1
    }

    invariant given_days is none or known_days == given_days

    ended = row.date("ended")
    if calendar.has(:break, ended) { fail row.invalid("this sprint ends inside a break") }
    if sprints.last() is some(previous) {
      gap = SprintDays.of(calendar.work_days_between(previous.ended, ended))
        else fail row.invalid("list each sprint once, with the oldest first")
      if known_days is some(days) and gap != days {
        fail row.invalid("this is a {gap}-day sprint, but {days}-day sprints were expected")
      }

      known_days = gap
    }

    counts = Sprint { finished: row.count("finished"), added: row.count("added") }
    sprints.push(PastSprint { ended, counts })
  }

  if sprints.is_empty() {
    fail Invalid { message: "there are no sprints to draw from" }
  }

  sprint_days = known_days
    else fail Invalid { message: "there's only one sprint, so give its length with --sprint-days" }
  History { sprints, sprint_days, calendar, recent }
}

spec fn is_read_from(sprint: PastSprint, row: Row) -> Bool {
  row.date("ended") returns ended
    and sprint.ended == ended
    and row.count("finished") returns finished
    and sprint.counts.finished == finished
    and row.count("added") returns added
    and sprint.counts.added == added
}
