// The team's breaks, whose days belong to no sprint, and the freezes, when nothing may go live.
part calendar_proofs

import time { Date, epoch_day }
import ./sheet { Invalid, Row }
import ./spelling { name_key }

pub type Kind = break | freeze

// `from` and `to` are both included. The team learned of it on the day `announced`.
pub data Period { kind: Kind, from: Date, to: Date, announced: Date }
  where announced <= from, from <= to

// The periods are in order of their first days, and may overlap or repeat.
pub type Calendar { pub readonly periods: List<Period> }
  claim every i in 0..@periods.size {
    every j in 0..i { @periods[j].from <= @periods[i].from }
  }

pub fn Calendar.empty() -> Calendar { Calendar { periods: [] } }

pub fn combine(calendars: [Calendar]) -> Calendar {
  // Every period is kept, as often as it's listed, and there are no others.
  claim is_permutation(result.periods, calendars.flat_map(listed => listed.periods))

  periods = calendars.flat_map(listed => listed.periods)
  Calendar { periods: periods.sorted_by(period => period.from) }
}

// The calendar as the team knew it at the end of `day`.
pub fn Calendar.as_of(self, day: Date) -> Calendar {
  claim result.periods == @periods.filter(period => period.announced <= day)

  Calendar { periods: @periods.filter(period => period.announced <= day) }
}

// True if a period of this kind holds the day, which is numbered as by `epoch_day`.
pub spec fn is_inside(calendar: Calendar, kind: Kind, day: Int) -> Bool {
  any period in calendar.periods {
    period.kind == kind and epoch_day(period.from) <= day <= epoch_day(period.to)
  }
}

// A work day is any day outside the breaks, even at a weekend. This counts those that are after
// `start`, up to and including `end`.
pub spec fn work_days(calendar: Calendar, start: Int, end: Int) -> Int {
  decreases end - start
  claim 0 <= result <= max(end - start, 0)

  if end <= start { return 0 }
  work_days(calendar, start, end - 1) + if is_inside(calendar, :break, end) { 0 } else { 1 }
}

// True if `date` is the day that completes `count` work days after `start`.
pub spec fn completes(calendar: Calendar, start: Date, count: Int, date: Date) -> Bool {
  not is_inside(calendar, :break, epoch_day(date))
    and work_days(calendar, epoch_day(start), epoch_day(date)) == count
}

pub fn Calendar.has(self, kind: Kind, day: Date) -> Bool {
  claim result == is_inside(self, kind, epoch_day(day))

  @periods.any(period => period.kind == kind and period.from <= day <= period.to)
}

pub fn Calendar.work_days_between(self, start: Date, end: Date) -> Int {
  claim result == work_days(self, epoch_day(start), epoch_day(end))

  var passed = start, count = 0
  for at, period in @periods {
    // `passed` is the last day of the breaks so far, so a day in two of them is skipped only once.
    invariant start <= passed and are_over(self, at, passed)
    invariant count == work_days(self, epoch_day(start), min(epoch_day(passed), epoch_day(end)))

    if end < period.from { break }
    if period.kind is :freeze or period.to <= passed { continue }
    proof if passed <= end {
      into_next_break(self, at, start, passed, if end < period.to { end } else { period.to })
    }

    count += max(time.days_between(passed, period.from) - 1, 0)
    passed = period.to
  }

  proof stretch_outside_breaks(self, epoch_day(start), epoch_day(passed), epoch_day(end))
  count + max(time.days_between(passed, end), 0)
}

// Returns none if the day would be after the year 9999.
pub fn Calendar.plus_work_days(self, start: Date, count: Int) -> Date? {
  require count >= 1
  claim if result is some(date) { completes(self, start, count, date) }
  claim every date: Date {
    if completes(self, start, count, date) { result == date }
  }

  // It's the first day by which there are that many.
  claim every date: Date {
    (result is some(found) and found <= date)
      == (count <= work_days(self, epoch_day(start), epoch_day(date)))
  } by {
    time.epoch_day_round_trip(date)
  }

  var passed = start, left = count
  for at, period in @periods {
    invariant start <= passed and are_over(self, at, passed)
    invariant left >= 1 and left == count - work_days(self, epoch_day(start), epoch_day(passed))

    if period.kind is :freeze or period.to <= passed { continue }
    before_break = max(time.days_between(passed, period.from) - 1, 0)
    if left <= before_break { break }
    proof into_next_break(self, at, start, passed, period.to)
    left -= before_break
    passed = period.to
  }

  proof stretch_outside_breaks(self, epoch_day(start), epoch_day(passed), epoch_day(passed) + left)
  proof is_first_with_its_count(self, epoch_day(start), epoch_day(passed) + left)
  passed.plus_days(left)
}

pub fn parse(text: Str) -> Calendar {
  from_rows(sheet.rows(text, ["kind", "from", "to", "announced"]))
}

fn from_rows(rows: [Row]) -> Calendar {
  // Each row is one period, and there are no others.
  claim if succeeds {
    result.periods.size == rows.size
      and every row in rows { parse_row(row) returns period and result.periods.has(period) }
  }

  claim if succeeds {
    every period in result.periods {
      any row in rows { parse_row(row) returns listed and listed == period }
    }
  }

  if rows.is_empty() {
    fail Invalid { message: "there are no breaks or freezes, so leave out --calendar" }
  }

  Calendar { periods: rows.map(parse_row).sorted_by(period => period.from) }
}

fn parse_row(row: Row) -> Period {
  claim if succeeds {
    result.kind.name == name_key(row.cell("kind"))
      and result.from == row.date("from")
      and result.to == row.date("to")
      and if row.cell("announced").is_empty() {
        result.announced == result.from
      } else {
        result.announced == row.date("announced")
      }
  }

  kind =
    Kind.from_name(name_key(row.cell("kind"))) else fail row.invalid("kind must be break or freeze")
  from = row.date("from")
  to = row.date("to")
  if to < from { fail row.invalid("to can't be before from") }

  announced = if row.cell("announced").is_empty() { from } else { row.date("announced") }
  if from < announced { fail row.invalid("announced can't be after from") }

  Period { kind, from, to, announced }
}
