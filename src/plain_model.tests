// A slow version of all three reports, written from README.md. It lists every future, and walks
// the calendar a day at a time. It returns lines of words, and leaves out the tables' padding.
import ./helpers {
  ShortHistory, ShortHorizon, calendar_header, count_by_listing, draws, sprints_header,
}
import ./odds { Sprint }

// These are shortly before a new year, a leap day, and a century that has none.
pub table FirstEnd | year: Int | month: Int | day: Int {
  new_year         | 2026      | 12         | 28
  leap_day         | 2028      | 2          | 24
  century          | 2100      | 2          | 24
}

pub type SprintLength = Int where 1 <= it <= 31
pub type Hundredths = Int where 1 <= it <= 10_000

pub type FewSprints = Int where 0 <= it <= 8
pub type FewDays = Int where 0 <= it <= 2

// A number of days that's near a whole number of sprints, so that it often meets a sprint's end.
pub data Span { sprints: FewSprints, days: FewDays }

pub type Keeper = team | bank | vendor

// `announced` is blank if there's no `notice`. `keeper` only says whose file the row is in.
pub data CalendarRow { is_break: Bool, start: Span, length: Span, notice: Span?, keeper: Keeper }
pub type CalendarRows = List<CalendarRow> where it.size <= 5

// This may be below, at or above the number of sprints in a short history.
pub type Window = Int where 1 <= it <= 5

// Days are counted from `first_end`, which is day 0. A break there delays the first sprint's end.
pub data Team {
  sprints: ShortHistory,
  first_end: FirstEnd,
  sprint_days: SprintLength,
  horizon: ShortHorizon,
  calendar: CalendarRows,
  recent: Window?,
}

pub fn Team.date(self, days: Int) -> Text {
  var year = @first_end.year, month = @first_end.month, day = @first_end.day
  for _ in 0..days {
    is_leap = year % 4 == 0 and (year % 100 != 0 or year % 400 == 0)
    month_days = [31, if is_leap { 29 } else { 28 }, 31, 30, 31, 30, 31, 31, 30, 31, 30, 31]
    day += 1
    if day > month_days[month - 1] {
      day = 1
      month += 1
    }

    if month > 12 {
      month = 1
      year += 1
    }
  }

  "{year}-{month.zero_pad(2)}-{day.zero_pad(2)}"
}

fn Team.days(self, span: Span) -> Int { max(span.sprints * @sprint_days + span.days - 1, 0) }

fn Team.from(self, row: CalendarRow) -> Int { @days(row.start) }

fn Team.to(self, row: CalendarRow) -> Int { @from(row) + @days(row.length) }

fn Team.announced(self, row: CalendarRow) -> Int {
  if row.notice is some(notice) { max(@from(row) - @days(notice), 0) } else { @from(row) }
}

fn Team.rows_on(self, day: Int) -> List<CalendarRow> {
  @calendar.filter(row => @from(row) <= day <= @to(row))
}

fn Team.is_break_day(self, day: Int) -> Bool { @rows_on(day).any(row => row.is_break) }

// The day on which a sprint ends, where the first is sprint 1.
pub fn Team.end_of(self, number: Int) -> Int {
  var day = -1
  for _ in 0..=(number - 1) * @sprint_days {
    day += 1
    while @is_break_day(day) { day += 1 }
  }

  day
}

fn Team.ends_in_freeze(self, number: Int) -> Bool {
  @rows_on(@end_of(number)).any(row => not row.is_break)
}

// The team with just the calendar that it knew at the end of a sprint.
fn Team.after_sprint(self, number: Int) -> Team {
  Team { ..self, calendar: @calendar.filter(row => @announced(row) <= @end_of(number)) }
}

pub fn Team.calendar_file(self, rows: [CalendarRow]) -> Text {
  var text = "{calendar_header}"
  for row in rows {
    kind = if row.is_break { "break" } else { "freeze" }
    announced = row.notice.map(_ => @date(@announced(row))) else ""
    text.add("{kind},{@date(@from(row))},{@date(@to(row))},{announced}\n")
  }

  text
}

pub fn Team.sprints_file(self) -> Text {
  var text = "{sprints_header}"
  for i, (finished, added) in @sprints { text.add("{@date(@end_of(i + 1))},{finished},{added}\n") }
  text
}

// The sprints to draw from once the first `known` have ended. The oldest go until few enough
// remain.
fn Team.drawn_from(self, known: Int) -> List<Sprint> {
  var sprints = copy draws(@sprints)[..known]
  while @recent is some(most) and sprints.size > most { _ = sprints.remove(0) }
  sprints
}

// The favorable and the possible futures, as they were once the first `known` sprints had ended.
fn Team.odds(self, known: Int, items: Int, ahead: Int) -> (Int, Int) {
  frozen = List.filled_by(ahead, i => i + 1).filter(number => @ends_in_freeze(known + number))
  sprints = @drawn_from(known)
  (count_by_listing(sprints, items, ahead, frozen), sprints.size.pow(ahead))
}

fn Team.promise(self, known: Int, items: Int, level: Hundredths) -> Int? {
  for ahead in 1..=Int(@horizon) {
    (favorable, possible) = @odds(known, items, ahead)
    if favorable * 10_000 >= level * possible { return ahead }
  }

  none
}

pub fn two_places(hundredths: Int) -> Text { "{hundredths / 100}.{(hundredths % 100).zero_pad(2)}" }

// These histories are too short for any chance to be below 0.01%.
fn percent(odds: (Int, Int)) -> Text { "{two_places(odds.0 * 10_000 / odds.1)}%" }

fn fraction(odds: (Int, Int)) -> Text {
  common = odds.0.gcd(odds.1)
  "{odds.0 / common}/{odds.1 / common}"
}

fn level_name(level: Hundredths) -> Text {
  if level % 100 == 0 { "{level / 100}%" } else { "{two_places(level).trim_suffix("0")}%" }
}

fn counted(count: Int, noun: Str) -> Text {
  if count == 1 { "1 {noun}" } else { "{count} {noun}s" }
}

fn Team.history_line(self) -> Text {
  last_end = @date(@end_of(@sprints.size))
  "History: {counted(@sprints.size, "sprint")} of {counted(@sprint_days, "day")}, to {last_end}"
}

fn Team.drawn_lines(self) -> List<Text> {
  most = @recent else return []
  ["Drawn from: the last {counted(min(most, @sprints.size), "sprint")}"]
}

fn Team.calendar_lines(self) -> List<Text> {
  if @calendar.is_empty() { return [] }
  breaks = @calendar.count(row => row.is_break)
  ["Calendar: {counted(breaks, "break")}, {counted(@calendar.size - breaks, "freeze")}"]
}

fn Team.heading(self) -> List<Text> {
  horizon_end = @date(@end_of(@sprints.size + @horizon))
  var lines: List<Text> = [@history_line()]
  lines.append(@drawn_lines())
  lines.push("Horizon: {counted(@horizon, "sprint")}, to {horizon_end}")
  lines + @calendar_lines() + [""]
}

// Each milestone is its name and its number of items. The levels are in order.
pub fn Team.forecast(self, milestones: [(Text, Int)], levels: [Hundredths]) -> List<Text> {
  var lines = @heading()
  lines.push("Milestone Items Confidence Sprints Date Chance")
  for (name, items) in milestones {
    for level in levels {
      answer = if @promise(@sprints.size, items, level) is some(ahead) {
        date = @date(@end_of(@sprints.size + ahead))
        "{ahead} {date} {percent(@odds(@sprints.size, items, ahead))}"
      } else {
        "- no promise {percent(@odds(@sprints.size, items, @horizon))} at the horizon"
      }

      lines.push("{name} {items} {level_name(level)} {answer}")
    }
  }

  lines
}

pub fn Team.chances(self, milestones: [(Text, Int)], is_exact: Bool) -> List<Text> {
  var lines = @heading()
  lines.push("Sprints Date {milestones.map(milestone => milestone.0).join(" ")}")
  for ahead in 1..=Int(@horizon) {
    odds = milestones.map(milestone => @odds(@sprints.size, milestone.1, ahead))
    cells = if is_exact { odds.map(fraction) } else { odds.map(percent) }
    mark = if @ends_in_freeze(@sprints.size + ahead) { " freeze" } else { "" }
    lines.push("{ahead} {@date(@end_of(@sprints.size + ahead))} {cells.join(" ")}{mark}")
  }

  lines
}

// A forecast that was made at the end of sprint `known`, and the day that it came true.
pub data Record { name: Text, known: Int, items: Int, reached: Int? }

// `last_day` is when the last listed sprint really ended, which may be later than was expected.
fn Team.verdict(self, record: Record, ahead: Int, last_day: Int) -> Text {
  promised = @end_of(record.known + ahead)
  if promised > last_day { return "not due" }
  if record.reached is some(day) and day <= promised { "kept" } else { "missed" }
}

fn Team.error(self, record: Record, last_day: Int) -> F64? {
  var squares = List<F64>()
  for ahead in 1..=Int(@horizon) {
    is_done = record.reached is some(day) and day <= @end_of(record.known + ahead)
    if not is_done and @end_of(record.known + ahead) > last_day { continue }
    (favorable, possible) = @odds(record.known, record.items, ahead)
    outcome = if is_done { 1.0 } else { 0.0 }
    gap = outcome - F64(favorable) / F64(possible)
    squares.push(gap * gap)
  }

  if squares.is_empty() { none } else { squares.sum() }
}

fn Team.replay_line(self, record: Record, levels: [Hundredths], last_day: Int) -> Text {
  reached = record.reached.map(day => @date(day)) else "open"
  error = @error(record, last_day)?.to_fixed(2) else "-"
  promises = levels.map(level => {
    ahead = @promise(record.known, record.items, level) else return "no promise"
    "{@date(@end_of(record.known + ahead))} {@verdict(record, ahead, last_day)}"
  })

  as_of = @date(@end_of(record.known))
  drawn = @drawn_from(record.known).size
  "{record.name} {as_of} {drawn} {record.items} {reached} {error} {promises.join(" ")}"
}

fn Team.totals_line(self, records: [Record], level: Hundredths) -> Text {
  verdicts = records.map(record => {
    then = @after_sprint(record.known)
    ahead = then.promise(record.known, record.items, level) else return "none"
    then.verdict(record, ahead, @end_of(@sprints.size))
  })

  totals = ["kept", "missed", "not due", "none"].map(kind => verdicts.count(each => each == kind))
  due = totals[0] + totals[1]
  share = if due == 0 { "-" } else { percent((totals[0], due)) }
  "{level_name(level)} {totals.map(total => "{total}").join(" ")} {share}"
}

pub fn Team.check(self, records: [Record], levels: [Hundredths]) -> List<Text> {
  var lines: List<Text> = [@history_line()]
  lines.append(@drawn_lines())
  lines.push("Horizon: {counted(@horizon, "sprint")} from each forecast")
  lines.append(@calendar_lines())
  lines.push("")
  lines.push("Milestone As of History Items Reached Error {levels.map(level_name).join(" ")}")
  last_day = @end_of(@sprints.size)
  for record in records {
    lines.push(@after_sprint(record.known).replay_line(record, levels, last_day))
  }

  lines.push("")
  lines.push("Confidence Kept Missed Not due No promise Share kept")
  for level in levels { lines.push(@totals_line(records, level)) }
  lines.push("")

  errors = records.filter_map(record => @after_sprint(record.known).error(record, last_day))
  if errors.is_empty() { return lines + ["Mean error: no outcome is known yet"] }
  mean = errors.sum() / F64(errors.size)
  lines + ["Mean error: {mean.to_fixed(2)} sprints, over {counted(errors.size, "forecast")}"]
}
