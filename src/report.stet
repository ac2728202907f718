// Lays out what the commands print.
import unicode { Align, format_table }
import ./backtest { JudgedPromise, Replay }
import ./calendar { Calendar }
import ./chance { Confidence }
import ./early_stop { goes_far_enough }
import ./forecast { Forecast }
import ./history { History, is_frozen }
import ./odds { Horizon }
import ./score

pub fn dates(
  history: History,
  forecasts: [Forecast],
  levels: [Confidence],
  horizon: Horizon,
) -> Text {
  // A row says `no promise` only if the whole horizon was counted, so its chance is the horizon's.
  proved require every outlook in forecasts {
    every level in levels { goes_far_enough(outlook, level, horizon) }
  }

  titles: List<Text> = ["Milestone", "Items", "Confidence", "Sprints", "Date", "Chance"]
  rows = [titles] + date_rows(forecasts, levels)
  heading(history, dated_horizon_line(history, horizon))
    + "\n"
    + format_table(rows, [:left, :right, :right, :right, :left, :right])
}

// One row for each level of each milestone.
fn date_rows(forecasts: [Forecast], levels: [Confidence]) -> List<List<Text>> {
  claim if succeeds { result.size == forecasts.size * levels.size }
  claim if succeeds {
    every i, outlook in forecasts {
      every j, level in levels {
        date_row(outlook, level) returns row and result[i * levels.size + j] == row
      }
    }
  }

  var rows = List<List<Text>>()
  for outlook in forecasts {
    for level in levels { rows.push(date_row(outlook, level)) }
  }

  rows
}

fn date_row(outlook: Forecast, level: Confidence) -> List<Text> {
  claim if succeeds {
    result[0] == outlook.milestone.name
      and result[1] == "{outlook.milestone.items_left}"
      and result[2] == level_text(level)
  }

  // The number, the date and the chance are all those of the promised sprint.
  claim if outlook.promise(level) returns some(promised) {
    succeeds
      and result.size == 6
      and result[3] == "{promised.ahead}"
      and result[4] == "{promised.date}"
      and result[5] == promised.chance.percent_text()
  }

  claim if outlook.promise(level) returns none {
    succeeds
      and result[3] == "-"
      and result[4] == "no promise"
      and result[5] == outlook.chances[outlook.chances.size - 1].percent_text()
  }

  milestone = outlook.milestone
  start: List<Text> = [milestone.name, "{milestone.items_left}", level_text(level)]
  promised = outlook.promise(level) else {
    at_horizon = outlook.chances[outlook.chances.size - 1]
    return start + ["-", "no promise", at_horizon.percent_text(), "at the horizon"]
  }

  start + ["{promised.ahead}", "{promised.date}", promised.chance.percent_text()]
}

// One row for each sprint up to the horizon, and one column for each milestone.
pub fn chance_table(
  history: History,
  forecasts: [Forecast],
  horizon: Horizon,
  as_fractions: Bool,
) -> Text {
  var titles: List<Text> = ["Sprints", "Date"], alignments: List<Align> = [:right, :left]
  for outlook in forecasts {
    titles.push(outlook.milestone.name)
    alignments.push(:right)
  }

  var rows: List<List<Text>> = [titles]
  for ahead in 1..=Int(horizon) {
    rows.push(chance_row(history, forecasts, ahead, as_fractions))
  }

  heading(history, dated_horizon_line(history, horizon)) + "\n" + format_table(rows, alignments)
}

fn chance_row(
  history: History,
  forecasts: [Forecast],
  ahead: Int,
  as_fractions: Bool,
) -> List<Text> {
  claim if succeeds {
    result[0] == "{ahead}" and result[1] == "{history.future_end(ahead)}"
  }

  claim if succeeds and not is_frozen(history, ahead) { result.size == 2 + forecasts.size }
  claim if succeeds and is_frozen(history, ahead) {
    result.size == 3 + forecasts.size and result[2 + forecasts.size] == "freeze"
  }

  claim if succeeds and not as_fractions {
    every i, outlook in forecasts { result[2 + i] == outlook.chances[ahead - 1].percent_text() }
  }

  claim if succeeds and as_fractions {
    every i, outlook in forecasts { result[2 + i] == outlook.chances[ahead - 1].fraction_text() }
  }

  var row: List<Text> = ["{ahead}", "{history.future_end(ahead)}"]
  for at, outlook in forecasts {
    invariant every i in 0..at { ahead <= forecasts[i].chances.size }

    by_then = outlook.chances[ahead - 1]
    row.push(if as_fractions { by_then.fraction_text() } else { by_then.percent_text() })
  }

  if history.ends_in_freeze(ahead) { row.push("freeze") }
  row
}

// What became of each past forecast, and then the totals.
pub fn scorecard(
  history: History,
  replays: [Replay],
  levels: [Confidence],
  horizon: Horizon,
) -> Text {
  sections: List<Text> = [
    heading(history, "Horizon: {sprints_text(horizon)} from each forecast\n"),
    replay_table(replays, levels),
    level_table(replays, levels),
    mean_error_line(score.known_errors(replays)),
  ]

  sections.join("\n")
}

fn replay_table(replays: [Replay], levels: [Confidence]) -> Text {
  titles: List<Text> = ["Milestone", "As of", "History", "Items", "Reached", "Error"]
  rows = [titles + levels.map(level_text)] + replays.map(replay => replay_row(replay, levels))
  format_table(rows, [:left, :left, :right, :right, :left, :right])
}

fn replay_row(replay: Replay, levels: [Confidence]) -> List<Text> {
  claim if succeeds {
    result.size == 6 + levels.size and every i, level in levels {
      replay.judge(level) returns judged
        and result[6 + i] == match judged {
          some(made) => "{made.date} {made.verdict.label}"
          none => "no promise"
        }
    }
  }

  past_milestone = replay.past_milestone
  facts: List<Text> = [
    past_milestone.milestone.name,
    "{past_milestone.as_of}",
    "{replay.outlook.history.draws().size}",
    "{past_milestone.milestone.items_left}",
    past_milestone.reached.map(day => "{day}") else "open",
    replay.error()?.to_fixed(2) else "-",
  ]

  facts + levels.map(level => promise_text(replay.judge(level)))
}

fn promise_text(judged: JudgedPromise?) -> Text {
  if judged is some(made) { "{made.date} {made.verdict.label}" } else { "no promise" }
}

fn level_table(replays: [Replay], levels: [Confidence]) -> Text {
  titles: List<Text> = ["Confidence", "Kept", "Missed", "Not due", "No promise", "Share kept"]
  format_table([titles] + levels.map(level => level_row(replays, level)), [Align.right; 6])
}

fn level_row(replays: [Replay], level: Confidence) -> List<Text> {
  claim if score.totals(replays, level) returns totals {
    succeeds
      and result[1] == "{totals.kept}"
      and result[2] == "{totals.missed}"
      and result[3] == "{totals.not_due}"
      and result[4] == "{totals.unpromised}"
      and result[5] == if totals.share_kept() is some(share) { "{share}%" } else { "-" }
  }

  totals = score.totals(replays, level)
  [
    level_text(level),
    "{totals.kept}",
    "{totals.missed}",
    "{totals.not_due}",
    "{totals.unpromised}",
    totals.share_kept().map(share => "{share}%") else "-",
  ]
}

fn mean_error_line(errors: [F64]) -> Text {
  if errors.is_empty() { return "Mean error: no outcome is known yet\n" }
  mean = errors.sum() / F64(errors.size)
  "Mean error: {mean.to_fixed(2)} sprints, over {errors.size.with_noun("forecast", "forecasts")}\n"
}

// The lines above every report. Only the horizon's line depends on the command.
fn heading(history: History, horizon_line: Str) -> Text {
  history_line(history) + drawn_line(history) + horizon_line + calendar_line(history.calendar)
}

fn history_line(history: History) -> Text {
  days = Int(history.sprint_days).with_noun("day", "days")
  "History: {sprints_text(history.sprints.size)} of {days}, to {history.last_end()}\n"
}

fn drawn_line(history: History) -> Text {
  if history.recent is none { return "" }
  "Drawn from: the last {sprints_text(history.draws().size)}\n"
}

fn dated_horizon_line(history: History, horizon: Horizon) -> Text {
  "Horizon: {sprints_text(horizon)}, to {history.future_end(horizon)}\n"
}

// A calendar's file has at least one row, so there's a line just when one was given.
fn calendar_line(calendar: Calendar) -> Text {
  if calendar.periods.is_empty() { return "" }
  breaks = calendar.periods.count(period => period.kind is :break)
  freezes = calendar.periods.count(period => period.kind is :freeze)
  "Calendar: {breaks.with_noun("break", "breaks")}, {freezes.with_noun("freeze", "freezes")}\n"
}

fn sprints_text(count: Int) -> Text { count.with_noun("sprint", "sprints") }

fn level_text(level: Confidence) -> Text { "{level.text().without_trailing_zeros()}%" }
