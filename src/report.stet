// Lays out what the commands print.
import unicode { Align, format_table }
import ./chance { Confidence }
import ./forecast { Forecast }
import ./history { History }
import ./odds { Horizon }
import ./promise { promised_sprint }

pub fn dates(
  history: History,
  forecasts: [Forecast],
  levels: [Confidence],
  horizon: Horizon,
) -> Text {
  var rows: List<List<Text>> = [["Milestone", "Items", "Confidence", "Sprints", "Date", "Chance"]]
  for outlook in forecasts {
    for level in levels { rows.push(date_row(history, outlook, level)) }
  }

  heading(history, horizon) + format_table(rows, [:left, :right, :right, :right, :left, :right])
}

fn date_row(history: History, outlook: Forecast, level: Confidence) -> List<Text> {
  Forecast { milestone, chances } = outlook
  start: List<Text> = [milestone.name, "{milestone.items_left}", level_text(level)]
  ahead = promised_sprint(chances, level)
    else return start
      + ["-", "no promise", chances[chances.size - 1].percent_text(), "at the horizon"]

  start + ["{ahead}", "{history.future_end(ahead)}", chances[ahead - 1].percent_text()]
}

// One row for each sprint up to the horizon, and one column for each milestone.
pub fn chance_table(
  history: History,
  forecasts: [Forecast],
  horizon: Horizon,
  as_fractions: Bool,
) -> Text {
  var titles: List<Text> = ["Sprints", "Date"], alignments: List<Align> = [:right, :left]
  for outlook in forecasts {
    titles.push(outlook.milestone.name)
    alignments.push(:right)
  }

  var rows: List<List<Text>> = [titles]
  for ahead in 1..=Int(horizon) {
    var row: List<Text> = ["{ahead}", "{history.future_end(ahead)}"]
    for outlook in forecasts {
      by_then = outlook.chances[ahead - 1]
      row.push(if as_fractions { by_then.fraction_text() } else { by_then.percent_text() })
    }

    rows.push(row)
  }

  heading(history, horizon) + format_table(rows, alignments)
}

fn heading(history: History, horizon: Horizon) -> Text {
  days = Int(history.sprint_days).with_noun("day", "days")
  "History: {sprints_text(history.sprints.size)} of {days}, to {history.last_end()}\n"
    + "Horizon: {sprints_text(horizon)}, to {history.future_end(horizon)}\n\n"
}

fn sprints_text(count: Int) -> Text { count.with_noun("sprint", "sprints") }

fn level_text(level: Confidence) -> Text { "{level.text().without_trailing_zeros()}%" }
