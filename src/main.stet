// Reads the command line and the files, and prints a report. No other module uses a port.
import cli
import io
import system
import tasks
import ./backlog
import ./backtest
import ./calendar
import ./chance { Confidence }
import ./early_stop
import ./forecast
import ./history { BeyondYear9999, History, Recent, SprintDays }
import ./horizon_limit
import ./odds { Horizon }
import ./past_milestones
import ./report
import ./sheet { Invalid }

// Turns past sprint results into exact finishing odds for a growing backlog.
//
// The files are CSV, with these columns:
//   SPRINTS     ended,finished,added
//   BACKLOG     item,milestone
//   PAST        milestone,as_of,items_left,reached
//   --calendar  kind,from,to,announced
data Options {
  horizon: Horizon = 26,     // how many sprints to look ahead
  sprint_days: SprintDays?,  // a sprint's length, needed if there's only one in SPRINTS
  recent: Recent?,           // draw from only the last N sprints
  calendar: List<cli.File>,  // the breaks and freezes to forecast around
  memory: Megabytes = 1024,  // about how many megabytes the work may use
  command: Command,
}

type Megabytes = u32 where it >= 1, "must be at least 1"

type Command =
  | forecast(sprints: cli.File, backlog: cli.File, Levels)   // print the dates to promise
  | chances(sprints: cli.File, backlog: cli.File, Notation)  // print the chances by each sprint
  | check(sprints: cli.File, past: cli.File, Levels)         // score the method on past milestones

data Levels {
  confidence: List<Confidence> = [50, 85, 95],  // a confidence level, in place of 50, 85 and 95
}

data Notation {
  exact: Bool,  // print fractions in place of percentages
}

Options is cli.Cli { command as "COMMAND" }
Levels is cli.Cli { confidence as "-c --confidence PERCENT" }

fn Levels.in_order(self) -> List<Confidence> { Set.of(@confidence).keys().sorted() }

fn load<T: Owned>(file: cli.File, parse: fn(Str) -> T fails Invalid) -> T {
  text = io.read_text(file.path()) catch e { fail Invalid { message: e.unquoted() } }
  parse(text) catch e { fail Invalid { message: "{file.text()}: {e.message}" } }
}

fn load_history(file: cli.File, options: Options) -> History {
  claim if succeeds { result.recent == options.recent }

  listed = calendar.combine(options.calendar.map(named => load(named, calendar.parse)))
  load(file, text => history.parse(text, options.sprint_days, listed, options.recent))
}

fn run(options: Options) -> Text {
  // The same files and options always give the same report.
  claim never uses Clock
  claim never uses Random
  claim never uses Env

  // With --recent N, no forecast draws from more than N sprints.
  claim before odds.chances(drawn, _, _) {
    if options.recent is some(limit) { drawn.size <= limit }
  }

  match options.command {
    :forecast(sprints_file, backlog_file, levels) => {
      history = load_history(sprints_file, options)
      horizon_limit.enforce_for_forecast(history, options.horizon)
      milestones = load(backlog_file, backlog.parse)
      forecasts = early_stop.until_promised(history, milestones, levels.in_order(), options.horizon)
      report.dates(history, forecasts, levels.in_order(), options.horizon)
    }
    :chances(sprints_file, backlog_file, notation) => {
      history = load_history(sprints_file, options)
      horizon_limit.enforce_for_forecast(history, options.horizon)
      milestones = load(backlog_file, backlog.parse)
      forecasts = forecast.for_milestones(history, milestones, options.horizon)
      report.chance_table(history, forecasts, options.horizon, notation.exact)
    }
    :check(sprints_file, past_file, levels) => {
      history = load_history(sprints_file, options)
      horizon_limit.enforce_without_breaks(history, options.horizon)
      milestones = load(past_file, text => past_milestones.parse(text, history))
      horizon_limit.enforce_for_replays(history, milestones, options.horizon)
      replays = milestones.map(milestone => backtest.replay(history, milestone, options.horizon))
      report.scorecard(history, replays, levels.in_order(), options.horizon)
    }
  }
}

fn main() -> u8 {
  options = cli.read<Options>("odds") catch e { return cli.report(e) }

  // Exact odds can need any amount of memory. This turns running out of it into a refusal.
  limits = tasks.Limits { memory: Int(options.memory) << 20 }
  output = tasks.isolated(limits, () => run(options)) catch e {
    return match e {
      Invalid(input) => io.report(2, "odds: {system.unquoted_line(input.message)}")
      BeyondYear9999(_) => io.report(2, "odds: the horizon runs past the year 9999")
      tasks.StopReport(stop) => {
        if stop.reason is not :memory { panic("the work was stopped: {stop}") }
        io.report(2, "odds: there isn't enough memory: shorten --horizon, or raise --memory")
      }
    }
  }

  io.with_stdout(add => add(output)) catch e {
    return io.report(3, "odds: the output is incomplete: {e}")
  }

  0
}
