// Runs the real main on a simulated machine, and tests its options and exit codes. The tests in
// end_to_end/ share these fixtures and helpers, and have a file for each of the other rules.
import server/scenarios { CommandResult, run_command, start_command, write_file }
import ./helpers { ShortHorizon, backlog_header, calendar_header, past_header, sprints_header }
import ./plain_model { Hundredths, Record, Team, two_places }

// Each sprint is a coin toss between a gain of 2 items and none, so the odds can be checked by
// hand.
pub const coin_sprints = "{sprints_header}2026-01-09,3,1\n2026-01-23,4,4\n"
const small_backlog = "{backlog_header}a,\nb,Pilot\nc,\n"
pub const small_past = "{past_header}A,2026-01-09,2,2026-01-20\n"

pub const small_calendar =
  "{calendar_header}break,2026-01-26,2026-02-01,2026-01-05\nfreeze,2026-02-27,2026-03-01,\n"

const sample_sprints: Str = embed "../examples/sprints.csv"
pub const sample_backlog: Str = embed "../examples/backlog.csv"
const sample_past: Str = embed "../examples/past.csv"
const sample_calendar: Str = embed "../examples/calendar.csv"

pub fn with_tool(scene: fn()) {
  scenarios.run(
    main,
    autostart: false,
    files: [("sprints", coin_sprints), ("backlog", small_backlog)],
    scene,
  )
}

pub fn with_samples(scene: fn()) {
  with_tool(() => {
    write_file("sprints", sample_sprints)
    write_file("backlog", sample_backlog)
    write_file("past", sample_past)
    write_file("calendar", sample_calendar)
    scene()
  })
}

pub fn printed(lines: Str) -> CommandResult { CommandResult { stdout: "{lines}\n" } }

pub fn refused(message: Str) -> CommandResult {
  CommandResult { exit_code: 2, stderr: "odds: {message}\n" }
}

type ItemCount = Int where 1 <= it <= 8
type WholePercent = Int where 1 <= it <= 100

// Runs a command on the team's history, and returns its lines without their padding.
fn words_printed(
  team: Team,
  command: Str,
  levels: [Hundredths],
  horizon: u32? = none,
) -> List<Text> {
  write_file("sprints", team.sprints_file())
  var line = "{command} --horizon {horizon else team.horizon}"
  if team.past.size == 1 { line.add(" --sprint-days {team.sprint_days}") }
  if team.recent is some(most) { line.add(" --recent {most}") }
  for level in levels { line.add(" -c {two_places(level)}") }
  for name, rows in team.calendar.group_by(row => "{row.keeper}") {
    write_file(name, team.calendar_file(rows))
    line.add(" --calendar {name}")
  }

  ran = run_command(line)
  expect (ran.exit_code, ran.stderr) == (0, "")
  ran.stdout.lines().map(row => row.words().list().join(" "))
}

fn with_and_without_calendar(team: Team) -> Team { each(team, Team { ..team, calendar: [] }) }

fn with_and_without_recent(team: Team) -> Team { each(team, Team { ..team, recent: none }) }

type ChosenLevels = List<Hundredths> where 1 <= it.size <= 3
type Stages = List<ItemCount> where 1 <= it.size <= 3

fn in_order(levels: ChosenLevels) -> List<Hundredths> {
  var sorted = levels.sorted()
  sorted.dedup()
  sorted
}

test "forecast and chances print what the plain model does" (
  drawn: Team,
  stages: Stages,
  levels: ChosenLevels,
) with scenarios {
  team = with_and_without_recent(with_and_without_calendar(drawn))
  var items = "{backlog_header}", milestones = List<(Text, Int)>()
  for i, count in stages {
    items.add("a,\n".repeat(count - 1) + "a,M{i}\n")
    milestones.push(("M{i}", stages[..i + 1].sum(size => Int(size))))
  }

  with_tool(() => {
    write_file("backlog", items)
    expect words_printed(team, "forecast sprints backlog", levels)
      == team.forecast(milestones, in_order(levels))
    expect words_printed(team, "chances sprints backlog", []) == team.chances(milestones, false)
    expect words_printed(team, "chances sprints backlog --exact", [])
      == team.chances(milestones, true)
  })
}

// A short history's chances often equal a whole percent, and seldom any other level.
test "forecast breaks a tie with a whole-percent level as the plain model does" (
  drawn: Team,
  items: ItemCount,
  percent: WholePercent,
) with scenarios {
  team = with_and_without_recent(with_and_without_calendar(drawn))
  levels: List<Hundredths> = [100 * percent]
  with_tool(() => {
    write_file("backlog", backlog_header + "a,M\n".repeat(items))
    expect words_printed(team, "forecast sprints backlog --sprint-days {team.sprint_days}", levels)
      == team.forecast([("M", items)], levels)
  })
}

test "a longer horizon keeps every promise, and needs no more room once all are made" (
  team: Team,
  levels: ChosenLevels,
) with scenarios {
  with_tool(() => {
    command = "forecast sprints backlog --memory 8"
    rows = words_printed(team, command, levels, horizon: 20).filter(line => line.has('%'))
    promised = rows.filter(row => not row.contains("no promise"))
    longer =
      words_printed(team, command, levels, horizon: if promised == rows { 90_000 } else { 40 })
    expect promised.all(row => longer.has(row))
  })
}

// A milestone is reached on a sprint's last day, or the day before or after, or is still open.
type Offset = Int where -1 <= it <= 1
data PastRow { sprint: u8, items: ItemCount, reached: (ShortHorizon, Offset)? }
type PastRows = List<PastRow> where 1 <= it.size <= 6

test "check prints what the plain model does" (drawn: Team, rows: PastRows, levels: ChosenLevels)
    with scenarios {
  team = with_and_without_recent(with_and_without_calendar(drawn))
  var text = "{past_header}", records = List<Record>()
  for i, row in rows {
    known = 1 + Int(row.sprint) % team.past.size
    var reached: Int? = none
    if row.reached is some((sprints, offset)) {
      day = team.end_of(known + sprints) + offset
      if team.end_of(known) < day <= team.end_of(team.past.size) { reached = day }
    }

    reached_cell = reached.map(day => team.date(day)) else ""
    text.add("M{i},{team.date(team.end_of(known))},{row.items},{reached_cell}\n")
    records.push(Record { name: "M{i}", known, items: row.items, reached })
  }

  with_tool(() => {
    write_file("past", text)
    expect words_printed(team, "check sprints past", levels)
      == team.check(records, in_order(levels))
  })
}

test "a bad file is named" with scenarios {
  with_tool(() => {
    expect run_command("forecast sprints x") == refused("x: no such file or folder")
    expect run_command("forecast backlog sprints") == refused(`backlog: no column is named "ended"`)
  })
}

test "an option that's out of range is refused" with scenarios {
  with_tool(() => {
    start = "forecast sprints backlog"
    for level in ["0", "100.01"] {
      expect run_command("{start} -c {level}")
        == refused("--confidence: must be above 0 and at most 100 (see --help)")
    }

    expect run_command("{start} --horizon 0")
      == refused("--horizon: must be at least 1 (see --help)")
    expect run_command("{start} --memory 0") == refused("--memory: must be at least 1 (see --help)")
    expect run_command("{start} --horizon 4000000000")
      == refused("the horizon runs past the year 9999")
  })
}

table Input | contents: Str  | command: Str {
  sprints   | coin_sprints   | "check sprints past"
  backlog   | small_backlog  | "forecast sprints backlog"
  past      | small_past     | "check sprints past"
  calendar  | small_calendar | "forecast sprints backlog --calendar calendar"
}

// Changes one byte of a valid file, or cuts the file short there.
test "a damaged file gets a report or a refusal, and never a crash" (
  input: Input,
  position: u16,
  new_byte: u8?,
) with scenarios {
  var damaged = copy input.contents.bytes
  index = Int(position) % damaged.size
  if new_byte is some(byte) { damaged[index] = byte } else { damaged.truncate(index) }

  with_tool(() => {
    write_file("past", small_past)
    write_file(input.name, damaged)
    ran = run_command(input.command)
    expect ran.exit_code == if ran.stdout.is_empty() { 2 } else { 0 }
    expect ran.stderr.is_empty() != ran.stdout.is_empty()
  })
}

test "a reader that goes away ends the tool with 141" with scenarios {
  with_tool(() => {
    process = start_command("forecast sprints backlog")
    process.close_output()
    expect process.wait_for_exit(1m) == 141
  })
}
