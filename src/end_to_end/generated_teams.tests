// Runs the commands on generated teams, mostly to compare them with plain_model.tests.
import server/scenarios { run_command, write_file }
import ../helpers { ShortHorizon, backlog_header, past_header }
import ../main { with_tool }
import ../plain_model { Hundredths, Record, Team, two_places }

type ItemCount = Int where 1 <= it <= 8
type WholePercent = Int where 1 <= it <= 100

type ChosenLevels = List<Hundredths> where 1 <= it.size <= 3
type Stages = List<ItemCount> where 1 <= it.size <= 3

// A milestone is reached on a sprint's last day, or the day before or after, or is still open.
type Offset = Int where -1 <= it <= 1
data PastRow { sprint: u8, items: ItemCount, reached: (ShortHorizon, Offset)? }
type PastRows = List<PastRow> where 1 <= it.size <= 6

// Runs a command on the team's history, and returns its lines without their padding.
fn words_printed(
  team: Team,
  command: Str,
  levels: [Hundredths],
  horizon: u32? = none,
) -> List<Text> {
  write_file("sprints", team.sprints_file())
  var line = "{command} --horizon {horizon else team.horizon}"
  if team.sprints.size == 1 { line.add(" --sprint-days {team.sprint_days}") }
  if team.recent is some(most) { line.add(" --recent {most}") }
  for level in levels { line.add(" -c {two_places(level)}") }
  for name, rows in team.calendar.group_by(row => "{row.keeper}") {
    write_file(name, team.calendar_file(rows))
    line.add(" --calendar {name}")
  }

  ran = run_command(line)
  expect (ran.exit_code, ran.stderr) == (0, "")
  ran.stdout.lines().map(row => row.words().list().join(" "))
}

fn with_and_without_calendar(team: Team) -> Team { each(team, Team { ..team, calendar: [] }) }

fn with_and_without_recent(team: Team) -> Team { each(team, Team { ..team, recent: none }) }

fn in_order(levels: ChosenLevels) -> List<Hundredths> {
  var sorted = levels.sorted()
  sorted.dedup()
  sorted
}

test "forecast and chances print what the plain model does" (
  drawn: Team,
  stages: Stages,
  levels: ChosenLevels,
) with scenarios {
  team = with_and_without_recent(with_and_without_calendar(drawn))
  var items = "{backlog_header}", milestones = List<(Text, Int)>()
  for i, count in stages {
    items.add("a,\n".repeat(count - 1) + "a,M{i}\n")
    milestones.push(("M{i}", stages[..i + 1].sum(size => Int(size))))
  }

  with_tool(() => {
    write_file("backlog", items)
    expect words_printed(team, "forecast sprints backlog", levels)
      == team.forecast(milestones, in_order(levels))
    expect words_printed(team, "chances sprints backlog", []) == team.chances(milestones, false)
    expect words_printed(team, "chances sprints backlog --exact", [])
      == team.chances(milestones, true)
  })
}

// A short history's chances often equal a whole percent, and seldom any other level.
test "forecast breaks a tie with a whole-percent level as the plain model does" (
  drawn: Team,
  items: ItemCount,
  percent: WholePercent,
) with scenarios {
  team = with_and_without_recent(with_and_without_calendar(drawn))
  levels: List<Hundredths> = [100 * percent]
  with_tool(() => {
    write_file("backlog", backlog_header + "a,M\n".repeat(items))
    expect words_printed(team, "forecast sprints backlog --sprint-days {team.sprint_days}", levels)
      == team.forecast([("M", items)], levels)
  })
}

test "check prints what the plain model does" (drawn: Team, rows: PastRows, levels: ChosenLevels)
    with scenarios {
  team = with_and_without_recent(with_and_without_calendar(drawn))
  var text = "{past_header}", records = List<Record>()
  for i, row in rows {
    known = 1 + Int(row.sprint) % team.sprints.size
    var reached: Int? = none
    if row.reached is some((sprints, offset)) {
      day = team.end_of(known + sprints) + offset
      if team.end_of(known) < day <= team.end_of(team.sprints.size) { reached = day }
    }

    reached_cell = reached.map(day => team.date(day)) else ""
    text.add("M{i},{team.date(team.end_of(known))},{row.items},{reached_cell}\n")
    records.push(Record { name: "M{i}", known, items: row.items, reached })
  }

  with_tool(() => {
    write_file("past", text)
    expect words_printed(team, "check sprints past", levels)
      == team.check(records, in_order(levels))
  })
}

test "a longer horizon keeps every promise, and needs no more room once all are made" (
  team: Team,
  levels: ChosenLevels,
) with scenarios {
  with_tool(() => {
    command = "forecast sprints backlog --memory 8"
    rows = words_printed(team, command, levels, horizon: 20).filter(line => line.has('%'))
    promised = rows.filter(row => not row.contains("no promise"))
    longer =
      words_printed(team, command, levels, horizon: if promised == rows { 90_000 } else { 40 })
    expect promised.all(row => longer.has(row))
  })
}
