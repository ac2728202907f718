// Runs the real main on a simulated machine, and tests its options and exit codes. The tests in
// end_to_end/ share these fixtures and helpers, and have a file for each of the other rules.
import server/scenarios { CommandResult, run_command, start_command, write_file }
import ./helpers {
  ShortHorizon, backlog_header, calendar_header, ditto_problem, past_header, sprints_header,
}
import ./plain_model { Hundredths, Record, Team, two_places }

// Each sprint is a coin toss between a gain of 2 items and none, so the odds can be checked by
// hand.
pub const coin_sprints = "{sprints_header}2026-01-09,3,1\n2026-01-23,4,4\n"
const small_backlog = "{backlog_header}a,\nb,Pilot\nc,\n"
const small_past = "{past_header}A,2026-01-09,2,2026-01-20\n"

pub const small_calendar =
  "{calendar_header}break,2026-01-26,2026-02-01,2026-01-05\nfreeze,2026-02-27,2026-03-01,\n"

const sample_sprints: Str = embed "../examples/sprints.csv"
const sample_backlog: Str = embed "../examples/backlog.csv"
const sample_past: Str = embed "../examples/past.csv"
const sample_calendar: Str = embed "../examples/calendar.csv"

pub fn with_tool(scene: fn()) {
  scenarios.run(
    main,
    autostart: false,
    files: [("sprints", coin_sprints), ("backlog", small_backlog)],
    scene,
  )
}

pub fn with_samples(scene: fn()) {
  with_tool(() => {
    write_file("sprints", sample_sprints)
    write_file("backlog", sample_backlog)
    write_file("past", sample_past)
    write_file("calendar", sample_calendar)
    scene()
  })
}

pub fn printed(lines: Str) -> CommandResult { CommandResult { stdout: "{lines}\n" } }

pub fn refused(message: Str) -> CommandResult {
  CommandResult { exit_code: 2, stderr: "odds: {message}\n" }
}

test "forecast prints a date at each level, unless the horizon is too short" with scenarios {
  with_tool(() => {
    expect run_command("forecast sprints backlog --horizon 6") == printed("""
      History: 2 sprints of 14 days, to 2026-01-23
      Horizon: 6 sprints, to 2026-04-17

      Milestone        Items  Confidence  Sprints  Date        Chance
      Pilot                2         50%        1  2026-02-06  50.00%
      Pilot                2         85%        3  2026-03-06  87.50%
      Pilot                2         95%        5  2026-04-03  96.87%
      (whole backlog)      3         50%        3  2026-03-06  50.00%
      (whole backlog)      3         85%        6  2026-04-17  89.06%
      (whole backlog)      3         95%        -  no promise  89.06%  at the horizon
      """)
  })
}

test "chosen levels replace the usual ones, and are each shown once, in order" with scenarios {
  with_tool(() => {
    write_file("backlog", "{backlog_header}a,Pilot\n")
    expect run_command("forecast sprints backlog -c 100 -c 87.5 -c 87.51 -c 100") == printed("""
      History: 2 sprints of 14 days, to 2026-01-23
      Horizon: 26 sprints, to 2027-01-22

      Milestone  Items  Confidence  Sprints  Date        Chance
      Pilot          1       87.5%        3  2026-03-06  87.50%
      Pilot          1      87.51%        4  2026-03-20  93.75%
      Pilot          1        100%        -  no promise  99.99%  at the horizon
      """)
  })
}

test "chances prints every sprint, as percentages or as fractions" with scenarios {
  with_tool(() => {
    expect run_command("chances sprints backlog --horizon 4") == printed("""
      History: 2 sprints of 14 days, to 2026-01-23
      Horizon: 4 sprints, to 2026-03-20

      Sprints  Date         Pilot  (whole backlog)
            1  2026-02-06  50.00%            0.00%
            2  2026-02-20  75.00%           25.00%
            3  2026-03-06  87.50%           50.00%
            4  2026-03-20  93.75%           68.75%
      """)
    expect run_command("chances sprints backlog --horizon 3 --exact") == printed("""
      History: 2 sprints of 14 days, to 2026-01-23
      Horizon: 3 sprints, to 2026-03-06

      Sprints  Date        Pilot  (whole backlog)
            1  2026-02-06    1/2              0/1
            2  2026-02-20    3/4              1/4
            3  2026-03-06    7/8              1/2
      """)
  })
}

test "a huge gain and a huge loss are forecast like any others" with scenarios {
  with_tool(() => {
    write_file("sprints", "{sprints_header}2026-11-20,4000000000,0\n2026-12-04,0,4000000000\n")
    write_file("backlog", "{backlog_header}a,\nb,Pilot\n")
    expect run_command("forecast sprints backlog -c 50 -c 80 -c 85") == printed("""
      History: 2 sprints of 14 days, to 2026-12-04
      Horizon: 26 sprints, to 2027-12-03

      Milestone  Items  Confidence  Sprints  Date        Chance
      Pilot          2         50%        1  2026-12-18  50.00%
      Pilot          2         80%       15  2027-07-02  80.36%
      Pilot          2         85%        -  no promise  84.50%  at the horizon
      """)
  })
}

type ItemCount = Int where 1 <= it <= 8
type WholePercent = Int where 1 <= it <= 100

test "a break can't take a horizon past the year 9999" with scenarios {
  command = each("forecast sprints backlog", "chances sprints backlog", "check sprints past")
  with_tool(() => {
    write_file("past", "{past_header}A,2026-01-09,2,\n")
    write_file("calendar", "{calendar_header}break,2026-06-01,9999-12-01,2026-01-09\n")
    expect run_command("{command} --calendar calendar")
      == refused("the horizon runs past the year 9999")
  })
}

test "a break that no past forecast knew of can't get its horizon refused" with scenarios {
  with_tool(() => {
    write_file("past", small_past)
    write_file("calendar", "{calendar_header}break,2026-06-01,9999-12-01,2026-01-10\n")
    usual = run_command("check sprints past").stdout
    expect run_command("check sprints past --calendar calendar") == CommandResult {
      stdout: usual.replace("each forecast\n", "each forecast\nCalendar: 1 break, 0 freezes\n"),
    }
  })
}

test "check refuses a horizon that runs past the year 9999 from the last sprint" with scenarios {
  with_tool(() => {
    write_file("sprints", "{sprints_header}9999-12-30,1,0\n9999-12-31,1,0\n")
    write_file("past", "{past_header}A,9999-12-30,1,\n")
    expect run_command("check sprints past --horizon 1")
      == refused("the horizon runs past the year 9999")
  })
}

test "ditto marks are refused, even in an ignored column" with scenarios {
  var backlog = "item,milestone,owner\n"
  for i, row in sample_backlog.lines()[1..] {
    backlog.add(if 1 <= i <= 6 { "{row},\"\n" } else { "{row},Ann\n" })
  }

  with_samples(() => {
    write_file("backlog", backlog)
    expect run_command("forecast sprints backlog -c 85")
      == refused("backlog: line 3: {ditto_problem}")
  })
}

test "other quoted cells may hold line breaks, separators and quotes" with scenarios {
  rows = [
    "item,milestone,notes\n",
    "Login,,\"\nAgreed with Risk, Legal\n\"\n",
    "Cards,,\"Debit first,\nthen credit,\"\n",
    "Limits,,\",a,b,\"\n",
    "Fees,,\"\"\"\"\n",
    "Sign-off,Pilot,Milestone\n",
  ]

  with_samples(() => {
    write_file("backlog", rows.join(""))
    expect run_command("forecast sprints backlog -c 85") == printed("""
      History: 12 sprints of 14 days, to 2027-01-01
      Horizon: 26 sprints, to 2027-12-31

      Milestone  Items  Confidence  Sprints  Date        Chance
      Pilot          5         85%        3  2027-02-12  91.03%
      """)
  })
}

test "dashes, apostrophes and a Turkish i don't split a milestone" with scenarios {
  with_samples(() => {
    write_file(
      "backlog",
      backlog_header + """
        Item 1,Go\u{2011}live
        Item 2,Phase 1 - pilot
        Item 3,Teller\u{2019}s desk
        Item 4,Canl\u{131}
        Item 5,Golive
        Item 6,Phase 1 \u{2013} pilot
        Item 7,Teller's desk
        Item 8,Go-live
        Item 9,
        Item 10,CANLI
        """,
    )
    expect run_command("forecast sprints backlog -c 85") == printed("""
      History: 12 sprints of 14 days, to 2027-01-01
      Horizon: 26 sprints, to 2027-12-31

      Milestone        Items  Confidence  Sprints  Date        Chance
      Golive               5         85%        3  2027-02-12  91.03%
      Phase 1 \u{2013} pilot      6         85%        3  2027-02-12  87.38%
      Teller's desk        7         85%        4  2027-02-26  91.72%
      Go-live              8         85%        4  2027-02-26  89.06%
      CANLI               10         85%        5  2027-03-12  90.96%
      """)
  })
}

test "a second export is refused even if its columns are further along" with scenarios {
  with_samples(() => {
    write_file(
      "backlog",
      """
        item,milestone,status,points
        Login,Pilot,open,3
        key,owner,item,milestone
        B-1,Ann,Transfers,Pilot
        B-2,Ann,Cards,Pilot
        """,
    )
    expect run_command("forecast sprints backlog -c 95")
      == refused("backlog: line 3: the headings are repeated here")
  })
}

test "a generous horizon doesn't slow a forecast" with scenarios {
  with_samples(() => {
    expect run_command("forecast sprints backlog --horizon 9999") == printed("""
      History: 12 sprints of 14 days, to 2027-01-01
      Horizon: 9,999 sprints, to 2410-04-09

      Milestone        Items  Confidence  Sprints  Date        Chance
      Staff pilot          8         50%        2  2027-01-29  52.77%
      Staff pilot          8         85%        4  2027-02-26  89.06%
      Staff pilot          8         95%        6  2027-03-26  97.53%
      Public launch       18         50%        5  2027-03-12  55.46%
      Public launch       18         85%        8  2027-04-23  91.25%
      Public launch       18         95%        9  2027-05-07  95.17%
      (whole backlog)     24         50%        7  2027-04-09  59.62%
      (whole backlog)     24         85%       10  2027-05-21  90.69%
      (whole backlog)     24         95%       12  2027-06-18  96.93%
      """)
  })
}

test "a generous horizon doesn't slow a forecast from a history with two huge counts"
    with scenarios {
  var sprints = "{sprints_header}"
  for i in 0..260 {
    ended = helpers.day("2017-01-06").plus_days(14 * i) else panic("it's within ten years")
    finished = if i == 20 { 15_000 } else { 7 * i % 41 }
    added = if i == 0 { 20_000 } else { 5 * i % 21 }
    sprints.add("{ended},{finished},{added}\n")
  }

  with_samples(() => {
    write_file("sprints", sprints)
    expect run_command("forecast sprints backlog --horizon 156") == printed("""
      History: 260 sprints of 14 days, to 2026-12-11
      Horizon: 156 sprints, to 2032-12-03

      Milestone        Items  Confidence  Sprints  Date        Chance
      Staff pilot          8         50%        1  2026-12-25  55.76%
      Staff pilot          8         85%        3  2027-01-22  87.33%
      Staff pilot          8         95%        5  2027-02-19  95.08%
      Public launch       18         50%        2  2027-01-08  58.30%
      Public launch       18         85%        5  2027-02-19  89.35%
      Public launch       18         95%        8  2027-04-02  96.32%
      (whole backlog)     24         50%        3  2027-01-22  64.21%
      (whole backlog)     24         85%        6  2027-03-05  89.33%
      (whole backlog)     24         95%        9  2027-04-16  95.95%
      """)
  })
}

// Runs a command on the team's history, and returns its lines without their padding.
fn words_printed(
  team: Team,
  command: Str,
  levels: [Hundredths],
  horizon: u32? = none,
) -> List<Text> {
  write_file("sprints", team.sprints_file())
  var line = "{command} --horizon {horizon else team.horizon}"
  if team.past.size == 1 { line.add(" --sprint-days {team.sprint_days}") }
  if team.recent is some(most) { line.add(" --recent {most}") }
  for level in levels { line.add(" -c {two_places(level)}") }
  for name, rows in team.calendar.group_by(row => "{row.keeper}") {
    write_file(name, team.calendar_file(rows))
    line.add(" --calendar {name}")
  }

  ran = run_command(line)
  expect (ran.exit_code, ran.stderr) == (0, "")
  ran.stdout.lines().map(row => row.words().list().join(" "))
}

fn with_and_without_calendar(team: Team) -> Team { each(team, Team { ..team, calendar: [] }) }

fn with_and_without_recent(team: Team) -> Team { each(team, Team { ..team, recent: none }) }

type ChosenLevels = List<Hundredths> where 1 <= it.size <= 3
type Stages = List<ItemCount> where 1 <= it.size <= 3

fn in_order(levels: ChosenLevels) -> List<Hundredths> {
  var sorted = levels.sorted()
  sorted.dedup()
  sorted
}

test "forecast and chances print what the plain model does" (
  drawn: Team,
  stages: Stages,
  levels: ChosenLevels,
) with scenarios {
  team = with_and_without_recent(with_and_without_calendar(drawn))
  var items = "{backlog_header}", milestones = List<(Text, Int)>()
  for i, count in stages {
    items.add("a,\n".repeat(count - 1) + "a,M{i}\n")
    milestones.push(("M{i}", stages[..i + 1].sum(size => Int(size))))
  }

  with_tool(() => {
    write_file("backlog", items)
    expect words_printed(team, "forecast sprints backlog", levels)
      == team.forecast(milestones, in_order(levels))
    expect words_printed(team, "chances sprints backlog", []) == team.chances(milestones, false)
    expect words_printed(team, "chances sprints backlog --exact", [])
      == team.chances(milestones, true)
  })
}

// A short history's chances often equal a whole percent, and seldom any other level.
test "forecast breaks a tie with a whole-percent level as the plain model does" (
  drawn: Team,
  items: ItemCount,
  percent: WholePercent,
) with scenarios {
  team = with_and_without_recent(with_and_without_calendar(drawn))
  levels: List<Hundredths> = [100 * percent]
  with_tool(() => {
    write_file("backlog", backlog_header + "a,M\n".repeat(items))
    expect words_printed(team, "forecast sprints backlog --sprint-days {team.sprint_days}", levels)
      == team.forecast([("M", items)], levels)
  })
}

test "a longer horizon keeps every promise, and needs no more room once all are made" (
  team: Team,
  levels: ChosenLevels,
) with scenarios {
  with_tool(() => {
    command = "forecast sprints backlog --memory 8"
    rows = words_printed(team, command, levels, horizon: 20).filter(line => line.has('%'))
    promised = rows.filter(row => not row.contains("no promise"))
    longer =
      words_printed(team, command, levels, horizon: if promised == rows { 90_000 } else { 40 })
    expect promised.all(row => longer.has(row))
  })
}

// A milestone is reached on a sprint's last day, or the day before or after, or is still open.
type Offset = Int where -1 <= it <= 1
data PastRow { sprint: u8, items: ItemCount, reached: (ShortHorizon, Offset)? }
type PastRows = List<PastRow> where 1 <= it.size <= 6

test "check prints what the plain model does" (drawn: Team, rows: PastRows, levels: ChosenLevels)
    with scenarios {
  team = with_and_without_recent(with_and_without_calendar(drawn))
  var text = "{past_header}", records = List<Record>()
  for i, row in rows {
    known = 1 + Int(row.sprint) % team.past.size
    var reached: Int? = none
    if row.reached is some((sprints, offset)) {
      day = team.end_of(known + sprints) + offset
      if team.end_of(known) < day <= team.end_of(team.past.size) { reached = day }
    }

    reached_cell = reached.map(day => team.date(day)) else ""
    text.add("M{i},{team.date(team.end_of(known))},{row.items},{reached_cell}\n")
    records.push(Record { name: "M{i}", known, items: row.items, reached })
  }

  with_tool(() => {
    write_file("past", text)
    expect words_printed(team, "check sprints past", levels)
      == team.check(records, in_order(levels))
  })
}

test "a bad file is named" with scenarios {
  with_tool(() => {
    expect run_command("forecast sprints x") == refused("x: no such file or folder")
    expect run_command("forecast backlog sprints") == refused(`backlog: no column is named "ended"`)
  })
}

test "an option that's out of range is refused" with scenarios {
  with_tool(() => {
    start = "forecast sprints backlog"
    for level in ["0", "100.01"] {
      expect run_command("{start} -c {level}")
        == refused("--confidence: must be above 0 and at most 100 (see --help)")
    }

    expect run_command("{start} --horizon 0")
      == refused("--horizon: must be at least 1 (see --help)")
    expect run_command("{start} --memory 0") == refused("--memory: must be at least 1 (see --help)")
    expect run_command("{start} --horizon 4000000000")
      == refused("the horizon runs past the year 9999")
  })
}

table Input | contents: Str  | command: Str {
  sprints   | coin_sprints   | "check sprints past"
  backlog   | small_backlog  | "forecast sprints backlog"
  past      | small_past     | "check sprints past"
  calendar  | small_calendar | "forecast sprints backlog --calendar calendar"
}

// Changes one byte of a valid file, or cuts the file short there.
test "a damaged file gets a report or a refusal, and never a crash" (
  input: Input,
  position: u16,
  new_byte: u8?,
) with scenarios {
  var damaged = copy input.contents.bytes
  index = Int(position) % damaged.size
  if new_byte is some(byte) { damaged[index] = byte } else { damaged.truncate(index) }

  with_tool(() => {
    write_file("past", small_past)
    write_file(input.name, damaged)
    ran = run_command(input.command)
    expect ran.exit_code == if ran.stdout.is_empty() { 2 } else { 0 }
    expect ran.stderr.is_empty() != ran.stdout.is_empty()
  })
}

test "a reader that goes away ends the tool with 141" with scenarios {
  with_tool(() => {
    process = start_command("forecast sprints backlog")
    process.close_output()
    expect process.wait_for_exit(1m) == 141
  })
}
