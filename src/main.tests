// Runs the real main on a simulated machine, and tests its options and exit codes. The tests in
// end_to_end/ share these fixtures and helpers, and have a file for each of the other rules.
import server/scenarios { CommandResult, run_command, start_command, write_file }
import ./helpers { backlog_header, calendar_header, past_header, sprints_header }

// Each sprint is a coin toss between a gain of 2 items and none, so the odds can be checked by
// hand.
pub const coin_sprints = "{sprints_header}2026-01-09,3,1\n2026-01-23,4,4\n"
const small_backlog = "{backlog_header}a,\nb,Pilot\nc,\n"
pub const small_past = "{past_header}A,2026-01-09,2,2026-01-20\n"

pub const small_calendar =
  "{calendar_header}break,2026-01-26,2026-02-01,2026-01-05\nfreeze,2026-02-27,2026-03-01,\n"

const sample_sprints: Str = embed "../examples/sprints.csv"
pub const sample_backlog: Str = embed "../examples/backlog.csv"
const sample_past: Str = embed "../examples/past.csv"
const sample_calendar: Str = embed "../examples/calendar.csv"

table Input | contents: Str  | command: Str {
  sprints   | coin_sprints   | "check sprints past"
  backlog   | small_backlog  | "forecast sprints backlog"
  past      | small_past     | "check sprints past"
  calendar  | small_calendar | "forecast sprints backlog --calendar calendar"
}

pub fn with_tool(scene: fn()) {
  scenarios.run(
    main,
    autostart: false,
    files: [("sprints", coin_sprints), ("backlog", small_backlog)],
    scene,
  )
}

pub fn with_samples(scene: fn()) {
  with_tool(() => {
    write_file("sprints", sample_sprints)
    write_file("backlog", sample_backlog)
    write_file("past", sample_past)
    write_file("calendar", sample_calendar)
    scene()
  })
}

pub fn printed(lines: Str) -> CommandResult { CommandResult { stdout: "{lines}\n" } }

pub fn refused(message: Str) -> CommandResult {
  CommandResult { exit_code: 2, stderr: "odds: {message}\n" }
}

test "a bad file is named" with scenarios {
  with_tool(() => {
    expect run_command("forecast sprints x") == refused("x: no such file or folder")
    expect run_command("forecast backlog sprints") == refused(`backlog: no column is named "ended"`)
  })
}

test "an option that's out of range is refused" with scenarios {
  with_tool(() => {
    start = "forecast sprints backlog"
    for level in ["0", "100.01"] {
      expect run_command("{start} -c {level}")
        == refused("--confidence: must be above 0 and at most 100 (see --help)")
    }

    expect run_command("{start} --horizon 0")
      == refused("--horizon: must be at least 1 (see --help)")
    expect run_command("{start} --memory 0") == refused("--memory: must be at least 1 (see --help)")
    expect run_command("{start} --horizon 4000000000")
      == refused("the horizon runs past the year 9999")
  })
}

// Changes one byte of a valid file, or cuts the file short there.
test "a damaged file gets a report or a refusal, and never a crash" (
  input: Input,
  position: u16,
  new_byte: u8?,
) with scenarios {
  var damaged = copy input.contents.bytes
  index = Int(position) % damaged.size
  if new_byte is some(byte) { damaged[index] = byte } else { damaged.truncate(index) }

  with_tool(() => {
    write_file("past", small_past)
    write_file(input.name, damaged)
    ran = run_command(input.command)
    expect ran.exit_code == if ran.stdout.is_empty() { 2 } else { 0 }
    expect ran.stderr.is_empty() != ran.stdout.is_empty()
  })
}

test "a reader that goes away ends the tool with 141" with scenarios {
  with_tool(() => {
    process = start_command("forecast sprints backlog")
    process.close_output()
    expect process.wait_for_exit(1m) == 141
  })
}
