// Refusing a horizon that runs past the year 9999.
import server/scenarios { CommandResult, run_command, write_file }
import ../helpers { calendar_header, past_header, sprints_header }
import ../main { refused, small_past, with_tool }

test "a break can't take a horizon past the year 9999" with scenarios {
  command = each("forecast sprints backlog", "chances sprints backlog", "check sprints past")
  with_tool(() => {
    write_file("past", "{past_header}A,2026-01-09,2,\n")
    write_file("calendar", "{calendar_header}break,2026-06-01,9999-12-01,2026-01-09\n")
    expect run_command("{command} --calendar calendar")
      == refused("the horizon runs past the year 9999")
  })
}

test "a break that no past forecast knew of can't get its horizon refused" with scenarios {
  with_tool(() => {
    write_file("past", small_past)
    write_file("calendar", "{calendar_header}break,2026-06-01,9999-12-01,2026-01-10\n")
    usual = run_command("check sprints past").stdout
    expect run_command("check sprints past --calendar calendar") == CommandResult {
      stdout: usual.replace("each forecast\n", "each forecast\nCalendar: 1 break, 0 freezes\n"),
    }
  })
}

test "check refuses a horizon that runs past the year 9999 from the last sprint" with scenarios {
  with_tool(() => {
    write_file("sprints", "{sprints_header}9999-12-30,1,0\n9999-12-31,1,0\n")
    write_file("past", "{past_header}A,9999-12-30,1,\n")
    expect run_command("check sprints past --horizon 1")
      == refused("the horizon runs past the year 9999")
  })
}
