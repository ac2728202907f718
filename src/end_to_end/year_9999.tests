// Refusing a horizon that runs past the year 9999.
import server/scenarios { CommandResult, run_command, write_file }
import ../helpers { backlog_header, calendar_header, past_header, sprints_header }
import ../main { printed, refused, small_past, with_tool }

test "a break can't take a horizon past the year 9999" with scenarios {
  command = each("forecast sprints backlog", "chances sprints backlog", "check sprints past")
  with_tool(() => {
    write_file("past", "{past_header}A,2026-01-09,2,\n")
    write_file("calendar", "{calendar_header}break,2026-06-01,9999-12-01,2026-01-09\n")
    expect run_command("{command} --calendar calendar")
      == refused("the horizon runs past the year 9999")
  })
}

test "a break that no past forecast knew of can't get its horizon refused" with scenarios {
  with_tool(() => {
    write_file("past", small_past)
    write_file("calendar", "{calendar_header}break,2026-06-01,9999-12-01,2026-01-10\n")
    usual = run_command("check sprints past").stdout
    expect run_command("check sprints past --calendar calendar") == CommandResult {
      stdout: usual.replace("each forecast\n", "each forecast\nCalendar: 1 break, 0 freezes\n"),
    }
  })
}

test "check refuses a horizon that runs past the year 9999 from the last sprint" with scenarios {
  with_tool(() => {
    write_file("sprints", "{sprints_header}9999-12-30,1,0\n9999-12-31,1,0\n")
    write_file("past", "{past_header}A,9999-12-30,1,\n")
    expect run_command("check sprints past --horizon 1")
      == refused("the horizon runs past the year 9999")
  })
}

test "check accepts a break to 9999 that was announced the day after its forecast" with scenarios {
  with_tool(() => {
    write_file("sprints", "{sprints_header}2026-12-04,3,1\n2026-12-18,4,4\n2027-01-01,5,1\n")
    write_file("past", "{past_header}Login,2026-12-18,2,2027-01-01\n")
    write_file("calendar", "{calendar_header}break,2027-06-01,9999-12-01,2026-12-19\n")
    ran = run_command("check sprints past --calendar calendar -c 50")
    expect ran == printed("""
      History: 3 sprints of 14 days, to 2027-01-01
      Horizon: 26 sprints from each forecast
      Calendar: 1 break, 0 freezes

      Milestone  As of       History  Items  Reached     Error  50%
      Login      2026-12-18        2      2  2027-01-01   0.33  2027-01-01 kept

      Confidence  Kept  Missed  Not due  No promise  Share kept
             50%     1       0        0           0     100.00%

      Mean error: 0.33 sprints, over 1 forecast
      """)
  })
}

test "check refuses a break to 9999 that was announced on its forecast's day" with scenarios {
  with_tool(() => {
    write_file("sprints", "{sprints_header}2026-12-04,3,1\n2026-12-18,4,4\n2027-01-01,5,1\n")
    write_file("past", "{past_header}Login,2026-12-18,2,2027-01-01\n")
    write_file("calendar", "{calendar_header}break,2027-06-01,9999-12-01,2026-12-18\n")
    ran = run_command("check sprints past --calendar calendar -c 50")
    expect ran == refused("the horizon runs past the year 9999")
  })
}

test "forecast refuses a break to 9999 that check would accept" with scenarios {
  with_tool(() => {
    write_file("sprints", "{sprints_header}2026-12-04,3,1\n2026-12-18,4,4\n2027-01-01,5,1\n")
    write_file("backlog", "{backlog_header}Item 1,\nItem 2,Pilot\n")
    write_file("calendar", "{calendar_header}break,2027-06-01,9999-12-01,2026-12-19\n")
    ran = run_command("forecast sprints backlog --calendar calendar -c 50")
    expect ran == refused("the horizon runs past the year 9999")
  })
}

test "a horizon that's too long is refused before the backlog or the past is read" with scenarios {
  command = each("forecast", "chances", "check")
  with_tool(() => {
    expect run_command("{command} sprints missing --horizon 4294967295")
      == refused("the horizon runs past the year 9999")
  })
}

test "a horizon with too many days to count is refused" with scenarios {
  command = each("forecast sprints backlog", "chances sprints backlog", "check sprints past")
  with_tool(() => {
    write_file("sprints", "{sprints_header}2026-01-09,3,1\n")
    write_file("past", "{past_header}A,2026-01-09,2,\n")
    expect run_command("{command} --sprint-days 4294967295 --horizon 4294967295")
      == refused("the horizon runs past the year 9999")
  })
}
