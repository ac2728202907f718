// Drawing from only the latest sprints, with --recent.
import server/scenarios { CommandResult, run_command, write_file }
import ../helpers { backlog_header, calendar_header, past_header, sprints_header }
import ../main { printed, refused, with_tool }

// This team shrank after its fourth sprint.
const shrunk_sprints = sprints_header + """
  2026-09-25,12,2
  2026-10-09,11,1
  2026-10-23,13,3
  2026-11-06,12,2
  2026-11-20,5,2
  2026-12-04,6,1
  2026-12-18,4,2
  2027-01-01,5,1
  """

const four_sprints = sprints_header + """
  2026-11-20,9,0
  2026-12-04,3,1
  2026-12-18,1,2
  2027-01-01,4,0
  """

const fourteen_items = backlog_header + """
  Item 1,
  Item 2,
  Item 3,
  Item 4,
  Item 5,
  Item 6,Pilot
  Item 7,
  Item 8,
  Item 9,
  Item 10,
  Item 11,
  Item 12,
  Item 13,
  Item 14,Launch
  """

const four_items = backlog_header + """
  Item 1,
  Item 2,Pilot
  Item 3,
  Item 4,Launch
  """

test "--recent leaves out the sprints from before a team shrank" with scenarios {
  with_tool(() => {
    write_file("sprints", shrunk_sprints)
    write_file("backlog", fourteen_items)
    expect run_command("forecast sprints backlog --recent 4") == printed("""
      History: 8 sprints of 14 days, to 2027-01-01
      Drawn from: the last 4 sprints
      Horizon: 26 sprints, to 2027-12-31

      Milestone  Items  Confidence  Sprints  Date         Chance
      Pilot          6         50%        2  2027-01-29   81.25%
      Pilot          6         85%        3  2027-02-12  100.00%
      Pilot          6         95%        3  2027-02-12  100.00%
      Launch        14         50%        4  2027-02-26   58.59%
      Launch        14         85%        5  2027-03-12   94.53%
      Launch        14         95%        6  2027-03-26   99.82%
      """)
  })
}

test "chances are exact for the recent sprints" with scenarios {
  with_tool(() => {
    write_file("sprints", four_sprints)
    write_file("backlog", four_items)
    expect run_command("chances sprints backlog --recent 3 --horizon 3 --exact") == printed("""
      History: 4 sprints of 14 days, to 2027-01-01
      Drawn from: the last 3 sprints
      Horizon: 3 sprints, to 2027-02-12

      Sprints  Date        Pilot  Launch
            1  2027-01-15    2/3     1/3
            2  2027-01-29    7/9     5/9
            3  2027-02-12    8/9   19/27
      """)
  })
}

test "--recent 1 takes a sprint's length from the whole file" with scenarios {
  with_tool(() => {
    write_file("sprints", shrunk_sprints)
    write_file("backlog", fourteen_items)
    expect run_command("forecast sprints backlog --recent 1 -c 85") == printed("""
      History: 8 sprints of 14 days, to 2027-01-01
      Drawn from: the last 1 sprint
      Horizon: 26 sprints, to 2027-12-31

      Milestone  Items  Confidence  Sprints  Date         Chance
      Pilot          6         85%        2  2027-01-29  100.00%
      Launch        14         85%        4  2027-02-26  100.00%
      """)
  })
}

test "--recent counts sprints, and not the time that a break took" with scenarios {
  with_tool(() => {
    write_file(
      "sprints",
      sprints_header + """
        2026-11-20,9,0
        2026-12-04,8,1
        2026-12-18,2,1
        2027-01-15,3,1
        """,
    )
    write_file("backlog", four_items)
    write_file(
      "calendar",
      calendar_header + """
        break,2026-12-21,2027-01-03,
        freeze,2027-02-08,2027-02-14,2027-01-04
        """,
    )
    expect run_command("chances sprints backlog --recent 2 --horizon 4 --calendar calendar")
      == printed("""
        History: 4 sprints of 14 days, to 2027-01-15
        Drawn from: the last 2 sprints
        Horizon: 4 sprints, to 2027-03-12
        Calendar: 1 break, 1 freeze

        Sprints  Date          Pilot   Launch
              1  2027-01-29   50.00%    0.00%
              2  2027-02-12   50.00%    0.00%  freeze
              3  2027-02-26  100.00%   87.50%
              4  2027-03-12  100.00%  100.00%
        """)
  })
}

test "check counts the sprints that were drawn from" with scenarios {
  with_tool(() => {
    write_file("sprints", shrunk_sprints)
    write_file("past", "{past_header}Launch,2027-01-01,14,\n")
    expect run_command("check sprints past --recent 4 -c 85") == printed("""
      History: 8 sprints of 14 days, to 2027-01-01
      Drawn from: the last 4 sprints
      Horizon: 26 sprints from each forecast

      Milestone  As of       History  Items  Reached  Error  85%
      Launch     2027-01-01        4     14  open         -  2027-03-12 not due

      Confidence  Kept  Missed  Not due  No promise  Share kept
             85%     0       0        1           0           -

      Mean error: no outcome is known yet
      """)
  })
}

test "--recent may be more than the sprints listed" with scenarios {
  with_tool(() => {
    write_file("sprints", four_sprints)
    write_file("past", "{past_header}Sign-in,2026-12-04,3,2027-01-01\n")
    expect run_command("check sprints past --recent 10 -c 50 -c 95") == printed("""
      History: 4 sprints of 14 days, to 2027-01-01
      Drawn from: the last 4 sprints
      Horizon: 26 sprints from each forecast

      Milestone  As of       History  Items  Reached     Error  50%                95%
      Sign-in    2026-12-04        2      3  2027-01-01   0.25  2026-12-18 missed  2027-01-01 kept

      Confidence  Kept  Missed  Not due  No promise  Share kept
             50%     0       1        0           0       0.00%
             95%     1       0        0           0     100.00%

      Mean error: 0.25 sprints, over 1 forecast
      """)
  })
}

test "check draws from the sprints that were recent on each forecast's day" with scenarios {
  with_tool(() => {
    write_file("sprints", shrunk_sprints)
    write_file(
      "past",
      "{past_header}A,2026-09-25,10,\nB,2026-10-23,20,2026-11-20\nC,2026-12-04,6,\n",
    )
    expect run_command("check sprints past --recent 2 -c 85 --horizon 2") == printed("""
      History: 8 sprints of 14 days, to 2027-01-01
      Drawn from: the last 2 sprints
      Horizon: 2 sprints from each forecast

      Milestone  As of       History  Items  Reached     Error  85%
      A          2026-09-25        1     10  open         2.00  2026-10-09 missed
      B          2026-10-23        2     20  2026-11-20   0.00  2026-11-20 kept
      C          2026-12-04        2      6  open         1.00  2027-01-01 missed

      Confidence  Kept  Missed  Not due  No promise  Share kept
             85%     1       2        0           0      33.33%

      Mean error: 1.00 sprints, over 3 forecasts
      """)
  })
}

test "--recent takes a whole number from 1 to 4,294,967,295" with scenarios {
  command = each("forecast sprints backlog", "chances sprints backlog", "check sprints past")
  with_tool(() => {
    write_file("sprints", four_sprints)
    write_file("backlog", four_items)
    write_file("past", "{past_header}A,2027-01-01,2,\n")
    for number in ["0", "-1", "4294967296"] {
      expect run_command("{command} --recent {number}")
        == refused("--recent must be 1 to 4294967295 (see --help)")
    }

    for word in ["1.5", "all"] {
      expect run_command("{command} --recent {word}")
        == refused("--recent has to be an integer (see --help)")
    }

    usual = run_command(command).stdout
    expect run_command("{command} --recent 4294967295") == CommandResult {
      stdout: usual.replace("Horizon:", "Drawn from: the last 4 sprints\nHorizon:"),
    }
  })
}

test "a bad sprint is refused even if it's too old to be drawn" with scenarios {
  with_tool(() => {
    write_file("sprints", four_sprints.replace("2026-11-20,9", "2026-11-20,many"))
    write_file("backlog", four_items)
    expect run_command("forecast sprints backlog --recent 2")
      == refused("sprints: line 2: finished must be a whole number from 0 to 4294967295")
  })
}

test "check uses --recent and a calendar together, on a name that is used again" with scenarios {
  with_tool(() => {
    write_file(
      "sprints",
      sprints_header + """
        2026-09-25,12,2
        2026-10-09,11,1
        2026-10-23,9,3
        2026-11-06,12,2
        2026-11-20,5,2
        2026-12-04,6,1
        2026-12-18,4,2
        2027-01-01,5,1
        """,
    )
    write_file(
      "past",
      past_header + """
        Release,2026-10-23,16,2026-12-04
        Release,2026-12-04,6,2027-01-01
        Cards,2026-09-25,60,
        """,
    )
    write_file("calendar", "{calendar_header}freeze,2026-11-16,2026-11-22,2026-10-23\n")
    ran = run_command("check sprints past --recent 2 --calendar calendar -c 50 -c 85 --horizon 6")
    expect ran == printed("""
      History: 8 sprints of 14 days, to 2027-01-01
      Drawn from: the last 2 sprints
      Horizon: 6 sprints from each forecast
      Calendar: 0 breaks, 1 freeze

      Milestone  As of       History  Items  Reached     Error  50%                85%
      Release    2026-10-23        2     16  2026-12-04   0.00  2026-12-04 kept    2026-12-04 kept
      Release    2026-12-04        2      6  2027-01-01   0.00  2027-01-01 kept    2027-01-01 kept
      Cards      2026-09-25        1     60  open         1.00  2026-12-18 missed  2026-12-18 missed

      Confidence  Kept  Missed  Not due  No promise  Share kept
             50%     2       1        0           0      66.66%
             85%     2       1        0           0      66.66%

      Mean error: 0.33 sprints, over 3 forecasts
      """)
  })
}
