// Repeating --calendar.
import server/scenarios { run_command, write_file }
import ../helpers { calendar_header }
import ../main { printed, refused, small_calendar, with_samples, with_tool }

test "a second calendar adds to the first" with scenarios {
  with_samples(() => {
    write_file("freezes", "{calendar_header}freeze,2027-03-22,2027-04-11,2027-01-05\n")
    write_file("breaks", "{calendar_header}break,2027-02-06,2027-02-19,2026-11-02\n")
    ran = run_command("forecast sprints backlog -c 95 --calendar freezes --calendar breaks")
    expect ran == printed("""
      History: 12 sprints of 14 days, to 2027-01-01
      Horizon: 26 sprints, to 2028-01-14
      Calendar: 1 break, 1 freeze

      Milestone        Items  Confidence  Sprints  Date        Chance
      Staff pilot          8         95%        7  2027-04-23  98.81%
      Public launch       18         95%        9  2027-05-21  95.17%
      (whole backlog)     24         95%       12  2027-07-02  96.93%
      """)
  })
}

test "each calendar has its own headings, and a row that's in two counts twice" with scenarios {
  with_samples(() => {
    write_file(
      "bank",
      calendar_header + """
        freeze,2026-10-05,2026-10-11,2026-08-01
        freeze,2026-11-16,2026-11-22,2026-10-20
        """,
    )
    write_file(
      "team",
      """
        From;To;Kind;Announced
        2026-10-05;2026-10-11;freeze;2026-08-01
        2027-02-06;2027-02-19;break;2026-11-20
        """,
    )
    ran = run_command("check sprints past -c 50 -c 85 --calendar bank --calendar team")
    expect ran == printed("""
      History: 12 sprints of 14 days, to 2027-01-01
      Horizon: 26 sprints from each forecast
      Calendar: 1 break, 3 freezes

      Milestone    As of       History  Items  Reached     Error  50%                 85%
      Sign-in      2026-08-28        3     12  2026-10-23   0.04  2026-10-23 kept     2026-10-23 kept
      Balances     2026-10-09        6     11  2026-12-04   0.53  2026-11-20 missed   2026-12-18 kept
      Statements   2026-11-06        8     13  2026-12-18   1.00  2027-01-01 kept     2027-02-26 not due
      Staff pilot  2026-12-04       10     17  open         0.00  2027-02-26 not due  2027-04-09 not due

      Confidence  Kept  Missed  Not due  No promise  Share kept
             50%     2       1        1           0      66.66%
             85%     2       0        2           0     100.00%

      Mean error: 0.39 sprints, over 4 forecasts
      """)
  })
}

test "a bad calendar is refused by name, wherever it comes" with scenarios {
  calendars = each("--calendar bad --calendar good", "--calendar good --calendar bad")
  (rows, problem) = each(
    ("holiday,2027-02-06,2027-02-19,", "line 2: kind must be break or freeze"),
    ("", "there are no breaks or freezes, so leave out --calendar"),
  )
  with_tool(() => {
    write_file("good", small_calendar)
    write_file("bad", "{calendar_header}{rows}")
    expect run_command("chances sprints backlog {calendars}") == refused("bad: {problem}")
  })
}
