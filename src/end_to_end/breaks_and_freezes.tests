// What a calendar does to each command, and when the sprints don't fit it.
import server/scenarios { run_command, write_file }
import ../helpers { backlog_header, calendar_header, past_header, sprints_header }
import ../main { printed, refused, small_calendar, with_samples, with_tool }

test "a calendar moves the dates, marks the freezes and has its rows counted" with scenarios {
  with_tool(() => {
    write_file("calendar", "{small_calendar}freeze,2026-02-27,2026-03-01,\n")
    expect run_command("chances sprints backlog --horizon 3 --calendar calendar") == printed("""
      History: 2 sprints of 14 days, to 2026-01-23
      Horizon: 3 sprints, to 2026-03-13
      Calendar: 1 break, 2 freezes

      Sprints  Date         Pilot  (whole backlog)
            1  2026-02-13  50.00%            0.00%
            2  2026-02-27  50.00%            0.00%  freeze
            3  2026-03-13  87.50%           50.00%
      """)
  })
}

test "promises move past a break, and wait for a freeze to end" with scenarios {
  with_samples(() => {
    expect run_command("forecast sprints backlog --calendar calendar") == printed("""
      History: 12 sprints of 14 days, to 2027-01-01
      Horizon: 26 sprints, to 2028-01-14
      Calendar: 1 break, 1 freeze

      Milestone        Items  Confidence  Sprints  Date        Chance
      Staff pilot          8         50%        2  2027-01-29  52.77%
      Staff pilot          8         85%        4  2027-03-12  89.06%
      Staff pilot          8         95%        7  2027-04-23  98.81%
      Public launch       18         50%        7  2027-04-23  84.38%
      Public launch       18         85%        8  2027-05-07  91.25%
      Public launch       18         95%        9  2027-05-21  95.17%
      (whole backlog)     24         50%        7  2027-04-23  59.62%
      (whole backlog)     24         85%       10  2027-06-04  90.69%
      (whole backlog)     24         95%       12  2027-07-02  96.93%
      """)
  })
}

test "a freeze may hold the first sprint and the horizon's last" with scenarios {
  with_tool(() => {
    write_file(
      "sprints",
      sprints_header + """
        2026-10-09,3,1
        2026-10-23,1,2
        """,
    )
    write_file(
      "backlog",
      backlog_header + """
        Item 1,
        Item 2,Pilot
        Item 3,
        Item 4,Launch
        """,
    )
    write_file(
      "calendar",
      calendar_header + """
        freeze,2026-11-06,2026-11-20,
        Freeze,2026-12-05,2026-12-31,
        freeze,2027-01-15,2027-01-15,
        """,
    )
    expect run_command("chances sprints backlog --calendar calendar --exact --horizon 6")
      == printed("""
        History: 2 sprints of 14 days, to 2026-10-23
        Horizon: 6 sprints, to 2027-01-15
        Calendar: 0 breaks, 3 freezes

        Sprints  Date        Pilot  Launch
              1  2026-11-06    0/1     0/1  freeze
              2  2026-11-20    0/1     0/1  freeze
              3  2026-12-04    5/8     1/4
              4  2026-12-18    5/8     1/4  freeze
              5  2027-01-01    3/4   17/32
              6  2027-01-15    3/4   17/32  freeze
        """)
    expect run_command("forecast sprints backlog --calendar calendar --horizon 4 -c 25 -c 30 -c 50")
      == printed("""
        History: 2 sprints of 14 days, to 2026-10-23
        Horizon: 4 sprints, to 2026-12-18
        Calendar: 0 breaks, 3 freezes

        Milestone  Items  Confidence  Sprints  Date        Chance
        Pilot          2         25%        3  2026-12-04  62.50%
        Pilot          2         30%        3  2026-12-04  62.50%
        Pilot          2         50%        3  2026-12-04  62.50%
        Launch         4         25%        3  2026-12-04  25.00%
        Launch         4         30%        -  no promise  25.00%  at the horizon
        Launch         4         50%        -  no promise  25.00%  at the horizon
        """)
  })
}

test "breaks may overlap, and may fall between past sprints" with scenarios {
  with_tool(() => {
    write_file(
      "sprints",
      sprints_header + """
        2026-12-11,3,1
        2027-01-08,2,1
        2027-01-22,4,1
        """,
    )
    write_file(
      "backlog",
      backlog_header + """
        Item 1,
        Item 2,
        Item 3,
        Item 4,
        Item 5,
        Item 6,Launch
        """,
    )
    write_file(
      "calendar",
      calendar_header + """
        break,2027-02-27,2027-03-08,
        break,2026-12-21,2027-01-03,2026-09-01
        break,2027-02-05,2027-02-11,
        BREAK,2027-03-04,2027-03-12,
        freeze,2027-03-10,2027-03-20,
        """,
    )
    expect run_command("chances sprints backlog --calendar calendar --horizon 4") == printed("""
      History: 3 sprints of 14 days, to 2027-01-22
      Horizon: 4 sprints, to 2027-04-09
      Calendar: 4 breaks, 1 freeze

      Sprints  Date        Launch
            1  2027-02-12   0.00%
            2  2027-02-26  11.11%
            3  2027-03-26  62.96%
            4  2027-04-09  93.82%
      """)
  })
}

test "check uses the calendar that each forecast knew" with scenarios {
  with_tool(() => {
    write_file(
      "sprints",
      sprints_header + """
        2026-05-08,3,1
        2026-05-22,5,1
        2026-06-05,4,2
        2026-06-19,4,1
        2026-07-17,5,2
        2026-07-31,3,0
        2026-08-14,4,1
        """,
    )
    write_file(
      "past",
      past_header + """
        Cards,2026-05-22,8,2026-07-17
        Cards,2026-06-05,6,2026-07-17
        Alerts,2026-07-17,2,2026-07-30
        Loans,2026-07-31,3,
        """,
    )
    write_file(
      "calendar",
      calendar_header + """
        break,2026-06-20,2026-07-03,2026-06-05
        freeze,2026-07-18,2026-08-02,
        freeze,2026-08-10,2026-08-21,2026-07-01
        """,
    )
    expect run_command("check sprints past --calendar calendar -c 50 -c 85 --horizon 6")
      == printed("""
        History: 7 sprints of 14 days, to 2026-08-14
        Horizon: 6 sprints from each forecast
        Calendar: 1 break, 2 freezes

        Milestone  As of       History  Items  Reached     Error  50%                 85%
        Cards      2026-05-22        2      8  2026-07-17   0.83  2026-07-03 missed   2026-07-03 missed
        Cards      2026-06-05        3      6  2026-07-17   0.20  2026-07-17 kept     2026-07-31 kept
        Alerts     2026-07-17        5      2  2026-07-30   0.00  2026-07-31 kept     2026-07-31 kept
        Loans      2026-07-31        6      3  open         0.00  2026-08-28 not due  2026-08-28 not due

        Confidence  Kept  Missed  Not due  No promise  Share kept
               50%     2       1        1           0      66.66%
               85%     2       1        1           0      66.66%

        Mean error: 0.26 sprints, over 4 forecasts
        """)
  })
}

test "a sprint that ends inside a break is refused" with scenarios {
  with_tool(() => {
    write_file("sprints", "{sprints_header}2026-11-27,3,1\n2026-12-11,2,1\n2027-01-01,4,1\n")
    write_file("backlog", "{backlog_header}Item 1,\nItem 2,Launch\n")
    write_file("calendar", "{calendar_header}break,2026-12-26,2027-01-01,\n")
    expect run_command("forecast sprints backlog --calendar calendar")
      == refused("sprints: line 4: this sprint ends inside a break")
  })
}

test "a break that didn't move the sprint ends is refused" with scenarios {
  with_tool(() => {
    write_file("sprints", "{sprints_header}2026-11-27,3,1\n2026-12-11,2,1\n2026-12-25,4,1\n")
    write_file("backlog", "{backlog_header}Item 1,\nItem 2,Launch\n")
    write_file("calendar", "{calendar_header}break,2026-12-14,2026-12-20,\n")
    expect run_command("forecast sprints backlog --calendar calendar")
      == refused("sprints: line 4: this is a 7-day sprint, but 14-day sprints were expected")
  })
}

test "a freeze that was announced after it began is refused" with scenarios {
  with_tool(() => {
    write_file("sprints", "{sprints_header}2026-11-27,3,1\n2026-12-11,2,1\n")
    write_file("backlog", "{backlog_header}Item 1,\nItem 2,Launch\n")
    write_file("calendar", "{calendar_header}freeze,2026-12-14,2027-01-03,2026-12-15\n")
    expect run_command("forecast sprints backlog --calendar calendar")
      == refused("calendar: line 2: announced can't be after from")
  })
}

test "a chance that equals its level during a freeze still has to wait" with scenarios {
  with_tool(() => {
    write_file("sprints", "{sprints_header}2026-12-18,3,1\n2027-01-01,4,4\n")
    write_file("backlog", "{backlog_header}Item 1,\nItem 2,Pilot\n")
    write_file("calendar", "{calendar_header}freeze,2027-01-25,2027-01-31,\n")
    ran = run_command(
      "forecast sprints backlog -c 87.5 -c 50 -c 75 -c 87.50 --horizon 500 --calendar calendar"
    )
    expect ran == printed("""
      History: 2 sprints of 14 days, to 2027-01-01
      Horizon: 500 sprints, to 2046-03-02
      Calendar: 0 breaks, 1 freeze

      Milestone  Items  Confidence  Sprints  Date        Chance
      Pilot          2         50%        1  2027-01-15  50.00%
      Pilot          2         75%        3  2027-02-12  87.50%
      Pilot          2       87.5%        3  2027-02-12  87.50%
      """)
  })
}
