// What `forecast` and `chances` print, at any level and horizon.
import server/scenarios { run_command, write_file }
import ../helpers { backlog_header, day, sprints_header }
import ../main { printed, with_samples, with_tool }

test "forecast prints a date at each level, unless the horizon is too short" with scenarios {
  with_tool(() => {
    expect run_command("forecast sprints backlog --horizon 6") == printed("""
      History: 2 sprints of 14 days, to 2026-01-23
      Horizon: 6 sprints, to 2026-04-17

      Milestone        Items  Confidence  Sprints  Date        Chance
      Pilot                2         50%        1  2026-02-06  50.00%
      Pilot                2         85%        3  2026-03-06  87.50%
      Pilot                2         95%        5  2026-04-03  96.87%
      (whole backlog)      3         50%        3  2026-03-06  50.00%
      (whole backlog)      3         85%        6  2026-04-17  89.06%
      (whole backlog)      3         95%        -  no promise  89.06%  at the horizon
      """)
  })
}

test "chosen levels replace the usual ones, and are each shown once, in order" with scenarios {
  with_tool(() => {
    write_file("backlog", "{backlog_header}a,Pilot\n")
    expect run_command("forecast sprints backlog -c 100 -c 87.5 -c 87.51 -c 100") == printed("""
      History: 2 sprints of 14 days, to 2026-01-23
      Horizon: 26 sprints, to 2027-01-22

      Milestone  Items  Confidence  Sprints  Date        Chance
      Pilot          1       87.5%        3  2026-03-06  87.50%
      Pilot          1      87.51%        4  2026-03-20  93.75%
      Pilot          1        100%        -  no promise  99.99%  at the horizon
      """)
  })
}

test "chances prints every sprint, as percentages or as fractions" with scenarios {
  with_tool(() => {
    expect run_command("chances sprints backlog --horizon 4") == printed("""
      History: 2 sprints of 14 days, to 2026-01-23
      Horizon: 4 sprints, to 2026-03-20

      Sprints  Date         Pilot  (whole backlog)
            1  2026-02-06  50.00%            0.00%
            2  2026-02-20  75.00%           25.00%
            3  2026-03-06  87.50%           50.00%
            4  2026-03-20  93.75%           68.75%
      """)
    expect run_command("chances sprints backlog --horizon 3 --exact") == printed("""
      History: 2 sprints of 14 days, to 2026-01-23
      Horizon: 3 sprints, to 2026-03-06

      Sprints  Date        Pilot  (whole backlog)
            1  2026-02-06    1/2              0/1
            2  2026-02-20    3/4              1/4
            3  2026-03-06    7/8              1/2
      """)
  })
}

test "a huge gain and a huge loss are forecast like any others" with scenarios {
  with_tool(() => {
    write_file("sprints", "{sprints_header}2026-11-20,4000000000,0\n2026-12-04,0,4000000000\n")
    write_file("backlog", "{backlog_header}a,\nb,Pilot\n")
    expect run_command("forecast sprints backlog -c 50 -c 80 -c 85") == printed("""
      History: 2 sprints of 14 days, to 2026-12-04
      Horizon: 26 sprints, to 2027-12-03

      Milestone  Items  Confidence  Sprints  Date        Chance
      Pilot          2         50%        1  2026-12-18  50.00%
      Pilot          2         80%       15  2027-07-02  80.36%
      Pilot          2         85%        -  no promise  84.50%  at the horizon
      """)
  })
}

test "a generous horizon doesn't slow a forecast" with scenarios {
  with_samples(() => {
    expect run_command("forecast sprints backlog --horizon 9999") == printed("""
      History: 12 sprints of 14 days, to 2027-01-01
      Horizon: 9,999 sprints, to 2410-04-09

      Milestone        Items  Confidence  Sprints  Date        Chance
      Staff pilot          8         50%        2  2027-01-29  52.77%
      Staff pilot          8         85%        4  2027-02-26  89.06%
      Staff pilot          8         95%        6  2027-03-26  97.53%
      Public launch       18         50%        5  2027-03-12  55.46%
      Public launch       18         85%        8  2027-04-23  91.25%
      Public launch       18         95%        9  2027-05-07  95.17%
      (whole backlog)     24         50%        7  2027-04-09  59.62%
      (whole backlog)     24         85%       10  2027-05-21  90.69%
      (whole backlog)     24         95%       12  2027-06-18  96.93%
      """)
  })
}

test "a generous horizon doesn't slow a forecast from a history with two huge counts"
    with scenarios {
  var sprints = "{sprints_header}"
  for i in 0..260 {
    ended = day("2017-01-06").plus_days(14 * i) else panic("it's within ten years")
    finished = if i == 20 { 15_000 } else { 7 * i % 41 }
    added = if i == 0 { 20_000 } else { 5 * i % 21 }
    sprints.add("{ended},{finished},{added}\n")
  }

  with_samples(() => {
    write_file("sprints", sprints)
    expect run_command("forecast sprints backlog --horizon 156") == printed("""
      History: 260 sprints of 14 days, to 2026-12-11
      Horizon: 156 sprints, to 2032-12-03

      Milestone        Items  Confidence  Sprints  Date        Chance
      Staff pilot          8         50%        1  2026-12-25  55.76%
      Staff pilot          8         85%        3  2027-01-22  87.33%
      Staff pilot          8         95%        5  2027-02-19  95.08%
      Public launch       18         50%        2  2027-01-08  58.30%
      Public launch       18         85%        5  2027-02-19  89.35%
      Public launch       18         95%        8  2027-04-02  96.32%
      (whole backlog)     24         50%        3  2027-01-22  64.21%
      (whole backlog)     24         85%        6  2027-03-05  89.33%
      (whole backlog)     24         95%        9  2027-04-16  95.95%
      """)
  })
}

test "chances tells a tiny chance from none" with scenarios {
  with_tool(() => {
    write_file(
      "sprints",
      sprints_header + """
        2026-11-06,3,2
        2026-11-20,2,2
        2026-12-04,4,4
        2026-12-18,1,1
        2027-01-01,5,5
        """,
    )
    write_file(
      "backlog",
      "{backlog_header}Item 1,Pilot\nItem 2,\nItem 3,\nItem 4,\nItem 5,\nItem 6,Launch\n",
    )
    ran = run_command("chances sprints backlog --horizon 7")
    expect ran == printed("""
      History: 5 sprints of 14 days, to 2027-01-01
      Horizon: 7 sprints, to 2027-04-09

      Sprints  Date         Pilot  Launch
            1  2027-01-15  20.00%   0.00%
            2  2027-01-29  36.00%   0.00%
            3  2027-02-12  48.80%   0.00%
            4  2027-02-26  59.04%   0.00%
            5  2027-03-12  67.23%   0.00%
            6  2027-03-26  73.78%  <0.01%
            7  2027-04-09  79.02%   0.03%
      """)
  })
}
