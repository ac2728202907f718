// How `check` judges past promises, and when they come due.
import server/scenarios { run_command, write_file }
import ../helpers { past_header, sprints_header }
import ../main { coin_sprints, printed, with_samples, with_tool }

test "check judges each promise by the history of its day" with scenarios {
  with_tool(() => {
    // With hindsight, the last sprint would give every one of these a chance.
    write_file("sprints", "{coin_sprints}2026-02-06,99,0\n")
    write_file(
      "past",
      "{past_header}A,2026-01-09,2,2026-01-24\nB,2026-01-23,2,2026-02-06\nC,2026-01-23,2,\nD,2026-01-23,9,\n",
    )
    expect run_command("check sprints past -c 50 -c 75 --horizon 3") == printed("""
      History: 3 sprints of 14 days, to 2026-02-06
      Horizon: 3 sprints from each forecast

      Milestone  As of       History  Items  Reached     Error  50%                75%
      A          2026-01-09        1      2  2026-01-24   1.00  2026-01-23 missed  2026-01-23 missed
      B          2026-01-23        2      2  2026-02-06   0.33  2026-02-06 kept    2026-02-20 not due
      C          2026-01-23        2      2  open         0.25  2026-02-06 missed  2026-02-20 not due
      D          2026-01-23        2      9  open         0.00  no promise         no promise

      Confidence  Kept  Missed  Not due  No promise  Share kept
             50%     1       2        0           1      33.33%
             75%     0       1        2           1       0.00%

      Mean error: 0.39 sprints, over 4 forecasts
      """)
  })
}

test "check gives no score before any outcome is known" with scenarios {
  with_tool(() => {
    write_file("past", "{past_header}A,2026-01-23,2,\n")
    expect run_command("check sprints past -c 50") == printed("""
      History: 2 sprints of 14 days, to 2026-01-23
      Horizon: 26 sprints from each forecast

      Milestone  As of       History  Items  Reached  Error  50%
      A          2026-01-23        2      2  open         -  2026-02-06 not due

      Confidence  Kept  Missed  Not due  No promise  Share kept
             50%     0       0        1           0           -

      Mean error: no outcome is known yet
      """)
  })
}

test "one forecast can be due at 50% and not due at 85%" with scenarios {
  with_samples(() => {
    expect run_command("check sprints past -c 50 -c 85") == printed("""
      History: 12 sprints of 14 days, to 2027-01-01
      Horizon: 26 sprints from each forecast

      Milestone    As of       History  Items  Reached     Error  50%                 85%
      Sign-in      2026-08-28        3     12  2026-10-23   0.42  2026-10-09 missed   2026-10-23 kept
      Balances     2026-10-09        6     11  2026-12-04   0.53  2026-11-20 missed   2026-12-18 kept
      Statements   2026-11-06        8     13  2026-12-18   1.00  2027-01-01 kept     2027-02-26 not due
      Staff pilot  2026-12-04       10     17  open         0.00  2027-02-12 not due  2027-03-26 not due

      Confidence  Kept  Missed  Not due  No promise  Share kept
             50%     1       2        1           0      33.33%
             85%     2       0        2           0     100.00%

      Mean error: 0.49 sprints, over 4 forecasts
      """)
  })
}

test "milestones that were reached early don't lift the share kept" with scenarios {
  with_tool(() => {
    write_file(
      "sprints",
      sprints_header + """
        2026-01-09,3,1
        2026-01-23,1,1
        2026-02-06,9,0
        2026-02-20,9,1
        """,
    )
    write_file(
      "past",
      past_header + """
        Login,2026-01-09,2,2026-02-06
        Cards,2026-01-09,8,2026-02-06
        Loans,2026-01-09,12,2026-02-18
        Savings,2026-01-09,16,2026-02-20
        """,
    )
    expect run_command("check sprints past -c 85") == printed("""
      History: 4 sprints of 14 days, to 2026-02-20
      Horizon: 26 sprints from each forecast

      Milestone  As of       History  Items  Reached     Error  85%
      Login      2026-01-09        1      2  2026-02-06   1.00  2026-01-23 missed
      Cards      2026-01-09        1      8  2026-02-06   2.00  2026-03-06 not due
      Loans      2026-01-09        1     12  2026-02-18   3.00  2026-04-03 not due
      Savings    2026-01-09        1     16  2026-02-20   5.00  2026-05-01 not due

      Confidence  Kept  Missed  Not due  No promise  Share kept
             85%     0       1        3           0       0.00%

      Mean error: 2.75 sprints, over 4 forecasts
      """)
  })
}

test "a promise is due on the last listed sprint's last day" with scenarios {
  with_tool(() => {
    write_file(
      "sprints",
      sprints_header + """
        2026-01-09,3,1
        2026-01-23,3,1
        2026-02-06,2,1
        """,
    )
    write_file(
      "past",
      past_header + """
        Login,2026-01-09,3,2026-02-06
        Cards,2026-01-09,4,
        Loans,2026-01-09,5,
        """,
    )
    expect run_command("check sprints past -c 85") == printed("""
      History: 3 sprints of 14 days, to 2026-02-06
      Horizon: 26 sprints from each forecast

      Milestone  As of       History  Items  Reached     Error  85%
      Login      2026-01-09        1      3  2026-02-06   0.00  2026-02-06 kept
      Cards      2026-01-09        1      4  open         1.00  2026-02-06 missed
      Loans      2026-01-09        1      5  open         0.00  2026-02-20 not due

      Confidence  Kept  Missed  Not due  No promise  Share kept
             85%     1       1        1           0      50.00%

      Mean error: 0.33 sprints, over 3 forecasts
      """)
  })
}

test "there's no share kept while no promise is due" with scenarios {
  with_tool(() => {
    write_file(
      "sprints",
      sprints_header + """
        2026-01-09,3,1
        2026-01-23,6,1
        """,
    )
    write_file(
      "past",
      past_header + """
        Login,2026-01-09,5,2026-01-23
        Cards,2026-01-09,6,
        """,
    )
    expect run_command("check sprints past -c 85") == printed("""
      History: 2 sprints of 14 days, to 2026-01-23
      Horizon: 26 sprints from each forecast

      Milestone  As of       History  Items  Reached     Error  85%
      Login      2026-01-09        1      5  2026-01-23   2.00  2026-02-20 not due
      Cards      2026-01-09        1      6  open         0.00  2026-02-20 not due

      Confidence  Kept  Missed  Not due  No promise  Share kept
             85%     0       0        2           0           -

      Mean error: 1.00 sprints, over 2 forecasts
      """)
  })
}

test "promises with one date come due together, reached or not" with scenarios {
  with_tool(() => {
    write_file(
      "sprints",
      sprints_header + """
        2026-01-09,3,1
        2026-01-23,6,1
        2026-02-06,2,2
        2026-02-20,1,1
        """,
    )
    write_file(
      "past",
      past_header + """
        Login,2026-01-09,5,2026-01-23
        Cards,2026-01-09,6,
        """,
    )
    expect run_command("check sprints past -c 85") == printed("""
      History: 4 sprints of 14 days, to 2026-02-20
      Horizon: 26 sprints from each forecast

      Milestone  As of       History  Items  Reached     Error  85%
      Login      2026-01-09        1      5  2026-01-23   2.00  2026-02-20 kept
      Cards      2026-01-09        1      6  open         1.00  2026-02-20 missed

      Confidence  Kept  Missed  Not due  No promise  Share kept
             85%     1       1        0           0      50.00%

      Mean error: 1.50 sprints, over 2 forecasts
      """)
  })
}

test "each level is judged by its own date, if it has one" with scenarios {
  with_tool(() => {
    write_file(
      "sprints",
      sprints_header + """
        2026-01-09,5,1
        2026-01-23,2,2
        2026-02-06,6,2
        2026-02-20,3,1
        """,
    )
    write_file(
      "past",
      past_header + """
        Login,2026-01-23,4,2026-02-04
        """,
    )
    expect run_command("check sprints past -c 50 -c 75 -c 85 -c 100 --horizon 6") == printed("""
      History: 4 sprints of 14 days, to 2026-02-20
      Horizon: 6 sprints from each forecast

      Milestone  As of       History  Items  Reached     Error  50%              75%              85%                 100%
      Login      2026-01-23        2      4  2026-02-04   0.33  2026-02-06 kept  2026-02-20 kept  2026-03-06 not due  no promise

      Confidence  Kept  Missed  Not due  No promise  Share kept
             50%     1       0        0           0     100.00%
             75%     1       0        0           0     100.00%
             85%     0       0        1           0           -
            100%     0       0        0           1           -

      Mean error: 0.33 sprints, over 1 forecast
      """)
  })
}
