// Files as people type, paste and export them.
import server/scenarios { run_command, write_file }
import ../helpers { backlog_header, ditto_problem, past_header, sprints_header }
import ../main { printed, refused, sample_backlog, with_samples, with_tool }

test "ditto marks are refused, even in an ignored column" with scenarios {
  var backlog = "item,milestone,owner\n"
  for i, row in sample_backlog.lines()[1..] {
    backlog.add(if 1 <= i <= 6 { "{row},\"\n" } else { "{row},Ann\n" })
  }

  with_samples(() => {
    write_file("backlog", backlog)
    expect run_command("forecast sprints backlog -c 85")
      == refused("backlog: line 3: {ditto_problem}")
  })
}

test "other quoted cells may hold line breaks, separators and quotes" with scenarios {
  rows = [
    "item,milestone,notes\n",
    "Login,,\"\nAgreed with Risk, Legal\n\"\n",
    "Cards,,\"Debit first,\nthen credit,\"\n",
    "Limits,,\",a,b,\"\n",
    "Fees,,\"\"\"\"\n",
    "Sign-off,Pilot,Milestone\n",
  ]

  with_samples(() => {
    write_file("backlog", rows.join(""))
    expect run_command("forecast sprints backlog -c 85") == printed("""
      History: 12 sprints of 14 days, to 2027-01-01
      Horizon: 26 sprints, to 2027-12-31

      Milestone  Items  Confidence  Sprints  Date        Chance
      Pilot          5         85%        3  2027-02-12  91.03%
      """)
  })
}

test "dashes, apostrophes and a Turkish i don't split a milestone" with scenarios {
  with_samples(() => {
    write_file(
      "backlog",
      backlog_header + """
        Item 1,Go\u{2011}live
        Item 2,Phase 1 - pilot
        Item 3,Teller\u{2019}s desk
        Item 4,Canl\u{131}
        Item 5,Golive
        Item 6,Phase 1 \u{2013} pilot
        Item 7,Teller's desk
        Item 8,Go-live
        Item 9,
        Item 10,CANLI
        """,
    )
    expect run_command("forecast sprints backlog -c 85") == printed("""
      History: 12 sprints of 14 days, to 2027-01-01
      Horizon: 26 sprints, to 2027-12-31

      Milestone        Items  Confidence  Sprints  Date        Chance
      Golive               5         85%        3  2027-02-12  91.03%
      Phase 1 \u{2013} pilot      6         85%        3  2027-02-12  87.38%
      Teller's desk        7         85%        4  2027-02-26  91.72%
      Go-live              8         85%        4  2027-02-26  89.06%
      CANLI               10         85%        5  2027-03-12  90.96%
      """)
  })
}

test "a second export is refused even if its columns are further along" with scenarios {
  with_samples(() => {
    write_file(
      "backlog",
      """
        item,milestone,status,points
        Login,Pilot,open,3
        key,owner,item,milestone
        B-1,Ann,Transfers,Pilot
        B-2,Ann,Cards,Pilot
        """,
    )
    expect run_command("forecast sprints backlog -c 95")
      == refused("backlog: line 3: the headings are repeated here")
  })
}

test "each file has its own separator, and one sprint is enough" with scenarios {
  with_tool(() => {
    write_file("sprints", "Added\tENDED\tTeam\tFinished\r\n\t\t\t\r\n2\t2028-02-19\tCards\t5\r\n")
    write_file("backlog", "item|milestone\nItem 1|\nItem 2|\nItem 3|Pilot\nItem 4|\n")
    ran = run_command("forecast sprints backlog --sprint-days 10 -c 100")
    expect ran == printed("""
      History: 1 sprint of 10 days, to 2028-02-19
      Horizon: 26 sprints, to 2028-11-05

      Milestone        Items  Confidence  Sprints  Date         Chance
      Pilot                3        100%        1  2028-02-29  100.00%
      (whole backlog)      4        100%        2  2028-03-10  100.00%
      """)
  })
}

test "a milestone's rows have to agree on when it was reached" with scenarios {
  with_tool(() => {
    write_file("sprints", "{sprints_header}2026-12-04,3,1\n2026-12-18,4,4\n2027-01-01,5,1\n")
    write_file("past", "{past_header}Login,2026-12-04,4,\nLogin,2026-12-18,2,2027-01-01\n")
    ran = run_command("check sprints past")
    expect ran
      == refused("past: line 3: reached disagrees with this milestone's row as of 2026-12-04")
  })
}
