import ./helpers { Spelling, day, past_header, spelled, sprints_header }

const later_sprints = "2026-02-06,3,1\n2026-02-20,3,1\n"

fn read_rows(rows: Str, more_sprints: Str = "") -> List<PastMilestone> {
  sprints = history.parse("{sprints_header}2026-01-09,3,1\n2026-01-23,4,4\n{more_sprints}", none)
  parse("{past_header}{rows}", sprints)
}

fn problem(rows: Str, more_sprints: Str = "") -> Text {
  _ = read_rows(rows, more_sprints) catch e { return e.message }
  "accepted"
}

test "a milestone may be reached in the middle of a sprint, or still be open" {
  found = read_rows("A,2026-01-09,5,2026-01-10\nB,2026-01-23,7,")
  expect found.map(past_milestone => (past_milestone.milestone.items_left, past_milestone.as_of))
    == [(5, day("2026-01-09")), (7, day("2026-01-23"))]
  expect found[0].reached == day("2026-01-10")
  expect found[1].reached is none
}

test "a milestone may be checked from several days, but from each only once" {
  expect problem("A,2026-01-09,5,\nA,2026-01-23,5,") == "accepted"
  expect problem("A,2026-01-09,5,\na,2026-01-09,6,")
    == "line 3: this milestone is already listed as of 2026-01-09"
}

test "the dates have to fit the history" {
  expect problem("A,{each("2025-12-26", "2026-01-10", "2026-02-06")},5,")
    == "line 2: as_of must be a day on which a listed sprint ended"
  expect problem("A,2026-01-09,5,2026-01-09") == "line 2: reached must be after as_of"
  expect problem("A,2026-01-09,5,2026-01-23") == "accepted"
  expect problem("A,2026-01-09,5,2026-01-24")
    == "line 2: reached is after the last sprint: leave it blank until its sprint is listed"
}

test "there has to be something to check" {
  expect problem("") == "there are no past milestones to check"
  expect problem(",2026-01-09,5,") == "line 2: milestone can't be blank"
  expect problem("A,2026-01-09,0,") == "line 2: with no items left, there was nothing to forecast"
}

test "a space that can't be told from another doesn't get a forecast counted twice" {
  expect problem("Staff pilot,2026-01-09,5,\nStaff\u{a0}pilot,2026-01-09,5,")
    == "line 3: this milestone is already listed as of 2026-01-09"
}

test "another dash, apostrophe or i doesn't get a forecast counted twice" {
  expect problem("Ann's go-live,2026-01-09,5,\nANN\u{2019}S GO\u{2011}L\u{130}VE,2026-01-09,5,")
    == "line 3: this milestone is already listed as of 2026-01-09"
}

test "a forecast is listed only once, however it's spelled" (one: Spelling, other: Spelling) {
  expect problem(
    "{spelled("Go live", one)},2026-01-09,5,\n{spelled("go live", other)},2026-01-09,5,"
  ) == "line 3: this milestone is already listed as of 2026-01-09"
}

test "a milestone that one row says was reached can't still be open in another" {
  expect problem("A,2026-01-09,2,2026-01-23\nB,2026-01-09,2,") == "accepted"
  expect problem("A,2026-01-09,2,\nA,2026-01-23,2,2026-02-06", later_sprints)
    == "line 3: reached disagrees with this milestone's row as of 2026-01-09"
}

test "a milestone's rows agree on when it was reached, and then its name is free" {
  (other, is_accepted) = each(
    ("A,2026-01-23,2,2026-02-06", true),
    ("A,2026-01-23,2,2026-02-05", false),
    ("a,2026-01-23,2,2026-02-07", false),
    ("A,2026-01-23,2,", false),
    ("A,2026-02-06,2,2026-02-20", true),
    ("A,2026-02-06,2,", true),
  )
  first = "A,2026-01-09,2,2026-02-06"
  answer = problem(each("{first}\n{other}", "{other}\n{first}"), later_sprints)
  expect answer.starts_with(if is_accepted { "accepted" } else { "line 3: reached disagrees" })
}
