fn milestones(rows: Str) -> Text {
  found = parse("item,milestone\n{rows}") catch e { return e.message }
  found.map(milestone => "{milestone.name}={milestone.items_left}").join(" ")
}

expect milestones("a,\nb,Pilot\nc,Launch") == "Pilot=2 Launch=3"

test "a milestone needs everything down to its last item" {
  expect milestones("a,launch\nb,Pilot\nc,\nd,Launch") == "Pilot=2 Launch=4"
}

test "the end of the backlog is always forecast" {
  expect milestones("a,Pilot\nb,") == "Pilot=1 (whole backlog)=2"
  expect milestones("a,\na,") == "(whole backlog)=2"
}

test "an empty backlog or a blank item is refused" {
  expect milestones("") == "there are no items to forecast"
  expect milestones("a,\n,Pilot") == "line 3: item can't be blank"
}
