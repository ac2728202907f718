// The items that are still to do, in order, and the milestones that they lead to.
import ./sheet { Invalid, Row }
import ./spelling { name_key }

pub data Milestone { name: Text, items_left: Size }

const whole_backlog = "(whole backlog)"

pub fn parse(text: Str) -> List<Milestone> {
  // Every row counts as one item, in the file's order.
  claim if succeeds {
    sheet.rows(text, ["item", "milestone"]) returns rows and result == milestones_in(names_in(rows))
  }

  rows = sheet.rows(text, ["item", "milestone"])
  if rows.is_empty() { fail Invalid { message: "there are no items to forecast" } }
  for row in rows {
    if row.cell("item").is_empty() { fail row.invalid("item can't be blank") }
  }

  milestones_in(names_in(rows))
}

// The milestone that each item names. The end of the backlog is one even if its cell is blank.
fn names_in(rows: [Row]) -> List<Text> {
  require rows.size > 0
  claim result.size == rows.size
  claim every i, row in rows {
    cell = row.cell("milestone")
    result[i] == if i == rows.size - 1 and cell.is_empty() { whole_backlog } else { cell }
  }

  var names = rows.map(row => row.cell("milestone"))
  edit last = names[names.size - 1]
  if last.is_empty() { last = whole_backlog }
  names
}

// Takes the milestone that each item names, which may be blank, and returns the milestones, nearest
// first. Work is done in order, so a milestone needs every item down to the last one that names it.
fn milestones_in(names: [Text]) -> List<Milestone> {
  require names.size > 0, not names[names.size - 1].is_empty()
  claim every milestone in result { is_counted_right(milestone, names) }

  // No milestone is left out, or looks done while one of its items is still to do.
  claim every i, name in names {
    name.is_empty() or any milestone in result {
      name_key(milestone.name) == name_key(name) and i < milestone.items_left
    }
  }

  claim every i in 0..result.size {
    every j in 0..i { result[j].items_left < result[i].items_left }
  }

  // No name gets two dates.
  claim every i in 0..result.size {
    every j in 0..i { name_key(result[j].name) != name_key(result[i].name) }
  }

  claim result.size > 0 and result[result.size - 1].items_left == names.size

  last_named = last_index_by_name(names)
  var milestones = List<Milestone>()
  for at, name in names {
    invariant every milestone in milestones {
      milestone.items_left <= at and is_counted_right(milestone, names)
    }

    invariant every i in 0..at {
      not is_last_named(names, i) or any milestone in milestones { milestone.items_left == i + 1 }
    }

    if not name.is_empty() and last_named.get(name_key(name)) == at {
      milestones.push(Milestone { name, items_left: at + 1 })
    }
  }

  milestones
}

// Returns the index of the last item that names each milestone, by the name's key.
fn last_index_by_name(names: [Text]) -> Map<Text, Int> {
  claim every i, name in names {
    name.is_empty()
      or result.get(name_key(name)) is some(last)
        and i <= last < names.size
        and not names[last].is_empty()
        and name_key(names[last]) == name_key(name)
  }

  var last_named = Map<Text, Int>()
  for at, name in names {
    if not name.is_empty() { last_named[name_key(name)] = at }
  }

  last_named
}

// True if the count ends at the last item that names the milestone.
spec fn is_counted_right(milestone: Milestone, names: [Text]) -> Bool {
  count = milestone.items_left
  is_last_named(names, count - 1) and names[count - 1] == milestone.name
}

// True if this item names a milestone that no later item does.
spec fn is_last_named(names: [Text], index: Int) -> Bool {
  0 <= index < names.size and not names[index].is_empty() and every later in index + 1..names.size {
    names[later].is_empty() or name_key(names[later]) != name_key(names[index])
  }
}
