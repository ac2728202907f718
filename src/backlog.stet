// The items that are still to do, in order, and the milestones that they lead to.
import unicode
import ./sheet { Invalid }

pub data Milestone { name: Text, items_left: Size }

// Returns the milestones, nearest first. Work is done in order, so a milestone needs every item
// down to the last one that names it. The end of the backlog is a milestone even if it isn't named.
pub fn parse(text: Str) -> List<Milestone> {
  rows = sheet.rows(text, ["item", "milestone"])
  if rows.is_empty() { fail Invalid { message: "there are no items to forecast" } }

  var by_name = Map<Text, Milestone>()
  for i, row in rows {
    if row.cell("item").is_empty() { fail row.invalid("item can't be blank") }
    name = row.cell("milestone")
    if not name.is_empty() {
      by_name[unicode.name_key(name)] = Milestone { name, items_left: i + 1 }
    }
  }

  var milestones = by_name.values().sorted_by(milestone => milestone.items_left)
  if not milestones.any(milestone => milestone.items_left == rows.size) {
    milestones.push(Milestone { name: "(whole backlog)", items_left: rows.size })
  }

  milestones
}
