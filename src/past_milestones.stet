// The record of earlier milestones: what was known of each at the time, and what became of it.
import time { Date }
import unicode
import ./backlog { Milestone }
import ./history { History }
import ./sheet { Invalid, Row }

// `milestone` is as it stood at the end of the day `as_of`. `reached` is none if it's still open.
pub data PastMilestone { milestone: Milestone, as_of: Date, reached: Date? }

pub fn parse(text: Str, history: History) -> List<PastMilestone> {
  var found = List<PastMilestone>(), seen = Set<(Text, Date)>()
  for row in sheet.rows(text, ["milestone", "as_of", "items_left", "reached"]) {
    past = parse_row(row, history)
    if not seen.add((unicode.name_key(past.milestone.name), past.as_of)) {
      fail row.invalid("this milestone is already listed as of {past.as_of}")
    }

    found.push(past)
  }

  if found.is_empty() {
    fail Invalid { message: "there are no past milestones to check" }
  }

  found
}

fn parse_row(row: Row, history: History) -> PastMilestone {
  name = row.cell("milestone")
  if name.is_empty() { fail row.invalid("milestone can't be blank") }

  // A count from the middle of a sprint would already include some of that sprint's work.
  as_of = row.date("as_of")
  if not history.sprints.any(sprint => sprint.ended == as_of) {
    fail row.invalid("as_of must be a day on which a listed sprint ended")
  }

  items_left = row.count("items_left")
  if items_left == 0 {
    fail row.invalid("with no items left, there was nothing to forecast")
  }

  reached: Date? = if row.cell("reached").is_empty() { none } else { row.date("reached") }
  if reached is some(day) {
    if day <= as_of { fail row.invalid("reached must be after as_of") }
    if day > history.last_end() {
      fail row.invalid(
        "reached is after the last sprint: leave it blank until its sprint is listed"
      )
    }
  }

  PastMilestone { milestone: Milestone { name, items_left }, as_of, reached }
}
