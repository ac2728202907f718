// The record of earlier milestones: what was known of each at the time, and what became of it.
import time { Date }
import ./backlog { Milestone }
import ./history { History }
import ./sheet { Invalid, Row }
import ./spelling { name_key }

// `milestone` is as it stood at the end of the day `as_of`. `reached` is none if it's still open.
pub data PastMilestone { milestone: Milestone, as_of: Date, reached: Date? }
  where if reached is some(day) { as_of < day }

pub fn parse(text: Str, history: History) -> List<PastMilestone> {
  from_rows(sheet.rows(text, ["milestone", "as_of", "items_left", "reached"]), history)
}

fn from_rows(rows: [Row], history: History) -> List<PastMilestone> {
  // Each row is one forecast to check, and no forecast is there twice.
  claim if succeeds {
    result.size == rows.size and every i, row in rows {
      parse_row(row, history) returns past_milestone and result[i] == past_milestone
    }
  }

  claim if succeeds {
    every i in 0..result.size {
      every j in 0..i { not is_same_forecast(result[i], result[j]) }
    }
  }

  // No forecast is scored as still waiting on a day when its milestone was reached.
  claim if succeeds {
    every one in result {
      every other in result {
        name_key(one.milestone.name) != name_key(other.milestone.name) or not overlooks(one, other)
      }
    }
  }

  var found = List<PastMilestone>(), by_name = Map<Text, List<PastMilestone>>()
  for at, row in rows {
    invariant found.size == at and every i in 0..at {
      parse_row(rows[i], history) returns past_milestone and found[i] == past_milestone
    }

    invariant every earlier in found {
      by_name.get(name_key(earlier.milestone.name)) is some(listed) and listed.has(earlier)
    }

    invariant every one in found {
      every other in found {
        name_key(one.milestone.name) != name_key(other.milestone.name) or not overlooks(one, other)
      }
    }

    past_milestone = parse_row(row, history)
    edit namesakes = by_name.get_or_insert(name_key(past_milestone.milestone.name), [])
    refuse_clash(row, past_milestone, namesakes)
    namesakes.push(past_milestone)
    found.push(past_milestone)
  }

  if found.is_empty() {
    fail Invalid { message: "there are no past milestones to check" }
  }

  found
}

fn refuse_clash(row: Row, past_milestone: PastMilestone, namesakes: [PastMilestone]) {
  claim if succeeds {
    every earlier in namesakes {
      earlier.as_of != past_milestone.as_of
        and not overlooks(earlier, past_milestone)
        and not overlooks(past_milestone, earlier)
    }
  }

  for earlier in namesakes {
    if earlier.as_of == past_milestone.as_of {
      fail row.invalid("this milestone is already listed as of {past_milestone.as_of}")
    }

    if are_open_together(earlier, past_milestone) and earlier.reached != past_milestone.reached {
      fail row.invalid("reached disagrees with this milestone's row as of {earlier.as_of}")
    }
  }
}

// Once a milestone is reached, its name is free for another, as with a monthly "Release".
fn are_open_together(a: PastMilestone, b: PastMilestone) -> Bool {
  not a.is_reached_by(b.as_of) and not b.is_reached_by(a.as_of)
}

pub fn PastMilestone.is_reached_by(self, day: Date) -> Bool {
  @reached is some(reached) and reached <= day
}

spec fn is_same_forecast(a: PastMilestone, b: PastMilestone) -> Bool {
  a.as_of == b.as_of and name_key(a.milestone.name) == name_key(b.milestone.name)
}

// True if `waiting` stays open through the day on which `done` was reached.
spec fn overlooks(waiting: PastMilestone, done: PastMilestone) -> Bool {
  done.reached is some(day)
    and waiting.as_of < day
    and not (waiting.reached is some(own_day) and own_day <= day)
}

fn parse_row(row: Row, history: History) -> PastMilestone {
  claim if succeeds {
    result.milestone.name == row.cell("milestone")
      and result.as_of == row.date("as_of")
      and result.milestone.items_left == row.count("items_left")
      and if row.cell("reached").is_empty() {
        result.reached is none
      } else {
        result.reached == row.date("reached")
      }
  }

  // It can be replayed, and its outcome wasn't known on its day, but is within the record.
  claim if succeeds { history.sprints.any(sprint => sprint.ended == result.as_of) }
  claim if succeeds and result.reached is some(day) { result.as_of < day <= history.last_end() }

  name = row.cell("milestone")
  if name.is_empty() { fail row.invalid("milestone can't be blank") }

  // A count from the middle of a sprint would already include some of that sprint's work.
  as_of = row.date("as_of")
  if not history.sprints.any(sprint => sprint.ended == as_of) {
    fail row.invalid("as_of must be a day on which a listed sprint ended")
  }

  items_left = row.count("items_left")
  if items_left == 0 {
    fail row.invalid("with no items left, there was nothing to forecast")
  }

  reached: Date? = if row.cell("reached").is_empty() { none } else { row.date("reached") }
  if reached is some(day) {
    if day <= as_of { fail row.invalid("reached must be after as_of") }
    if day > history.last_end() {
      fail row.invalid(
        "reached is after the last sprint: leave it blank until its sprint is listed"
      )
    }
  }

  PastMilestone { milestone: Milestone { name, items_left }, as_of, reached }
}
