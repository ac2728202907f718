// Makes each past forecast again, and compares it with what happened.
import time { Date }
import ./chance { Chance, Confidence }
import ./forecast
import ./history { History }
import ./odds { Horizon }
import ./past_milestones { PastMilestone }
import ./promise { promised_sprint }

// The forecast that would have been made for `past`, and the history that it was drawn from.
pub data Replay { past: PastMilestone, known: History, chances: List<Chance> }

pub type Verdict = kept | missed | pending
pub data JudgedPromise { date: Date, verdict: Verdict }

pub fn replay(history: History, past: PastMilestone, horizon: Horizon) -> Replay {
  // No sprint that ended later has a say.
  claim odds.is_exact(
    result.chances,
    history.sprints.filter(sprint => sprint.ended <= past.as_of).map(sprint => sprint.counts),
    past.milestone.items_left,
  )
  claim result.chances.size == horizon
  claim every sprint in result.known.sprints { sprint.ended <= past.as_of }

  known = history.as_of(past.as_of) else panic("a past milestone dates from a sprint's end")
  chances = forecast.for_milestones(known, [past.milestone], horizon)[0].chances
  Replay { past, known, chances }
}

// Judges a promise to be done by the end of the day `due`. Nothing is known after `last_recorded`.
fn verdict(due: Date, reached: Date?, last_recorded: Date) -> Verdict {
  // Late or unfinished work never counts as a success, and overdue work can't hide as pending.
  claim (result is :kept) == (reached is some(day) and day <= due)
  claim (result is :pending) == (reached is none and last_recorded < due)

  if reached is some(day) {
    return if day <= due { :kept } else { :missed }
  }

  if due <= last_recorded { :missed } else { :pending }
}

// Returns none if nothing would have been promised.
pub fn Replay.judge(self, level: Confidence, last_recorded: Date) -> JudgedPromise? {
  date = @known.future_end(try promised_sprint(@chances, level))
  JudgedPromise { date, verdict: verdict(date, @past.reached, last_recorded) }
}

// The ranked probability score: the squared gap between each sprint's chance and what happened,
// added up over the sprints whose outcome is known. A forecast that was certain of one sprint
// scores the number of sprints that it was off by. Returns none if no outcome is known yet.
pub fn Replay.error(self, last_recorded: Date) -> F64? {
  var squares = List<F64>()
  for i, chance in @chances {
    gap = match verdict(@known.future_end(i + 1), @past.reached, last_recorded) {
      :kept => 1.0 - chance.to_float()
      :missed => chance.to_float()
      :pending => break
    }

    squares.push(gap * gap)
  }

  if squares.is_empty() { none } else { squares.sum() }
}
