// Refuses a horizon that runs past the year 9999, where its last sprint would have no date. Each
// command asks as soon as it has read the files that decide this, and before the long work.
import ./calendar { Calendar }
import ./history { BeyondYear9999, History }
import ./odds { Horizon }
import ./past_milestones { PastMilestone }

// A forecast counts the horizon from its history's last sprint, with every break that it knows of.
pub fn enforce_for_forecast(history: History, horizon: Horizon) {
  claim fails == (history.future_end(horizon) fails _)

  enforce(history, history.calendar, horizon)
}

// `check` counts it from the last listed sprint with no breaks, since a break that no past forecast
// knew of mustn't get it refused.
pub fn enforce_without_breaks(history: History, horizon: Horizon) {
  enforce(history, Calendar.empty(), horizon)
}

// `check` also counts it from each past forecast's day, with the breaks that were known then.
pub fn enforce_for_replays(history: History, milestones: [PastMilestone], horizon: Horizon) {
  for milestone in milestones {
    if history.as_of(milestone.as_of) is some(known) { enforce_for_forecast(known, horizon) }
  }
}

fn enforce(history: History, breaks: Calendar, horizon: Horizon) {
  days = Int(horizon).checked_mul(history.sprint_days) else fail BeyondYear9999 {}
  if breaks.plus_work_days(history.last_end(), days) is none { fail BeyondYear9999 {} }
}
