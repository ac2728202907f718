// The past sprints, and the calendar that they set for future ones.
import time { Date }
import ./odds { Sprint }
import ./sheet { Invalid }

pub type SprintDays = u32 where it >= 1, "must be at least 1"

pub data PastSprint { ended: Date, counts: Sprint }

// The oldest sprint is first.
pub data History { sprints: List<PastSprint>, sprint_days: SprintDays } where sprints.size > 0

pub data BeyondCalendar {}

// What a future sprint is drawn from.
pub fn History.draws(self) -> List<Sprint> { @sprints.map(sprint => sprint.counts) }

pub fn History.last_end(self) -> Date { @sprints[@sprints.size - 1].ended }

// The history as it stood at the end of `day`, or none if no sprint had ended.
pub fn History.as_of(self, day: Date) -> History? {
  sprints = @sprints.filter(sprint => sprint.ended <= day)
  if sprints.is_empty() { none } else { History { sprints, sprint_days: @sprint_days } }
}

// Returns the last day of a future sprint, where the next one is 1 ahead.
pub fn History.future_end(self, ahead: Int) -> Date {
  days = ahead.checked_mul(@sprint_days) else fail BeyondCalendar {}
  @last_end().plus_days(days) else fail BeyondCalendar {}
}

// A sprint is as long as the gap between the first two, unless `given_days` says. Every gap has to
// be that long, since a row that's missing or repeated would skew the draws.
pub fn parse(text: Str, given_days: SprintDays?) -> History {
  var sprints = List<PastSprint>(), known_days = given_days
  for row in sheet.rows(text, ["ended", "finished", "added"]) {
    ended = row.date("ended")
    if sprints.last() is some(previous) {
      gap = SprintDays.of(time.days_between(previous.ended, ended))
        else fail row.invalid("list each sprint once, with the oldest first")
      if known_days is some(days) and gap != days {
        fail row.invalid("this is a {gap}-day sprint, but {days}-day sprints were expected")
      }

      known_days = gap
    }

    counts = Sprint { finished: row.count("finished"), added: row.count("added") }
    sprints.push(PastSprint { ended, counts })
  }

  if sprints.is_empty() {
    fail Invalid { message: "there are no sprints to draw from" }
  }

  sprint_days = known_days
    else fail Invalid { message: "there's only one sprint, so give its length with --sprint-days" }
  History { sprints, sprint_days }
}
