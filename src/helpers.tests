import big { Nat }
import time { Date }
import ./calendar { Calendar }
import ./chance { Chance }
import ./history { History, Recent }
import ./odds { Sprint }

pub fn chance_of(favorable: u64, possible: u64) -> Chance {
  Chance { favorable: Nat.from_u64(favorable), possible: Nat.from_u64(possible) }
}

pub fn sprint(finished: u32, added: u32) -> Sprint { Sprint { finished, added } }

pub fn day(text: Str) -> Date { Date.parse(text) else panic("the test gave a date") }

pub fn january(number: Int) -> Date { day("2026-01-{number.zero_pad(2)}") }

pub const sprints_header = "ended,finished,added\n"
pub const backlog_header = "item,milestone\n"
pub const past_header = "milestone,as_of,items_left,reached\n"
pub const calendar_header = "kind,from,to,announced\n"

pub fn calendar_of(rows: Str) -> Calendar { calendar.parse("{calendar_header}{rows}") }

// The sprints last a day each, so sprint N ends on `january(N)`.
pub fn daily_history(
  sprints: [Sprint],
  calendar: Calendar = Calendar.empty(),
  recent: Recent? = none,
) -> History {
  var rows = ""
  for i, counts in sprints {
    rows.add("{january(i + 1)},{counts.finished},{counts.added}\n")
  }

  history.parse(sprints_header + rows, 1, calendar, recent)
}

pub const ditto_problem = "a quote here may be a ditto mark, so write out what it stands for"

// These are small enough for every future to be listed.
pub type FewItems = u32 where it <= 6
pub type ShortHistory = List<(FewItems, FewItems)> where 1 <= it.size <= 4
pub type ShortHorizon = u32 where 1 <= it <= 5

// Each pair is (finished, added).
pub fn draws(history: ShortHistory) -> List<Sprint> { history.map(pair => sprint(pair.0, pair.1)) }

// The slow model. It plays out every future, one at a time, and counts those in which the items
// finished catch up with the items wanted. At the sprints in `frozen`, finished work has to wait.
pub fn count_by_listing(pool: [Sprint], left: Int, ahead: Int, frozen: [Int] = []) -> Int {
  var favorable = 0
  for future in 0..pool.size.pow(ahead) {
    var digits = future, done = 0, wanted = left, is_ready = left == 0, is_reached = left == 0
    for number in 1..=ahead {
      Sprint { finished, added } = pool[digits % pool.size]
      digits /= pool.size
      done += finished
      wanted += added
      if done >= wanted { is_ready = true }
      if is_ready and not frozen.has(number) { is_reached = true }
    }

    if is_reached { favorable += 1 }
  }

  favorable
}

// What a typed or pasted name may have between its words.
pub table Gap | text: Str {
  space       | " "
  two_spaces  | "  "
  no_break    | "\u{a0}"
  narrow      | "\u{202f}"
  tab         | "\t"
}

// Characters that come along with pasted text, and can't be seen.
pub table Hidden | text: Str {
  nothing        | ""
  zero_width     | "\u{200b}"
  direction      | "\u{200e}"
  embedding      | "\u{202a}"
  soft_hyphen    | "\u{ad}"
  byte_order     | "\u{feff}"
}

// A way to write a name that a reader would take for the plain one.
pub data Spelling { gap: Gap, hidden: Hidden, position: u8 }

pub fn spelled(name: Str, spelling: Spelling) -> Text {
  var letters = name.replace(" ", spelling.gap.text).char_list().map(letter => "{letter}")
  letters.insert(Int(spelling.position) % (letters.size + 1), spelling.hidden.text)
  letters.join("")
}
