// The team's breaks, whose days belong to no sprint, and the freezes, when nothing may go live.
import time { Date }
import ./sheet { Invalid, Row }
import ./spelling { name_key }

pub type Kind = break | freeze

// `from` and `to` are both included. The team learned of it on the day `announced`.
pub data Period { kind: Kind, from: Date, to: Date, announced: Date }
  where announced <= from, from <= to

// The periods are in order of their first days, and may overlap or repeat.
pub type Calendar { pub readonly periods: List<Period> }
  claim every i in 0..@periods.size {
    every j in 0..i { @periods[j].from <= @periods[i].from }
  }

pub fn Calendar.empty() -> Calendar { Calendar { periods: [] } }

pub fn parse(text: Str) -> Calendar {
  from_rows(sheet.rows(text, ["kind", "from", "to", "announced"]))
}

fn from_rows(rows: [Row]) -> Calendar {
  // Each row is one period, and there are no others.
  claim if succeeds {
    result.periods.size == rows.size
      and every row in rows { parse_row(row) returns period and result.periods.has(period) }
  }

  claim if succeeds {
    every period in result.periods {
      any row in rows { parse_row(row) returns listed and listed == period }
    }
  }

  if rows.is_empty() {
    fail Invalid { message: "there are no breaks or freezes, so leave out --calendar" }
  }

  Calendar { periods: rows.map(parse_row).sorted_by(period => period.from) }
}

fn parse_row(row: Row) -> Period {
  claim if succeeds {
    result.kind.name == name_key(row.cell("kind"))
      and result.from == row.date("from")
      and result.to == row.date("to")
      and if row.cell("announced").is_empty() {
        result.announced == result.from
      } else {
        result.announced == row.date("announced")
      }
  }

  kind =
    Kind.from_name(name_key(row.cell("kind"))) else fail row.invalid("kind must be break or freeze")
  from = row.date("from")
  to = row.date("to")
  if to < from { fail row.invalid("to can't be before from") }

  announced = if row.cell("announced").is_empty() { from } else { row.date("announced") }
  if from < announced { fail row.invalid("announced can't be after from") }

  Period { kind, from, to, announced }
}
