import ./helpers { Spelling, ditto_problem, spelled }

fn read_back(text: Str) -> Text {
  {
    rows(text, ["day", "size"]).map(row => "{row.date("day")}={row.count("size")}").join(" ")
  } catch e {
    e.message
  }
}

test "a spreadsheet's export is read" {
  text = "\u{feff}Size;Tag;Tag; DAY \r\n 8 ;\"a;b\";;2026-01-09\r\n;;;\r\n0;;;2026-01-23\r\n"
  expect read_back(text) == "2026-01-09=8 2026-01-23=0"
}

test "a blank row at the top doesn't hide the separator" {
  expect read_back("  \nday|size\n2026-01-09|8\n") == "2026-01-09=8"
}

test "punctuation in the cells doesn't hide the separator" {
  expect read_back("day;size;Smith, J, Ltd, UK\n2026-01-09;8;a, b, c, d\n") == "2026-01-09=8"
}

test "headings and blank rows are known by how they look" (heading: Spelling, blank: Spelling) {
  expect read_back("day,{spelled("Size", heading)}\n{spelled(" ", blank)},\n2026-01-09,8\n")
    == "2026-01-09=8"
}

test "a heading may have a Turkish i" {
  heading = each("S\u{130}ZE", "s\u{131}ze")
  expect read_back("day,{heading}\n2026-01-09,8") == "2026-01-09=8"
  expect read_back("day,size,{heading}\n") == `more than one column is named "size"`
}

test "each column has to be there once" {
  expect read_back("day\n") == `no column is named "size"`
  expect read_back("day,size,Size\n") == `more than one column is named "size"`
}

test "a bad row is refused, with its line" {
  expect read_back("day,size\n\n2026-01-09,{each("", "-1", "1.5", "4294967296")}")
    == "line 3: size must be a whole number from 0 to 4294967295"
  expect read_back("day,size\n{each("", "2026-02-30", "01/02/2026")},1")
    == "line 2: day must be a date such as 2026-01-31"
  expect read_back("day,size\n2026-01-09,1,000") == "line 2: expected 2 cells, but found 3"
  expect read_back("day,size\n2026-01-09") == "line 2: expected 2 cells, but found 1"
  expect read_back("day,size\n2026-01-09,\"1") == "line 2: a quote isn't closed"
}

table Mark  | text: Str {
  comma     | ","
  semicolon | ";"
  tab       | "\t"
  bar       | "|"
}

// Cells that could be mistaken for the file's own punctuation.
table Cell   | text: Str {
  word       | "Pay"
  empty      | ""
  commas     | "Smith, J, Ltd"
  semicolons | "a;b;c;d;e"
  bars       | "a|b|c|d|e"
  quotes     | `a 5" screen`
  two_lines  | "one\ntwo"
  hash       | "#12"
}

type Blank = no_row | empty_line | spaces | empty_cells
data Layout { mark: Mark, is_swapped: Bool, has_cr: Bool, has_bom: Bool, other_heading: Cell }
data Entry { blank_above: Blank, item: Cell, note: Cell, other: Cell }

// Quotes only the cells that need it, as a spreadsheet does.
fn written(layout: Layout, blank_above: Blank, item: Str, note: Str, other: Str) -> Text {
  mark = layout.mark.text
  end = if layout.has_cr { "\r\n" } else { "\n" }
  cells: List<Text> = if layout.is_swapped { [other, note, item] } else { [item, note, other] }
  quoted = cells.map(cell => {
    needs_quotes = cell.contains(mark) or cell.contains("\"") or cell.contains("\n")
    if needs_quotes { "\"{cell.replace("\"", "\"\"")}\"" } else { cell }
  })

  above: Text = match blank_above {
    :no_row => ""
    :empty_line => end
    :spaces => "  {end}"
    :empty_cells => "{mark}{mark}{end}"
  }

  above + quoted.join(mark) + end
}

test "whatever a spreadsheet writes is read back" (
  layout: Layout,
  blank_at_top: Blank,
  entries: List<Entry>,
) {
  var text: Text = if layout.has_bom { "\u{feff}" } else { "" }
  text += written(layout, blank_at_top, "Item", "NOTE", layout.other_heading.text)
  for entry in entries {
    text += written(layout, entry.blank_above, entry.item.text, entry.note.text, entry.other.text)
  }

  filled =
    entries.filter(entry => [entry.item, entry.note, entry.other].any(cell => cell != :empty))
  expect rows(text, ["item", "note"]).map(row => "{row.cell("item")}={row.cell("note")}")
    == filled.map(entry => "{entry.item.text}={entry.note.text}")
}

fn outcome(text: Str, columns: [Str] = ["item", "note"]) -> Text {
  "{rows(text, columns).size} rows" catch e { e.message }
}

// Quotes nothing, like a person who types the file.
fn typed(lines: [List<Text>], mark: Mark, end: Str) -> Text {
  lines.map(cells => cells.join(mark.text) + end).join("")
}

type Column = Int where 0 <= it <= 3
type FewRows = Int where 0 <= it <= 3

test "ditto marks down any column never lose a row" (
  mark: Mark,
  column: Column,
  above: FewRows,
  between: FewRows,
  below: List<Bool>,
) {
  dittos = List.filled(above, false) + [true] + List.filled(between, false) + [true] + below
  var lines: List<List<Text>> = [["key", "item", "note", "owner"]]
  for has_ditto in dittos {
    var cells: List<Text> = ["B-1", "Pay", "", "Ann"]
    if has_ditto { cells[column] = `"` }
    lines.push(cells)
  }

  expect outcome(typed(lines, mark, each("\n", "\r\n"))) == "line {above + 2}: {ditto_problem}"
}

test "a quoted cell is judged by its ends, in any column, and among the headings too" (
  mark: Mark,
  column: Column,
  is_heading: Bool,
  has_cr: Bool,
) {
  // Here a comma stands for the file's separator, and a slash for a line break.
  (shape, is_refused) = each(
    (",a/b,", true),
    (",a/", true),
    ("/a,", true),
    (",/", true),
    ("/,", true),
    (",/,", true),
    (",", false),
    ("/", false),
    (",a,", false),
    ("/a,b/", false),
    (",a/b", false),
    ("a/b,", false),
    (" /a,", false),
  )
  end = if has_cr { "\r\n" } else { "\n" }
  cell = "\"{shape.replace(",", mark.text).replace("/", end)}\""
  var lines: List<List<Text>> = [["item", "note", "owner"], ["Pay", "", "Ann"]]
  lines[0].insert(column, if is_heading { cell } else { "other" })
  lines[1].insert(column, if is_heading { "other" } else { cell })
  line = if is_heading { 1 } else { 2 }
  expect outcome(typed(lines, mark, end))
    == if is_refused { "line {line}: {ditto_problem}" } else { "1 rows" }
}

test "only the file's own separator suggests a ditto mark" {
  expect outcome("item;note\nPay;\",a\nb,\"") == "1 rows"
}

test "a ditto mark is reported where its row starts, even if that's blank or too long" {
  row = each("\"a\nb\"\t\"\nc\t\"", "\t\"\n\t\"", "a\t\"\nb\t\"\tc")
  expect outcome("item\tnote\n{row}") == "line 2: {ditto_problem}"
}

test "a second export's headings never pass for a row" (
  first: Layout,
  other: Layout,
  spelling: Spelling,
  entry: Entry,
) {
  second = Layout { ..other, mark: first.mark }
  start = written(first, :no_row, "Item", "NOTE", first.other_heading.text)
    + written(first, entry.blank_above, entry.item.text, entry.note.text, entry.other.text)
  headings = written(second, :no_row, spelled("item", spelling), "Note", second.other_heading.text)
  expect outcome(start + headings) == "line {start.count("\n") + 1}: the headings are repeated here"
}

// Puts each of the headings somewhere among five cells that say `filler`.
fn scattered(headings: [Text], places: [u8], filler: Str) -> List<Text> {
  var cells = List.filled_by(5, _ => "{filler}")
  for i, heading in headings { cells.insert(Int(places[i]) % (cells.size + 1), heading) }
  cells
}

test "a row is refused just if it has every required heading, in whichever columns" (
  mark: Mark,
  first_places: [u8; 4],
  later_places: [u8; 4],
  spelling: Spelling,
  missing: u8?,
) {
  columns = each(
    "ended finished added",
    "item milestone",
    "milestone as_of items_left reached",
    "kind from to announced",
  )
    .words()
    .list()
  letter_i = each("I", "\u{131}", "\u{130}", "I\u{307}")
  var later = columns.map(name => spelled(" {name.upper_ascii().replace("I", letter_i)}", spelling))
  if missing is some(index) { later[Int(index) % later.size].add("e") }

  lines = [
    scattered(columns.map(name => "{name}"), first_places, "status"),
    scattered(later.map(name => "\"{name}\""), later_places, "owner"),
  ]

  expect outcome(typed(lines, mark, "\n"), columns)
    == if missing is none { "line 2: the headings are repeated here" } else { "1 rows" }
}

test "a row that only resembles the headings is read" {
  row = each("Item,,,,", "Type,Note,,,", "a,,Item,Notes,")
  expect rows("item,note,type,parent,\n{row}", ["item", "note"]).size == 1
}

test "a real row is refused if its ignored cells have every heading" {
  expect outcome("item,note,type,parent,\na,,Item,Note,")
    == "line 2: the headings are repeated here"
}
