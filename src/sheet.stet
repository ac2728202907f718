// Reads a CSV file as a spreadsheet or a tracker exports it. Trackers repeat headings such as
// "Labels", which `csv.named_reader` refuses, so the columns are looked up here.
import csv
import time { Date }
import unicode
import ./spelling { has_key, looks_blank, name_key }

// What's wrong with an input file, worded for the person who has to mend it.
pub data Invalid { message: Text }

pub type Row { line: Int, cells: Map<Text, Text> }

// Columns are found by name, whatever their case or order, and any others are ignored.
pub fn rows(text: Str, columns: [Str]) -> List<Row> {
  separator = find_separator(text, columns)
  var reader = csv.reader(text, separator)
  if not next_row(edit reader, separator) { return [] }
  headings = reader.row.map(heading => name_key(heading))
  positions = columns.map(column => find_column(headings, column))

  var found = List<Row>()
  while next_row(edit reader, separator) {
    if reader.row.size != headings.size {
      fail invalid_line(reader.line, "expected {headings.size} cells, but found {reader.row.size}")
    }

    // Two exports were joined here. The second may have its columns anywhere.
    if names_all(reader.row, columns) {
      fail invalid_line(reader.line, "the headings are repeated here")
    }

    var cells = Map<Text, Text>()
    for i, column in columns {
      cell = reader.row[positions[i]]
      cells[column] = if looks_blank(cell) { "" } else { unicode.trim(cell) }
    }

    found.push(Row { line: reader.line, cells })
  }

  found
}

pub fn Row.invalid(self, problem: Str) -> Invalid { invalid_line(@line, problem) }

pub fn Row.cell(self, column: Str) -> Text {
  @cells.get(column) else panic("the column was passed to `rows`")
}

pub fn Row.count(self, column: Str) -> u32 {
  if @cell(column).to_u64() is some(number) and u32.of(number) is some(count) { return count }
  fail @invalid("{column} must be a whole number from 0 to {u32.max_value()}")
}

pub fn Row.date(self, column: Str) -> Date {
  Date.parse(@cell(column)) else fail @invalid("{column} must be a date such as 2026-01-31")
}

const separators: [csv.Separator; 4] = [',', ';', '\t', '|']

// The library's guess doesn't know the headings, and can be misled by a blank row or by punctuation
// in the cells. So it's only used to word the refusal of a file that lacks a column.
fn find_separator(text: Str, columns: [Str]) -> csv.Separator {
  for separator in separators {
    var reader = csv.reader(text, separator)
    while (reader.next() catch _ { false }) {
      if names_all(reader.row, columns) { return separator }
      if not reader.row.all(cell => looks_blank(cell)) { break }
    }
  }

  csv.guess_separator(text)
}

fn names_all(cells: [Text], columns: [Str]) -> Bool {
  columns.all(column => cells.any(cell => has_key(cell, column)))
}

// Moves to the next row that isn't blank, or returns false at the end. A spreadsheet saves a blank
// row as ",,". Refuses broken CSV, and any row with a cell that may span two ditto marks.
fn next_row(edit reader: csv.Reader, separator: csv.Separator) -> Bool {
  while (reader.next() catch e { fail invalid_line(e.line, "{e.kind.message()}") }) {
    if reader.row.any(cell => may_span_ditto_marks(cell, separator)) {
      problem = "a quote here may be a ditto mark, so write out what it stands for"
      fail invalid_line(reader.line, problem)
    }

    if not reader.row.all(cell => looks_blank(cell)) { return true }
  }

  false
}

// CSV takes two ditto marks in a column for the quotes around one cell, which then holds the rest
// of the first mark's row, any rows between, and the start of the second's.
fn may_span_ditto_marks(cell: [u8], separator: csv.Separator) -> Bool {
  [first, .., last] = cell else return false
  has_such_ends = (first == separator and (last == separator or is_line_break(last)))
    or (is_line_break(first) and last == separator)
  has_such_ends and cell.any(is_line_break)
}

fn is_line_break(byte: u8) -> Bool { byte is '\r' | '\n' }

fn find_column(headings: [Text], column: Str) -> Int {
  if headings.count(heading => heading == column) > 1 {
    fail Invalid { message: "more than one column is named \"{column}\"" }
  }

  headings.find(column) else fail Invalid { message: "no column is named \"{column}\"" }
}

fn invalid_line(line: Int, problem: Str) -> Invalid {
  Invalid { message: "line {line}: {problem}" }
}
