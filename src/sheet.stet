// Reads the CSV files that people and spreadsheets write, and says where one is wrong.
import csv

// What's wrong with the input, in words for the user. Callers add where it is as they pass it on.
pub data BadInput { message: Text }

// The columns that are read from one kind of file.
pub data Columns {
  required: List<Text>,
  optional: List<Text> = [],
  // If this is set, any other column is refused, unless it's notes or has no heading and is empty.
  refuses_others: Bool,
}

fn Columns.all(self) -> List<Text> { @required + @optional }

// `positions` says where each column that's read is among the `cells`.
pub type Row { pub readonly line: Size, cells: [Text], positions: [(Text, Size)] }

// Checks the header against `columns`, and passes `handle` each row below it that isn't blank.
pub fn each_row(text: Str, columns: Columns, handle: fn(Row) fails BadInput) {
  var rows = csv.reader(text, csv.guess_separator(text))
  _ = next_row(edit rows)
  if columns.refuses_others { check_no_others(copy rows, columns) }

  headings = rows.row.map(heading => column_name(heading))
  positions = positions_in(headings, columns)
  while next_row(edit rows) {
    if rows.row.size != headings.size {
      fail BadInput { message: "{csv.ParseError { line: rows.line, kind: :wrong_cell_count }}" }
    }

    if rows.row.all(text_in_cell => text_in_cell.is_blank()) { continue }
    handle(Row { line: rows.line, cells: rows.row, positions }) catch e {
      fail BadInput { message: "line {rows.line}: {e.message}" }
    }
  }
}

fn next_row(edit rows: csv.Reader) -> Bool {
  rows.next() catch e { fail BadInput { message: "{e}" } }
}

fn positions_in(headings: [Text], columns: Columns) -> List<(Text, Size)> {
  var positions = List<(Text, Size)>()
  for column in columns.all() {
    if headings.count(heading => heading == column) > 1 {
      fail BadInput { message: "the header has more than one \"{column}\" column" }
    }

    if headings.find_where(heading => heading == column) is some(position) {
      positions.push((column, position))
    } else if columns.required.has(column) {
      fail BadInput { message: "the header has no \"{column}\" column" }
    }
  }

  positions
}

// Reads on from the header in its own copy of `rows`, so that a stray column is reported ahead of
// any mistake that it leads to in a row.
fn check_no_others(take rows: csv.Reader, columns: Columns) {
  headings = copy rows.row
  var has_text = List.filled(headings.size, false)
  while next_row(edit rows) {
    for i, text in rows.row.first_items(headings.size) {
      if not text.is_blank() { has_text[i] = true }
    }
  }

  known = columns.all() + ["notes"]
  for i, heading in headings {
    if heading.is_blank() {
      if has_text[i] {
        fail BadInput { message: "column {i + 1} has no heading, and isn't empty" }
      }
    } else if not known.has(column_name(heading)) {
      fail BadInput { message: "the column \"{heading.trim()}\" isn't one of {known.join(", ")}" }
    }
  }
}

fn column_name(heading: Str) -> Text { heading.trim().lower_ascii() }

// An optional column that the file leaves out reads as an empty cell.
pub fn cell(row: Row, column: Str) -> Str {
  (_, position) = row.positions.first_where(((name, _)) => name == column) else return ""
  row.cells[position].trim()
}
