// Reads the CSV files that people and spreadsheets write, and says where one is wrong.
import csv
import ./clock { Stamp }

// What's wrong with a row. `each_row` adds the row's line number.
pub data BadRow { message: Text }

// What's wrong with the input, in words for the user.
pub data BadInput { message: Text }

// `positions` says where each column that's read is among the `cells`.
pub type Row { pub readonly line: Size, cells: [Text], positions: [(Text, Size)] }

// Passes `handle` each row below the header, which has to name every column in `required`. Only
// those and the `optional` ones are read, so the others may have any headings.
pub fn each_row(text: Str, required: [Str], optional: [Str], handle: fn(Row) fails BadRow) {
  var rows = csv.reader(text, csv.guess_separator(text))
  _ = next_row(edit rows)
  headings = rows.row.map(heading => column_name(heading))
  positions = positions_in(headings, required, optional)

  while next_row(edit rows) {
    if rows.row.size != headings.size {
      fail BadInput { message: "{csv.ParseError { line: rows.line, kind: :wrong_cell_count }}" }
    }

    if rows.row.all(text_in_cell => text_in_cell.is_blank()) { continue }
    handle(Row { line: rows.line, cells: rows.row, positions }) catch e {
      fail BadInput { message: "line {rows.line}: {e.message}" }
    }
  }
}

fn next_row(edit rows: csv.Reader) -> Bool {
  rows.next() catch e { fail BadInput { message: "{e}" } }
}

fn positions_in(headings: [Text], required: [Str], optional: [Str]) -> List<(Text, Size)> {
  var positions = List<(Text, Size)>()
  for column in required + optional {
    if headings.count(heading => heading == column) > 1 {
      fail BadInput { message: "the header has more than one \"{column}\" column" }
    }

    if headings.find_where(heading => heading == column) is some(position) {
      positions.push((column, position))
    } else if required.has(column) {
      fail BadInput { message: "the header has no \"{column}\" column" }
    }
  }

  positions
}

// Refuses any column that isn't in `known`, unless it has no heading and nothing in it.
pub fn check_columns(text: Str, known: [Str]) {
  rows = csv.rows(text, csv.guess_separator(text)) catch e { fail BadInput { message: "{e}" } }
  headings = rows.first() else return
  for i, heading in headings {
    if heading.is_blank() {
      if rows.any(row => i < row.size and not row[i].is_blank()) {
        fail BadInput { message: "column {i + 1} has no heading, and isn't empty" }
      }
    } else if not known.has(column_name(heading)) {
      fail BadInput { message: "the column \"{heading.trim()}\" isn't one of {known.join(", ")}" }
    }
  }
}

fn column_name(heading: Str) -> Text { heading.trim().lower_ascii() }

// An optional column that the file leaves out reads as an empty cell.
pub fn cell(row: Row, column: Str) -> Str {
  (_, position) = row.positions.first_where(((name, _)) => name == column) else return ""
  row.cells[position].trim()
}

pub fn stamp_in(row: Row, column: Str) -> Stamp {
  text = cell(row, column)
  Stamp.parse(text)
    else fail BadRow { message: "\"{text}\" isn't a time such as 2027-01-07 06:00:00" }
}
