// Reads the CSV files that people and spreadsheets write, and says where one is wrong.
import csv
import ./clock { Stamp }

// What's wrong with a row. `each_row` adds the row's line number.
pub data BadRow { message: Text }

// What's wrong with the input, in words for the user.
pub data BadInput { message: Text }

// Passes `handle` each row below the header, which has to name every column in `required`.
pub fn each_row(text: Str, required: [Str], handle: fn(csv.Reader) fails BadRow) {
  var rows = open(text) catch e { fail BadInput { message: "{e}" } }
  for column in required {
    if not rows.names.any(name => name == column) {
      fail BadInput { message: "the header has no \"{column}\" column" }
    }
  }

  loop {
    has_row = rows.next() catch e { fail BadInput { message: "{e}" } }
    if not has_row { return }
    if rows.row.all(text_in_cell => text_in_cell.is_blank()) { continue }
    handle(rows) catch e { fail BadInput { message: "line {rows.line}: {e.message}" } }
  }
}

// Refuses any column that isn't in `known`, unless it has no heading and nothing in it.
pub fn check_columns(text: Str, known: [Str]) {
  rows = csv.rows(text, csv.guess_separator(text)) catch e { fail BadInput { message: "{e}" } }
  headings = rows.first() else return
  for i, heading in headings {
    if heading.is_blank() {
      if rows.any(row => i < row.size and not row[i].is_blank()) {
        fail BadInput { message: "column {i + 1} has no heading, and isn't empty" }
      }
    } else if not known.has(column_name(heading)) {
      fail BadInput { message: "the column \"{heading.trim()}\" isn't one of {known.join(", ")}" }
    }
  }
}

fn column_name(heading: Str) -> Text { heading.trim().lower_ascii() }

fn open(text: Str) -> csv.Reader {
  var rows = csv.named_reader(text, csv.guess_separator(text))
  rows.rename_columns(heading => column_name(heading))
  rows
}

// An optional column that the file leaves out reads as an empty cell.
pub fn cell(row: csv.Reader, column: Str) -> Str { (row.get(column) else "").trim() }

pub fn stamp_in(row: csv.Reader, column: Str) -> Stamp {
  text = cell(row, column)
  Stamp.parse(text)
    else fail BadRow { message: "\"{text}\" isn't a time such as 2027-01-07 06:00:00" }
}
