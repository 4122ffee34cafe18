// Draws the table of lost time by original cause, for the part of the shift that's on the screen.
import extra/tui { Color, Frame, Style }
import ./app { App }
import ./clock { length_text }
import ./look
import ./names
import ./tally { Cause, Cost, Grouping, Row }

// Each has a digit for its key.
const max_ranked = 9
const max_reason_width = 20
const max_bar_width = 40

// Two names this wide leave room for a shift's figures at 80 columns, even in the list by stoppage.
const min_name_width = 11

// A name that has to be shortened anyway leaves this much for the bars, if it can.
const useful_bar_width = 8

// The label is the key, then the machine's name if there's one, and then the text.
data Entry {
  key: Text = " ",
  machine: Size? = none,
  text: Text,
  cost: Cost,
  style: Style = Style {},
  has_share: Bool = true,
}

fn Entry.label(self, name_of: fn(Size) -> Text) -> Text {
  "{@key} {@machine.map(name_of) else ""}{@text}"
}

data Column { title: Text, cells: List<Text> }

// This includes the gap before it.
fn Column.width(self) -> Size {
  2 + max(tui.display_width(@title), @cells.map(cell => cell.size).max() else 0)
}

// The heading, the unexplained time, any planned time and the total.
pub fn fixed_rows(app: App) -> Size {
  if app.shift.has_plan() { 4 } else { 3 }
}

pub fn draw(edit frame: Frame, app: App) {
  rows = app.tally(app.grouping)
  total = sum_of(rows)
  var causes = entries(app, rows, frame.rows - 2)
  whole = causes.filter(entry => entry.has_share).sum(entry => entry.cost.total)

  // If they don't all fit between the heading and the total, none is shown, as a few wouldn't add
  // up.
  if causes.size + 2 > frame.rows { causes.clear() }
  listed = causes + [
    Entry {
      text: "Total",
      cost: total,
      style: Style { bold: true },
      has_share: not app.shift.has_plan(),
    },
  ]

  (in_rows, in_title) = name_widths(app, listed, whole, frame.columns)
  heading = heading_of(app.grouping)
  top = first_entry_row(frame)
  frame.put(0, top - 1, heading, look.muted)
  var left = heading.size
  row_names = names.fitted(app.shift.line.names, in_rows)
  for i, entry in listed {
    label = entry.label(machine => row_names[machine])
    frame.put(0, top + i, label, entry.style)
    left = max(left, tui.display_width(label))
  }

  selected = names.fitted(app.shift.line.names, in_title)[app.machine]
  for column in columns_of(listed, whole, selected) {
    put_column(edit frame, edit left, column, listed)
  }

  room = (frame.columns - left - 2).clamp(0, max_bar_width)
  for i, entry in causes {
    if entry.cost.total == 0 or not entry.has_share { continue }
    frame.put(left + 2, top + i, "━".repeat((entry.cost.total * room).ceil_div(whole)), entry.style)
  }
}

fn columns_of(listed: [Entry], whole: Int, selected: Str) -> List<Column> {
  [
    Column { title: "Line lost", cells: listed.map(entry => length_text(entry.cost.total)) },
    Column { title: "Share", cells: listed.map(entry => share_text(entry, whole)) },
    Column {
      title: "{selected} lost",
      cells: listed.map(entry => length_text(entry.cost.at_selected)),
    },
    Column { title: "Faults", cells: listed.map(entry => "{entry.cost.faults}") },
    Column { title: "Faulted", cells: listed.map(entry => length_text(entry.cost.faulted)) },
  ]
}

// Returns how wide a name may be in the rows, and in the selected machine's title. Names are whole
// if that leaves some bar, those in the rows first, and the others share what's left.
fn name_widths(app: App, listed: [Entry], whole: Int, columns: Size) -> (Size, Size) {
  widths = app.shift.line.names.map(name => tui.display_width(name))
  var in_rows = min_name_width, in_title = min_name_width
  for entry in listed {
    width = widths[entry.machine else continue]
    if width > in_rows and table_width(app, listed, whole, width, in_title) < columns {
      in_rows = width
    }
  }

  selected = widths[app.machine]
  if table_width(app, listed, whole, in_rows, selected) < columns {
    in_title = max(in_title, selected)
  }

  for width in min_name_width..=min(widths.max() else 0, columns) {
    wider = (max(in_rows, width), max(in_title, width))
    if table_width(app, listed, whole, wider.0, wider.1) + useful_bar_width > columns { break }
    (in_rows, in_title) = wider
  }

  (in_rows, in_title)
}

// Returns how many columns come before the bars, if names are shortened to these widths.
fn table_width(app: App, listed: [Entry], whole: Int, in_rows: Size, in_title: Size) -> Size {
  var labels = heading_of(app.grouping).size
  for entry in listed {
    label = entry.label(machine => stand_in(app, machine, in_rows))
    labels = max(labels, tui.display_width(label))
  }

  labels
    + columns_of(listed, whole, stand_in(app, app.machine, in_title)).sum(column => column.width())
    + 2
}

// Takes up as much room as the machine's name may, however it's shortened.
fn stand_in(app: App, machine: Size, width: Size) -> Text {
  " ".repeat(min(tui.display_width(app.shift.name(machine)), width))
}

table heading_of(grouping: Grouping) -> Str {
  :by_machine => "Original cause"
  :by_fault   => "Worst stoppages"
  :by_window  => "Planned windows"
}

// If there's only one row, the total gets it, and the heading falls outside the frame.
fn first_entry_row(frame: Frame) -> Int {
  if frame.rows > 1 { 1 } else { 0 }
}

// The causes that there's no room for share an entry, so the table still adds up.
fn entries(app: App, rows: [Row], height: Int) -> List<Entry> {
  claim result.sum(entry => entry.cost.total) == rows.sum(row => row.cost.total)

  closing = closing_entries(app, rows.filter(row => not row.cause.is_ranked()))
  room = height - closing.size
  explained = rows.filter(row => row.cause.is_ranked())
  ranked = if explained.size <= min(room, max_ranked) {
    explained.size
  } else {
    (room - 1).clamp(0, max_ranked)
  }

  var listed = List.filled_by(ranked, i => entry_for(app, "{i + 1}", explained[i]))
  prove listed.sum(entry => entry.cost.total) == explained[..ranked].sum(row => row.cost.total)
  others = explained[ranked..]
  if not others.is_empty() {
    listed.push(Entry { text: others.size.with_noun("other", "others"), cost: sum_of(others) })
  }

  prove listed.sum(entry => entry.cost.total) == explained.sum(row => row.cost.total)
  listed + closing
}

// These are shown even if they have no time.
fn closing_entries(app: App, unranked: [Row]) -> List<Entry> {
  claim result.sum(entry => entry.cost.total) == unranked.sum(row => row.cost.total)

  rows: List<Row> = if app.grouping is :by_window {
    [Row { cause: :unplanned, cost: sum_of(unranked) }]
  } else if app.shift.has_plan() {
    [
      Row { cause: :unexplained, cost: sum_of(unranked.filter(row => row.cause is not :planned)) },
      Row { cause: :planned, cost: sum_of(unranked.filter(row => row.cause is :planned)) },
    ]
  } else {
    [Row { cause: :unexplained, cost: sum_of(unranked) }]
  }

  rows.map(row => entry_for(app, " ", row))
}

fn entry_for(app: App, key: Str, row: Row) -> Entry {
  claim result.cost == row.cost

  (machine, text, color) = label_and_color(app, row.cause)
  has_share = row.cause is not :planned | :unplanned
  Entry { key, machine, text, cost: row.cost, style: Style { color }, has_share }
}

fn label_and_color(app: App, cause: Cause) -> (Size?, Text, Color) {
  match cause {
    :machine(machine) => (machine, "", look.machine_color(machine))
    :fault(fault) => {
      start = app.shift.time_text(fault.span.start)
      (fault.machine, " {start}", look.machine_color(fault.machine))
    }
    :window(position) => {
      window = app.shift.window(position)
      start = app.shift.time_text(window.span.start)
      (none, "{tui.truncate(window.reason, max_reason_width)} {start}", look.planned_color)
    }
    :unexplained => (none, "Unexplained", :usual)
    :planned => (none, "Planned", look.planned_color)
    :unplanned => (none, "Unplanned", :usual)
  }
}

fn sum_of(rows: [Row]) -> Cost {
  claim result.total == rows.sum(row => row.cost.total)

  var sum = Cost {}
  for row in rows { sum = sum.plus(row.cost) }
  sum
}

// A column that doesn't fit is left out, since a number that's cut short would mislead.
fn put_column(edit frame: Frame, edit left: Int, column: Column, listed: [Entry]) {
  left += column.width()
  if left > frame.columns { return }

  top = first_entry_row(frame)
  frame.put(left - tui.display_width(column.title), top - 1, column.title, look.muted)
  for i, cell in column.cells {
    frame.put(left - cell.size, top + i, cell, Style { bold: listed[i].style.bold })
  }
}

fn share_text(entry: Entry, whole: Int) -> Text {
  if entry.has_share { percent(entry.cost.total, whole) } else { "" }
}

fn percent(share: Int, whole: Int) -> Text {
  if share == 0 { return "0%" }
  if share * 100 < whole { "<1%" } else { "{(share * 100 + whole / 2) / whole}%" }
}
