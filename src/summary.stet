// Draws the table of lost time by original cause, for the part of the shift that's on the screen.
import extra/tui { Color, Frame, Style }
import ./app { App }
import ./clock { length_text }
import ./look
import ./tally { Cause, Cost, Grouping, Row }

// Each has a digit for its key.
const max_ranked = 9
const max_name_width = 20
const max_bar_width = 40

data Entry { label: Text, cost: Cost, style: Style = Style {}, has_share: Bool = true }

// The heading, the unexplained time, any planned time and the total.
pub fn fixed_rows(app: App) -> Size {
  if app.shift.has_plan() { 4 } else { 3 }
}

pub fn draw(edit frame: Frame, app: App) {
  rows = app.tally(app.grouping)
  total = sum_of(rows)
  var causes = entries(app, rows, frame.rows - 2)
  whole = causes.filter(entry => entry.has_share).sum(entry => entry.cost.total)

  // If they don't all fit between the heading and the total, none is shown, as a few wouldn't add
  // up.
  if causes.size + 2 > frame.rows { causes.clear() }
  listed = causes + [
    Entry {
      label: "  Total",
      cost: total,
      style: Style { bold: true },
      has_share: not app.shift.has_plan(),
    },
  ]

  heading = heading_of(app.grouping)
  top = first_entry_row(frame)
  frame.put(0, top - 1, heading, look.muted)
  var left = heading.size
  for i, entry in listed {
    frame.put(0, top + i, entry.label, entry.style)
    left = max(left, tui.display_width(entry.label))
  }

  selected = "{short_name(app, app.machine)} lost"
  put_column(edit frame, edit left, "Line lost", listed, entry => length_text(entry.cost.total))
  put_column(edit frame, edit left, "Share", listed, entry => share_text(entry, whole))
  put_column(edit frame, edit left, selected, listed, entry => length_text(entry.cost.at_selected))
  put_column(edit frame, edit left, "Faults", listed, entry => "{entry.cost.faults}")
  put_column(edit frame, edit left, "Faulted", listed, entry => length_text(entry.cost.faulted))

  room = (frame.columns - left - 2).clamp(0, max_bar_width)
  for i, entry in causes {
    if entry.cost.total == 0 or not entry.has_share { continue }
    frame.put(left + 2, top + i, "━".repeat((entry.cost.total * room).ceil_div(whole)), entry.style)
  }
}

table heading_of(grouping: Grouping) -> Str {
  :by_machine => "Original cause"
  :by_fault   => "Worst stoppages"
  :by_window  => "Planned windows"
}

// If there's only one row, the total gets it, and the heading falls outside the frame.
fn first_entry_row(frame: Frame) -> Int {
  if frame.rows > 1 { 1 } else { 0 }
}

// The causes that there's no room for share an entry, so the table still adds up.
fn entries(app: App, rows: [Row], height: Int) -> List<Entry> {
  claim result.sum(entry => entry.cost.total) == rows.sum(row => row.cost.total)

  closing = closing_entries(app, rows.filter(row => not row.cause.is_ranked()))
  room = height - closing.size
  explained = rows.filter(row => row.cause.is_ranked())
  ranked = if explained.size <= min(room, max_ranked) {
    explained.size
  } else {
    (room - 1).clamp(0, max_ranked)
  }

  var listed = List.filled_by(ranked, i => entry_for(app, "{i + 1}", explained[i]))
  prove listed.sum(entry => entry.cost.total) == explained[..ranked].sum(row => row.cost.total)
  others = explained[ranked..]
  if not others.is_empty() {
    listed.push(Entry {
      label: "  {others.size.with_noun("other", "others")}",
      cost: sum_of(others),
    })
  }

  prove listed.sum(entry => entry.cost.total) == explained.sum(row => row.cost.total)
  listed + closing
}

// These are shown even if they have no time.
fn closing_entries(app: App, unranked: [Row]) -> List<Entry> {
  claim result.sum(entry => entry.cost.total) == unranked.sum(row => row.cost.total)

  rows: List<Row> = if app.grouping is :by_window {
    [Row { cause: :unplanned, cost: sum_of(unranked) }]
  } else if app.shift.has_plan() {
    [
      Row { cause: :unexplained, cost: sum_of(unranked.filter(row => row.cause is not :planned)) },
      Row { cause: :planned, cost: sum_of(unranked.filter(row => row.cause is :planned)) },
    ]
  } else {
    [Row { cause: :unexplained, cost: sum_of(unranked) }]
  }

  rows.map(row => entry_for(app, " ", row))
}

fn entry_for(app: App, key: Str, row: Row) -> Entry {
  claim result.cost == row.cost

  (name, color) = name_and_color(app, row.cause)
  has_share = row.cause is not :planned | :unplanned
  Entry { label: "{key} {name}", cost: row.cost, style: Style { color }, has_share }
}

fn name_and_color(app: App, cause: Cause) -> (Text, Color) {
  match cause {
    :machine(machine) => (short_name(app, machine), look.machine_color(machine))
    :fault(fault) => {
      start = app.shift.time_text(fault.span.start)
      ("{short_name(app, fault.machine)} {start}", look.machine_color(fault.machine))
    }
    :window(position) => {
      window = app.shift.window(position)
      start = app.shift.time_text(window.span.start)
      ("{tui.truncate(window.reason, max_name_width)} {start}", look.planned_color)
    }
    :unexplained => ("Unexplained", :usual)
    :planned => ("Planned", look.planned_color)
    :unplanned => ("Unplanned", :usual)
  }
}

fn short_name(app: App, machine: Size) -> Text {
  tui.truncate(app.shift.name(machine), max_name_width)
}

fn sum_of(rows: [Row]) -> Cost {
  claim result.total == rows.sum(row => row.cost.total)

  var sum = Cost {}
  for row in rows { sum = sum.plus(row.cost) }
  sum
}

// A column that doesn't fit is left out, since a number that's cut short would mislead.
fn put_column(
  edit frame: Frame,
  edit left: Int,
  title: Str,
  listed: [Entry],
  text_of: fn(Entry) -> Text,
) {
  cells = listed.map(entry => text_of(entry))
  var width = tui.display_width(title)
  for cell in cells { width = max(width, cell.size) }
  left += 2 + width
  if left > frame.columns { return }

  top = first_entry_row(frame)
  frame.put(left - tui.display_width(title), top - 1, title, look.muted)
  for i, cell in cells {
    frame.put(left - cell.size, top + i, cell, Style { bold: listed[i].style.bold })
  }
}

fn share_text(entry: Entry, whole: Int) -> Text {
  if entry.has_share { percent(entry.cost.total, whole) } else { "" }
}

fn percent(share: Int, whole: Int) -> Text {
  if share == 0 { return "0%" }
  if share * 100 < whole { "<1%" } else { "{(share * 100 + whole / 2) / whole}%" }
}
