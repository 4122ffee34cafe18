// Lays out and draws the table of lost time by original cause. listing.stet chooses its rows.
import extra/tui { Frame, Style }
import ./app { App }
import ./clock { length_text }
import ./listing { Entry, Listing }
import ./look
import ./names { Label }

// This comes before each column of figures, and before the bars.
const gap = 2

const max_bar_width = 40

// Two names this wide leave room for a shift's figures at 80 columns, even in the list by stoppage.
const min_name_width = 11

// A name that has to be shortened anyway leaves this much for the bars, if it can.
const useful_bar_width = 8

// A column has a cell for each of the table's rows.
data Column { title: Label, cells: List<Text> }

// All that the table says, before the machines' names are shortened to fit.
data Table { heading: Text, rows: List<Entry>, columns: List<Column> }

// How wide a machine's name may be in the rows' labels, and in a column's title.
data NameRoom { in_rows: Size, in_title: Size }

// Where on the screen each column of figures ends, and where the bars start.
data Layout { column_ends: List<Size>, bars_start: Size }

pub fn draw(edit frame: Frame, app: App) {
  listing = Listing.new(app, frame.rows)
  contents = Table.new(listing, app.machine)

  machines = app.shift.line.names
  room =
    contents.name_room(machines.map(name => tui.display_width(name)), app.machine, frame.columns)
  row_names = names.fitted(machines, room.in_rows)
  title_names = names.fitted(machines, room.in_title)
  labels = contents.rows.map(entry => entry.label.text(row_names))
  titles = contents.columns.map(column => column.title.text(title_names))
  layout = contents.layout(
    labels.map(label => tui.display_width(label)),
    titles.map(title => tui.display_width(title)),
  )

  contents.put(edit frame, labels, titles, layout.column_ends)
  put_bars(edit frame, listing, layout.bars_start)
}

fn Table.new(listing: Listing, selected: Size) -> Table {
  rows = listing.causes + [listing.total]
  columns: List<Column> = [
    Column.new(Label { before: "Line lost" }, rows, entry => length_text(entry.cost.total)),
    Column.new(Label { before: "Share" }, rows, entry => listing.share_text(entry)),
    Column.new(
      Label { machine: selected, after: " lost" },
      rows,
      entry => length_text(entry.cost.at_selected),
    ),
    Column.new(Label { before: "Faults" }, rows, entry => "{entry.cost.faults}"),
    Column.new(Label { before: "Faulted" }, rows, entry => length_text(entry.cost.faulted)),
  ]

  Table { heading: listing.heading, rows, columns }
}

fn Column.new(take title: Label, rows: [Entry], cell_for: fn(Entry) -> Text) -> Column {
  Column { title, cells: rows.map(cell_for) }
}

// This is the only place where the table is measured.
fn Table.layout(self, label_widths: [Size], title_widths: [Size]) -> Layout {
  var end = max(@heading.size, label_widths.max() else 0), column_ends = List<Size>()
  for i, column in @columns {
    end += gap + max(title_widths[i], column.cells.map(cell => cell.size).max() else 0)
    column_ends.push(end)
  }

  Layout { column_ends, bars_start: end + gap }
}

// Returns where the bars start if each name takes all the room that it may.
fn Table.bars_start(self, name_widths: [Size], room: NameRoom) -> Size {
  labels = @rows.map(entry => entry.label.width(name_widths, room.in_rows))
  titles = @columns.map(column => column.title.width(name_widths, room.in_title))
  @layout(labels, titles).bars_start
}

// Names are whole if that leaves some bar, those in the rows first. The others share what's left.
fn Table.name_room(self, name_widths: [Size], selected: Size, screen_width: Size) -> NameRoom {
  var room = NameRoom { in_rows: min_name_width, in_title: min_name_width }
  for entry in @rows {
    wider = NameRoom { ..room, in_rows: name_widths[entry.label.machine else continue] }
    if wider.in_rows > room.in_rows and @bars_start(name_widths, wider) < screen_width {
      room = wider
    }
  }

  whole_title = NameRoom { ..room, in_title: max(room.in_title, name_widths[selected]) }
  if @bars_start(name_widths, whole_title) < screen_width { room = whole_title }

  for width in min_name_width..=min(name_widths.max() else 0, screen_width) {
    wider = NameRoom { in_rows: max(room.in_rows, width), in_title: max(room.in_title, width) }
    if @bars_start(name_widths, wider) + useful_bar_width > screen_width { break }
    room = wider
  }

  room
}

fn Table.put(self, edit frame: Frame, labels: [Text], titles: [Text], column_ends: [Size]) {
  top = first_entry_row(frame)
  frame.put(0, top - 1, @heading, look.muted)
  for i, entry in @rows { frame.put(0, top + i, labels[i], entry.style) }

  for column, end in column_ends {
    // A column that doesn't fit is left out, since a number that's cut short would mislead.
    if end > frame.columns { break }

    frame.put(end - tui.display_width(titles[column]), top - 1, titles[column], look.muted)
    for i, cell in @columns[column].cells {
      frame.put(end - cell.size, top + i, cell, Style { bold: @rows[i].style.bold })
    }
  }
}

fn put_bars(edit frame: Frame, listing: Listing, start: Size) {
  room = (frame.columns - start).clamp(0, max_bar_width)
  for i, entry in listing.causes {
    if entry.cost.total == 0 or not entry.has_share { continue }
    length = (entry.cost.total * room).ceil_div(listing.full_share)
    frame.put(start, first_entry_row(frame) + i, "━".repeat(length), entry.style)
  }
}

// If there's only one row, the total gets it, and the heading falls outside the frame.
fn first_entry_row(frame: Frame) -> Int {
  if frame.rows > 1 { 1 } else { 0 }
}
