// Types into the whole viewer, and reads its screen, for the tests of each part.
import extra/term_ui as ui
import extra/tui { Frame }
import ./app { App }
import ./clock
import ./sketch
import ./view

// If each name is one letter, this leaves 60 columns for the lanes.
const usual_size = (64, 24)

// Types the keys, and leaves the app as they left it.
pub fn after(edit app: App, keys: Str, size: (Int, Int) = usual_size) -> Frame {
  var session = ui.Session.new(size)
  session.send_keys(keys)
  session.render((edit provider) => with ui.View = edit provider { view.show(edit app) })
}

// Types the keys into a copy of the app, and returns the screen's text.
pub fn screen(take app: App, keys: Str, size: (Int, Int) = usual_size) -> Text {
  after(edit app, keys, size).text()
}

// Each mark is a second, and a stop takes four to cross a conveyor.
pub fn app_of(rows: [Text]) -> App { App.new(sketch.shift_of(rows, 4, 0, tick: clock.second)) }

// At 64 columns, each mark has a column of its own.
pub fn example() -> App {
  app_of([
    "..............BBBBBB..........F.............................",
    "..........FFFFFF..................S.........................",
    "..............SSSSSS..................S...........SSS.......",
  ])
}

// What a terminal sends for these keys.
pub const up = "\x1b[A"
pub const down = "\x1b[B"
pub const right = "\x1b[C"
pub const left = "\x1b[D"
pub const page_up = "\x1b[5~"
pub const page_down = "\x1b[6~"
pub const home = "\x1b[H"
pub const end = "\x1b[F"

// The keys that change what's in view, for a test to generate.
pub table Key | bytes: Str {
  up          | up
  down        | down
  right       | right
  left        | left
  page_up     | page_up
  page_down   | page_down
  home        | home
  end         | end
  zoom_in     | "+"
  zoom_out    | "-"
  show_all    | "0"
  next        | "n"
  previous    | "p"
  cause       | "c"
  enter       | "\r"
  regroup     | "t"
  first       | "1"
  second      | "2"
  third       | "3"
}

pub type Keys = List<Key> where it.size <= 8

pub fn typed(keys: Keys) -> Text { keys.map(key => key.bytes).join("") }

// Returns the screen's lines from the table's heading to its Total.
fn table_lines(shown: Str) -> List<Str> {
  lines = shown.lines()
  top = lines.find_where(line => line.contains("Line lost")) else panic("no heading")
  bottom = lines.find_where(line => line.starts_with("  Total")) else panic("no total")
  lines[top..bottom + 1]
}

// Returns a line of the table with one space between words, and without its bar.
pub fn plain(line: Str) -> Text { line.replace("━", "").words().list().join(" ") }

// Returns the whole table, to compare as text.
pub fn table_on(shown: Str) -> List<Text> { table_lines(shown).map(line => plain(line)) }

// The label doesn't include the row's digit. `bar` is the bar's length.
pub data TableRow { label: Text, line_lost: Text, bar: Size }

// Two columns come before the label, and at least two spaces after it.
pub fn TableRow.read(line: Str) -> TableRow {
  (label, some(figures)) = line[2..].cut_text("  ") else panic("no figures in {line}")
  line_lost = figures.words().first() else panic("no figures in {line}")
  TableRow { label, line_lost, bar: figures.count("━") }
}

pub type Seconds = Decimal(3)

// The line's loss has to be under a minute.
pub fn TableRow.seconds_lost(self) -> Seconds {
  Seconds.read(@line_lost.trim_suffix("s")) else panic("{@line_lost} isn't in seconds")
}

// Returns the rows below the table's heading, of which the last is the Total.
pub fn rows_on(shown: Str) -> List<TableRow> {
  table_lines(shown)[1..].map(line => TableRow.read(line))
}

pub fn total_on(shown: Str) -> TableRow { rows_on(shown).last() else panic("no total") }
