// Types into the whole viewer, and reads its screen, for the tests of each part.
import extra/term_ui as ui
import extra/tui { Frame }
import ./app { App }
import ./view

// If each name is one letter, this leaves 60 columns for the lanes.
const usual_size = (64, 24)

// Types the keys, and leaves the app as they left it.
pub fn after(edit app: App, keys: Str, size: (Int, Int) = usual_size) -> Frame {
  var session = ui.Session.new(size)
  session.send_keys(keys)
  session.render((edit provider) => with ui.View = edit provider { view.show(edit app) })
}

// Types the keys into a copy of the app, and returns the screen's text.
pub fn screen(take app: App, keys: Str, size: (Int, Int) = usual_size) -> Text {
  after(edit app, keys, size).text()
}

// What a terminal sends for these keys.
pub const up = "\x1b[A"
pub const down = "\x1b[B"
pub const right = "\x1b[C"
pub const left = "\x1b[D"
pub const page_up = "\x1b[5~"
pub const page_down = "\x1b[6~"
pub const home = "\x1b[H"
pub const end = "\x1b[F"

// The keys that change what's in view, for a test to generate.
pub table Key | bytes: Str {
  up          | up
  down        | down
  right       | right
  left        | left
  page_up     | page_up
  page_down   | page_down
  home        | home
  end         | end
  zoom_in     | "+"
  zoom_out    | "-"
  show_all    | "0"
  next        | "n"
  previous    | "p"
  cause       | "c"
  enter       | "\r"
  regroup     | "t"
  first       | "1"
  second      | "2"
  third       | "3"
}

pub type Keys = List<Key> where it.size <= 8

pub fn typed(keys: Keys) -> Text { keys.map(key => key.bytes).join("") }

// Returns the table's rows, with one space between words and without the bars.
pub fn table_on(text: Str) -> List<Text> {
  rows = text.lines().map(line => line.replace("━", "").words().list().join(" "))
  top = rows.find_where(row => row.contains("Line lost")) else panic("no heading")
  bottom = rows.find_where(row => row.starts_with("Total")) else panic("no total")
  rows[top..bottom + 1]
}
