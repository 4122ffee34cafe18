// Types into the whole viewer, and reads its screen, for the tests of each part.
import extra/term_ui as ui
import extra/tui { Frame }
import ./app { App }
import ./view

pub fn after(edit app: App, keys: Str, size: (Int, Int) = (64, 24)) -> Frame {
  var session = ui.Session.new(size)
  session.send_keys(keys)
  session.render((edit provider) => with ui.View = edit provider { view.show(edit app) })
}

// The keys that change what's in view, for a test to generate.
pub table Key | bytes: Str {
  up          | "\x1b[A"
  down        | "\x1b[B"
  right       | "\x1b[C"
  left        | "\x1b[D"
  page_down   | "\x1b[6~"
  zoom_in     | "+"
  zoom_out    | "-"
  next        | "n"
  cause       | "c"
  enter       | "\r"
  regroup     | "t"
  second      | "2"
}

pub type Keys = List<Key> where it.size <= 8

pub fn typed(keys: Keys) -> Text { keys.map(key => key.bytes).join("") }

// Returns the table's rows, with one space between words and without the bars.
pub fn table_on(text: Str) -> List<Text> {
  rows = text.lines().map(line => line.replace("━", "").words().list().join(" "))
  top = rows.find_where(row => row.contains("Line lost")) else panic("no heading")
  bottom = rows.find_where(row => row.starts_with("Total")) else panic("no total")
  rows[top..bottom + 1]
}
