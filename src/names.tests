// How the machines' names read on the screen.
import ./app { App }
import ./play { after, table_on }
import ./sketch

const up = "\x1b[A"

// The second machine has lost more time than the first.
fn two_machines(first: Str, second: Str) -> App {
  App.new(sketch.logged([
    (first, "06:10:00,faulted 06:15:00,running 08:00:00,running"),
    (second, "06:20:00,faulted 06:30:00,running 08:00:00,running"),
  ]))
}

fn screen(take app: App, keys: Str, columns: Int) -> Text {
  after(edit app, keys, (columns, 50)).text()
}

fn before(text: Str, end: Str) -> Str { text.cut_text(end).0.trim() }

// Returns the names beside the lanes, which all begin clear.
fn lane_names(shown: Str) -> List<Text> {
  lanes = shown.lines().filter(row => row.contains("─"))
  lanes.map(row => copy before(row.replace("▸", "").replace("◇", "─"), "─"))
}

// Returns the names in the table's ranked rows, without any time after them.
fn row_names(shown: Str) -> List<Text> {
  rows = table_on(shown)
  is_timed = rows[0].starts_with("Worst stoppages")
  rows[1..rows.size - 2].map(row => {
    words = row.words().list()
    words[1..words.size - if is_timed { 6 } else { 5 }].join(" ")
  })
}

fn heading_name(shown: Str) -> Text {
  rest = table_on(shown)[0].cut_text("Share").1 else panic("it has shares")
  copy before(rest, " lost")
}

test "long names are whole in both lists if there's room" {
  app = two_machines("Case packer infeed conveyor 1", "Case packer infeed conveyor 2")
  expect table_on(screen(app, "", 200))[..3] == [
    "Original cause Line lost Share Case packer infeed conveyor 2 lost Faults Faulted",
    "1 Case packer infeed conveyor 2 10m00s 67% 10m00s 1 10m00s",
    "2 Case packer infeed conveyor 1 5m00s 33% 0s 1 5m00s",
  ]
  expect row_names(screen(app, "t", 200))
    == ["Case packer infeed conveyor 2", "Case packer infeed conveyor 1"]
}

test "long names are told apart at 80 columns" {
  app = each(
    two_machines("Case packer infeed conveyor 1", "Case packer infeed conveyor 2"),
    two_machines(
      "Case packer infeed conveyor A to the shrink wrapper",
      "Case packer infeed conveyor B to the shrink wrapper",
    ),
  )
  keys = each("", "t")
  shown = screen(app, keys, 80)
  expect Set.of(lane_names(shown)).size == 2 and Set.of(row_names(shown)).size == 2
  expect heading_name(shown) != heading_name(screen(app, keys + up, 80))
}
