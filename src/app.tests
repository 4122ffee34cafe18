// The viewer, when it's held to a span of the shift.
import ./play { after, table_on }
import ./sketch { between, instant_at }

const up = "\x1b[A"
const home = "\x1b[H"
const end = "\x1b[F"
const page_down = "\x1b[6~"

fn morning(from: Str, to: Str) -> App { App.new(sketch.morning(), between(from, to)) }

fn screen(take app: App, keys: Str = "") -> Text { after(edit app, keys, (80, 24)).text() }

// Returns the selected machine and the cursor's time.
fn place_after(take app: App, keys: Str) -> Text {
  _ = after(edit app, keys, (80, 24))
  "{app.shift.name(app.machine)} {app.shift.time_text(app.viewport.cursor)}"
}

test "the first view and 0 show exactly the span" {
  app = morning("07:00:00", "07:30:00")
  shown = screen(app, each("", "---", "+{end}{page_down}0"))
  expect shown.starts_with("2027-01-07 07:00:00 to 07:30:00 · ")
  expect table_on(shown)[1..] == [
    "1 Packer 30m00s 100% 10m00s 1 10m00s",
    "Unexplained 0s 0% 0s 0 0s",
    "Total 30m00s 100% 10m00s 1 10m00s",
  ]
}

test "the cursor starts at the span's beginning, and Home and End go to its ends" {
  app = morning("07:00:00", "07:30:00")
  expect place_after(app, each("", "+{end}{home}")) == "Palletizer 07:00:00"
  expect place_after(app, end) == "Palletizer 07:29:59.999"
  expect screen(app, "+{end}{page_down}").starts_with("2027-01-07 07:13:15 to 07:30:00 · ")
}

test "n and p go only to stops that have time in the span" {
  expect place_after(morning("07:00:00", each("07:30:00", "07:40:00")), each("n", "nn", "np"))
    == "Palletizer 07:11:00"
  expect place_after(morning("06:17:00", "07:30:00"), "np") == "Palletizer 07:11:00"
  expect place_after(morning("06:16:59.999", "07:30:00"), "np") == "Palletizer 06:16:59.999"
  expect place_after(morning("07:00:00", "07:40:00.001"), "nn") == "Palletizer 07:40:00"
}

test "a stop that runs past the end counts for its part before then" {
  shown = screen(morning("06:00:00", "07:15:00"))
  expect not shown.contains("Warning")
  expect table_on(shown)[1..] == [
    "1 Filler 15m00s 54% 5m00s 1 5m00s",
    "2 Packer 13m00s 46% 4m00s 1 5m00s",
    "Unexplained 0s 0% 0s 0 0s",
    "Total 28m00s 100% 9m00s 2 10m00s",
  ]
}

test "a wait in the span is charged to its fault, even one that was over by then" {
  expect table_on(screen(morning("06:15:00", "07:00:00")))[1] == "1 Filler 3m00s 100% 2m00s 0 0s"
}

test "the span has the instant before its end, and not its end" {
  expect table_on(screen(morning("07:30:00", "07:40:00")))[1..]
    == ["Unexplained 0s 0% 0s 0 0s", "Total 0s 0% 0s 0 0s"]

  shown = screen(morning("07:30:00", "07:40:00.001"))
  expect table_on(shown)[1] == "1 Palletizer 0.001s 100% 0.001s 1 0.001s"
  expect shown.lines().any(line => line.starts_with("▸ Palletizer") and line.ends_with("─█"))
}

test "only the windows with time in the span are listed, and an overrun reads the same" {
  shift = sketch.with_windows(sketch.morning(), [
    "06:05:00,06:20:00,,Break", "07:10:00,07:18:00,Packer,Changeover",
  ])
  var app = App.new(shift, between("07:00:00", "07:30:00"))
  expect table_on(screen(app))[1..4] == [
    "1 Packer 6m00s 100% 2m00s 1 2m00s",
    "Unexplained 0s 0% 0s 0 0s",
    "Planned 24m00s 8m00s 0 0s",
  ]
  expect table_on(screen(app, "tt"))[1..3]
    == ["1 Changeover 07:10:00 24m00s 100% 8m00s 0 0s", "Unplanned 6m00s 2m00s 1 2m00s"]

  app.viewport.go_to(instant_at("07:19:00"))
  within_overrun = App.new(shift, between("07:19:00", "07:19:30"))
  for viewer in [app, within_overrun] {
    expect screen(viewer, up).contains("Changeover overran by 2m00s")
  }
}
