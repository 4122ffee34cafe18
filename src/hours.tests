// Choosing the hours, and then how the viewer keeps to them.
import random
import ./app { App }
import ./play { Key, after, end, home, page_down, screen, table_on, total_on, up }
import ./sketch { between, instant_at }

fn on_the_day(time: Str?) -> Text? { "2027-01-07 {try time}" }

fn first_view(from: Str?, to: Str?) -> Text {
  shift = sketch.morning()
  app = App.new(shift, choose(shift, false, on_the_day(from), on_the_day(to)))
  screen(app, "", (80, 24))
}

fn refusal(shift: Shift, has_offsets: Bool, from: Str?, to: Str?) -> Text {
  _ = choose(shift, has_offsets, from, to) catch e { return e.message }
  "accepted"
}

test "an option that's left out, or reaches beyond the logs, stands for that end of them" {
  expect table_on(first_view(none, "07:00:00")).last() == "Total 15m00s 100% 5m00s 1 5m00s"
  expect table_on(first_view("07:00:00", none)).last() == "Total 30m30s 100% 10m30s 2 10m30s"
  expect table_on(first_view(none, none)).last() == "Total 45m30s 100% 15m30s 3 15m30s"
  expect first_view("05:00:00", "09:00:00") == first_view(none, none)
}

test "a --from or --to that isn't a time is refused" {
  bad = each("07:00:00", "", "2027-01-07", "2027-02-30 07:00:00")
  why = "\"{bad}\" isn't a time such as 2027-01-07 06:00:00"
  expect refusal(sketch.morning(), false, bad, none) == "--from: {why}"
  expect refusal(sketch.morning(), false, none, bad) == "--to: {why}"
}

test "--to has to be after --from, even beyond the logs" {
  (from, to) = each(("07:00:00", "07:00:00"), ("07:00:01", "07:00:00"), ("10:00:00", "09:00:00"))
  expect refusal(sketch.morning(), false, on_the_day(from), on_the_day(to))
    == "--to isn't after --from"
}

test "a time has a UTC offset just if the logs' do, though it may be another" {
  shift = sketch.morning()
  expect refusal(shift, false, none, "2027-01-07 07:30:00+01:00")
    == "--to has a UTC offset, but the logs' times don't"
  expect refusal(shift, true, "2027-01-07 07:30:00", none)
    == "--from has no UTC offset, but the logs' times do"
  expect choose(shift, true, "2027-01-07 07:30:00+01:00", "2027-01-07T07:00:00.5Z")
    == sketch.between("06:30:00", "07:00:00.5")
}

test "hours with none of the logs' time are refused, with when the logs begin and end" {
  var shift = sketch.morning()
  why = "has none of the logs' time: the logs run from 2027-01-07 06:00:00 to 08:00:00"
  expect refusal(shift, false, "2027-01-07 08:00:00", none) == "the span given by --from {why}"
  expect refusal(shift, false, none, "2027-01-07 06:00:00") == "the span given by --to {why}"
  expect refusal(shift, false, "2027-01-08 06:00:00", "9999-12-31 08:00:00")
    == "the span given by --from and --to {why}"

  shift.offset = -390
  expect refusal(shift, true, "2027-01-07 08:00:00Z", none)
    .ends_with("from 2027-01-06 23:30:00 to 2027-01-07 01:30:00 (UTC-06:30)")
}

fn morning(from: Str, to: Str) -> App { App.new(sketch.morning(), between(from, to)) }

// Returns the selected machine and the cursor's time.
fn place_after(take app: App, keys: Str) -> Text {
  _ = after(edit app, keys, (80, 24))
  "{app.shift.name(app.machine)} {app.shift.time_text(app.viewport.cursor)}"
}

test "the first view and 0 show exactly the hours" {
  app = morning("07:00:00", "07:30:00")
  shown = screen(app, each("", "---", "+{end}{page_down}0"), (80, 24))
  expect shown.starts_with("2027-01-07 07:00:00 to 07:30:00 · ")
  expect table_on(shown)[1..] == [
    "1 Packer 30m00s 100% 10m00s 1 10m00s",
    "Unexplained 0s 0% 0s 0 0s",
    "Total 30m00s 100% 10m00s 1 10m00s",
  ]
}

test "the cursor starts where the hours begin, and Home and End go to their ends" {
  app = morning("07:00:00", "07:30:00")
  expect place_after(app, each("", "+{end}{home}")) == "Palletizer 07:00:00"
  expect place_after(app, end) == "Palletizer 07:29:59.999"
  expect screen(app, "+{end}{page_down}", (80, 24))
    .starts_with("2027-01-07 07:13:15 to 07:30:00 · ")
}

test "n and p go only to stops that have time in the hours" {
  expect place_after(morning("07:00:00", each("07:30:00", "07:40:00")), each("n", "nn", "np"))
    == "Palletizer 07:11:00"
  expect place_after(morning("06:17:00", "07:30:00"), "np") == "Palletizer 07:11:00"
  expect place_after(morning("06:16:59.999", "07:30:00"), "np") == "Palletizer 06:16:59.999"
  expect place_after(morning("07:00:00", "07:40:00.001"), "nn") == "Palletizer 07:40:00"
}

test "a stop that runs past the end of the hours counts for its part before then" {
  shown = screen(morning("06:00:00", "07:15:00"), "", (80, 24))
  expect not shown.contains("Warning")
  expect table_on(shown)[1..] == [
    "1 Filler 15m00s 54% 5m00s 1 5m00s",
    "2 Packer 13m00s 46% 4m00s 1 5m00s",
    "Unexplained 0s 0% 0s 0 0s",
    "Total 28m00s 100% 9m00s 2 10m00s",
  ]
}

test "a wait in the hours is charged to its fault, even one that was over by then" {
  expect table_on(screen(morning("06:15:00", "07:00:00"), "", (80, 24)))[1]
    == "1 Filler 3m00s 100% 2m00s 0 0s"
}

test "the hours have the instant before their end, and not their end" {
  expect table_on(screen(morning("07:30:00", "07:40:00"), "", (80, 24)))[1..]
    == ["Unexplained 0s 0% 0s 0 0s", "Total 0s 0% 0s 0 0s"]

  shown = screen(morning("07:30:00", "07:40:00.001"), "", (80, 24))
  expect table_on(shown)[1] == "1 Palletizer 0.001s 100% 0.001s 1 0.001s"
  expect shown.lines().any(line => line.starts_with("▸ Palletizer") and line.ends_with("─█"))
}

test "only the windows with time in the hours are listed, and an overrun reads the same" {
  shift = sketch.with_windows(sketch.morning(), [
    "06:05:00,06:20:00,,Break", "07:10:00,07:18:00,Packer,Changeover",
  ])
  var app = App.new(shift, between("07:00:00", "07:30:00"))
  expect table_on(screen(app, "", (80, 24)))[1..4] == [
    "1 Packer 6m00s 100% 2m00s 1 2m00s",
    "Unexplained 0s 0% 0s 0 0s",
    "Planned 24m00s 8m00s 0 0s",
  ]
  expect table_on(screen(app, "tt", (80, 24)))[1..3]
    == ["1 Changeover 07:10:00 24m00s 100% 8m00s 0 0s", "Unplanned 6m00s 2m00s 1 2m00s"]

  app.viewport.go_to(instant_at("07:19:00"))
  within_overrun = App.new(shift, between("07:19:00", "07:19:30"))
  for viewer in [app, within_overrun] {
    expect screen(viewer, up, (80, 24)).contains("Changeover overran by 2m00s")
  }
}

test "c and Enter go to the part of a cause that's in the hours" {
  app = morning("06:13:00", "07:00:00")
  expect place_after(app, "c") == "Packer 06:13:00"
  expect place_after(app, each("cc", "\r", "1", "t1")) == "Filler 06:13:00"

  // It has four minutes in the hours. All seven would take 10s a column.
  expect screen(app, "\r", (80, 24)).starts_with("2027-01-07 06:13:00 to 06:18:35 · 5s a column")
}

test "if a cause was over before the hours, the keys stop at the first wait that's in them" {
  app = morning("06:15:00", "07:00:00")
  keys = each("c", "cc", "\r", "1", "t1")
  expect place_after(app, keys) == "Packer 06:15:00"
  expect screen(app, keys, (80, 24)).contains("Cause: Filler faulted at 06:10:00 for 5m00s")
}

test "c doesn't land on a neighbor's own fault that isn't the wait's cause" {
  (packer, place) = each(
    ("06:13:00,faulted 06:15:00,starved 06:16:00,running", "Packer 06:15:00"),
    ("06:13:00,faulted 06:16:00,running", "Palletizer 06:14:00"),
  )
  shift = sketch.three_machines(
    "06:10:00,faulted 06:15:00,running",
    "06:11:00,starved {packer}",
    "06:12:00,starved 06:17:00,running",
  )
  expect place_after(App.new(shift, between("06:14:00", "07:00:00")), "c") == place
}

test "a digit selects a cut fault's own time, though its waits come earlier in the hours" {
  app = App.new(
    sketch.breakdown(["06:20:00,06:50:00,Filler,Lunch"]),
    between("06:20:00", "08:00:00"),
  )
  expect place_after(app, each("1", "\r")) == "Filler 06:50:00"
  expect table_on(screen(app, "1", (80, 24)))[1].starts_with("1 Filler 33m00s ")
}

test "a window's digit selects its planned stop, or a wait if only that is in the hours" {
  shift = sketch.changeover(["06:30:00,07:00:00,Packer,Changeover"])
  expect place_after(App.new(shift, between("06:45:00", "08:00:00")), "tt1") == "Packer 06:45:00"
  expect place_after(App.new(shift, between("07:00:00", "08:00:00")), "tt1") == "Filler 07:00:00"
}

test "no key leaves the hours or loses the cause, and the Total is what the logs have in view" (
  seed: u64,
) {
  shift = sketch.maybe_planned(sketch.random_shift(seed, tick: 700), seed, tick: 700)
  var rng = random.new(seed)
  start = rng.below(shift.span.end)
  hours = Span { start, end: start + 1 + rng.below(shift.span.end - start) }
  var app = App.new(shift, hours)
  for _ in 0..20 {
    key = Key.all[rng.below(Key.all.size)].bytes
    (cursor, selected) = (app.viewport.cursor, app.selected())
    total = total_on(after(edit app, key).text())

    in_view = app.viewport.in_view()
    expect hours.start <= in_view.start <= app.viewport.cursor < in_view.end <= hours.end
    if key == "0" { expect in_view == hours }
    if key is "n" | "p" {
      expect app.viewport.cursor == cursor or app.selected() is not none
    }

    if key is "c" | "\r" {
      expect app.selected()?.origin == selected?.origin
      expect (app.selected() is none) == (selected is none)
    }

    stood = shift.histories.sum(history => history.stops.sum(stop => stop.span.overlap(in_view)))
    expect total.line_lost == clock.length_text(stood)
  }
}

test "the Totals on the screen for hours that touch add up to the Total for both" (seed: u64) {
  shift = sketch.maybe_planned(sketch.random_shift(seed), seed)
  var rng = random.new(seed)
  (start, middle, stop) = (rng.below(20), 20 + rng.below(20), 40 + rng.below(21))
  keys = each("", "t", "tt")
  totals = [(start, middle), (middle, stop), (start, stop)].map(((from, to)) => {
    app = App.new(shift, Span { start: from, end: to })
    total_on(screen(app, keys, (80, 24))).seconds_lost()
  })

  expect totals[0] + totals[1] == totals[2]
}
