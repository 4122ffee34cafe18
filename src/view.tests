// What each key does.
import ./play {
  after, app_of, end, example, home, left, page_down, page_up, right, screen, table_on, up,
}
import ./sketch

test "keys zoom in on the cursor, and back out" {
  expect screen(example(), "+").starts_with("1970-01-01 00:00:00 to 00:00:30 · 0.5s a column")
  expect screen(example(), "+{end}").starts_with("1970-01-01 00:00:30 to 00:01:00")
  expect screen(example(), each("+-", "+++0")) == screen(example(), "")
}

test "= zooms in as + does, with no need for Shift" {
  app = App.new(sketch.short_stoppage())
  zoomed = screen(app, "+", (80, 24))
  expect zoomed.lines()[0] == "2027-01-07 06:00:00 to 07:07:00 · 1m00s a column"
  expect screen(app, "=", (80, 24)) == zoomed
}

test "keys move back as well as forward" {
  expect screen(example(), "{right}{right}{left}").contains("C running at 00:00:01")
  expect screen(example(), "{end}{home}") == screen(example(), "")
  expect screen(example(), "+{page_down}").starts_with("1970-01-01 00:00:30 to 00:01:00")
  expect screen(example(), "+{page_down}{page_up}") == screen(example(), "+")
}

test "p goes to the stop just before, even one that touches this one" {
  expect screen(app_of([".F.FS."]), "nnnp").contains("A faulted from 00:00:03")
}

test "the cursor lands on a brief stop, and zooming in finds it" {
  app = app_of([".".repeat(150) + "F" + ".".repeat(3449)])
  expect screen(app, "{right}{right}").contains("A faulted from 00:02:30 to 00:02:31 (1s)")
  expect screen(app, "{right}{right}+++++++++").contains("─◆█████████─")
}

test "the cursor lands on a brief stop that's early in its column" {
  app = app_of([".".repeat(3490) + "F" + ".".repeat(109)])
  expect screen(app, "{end}{left}").contains("A faulted from 00:58:10 to 00:58:11 (1s)")
}

test "a wait is followed back to its cause, one machine at a time" {
  expect screen(example(), "nn").contains(
    "C starved from 00:00:38 to 00:00:39 (1s)\nCause: A faulted at 00:00:30 for 1s, passed on by B"
  )
  expect screen(example(), "nnc").contains("B starved from 00:00:34")
  expect screen(example(), each("nncc", "nnccc"))
    .contains("A faulted from 00:00:30 to 00:00:31 (1s)\nIt made other machines wait for 2s in all")
  expect screen(example(), "nnp") == screen(example(), "n")
}

test "Enter zooms to the whole of a stoppage, and the others fade" {
  var app = example()
  frame = after(edit app, "n")
  expect frame.runs()[2].filter(run => not run.style.dim and run.text.contains("▒")).size == 1
  expect frame.runs()[2].filter(run => run.style.dim and run.text.contains("█")).size == 1

  _ = after(edit app, "\r")
  expect app.machine == 1 and app.viewport.cursor == 10_000 and app.viewport.step == 500
  expect app.viewport.in_view().has(19_999)
}

test "the keys treat a planned stop as one stop, through its changes of state" {
  shift = sketch.shift_of([".FFBB.....F.....", ".....SSSS......."], 4, 0, tick: clock.second)
  app = App.new(sketch.planned(shift, ["xxxxxx"], tick: clock.second))
  expect screen(app, each("{up}n", "{up}nnp", "nc", "ncc", "n\r"))
    .contains(" from 00:00:01 to 00:00:05 (4s)")
  expect screen(app, "{up}nn").contains("A faulted from 00:00:10")
}

test "the keys go to a fault's unplanned time, even if it was logged during a window" {
  var app = App.new(sketch.changeover(["06:30:00,06:50:00,Packer,Changeover"]))
  shown = after(edit app, each("1", "t1", "nn\r", "nnc\r"), (80, 24)).text()
  expect shown.contains("Packer faulted from 06:50:00 to 07:00:00 (10m00s)")
  expect shown.contains("It made other machines wait for 20m00s in all")
  expect table_on(shown)[1].ends_with(" 30m00s 100% 10m00s 1 10m00s")
  expect app.viewport.step == 15 * clock.second
}

test "a digit goes to that row's worst stoppage" {
  app = app_of(["F..FFF....", "........FF"])
  expect screen(app, each("1", "t1")).contains("A faulted from 00:00:03")
  expect screen(app, "2").contains("B faulted from 00:00:08")
  expect screen(app, "t3").contains("A faulted from 00:00:00")
  expect screen(app, "3") == screen(app, "")
}

test "a window's digit zooms to all of its lost time, even what was out of view" {
  var app = App.new(sketch.breakdown(["06:20:00,06:50:00,,Lunch"]))
  _ = after(edit app, "nn+++++", (80, 24))
  shown = after(edit app, "tt1", (80, 24)).text()
  expect table_on(shown)[1].starts_with("1 Lunch 06:20:00 1h33m00s 100%")
  expect shown.contains("Filler stood from 06:20:00") and app.viewport.step == clock.minute
  expect screen(app, "2", (80, 24)) == screen(app, "", (80, 24))
}

test "the help fits a small terminal, and closes again" {
  shown = screen(example(), "?", (80, 24))
  expect shown.contains("Scroll by a screen") and shown.contains("Esc") and not shown.contains("…")
  expect shown.contains("--plan FILE") and shown.contains("planned window")
  expect shown.contains("--from TIME") and shown.contains("--to TIME")
  expect screen(example(), each("??", "?\x1b", "?q")) == screen(example(), "")
}

test "any keys work on a screen of any size" (seed: u64, columns: u8, rows: u8, choices: List<u8>) {
  var app = App.new(sketch.maybe_planned(sketch.random_shift(seed, tick: 700), seed, tick: 700))
  var session = ui.Session.new((Int(columns), Int(rows) / 4))
  _ = session.render((edit provider) => with ui.View = edit provider { show(edit app) })
  for choice in choices.first_items(30) {
    events = session.active_events()
    session.send_event(events[choice % events.size])
    _ = session.render((edit provider) => with ui.View = edit provider { show(edit app) })
    expect app.viewport.in_view().has(app.viewport.cursor)
  }
}
