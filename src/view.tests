import ./hours
import ./line { Line }
import ./logs { Logs }
import ./look
import ./plan { Plan }
import ./play { after, end, home, left, page_down, page_up, right, screen, table_on, up }
import ./sketch

// Each mark is a second, and a stop takes four to cross a conveyor.
fn app_of(rows: [Text]) -> App { App.new(sketch.shift_of(rows, 4, 0, tick: clock.second)) }

// At 64 columns, each mark has a column of its own.
fn example() -> App {
  app_of([
    "..............BBBBBB..........F.............................",
    "..........FFFFFF..................S.........................",
    "..............SSSSSS..................S...........SSS.......",
  ])
}

test "each machine has a lane, and bands link the waits that are explained" {
  shown = screen(example(), "", (64, 18))
  expect shown.replace(look.band_up, "/").replace(look.band_down, `\`).lines()[..7] == [
    "1970-01-01 00:00:00 to 00:01:00 · 1s a column",
    "    ╷00:00:00 ╷00:00:10 ╷00:00:20 ╷00:00:30 ╷00:00:40 ╷00:00:50",
    "  A ──────────────▒▒▒▒▒▒──────────█─────────────────────────────",
    `                //////              \`,
    "  B ──────────██████──────────────────░─────────────────────────",
    `                \\\\\\                  \`,
    "▸ C ◇─────────────░░░░░░──────────────────░───────────░░░───────",
  ]
}

test "a band slants across a tall screen, in the color of its cause" {
  var app = example()
  rows = after(edit app, "", (64, 40)).runs()[2..11]
  starts = rows.map(runs => {
    at = runs.find_last_where(run => run.style.color == look.machine_color(1)) else panic("no band")
    runs[..at].sum(run => run.text.char_count())
  })

  expect starts == [18, 17, 16, 15, 14, 15, 16, 17, 18]
}

test "keys zoom in on the cursor, and back out" {
  expect screen(example(), "+").starts_with("1970-01-01 00:00:00 to 00:00:30 · 0.5s a column")
  expect screen(example(), "+{end}").starts_with("1970-01-01 00:00:30 to 00:01:00")
  expect screen(example(), each("+-", "+++0")) == screen(example(), "")
}

test "= zooms in as + does, with no need for Shift" {
  app = App.new(sketch.short_stoppage())
  zoomed = screen(app, "+", (80, 24))
  expect zoomed.lines()[0] == "2027-01-07 06:00:00 to 07:07:00 · 1m00s a column"
  expect screen(app, "=", (80, 24)) == zoomed
}

test "keys move back as well as forward" {
  expect screen(example(), "{right}{right}{left}").contains("C running at 00:00:01")
  expect screen(example(), "{end}{home}") == screen(example(), "")
  expect screen(example(), "+{page_down}").starts_with("1970-01-01 00:00:30 to 00:01:00")
  expect screen(example(), "+{page_down}{page_up}") == screen(example(), "+")
}

test "p goes to the stop just before, even one that touches this one" {
  expect screen(app_of([".F.FS."]), "nnnp").contains("A faulted from 00:00:03")
}

test "a stop of one second leaves a mark in a view of an hour" {
  app = app_of([".".repeat(150) + "F" + ".".repeat(3449)])
  expect screen(app, "").contains("▸ A ◇─╂───")
}

test "the cursor doesn't hide a brief wait that's unexplained" {
  expect screen(app_of([".S" + ".".repeat(3598)]), "").contains("▸ A ◆─────")
  expect screen(app_of([".".repeat(3600)]), "").contains("▸ A ◇─────")
}

test "the edge of a long stop isn't marked as a brief one" {
  app = app_of([".".repeat(170) + "F".repeat(80) + ".".repeat(3350)])
  expect screen(app, "").contains("▸ A ◇─███──")
}

test "the cursor lands on a brief stop, and zooming in finds it" {
  app = app_of([".".repeat(150) + "F" + ".".repeat(3449)])
  expect screen(app, "{right}{right}").contains("A faulted from 00:02:30 to 00:02:31 (1s)")
  expect screen(app, "{right}{right}+++++++++").contains("─◆█████████─")
}

test "the cursor lands on a brief stop that's early in its column" {
  app = app_of([".".repeat(3490) + "F" + ".".repeat(109)])
  expect screen(app, "{end}{left}").contains("A faulted from 00:58:10 to 00:58:11 (1s)")
}

test "a wait is followed back to its cause, one machine at a time" {
  expect screen(example(), "nn").contains(
    "C starved from 00:00:38 to 00:00:39 (1s)\nCause: A faulted at 00:00:30 for 1s, passed on by B"
  )
  expect screen(example(), "nnc").contains("B starved from 00:00:34")
  expect screen(example(), each("nncc", "nnccc"))
    .contains("A faulted from 00:00:30 to 00:00:31 (1s)\nIt made other machines wait for 2s in all")
  expect screen(example(), "nnp") == screen(example(), "n")
}

test "Enter zooms to the whole of a stoppage, and the others fade" {
  var app = example()
  frame = after(edit app, "n")
  expect frame.runs()[2].filter(run => not run.style.dim and run.text.contains("▒")).size == 1
  expect frame.runs()[2].filter(run => run.style.dim and run.text.contains("█")).size == 1

  _ = after(edit app, "\r")
  expect app.machine == 1 and app.viewport.cursor == 10_000 and app.viewport.step == 500
  expect app.viewport.in_view().has(19_999)
}

test "a planned stop of one second is marked and counted like any brief stop" {
  shift = sketch.shift_of([".".repeat(150) + "S" + ".".repeat(3449)], 4, 0, tick: clock.second)
  shown = screen(App.new(sketch.planned(shift, ["x"], tick: clock.hour)), "")
  expect shown.contains("▸ A ◇─╂───") and table_on(shown).has("Planned 1s 1s 0 0s")
}

test "the keys treat a planned stop as one stop, through its changes of state" {
  shift = sketch.shift_of([".FFBB.....F.....", ".....SSSS......."], 4, 0, tick: clock.second)
  app = App.new(sketch.planned(shift, ["xxxxxx"], tick: clock.second))
  expect screen(app, each("{up}n", "{up}nnp", "nc", "ncc", "n\r"))
    .contains(" from 00:00:01 to 00:00:05 (4s)")
  expect screen(app, "{up}nn").contains("A faulted from 00:00:10")
}

test "the keys go to a fault's unplanned time, even if it was logged during a window" {
  var app = App.new(sketch.changeover(["06:30:00,06:50:00,Packer,Changeover"]))
  shown = after(edit app, each("1", "t1", "nn\r", "nnc\r"), (80, 24)).text()
  expect shown.contains("Packer faulted from 06:50:00 to 07:00:00 (10m00s)")
  expect shown.contains("It made other machines wait for 20m00s in all")
  expect table_on(shown)[1].ends_with(" 30m00s 100% 10m00s 1 10m00s")
  expect app.viewport.step == 15 * clock.second
}

test "a view of several days gives their dates" {
  app = App.new(sketch.shift_of([".".repeat(60)], 0, 0, tick: 2 * clock.hour))
  expect screen(app, "").lines()[..2] == [
    "1970-01-01 00:00:00 to 1970-01-06 00:00:00 · 2h00m00s a column",
    "    ╷1970-01-01 ╷1970-01-02 ╷1970-01-03 ╷1970-01-04 ╷1970-01-05",
  ]
}

test "a time on the axis is left out rather than cut short" {
  app = App.new(sketch.shift_of([".".repeat(54)], 0, 0, tick: 6 * clock.second))
  expect screen(app, "", (58, 24)).lines()[1]
    == "    ╷00:00    ╷00:01    ╷00:02    ╷00:03    ╷00:04    ╷"
}

test "the lanes leave room for the longest name, up to a quarter of the screen" {
  var shift = sketch.shift_of(["F.", ".."], 1, 0)
  shift.line.names[1] = "Case packer"
  expect screen(App.new(shift), "").contains("▸ Case packer ◇─")
  expect screen(App.new(shift), "", (32, 24)).contains("▸ Case pa… ◇─")
}

test "an unexplained wait says where its trail ends" {
  expect screen(example(), "nnn").contains("Unexplained: no stop at B fits the travel time")
  app = app_of([".S........", ".....S....", ".B.......S"])
  expect screen(app, "n").contains("Unexplained: no machine is logged downstream of C")
  expect screen(app, "nn").contains("Unexplained: the trail ends at A, starved at 00:00:01")
  expect screen(app, "nncc").contains("Unexplained: no machine is logged upstream of A")
}

test "a fault isn't called harmless just because the wait beside it is unexplained" {
  expect screen(app_of([".FFFFFFFF..", ".SSSSSSSSSS"]), "{up}n")
    .contains("A faulted from 00:00:01 to 00:00:09 (8s)\nNo wait is traced to it")
}

fn app_with_filler(rows: Str) -> App {
  App.new(sketch.logged([("Filler", rows), ("Palletizer", "08:00:00,running")]))
}

test "a log that's cut off during a fault keeps its figures, and gets a warning" {
  cut_off = screen(app_with_filler("06:10:00,faulted"), "", (80, 24))
  whole = screen(app_with_filler("06:10:00,faulted 08:00:00,faulted"), "", (80, 24))
  expect table_on(cut_off)[1] == "1 Filler 1h50m00s 100% 0s 1 1h50m00s"
  expect table_on(whole) == table_on(cut_off) and not whole.contains("Warning")
  expect cut_off.lines()[1] == "Warning: Filler's log ends at 06:10:00 during a stop"
}

test "a stop that's cut off says so, with the time of its last row" {
  shown = screen(app_with_filler("06:10:00,faulted 06:20:00,faulted"), "1", (80, each(12, 24)))
  expect shown.contains("Filler faulted from 06:10:00 to 08:00:00 (1h50m00s)")
  expect shown.contains("This stop's end isn't logged: its last row is at 06:20:00")
}

test "a long name doesn't push the time or the count out of the warning" {
  shift = sketch.logged([
    ("Rotary filler and capper on the east side", "06:10:00,blocked"),
    ("Packer", "06:10:00,starved"),
    ("Palletizer", "08:00:00,faulted"),
  ])
  expect screen(App.new(shift), "", (80, 24)).lines()[1]
    == "Warning: Rotary filler and…'s log ends at 06:10:00 during a stop, as does 1 more"
}

test "the table gives lost time by original cause, for the line and the selected machine" {
  expect table_on(screen(example(), "")) == [
    "Original cause Line lost Share C lost Faults Faulted",
    "1 B 18s 75% 6s 1 6s",
    "2 A 3s 13% 1s 1 1s",
    "Unexplained 3s 13% 3s 0 0s",
    "Total 24s 100% 10s 2 7s",
  ]
  expect table_on(screen(example(), "+{end}{up}t")) == [
    "Worst stoppages Line lost Share B lost Faults Faulted",
    "1 A 00:00:30 3s 50% 1s 1 1s",
    "Unexplained 3s 50% 0s 0 0s",
    "Total 6s 100% 1s 1 1s",
  ]
}

test "stops too brief to draw are counted, and so are causes that there's no room to list" {
  app = app_of([("F" + ".".repeat(99)).repeat(100)])
  expect table_on(screen(app, ""))[1] == "1 A 1m40s 100% 1m40s 100 1m40s"
  expect table_on(screen(app, "t"))[9..11]
    == ["9 A 00:13:20 1s 1% 1s 1 1s", "91 others 1m31s 91% 1m31s 91 1m31s"]
}

const sample_line: [u8] = embed "../sample/line.csv"
const sample_plan: [u8] = embed "../sample/plan.csv"
const sample_logs = embed "../sample/logs/"

fn sample() -> App {
  var logs = Logs.new(Line.parse(sample_line.utf8_lossy()))
  for (name, log) in sample_logs { logs.add_file(name, log.utf8_lossy()) }
  App.new(logs.shift())
}

// The last row and the last two columns were also added up from the files by another program.
test "the sample shift has the figures that README.md gives" {
  app = sample()
  expect table_on(screen(app, "", (80, 24)))[1..] == [
    "1 Filler 3h10m27s 50% 37m21s 6 38m54s",
    "2 Case packer 1h02m56s 17% 12m42s 8 14m00s",
    "3 Rinser 48m11s 13% 9m16s 1 10m10s",
    "4 Labeler 43m10s 11% 7m24s 30 10m39s",
    "5 Palletizer 30m15s 8% 8m06s 6 8m06s",
    "Unexplained 5m43s 2% 1m31s 0 0s",
    "Total 6h20m42s 100% 1h16m20s 51 1h21m49s",
  ]
  expect table_on(screen(app, "5", (80, 24)))[1] == "1 Palletizer 24m40s 99% 5m30s 1 5m30s"
}

test "three hours of the sample have the figures that README.md gives" {
  shift = copy sample().shift.value
  app = App.new(shift, hours.choose(shift, false, "2027-01-06 10:00:00", "2027-01-06 13:00:00"))
  rows = table_on(screen(app, "", (80, 24)))
  expect rows[1] == "1 Filler 1h26m35s 51% 16m46s 4 17m52s"
  expect rows.last() == "Total 2h50m06s 100% 34m14s 18 35m44s"
}

fn planned_sample() -> App {
  var shift = copy sample().shift.value
  shift.plan = Plan.parse(sample_plan.utf8_lossy(), shift.line, false)
  App.new(shift)
}

test "with its plan, the sample still has five lanes and five rows at 80 by 24" {
  on_overrun = "{up}{up}{up}" + "n".repeat(10)
  expect screen(planned_sample(), on_overrun, (80, 24)).contains("Changeover overran by 4m00s")

  shown = screen(planned_sample(), each("", on_overrun), (80, 24))
  expect shown.contains("  Rinser      ─") and not shown.contains("↑") and not shown.contains("↓")
  expect table_on(shown)[5].starts_with("5 Palletizer 30m15s")
}

test "with its plan, the sample has the figures that README.md gives" {
  expect table_on(screen(planned_sample(), "", (80, 24)))[1..] == [
    "1 Case packer 1h02m56s 26% 12m42s 8 14m00s",
    "2 Filler 50m02s 21% 9m41s 5 10m24s",
    "3 Rinser 48m11s 20% 9m16s 1 10m10s",
    "4 Labeler 43m03s 18% 7m24s 29 10m37s",
    "5 Palletizer 30m15s 13% 8m06s 6 8m06s",
    "Unexplained 5m43s 2% 1m31s 0 0s",
    "Planned 2h20m32s 27m40s 0 0s",
    "Total 6h20m42s 1h16m20s 49 53m17s",
  ]
}

test "the sample's table keeps its total on a terminal of 12 rows" {
  expect table_on(screen(sample(), "", (80, 12))).last()
    == "Total 6h20m42s 100% 1h16m20s 51 1h21m49s"
}

test "a narrow table drops whole columns" {
  expect table_on(screen(example(), "", (38, 24))).last() == "Total 24s 100%"
}

test "a line that never stopped lost nothing" {
  expect table_on(screen(app_of(["...."]), "1nc\r")).last() == "Total 0s 0% 0s 0 0s"
}

test "a digit goes to that row's worst stoppage" {
  app = app_of(["F..FFF....", "........FF"])
  expect screen(app, each("1", "t1")).contains("A faulted from 00:00:03")
  expect screen(app, "2").contains("B faulted from 00:00:08")
  expect screen(app, "t3").contains("A faulted from 00:00:00")
  expect screen(app, "3") == screen(app, "")
}

test "a window's digit zooms to all of its lost time, even what was out of view" {
  var app = App.new(sketch.breakdown(["06:20:00,06:50:00,,Lunch"]))
  _ = after(edit app, "nn+++++", (80, 24))
  shown = after(edit app, "tt1", (80, 24)).text()
  expect table_on(shown)[1].starts_with("1 Lunch 06:20:00 1h33m00s 100%")
  expect shown.contains("Filler stood from 06:20:00") and app.viewport.step == clock.minute
  expect screen(app, "2", (80, 24)) == screen(app, "", (80, 24))
}

test "the help fits a small terminal, and closes again" {
  shown = screen(example(), "?", (80, 24))
  expect shown.contains("Scroll by a screen") and shown.contains("Esc") and not shown.contains("…")
  expect shown.contains("--plan FILE") and shown.contains("planned window")
  expect shown.contains("--from TIME") and shown.contains("--to TIME")
  expect screen(example(), each("??", "?\x1b", "?q")) == screen(example(), "")
}

test "lanes scroll when they don't all fit" {
  app = app_of(List.filled(26, "...F"))
  expect screen(app, "").contains("▸ Z") and not screen(app, "").contains(" A ─")
  expect screen(app, up.repeat(30)).contains("▸ A")
  expect screen(app, "").contains(" ↑V ─") and not screen(app, "").contains("↓")
  expect screen(app, up.repeat(30)).contains(" ↓E ─")
}

test "any keys work on a screen of any size" (seed: u64, columns: u8, rows: u8, choices: List<u8>) {
  var app = App.new(sketch.maybe_planned(sketch.random_shift(seed, tick: 700), seed, tick: 700))
  var session = ui.Session.new((Int(columns), Int(rows) / 4))
  _ = session.render((edit provider) => with ui.View = edit provider { show(edit app) })
  for choice in choices.first_items(30) {
    events = session.active_events()
    session.send_event(events[choice % events.size])
    _ = session.render((edit provider) => with ui.View = edit provider { show(edit app) })
    expect app.viewport.in_view().has(app.viewport.cursor)
  }
}
