import ./blame { Origin }
import ./line { Line }
import ./plan { Plan }
import ./play { Keys, TableRow, after, app_of, end, example, rows_on, screen, table_on, up }
import ./shift { Shift }
import ./sketch { between }

test "the last of five machines is charged for what it caused, and no more" {
  app = App.new(
    sketch.shift_of(
      [
        "F..................BB",
        ".S................BB.",
        "..S..............BB..",
        "...S...FFF......BB...",
        "....S...SSS....FF....",
      ],
      1,
      0,
      tick: 1000,
    )
  )
  expect table_on(screen(app, ""))[1..] == [
    "1 E 10s 48% 2s 1 2s",
    "2 D 6s 29% 3s 1 3s",
    "3 A 5s 24% 1s 1 1s",
    "Unexplained 0s 0% 0s 0 0s",
    "Total 21s 100% 6s 3 6s",
  ]
}

// Returns the table's first row, and its row of unexplained time.
fn worst_and_unexplained(machines: [(Text, Text)]) -> List<Text> {
  app = App.new(sketch.logged(machines))
  table_on(screen(app, "", (80, 24)))[1..3]
}

test "a near miss only keeps the seconds before the fit out of its cause's row" {
  expect worst_and_unexplained([
    ("Filler", "06:10:00,faulted 07:00:00,running 08:00:00,running"),
    ("Palletizer", "06:10:54,starved 07:01:00,running 08:00:00,running"),
  ]) == ["1 Filler 1h40m05s 100% 50m05s 1 50m00s", "Unexplained 1s <1% 1s 0 0s"]
  expect worst_and_unexplained([
    ("Filler", "06:11:40,blocked 06:22:00,running 08:00:00,running"),
    ("Packer", "06:10:40,blocked 06:21:00,running 08:00:00,running"),
    ("Palletizer", "06:10:00,faulted 06:20:00,running 08:00:00,running"),
  ]) == ["1 Palletizer 30m10s 98% 10m00s 1 10m00s", "Unexplained 30s 2% 0s 0 0s"]
}

test "each cause has a bar as long as its share" {
  app = App.new(sketch.shift_of(["FFF.....", ".SSS..BB"], 1, 0))
  rows = rows_on(screen(app, "", (120, 24)))
  expect rows.map(row => (row.label, row.bar)) == [("A", 30), ("Unexplained", 10), ("Total", 0)]
}

test "nine causes each have a row" {
  app = App.new(sketch.shift_of(["F.".repeat(9)], 0, 0, tick: 1000))
  expect table_on(screen(app, "t", (64, 19)))[9] == "9 A 00:00:16 1s 11% 1s 1 1s"
}

fn table_of(take shift: Shift, keys: Str = "") -> List<Text> {
  app = App.new(shift)
  table_on(screen(app, keys, (80, 24)))[1..]
}

test "a changeover and the waits behind it are planned, which leaves the real fault on top" {
  expect table_of(sketch.changeover(["06:30:00,07:00:00,Packer,Changeover"])) == [
    "1 Palletizer 30s 100% 30s 1 30s",
    "Unexplained 0s 0% 0s 0 0s",
    "Planned 1h30m00s 30m00s 0 0s",
    "Total 1h30m30s 30m30s 1 30s",
  ]
}

test "a machine pays for its overrun, under its fault's logged start" {
  shift = sketch.changeover(["06:30:00,06:50:00,Packer,Changeover"])
  expect table_of(shift) == [
    "1 Packer 30m00s 98% 10m00s 1 10m00s",
    "2 Palletizer 30s 2% 30s 1 30s",
    "Unexplained 0s 0% 0s 0 0s",
    "Planned 1h00m00s 20m00s 0 0s",
    "Total 1h30m30s 30m30s 2 10m30s",
  ]
  expect table_of(shift, "t")[0] == "1 Packer 06:30:00 30m00s 98% 10m00s 1 10m00s"
}

test "a break is all planned, and a window on another day changes nothing" {
  var shift = sketch.three_machines(
    "07:00:00,faulted 07:15:00,running",
    "07:00:00,starved 07:16:00,running",
    "07:00:00,starved 07:17:00,running",
  )
  expect table_of(shift)[..2]
    == ["1 Filler 15m00s 31% 0s 1 15m00s", "Unexplained 33m00s 69% 17m00s 0 0s"]

  one_day = sketch.with_windows(shift, ["07:00:00,07:15:00,,Break"])
  expect table_of(one_day)
    == ["Unexplained 0s 0% 0s 0 0s", "Planned 48m00s 17m00s 0 0s", "Total 48m00s 17m00s 0 0s"]

  two_days = """
    from,to,machine,reason
    2027-01-08 07:00:00,2027-01-08 07:15:00,{each("", "Filler")},Break
    2027-01-07 07:00:00,2027-01-07 07:15:00,,Break
    """
  shift.plan = Plan.parse(two_days, shift.line, false)
  var short = App.new(one_day), long = App.new(shift)
  keys = each("", "n", "t", "tt", "tt1")
  expect after(edit long, keys).runs() == after(edit short, keys).runs()
}

test "a breakdown that lasts through lunch is one fault" {
  shift = sketch.breakdown(["06:20:00,06:50:00,,Lunch"])
  (keys, label) = each(("", "Filler"), ("t", "Filler 06:10:00"))
  expect table_of(shift, keys) == [
    "1 {label} 57m00s 100% 18m00s 1 20m00s",
    "Unexplained 0s 0% 0s 0 0s",
    "Planned 1h33m00s 32m00s 0 0s",
    "Total 2h30m00s 50m00s 1 20m00s",
  ]
}

test "one machine's window doesn't excuse another's fault" {
  expect table_of(sketch.breakdown(["06:20:00,06:30:00,Packer,Cleaning"]))[..3] == [
    "1 Filler 2h20m00s 100% 50m00s 1 50m00s",
    "Unexplained 0s 0% 0s 0 0s",
    "Planned 10m00s 0s 0 0s",
  ]
}

// Returns each row's name and the line's loss, leaving out the row of unexplained time if it's 0.
fn line_losses(take shift: Shift) -> List<Text> {
  rows = rows_on(screen(App.new(shift), "", (80, 24)))
  rows.map(row => "{row.label} {row.line_lost}").filter(row => row != "Unexplained 0s")
}

test "a break doesn't move a breakdown's blame to a machine that faulted while it waited" {
  (wait, first) = each(("starved", "Filler"), ("blocked", "Palletizer"))
  shift = sketch.open_guard(wait)
  expect line_losses(shift) == ["{first} 3h30m00s", "Packer 1h30m00s", "Total 5h00m00s"]
  expect line_losses(sketch.with_windows(shift, ["06:30:00,06:45:00,,Break"]))
    == ["{first} 2h58m00s", "Packer 1h15m00s", "Planned 47m00s", "Total 5h00m00s"]
}

test "a break for one machine doesn't move a breakdown's blame to one that faulted as it waited" {
  expect line_losses(sketch.with_windows(sketch.open_guard(), ["06:30:00,06:45:00,Filler,Break"]))
    == ["Filler 3h00m00s", "Packer 1h30m00s", "Planned 30m00s", "Total 5h00m00s"]
  expect line_losses(sketch.with_windows(sketch.open_guard(), ["06:30:00,06:45:00,Packer,Break"]))
    == ["Filler 3h30m00s", "Packer 1h15m00s", "Planned 15m00s", "Total 5h00m00s"]
}

test "a guard that's left open after a breakdown is mended has the waits from then on" {
  expect line_losses(sketch.with_windows(sketch.guard_left_open(), ["06:30:00,06:45:00,,Break"]))
    == ["Packer 1h59m00s", "Filler 1h12m00s", "Planned 47m00s", "Total 3h58m00s"]
}

test "waits beyond a fault stay planned while a changeover outlasts the fault logged in it" {
  shift = sketch.three_machines(
    "06:10:00,faulted 06:20:00,blocked 06:40:00,running",
    "06:11:00,starved 06:15:00,faulted 06:50:00,running",
    "06:12:00,starved 06:51:00,running",
  )
  expect line_losses(shift) == ["Packer 1h24m00s", "Filler 24m00s", "Total 1h48m00s"]

  planned = sketch.with_windows(shift, ["06:10:00,06:40:00,Filler,Changeover"])
  expect line_losses(planned) == ["Packer 44m00s", "Planned 1h04m00s", "Total 1h48m00s"]

  changeover = Origin { machine: 0, span: between("06:10:00", "06:40:00"), window: 0 }
  fault = Origin { machine: 1, span: between("06:15:00", "06:50:00") }
  expect blame.lanes_of(planned)[2].map(wait => (wait.span, wait.origin))
    == [(between("06:12:00", "06:42:00"), changeover), (between("06:42:00", "06:51:00"), fault)]
}

test "a failed restart on a short conveyor leaves the rest of the wait unexplained" {
  filler = "07:00:00,faulted 07:02:00,running 07:02:20,faulted 07:40:00,running 08:00:00,running"
  packer = "07:00:10,starved 07:40:10,running 08:00:00,running"
  expect table_of(sketch.logged([("Filler", filler), ("Packer", packer)], travel: 10))[..2]
    == ["1 Filler 41m45s 52% 2m05s 2 39m40s", "Unexplained 37m55s 48% 37m55s 0 0s"]
}

test "a fault that crosses midnight, from one day's file to the next, is one stoppage" {
  evening = """
    time,machine,state
    2027-01-06 22:00:00,Filler,running
    2027-01-06 22:00:00,Palletizer,running
    2027-01-06 23:55:00,Filler,faulted
    2027-01-06 23:56:00,Palletizer,starved
    """
  morning = """
    time,machine,state
    2027-01-07 00:05:00,Filler,running
    2027-01-07 00:06:00,Palletizer,running
    2027-01-07 06:00:00,Filler,running
    2027-01-07 06:00:00,Palletizer,running
    """
  line = Line.parse("machine,travel\nFiller,\nPalletizer,60")
  app = App.new(sketch.from_files(line, [morning, evening]))
  shown = screen(app, "t", (80, 24))
  expect shown.starts_with("2027-01-06 22:00:00 to 2027-01-07 06:00:00")
  expect not shown.contains("Warning")
  expect table_on(shown)[1..3]
    == ["1 Filler 23:55:00 20m00s 100% 10m00s 1 10m00s", "Unexplained 0s 0% 0s 0 0s"]
}

test "a plan doesn't explain what the travel times can't" {
  shift = sketch.three_machines(
    "06:30:00,faulted 06:40:00,running",
    "06:31:00,starved 06:50:00,running",
    "",
  )
  expect table_of(sketch.with_windows(shift, ["06:25:00,06:45:00,Filler,Cleaning"]))
    == ["Unexplained 8m55s 100% 0s 0 0s", "Planned 20m05s 0s 0 0s", "Total 29m00s 0s 0 0s"]
}

test "a plan with no windows still has its row" {
  expect table_of(sketch.changeover([])).last_items(2)
    == ["Planned 0s 0s 0 0s", "Total 1h30m30s 30m30s 2 30m30s"]
}

test "planned time has no bar, and takes none of the others' room" {
  app = App.new(sketch.planned(sketch.shift_of(["FFFFFFF.B"], 0, 0), ["xxxx"]))
  rows = rows_on(screen(app, "", (120, 24)))
  expect rows.map(row => (row.label, row.bar))
    == [("A", 30), ("Unexplained", 10), ("Planned", 0), ("Total", 0)]
}

test "the list by window has a row for each, in whatever order the plan has them" {
  var windows: List<Text> = ["06:30:00,07:00:00,Packer,Changeover", "06:40:00,06:50:00,,Break"]
  if each(false, true) { windows.reverse() }
  expect table_of(sketch.changeover(windows), "tt") == [
    "1 Changeover 06:30:00 1h10m00s 78% 20m00s 0 0s",
    "2 Break 06:40:00 20m00s 22% 10m00s 0 0s",
    "Unplanned 30s 30s 1 30s",
    "Total 1h30m30s 30m30s 1 30s",
  ]
}

test "windows that cost the same go by their start, then from upstream down, then the whole line" {
  shift = sketch.shift_of(["...F..", "..F...", ".F....", "....F.", "....FF"], 1, 0, tick: 1000)
  plan: List<Text> = ["", ".bbb", ".ccc", "ddddd", "....ee", ".wwww"]
  rows = rows_on(screen(App.new(sketch.planned(shift, plan, tick: 1000)), "tt", (80, 24)))
  expect rows[..5].map(row => row.label[..1]).join("") == "edbcw"
}

test "t only has a third list if there's a plan" {
  without = sketch.shift_of(["F."], 0, 0)
  expect table_of(without, "tt") == table_of(without)
  expect table_of(sketch.changeover([]), "tt")
    == ["Unplanned 1h30m30s 30m30s 2 30m30s", "Total 1h30m30s 30m30s 2 30m30s"]
  expect table_of(sketch.changeover([]), "ttt") == table_of(sketch.changeover([]))
}

// The part of a loss that's in view, with the name of the row that it should be counted in.
data Charge { label: Text, time: Int, own_fault: Origin?, is_selected: Bool }

fn charges_in_view(app: App) -> List<Charge> {
  in_view = app.viewport.in_view()
  var charges = List<Charge>()
  for machine, lane in app.lanes.value {
    for loss in lane {
      time = min(loss.span.end, in_view.end) - max(loss.span.start, in_view.start)
      if time <= 0 { continue }
      label: Text = match loss.origin {
        some(origin) if app.grouping is :by_window and origin.window is some(position) => {
          planned = app.shift.window(position)
          "{planned.reason} {app.shift.time_text(planned.span.start)}"
        }
        _ if app.grouping is :by_window => "Unplanned"
        none => "Unexplained"
        some(origin) if origin.window is not none => "Planned"
        some(fault) if app.grouping is :by_machine => app.shift.name(fault.machine)
        some(fault) => "{app.shift.name(fault.machine)} {app.shift.time_text(fault.span.start)}"
      }

      own_fault = if loss.halt is :faulted { loss.origin } else { none }
      charges.push(Charge { label, time, own_fault, is_selected: machine == app.machine })
    }
  }

  charges
}

fn time_of(charges: [Charge]) -> Int { charges.sum(charge => charge.time) }

fn model_share(lost: Int, whole: Int?) -> Text {
  exact = F64(100 * lost) / F64(max(whole else return "", 1))
  if 0.0 < exact < 1.0 { " <1%" } else { " {exact.round()}%" }
}

// `whole` is none if the row has no share.
fn model_row(label: Str, charges: [Charge], whole: Int?) -> Text {
  lost = time_of(charges)
  selected = time_of(charges.filter(charge => charge.is_selected))
  faults = charges.filter(charge => charge.own_fault is not none)
  count = Set.of(faults.map(charge => charge.own_fault)).size
  "{label} {length_text(lost)}{model_share(lost, whole)} {length_text(selected)}"
    + " {count} {length_text(time_of(faults))}"
}

type Height = Int where 16 <= it <= 50

test "each row on the screen adds up its own cause's losses in view" (
  seed: u64,
  keys: Keys,
  height: Height,
) {
  shift = sketch.random_shift(seed, tick: 700, max_machines: 14)
  var app = App.new(sketch.maybe_planned(shift, seed, tick: 700))
  shown = after(edit app, each("", "tt") + play.typed(keys), (100, height)).text()
  charges = charges_in_view(app)
  unexplained = charges.filter(charge => charge.label == "Unexplained")
  planned = charges.filter(charge => charge.label == "Planned")
  unplanned = charges.filter(charge => charge.label == "Unplanned")
  whole = time_of(charges) - time_of(planned) - time_of(unplanned)
  closing: List<Text> = if app.shift.plan is none {
    [model_row("Unexplained", unexplained, whole), model_row("Total", charges, whole)]
  } else if app.grouping is :by_window {
    [model_row("Unplanned", unplanned, none), model_row("Total", charges, none)]
  } else {
    [
      model_row("Unexplained", unexplained, whole),
      model_row("Planned", planned, none),
      model_row("Total", charges, none),
    ]
  }

  // Causes that cost the same may come in either order, so the names are read from the screen.
  var expected = List<Text>()
  var rest = charges.filter(charge => charge.label is not "Unexplained" | "Planned" | "Unplanned")
  rows = rows_on(shown)
  for i, row in rows[..rows.size - closing.size] {
    label = row.label
    if label.contains(" other") { break }
    own = rest.filter(charge => charge.label == label)
    expect not own.is_empty()
    expect rest.group_by(charge => charge.label).all((_, other) => time_of(other) <= time_of(own))
    expected.push(model_row("{i + 1} {label}", own, whole))
    rest.retain(charge => charge.label != label)
  }

  expect expected.size <= 9
  others = rest.group_by(charge => charge.label).size
  if others > 0 {
    expected.push(model_row(others.with_noun("other", "others"), rest, whole))
  }

  expect table_on(shown)[1..] == expected + closing
}

test "a table that shows any row ends with its total, and has all of its parts or none" (
  seed: u64,
) {
  var shift = sketch.random_shift(seed, tick: 10, max_machines: 14)

  // A log that's cut off takes a row for its warning, and may take another for the story.
  if each(false, true) { shift.histories[shift.histories.size - 1].end = 0 }
  var app = App.new(shift)
  keys = each("", end)
  total = table_on(after(edit app, keys, (100, 50)).text()).last() else panic("it has a total")
  for height in 1..16 {
    shown = after(edit app, "", (100, height)).text()
    lines = shown.lines().filter(line => line.contains("%") or line.contains("Line lost"))
    last = lines.last() else {
      expect height < 12
      continue
    }

    expect play.plain(last) == total and TableRow.read(last).bar == 0
    times = lines.filter(line => line.contains("%")).map(line => TableRow.read(line).seconds_lost())
    expect times.size == 1 or times[..times.size - 1].sum() == times.last()
  }
}

test "with a plan, a short table has all of its parts or just its total" {
  var app = App.new(sketch.changeover(["06:30:00,06:50:00,Packer,Changeover"]))
  total = "Total 1h30m30s 30m30s 2 10m30s"
  expect table_on(after(edit app, "", (80, each(9..15))).text())[1..] == [total]
  expect table_on(after(edit app, "", (80, 15)).text())[1..] == [
    "2 others 30m30s 100% 10m30s 2 10m30s",
    "Unexplained 0s 0% 0s 0 0s",
    "Planned 1h00m00s 20m00s 0 0s",
    total,
  ]
}

test "the table gives lost time by original cause, for the line and the selected machine" {
  expect table_on(screen(example(), "")) == [
    "Original cause Line lost Share C lost Faults Faulted",
    "1 B 18s 75% 6s 1 6s",
    "2 A 3s 13% 1s 1 1s",
    "Unexplained 3s 13% 3s 0 0s",
    "Total 24s 100% 10s 2 7s",
  ]
  expect table_on(screen(example(), "+{end}{up}t")) == [
    "Worst stoppages Line lost Share B lost Faults Faulted",
    "1 A 00:00:30 3s 50% 1s 1 1s",
    "Unexplained 3s 50% 0s 0 0s",
    "Total 6s 100% 1s 1 1s",
  ]
}

test "stops too brief to draw are counted, and so are causes that there's no room to list" {
  app = app_of([("F" + ".".repeat(99)).repeat(100)])
  expect table_on(screen(app, ""))[1] == "1 A 1m40s 100% 1m40s 100 1m40s"
  expect table_on(screen(app, "t"))[9..11]
    == ["9 A 00:13:20 1s 1% 1s 1 1s", "91 others 1m31s 91% 1m31s 91 1m31s"]
}

test "a narrow table drops whole columns" {
  expect table_on(screen(example(), "", (38, 24))).last() == "Total 24s 100%"
}

test "a line that never stopped lost nothing" {
  expect table_on(screen(app_of(["...."]), "1nc\r")).last() == "Total 0s 0% 0s 0 0s"
}
