import ./play { Keys, after, table_on }
import ./sketch

test "the last of five machines is charged for what it caused, and no more" {
  var app = App.new(
    sketch.shift_of(
      [
        "F..................BB",
        ".S................BB.",
        "..S..............BB..",
        "...S...FFF......BB...",
        "....S...SSS....FF....",
      ],
      1,
      0,
      tick: 1000,
    )
  )
  expect table_on(after(edit app, "").text())[1..] == [
    "1 E 10s 48% 2s 1 2s",
    "2 D 6s 29% 3s 1 3s",
    "3 A 5s 24% 1s 1 1s",
    "Unexplained 0s 0% 0s 0 0s",
    "Total 21s 100% 6s 3 6s",
  ]
}

// Returns the table's first row, and its row of unexplained time.
fn worst_and_unexplained(machines: [(Text, Text)]) -> List<Text> {
  var app = App.new(sketch.logged(machines))
  table_on(after(edit app, "", (80, 24)).text())[1..3]
}

test "a near miss only keeps the seconds before the fit out of its cause's row" {
  expect worst_and_unexplained([
    ("Filler", "06:10:00,faulted 07:00:00,running 08:00:00,running"),
    ("Palletizer", "06:10:54,starved 07:01:00,running 08:00:00,running"),
  ]) == ["1 Filler 1h40m05s 100% 50m05s 1 50m00s", "Unexplained 1s <1% 1s 0 0s"]
  expect worst_and_unexplained([
    ("Filler", "06:11:40,blocked 06:22:00,running 08:00:00,running"),
    ("Packer", "06:10:40,blocked 06:21:00,running 08:00:00,running"),
    ("Palletizer", "06:10:00,faulted 06:20:00,running 08:00:00,running"),
  ]) == ["1 Palletizer 30m10s 98% 10m00s 1 10m00s", "Unexplained 30s 2% 0s 0 0s"]
}

test "each cause has a bar as long as its share" {
  var app = App.new(sketch.shift_of(["FFF.....", ".SSS..BB"], 1, 0))
  rows = after(edit app, "", (120, 24)).text().lines().filter(row => row.contains("━"))
  expect rows.map(row => (row.words().first(), row.count("━"))) == [("1", 30), ("Unexplained", 10)]
}

test "nine causes each have a row" {
  var app = App.new(sketch.shift_of(["F.".repeat(9)], 0, 0, tick: 1000))
  expect table_on(after(edit app, "t", (64, 19)).text())[9] == "9 A 00:00:16 1s 11% 1s 1 1s"
}

// The part of a loss that's in view, with the name of the row that it should be counted in.
data Charge { label: Text, time: Int, is_fault: Bool, is_selected: Bool }

fn charges_in_view(app: App) -> List<Charge> {
  window = app.viewport.window()
  var charges = List<Charge>()
  for machine, lane in app.lanes.value {
    for loss in lane {
      time = min(loss.span.end, window.end) - max(loss.span.start, window.start)
      if time <= 0 { continue }
      label: Text = match loss.origin {
        none => "Unexplained"
        some(fault) if app.grouping is :by_machine => app.shift.name(fault.machine)
        some(fault) => "{app.shift.name(fault.machine)} {app.shift.time_text(fault.span.start)}"
      }

      is_fault = loss.halt is :faulted
      charges.push(Charge { label, time, is_fault, is_selected: machine == app.machine })
    }
  }

  charges
}

fn time_of(charges: [Charge]) -> Int { charges.sum(charge => charge.time) }

fn model_row(label: Str, charges: [Charge], whole: Int) -> Text {
  lost = time_of(charges)
  exact = F64(100 * lost) / F64(max(whole, 1))
  share: Text = if 0.0 < exact < 1.0 { "<1" } else { "{exact.round()}" }
  selected = time_of(charges.filter(charge => charge.is_selected))
  faults = charges.filter(charge => charge.is_fault)
  "{label} {length_text(lost)} {share}% {length_text(selected)}"
    + " {faults.size} {length_text(time_of(faults))}"
}

type Height = Int where 16 <= it <= 50

test "each row on the screen adds up its own cause's losses in view" (
  seed: u64,
  keys: Keys,
  height: Height,
) {
  var app = App.new(sketch.random_shift(seed, tick: 700, max_machines: 14))
  shown = table_on(after(edit app, play.typed(keys), (100, height)).text())
  charges = charges_in_view(app)
  whole = time_of(charges)

  // Causes that cost the same may come in either order, so the names are read from the screen.
  var expected = List<Text>(), rest = charges.filter(charge => charge.label != "Unexplained")
  for i, row in shown[1..shown.size - 2] {
    words = row.words().list()
    if words[1].starts_with("other") { break }
    label = words[1..words.size - 5].join(" ")
    own = rest.filter(charge => charge.label == label)
    expect not own.is_empty()
    expect rest.group_by(charge => charge.label).all((_, other) => time_of(other) <= time_of(own))
    expected.push(model_row("{i + 1} {label}", own, whole))
    rest.retain(charge => charge.label != label)
  }

  expect expected.size <= 9
  others = rest.group_by(charge => charge.label).size
  if others > 0 {
    expected.push(model_row(others.with_noun("other", "others"), rest, whole))
  }

  unexplained = charges.filter(charge => charge.label == "Unexplained")
  expect shown[1..]
    == expected + [model_row("Unexplained", unexplained, whole), model_row("Total", charges, whole)]
}

test "a table that shows any row ends with its total, and has all of its parts or none" (
  seed: u64,
) {
  var shift = sketch.random_shift(seed, tick: 10, max_machines: 14)

  // A log that's cut off takes a row for its warning, and may take another for the story.
  if each(false, true) { shift.histories[shift.histories.size - 1].end = 0 }
  var app = App.new(shift)
  keys = each("", "\x1b[F")
  total = table_on(after(edit app, keys, (100, 50)).text()).last() else panic("it has a total")
  for height in 1..16 {
    rows = after(edit app, "", (100, height))
      .text()
      .lines()
      .filter(row => row.contains("%") or row.contains("Line lost"))
      .map(row => row.words().list())
    last = rows.last() else {
      expect height < 12
      continue
    }

    expect last.join(" ") == total
    times = rows.filter_map(words => line_lost(words))
    expect times.size == 1 or times[..times.size - 1].sum() == times.last()
  }
}

type Seconds = Decimal(3)

// Reads the figure before a row's share, which is under a minute.
fn line_lost(words: [Str]) -> Int? {
  share = try words.find_where(word => word.ends_with("%"))
  seconds = Seconds.read(words[share - 1].trim_suffix("s")) else panic("it's in seconds")
  seconds.units
}
