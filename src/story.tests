import random
import ./play { after, app_of, end, example, screen, table_on, up }
import ./shift { Shift }
import ./sketch { between }

test "from any wait, the story names the stop that following its links leads to" (seed: u64) {
  var rng = random.new(seed)
  shift = if each(false, true) {
    sketch.shift_of(sketch.long_stoppage(edit rng, is_mended: true), rng.below(4), rng.below(4))
  } else {
    sketch.random_shift(seed, max_machines: 8)
  }

  check_trails(App.new(sketch.maybe_planned(shift, seed)))
}

fn check_trails(app: App) {
  for machine, losses in app.lanes.value {
    for wait in losses.filter(loss => loss.halt is :starved | :blocked) {
      check_trail(app, machine, wait)
    }
  }
}

fn check_trail(fresh: App, machine: Size, wait: Loss) {
  var app = copy fresh
  app.viewport.resize(100)
  app.move_down(machine - app.machine)
  app.viewport.go_to(wait.span.end - 1)
  expect app.selected() == wait
  why = lines(app, 80)[1]

  var last = wait, steps = 0
  while last.via is some(via) {
    way = if wait.halt is :starved { -1 } else { 1 }
    var next = app.machine + way
    if wait.origin is none
        and lane.loss_at(fresh.lanes.value[next], via.start) is some(fault)
        and fault.halt is :faulted {
      expect fresh.shift.has_plan()
      (name, began) = (app.shift.name(next), app.shift.time_text(fault.span.start))
      expect why == "Unexplained: the trail ends at {name}, faulted at {began}"
      return
    }

    // Only a machine that has had no loss with this cause is skipped.
    while last.origin is not none
        and not fresh.lanes.value[next].any(
          loss => loss.origin == wait.origin and loss.span.start < via.end
        ) {
      expect fresh.shift.has_plan()
      next += way
    }

    steps += (next - app.machine).abs()
    app.follow_link()
    expect app.machine == next
    last = app.selected() else panic("a link leads to a loss")
  }

  expect last.origin == wait.origin
    and (last.halt is :faulted | :planned) == (wait.origin is not none)
  (name, began) = (app.shift.name(app.machine), app.shift.time_text(last.span.start))
  if last.halt is :faulted {
    logged = app.shift.histories[app.machine].stops.first_where(
      stop => stop.span.has(last.span.start)
    ) else panic("a fault is in its log")
    (at, length) = (app.shift.time_text(logged.span.start), length_text(logged.span.length()))
    expect why.starts_with("Cause: {name} faulted at {at} for {length}")
    expect why.contains("passed on by") == (steps > 1)
  } else if last.origin?.window is some(window) {
    (reason, length) = (app.shift.window(window).reason, length_text(last.span.length()))
    expect why.starts_with("Planned: {reason} stopped {name} at {began} for {length}")
    expect why.contains("passed on by") == (steps > 1)
  } else if steps > 0 {
    expect why == "Unexplained: the trail ends at {name}, {wait.halt.name} at {began}"
  } else {
    expect why.starts_with("Unexplained: no ")
  }
}

test "an unexplained wait that a fault passed on isn't handed to it, and its trail ends there" {
  // Without the plan, A's fault holds B for a tick more. B's window makes that tick a new stretch.
  rows: List<Text> = [
    "FFFFFF...SSSSS",
    "....SSSSSSSSSSSSSS",
    "........SSFFFFFFFFFFFF",
    "............SSSSSSSSSSSSSS",
  ]
  app = App.new(sketch.planned(sketch.shift_of(rows, 4, 3), ["", "...........x"]))
  expect lane.loss_at(app.lanes.value[3], 20) is some(wait) and wait.origin is none
  check_trails(app)
}

test "from any fault, the story tells of the waits that are traced to it, and no more" (seed: u64) {
  var app = App.new(sketch.random_shift(seed))
  lanes = copy app.lanes.value
  waits = lanes.flat_map(losses => losses.filter(loss => loss.halt is not :faulted))
  for machine, history in copy app.shift.histories {
    for stop in history.stops.filter(other => other.halt is :faulted) {
      app.move_down(machine - app.machine)
      app.viewport.go_to(stop.span.start)
      traced = waits.filter(wait => wait.origin == Origin { machine, span: stop.span })
      if traced.is_empty() {
        expect lines(app, 80)[1] == "No wait is traced to it"
      } else {
        waiting = length_text(traced.sum(wait => wait.span.length()))
        expect lines(app, 80)[1] == "It made other machines wait for {waiting} in all"
      }
    }
  }
}

// The words for a machine, so many minutes after the shift began.
fn words_at(take shift: Shift, machine: Size, minutes: Int) -> List<Text> {
  var app = App.new(shift)
  app.move_down(machine - app.machine)
  app.viewport.go_to(app.shift.span.start + minutes * clock.minute)
  lines(app, 80)
}

test "a planned stop and its waits give the reason, and c goes from one to the other" {
  var app = App.new(sketch.changeover(["06:30:00,07:00:00,Packer,Changeover"]))
  expect after(edit app, "n", (80, 24))
    .text()
    .contains(
      "Palletizer starved from 06:31:00 to 07:01:00 (30m00s)\n"
        + "Planned: Changeover stopped Packer at 06:30:00 for 30m00s\n"
    )
  expect after(edit app, "c", (80, 24))
    .text()
    .contains(
      "Packer stood from 06:30:00 to 07:00:00 (30m00s)\n"
        + "Planned: Changeover. It made other machines wait for 1h00m00s in all\n"
    )
}

test "a wait beyond an open guard is planned until the break has passed, and then the first fault's" {
  shift = sketch.with_windows(sketch.open_guard(), ["06:30:00,06:45:00,,Break"])
  planned = blame.lanes_of(shift)[2].filter(loss => loss.origin?.window is not none)
  expect planned.map(loss => loss.span) == [
    between("06:30:00", "06:45:00"),
    between("06:45:00", "06:46:00"),
    between("06:46:00", "06:47:00"),
  ]
  expect words_at(shift, 2, 60)[1]
    == "Cause: Filler faulted at 06:10:00 for 1h40m00s, passed on by Packer"
}

test "c goes back to the wait before a guard was opened, or on to a cause that had none" {
  (keys, words) = each(
    ("nnnnnc", "Packer starved from 06:11:00"),
    ("nnnnncc", "Filler faulted from 06:10:00"),
    ("nnnnc", "Filler stood from 06:30:00"),
  )
  app = App.new(sketch.with_windows(sketch.guard_left_open(), ["06:30:00,06:45:00,,Break"]))
  expect screen(app, keys, (80, 24)).contains(words)
}

test "faulted time that follows a planned stop is its overrun, unless the fault came first" {
  expect words_at(sketch.changeover(["06:30:00,06:50:00,Packer,Changeover"]), 1, 55) == [
    "Packer faulted from 06:50:00 to 07:00:00 (10m00s)",
    "Changeover overran by 10m00s. It made other machines wait for 20m00s in all",
  ]

  shift = sketch.breakdown(["06:20:00,06:30:00,,Break", "06:33:00,06:50:00,Filler,Cleaning"])
  expect words_at(shift, 0, 15)[1].starts_with("It made")
  expect words_at(shift, 0, 31)[1].starts_with("Still faulted after Break, for 3m00s. ")
  expect words_at(shift, 0, 50)[1].starts_with("Still faulted after Cleaning, for 10m00s. ")
}

test "a breakdown through lunch doesn't blame the crew, and keeps its figures" {
  var app = App.new(sketch.with_windows(sketch.morning(), ["07:12:00,07:17:00,,Lunch"]))
  app.move_down(-1)
  app.viewport.go_to(app.shift.span.start + 78 * clock.minute)
  (columns, waited) = each((81, "Others waited"), (82, "It made other machines wait"))
  shown = after(edit app, "", (columns, 24)).text()
  expect shown.contains("\nStill faulted after Lunch, for 3m00s. {waited} for 8m00s in all\n")
  expect not shown.contains("overran")
  expect table_on(shown).has("Planned 17m00s 5m00s 0 0s")
  expect table_on(shown).has("2 Packer 13m00s 46% 5m00s 1 5m00s")
}

test "a machine is still faulted after a planned stop only if its fault was logged before it" {
  (packer, words) = each(
    ("06:29:59.999,faulted", "Still faulted after Lunch, for 1h20m00s. "),
    ("06:30:00,faulted", "Lunch overran by 1h20m00s. "),
    ("06:25:00,starved 06:35:00,faulted", "Lunch overran by 1h20m00s. "),
    ("06:25:00,faulted 06:32:00,blocked 06:35:00,faulted", "Lunch overran by 1h20m00s. "),
  )
  windows: List<Text> = ["06:20:00,06:{each(22, 30)}:00,,Cleaning", "06:30:00,06:40:00,,Lunch"]
  shift = sketch.with_windows(sketch.three_machines("", packer, ""), windows)
  expect words_at(shift, 1, 45)[1].starts_with(words)
}

test "a fault is no overrun if the machine was running or waiting just before it" {
  (packer, is_overrun) = each(
    ("06:40:00,faulted", false),
    ("06:35:00,blocked 06:39:59,running 06:40:00,faulted", false),
    ("06:31:00,starved 06:40:30,faulted", false),
    ("06:31:00,starved 06:40:00,faulted", true),
  )
  shift = sketch.three_machines("06:30:00,faulted 06:40:00,running", packer, "")
  words = words_at(sketch.with_windows(shift, ["06:30:00,06:40:00,,Break"]), 1, 45)
  expect words[1].contains("overran") == is_overrun
}

test "a long reason doesn't push the overrun's length off the screen" {
  var app = App.new(sketch.changeover(["06:30:00,06:50:00,Packer,{"New labels ".repeat(9)}"]))
  expect after(edit app, "1", (80, 24)).text().contains("… overran by 10m00s")

  app = App.new(sketch.changeover(["06:35:00,06:50:00,Packer,{"New labels ".repeat(9)}"]))
  expect after(edit app, "1nn", (80, 24)).text().contains("…, for 10m00s")
}

test "a long reason with a comma is shortened in the table, and whole in the words" {
  window = `06:10:00,06:20:00,Filler,"Changeover, 500 ml to 1 liter"`
  app = App.new(sketch.with_windows(sketch.short_stoppage(), [window]))
  shown = screen(app, "ttn", (80, 24))
  expect shown.contains("\nPlanned: Changeover, 500 ml to 1 liter stopped Filler at 06:10:00")

  // The label leaves no room for the last column.
  expect table_on(shown)[1] == "1 Changeover, 500 ml … 06:10:00 30m00s 100% 10m00s 0"
}

test "a log that ends on running is taken to run on, with no warning" {
  app = App.new(sketch.logged([
    ("Filler", "06:10:00,faulted 06:20:00,running 08:00:00,running"),
    ("Packer", "06:11:00,starved 06:21:00,running 08:00:00,running"),
    ("Palletizer", "06:12:00,starved 06:22:00,running"),
  ]))
  shown = screen(app, end, (80, 24))
  expect table_on(shown)[1] == "1 Filler 30m00s 100% 10m00s 1 10m00s"
  expect shown.contains("\nPalletizer running at 07:59:59.999\n") and not shown.contains("Warning")
}

test "a log that's cut off during a planned stop is still warned of" {
  logs =
    sketch.logged([("Filler", "06:10:00,blocked 06:20:00,faulted"), ("Packer", "08:00:00,running")])
  shift = sketch.with_windows(logs, ["06:15:00,{each("06:30:00", "09:00:00")},Filler,Cleaning"])
  expect warning(App.new(shift), 80) == "Warning: Filler's log ends at 06:20:00 during a stop"
  expect words_at(shift, 0, 12).size == 2
  expect words_at(shift, 0, each(17, 25, 60))[2]
    == "This stop's end isn't logged: its last row is at 06:20:00"
}

test "a log is warned of only if it's cut off before the hours end" {
  shift = sketch.logged([
    ("Filler", "08:00:00,running"),
    ("Packer", "07:50:00,blocked"),
    ("Palletizer", "07:40:00,faulted"),
  ])
  expect warning(App.new(shift, between("07:30:00", "07:40:00")), 80) is none

  words = "Warning: Palletizer's log ends at 07:40:00 during a stop"
  app = App.new(shift, between("07:30:00", "07:50:00"))
  shown = screen(app, "", (80, 24))
  expect shown.lines()[1] == words and table_on(shown)[1].starts_with("1 Palletizer 10m00s ")
  expect warning(App.new(shift, between("07:45:00", "07:50:00.001")), 80)
    == "{words}, as does 1 more"
}

data LastRow { machine: Size, minute: Int, is_stopped: Bool }

// Logs that end at different times, in any state, and may repeat a state.
fn ragged_logs(seed: u64) -> (App, List<LastRow>) {
  var rng = random.new(seed), machines = List<(Text, Text)>(), last_rows = List<LastRow>()
  for machine in 0..=rng.below(6) {
    var rows = "", minute = 0, state = ""
    for _ in 0..=rng.below(4) {
      minute += 1 + rng.below(3)
      state = ["running", "faulted", "starved", "blocked"][rng.below(4)]
      rows.add("06:{minute.zero_pad(2)}:00,{state} ")
    }

    machines.push(("M{machine}", rows))
    last_rows.push(LastRow { machine, minute, is_stopped: state != "running" })
  }

  (App.new(sketch.logged(machines)), last_rows)
}

fn cut_off_among(last_rows: [LastRow]) -> List<LastRow> {
  last_rows.filter(row => row.is_stopped and last_rows.any(other => other.minute > row.minute))
}

test "the first view names the first log that's cut off, and counts the others" (seed: u64) {
  (app, last_rows) = ragged_logs(seed)
  warnings = screen(app, "", (80, each(12, 24))).lines().filter(line => line.contains("Warning"))
  cut_off = cut_off_among(last_rows).sorted_by(row => (row.minute, row.machine))
  more: Text = match cut_off.size {
    0 | 1 => ""
    2 => ", as does 1 more"
    else => ", as do {cut_off.size - 1} more"
  }

  expect warnings.map(line => copy line) == cut_off.first_items(1).map(
    row => "Warning: M{row.machine}'s log ends at 06:{row.minute.zero_pad(2)}:00 during a stop{more}"
  )
}

test "a stop is said to have no logged end just when its log is cut off in it" (seed: u64) {
  (fresh, last_rows) = ragged_logs(seed)
  var app = copy fresh
  for machine, history in fresh.shift.histories {
    is_cut_off = cut_off_among(last_rows).any(row => row.machine == machine)
    for at in fresh.shift.span.start..fresh.shift.span.end by clock.minute {
      app.move_down(machine - app.machine)
      app.viewport.go_to(at)
      is_in_last_stop = history.stops.last() is some(last) and last.span.has(at)
      expect after(edit app, "").text().contains("end isn't logged")
        == (is_cut_off and is_in_last_stop)
    }
  }
}

test "an unexplained wait says where its trail ends" {
  expect screen(example(), "nnn").contains("Unexplained: no stop at B fits the travel time")
  app = app_of([".S........", ".....S....", ".B.......S"])
  expect screen(app, "n").contains("Unexplained: no machine is logged downstream of C")
  expect screen(app, "nn").contains("Unexplained: the trail ends at A, starved at 00:00:01")
  expect screen(app, "nncc").contains("Unexplained: no machine is logged upstream of A")
}

test "a fault isn't called harmless just because the wait beside it is unexplained" {
  expect screen(app_of([".FFFFFFFF..", ".SSSSSSSSSS"]), "{up}n")
    .contains("A faulted from 00:00:01 to 00:00:09 (8s)\nNo wait is traced to it")
}

fn app_with_filler(rows: Str) -> App {
  App.new(sketch.logged([("Filler", rows), ("Palletizer", "08:00:00,running")]))
}

test "a log that's cut off during a fault keeps its figures, and gets a warning" {
  cut_off = screen(app_with_filler("06:10:00,faulted"), "", (80, 24))
  whole = screen(app_with_filler("06:10:00,faulted 08:00:00,faulted"), "", (80, 24))
  expect table_on(cut_off)[1] == "1 Filler 1h50m00s 100% 0s 1 1h50m00s"
  expect table_on(whole) == table_on(cut_off) and not whole.contains("Warning")
  expect cut_off.lines()[1] == "Warning: Filler's log ends at 06:10:00 during a stop"
}

test "a stop that's cut off says so, with the time of its last row" {
  shown = screen(app_with_filler("06:10:00,faulted 06:20:00,faulted"), "1", (80, each(12, 24)))
  expect shown.contains("Filler faulted from 06:10:00 to 08:00:00 (1h50m00s)")
  expect shown.contains("This stop's end isn't logged: its last row is at 06:20:00")
}

test "a long name doesn't push the time or the count out of the warning" {
  shift = sketch.logged([
    ("Rotary filler and capper on the east side", "06:10:00,blocked"),
    ("Packer", "06:10:00,starved"),
    ("Palletizer", "08:00:00,faulted"),
  ])
  expect screen(App.new(shift), "", (80, 24)).lines()[1]
    == "Warning: Rotary filler and…'s log ends at 06:10:00 during a stop, as does 1 more"
}
