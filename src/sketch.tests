// Builds a shift for a test from a row of marks for each machine, such as "..FF..SSB.", or from
// the rows of a log.
import random
import ./clock
import ./line { Conveyor, Lag, Line }
import ./logs { Logs }
import ./plan { Plan }
import ./shift { Halt, History, Shift, Stop }
import ./span { Instant, Millis, Span }
import ./stamp { Stamp }

pub table halt_of(mark: u8) -> Halt? {
  'F'  => :faulted
  'S'  => :starved
  'B'  => :blocked
  else => none
}

// Each mark lasts for `tick`. The machines are named A, B and so on.
pub fn shift_with(rows: [Text], take conveyors: List<Conveyor>, tick: Millis = 1) -> Shift {
  names = List.filled_by(rows.size, machine => "{Char(u8(65 + machine))}")
  end = max(rows.map(row => row.size).max() else 0, 1) * tick
  Shift {
    line: Line { names, conveyors },
    histories: rows.map(row => History { start: 0, end, stops: stops_in(row, tick) }),
    span: Span { start: 0, end },
    offset: 0,
  }
}

// Every conveyor has the same lag both ways, which is counted in ticks.
pub fn shift_of(rows: [Text], usual: Millis, slack: Millis, tick: Millis = 1) -> Shift {
  lag = Lag { usual: usual * tick, slack: slack * tick }
  shift_with(rows, List.filled(rows.size - 1, Conveyor { travel: lag, backup: lag }), tick)
}

fn stops_in(row: Str, tick: Millis) -> List<Stop> {
  var stops = List<Stop>(), start = 0
  for marks in row.bytes.chunks_by(mark => mark) {
    end = start + marks.size * tick
    if halt_of(marks[0]) is some(halt) { stops.push(Stop { halt, span: Span { start, end } }) }
    start = end
  }

  stops
}

// Machines that change state at random, on conveyors short enough for ties to be common.
pub fn random_shift(seed: u64, tick: Millis = 1, max_machines: Size = 5) -> Shift {
  var rng = random.new(seed), rows = List<Text>(), conveyors = List<Conveyor>()
  for machine in 0..=rng.below(max_machines) {
    var row = ""
    while row.size < 60 {
      row.add([".", ".", "F", "S", "B"][rng.below(5)].repeat(1 + rng.below(7)))
    }

    rows.push(row)
    if machine == 0 { continue }

    slack = rng.below(4) * tick
    travel = Lag { usual: rng.below(6) * tick, slack }
    conveyors.push(Conveyor { travel, backup: Lag { usual: rng.below(6) * tick, slack } })
  }

  shift_with(rows, conveyors, tick)
}

// A random shift seldom has a fault in the middle of a wait that has come from far away. In these
// rows, the machine at one end is faulted throughout, unless it's mended and then does as the rest.
pub fn long_stoppage(
  edit rng: random.Rng,
  longest: Size = 5,
  is_mended: Bool = false,
) -> List<Text> {
  (wait, other) = each(("S", "B"), ("B", "S"))
  marks: List<Text> = [".", "F", wait, wait] + if is_mended { ["F", wait, other] } else { [] }
  var rows = List<Text>()
  for machine in 0..5 {
    var row = "F".repeat(if machine > 0 { 0 } else if is_mended { 30 } else { 60 })
    while row.size < 60 {
      row.add(marks[rng.below(marks.size)].repeat(1 + rng.below(longest)))
    }

    rows.push(row)
  }

  if wait == "B" { rows.reverse() }
  rows
}

// Each machine has a name and rows such as "06:10:00,faulted 07:00:00,running", and runs from
// 06:00:00 until the first. Every conveyor takes `travel` seconds, and has the default slack.
pub fn logged(machines: [(Text, Text)], travel: Int = 60) -> Shift {
  var line = "machine,travel\n", log = "machine,time,state\n"
  for i, (name, rows) in machines {
    line.add("{name},{if i == 0 { 0 } else { travel }}\n")
    log.add("{name},2027-01-07 06:00:00,running\n")
    for row in rows.words() { log.add("{name},2027-01-07 {row}\n") }
  }

  from_files(Line.parse(line), [log])
}

// The files are named log0, log1 and so on.
pub fn from_files(line: Line, files: [Text]) -> Shift {
  var logs = Logs.new(line)
  for i, file in files { logs.add_file("log{i}", file) }
  logs.shift()
}

// Returns the span between two times such as "07:00:00", on the day of a shift from `logged`.
pub fn between(from: Str, to: Str) -> Span { Span { start: instant_at(from), end: instant_at(to) } }

pub fn instant_at(time: Str) -> Instant { Stamp.read("2027-01-07 {time}").instant }

fn with_plan(take shift: Shift, rows: [Text]) -> Shift {
  shift.plan = Plan.parse("from,to,machine,reason\n" + rows.join("\n"), shift.line, false)
  shift
}

fn stamp(at: Int) -> Text { "{clock.date_text(at)} {clock.time_text(at)}" }

// Gives a shift a plan from a row of marks for each machine, and then one for the whole line. A run
// of one letter is a window, whose reason is that letter.
pub fn planned(take shift: Shift, rows: [Text], tick: Millis = 1) -> Shift {
  var windows = List<Text>()
  for machine, row in rows {
    name: Str = if machine < shift.histories.size { shift.name(machine) } else { "" }
    var start = 0
    for marks in row.bytes.chunks_by(mark => mark) {
      end = start + marks.size * tick
      if marks[0] != '.' {
        windows.push("{stamp(start)},{stamp(end)},{name},{Char(marks[0])}")
      }

      start = end
    }
  }

  with_plan(shift, windows)
}

// Has a test run twice: with the shift as it is, and with a random plan.
pub fn maybe_planned(take shift: Shift, seed: u64, tick: Millis = 1) -> Shift {
  if each(true, false) { shift } else { randomly_planned(shift, seed, tick) }
}

// The windows may touch, overlap the whole line's, and outlast the logs.
pub fn randomly_planned(take shift: Shift, seed: u64, tick: Millis = 1) -> Shift {
  var rng = random.new(~seed), rows = List<Text>()
  for place in 0..=shift.histories.size {
    // Each row has its own reasons, so that no two windows have the same name.
    reasons: List<Text> = ["{Char(u8(65 + place))}", "{Char(u8(97 + place))}"]
    var row = ""
    while row.size < 70 {
      mark: Str = if rng.below(7) < 2 { reasons[rng.below(2)] } else { "." }
      row.add(mark.repeat(1 + rng.below(6)))
    }

    rows.push(row)
  }

  planned(shift, rows, tick)
}

// Gives a shift from `logged` a plan, whose rows are like "06:30:00,07:00:00,Packer,Changeover".
pub fn with_windows(take shift: Shift, rows: [Text]) -> Shift {
  with_plan(shift, rows.map(row => {
    (from, rest) = row.cut(',')
    "2027-01-07 {from},2027-01-07 {rest else ""}"
  }))
}

// The logs go on until 08:00:00.
pub fn three_machines(filler: Str, packer: Str, palletizer: Str) -> Shift {
  logged([
    ("Filler", "{filler} 08:00:00,running"),
    ("Packer", "{packer} 08:00:00,running"),
    ("Palletizer", "{palletizer} 08:00:00,running"),
  ])
}

// The packer stands for half an hour, and later the palletizer has a brief fault.
pub fn changeover(windows: [Text]) -> Shift {
  shift = three_machines(
    "06:31:00,blocked 07:01:00,running",
    "06:30:00,faulted 07:00:00,running",
    "06:31:00,starved 07:01:00,running 07:30:00,faulted 07:30:30,running",
  )
  with_windows(shift, windows)
}

// The filler stands for 10 minutes, and starves the others.
pub fn short_stoppage() -> Shift {
  three_machines(
    "06:10:00,faulted 06:20:00,running",
    "06:11:00,starved 06:21:00,running",
    "06:12:00,starved 06:22:00,running",
  )
}

// The filler stands for 50 minutes, and starves the others.
pub fn breakdown(windows: [Text]) -> Shift {
  shift = three_machines(
    "06:10:00,faulted 07:00:00,running",
    "06:11:00,starved 07:01:00,running",
    "06:12:00,starved 07:02:00,running",
  )
  with_windows(shift, windows)
}

// The filler stands for 100 minutes, and the packer's guard is open for 90 of those that it waits.
// If the `wait` is "blocked", the filler and the palletizer change places.
pub fn open_guard(wait: Str = "starved") -> Shift {
  first = "06:10:00,faulted 07:50:00,running"
  packer = "06:11:00,{wait} 06:15:00,faulted 07:45:00,{wait} 07:51:00,running"
  beyond = "06:12:00,{wait} 07:52:00,running"
  if wait == "blocked" {
    three_machines(beyond, packer, first)
  } else {
    three_machines(first, packer, beyond)
  }
}

// The same, but the filler is mended at 07:00:00, and the packer's guard stays open.
pub fn guard_left_open() -> Shift {
  three_machines(
    "06:10:00,faulted 07:00:00,running",
    "06:11:00,starved 06:15:00,faulted 07:45:00,running",
    "06:12:00,starved 07:46:00,running",
  )
}

// Each machine has a fault: the filler in the first hour, and the other two in the second.
pub fn morning() -> Shift {
  three_machines(
    "06:10:00,faulted 06:15:00,running 07:11:00,blocked 07:21:00,running",
    "06:11:00,starved 06:16:00,running 07:10:00,faulted 07:20:00,running",
    "06:12:00,starved 06:17:00,running 07:11:00,starved 07:21:00,running"
      + " 07:40:00,faulted 07:40:30,running",
  )
}
