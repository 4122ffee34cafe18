// Builds a shift for a test from a row of marks for each machine, such as "..FF..SSB.", or from
// the rows of a log.
import random
import ./line { Conveyor, Lag, Line }
import ./logs { Logs }
import ./shift { Halt, History, Shift, Stop }
import ./span { Millis, Span }

pub table halt_of(mark: u8) -> Halt? {
  'F'  => :faulted
  'S'  => :starved
  'B'  => :blocked
  else => none
}

// Each mark lasts for `tick`. The machines are named A, B and so on.
pub fn shift_with(rows: [Text], take conveyors: List<Conveyor>, tick: Millis = 1) -> Shift {
  names = List.filled_by(rows.size, machine => "{Char(u8(65 + machine))}")
  end = max(rows.map(row => row.size).max() else 0, 1) * tick
  Shift {
    line: Line { names, conveyors },
    histories: rows.map(row => History { start: 0, end, stops: stops_in(row, tick) }),
    span: Span { start: 0, end },
    offset: 0,
  }
}

// Every conveyor has the same lag both ways, which is counted in ticks.
pub fn shift_of(rows: [Text], usual: Millis, slack: Millis, tick: Millis = 1) -> Shift {
  lag = Lag { usual: usual * tick, slack: slack * tick }
  shift_with(rows, List.filled(rows.size - 1, Conveyor { travel: lag, backup: lag }), tick)
}

fn stops_in(row: Str, tick: Millis) -> List<Stop> {
  var stops = List<Stop>(), start = 0
  for marks in row.bytes.chunks_by(mark => mark) {
    end = start + marks.size * tick
    if halt_of(marks[0]) is some(halt) { stops.push(Stop { halt, span: Span { start, end } }) }
    start = end
  }

  stops
}

// Machines that change state at random, on conveyors short enough for ties to be common.
pub fn random_shift(seed: u64, tick: Millis = 1, max_machines: Size = 5) -> Shift {
  var rng = random.new(seed), rows = List<Text>(), conveyors = List<Conveyor>()
  for machine in 0..=rng.below(max_machines) {
    var row = ""
    while row.size < 60 {
      row.add([".", ".", "F", "S", "B"][rng.below(5)].repeat(1 + rng.below(7)))
    }

    rows.push(row)
    if machine == 0 { continue }

    slack = rng.below(4) * tick
    travel = Lag { usual: rng.below(6) * tick, slack }
    conveyors.push(Conveyor { travel, backup: Lag { usual: rng.below(6) * tick, slack } })
  }

  shift_with(rows, conveyors, tick)
}

// Each machine has a name and rows such as "06:10:00,faulted 07:00:00,running", and runs from
// 06:00:00 until the first. Every conveyor takes a minute, with the default backup and slack.
pub fn logged(machines: [(Text, Text)]) -> Shift {
  var line = "machine,travel\n", log = "machine,time,state\n"
  for i, (name, rows) in machines {
    line.add("{name},{if i == 0 { 0 } else { 60 }}\n")
    log.add("{name},2027-01-07 06:00:00,running\n")
    for row in rows.words() { log.add("{name},2027-01-07 {row}\n") }
  }

  var logs = Logs.new(Line.parse(line))
  logs.add_file("log.csv", log)
  logs.shift()
}
