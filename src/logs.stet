// Reads the machines' logs, in which each row says what state a machine entered, and when.
import time
import ./clock
import ./line { Line }
import ./sheet { BadInput, Columns, cell }
import ./shift { Halt, History, LoggedHalt, Shift, Stop }
import ./span { Instant, Span }
import ./stamp { Stamp }

const columns = Columns { required: ["time", "machine", "state"], refuses_others: false }

data Change {
  at: Instant,
  // This is none if the machine is running.
  halt: LoggedHalt?,
  file: Size,
  // The time of the machine's next row in that file, or `at` if there's none.
  until: Instant,
}

fn Change.state(self) -> Str { @halt?.name else "running" }

// Collects any number of log files, in any order.
pub type Logs {
  line: Line,
  file_names: List<Text> = [],
  // For each machine, the state that it entered at each time.
  states: List<Map<Instant, Change>>,
  earliest: Stamp? = none,
} where states.size == line.names.size

pub fn Logs.new(take line: Line) -> Logs {
  Logs { states: List.filled(line.names.size, Map<Instant, Change>()), line }
}

pub fn Logs.add_file(edit self, file_name: Str, text: Str) {
  file = @file_names.size
  @file_names.push(file_name)
  for machine, changes in @read_changes(file, text) {
    for change in changes {
      edit known = @states[machine].get_or_insert(change.at, change)
      if known.halt != change.halt {
        name = @line.names[machine]
        fail BadInput { message: "another log has {name} in a different state at the same time" }
      }

      // Of two rows that agree, the one that reaches further rules out all that the other does.
      if change.until > known.until { known = change }
    }
  }
}

// Returns each machine's changes in one file. Of its rows for one instant, only the last counts.
fn Logs.read_changes(edit self, file: Size, text: Str) -> List<List<Change>> {
  var by_machine = List.filled(@line.names.size, List<Change>())
  sheet.each_row(text, columns, row => {
    name = cell(row, "machine")
    machine = @line.machine_named(name)
    at = @read_time(row)
    change = Change { at, halt: halt_in(row), file, until: at }

    edit changes = by_machine[machine]
    if changes.last() is some(previous) {
      // Sorting would hide a clock that was set back, and shuffle two hours together.
      if at < previous.at { fail BadInput { message: "time runs backward for {name}" } }
      if at == previous.at { _ = changes.pop() } else { changes[changes.size - 1].until = at }
    }

    changes.push(change)
  })

  by_machine
}

fn Logs.read_time(edit self, row: sheet.Row) -> Instant {
  stamp = Stamp.read(cell(row, "time"))
  earliest = @earliest else stamp
  if (stamp.offset is none) != (earliest.offset is none) {
    fail BadInput { message: "some times have a UTC offset and some don't" }
  }

  // The offset settles a tie, or the order of the files would choose the clock that's shown.
  if (stamp.instant, stamp.offset else 0) <= (earliest.instant, earliest.offset else 0) {
    @earliest = stamp
  }

  stamp.instant
}

// Either all of the times have a UTC offset, or none does.
pub fn Logs.has_offsets(self) -> Bool { @earliest?.offset is not none }

fn halt_in(row: sheet.Row) -> LoggedHalt? {
  state = cell(row, "state").lower_ascii()
  if state == "running" { return none }
  if Halt.from_name(state) is some(halt) and halt != :planned { return halt }
  fail BadInput { message: "\"{state}\" isn't running, faulted, starved or blocked" }
}

pub fn Logs.shift(self) -> Shift {
  earliest = @earliest else fail BadInput { message: "the logs have no rows" }
  var by_machine = List<List<Change>>(), end = earliest.instant
  for machine, states in @states {
    changes = states.values().sorted_by(change => change.at)
    last = changes.last()
      else fail BadInput { message: "no log has a row for {@line.names[machine]}" }
    @check_stops_agree(machine, changes, earliest.offset else 0)
    end = max(end, last.at)
    by_machine.push(changes)
  }

  if earliest.instant >= end {
    fail BadInput { message: "the logs begin and end at the same time" }
  }

  Shift {
    line: @line,
    histories: by_machine.map(changes => history(changes, end)),
    span: Span { start: earliest.instant, end },
    offset: earliest.offset else 0,
  }
}

// Refuses a row that falls within another file's stop, in a different state. `changes` are in order
// of time. Stops that overlap have agreed so far, so only the one that reaches furthest is kept.
fn Logs.check_stops_agree(self, machine: Size, changes: [Change], offset: time.Offset) {
  var furthest: Change? = none
  for change in changes {
    if furthest is some(stop) and change.at < stop.until {
      if change.halt != stop.halt { fail @contradiction(machine, stop, change, offset) }
      if change.until <= stop.until { continue }
    }

    if change.halt is not none { furthest = change }
  }
}

fn Logs.contradiction(
  self,
  machine: Size,
  stop: Change,
  row: Change,
  offset: time.Offset,
) -> BadInput {
  at = clock.local(row.at, offset)
  from = clock.time_text(clock.local(stop.at, offset))
  to = clock.time_text(clock.local(stop.until, offset))
  BadInput {
    message: "{@file_names[row.file]} has {@line.names[machine]} {row.state()}"
      + " at {clock.date_text(at)} {clock.time_text(at)},"
      + " but {@file_names[stop.file]} has it {stop.state()} from {from} to {to}",
  }
}

// A row that repeats the state changes nothing, and the last state holds until `end`.
fn history(take changes: List<Change>, end: Instant) -> History {
  last_row = changes[changes.size - 1].at
  changes.dedup_by(change => change.halt)
  var stops = List<Stop>()
  for i, change in changes {
    until = changes.get(i + 1)?.at else end
    if change.halt is some(halt) and change.at < until {
      stops.push(Stop { halt, span: Span { start: change.at, end: until } })
    }
  }

  History { start: changes[0].at, end: last_row, stops }
}
