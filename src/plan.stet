// The shift's plan, which says when machines are meant to stand, and why.
import ./line { Line }
import ./sheet { BadInput, Columns, cell }
import ./span { Instant, Span }
import ./stamp { Stamp }

const columns = Columns { required: ["from", "to", "machine", "reason"], refuses_others: true }

// `machine` is none if the window is for the whole line.
pub data Window { span: Span, machine: Size?, reason: Text }

const whole_line = Int.max_value()

// Puts windows in order from upstream down, with the whole line's last.
pub fn Window.place(self) -> Int { @machine else whole_line }

// Says whether it sorts ahead of any window for `place` that has or follows the instant `at`.
fn Window.comes_before(self, place: Int, at: Int) -> Bool {
  @place() < place or (@place() == place and @span.end <= at)
}

// A window is known by its position here. They're in order of place and then of time, and no two
// for one place overlap.
pub type Plan { pub readonly windows: List<Window> }
  where every i in 1..windows.size {
    windows[i - 1].comes_before(windows[i].place(), windows[i].span.start)
  }

spec fn Window.covers(self, machine: Int, at: Int) -> Bool {
  (@machine is none or @machine == machine) and @span.start <= at < @span.end
}

// The window at `position` covers the machine at this instant, and is its own if any of those does.
// With no position, no window covers it.
pub spec fn Plan.is_under(self, machine: Int, at: Int, position: Size?) -> Bool {
  i = position else return every window in @windows { not window.covers(machine, at) }
  i < @windows.size
    and @windows[i].covers(machine, at)
    and (@windows[i].machine is not none
      or every other in @windows { other.machine is none or not other.covers(machine, at) })
}

// Which window a machine is under, if any, from some instant until just before `until`.
pub data Cover { window: Size? = none, until: Int = Int.max_value() }

// A machine's own window wins over the whole line's.
pub fn Plan.cover(self, machine: Size, at: Instant) -> Cover {
  claim result.until > at
  claim every instant in at..result.until { @is_under(machine, instant, result.window) }
  claim if result.window is none and result.until < Int.max_value() {
    not @is_under(machine, result.until, none)
  }

  own = @cover_for(machine, at)
  if own.window is not none { return own }

  common = @cover_for(whole_line, at)
  Cover { window: common.window, until: min(own.until, common.until) }
}

fn Plan.cover_for(self, place: Int, at: Instant) -> Cover {
  next = @windows.partition_point(window => window.comes_before(place, at))
  if next == @windows.size or @windows[next].place() != place { return Cover {} }

  span = @windows[next].span
  if at < span.start {
    Cover { until: span.start }
  } else {
    Cover { window: next, until: span.end }
  }
}

// Reads a row for each window, in any order. `has_offsets` says whether the logs' times have them.
pub fn Plan.parse(text: Str, line: Line, has_offsets: Bool) -> Plan {
  var rows = List<Row>()
  sheet.each_row(text, columns, row => {
    rows.push(Row { line_number: row.line, window: window_in(row, line, has_offsets) })
  })

  rows.sort_by(row => (row.window.place(), row.window.span.start))
  for i in 1..rows.size { check_apart(rows[i - 1], rows[i], line) }
  Plan { windows: rows.map(row => row.window) }
}

data Row { line_number: Size, window: Window }

fn window_in(row: sheet.Row, line: Line, has_offsets: Bool) -> Window {
  start = Stamp.read(cell(row, "from")).instant_in_logs(`"from"`, has_offsets)
  end = Stamp.read(cell(row, "to")).instant_in_logs(`"to"`, has_offsets)
  if end <= start { fail BadInput { message: "\"to\" isn't after \"from\"" } }

  reason = cell(row, "reason")
  if reason.is_empty() { fail BadInput { message: "the reason is missing" } }

  name = cell(row, "machine")
  machine: Size? = if name.is_empty() { none } else { line.machine_named(name) }
  Window { span: Span { start, end }, machine, reason }
}

fn check_apart(earlier: Row, later: Row, line: Line) {
  machine = later.window.machine
  if earlier.window.machine == machine and earlier.window.span.overlap(later.window.span) > 0 {
    whose: Str = if machine is some(position) { line.names[position] } else { "the whole line" }
    fail BadInput {
      message: "line {later.line_number}: this window for {whose}"
        + " overlaps the one on line {earlier.line_number}",
    }
  }
}
