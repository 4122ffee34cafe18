// What the machines' logs say happened, and what was planned, before anything is blamed.
import time
import ./clock
import ./line { Line }
import ./plan { Cover, Plan, Window }
import ./span { Instant, Span }

// The ways that a machine can be stopped. Being starved or blocked is a wait.
pub type Halt = faulted | starved | blocked | planned

pub fn Halt.is_wait(self) -> Bool { self is :starved | :blocked }

// Only the plan can say that a stop is planned.
pub type LoggedHalt = Halt where it != :planned

// An unbroken time that a machine spent in one of those states.
pub data Stop { halt: LoggedHalt, span: Span }

// `start` and `end` are the times of the machine's first and last rows. Nothing is known before
// `start`. After it, the machine ran whenever it wasn't stopped.
pub data History { start: Instant, end: Instant, stops: List<Stop> }
  where every i in 1..stops.size { stops[i - 1].span.end <= stops[i].span.start }

// Returns the stop that the log is cut off in, which is only assumed to last until the shift ends.
pub fn History.cut_off_stop(self) -> Stop? {
  last = try @stops.last()
  if last.span.end > @end { last } else { none }
}

// `span` runs from the first row of any log to the last, and `offset` is the first row's.
pub data Shift {
  line: Line,
  histories: List<History>,
  span: Span,
  offset: time.Offset,
  plan: Plan? = none,
} where histories.size == line.names.size

pub fn Shift.name(self, machine: Size) -> Str { @line.names[machine] }

pub fn Shift.time_text(self, instant: Instant) -> Text {
  clock.time_text(clock.local(instant, @offset))
}

// The end has a date only if it's on another day.
pub fn Shift.span_text(self, span: Span) -> Text {
  (start, end) = (clock.local(span.start, @offset), clock.local(span.end, @offset))
  (first_day, last_day) = (clock.date_text(start), clock.date_text(end))
  until = if last_day == first_day { "to" } else { "to {last_day}" }
  "{first_day} {clock.time_text(start)} {until} {clock.time_text(end)}"
}

pub fn Shift.has_plan(self) -> Bool { @plan is not none }

pub fn Shift.window(self, position: Size) -> read Window {
  given = @plan else panic("only a plan has windows")
  given.windows[position]
}

pub fn Shift.cover(self, machine: Size, at: Instant) -> Cover {
  if @plan is some(given) { given.cover(machine, at) } else { Cover {} }
}

pub spec fn Shift.is_under(self, machine: Int, at: Int, window: Size?) -> Bool {
  if @plan is some(given) { given.is_under(machine, at, window) } else { window is none }
}

// Returns the neighbor that a machine waits for in this state, unless that's beyond the line's end.
pub fn Shift.waited_for(self, machine: Size, halt: Halt) -> Size? {
  match halt {
    :faulted | :planned => none
    :starved => Size.of(machine - 1)
    :blocked => if machine + 1 < @histories.size { machine + 1 } else { none }
  }
}
