// What the machines' logs say happened, before anything is blamed.
import time
import ./line { Line }
import ./span { Instant, Span }

// The ways that a machine can be stopped. Being starved or blocked is a wait.
pub type Halt = faulted | starved | blocked

// An unbroken time that a machine spent in one of those states.
pub data Stop { halt: Halt, span: Span }

// Nothing is known before `start`. After it, the machine ran whenever it wasn't stopped.
pub data History { start: Instant, stops: List<Stop> }
  where every i in 1..stops.size { stops[i - 1].span.end <= stops[i].span.start }

// `span` runs from the first row of any log to the last, and `offset` is the first row's.
pub data Shift { line: Line, histories: List<History>, span: Span, offset: time.Offset }
  where histories.size == line.names.size
