// Follows each wait along the line, one conveyor at a time, to the fault that began it.
import ./line { Lag }
import ./shift { Halt, Shift, Stop }
import ./span { Instant, Span }

// A stop that a machine caused itself. Only a fault can be an original cause.
pub data Fault { machine: Size, span: Span }

// A stop, or the part of a wait that has one cause.
pub data Loss {
  halt: Halt,
  span: Span,
  // The neighbor's loss that brought this one on. It may itself be unexplained.
  via: Span?,
  // A fault is its own origin, and an unexplained wait has none.
  origin: Fault?,
}

// Returns a lane for each machine, which has its losses in order of time.
pub fn lanes_of(shift: Shift) -> List<List<Loss>> {
  conveyors = shift.line.conveyors
  var lanes = List<List<Loss>>()
  for machine, history in shift.histories {
    lanes.push(history.stops.map(stop => untraced(machine, stop)))
  }

  // Each sweep goes the way that its kind of wait spreads, so the neighbor is always traced first.
  for machine in 1..lanes.size {
    travel = conveyors[machine - 1].travel
    lanes[machine] = trace_lane(lanes[machine], :starved, lanes[machine - 1], travel)
  }

  for machine in reverse 0..conveyors.size {
    backup = conveyors[machine].backup
    lanes[machine] = trace_lane(lanes[machine], :blocked, lanes[machine + 1], backup)
  }

  lanes
}

fn untraced(machine: Size, stop: Stop) -> Loss {
  origin: Fault? = if stop.halt is :faulted { Fault { machine, span: stop.span } } else { none }
  Loss { halt: stop.halt, span: stop.span, via: none, origin }
}

// Traces one kind of wait to the neighbor on the side that it comes from.
fn trace_lane(lane: [Loss], wait: Halt, neighbor: [Loss], lag: Lag) -> List<Loss> {
  // A neighbor that waits the other way is waiting for this machine, so it can't be the cause.
  sources = neighbor.filter(loss => loss.halt == :faulted or loss.halt == wait)
  var traced = List<Loss>()
  for loss in lane {
    if loss.halt == wait {
      traced.append(split_by_cause(loss, sources, lag))
    } else {
      traced.push(loss)
    }
  }

  traced
}

// Hands a wait from one source to the next until it ends. Once no source fits, the rest is
// unexplained, since a later stop can't be why a machine was already waiting.
fn split_by_cause(wait: Loss, sources: [Loss], lag: Lag) -> List<Loss> {
  var parts = List<Loss>(), start = wait.span.start
  while start < wait.span.end {
    next = first_part(wait.halt, Span { start, end: wait.span.end }, sources, lag)
    start = next.span.end
    parts.push(next)
  }

  parts
}

fn first_part(halt: Halt, rest: Span, sources: [Loss], lag: Lag) -> Loss {
  best = best_fit(sources, lag, rest.start)
    else return Loss { halt, span: rest, via: none, origin: none }

  // A source's part ends when its effect has to have passed, or when the next one's is due.
  source = sources[best]
  var end = min(rest.end, source.span.end + lag.longest())
  if sources.get(best + 1) is some(next) { end = min(end, next.span.start + lag.likeliest()) }
  Loss { halt, span: Span { start: rest.start, end }, via: source.span, origin: source.origin }
}

// Looks back one travel time from `at`, for the source that was under way then, or else the nearest
// one that fits. A tie goes to the earlier.
fn best_fit(sources: [Loss], lag: Lag, at: Instant) -> Size? {
  then = at - lag.likeliest()
  later = sources.partition_point(source => source.span.start <= then)
  earlier_fits = later > 0 and can_be_felt(sources[later - 1].span, lag, at)
  later_fits = later < sources.size and can_be_felt(sources[later].span, lag, at)

  if earlier_fits and later_fits {
    is_earlier_nearer = then - sources[later - 1].span.end <= sources[later].span.start - then
    return if is_earlier_nearer { later - 1 } else { later }
  }

  if earlier_fits { later - 1 } else if later_fits { later } else { none }
}

fn can_be_felt(stop: Span, lag: Lag, at: Instant) -> Bool {
  stop.start + lag.shortest() <= at < stop.end + lag.longest()
}
