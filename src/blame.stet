// Follows each wait along the line, one conveyor at a time, to the fault that began it.
import ./line { Lag }
import ./shift { Halt, Shift, Stop }
import ./span { Instant, Span }

// A stop that a machine caused itself. Only a fault can be an original cause.
pub data Fault { machine: Size, span: Span }

// A stop, or the part of a wait that has one cause.
pub data Loss {
  halt: Halt,
  span: Span,
  // The neighbor's stop that brought this one on. It may itself be unexplained.
  via: Span?,
  // A fault is its own origin, and an unexplained wait has none.
  origin: Fault?,
  // The usual time that a stop takes to get here from the origin's machine.
  delay: Int = 0,
}

// Returns a lane for each machine, which has its losses in order of time.
pub fn lanes_of(shift: Shift) -> List<List<Loss>> {
  conveyors = shift.line.conveyors
  var lanes = List<List<Loss>>()
  for machine, history in shift.histories {
    lanes.push(history.stops.map(stop => untraced(machine, stop)))
  }

  // Each sweep goes the way that its kind of wait spreads, so the neighbor is always traced first.
  for machine in 1..lanes.size {
    travel = conveyors[machine - 1].travel
    lanes[machine] = trace_lane(lanes[machine], :starved, lanes[machine - 1], travel)
  }

  for machine in reverse 0..conveyors.size {
    backup = conveyors[machine].backup
    lanes[machine] = trace_lane(lanes[machine], :blocked, lanes[machine + 1], backup)
  }

  lanes
}

fn untraced(machine: Size, stop: Stop) -> Loss {
  origin: Fault? = if stop.halt is :faulted { Fault { machine, span: stop.span } } else { none }
  Loss { halt: stop.halt, span: stop.span, via: none, origin }
}

// Traces one kind of wait to the neighbor on the side that it comes from.
fn trace_lane(lane: [Loss], wait: Halt, neighbor: [Loss], lag: Lag) -> List<Loss> {
  sources = passed_on(neighbor, wait)
  var traced = List<Loss>()
  for loss in lane {
    if loss.halt == wait {
      traced.append(split_by_cause(loss, sources, lag))
    } else {
      traced.push(loss)
    }
  }

  traced
}

// Returns the stops that a machine passes on as this kind of wait. If it faults while it's already
// waiting, its neighbor would have waited anyway, so the first cause runs on for as long as it
// lasts.
fn passed_on(lane: [Loss], wait: Halt) -> List<Loss> {
  var sources = List<Loss>()
  for loss in lane {
    // A machine that waits the other way is waiting for that neighbor, so it can't be the cause.
    if loss.halt != :faulted and loss.halt != wait { continue }

    var start = loss.span.start
    if sources.last() is some(last) and runs_on_until(last, loss) is some(end) {
      sources[sources.size - 1] = Loss { ..last, span: Span { start: last.span.start, end } }
      start = end
    }

    if start < loss.span.end {
      sources.push(Loss { ..loss, span: Span { start, end: loss.span.end } })
    }
  }

  sources
}

// Returns how far into a machine's `next` loss the cause of its `last` one reaches, if at all.
fn runs_on_until(last: Loss, next: Loss) -> Instant? {
  cause = try last.origin
  if last.span.end != next.span.start { return none }
  if next.origin == cause { return next.span.end }

  end = min(cause.span.end + last.delay, next.span.end)
  if next.halt is :faulted and end > next.span.start { end } else { none }
}

// Hands a wait from one source to the next until it ends. Once no source fits, the rest is
// unexplained, since a later stop can't be why a machine was already waiting.
fn split_by_cause(wait: Loss, sources: [Loss], lag: Lag) -> List<Loss> {
  var parts = List<Loss>(), start = wait.span.start
  while start < wait.span.end {
    next = first_part(wait.halt, Span { start, end: wait.span.end }, sources, lag)
    start = next.span.end
    parts.push(next)
  }

  parts
}

fn first_part(halt: Halt, rest: Span, sources: [Loss], lag: Lag) -> Loss {
  best = best_fit(sources, lag, rest.start)
    else return Loss { halt, span: rest, via: none, origin: none }

  // A source's part ends when its effect has to have passed, or when the next one's is due.
  source = sources[best]
  var end = min(rest.end, source.span.end + lag.longest())
  if sources.get(best + 1) is some(next) { end = min(end, next.span.start + lag.likeliest()) }
  Loss {
    halt,
    span: Span { start: rest.start, end },
    via: source.span,
    origin: source.origin,
    delay: source.delay + lag.usual,
  }
}

// Looks back one travel time from `at`, for the source that was under way then, or else the nearest
// one that fits. A tie goes to the earlier.
fn best_fit(sources: [Loss], lag: Lag, at: Instant) -> Size? {
  then = at - lag.likeliest()
  later = sources.partition_point(source => source.span.start <= then)
  earlier_fits = later > 0 and can_be_felt(sources[later - 1].span, lag, at)
  later_fits = later < sources.size and can_be_felt(sources[later].span, lag, at)

  if earlier_fits and later_fits {
    is_earlier_nearer = then - sources[later - 1].span.end <= sources[later].span.start - then
    return if is_earlier_nearer { later - 1 } else { later }
  }

  if earlier_fits { later - 1 } else if later_fits { later } else { none }
}

fn can_be_felt(stop: Span, lag: Lag, at: Instant) -> Bool {
  stop.start + lag.shortest() <= at < stop.end + lag.longest()
}
