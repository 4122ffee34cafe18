// Follows each wait along the line, one conveyor at a time, to the stop that began it.
part blame_sources, blame_rules, blame_lemmas

import ./lane { loss_at }
import ./line { Conveyor, Lag }
import ./shift { Halt, History, Shift, Stop }
import ./span { Instant, Span }

// An original cause. It's a planned stop if it has one of the plan's windows, and otherwise a
// fault. A fault's span is the one in its log, even if windows cut it.
pub data Origin { machine: Size, span: Span, window: Size? = none }

// A planned stop, the part of a fault between windows, or the part of a wait that has one cause.
pub data Loss {
  halt: Halt,
  span: Span,
  // The neighbor's stop that brought this one on. It may itself be unexplained.
  via: Span?,
  // A fault or a planned stop is its own origin, and an unexplained wait has none.
  origin: Origin?,
  // When the end of `via` is due here, even if a stop of this machine's own cut the wait short.
  held_until: Int? = none,
}

// Returns a lane for each machine, which has its losses in order of time.
pub fn lanes_of(shift: Shift) -> List<List<Loss>> {
  claim result.size == shift.histories.size
  claim is_traced(shift, result)

  if not shift.has_plan() { return trace_line(shift, none) }

  planless = trace_line(Shift { ..shift, plan: none }, none)
  trace_line(shift, planless)
}

// If the shift has a plan, `planless` has its lanes without it. blame_sources.stet says why.
fn trace_line(shift: Shift, planless: [List<Loss>]?) -> List<List<Loss>> {
  proved require is_planless(shift, planless)
  claim is_traced(shift, result)

  var lanes = List<List<Loss>>()
  for machine in 0..shift.histories.size { lanes.push(untraced(shift, machine)) }

  // Each sweep goes the way that its kind of wait spreads, so the neighbor is always traced first.
  conveyors = shift.line.conveyors.size
  var sources = List<Loss>()
  for from in 0..conveyors {
    invariant lanes.size == conveyors + 1
      and every machine, lane in lanes { accounts_for(shift, machine, lane) }
    invariant every i in 1..from + 1 { follows(shift, i - 1, i, lanes[i - 1], lanes[i]) }

    hop = Hop { shift, from, to: from + 1 }
    sources = hop.sources(lanes[hop.from], sources, planless)
    lanes[hop.to] = hop.trace_lane(lanes[hop.to], sources)
    proof picks_follow(hop, lanes[hop.from], sources, lanes[hop.to])
  }

  sources.clear()
  for to in reverse 0..conveyors {
    invariant every i in to + 1..lanes.size { follows(shift, i, i - 1, lanes[i], lanes[i - 1]) }

    hop = Hop { shift, from: to + 1, to }
    sources = hop.sources(lanes[hop.from], sources, planless)
    lanes[hop.to] = hop.trace_lane(lanes[hop.to], sources)
    proof picks_follow(hop, lanes[hop.from], sources, lanes[hop.to])
  }

  lanes
}

// Returns a lane in which every wait is still unexplained.
fn untraced(shift: Shift, machine: Size) -> List<Loss> {
  claim accounts_for(shift, machine, result)

  var lane = List<Loss>()
  stops = shift.histories[machine].stops
  for done, stop in stops {
    invariant every span: Span { lost_time(lane, span) == stopped_time(stops[..done], span) }

    add_stop(edit lane, shift, machine, stop)
  }

  lane
}

// Cuts a logged stop wherever a window begins or ends.
fn add_stop(edit lane: List<Loss>, shift: Shift, machine: Size, stop: Stop) {
  proved require machine < shift.histories.size, shift.histories[machine].stops.has(stop)
  proved require is_right_so_far(shift, machine, lane), ends_by(lane, stop.span.start)
  claim is_right_so_far(shift, machine, lane) and ends_by(lane, stop.span.end)
  claim every span: Span {
    lost_time(lane, span) == lost_time(old lane, span) + shared_time(stop.span, span)
  }

  var start = stop.span.start
  while start < stop.span.end {
    invariant stop.span.start <= start <= stop.span.end
    invariant is_right_so_far(shift, machine, lane) and ends_by(lane, start)
    invariant if stop.span.start < start < stop.span.end {
      is_covered(shift, machine, start - 1) or is_covered(shift, machine, start)
    }

    invariant every span: Span {
      lost_time(lane, span)
        == lost_time(old lane, span)
          + max(min(start, span.end) - max(stop.span.start, span.start), 0)
    }

    cover = shift.cover(machine, start)
    part = Span { start, end: min(stop.span.end, cover.until) }
    if cover.window is some(window) {
      add_planned(edit lane, machine, part, window)
    } else {
      lane.push(unplanned_part(machine, stop, part))
    }

    start = part.end
  }
}

fn unplanned_part(machine: Size, stop: Stop, span: Span) -> Loss {
  origin: Origin? = if stop.halt is :faulted { Origin { machine, span: stop.span } } else { none }
  Loss { halt: stop.halt, span, via: none, origin }
}

// A planned stop goes on through a change of state, for as long as it's under the same window.
fn add_planned(edit lane: List<Loss>, machine: Size, added: Span, window: Size) {
  var span = added
  if lane.last() is some(last) and last.span.end == added.start and last.origin?.window == window {
    span = Span { start: last.span.start, end: added.end }
    _ = lane.pop()
  }

  lane.push(Loss { halt: :planned, span, via: none, origin: Origin { machine, span, window } })
}

// One conveyor, crossed in one direction: a stop at `from` makes `to` wait.
type Hop { shift: read Shift, from: Size, to: Size }
  where (to == from + 1 or from == to + 1) and max(from, to) <= shift.line.conveyors.size

fn Hop.wait(self) -> Halt {
  if @from < @to { :starved } else { :blocked }
}

fn Hop.lag(self) -> Lag {
  if @from < @to { @shift.line.conveyors[@from].travel } else { @shift.line.conveyors[@to].backup }
}

// Returns the hop that leads to `from`. There is one if any wait of this kind there has a cause.
fn Hop.previous(self) -> Hop {
  Hop { shift: @shift, from: if @from < @to { @from - 1 } else { @from + 1 }, to: @from }
}

// Traces the waits in `lane` that come from the side that `sources` are on.
fn Hop.trace_lane(self, lane: [Loss], sources: [Loss]) -> List<Loss> {
  proved require accounts_for(@shift, @to, lane), every source in sources { @can_pass_on(source) }
  claim accounts_for(@shift, @to, result)
  claim every loss in result { loss.halt != @wait() or @picks_from(sources, loss) }
  claim if @wait() == :blocked { spreading(result, :starved) == spreading(lane, :starved) }

  var traced = List<Loss>()
  for done, loss in lane {
    invariant every earlier in traced { done > 0 and earlier.span.end <= lane[done - 1].span.end }
    invariant every span: Span { lost_time(traced, span) == lost_time(lane[..done], span) }

    if loss.halt == @wait() {
      parts = @split_by_cause(loss.span, sources)
      prove if @wait() == :blocked { spreading(parts, :starved) == [] }
      traced.append(parts)
    } else {
      traced.push(loss)
    }
  }

  traced
}

// Hands a wait from one source to the next until it ends.
fn Hop.split_by_cause(self, wait: Span, sources: [Loss]) -> List<Loss> {
  proved require every source in sources { @can_pass_on(source) }
  claim in_order(result)
  claim every span: Span { lost_time(result, span) == shared_time(wait, span) }
  claim every instant in wait.start..wait.end { has_instant(result, instant) }
  claim every loss in result {
    loss.halt == @wait() and is_within(loss.span, wait) and is_fair(@shift, @to, loss)
  }

  claim every loss in result { @picks_from(sources, loss) }

  var parts = List<Loss>(), start = wait.start
  while start < wait.end {
    invariant every span: Span {
      lost_time(parts, span) == max(min(start, span.end) - max(wait.start, span.start), 0)
    }

    next = @first_part(Span { start, end: wait.end }, sources)
    start = next.span.end
    parts.push(next)
  }

  parts
}

fn Hop.first_part(self, rest: Span, sources: [Loss]) -> Loss {
  proved require every source in sources { @can_pass_on(source) }
  claim result.span.start == rest.start and result.span.end <= rest.end
  claim result.halt == @wait() and is_fair(@shift, @to, result)
  claim @picks_from(sources, result)

  lag = @lag()
  best = best_fit(sources, lag, rest.start)
    else return Loss { halt: @wait(), span: @unlinked_part(rest, sources), via: none, origin: none }

  // A source's part ends when its effect has to have passed, or when the next one's is due.
  source = sources[best]
  var end = min(rest.end, source.span.end + lag.longest())
  if sources.get(best + 1) is some(next) { end = min(end, next.span.start + lag.likeliest()) }
  prove every at in rest.start..source.span.end + lag.longest() {
    if source.origin is some(origin) { is_relayed(@shift, origin.machine, @to, at) }
  } by {
    relays_onward(self, source, at)
  }

  Loss {
    halt: @wait(),
    span: Span { start: rest.start, end },
    via: source.span,
    origin: source.origin,
    held_until: source.span.end + lag.usual,
  }
}

// When no source fits the start of `rest`, it's unexplained until one that had already begun fits.
// A later stop doesn't count, since it can't be why a machine was already waiting.
fn Hop.unlinked_part(self, rest: Span, sources: [Loss]) -> Span {
  shortest = @lag().shortest()
  next = sources.get(sources.partition_point(source => source.span.start + shortest <= rest.start))
    else return rest

  // The logs can't show which came first if both were under way as the shift began.
  had_begun = next.span.start < rest.start or next.span.start == rest.start == @shift.span.start
  if not had_begun { return rest }
  Span { ..rest, end: min(rest.end, next.span.start + shortest) }
}

// Looks back one travel time from `at`, for the source that was under way then, or else the nearest
// one that fits. A tie goes to the earlier.
fn best_fit(sources: [Loss], lag: Lag, at: Instant) -> Size? {
  claim if result is some(best) {
    best < sources.size and fits_lag(sources[best].span, lag, at)
  }

  claim if result is none and in_order(sources) {
    every source in sources { not fits_lag(source.span, lag, at) }
  }

  then = at - lag.likeliest()
  later = sources.partition_point(source => source.span.start <= then)
  earlier_fits = later > 0 and fits_lag(sources[later - 1].span, lag, at)
  later_fits = later < sources.size and fits_lag(sources[later].span, lag, at)

  if earlier_fits and later_fits {
    is_earlier_nearer = then - sources[later - 1].span.end <= sources[later].span.start - then
    return if is_earlier_nearer { later - 1 } else { later }
  }

  if earlier_fits { later - 1 } else if later_fits { later } else { none }
}

// Says whether a stop could be why the machine across the conveyor is waiting at this instant.
fn fits_lag(stop: Span, lag: Lag, at: Instant) -> Bool {
  stop.start + lag.shortest() <= at < stop.end + lag.longest()
}
