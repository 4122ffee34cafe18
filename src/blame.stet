// Follows each wait along the line, one conveyor at a time, to the stop that began it.
part blame_rules, blame_lemmas

import ./lane { loss_at }
import ./line { Conveyor, Lag }
import ./shift { Halt, History, Shift, Stop }
import ./span { Instant, Span }

// An original cause. It's a planned stop if it has one of the plan's windows, and otherwise a
// fault. A fault's span is the one in its log, even if windows cut it.
pub data Origin { machine: Size, span: Span, window: Size? = none }

// A planned stop, the part of a fault between windows, or the part of a wait that has one cause.
pub data Loss {
  halt: Halt,
  span: Span,
  // The neighbor's stop that brought this one on. It may itself be unexplained.
  via: Span?,
  // A fault or a planned stop is its own origin, and an unexplained wait has none.
  origin: Origin?,
  // When the end of `via` is due here, even if a stop of this machine's own cut the wait short.
  held_until: Int? = none,
}

// Returns a lane for each machine, which has its losses in order of time.
pub fn lanes_of(shift: Shift) -> List<List<Loss>> {
  claim result.size == shift.histories.size
  claim is_traced(shift, result)

  // How long a fault only passes on an earlier one is judged without the plan.
  var planless = List.filled(shift.histories.size, List<Loss>())
  if shift.has_plan() {
    planless = trace_line(Shift { ..shift, plan: none }, planless)
  }

  trace_line(shift, planless)
}

// `planless` has the same lanes as they are without the plan, or empty ones if there's no plan.
fn trace_line(shift: Shift, planless: [List<Loss>]) -> List<List<Loss>> {
  proved require planless.size == shift.histories.size
  proved require every machine, lane in planless { is_planless(shift, machine, lane) }
  claim is_traced(shift, result)

  var lanes = List<List<Loss>>()
  for machine in 0..shift.histories.size {
    invariant lanes.size == machine
      and every done, lane in lanes { accounts_for(shift, done, lane) }

    lanes.push(untraced(shift, machine))
  }

  // Each sweep goes the way that its kind of wait spreads, so the neighbor is always traced first.
  conveyors = shift.line.conveyors.size
  var felt = copy lanes[0]
  for from in 0..conveyors {
    invariant lanes.size == conveyors + 1
      and every machine, lane in lanes { accounts_for(shift, machine, lane) }
    invariant every i in 1..from + 1 { follows(shift, i - 1, i, lanes[i - 1], lanes[i]) }

    // `felt` is the last lane that was traced, as the machines beyond it feel it.
    invariant is_felt(shift, from, :starved, lanes[from], felt)

    (lanes[from + 1], felt) = Hop { shift, from, to: from + 1 }.cross(lanes, planless, felt)
  }

  felt = lanes[conveyors]
  for to in reverse 0..conveyors {
    invariant every i in to + 1..lanes.size { follows(shift, i, i - 1, lanes[i], lanes[i - 1]) }
    invariant is_felt(shift, to, :blocked, lanes[to], felt)

    (lanes[to], felt) = Hop { shift, from: to + 1, to }.cross(lanes, planless, felt)
  }

  lanes
}

// Returns a lane in which every wait is still unexplained.
fn untraced(shift: Shift, machine: Size) -> List<Loss> {
  claim accounts_for(shift, machine, result)

  var lane = List<Loss>()
  stops = shift.histories[machine].stops
  for done, stop in stops {
    invariant every view: Span { lost_time(lane, view) == stopped_time(stops[..done], view) }

    add_stop(edit lane, shift, machine, stop)
  }

  lane
}

// Cuts a logged stop wherever a window begins or ends.
fn add_stop(edit lane: List<Loss>, shift: Shift, machine: Size, stop: Stop) {
  proved require machine < shift.histories.size, shift.histories[machine].stops.has(stop)
  proved require is_right_so_far(shift, machine, lane), ends_by(lane, stop.span.start)
  claim is_right_so_far(shift, machine, lane) and ends_by(lane, stop.span.end)
  claim every view: Span {
    lost_time(lane, view) == lost_time(old lane, view) + shared_time(stop.span, view)
  }

  var start = stop.span.start
  while start < stop.span.end {
    invariant stop.span.start <= start <= stop.span.end
    invariant is_right_so_far(shift, machine, lane) and ends_by(lane, start)
    invariant if stop.span.start < start < stop.span.end {
      is_covered(shift, machine, start - 1) or is_covered(shift, machine, start)
    }

    invariant every view: Span {
      lost_time(lane, view)
        == lost_time(old lane, view)
          + max(min(start, view.end) - max(stop.span.start, view.start), 0)
    }

    cover = shift.cover(machine, start)
    span = Span { start, end: min(stop.span.end, cover.until) }
    if cover.window is some(window) {
      add_planned(edit lane, machine, span, window)
    } else {
      lane.push(unplanned_part(machine, stop, span))
    }

    start = span.end
  }
}

fn unplanned_part(machine: Size, stop: Stop, span: Span) -> Loss {
  origin: Origin? = if stop.halt is :faulted { Origin { machine, span: stop.span } } else { none }
  Loss { halt: stop.halt, span, via: none, origin }
}

// A planned stop goes on through a change of state, for as long as it's under the same window.
fn add_planned(edit lane: List<Loss>, machine: Size, added: Span, window: Size) {
  var span = added
  if lane.last() is some(last) and last.span.end == added.start and last.origin?.window == window {
    span = Span { start: last.span.start, end: added.end }
    _ = lane.pop()
  }

  lane.push(Loss { halt: :planned, span, via: none, origin: Origin { machine, span, window } })
}

// One conveyor, crossed in one direction: a stop at `from` makes `to` wait.
type Hop { shift: read Shift, from: Size, to: Size }
  where (to == from + 1 or from == to + 1) and max(from, to) <= shift.line.conveyors.size

fn Hop.wait(self) -> Halt {
  if @from < @to { :starved } else { :blocked }
}

fn Hop.lag(self) -> Lag {
  if @from < @to { @shift.line.conveyors[@from].travel } else { @shift.line.conveyors[@to].backup }
}

// Takes the lane of `from` as it's `felt`, and returns that of `to`, both as traced and as felt.
fn Hop.cross(
  self,
  lanes: [List<Loss>],
  planless: [List<Loss>],
  felt: [Loss],
) -> (List<Loss>, List<Loss>) {
  proved require lanes.size == planless.size == @shift.histories.size
  proved require accounts_for(@shift, @to, lanes[@to]), accounts_for(@shift, @from, lanes[@from])
  proved require is_planless(@shift, @to, planless[@to])
  proved require is_felt(@shift, @from, @wait(), lanes[@from], felt)
  claim accounts_for(@shift, @to, result.0) and is_felt(@shift, @to, @wait(), result.0, result.1)
  claim follows(@shift, @from, @to, lanes[@from], result.0)
  claim if @wait() == :blocked {
    spreading(result.0, :starved) == spreading(lanes[@to], :starved)
  }

  proof felt_can_be_passed_on(self, lanes[@from], felt)
  sources = @passed_on(felt)
  traced = @trace_lane(lanes[@to], sources)
  prove every loss in traced {
    if loss.halt == @wait() { @links(lanes[@from], loss) }
  } by {
    picked_is_linked(self, lanes[@from], felt, sources, loss)
  }

  next = @as_if_waiting(traced, planless[@to], sources)
  (traced, next)
}

// Traces the waits in `lane` that come from the side that `sources` are on.
fn Hop.trace_lane(self, lane: [Loss], sources: [Loss]) -> List<Loss> {
  proved require accounts_for(@shift, @to, lane), every source in sources { @can_pass_on(source) }
  claim accounts_for(@shift, @to, result)
  claim every loss in result { loss.halt != @wait() or @picks_from(sources, loss) }
  claim if @wait() == :blocked { spreading(result, :starved) == spreading(lane, :starved) }

  var traced = List<Loss>()
  for done, loss in lane {
    invariant every earlier in traced { done > 0 and earlier.span.end <= lane[done - 1].span.end }
    invariant every window: Span { lost_time(traced, window) == lost_time(lane[..done], window) }

    if loss.halt == @wait() {
      parts = @split_by_cause(loss.span, sources)
      prove if @wait() == :blocked { spreading(parts, :starved) == [] }
      traced.append(parts)
    } else {
      traced.push(loss)
    }
  }

  traced
}

// Returns the traced `lane` as the machines beyond it feel it. For as long as a fault only passes
// on an earlier one without the plan, it's traced as a wait, so no window can hand it their waits.
fn Hop.as_if_waiting(self, lane: [Loss], planless: [Loss], sources: [Loss]) -> List<Loss> {
  proved require accounts_for(@shift, @to, lane), is_planless(@shift, @to, planless)
  proved require every source in sources { @can_pass_on(source) }
  claim is_felt(@shift, @to, @wait(), lane, result)

  var felt = List<Loss>()
  for done, loss in lane {
    invariant in_order(felt)
      and every part in felt { done > 0 and part.span.end <= lane[done - 1].span.end }

    if @passes_on_until(loss, planless) is some(until) and loss.span.start < until {
      felt.append(@wait_instead(loss, until, sources))
    } else {
      felt.push(loss)
    }
  }

  felt
}

// Whatever the plan, nothing holds the fault's waits after `until`.
fn Hop.wait_instead(self, fault: Loss, until: Int, sources: [Loss]) -> List<Loss> {
  proved require every source in sources { @can_pass_on(source) }
  proved require fault.span.start < until, fault.halt == :faulted, is_fair(@shift, @to, fault)
  claim in_order(result)
  claim every instant in fault.span.start..fault.span.end { has_instant(result, instant) }
  claim every part in result {
    is_within(part.span, fault.span)
      and is_fair(@shift, @to, part)
      and (part.halt == @wait() or (part.halt == :faulted and part.origin == fault.origin))
  }

  waits = @split_by_cause(Span { ..fault.span, end: min(until, fault.span.end) }, sources)
  var parts =
    waits.map(wait => Loss { ..wait, held_until: wait.held_until.map(held => min(held, until)) })
  if until < fault.span.end {
    parts.push(Loss { ..fault, span: Span { ..fault.span, start: until } })
  }

  parts
}

// If this is part of a fault that cut short a wait, returns how long the wait's cause holds.
fn Hop.passes_on_until(self, loss: Loss, planless: [Loss]) -> Int? {
  proved require is_right(@shift, @to, loss), is_planless(@shift, @to, planless)
  claim if result is not none {
    loss.halt == :faulted and every instant in loss.span.start..loss.span.end {
      stands_in(@shift, @to, @wait(), instant)
    }
  }

  if loss.halt is not :faulted { return none }
  before = try loss_at(planless, (try loss.origin).span.start - 1)
  if before.halt == @wait() and before.origin is not none { before.held_until } else { none }
}

// Returns the neighbor's stops as they're felt across the conveyor. If it faults or begins a
// planned stop while it's already waiting, `to` would have waited anyway, so the first cause runs
// on for as long as it would still have held the neighbor.
fn Hop.passed_on(self, neighbor: [Loss]) -> List<Loss> {
  proved require every loss in neighbor {
    if is_original(loss.halt) or loss.halt == @wait() { @can_pass_on(loss) }
  }

  claim every source in result { @can_pass_on(source) }
  claim every source in result {
    runs_through(spreading(neighbor, @wait()), source.origin, source.span)
  }

  claim if in_order(neighbor) { in_order(result) and covers(result, neighbor, @wait()) }

  var sources = List<Loss>()
  for done, loss in neighbor {
    invariant if in_order(neighbor) {
      in_order(sources)
        and every source in sources { done > 0 and source.span.end <= neighbor[done - 1].span.end }
    }

    // A neighbor that waits the other way is waiting for `to`, so it can't be the cause.
    if loss.halt.is_wait() and loss.halt != @wait() { continue }

    var start = loss.span.start
    if sources.last() is some(last) and runs_on_until(last, loss) is some(end) {
      sources[sources.size - 1] = Loss {
        ..last,
        span: Span { start: last.span.start, end },
        held_until: hold_after(last, loss),
      }

      start = end
    }

    if start < loss.span.end {
      sources.push(Loss { ..loss, span: Span { start, end: loss.span.end } })
    }
  }

  sources
}

spec fn Hop.can_pass_on(self, source: Loss) -> Bool {
  is_fair(@shift, @from, source)
    and (is_original(source.halt) or source.halt == @wait())
    and every instant in source.span.start..source.span.end {
      could_hold(@shift, @from, @to, instant)
    }
}

// Returns how far into a machine's `next` loss the cause of its `last` one reaches, if at all.
fn runs_on_until(last: Loss, next: Loss) -> Instant? {
  cause = try last.origin
  if last.span.end != next.span.start { return none }
  if next.origin == cause { return next.span.end }

  end = min(try last.held_until, next.span.end)
  if not next.halt.is_wait() and end > next.span.start { end } else { none }
}

// A further wait for the same cause may lengthen its hold, but never shortens it.
fn hold_after(last: Loss, next: Loss) -> Int? {
  if next.halt.is_wait() and next.held_until is some(until) {
    max(until, last.held_until else until)
  } else {
    last.held_until
  }
}

// Hands a wait from one source to the next until it ends.
fn Hop.split_by_cause(self, wait: Span, sources: [Loss]) -> List<Loss> {
  proved require every source in sources { @can_pass_on(source) }
  claim in_order(result)
  claim every window: Span { lost_time(result, window) == shared_time(wait, window) }
  claim every instant in wait.start..wait.end { has_instant(result, instant) }
  claim every loss in result {
    loss.halt == @wait() and is_within(loss.span, wait) and is_fair(@shift, @to, loss)
  }

  claim every loss in result { @picks_from(sources, loss) }

  var parts = List<Loss>(), start = wait.start
  while start < wait.end {
    invariant every window: Span {
      lost_time(parts, window) == max(min(start, window.end) - max(wait.start, window.start), 0)
    }

    next = @first_part(Span { start, end: wait.end }, sources)
    start = next.span.end
    parts.push(next)
  }

  parts
}

fn Hop.first_part(self, rest: Span, sources: [Loss]) -> Loss {
  proved require every source in sources { @can_pass_on(source) }
  claim result.span.start == rest.start and result.span.end <= rest.end
  claim result.halt == @wait() and is_fair(@shift, @to, result)
  claim @picks_from(sources, result)

  lag = @lag()
  best = best_fit(sources, lag, rest.start)
    else return Loss { halt: @wait(), span: @unlinked_part(rest, sources), via: none, origin: none }

  // A source's part ends when its effect has to have passed, or when the next one's is due.
  source = sources[best]
  var end = min(rest.end, source.span.end + lag.longest())
  if sources.get(best + 1) is some(next) { end = min(end, next.span.start + lag.likeliest()) }
  prove every at in rest.start..source.span.end + lag.longest() {
    if source.origin is some(origin) { is_relayed(@shift, origin.machine, @to, at) }
  } by {
    relays_onward(self, source, at)
  }

  Loss {
    halt: @wait(),
    span: Span { start: rest.start, end },
    via: source.span,
    origin: source.origin,
    held_until: source.span.end + lag.usual,
  }
}

// When no source fits the start of `rest`, it's unexplained until one that had already begun fits.
// A later stop doesn't count, since it can't be why a machine was already waiting.
fn Hop.unlinked_part(self, rest: Span, sources: [Loss]) -> Span {
  shortest = @lag().shortest()
  next = sources.get(sources.partition_point(source => source.span.start + shortest <= rest.start))
    else return rest

  // The logs can't show which came first if both were under way as the shift began.
  had_begun = next.span.start < rest.start or next.span.start == rest.start == @shift.span.start
  if not had_begun { return rest }
  Span { ..rest, end: min(rest.end, next.span.start + shortest) }
}

// Looks back one travel time from `at`, for the source that was under way then, or else the nearest
// one that fits. A tie goes to the earlier.
fn best_fit(sources: [Loss], lag: Lag, at: Instant) -> Size? {
  claim if result is some(best) {
    best < sources.size and can_be_felt(sources[best].span, lag, at)
  }

  claim if result is none and in_order(sources) {
    every source in sources { not can_be_felt(source.span, lag, at) }
  }

  then = at - lag.likeliest()
  later = sources.partition_point(source => source.span.start <= then)
  earlier_fits = later > 0 and can_be_felt(sources[later - 1].span, lag, at)
  later_fits = later < sources.size and can_be_felt(sources[later].span, lag, at)

  if earlier_fits and later_fits {
    is_earlier_nearer = then - sources[later - 1].span.end <= sources[later].span.start - then
    return if is_earlier_nearer { later - 1 } else { later }
  }

  if earlier_fits { later - 1 } else if later_fits { later } else { none }
}

fn can_be_felt(stop: Span, lag: Lag, at: Instant) -> Bool {
  stop.start + lag.shortest() <= at < stop.end + lag.longest()
}
