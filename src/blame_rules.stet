// What it means for blame to be right, in terms that use none of the code that assigns it.
part of blame

pub spec fn in_order(lane: [Loss]) -> Bool {
  every i in 0..lane.size, j in 0..i { lane[j].span.end <= lane[i].span.start }
}

pub spec fn is_same_or_earlier(a: Origin?, b: Origin?) -> Bool {
  a is some(first)
    and b is some(second)
    and (first == second or first.span.start < second.span.start)
}

// No other fault comes between two parts of one fault.
pub spec fn has_faults_in_order(lane: [Loss]) -> Bool {
  every i in 0..lane.size, j in 0..=i {
    lane[j].halt != :faulted
      or lane[i].halt != :faulted
      or is_same_or_earlier(lane[j].origin, lane[i].origin)
  }
}

pub spec fn shared_time(a: Span, b: Span) -> Int {
  max(min(a.end, b.end) - max(a.start, b.start), 0)
}

pub spec fn lost_time(lane: [Loss], span: Span) -> Int {
  lane.sum(loss => shared_time(loss.span, span))
}

pub spec fn stopped_time(stops: [Stop], span: Span) -> Int {
  stops.sum(stop => shared_time(stop.span, span))
}

spec fn is_within(inner: Span, outer: Span) -> Bool {
  outer.start <= inner.start and inner.end <= outer.end
}

// The machine's log has it in this state for the whole span.
spec fn is_logged(shift: Shift, machine: Int, halt: Halt, span: Span) -> Bool {
  0 <= machine < shift.histories.size and any stop in shift.histories[machine].stops {
    stop.halt == halt and is_within(span, stop.span)
  }
}

spec fn is_covered(shift: Shift, machine: Int, at: Int) -> Bool {
  not shift.is_under(machine, at, none)
}

// The machine stood for the whole span, in whatever states, and was under this window throughout.
spec fn is_planned(shift: Shift, machine: Int, window: Size, span: Span) -> Bool {
  0 <= machine < shift.histories.size and every at in span.start..span.end {
    shift.is_under(machine, at, window)
      and any stop in shift.histories[machine].stops { stop.span.start <= at < stop.span.end }
  }
}

// A machine's standing is a planned stop just while a window covers it, and otherwise is as logged.
spec fn has_right_state(shift: Shift, machine: Int, loss: Loss) -> Bool {
  if loss.halt == :planned {
    return loss.origin?.window is some(window) and is_planned(shift, machine, window, loss.span)
  }

  is_logged(shift, machine, loss.halt, loss.span)
    and every at in loss.span.start..loss.span.end { not is_covered(shift, machine, at) }
}

// A fault is one whole stop in its machine's log, so it began when the log says that it did.
spec fn really_happened(shift: Shift, origin: Origin) -> Bool {
  if origin.window is some(window) {
    return is_planned(shift, origin.machine, window, origin.span)
  }

  origin.machine < shift.histories.size and any stop in shift.histories[origin.machine].stops {
    stop.halt == :faulted and stop.span == origin.span
  }
}

// Faulted time is never excused, and is all of its fault except where a window cuts it.
spec fn is_its_own_origin(shift: Shift, machine: Int, loss: Loss) -> Bool {
  origin = loss.origin else return false
  if loss.halt == :planned { return origin.span == loss.span }
  origin.window is none
    and (loss.span.start == origin.span.start or is_covered(shift, machine, loss.span.start - 1))
    and (loss.span.end == origin.span.end or is_covered(shift, machine, loss.span.end))
}

spec fn is_original(halt: Halt) -> Bool { halt == :faulted or halt == :planned }

// The least time in which a stop at one machine can be felt at another.
spec fn soonest(conveyors: [Conveyor], from: Int, to: Int) -> Int {
  claim if 0 <= from <= conveyors.size and 0 <= to <= conveyors.size and from != to { result > 0 }

  if 0 <= from <= to <= conveyors.size {
    conveyors[from..to].sum(belt => max(belt.travel.usual - belt.travel.slack, 1))
  } else if 0 <= to <= from <= conveyors.size {
    conveyors[to..from].sum(belt => max(belt.backup.usual - belt.backup.slack, 1))
  } else {
    0
  }
}

// The most time that it can take.
spec fn latest(conveyors: [Conveyor], from: Int, to: Int) -> Int {
  if 0 <= from <= to <= conveyors.size {
    conveyors[from..to].sum(belt => max(belt.travel.usual, 1) + belt.travel.slack)
  } else if 0 <= to <= from <= conveyors.size {
    conveyors[to..from].sum(belt => max(belt.backup.usual, 1) + belt.backup.slack)
  } else {
    0
  }
}

spec fn blames_the_right_side(machine: Int, loss: Loss) -> Bool {
  origin = loss.origin else return not is_original(loss.halt)
  match loss.halt {
    :faulted | :planned => origin.machine == machine
    :starved => origin.machine < machine
    :blocked => origin.machine > machine
  }
}

// A wait's cause may be passed on after the wait has ended, so the rules cover that time too.
spec fn blamed_until(loss: Loss) -> Int { max(loss.span.end, loss.held_until else loss.span.end) }

spec fn blames_a_stop_that_fits(shift: Shift, machine: Int, loss: Loss) -> Bool {
  origin = loss.origin else return true
  longest = latest(shift.line.conveyors, origin.machine, machine)
  really_happened(shift, origin)
    and (is_original(loss.halt) or origin.span.start < loss.span.start)
    and origin.span.start + soonest(shift.line.conveyors, origin.machine, machine)
      <= loss.span.start
    and blamed_until(loss) <= origin.span.end + longest
}

// Each machine between the two stood when it had to, for a stop at `from` to hold `to` at this
// instant.
spec fn is_relayed(shift: Shift, from: Int, to: Int, at: Int) -> Bool {
  every between in min(from, to) + 1..max(from, to) { not no_stop_fits(shift, between, to, at) }
}

spec fn skips_no_machine(shift: Shift, machine: Int, loss: Loss) -> Bool {
  origin = loss.origin else return true
  every at in loss.span.start..blamed_until(loss) { is_relayed(shift, origin.machine, machine, at) }
}

spec fn is_fair(shift: Shift, machine: Int, loss: Loss) -> Bool {
  blames_the_right_side(machine, loss)
    and blames_a_stop_that_fits(shift, machine, loss)
    and skips_no_machine(shift, machine, loss)
}

spec fn has_neighbor(shift: Shift, machine: Int, wait: Halt) -> Bool {
  (wait == :starved and machine > 0) or (wait == :blocked and machine + 1 < shift.histories.size)
}

// The loss is in the right state and fairly blamed. Unless it's a wait, it's its own origin.
spec fn is_right(shift: Shift, machine: Int, loss: Loss) -> Bool {
  has_right_state(shift, machine, loss)
    and is_fair(shift, machine, loss)
    and (not is_original(loss.halt) or is_its_own_origin(shift, machine, loss))
    and (loss.via is none or has_neighbor(shift, machine, loss.halt))
}

// The lane has each instant that the log has the machine standing exactly once, whatever the plan.
spec fn accounts_for(shift: Shift, machine: Int, lane: [Loss]) -> Bool {
  0 <= machine < shift.histories.size
    and in_order(lane)
    and (every span: Span {
      lost_time(lane, span) == stopped_time(shift.histories[machine].stops, span)
    })
    and every loss in lane { is_right(shift, machine, loss) }
}

// The kind of wait that a stop at `from` can bring on at `to`.
spec fn wait_between(from: Int, to: Int) -> Halt {
  if from < to { :starved } else { :blocked }
}

// The losses that can make a neighbor wait in this way.
spec fn spreading(lane: [Loss], wait: Halt) -> [Loss] {
  lane.filter(loss => is_original(loss.halt) or loss.halt == wait)
}

spec fn stood_for(losses: [Loss], origin: Origin?, instant: Int) -> Bool {
  any loss in losses {
    loss.span.start <= instant < loss.span.end and loss.origin == origin
  }
}

spec fn stood_for_or_by_itself(losses: [Loss], origin: Origin?, instant: Int) -> Bool {
  any loss in losses {
    loss.span.start <= instant < loss.span.end and (loss.origin == origin or is_original(loss.halt))
  }
}

// The log has the machine faulted at this instant, by a fault that cut short a wait of this kind.
spec fn faulted_while_waiting(shift: Shift, machine: Int, wait: Halt, instant: Int) -> Bool {
  0 <= machine < shift.histories.size and any fault in shift.histories[machine].stops {
    fault.halt == :faulted
      and fault.span.start <= instant < fault.span.end
      and any before in shift.histories[machine].stops {
        before.halt == wait and before.span.start < fault.span.start <= before.span.end
      }
  }
}

// With a plan, such a fault may stand in for the wait, and pass on whatever reaches it.
spec fn stands_in(shift: Shift, machine: Int, wait: Halt, instant: Int) -> Bool {
  shift.plan is not none and faulted_while_waiting(shift, machine, wait, instant)
}

// `from` stood for all of `span`. That began with this origin, or in a fault that stands in for a
// wait, and nothing else came into it but the machine's own faults and planned stops.
spec fn is_one_stop(
  shift: Shift,
  from: Int,
  to: Int,
  losses: [Loss],
  origin: Origin?,
  span: Span,
) -> Bool {
  (stood_for(losses, origin, span.start)
      or stands_in(shift, from, wait_between(from, to), span.start))
    and every instant in span.start..span.end { stood_for_or_by_itself(losses, origin, instant) }
}

// A stop at `from` that lasted for `span` could be why `to` was waiting at this instant.
spec fn fits(shift: Shift, from: Int, to: Int, span: Span, at: Int) -> Bool {
  span.start + soonest(shift.line.conveyors, from, to) <= at
    and at < span.end + latest(shift.line.conveyors, from, to)
}

// At this instant `from` stood in a way that can spread to `to`: it was faulted, waiting the same
// way, or under a window.
spec fn could_hold(shift: Shift, from: Int, to: Int, instant: Int) -> Bool {
  0 <= from < shift.histories.size and any stop in shift.histories[from].stops {
    stop.span.start <= instant < stop.span.end
      and (stop.halt == :faulted
        or stop.halt == wait_between(from, to)
        or is_covered(shift, from, instant))
  }
}

spec fn no_stop_fits(shift: Shift, from: Int, to: Int, at: Int) -> Bool {
  conveyors = shift.line.conveyors
  every instant in at - latest(conveyors, from, to)..=at - soonest(conveyors, from, to) {
    not could_hold(shift, from, to, instant)
  }
}

// If both are under way as the shift begins, the stop counts as the earlier.
spec fn is_before(shift: Shift, instant: Int, wait: Span) -> Bool {
  instant < wait.start or (instant == shift.span.start and wait.start == shift.span.start)
}

// No stop that began before this stretch of waiting fits any instant of it.
spec fn no_stop_comes_to_fit(shift: Shift, from: Int, to: Int, wait: Span) -> Bool {
  conveyors = shift.line.conveyors
  first = wait.start - latest(conveyors, from, to)
  every instant in first..wait.end - soonest(conveyors, from, to) {
    not (is_before(shift, instant, wait) and could_hold(shift, from, to, instant))
  }
}

// A wait at `to` takes its origin from a stop at `from` that fits the conveyor between them. It's
// left with no link only if nothing in that machine's log fits its start, and only for as long as
// no earlier stop there fits. `causes` are the losses at `from` that can spread to `to`.
spec fn is_linked(shift: Shift, from: Int, to: Int, causes: [Loss], wait: Loss) -> Bool {
  via = wait.via
    else return wait.origin is none
      and no_stop_fits(shift, from, to, wait.span.start)
      and no_stop_comes_to_fit(shift, from, to, wait.span)
  is_one_stop(shift, from, to, causes, wait.origin, via)
    and fits(shift, from, to, via, wait.span.start)
    and fits(shift, from, to, via, wait.span.end - 1)
}

spec fn follows(shift: Shift, from: Int, to: Int, neighbor: [Loss], lane: [Loss]) -> Bool {
  wait = wait_between(from, to)
  every loss in spreading(lane, wait) {
    is_original(loss.halt) or is_linked(shift, from, to, spreading(neighbor, wait), loss)
  }
}

// All of the rules above, for a whole line.
pub spec fn is_traced(shift: Shift, lanes: [List<Loss>]) -> Bool {
  lanes.size == shift.histories.size
    and (every machine, lane in lanes { accounts_for(shift, machine, lane) })
    and (every to in 1..lanes.size { follows(shift, to - 1, to, lanes[to - 1], lanes[to]) })
    and (every from in 1..lanes.size {
      follows(shift, from, from - 1, lanes[from], lanes[from - 1])
    })
}

// The harm that a plan could do is to hide a breakdown. Whatever other windows there are, a machine
// that's faulted outside its own and the whole line's is charged, under the fault in its log.
pub proof fn no_breakdown_is_excused(
  shift: Shift,
  lanes: [List<Loss>],
  machine: Size,
  stop: Stop,
  at: Instant,
) {
  require is_traced(shift, lanes), machine < lanes.size
  require shift.histories[machine].stops.has(stop), stop.halt == :faulted, stop.span.has(at)
  require if shift.plan is some(given) {
    every window in given.windows {
      not window.span.has(at) or (window.machine is some(other) and other != machine)
    }
  }

  claim any loss in lanes[machine] {
    loss.span.has(at)
      and loss.halt == :faulted
      and loss.origin == Origin { machine, span: stop.span, window: none }
  }

  prove lost_time(lanes[machine], Span { start: at, end: at + 1 }) > 0
  prove not is_covered(shift, machine, at)
  prove every other in shift.histories[machine].stops { not other.span.has(at) or other == stop }
  prove every loss in lanes[machine] {
    if loss.span.has(at) { loss.halt == :faulted and loss.origin?.span == stop.span }
  }
}
