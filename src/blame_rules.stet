// What it means for blame to be right, in terms that use none of the code that assigns it.
part of blame

pub spec fn in_order(lane: [Loss]) -> Bool {
  every i in 0..lane.size, j in 0..i { lane[j].span.end <= lane[i].span.start }
}

pub spec fn shared_time(a: Span, b: Span) -> Int {
  max(min(a.end, b.end) - max(a.start, b.start), 0)
}

pub spec fn lost_time(lane: [Loss], window: Span) -> Int {
  lane.sum(loss => shared_time(loss.span, window))
}

pub spec fn stopped_time(stops: [Stop], window: Span) -> Int {
  stops.sum(stop => shared_time(stop.span, window))
}

spec fn is_within(inner: Span, outer: Span) -> Bool {
  outer.start <= inner.start and inner.end <= outer.end
}

// The machine's log has it in this state for the whole span.
spec fn is_logged(shift: Shift, machine: Int, halt: Halt, span: Span) -> Bool {
  0 <= machine < shift.histories.size and any stop in shift.histories[machine].stops {
    stop.halt == halt and is_within(span, stop.span)
  }
}

// The fault is one whole stop in its machine's log, so it began when the log says that it did.
spec fn is_logged_fault(shift: Shift, fault: Origin) -> Bool {
  fault.machine < shift.histories.size and any stop in shift.histories[fault.machine].stops {
    stop.halt == :faulted and stop.span == fault.span
  }
}

// The least time in which a stop at one machine can be felt at another.
spec fn soonest(conveyors: [Conveyor], from: Int, to: Int) -> Int {
  claim if 0 <= from <= conveyors.size and 0 <= to <= conveyors.size and from != to { result > 0 }

  if 0 <= from <= to <= conveyors.size {
    conveyors[from..to].sum(belt => max(belt.travel.usual - belt.travel.slack, 1))
  } else if 0 <= to <= from <= conveyors.size {
    conveyors[to..from].sum(belt => max(belt.backup.usual - belt.backup.slack, 1))
  } else {
    0
  }
}

// The most time that it can take.
spec fn latest(conveyors: [Conveyor], from: Int, to: Int) -> Int {
  if 0 <= from <= to <= conveyors.size {
    conveyors[from..to].sum(belt => max(belt.travel.usual, 1) + belt.travel.slack)
  } else if 0 <= to <= from <= conveyors.size {
    conveyors[to..from].sum(belt => max(belt.backup.usual, 1) + belt.backup.slack)
  } else {
    0
  }
}

spec fn blames_the_right_side(machine: Int, loss: Loss) -> Bool {
  fault = loss.origin else return loss.halt != :faulted
  match loss.halt {
    :faulted | :planned => fault.machine == machine
    :starved => fault.machine < machine
    :blocked => fault.machine > machine
  }
}

// A wait's cause may be passed on after the wait has ended, so the rules cover that time too.
spec fn blamed_until(loss: Loss) -> Int { max(loss.span.end, loss.held_until else loss.span.end) }

spec fn blames_a_fault_that_fits(shift: Shift, machine: Int, loss: Loss) -> Bool {
  fault = loss.origin else return true
  longest = latest(shift.line.conveyors, fault.machine, machine)
  is_logged_fault(shift, fault)
    and (loss.halt == :faulted or fault.span.start < loss.span.start)
    and fault.span.start + soonest(shift.line.conveyors, fault.machine, machine) <= loss.span.start
    and blamed_until(loss) <= fault.span.end + longest
}

// Each machine between the two stood when it had to, for a stop at `from` to hold `to` at this
// instant.
spec fn is_relayed(shift: Shift, from: Int, to: Int, at: Int) -> Bool {
  every between in min(from, to) + 1..max(from, to) {
    not no_logged_stop_fits(shift, between, to, at)
  }
}

spec fn skips_no_machine(shift: Shift, machine: Int, loss: Loss) -> Bool {
  fault = loss.origin else return true
  every at in loss.span.start..blamed_until(loss) { is_relayed(shift, fault.machine, machine, at) }
}

spec fn is_fair(shift: Shift, machine: Int, loss: Loss) -> Bool {
  blames_the_right_side(machine, loss)
    and blames_a_fault_that_fits(shift, machine, loss)
    and skips_no_machine(shift, machine, loss)
}

spec fn has_neighbor(shift: Shift, machine: Int, wait: Halt) -> Bool {
  (wait == :starved and machine > 0) or (wait == :blocked and machine + 1 < shift.histories.size)
}

// The lane has each instant that the machine stood exactly once, in its logged state, fairly
// blamed. Each of its faults is its own origin.
spec fn accounts_for(shift: Shift, machine: Int, lane: [Loss]) -> Bool {
  0 <= machine < shift.histories.size
    and in_order(lane)
    and (every window: Span {
      lost_time(lane, window) == stopped_time(shift.histories[machine].stops, window)
    })
    and every loss in lane {
      is_logged(shift, machine, loss.halt, loss.span)
        and is_fair(shift, machine, loss)
        and (loss.halt != :faulted or loss.origin?.span == loss.span)
        and (loss.via is none or has_neighbor(shift, machine, loss.halt))
    }
}

// The kind of wait that a stop at `from` can bring on at `to`.
spec fn wait_between(from: Int, to: Int) -> Halt {
  if from < to { :starved } else { :blocked }
}

// The losses that can make a neighbor wait in this way.
spec fn spreading(lane: [Loss], wait: Halt) -> [Loss] {
  lane.filter(loss => loss.halt == :faulted or loss.halt == wait)
}

spec fn stood_for(losses: [Loss], origin: Origin?, instant: Int) -> Bool {
  any loss in losses {
    loss.span.start <= instant < loss.span.end and loss.origin == origin
  }
}

spec fn stood_for_or_faulted(losses: [Loss], origin: Origin?, instant: Int) -> Bool {
  any loss in losses {
    loss.span.start <= instant < loss.span.end and (loss.origin == origin or loss.halt == :faulted)
  }
}

// The machine stood for all of `span`. That began with this origin, and nothing else came into it
// but the machine's own faults.
spec fn is_one_stop(losses: [Loss], origin: Origin?, span: Span) -> Bool {
  stood_for(losses, origin, span.start)
    and every instant in span.start..span.end { stood_for_or_faulted(losses, origin, instant) }
}

// A stop at `from` that lasted for `span` could be why `to` was waiting at this instant.
spec fn fits(shift: Shift, from: Int, to: Int, span: Span, at: Int) -> Bool {
  span.start + soonest(shift.line.conveyors, from, to) <= at
    and at < span.end + latest(shift.line.conveyors, from, to)
}

spec fn no_logged_stop_fits(shift: Shift, from: Int, to: Int, at: Int) -> Bool {
  0 <= from < shift.histories.size and every stop in shift.histories[from].stops {
    (stop.halt != :faulted and stop.halt != wait_between(from, to))
      or not fits(shift, from, to, stop.span, at)
  }
}

// If both are under way as the shift begins, the stop counts as the earlier.
spec fn began_before(shift: Shift, stop: Span, wait: Span) -> Bool {
  stop.start < wait.start or (stop.start == shift.span.start and wait.start == shift.span.start)
}

// The stop began before this stretch of waiting, and fits some instant of it.
spec fn comes_to_fit(shift: Shift, from: Int, to: Int, stop: Span, wait: Span) -> Bool {
  began_before(shift, stop, wait)
    and any at in wait.start..wait.end { fits(shift, from, to, stop, at) }
}

spec fn no_logged_stop_comes_to_fit(shift: Shift, from: Int, to: Int, wait: Span) -> Bool {
  0 <= from < shift.histories.size and every stop in shift.histories[from].stops {
    (stop.halt != :faulted and stop.halt != wait_between(from, to))
      or not comes_to_fit(shift, from, to, stop.span, wait)
  }
}

// A wait at `to` takes its origin from a stop at `from` that fits the conveyor between them. It's
// left with no link only if nothing in that machine's log fits its start, and only for as long as
// no earlier stop there fits. `causes` are the losses at `from` that can spread to `to`.
spec fn is_linked(shift: Shift, from: Int, to: Int, causes: [Loss], wait: Loss) -> Bool {
  via = wait.via
    else return wait.origin is none
      and no_logged_stop_fits(shift, from, to, wait.span.start)
      and no_logged_stop_comes_to_fit(shift, from, to, wait.span)
  is_one_stop(causes, wait.origin, via)
    and fits(shift, from, to, via, wait.span.start)
    and fits(shift, from, to, via, wait.span.end - 1)
}

spec fn follows(shift: Shift, from: Int, to: Int, neighbor: [Loss], lane: [Loss]) -> Bool {
  wait = wait_between(from, to)
  every loss in spreading(lane, wait) {
    loss.halt == :faulted or is_linked(shift, from, to, spreading(neighbor, wait), loss)
  }
}

// All of the rules above, for a whole line.
pub spec fn is_traced(shift: Shift, lanes: [List<Loss>]) -> Bool {
  lanes.size == shift.histories.size
    and (every machine, lane in lanes { accounts_for(shift, machine, lane) })
    and (every to in 1..lanes.size { follows(shift, to - 1, to, lanes[to - 1], lanes[to]) })
    and (every from in 1..lanes.size {
      follows(shift, from, from - 1, lanes[from], lanes[from - 1])
    })
}
