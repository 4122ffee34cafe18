// Steps toward the claims in blame.stet. None of this is a rule in itself.
part of blame

// What holds of a lane while its stops are being added, before any wait is traced.
spec fn is_right_so_far(shift: Shift, machine: Int, lane: [Loss]) -> Bool {
  in_order(lane) and every loss in lane { is_right(shift, machine, loss) }
}

spec fn ends_by(lane: [Loss], at: Int) -> Bool {
  every loss in lane { loss.span.end <= at }
}

// What `as_if_waiting` needs to know of a machine's lane without the plan.
spec fn is_planless(shift: Shift, machine: Int, lane: [Loss]) -> Bool {
  every loss in lane {
    shift.plan is not none and is_logged(shift, machine, loss.halt, loss.span)
  }
}

// All through `part`, the lane has the same state and origin, or a fault that stands in for it.
spec fn is_part_of(shift: Shift, machine: Int, wait: Halt, lane: [Loss], part: Loss) -> Bool {
  is_fair(shift, machine, part) and every instant in part.span.start..part.span.end {
    any loss in lane {
      loss.span.start <= instant < loss.span.end
        and ((loss.halt == part.halt and loss.origin == part.origin)
          or (loss.halt == :faulted
            and part.halt == wait
            and stands_in(shift, machine, wait, instant)))
    }
  }
}

// `felt` is the lane, except that faults may have been traced as waits.
spec fn is_felt(shift: Shift, machine: Int, wait: Halt, lane: [Loss], felt: [Loss]) -> Bool {
  in_order(felt)
    and covers(felt, lane, wait)
    and every part in felt { is_part_of(shift, machine, wait, lane, part) }
}

// Like `is_one_stop`, but for a lane as it's felt, where the stop always begins with its origin.
spec fn runs_through(losses: [Loss], origin: Origin?, span: Span) -> Bool {
  stood_for(losses, origin, span.start)
    and every instant in span.start..span.end { stood_for_or_by_itself(losses, origin, instant) }
}

spec fn Hop.links(self, neighbor: [Loss], wait: Loss) -> Bool {
  is_linked(@shift, @from, @to, spreading(neighbor, @wait()), wait)
}

// Like `links`, but in terms of the stops that `passed_on` returned.
spec fn Hop.picks_from(self, sources: [Loss], wait: Loss) -> Bool {
  via = wait.via
    else return wait.origin is none
      and (not in_order(sources) or every source in sources {
        not fits(@shift, @from, @to, source.span, wait.span.start)
          and not comes_to_fit(@shift, @from, @to, source.span, wait.span)
      })

  (any source in sources { source.span == via and source.origin == wait.origin })
    and fits(@shift, @from, @to, via, wait.span.start)
    and fits(@shift, @from, @to, via, wait.span.end - 1)
}

// The stop began before this stretch of waiting, and fits some instant of it.
spec fn comes_to_fit(shift: Shift, from: Int, to: Int, stop: Span, wait: Span) -> Bool {
  is_before(shift, stop.start, wait)
    and stop.start + soonest(shift.line.conveyors, from, to) < wait.end
    and wait.start < stop.end + latest(shift.line.conveyors, from, to)
}

spec fn has_instant(losses: [Loss], instant: Int) -> Bool {
  any loss in losses { loss.span.start <= instant < loss.span.end }
}

// No instant that could make a neighbor wait is missing from `sources`.
spec fn covers(sources: [Loss], lane: [Loss], wait: Halt) -> Bool {
  every loss in lane {
    (not is_original(loss.halt) and loss.halt != wait)
      or every instant in loss.span.start..loss.span.end { has_instant(sources, instant) }
  }
}

// A lane has as much time as the log in every window, even one of a single instant.
proof fn held_instant_is_in_lane(hop: Hop, lane: [Loss], instant: Int) {
  require accounts_for(hop.shift, hop.from, lane), could_hold(hop.shift, hop.from, hop.to, instant)
  claim any loss in lane {
    (is_original(loss.halt) or loss.halt == hop.wait())
      and loss.span.start <= instant < loss.span.end
  }

  window = Span { start: instant, end: instant + 1 }
  prove lost_time(lane, window) > 0
}

proof fn felt_can_be_passed_on(hop: Hop, lane: [Loss], felt: [Loss]) {
  require accounts_for(hop.shift, hop.from, lane),
    is_felt(hop.shift, hop.from, hop.wait(), lane, felt)
  claim every part in felt {
    if is_original(part.halt) or part.halt == hop.wait() { hop.can_pass_on(part) }
  }
}

proof fn felt_stop_is_one_stop(hop: Hop, lane: [Loss], felt: [Loss], source: Loss) {
  require is_felt(hop.shift, hop.from, hop.wait(), lane, felt)
  require runs_through(spreading(felt, hop.wait()), source.origin, source.span)
  claim is_one_stop(
    hop.shift,
    hop.from,
    hop.to,
    spreading(lane, hop.wait()),
    source.origin,
    source.span,
  )
}

proof fn felt_instant_is_a_source(
  hop: Hop,
  lane: [Loss],
  felt: [Loss],
  sources: [Loss],
  instant: Int,
) {
  require accounts_for(hop.shift, hop.from, lane),
    is_felt(hop.shift, hop.from, hop.wait(), lane, felt)
  require covers(sources, felt, hop.wait()), could_hold(hop.shift, hop.from, hop.to, instant)
  claim has_instant(sources, instant)

  held_instant_is_in_lane(hop, lane, instant)
  prove has_instant(felt, instant)
}

proof fn picked_is_linked(hop: Hop, neighbor: [Loss], felt: [Loss], sources: [Loss], wait: Loss) {
  require accounts_for(hop.shift, hop.from, neighbor)
  require is_felt(hop.shift, hop.from, hop.wait(), neighbor, felt)
  require in_order(sources), covers(sources, felt, hop.wait())
  require every source in sources {
    runs_through(spreading(felt, hop.wait()), source.origin, source.span)
  }

  require hop.picks_from(sources, wait)
  claim hop.links(neighbor, wait)

  prove every source in sources {
    is_one_stop(
      hop.shift,
      hop.from,
      hop.to,
      spreading(neighbor, hop.wait()),
      source.origin,
      source.span,
    )
  } by {
    felt_stop_is_one_stop(hop, neighbor, felt, source)
  }

  // If a stop fitted, so would the source that has the same instant.
  prove every instant: Int {
    if could_hold(hop.shift, hop.from, hop.to, instant) { has_instant(sources, instant) }
  } by {
    felt_instant_is_a_source(hop, neighbor, felt, sources, instant)
  }
}

// A cause that reached `from` all through a stop there reaches `to` whenever that stop fits.
proof fn relays_onward(hop: Hop, source: Loss, at: Int) {
  require hop.can_pass_on(source)
  require fits(hop.shift, hop.from, hop.to, source.span, at)
  claim if source.origin is some(cause) { is_relayed(hop.shift, cause.machine, hop.to, at) }

  origin = source.origin else return

  // The stops that relayed this instant of the source also fit `at`, one conveyor further.
  instant = max(source.span.start, at - latest(hop.shift.line.conveyors, hop.from, hop.to))
  prove is_relayed(hop.shift, origin.machine, hop.from, instant)
}

pub proof fn traced_faults_are_in_order(shift: Shift, lanes: [List<Loss>], machine: Int) {
  require is_traced(shift, lanes), 0 <= machine < lanes.size
  claim has_faults_in_order(lanes[machine])
}

pub proof fn stopped_time_adds_up(histories: [History], early: Span, late: Span, both: Span) {
  require both.start == early.start, early.end == late.start, late.end == both.end
  claim histories.sum(history => stopped_time(history.stops, early))
      + histories.sum(history => stopped_time(history.stops, late))
    == histories.sum(history => stopped_time(history.stops, both))

  last = histories.last() else return
  stops_add_up(last.stops, early, late, both)
  stopped_time_adds_up(histories[..histories.size - 1], early, late, both)
}

proof fn stops_add_up(stops: [Stop], early: Span, late: Span, both: Span) {
  require both.start == early.start, early.end == late.start, late.end == both.end
  claim stopped_time(stops, early) + stopped_time(stops, late) == stopped_time(stops, both)

  if stops.size > 0 { stops_add_up(stops[..stops.size - 1], early, late, both) }
}
