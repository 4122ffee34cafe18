// Steps toward the claims in blame.stet. None of this is a rule in itself.
part of blame

// What holds of a lane while its stops are being added, before any wait is traced.
spec fn is_right_so_far(shift: Shift, machine: Int, lane: [Loss]) -> Bool {
  in_order(lane) and every loss in lane { is_right(shift, machine, loss) }
}

spec fn ends_by(lane: [Loss], at: Int) -> Bool {
  every loss in lane { loss.span.end <= at }
}

// What `stands_in_until` needs to know of the lanes without the plan.
spec fn is_planless(shift: Shift, planless: [List<Loss>]?) -> Bool {
  lanes = planless else return true
  shift.plan is not none and lanes.size == shift.histories.size and every machine, lane in lanes {
    every loss in lane { is_logged(shift, machine, loss.halt, loss.span) }
  }
}

// The source is fairly blamed, and all through it `from` stood in a way that can spread to `to`.
spec fn can_cross(shift: Shift, from: Int, to: Int, source: Loss) -> Bool {
  is_fair(shift, from, source)
    and (is_original(source.halt) or source.halt == wait_between(from, to))
    and every instant in source.span.start..source.span.end { could_hold(shift, from, to, instant) }
}

spec fn Hop.can_pass_on(self, source: Loss) -> Bool { can_cross(@shift, @from, @to, source) }

// The same, for the sources of the previous hop. The first hop of a sweep has none.
spec fn Hop.can_arrive(self, arrived: [Loss]) -> Bool {
  behind = if @from < @to { @from - 1 } else { @from + 1 }
  every source in arrived { can_cross(@shift, behind, @from, source) }
}

// All through `part`, the lane has the same state and origin, or a fault that stands in for it.
spec fn Hop.is_part_of(self, lane: [Loss], part: Loss) -> Bool {
  @can_pass_on(part) and every instant in part.span.start..part.span.end {
    any loss in spreading(lane, @wait()) {
      loss.span.start <= instant < loss.span.end
        and ((loss.halt == part.halt and loss.origin == part.origin)
          or (loss.halt == :faulted
            and part.halt == @wait()
            and stands_in(@shift, @from, @wait(), instant)))
    }
  }
}

// It can be passed on, and it's one stop in the `lane` of `from`.
spec fn Hop.is_source(self, lane: [Loss], source: Loss) -> Bool {
  @can_pass_on(source)
    and is_one_stop(@shift, @from, @to, spreading(lane, @wait()), source.origin, source.span)
}

spec fn Hop.are_sources(self, lane: [Loss], sources: [Loss]) -> Bool {
  in_order(sources) and every source in sources { @is_source(lane, source) }
}

spec fn Hop.links(self, neighbor: [Loss], wait: Loss) -> Bool {
  is_linked(@shift, @from, @to, spreading(neighbor, @wait()), wait)
}

// Like `links`, but in terms of the neighbor's sources.
spec fn Hop.picks_from(self, sources: [Loss], wait: Loss) -> Bool {
  via = wait.via
    else return wait.origin is none
      and (not in_order(sources) or every source in sources {
        not fits(@shift, @from, @to, source.span, wait.span.start)
          and not comes_to_fit(@shift, @from, @to, source.span, wait.span)
      })

  (any source in sources { source.span == via and source.origin == wait.origin })
    and fits(@shift, @from, @to, via, wait.span.start)
    and fits(@shift, @from, @to, via, wait.span.end - 1)
}

// The stop began before this stretch of waiting, and fits some instant of it.
spec fn comes_to_fit(shift: Shift, from: Int, to: Int, stop: Span, wait: Span) -> Bool {
  is_before(shift, stop.start, wait)
    and stop.start + soonest(shift.line.conveyors, from, to) < wait.end
    and wait.start < stop.end + latest(shift.line.conveyors, from, to)
}

spec fn has_instant(losses: [Loss], instant: Int) -> Bool {
  any loss in losses { loss.span.start <= instant < loss.span.end }
}

// No instant that could make a neighbor wait is missing from `sources`.
spec fn covers(sources: [Loss], lane: [Loss], wait: Halt) -> Bool {
  every loss in lane {
    (not is_original(loss.halt) and loss.halt != wait)
      or every instant in loss.span.start..loss.span.end { has_instant(sources, instant) }
  }
}

// A lane has as much time as the log in every span, even one of a single instant.
proof fn held_instant_is_in_lane(hop: Hop, lane: [Loss], instant: Int) {
  require accounts_for(hop.shift, hop.from, lane), could_hold(hop.shift, hop.from, hop.to, instant)
  claim any loss in lane {
    (is_original(loss.halt) or loss.halt == hop.wait())
      and loss.span.start <= instant < loss.span.end
  }

  span = Span { start: instant, end: instant + 1 }
  prove lost_time(lane, span) > 0
}

proof fn picked_is_linked(hop: Hop, neighbor: [Loss], sources: [Loss], wait: Loss) {
  require accounts_for(hop.shift, hop.from, neighbor)
  require hop.are_sources(neighbor, sources), covers(sources, neighbor, hop.wait())
  require hop.picks_from(sources, wait)
  claim hop.links(neighbor, wait)

  // If a stop fitted, so would the source that has the same instant.
  prove every instant: Int {
    if could_hold(hop.shift, hop.from, hop.to, instant) { has_instant(sources, instant) }
  } by {
    held_instant_is_in_lane(hop, neighbor, instant)
  }
}

// A lane whose waits were picked from the neighbor's sources follows that neighbor's lane.
proof fn picks_follow(hop: Hop, neighbor: [Loss], sources: [Loss], lane: [Loss]) {
  require accounts_for(hop.shift, hop.from, neighbor)
  require hop.are_sources(neighbor, sources), covers(sources, neighbor, hop.wait())
  require every loss in lane { loss.halt != hop.wait() or hop.picks_from(sources, loss) }
  claim follows(hop.shift, hop.from, hop.to, neighbor, lane)

  prove every loss in lane {
    if loss.halt == hop.wait() { hop.links(neighbor, loss) }
  } by {
    picked_is_linked(hop, neighbor, sources, loss)
  }
}

// A cause that reached `from` all through a stop there reaches `to` whenever that stop fits.
proof fn relays_onward(hop: Hop, source: Loss, at: Int) {
  require hop.can_pass_on(source)
  require fits(hop.shift, hop.from, hop.to, source.span, at)
  claim if source.origin is some(cause) { is_relayed(hop.shift, cause.machine, hop.to, at) }

  origin = source.origin else return

  // The stops that relayed this instant of the source also fit `at`, one conveyor further.
  instant = max(source.span.start, at - latest(hop.shift.line.conveyors, hop.from, hop.to))
  prove is_relayed(hop.shift, origin.machine, hop.from, instant)
}

pub proof fn traced_faults_are_in_order(shift: Shift, lanes: [List<Loss>], machine: Int) {
  require is_traced(shift, lanes), 0 <= machine < lanes.size
  claim has_faults_in_order(lanes[machine])
}

pub proof fn stopped_time_adds_up(histories: [History], early: Span, late: Span, both: Span) {
  require both.start == early.start, early.end == late.start, late.end == both.end
  claim histories.sum(history => stopped_time(history.stops, early))
      + histories.sum(history => stopped_time(history.stops, late))
    == histories.sum(history => stopped_time(history.stops, both))

  last = histories.last() else return
  stops_add_up(last.stops, early, late, both)
  stopped_time_adds_up(histories[..histories.size - 1], early, late, both)
}

proof fn stops_add_up(stops: [Stop], early: Span, late: Span, both: Span) {
  require both.start == early.start, early.end == late.start, late.end == both.end
  claim stopped_time(stops, early) + stopped_time(stops, late) == stopped_time(stops, both)

  if stops.size > 0 { stops_add_up(stops[..stops.size - 1], early, late, both) }
}
