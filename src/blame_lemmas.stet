// Steps toward the claims in blame.stet. None of this is a rule in itself.
part of blame

spec fn Hop.links(self, neighbor: [Loss], wait: Loss) -> Bool {
  is_linked(@shift, @from, @to, spreading(neighbor, @wait()), wait)
}

// Like `links`, but in terms of the stops that `passed_on` returned.
spec fn Hop.picks_from(self, sources: [Loss], wait: Loss) -> Bool {
  via = wait.via
    else return wait.origin is none
      and (not in_order(sources) or every source in sources {
        not fits(@shift, @from, @to, source.span, wait.span.start)
          and not comes_to_fit(@shift, @from, @to, source.span, wait.span)
      })

  (any source in sources { source.span == via and source.origin == wait.origin })
    and fits(@shift, @from, @to, via, wait.span.start)
    and fits(@shift, @from, @to, via, wait.span.end - 1)
}

// By its log, `from` was stopped at this instant in a way that can spread to `to`.
spec fn Hop.stood_at(self, instant: Int) -> Bool {
  any stop in @shift.histories[@from].stops {
    (stop.halt == :faulted or stop.halt == @wait()) and stop.span.start <= instant < stop.span.end
  }
}

spec fn has_instant(losses: [Loss], instant: Int) -> Bool {
  any loss in losses { loss.span.start <= instant < loss.span.end }
}

// No instant that could make a neighbor wait is missing from `sources`.
spec fn covers(sources: [Loss], lane: [Loss], wait: Halt) -> Bool {
  every loss in lane {
    (loss.halt != :faulted and loss.halt != wait)
      or every instant in loss.span.start..loss.span.end { has_instant(sources, instant) }
  }
}

// A lane has as much time as the log in every window, even one of a single instant.
proof fn logged_instant_is_in_lane(
  shift: Shift,
  machine: Int,
  lane: [Loss],
  stop: Stop,
  instant: Instant,
) {
  require accounts_for(shift, machine, lane), shift.histories[machine].stops.has(stop)
  require stop.span.start <= instant < stop.span.end
  claim any loss in lane {
    loss.halt == stop.halt and loss.span.start <= instant < loss.span.end
  }

  window = Span { start: instant, end: instant + 1 }
  prove lost_time(lane, window) > 0
}

proof fn picked_is_linked(hop: Hop, neighbor: [Loss], sources: [Loss], wait: Loss) {
  require accounts_for(hop.shift, hop.from, neighbor)
  require in_order(sources), covers(sources, neighbor, hop.wait())
  require every source in sources {
    is_one_stop(spreading(neighbor, hop.wait()), source.origin, source.span)
  }

  require hop.picks_from(sources, wait)
  claim hop.links(neighbor, wait)

  if wait.via is none {
    at = wait.span.start
    prove every stop in hop.shift.histories[hop.from].stops {
      if stop.halt == :faulted or stop.halt == hop.wait() {
        not fits(hop.shift, hop.from, hop.to, stop.span, at)
      }
    } by {
      if fits(hop.shift, hop.from, hop.to, stop.span, at) {
        // If a logged stop fitted, so would the source that has this instant of it.
        instant = max(stop.span.start, at - latest(hop.shift.line.conveyors, hop.from, hop.to))
        logged_instant_is_in_lane(hop.shift, hop.from, neighbor, stop, instant)
      }
    }

    prove every stop in hop.shift.histories[hop.from].stops {
      if stop.halt == :faulted or stop.halt == hop.wait() {
        not comes_to_fit(hop.shift, hop.from, hop.to, stop.span, wait.span)
      }
    } by {
      // If a logged stop came to fit, so would the source that has its first instant.
      logged_instant_is_in_lane(hop.shift, hop.from, neighbor, stop, stop.span.start)
    }
  }
}

// A fault that reached `from` all through a stop there reaches `to` whenever that stop fits.
proof fn relays_onward(hop: Hop, source: Loss, at: Int) {
  require hop.can_pass_on(source)
  require fits(hop.shift, hop.from, hop.to, source.span, at)
  claim if source.origin is some(cause) { is_relayed(hop.shift, cause.machine, hop.to, at) }

  fault = source.origin else return

  // The logged stops that relayed this instant of the source also fit `at`, one conveyor further.
  instant = max(source.span.start, at - latest(hop.shift.line.conveyors, hop.from, hop.to))
  prove is_relayed(hop.shift, fault.machine, hop.from, instant)
}
