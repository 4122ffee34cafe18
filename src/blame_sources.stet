// What a machine passes on to its neighbor.
//
// A source is an unbroken stop that has one cause, as far as the neighbor is concerned. Most losses
// are sources as they stand. But if a machine faults or begins a planned stop while it's already
// waiting, the neighbor would have waited anyway. So the wait's source runs on into that stop, for
// as long as the wait's cause would still have held the machine. `run_on` has that rule.
//
// A plan can undo it, because a window cuts a source in two, and the fault would then take over
// from the first part. So with a plan, `retrace` first turns the fault into the waits that it
// stands in for. Those then go through `run_on` like any other losses.
part of blame

// Returns the sources at `from`, whose `lane` was traced from the sources that `arrived` there.
fn Hop.sources(self, lane: [Loss], arrived: [Loss], planless: [List<Loss>]?) -> List<Loss> {
  proved require accounts_for(@shift, @from, lane), is_planless(@shift, planless)
  proved require @can_arrive(arrived)
  claim @are_sources(lane, result) and covers(result, lane, @wait())

  var sources = List<Loss>()
  for done, loss in lane {
    invariant @are_sources(lane, sources)
    invariant covers(sources, lane[..done], @wait())
    invariant every source in sources { done > 0 and source.span.end <= lane[done - 1].span.end }

    // A machine that waits the other way is waiting for `to`, so it can't be the cause.
    if loss.halt.is_wait() and loss.halt != @wait() { continue }

    if @stands_in_until(loss, planless) is some(until) {
      parts = @previous().retrace(loss, until, arrived)
      prove every part in parts { @is_part_of(lane, part) }
      for added, part in parts {
        invariant @are_sources(lane, sources)
        invariant covers(sources, lane[..done], @wait())
        invariant covers(sources, parts[..added], @wait())
        invariant ends_by(
          sources,
          if added > 0 { parts[added - 1].span.end } else { loss.span.start },
        )

        @add_source(edit sources, part, proof_only(lane))
      }
    } else {
      prove @is_part_of(lane, loss)
      @add_source(edit sources, loss, proof_only(lane))
    }
  }

  sources
}

// Whatever part of the loss the last source doesn't run on into is a new source.
fn Hop.add_source(self, edit sources: List<Loss>, loss: Loss, lane: ProofOnly<[Loss]>) {
  proved require @are_sources(lane, sources), ends_by(sources, loss.span.start)
  proved require @is_part_of(lane, loss)
  claim @are_sources(lane, sources) and ends_by(sources, loss.span.end)
  claim every instant in loss.span.start..loss.span.end { has_instant(sources, instant) }
  claim every instant: Int {
    if has_instant(old sources, instant) { has_instant(sources, instant) }
  }

  var start = loss.span.start
  if sources.last() is some(last) and run_on(last, loss) is some(longer) {
    prove @is_source(lane, longer)
    sources[sources.size - 1] = longer
    start = longer.span.end
  }

  if start < loss.span.end {
    sources.push(Loss { ..loss, span: Span { ..loss.span, start } })
  }
}

// Returns the source with as much of the machine's `next` loss as its cause reaches, if any.
fn run_on(source: Loss, next: Loss) -> Loss? {
  if source.origin is none or source.span.end != next.span.start { return none }

  // A further wait for the same cause may lengthen its hold, but never shortens it.
  if next.origin == source.origin {
    held_until = next.held_until.map(until => max(until, source.held_until else until))
    return Loss { ..source, span: Span { ..source.span, end: next.span.end }, held_until }
  }

  end = min(try source.held_until, next.span.end)
  if next.halt.is_wait() or end <= next.span.start { return none }
  Loss { ..source, span: Span { ..source.span, end } }
}

// With a plan, a fault that cut short a wait stands in for it, for as long as that wait's cause
// holds the machine without the plan. Returns when that ends, if this loss has any of that time.
fn Hop.stands_in_until(self, loss: Loss, planless: [List<Loss>]?) -> Int? {
  proved require is_right(@shift, @from, loss), is_planless(@shift, planless)
  claim if result is some(end) {
    loss.halt == :faulted
      and loss.span.start < end
      and every instant in loss.span.start..loss.span.end {
        stands_in(@shift, @from, @wait(), instant)
      }
  }

  lanes = try planless
  if loss.halt is not :faulted { return none }
  cut_short = try loss_at(lanes[@from], (try loss.origin).span.start - 1)
  if cut_short.halt != @wait() or cut_short.origin is none { return none }

  until = try cut_short.held_until
  if loss.span.start < until { until } else { none }
}

// Traces a fault at `to` as a wait before `until`, and leaves the rest of it as it is.
//
// The new waits hold the machine no later than `until`. But the wait that the fault cut short keeps
// its own hold, which is longer if it's for a planned stop that outlasts the fault logged in it.
// `run_on` then carries that planned stop on past `until`.
fn Hop.retrace(self, fault: Loss, until: Int, sources: [Loss]) -> List<Loss> {
  proved require every source in sources { @can_pass_on(source) }
  proved require fault.span.start < until, fault.halt == :faulted, is_fair(@shift, @to, fault)
  claim in_order(result)
  claim every instant in fault.span.start..fault.span.end { has_instant(result, instant) }
  claim every part in result {
    is_within(part.span, fault.span)
      and is_fair(@shift, @to, part)
      and (part.halt == @wait() or (part.halt == :faulted and part.origin == fault.origin))
  }

  waits = @split_by_cause(Span { ..fault.span, end: min(until, fault.span.end) }, sources)
  var parts =
    waits.map(wait => Loss { ..wait, held_until: wait.held_until.map(held => min(held, until)) })
  if until < fault.span.end {
    parts.push(Loss { ..fault, span: Span { ..fault.span, start: until } })
  }

  parts
}
