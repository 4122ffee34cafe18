// What it means for the table to be right, in terms that use none of the code that adds it up.
part of tally

// What one row of the table is meant to count.
pub data Account { cause: Cause, grouping: Grouping, in_view: Span }

// The parts of a Cost that are about the whole line.
type Figure = total | faulted | faults

spec fn Cost.figure(self, figure: Figure) -> Int {
  match figure {
    :total => @total
    :faulted => @faulted
    :faults => @faults
  }
}

spec fn Account.takes(self, loss: Loss) -> Bool {
  is_planned = loss.origin?.window is not none
  match @cause {
    :unexplained => @grouping != :by_window and loss.origin is none
    :planned => @grouping != :by_window and is_planned
    :unplanned => @grouping == :by_window and not is_planned
    :window(window) => @grouping == :by_window and loss.origin?.window == window
    :machine(machine) =>
      @grouping == :by_machine and not is_planned and loss.origin?.machine == machine
    :fault(fault) => @grouping == :by_fault and not is_planned and loss.origin == fault
  }
}

spec fn is_in_view(fault: Origin?, losses: [Loss], in_view: Span) -> Bool {
  any loss in losses {
    loss.halt == :faulted and loss.origin == fault and blame.shared_time(loss.span, in_view) > 0
  }
}

// A fault is counted with the first of its parts that's in view.
spec fn Account.for_loss(self, loss: Loss, earlier: [Loss], figure: Figure) -> Int {
  time = if @takes(loss) { blame.shared_time(loss.span, @in_view) } else { 0 }
  is_first = not is_in_view(loss.origin, earlier, @in_view)
  match figure {
    :total => time
    :faulted => if loss.halt == :faulted { time } else { 0 }
    :faults => if loss.halt == :faulted and time > 0 and is_first { 1 } else { 0 }
  }
}

spec fn Account.for_lane(self, lane: [Loss], figure: Figure) -> Int {
  last = lane.last() else return 0
  earlier = lane[..lane.size - 1]
  @for_lane(earlier, figure) + @for_loss(last, earlier, figure)
}

spec fn Account.for_line(self, lanes: [List<Loss>], figure: Figure) -> Int {
  lanes.sum(lane => @for_lane(lane, figure))
}

// Each part of the cost counts the losses that have this cause, and no others.
pub spec fn Account.comes_to(self, cost: Cost, lanes: [List<Loss>], selected: Size) -> Bool {
  (every figure: Figure { cost.figure(figure) == @for_line(lanes, figure) })
    and cost.at_selected
      == if selected < lanes.size { @for_lane(lanes[selected], :total) } else { 0 }
}

spec fn cost_in(by_cause: Map<Cause, Cost>, cause: Cause) -> Cost {
  by_cause.get(cause) else Cost {}
}
