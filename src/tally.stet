// Adds up lost time by original cause.
part tally_rules

import ./blame { Origin, Loss }
import ./span { Span }

pub type Grouping = by_machine | by_fault | by_window
pub type Cause = machine(Size) | fault(Origin) | window(Size) | unexplained | planned | unplanned

// The others have rows of their own, below those that are ranked by cost.
pub fn Cause.is_ranked(self) -> Bool { self is :machine(_) | :fault(_) | :window(_) }

// What one cause cost, in milliseconds.
pub data Cost {
  total: Int = 0,
  faulted: Int = 0,      // The part of the total that's neither waiting nor planned.
  at_selected: Int = 0,  // The part of the total that the selected machine lost.
  faults: Int = 0,       // A count, and not a time.
}

pub fn Cost.plus(self, other: Cost) -> Cost {
  Cost {
    total: @total + other.total,
    faulted: @faulted + other.faulted,
    at_selected: @at_selected + other.at_selected,
    faults: @faults + other.faults,
  }
}

pub data Row { cause: Cause, cost: Cost }

// Returns a row for each cause of the time lost in view, with the costliest first.
pub fn rows(lanes: [List<Loss>], in_view: Span, grouping: Grouping, selected: Size) -> List<Row> {
  proved require every lane in lanes { blame.has_faults_in_order(lane) }
  claim result.sum(row => row.cost.total) == lanes.sum(lane => blame.lost_time(lane, in_view))
  claim every row in result {
    row.cost.total > 0
      and Account { cause: row.cause, grouping, in_view }.comes_to(row.cost, lanes, selected)
  }

  claim every i in 0..result.size, j in 0..i {
    result[j].cause != result[i].cause and result[j].cost.total >= result[i].cost.total
  }

  var listed = costs(lanes, in_view, grouping, selected).map((cause, cost) => Row { cause, cost })
  listed.sort_by_int(row => -row.cost.total)
  listed
}

fn costs(
  lanes: [List<Loss>],
  in_view: Span,
  grouping: Grouping,
  selected: Size,
) -> Map<Cause, Cost> {
  proved require every lane in lanes { blame.has_faults_in_order(lane) }
  claim result.values().sum(cost => cost.total) == lanes.sum(lane => blame.lost_time(lane, in_view))
  claim every _, cost in result { cost.total > 0 }
  claim every cause: Cause {
    Account { cause, grouping, in_view }.comes_to(cost_in(result, cause), lanes, selected)
  }

  var by_cause = Map<Cause, Cost>()
  for machine, lane in lanes {
    invariant by_cause.values().sum(cost => cost.total)
      == lanes[..machine].sum(done => blame.lost_time(done, in_view))

    // The parts of a fault that windows cut follow one another, and only the first in view counts.
    var last_fault: Origin? = none
    for i, loss in lane {
      invariant by_cause.values().sum(cost => cost.total)
        == lanes[..machine].sum(done => blame.lost_time(done, in_view))
          + blame.lost_time(lane[..i], in_view)
      invariant every cause: Cause, figure: Figure {
        account = Account { cause, grouping, in_view }
        cost_in(by_cause, cause).figure(figure)
          == account.for_line(lanes[..machine], figure) + account.for_lane(lane[..i], figure)
      }

      invariant every cause: Cause {
        account = Account { cause, grouping, in_view }
        cost_in(by_cause, cause).at_selected
          == if selected < machine {
            account.for_lane(lanes[selected], :total)
          } else if selected == machine {
            account.for_lane(lane[..i], :total)
          } else {
            0
          }
      }

      invariant last_fault is none or is_in_view(last_fault, lane[..i], in_view)
      invariant every fault: Origin? {
        if is_in_view(fault, lane[..i], in_view) { blame.is_same_or_earlier(fault, last_fault) }
      }

      if loss.span.overlap(in_view) == 0 { continue }
      edit cost = by_cause.get_or_insert(cause_of(loss, grouping), Cost {})
      cost = cost.plus(cost_of(loss, in_view, machine == selected, last_fault))
      if loss.halt is :faulted { last_fault = loss.origin }
    }
  }

  by_cause
}

fn cause_of(loss: Loss, grouping: Grouping) -> Cause {
  if grouping is :by_window {
    return if loss.origin?.window is some(window) { :window(window) } else { :unplanned }
  }

  origin = loss.origin else return :unexplained
  if origin.window is not none { return :planned }
  if grouping is :by_machine { :machine(origin.machine) } else { :fault(origin) }
}

fn cost_of(loss: Loss, in_view: Span, is_selected: Bool, last_fault: Origin?) -> Cost {
  total = loss.span.overlap(in_view)
  at_selected = if is_selected { total } else { 0 }
  if loss.halt is :faulted {
    faults = if loss.origin == last_fault { 0 } else { 1 }
    return Cost { total, faulted: total, at_selected, faults }
  }

  Cost { total, at_selected }
}
