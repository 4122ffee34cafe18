import ./sketch

fn example() -> List<List<Loss>> {
  blame.lanes_of(sketch.shift_of(["FFF..F.....", ".SSS..S....", "..SSS..S.BF"], 1, 0))
}

test "a machine is charged for its faults and for the waits that they caused" {
  expect rows(example(), Span { start: 0, end: 11 }, :by_machine, 2) == [
    Row { cause: :machine(0), cost: Cost { total: 12, faulted: 4, at_selected: 4, faults: 2 } },
    Row { cause: :unexplained, cost: Cost { total: 1, at_selected: 1 } },
    Row { cause: :machine(2), cost: Cost { total: 1, faulted: 1, at_selected: 1, faults: 1 } },
  ]
}

test "a wait in view is charged to its fault, even one that's out of view" {
  first = Origin { machine: 0, span: Span { start: 0, end: 3 } }
  expect rows(example(), Span { start: 3, end: 5 }, :by_fault, 1)
    == [Row { cause: :fault(first), cost: Cost { total: 3, at_selected: 1 } }]
}

test "a fault that windows cut counts once, if any of its unplanned time is in view" {
  lanes = blame.lanes_of(sketch.planned(sketch.shift_of(["FFFFFFF.F"], 0, 0), [".xx.yy"]))
  (start, end, faults) = each((0, 9, 2), (0, 7, 1), (2, 5, 1), (4, 7, 1), (1, 3, 0))
  expect rows(lanes, Span { start, end }, each(Grouping.all), 0).sum(row => row.cost.faults)
    == faults
}

type Tick = Int where 0 <= it < 70

test "the rows add up to the ticks that machines stood" (seed: u64, start: Tick, more: Tick) {
  shift = sketch.random_shift(seed)
  in_view = Span { start, end: start + more + 1 }
  var expected = Cost {}
  for machine, history in shift.histories {
    for stop in history.stops {
      ticks = List.filled_by(more + 1, i => start + i).count(at => stop.span.has(at))
      expected.total += ticks
      if machine == 0 { expected.at_selected += ticks }
      if stop.halt is :faulted and ticks > 0 {
        expected.faulted += ticks
        expected.faults += 1
      }
    }
  }

  for grouping in Grouping.all {
    found = rows(blame.lanes_of(shift), in_view, grouping, 0)
    var sum = Cost {}
    for row in found { sum = sum.plus(row.cost) }
    expect sum == expected and found.map(row => -row.cost.total).is_sorted()
  }
}
