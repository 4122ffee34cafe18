import random
import ./clock { length_text }
import ./line { Conveyor }
import ./sketch

// Redraws a sketch with the name of the machine that's blamed for each lost tick, or ? for none.
fn blamed(rows: [Text], usual: Int, slack: Int = 0) -> List<Text> {
  redrawn(sketch.shift_of(rows, usual, slack))
}

// The name is a capital if the cause is that machine's planned stop.
fn blamed_under(plan: [Text], rows: [Text], usual: Int) -> List<Text> {
  redrawn(sketch.planned(sketch.shift_of(rows, usual, 0), plan))
}

fn redrawn(shift: Shift) -> List<Text> {
  lanes_of(shift).map(lane => {
    var row = ""
    for at in 0..shift.span.end {
      row.add(match lane.first_where(loss => loss.span.has(at)) {
        some(loss) => match loss.origin {
          some(origin) if origin.window is none => ["a", "b", "c", "d"][origin.machine]
          some(origin) => ["A", "B", "C", "D"][origin.machine]
          none => "?"
        }
        none => "."
      })
    }

    row
  })
}

test "a fault starves the machines after it, and blocks those before it" {
  expect blamed(["FFF....", "..SSS..", "....SSS"], 2) == ["aaa....", "..aaa..", "....aaa"]
  expect blamed(["....BBB", "..BBB..", "FFF...."], 2) == ["....ccc", "..ccc..", "ccc...."]
  expect blamed(["..BBB", "FFF..", "..SSS"], 2) == ["..bbb", "bbb..", "..bbb"]
}

test "a fault on the wrong side isn't blamed, however well it fits" {
  expect blamed(["..SSS", "FFF..", "..BBB"], 2) == ["..???", "bbb..", "..???"]
}

test "a fault that began with the wait, or after it, isn't blamed" {
  expect blamed([".FFF.", ".SSSS"], each(0, 1), slack: 3) == [".aaa.", ".????"]
  expect blamed(["BBBBBBB", "..FFF.."], 2) == ["???????", "..bbb.."]
}

test "a fault that's under way as the shift begins still can't be felt in no time" {
  expect blamed(["FFF.", "SSSS"], each(0, 1), slack: 3) == ["aaa.", "?aaa"]
}

test "a wait that comes too soon or too late is unexplained" {
  expect blamed(["FF......", "..S....."], 4, slack: 1)[1] == "..?....."
  expect blamed(["FF......", "...S...."], 4, slack: 1)[1] == "...a...."
  expect blamed(["FF......", "......S."], 4, slack: 1)[1] == "......a."
  expect blamed(["FF......", ".......S"], 4, slack: 1)[1] == ".......?"
}

test "a brief fault isn't blamed for all of a long wait" {
  expect blamed(["F.......", "..SSSSSS"], 2, slack: 1)[1] == "..aa????"
}

test "a second fault takes over a wait when its own effect arrives" {
  expect blamed([".FFFFF....", "FFFSSSSS..", "..SSSSSSSS"], 2, slack: 1)
    == [".aaaaa....", "bbbaaaaa..", "..bbbaaaaa"]
}

test "a fault during a wait doesn't take the blame from a stoppage that's still going on" {
  expect blamed(["FFFFFF....", "..SSFFSS..", "....SSSSSS"], 2)
    == ["aaaaaa....", "..aabbaa..", "....aaaaaa"]
  expect blamed(["....BBBBBB", "..BBFFFF..", "FFFF......"], 2)
    == ["....ccccbb", "..ccbbbb..", "cccc......"]
}

test "of two faults that fit, the nearer is blamed" {
  expect blamed(["F...........", "....S...FFFF", "...........S"], 4, slack: 3)[2] == "...........b"
  expect blamed(["F...........", "....S...FFFF", "..........S."], 4, slack: 3)[2] == "..........a."
}

test "blame doesn't pass a machine that kept running, or one that waits the other way" {
  expect blamed(["FFF....", ".......", "....SSS"], 2)[2] == "....???"
  expect blamed(["..BBB..", "FFF.SSS"], 2) == ["..bbb..", "bbb.???"]
}

test "a fault during a wait takes the blame once a machine in between has stopped passing it on" {
  // D is down throughout, but C gets going again, as it would if cases were stacked by hand.
  expect blamed(["...BBBBBBB", "..BBBFFFF.", ".BBB..SSSS", "FFFFFFFFFF"], 1)
    == ["...dddbbbb", "..dddbbbb.", ".ddd..bbbb", "dddddddddd"]
  expect blamed(["FFFFFFFFFF", ".SSSS.....", "..SSFFFFF.", "...SSSSSSS"], 1)
    == ["aaaaaaaaaa", ".aaaa.....", "..aaccccc.", "...aaaaccc"]
}

test "a first fault keeps the blame if a machine in between has gone back to waiting for it" {
  expect blamed(["FFFFFFFFFF", ".SS.SSSSSS", "..SSSSFFFF", "...SSSSSSS"], 1, slack: 1)[3]
    == "...aaaaaaa"
}

test "a wait is followed as far as the trail goes" {
  loss = lanes_of(sketch.shift_of(["SSS..", "..SSS"], 2, 0))[1][0]
  expect loss.via == Span { start: 0, end: 3 } and loss.origin is none
}

test "a neighbor's stop is one link, even with a fault of its own in the middle" {
  lanes = lanes_of(sketch.shift_of(["FFFFFF....", "..SSFFSS..", "....SSSSSS"], 2, 0))
  expect lanes[2].map(loss => loss.via) == [Span { start: 2, end: 8 }]
}

test "a fault isn't blamed for a wait that an unexplained stop fits better" {
  expect blamed(["F.SS....", "......SS"], 4, slack: 3)[1] == "......??"
  expect blamed(["F.......", "......SS"], 4, slack: 3)[1] == "......aa"
}

// Describes each stretch of waiting, from upstream down, in logs that go on until 08:00:00.
fn stretches(machines: [(Text, Text)]) -> List<Text> {
  shift = sketch.logged(machines.map(((name, rows)) => (name, "{rows} 08:00:00,running")))
  waits = lanes_of(shift).flat_map(lane => lane.filter(loss => loss.halt is not :faulted))
  waits.map(wait => {
    cause =
      wait.origin.map(fault => "{shift.name(fault.machine)} {shift.time_text(fault.span.start)}")
    "{shift.time_text(wait.span.start)} {length_text(wait.span.length())} {cause else "?"}"
  })
}

test "a wait that begins a second too soon is only unexplained for that second" {
  expect stretches([
    ("Filler", "06:10:00,faulted 07:00:00,running"),
    ("Palletizer", "06:10:54,starved 07:01:00,running"),
  ]) == ["06:10:54 1s ?", "06:10:55 50m05s Filler 06:10:00"]
}

test "a wait that outlasts a failed restart goes to the second fault once that fits" {
  expect stretches([
    ("Filler", "06:10:00,faulted 06:11:00,running 06:11:11,faulted 06:21:11,running"),
    ("Palletizer", "06:11:00,starved 06:22:11,running"),
  ]) == ["06:11:00 1m05s Filler 06:10:00", "06:12:05 1s ?", "06:12:06 10m05s Filler 06:11:11"]
}

test "a stop only counts as earlier than a wait that began with it at the start of the shift" {
  expect stretches([
    ("Filler", "06:00:00,faulted 06:30:00,running"),
    ("Palletizer", "06:00:00,starved 06:31:00,running"),
  ]) == ["06:00:00 55s ?", "06:00:55 30m05s Filler 06:00:00"]
  expect stretches([
    ("Filler", "06:10:00,faulted 06:30:00,running"),
    ("Palletizer", "06:10:00,starved 06:31:00,running"),
  ]) == ["06:10:00 21m00s ?"]
  expect stretches([
    ("Filler", "06:00:00.001,faulted 06:30:00,running"),
    ("Palletizer", "06:00:00,starved 06:31:00,running"),
  ]) == ["06:00:00 31m00s ?"]
}

test "a blockage that begins too soon is traced from when it fits, and so is the one behind it" {
  expect stretches([
    ("Filler", "06:11:40,blocked 06:22:00,running"),
    ("Packer", "06:10:40,blocked 06:21:00,running"),
    ("Palletizer", "06:10:00,faulted 06:20:00,running"),
  ])
    == [
      "06:11:40 15s ?",
      "06:11:55 10m05s Palletizer 06:10:00",
      "06:10:40 15s ?",
      "06:10:55 10m05s Palletizer 06:10:00",
    ]
}

test "a planned stop spreads both ways, whatever state is logged during it" {
  stood = each("FFF..", "SSS..", "BBB..", "SFB..")
  expect blamed_under(["", "xxxxx"], ["..BBB", stood, "..SSS"], 2) == ["..BBB", "BBB..", "..BBB"]
}

test "faulted time on either side of a window is the machine's own, and spreads" {
  expect blamed_under(["..xx"], ["FFFFFF..", "..SSSSSS"], 2) == ["aaAAaa..", "..aaAAaa"]
}

test "a planned stop that begins during a wait takes over only as a fault would" {
  plan: List<Text> = ["", "....xxxxxx"]
  expect blamed_under(plan, ["FFFF......", "..SSSSFF..", "....SSSSSS"], 2)
    == ["aaaa......", "..aaBBBB..", "....aaaaBB"]
  expect blamed_under(plan, ["..........", "..SSSSFF..", "....SSSSSS"], 2)
    == ["..........", "..??BBBB..", "....??BBBB"]
}

test "a fault passes a planned stop on only for as long as it would pass on the first fault" {
  // A is mended during its window, and is then blocked by B.
  expect blamed_under(["....xxxxxx"], ["FFFFFFBBBB..", ".SFFFFFFFFF.", "..SSSSSSSSSS"], 1)[2]
    == "..aaaaAAbbbb"
}

test "a machine that faults while it waits for a planned stop passes on all of that stop" {
  expect blamed_under(["xxxxxxxxxx"], ["FFFFFFBBBB..", ".SFFFFFFFFFF", "..SSSSSSSSSSS"], 1)[2]
    == "..AAAAAAAAAAb"
}

test "a fault that's passed on one way is still the cause the other way" {
  expect blamed_under(["", "", "...xx"], ["FFFFFF..BB", ".SFFFFFFF.", "..SSSSSSSS"], 1)
    == ["aaaaaa..bb", ".abbbbbbb.", "..aCCaaabb"]
}

test "a machine's own window cuts the whole line's into two planned stops" {
  shift = sketch.planned(sketch.shift_of(["SFFFFB.F"], 0, 0), ["..xx", "yyyyyyyy"])
  expect lanes_of(shift)[0].map(loss => (Int(loss.span.start), Int(loss.span.end)))
    == [(0, 2), (2, 4), (4, 6), (7, 8)]
}

// The stops that a machine passes on to its neighbor, worked out a tick at a time.
fn model_stops(lane: [Loss], wait: Halt) -> List<Loss> {
  var stops = List<Loss>()
  for loss in lane.filter(other => other.halt is :faulted | :planned or other.halt == wait) {
    cut_short = wait_cut_short(lane, loss)
    for at in loss.span.start..loss.span.end {
      goes_on = stops.last() is some(last) and last.span.end == at and match last.origin {
        some(cause) => loss.origin == cause
          or (loss.halt != wait
            and cut_short?.origin == cause
            and cut_short?.held_until is some(end)
            and at < end)
        none => at > loss.span.start
      }

      if goes_on {
        stops[stops.size - 1].span.end += 1
      } else {
        stops.push(Loss { ..loss, span: Span { start: at, end: at + 1 } })
      }
    }
  }

  stops
}

// The wait that a machine was in before this loss, with only its own stops in between.
fn wait_cut_short(lane: [Loss], loss: Loss) -> Loss? {
  before = try lane.first_where(other => other.span.end == loss.span.start)
  if before.halt is :faulted | :planned { wait_cut_short(lane, before) } else { before }
}

// The rules of tracing, one tick at a time and by searching everything. Returns the neighbor's loss
// that each tick of a wait should be linked to, if any.
fn model_links(shift: Shift, wait: Stop, neighbor: [Loss], lag: Lag) -> List<Loss?> {
  usual = max(lag.usual, 1)
  stops = model_stops(neighbor, wait.halt)
  var links = List<Loss?>(), unlinked_from = wait.span.start
  for at in wait.span.start..wait.span.end {
    fitting = stops.filter(
      stop => stop.span.start < at
        and at - stop.span.start >= lag.usual - lag.slack
        and at - stop.span.end < usual + lag.slack
    )
    may_link = at == unlinked_from
      or fitting.any(
        stop => stop.span.start < unlinked_from
          or (stop.span.has(shift.span.start) and unlinked_from == shift.span.start)
      )
    if fitting.is_empty() or not may_link {
      links.push(none)
      continue
    }

    nearest = fitting.min_by(stop => max(stop.span.start + usual - at, at - usual - stop.span.end))
      else panic("a stop fits")

    var link = nearest
    if links.last() is some(some(held)) and fitting.has(held) {
      is_overtaken = stops.any(stop => held.span.start < stop.span.start <= at - usual)
      if not is_overtaken { link = held }
    }

    if fitting.first_where(stop => stop.span.start <= at - usual < stop.span.end) is some(exact) {
      link = exact
    }

    links.push(link)
    unlinked_from = at + 1
  }

  links
}

// Returns the lanes as they spread in one direction. With a plan, a machine goes on waiting instead
// of faulting, for as long as the first fault would keep the waits beyond it without the plan.
fn model_lanes(shift: Shift, wait: Halt) -> List<List<Loss>> {
  var lanes = lanes_of(shift)
  if not shift.has_plan() { return lanes }

  planless = lanes_of(Shift { ..shift, plan: none })
  for hops in 1..lanes.size {
    machine = if wait is :starved { hops } else { lanes.size - 1 - hops }
    (neighbor, lag) = if wait is :starved {
      (machine - 1, shift.line.conveyors[machine - 1].travel)
    } else {
      (machine + 1, shift.line.conveyors[machine].backup)
    }

    lane = lanes[machine].flat_map(loss => {
      whole = planless[machine].first_where(other => other.span.has(loss.span.start))
        else panic("it stood without the plan too")
      until = model_hold(planless[machine], whole, wait)
      is_held_anyway = model_hold(lanes[machine], loss, wait) >= until
      if loss.halt is not :faulted or is_held_anyway or until <= loss.span.start { return [loss] }

      span = Span { start: loss.span.start, end: min(until, loss.span.end) }
      links = model_links(shift, Stop { halt: wait, span }, lanes[neighbor], lag)
      var parts = List<Loss>(), start = span.start
      for run in links.chunks_by(link => link) {
        link = run[0] else panic("the neighbor stood for all of that time")
        parts.push(Loss {
          halt: wait,
          span: Span { start, end: start + run.size },
          via: link.span,
          origin: link.origin,
          held_until: min(link.span.end + lag.usual, until),
        })

        start += run.size
      }

      if start < loss.span.end {
        parts.push(Loss { ..loss, span: Span { ..loss.span, start } })
      }

      parts
    })

    lanes[machine] = lane
  }

  lanes
}

// Until when an earlier cause holds the waits beyond this loss, or 0 if none does.
fn model_hold(lane: [Loss], loss: Loss, wait: Halt) -> Int {
  before = wait_cut_short(lane, loss) else return 0
  if before.halt == wait and before.origin is not none { before.held_until else 0 } else { 0 }
}

// `lanes` are from `model_lanes`.
fn model_blame(
  shift: Shift,
  lanes: [List<Loss>],
  machine: Size,
  logged: Stop,
  unplanned: Span,
) -> List<(Span?, Origin?)> {
  conveyors = shift.line.conveyors
  stop = Stop { ..logged, span: unplanned }
  links: List<Loss?> = match stop.halt {
    :faulted =>
      return List.filled(stop.span.length(), (none, Origin { machine, span: logged.span }))
    :starved if machine > 0 =>
      model_links(shift, stop, lanes[machine - 1], conveyors[machine - 1].travel)
    :blocked if machine < conveyors.size =>
      model_links(shift, stop, lanes[machine + 1], conveyors[machine].backup)
    else => List.filled(stop.span.length(), none)
  }

  links.map(link => (link?.span, link?.origin))
}

// The window that a machine stood under at this tick, if it did.
fn model_window(shift: Shift, machine: Size, at: Int) -> Size? {
  windows = (try shift.plan).windows
  if not shift.histories[machine].stops.any(stop => stop.span.has(at)) { return none }
  windows.find_where(window => window.machine == machine and window.span.has(at))
    else windows.find_where(window => window.machine is none and window.span.has(at))
}

// Cuts a span wherever that changes.
fn model_runs(shift: Shift, machine: Size, span: Span) -> List<(Span, Size?)> {
  ticks = List.filled_by(span.length(), i => span.start + i)
  ticks
    .chunks_by(at => model_window(shift, machine, at))
    .map(
      run => (Span { start: run[0], end: run[0] + run.size }, model_window(shift, machine, run[0]))
    )
}

fn check_against_model(shift: Shift) {
  lanes = lanes_of(shift)
  (downstream, upstream) = (model_lanes(shift, :starved), model_lanes(shift, :blocked))
  for machine, history in shift.histories {
    planned = model_runs(shift, machine, shift.span).filter(((_, window)) => window is not none)
    expect lanes[machine].filter(loss => loss.halt is :planned)
      == planned.map(((span, window)) => Loss {
        halt: :planned,
        span,
        via: none,
        origin: Origin { machine, span, window },
      })

    for stop in history.stops {
      modeled = if stop.halt is :starved { downstream } else { upstream }
      for (span, window) in model_runs(shift, machine, stop.span) {
        if window is not none { continue }
        for tick, (via, origin) in model_blame(shift, modeled, machine, stop, span) {
          found = lanes[machine].filter(loss => loss.span.has(span.start + tick))
          expect found.map(loss => (loss.halt, loss.via, loss.origin)) == [(stop.halt, via, origin)]
        }
      }
    }
  }
}

test "every tick of a random shift is blamed as the model says" (seed: u64) {
  check_against_model(sketch.maybe_planned(sketch.random_shift(seed), seed))
}

test "machines that restart and fault during a long stoppage are blamed as the model says" (
  seed: u64,
) {
  var rng = random.new(seed)
  shift = sketch.shift_of(sketch.long_stoppage(edit rng), rng.below(4), rng.below(4))
  check_against_model(sketch.maybe_planned(shift, seed))
}

fn origin_at(lane: [Loss], at: Int) -> Origin? {
  lane.first_where(loss => loss.span.has(at))?.origin
}

// With no slack, each tick of a wait comes from just one tick next door, so a window can't tip a
// close choice between two stops.
test "no window hands a fault the waits that it only passed on without the plan" (seed: u64) {
  var rng = random.new(seed)
  rows = sketch.long_stoppage(edit rng, longest: each(5, 15), is_mended: each(false, true))
  bare = sketch.shift_of(rows, 1 + rng.below(3), 0)
  lanes = lanes_of(sketch.randomly_planned(bare, seed))
  for machine, lane in lanes_of(bare) {
    for loss in lane {
      first = loss.origin else continue
      for at in loss.span.start..loss.span.end {
        now = origin_at(lanes[machine], at) else panic("a plan left tick {at} unexplained")
        is_nearer = (now.machine - machine).abs() < (first.machine - machine).abs()
        expect now.window is not none or not is_nearer
      }
    }
  }
}

test "with a plan, waits beyond a fault during a wait are charged as if that wait went on" (
  seed: u64,
) {
  var rng = random.new(seed)
  (wait, usual, slack) = (each("S", "B"), rng.below(4), rng.below(4))

  // Each machine waits for all of the first one's fault, but for any faults of its own on the way.
  var rows: List<Text> = ["F".repeat(60)], waiting: List<Text> = ["F".repeat(60)]
  for hops in 1..5 {
    var row = ".".repeat(hops * max(usual, 1)) + wait
    while row.size < 60 { row.add(["F", wait][rng.below(2)].repeat(1 + rng.below(20))) }
    rows.push(row[..60])
    waiting.push(row[..60].replace("F", wait))
  }

  if wait == "B" {
    rows.reverse()
    waiting.reverse()
  }

  as_if = lanes_of(sketch.randomly_planned(sketch.shift_of(waiting, usual, slack), seed))
  for machine, lane in lanes_of(
    sketch.randomly_planned(sketch.shift_of(rows, usual, slack), seed)
  ) {
    for loss in lane.filter(other => other.halt.is_wait()) {
      for at in loss.span.start..loss.span.end {
        expect (machine, at, loss.origin) == (machine, at, origin_at(as_if[machine], at))
      }
    }
  }
}

test "a wait is linked just when a logged stop next door fits its start" (seed: u64) {
  shift = sketch.random_shift(seed)
  lanes = lanes_of(shift)
  for i, conveyor in shift.line.conveyors {
    for (wait, from, to, lag) in [
      (Halt.starved, i, i + 1, conveyor.travel),
      (Halt.blocked, i + 1, i, conveyor.backup),
    ] {
      for stop in shift.histories[to].stops.filter(other => other.halt == wait) {
        at = stop.span.start
        fits = shift.histories[from].stops.any(
          cause => (cause.halt is :faulted or cause.halt == wait)
            and at - cause.span.start >= max(lag.usual - lag.slack, 1)
            and at - cause.span.end < max(lag.usual, 1) + lag.slack
        )
        expect lanes[to].any(loss => loss.span.start == at and loss.via is not none) == fits
      }
    }
  }
}

test "a link leads to a loss next door with the same origin, or to a fault that passes it on" (
  seed: u64,
) {
  shift = sketch.maybe_planned(sketch.random_shift(seed), seed)
  (downstream, upstream) = (model_lanes(shift, :starved), model_lanes(shift, :blocked))
  for machine, lane in lanes_of(shift) {
    for loss in lane {
      via = loss.via else continue
      (neighbor, lag) = if loss.halt is :starved {
        (machine - 1, shift.line.conveyors[machine - 1].travel)
      } else {
        (machine + 1, shift.line.conveyors[machine].backup)
      }

      modeled = if loss.halt is :starved { downstream } else { upstream }
      found = modeled[neighbor].filter(other => other.span.has(via.start))
      expect found.map(other => other.origin) == [loss.origin]
      expect loss.held_until == via.end + lag.usual
    }
  }
}

// What really stopped a simulated machine for one tick. A fault is known by its machine and start.
data Held {
  cause: (Int, Int)? = none,
  // The faults that were holding back bottles, and holding up room, as its neighbors will feel it.
  starves: (Int, Int)? = none,
  blocks: (Int, Int)? = none,
}

// A machine's own fault only holds up a neighbor once the one that it was passing on has ended.
fn passes_on(own: (Int, Int)?, arriving: (Int, Int)?, before: (Int, Int)?) -> (Int, Int)? {
  if arriving is not none and arriving == before { arriving } else { own else arriving }
}

// Runs a line by counting bottles. A machine handles one each tick, unless it's faulted, none has
// arrived, or the conveyor after it has no room. Each gap and queue carries the fault that made it,
// so the second result says what stopped each machine at each tick. The run doesn't use `slack`.
fn simulated_line(seed: u64, slack: Size) -> (Shift, List<List<Held>>) {
  travel = [3, 9, 5, 7]
  backup = [2, 4, 6, 1]
  spare_room = [4, 0, 12, 6]
  var rng = random.new(seed), rows = List.filled(5, ".".repeat(10))
  var faulted_at = [0; 5], repaired_at = [0; 5]

  // How many bottles each machine is short, after each tick. The line has been running smoothly.
  var short = List.filled(5, List.filled(10, 0)), held = List.filled(5, List.filled(10, Held {}))
  for now in 10..600 {
    for machine in 0..5 {
      if rng.below(90) == 0 {
        if now > repaired_at[machine] { faulted_at[machine] = now }
        repaired_at[machine] = now + 1 + rng.below(30)
      }

      own = short[machine][now - 1]
      is_faulted = now < repaired_at[machine]
      is_starved = machine > 0 and own < short[machine - 1][now - travel[machine - 1]]
      is_blocked =
        machine < 4 and own + spare_room[machine] < short[machine + 1][now - backup[machine]]
      mark = if is_faulted {
        "F"
      } else if is_starved {
        "S"
      } else if is_blocked {
        "B"
      } else {
        "."
      }

      rows[machine].add(mark)
      short[machine].push(if mark == "." { own } else { own + 1 })

      fault: (Int, Int)? = if is_faulted { (machine, faulted_at[machine]) } else { none }
      gap = if is_starved { held[machine - 1][now - travel[machine - 1]].starves } else { none }

      // A queue doesn't pass a machine that's logged as starved.
      queue = if is_blocked and mark != "S" {
        held[machine + 1][now - backup[machine]].blocks
      } else {
        none
      }

      before = held[machine][now - 1]
      held[machine].push(Held {
        cause: fault else gap else queue,
        starves: passes_on(fault, gap, before.starves),
        blocks: passes_on(fault, queue, before.blocks),
      })
    }
  }

  conveyors = List.filled_by(4, i => Conveyor {
    travel: Lag { usual: travel[i], slack },
    backup: Lag { usual: backup[i], slack },
  })

  (sketch.shift_with(rows, conveyors), held)
}

type Slack = Int where 0 <= it <= 8

test "on a simulated line, each lost tick is blamed on the fault that caused it" (
  seed: u64,
  slack: Slack,
) {
  (shift, held) = simulated_line(seed, slack)
  for machine, lane in lanes_of(shift) {
    expect not lane.is_empty()
    expect lane.filter(loss => loss.origin is none) == []
    for loss in lane {
      blamed_fault = loss.origin.map(fault => (Int(fault.machine), Int(fault.span.start)))
      for at in loss.span.start..loss.span.end {
        expect (machine, at, blamed_fault) == (machine, at, held[machine][at].cause)
      }
    }
  }
}
