import random
import ./play { after }
import ./sketch

test "from any wait, the story names the fault that following its links leads to" (seed: u64) {
  fresh = App.new(sketch.random_shift(seed, max_machines: 8))
  for machine, losses in fresh.lanes.value {
    for wait in losses.filter(loss => loss.halt is not :faulted) {
      var app = copy fresh
      app.viewport.resize(100)
      app.move_down(machine - app.machine)
      app.viewport.go_to(wait.span.end - 1)
      expect app.selected() == wait
      why = lines(app)[1]

      var last = wait, steps = 0
      while last.via is not none {
        app.follow_link()
        last = app.selected() else panic("a link leads to a loss")
        steps += 1
      }

      expect app.machine == if wait.halt is :starved { machine - steps } else { machine + steps }
      expect last.origin == wait.origin and (last.halt is :faulted) == (wait.origin is not none)
      (name, began) = (app.shift.name(app.machine), app.shift.time_text(last.span.start))
      if last.halt is :faulted {
        expect why.starts_with(
          "Cause: {name} faulted at {began} for {length_text(last.span.length())}"
        )
        expect why.contains("passed on by") == (steps > 1)
      } else if steps > 0 {
        expect why == "Unexplained: the trail ends at {name}, {wait.halt.name} at {began}"
      } else {
        expect why.starts_with("Unexplained: no ")
      }
    }
  }
}

test "from any fault, the story tells of the waits that are traced to it, and no more" (seed: u64) {
  var app = App.new(sketch.random_shift(seed))
  lanes = copy app.lanes.value
  waits = lanes.flat_map(losses => losses.filter(loss => loss.halt is not :faulted))
  for machine, history in copy app.shift.histories {
    for stop in history.stops.filter(other => other.halt is :faulted) {
      app.move_down(machine - app.machine)
      app.viewport.go_to(stop.span.start)
      traced = waits.filter(wait => wait.origin == Origin { machine, span: stop.span })
      if traced.is_empty() {
        expect lines(app)[1] == "No wait is traced to it"
      } else {
        waiting = length_text(traced.sum(wait => wait.span.length()))
        expect lines(app)[1] == "It made other machines wait for {waiting} in all"
      }
    }
  }
}

data LastRow { machine: Size, minute: Int, is_stopped: Bool }

// Logs that end at different times, in any state, and may repeat a state.
fn ragged_logs(seed: u64) -> (App, List<LastRow>) {
  var rng = random.new(seed), machines = List<(Text, Text)>(), last_rows = List<LastRow>()
  for machine in 0..=rng.below(6) {
    var rows = "", minute = 0, state = ""
    for _ in 0..=rng.below(4) {
      minute += 1 + rng.below(3)
      state = ["running", "faulted", "starved", "blocked"][rng.below(4)]
      rows.add("06:{minute.zero_pad(2)}:00,{state} ")
    }

    machines.push(("M{machine}", rows))
    last_rows.push(LastRow { machine, minute, is_stopped: state != "running" })
  }

  (App.new(sketch.logged(machines)), last_rows)
}

fn cut_off_among(last_rows: [LastRow]) -> List<LastRow> {
  last_rows.filter(row => row.is_stopped and last_rows.any(other => other.minute > row.minute))
}

test "the first view names the first log that's cut off, and counts the others" (seed: u64) {
  (fresh, last_rows) = ragged_logs(seed)
  var app = copy fresh
  warnings =
    after(edit app, "", (80, each(12, 24))).text().lines().filter(line => line.contains("Warning"))
  cut_off = cut_off_among(last_rows).sorted_by(row => (row.minute, row.machine))
  more: Text = match cut_off.size {
    0 | 1 => ""
    2 => ", as does 1 more"
    else => ", as do {cut_off.size - 1} more"
  }

  expect warnings.map(line => copy line) == cut_off.first_items(1).map(
    row => "Warning: M{row.machine}'s log ends at 06:{row.minute.zero_pad(2)}:00 during a stop{more}"
  )
}

test "a stop is said to have no logged end just when its log is cut off in it" (seed: u64) {
  (fresh, last_rows) = ragged_logs(seed)
  var app = copy fresh
  for machine, history in fresh.shift.histories {
    is_cut_off = cut_off_among(last_rows).any(row => row.machine == machine)
    for at in fresh.shift.span.start..fresh.shift.span.end by clock.minute {
      app.move_down(machine - app.machine)
      app.viewport.go_to(at)
      is_in_last_stop = history.stops.last() is some(last) and last.span.has(at)
      expect after(edit app, "").text().contains("end isn't logged")
        == (is_cut_off and is_in_last_stop)
    }
  }
}
