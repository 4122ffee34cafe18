import ./sketch

test "from any wait, the story names the fault that following its links leads to" (seed: u64) {
  fresh = App.new(sketch.random_shift(seed, max_machines: 8))
  for machine, losses in fresh.lanes.value {
    for wait in losses.filter(loss => loss.halt is not :faulted) {
      var app = copy fresh
      app.viewport.resize(100)
      app.move_down(machine - app.machine)
      app.viewport.go_to(wait.span.end - 1)
      expect app.selected() == wait
      why = lines(app)[1]

      var last = wait, steps = 0
      while last.via is not none {
        app.follow_link()
        last = app.selected() else panic("a link leads to a loss")
        steps += 1
      }

      expect app.machine == if wait.halt is :starved { machine - steps } else { machine + steps }
      expect last.origin == wait.origin and (last.halt is :faulted) == (wait.origin is not none)
      (name, began) = (app.shift.name(app.machine), app.shift.time_text(last.span.start))
      if last.halt is :faulted {
        expect why.starts_with(
          "Cause: {name} faulted at {began} for {length_text(last.span.length())}"
        )
        expect why.contains("passed on by") == (steps > 1)
      } else if steps > 0 {
        expect why == "Unexplained: the trail ends at {name}, {wait.halt.name} at {began}"
      } else {
        expect why.starts_with("Unexplained: no ")
      }
    }
  }
}

test "from any fault, the story tells of the waits that are traced to it, and no more" (seed: u64) {
  var app = App.new(sketch.random_shift(seed))
  lanes = copy app.lanes.value
  waits = lanes.flat_map(losses => losses.filter(loss => loss.halt is not :faulted))
  for machine, history in copy app.shift.histories {
    for stop in history.stops.filter(other => other.halt is :faulted) {
      app.move_down(machine - app.machine)
      app.viewport.go_to(stop.span.start)
      traced = waits.filter(wait => wait.origin == Fault { machine, span: stop.span })
      if traced.is_empty() {
        expect lines(app)[1] == "No wait is traced to it"
      } else {
        waiting = length_text(traced.sum(wait => wait.span.length()))
        expect lines(app)[1] == "It made other machines wait for {waiting} in all"
      }
    }
  }
}
