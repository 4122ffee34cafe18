import ./sketch

test "from any wait, the story names the fault that following its links leads to" (seed: u64) {
  fresh = App.new(sketch.random_shift(seed, max_machines: 8))
  for machine, losses in fresh.lanes.value {
    for wait in losses.filter(loss => loss.halt is not :faulted) {
      var app = copy fresh
      app.viewport.resize(100)
      app.move_down(machine - app.machine)
      app.viewport.go_to(wait.span.end - 1)
      expect app.selected() == wait
      why = lines(app)[1]

      var last = wait, steps = 0
      while last.via is not none {
        app.follow_link()
        last = app.selected() else panic("a link leads to a loss")
        steps += 1
      }

      expect app.machine == if wait.halt is :starved { machine - steps } else { machine + steps }
      expect last.origin == wait.origin and (last.halt is :faulted) == (wait.origin is not none)
      (name, began) = (app.shift.name(app.machine), app.shift.time_text(last.span.start))
      if last.halt is :faulted {
        expect why.starts_with(
          "Cause: {name} faulted at {began} for {length_text(last.span.length())}"
        )
        expect why.contains("passed on by") == (steps > 1)
      } else if steps > 0 {
        expect why == "Unexplained: the trail ends at {name}, {wait.halt.name} at {began}"
      } else {
        expect why.starts_with("Unexplained: no ")
      }
    }
  }
}
