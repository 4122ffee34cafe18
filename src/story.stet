// Says in words what's under the cursor, and why it happened.
import ./app { App }
import ./blame { Fault, Loss }
import ./clock { length_text }
import ./lane

pub fn lines(app: App) -> [Text; 2] {
  loss = app.selected() else return [no_loss(app), ""]
  what =
    "{app.shift.name(app.machine)} {loss.halt.name} from {app.shift.time_text(loss.span.start)}"
      + " to {app.shift.time_text(loss.span.end)} ({length_text(loss.span.length())})"
  why = match loss.origin {
    some(fault) if loss.halt is :faulted => effect(app, fault)
    some(fault) => "Cause: {cause(app, loss, fault)}"
    none if loss.via is none => "Unexplained: {no_link(app, loss)}"
    none => "Unexplained: {end_of_trail(app, loss)}"
  }

  [what, why]
}

fn no_loss(app: App) -> Text {
  name = app.shift.name(app.machine)
  log_start = app.shift.histories[app.machine].start
  if app.viewport.cursor < log_start {
    return "{name} has no log before {app.shift.time_text(log_start)}"
  }

  "{name} running at {app.shift.time_text(app.viewport.cursor)}"
}

fn effect(app: App, fault: Fault) -> Text {
  waiting = app.losses_from(fault).sum(loss => loss.span.length()) - fault.span.length()
  if waiting == 0 { return "No wait is traced to it" }
  "It made other machines wait for {length_text(waiting)} in all"
}

fn cause(app: App, wait: Loss, fault: Fault) -> Text {
  text = "{app.shift.name(fault.machine)} faulted at {app.shift.time_text(fault.span.start)}"
    + " for {length_text(fault.span.length())}"
  neighbor = app.shift.waited_for(app.machine, wait.halt) else panic("a linked wait has a neighbor")
  if neighbor == fault.machine { text } else { "{text}, passed on by {app.shift.name(neighbor)}" }
}

fn no_link(app: App, wait: Loss) -> Text {
  if app.shift.waited_for(app.machine, wait.halt) is some(neighbor) {
    return "no stop at {app.shift.name(neighbor)} fits the travel time"
  }

  side = if wait.halt is :starved { "upstream" } else { "downstream" }
  "no machine is logged {side} of {app.shift.name(app.machine)}"
}

fn end_of_trail(app: App, wait: Loss) -> Text {
  var machine = app.machine, loss = wait
  while loss.via is some(via) {
    machine = app.shift.waited_for(machine, loss.halt) else panic("a linked wait has a neighbor")
    loss = lane.loss_at(app.lanes.value[machine], via.start) else panic("a link leads to a loss")
  }

  "the trail ends at {app.shift.name(machine)}, {loss.halt.name} at {app.shift.time_text(loss.span.start)}"
}
