// Says in words what's under the cursor, why it happened, and where the logs may mislead.
import extra/tui
import ./app { App }
import ./blame { Origin, Loss }
import ./clock { length_text }
import ./lane
import ./names
import ./span { Instant }

pub fn lines(app: App, columns: Size) -> List<Text> {
  loss = app.selected() else return [no_loss(app), ""]
  state = if loss.halt is :planned { "stood" } else { loss.halt.name }
  what = "{app.shift.name(app.machine)} {state} from {app.shift.time_text(loss.span.start)}"
    + " to {app.shift.time_text(loss.span.end)} ({length_text(loss.span.length())})"
  why = match loss.origin {
    some(origin) if loss.halt.is_wait() => cause(app, loss, origin)
    some(origin) if origin.window is some(window) =>
      "Planned: {app.shift.window(window).reason}. {effect(app, origin)}"
    some(fault) => about_fault(app, loss, fault, columns)
    none if loss.via is none => "Unexplained: {no_link(app, loss)}"
    none => "Unexplained: {end_of_trail(app, loss)}"
  }

  history = app.shift.histories[app.machine]
  if history.cut_off_stop() is some(stop) and stop.span.overlap(loss.span) > 0 {
    log_end = app.shift.time_text(history.end)
    return [what, why, "This stop's end isn't logged: its last row is at {log_end}"]
  }

  [what, why]
}

// Names the first log to be cut off during a stop before the hours end. A long name gives way to
// the time and the count.
pub fn warning(app: App, columns: Size) -> Text? {
  var cut_off = List<(Instant, Size)>()
  for machine, history in app.shift.histories {
    if history.cut_off_stop() is not none and history.end < app.hours().end {
      cut_off.push((history.end, machine))
    }
  }

  (log_end, first) = try cut_off.min()
  others: Text = match cut_off.size - 1 {
    0 => ""
    1 => ", as does 1 more"
    count => ", as do {count} more"
  }

  before = "Warning: "
  after = "'s log ends at {app.shift.time_text(log_end)} during a stop{others}"
  room = max(columns - before.size - after.size, columns / 8)
  "{before}{names.fitted(app.shift.line.names, room)[first]}{after}"
}

fn no_loss(app: App) -> Text {
  name = app.shift.name(app.machine)
  log_start = app.shift.histories[app.machine].start
  if app.viewport.cursor < log_start {
    return "{name} has no log before {app.shift.time_text(log_start)}"
  }

  "{name} running at {app.shift.time_text(app.viewport.cursor)}"
}

// It has a shorter form, for when there isn't `room` for the usual one.
fn effect(app: App, origin: Origin, room: Int = Int.max_value()) -> Text {
  waiting = app.waits_from(origin).sum(wait => wait.span.length())
  if waiting == 0 { return "No wait is traced to it" }
  usual = "It made other machines wait for {length_text(waiting)} in all"
  if usual.size <= room { usual } else { "Others waited for {length_text(waiting)} in all" }
}

// Faulted time that directly follows a planned stop is its overrun, unless the fault came first.
fn about_fault(app: App, faulted: Loss, fault: Origin, columns: Size) -> Text {
  before = lane.loss_at(app.lanes.value[app.machine], faulted.span.start - 1)
    else return effect(app, fault)
  if before.halt is not :planned { return effect(app, fault) }

  window = before.origin?.window else panic("a planned stop has a window")
  reason = app.shift.window(window).reason
  length = length_text(faulted.span.length())
  if fault.span.start < before.span.start {
    still = with_reason("Still faulted after ", reason, ", for {length}", columns) + ". "
    return still + effect(app, fault, room: columns - tui.display_width(still))
  }

  with_reason("", reason, " overran by {length}", columns) + ". " + effect(app, fault)
}

// A long reason gives way to the words around it.
fn with_reason(before: Str, reason: Str, after: Str, columns: Size) -> Text {
  // The last column may be an ellipsis.
  room = max(columns - before.size - after.size - 1, columns / 8)
  "{before}{tui.truncate(reason, room)}{after}"
}

fn cause(app: App, wait: Loss, origin: Origin) -> Text {
  name = app.shift.name(origin.machine)
  what = match origin.window {
    some(window) => "Planned: {app.shift.window(window).reason} stopped {name}"
    none => "Cause: {name} faulted"
  }

  text =
    "{what} at {app.shift.time_text(origin.span.start)} for {length_text(origin.span.length())}"
  neighbor = app.shift.waited_for(app.machine, wait.halt) else panic("a linked wait has a neighbor")
  if neighbor == origin.machine { text } else { "{text}, passed on by {app.shift.name(neighbor)}" }
}

fn no_link(app: App, wait: Loss) -> Text {
  if app.shift.waited_for(app.machine, wait.halt) is some(neighbor) {
    return "no stop at {app.shift.name(neighbor)} fits the travel time"
  }

  side = if wait.halt is :starved { "upstream" } else { "downstream" }
  "no machine is logged {side} of {app.shift.name(app.machine)}"
}

fn end_of_trail(app: App, wait: Loss) -> Text {
  var machine = app.machine, loss = wait
  while loss.via is some(via) {
    machine = app.shift.waited_for(machine, loss.halt) else panic("a linked wait has a neighbor")
    loss = lane.loss_at(app.lanes.value[machine], via.start) else panic("a link leads to a loss")
  }

  "the trail ends at {app.shift.name(machine)}, {loss.halt.name} at {app.shift.time_text(loss.span.start)}"
}
