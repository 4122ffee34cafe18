// Draws a time axis, and below it a lane for each machine, with upstream at the top.
import extra/tui { Frame, Style }
import ./app { App }
import ./blame { Loss }
import ./clock
import ./lane
import ./look

// How many columns come before the lanes. A long name is cut short to leave room for them.
pub fn margin(app: App, columns: Size) -> Size {
  widest = app.shift.line.names.map(name => tui.display_width(name)).max()
    else panic("a line has a machine")
  min(widest, columns / 4) + 3
}

pub fn draw(edit frame: Frame, app: App) {
  left = margin(app, frame.columns)
  draw_axis(edit frame, app, left)

  // If the lanes don't all fit, those around the selected one are shown.
  count = app.lanes.value.size
  shown = (frame.rows - 1).clamp(1, count)
  first = (app.machine - shown / 2).clamp(0, count - shown)
  for machine in first..first + shown {
    draw_lane(edit frame, app, machine, left, 1 + machine - first)
  }

  if first > 0 { frame.put(1, 1, "↑", look.muted) }
  if first + shown < count { frame.put(1, shown, "↓", look.muted) }
}

fn draw_axis(edit frame: Frame, app: App, left: Size) {
  step = app.viewport.step
  room = if step < 100 { 15 } else if step < clock.hour { 10 } else { 12 }
  interval = clock.round_up(step * room)
  for column, slot in app.viewport.slots() {
    start = clock.local(slot.start, app.shift.offset)
    tick = start + (-start).floor_mod(interval)
    if tick >= start + slot.length() { continue }

    label = "╷{tick_text(tick, interval)}"
    fits = left + column + label.char_count() <= frame.columns
    frame.put(left + column, 0, if fits { label } else { "╷" }, look.muted)
  }
}

fn tick_text(tick: Int, interval: Int) -> Text {
  if interval >= clock.day { return clock.date_text(tick) }
  time = clock.time_text(tick)
  if interval >= clock.minute { time.first_bytes(5) } else { time }
}

fn draw_lane(edit frame: Frame, app: App, machine: Size, left: Size, row: Int) {
  is_selected = machine == app.machine
  name = tui.truncate(app.shift.line.names[machine], left - 3)
  if is_selected { frame.put(0, row, "▸", Style { bold: true }) }
  frame.put(2, row, name, Style { color: look.machine_color(machine), bold: is_selected })

  cursor = app.viewport.column_of(app.viewport.cursor)
  for column, slot in app.viewport.slots() {
    (shape, style) = match lane.mark(app.lanes.value[machine], slot) {
      :solid(loss) => (look.shape(loss.halt), style_of(loss))
      :brief(loss) => (look.brief, style_of(loss))
      :clear if slot.end <= app.shift.histories[machine].start => (" ", look.muted)
      :clear => (look.running, look.muted)
    }

    // A full block in reverse would be a hole, so the cursor has a shape of its own.
    if is_selected and column == cursor {
      frame.put(left + column, row, "◆", Style { color: style.color, reverse: true })
    } else {
      frame.put(left + column, row, shape, style)
    }
  }
}

fn style_of(loss: Loss) -> Style { Style { color: look.blame_color(loss) } }
