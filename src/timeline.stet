// Draws a time axis, and below it a lane for each machine, with upstream at the top. Slanted bands
// between the lanes link each wait to the stop next door that brought it on.
import extra/tui { Frame, Style }
import ./app { App }
import ./blame { Origin, Loss }
import ./clock
import ./lane
import ./look
import ./names
import ./shift { Halt }
import ./span { Span }

const max_band_rows = 3

// How many columns come before the lanes. A long name is cut short to leave room for them.
pub fn margin(app: App, columns: Size) -> Size {
  widest = app.shift.line.names.map(name => tui.display_width(name)).max()
    else panic("a line has a machine")
  min(widest, columns / 4) + 3
}

// Returns how many of these rows the timeline can use.
pub fn height(machines: Size, rows: Size) -> Size {
  min(1 + machines + (machines - 1) * band_rows(machines, rows), rows)
}

pub fn draw(edit frame: Frame, app: App) {
  left = margin(app, frame.columns)
  draw_axis(edit frame, app, left)

  // If the lanes don't all fit, those around the selected one are shown.
  count = app.lanes.value.size
  shown = (frame.rows / 2).clamp(1, count)
  first = (app.machine - shown / 2).clamp(0, count - shown)
  gap = band_rows(count, frame.rows)
  labels = names.fitted(app.shift.line.names, left - 3)
  for machine in first..first + shown {
    row = 1 + (machine - first) * (gap + 1)
    draw_lane(edit frame, app, machine, labels[machine], left, row)
    if machine + 1 < first + shown { draw_conveyor(edit frame, app, machine, left, row, gap) }
  }

  if first > 0 { frame.put(1, 1, "↑", look.muted) }
  if first + shown < count { frame.put(1, 2 * shown - 1, "↓", look.muted) }
}

// How many rows come between two lanes.
fn band_rows(machines: Size, rows: Int) -> Int {
  ((rows - 1 - machines) / max(machines - 1, 1)).clamp(1, max_band_rows)
}

fn draw_axis(edit frame: Frame, app: App, left: Size) {
  step = app.viewport.step
  room = if step < 100 { 15 } else if step < clock.hour { 10 } else { 12 }
  interval = clock.round_up(step * room)
  for column, slot in app.viewport.slots() {
    start = clock.local(slot.start, app.shift.offset)
    tick = start + (-start).floor_mod(interval)
    if tick >= start + slot.length() { continue }

    label = "╷{tick_text(tick, interval)}"
    fits = left + column + label.char_count() <= frame.columns
    frame.put(left + column, 0, if fits { label } else { "╷" }, look.muted)
  }
}

fn tick_text(tick: Int, interval: Int) -> Text {
  if interval >= clock.day { return clock.date_text(tick) }
  time = clock.time_text(tick)
  if interval >= clock.minute { time.first_bytes(5) } else { time }
}

fn draw_lane(edit frame: Frame, app: App, machine: Size, name: Str, left: Size, row: Int) {
  is_selected = machine == app.machine
  if is_selected { frame.put(0, row, "▸", Style { bold: true }) }
  frame.put(2, row, name, Style { color: look.machine_color(machine), bold: is_selected })

  followed = app.selected()?.origin
  cursor = app.viewport.column_of(app.viewport.cursor)
  for column, slot in app.viewport.slots() {
    mark = lane.mark(app.lanes.value[machine], slot)
    (shape, style) = match mark {
      :solid(loss) => (look.shape(loss.halt), style_of(loss, followed))
      :brief(loss) => (look.brief, style_of(loss, followed))
      :clear if slot.end <= app.shift.histories[machine].start => (" ", look.muted)
      :clear => (look.running, look.muted)
    }

    // A full block in reverse would be a hole, so the cursor has shapes of its own. It needs two,
    // or it would hide a stop that has no color.
    if is_selected and column == cursor {
      diamond = if mark is :clear { look.cursor_on_clear } else { look.cursor_on_stop }
      frame.put(left + column, row, diamond, Style { color: style.color, reverse: true })
    } else {
      frame.put(left + column, row, shape, style)
    }
  }
}

// Each row is a point along the conveyor below the lane at `top`, and shows a wait at the time that
// it passed there on its way to the machine that waited.
fn draw_conveyor(edit frame: Frame, app: App, above: Size, left: Size, top: Int, rows: Int) {
  followed = app.selected()?.origin
  conveyor = app.shift.line.conveyors[above]
  for down in 1..=rows {
    to_below = conveyor.travel.usual * (rows + 1 - down) / (rows + 1)
    to_above = conveyor.backup.usual * down / (rows + 1)
    for column, slot in app.viewport.slots() {
      if band(app, above + 1, :starved, slot.later_by(to_below)) is some(loss) {
        frame.put(left + column, top + down, look.band_down, style_of(loss, followed))
      } else if band(app, above, :blocked, slot.later_by(to_above)) is some(loss) {
        frame.put(left + column, top + down, look.band_up, style_of(loss, followed))
      }
    }
  }
}

// A brief wait has no band, or a wide view would be nothing else.
fn band(app: App, machine: Size, wait: Halt, slot: Span) -> Loss? {
  :solid(loss) = lane.mark(app.lanes.value[machine], slot) else return none
  if loss.halt == wait and loss.via is not none { loss } else { none }
}

// While the cursor is on a stoppage, all the others fade.
fn style_of(loss: Loss, followed: Origin?) -> Style {
  Style { ..look.blame_style(loss), dim: followed is not none and loss.origin != followed }
}
