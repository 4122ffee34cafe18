import extra/tui { Color }
import ./play { Keys, after }
import ./sketch

// The lanes start here, when each name is one letter.
const left = 4

data Cell { shape: Text, style: Style }

// Returns the rows between the axis and the legend.
fn timeline_on(frame: Frame) -> List<List<Cell>> {
  legend = frame.text().lines().find_where(row => row.contains("faulted  ")) else panic("no legend")
  frame.runs()[2..legend].map(runs => {
    var cells =
      runs.flat_map(run => run.text.char_list().map(c => Cell { shape: "{c}", style: run.style }))
    cells.grow_to(frame.columns, Cell { shape: " ", style: Style {} })
    cells
  })
}

// Returns the machine whose lane this row is, if it's a lane.
fn machine_on(row: [Cell], app: App) -> Size? { app.shift.line.find(row[2].shape) }

fn slots_of(app: App) -> List<Span> {
  (window, step) = (app.viewport.window(), app.viewport.step)
  var slots = List<Span>()
  for start in window.start..window.end by step {
    slots.push(Span { start, end: min(start + step, window.end) })
  }

  slots
}

type Width = Int where 60 <= it <= 100
type Height = Int where 16 <= it <= 50

// Stops of a few milliseconds, which the widest view is far too coarse to draw.
fn sparse_shift(seed: u64) -> App {
  var shift = sketch.random_shift(seed, max_machines: 12)
  shift.span.end *= 1 + Int(seed % 40)
  App.new(shift)
}

test "a lane looks clean in just the columns where its log has no stop" (
  seed: u64,
  keys: Keys,
  width: Width,
) {
  var app = sparse_shift(seed)
  rows = timeline_on(after(edit app, play.typed(keys), (width, 24)))

  // What a column looks like when the machine never stops, with the cursor on it and without.
  var idle = App.new(sketch.shift_of([".."], 0, 0))
  clean = timeline_on(after(edit idle, ""))[0][left..left + 2].map(cell => cell.shape) + [" "]
  for row in rows {
    machine = machine_on(row, app) else continue
    for column, slot in slots_of(app) {
      stood = app.shift.histories[machine].stops.any(stop => stop.span.overlap(slot) > 0)
      expect clean.has(row[left + column].shape) != stood
    }
  }
}
