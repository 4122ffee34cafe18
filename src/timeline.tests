import extra/tui { Color }
import ./line { Conveyor, Lag }
import ./play { Keys, after, app_of, example, right, screen, table_on, up }
import ./sketch

// The lanes start here, when each name is one letter.
const left = 4

data Cell { shape: Text, style: Style }

// Returns the rows between the axis and the legend.
fn timeline_on(frame: Frame) -> List<List<Cell>> {
  legend = frame.text().lines().find_where(row => row.contains("faulted  ")) else panic("no legend")
  frame.runs()[2..legend].map(runs => {
    var cells =
      runs.flat_map(run => run.text.char_list().map(c => Cell { shape: "{c}", style: run.style }))
    cells.grow_to(frame.columns, Cell { shape: " ", style: Style {} })
    cells
  })
}

// Returns the machine whose lane this row is, if it's a lane.
fn machine_on(row: [Cell], app: App) -> Size? { app.shift.line.find(row[2].shape) }

fn slots_of(app: App) -> List<Span> {
  (in_view, step) = (app.viewport.in_view(), app.viewport.step)
  var slots = List<Span>()
  for start in in_view.start..in_view.end by step {
    slots.push(Span { start, end: min(start + step, in_view.end) })
  }

  slots
}

type Width = Int where 60 <= it <= 100
type Height = Int where 16 <= it <= 50

// Stops of a few milliseconds, which the widest view is far too coarse to draw.
fn sparse_shift(seed: u64) -> App {
  var shift = sketch.random_shift(seed, max_machines: 12)
  shift.span.end *= 1 + Int(seed % 40)
  App.new(sketch.maybe_planned(shift, seed))
}

test "a lane looks clean in just the columns where its log has no stop" (
  seed: u64,
  keys: Keys,
  width: Width,
) {
  var app = sparse_shift(seed)
  rows = timeline_on(after(edit app, play.typed(keys), (width, 24)))

  // What a column looks like when the machine never stops, with the cursor on it and without.
  var idle = App.new(sketch.shift_of([".."], 0, 0))
  clean = timeline_on(after(edit idle, ""))[0][left..left + 2].map(cell => cell.shape) + [" "]
  for row in rows {
    machine = machine_on(row, app) else continue
    for column, slot in slots_of(app) {
      stood = app.shift.histories[machine].stops.any(stop => stop.span.overlap(slot) > 0)
      expect clean.has(row[left + column].shape) != stood
    }
  }
}

// Returns the loss that takes up most of the slot, and whether it's too brief to draw in full.
fn model_mark(losses: [Loss], slot: Span) -> (Loss, Bool)? {
  var largest: Loss? = none, most = 0, lost = 0
  for loss in losses {
    time = loss.span.overlap(slot)
    lost += time
    if time > most {
      most = time
      largest = loss
    }
  }

  loss = try largest
  (loss, 2 * lost < slot.length() and loss.span.length() < slot.length())
}

fn model_style(app: App, loss: Loss) -> Style {
  under_cursor =
    app.lanes.value[app.machine].first_where(other => other.span.has(app.viewport.cursor))
  color: Color = match loss.origin {
    some(origin) if origin.window is none => look.machine_color(origin.machine)
    some(_) => look.planned_color
    none => :usual
  }

  dim = under_cursor?.origin is some(followed) and loss.origin != followed
  Style { color, dim, underline: color == look.planned_color }
}

fn model_lane_cell(app: App, machine: Size, slot: Span) -> Cell {
  has_cursor = machine == app.machine and slot.has(app.viewport.cursor)
  (loss, is_brief) = model_mark(app.lanes.value[machine], slot) else {
    if has_cursor { return Cell { shape: "◇", style: Style { reverse: true } } }
    return Cell { shape: "─", style: Style { dim: true } }
  }

  style = model_style(app, loss)
  if has_cursor {
    return Cell { shape: "◆", style: Style { color: style.color, reverse: true } }
  }

  shape = match loss.halt {
    _ if is_brief => "╂"
    :faulted => "█"
    :starved => "░"
    :blocked => "▒"
    :planned => "▚"
  }

  Cell { shape, style }
}

// The cell is `down` rows below the lane of `above`, and the next lane is `apart` rows below that.
fn model_band_cell(app: App, above: Size, down: Int, apart: Int, slot: Span) -> Cell {
  conveyor = app.shift.line.conveyors[above]
  for (machine, wait, shape, still_to_go) in [
    (above + 1, Halt.starved, "\u{2572}", conveyor.travel.usual * (apart - down) / apart),
    (above, Halt.blocked, "\u{2571}", conveyor.backup.usual * down / apart),
  ] {
    (loss, is_brief) =
      model_mark(app.lanes.value[machine], slot.later_by(still_to_go)) else continue
    if loss.halt == wait and loss.via is not none and not is_brief {
      return Cell { shape, style: model_style(app, loss) }
    }
  }

  Cell { shape: " ", style: Style {} }
}

test "every cell of the lanes and bands has the shape and color that a model gives it" (
  seed: u64,
  keys: Keys,
  width: Width,
  height: Height,
) {
  var app = sparse_shift(seed)
  rows = timeline_on(after(edit app, play.typed(keys), (width, height)))
  lane_rows = List.filled_by(rows.size, i => i).filter(i => machine_on(rows[i], app) is not none)
  slots = slots_of(app)
  for i, top in lane_rows {
    machine = machine_on(rows[top], app) else panic("it's a lane")
    expect rows[top][2].style.color == look.machine_color(machine)
    expect (rows[top][0].shape == "▸") == (machine == app.machine)
    for column, slot in slots {
      expect rows[top][left + column] == model_lane_cell(app, machine, slot)
    }

    apart = (lane_rows.get(i + 1) else break) - top
    expect apart >= 2 and machine_on(rows[top + apart], app) == machine + 1
    for down in 1..apart {
      for column, slot in slots {
        expect rows[top + down][left + column] == model_band_cell(app, machine, down, apart, slot)
      }
    }
  }

  expect rows.count(row => row[0].shape == "▸") == 1
}

test "a starvation's band slants by the travel time, and a blockage's by the backup time" {
  conveyor = Conveyor { travel: Lag { usual: 12, slack: 0 }, backup: Lag { usual: 4, slack: 0 } }
  var app = App.new(
    sketch.shift_with([".FF.....................BB", ".............SS.....FF...."], [conveyor])
  )
  rows = timeline_on(after(edit app, "", (64, 30)))
  expect rows.map(
    row => row[left..left + 26]
      .map(cell => cell.shape)
      .join("")
      .replace(look.band_up, "/")
      .replace(look.band_down, `\`)
  )
    == [
      `─██─────────────────────▒▒`,
      `    \\                 // `,
      `       \\             //  `,
      `          \\         //   `,
      `◇────────────░░─────██────`,
    ]
}

test "ten machines have ten colors, and an unexplained wait has none of them" {
  colors = List.filled_by(10, machine => look.machine_color(machine))
  expect colors.all(color => color != :usual and colors.count(other => other == color) == 1)
  expect look.machine_color(10) == colors[0]

  var app = App.new(sketch.shift_of([".S.F"], 0, 0))
  expect timeline_on(after(edit app, ""))[0][left + 1] == Cell { shape: "░", style: Style {} }
}

test "a planned stop has its own mark, and shares a look with its waits and their bands" {
  expect look.planned_color != each(Color.usual, look.machine_color(each(0..10)))

  var app = App.new(sketch.planned(sketch.shift_of([".FFF..", "..SSS."], 1, 0), ["xxx"]))
  frame = after(edit app, "", (80, 16))
  rows = timeline_on(frame)
  planned = Style { color: look.planned_color, underline: true }
  expect rows.map(row => row.filter(cell => cell.style == planned).map(cell => cell.shape).join(""))
    == ["▚▚"] + List.filled(rows.size - 2, look.band_down.repeat(2)) + ["░░"]
  expect frame.text().contains("A ─▚▚█──") and frame.text().contains("▚ planned")
}

test "the legend has no mark for a planned stop unless there's a plan" {
  app = App.new(sketch.shift_of(["F."], 0, 0))
  expect not screen(app, "", (80, 24)).contains("planned")
}

test "a lane is blank until its machine's log begins" {
  var shift = sketch.shift_of(["......", "....F."], 1, 0)
  shift.histories[1].start = 3
  var app = App.new(shift)
  text = after(edit app, "").text()
  expect text.contains("▸ B ◇  ─█─") and text.contains("B has no log before 00:00:00.003")
  expect after(edit app, right.repeat(3)).text().contains("B running at 00:00:00.003")
}

test "each machine has a lane, and bands link the waits that are explained" {
  shown = screen(example(), "", (64, 18))
  expect shown.replace(look.band_up, "/").replace(look.band_down, `\`).lines()[..7] == [
    "1970-01-01 00:00:00 to 00:01:00 · 1s a column",
    "    ╷00:00:00 ╷00:00:10 ╷00:00:20 ╷00:00:30 ╷00:00:40 ╷00:00:50",
    "  A ──────────────▒▒▒▒▒▒──────────█─────────────────────────────",
    `                //////              \`,
    "  B ──────────██████──────────────────░─────────────────────────",
    `                \\\\\\                  \`,
    "▸ C ◇─────────────░░░░░░──────────────────░───────────░░░───────",
  ]
}

test "a band slants across a tall screen, in the color of its cause" {
  var app = example()
  rows = after(edit app, "", (64, 40)).runs()[2..11]
  starts = rows.map(runs => {
    at = runs.find_last_where(run => run.style.color == look.machine_color(1)) else panic("no band")
    runs[..at].sum(run => run.text.char_count())
  })

  expect starts == [18, 17, 16, 15, 14, 15, 16, 17, 18]
}

test "a stop of one second leaves a mark in a view of an hour" {
  app = app_of([".".repeat(150) + "F" + ".".repeat(3449)])
  expect screen(app, "").contains("▸ A ◇─╂───")
}

test "the cursor doesn't hide a brief wait that's unexplained" {
  expect screen(app_of([".S" + ".".repeat(3598)]), "").contains("▸ A ◆─────")
  expect screen(app_of([".".repeat(3600)]), "").contains("▸ A ◇─────")
}

test "the edge of a long stop isn't marked as a brief one" {
  app = app_of([".".repeat(170) + "F".repeat(80) + ".".repeat(3350)])
  expect screen(app, "").contains("▸ A ◇─███──")
}

test "a planned stop of one second is marked and counted like any brief stop" {
  shift = sketch.shift_of([".".repeat(150) + "S" + ".".repeat(3449)], 4, 0, tick: clock.second)
  shown = screen(App.new(sketch.planned(shift, ["x"], tick: clock.hour)), "")
  expect shown.contains("▸ A ◇─╂───") and table_on(shown).has("Planned 1s 1s 0 0s")
}

test "a view of several days gives their dates" {
  app = App.new(sketch.shift_of([".".repeat(60)], 0, 0, tick: 2 * clock.hour))
  expect screen(app, "").lines()[..2] == [
    "1970-01-01 00:00:00 to 1970-01-06 00:00:00 · 2h00m00s a column",
    "    ╷1970-01-01 ╷1970-01-02 ╷1970-01-03 ╷1970-01-04 ╷1970-01-05",
  ]
}

test "a time on the axis is left out rather than cut short" {
  app = App.new(sketch.shift_of([".".repeat(54)], 0, 0, tick: 6 * clock.second))
  expect screen(app, "", (58, 24)).lines()[1]
    == "    ╷00:00    ╷00:01    ╷00:02    ╷00:03    ╷00:04    ╷"
}

test "the lanes leave room for the longest name, up to a quarter of the screen" {
  var shift = sketch.shift_of(["F.", ".."], 1, 0)
  shift.line.names[1] = "Case packer"
  expect screen(App.new(shift), "").contains("▸ Case packer ◇─")
  expect screen(App.new(shift), "", (32, 24)).contains("▸ Case pa… ◇─")
}

test "lanes scroll when they don't all fit" {
  app = app_of(List.filled(26, "...F"))
  expect screen(app, "").contains("▸ Z") and not screen(app, "").contains(" A ─")
  expect screen(app, up.repeat(30)).contains("▸ A")
  expect screen(app, "").contains(" ↑V ─") and not screen(app, "").contains("↓")
  expect screen(app, up.repeat(30)).contains(" ↓E ─")
}
