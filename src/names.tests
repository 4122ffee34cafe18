// How the machines' names read on the screen.
import random
import unicode
import extra/tui { display_width }
import ./app { App }
import ./play { after, rows_on, screen, table_on, up }
import ./sketch

// The second machine has lost more time than the first.
fn two_machines(first: Str, second: Str) -> App {
  App.new(sketch.logged([
    (first, "06:10:00,faulted 06:15:00,running 08:00:00,running"),
    (second, "06:20:00,faulted 06:30:00,running 08:00:00,running"),
  ]))
}

fn before(text: Str, end: Str) -> Str { text.cut_text(end).0.trim() }

// Returns the names beside the lanes, which all begin clear.
fn lane_names(shown: Str) -> List<Text> {
  lanes = shown.lines().filter(row => row.contains("─"))
  lanes.map(row => copy before(row.replace("▸", "").replace("◇", "─"), "─"))
}

// Returns the names in the table's ranked rows, without any time after them.
fn row_names(shown: Str) -> List<Text> {
  ranked = rows_on(shown).filter(row => row.label is not "Unexplained" | "Total")
  labels = ranked.map(row => copy row.label)
  if shown.contains("Worst stoppages") {
    labels.map(label => copy label.cut_last(' ').0)
  } else {
    labels
  }
}

fn heading_name(shown: Str) -> Text {
  rest = table_on(shown)[0].cut_text("Share").1 else panic("it has shares")
  copy before(rest, " lost")
}

test "long names are whole in both lists if there's room" {
  app = two_machines("Case packer infeed conveyor 1", "Case packer infeed conveyor 2")
  expect table_on(screen(app, "", (200, 50)))[..3] == [
    "Original cause Line lost Share Case packer infeed conveyor 2 lost Faults Faulted",
    "1 Case packer infeed conveyor 2 10m00s 67% 10m00s 1 10m00s",
    "2 Case packer infeed conveyor 1 5m00s 33% 0s 1 5m00s",
  ]
  expect row_names(screen(app, "t", (200, 50)))
    == ["Case packer infeed conveyor 2", "Case packer infeed conveyor 1"]
}

test "long names are told apart at 80 columns" {
  app = each(
    two_machines("Case packer infeed conveyor 1", "Case packer infeed conveyor 2"),
    two_machines(
      "Case packer infeed conveyor A to the shrink wrapper",
      "Case packer infeed conveyor B to the shrink wrapper",
    ),
  )
  keys = each("", "t")
  shown = screen(app, keys, (80, 50))
  expect Set.of(lane_names(shown)).size == 2 and Set.of(row_names(shown)).size == 2
  expect heading_name(shown) != heading_name(screen(app, keys + up, (80, 50)))
}

// The last two are both drawn as a question mark.
const pieces: List<Text> = [
  "Case packer",
  "CASE PACKER",
  "infeed conveyor",
  "ToTheShrinkWrapper",
  "1",
  "2",
  "12",
  "A",
  "#2",
  "…",
  "包装机",
  "e\u{301}",
  "\x01",
  "\x02",
]

// Most are an earlier name with one piece added or changed.
fn similar_names(seed: u64) -> List<Text> {
  var rng = random.new(seed), made: List<List<Text>> = [["Case packer", "infeed conveyor"]]
  for _ in 0..=rng.below(8) {
    var parts: List<Text> = if rng.below(5) == 0 { [] } else { made[rng.below(made.size)] }
    if rng.below(2) == 0 and not parts.is_empty() { _ = parts.remove(rng.below(parts.size)) }
    parts.insert(rng.below(parts.size + 1), pieces[rng.below(pieces.size)])
    made.push(parts)
  }

  // A line can't have the same name twice.
  var keys = Set<Text>()
  made.map(parts => parts.join(" ")).filter(name => keys.add(unicode.name_key(name))).first_items(9)
}

// Each machine has lost less time than the one before, so the rows are in the line's order.
fn line_of(names: [Text]) -> App {
  rows = List.filled_by(names.size, i => "." + "F".repeat(names.size - i) + ".".repeat(i + 1))
  var shift = sketch.shift_of(rows, 0, 0, tick: 600_000)
  shift.line.names = names
  App.new(shift)
}

type Columns = Int where 80 <= it <= 200

test "from 80 columns up, no two machines read alike" (seed: u64, columns: Columns) {
  names = similar_names(seed)
  keys = each("", "t")
  screens =
    List.filled_by(names.size, i => screen(line_of(names), keys + up.repeat(i), (columns, 50)))
  headings = screens.map(shown => heading_name(shown))
  for read in screens.flat_map(shown => [lane_names(shown), row_names(shown)]) + [headings] {
    expect Set.of(read.map(name => unicode.name_key(name))).size == names.size
  }
}

test "the table keeps its figures and a bar, and only shortens a name that has no room" (
  seed: u64,
  columns: Columns,
) {
  names = similar_names(seed).filter(name => not name.contains("\x02"))
  var app = line_of(names)
  shown = after(edit app, each("", "t") + up.repeat(Int(seed % 9)), (columns, 50)).text()
  heading = shown.lines().first_where(row => row.contains("Line lost")) else panic("no heading")
  expect heading.ends_with("Faulted")
    and shown.lines().count(row => row.contains("━")) == names.size

  spare = columns - display_width(heading + "  ━")
  rows = row_names(shown)
  widest = rows.map(row => display_width(row)).max() else panic("it has rows")
  for machine, name in names {
    whole = name.replace("\x01", "?")
    expect rows[machine] == whole or display_width(whole) - widest > spare
    if machine == app.machine {
      selected = heading_name(shown)
      expect selected == whole or display_width(whole) - display_width(selected) > spare
    }
  }
}

test "a shortened name keeps the part that differs, or else gets its machine's number" {
  expect fitted(["Infeed conveyor 11", "Infeed conveyor 12", "Rotary filler and capper"], 12)
    == ["Infeed co…11", "Infeed co…12", "Rotary fill…"]
  expect fitted(["Infeed conveyor A to the wrapper", "Infeed conveyor B to the wrapper"], 14)
    == ["Infeed…A to t…", "Infeed…B to t…"]
  expect fitted(["Conveyor 1 to lane A", "Conveyor 1 to lane B", "Conveyor 2 to lane A"], 8)
    == ["Conve…#1", "Conve…#2", "Con…2 t…"]
}

test "the warning says which of two long names it means" {
  shift = sketch.logged([
    ("Case packer infeed conveyor to the east shrink wrapper 1", "08:00:00,running"),
    ("Case packer infeed conveyor to the east shrink wrapper 2", "06:10:00,faulted"),
  ])
  expect screen(App.new(shift), "", (80, 50)).contains("…2's log ends at 06:10:00")
}
