// Chooses the rows of the table of lost time, for the time in view. summary.stet draws them.
import extra/tui { Color, Style }
import ./app { App }
import ./look
import ./names { Label }
import ./tally { Cause, Cost, Grouping, Row }

// Each has a digit for its key.
const max_ranked = 9
const no_key = " "

const max_reason_width = 20
const heading_and_total_rows = 2

pub data Entry { label: Label, cost: Cost, style: Style = Style {}, has_share: Bool = true }

pub data Listing {
  heading: Text,
  // These add up to the total. If they don't all fit, there are none, as a few wouldn't add up.
  causes: List<Entry>,
  total: Entry,
  // The lost time that makes a share of 100%.
  full_share: Int,
}

// `height` is how many rows the whole table may have.
pub fn Listing.new(app: App, height: Int) -> Listing {
  rows = app.tally(app.grouping)
  room = height - heading_and_total_rows
  causes = entries(app, rows, room)
  Listing {
    heading: heading_of(app.grouping),
    full_share: causes.filter(entry => entry.has_share).sum(entry => entry.cost.total),
    causes: if causes.size <= room { causes } else { [] },
    total: Entry {
      label: plain_label(no_key, "Total"),
      cost: sum_of(rows),
      style: Style { bold: true },
      has_share: not app.shift.has_plan(),
    },
  }
}

pub fn Listing.share_text(self, entry: Entry) -> Text {
  lost = entry.cost.total
  if not entry.has_share { return "" }
  if lost == 0 { return "0%" }
  if lost * 100 < @full_share { "<1%" } else { "{(lost * 100 + @full_share / 2) / @full_share}%" }
}

// Returns how many rows the list by machine has besides the machines' own.
pub fn fixed_rows(has_plan: Bool) -> Size {
  heading_and_total_rows + closing_rows(:by_machine, has_plan, []).size
}

table heading_of(grouping: Grouping) -> Str {
  :by_machine => "Original cause"
  :by_fault   => "Worst stoppages"
  :by_window  => "Planned windows"
}

// The causes that there's no room for share an entry, so the table still adds up.
fn entries(app: App, rows: [Row], height: Int) -> List<Entry> {
  claim result.sum(entry => entry.cost.total) == rows.sum(row => row.cost.total)

  closing = closing_entries(app, rows.filter(row => not row.cause.is_ranked()))
  room = height - closing.size
  explained = rows.filter(row => row.cause.is_ranked())
  ranked = if explained.size <= min(room, max_ranked) {
    explained.size
  } else {
    (room - 1).clamp(0, max_ranked)
  }

  var listed = List.filled_by(ranked, i => entry_for(app, "{i + 1}", explained[i]))
  prove listed.sum(entry => entry.cost.total) == explained[..ranked].sum(row => row.cost.total)
  others = explained[ranked..]
  if not others.is_empty() {
    label = plain_label(no_key, others.size.with_noun("other", "others"))
    listed.push(Entry { label, cost: sum_of(others) })
  }

  prove listed.sum(entry => entry.cost.total) == explained.sum(row => row.cost.total)
  listed + closing
}

fn closing_entries(app: App, unranked: [Row]) -> List<Entry> {
  claim result.sum(entry => entry.cost.total) == unranked.sum(row => row.cost.total)

  closing_rows(app.grouping, app.shift.has_plan(), unranked).map(row => entry_for(app, no_key, row))
}

// These follow the ranked causes, even if they have no time.
fn closing_rows(grouping: Grouping, has_plan: Bool, unranked: [Row]) -> List<Row> {
  claim result.sum(row => row.cost.total) == unranked.sum(row => row.cost.total)

  if grouping is :by_window { return [Row { cause: :unplanned, cost: sum_of(unranked) }] }
  if not has_plan { return [Row { cause: :unexplained, cost: sum_of(unranked) }] }
  [
    Row { cause: :unexplained, cost: sum_of(unranked.filter(row => row.cause is not :planned)) },
    Row { cause: :planned, cost: sum_of(unranked.filter(row => row.cause is :planned)) },
  ]
}

fn entry_for(app: App, key: Str, row: Row) -> Entry {
  claim result.cost == row.cost

  Entry {
    label: label_of(app, key, row.cause),
    cost: row.cost,
    style: Style { color: color_of(row.cause) },
    has_share: row.cause is not :planned | :unplanned,
  }
}

fn label_of(app: App, key: Str, cause: Cause) -> Label {
  match cause {
    :machine(machine) => Label { before: "{key} ", machine }
    :fault(fault) => {
      start = app.shift.time_text(fault.span.start)
      Label { before: "{key} ", machine: fault.machine, after: " {start}" }
    }
    :window(position) => {
      window = app.shift.window(position)
      start = app.shift.time_text(window.span.start)
      plain_label(key, "{tui.truncate(window.reason, max_reason_width)} {start}")
    }
    :unexplained => plain_label(key, "Unexplained")
    :planned => plain_label(key, "Planned")
    :unplanned => plain_label(key, "Unplanned")
  }
}

fn plain_label(key: Str, text: Str) -> Label { Label { before: "{key} {text}" } }

fn color_of(cause: Cause) -> Color {
  match cause {
    :machine(machine) => look.machine_color(machine)
    :fault(fault) => look.machine_color(fault.machine)
    :window(_) | :planned => look.planned_color
    :unexplained | :unplanned => :usual
  }
}

fn sum_of(rows: [Row]) -> Cost {
  claim result.total == rows.sum(row => row.cost.total)

  var sum = Cost {}
  for row in rows { sum = sum.plus(row.cost) }
  sum
}
