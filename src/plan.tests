import random
import ./clock { hour, minute }

fn three_machines() -> Line {
  Line.parse("machine,travel\nFiller,\nPacker,60\nPalletizer,60")
}

// Each row is like "06:30:00,07:00:00,Packer,Changeover", with times on the first day of 1970.
fn file_of(rows: [Text]) -> Text {
  dated = rows.map(row => {
    (from, rest) = row.cut(',')
    "1970-01-01 {from},1970-01-01 {rest else ""}\n"
  })

  "from,to,machine,reason\n" + dated.join("")
}

fn problem(text: Str, has_offsets: Bool = false) -> Text {
  _ = Plan.parse(text, three_machines(), has_offsets) catch e { return e.message }
  "none"
}

test "a window is for one machine, or with no name for the whole line" {
  text = file_of(["06:40:00,06:50:00,,Break", "06:30:00.5,07:00:00, PACKER , New labels "])
  expect Plan.parse(text, three_machines(), false).windows == [
    Window {
      span: Span { start: 390 * minute + 500, end: 7 * hour },
      machine: 1,
      reason: "New labels",
    },
    Window {
      span: Span { start: 400 * minute, end: 410 * minute },
      machine: none,
      reason: "Break",
    },
  ]
}

test "a plan may have just its heading" {
  expect Plan.parse(file_of([]), three_machines(), each(false, true)).windows == []
}

test "a mistake in a window is reported with its line" {
  (row, message) = each(
    ("06:30:00,07:00:00,Capper,Cleaning", `the line has no machine "Capper"`),
    ("06:30:00,07:00:00,Packer, ", "the reason is missing"),
    ("06:30:00,06:30:00,Packer,Cleaning", `"to" isn't after "from"`),
    ("06:30:00,06:29:00,,Cleaning", `"to" isn't after "from"`),
    ("06:30:00,7,,Cleaning", `"1970-01-01 7" isn't a time such as 2027-01-07 06:00:00`),
  )
  expect problem(file_of(["05:00:00,05:10:00,,Break", row])) == "line 3: {message}"
}

test "the plan's times have a UTC offset just when the logs' do" {
  zoned = file_of(["06:00:00+02:00,06:00:00Z,,Break"])
  expect Plan.parse(zoned, three_machines(), true).windows[0].span
    == Span { start: 4 * hour, end: 6 * hour }
  expect problem(zoned) == `line 2: "from" has a UTC offset, but the logs' times don't`
  expect problem(file_of(["06:00:00Z,07:00:00,,Break"]), has_offsets: true)
    == `line 2: "to" has no UTC offset, but the logs' times do`
}

test "a plan may have notes, but no other column, and has to have its own four" {
  expect problem("Reason;Notes;MACHINE;to;from;") == "none"
  expect problem("from,to,machin,reason")
    == `the column "machin" isn't one of from, to, machine, reason, notes`
  expect problem("from,to,reason") == `the header has no "machine" column`
}

test "two windows for one machine, or for the whole line, may touch but not overlap" {
  (name, whose) = each(("Packer", "Packer"), ("", "the whole line"))
  first = "06:30:00,07:00:00,{name},Changeover"
  expect problem(file_of([first, "06:59:59,07:10:00,{name},Cleaning"]))
    == "line 3: this window for {whose} overlaps the one on line 2"
  expect problem(file_of([first, "07:00:00,07:10:00,{name},Cleaning"])) == "none"
  expect problem(file_of([first, "06:59:59,07:10:00,Filler,Cleaning"])) == "none"
}

test "in any order, rows give the same plan, unless a minute is taken twice" (seed: u64) {
  var rng = random.new(seed), rows = List<Text>(), taken = List<(Text, Int)>()
  for i in 0..rng.below(7) {
    name = ["", "Filler", "Packer"][rng.below(3)]
    from = 10 + rng.below(20)
    to = from + 1 + rng.below(9)
    rows.push("06:{from}:00,06:{to}:00,{name},Reason {i}")
    for at in from..to { taken.push((name, at)) }
  }

  first = some(Plan.parse(file_of(rows), three_machines(), false)) catch _ { none }
  expect (first is none) == (Set.of(taken).size < taken.size)
  rng.shuffle(edit rows)
  expect first == (some(Plan.parse(file_of(rows), three_machines(), false)) catch _ { none })
}
