import random
import ./line { Line }
import ./logs { Logs }
import ./plan { Plan }
import ./shift { Shift }

// A column is its heading and then its cells.
type Column = List<Text>

table File | ignored: List<Text> {
  line     | ["notes"]
  log      | ["notes", "quality", "travel", "reason", ""]
  plan     | ["notes"]
}

// Every column that the file has a use for.
fn columns_of(file: File) -> List<Column> {
  times: List<Text> = ["2027-01-07 06:00:00", "2027-01-07 06:05:00"]
  match file {
    :line => [["machine", "A", "B"], ["travel", "", "9"], ["backup", "", "8"], ["slack", "", "7"]]
    :log => [["time", times[0], times[1]], ["machine", "A", "B"], ["state", "faulted", "starved"]]
    :plan => [
      ["from", times[0], times[0]],
      ["to", times[1], times[1]],
      ["machine", "A", ""],
      ["reason", "Oiling", "Break"],
    ]
  }
}

fn text_of(columns: [Column]) -> Text {
  List.filled_by(3, row => columns.map(column => column[row]).join(",")).join("\n")
}

// Loads all three files, with these columns in one of them.
fn load_with(changed: File, columns: [Column]) -> Shift {
  texts = File.all.map(file => text_of(if file == changed { columns } else { columns_of(file) }))
  var logs = Logs.new(Line.parse(texts[0]))
  logs.add_file("log.csv", texts[1])
  var shift = logs.shift()
  shift.plan = Plan.parse(texts[2], shift.line, false)
  shift
}

fn respelled(edit rng: random.Rng, heading: Str) -> Text {
  spellings: List<Text> = [heading, heading.upper_ascii(), " {heading} "]
  spellings[rng.below(3)]
}

test "in any file, a heading may repeat just when its column is ignored" (seed: u64) {
  file = each(File.all)
  used = columns_of(file)
  var rng = random.new(seed), columns = columns_of(file)
  for _ in 0..rng.below(6) {
    heading = file.ignored[rng.below(file.ignored.size)]
    columns.push([respelled(edit rng, heading), "1", "running"])
  }

  rng.shuffle(edit columns)
  expect load_with(file, columns) == load_with(file, used)

  // It's refused even though the two columns agree.
  twice = used[rng.below(used.size)]
  columns.insert(rng.below(columns.size + 1), [respelled(edit rng, twice[0]), twice[1], twice[2]])
  expect load_with(file, columns) fails BadInput {
    message: "the header has more than one \"{twice[0]}\" column",
  }
}

test "a row needs a cell for every column, even one that's ignored" {
  row = each("A,", "A,,,", ",")
  expect Line.parse("machine,travel,notes\n\n{row}") fails BadInput {
    message: "a row has a different number of cells than the header, on line 3",
  }
}

test "a stray column is reported ahead of a mistake in an earlier row" {
  expect Line.parse("machine,travel,\nA,,\nB,,\nC,,60") fails BadInput {
    message: "column 3 has no heading, and isn't empty",
  }
}
