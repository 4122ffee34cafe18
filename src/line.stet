// The machines of a bottling line, and the conveyors between them.
import unicode
import ./sheet { BadInput, Columns, cell }
import ./span { Millis }

const columns = Columns {
  required: ["machine", "travel"],
  optional: ["backup", "slack"],
  refuses_others: true,
}

const default_slack = 5000

// How long a stop takes to be felt at the other end of a conveyor: `usual`, give or take `slack`.
pub data Lag { usual: Millis, slack: Millis }

// Neither is ever 0, since a cause has to come before its effect.
pub fn Lag.shortest(self) -> Int { max(@usual - @slack, 1) }
pub fn Lag.likeliest(self) -> Int { max(@usual, 1) }

pub fn Lag.longest(self) -> Int { @likeliest() + @slack }

// A gap in the bottles moves downstream in `travel`, and a queue of them upstream in `backup`.
pub data Conveyor { travel: Lag, backup: Lag }

// A machine is known by its position, counted from upstream. Conveyor n runs from machine n to
// n + 1.
pub data Line { names: List<Text>, conveyors: List<Conveyor> }
  where names.size == conveyors.size + 1

// Reads a row for each machine, in the order that bottles pass them.
pub fn Line.parse(text: Str) -> Line {
  var names = List<Text>(), conveyors = List<Conveyor>()
  sheet.each_row(text, columns, row => {
    name = cell(row, "machine")
    if name.is_empty() { fail BadInput { message: "the machine has no name" } }
    if position_of(name, names) is not none { fail BadInput { message: "{name} is listed twice" } }

    if names.is_empty() { check_no_conveyor(row) } else { conveyors.push(conveyor_in(row)) }
    names.push(name)
  })

  if names.is_empty() { fail BadInput { message: "there are no machines" } }
  Line { names, conveyors }
}

pub fn Line.find(self, name: Str) -> Size? { position_of(name, @names) }

pub fn Line.machine_named(self, name: Str) -> Size {
  @find(name) else fail BadInput { message: "the line has no machine \"{name}\"" }
}

fn position_of(name: Str, names: [Text]) -> Size? {
  // Nearly every row of a log spells the name exactly, which is much quicker to test.
  if names.find_where(other => other == name) is some(position) { return position }
  key = unicode.name_key(name)
  names.find_where(other => unicode.name_key(other) == key)
}

fn conveyor_in(row: sheet.Row) -> Conveyor {
  travel = seconds_in(row, "travel") else fail BadInput { message: "the travel time is missing" }
  backup = seconds_in(row, "backup") else travel
  slack = seconds_in(row, "slack") else default_slack
  Conveyor { travel: Lag { usual: travel, slack }, backup: Lag { usual: backup, slack } }
}

// A time in the first row is probably meant for the conveyor after it, which would shift them all.
fn check_no_conveyor(row: sheet.Row) {
  if seconds_in(row, "travel") is some(travel) and travel > 0 {
    fail BadInput { message: "travel is the time from the machine before, so the first has none" }
  }

  for column in ["backup", "slack"] {
    if seconds_in(row, column) is some(time) and time > 0 {
      fail BadInput {
        message: "{column} is for the conveyor from the machine before, so the first has none",
      }
    }
  }
}

type Seconds = Decimal(3)

// Returns none for an empty cell.
fn seconds_in(row: sheet.Row, column: Str) -> Millis? {
  text = cell(row, column)
  if text.is_empty() { return none }
  if Seconds.read(text) is some(seconds) and Millis.of(seconds.units) is some(millis) {
    return millis
  }

  fail BadInput { message: "{column} should be seconds, such as 40 or 2.5, and not \"{text}\"" }
}
