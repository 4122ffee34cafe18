test "a line has a conveyor into each machine but the first" {
  line = Line.parse("machine,travel,backup,slack\nFiller,,,\nRobot,40,12.5,0\n")
  expect line.names == ["Filler", "Robot"]
  expect line.conveyors == [
    Conveyor { travel: Lag { usual: 40_000, slack: 0 }, backup: Lag { usual: 12_500, slack: 0 } },
  ]
}

test "each conveyor has its own row's times" {
  line = Line.parse("machine,slack,backup,travel\nA,,,\nB,1,2,3\nC,4,,6")
  expect line.conveyors == [
    Conveyor { travel: Lag { usual: 3000, slack: 1000 }, backup: Lag { usual: 2000, slack: 1000 } },
    Conveyor { travel: Lag { usual: 6000, slack: 4000 }, backup: Lag { usual: 6000, slack: 4000 } },
  ]
}

test "backup is the travel time, and slack 5 seconds, unless they're given" {
  lag = Lag { usual: 40_000, slack: 5000 }
  expect Line.parse("machine,travel\nFiller,0\nRobot,40").conveyors
    == [Conveyor { travel: lag, backup: lag }]
}

test "a spreadsheet's export is read, and names are found in any case" {
  line = Line.parse("\u{feff}Machine; Travel\r\n Étiqueteuse ;\r\nRobot; 40\r\n;\r\n")
  expect line.find("étiqueteuse") == 0 and line.find("ROBOT") == 1 and line.find("Rob") is none
}

fn problem(text: Str) -> Text {
  _ = Line.parse(text) catch e { return e.message }
  "none"
}

test "a mistake in the line's file is reported with its line number" {
  expect problem("") == `the header has no "machine" column`
  expect problem("machine\nA") == `the header has no "travel" column`
  expect problem("machine,travel\n") == "there are no machines"
  expect problem("machine,travel\nA,\n,4") == "line 3: the machine has no name"
  expect problem("machine,travel\nA,\na,4") == "line 3: a is listed twice"
  expect problem("machine,travel\nA,\nB,") == "line 3: the travel time is missing"
  expect problem("machine,travel\nA,4\nB,")
    == "line 2: travel is the time from the machine before, so the first has none"
  expect problem("machine,travel\nA,\nB,4,5").contains("line 3")
}

test "a travel time has to be seconds that aren't negative" {
  time = each("-1", "soon", "0.0001", "9999999999999999")
  expect problem("machine,travel\nA,\nB,{time}")
    == "line 3: travel should be seconds, such as 40 or 2.5, and not \"{time}\""
}

test "the first machine can't have a backup time or a slack" {
  expect problem("machine,travel,backup\nA,,20\nB,60,")
    == "line 2: backup is for the conveyor from the machine before, so the first has none"
  expect problem("machine,travel,slack\nA,,30\nB,60,")
    == "line 2: slack is for the conveyor from the machine before, so the first has none"
  expect problem("machine,travel,backup,slack\nA,0,0,0\nB,60,,") == "none"
}

test "no time in the file is ignored: changing one changes the line, or is refused" (seconds: u16) {
  (row, column) = (each(0..3), each(1..4))
  lines = [Int(seconds), Int(seconds) + 1].filter_map(time => {
    var rows: List<List<Text>> = [["A", "", "", ""], ["B", "9", "", ""], ["C", "9", "", ""]]
    rows[row][column] = "{time}"
    text = "machine,travel,backup,slack\n" + rows.map(cells => cells.join(",")).join("\n")
    some(Line.parse(text)) catch _ { none }
  })

  expect lines.size == 2 or row == 0
  expect lines.size < 2 or lines[0] != lines[1]
}

test "a misspelled column is refused, and notes are ignored" {
  expect problem("machine,travel,slak\nA,,\nB,60,30")
    == `the column "slak" isn't one of machine, travel, backup, slack, notes`
  expect Line.parse("machine,travel,Notes\nA,,new in May\nB,60,30")
    == Line.parse("machine,travel\nA,\nB,60")
}

test "a column with no heading has to be empty" {
  expect problem("machine,travel,\nA,,\nB,60,30") == "column 3 has no heading, and isn't empty"
  expect problem("machine,,travel, \nA,,,\nB, ,60,") == "none"
}

test "a slip in any heading is refused, and quoted as it was typed" (position: u8, letter: u8) {
  var headings: List<Text> = ["Machine", "travel", "BACKUP", "slack", "notes"]
  column = each(0..5)
  word = copy headings[column]
  at = position % word.size
  slip = word[..at] + each(copy word[at + 1..], "{Char(u8(97 + letter % 26))}{word[at..]}")
  headings[column] = slip
  rows = each("", "\nA,,,,\nB,9,,,", "\nA,,,,\nB,9,8,7,6")
  expect problem(headings.join(",") + rows).starts_with("the column \"{slip}\" isn't")
}

test "there may be several columns of notes" {
  expect Line.parse("machine,travel,notes,notes\nA,,new,in May") == Line.parse("machine,travel\nA,")
}
