import random
import time
import ./sketch

// Each file has rows such as "00:05,A,faulted", whose times are in the first hour of 1970.
fn load(files: [Text]) -> Shift {
  sketch.from_files(
    Line.parse("machine,travel\nA,\nB,10"),
    files.map(file => {
      rows = file.words().map(row => "1970-01-01 00:{row}")
      "time,machine,state\n" + rows.join("\n")
    }),
  )
}

fn problem(files: [Text]) -> Text {
  _ = load(files) catch e { return e.message }
  "none"
}

fn stop(halt: Halt, start: Instant, end: Instant) -> Stop {
  Stop { halt, span: Span { start, end } }
}

const quiet_b = "00:00,B,running 01:00,B,running"

test "a stop lasts until the next state, however brief it is" {
  shift = load(["00:01,A,Faulted 00:01.001,A,starved 00:03,a,running", quiet_b])
  expect shift.span == Span { start: 0, end: 60_000 }
  expect shift.histories[0].stops == [stop(:faulted, 1000, 1001), stop(:starved, 1001, 3000)]
  expect shift.histories[0].start == 1000 and shift.histories[1].stops.is_empty()
}

test "a repeated state is one stop, and the last state holds to the end of the logs" {
  shift = load(["00:01,A,blocked 00:02,A,blocked", quiet_b])
  expect shift.histories[0].stops == [stop(:blocked, 1000, 60_000)]
}

test "a state that lasts no time isn't a stop" {
  shift = load(["00:01,A,faulted 00:01,A,running 01:00,A,faulted", quiet_b])
  expect shift.histories[0].stops.is_empty()
}

test "a log can't say that a stop is planned" {
  expect problem(["00:01,A,planned", quiet_b])
    == `line 2: "planned" isn't running, faulted, starved or blocked`
}

test "files may come in any order, and overlap" {
  early = "00:00,A,running 00:10,A,starved 00:10,A,faulted"
  late = "00:10,A,faulted 00:20,A,running"
  shift = load([late, quiet_b, early, early])
  expect shift == load([early, late, quiet_b])
  expect shift.histories[0].stops == [stop(:faulted, 10_000, 20_000)]
}

test "a stop is one stop if another file agrees with it, or has its end" {
  whole = "00:10,A,faulted 00:20,A,running"
  (first, second) = each(
    (whole, "00:11,A,faulted"),
    (whole, "00:11,A,running 00:11,A,faulted"),
    ("00:10,A,faulted", "00:20,A,running"),
    (whole, "00:00,A,running 00:30,A,running"),
  )
  expect load([first, second, quiet_b]).histories[0].stops == [stop(:faulted, 10_000, 20_000)]
  expect load([second, first, quiet_b]) == load([first, second, quiet_b])
}

test "offsets put different clocks on one timeline" {
  shift = load(["30:00+00:30,A,faulted", "00:05Z,B,running"])
  expect shift.offset == 30 and shift.histories[0].stops == [stop(:faulted, 0, 5000)]
}

test "of two clocks that begin together, the one that's further behind is shown" {
  (ahead, behind) = ("30:00+00:30,A,faulted", "00:00Z,B,running 00:05Z,B,running")
  expect load([ahead, behind]).offset == 0 and load([behind, ahead]).offset == 0
}

test "logs that can't be trusted are refused" {
  expect problem(["00:00,C,running"]) == `line 2: the line has no machine "C"`
  expect problem(["00:00,A,idle"]) == `line 2: "idle" isn't running, faulted, starved or blocked`
  expect problem(["00,A,running"])
    == `line 2: "1970-01-01 00:00" isn't a time such as 2027-01-07 06:00:00`
  expect problem(["00:02,A,running 00:01,A,faulted"]) == "line 3: time runs backward for A"
  expect problem([quiet_b, "00:00Z,A,running"])
    == "line 2: some times have a UTC offset and some don't"
  expect problem([quiet_b, "00:00,B,faulted"])
    == "another log has B in a different state at the same time"
  expect problem([""]) == "the logs have no rows"
  expect problem([quiet_b]) == "no log has a row for A"
  expect problem(["00:00,A,running 00:00,B,running"]) == "the logs begin and end at the same time"
}

test "a contradiction between two clocks is given by the one that the viewer would show" {
  expect problem(["00:02Z,A,running", "30:00+00:30,A,blocked 30:05+00:30,A,blocked"])
    == "log0 has A running at 1970-01-01 00:30:02, but log1 has it blocked from 00:30:00 to 00:30:05"
}

type Second = Int where 0 <= it < 60

test "at every second, a machine is in the state of its latest row" (
  rows: List<(Second, LoggedHalt?)>,
) {
  in_order = rows.sorted_by(row => row.0)
  lines = in_order.map(((second, halt)) => "00:{second.zero_pad(2)},A,{halt?.name else "running"}")
  stops = load(["00:00,A,running " + lines.join(" "), quiet_b]).histories[0].stops
  for second in 0..60 {
    var expected: Halt? = none
    for (at, halt) in in_order {
      if at <= second { expected = halt }
    }

    expect stops.first_where(found => found.span.has(second * 1000))?.halt == expected
  }
}

data Row { second: Int, state: Text }

// Each file has a few of the rows of one story, so they agree wherever they share an instant.
fn excerpts(edit rng: random.Rng) -> List<List<Row>> {
  var files = List.filled(2 + rng.below(3), List<Row>()), state = "faulted"
  for second in 0..12 {
    if rng.below(4) == 0 {
      state = ["running", "faulted", "starved", "blocked"][rng.below(4)]
    }

    for edit rows in files {
      if rng.below(3) == 0 { rows.push(Row { second, state }) }
    }
  }

  files
}

// Tries each row against each stop, and returns every true reason to refuse the files.
fn model_refusals(files: [List<Row>]) -> List<Text> {
  var reasons = List<Text>()
  for file, rows in files {
    for i, from in rows {
      to = rows.get(i + 1) else break
      if from.state == "running" { continue }
      for other, other_rows in files {
        between = other_rows.filter(row => from.second < row.second < to.second)
        for row in between.filter(inside => inside.state != from.state) {
          reasons.push(
            "log{other} has A {row.state} at 1970-01-01 00:{row.time()}, but log{file} has it"
              + " {from.state} from 00:{from.time()} to 00:{to.time()}"
          )
        }
      }
    }
  }

  reasons
}

fn Row.time(self) -> Text { "00:{@second.zero_pad(2)}" }

fn texts_of(files: [List<Row>]) -> List<Text> {
  files.map(rows => rows.map(row => "{row.time()},A,{row.state}").join(" "))
    + ["{quiet_b} 01:00,A,running"]
}

test "in any order, files are refused just when one has a row against another's stop" (seed: u64) {
  var rng = random.new(seed)
  var files = excerpts(edit rng)
  first_order = texts_of(files)
  for _ in 0..4 {
    rng.shuffle(edit files)
    reasons = model_refusals(files)
    if reasons.is_empty() {
      expect load(texts_of(files)) == load(first_order)
    } else {
      expect reasons.has(problem(texts_of(files)))
    }
  }
}

// A machine has a row for every tick, in whichever of three files, and sometimes in two. A file
// that has a row of a stop has the one that ends it too. Each file has a clock of its own.
fn files_for(shift: Shift, tick: Int, edit rng: random.Rng) -> List<Text> {
  clocks = [(0, "Z"), (60, "+01:00"), (-330, "-05:30")]
  var files: List<Text> = List.filled(clocks.size, "time,machine,state\n")
  var last_states = List.filled(clocks.size, List<Text>.filled(shift.histories.size, "running"))
  for at in shift.span.start..=shift.span.end by tick {
    for machine, history in shift.histories {
      state = history.stops.first_where(found => found.span.has(at))?.halt.name else "running"
      owed = [0, 1, 2].filter(file => not ["running", state].has(last_states[file][machine]))
      for file in owed + [rng.below(clocks.size), rng.below(clocks.size)] {
        last_states[file][machine] = state
        (minutes, suffix) = clocks[file]
        reading = time.format(Moment.from_ms(at + minutes * 60_000)).trim_suffix("Z")
        files[file].add("{reading}{suffix},{shift.name(machine)},{state}\n")
      }
    }
  }

  files
}

test "a shift that's spread over files reads back the same, whatever their order" (seed: u64) {
  written = sketch.random_shift(seed, tick: 700)
  var rng = random.new(seed)
  var files = files_for(written, 700, edit rng)
  loaded = sketch.from_files(written.line, files)
  expect loaded.histories == written.histories and loaded.span == written.span

  rng.shuffle(edit files)
  expect sketch.from_files(written.line, files) == loaded
}

test "columns that are ignored may share a heading" {
  log = """
    time,machine,state,quality,code,{each("quality", "Quality")}
    1970-01-01 00:00:00,Filler,faulted,good,17,good
    1970-01-01 00:05:00,Filler,running,good,0,good
    """
  shift = sketch.from_files(Line.parse("machine,travel\nFiller,"), [log])
  expect shift.histories[0].stops == [stop(:faulted, 0, 300_000)]
}
