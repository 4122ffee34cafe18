// These tests run the real main on a fake terminal. Time is simulated, so waiting takes no time.
import sockets { FakeSignals }
import system { FakeDisk, FakeEnv, FakeLog, FakeStdin, FakeStdout }
import unix { FakeTerminal }
import extra/tui { Color }

fn disk_with_logs() -> FakeDisk {
  var disk = FakeDisk.new()
  disk.files["line.csv"] = copy "machine,travel\nFiller,\nRobot,30".bytes
  disk.files["filler.csv"] = copy "time,machine,state\n2027-01-07 06:00:00,Filler,faulted".bytes
  disk.files["robot.csv"] = copy "time,machine,state\n2027-01-07 06:00:30,Robot,starved".bytes
  disk
}

with Env = FakeEnv { vars: Map(), arguments: ["line.csv", "filler.csv", "robot.csv"] },
  Fs, Disk = disk_with_logs(),
  Log = FakeLog.new(),
  Signals = FakeSignals.new(),
  Stdin = FakeStdin { input: [], stays_open: true },
  Stdout, Console = FakeStdout.new(),
  Terminal = FakeTerminal.new()

test "q quits, and the terminal is put back" {
  // If the q were lost, the program would rightly keep running.
  run_as_written()
  Stdin.after(1s, "+")
  Stdin.after(2s, "q")
  expect main() == 0 and Terminal.mode is :normal
  expect Stdout.out.contains("Robot")
}

test "Ctrl-C isn't a success" {
  run_as_written()
  Stdin.after(1s, "\x03")
  expect main() == 130
}

test "the terminal is put back after SIGTERM" {
  run_as_written()  // If the signal were lost, the program would rightly keep running.
  Signals.after(1s, :term)
  _ = main()
  expect Terminal.mode is :normal and Signals.exit_signal == :term
}

test "the viewer says so if there's no terminal" {
  Terminal.attached = false
  expect main() == 1 and Log.lines.any(line => line.contains("can't use the terminal"))
}

test "a mistake in a log is reported with its file and line" {
  run_as_written()
  Fs.files["robot.csv"] = copy "time,machine,state\n2027-01-07 06:00:30,Robot,idle".bytes
  expect main() == 1 and Stdout.out.is_empty()
  expect Log.lines
    == [`who-stopped: robot.csv: line 2: "idle" isn't running, faulted, starved or blocked`]
}

test "a missing log is reported" {
  run_as_written()
  _ = Fs.files.swap_remove("robot.csv")
  expect main() == 1 and Log.lines == ["who-stopped: robot.csv: no such file or folder"]
}

test "logs that contradict each other between rows are refused, in either order" {
  run_as_written()
  (long, short) = each(("filler.csv", "robot.csv"), ("robot.csv", "filler.csv"))
  Fs.files[long] = concat([
    "time,machine,state\n2027-01-07 06:00:00,Robot,running\n",
    "2027-01-07 06:30:00,Filler,faulted\n2027-01-07 07:30:00,Filler,running",
  ])
  Fs.files[short] = copy "time,machine,state\n2027-01-07 06:30:01,Filler,running".bytes
  Stdin.after(1s, "q")
  expect main() == 1 and Stdout.out.is_empty()
  expect Log.lines == [
    "who-stopped: {short} has Filler running at 2027-01-07 06:30:01,"
      + " but {long} has it faulted from 06:30:00 to 07:30:00",
  ]
}

fn give_plan(rows: Str) {
  Env.arguments = ["--plan", "plan.csv", "line.csv", "filler.csv", "robot.csv"]
  Fs.files["plan.csv"] = copy "from,to,machine,reason\n{rows}".bytes
}

test "a plan is loaded, even one with just its heading" {
  run_as_written()
  give_plan(each("", "2027-01-07 05:00:00,2027-01-08 06:00:00,Filler,Cleaning"))
  Stdin.after(1s, "q")
  expect main() == 0 and Stdout.out.contains("Planned")
}

test "a mistake in the plan is reported with its file and line" {
  run_as_written()
  (rows, message) = each(
    ("2027-01-07 07:00:00,Capper,Cleaning", `line 2: the line has no machine "Capper"`),
    ("2027-01-07 06:30:00,Robot,Cleaning", `line 2: "to" isn't after "from"`),
    ("2027-01-07 07:00:00Z,,Break", `line 2: "to" has a UTC offset, but the logs' times don't`),
    (
      "2027-01-07 07:00:00,Robot,Cleaning\n2027-01-07 06:59:59,2027-01-07 07:10:00,Robot,Oiling",
      "line 3: this window for Robot overlaps the one on line 2",
    ),
  )
  give_plan("2027-01-07 06:30:00,{rows}")
  expect main() == 1 and Stdout.out.is_empty()
  expect Log.lines == ["who-stopped: plan.csv: {message}"]
}

test "--from and --to choose what's shown" {
  run_as_written()
  Env.arguments += ["--to", "2027-01-07 06:00:20", "--from", "2027-01-07 06:00:10"]
  Stdin.after(1s, "q")
  expect main() == 0 and Stdout.out.contains("2027-01-07 06:00:10 to 06:00:20")
}

test "a bad time is reported with its option" {
  run_as_written()
  option = each("--from", "--to")
  Env.arguments += [option, "2027-01-07 06:00:10Z"]
  expect main() == 1 and Stdout.out.is_empty()
  expect Log.lines == ["who-stopped: {option} has a UTC offset, but the logs' times don't"]
}

test "a line's file with no log is a mistake in the command" {
  run_as_written()
  Env.arguments = ["line.csv"]
  expect main() == 2 and Stdout.out.is_empty()
}

test "an unknown option is refused by name" {
  run_as_written()
  Env.arguments += ["--plans", "x"]
  expect main() == 2 and Stdout.out.is_empty()
  expect Log.lines[0].contains("--plans")
}

test "an option that's given twice is refused by name, even with the same value" {
  run_as_written()
  for name in ["break.csv", "changeover.csv"] {
    Fs.files[name] = copy "from,to,machine,reason".bytes
  }

  time = "2027-01-07 06:00:10"
  (option, first, second) = each(
    ("--plan", "break.csv", "changeover.csv"),
    ("--plan", "changeover.csv", "break.csv"),
    ("--plan", "break.csv", "break.csv"),
    ("--from", "junk", time),
    ("--to", time, time),
  )
  Env.arguments.insert(0, "{option}={first}")
  Env.arguments += [option, second]
  Stdin.after(1s, "q")
  expect main() == 2 and Stdout.out.is_empty()
  expect Log.lines[0].contains("{option} was given twice")
}

test "--plan, --from and --to may be given together" {
  run_as_written()
  give_plan("")
  Env.arguments += ["--from", "2027-01-07 06:00:10", "--to", "2027-01-07 06:00:20"]
  Stdin.after(1s, "q")
  expect main() == 0
  expect Stdout.out.contains("Planned") and Stdout.out.contains("06:00:10 to 06:00:20")
}

// Runs the viewer on a line in which every machine is faulted, and returns each one's color as a
// terminal of this kind shows it.
fn colors_on(term: Str, machines: Size) -> List<Color> {
  var line = "machine,travel\n", log = "time,machine,state\n"
  for machine in 0..machines {
    line.add("M{machine},0\n")
    log.add("2027-01-07 06:00:00,M{machine},faulted\n2027-01-07 06:01:00,M{machine},running\n")
  }

  Fs.files["line.csv"] = line.into_bytes()
  Fs.files["log.csv"] = log.into_bytes()
  Env.arguments = ["line.csv", "log.csv"]
  Env.vars["TERM"] = term
  Terminal.rows = 50
  Stdin.after(1s, "q")
  expect main() == 0

  // The viewer's screen is gone once it has given the terminal back.
  var screen = tui.Pane.new(80, 50, 0)
  _ = screen.push(Stdout.out.cut_bytes("\x1b[?1049l").0)
  screen.frame(0)
    .runs()
    .filter_map(runs => runs.first_where(run => run.text.contains("██"))?.style.color)
}

// Unexplained time has the terminal's usual color, which may be any of these.
const colorless: List<Color> = [:usual, :black, :white, :numbered(8), :numbered(15)]

test "on any color terminal, no two of ten machines look alike, or like unexplained time" {
  run_as_written()
  if each(false, true) { Env.vars["COLORTERM"] = "truecolor" }
  shown = colors_on(each("xterm", "screen", "linux", "xterm-256color"), 10)
  expect Set.of(shown).size == 10
  expect shown.filter(color => colorless.has(color)) == []
}

test "a heading that's read and repeated is reported with its file" {
  run_as_written()
  Fs.files["robot.csv"] = copy "time,machine,state,State".bytes
  expect main() == 1
  expect Log.lines == [`who-stopped: robot.csv: the header has more than one "state" column`]
}
