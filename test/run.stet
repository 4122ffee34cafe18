// Types into the built program, PROGRAM, on a terminal of its own, and checks what it draws.
import exec
import io
import net
import system
import tasks
import time
import extra/tui

// Plays the program's output on `screen`, which is a terminal emulator, until that shows `text`.
fn wait_for(terminal: net.Conn, edit screen: tui.Pane, text: Str) {
  while not screen.frame(0).text().contains(text) {
    output = tasks.limit_waits(30s, () => terminal.next()) catch _ { none }
    _ = screen.push(output else panic("it didn't show {text}, but {screen.frame(0).text()}"))
  }
}

const short_log = """
  time,machine,state
  2027-01-07 06:00:00,Filler,faulted
  2027-01-07 06:00:00,Robot,running
  2027-01-07 06:00:30,Robot,starved
  2027-01-07 06:05:00,Filler,running
  2027-01-07 06:05:30,Robot,running
  """

// A million rows, in which the filler faults for one second of every minute.
fn long_log() -> Text {
  var log = "time,machine,state\n"
  for minute in 0..250_000 {
    start = Moment.epoch() + 1m * minute
    log.add("{time.format(start)},Filler,faulted\n{time.format(start + 1s)},Filler,running\n")
    log.add("{time.format(start + 30s)},Robot,starved\n{time.format(start + 31s)},Robot,running\n")
  }

  log
}

// A window for the first half of each of those faults.
fn long_plan() -> Text {
  var plan = "from,to,machine,reason\n"
  for minute in reverse 0..250_000 {
    start = Moment.epoch() + 1m * minute
    plan.add("{time.format(start)},{time.format(start + 500ms)},Filler,Rinse\n")
  }

  plan
}

fn main() {
  play(short_log, [
    ("", "06:00:00 to 06:05:30"),
    ("+", "· 2s a column"),
    ("n", "Cause: Filler faulted at 06:00:00 for 5m00s"),
  ])
  play(long_log(), [("", "138h53m20s   100%   69h26m40s  250000"), ("t", "others")])
  play(
    long_log(),
    [("", "69h26m40s   100%   34h43m20s  250000"), ("tt", "249,991 others")],
    plan: long_plan(),
  )
  play(
    long_log(),
    [("", "16m00s   100%       8m00s     480"), ("\x1b[F", "Robot running at 13:59:59.999")],
    hours: ("1970-03-01 06:00:00Z", "1970-03-01 15:00:00+01:00"),
  )
}

// Each step types some keys, and waits for some text.
fn play(log: Str, steps: [(Str, Str)], plan: Str? = none, hours: (Str, Str)? = none) {
  io.save("line.csv", "machine,travel\nFiller,\nRobot,30\n")
  io.save("log.csv", log)
  program = Env.get("PROGRAM") else panic("PROGRAM isn't set")
  options = exec.Start {
    input: :terminal,
    output: :terminal,
    rows: 24,
    columns: 80,
    input_permit: exec.any_input(),
  }

  started = if plan is some(text) {
    io.save("plan.csv", text)
    exec.start("{program} line.csv log.csv --plan plan.csv", options)
  } else if hours is some((from, to)) {
    exec.start(
      "{program} line.csv log.csv --from {exec.any_argument(from)} --to {exec.any_argument(to)}",
      options,
    )
  } else {
    exec.start("{program} line.csv log.csv", options)
  }

  :started(child) = started else panic("it didn't start")
  terminal = Exec.stream(child, :input) else panic("it has no terminal")
  var screen = tui.Pane.new(80, 24, 0)
  for (keys, text) in steps {
    terminal.add(keys.bytes)
    wait_for(terminal, edit screen, text)
  }

  terminal.add("q".bytes)

  // Read to the end, since it can't end while the terminal's buffer is full.
  while tasks.limit_waits(10s, () => terminal.next()) is not none {}
  if not exec.wait_for_end(child) is :exited(0) { panic("it didn't end cleanly") }
}
