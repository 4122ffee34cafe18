// who-stopped LINE LOG... [--plan FILE] [--from TIME] [--to TIME]
//
// Loads a bottling line's logs, and shows who stopped it.
import cli
import io
import screen_io { ScreenIo }
import system
import terminal
import extra/term_ui as ui
import ./app { App }
import ./hours
import ./line { Line }
import ./logs { Logs }
import ./plan { Plan }
import ./sheet { BadInput }
import ./view

// Follows each wait on a bottling line to the stoppage that began it.
data Options {
  line: cli.File,  // CSV of machine,travel[,backup][,slack][,notes], from upstream down, in seconds
  logs: LogFiles,  // CSV of time,machine,state
  plan: cli.File?,  // CSV of from,to,machine,reason[,notes], with no machine for the whole line
  from: Text?,  // show only from this time, written as in the logs, such as "2027-01-06 06:00:00"
  to: Text?,  // show only until just before this time
}

type LogFiles = List<cli.File> where it.size > 0

Options is cli.Cli {
  line as "LINE", logs as "LOG", plan as "--plan FILE", from as "--from TIME", to as "--to TIME"
}

// How long the program has to finish after a signal such as SIGTERM.
const time_to_stop = 5s

fn load(options: Options) -> App {
  var logs = Logs.new(parse_file(options.line, text => Line.parse(text)))
  for file in options.logs { parse_file(file, text => logs.add_file(file.text(), text)) }
  var shift = logs.shift()
  if options.plan is some(file) {
    shift.plan = parse_file(file, text => Plan.parse(text, shift.line, logs.has_offsets()))
  }

  chosen_hours = hours.choose(shift, logs.has_offsets(), options.from, options.to)
  App.new(shift, chosen_hours)
}

// Puts the file's name on whatever goes wrong.
fn parse_file<T: Owned>(file: cli.File, parse: fn(Str) -> T fails BadInput) -> T {
  text = io.read_text(file.path()) catch e { fail BadInput { message: e.unquoted() } }
  parse(text) catch e { fail BadInput { message: "{file.text()}: {e.message}" } }
}

// Takes over the terminal, runs the view until it ends, and then puts the terminal back.
fn run_on_screen(edit app: App) -> ui.Ending {
  options = ui.Options { uses_mouse: false }  // So that figures can be selected and copied.
  (ending, received) = terminal.full_screen(time_to_stop, screen => with ScreenIo = screen.io() {
    ui.run(edit app, options, (edit draft, edit provider) => with ui.View = edit provider {
      view.show(edit draft)
    })
  })

  // If a signal stopped the program, it exits by that signal once main has returned.
  if received is some(signal) { Signals.exit_with_signal(signal) }
  ending
}

fn main() -> u8 {
  options = cli.read<Options>("who-stopped", reject_repeats: true) catch e { return cli.report(e) }
  var app = load(options) catch e {
    return io.report(1, "who-stopped: {system.unquoted_line(e.message)}")
  }

  ending = run_on_screen(edit app) catch e {
    return io.report(1, "who-stopped: can't use the terminal: {e}")
  }

  match ending {
    :quit => 0
    :interrupted => 130  // as a shell reports Ctrl-C
  }
}
