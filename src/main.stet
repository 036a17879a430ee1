// rehearse MODEL PLAN
//
// Steps a switching plan through a model substation, on the whole terminal.
import cli
import io
import screen_io { ScreenIo }
import system
import terminal
import extra/term_ui as ui
import ./app { App }
import ./model { Model }
import ./plan_file
import ./view

// Steps the switching plan in PLAN through the substation in MODEL.
data Options { model: cli.File, plan: cli.File }

Options is cli.Cli { model as "MODEL", plan as "PLAN" }

// How long the program has to finish after a signal such as SIGTERM.
const time_to_stop = 5s

type Failure { message: LogLine }

fn load(options: Options) -> App {
  text = io.read_text(options.model.path()) catch e { fail refusal(options.model, "{e.reason}") }
  station = model.read(text) catch e { fail refusal(options.model, e.describe()) }
  file = plan_file.load(options.plan.path(), station) catch e {
    fail refusal(options.plan, e.describe())
  }

  App(station, file)
}

fn refusal(file: cli.File, reason: Str) -> Failure {
  Failure { message: system.unquoted_line("{file.text()}: {reason}") }
}

// Takes over the terminal, runs the view until it ends, and then puts the terminal back.
fn run(options: Options) -> ui.Ending {
  var state = load(options)
  (ending, received) = terminal.full_screen(time_to_stop, screen => with ScreenIo = screen.io() {
    ui.run(edit state, (edit draft, edit provider) => with ui.View = edit provider {
      view.show(edit draft)
    })
  }) catch e {
    fail Failure { message: "can't use the terminal: {e}" }
  }

  // If a signal stopped the program, it exits by that signal once main has returned.
  if received is some(signal) { Signals.exit_with_signal(signal) }
  ending
}

fn main() -> u8 {
  options = cli.read<Options>("rehearse") catch e { return cli.report(e) }
  ending = run(options) catch failure { return io.report(1, "rehearse: {failure.message}") }
  match ending {
    :quit => 0
    :interrupted => 130  // as a shell reports Ctrl-C
  }
}
