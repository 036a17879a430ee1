// rehearse MODEL PLAN
//
// Steps a switching plan through a model substation, on the whole terminal.
import cli
import io
import screen_io { ScreenIo }
import system
import terminal
import extra/term_ui as ui
import ./app { App }
import ./mistake { Mistake }
import ./model { Model }
import ./plan
import ./view

// Steps the switching plan in PLAN through the substation in MODEL.
data Options { model: cli.File, plan: cli.File }

Options is cli.Cli { model as "MODEL", plan as "PLAN" }

// How long the program has to finish after a signal such as SIGTERM.
const time_to_stop = 5s

type Failure { message: LogLine }

fn load(options: Options) -> App {
  model_text = read_text(options.model)
  plan_text = read_text(options.plan)
  station = model.read(model_text) catch e { fail refusal(options.model, e) }
  written = plan.read(station, plan_text) catch e { fail refusal(options.plan, e) }
  App(station, written)
}

fn read_text(file: cli.File) -> Text {
  io.read_text(file.path()) catch e { fail Failure { message: "{e}" } }
}

fn refusal(file: cli.File, mistake: Mistake) -> Failure {
  Failure { message: system.unquoted_line("{file.text()}: {mistake.describe()}") }
}

// Takes over the terminal, runs the view until it ends, and then puts the terminal back.
fn run(options: Options) -> ui.Ending {
  var state = load(options)
  (ending, received) = terminal.full_screen(time_to_stop, screen => with ScreenIo = screen.io() {
    ui.run(edit state, (edit draft, edit provider) => with ui.View = edit provider {
      view.show(edit draft)
    })
  }) catch e {
    fail Failure { message: "can't use the terminal: {e}" }
  }

  // If a signal stopped the program, it exits by that signal once main has returned.
  if received is some(signal) { Signals.exit_with_signal(signal) }
  ending
}

fn main() -> u8 {
  options = cli.read<Options>("rehearse") catch e { return cli.report(e) }
  ending = run(options) catch failure { return io.report(1, "rehearse: {failure.message}") }
  match ending {
    :quit => 0
    :interrupted => 130  // as a shell reports Ctrl-C
  }
}
