// contest-groups RESULTS
//
// Shows the tests of a programming problem.
import cli
import io
import screen_io { ScreenIo }
import system
import terminal
import extra/term_ui as ui
import ./app { App }
import ./plan { Plan }
import ./problem { Problem }
import ./view

// Arranges a problem's tests in scoring groups.
data Options {
  results: cli.File,  // a CSV file of each test's sizes and each solution's results
}

Options is cli.Cli { results as "RESULTS" }

// How long the program has to finish after a signal such as SIGTERM.
const time_to_stop = 5s

type Failure { message: Text }

fn load_problem(path: Path) -> Problem {
  text = io.read_text(path) catch e { fail Failure { message: "{e.unquoted()}" } }
  Problem.parse(text) catch e { fail Failure { message: "{path.display()}: {e}" } }
}

fn run(options: Options) -> ui.Ending {
  problem = load_problem(options.results.path())
  var state = view.State { app: App.new(problem, Plan.blank(problem)) }
  (ending, received) = terminal.full_screen(time_to_stop, screen => with ScreenIo = screen.io() {
    ui.run(edit state, (edit draft, edit provider) => with ui.View = edit provider {
      view.show(edit draft)
    })
  }) catch e {
    fail Failure { message: "can't use the terminal: {e}" }
  }

  // If a signal stopped the program, it exits by that signal once main has returned.
  if received is some(signal) { Signals.exit_with_signal(signal) }
  ending
}

fn main() -> u8 {
  options = cli.read<Options>("contest-groups") catch e { return cli.report(e) }
  ending = run(options) catch failure {
    return io.report(1, "contest-groups: {system.unquoted_line(failure.message)}")
  }

  match ending {
    :quit => 0
    :interrupted => 130  // as a shell reports Ctrl-C
  }
}
