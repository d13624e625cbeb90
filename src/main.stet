// contest-groups RESULTS GROUPING
//
// Arranges a programming problem's tests in scoring groups, and saves the grouping.
import cli
import file_details
import io
import screen_io { ScreenIo }
import system
import terminal
import extra/term_ui as ui
import ./store { GroupingFile }
import ./view { State }

// Arranges a problem's tests in scoring groups. Press ? in it for the keys.
data Options {
  results: cli.File,   // a CSV file of each test's sizes and each solution's results
  grouping: cli.File,  // the JSON file to keep the groups in, which needn't exist yet
}

Options is cli.Cli { results as "RESULTS", grouping as "GROUPING" }

// How long the program has to finish after a signal such as SIGTERM.
const time_to_stop = 5s

// Nothing is written except by replacing a whole file in one step, or adding a new one.
claim never uses files except [files.read, io.update, io.save_new, file_details.make_folder]

fn load(options: Options) -> State {
  State.new(store.load_problem(options.results.path()), GroupingFile.open(options.grouping.path()))
}

fn run_on_screen(edit state: State) -> ui.Ending {
  (ending, received) = terminal.full_screen(time_to_stop, screen => with ScreenIo = screen.io() {
    ui.run(edit state, (edit draft, edit provider) => with ui.View = edit provider {
      view.show(edit draft)
    })
  })

  // If a signal stopped the program, it exits by that signal once main has returned.
  if received is some(signal) { Signals.exit_with_signal(signal) }
  ending
}

fn report(code: u8, message: Str) -> u8 {
  io.report(code, "contest-groups: {system.unquoted_line(message)}")
}

// Nobody was asked whether to save, so her changes go in a new file and not over the grouping.
fn stop_early(state: State, code: u8) -> u8 {
  claim if state.app.needs_rescue() { store.rescue(state.app.plan.value) called }
  claim GroupingFile.save never called

  if not state.app.needs_rescue() { return code }
  name = store.rescue(state.app.plan.value) catch e {
    Console.print(state.app.plan.to_json())
    return report(1, "can't keep the unsaved grouping, so it's printed instead: {e.unquoted()}")
  }

  report(code, "the unsaved grouping is kept in {name}")
}

fn main() -> u8 {
  options = cli.read<Options>("contest-groups") catch e { return cli.report(e) }
  var state = load(options) catch failure { return report(1, failure.message) }
  ending = run_on_screen(edit state) catch e {
    return stop_early(state, report(1, "can't use the terminal: {e}"))
  }

  match ending {
    :quit => 0
    :interrupted => stop_early(state, 130)  // as a shell reports Ctrl-C
  }
}
