// What the screen shows, and what each key does.
import extra/term_ui as ui
import ./problem { Problem }

pub fn show(problem: Problem) {
  ui.scroll_list("tests", problem.tests.size, at => ui.label(problem.tests[at].name))
  if ui.is_pressed(:char('q'), help: "quit") { ui.quit() }
  ui.key_help()
}
