// What the screen shows, and what each key does.
import extra/term_ui as ui
import extra/tui { Style }
import ./app { App }
import ./cells { bad, faint, good, paragraph, strong }
import ./details
import ./dialogs { Dialog, Offer }
import ./form { Form }
import ./grid
import ./problem { Problem }
import ./saving { Question }
import ./scores
import ./screen_limits { is_roomy }
import ./store { GroupingFile }

const key_hints = "? help  0-9 move  J/K reorder  a add group  x drop  u undo  s save  q quit"

pub data State { app: App, file: GroupingFile, dialog: Dialog? = none, question: Question? = none }

pub fn State.new(take problem: Problem, take file: GroupingFile) -> State {
  (plan, notices) = file.plan(problem)
  is_adjusted = not notices.is_empty()
  dialog = if is_adjusted { Dialog.adjustments(Frozen.of(notices)) } else { none }
  State { app: App.new(problem, plan, is_adjusted), file, dialog }
}

// This runs again after every key, so it changes the state only inside a handler.
pub fn show(edit state: State) {
  // A message lasts until the next key. Alt with a letter is only for a form's fields.
  ui.intercept_keys(event => {
    if not (event is :key(:char(_) | :backspace, mods) and mods.has_alt) {
      state.app.message = none
    }

    false
  })

  main_screen(edit state.app, state.file.name())
  browsing_keys(edit state.app)
  editing_keys(edit state.app)
  dialog_keys(edit state)
  if is_typed('s') {
    state.question = saving.save(edit state.app, edit state.file, then_quit: false)
  }

  if is_typed('q') { state.question = saving.quit(state.app) }

  if state.question is some(question) {
    state.question = saving.ask(question, edit state.app, edit state.file)
  }

  if edit state.dialog is some(dialog) and not dialogs.show(edit dialog, edit state.app) {
    state.dialog = none
  }
}

fn main_screen(edit app: App, file_name: Str) {
  ui.with_size((columns, rows) => {
    title_bar(app, file_name)
    grid.show(edit app)
    ui.separator()
    (subject, effect) = details.explain(app, columns)
    ui.label(subject)
    ui.label(effect)
    scores.show(app, columns, max(1, rows / 4))
    status_line(app, columns, rows)
  })
}

fn title_bar(app: App, file_name: Str) {
  ui.row(gap: 1, padding: (1, 0), style: Style { reverse: true }, () => {
    ui.label(file_name, width: :fill)
    if app.is_unsaved { ui.label("(unsaved)", style: strong) }
    ui.label(scores.totals(app))
  })
}

fn status_line(app: App, columns: Size, rows: Size) {
  match app.message {
    none => ui.label(key_hints, style: faint)
    some(:news(text)) => ui.label(text, style: good)
    some(:change(summary)) if is_roomy(columns, rows) => ui.text(summary.fit(columns), style: good)
    some(:change(summary)) => ui.label(summary.whole(), style: good)
    some(:complaint(reason)) => paragraph(reason, bad)
  }
}

fn is_typed(char: Char) -> Bool { ui.is_pressed(:char(char)) }

// The outline's list handles Up, Down, Home, End and the paging keys itself.
fn browsing_keys(edit app: App) {
  if is_typed('j') { app.move_cursor(app.cursor + 1) }
  if is_typed('k') { app.move_cursor(app.cursor - 1) }
  if ui.is_pressed(:right) or is_typed('l') { app.step_solution(1) }
  if ui.is_pressed(:left) or is_typed('h') { app.step_solution(-1) }
  if is_typed('n') { app.go_to_next_stop() }
  if ui.is_pressed(:enter) or is_typed(' ') { app.toggle_fold() }
}

fn editing_keys(edit app: App) {
  for number, digit in "0123456789".char_list() {
    if is_typed(digit) { app.move_to_number(number) }
  }

  if is_typed('K') or ui.is_pressed(:up, mods: :shift) { app.reorder(:up) }
  if is_typed('J') or ui.is_pressed(:down, mods: :shift) { app.reorder(:down) }
  if is_typed('f') { app.fill() }
  if is_typed('F') { app.fill_from_groups() }
  if is_typed('d') { app.delete_group() }
  if is_typed('p') { app.toggle_pin() }
  if is_typed('u') { app.undo() }
  if is_typed('r') { app.redo() }
}

fn dialog_keys(edit state: State) {
  edit app = state.app
  if is_typed('?') { state.dialog = :help }
  if is_typed('a') { state.dialog = :group_settings(none, Form {}) }
  if is_typed('e') and app.selected_group() is some(at) {
    state.dialog = :group_settings(at, Form.of(app.plan.outline.groups[at]))
  }

  if is_typed('i') and app.selected_group() is some(at) {
    if at == 0 {
      app.complain("A group can only include groups above it.")
    } else {
      state.dialog = :inclusions(at, at - 1)
    }
  }

  if is_typed('m') and app.selected_test() is not none { state.dialog = :destination(0) }
  if is_typed('c') and app.selected_test() is not none {
    if app.plan.outline.groups.is_empty() {
      app.complain("There are no groups yet.")
    } else {
      state.dialog = :memberships(0)
    }
  }

  if is_typed('t') {
    intended = app.plan.intended.get(app.problem.solutions[app.solution])
    state.dialog = :intended_score(if intended is some(score) { "{score}" } else { "" })
  }

  if is_typed('x') {
    offer = Offer.of(app) else return app.say("No test is offered for removal.")
    state.dialog = :removal(offer)
  }
}
