// Saving and quitting, and the questions that they may have to ask first.
import io
import extra/term_ui as ui
import ./adjustments { LeftOut }
import ./app { App }
import ./cells { faint, paragraph }
import ./phrase { Phrase }
import ./store { ChangedOnDisk, Consent, GroupingFile, WouldErase }

pub type Question =
  | save_before_quitting
  | erase(then_quit: Bool)
  // It keeps her answer to the question before it.
  | overwrite(then_quit: Bool, consent: Consent)

// Returns the question that has to be answered before the save can go ahead, if there is one.
pub fn save(
  edit app: App,
  edit file: GroupingFile,
  then_quit: Bool,
  consent: Consent = Consent {},
) -> Question? {
  claim before GroupingFile.save(_, plan, agreed) {
    plan == (old app).plan.value and agreed == consent
  }

  claim before App.mark_saved(_) { GroupingFile.save returned _ }
  claim before ui.quit() { GroupingFile.save returned _ }

  // A save that doesn't go through, for whatever reason, leaves the plan unsaved. So quitting
  // asks first, and an interruption keeps a copy. Asking about erasing comes before the file is
  // looked at, and changes nothing.
  claim if result is some(:erase(_)) {
    identical(app, old app) and io.update never called
  } else {
    (app.is_unsaved and app.needs_rescue()) or GroupingFile.save returned _
  }

  file.save(app.plan.value, consent) catch e {
    if e is not WouldErase(_) { app.mark_save_failed() }
    match e {
      WouldErase(_) => return :erase(then_quit)
      ChangedOnDisk(_) => return :overwrite(then_quit, consent)
      io.Error(error) => {
        reason = Phrase.words("{error.reason}")
        app.complain("Not saved: {error.path}: {reason}. Ctrl-C quits and keeps a copy.")
      }
    }

    return none
  }

  app.mark_saved()
  app.say("Saved {file.name()}.")
  if then_quit { ui.quit() }
  none
}

pub fn quit(app: App) -> Question? {
  claim if app.is_unsaved { ui.quit never called }

  if app.is_unsaved { return :save_before_quitting }
  ui.quit()
  none
}

// Draws the question, and returns the one to ask next. That's the same one until it's answered.
pub fn ask(question: Question, edit app: App, edit file: GroupingFile) -> Question? {
  var next: Question? = question
  match question {
    :save_before_quitting => ui.dialog("quit", "Save before quitting?", () => {
      ui.label("y save and quit  n discard the changes", style: faint)
      ui.label("Esc go back", style: faint)
      if ui.is_pressed(:char('y')) { next = save(edit app, edit file, then_quit: true) }
      if ui.is_pressed(:char('n')) { ui.quit() }
      if ui.is_pressed(:escape) { next = none }
    })
    // These may follow another question, so each has its own key, which a repeat can't press.
    :erase(then_quit) => ui.dialog("erase", "Erase what has no results?", () => {
      ui.text("The file names {tests_and_solutions(file.left_out.value)} with no results.")
      ui.text("Saving erases their places, pins and intended scores for good.")
      ui.label("w erase and save  Esc go back", style: faint)
      if ui.is_pressed(:char('w')) {
        next = save(edit app, edit file, then_quit, Consent { erases: true })
      }

      if ui.is_pressed(:escape) { next = none }
    })
    :overwrite(then_quit, consent) => ui.dialog("overwrite", "Overwrite the file?", () => {
      paragraph("Something else has changed {file.name()}, and those changes would be lost.")
      ui.label("o overwrite  Esc go back", style: faint)
      if ui.is_pressed(:char('o')) {
        next = save(edit app, edit file, then_quit, Consent { ..consent, overwrites: true })
      }

      if ui.is_pressed(:escape) { next = none }
    })
  }

  next
}

// Counts what has no results, as in "2 tests and 1 solution".
fn tests_and_solutions(left_out: LeftOut) -> Text {
  (tests, solutions) = (left_out.tests.size, left_out.solutions.size)
  var counts = List<Text>()
  if tests > 0 { counts.push(tests.with_noun("test", "tests")) }
  if solutions > 0 { counts.push(solutions.with_noun("solution", "solutions")) }
  counts.join(" and ")
}
