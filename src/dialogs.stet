// The boxes that open over the outline. Esc closes any of them.
import extra/term_ui as ui
import ./app { App }
import ./cells { bad, faint, paragraph, seconds }
import ./form { Form }
import ./groups { has_test, holders }
import ./outline { Place }
import ./phrase { Phrase }
import ./problem { Test }
import ./report { Report }

pub type Dialog =
  // `group` is none for a new one.
  | group_settings(group: Size?, form: Form)
  | inclusions(group: Size, selected: Size)
  | destination(selected: Size)
  | memberships(selected: Size)
  | intended_score(typed: Text)
  | removal(Offer)
  | adjustments(Frozen<List<Text>>)
  | help

// `lines` name the offered tests, and `milliseconds` is the judging time without them.
pub data Offer { lines: List<Text>, milliseconds: Int }

const dialog_width = 74
const title_room = dialog_width - 6  // The border takes "╭ " before a title, and " ──╮" after it.
const most_list_rows = 10

// Draws the dialog, and returns false when it should close.
pub fn show(edit dialog: Dialog, edit app: App) -> Bool {
  match edit dialog {
    :group_settings(group, form) => group_settings(edit app, group, edit form)
    :inclusions(group, selected) => inclusions(edit app, group, edit selected)
    :destination(selected) => destination(edit app, edit selected)
    :memberships(selected) => memberships(edit app, edit selected)
    :intended_score(typed) => intended_score(edit app, edit typed)
    :removal(offer) => removal(edit app, offer)
    :adjustments(notices) => adjustments(edit app, notices.value)
    :help => help(edit app)
  }
}

// `body` returns true when its job is done. Returns whether the dialog stays open.
fn frame(edit app: App, title: Str, hint: Str, body: fn(edit App) -> Bool) -> Bool {
  var is_done = false
  ui.dialog("dialog", title, width: :fixed(dialog_width), () => {
    is_done = body(edit app)
    if app.message is some(:complaint(reason)) { paragraph(reason, bad) }
    ui.label(hint, style: faint)
    if ui.is_pressed(:escape) { is_done = true }
  })

  not is_done
}

fn field(title: Str, edit value: Text, placeholder: Str = "") -> Bool {
  var is_entered = false
  ui.row(() => {
    ui.label(title, width: :fixed(8))
    is_entered = ui.text_input(title, edit value, placeholder: placeholder)
  })

  is_entered
}

// A list in a dialog, which j and k move through as they do the outline.
fn choices(count: Size, edit selected: Size, item: fn(Size)) {
  selected = ui.list("choices", count, selected, height: :at_most(most_list_rows), item)
  if ui.is_pressed(:char('j')) and selected + 1 < count { selected += 1 }
  if ui.is_pressed(:char('k')) and selected > 0 { selected -= 1 }
}

fn group_settings(edit app: App, group: Size?, edit form: Form) -> Bool {
  title = if group is none { "New group" } else { "Edit the group" }
  frame(edit app, title, "Tab next field  Enter accept  Esc cancel", current => {
    example = current.problem.size_names.map(name => "{name}<=1000").join(", ")
    entered = [
      field("Name", edit form.name),
      field("Points", edit form.points),
      field(
        "Limits",
        edit form.limits,
        if example.is_empty() { "none" } else { "none, or like {example}" },
      ),
    ]
    entered.has(true) and current.submit_group(group, form)
  })
}

fn inclusions(edit app: App, group: Size, edit selected: Size) -> Bool {
  title = "Groups that {app.place_name(:group(group))} includes"
  frame(edit app, title, "Space include or not  Enter done", current => {
    groups = current.plan.outline.groups[..]
    choices(group, edit selected, at => {
      is_direct = groups[group].includes.has(at)
      remark = if not is_direct and holders(groups, at)[group] {
        "  (inherited through another)"
      } else {
        ""
      }

      ui.label("[{if is_direct { "x" } else { " " }}] {groups[at].name}{remark}")
    })

    if ui.is_pressed(:char(' ')) { current.toggle_inclusion(group, selected) }
    ui.is_pressed(:enter)
  })
}

fn destination(edit app: App, edit selected: Size) -> Bool {
  :test(from, position) = app.row() else panic("this dialog only opens on a test")
  test = app.test_at(from, position)
  frame(edit app, "Move {test.name} to", "Enter move  Esc cancel", current => {
    places = current.places()
    choices(places.size, edit selected, at => place_entry(current, places[at], test))
    ui.is_pressed(:enter) and current.move_to(places[selected])
  })
}

fn memberships(edit app: App, edit selected: Size) -> Bool {
  :test(place, position) = app.row() else panic("the cursor stays on the test")
  test = app.test_at(place, position)
  title: Phrase = "Groups that have {test.name}"
  frame(edit app, title.fit(title_room), "Space put in or take out  Enter done", current => {
    groups = current.plan.outline.groups[..]
    choices(groups.size, edit selected, at => {
      tick = if has_test(groups[at].tests, test.name) { "[x] " } else { "[ ] " }
      place_entry(current, :group(at), test, tick)
    })

    if ui.is_pressed(:char(' ')) { current.toggle_test(selected) }
    ui.is_pressed(:enter)
  })
}

// Draws a place's number and name, with the limit that keeps the test out of it, if there is one.
fn place_entry(app: App, place: Place, test: Test, prefix: Str = "") {
  ui.row(gap: 1, () => {
    ui.label("{prefix}{place.number()}")
    name = app.place_name(place)
    if place is :group(group) and app.plan.outline.obstacle(test, group) is some(breach) {
      paragraph("{name}  ({breach})", faint)
    } else {
      ui.label(name, width: :fill)
    }
  })
}

fn intended_score(edit app: App, edit typed: Text) -> Bool {
  title = "Intended score for {app.problem.solutions[app.solution]}"
  frame(edit app, title, "Enter accept  Esc cancel", current => {
    field("Score", edit typed, "none") and current.submit_intended(typed)
  })
}

// Returns none if no test is offered for removal.
pub fn Offer.of(app: App) -> Offer? {
  var lines = List<Text>(), listed = Set<Text>()
  for at, group in app.plan.outline.groups {
    for test in app.report.offered(at) {
      if listed.add(test.name) { lines.push("{group.name}: {test.name}") }
    }
  }

  if lines.is_empty() { return none }
  thinned = app.report.without_offered()
  Offer {
    lines,
    milliseconds: Report.new(thinned, app.problem.solutions.size, Set()).milliseconds(),
  }
}

fn removal(edit app: App, offer: Offer) -> Bool {
  count = offer.lines.size
  title = "Drop {count.with_noun("test that catches", "tests that catch")} nothing new?"
  frame(edit app, title, "y drop  Esc go back", current => {
    ui.scroll_list(
      "offered",
      count,
      height: :fixed(min(count, most_list_rows)),
      at => ui.label(offer.lines[at]),
    )
    ui.separator()
    ui.text(
      "Judging goes from {seconds(current.report.milliseconds())} to {seconds(offer.milliseconds)}."
    )
    ui.text("No trial solution's score changes, though a contestant's might.")
    ui.text("To keep a test, go back and pin it with p.")
    if ui.is_pressed(:char('y')) {
      current.drop_offered()
      return true
    }

    ui.is_pressed(:char('n'))
  })
}

fn adjustments(edit app: App, notices: [Text]) -> Bool {
  frame(
    edit app,
    "The results have changed since this was saved",
    "↑↓ scroll  Enter continue",
    _ => {
      ui.scroll_list(
        "notices",
        notices.size,
        height: :fixed(most_list_rows),
        at => ui.text(notices[at]),
      )
      ui.is_pressed(:enter)
    },
  )
}

const help_text = """
  ↑ ↓ or k j   select a row             ← → or h l  select a solution
  Space        fold a group             n  next test that stops it
  1 to 9       move a test to a group   t  set its intended score
  0            move it to Unused
  m            move it, from a list     a  add a group
  c            choose all its groups    e  edit its points and limits
  K J          reorder a test or group  i  choose what it includes
  p            pin a test, to keep it   f  fill it from Unused
  x            drop what adds nothing   F  fill it from other groups
  u r          undo, redo               d  delete it
  s q          save, quit

  ·    the solution passes
  WA   the judge stops it here (or TL, ML, RE)
  WA!  the same, and without this test it would earn the group
  wa   it fails, but the judge doesn't get here
  ✗    it doesn't earn the group
  30?  it earns the group, but fails a test that could enter it
  *    the test is pinned
  """

fn help(edit app: App) -> Bool {
  frame(edit app, "Keys and marks", "Esc close", _ => {
    for line in help_text.lines() { ui.label(line) }
    ui.is_pressed(:enter) or ui.is_pressed(:char('?'))
  })
}
