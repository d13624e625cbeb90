// Compares each solution's score with the one intended, and totals the judging time.
import extra/term_ui as ui
import extra/tui { Run, Style }
import ./app { App }
import ./cells { bad, faint, good, left, letter, right, seconds, strong, warning }
import ./groups { without_repeats }
import ./judge { true_score }
import ./phrase { printable, shorten }
import ./problem { Test }

const narrowest_name = 8
const name_room = 24  // or a third of the screen, if that's more

// Returns how far above its intended score a solution is, or none if it has no intended score.
fn excess(app: App, solution: Size) -> Int? {
  claim match app.plan.intended.get(app.problem.solutions[solution]) {
    some(intended) =>
      result is some(gap) and intended + gap == true_score(app.plan.outline.groups, solution)
    none => result is none
  }

  app.report.cards[solution].score - try app.plan.intended.get(app.problem.solutions[solution])
}

spec fn is_as_intended(app: App, solution: Int) -> Bool {
  app.problem.solutions.get(solution) is some(name)
    and app.plan.intended.get(name) is some(intended)
    and true_score(app.plan.outline.groups, solution) == intended
}

fn count_as_intended(app: App) -> Size {
  claim result
    == range_list(0, app.problem.solutions.size).count(solution => is_as_intended(app, solution))

  var count = 0
  for solution in 0..app.problem.solutions.size {
    if excess(app, solution) == 0 { count += 1 }
  }

  count
}

pub fn totals(app: App) -> Text {
  points = app.plan.outline.groups.sum(group => Int(group.points))
  count = app.problem.solutions.size
  matches = count_as_intended(app)
  "{points} points · {matches} of {count} as intended · judging {seconds(app.report.milliseconds())}"
}

// Shows the page of solutions that has the selected one.
pub fn show(app: App, columns: Size, page_size: Size) {
  require page_size > 0

  longest = app.problem.solutions.map(name => tui.display_width(name)).max()
    else panic("a problem has a solution")
  name_width = longest.clamp(narrowest_name, max(name_room, columns / 3))
  titles = [
    left("   Solution", name_width + 3, strong),
    Run { text: "  Score  Intended                  Time  Stopped by", style: strong },
  ]
  ui.styled_text(titles, wraps: false)

  first = app.solution / page_size * page_size
  ui.column(height: :fixed(min(page_size, app.problem.solutions.size)), () => {
    for solution in first..min(first + page_size, app.problem.solutions.size) {
      ui.styled_text(solution_row(app, solution, name_width, columns), wraps: false)
    }
  })
}

fn solution_row(app: App, solution: Size, name_width: Size, columns: Size) -> List<Run> {
  name = app.problem.solutions[solution]
  card = app.report.cards[solution]
  intended = if app.plan.intended.get(name) is some(score) { "{score}" } else { "-" }
  stops = app.stops(solution).map(((group, position)) => app.test_at(:group(group), position))
  verdict = comparison(excess(app, solution))
  tag = "{letter(solution).pad_end(2)} "
  runs: List<Run> = [
    left(tag + shorten(name, name_width + 3 - tag.size), name_width + 3, Style {
      reverse: solution == app.solution,
    }),
    right("{card.score}", 7, strong),
    right(intended, 10),
    Run { text: " {verdict.text.pad_end(11)}", style: verdict.style },
    right(seconds(card.milliseconds), 10),
    Run { text: "  " },
  ]
  runs + [
    Run { text: list_stops(without_repeats(stops), columns - tui.row_width(runs)), style: faint },
  ]
}

// Names as many tests as fit whole, or else the end of the first, and counts the rest, as in +2.
fn list_stops(stops: [Test], columns: Int) -> Text {
  var names = "", best = ""
  for at, test in stops {
    names.add("{if at > 0 { ", " } else { "" }}{printable(test.name)}")
    rest = if at + 1 < stops.size { " +{stops.size - at - 1}" } else { "" }
    if at == 0 { best = shorten(names, max(columns - rest.size, 1)) + rest }
    if tui.display_width(names) > columns { break }
    if tui.display_width(names + rest) <= columns { best = names + rest }
  }

  best
}

fn comparison(gap: Int?) -> Run {
  match gap {
    none => Run { text: "" }
    some(0) => Run { text: "✓", style: good }
    some(points) if points > 0 => Run { text: "✗ {points} over", style: bad }
    some(points) => Run { text: "✗ {-points} short", style: warning }
  }
}
