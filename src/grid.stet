// Draws the outline, which has a row for each group and test, and a column for each solution.
import unicode
import extra/term_ui as ui
import extra/tui { Run, Style }
import ./app { App, Row }
import ./cells { amounts, bad, faint, good, left, letter, plain, size_suffix, strong, warning }
import ./doubts { is_doubtful }
import ./groups { Group }
import ./judge { catches, earns }
import ./outline { Place }
import ./phrase { shorten }
import ./problem { Test }
import ./report { Mark }
import ./screen_limits { shortest_name }

const note_width = 15
const narrowest_label = 28
const widest_label = 60

// `solutions` are those whose columns are on the screen.
data Layout { label_width: Size, cell_width: Size, solutions: List<Size> }

// If the solutions don't all fit, this shows the page of them that has the selected one.
fn lay_out(app: App, columns: Size) -> Layout {
  count = app.problem.solutions.size
  most_points = app.plan.outline.groups.map(group => group.points).max() else 0
  cell_width = max(4, " {most_points}?".size)
  room = columns - note_width - 1  // The last column is for a scrollbar.
  label_width = (room - count * cell_width).clamp(narrowest_label, widest_label)
  page_size = max(1, (room - label_width) / cell_width)
  first = app.solution / page_size * page_size
  solutions = List.filled_by(min(page_size, count - first), offset => Size(first + offset))
  Layout { label_width, cell_width, solutions }
}

pub fn show(edit app: App) {
  ui.with_size((columns, _) => {
    layout = lay_out(app, columns)
    ui.styled_text(column_titles(app, layout), wraps: false)
    cursor = ui.list("outline", app.rows.value.size, app.cursor, at => {
      ui.styled_text(row_runs(app, app.rows.value[at], layout), wraps: false)
    })

    app.move_cursor(cursor)
  })
}

fn column_titles(app: App, layout: Layout) -> List<Run> {
  var runs: List<Run> = [left("Groups and tests", layout.label_width, strong)]
  for solution in layout.solutions {
    style = Style { bold: true, reverse: solution == app.solution }
    runs.push(left(" {letter(solution)}", layout.cell_width, style))
  }

  count = app.problem.solutions.size
  if layout.solutions.size < count { runs.push(Run { text: " ←→ {count} in all", style: faint }) }
  runs
}

fn row_runs(app: App, row: Row, layout: Layout) -> List<Run> {
  label = row_label(app, row, layout.label_width)
  var runs: List<Run> = [left(label.text, layout.label_width, label.style)]
  for solution in layout.solutions {
    content = cell(app, row, solution)
    runs.push(left(" {content.text}", layout.cell_width, content.style))
  }

  remark = note(app, row)
  runs + [Run { text: " {remark.text}", style: remark.style }]
}

fn row_label(app: App, row: Row, width: Size) -> Run {
  // A test has a * in its indent exactly when it's pinned.
  claim if row is :test(place, position) {
    is_pinned = app.plan.pinned.has(app.test_at(place, position).name)
    result.text.starts_with(if is_pinned { "  * " } else { "    " })
  }

  match row {
    :heading(place) => {
      arrow = if app.is_folded(place) { "▸" } else { "▾" }
      title = match place {
        :group(at) => group_title(app.plan.outline.groups[at])
        :unused => app.place_name(place)
      }

      Run { text: "{arrow} {place.number()} {title}", style: Style { color: :cyan, bold: true } }
    }
    :inherited(_, included) => {
      Run { text: "    ↳ all of {app.place_name(:group(included))}", style: Style { color: :cyan } }
    }
    :test(place, position) => Run { text: test_label(app, app.test_at(place, position), width) }
  }
}

// The name gives way before the sizes do.
fn test_label(app: App, test: Test, width: Size) -> Text {
  indent = if app.plan.pinned.has(test.name) { "  * " } else { "    " }
  sizes = size_suffix(test)
  name = shorten(test.name, max(width - indent.size - tui.display_width(sizes), shortest_name))
  "{indent}{unicode.pad_end(name, shortest_name)}{sizes}"
}

fn group_title(group: Group) -> Text {
  "{group.name}  {group.points} pts  {amounts(group.limits, "≤").join(" ")}"
}

fn cell(app: App, row: Row, solution: Size) -> Run {
  // A row that stands for a group has a cross exactly when the solution doesn't earn that group.
  claim if row is :heading(:group(named)) | :inherited(_, named) {
    (result.text == "✗") == not earns(app.plan.outline.groups, named, solution)
  }

  // A group's heading has a ? exactly when the points are doubtful.
  claim if row is :heading(:group(at)) {
    result.text.ends_with("?")
      == is_doubtful(app.plan.outline.groups, at, app.problem.tests, solution)
  }

  outcomes = app.report.cards[solution].outcomes[..]
  lost = Run { text: "✗", style: Style { color: :red } }
  match row {
    :heading(:group(at)) if outcomes[at] is :earned => {
      points = app.plan.outline.groups[at].points
      if app.has_doubt(at, solution) { return Run { text: "{points}?", style: warning } }
      Run { text: "{points}", style: good }
    }
    :heading(:group(_)) => lost
    :heading(:unused) => Run { text: "" }
    :inherited(_, included) if outcomes[included] is :earned => Run { text: "·", style: faint }
    :inherited(_, _) => lost
    :test(:group(at), position) => {
      verdict_cell(
        app.test_at(:group(at), position),
        solution,
        app.report.mark(at, position, solution),
      )
    }
    :test(:unused, position) => {
      test = app.test_at(:unused, position)
      verdict_cell(test, solution, if catches(test, solution) { :caught_again } else { :passed })
    }
  }
}

// The marks differ in their letters as well as their colors, for terminals that have none.
fn verdict_cell(test: Test, solution: Size, mark: Mark) -> Run {
  code = test.runs[solution].verdict.code
  match mark {
    :passed => Run { text: "·", style: faint }
    :caught_again => Run { text: code.lower_ascii(), style: faint }
    :caught_first => Run { text: code, style: bad }
    :caught_only_here => Run { text: "{code}!", style: bad }
  }
}

fn note(app: App, row: Row) -> Run {
  match row {
    :heading(place) => {
      count = app.plan.outline.tests_in(place).size
      if place is :group(_) and count == 0 { return Run { text: "no own tests!", style: warning } }
      Run { text: count.with_noun("test", "tests"), style: faint }
    }
    :inherited(_, _) | :test(:unused, _) => Run { text: "" }
    :test(:group(at), position) => match app.role(at, position) {
      :catches(solutions) => Run { text: "catches {solutions.map(letter).join(" ")}" }
      :pinned => Run { text: "pinned", style: faint }
      :last_resort => Run { text: "keeps group", style: faint }
      :kept_elsewhere => Run { text: "kept elsewhere", style: faint }
      :offered => Run { text: "nothing new", style: warning }
    }
  }
}
