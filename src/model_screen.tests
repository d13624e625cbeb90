// What the slow model says that the screen shows, for the problems that `random_problem` makes.
import ./model { Model, ModelGroup, is_failed, model_of, once_each }
import ./outline { Place }
import ./plan { Plan }
import ./problem { Test }
import ./screen { squeezed }

// The model of a whole plan.
pub data Work { model: Model, pinned: Set<Text>, intended: Map<Text, u32> }

pub fn work_of(plan: Plan) -> Work {
  Work { model: model_of(plan.outline), pinned: plan.pinned, intended: plan.intended }
}

pub const letters: List<Text> = ["A", "B", "C", "D"]

pub type Line = heading(Place) | all_of(group: Size, name: Text) | test(Place, Size)

pub fn outline_lines(model: Model) -> List<Line> {
  var lines = List<Line>()
  for at, group in model.groups {
    lines.push(:heading(:group(at)))
    for other in model.groups {
      if group.includes.has(other.name) { lines.push(:all_of(at, other.name)) }
    }

    for position in 0..group.tests.size { lines.push(:test(:group(at), position)) }
  }

  lines.push(:heading(:unused))
  lines + List.filled_by(model.unused.size, position => Line.test(:unused, position))
}

// What the help screen says that a test's cell has.
fn mark(model: Model, place: Place, test: Test, solution: Size) -> Text {
  if not is_failed(test, solution) { return "·" }
  code = test.runs[solution].verdict.code
  :group(at) = place else return code.lower_ascii()
  if not model.reached_in(model.groups[at], solution).has(test) { return code.lower_ascii() }
  var without = copy model
  without.groups[at].tests.retain(other => other != test)
  if without.earns(model.groups[at].name, solution) { "{code}!" } else { code }
}

fn remark(work: Work, group: ModelGroup, test: Test) -> Text {
  caught = work.model.caught_by(group, test).map(solution => letters[solution])
  if not caught.is_empty() { return "catches {caught.join(" ")}" }
  if work.pinned.has(test.name) { return "pinned" }
  kept = work.model.kept(work.pinned)
  if not kept.tests.has(test) { return "nothing new" }
  is_last_resort = kept.last_resorts.has(group.name) and group.tests[0] == test
  if is_last_resort { "keeps group" } else { "kept elsewhere" }
}

fn cells(cell: fn(Size) -> Text) -> Text { List.filled_by(letters.size, cell).join(" ") }

fn test_count(tests: [Test]) -> Text { tests.size.with_noun("test", "tests") }

fn drawn(work: Work, line: Line) -> Text {
  model = work.model
  match line {
    :heading(:unused) => "▾ 0 Unused {test_count(model.unused)}"
    :heading(:group(at)) => {
      group = model.groups[at]
      limits = group.limits.map((size, limit) => "{size}≤{limit}").join(" ")
      points = cells(solution => {
        if not model.earns(group.name, solution) { return "✗" }
        "{group.points}{if model.doubt(at, solution) is none { "" } else { "?" }}"
      })

      count = if group.tests.is_empty() { "no own tests!" } else { test_count(group.tests) }
      "▾ {at + 1} {group.name} {group.points} pts {limits} {points} {count}"
    }
    :all_of(_, name) =>
      "↳ all of {name} {cells(solution => if model.earns(name, solution) { "·" } else { "✗" })}"
    :test(place, position) => {
      test = model.tests_in(place)[position]
      marks = cells(solution => mark(model, place, test, solution))
      note = if place is :group(at) { remark(work, model.groups[at], test) } else { "" }
      star = if work.pinned.has(test.name) { "*" } else { "" }
      "{star} {test.name} n={test.sizes["n"]} q={test.sizes["q"]} {marks} {note}"
    }
  }
}

fn in_seconds(milliseconds: Int) -> Text { "{(F64(milliseconds) / 1000.0).to_fixed(3)} s" }

fn score_line(work: Work, solution: Size) -> Text {
  score = work.model.score(solution)
  comparison = match work.intended.get("s{solution}") {
    none => "-"
    some(goal) if score > goal => "{goal} ✗ {score - goal} over"
    some(goal) if score < goal => "{goal} ✗ {goal - score} short"
    some(goal) => "{goal} ✓"
  }

  stops = work.model.tests_run(solution).filter(test => is_failed(test, solution))
  time = in_seconds(work.model.judging_time(solution))
  "{letters[solution]} s{solution} {score} {comparison} {time} {stops.map(test => test.name).join(", ")}"
}

fn title(work: Work, is_unsaved: Bool) -> Text {
  var matches = 0, time = 0
  for solution in 0..letters.size {
    if work.intended.get("s{solution}") is some(goal) and goal == work.model.score(solution) {
      matches += 1
    }

    time += work.model.judging_time(solution)
  }

  points = work.model.groups.sum(group => Int(group.points))
  totals = "{points} points · {matches} of 4 as intended · judging {in_seconds(time)}"
  "g.json {if is_unsaved { "(unsaved)" } else { "" }} {totals}"
}

pub fn check_screen(screen: Str, work: Work, is_unsaved: Bool) {
  lines = screen.lines().map(line => squeezed(line))
  expect lines[0] == squeezed(title(work, is_unsaved))
  for at, line in outline_lines(work.model) { expect lines[2 + at] == squeezed(drawn(work, line)) }
  first = lines.find_where(line => line.starts_with("Solution")) else panic("no scores are shown")
  for solution in 0..letters.size {
    expect lines[first + 1 + solution] == squeezed(score_line(work, solution))
  }
}

// What the two lines under the outline have to say about a group.
pub fn group_details(model: Model, name: Str, solution: Size) -> [Text; 2] {
  group = model.groups.first_where(each => each.name == name) else panic("no group is named {name}")
  tests = model.all_tests(name)
  count = Set.of(tests.map(test => copy test.name)).size
  from_others = once_each(tests[..tests.size - group.tests.size]).size
  inherited = if group.includes.is_empty() { "." } else { ", {from_others} of them " }
  stop = model.reached_in(group, solution).filter(test => is_failed(test, solution))
  outcome = if stop is [test] {
    "s{solution} is stopped by {test.name}."
  } else if not model.earns(name, solution) {
    "s{solution} fails an inherited test"
  } else if tests.is_empty() {
    "Any solution at all would earn it."
  } else {
    "s{solution} passes every one, and earns {group.points} points."
  }

  ["{name} has {count.with_noun("test", "tests")}{inherited}", outcome]
}

// Tries an unused test in each group, from the top.
pub fn prospects(model: Model, test: Test) -> Text {
  var homes = List<Text>()
  for at, group in model.groups {
    var trial = copy model
    trial.groups[at].tests.push(test)
    if not trial.is_allowed() { continue }
    homes.push(group.name)
    losers = List
      .filled_by(letters.size, solution => solution)
      .filter(solution => model.earns(group.name, solution) != trial.earns(group.name, solution))
      .map(solution => "s{solution}")
    if not losers.is_empty() {
      return "It would keep {losers.join(", ")} out of {group.name}."
    }
  }

  if homes.is_empty() { return "There's no group that it fits." }
  "It fits {homes.join(", ")}, but would change no score."
}
