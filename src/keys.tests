// Presses keys on random problems, and compares the plan, the screen and the file with the model's.
import random { Rng }
import system { FakeDisk }
import ./app { App }
import ./details
import ./dialogs { Offer }
import ./model { Model, ModelGroup, is_failed, model_of, once_each }
import ./outline { Place }
import ./plan { Plan }
import ./problem { Amount, Problem, Test }
import ./samples { random_plan, random_problem }
import ./screen { Screen, clear, escape, squeezed }

with Fs, Disk, FileInfo, FileControl = FakeDisk.new()

data Work { model: Model, pinned: Set<Text>, intended: Map<Text, u32> }

fn work_of(plan: Plan) -> Work {
  Work { model: model_of(plan.outline), pinned: plan.pinned, intended: plan.intended }
}

type Line = heading(Place) | all_of(group: Size, name: Text) | test(Place, Size)

fn outline_lines(model: Model) -> List<Line> {
  var lines = List<Line>()
  for at, group in model.groups {
    lines.push(:heading(:group(at)))
    for other in model.groups {
      if group.includes.has(other.name) { lines.push(:all_of(at, other.name)) }
    }

    for position in 0..group.tests.size { lines.push(:test(:group(at), position)) }
  }

  lines.push(:heading(:unused))
  lines + List.filled_by(model.unused.size, position => Line.test(:unused, position))
}

fn earns(model: Model, group: Str, solution: Size) -> Bool {
  not model.all_tests(group).any(test => is_failed(test, solution))
}

// The first test from the top that makes the solution's points from this group doubtful.
fn doubt(model: Model, at: Size, solution: Size) -> Test? {
  if model.groups[at].points == 0 or not earns(model, model.groups[at].name, solution) {
    return none
  }

  for test in model.grouped() + model.unused {
    var trial = copy model
    trial.groups[at].tests.push(test)
    if is_failed(test, solution) and trial.is_allowed() { return test }
  }

  none
}

// What the help screen says that a test's cell has.
fn mark(model: Model, place: Place, test: Test, solution: Size) -> Text {
  if not is_failed(test, solution) { return "·" }
  code = test.runs[solution].verdict.code
  :group(at) = place else return code.lower_ascii()
  if not model.reached_in(model.groups[at], solution).has(test) { return code.lower_ascii() }
  var without = copy model
  without.groups[at].tests.retain(other => other != test)
  if earns(without, model.groups[at].name, solution) { "{code}!" } else { code }
}

fn remark(work: Work, group: ModelGroup, test: Test) -> Text {
  caught = work.model.caught_by(group, test).map(solution => letters[solution])
  if not caught.is_empty() { return "catches {caught.join(" ")}" }
  if work.pinned.has(test.name) { return "pinned" }
  kept = work.model.kept(work.pinned)
  if not kept.tests.has(test) { return "nothing new" }
  is_last_resort = kept.last_resorts.has(group.name) and group.tests[0] == test
  if is_last_resort { "keeps group" } else { "kept elsewhere" }
}

const letters: List<Text> = ["A", "B", "C", "D"]

fn cells(cell: fn(Size) -> Text) -> Text { List.filled_by(letters.size, cell).join(" ") }

fn counted(tests: [Test]) -> Text { tests.size.with_noun("test", "tests") }

fn drawn(work: Work, line: Line) -> Text {
  model = work.model
  match line {
    :heading(:unused) => "▾ 0 Unused {counted(model.unused)}"
    :heading(:group(at)) => {
      group = model.groups[at]
      limits = group.limits.map((size, limit) => "{size}≤{limit}").join(" ")
      points = cells(solution => {
        if not earns(model, group.name, solution) { return "✗" }
        "{group.points}{if doubt(model, at, solution) is none { "" } else { "?" }}"
      })

      count = if group.tests.is_empty() { "no own tests!" } else { counted(group.tests) }
      "▾ {at + 1} {group.name} {group.points} pts {limits} {points} {count}"
    }
    :all_of(_, name) =>
      "↳ all of {name} {cells(solution => if earns(model, name, solution) { "·" } else { "✗" })}"
    :test(place, position) => {
      test = model.tests_in(place)[position]
      marks = cells(solution => mark(model, place, test, solution))
      note = if place is :group(at) { remark(work, model.groups[at], test) } else { "" }
      star = if work.pinned.has(test.name) { "*" } else { "" }
      "{star} {test.name} n={test.sizes["n"]} q={test.sizes["q"]} {marks} {note}"
    }
  }
}

fn judging_time(model: Model, solution: Size) -> Int {
  model.tests_run(solution).sum(test => Int(test.runs[solution].milliseconds))
}

fn in_seconds(milliseconds: Int) -> Text { "{(F64(milliseconds) / 1000.0).to_fixed(3)} s" }

fn score_line(work: Work, solution: Size) -> Text {
  score = work.model.score(solution)
  comparison = match work.intended.get("s{solution}") {
    none => "-"
    some(goal) if score > goal => "{goal} ✗ {score - goal} over"
    some(goal) if score < goal => "{goal} ✗ {goal - score} short"
    some(goal) => "{goal} ✓"
  }

  stops = work.model.tests_run(solution).filter(test => is_failed(test, solution))
  time = in_seconds(judging_time(work.model, solution))
  "{letters[solution]} s{solution} {score} {comparison} {time} {stops.map(test => test.name).join(", ")}"
}

fn title(work: Work, is_unsaved: Bool) -> Text {
  var matches = 0, time = 0
  for solution in 0..letters.size {
    if work.intended.get("s{solution}") is some(goal) and goal == work.model.score(solution) {
      matches += 1
    }

    time += judging_time(work.model, solution)
  }

  points = work.model.groups.sum(group => Int(group.points))
  totals = "{points} points · {matches} of 4 as intended · judging {in_seconds(time)}"
  "g.json {if is_unsaved { "(unsaved)" } else { "" }} {totals}"
}

// What the two lines under the outline have to say about a group.
fn group_details(model: Model, name: Str, solution: Size) -> [Text; 2] {
  group = model.groups.first_where(each => each.name == name) else panic("no group is named {name}")
  tests = model.all_tests(name)
  count = Set.of(tests.map(test => copy test.name)).size
  from_others = once_each(tests[..tests.size - group.tests.size]).size
  inherited = if group.includes.is_empty() { "." } else { ", {from_others} of them " }
  stop = model.reached_in(group, solution).filter(test => is_failed(test, solution))
  outcome = if stop is [test] {
    "s{solution} is stopped by {test.name}."
  } else if not earns(model, name, solution) {
    "s{solution} fails an inherited test"
  } else if tests.is_empty() {
    "Any solution at all would earn it."
  } else {
    "s{solution} passes every one, and earns {group.points} points."
  }

  ["{name} has {count.with_noun("test", "tests")}{inherited}", outcome]
}

// Tries an unused test in each group, from the top.
fn prospects(model: Model, test: Test) -> Text {
  var homes = List<Text>()
  for at, group in model.groups {
    var trial = copy model
    trial.groups[at].tests.push(test)
    if not trial.is_allowed() { continue }
    homes.push(group.name)
    losers = List
      .filled_by(letters.size, solution => solution)
      .filter(solution => earns(model, group.name, solution) != earns(trial, group.name, solution))
      .map(solution => "s{solution}")
    if not losers.is_empty() {
      return "It would keep {losers.join(", ")} out of {group.name}."
    }
  }

  if homes.is_empty() { return "There's no group that it fits." }
  "It fits {homes.join(", ")}, but would change no score."
}

fn check_screen(screen: Str, work: Work, is_unsaved: Bool) {
  lines = screen.lines().map(line => squeezed(line))
  expect lines[0] == squeezed(title(work, is_unsaved))
  for at, line in outline_lines(work.model) { expect lines[2 + at] == squeezed(drawn(work, line)) }
  first = lines.find_where(line => line.starts_with("Solution")) else panic("no scores are shown")
  for solution in 0..letters.size {
    expect lines[first + 1 + solution] == squeezed(score_line(work, solution))
  }
}

type Action =
  | move
  | choose
  | reorder
  | fill
  | fill_from_groups
  | delete
  | pin
  | intend
  | add
  | edit_group
  | include
  | drop

// Does something on this line to the model, whether or not it's allowed, and returns its keys.
fn act(edit work: Work, line: Line, action: Action, new_name: Str, edit rng: Rng) -> Text {
  edit model = work.model
  home = match line {
    :heading(place) | :test(place, _) => place
    :all_of(at, _) => Place.group(at)
  }

  points = u32(10 * rng.below(3))
  limit: Amount = rng.below(4)
  limits: Map<Text, Amount> = Map.of_pairs([("q", limit)])
  match action {
    :move => {
      number = rng.below(min(model.groups.size + 1, 10))
      to = if number == 0 { Place.unused } else { Place.group(number - 1) }
      if line is :test(from, position) and from != to { model.move(from, position, to) }
      "{number}"
    }
    :choose => {
      :test(place, position) = line else return "c"
      if model.groups.is_empty() { return "c" }
      group = rng.below(model.groups.size)
      model.toggle_test(copy model.tests_in(place)[position], group)
      "c{"j".repeat(group)} {if rng.below(2) == 0 { "\r" } else { escape }}"
    }
    :reorder => {
      (key, offset) = if rng.below(2) == 0 { ("K", -1) } else { ("J", 1) }
      if line is :test(place, at) and 0 <= at + offset < model.tests_in(place).size {
        model.tests_in(place).swap(at, at + offset)
      }

      if line is :heading(:group(at)) and 0 <= at + offset < model.groups.size {
        model.groups.swap(at, at + offset)
      }

      key
    }
    :fill => {
      if home is :group(at) { model.fill(at) }
      "f"
    }
    :fill_from_groups => {
      if home is :group(at) { model.fill_from_groups(at) }
      "F"
    }
    :delete => {
      if line is :heading(:group(at)) { model.remove_group(at) }
      "d"
    }
    :pin => {
      if line is :test(place, position) {
        name = copy model.tests_in(place)[position].name
        if work.pinned.has(name) {
          _ = work.pinned.swap_remove(name)
        } else {
          work.pinned.add(name)
        }
      }

      "p"
    }
    :intend => {
      solution = rng.below(letters.size)
      if points == 0 {
        _ = work.intended.swap_remove("s{solution}")
      } else {
        work.intended["s{solution}"] = points
      }

      "{"l".repeat(solution)}t{clear}{if points == 0 { "" } else { "{points}" }}\r{"h".repeat(solution)}"
    }
    :add => {
      model.groups.push(ModelGroup { name: new_name, points, limits, includes: Set(), tests: [] })
      "a{new_name}\t{points}\tq<={limit}\r"
    }
    :edit_group => {
      :group(at) = home else return "e"
      model.groups[at].points = points
      model.set_limits(at, limits)
      "e\t{clear}{points}\t{clear}q<={limit}\r{escape}"
    }
    :include => {
      :group(at) = home else return "i"
      if at == 0 { return "i" }
      up = rng.below(at)
      name = copy model.groups[at - 1 - up].name
      edit includes = model.groups[at].includes
      if includes.has(name) { _ = includes.swap_remove(name) } else { includes.add(name) }
      "i{"k".repeat(up)} \r"
    }
    :drop => {
      model.drop_offered(work.pinned)
      "xy"
    }
  }
}

test "after any keys, the plan, the screen and the file are what the model says" (seed: u64) {
  var rng = random.new(seed)
  problem = random_problem(edit rng, 10)
  start = random_plan(edit rng, problem, 4)
  var screen = Screen.of(start, problem, 100, 70)

  // The work as it was after each change. Undo and redo move `now` through it.
  var history: List<Work> = [work_of(start)], now = 0, saved = work_of(start)
  for step in 0..12 {
    lines = outline_lines(history[now].model)
    cursor = rng.below(lines.size)
    screen.state.app.move_cursor(cursor)
    keys: Text = match rng.below(10) {
      0 | 1 => {
        now = max(now - 1, 0)
        "u"
      }
      2 => {
        now = min(now + 1, history.size - 1)
        "r"
      }
      3 => {
        saved = history[now]
        "s"
      }
      else => {
        var wanted = copy history[now]
        action = rng.choice(Action.all) else panic("there are actions")
        typed = act(edit wanted, lines[cursor], action, "new{step}", edit rng)
        if wanted.model.is_allowed() and wanted != history[now] {
          now += 1
          history.truncate(now)
          history.push(wanted)
        }

        typed
      }
    }

    screen.press(keys)
    expect work_of(screen.plan()) == history[now]
    expect work_of(Plan.from_json(Fs.files["g.json"], problem).0) == saved
    expect screen.state.app.needs_rescue() == (history[now] != saved)
    check_screen(screen.text, history[now], history[now] != saved)
  }
}

test "each row is explained, and the offer is listed, as the model says" (seed: u64) {
  var rng = random.new(seed)
  problem = random_problem(edit rng, rng.below(25))
  plan = random_plan(edit rng, problem, 1 + rng.below(5))
  model = model_of(plan.outline)
  var app = App.new(problem, plan, is_adjusted: false)
  app.step_solution(rng.below(letters.size))
  for at, line in outline_lines(model) {
    app.move_cursor(at)
    (subject, effect) = details.explain(app, 100)
    if line is :test(:unused, position) {
      expect effect == prospects(model, model.unused[position])
    }

    name = match line {
      :heading(:group(group)) => model.groups[group].name
      :all_of(_, included) => included
      else => continue
    }

    [contents, outcome] = group_details(model, name, app.solution)
    expect subject.starts_with(contents)
    if line is :heading(:group(group)) and doubt(model, group, app.solution) is some(test) {
      expect effect
        == if model.all_tests(name).is_empty() {
          "{outcome} s{app.solution} fails {test.name}, which fits."
        } else {
          "s{app.solution} earns {model.groups[group].points} points, but fails {test.name}, which fits."
        }
    } else {
      expect effect.starts_with(outcome)
    }
  }

  var thinned = copy model
  thinned.drop_offered(plan.pinned)
  lines = thinned.unused[model.unused.size..].map(test => {
    first = model.groups.first_where(group => group.tests.has(test)) else panic("it was grouped")
    "{first.name}: {test.name}"
  })

  milliseconds = List.filled_by(letters.size, solution => judging_time(thinned, solution)).sum()
  expect Offer.of(app) == if lines.is_empty() { none } else { Offer { lines, milliseconds } }
}
