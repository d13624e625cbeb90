// Compares the outline and its report with a slow model, which is written from the spec's words.
// The model knows groups by name and not by position, and calls none of the program's rules.
import ./groups { Group }
import ./outline { Outline, Place, Settings }
import ./problem { Test }
import ./report { Report }
import ./samples { n_at_most, sample_test }

const solution_count = 3

data ModelGroup { name: Text, points: u32, limit: u8, includes: Set<Text>, tests: List<Test> }
data Model { groups: List<ModelGroup>, unused: List<Test> }

fn Model.all_tests(self, name: Str) -> List<Test> {
  group = @groups.first_where(each => each.name == name) else panic("no group is named {name}")
  group.includes.keys().flat_map(included => @all_tests(included)) + group.tests
}

fn Model.is_allowed(self) -> Bool {
  for at, group in @groups {
    if not group.includes.all(name => @groups[..at].any(above => above.name == name)) {
      return false
    }

    if @all_tests(group.name).any(test => test.sizes["n"] > group.limit) { return false }
  }

  true
}

fn is_failed(test: Test, solution: Size) -> Bool { test.runs[solution].verdict != :accepted }

fn Model.score(self, solution: Size) -> Int {
  @groups
    .filter(group => not @all_tests(group.name).any(test => is_failed(test, solution)))
    .sum(group => Int(group.points))
}

// A test is run unless the solution fails one that the group inherits or has earlier.
fn Model.tests_run(self, solution: Size) -> List<Test> {
  var run = List<Test>()
  for group in @groups {
    tests = @all_tests(group.name)
    for at in (tests.size - group.tests.size)..tests.size {
      if not tests[..at].any(test => is_failed(test, solution)) { run.push(tests[at]) }
    }
  }

  run
}

fn Model.tests_in(self, place: Place) -> edit List<Test> {
  match place {
    :group(at) => @groups[at].tests
    :unused => @unused
  }
}

fn model_of(outline: Outline) -> Model {
  groups = outline.groups.map(group => ModelGroup {
    name: group.name,
    points: group.points,
    limit: u8(group.limits["n"]),
    includes: Set.of(group.includes.map(at => copy outline.groups[at].name)),
    tests: group.tests,
  })

  Model { groups, unused: outline.unused }
}

type Small = u8 where it <= 3

type Step =
  | move(from: u8, at: u8, to: u8)
  | swap_tests(place: u8, at: u8)
  | fill(u8)
  | add_group(points: u8, limit: Small)
  | change_group(at: u8, points: u8, limit: Small)
  | toggle_inclusion(outer: u8, inner: u8)
  | remove_group(u8)
  | swap_groups(u8)

fn Model.place(self, choice: u8) -> Place {
  at = Int(choice) % (@groups.size + 1)
  if at == @groups.size { :unused } else { :group(at) }
}

// Takes the step in the model, without asking whether it's allowed, and then in the outline.
fn take_step(edit model: Model, edit outline: Outline, step: Step, new_name: Str) {
  count = model.groups.size
  match step {
    :add_group(points, limit) => {
      model.groups.push(ModelGroup { name: new_name, points, limit, includes: Set(), tests: [] })
      outline.add_group(Settings { name: new_name, points, limits: n_at_most(limit) })
    }
    _ if count == 0 => {}
    :move(source, choice, target) => {
      from = model.place(source)
      to = model.place(target)
      if model.tests_in(from).is_empty() { return }
      at = Int(choice) % model.tests_in(from).size
      moved = model.tests_in(from).remove(at)
      model.tests_in(to).push(moved)
      outline.move_test(from, at, to)
    }
    :swap_tests(where_to, choice) => {
      place = model.place(where_to)
      if model.tests_in(place).size < 2 { return }
      at = Int(choice) % (model.tests_in(place).size - 1)
      model.tests_in(place).swap(at, at + 1)
      outline.swap_tests(place, at)
    }
    :fill(choice) => {
      for test in copy model.unused {
        var trial = copy model
        trial.unused.retain(other => other.name != test.name)
        trial.groups[Int(choice) % count].tests.push(test)
        if trial.is_allowed() { model = trial }
      }

      outline.fill(Int(choice) % count)
    }
    :change_group(choice, points, limit) => {
      edit group = model.groups[Int(choice) % count]
      (group.points, group.limit) = (points, limit)
      outline.change_group(Int(choice) % count, Settings {
        name: group.name,
        points,
        limits: n_at_most(limit),
      })
    }
    :toggle_inclusion(outer, inner) => {
      name = model.groups[Int(inner) % count].name
      edit includes = model.groups[Int(outer) % count].includes
      if includes.has(name) { includes.retain(other => other != name) } else { includes.add(name) }
      outline.toggle_inclusion(Int(outer) % count, Int(inner) % count)
    }
    :remove_group(choice) => {
      removed = model.groups.remove(Int(choice) % count)
      model.unused.append(removed.tests)
      outline.remove_group(Int(choice) % count)
    }
    :swap_groups(choice) => {
      if count < 2 { return }
      upper = Int(choice) % (count - 1)
      model.groups.swap(upper, upper + 1)
      outline.swap_groups(upper)
    }
  }
}

fn check_report(model: Model, outline: Outline) {
  report = Report.new(outline, solution_count, Set())
  thinned = model_of(report.without_offered())
  var catchers = Set<Text>()
  for solution, card in report.cards {
    run = model.tests_run(solution)
    expect card.score == model.score(solution) and card.score == thinned.score(solution)
    expect card.milliseconds == run.sum(test => Int(test.runs[solution].milliseconds))
    for test in run {
      if is_failed(test, solution) { catchers.add(test.name) }
    }
  }

  for at, group in model.groups {
    needed = group.tests.filter(test => catchers.has(test.name))
    expect thinned.groups[at].tests[..]
      == if needed.is_empty() { group.tests.first_items(1) } else { needed[..] }
  }
}

// Four groups, of which the last inherits from the first through the second.
fn starting_outline(recordings: [(Small, u8, Small)]) -> Outline {
  var groups = ["p", "q", "r", "s"].map(name => Group { name, points: 25, limits: n_at_most(3) })
  (groups[1].includes, groups[3].includes) = ([0], [1])
  for at, (size, failures, home) in recordings {
    marks = [1, 2, 4].map(bit => if (Int(failures) & bit) == 0 { "." } else { "x" }).join("")
    groups[home].tests.push(sample_test("t{at}", size, marks, u32(at + 1)))
  }

  Outline.new(groups, [sample_test("spare", 2, ".x."), sample_test("tiny", 0, "..x")])
}

test "changes, refusals, scores, times and offers all match the model" (
  recordings: [(Small, u8, Small); 7],
  steps: List<Step>,
) {
  var outline = starting_outline(recordings), model = model_of(outline)
  check_report(model, outline)
  for at, step in steps.first_items(30) {
    var wanted = copy model, is_refused = false
    take_step(edit wanted, edit outline, step, "g{at}") catch _ { is_refused = true }
    expect is_refused == not wanted.is_allowed()
    if not is_refused { model = wanted }
    expect model_of(outline) == model
    check_report(model, outline)
  }
}
