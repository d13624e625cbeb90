// Compares the outline and its report with a slow model, which is written from the spec's words.
// The model knows groups by name and not by position, and calls none of the program's rules.
import ./groups { Group }
import ./outline { Outline, Place, Settings }
import ./problem { Amount, Test }
import ./report { Report }
import ./samples { n_at_most, sample_test }

const solution_count = 3

pub data ModelGroup {
  name: Text,
  points: u32,
  limits: Map<Text, Amount>,
  includes: Set<Text>,
  tests: List<Test>,
}

pub data Model { groups: List<ModelGroup>, unused: List<Test> }

pub fn Model.all_tests(self, name: Str) -> List<Test> {
  group = @groups.first_where(each => each.name == name) else panic("no group is named {name}")
  group.includes.keys().flat_map(included => @all_tests(included)) + group.tests
}

pub fn Model.is_allowed(self) -> Bool {
  for at, group in @groups {
    if not group.includes.all(name => @groups[..at].any(above => above.name == name)) {
      return false
    }

    if once_each(group.tests) != group.tests { return false }
    for size, limit in group.limits {
      if @all_tests(group.name).any(test => test.sizes[size] > limit) { return false }
    }
  }

  true
}

pub fn is_failed(test: Test, solution: Size) -> Bool { test.runs[solution].verdict != :accepted }

pub fn Model.earns(self, group: Str, solution: Size) -> Bool {
  not @all_tests(group).any(test => is_failed(test, solution))
}

pub fn Model.score(self, solution: Size) -> Int {
  @groups.filter(group => @earns(group.name, solution)).sum(group => Int(group.points))
}

// The first test from the top that makes the solution's points from this group doubtful.
pub fn Model.doubt(self, at: Size, solution: Size) -> Test? {
  if @groups[at].points == 0 or not @earns(@groups[at].name, solution) { return none }
  for test in @grouped() + @unused {
    var trial = copy self
    trial.groups[at].tests.push(test)
    if is_failed(test, solution) and trial.is_allowed() { return test }
  }

  none
}

// The judge reaches a group's own test unless the solution fails one that the group inherits or
// has earlier.
pub fn Model.reached_in(self, group: ModelGroup, solution: Size) -> List<Test> {
  var reached = List<Test>()
  tests = @all_tests(group.name)
  for at in (tests.size - group.tests.size)..tests.size {
    if not tests[..at].any(test => is_failed(test, solution)) { reached.push(tests[at]) }
  }

  reached
}

pub fn once_each(tests: [Test]) -> List<Test> {
  var firsts = List<Test>()
  for test in tests { firsts.push_unique(test) }
  firsts
}

pub fn Model.tests_run(self, solution: Size) -> List<Test> {
  once_each(@groups.flat_map(group => @reached_in(group, solution)))
}

pub fn Model.judging_time(self, solution: Size) -> Int {
  @tests_run(solution).sum(test => Int(test.runs[solution].milliseconds))
}

// The tests that are in any group, in the order of their first rows.
pub fn Model.grouped(self) -> List<Test> { once_each(@groups.flat_map(group => group.tests)) }

pub fn Model.move(edit self, from: Place, at: Size, to: Place) {
  test = @tests_in(from)[at]
  if to is :unused {
    for edit group in @groups { group.tests.retain(other => other != test) }
    @unused.retain(other => other != test)
  } else if from != to {
    _ = @tests_in(from).remove(at)
  }

  // If the group had the test already, it now has it twice, which isn't allowed.
  @tests_in(to).push(test)
}

pub fn Model.toggle_test(edit self, test: Test, group: Size) {
  if @groups[group].tests.find(test) is some(at) {
    _ = @groups[group].tests.remove(at)
  } else {
    @groups[group].tests.push(test)
  }

  @unused.retain(other => other != test)
  if not @grouped().has(test) { @unused.push(test) }
}

pub fn Model.set_limits(edit self, at: Size, limits: Map<Text, Amount>) {
  name = copy @groups[at].name
  @groups[at].limits = limits
  for test in copy @groups[at].tests {
    if limits.all((size, limit) => test.sizes[size] <= limit) { continue }
    @groups[at].tests.retain(other => other != test)
    if @groups.any(group => group.includes.has(name)) {
      for edit group in @groups {
        if group.includes.has(name) { group.tests.push_unique(test) }
      }
    } else if not @grouped().has(test) {
      @unused.push(test)
    }
  }
}

// Whether the test is within the limits of this group, and of every group that would inherit it.
pub fn Model.may_enter(self, test: Test, at: Size) -> Bool {
  var trial = copy self
  for edit group in trial.groups { group.tests.clear() }
  trial.groups[at].tests.push(test)
  trial.is_allowed()
}

// Opens the grouping again, with these results.
pub fn Model.rerun(edit self, tests: [Test]) {
  listed = (@grouped() + @unused).map(test => copy test.name)
  for edit group in @groups { group.tests = as_rerun(group.tests, tests) }
  had = @grouped()
  for at in 0..@groups.size {
    name = copy @groups[at].name
    for test in @groups[at].tests.filter(each => not @may_enter(each, at)) {
      @groups[at].tests.retain(other => other != test)
      for edit group in @groups {
        if group.includes.has(name) { group.tests.push_unique(test) }
      }
    }
  }

  @unused = had.filter(test => not @grouped().has(test))
    + as_rerun(@unused, tests)
    + tests.filter(test => not listed.has(test.name))
}

fn as_rerun(earlier: [Test], tests: [Test]) -> List<Test> {
  earlier.filter_map(was => tests.filter(test => test.name == was.name).pop())
}

pub fn Model.remove_group(edit self, at: Size) {
  for test in @groups.remove(at).tests {
    if not @grouped().has(test) { @unused.push(test) }
  }
}

pub fn Model.tests_in(self, place: Place) -> edit List<Test> {
  match place {
    :group(at) => @groups[at].tests
    :unused => @unused
  }
}

pub fn Model.fill(edit self, group: Size) {
  for test in copy @unused {
    var trial = copy self
    trial.unused.retain(other => other.name != test.name)
    trial.groups[group].tests.push(test)
    if trial.is_allowed() { self = trial }
  }
}

pub fn Model.fill_from_groups(edit self, group: Size) {
  for test in @grouped() {
    var trial = copy self
    trial.groups[group].tests.push(test)
    if trial.is_allowed() and not @all_tests(@groups[group].name).has(test) { self = trial }
  }
}

// The solutions that the judge stops at this test, in this group.
pub fn Model.caught_by(self, group: ModelGroup, test: Test) -> List<Int> {
  List
    .filled_by(test.runs.size, solution => Int(solution))
    .filter(solution => is_failed(test, solution) and @reached_in(group, solution).has(test))
}

// The tests that aren't offered for removal, and the groups that had to keep their first.
pub data Kept { tests: List<Test>, last_resorts: List<Text> = [] }

pub fn Model.kept(self, pinned: Set<Text>) -> Kept {
  var kept = Kept {
    tests: @grouped().filter(test => {
      pinned.has(test.name) or @groups.any(group => not @caught_by(group, test).is_empty())
    }),
  }

  for group in @groups {
    if group.tests.first() is some(first) and group.tests.all(test => not kept.tests.has(test)) {
      kept.tests.push(first)
      kept.last_resorts.push(group.name)
    }
  }

  kept
}

pub fn Model.drop_offered(edit self, pinned: Set<Text>) {
  kept = @kept(pinned).tests
  @unused.append(@grouped().filter(test => not kept.has(test)))
  for edit group in @groups { group.tests.retain(test => kept.has(test)) }
}

pub fn model_of(outline: Outline) -> Model {
  groups = outline.groups.map(group => ModelGroup {
    name: group.name,
    points: group.points,
    limits: group.limits,
    includes: Set.of(group.includes.map(at => copy outline.groups[at].name)),
    tests: group.tests,
  })

  Model { groups, unused: outline.unused }
}

type Small = u8 where it <= 3

type Step =
  | move(from: u8, at: u8, to: u8)
  | toggle_test(from: u8, at: u8, group: u8)
  | swap_tests(place: u8, at: u8)
  | fill(u8)
  | fill_from_groups(u8)
  | add_group(points: u8, limit: Small)
  | change_group(at: u8, points: u8, limit: Small)
  | toggle_inclusion(outer: u8, inner: u8)
  | remove_group(u8)
  | swap_groups(u8)

fn Model.place(self, choice: u8) -> Place {
  at = Int(choice) % (@groups.size + 1)
  if at == @groups.size { :unused } else { :group(at) }
}

// Takes the step in the model, without asking whether it's allowed, and then in the outline.
fn take_step(edit model: Model, edit outline: Outline, step: Step, new_name: Str) {
  count = model.groups.size
  match step {
    :add_group(points, limit) => {
      model.groups.push(ModelGroup {
        name: new_name,
        points,
        limits: n_at_most(limit),
        includes: Set(),
        tests: [],
      })

      outline.add_group(Settings { name: new_name, points, limits: n_at_most(limit) })
    }
    _ if count == 0 => {}
    :move(source, choice, target) => {
      from = model.place(source)
      to = model.place(target)
      if model.tests_in(from).is_empty() { return }
      at = Int(choice) % model.tests_in(from).size
      model.move(from, at, to)
      outline.move_test(from, at, to)
    }
    :toggle_test(source, choice, group) => {
      from = model.place(source)
      if model.tests_in(from).is_empty() { return }
      at = Int(choice) % model.tests_in(from).size
      model.toggle_test(copy model.tests_in(from)[at], Int(group) % count)
      outline.toggle_test(from, at, Int(group) % count)
    }
    :swap_tests(where_to, choice) => {
      place = model.place(where_to)
      if model.tests_in(place).size < 2 { return }
      at = Int(choice) % (model.tests_in(place).size - 1)
      model.tests_in(place).swap(at, at + 1)
      outline.swap_tests(place, at)
    }
    :fill(choice) => {
      model.fill(Int(choice) % count)
      outline.fill(Int(choice) % count)
    }
    :fill_from_groups(choice) => {
      model.fill_from_groups(Int(choice) % count)
      outline.fill_from_groups(Int(choice) % count)
    }
    :change_group(choice, points, limit) => {
      at = Int(choice) % count
      name = copy model.groups[at].name
      model.groups[at].points = points
      model.set_limits(at, n_at_most(limit))
      outline.change_group(at, Settings { name, points, limits: n_at_most(limit) })
    }
    :toggle_inclusion(outer, inner) => {
      name = model.groups[Int(inner) % count].name
      edit includes = model.groups[Int(outer) % count].includes
      if includes.has(name) { includes.retain(other => other != name) } else { includes.add(name) }
      outline.toggle_inclusion(Int(outer) % count, Int(inner) % count)
    }
    :remove_group(choice) => {
      model.remove_group(Int(choice) % count)
      outline.remove_group(Int(choice) % count)
    }
    :swap_groups(choice) => {
      if count < 2 { return }
      upper = Int(choice) % (count - 1)
      model.groups.swap(upper, upper + 1)
      outline.swap_groups(upper)
    }
  }
}

fn check_report(model: Model, outline: Outline) {
  report = Report.new(outline, solution_count, Set())
  thinned = model_of(report.without_offered())
  for solution, card in report.cards {
    expect card.score == model.score(solution) and card.score == thinned.score(solution)
    expect card.milliseconds == model.judging_time(solution)
  }

  var wanted = copy model
  wanted.drop_offered(Set())
  expect thinned == wanted
}

// Four groups, of which the last inherits from the first through the second. Each test has one
// or two homes.
fn starting_outline(recordings: [(Small, u8, Small, Small?)]) -> Outline {
  var groups = ["p", "q", "r", "s"].map(name => Group { name, points: 25, limits: n_at_most(3) })
  (groups[1].includes, groups[3].includes) = ([0], [1])
  for at, (size, failures, home, second_home) in recordings {
    marks = [1, 2, 4].map(bit => if (Int(failures) & bit) == 0 { "." } else { "x" }).join("")
    test = sample_test("t{at}", size, marks, u32(at + 1))
    groups[home].tests.push(test)
    if second_home is some(other) and other != home { groups[other].tests.insert(0, test) }
  }

  Outline.new(groups, [sample_test("spare", 2, ".x."), sample_test("tiny", 0, "..x")])
}

test "changes, refusals, scores, times and offers all match the model" (
  recordings: [(Small, u8, Small, Small?); 7],
  steps: List<Step>,
) {
  var outline = starting_outline(recordings), model = model_of(outline)
  check_report(model, outline)
  for at, step in steps.first_items(30) {
    var wanted = copy model, is_refused = false
    take_step(edit wanted, edit outline, step, "g{at}") catch _ { is_refused = true }
    expect is_refused == not wanted.is_allowed()
    if not is_refused { model = wanted }
    expect model_of(outline) == model
    check_report(model, outline)
  }
}
