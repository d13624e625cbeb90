// Replays a solution's recorded results the way a judge would run them: group by group, leaving a
// group at the first failure, and skipping one whose inherited tests have already been failed. It
// runs a test at most once, and uses that result whenever it reaches the test again.
import ./groups { Group, first_of_each, holds, includes_point_up, named }
import ./problem { Test }

pub type Outcome =
  | earned
  // It failed the group's own test at this position, having passed all before it.
  | stopped(Size)
  // It had already failed an inherited test, so the group wasn't run.
  | skipped

// `outcomes` has one for each group.
pub data Scorecard { outcomes: List<Outcome>, score: Int, milliseconds: Int }

pub spec fn passes(test: Test, solution: Int) -> Bool {
  test.runs.get(solution) is some(run) and run.verdict is :accepted
}

pub spec fn passes_all(tests: [Test], solution: Int) -> Bool {
  every test in tests { passes(test, solution) }
}

// The contest's rule, which doesn't depend on any order of judging.
pub spec fn earns(groups: [Group], outer: Int, solution: Int) -> Bool {
  every inner in 0..groups.size {
    if holds(groups, outer, inner) { passes_all(groups[inner].tests, solution) }
  }
}

// The points that the solution earns from the first `count` groups.
pub spec fn points_from(groups: [Group], count: Int, solution: Int) -> Int {
  decreases max(count, 0)

  if not 0 < count <= groups.size { return 0 }
  last = count - 1
  points_from(groups, last, solution)
    + if earns(groups, last, solution) { Int(groups[last].points) } else { 0 }
}

pub spec fn true_score(groups: [Group], solution: Int) -> Int {
  points_from(groups, groups.size, solution)
}

pub spec fn earns_included(groups: [Group], at: Int, solution: Int) -> Bool {
  0 <= at < groups.size
    and every included in groups[at].includes { earns(groups, included, solution) }
}

// The judge reaches a test unless the solution fails one that the group inherits or has earlier.
pub spec fn reaches(groups: [Group], at: Int, position: Int, solution: Int) -> Bool {
  earns_included(groups, at, solution)
    and 0 <= position < groups[at].tests.size
    and passes_all(groups[at].tests[..position], solution)
}

pub spec fn recorded_time(test: Test, solution: Int) -> Int {
  if test.runs.get(solution) is some(run) { Int(run.milliseconds) } else { 0 }
}

// The tests that the judge reaches among a group's first `count`.
spec fn reached_within(groups: [Group], at: Int, count: Int, solution: Int) -> [Test] {
  decreases max(count, 0)

  if count <= 0 { return [] }
  last = count - 1
  before = reached_within(groups, at, last, solution)
  if reaches(groups, at, last, solution) { before + [groups[at].tests[last]] } else { before }
}

// The tests that it reaches in the first `count` groups, as often as it reaches them.
spec fn reached(groups: [Group], count: Int, solution: Int) -> [Test] {
  decreases max(count, 0)

  if not 0 < count <= groups.size { return [] }
  last = count - 1
  reached(groups, last, solution) + reached_within(groups, last, groups[last].tests.size, solution)
}

spec fn time_of(tests: [Test], solution: Int) -> Int {
  first_of_each(tests).sum(test => recorded_time(test, solution))
}

// The time that the judge spends on the solution.
pub spec fn true_time(groups: [Group], solution: Int) -> Int {
  time_of(reached(groups, groups.size, solution), solution)
}

pub spec fn is_outcome(outcome: Outcome, groups: [Group], at: Int, solution: Int) -> Bool {
  0 <= at < groups.size and match outcome {
    :earned => earns(groups, at, solution)
    :skipped => not earns(groups, at, solution) and not earns_included(groups, at, solution)
    :stopped(position) => not earns(groups, at, solution)
      and earns_included(groups, at, solution)
      and position < groups[at].tests.size
      and not passes(groups[at].tests[position], solution)
      and passes_all(groups[at].tests[..position], solution)
  }
}

pub spec fn is_scorecard(card: Scorecard, groups: [Group], solution: Int) -> Bool {
  card.score == true_score(groups, solution)
    and card.milliseconds == true_time(groups, solution)
    and card.outcomes.size == groups.size
    and every at in 0..groups.size { is_outcome(card.outcomes[at], groups, at, solution) }
}

// Looking at the groups that are included directly is enough, since they've looked at theirs.
pub proof fn earns_by_steps(groups: [Group], at: Int, solution: Int) {
  require includes_point_up(groups), 0 <= at < groups.size
  claim earns(groups, at, solution)
    == (earns_included(groups, at, solution) and passes_all(groups[at].tests, solution))
}

pub fn catches(test: Test, solution: Size) -> Bool {
  claim result == not passes(test, solution)

  test.runs[solution].verdict is not :accepted
}

fn judge_group(group: Group, earlier: [Outcome], solution: Size) -> Outcome {
  if group.includes.any(included => earlier[included] is not :earned) { return :skipped }
  position = group.tests.find_where(test => catches(test, solution)) else return :earned
  :stopped(position)
}

// How many of a group's own tests the judge reaches.
fn reached_count(group: Group, outcome: Outcome) -> Int {
  match outcome {
    :earned => group.tests.size
    :stopped(position) => position + 1
    :skipped => 0
  }
}

// Each test has a number, which is its position in `names`, so that no name has to be looked up for
// each solution. `rows` has the numbers of each group's own tests.
data Numbering { names: Set<Str>, rows: List<List<Size>> }

spec fn are_numbers(numbers: [Size], names: Set<Str>, tests: [Test]) -> Bool {
  numbers.size == tests.size
    and every at in 0..tests.size { names.position(tests[at].name) == numbers[at] }
}

spec fn is_numbering(numbering: Numbering, groups: [Group]) -> Bool {
  numbering.rows.size == groups.size and every at in 0..groups.size {
    are_numbers(numbering.rows[at], numbering.names, groups[at].tests)
  }
}

fn number_tests(groups: [Group]) -> Numbering {
  claim is_numbering(result, groups)

  var names = Set<Str>()
  for group in groups {
    for test in group.tests { names.put(test.name) }
  }

  rows = groups.map(group => group.tests.map(test => {
    Size(names.position(test.name) else panic("every name was added"))
  }))

  Numbering { names, rows }
}

// Whether `is_run` is true at the numbers of just these tests.
spec fn has_run(is_run: [Bool], names: Set<Str>, tests: [Test]) -> Bool {
  is_run.size == names.size and every name: Text {
    if names.position(name) is some(number) { is_run[number] == (named(tests, name) > 0) }
  }
}

// If the judge reaches just a group's first `run` tests, they're the ones that are listed.
proof fn reaches_prefix(groups: [Group], at: Int, run: Int, count: Int, solution: Int) {
  require 0 <= at < groups.size, 0 <= run, 0 <= count <= groups[at].tests.size
  require every position in 0..count { reaches(groups, at, position, solution) == (position < run) }
  claim identical(reached_within(groups, at, count, solution), groups[at].tests[..min(run, count)])
  decreases count

  if count > 0 { reaches_prefix(groups, at, run, count - 1, solution) }
}

// Reaching a test costs its time if it's new, and otherwise nothing.
proof fn one_more(earlier: [Test], test: Test, solution: Int) {
  claim time_of(earlier + [test], solution)
    == time_of(earlier, solution)
      + if named(earlier, test.name) > 0 { 0 } else { recorded_time(test, solution) }
}

fn judge(groups: [Group], numbering: Numbering, solution: Size) -> Scorecard {
  proved require includes_point_up(groups), is_numbering(numbering, groups)
  claim is_scorecard(result, groups, solution)

  var outcomes = List<Outcome>(), score = 0, milliseconds = 0
  var is_run = List.filled(numbering.names.size, false)
  for at, group in groups {
    invariant outcomes.size == at and score == points_from(groups, at, solution)
    invariant every done in 0..at { is_outcome(outcomes[done], groups, done, solution) }

    invariant has_run(is_run, numbering.names, reached(groups, at, solution))
    invariant milliseconds == time_of(reached(groups, at, solution), solution)

    proof earns_by_steps(groups, at, solution)

    outcome = judge_group(group, outcomes, solution)
    if outcome is :earned { score += group.points }
    count = reached_count(group, outcome)
    spec earlier = reached(groups, at, solution)
    proof reaches_prefix(groups, at, count, group.tests.size, solution)
    for position, number in numbering.rows[at][..count] {
      invariant has_run(is_run, numbering.names, earlier + group.tests[..position])
      invariant milliseconds == time_of(earlier + group.tests[..position], solution)

      proof one_more(earlier + group.tests[..position], group.tests[position], solution)
      prove identical(
        earlier + group.tests[..position + 1],
        earlier + group.tests[..position] + [group.tests[position]],
      )
      if not is_run[number] {
        milliseconds += group.tests[position].runs[solution].milliseconds
      }

      is_run[number] = true
    }

    outcomes.push(outcome)
  }

  Scorecard { outcomes, score, milliseconds }
}

// Returns a scorecard for each solution.
pub fn judge_all(groups: [Group], solution_count: Size) -> List<Scorecard> {
  proved require includes_point_up(groups)
  claim result.size == solution_count
  claim every solution in 0..solution_count { is_scorecard(result[solution], groups, solution) }

  numbering = number_tests(groups)
  List.filled_by(solution_count, solution => judge(groups, numbering, solution))
}
