// Replays a solution's recorded results the way a judge would run them: group by group, leaving a
// group at the first failure, and skipping one whose inherited tests have already been failed.
import ./groups { Group, holds, includes_point_up }
import ./problem { Test }

pub type Outcome =
  | earned
  // It failed the group's own test at this position, having passed all before it.
  | stopped(Size)
  // It had already failed an inherited test, so the group wasn't run.
  | skipped

// `outcomes` has one for each group.
pub data Scorecard { outcomes: List<Outcome>, score: Int, milliseconds: Int }

pub spec fn passes(test: Test, solution: Int) -> Bool {
  test.runs.get(solution) is some(run) and run.verdict is :accepted
}

pub spec fn passes_all(tests: [Test], solution: Int) -> Bool {
  every test in tests { passes(test, solution) }
}

// The contest's rule, which doesn't depend on any order of judging.
pub spec fn earns(groups: [Group], outer: Int, solution: Int) -> Bool {
  every inner in 0..groups.size {
    if holds(groups, outer, inner) { passes_all(groups[inner].tests, solution) }
  }
}

// The points that the solution earns from the first `count` groups.
pub spec fn points_from(groups: [Group], count: Int, solution: Int) -> Int {
  decreases max(count, 0)

  if not 0 < count <= groups.size { return 0 }
  last = count - 1
  points_from(groups, last, solution)
    + if earns(groups, last, solution) { Int(groups[last].points) } else { 0 }
}

pub spec fn true_score(groups: [Group], solution: Int) -> Int {
  points_from(groups, groups.size, solution)
}

pub spec fn earns_included(groups: [Group], at: Int, solution: Int) -> Bool {
  0 <= at < groups.size
    and every included in groups[at].includes { earns(groups, included, solution) }
}

// The judge runs a test unless the solution fails one that the group inherits or has earlier.
pub spec fn is_run(groups: [Group], at: Int, position: Int, solution: Int) -> Bool {
  earns_included(groups, at, solution)
    and 0 <= position < groups[at].tests.size
    and passes_all(groups[at].tests[..position], solution)
}

pub spec fn recorded_time(test: Test, solution: Int) -> Int {
  if test.runs.get(solution) is some(run) { Int(run.milliseconds) } else { 0 }
}

// The time of the runs that the judge makes among a group's first `count` tests.
pub spec fn time_within(groups: [Group], at: Int, count: Int, solution: Int) -> Int {
  decreases max(count, 0)

  if count <= 0 { return 0 }
  last = count - 1
  time_within(groups, at, last, solution)
    + if is_run(groups, at, last, solution) {
      recorded_time(groups[at].tests[last], solution)
    } else {
      0
    }
}

// The time that the judge spends on the solution in the first `count` groups.
pub spec fn time_from(groups: [Group], count: Int, solution: Int) -> Int {
  decreases max(count, 0)

  if not 0 < count <= groups.size { return 0 }
  last = count - 1
  time_from(groups, last, solution) + time_within(groups, last, groups[last].tests.size, solution)
}

pub spec fn is_outcome(outcome: Outcome, groups: [Group], at: Int, solution: Int) -> Bool {
  0 <= at < groups.size and match outcome {
    :earned => earns(groups, at, solution)
    :skipped => not earns(groups, at, solution) and not earns_included(groups, at, solution)
    :stopped(position) => not earns(groups, at, solution)
      and earns_included(groups, at, solution)
      and position < groups[at].tests.size
      and not passes(groups[at].tests[position], solution)
      and passes_all(groups[at].tests[..position], solution)
  }
}

pub spec fn is_scorecard(card: Scorecard, groups: [Group], solution: Int) -> Bool {
  card.score == true_score(groups, solution)
    and card.milliseconds == time_from(groups, groups.size, solution)
    and card.outcomes.size == groups.size
    and every at in 0..groups.size { is_outcome(card.outcomes[at], groups, at, solution) }
}

// Looking at the groups that are included directly is enough, since they've looked at theirs.
pub proof fn earns_by_steps(groups: [Group], at: Int, solution: Int) {
  require includes_point_up(groups), 0 <= at < groups.size
  claim earns(groups, at, solution)
    == (earns_included(groups, at, solution) and passes_all(groups[at].tests, solution))
}

pub fn catches(test: Test, solution: Size) -> Bool {
  claim result == not passes(test, solution)

  test.runs[solution].verdict is not :accepted
}

fn judge_group(group: Group, earlier: [Outcome], solution: Size) -> Outcome {
  if group.includes.any(included => earlier[included] is not :earned) { return :skipped }
  position = group.tests.find_where(test => catches(test, solution)) else return :earned
  :stopped(position)
}

// How many of a group's own tests the judge runs.
fn run_count(group: Group, outcome: Outcome) -> Int {
  match outcome {
    :earned => group.tests.size
    :stopped(position) => position + 1
    :skipped => 0
  }
}

// Inherited tests take no time, since they were run in their own groups.
fn time_taken(tests: [Test], solution: Size) -> Int {
  claim result == tests.sum(test => recorded_time(test, solution))

  tests.sum(test => Int(test.runs[solution].milliseconds))
}

// If the judge runs just a group's first `run` tests, its time is theirs.
proof fn time_of_runs(groups: [Group], at: Int, run: Int, count: Int, solution: Int) {
  require 0 <= at < groups.size, 0 <= run, 0 <= count <= groups[at].tests.size
  require every position in 0..count { is_run(groups, at, position, solution) == (position < run) }
  claim time_within(groups, at, count, solution)
    == groups[at].tests[..min(run, count)].sum(test => recorded_time(test, solution))
  decreases count

  if count > 0 { time_of_runs(groups, at, run, count - 1, solution) }
}

pub fn judge(groups: [Group], solution: Size) -> Scorecard {
  proved require includes_point_up(groups)
  claim is_scorecard(result, groups, solution)

  var outcomes = List<Outcome>(), score = 0, milliseconds = 0
  for at, group in groups {
    invariant outcomes.size == at and score == points_from(groups, at, solution)
    invariant every done in 0..at { is_outcome(outcomes[done], groups, done, solution) }

    proof earns_by_steps(groups, at, solution)

    outcome = judge_group(group, outcomes, solution)
    if outcome is :earned { score += group.points }
    run = run_count(group, outcome)
    proof time_of_runs(groups, at, run, group.tests.size, solution)
    milliseconds += time_taken(group.tests[..run], solution)
    outcomes.push(outcome)
  }

  Scorecard { outcomes, score, milliseconds }
}
