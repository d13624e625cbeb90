// Replays a solution's recorded results the way a judge would run them: group by group, leaving a
// group at the first failure, and skipping one whose inherited tests have already been failed.
import ./groups { Group, holds, includes_point_up }
import ./problem { Test }

pub type Outcome =
  | earned
  // It failed the group's own test at this position, having passed all before it.
  | stopped(Size)
  // It had already failed an inherited test, so the group wasn't run.
  | skipped

// `outcomes` has one for each group.
pub data Scorecard { outcomes: List<Outcome>, score: Int, milliseconds: Int }

pub spec fn passes(test: Test, solution: Int) -> Bool {
  test.runs.get(solution) is some(run) and run.verdict is :accepted
}

pub spec fn passes_all(tests: [Test], solution: Int) -> Bool {
  every test in tests { passes(test, solution) }
}

// The contest's rule, which doesn't depend on any order of judging.
pub spec fn earns(groups: [Group], outer: Int, solution: Int) -> Bool {
  every inner in 0..groups.size {
    if holds(groups, outer, inner) { passes_all(groups[inner].tests, solution) }
  }
}

// The points that the solution earns from the first `count` groups.
pub spec fn points_from(groups: [Group], count: Int, solution: Int) -> Int {
  decreases max(count, 0)

  if not 0 < count <= groups.size { return 0 }
  last = count - 1
  points_from(groups, last, solution)
    + if earns(groups, last, solution) { Int(groups[last].points) } else { 0 }
}

pub spec fn true_score(groups: [Group], solution: Int) -> Int {
  points_from(groups, groups.size, solution)
}

pub spec fn earns_included(groups: [Group], at: Int, solution: Int) -> Bool {
  0 <= at < groups.size
    and every included in groups[at].includes { earns(groups, included, solution) }
}

pub spec fn is_outcome(outcome: Outcome, groups: [Group], at: Int, solution: Int) -> Bool {
  0 <= at < groups.size and match outcome {
    :earned => earns(groups, at, solution)
    :skipped => not earns(groups, at, solution) and not earns_included(groups, at, solution)
    :stopped(position) => not earns(groups, at, solution)
      and earns_included(groups, at, solution)
      and position < groups[at].tests.size
      and not passes(groups[at].tests[position], solution)
      and passes_all(groups[at].tests[..position], solution)
  }
}

pub spec fn is_scorecard(card: Scorecard, groups: [Group], solution: Int) -> Bool {
  card.score == true_score(groups, solution)
    and card.outcomes.size == groups.size
    and every at in 0..groups.size { is_outcome(card.outcomes[at], groups, at, solution) }
}

// Looking at the groups that are included directly is enough, since they've looked at theirs.
pub proof fn earns_by_steps(groups: [Group], at: Int, solution: Int) {
  require includes_point_up(groups), 0 <= at < groups.size
  claim earns(groups, at, solution)
    == (earns_included(groups, at, solution) and passes_all(groups[at].tests, solution))
}

pub fn catches(test: Test, solution: Size) -> Bool {
  claim result == not passes(test, solution)

  test.runs[solution].verdict is not :accepted
}

fn judge_group(group: Group, earlier: [Outcome], solution: Size) -> Outcome {
  if group.includes.any(included => earlier[included] is not :earned) { return :skipped }
  position = group.tests.find_where(test => catches(test, solution)) else return :earned
  :stopped(position)
}

// Inherited tests take no time, since they were run in their own groups.
fn time_in_group(group: Group, outcome: Outcome, solution: Size) -> Int {
  run_count = match outcome {
    :earned => group.tests.size
    :stopped(position) => position + 1
    :skipped => 0
  }

  group.tests[..run_count].sum(test => Int(test.runs[solution].milliseconds))
}

pub fn judge(groups: [Group], solution: Size) -> Scorecard {
  proved require includes_point_up(groups)
  claim is_scorecard(result, groups, solution)

  var outcomes = List<Outcome>(), score = 0, milliseconds = 0
  for at, group in groups {
    invariant outcomes.size == at and score == points_from(groups, at, solution)
    invariant every done in 0..at { is_outcome(outcomes[done], groups, done, solution) }

    proof earns_by_steps(groups, at, solution)

    outcome = judge_group(group, outcomes, solution)
    if outcome is :earned { score += group.points }
    milliseconds += time_in_group(group, outcome, solution)
    outcomes.push(outcome)
  }

  Scorecard { outcomes, score, milliseconds }
}
