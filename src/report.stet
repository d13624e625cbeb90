// An outline together with what follows from it: each solution's score, the tests that make the
// difference, and the tests that could go.
import ./groups { Group, includes_point_up, same_settings }
import ./judge {
  Scorecard, catches, earns, earns_by_steps, earns_included, is_scorecard, judge_all, passes,
  passes_all, points_from, reaches, true_score, true_time,
}
import ./outline { Outline, is_listed, is_thinned }
import ./problem { Test }

// How a solution does on a test, in the place where that test is.
pub type Mark =
  | passed
  // It fails, but the judge has stopped it before it gets here.
  | caught_again
  // The judge stops it here.
  | caught_first
  // The judge stops it here, and without this test it would earn the group.
  | caught_only_here

pub type Report {
  pub readonly outline: Outline,
  // One for each solution.
  pub readonly cards: List<Scorecard>,
  // The names of the tests that aren't offered for removal.
  kept: Set<Text>,
  // The groups that keep their first test because all of their own would go otherwise.
  pub readonly last_resorts: Set<Size>,
}
  claim every solution in 0..@cards.size {
    is_scorecard(@cards[solution], @outline.groups, solution)
  }
  claim every at in 0..@outline.groups.size { keeps_enough(@kept, @outline.groups[at], at, @cards) }

// The group keeps each test that stops a solution, and at least one test if it has any.
spec fn keeps_enough(kept: Set<Text>, group: Group, at: Int, cards: [Scorecard]) -> Bool {
  keeps_stops(kept, group, at, cards) and keeps_one(kept, group)
}

spec fn keeps_one(kept: Set<Text>, group: Group) -> Bool {
  group.tests.is_empty() or any test in group.tests { kept.has(test.name) }
}

spec fn keeps_stops(kept: Set<Text>, group: Group, at: Int, cards: [Scorecard]) -> Bool {
  every card in cards {
    if card.outcomes.get(at) is some(:stopped(position)) and position < group.tests.size {
      kept.has(group.tests[position].name)
    }
  }
}

// Tests that are named in `pinned` are never offered for removal.
pub fn Report.new(take outline: Outline, solution_count: Size, pinned: Set<Text>) -> Report {
  claim result.cards.size == solution_count and identical(result.outline, old outline)
  claim every name in pinned { result.keeps(name) }

  cards = judge_all(outline.groups, solution_count)
  var kept = copy pinned, last_resorts = Set<Size>()
  for at, group in outline.groups {
    invariant every done in 0..at { keeps_stops(kept, outline.groups[done], done, cards) }

    keep_stops(edit kept, group, at, cards)
  }

  // No trial solution would notice if a group were emptied, but any contestant could earn it. This
  // comes second, since a test that stops a solution in a later group may be enough.
  for at, group in outline.groups {
    invariant every other in 0..outline.groups.size {
      keeps_stops(kept, outline.groups[other], other, cards)
    }

    invariant every done in 0..at { keeps_one(kept, outline.groups[done]) }

    if not group.tests.is_empty() and not group.tests.any(test => kept.has(test.name)) {
      kept.add(group.tests[0].name)
      last_resorts.add(at)
    }
  }

  Report { outline, cards, kept, last_resorts }
}

fn keep_stops(edit kept: Set<Text>, group: Group, at: Size, cards: [Scorecard]) {
  claim keeps_stops(kept, group, at, cards)
  claim every name in old kept { kept.has(name) }

  for card in cards {
    if card.outcomes[at] is :stopped(position) { kept.add(group.tests[position].name) }
  }
}

pub fn Report.milliseconds(self) -> Int {
  claim result == range_list(0, @cards.size).sum(solution => true_time(@outline.groups, solution))

  @cards.sum(card => card.milliseconds)
}

pub spec fn is_mark(mark: Mark, groups: [Group], at: Int, position: Int, solution: Int) -> Bool {
  if not (0 <= at < groups.size and 0 <= position < groups[at].tests.size) { return false }
  tests = groups[at].tests
  is_passed = passes(tests[position], solution)
  is_reached = reaches(groups, at, position, solution)
  is_alone = earns_included(groups, at, solution)
    and every other in 0..tests.size { other == position or passes(tests[other], solution) }
  match mark {
    :passed => is_passed
    :caught_again => not is_passed and not is_reached
    :caught_first => not is_passed and is_reached and not is_alone
    :caught_only_here => not is_passed and is_alone
  }
}

pub fn Report.mark(self, group: Size, position: Size, solution: Size) -> Mark {
  claim is_mark(result, @outline.groups, group, position, solution)

  // A test is never shown as making a difference, and offered for removal too.
  claim if result is :caught_first | :caught_only_here {
    not @is_offered(@outline.groups[group].tests[position])
  }

  tests = @outline.groups[group].tests[..]
  if not catches(tests[position], solution) { return :passed }
  if @cards[solution].outcomes[group] != :stopped(position) { return :caught_again }
  if tests[position + 1..].any(later => catches(later, solution)) { return :caught_first }
  :caught_only_here
}

pub spec fn Report.keeps(self, name: Text) -> Bool { @kept.has(name) }

pub fn Report.is_offered(self, test: Test) -> Bool {
  claim result == not @keeps(test.name)

  not @kept.has(test.name)
}

// The tests of this group that are offered for removal.
pub fn Report.offered(self, group: Size) -> List<Test> {
  claim identical(result, @outline.groups[group].tests.filter(test => not @keeps(test.name)))

  @outline.groups[group].tests.filter(test => @is_offered(test))
}

// Returns the outline as it would be with all of the offered tests dropped.
pub fn Report.without_offered(self) -> Outline {
  claim never panics
  claim same_settings(@outline.groups, result.groups)
  claim every at in 0..result.groups.size {
    identical(
      result.groups[at].tests,
      @outline.groups[at].tests.filter(test => not @is_offered(test)),
    )
  }

  claim every name: Text { is_listed(result, name) == is_listed(@outline, name) }

  // No solution's score changes.
  claim every solution in 0..@cards.size {
    true_score(result.groups, solution) == @cards[solution].score
  }

  // No group loses its last test.
  claim every at in 0..result.groups.size {
    result.groups[at].tests.is_empty() == @outline.groups[at].tests.is_empty()
  }

  var thinned = copy @outline
  thinned.keep_only(@kept)
  prove every solution in 0..@cards.size {
    true_score(thinned.groups, solution) == true_score(@outline.groups, solution)
  } by {
    same_earnings(self, thinned.groups, solution, thinned.groups.size)
  }

  thinned
}

// Once the offered tests are gone, a solution earns the same among the first `count` groups.
proof fn same_earnings(report: Report, after: [Group], solution: Int, count: Int) {
  require is_thinned(report.outline.groups, after, report.kept)
  require 0 <= solution < report.cards.size, 0 <= count <= after.size
  claim every at in 0..count {
    earns(after, at, solution) == earns(report.outline.groups, at, solution)
  }

  claim points_from(after, count, solution) == points_from(report.outline.groups, count, solution)
  decreases count

  if count > 0 {
    same_earnings(report, after, solution, count - 1)
    earns_by_steps(after, count - 1, solution)
    earns_by_steps(report.outline.groups, count - 1, solution)
  }
}
