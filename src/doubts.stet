// Doubtful points: a solution earns a group, though it fails a test that may enter that group.
import ./groups { Group, broken_limit, meets, may_enter }
import ./judge { catches, earns, passes }
import ./problem { Problem, Test }

pub spec fn is_doubtful(groups: [Group], at: Int, tests: [Test], solution: Int) -> Bool {
  earns(groups, at, solution)
    and groups[at].points > 0
    and any test in tests { not passes(test, solution) and may_enter(groups, test, at) }
}

// Whether `smallest` has only tests that the solution fails, and one that's no larger than any that
// it fails. Then one of them may enter a group if any failed test may.
pub spec fn stands_for_failures(smallest: [Test], tests: [Test], solution: Int) -> Bool {
  (every small in smallest {
    not passes(small, solution) and any test in tests { identical(test, small) }
  })
    and every test in tests {
      passes(test, solution) or any small in smallest { meets(small, test.sizes) }
    }
}

pub proof fn smallest_suffice(
  groups: [Group],
  at: Int,
  smallest: [Test],
  tests: [Test],
  solution: Int,
) {
  require stands_for_failures(smallest, tests, solution)
  claim (any small in smallest { may_enter(groups, small, at) })
    == any test in tests { not passes(test, solution) and may_enter(groups, test, at) }
}

// Lists a few failed tests for each solution, so that drawing a heading needn't look at every test.
// They don't depend on the grouping.
pub fn smallest_failures(problem: Problem) -> List<List<Test>> {
  claim result.size == problem.solutions.size
  claim every solution, smallest in result {
    stands_for_failures(smallest, problem.tests, solution)
  }

  // Any order would be right, but this one keeps the lists short.
  var tests = copy problem.tests
  if problem.size_names.first() is some(size) { tests.sort_by_int(test => test.sizes[size]) }
  List.filled_by(problem.solutions.size, solution => smallest_failed(tests, solution))
}

fn smallest_failed(tests: [Test], solution: Size) -> List<Test> {
  claim stands_for_failures(result, tests, solution)

  var smallest = List<Test>()
  for test in tests {
    if not catches(test, solution) { continue }
    if smallest.last() is some(last) and broken_limit(last, test.sizes) is none { continue }
    smallest.push(test)
  }

  smallest
}
