import ./samples { sample_test }

// Each test takes a different power of ten, so a time shows which tests were run.
fn contest() -> List<Group> {
  [
    Group { name: "samples", tests: [sample_test("a", 1, ".x..", 1)] },
    Group {
      name: "small",
      points: 20,
      includes: [0],
      tests: [sample_test("b", 1, "..x.", 10), sample_test("c", 1, "..xx", 100)],
    },
    Group { name: "apart", points: 30, tests: [sample_test("d", 1, "....", 1000)] },
    Group {
      name: "full",
      points: 50,
      includes: [1, 2],
      tests: [sample_test("e", 1, "....", 10000)],
    },
  ]
}

fn scorecard(groups: [Group], solution: Size) -> Scorecard { judge_all(groups, 4)[solution] }

test "a correct solution earns everything, and runs each test once" {
  expect scorecard(contest(), 0)
    == Scorecard { outcomes: [:earned, :earned, :earned, :earned], score: 100, milliseconds: 11111 }
}

test "failing a sample costs every group that inherits it" {
  expect scorecard(contest(), 1) == Scorecard {
    outcomes: [:stopped(0), :skipped, :earned, :skipped],
    score: 30,
    milliseconds: 1001,
  }
}

test "judging leaves a group at the first failure" {
  expect scorecard(contest(), 2) == Scorecard {
    outcomes: [:earned, :stopped(0), :earned, :skipped],
    score: 30,
    milliseconds: 1011,
  }

  expect scorecard(contest(), 3).milliseconds == 1111
}

test "a group with no tests is earned, unless it inherits a failure" {
  var groups = contest()
  groups[3].tests.clear()
  expect scorecard(groups, 0).score == 100 and scorecard(groups, 3).score == 30
  expect scorecard([], 0) == Scorecard { outcomes: [], score: 0, milliseconds: 0 }
}

test "a test that's reached again takes no time, and its failure stops the solution there too" {
  var groups = contest()
  groups[2].tests.insert(0, groups[1].tests[0])
  groups[3].tests.push(groups[0].tests[0])
  expect scorecard(groups, 0) == scorecard(contest(), 0)
  expect scorecard(groups, 2) == Scorecard {
    outcomes: [:earned, :stopped(0), :stopped(0), :skipped],
    score: 0,
    milliseconds: 11,
  }
}

test "a shared test is run where the judge first reaches it, which needn't be its first row" {
  var groups = contest()
  groups[2].tests.push(groups[1].tests[1])
  expect [1, 2, 3].map(solution => scorecard(groups, solution).milliseconds) == [1101, 1111, 1111]
}
