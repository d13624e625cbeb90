import ./samples { sample_test }

// Each test takes a different power of ten, so a time shows which tests were run.
fn contest() -> List<Group> {
  [
    Group { name: "samples", tests: [sample_test("a", 1, ".x..", 1)] },
    Group {
      name: "small",
      points: 20,
      includes: [0],
      tests: [sample_test("b", 1, "..x.", 10), sample_test("c", 1, "..xx", 100)],
    },
    Group { name: "apart", points: 30, tests: [sample_test("d", 1, "....", 1000)] },
    Group {
      name: "full",
      points: 50,
      includes: [1, 2],
      tests: [sample_test("e", 1, "....", 10000)],
    },
  ]
}

test "a correct solution earns everything, and runs each test once" {
  expect judge(contest(), 0)
    == Scorecard { outcomes: [:earned, :earned, :earned, :earned], score: 100, milliseconds: 11111 }
}

test "failing a sample costs every group that inherits it" {
  expect judge(contest(), 1) == Scorecard {
    outcomes: [:stopped(0), :skipped, :earned, :skipped],
    score: 30,
    milliseconds: 1001,
  }
}

test "judging leaves a group at the first failure" {
  expect judge(contest(), 2) == Scorecard {
    outcomes: [:earned, :stopped(0), :earned, :skipped],
    score: 30,
    milliseconds: 1011,
  }

  expect judge(contest(), 3).milliseconds == 1111
}

test "a group with no tests is earned, unless it inherits a failure" {
  var groups = contest()
  groups[3].tests.clear()
  expect judge(groups, 0).score == 100 and judge(groups, 3).score == 30
  expect judge([], 0) == Scorecard { outcomes: [], score: 0, milliseconds: 0 }
}
