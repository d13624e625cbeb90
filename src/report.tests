import ./samples { names, sample_test }

// The first solution is correct. Tests b and c catch the second, and d catches it again in a group
// that it can't reach. Only e catches the third.
fn sample_report(pinned: [Text] = []) -> Report {
  outline = Outline.new(
    [
      Group {
        name: "small",
        points: 40,
        tests: [sample_test("a", 1, "..."), sample_test("b", 1, ".x."), sample_test("c", 1, ".x.")],
      },
      Group {
        name: "large",
        points: 50,
        includes: [0],
        tests: [sample_test("d", 1, ".x."), sample_test("e", 1, ".xx")],
      },
      Group {
        name: "easy",
        points: 10,
        tests: [sample_test("f", 1, "..."), sample_test("g", 1, "...")],
      },
    ],
    [sample_test("h", 1, "xxx")],
  )
  Report.new(outline, 3, Set.of(pinned))
}

fn offer(report: Report) -> Text {
  names(
    report.outline.groups.flat_map(group => group.tests).filter(test => report.is_offered(test))
  )
}

test "of two tests that catch the same solution, only the later is offered" {
  expect names(sample_report().offered(0)) == "a c"
}

test "a test is offered if it only repeats an inherited one" {
  expect names(sample_report().offered(1)) == "d"
}

test "a group that stops nobody keeps its first test" {
  expect names(sample_report().offered(2)) == "g"
}

test "a pinned test isn't offered, and is enough to keep its group from being empty" {
  expect offer(sample_report(["c", "g"])) == "a d f"
}

test "dropping the offered tests keeps the scores and saves time" {
  before = sample_report()
  after = Report.new(before.without_offered(), 3, Set())
  expect names(after.outline.unused) == "h a c d g" and offer(after) == ""
  expect before.cards.map(card => card.score) == [100, 10, 50]
  expect after.cards.map(card => card.score) == [100, 10, 50]
  expect before.milliseconds() == 180 and after.milliseconds() == 80
}

test "a mark says whether the test makes the difference" {
  report = sample_report()
  expect [0, 1, 2].map(position => report.mark(0, position, 1))
    == [:passed, :caught_first, :caught_again]
  expect report.mark(1, 1, 1) == :caught_again and report.mark(1, 1, 2) == :caught_only_here
}

test "a group needn't keep its first test if it shares one that's kept for a later group" {
  dull = sample_test("dull", 1, "..")
  sharp = sample_test("sharp", 1, ".x")
  groups = [
    Group { name: "gate", tests: [sample_test("gate", 1, ".x")] },
    Group { name: "skipped", includes: [0], tests: [dull, sharp] },
    Group { name: "apart", tests: [sharp] },
  ]
  report = Report.new(Outline.new(groups, []), 2, Set())
  expect offer(report) == "dull" and report.last_resorts.is_empty()
}
