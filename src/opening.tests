import random
import system { FakeDisk }
import ./examples { example, overlapping, overlapping_alone, rerun_example }
import ./groups { has_test }
import ./model { model_of }
import ./samples {
  names, problem_with, random_plan, random_problem, sample_test, saved_text, three_tests,
}
import ./screen { Screen }

with Fs, Disk, FileInfo, FileControl = FakeDisk.new()

test "a test that outgrows its group joins the one that includes it" {
  var screen = Screen(example.change_results("heavy-m,5000", "heavy-m,5001"))
  expect screen.places()[2..]
    == ["random-m zigzag-m", "random-l1 random-l2 heavy-l zigzag-l heavy-m", "zigzag-s wide-l"]
  expect screen.notices()
    == ["heavy-m has n = 5001, but medium needs n <= 5000, so it leaves medium. It joins full."]
  expect screen.scores() == [100, 100, 50, 20, 50, 20] and screen.text.contains("judging 14.945 s")
  expect Fs.files["g.json"] == example.grouping
  screen.press("\rs")
  expect screen.text.contains("Saved g.json.")
  reopened = screen.reopened()
  expect reopened.plan() == screen.plan() and reopened.state.dialog is none
}

test "tests pass on until a group can take them, and only become unused if none can" {
  grown = example
    .change_results("sample-2,8,6", "sample-2,8,101")
    .change_results("random-s1,100", "random-s1,6000")
    .change_results("zigzag-m,5000", "zigzag-m,200001")
    .change_results("heavy-m,5000", "heavy-m,5001")
  var screen = Screen(grown)
  expect screen.places() == [
    "sample-1",
    "single random-s2",
    "random-m sample-2",
    "random-l1 random-l2 heavy-l zigzag-l heavy-m random-s1",
    "zigzag-m zigzag-s wide-l",
  ]
  expect screen.notices() == [
    "sample-2 has q = 101, but small needs q <= 100, so it leaves samples. It joins medium.",
    "random-s1 has n = 6000, but small needs n <= 100, so it leaves small. It joins full.",
    "zigzag-m has n = 200001, but medium needs n <= 5000, so it's now unused.",
    "heavy-m has n = 5001, but medium needs n <= 5000, so it leaves medium. It joins full.",
  ]
  screen.press("\r")
  expect screen.line("sample-2").starts_with("* sample-2")
  expect screen.scores() == [100, 100, 50, 20, 50, 50] and screen.text.contains("judging 14.944 s")
}

test "a test that's grown only leaves the groups that it's too large for" {
  screen = Screen(overlapping.change_results("tiny,1,1,", "tiny,1,11,"))
  expect screen.front().contains("tiny has q = 11, but few-q needs q <= 10, so it leaves few-q.")
  expect not screen.front().contains("unused")
  expect screen.places() == ["tiny small many", "small long", "huge tiny", ""]

  handed_on = Screen(overlapping.change_results("tiny,1,1,", "tiny,1001,11,"))
  expect handed_on.front().count("joins") == 1 and not handed_on.front().contains("unused")
  expect handed_on.places() == ["small many", "small long", "huge tiny", ""]

  homeless = Screen(overlapping_alone.change_results("tiny,1,1,", "tiny,1001,11,"))
  expect homeless.front().count("so it's now unused.") == 1
  expect homeless.places() == ["small many", "small long", "huge", "tiny"]
}

test "even one adjustment to changed results is announced" {
  screen = Screen(example.change_results("greedy.cpp", "other.cpp"))
  expect screen.notices().size == 1 and screen.state.app.is_unsaved
}

test "a limit that's lowered in the file hands the same tests on as one that's lowered with e" {
  var edited = Screen()
  edited.set_limits(2, "n<=5000, q<=4000")
  screen = Screen(example.change_grouping(`"q": 5000`, `"q": 4000`))
  expect screen.notices() == ["random-m", "zigzag-m"].map(name => {
    "{name} has q = 5000, but medium needs q <= 4000, so it leaves medium. It joins full."
  })

  expect screen.plan() == edited.plan()
  expect screen.places()[2..4]
    == ["heavy-m", "random-l1 random-l2 heavy-l zigzag-l random-m zigzag-m"]
  expect screen.scores() == [100, 100, 50, 20, 20, 50] and screen.text.contains("judging 14.213 s")
}

test "opening puts the tests that are left in no group at the start of Unused, and e at its end" {
  var edited = Screen()
  edited.set_limits(3, "n<=100000, q<=200000")
  screen = Screen(example.change_grouping(`"n": 200000`, `"n": 100000`))
  expect screen.places()[4] == "random-l1 random-l2 heavy-l zigzag-l zigzag-s wide-l"
  expect edited.places()[4] == "zigzag-s wide-l random-l1 random-l2 heavy-l zigzag-l"
  expect screen.text.contains("judging 3.900 s") and edited.text.contains("judging 3.900 s")
}

test "a limit that an inherited test breaks, which e would refuse, opens all the same" {
  screen = Screen(example.change_grouping(`"n": 5000`, `"n": 99`))
  expect screen.notices().size == 5
  expect screen.notices()[0]
    == "random-s1 has n = 100, but medium needs n <= 99, so it leaves small. It joins full."
  expect screen.places()[1..4] == [
    "single",
    "",
    "random-l1 random-l2 heavy-l zigzag-l random-m zigzag-m heavy-m random-s1 random-s2",
  ]
  expect screen.scores() == [100, 100, 50, 50, 50, 50] and screen.text.contains("judging 14.268 s")
}

test "the notices take the groups from the top, and then new tests, pins and intended scores" {
  screen = Screen(rerun_example)
  expect screen.places()[4] == "random-s1 zigzag-s wide-l solo"
  expect screen.text.contains("judging 14.483 s")
  expect screen.notices() == [
    "single has no results, so it's left out.",
    "random-s1 has n = 300000, but small needs n <= 100, so it's now unused.",
    "heavy-m has n = 5001, but medium needs n <= 5000, so it leaves medium. It joins full.",
    "solo is new, and starts as unused.",
    "ghost has no results, so its pin is left out.",
    "greedy.cpp has no results, so its intended score is left out.",
  ]
}

test "after any rerun, a group has just the tests that it had and that may still enter it" (
  seed: u64,
) {
  var rng = random.new(seed)
  plan = random_plan(edit rng, random_problem(edit rng, 12), 1 + rng.below(7))
  var rerun = random_problem(edit rng, 15)
  rerun.tests.retain(_ => rng.below(5) > 0)
  before = model_of(plan.outline)
  after = model_of(Screen.of(plan, rerun, 80, 24).plan().outline)
  for at, group in before.groups {
    for test in rerun.tests {
      had = before.all_tests(group.name).any(other => other.name == test.name)
      expect after.all_tests(group.name).has(test) == (had and before.may_enter(test, at))
    }

    expect after.all_tests(group.name).all(test => rerun.tests.has(test))
  }
}

test "after a rerun, each test is there, with its new results, and where the model puts it" (
  seed: u64,
) {
  var rng = random.new(seed)
  before = random_plan(edit rng, random_problem(edit rng, 12), 4)
  var rerun = random_problem(edit rng, 15)
  rerun.tests.retain(_ => rng.below(5) > 0)
  Opened { plan, notices, .. } = open_plan(before.to_json(), rerun)

  var model = model_of(before.outline)
  model.rerun(rerun.tests)
  expect model_of(plan.outline) == model
  expect (model.grouped() + plan.outline.unused).sorted_by(test => copy test.name)
    == rerun.tests.sorted_by(test => copy test.name)
  expect plan.pinned == before.pinned.intersection(Set.of(rerun.tests.map(test => copy test.name)))
  expect plan.intended == before.intended

  // There's one notice for each test that's new or missing, one for each group that a test leaves,
  // and no others. Just one of them calls a test unused, if it's become so, or says what it joins.
  var count = 0
  for name in List.filled_by(15, at => "t{at}") {
    (was, now) = (homes(before, name), homes(plan, name))
    about = notices.filter(notice => notice.cut(' ').0 == name)
    expect about.size
      == if was.is_empty() or now.is_empty() {
        Int(was != now)
      } else {
        was.count(home => not now.has(home))
      }

    expect about.count(notice => notice.contains("unused")) == Int(now == ["unused"] and was != now)
    joined = now.filter(home => home != "unused" and not was.has(home))
    expect about.filter_map(notice => notice.cut_text(" It joins ").1)
      == if joined.is_empty() { [] } else { ["{joined.join(", ")}."] }

    count += about.size
  }

  expect notices.size == count
}

fn homes(plan: Plan, name: Text) -> List<Text> {
  if has_test(plan.outline.unused, name) { return ["unused"] }
  plan.outline.groups.filter(group => has_test(group.tests, name)).map(group => copy group.name)
}

test "changed results are followed, with a notice of each adjustment" {
  var problem =
    problem_with([sample_test("new", 1, "."), sample_test("b", 11, "."), sample_test("c", 99, ".")])
  problem.solutions = ["model"]
  Opened { plan, notices, .. } = open_plan(saved_text, problem)
  expect notices == [
    "a has no results, so it's left out.",
    "b has n = 11, but medium needs n <= 10, so it's now unused.",
    "new is new, and starts as unused.",
    "brute has no results, so its intended score is left out.",
  ]
  expect names(plan.outline.unused) == "b c new" and plan.outline.groups[0].tests.is_empty()
  expect plan.pinned.is_empty() and plan.intended.is_empty()
}

test "a pin on a test that doesn't exist isn't dropped in silence" {
  Opened { plan, notices, .. } = open_plan(saved_text.replace(`["a"]`, `["A"]`), three_tests())
  expect plan.pinned.is_empty() and notices == ["A has no results, so its pin is left out."]
}
