import random
import ./model { model_of }
import ./samples { n_at_most, random_plan, random_problem, sample_test }

fn problem_with(tests: [Test]) -> Problem {
  Problem { size_names: ["n"], solutions: ["brute"], tests }
}

fn three_tests() -> Problem {
  problem_with([sample_test("a", 1, "."), sample_test("b", 10, "."), sample_test("c", 99, "x")])
}

const saved_text = `
  {
    "groups": [
      {"name": "small", "points": 30, "tests": ["b", "a"]},
      {"name": "medium", "points": 70, "limits": {"n": 10}, "includes": ["small"]}
    ],
    "unused": ["c"], "pinned": ["a"], "intended": {"brute": 30}
  }
  `

fn complaint(text: Str) -> Text {
  _ = Plan.from_json(text, three_tests()) catch e { return e.reason }
  "accepted"
}

test "a file is read by its names" {
  (plan, notices, _) = Plan.from_json(saved_text, three_tests())
  tests = three_tests().tests
  expect notices.is_empty() and plan.outline.unused == [tests[2]]
  expect plan.outline.groups == [
    Group { name: "small", points: 30, tests: [tests[1], tests[0]] },
    Group { name: "medium", points: 70, limits: n_at_most(10), includes: [0] },
  ]
  expect plan.pinned == Set.of(["a"]) and plan.intended == Map.of_pairs([("brute", u32(30))])
}

test "what's saved is what comes back" (
  name: Text,
  points: Points,
  limit: Amount,
  tests: List<(Text, u8, Bool)>,
  intended: Points?,
) {
  problem =
    problem_with(List.filled_by(tests.size, at => sample_test("{at} {tests[at].0}", 0, ".")))
  var groups = [
    Group { name, points },
    Group { name: "{name}2", limits: n_at_most(limit) },
    Group { name: "{name}3", includes: [0, 1] },
  ]
  var unused = List<Test>(), pinned = Set<Text>()
  for at, (_, home, is_pinned) in reverse tests {
    test = problem.tests[at]
    if home % 4 == 3 { unused.push(test) } else { groups[home % 4].tests.push(test) }
    if is_pinned { pinned.add(test.name) }
  }

  var plan = Plan { outline: Outline.new(groups, unused), pinned }
  if intended is some(score) { plan.intended["brute"] = score }
  expect Plan.from_json(plan.to_json(), problem) == (plan, [], LeftOut {})
}

test "a plan of any shape comes back, whatever its names" (seed: u64, tail: Text) {
  var rng = random.new(seed)
  problem = random_problem(edit rng, rng.below(30), tail)
  plan = random_plan(edit rng, problem, rng.below(13), tail)
  expect Plan.from_json(plan.to_json(), problem) == (plan, [], LeftOut {})
}

test "after a rerun, each test is there, with its new results, and where the model puts it" (
  seed: u64,
) {
  var rng = random.new(seed)
  before = random_plan(edit rng, random_problem(edit rng, 12), 4)
  var rerun = random_problem(edit rng, 15)
  rerun.tests.retain(_ => rng.below(5) > 0)
  (plan, notices, _) = Plan.from_json(before.to_json(), rerun)

  var model = model_of(before.outline)
  model.rerun(rerun.tests)
  expect model_of(plan.outline) == model
  expect (model.grouped() + plan.outline.unused).sorted_by(test => copy test.name)
    == rerun.tests.sorted_by(test => copy test.name)
  expect plan.pinned == before.pinned.intersection(Set.of(names(rerun.tests)))
  expect plan.intended == before.intended

  // There's one notice for each test that's new or missing, one for each group that a test leaves,
  // and no others. Just one of them calls a test unused, if it's become so, or says what it joins.
  var count = 0
  for name in List.filled_by(15, at => "t{at}") {
    (was, now) = (homes(before, name), homes(plan, name))
    about = notices.filter(notice => notice.cut(' ').0 == name)
    expect about.size
      == if was.is_empty() or now.is_empty() {
        Int(was != now)
      } else {
        was.count(home => not now.has(home))
      }

    expect about.count(notice => notice.contains("unused")) == Int(now == ["unused"] and was != now)
    joined = now.filter(home => home != "unused" and not was.has(home))
    expect about.filter_map(notice => notice.cut_text(" It joins ").1)
      == if joined.is_empty() { [] } else { ["{joined.join(", ")}."] }

    count += about.size
  }

  expect notices.size == count
}

fn homes(plan: Plan, name: Text) -> List<Text> {
  if names(plan.outline.unused).has(name) { return ["unused"] }
  plan.outline.groups.filter(group => names(group.tests).has(name)).map(group => copy group.name)
}

test "changed results are followed, with a notice of each adjustment" {
  var problem =
    problem_with([sample_test("new", 1, "."), sample_test("b", 11, "."), sample_test("c", 99, ".")])
  problem.solutions = ["model"]
  (plan, notices, _) = Plan.from_json(saved_text, problem)
  expect notices == [
    "a has no results, so it's left out.",
    "b has n = 11, but medium needs n <= 10, so it's now unused.",
    "new is new, and starts as unused.",
    "brute has no results, so its intended score is left out.",
  ]
  expect names(plan.outline.unused) == ["b", "c", "new"] and plan.outline.groups[0].tests.is_empty()
  expect plan.pinned.is_empty() and plan.intended.is_empty()
}

test "a pin on a test that doesn't exist isn't dropped in silence" {
  (plan, notices, _) = Plan.from_json(saved_text.replace(`["a"]`, `["A"]`), three_tests())
  expect plan.pinned.is_empty() and notices == ["A has no results, so its pin is left out."]
}

test "a file that makes no sense is refused" {
  expect complaint(saved_text.replace(`["c"]`, `["a"]`)) == "the test a is listed twice"
  expect complaint(saved_text.replace(`"b", "a"`, `"b", "a", "b"`)) == "the test b is listed twice"
  expect complaint(saved_text.replace(`["c"]`, `["c", "c"]`)) == "the test c is listed twice"
  expect complaint(saved_text.replace(`"n": 10`, `"k": 10`))
    == "medium limits k, but the results have no such size"
  expect complaint(saved_text.replace(`["small"]`, `["tiny"]`))
    == "medium includes tiny, but there's no such group"
  expect complaint(saved_text.replace(`["small"]`, `["medium"]`))
    == "medium can only include groups above it"
  expect complaint(saved_text.replace(`"medium"`, `"small"`))
    == "there's already a group named small"
  expect complaint(saved_text.replace("30,", "-1,")).contains("groups[0].points")
  expect complaint(saved_text.replace("limits", "limit")).contains("isn't known")
  expect complaint(each("", "\{}", "shopping list")) != "accepted"
}

test "a damaged file is refused, or still has every test once" (position: u16, new_byte: u8) {
  var bytes = copy saved_text.bytes
  bytes[Int(position) % bytes.size] = new_byte
  (plan, _, _) = Plan.from_json(bytes, three_tests()) catch _ { return }
  tests = plan.outline.groups.flat_map(group => group.tests) + plan.outline.unused
  expect names(tests).sorted() == ["a", "b", "c"]
}
