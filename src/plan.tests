import random
import ./opening { Opened, open_plan }
import ./samples {
  n_at_most, problem_with, random_plan, random_problem, sample_test, saved_text, three_tests,
}

fn complaint(text: Str) -> Text {
  _ = open_plan(text, three_tests()) catch e { return e.reason }
  "accepted"
}

test "a file is read by its names" {
  Opened { plan, notices, .. } = open_plan(saved_text, three_tests())
  tests = three_tests().tests
  expect notices.is_empty() and plan.outline.unused == [tests[2]]
  expect plan.outline.groups == [
    Group { name: "small", points: 30, tests: [tests[1], tests[0]] },
    Group { name: "medium", points: 70, limits: n_at_most(10), includes: [0] },
  ]
  expect plan.pinned == Set.of(["a"]) and plan.intended == Map.of_pairs([("brute", u32(30))])
}

test "what's saved is what comes back" (
  name: Text,
  points: Points,
  limit: Amount,
  tests: List<(Text, u8, Bool)>,
  intended: Points?,
) {
  problem =
    problem_with(List.filled_by(tests.size, at => sample_test("{at} {tests[at].0}", 0, ".")))
  var groups = [
    Group { name, points },
    Group { name: "{name}2", limits: n_at_most(limit) },
    Group { name: "{name}3", includes: [0, 1] },
  ]
  var unused = List<Test>(), pinned = Set<Text>()
  for at, (_, home, is_pinned) in reverse tests {
    test = problem.tests[at]
    if home % 4 == 3 { unused.push(test) } else { groups[home % 4].tests.push(test) }
    if is_pinned { pinned.add(test.name) }
  }

  var plan = Plan { outline: Outline.new(groups, unused), pinned }
  if intended is some(score) { plan.intended["brute"] = score }
  expect open_plan(plan.to_json(), problem) == Opened { plan }
}

test "a plan of any shape comes back, whatever its names" (seed: u64, tail: Text) {
  var rng = random.new(seed)
  problem = random_problem(edit rng, rng.below(30), tail)
  plan = random_plan(edit rng, problem, rng.below(13), tail)
  expect open_plan(plan.to_json(), problem) == Opened { plan }
}

test "a file that makes no sense is refused" {
  expect complaint(saved_text.replace(`["c"]`, `["a"]`)) == "the test a is listed twice"
  expect complaint(saved_text.replace(`"b", "a"`, `"b", "a", "b"`)) == "the test b is listed twice"
  expect complaint(saved_text.replace(`["c"]`, `["c", "c"]`)) == "the test c is listed twice"
  expect complaint(saved_text.replace(`"n": 10`, `"k": 10`))
    == "medium limits k, but the results have no such size"
  expect complaint(saved_text.replace(`["small"]`, `["tiny"]`))
    == "medium includes tiny, but there's no such group"
  expect complaint(saved_text.replace(`["small"]`, `["medium"]`))
    == "medium can only include groups above it"
  expect complaint(saved_text.replace(`"medium"`, `"small"`))
    == "there's already a group named small"
  expect complaint(saved_text.replace("30,", "-1,")).contains("groups[0].points")
  expect complaint(saved_text.replace("limits", "limit")).contains("isn't known")
  expect complaint(each("", "\{}", "shopping list")) != "accepted"
}

test "a damaged file is refused, or still has every test once" (position: u16, new_byte: u8) {
  var bytes = copy saved_text.bytes
  bytes[Int(position) % bytes.size] = new_byte
  Opened { plan, .. } = open_plan(bytes, three_tests()) catch _ { return }
  tests = plan.outline.groups.flat_map(group => group.tests) + plan.outline.unused
  expect names(tests).sorted() == ["a", "b", "c"]
}
