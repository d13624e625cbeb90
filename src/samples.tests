// Helpers that build tests for the other modules' tests.
import random { Rng }
import ./groups { Group, own_tests }
import ./outline { Outline }
import ./plan { Plan }
import ./problem { Amount, Problem, Recording, Run, Test, Verdict }

// `marks` has a character for each solution: x if it fails, and . if it passes.
pub fn sample_test(name: Str, n: Amount, marks: Str = "", milliseconds: u32 = 10) -> Test {
  runs = marks.char_list()
    .map(mark => Run { verdict: if mark == 'x' { :wrong_answer } else { :accepted }, milliseconds })
  Frozen.of(Recording { name, sizes: Map.of_pairs([("n", n)]), runs })
}

pub fn n_at_most(limit: Amount) -> Map<Text, Amount> { Map.of_pairs([("n", limit)]) }

pub fn names(tests: [Test]) -> Text { tests.map(test => test.name).join(" ") }

// Two sizes from 0 to 3, and four solutions that fail more and more often. Each name ends in
// `tail`.
pub fn random_problem(edit rng: Rng, test_count: Size, tail: Str = "") -> Problem {
  var problem = Problem {
    size_names: ["n{tail}", "q{tail}"],
    solutions: List.filled_by(4, at => "s{at}{tail}"),
    tests: [],
  }

  for at in 0..test_count {
    var recording = Recording { name: "t{at}{tail}", sizes: Map(), runs: [] }
    for name in problem.size_names { recording.sizes[name] = rng.below(4) }
    for solution in 0..problem.solutions.size {
      verdict = if rng.below(8) < solution { Verdict.all[1 + rng.below(4)] } else { :accepted }
      recording.runs.push(Run { verdict, milliseconds: u32(rng.below(3000)) })
    }

    problem.tests.push(Frozen.of(recording))
  }

  problem
}

// Any group may have any limits, and include any of those above it. Many tests are shared.
pub fn random_plan(edit rng: Rng, problem: Problem, group_count: Size, tail: Str = "") -> Plan {
  var groups = List<Group>()
  for at in 0..group_count {
    var group = Group { name: "g{at}{tail}", points: u32(10 * rng.below(3)) }
    for name in problem.size_names {
      if rng.below(2) == 0 { group.limits[name] = 2 + rng.below(2) }
    }

    for above in 0..at {
      if rng.below(3) == 0 { group.includes.push(above) }
    }

    groups.push(group)
  }

  var tests = copy problem.tests
  rng.shuffle(edit tests)
  var plan = Plan { outline: Outline.new(groups, tests) }
  for at, test in reverse tests {
    home = rng.below(group_count + 1)
    if home < group_count and plan.outline.obstacle(test, home) is none {
      plan.outline.move_test(:unused, at, :group(home))
    }

    if rng.below(5) == 0 { plan.pinned.add(test.name) }
  }

  for name in problem.solutions {
    if rng.below(4) > 0 { plan.intended[name] = u32(10 * rng.below(5)) }
  }

  var shared_groups = plan.outline.groups
  for test in own_tests(plan.outline.groups) {
    for at, edit group in shared_groups {
      if rng.below(4) == 0
          and not group.tests.has(test)
          and plan.outline.obstacle(test, at) is none {
        group.tests.insert(rng.below(group.tests.size + 1), test)
      }
    }
  }

  Plan { ..plan, outline: Outline.new(shared_groups, plan.outline.unused) }
}

pub const name_pieces: List<Text> = ["x", "ab/", "a word ", "a-", "日本", "e\u{301}", "👍🏽", "\t"]
const line_breaks: List<Text> = ["\n", "\r\n", "\u{85}", "\u{2028}"]

// Puts up to 400 pieces before `ending`. A name is made of just two, so that each kind piles up.
pub fn long_name(edit rng: Rng, ending: Str, pieces: [Text] = name_pieces + line_breaks) -> Text {
  pair = [pieces[rng.below(pieces.size)], pieces[rng.below(pieces.size)]]
  count = rng.below([4, 40, 400][rng.below(3)])
  "x{List.filled_by(count, _ => copy pair[rng.below(2)]).join("")}{ending}"
}

// A screen's columns and rows, from 80 by 24 up.
pub fn screen_size(edit rng: Rng) -> (Int, Int) {
  if rng.below(2) == 0 { (80, 24) } else { (80 + rng.below(100), 24 + rng.below(20)) }
}

pub fn problem_with(tests: [Test]) -> Problem {
  Problem { size_names: ["n"], solutions: ["brute"], tests }
}

pub fn three_tests() -> Problem {
  problem_with([sample_test("a", 1, "."), sample_test("b", 10, "."), sample_test("c", 99, "x")])
}

// A grouping of `three_tests`.
pub const saved_text = `
  {
    "groups": [
      {"name": "small", "points": 30, "tests": ["b", "a"]},
      {"name": "medium", "points": 70, "limits": {"n": 10}, "includes": ["small"]}
    ],
    "unused": ["c"], "pinned": ["a"], "intended": {"brute": 30}
  }
  `
