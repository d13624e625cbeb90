// Everything that the setter has decided, and the file that it's saved in.
import json { Json }
import ./groups { Group, Points }
import ./outline { Outline, Refusal }
import ./problem { Amount, Problem, Test }

pub data Plan {
  outline: Outline,
  // The names of tests to keep even if they catch nothing new.
  pinned: Set<Text> = Set(),
  // The score that she intends for each solution, by its name.
  intended: Map<Text, Points> = Map(),
}

// The file refers to everything by name, so that it still applies after the results are rerun.
data SavedPlan {
  groups: List<SavedGroup>,
  unused: List<Text> = [],
  pinned: List<Text> = [],
  intended: Map<Text, Points> = Map(),
}

data SavedGroup {
  name: Text,
  points: Points,
  limits: Map<Text, Amount> = Map(),
  includes: List<Text> = [],
  tests: List<Text> = [],
}

SavedPlan is Json { is_saved = true }

pub data BadPlan { reason: Text }

pub fn Plan.blank(problem: Problem) -> Plan {
  claim never panics

  Plan { outline: Outline.new([], problem.tests) catch _ { panic("no groups break no rules") } }
}

fn names(tests: [Test]) -> List<Text> { tests.map(test => copy test.name) }

pub fn Plan.to_json(self) -> Text {
  groups = @outline.groups.map(group => SavedGroup {
    name: group.name,
    points: group.points,
    limits: group.limits,
    includes: group.includes.map(at => copy @outline.groups[at].name),
    tests: names(group.tests),
  })

  saved = SavedPlan {
    groups,
    unused: names(@outline.unused),
    pinned: @pinned.keys().sorted(),
    intended: @intended,
  }

  "{json.pretty(json.encode(saved))}\n"
}

// Reads a saved plan. The results may have changed since, so this also returns a notice of each
// thing that it had to adjust.
pub fn Plan.from_json(bytes: [u8], problem: Problem) -> (Plan, List<Text>) {
  saved = json.decode_saved<SavedPlan>(bytes) catch e { fail BadPlan { reason: "{e}" } }
  check_listed_once(saved)

  var notices = List<Text>()
  outline = restore_outline(saved, problem, edit notices) catch e {
    match e {
      BadPlan(bad) => fail bad
      Refusal(refusal) => fail BadPlan { reason: "{refusal}" }
    }
  }

  var plan = Plan {
    outline,
    pinned: Set.of(saved.pinned).intersection(Set.of(names(problem.tests))),
  }

  for solution, score in saved.intended {
    if problem.solutions.has(solution) {
      plan.intended[solution] = score
    } else {
      notices.push("{solution} has no results, so its intended score is left out.")
    }
  }

  (plan, notices)
}

fn check_listed_once(saved: SavedPlan) {
  var listed = Set<Text>()
  for name in saved.groups.flat_map(group => group.tests) + saved.unused {
    if listed.has(name) { fail BadPlan { reason: "the test {name} is listed twice" } }
    listed.add(name)
  }
}

fn group_without_tests(group: SavedGroup, saved: SavedPlan, problem: Problem) -> Group {
  if group.limits.keys().first_where(name => not problem.size_names.has(name)) is some(size) {
    fail BadPlan { reason: "{group.name} limits {size}, but the results have no such size" }
  }

  var includes = Set<Size>()
  for name in group.includes {
    includes.add(saved.groups.find_where(other => other.name == name)
      else fail BadPlan { reason: "{group.name} includes {name}, but there's no such group" })
  }

  Group {
    name: group.name,
    points: group.points,
    limits: group.limits,
    includes: includes.keys().sorted(),
  }
}

fn restore_outline(saved: SavedPlan, problem: Problem, edit notices: List<Text>) -> Outline {
  var groups = saved.groups.map(group => group_without_tests(group, saved, problem))
  skeleton = Outline.new(groups, [])

  var unplaced = Map.of(problem.tests, test => (copy test.name, copy test)), unused = List<Test>()
  for at, group in saved.groups {
    for test in take_tests(edit unplaced, group.tests, edit notices) {
      if skeleton.obstacle(test, at) is some(breach) {
        notices.push("{breach}, so it's now unused.")
        unused.push(test)
      } else {
        groups[at].tests.push(test)
      }
    }
  }

  unused.append(take_tests(edit unplaced, saved.unused, edit notices))
  for test in problem.tests {
    if unplaced.has(test.name) {
      notices.push("{test.name} is new, and starts as unused.")
      unused.push(test)
    }
  }

  Outline.new(groups, unused)
}

fn take_tests(
  edit unplaced: Map<Text, Test>,
  wanted: [Text],
  edit notices: List<Text>,
) -> List<Test> {
  var tests = List<Test>()
  for name in wanted {
    if unplaced.swap_remove(name) is some(test) {
      tests.push(test)
    } else {
      notices.push("{name} has no results, so it's left out.")
    }
  }

  tests
}
