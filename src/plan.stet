// Everything that the setter has decided, and the file that it's saved in.
import json { Json }
import ./groups { Group, Points, without_repeats }
import ./outline { Outline }
import ./problem { Amount, Problem, Test }

pub data Plan {
  outline: Outline,
  // The names of tests to keep even if they catch nothing new.
  pinned: Set<Text> = Set(),
  // The score that she intends for each solution, by its name.
  intended: Map<Text, Points> = Map(),
}

// The file refers to everything by name, so that it still applies after the results are rerun.
pub data SavedPlan {
  groups: List<SavedGroup>,
  unused: List<Text> = [],
  pinned: List<Text> = [],
  intended: Map<Text, Points> = Map(),
}

pub data SavedGroup {
  name: Text,
  points: Points,
  limits: Map<Text, Amount> = Map(),
  includes: List<Text> = [],
  tests: List<Text> = [],
}

SavedPlan is Json { is_saved = true }

pub data BadPlan { reason: Text }

pub fn Plan.blank(problem: Problem) -> Plan {
  require without_repeats(problem.tests) == problem.tests
  claim never panics

  Plan { outline: Outline.new([], problem.tests) catch _ { panic("no groups break no rules") } }
}

// Whether a group is the one that the file describes, apart from its tests.
spec fn has_settings(groups: [Group], at: Int, saved: SavedGroup) -> Bool {
  0 <= at < groups.size
    and groups[at].name == saved.name
    and groups[at].points == saved.points
    and identical(groups[at].limits, saved.limits)
    and every inner in 0..groups.size {
      groups[at].includes.any(included => included == inner)
        == saved.includes.has(groups[inner].name)
    }
}

pub spec fn has_all_settings(groups: [Group], saved: SavedPlan) -> Bool {
  groups.size == saved.groups.size
    and every at in 0..groups.size { has_settings(groups, at, saved.groups[at]) }
}

pub spec fn are_named(tests: [Test], wanted: [Text]) -> Bool {
  tests.size == wanted.size and every at in 0..tests.size { tests[at].name == wanted[at] }
}

// Whether the file has this outline's groups, and its tests in the same places and order.
pub spec fn describes(saved: SavedPlan, outline: Outline) -> Bool {
  has_all_settings(outline.groups, saved)
    and are_named(outline.unused, saved.unused)
    and every at in 0..saved.groups.size {
      are_named(outline.groups[at].tests, saved.groups[at].tests)
    }
}

fn names(tests: [Test]) -> List<Text> { tests.map(test => copy test.name) }

fn Plan.to_saved(self) -> SavedPlan {
  claim describes(result, @outline)
  claim every name: Text { result.pinned.has(name) == @pinned.has(name) }
  claim result.intended == @intended

  groups = @outline.groups.map(group => SavedGroup {
    name: group.name,
    points: group.points,
    limits: group.limits,
    includes: group.includes.map(at => copy @outline.groups[at].name),
    tests: names(group.tests),
  })

  SavedPlan {
    groups,
    unused: names(@outline.unused),
    pinned: @pinned.keys().sorted(),
    intended: @intended,
  }
}

pub fn Plan.to_json(self) -> Text { "{json.pretty(json.encode(@to_saved()))}\n" }

// Only opening.stet can make a plan of this, since that takes the results.
pub fn SavedPlan.from_json(bytes: [u8]) -> SavedPlan {
  json.decode_saved<SavedPlan>(bytes) catch e { fail BadPlan { reason: "{e}" } }
}

// Whether the file gives this test a place or a pin.
pub spec fn SavedPlan.mentions(self, name: Text) -> Bool {
  @unused.has(name) or @pinned.has(name) or any group in @groups { group.tests.has(name) }
}

// Whether `listed` has every test in the file, which has none twice in one place, or both in a
// group and unused.
spec fn lists_once(saved: SavedPlan, listed: Set<Text>) -> Bool {
  every name: Text {
    saved.unused.count_of(name) <= Int(listed.has(name)) and every group in saved.groups {
      group.tests.count_of(name) + saved.unused.count_of(name) <= Int(listed.has(name))
    }
  }
}

// The names of the tests that have a place in the file.
pub fn SavedPlan.listed_tests(self) -> Set<Text> {
  claim if succeeds { lists_once(self, result) }

  var listed = Set<Text>()
  for at, group in @groups {
    invariant every name: Text {
      every done in 0..at { @groups[done].tests.count_of(name) <= Int(listed.has(name)) }
    }

    var own = Set<Text>()
    add_once(edit own, group.tests)
    listed.add_all(own)
  }

  add_once(edit listed, @unused)
  listed
}

fn add_once(edit listed: Set<Text>, tests: [Text]) {
  claim if succeeds {
    every name: Text {
      Int(listed.has(name)) == Int((old listed).has(name)) + tests.count_of(name)
    }
  }

  for name in tests {
    if listed.has(name) { fail BadPlan { reason: "the test {name} is listed twice" } }
    listed.add(name)
  }
}

// The file's groups with their settings, but none of their tests.
pub fn SavedPlan.empty_outline(self, size_names: [Text]) -> Outline {
  claim if succeeds { has_all_settings(result.groups, self) }

  groups = @groups.map(group => group_without_tests(group, self, size_names))
  Outline.new(groups, []) catch refusal { fail BadPlan { reason: "{refusal}" } }
}

fn group_without_tests(group: SavedGroup, saved: SavedPlan, size_names: [Text]) -> Group {
  claim if succeeds {
    result.name == group.name
      and result.points == group.points
      and identical(result.limits, group.limits)
      and result.tests.is_empty()
  }

  claim if succeeds {
    every included in result.includes {
      included < saved.groups.size and group.includes.has(saved.groups[included].name)
    }
  }

  claim if succeeds {
    every name in group.includes {
      any included in result.includes {
        included < saved.groups.size and saved.groups[included].name == name
      }
    }
  }

  if group.limits.keys().first_where(name => not size_names.has(name)) is some(size) {
    fail BadPlan { reason: "{group.name} limits {size}, but the results have no such size" }
  }

  var includes = Set<Size>()
  for name in group.includes {
    includes.add(saved.groups.find_where(other => other.name == name)
      else fail BadPlan { reason: "{group.name} includes {name}, but there's no such group" })
  }

  Group {
    name: group.name,
    points: group.points,
    limits: group.limits,
    includes: includes.keys().sorted(),
  }
}
