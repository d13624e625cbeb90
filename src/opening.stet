// Opening a saved plan. The results may have been rerun since, so it's adjusted to them.
import ./groups {
  Breach, Group, absent_from, add_names, has_at_all, holds, is_grouped, may_enter, may_enter_holder,
  named, own_tests, same_holders, same_settings, within_limits,
}
import ./handover { adds_no_rows, hand_on_outgrown, has_no_namesake, keeps_entrants }
import ./outline { Outline, Refusal, has_no_repeats }
import ./plan {
  BadPlan, Plan, SavedPlan, are_named, describes, has_all_settings, lists_once, names,
}
import ./problem { Problem, Test }

// How many of the tests and solutions that a file names have no results, and so aren't in its plan.
pub data LeftOut { tests: Size = 0, solutions: Size = 0 }

// Reads a saved plan. The results may have changed since, so this also returns a notice of each
// thing that it had to adjust, and counts what it left out.
pub fn open_plan(bytes: [u8], problem: Problem) -> (Plan, List<Text>, LeftOut) {
  saved = SavedPlan.from_json(bytes)
  (plan, notices) = adjust(saved, problem)
  (plan, notices, find_left_out(saved, problem))
}

fn find_left_out(saved: SavedPlan, problem: Problem) -> LeftOut {
  claim (result.tests == 0) == every name: Text {
    if saved.unused.has(name)
        or saved.pinned.has(name)
        or saved.groups.any(group => group.tests.has(name)) {
      named(problem.tests, name) > 0
    }
  }

  claim (result.solutions == 0) == every name, _ in saved.intended { problem.solutions.has(name) }

  known = Set.of(names(problem.tests))
  tests = saved.groups.flat_map(group => group.tests) + saved.unused + saved.pinned
  missing = tests.filter(name => not known.has(name))
  prove if missing.first() is some(name) {
    named(problem.tests, name) == 0
      and (saved.unused.has(name)
        or saved.pinned.has(name)
        or saved.groups.any(group => group.tests.has(name)))
  }

  LeftOut {
    tests: Set.of(missing).size,
    solutions: saved.intended.keys().count(name => not problem.solutions.has(name)),
  }
}

fn adjust(saved: SavedPlan, problem: Problem) -> (Plan, List<Text>) {
  // The groups are never adjusted, and nothing else is without a notice.
  claim if succeeds { has_all_settings(result.0.outline.groups, saved) }
  claim if succeeds {
    have_what_they_had(result.0.outline.groups, saved, by_name(problem.tests))
  }

  claim if succeeds and result.1.is_empty() {
    describes(saved, result.0.outline) and result.0.intended == saved.intended
  }

  claim if succeeds {
    every test in problem.tests {
      result.0.pinned.has(test.name) == saved.pinned.has(test.name)
    }
  }

  listed = saved.listed_tests()

  var notices = List<Text>()
  outline = restore_outline(saved, listed, problem, edit notices) catch e {
    match e {
      BadPlan(bad) => fail bad
      Refusal(refusal) => fail BadPlan { reason: "{refusal}" }
    }
  }

  var plan = Plan {
    outline,
    pinned: Set.of(saved.pinned).intersection(Set.of(names(problem.tests))),
  }

  // A missing test that's listed has had its notice already.
  notices.append(
    saved.pinned
      .filter(name => not plan.pinned.has(name) and not listed.has(name))
      .map(name => "{name} has no results, so its pin is left out.")
  )

  spec earlier = notices.size
  for solution, score in saved.intended {
    invariant notices.size >= earlier
    invariant if notices.is_empty() {
      every name: Text {
        plan.intended.get(name) == if _rest.has(name) { none } else { saved.intended.get(name) }
      }
    }

    if problem.solutions.has(solution) {
      plan.intended[solution] = score
    } else {
      notices.push("{solution} has no results, so its intended score is left out.")
    }
  }

  (plan, notices)
}

// Why a test last had to leave one of its saved groups, and the position of that notice.
data Eviction { breach: Breach, notice: Size }

fn restore_outline(
  saved: SavedPlan,
  listed: Set<Text>,
  problem: Problem,
  edit notices: List<Text>,
) -> Outline {
  proved require lists_once(saved, listed)
  claim if succeeds { has_all_settings(result.groups, saved) }
  claim if succeeds {
    have_what_they_had(result.groups, saved, by_name(problem.tests))
  }

  claim if succeeds and notices.is_empty() { describes(saved, result) }

  skeleton = saved.empty_outline(problem.size_names)
  var groups = skeleton.groups

  known = by_name(problem.tests)
  var missing = Set<Text>(), evicted = Map<Text, Eviction>()
  for at, group in saved.groups {
    invariant same_settings(skeleton.groups, groups)
    invariant every done in 0..at {
      are_looked_up(groups[done].tests, saved.groups[done].tests, known)
    }

    invariant every name, _ in evicted { listed.has(name) and saved.unused.count_of(name) == 0 }
    invariant if notices.is_empty() {
      missing.is_empty()
        and evicted.is_empty()
        and every done in 0..at { are_named(groups[done].tests, saved.groups[done].tests) }
    }

    groups[at].tests = look_up(known, group.tests, edit missing, edit notices)
    spec earlier = notices.size
    for test in groups[at].tests {
      invariant every name, _ in evicted { listed.has(name) and saved.unused.count_of(name) == 0 }
      invariant notices.size >= earlier
      invariant if notices.is_empty() { evicted.is_empty() }

      if skeleton.obstacle(test, at) is some(breach) {
        evicted[test.name] = Eviction { breach, notice: notices.size }
        notices.push("{breach}, so it leaves {group.name}.")
      }
    }
  }

  before = copy groups
  if not evicted.is_empty() {
    hand_on_outgrown(edit groups)
    for name, homes in groups_joined(before, groups) {
      notices[evicted[name].notice].add(" It joins {homes.join(", ")}.")
    }
  }

  prove has_all_settings(skeleton.groups, saved)
  prove has_all_settings(groups, saved)
  proof reopened(saved, known, before, groups)
  prove every name: Text {
    every group in groups {
      named(group.tests, name) + saved.unused.count_of(name) <= Int(listed.has(name))
    }
  }

  var unused = List<Test>()
  var grouped = Set<Text>()
  add_names(edit grouped, own_tests(groups))
  for name, eviction in evicted {
    invariant every other: Text {
      named(unused, other)
        <= Int(evicted.has(other) and not _rest.has(other) and not grouped.has(other))
    }

    invariant if notices.is_empty() { unused.is_empty() }

    if not grouped.has(name) {
      notices[eviction.notice] = "{eviction.breach}, so it's now unused."
      unused.push(known[name])
    }
  }

  unused.append(look_up(known, saved.unused, edit missing, edit notices))
  spec in_file = unused
  prove every name: Text {
    named(in_file, name) <= Int(listed.has(name) and not is_grouped(groups, name))
  }

  for name, test in known {
    invariant every other: Text {
      named(unused, other)
        <= named(in_file, other) + Int(not listed.has(other) and not _rest.has(other))
    }

    if not listed.has(name) {
      notices.push("{name} is new, and starts as unused.")
      unused.push(test)
    }
  }

  prove has_no_repeats(groups, unused)
  Outline.new(groups, unused)
}

fn by_name(tests: [Test]) -> Map<Text, Test> {
  claim every name, test in result {
    test.name == name and any other in tests { identical(other, test) }
  }

  claim every test in tests { result.has(test.name) }

  Map.of(tests, test => (copy test.name, copy test))
}

// Whether each group has exactly the tests that it had in the file, own or inherited, that still
// have results and may still enter it.
spec fn have_what_they_had(groups: [Group], saved: SavedPlan, known: Map<Text, Test>) -> Bool {
  every outer in 0..groups.size {
    every name: Text {
      has_at_all(groups, outer, name)
        == (had(saved, groups, outer, name)
          and known.get(name) is some(test)
          and may_enter(groups, test, outer))
    }
  }
}

spec fn had(saved: SavedPlan, groups: [Group], outer: Int, name: Text) -> Bool {
  any inner in 0..saved.groups.size {
    holds(groups, outer, inner) and saved.groups[inner].tests.count_of(name) > 0
  }
}

// `before` has all the file's tests that have results, and `after` is what's left once they've
// moved.
proof fn reopened(saved: SavedPlan, known: Map<Text, Test>, before: [Group], after: [Group]) {
  require before.size == saved.groups.size, same_settings(before, after)
  require every name, test in known { test.name == name }
  require every at in 0..before.size {
    are_looked_up(before[at].tests, saved.groups[at].tests, known)
  }

  require adds_no_rows(before, after), keeps_entrants(before, after)
  claim if within_limits(after) { have_what_they_had(after, saved, known) }

  same_holders(before, after, before.size)
  prove every _, test in known {
    has_no_namesake(before, test) and has_no_namesake(after, test)
  }

  prove every outer in 0..before.size {
    every name: Text {
      has_at_all(before, outer, name) == (had(saved, after, outer, name) and known.has(name))
    }
  }

  prove every outer in 0..after.size {
    every inner in 0..after.size {
      every test in after[inner].tests {
        if within_limits(after) and holds(after, outer, inner) { may_enter(after, test, outer) }
      }
    }
  } by {
    if within_limits(after) and holds(after, outer, inner) {
      may_enter_holder(after, test, outer, inner)
    }
  }

  prove every name, test in known {
    every outer in 0..after.size {
      if within_limits(after) {
        has_at_all(after, outer, name)
          == (has_at_all(before, outer, name) and may_enter(after, test, outer))
      }
    }
  }
}

// For each test that has become the own test of more groups, the names of those groups.
fn groups_joined(before: [Group], after: [Group]) -> Map<Text, List<Text>> {
  var joined = Map<Text, List<Text>>()
  for at, group in after {
    for test in absent_from(group.tests, before[at].tests) {
      joined.get_or_insert(test.name, []).push(group.name)
    }
  }

  joined
}

// Whether these are just the wanted tests that have results.
spec fn are_looked_up(tests: [Test], wanted: [Text], known: Map<Text, Test>) -> Bool {
  (every test in tests { identical(known.get(test.name), test) }) and every name: Text {
    named(tests, name) == if known.has(name) { wanted.count_of(name) } else { 0 }
  }
}

// A test that has no results gets one notice, however many groups list it.
fn look_up(
  known: Map<Text, Test>,
  wanted: [Text],
  edit missing: Set<Text>,
  edit notices: List<Text>,
) -> List<Test> {
  proved require every name, test in known { test.name == name }
  proved require if notices.is_empty() { missing.is_empty() }
  claim if notices.is_empty() {
    (old notices).is_empty() and missing.is_empty() and are_named(result, wanted)
  }

  claim are_looked_up(result, wanted, known)

  var tests = List<Test>()
  for name in wanted {
    if known.get(name) is some(test) {
      tests.push(test)
    } else if missing.add(name) {
      notices.push("{name} has no results, so it's left out.")
    }
  }

  tests
}
