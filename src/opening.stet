// Opening a saved plan. The results may have been rerun since, so it's adjusted to them.
import ./adjustments { LeftOut, Outgrown, word_notices }
import ./groups {
  Group, absent_from, find_breach, has_at_all, holds, includes_point_up, is_grouped, may_enter,
  may_enter_holder, named, own_tests, same_holders, same_settings, within_limits, without_repeats,
}
import ./handover { adds_no_rows, hand_on_outgrown, has_no_namesake, keeps_entrants }
import ./outline { Outline, has_no_repeats }
import ./plan { BadPlan, Plan, SavedPlan, are_named, describes, has_all_settings }
import ./problem { Problem, Test }

// `notices` has one for each thing that had to be adjusted.
pub data Opened { plan: Plan, left_out: LeftOut = LeftOut {}, notices: List<Text> = [] }

pub fn open_plan(bytes: [u8], problem: Problem) -> Opened {
  adjust(SavedPlan.from_json(bytes), problem)
}

fn adjust(saved: SavedPlan, problem: Problem) -> Opened {
  // The groups are never adjusted, and nothing else is without a notice.
  claim if succeeds { has_all_settings(result.plan.outline.groups, saved) }
  claim if succeeds {
    have_what_they_had(result.plan.outline.groups, saved, by_name(problem.tests))
  }

  claim if succeeds and result.notices.is_empty() {
    describes(saved, result.plan.outline) and result.plan.intended == saved.intended
  }

  claim if succeeds {
    every test in problem.tests {
      result.plan.pinned.has(test.name) == saved.pinned.has(test.name)
    }
  }

  claim if succeeds { is_left_out(result.left_out, saved, problem) }

  listed = saved.listed_tests()
  known = by_name(problem.tests)
  left_out = find_left_out(saved, known, problem)
  var groups = look_up_groups(saved, known, problem.size_names)
  spec as_saved = groups
  outgrown = move_outgrown(edit groups)
  new_tests = unlisted(known, listed)
  unused = outgrown.stranded + look_up(known, saved.unused) + new_tests
  notices = word_notices(saved, left_out, outgrown, new_tests)

  proof reopened(saved, known, as_saved, groups)
  proof all_looked_up(saved, known, as_saved, look_up(known, saved.unused))
  prove has_no_repeats(groups, unused)

  outline = Outline.new(groups, unused) catch refusal { fail BadPlan { reason: "{refusal}" } }
  pinned = Set.of(saved.pinned.filter(name => not left_out.tests.has(name)))
  var intended = saved.intended
  intended.retain((name, _) => not left_out.solutions.has(name))
  Opened { plan: Plan { outline, pinned, intended }, left_out, notices }
}

fn by_name(tests: [Test]) -> Map<Text, Test> {
  claim every name, test in result {
    test.name == name and any other in tests { identical(other, test) }
  }

  claim every test in tests { result.has(test.name) }

  Map.of(tests, test => (copy test.name, copy test))
}

fn find_left_out(saved: SavedPlan, known: Map<Text, Test>, problem: Problem) -> LeftOut {
  proved require every name: Text { known.has(name) == (named(problem.tests, name) > 0) }
  claim is_left_out(result, saved, problem)

  var tests = Set<Text>()
  for at, group in saved.groups {
    invariant every name: Text {
      tests.has(name)
        == (not known.has(name) and any done in 0..at { saved.groups[done].tests.has(name) })
    }

    add_unknown(edit tests, group.tests, known)
  }

  add_unknown(edit tests, saved.unused, known)
  add_unknown(edit tests, saved.pinned, known)
  solutions = Set.of(saved.intended.keys().filter(name => not problem.solutions.has(name)))
  LeftOut { tests, solutions }
}

fn add_unknown(edit unknown: Set<Text>, names: [Text], known: Map<Text, Test>) {
  claim every name: Text {
    unknown.has(name) == ((old unknown).has(name) or (names.has(name) and not known.has(name)))
  }

  for name in names {
    if not known.has(name) { unknown.add(name) }
  }
}

// The groups as the file has them, apart from the tests that have no results.
fn look_up_groups(saved: SavedPlan, known: Map<Text, Test>, size_names: [Text]) -> List<Group> {
  proved require every name, test in known { test.name == name }
  claim if succeeds {
    has_all_settings(result, saved) and includes_point_up(result)
  }

  claim if succeeds {
    every at in 0..result.size {
      are_looked_up(result[at].tests, saved.groups[at].tests, known)
    }
  }

  var groups = saved.empty_outline(size_names).groups
  for at, group in saved.groups { groups[at].tests = look_up(known, group.tests) }
  groups
}

fn look_up(known: Map<Text, Test>, wanted: [Text]) -> List<Test> {
  proved require every name, test in known { test.name == name }
  claim are_looked_up(result, wanted, known)

  var tests = List<Test>()
  for name in wanted {
    if known.get(name) is some(test) { tests.push(test) }
  }

  tests
}

// Hands on the tests that may no longer enter their groups, and returns what became of them.
fn move_outgrown(edit groups: List<Group>) -> Outgrown {
  proved require includes_point_up(groups)
  spec before = old groups
  claim same_settings(before, groups) and adds_no_rows(before, groups)
  claim keeps_entrants(before, groups) and result.breaches.size == groups.size
  claim every name: Text {
    named(result.stranded, name) <= Int(is_grouped(before, name) and not is_grouped(groups, name))
  }

  claim if result.is_empty() { identical(groups, before) and result.stranded.is_empty() }

  var outgrown = Outgrown {
    breaches: List.filled_by(groups.size, at => {
      groups[at].tests.filter_map(test => find_breach(groups, [test], at))
    }),
  }

  if outgrown.is_empty() { return outgrown }
  as_saved = copy groups
  hand_on_outgrown(edit groups)
  outgrown.joined = groups_joined(as_saved, groups)
  outgrown.stranded = without_repeats(absent_from(own_tests(as_saved), own_tests(groups)))
  outgrown
}

// For each test that has become the own test of more groups, the names of those groups.
fn groups_joined(before: [Group], after: [Group]) -> Map<Text, List<Text>> {
  var joined = Map<Text, List<Text>>()
  for at, group in after {
    for test in absent_from(group.tests, before[at].tests) {
      joined.get_or_insert(test.name, []).push(group.name)
    }
  }

  joined
}

// The tests that have results but no place in the file, in the order of the results.
fn unlisted(known: Map<Text, Test>, listed: Set<Text>) -> List<Test> {
  proved require every name, test in known { test.name == name }
  claim every name: Text { named(result, name) <= Int(not listed.has(name)) }

  var tests = List<Test>()
  for name, test in known {
    invariant every other: Text {
      named(tests, other) <= Int(not listed.has(other) and not _rest.has(other))
    }

    if not listed.has(name) { tests.push(test) }
  }

  tests
}

// Whether this has exactly the tests and solutions that the file names, and that have no results.
spec fn is_left_out(left_out: LeftOut, saved: SavedPlan, problem: Problem) -> Bool {
  every name: Text {
    left_out.tests.has(name) == (saved.mentions(name) and named(problem.tests, name) == 0)
      and left_out.solutions.has(name)
        == (saved.intended.has(name) and not problem.solutions.has(name))
  }
}

// Whether these are just the wanted tests that have results, and in their order if all of them do.
spec fn are_looked_up(tests: [Test], wanted: [Text], known: Map<Text, Test>) -> Bool {
  (every test in tests { identical(known.get(test.name), test) })
    and (every name: Text {
      named(tests, name) == if known.has(name) { wanted.count_of(name) } else { 0 }
    })
    and if every name in wanted { known.has(name) } { are_named(tests, wanted) }
}

// Whether each group has exactly the tests that it had in the file, own or inherited, that still
// have results and may still enter it.
spec fn have_what_they_had(groups: [Group], saved: SavedPlan, known: Map<Text, Test>) -> Bool {
  every outer in 0..groups.size {
    every name: Text {
      has_at_all(groups, outer, name)
        == (had(saved, groups, outer, name)
          and known.get(name) is some(test)
          and may_enter(groups, test, outer))
    }
  }
}

spec fn had(saved: SavedPlan, groups: [Group], outer: Int, name: Text) -> Bool {
  any inner in 0..saved.groups.size {
    holds(groups, outer, inner) and saved.groups[inner].tests.count_of(name) > 0
  }
}

// If every test in the file has results, looking them up leaves each place as the file has it.
proof fn all_looked_up(saved: SavedPlan, known: Map<Text, Test>, groups: [Group], unused: [Test]) {
  require groups.size == saved.groups.size, are_looked_up(unused, saved.unused, known)
  require every at in 0..groups.size {
    are_looked_up(groups[at].tests, saved.groups[at].tests, known)
  }

  claim if every name: Text { not saved.mentions(name) or known.has(name) } {
    are_named(unused, saved.unused)
      and every at in 0..groups.size { are_named(groups[at].tests, saved.groups[at].tests) }
  }
}

// `before` has all the file's tests that have results, and `after` is what's left once they've
// moved.
proof fn reopened(saved: SavedPlan, known: Map<Text, Test>, before: [Group], after: [Group]) {
  require before.size == saved.groups.size, same_settings(before, after)
  require every name, test in known { test.name == name }
  require every at in 0..before.size {
    are_looked_up(before[at].tests, saved.groups[at].tests, known)
  }

  require adds_no_rows(before, after), keeps_entrants(before, after)
  claim if within_limits(after) { have_what_they_had(after, saved, known) }

  same_holders(before, after, before.size)
  prove every _, test in known {
    has_no_namesake(before, test) and has_no_namesake(after, test)
  }

  prove every outer in 0..before.size {
    every name: Text {
      has_at_all(before, outer, name) == (had(saved, after, outer, name) and known.has(name))
    }
  }

  prove every outer in 0..after.size {
    every inner in 0..after.size {
      every test in after[inner].tests {
        if within_limits(after) and holds(after, outer, inner) { may_enter(after, test, outer) }
      }
    }
  } by {
    if within_limits(after) and holds(after, outer, inner) {
      may_enter_holder(after, test, outer, inner)
    }
  }

  prove every name, test in known {
    every outer in 0..after.size {
      if within_limits(after) {
        has_at_all(after, outer, name)
          == (has_at_all(before, outer, name) and may_enter(after, test, outer))
      }
    }
  }
}
