// Handing on the tests that are too large for a group, to the groups that include it directly.
//
// Both `e` (Outline.change_group) and opening a grouping (opening.stet) do that by `hand_on`. They
// differ in these ways:
// - `e` hands on from one group. Opening does it for every group, from the top.
// - `e` goes by the group's own new limits, since its tests already meet the others. Opening goes
//   by the limits of the groups that inherit from it too.
// - `e` is refused if an inherited test breaks the limits. Opening refuses nothing, since that test
//   has left an earlier group by then.
// - A test that's left in no group joins the end of Unused after `e`, and its start on opening.
import ./groups {
  Group, absent_from, broken_limit, entry_limits, has_at_all, holds, includes_point_up,
  inheritance_has_a_last_step, inherits_through_includer, may_enter, meets, named, same_holders,
  same_settings, too_large_for, within_limits,
}
import ./problem { Amount, Test }

// Takes out the group's own tests that break these limits, and returns them. Each group that
// includes it directly gets those that it lacks, at its end.
pub fn hand_on(edit groups: List<Group>, giver: Size, limits: Map<Text, Amount>) -> List<Test> {
  proved require includes_point_up(groups)
  claim same_settings(old groups, groups) and has_handed_on(old groups, groups, giver, limits)
  claim identical(result, leavers(old groups[giver], limits))

  leaving = too_large_for(groups[giver].tests, limits)
  if leaving.is_empty() { return leaving }
  groups[giver].tests.retain(test => broken_limit(test, limits) is none)
  for edit group in groups {
    if group.includes.has(giver) { group.tests.append(absent_from(leaving, group.tests)) }
  }

  leaving
}

// Takes the groups from the top, and has each hand on the tests that may not enter it. That
// includes any that it has just been handed.
pub fn hand_on_outgrown(edit groups: List<Group>) {
  proved require includes_point_up(groups)
  spec before = old groups
  claim same_settings(before, groups) and adds_no_rows(before, groups)
  claim within_limits(groups) and keeps_entrants(before, groups)

  for at in 0..groups.size {
    invariant same_settings(before, groups) and adds_no_rows(before, groups)
    invariant keeps_entrants(before, groups)
    invariant every done in 0..at {
      every test in groups[done].tests { may_enter(before, test, done) }
    }

    spec earlier = groups
    limits = entry_limits(groups, at)
    _ = hand_on(edit groups, at, limits)
    proof same_holders(before, earlier, before.size)
    proof handing_keeps_entrants(earlier, groups, at, limits)
    proof handing_adds_no_rows(earlier, groups, at, limits)
  }

  proof same_holders(before, groups, before.size)
}

pub spec fn leavers(group: Group, limits: Map<Text, Amount>) -> [Test] {
  group.tests.filter(test => not meets(test, limits))
}

// Whether `after` is `before`, once the group at `giver` has handed on its own tests that break
// these limits. That group's name, points and limits are left open, since `e` changes them.
pub spec fn has_handed_on(
  before: [Group],
  after: [Group],
  giver: Size,
  limits: Map<Text, Amount>,
) -> Bool {
  giver < before.size
    and after.size == before.size
    and after[giver].includes == before[giver].includes
    and identical(after[giver].tests, before[giver].tests.filter(test => meets(test, limits)))
    and every other in 0..before.size {
      other == giver
        or is_handed(before[other], after[other], giver, leavers(before[giver], limits))
    }
}

spec fn is_handed(before: Group, after: Group, giver: Size, tests: [Test]) -> Bool {
  identical(Group { ..after, tests: before.tests }, before)
    and identical(
      after.tests,
      if before.includes.has(giver) {
        before.tests + tests.filter(test => named(before.tests, test.name) == 0)
      } else {
        before.tests
      },
    )
}

// Whether every group but one has the same tests as before, counting those that it inherits.
pub spec fn others_have_the_same(before: [Group], after: [Group], changed: Int) -> Bool {
  every other in 0..before.size {
    every name: Text {
      other == changed or has_at_all(after, other, name) == has_at_all(before, other, name)
    }
  }
}

// Whether every row that has this test's name is this test.
pub spec fn has_no_namesake(groups: [Group], test: Test) -> Bool {
  every group in groups {
    every other in group.tests { other.name != test.name or identical(other, test) }
  }
}

// Whether no group has gained or lost a test that may enter it, counting those that it inherits.
pub spec fn keeps_entrants(before: [Group], after: [Group]) -> Bool {
  every test: Test {
    if has_no_namesake(before, test) {
      has_no_namesake(after, test) and every outer in 0..before.size {
        if may_enter(before, test, outer) {
          has_at_all(after, outer, test.name) == has_at_all(before, outer, test.name)
        }
      }
    }
  }
}

// Whether no group has more rows for a test than some group had before.
pub spec fn adds_no_rows(before: [Group], after: [Group]) -> Bool {
  every name: Text {
    every group in after {
      any earlier in before { named(group.tests, name) <= named(earlier.tests, name) }
    }
  }
}

// How many rows each group has for each test, afterwards.
pub proof fn handed_counts(
  before: [Group],
  after: [Group],
  giver: Size,
  limits: Map<Text, Amount>,
) {
  require has_handed_on(before, after, giver, limits)

  spec leaving = leavers(before[giver], limits)
  claim every name: Text {
    named(after[giver].tests, name) + named(leaving, name) == named(before[giver].tests, name)
  }

  claim every other in 0..before.size {
    every name: Text {
      other == giver
        or named(after[other].tests, name)
          == if before[other].includes.has(giver) and named(before[other].tests, name) == 0 {
            named(leaving, name)
          } else {
            named(before[other].tests, name)
          }
    }
  }
}

// Whatever inherited a test from the giver did so through a group that's been handed it.
pub proof fn handing_spares_others(
  before: [Group],
  after: [Group],
  giver: Size,
  limits: Map<Text, Amount>,
) {
  require includes_point_up(before), has_handed_on(before, after, giver, limits)
  claim others_have_the_same(before, after, giver)

  same_holders(before, after, before.size)
  handed_counts(before, after, giver, limits)
  prove every outer in 0..before.size {
    outer == giver or holds(before, outer, giver) == inherits_through_includer(before, outer, giver)
  } by {
    if outer != giver { inheritance_has_a_last_step(before, outer, giver) }
  }
}

proof fn handing_adds_no_rows(
  before: [Group],
  after: [Group],
  giver: Size,
  limits: Map<Text, Amount>,
) {
  require has_handed_on(before, after, giver, limits)
  claim adds_no_rows(before, after)

  handed_counts(before, after, giver, limits)
}

proof fn handing_adds_no_namesake(
  before: [Group],
  after: [Group],
  giver: Size,
  limits: Map<Text, Amount>,
) {
  require has_handed_on(before, after, giver, limits)
  claim every test: Test {
    if has_no_namesake(before, test) { has_no_namesake(after, test) }
  }
}

// The others lose nothing, and the giver only loses tests that may not enter it.
proof fn handing_keeps_entrants(
  before: [Group],
  after: [Group],
  giver: Size,
  limits: Map<Text, Amount>,
) {
  require includes_point_up(before), has_handed_on(before, after, giver, limits)
  require every test: Test { meets(test, limits) == may_enter(before, test, giver) }
  claim keeps_entrants(before, after)

  same_holders(before, after, before.size)
  handed_counts(before, after, giver, limits)
  handing_spares_others(before, after, giver, limits)
  handing_adds_no_namesake(before, after, giver, limits)
  prove every test: Test {
    if has_no_namesake(before, test) and may_enter(before, test, giver) {
      named(leavers(before[giver], limits), test.name) == 0
    }
  }
}
