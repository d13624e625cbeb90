// The grouping that the setter is working on, and every change that she can make to it.
import ./groups {
  Breach, Group, Points, absent_from, all_names, find_any_breach, find_breach, first_of_each,
  has_at_all, has_test, holds, includes_point_up, inheritance_is_transitive, is_allowed, is_grouped,
  may_enter, meets, named, names_differ, own_tests, rearranged, same_holders, same_settings,
  within_limits, without_repeats,
}
import ./handover {
  hand_on, handed_counts, handing_spares_others, has_handed_on, leavers, others_have_the_same,
}
import ./phrase { InPhrase, Phrase }
import ./problem { Amount, Test }

// Where a test is kept. Unused tests aren't judged.
pub type Place = group(Size) | unused

// Groups are numbered from 1, and 0 stands for the unused tests.
pub fn Place.number(self) -> Int {
  if self is :group(at) { at + 1 } else { 0 }
}

pub type Refusal =
  | too_large(Breach)
  | already_there
  | name_taken(Text)
  | includes_later(group: Text)
  | included_by(group: Text)

pub Refusal is InPhrase {
  fn phrase(self) -> Phrase {
    match self {
      :too_large(breach) => "{breach}"
      :already_there => "it's already there"
      :name_taken(name) => "there's already a group named {name}"
      :includes_later(group) => "{group} can only include groups above it"
      :included_by(group) => "{group} includes it"
    }
  }
}

pub Refusal is Shown {
  fn text(self) -> Text { @phrase().whole() }
}

pub type Outline { pub readonly groups: List<Group>, pub readonly unused: List<Test> }
  claim names_differ(@groups)
  claim includes_point_up(@groups)
  claim within_limits(@groups)
  claim has_no_repeats(@groups, @unused)
  // No change loses a test, or makes one up.
  claim every method {
    every name: Text { is_listed(self, name) == is_listed(old self, name) }
  }
  // A change that's refused does nothing.
  claim every method {
    if fails { identical(self, old self) }
  }

// No place has a test twice, and no test is both in a group and unused.
pub spec fn has_no_repeats(groups: [Group], unused: [Test]) -> Bool {
  every name: Text {
    named(unused, name) <= 1
      and every group in groups { named(group.tests, name) + named(unused, name) <= 1 }
  }
}

pub spec fn is_listed(outline: Outline, name: Text) -> Bool {
  is_grouped(outline.groups, name) or named(outline.unused, name) > 0
}

// Every change that could break a rule builds its result here, so that none can forget one.
pub fn Outline.new(take groups: List<Group>, take unused: List<Test>) -> Outline {
  proved require has_no_repeats(groups, unused)
  claim never panics
  claim succeeds == is_allowed(old groups)
  claim if succeeds {
    identical(result.groups, old groups) and identical(result.unused, old unused)
  }

  claim if fails Refusal.too_large(_) { not within_limits(old groups) }

  for at, group in groups {
    if groups[..at].any(other => other.name == group.name) { fail Refusal.name_taken(group.name) }
    if group.includes.any(included => included >= at) { fail Refusal.includes_later(group.name) }
  }

  if find_any_breach(groups) is some(breach) { fail Refusal.too_large(breach) }
  Outline { groups, unused }
}

pub fn Outline.tests_in(self, place: Place) -> [Test] {
  match place {
    :group(at) => @groups[at].tests
    :unused => @unused
  }
}

// Returns the limit that keeps this test out of a group, if there is one.
pub fn Outline.obstacle(self, test: Test, group: Size) -> Breach? {
  claim (result is none) == may_enter(@groups, test, group)

  find_breach(@groups, [test], group)
}

// Moves one of a test's rows to the end of a group, or takes the test out of every group.
pub fn Outline.move_test(edit self, from: Place, at: Size, to: Place) {
  spec moved = (old self).tests_in(from)[at]
  claim fails
    == (to is :group(target)
      and (named(old @groups[target].tests, moved.name) > 0
        or not may_enter(old @groups, moved, target)))
  claim if succeeds { identical(@tests_in(to).last(), moved) }
  claim same_settings(old @groups, @groups)

  var groups = @groups, unused = @unused
  test = match from {
    :group(group) => groups[group].tests.remove(at)
    :unused => unused.remove(at)
  }

  match to {
    :group(group) => {
      if has_test(@groups[group].tests, test.name) { fail Refusal.already_there }
      groups[group].tests.push(test)
    }
    :unused => {
      take_out(edit groups, test.name)
      unused.push(test)
    }
  }

  proof rearranged(@groups, groups)
  self = Outline.new(groups, unused)
}

fn take_out(edit groups: List<Group>, name: Text) {
  claim same_settings(old groups, groups)
  claim every at in 0..groups.size {
    identical(groups[at].tests, old groups[at].tests.filter(test => test.name != name))
  }

  claim every at in 0..groups.size {
    every other: Text {
      named(groups[at].tests, other)
        == if other == name { 0 } else { named(old groups[at].tests, other) }
    }
  }

  for edit group in groups { group.tests.retain(test => test.name != name) }
}

// Puts a test at the end of a group, or takes it out if that group has it as its own. Out of its
// last group, it becomes unused.
pub fn Outline.toggle_test(edit self, from: Place, at: Size, group: Size) {
  spec chosen = (old self).tests_in(from)[at]
  spec before = old @groups[group].tests
  claim fails == (named(before, chosen.name) == 0 and not may_enter(old @groups, chosen, group))
  claim if succeeds {
    identical(
      @groups[group].tests,
      if named(before, chosen.name) == 0 {
        before + [chosen]
      } else {
        before.filter(other => other.name != chosen.name)
      },
    )
  }

  claim only_tests_differ(old @groups, @groups, group)

  test = @tests_in(from)[at]
  var groups = @groups, unused = @unused
  if has_test(groups[group].tests, test.name) {
    groups[group].tests.retain(other => other.name != test.name)
    if not groups.any(other => has_test(other.tests, test.name)) { unused.push(test) }
  } else {
    unused.retain(other => other.name != test.name)
    groups[group].tests.push(test)
  }

  proof rearranged(@groups, groups)
  self = Outline.new(groups, unused)
}

// Whether two lists differ only in the own tests of the group at `changed`.
spec fn only_tests_differ(before: [Group], after: [Group], changed: Int) -> Bool {
  same_settings(before, after) and every at in 0..before.size {
    at == changed or identical(after[at].tests, before[at].tests)
  }
}

// Swaps a test with the one below it.
pub fn Outline.swap_tests(edit self, place: Place, upper: Size) {
  claim succeeds and same_settings(old @groups, @groups)

  var groups = @groups, unused = @unused
  match place {
    :group(group) => groups[group].tests.swap(upper, upper + 1)
    :unused => unused.swap(upper, upper + 1)
  }

  proof rearranged(@groups, groups)
  self = Outline.new(groups, unused)
}

// Moves every unused test that may enter the group to its end.
pub fn Outline.fill(edit self, group: Size) {
  require group < @groups.size
  claim succeeds and same_settings(old @groups, @groups)
  claim every test in @unused { not may_enter(old @groups, test, group) }

  var groups = @groups, unused = List<Test>()
  for done, test in @unused {
    // Without this, the search for a proof that no test is lost can reach its limit.
    invariant every name: Text {
      named(groups[group].tests, name) + named(unused, name)
          == named(@groups[group].tests, name) + named(@unused[..done], name)
        and named(unused, name) <= named(@unused[..done], name)
    }

    invariant every at in 0..groups.size {
      every placed in groups[at].tests { may_enter(@groups, placed, at) }
    }

    if @obstacle(test, group) is none { groups[group].tests.push(test) } else { unused.push(test) }
  }

  proof rearranged(@groups, groups)
  self = Outline.new(groups, unused)
}

// The tests of other groups that may enter this one, and that it neither has nor inherits, in the
// order of their first rows.
pub fn Outline.sharable(self, group: Size) -> List<Test> {
  claim identical(result, first_of_each(own_tests(@groups)).filter(test => {
    not has_at_all(@groups, group, test.name) and may_enter(@groups, test, group)
  }))

  claim every name: Text {
    named(result, name) <= Int(is_grouped(@groups, name) and not has_at_all(@groups, group, name))
  }

  present = all_names(@groups, group)
  without_repeats(own_tests(@groups))
    .filter(test => not present.has(test.name) and @obstacle(test, group) is none)
}

// Adds the sharable tests to the group's end. They also stay where they were.
pub fn Outline.fill_from_groups(edit self, group: Size) {
  claim succeeds and only_tests_differ(old @groups, @groups, group)
  claim identical(@groups[group].tests, old @groups[group].tests + (old self).sharable(group))

  var groups = @groups
  groups[group].tests.append(@sharable(group))
  prove every name: Text {
    if named(@groups[group].tests, name) > 0 { has_at_all(@groups, group, name) }
  }

  proof rearranged(@groups, groups)
  self = Outline.new(groups, copy @unused)
}

// Whether `after` is `before` with only the tests that are named in `kept`.
pub spec fn is_thinned(before: [Group], after: [Group], kept: Set<Text>) -> Bool {
  same_settings(before, after) and every at in 0..before.size {
    identical(after[at].tests, before[at].tests.filter(test => kept.has(test.name)))
  }
}

// Makes every test unused that isn't named in `kept`, in the order of their first rows.
pub fn Outline.keep_only(edit self, kept: Set<Text>) {
  claim is_thinned(old @groups, @groups, kept)

  groups =
    @groups.map(group => Group { ..group, tests: group.tests.filter(test => kept.has(test.name)) })
  dropped = without_repeats(own_tests(@groups).filter(test => not kept.has(test.name)))

  prove is_thinned(@groups, groups, kept)
  prove every at in 0..groups.size {
    every test in groups[at].tests { may_enter(@groups, test, at) }
  }

  prove every name: Text {
    every at in 0..groups.size {
      named(groups[at].tests, name)
        == if kept.has(name) { named(@groups[at].tests, name) } else { 0 }
    }
  }

  prove every name: Text {
    named(dropped, name) == Int(is_grouped(@groups, name) and not kept.has(name))
  }

  prove every name: Text {
    is_grouped(groups, name) == (is_grouped(@groups, name) and kept.has(name))
  }

  // Taking tests out can't break a rule, so there's nothing to check.
  proof rearranged(@groups, groups)
  self = Outline { groups, unused: @unused + dropped }
}

pub data Settings { name: Text, points: Points, limits: Map<Text, Amount> }

pub fn Outline.add_group(edit self, take settings: Settings) {
  Settings { name, points, limits } = take settings
  self = Outline.new(copy @groups + [Group { name, points, limits }], copy @unused)
}

// Makes `outer` include `inner`, or stop including it.
pub fn Outline.toggle_inclusion(edit self, outer: Size, inner: Size) {
  var groups = @groups
  includes = @groups[outer].includes
  groups[outer].includes = if includes.has(inner) {
    includes.filter(included => included != inner)
  } else {
    (includes + [inner]).sorted()
  }

  self = Outline.new(groups, copy @unused)
}

// Those of the group's tests that are in no other become unused.
pub fn Outline.remove_group(edit self, at: Size) {
  if @groups.first_where(group => group.includes.has(at)) is some(outer) {
    fail Refusal.included_by(outer.name)
  }

  var groups = @groups
  removed = groups.remove(at)
  renumber(edit groups, included => if included > at { included - 1 } else { included })
  self = Outline.new(groups, copy @unused + absent_from(removed.tests, own_tests(groups)))
}

// Swaps a group with the one below it.
pub fn Outline.swap_groups(edit self, upper: Size) {
  lower = upper + 1
  if @groups[lower].includes.has(upper) { fail Refusal.included_by(@groups[lower].name) }

  var groups = @groups
  groups.swap(upper, lower)
  renumber(edit groups, included => {
    if included == upper { lower } else if included == lower { upper } else { included }
  })

  self = Outline.new(groups, copy @unused)
}

// Keeps each inclusion pointing at the same group, after groups have changed position.
fn renumber(edit groups: List<Group>, new_position: fn(Size) -> Size) {
  claim groups.size == old groups.size
  claim every at in 0..groups.size { identical(groups[at].tests, old groups[at].tests) }

  for edit group in groups { group.includes = group.includes.map(new_position).sorted() }
}

// Gives a group new settings, and hands on its own tests that break the new limits. Any that are
// then in no group become unused. A test that it inherits can't leave, so that has to meet them.
pub fn Outline.change_group(edit self, at: Size, take settings: Settings) {
  spec before = old @groups
  spec wanted = old settings
  claim succeeds
    == (is_free_name(before, at, wanted.name) and inherited_meet(before, at, wanted.limits))
  claim if succeeds {
    has_handed_on(before, @groups, at, wanted.limits) and is_set_to(@groups[at], wanted)
  }

  claim if succeeds {
    identical(
      @unused,
      old @unused
        + leavers(before[at], wanted.limits).filter(test => not is_grouped(@groups, test.name)),
    )
  }

  claim others_have_the_same(before, @groups, at)

  Settings { name, points, limits } = take settings
  var groups = @groups, unused = @unused
  leaving = hand_on(edit groups, at, limits)
  (groups[at].name, groups[at].points, groups[at].limits) = (name, points, limits)
  if not leaving.is_empty() { unused.append(absent_from(leaving, own_tests(groups))) }

  proof handed_counts(before, groups, at, wanted.limits)
  proof changed_is_allowed(before, groups, at, wanted)
  proof handing_spares_others(before, groups, at, wanted.limits)
  prove every other: Text {
    named(unused, other)
      == named(@unused, other) + if is_grouped(groups, other) { 0 } else { named(leaving, other) }
  }

  self = Outline.new(groups, unused)
}

spec fn is_set_to(group: Group, settings: Settings) -> Bool {
  group.name == settings.name
    and group.points == settings.points
    and identical(group.limits, settings.limits)
}

spec fn is_free_name(groups: [Group], at: Int, name: Text) -> Bool {
  every other in 0..groups.size { other == at or groups[other].name != name }
}

// Whether every test that the group at `outer` inherits is within these limits.
spec fn inherited_meet(groups: [Group], outer: Int, limits: Map<Text, Amount>) -> Bool {
  every inner in 0..groups.size {
    if inner != outer and holds(groups, outer, inner) {
      every test in groups[inner].tests { meets(test, limits) }
    }
  }
}

// The tests that are handed on may enter their new groups, which already inherited them.
proof fn changed_is_allowed(before: [Group], after: [Group], at: Size, settings: Settings) {
  require is_allowed(before), has_handed_on(before, after, at, settings.limits)
  require is_set_to(after[at], settings)
  claim is_allowed(after)
    == (is_free_name(before, at, settings.name) and inherited_meet(before, at, settings.limits))

  same_holders(before, after, before.size)
  prove includes_point_up(after)
  prove names_differ(after) == is_free_name(before, at, settings.name)
  prove if within_limits(after) { inherited_meet(before, at, settings.limits) }
  prove every outer in 0..before.size {
    every middle in 0..before.size {
      if holds(before, outer, middle) and before[middle].includes.has(at) {
        outer > at and holds(before, outer, at)
      }
    }
  } by {
    if holds(before, outer, middle) and before[middle].includes.has(at) {
      inheritance_is_transitive(before, outer, middle, at)
    }
  }

  prove if inherited_meet(before, at, settings.limits) { within_limits(after) }
}
