// Scoring groups: what each one inherits, and which tests its size limits allow.
import ./phrase { InPhrase, Phrase }
import ./problem { Amount, Test }

pub type Points = u32

pub data Group {
  name: Text,
  points: Points = 0,
  // The largest that each size may be. A size that isn't here has no limit.
  limits: Map<Text, Amount> = Map(),
  // The positions of the groups that this one includes directly.
  includes: List<Size> = [],
  // Its own tests, in the order that they're judged.
  tests: List<Test> = [],
}

// A test that's too large for the group with this name.
pub data Breach { test: Test, group: Text, size_name: Text, limit: Amount }

pub Breach is InPhrase {
  fn phrase(self) -> Phrase {
    size = @test.sizes[@size_name]
    "{@test.name} has {@size_name} = {size}, but {@group} needs {@size_name} <= {@limit}"
  }
}

pub Breach is Shown {
  fn text(self) -> Text { @phrase().whole() }
}

pub spec fn named(tests: [Test], name: Text) -> Int { tests.count(test => test.name == name) }

pub fn has_test(tests: [Test], name: Text) -> Bool {
  claim result == (named(tests, name) > 0)

  tests.any(test => test.name == name)
}

// The groups' own tests from the top, with one for each row.
pub fn own_tests(groups: [Group]) -> List<Test> {
  claim identical(result, groups.flat_map(group => group.tests))
  claim every name: Text { (named(result, name) > 0) == is_grouped(groups, name) }

  groups.flat_map(group => group.tests)
}

pub spec fn is_grouped(groups: [Group], name: Text) -> Bool {
  any group in groups { named(group.tests, name) > 0 }
}

// The tests in the order that they first appear, each of them once.
pub spec fn first_of_each(tests: [Test]) -> [Test] {
  claim every name: Text { named(result, name) == min(named(tests, name), 1) }
  claim every test in result { tests.has(test) }

  last = tests.last() else return []
  before = tests[..tests.size - 1]
  if named(before, last.name) > 0 { first_of_each(before) } else { first_of_each(before) + [last] }
}

pub fn without_repeats(tests: [Test]) -> List<Test> {
  claim identical(result, first_of_each(tests))

  var seen = Set<Str>(), firsts = List<Test>()
  for at, test in tests {
    invariant identical(firsts, first_of_each(tests[..at]))
    invariant every name: Text { seen.has(name) == (named(tests[..at], name) > 0) }

    if seen.put(test.name) { firsts.push(test) }
  }

  firsts
}

// A group only includes groups above it, so there can't be a cycle.
pub spec fn includes_point_up(groups: [Group]) -> Bool {
  every at in 0..groups.size {
    every included in groups[at].includes { included < at }
  }
}

// A saved grouping refers to its groups by name.
pub spec fn names_differ(groups: [Group]) -> Bool {
  every at in 0..groups.size {
    every above in 0..at { groups[above].name != groups[at].name }
  }
}

// Whether `outer` has all of `inner`'s own tests, by being it or through a chain of inclusions.
pub spec fn holds(groups: [Group], outer: Int, inner: Int) -> Bool {
  claim if result { inner <= outer }
  decreases max(outer, 0)

  if not 0 <= outer < groups.size { return false }
  outer == inner or any included in groups[outer].includes {
    included < outer and holds(groups, included, inner)
  }
}

// Whether the test is within one set of limits.
pub spec fn meets(test: Test, limits: Map<Text, Amount>) -> Bool {
  every name, limit in limits { test.sizes.get(name) is some(size) and size <= limit }
}

// Whether the test meets the limits of this group, and of every group that would inherit it. The
// screen and README.md say that such a test "fits" the group.
pub spec fn may_enter(groups: [Group], test: Test, inner: Int) -> Bool {
  every outer in 0..groups.size {
    if holds(groups, outer, inner) { meets(test, groups[outer].limits) }
  }
}

pub spec fn within_limits(groups: [Group]) -> Bool {
  every inner in 0..groups.size {
    every test in groups[inner].tests { may_enter(groups, test, inner) }
  }
}

pub spec fn is_allowed(groups: [Group]) -> Bool {
  names_differ(groups) and includes_point_up(groups) and within_limits(groups)
}

// Whether two lists differ only in their groups' own tests.
pub spec fn same_settings(before: [Group], after: [Group]) -> Bool {
  after.size == before.size and every at in 0..before.size {
    after[at].name == before[at].name
      and after[at].points == before[at].points
      and identical(after[at].limits, before[at].limits)
      and after[at].includes == before[at].includes
  }
}

// Says for each group whether it has the tests of the one at `inner`.
pub fn holders(groups: [Group], inner: Size) -> List<Bool> {
  proved require includes_point_up(groups)
  claim result.size == groups.size
  claim every outer in 0..groups.size { result[outer] == holds(groups, outer, inner) }

  var is_holder = List<Bool>()
  for outer, group in groups {
    is_holder.push(outer == inner or group.includes.any(included => is_holder[included]))
  }

  is_holder
}

// Whether the group has this test, as its own or by inheritance.
pub spec fn has_at_all(groups: [Group], outer: Int, name: Text) -> Bool {
  any inner in 0..groups.size {
    holds(groups, outer, inner) and named(groups[inner].tests, name) > 0
  }
}

// The positions of the groups whose tests the one at `outer` inherits, from the top.
pub fn inherited_groups(groups: [Group], outer: Size) -> List<Size> {
  proved require includes_point_up(groups)
  claim every inner in result { inner < outer }
  claim every inner in 0..outer { result.has(inner) == holds(groups, outer, inner) }

  var inners = List<Size>()
  for inner in 0..outer {
    if holders(groups, inner)[outer] { inners.push(inner) }
  }

  inners
}

// The names of a group's own tests, and of those that it inherits.
pub fn all_names(groups: [Group], outer: Size) -> Set<Text> {
  proved require includes_point_up(groups)
  claim every name: Text { result.has(name) == has_at_all(groups, outer, name) }

  sources = inherited_groups(groups, outer) + [outer]
  var names = Set<Text>()
  for at, inner in sources {
    invariant every name: Text {
      names.has(name) == any done in 0..at { named(groups[sources[done]].tests, name) > 0 }
    }

    add_names(edit names, groups[inner].tests)
  }

  names
}

pub fn add_names(edit names: Set<Text>, tests: [Test]) {
  claim every name: Text {
    names.has(name) == ((old names).has(name) or named(tests, name) > 0)
  }

  for test in tests { names.add(test.name) }
}

// Those of `tests` that aren't among `others`, in their order.
pub fn absent_from(tests: [Test], others: [Test]) -> List<Test> {
  claim identical(result, tests.filter(test => named(others, test.name) == 0))
  claim every name: Text {
    named(result, name) == if named(others, name) == 0 { named(tests, name) } else { 0 }
  }

  var names = Set<Text>()
  add_names(edit names, others)
  tests.filter(test => not names.has(test.name))
}

// Returns the name of a size whose limit the test breaks.
pub fn broken_limit(test: Test, limits: Map<Text, Amount>) -> Text? {
  claim (result is none) == meets(test, limits)
  claim if result is some(name) { limits.has(name) }

  for name, limit in limits {
    if not (test.sizes.get(name) is some(size) and size <= limit) { return name }
  }

  none
}

// The tests that break these limits, in their order.
pub fn too_large_for(tests: [Test], limits: Map<Text, Amount>) -> List<Test> {
  claim identical(result, tests.filter(test => not meets(test, limits)))

  tests.filter(test => broken_limit(test, limits) is not none)
}

// The next three functions each work out `may_enter`, from `holders` and `broken_limit`. They stay
// apart for the sake of wording and speed:
// - `find_breach` is for a refusal or a notice, which names the first group that objects. It's
//   often called for a single test, so it prepares nothing.
// - `find_entrant` is for a heading's `?`, on every frame. It may pass over thousands of tests, so
//   it lists the groups once and builds no Breach. Usually it has too few to pay for merging
//   limits.
// - `entry_limits` is for opening, which may try every test on every group of a long chain. With
//   the limits merged, each try is one check, but it can't say whose limit was broken.

// Finds a limit that one of these tests would break as a member of the group at `inner`. That
// limit may belong to a group that inherits from it.
pub fn find_breach(groups: [Group], tests: [Test], inner: Size) -> Breach? {
  proved require includes_point_up(groups)
  claim (result is none) == every test in tests { may_enter(groups, test, inner) }

  is_holder = holders(groups, inner)
  for test in tests {
    for outer, group in groups {
      if is_holder[outer] and broken_limit(test, group.limits) is some(size_name) {
        return Breach { test, group: group.name, size_name, limit: group.limits[size_name] }
      }
    }
  }

  none
}

// Finds the first of these tests that may enter the group at `inner`.
pub fn find_entrant(groups: [Group], tests: [Test], inner: Size) -> Size? {
  proved require includes_point_up(groups)
  claim result == tests.find_where(test => may_enter(groups, test, inner))

  is_holder = holders(groups, inner)
  outers = List.filled_by(groups.size, outer => outer).filter(outer => is_holder[outer])
  tests.find_where(test => outers.all(outer => broken_limit(test, groups[outer].limits) is none))
}

// The limits that a test has to meet to enter the group at `inner`, counting those that inherit it.
pub fn entry_limits(groups: [Group], inner: Size) -> Map<Text, Amount> {
  proved require includes_point_up(groups)
  claim every test: Test { meets(test, result) == may_enter(groups, test, inner) }

  is_holder = holders(groups, inner)
  var tightest = Map<Text, Amount>()
  for outer, group in groups {
    invariant every test: Test {
      meets(test, tightest) == every done in 0..outer {
        if holds(groups, done, inner) { meets(test, groups[done].limits) }
      }
    }

    if is_holder[outer] { tighten(edit tightest, group.limits) }
  }

  tightest
}

fn tighten(edit limits: Map<Text, Amount>, others: Map<Text, Amount>) {
  claim every test: Test {
    meets(test, limits) == (meets(test, old limits) and meets(test, others))
  }

  for name, limit in others {
    invariant every size: Text {
      limits.get(size)
        == if others.get(size) is some(other) and not _rest.has(size) {
          min((old limits).get(size) else other, other)
        } else {
          (old limits).get(size)
        }
    }

    limits[name] = min(limits.get(name) else limit, limit)
  }
}

pub fn find_any_breach(groups: [Group]) -> Breach? {
  proved require includes_point_up(groups)
  claim (result is none) == within_limits(groups)

  for inner, group in groups {
    if find_breach(groups, group.tests, inner) is some(breach) { return breach }
  }

  none
}

// Including a group brings in everything that it has, however it came by it.
pub proof fn inheritance_is_transitive(groups: [Group], outer: Int, middle: Int, inner: Int) {
  require holds(groups, outer, middle), holds(groups, middle, inner)
  claim holds(groups, outer, inner)
  decreases outer

  prove every included in groups[outer].includes {
    if included < outer and holds(groups, included, middle) { holds(groups, included, inner) }
  } by {
    if included < outer and holds(groups, included, middle) {
      inheritance_is_transitive(groups, included, middle, inner)
    }
  }
}

// A test that may enter a group may also enter any that inherits from it.
pub proof fn may_enter_holder(groups: [Group], test: Test, outer: Int, inner: Int) {
  require holds(groups, outer, inner), may_enter(groups, test, inner)
  claim may_enter(groups, test, outer)

  prove every top in 0..groups.size {
    if holds(groups, top, outer) { holds(groups, top, inner) }
  } by {
    // Whatever inherits from `outer` also inherits from `inner`, so its limits are met already.
    if holds(groups, top, outer) { inheritance_is_transitive(groups, top, outer, inner) }
  }
}

pub spec fn inherits_through_includer(groups: [Group], outer: Int, inner: Size) -> Bool {
  any middle in 0..groups.size {
    holds(groups, outer, middle) and groups[middle].includes.has(inner)
  }
}

// A chain of inclusions ends with a group that includes `inner` directly.
pub proof fn inheritance_has_a_last_step(groups: [Group], outer: Size, inner: Size) {
  require includes_point_up(groups), outer < groups.size, outer != inner
  claim holds(groups, outer, inner) == inherits_through_includer(groups, outer, inner)
  decreases outer

  prove every included in groups[outer].includes {
    included == inner
      or holds(groups, included, inner) == inherits_through_includer(groups, included, inner)
  } by {
    if included != inner { inheritance_has_a_last_step(groups, included, inner) }
  }
}

// Only the inclusions decide who inherits from whom.
pub proof fn same_holders(before: [Group], after: [Group], count: Int) {
  require after.size == before.size, 0 <= count <= before.size
  require every at in 0..before.size { after[at].includes == before[at].includes }
  claim every outer in 0..count {
    every inner in 0..before.size { holds(after, outer, inner) == holds(before, outer, inner) }
  }

  decreases count

  if count > 0 { same_holders(before, after, count - 1) }
}

// So the new arrangement is allowed if each test is somewhere that it could have entered before.
pub proof fn rearranged(before: [Group], after: [Group]) {
  require is_allowed(before), same_settings(before, after)
  claim is_allowed(after) == every at in 0..after.size {
    every test in after[at].tests { may_enter(before, test, at) }
  }

  same_holders(before, after, before.size)
}
