import ./samples { n_at_most, names, sample_test }

// Large includes small, and medium stands apart.
fn sample() -> Outline {
  Outline.new(
    [
      Group { name: "small", tests: [sample_test("a", 5), sample_test("b", 10)] },
      Group { name: "medium", limits: n_at_most(50) },
      Group { name: "large", limits: n_at_most(100), includes: [0], tests: [sample_test("c", 90)] },
    ],
    [sample_test("d", 101), sample_test("e", 50), sample_test("f", 51), sample_test("g", 1)],
  )
}

// Writes each group as its name, the groups that it includes and its tests.
fn sketch(outline: Outline) -> Text {
  parts = outline.groups.map(group => {
    included = group.includes.map(at => "+{outline.groups[at].name}").join("")
    "{group.name}{included}[{names(group.tests)}]"
  })

  "{parts.join(" ")} {names(outline.unused)}"
}

test "a test moves to the end of its new place" {
  var outline = sample()
  outline.move_test(:unused, 1, :group(0))
  outline.move_test(:group(0), 0, :group(2))
  outline.move_test(:group(2), 0, :unused)
  expect sketch(outline) == "small[b e] medium[] large+small[a] d f g c"
}

test "a test that's too large stays where it was" {
  var outline = sample()
  expect outline.move_test(:unused, 2, :group(1)) fails :too_large(Breach { group: "medium", .. })

  // Small has no limit, but large would inherit the test.
  expect outline.move_test(:unused, 0, :group(0)) fails :too_large(Breach { group: "large", .. })
  expect outline == sample()
}

test "a limit can't be lowered past an inherited test" {
  var outline = sample()
  outline.move_test(:group(2), 0, :unused)
  expect outline.change_group(2, Settings {
    name: "x",
    points: 1,
    limits: n_at_most(9),
  }) fails :too_large(_)

  outline.change_group(2, Settings { name: "x", points: 7, limits: n_at_most(10) })
  expect outline.groups[2] == Group { name: "x", points: 7, limits: n_at_most(10), includes: [0] }
}

test "a group can only include one above it whose tests fit" {
  var outline = sample()
  expect outline.toggle_inclusion(1, each(1, 2)) fails :includes_later("medium")
  outline.move_test(:unused, 2, :group(0))
  expect outline.toggle_inclusion(1, 0) fails :too_large(Breach { group: "medium", .. })
  outline.toggle_inclusion(2, 1)
  outline.toggle_inclusion(2, 0)
  expect sketch(outline) == "small[a b f] medium[] large+medium[c] d e g"
}

test "filling takes the unused tests that fit, in order" {
  var outline = sample()
  outline.fill(1)
  outline.fill(0)
  expect sketch(outline) == "small[a b f] medium[e g] large+small[c] d"
}

test "tests swap with their neighbors" {
  var outline = sample()
  outline.swap_tests(:group(0), 0)
  outline.swap_tests(:unused, 2)
  expect sketch(outline) == "small[b a] medium[] large+small[c] d e g f"
}

test "a group keeps its inclusions as groups move, and stays below them" {
  var outline = sample()
  outline.swap_groups(0)
  expect sketch(outline) == "medium[] small[a b] large+small[c] d e f g"
  expect outline.swap_groups(1) fails :included_by("large")
  outline.remove_group(0)
  expect sketch(outline) == "small[a b] large+small[c] d e f g"
}

test "a group can be removed once nothing includes it" {
  var outline = sample()
  expect outline.remove_group(0) fails :included_by("large")
  outline.remove_group(2)
  outline.remove_group(0)
  expect sketch(outline) == "medium[] d e f g c a b"
}

test "a new group goes last, and needs a name of its own" {
  var outline = sample()
  expect outline.add_group(Settings { name: "small", points: 5, limits: Map() }) fails :name_taken(
    "small"
  )
  outline.add_group(Settings { name: "extra", points: 5, limits: n_at_most(3) })
  expect outline.groups[3] == Group { name: "extra", points: 5, limits: n_at_most(3) }
}

test "a refusal names the test and the limit that it breaks" {
  var outline = sample()
  outline.move_test(:unused, 0, :group(0)) catch refusal {
    expect "{refusal}" == "d has n = 101, but large needs n <= 100"
    return
  }

  panic("the move was allowed")
}

// Medium has both of small's tests, in the other order.
fn with_shared_tests() -> Outline {
  var groups = sample().groups
  groups[1].tests = groups[0].tests.reversed()
  Outline.new(groups, [])
}

test "a move to a group takes one row, and a move to Unused takes them all" {
  var outline = with_shared_tests()
  expect outline.move_test(:group(0), 0, :group(each(0, 1))) fails :already_there
  outline.move_test(:group(1), 1, :group(2))
  outline.move_test(:group(1), 0, :unused)
  expect sketch(outline) == "small[a] medium[] large+small[c a] b"
}

test "removing a group only makes unused the tests that are in no other" {
  var outline = with_shared_tests()
  outline.move_test(:group(0), 0, :group(2))
  outline.remove_group(2)
  expect sketch(outline) == "small[b] medium[b a] c"
}

test "dropped tests leave every group, and become unused in the order of their first rows" {
  var outline = with_shared_tests()
  outline.keep_only(Set.of(["c"]))
  expect sketch(outline) == "small[] medium[] large+small[c] a b"
}

fn Outline.tighten(edit self, at: Size, limit: Amount) {
  @change_group(at, Settings { name: @groups[at].name, points: 0, limits: n_at_most(limit) })
}

test "tests that break a new limit go to each group that includes theirs directly" {
  (a, b, c) = (sample_test("a", 9), sample_test("b", 5), sample_test("c", 6))
  var outline = Outline.new(
    [
      Group { name: "base", tests: [a, b, c] },
      Group { name: "left", includes: [0], tests: [c, b] },
      Group { name: "far", includes: [1] },
      Group { name: "both", includes: [0, 1] },
      Group { name: "apart", tests: [a] },
    ],
    [],
  )
  outline.tighten(0, 5)
  expect sketch(outline) == "base[b] left+base[c b a] far+left[] both+base+left[a c] apart[a] "
}

test "if no group includes theirs, those that are in no other become unused" {
  var outline = sample()
  outline.fill(1)
  outline.toggle_test(:group(0), 1, 1)
  outline.tighten(1, 0)
  expect sketch(outline) == "small[a b] medium[] large+small[c] d f e g"
}

test "an inherited test that's too large keeps every test in place, even if it's also the group's own" {
  var outline = sample()
  if each(false, true) { outline.toggle_test(:group(0), 1, 2) }
  before = copy outline
  expect outline.tighten(2, 9) fails :too_large(Breach { group: "large", limit: 9, .. })
  expect outline == before
}
