import ./samples { n_at_most, sample_test }

fn chain() -> List<Group> {
  [
    Group { name: "open" },
    Group { name: "apart", limits: n_at_most(1) },
    Group { name: "middle", includes: [0] },
    Group { name: "top", includes: [2], limits: n_at_most(100) },
  ]
}

test "tests are inherited through a chain, and only along it" {
  expect holders(chain(), 0) == [true, false, true, true]
  expect holders(chain(), 1) == [false, true, false, false]
  expect holders(chain(), 3) == [false, false, false, true]
  expect inherited_groups(chain(), 3) == [0, 2] and inherited_groups(chain(), 1).is_empty()
}

test "a test may be exactly as large as a limit" {
  expect find_breach(chain(), [sample_test("a", 100)], 3) is none
  expect find_breach(chain(), [sample_test("a", 101)], 3) is some(Breach { group: "top", .. })
}

test "a test has to fit the groups that would inherit it" {
  large = sample_test("large", 101)
  var groups = chain()
  expect find_any_breach(groups) is none
  groups[0].tests = [sample_test("small", 100), large]
  expect find_any_breach(groups) == Breach { test: large, group: "top", size_name: "n", limit: 100 }
}

test "a size that wasn't recorded isn't taken to be within its limit" {
  expect broken_limit(sample_test("a", 1), Map.of_pairs([("n", 5), ("m", 5)])) == "m"
}

test "a test that's repeated keeps its first place" {
  [a, b, c] = ["a", "b", "c"].map(name => sample_test(name, 1)) else panic("there are three")
  expect without_repeats([b, a, b, c, a]) == [b, a, c] and without_repeats([]).is_empty()
}
