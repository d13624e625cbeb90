// Lowering a group's limits with e, mostly on the example.
import random
import system { FakeDisk }
import ./examples { Files, overlapping_alone, subtasks }
import ./model { model_of }
import ./samples { random_plan, random_problem }
import ./screen { Screen, clear, escape }

with Fs, Disk, FileInfo, FileControl = FakeDisk.new()

test "the tests that leave a group join the one that includes it, in a step that undoes and saves" {
  var screen = Screen()
  screen.set_limits(2, "n<=5000, q<=4000")
  expect screen.places()[2..]
    == ["heavy-m", "random-l1 random-l2 heavy-l zigzag-l random-m zigzag-m", "zigzag-s wide-l"]
  expect screen.line("Changed")
    == "Changed medium, and took out 2 tests. F 20 → 50. Judging +0.145 s."
  expect screen.line("3 medium").ends_with(" 30 30 30 ✗ ✗ 30? 1 test")
  changed = screen.plan()
  screen.press("u")
  expect screen.plan() == Screen().plan() and not screen.text.contains("(unsaved)")
  screen.press("rsq")
  expect screen.session.has_quit()
  reopened = screen.reopened()
  expect reopened.plan() == changed and reopened.state.dialog is none
}

test "a group that nothing includes gives its tests to Unused, even all of them" {
  var screen = Screen()
  screen.set_limits(3, "n<=1e5, q<=2e5")
  expect screen.line("4 full").ends_with("no own tests!")
  expect screen.places()[3..] == ["", "zigzag-s wide-l random-l1 random-l2 heavy-l zigzag-l"]
  expect screen.scores() == [100, 100, 100, 20, 20, 20] and screen.text.contains("judging 3.900 s")
}

test "a test that equals a limit stays, and a pinned one that breaks it leaves for good" {
  var screen = Screen()
  before = screen.places()
  screen.set_limits(0, "n<=8")
  expect screen.places() == before and screen.line("Changed") == "Changed samples."
  screen.set_limits(0, "n<=5")
  expect screen.line("Changed") == "Changed samples, and took out 1 test."
  expect screen.line("sample-2").starts_with("* sample-2")
  tightened = screen.places()
  expect tightened[..2] == ["sample-1", "single random-s1 random-s2 sample-2"]
  expect tightened[2..] == before[2..]
  screen.set_limits(0, "n<=10")
  expect screen.places() == tightened and screen.line("Changed") == "Changed samples."
}

test "a new name and new points apply in the same step" {
  var screen = Screen()
  screen.edit_group(1, "{clear}little\t{clear}15\t{clear}n<=50, q<=100\r")
  expect screen.places()[1..3] == ["single", "random-m zigzag-m heavy-m random-s1 random-s2"]
  expect screen.text.contains("all of little") and screen.plan().outline.groups[2].includes == [1]
  expect screen.line("Changed").starts_with("Changed little, and took out 2 tests.")
  expect screen.scores() == [95, 95, 45, 15, 15, 15] and screen.text.contains("judging 13.256 s")
  screen.press("u")
  expect screen.plan() == Screen().plan()
}

test "a form that's canceled or refused moves no test" {
  (keys, shown) = each(
    ("\t\t{clear}n<=5000, q<=4000", "n<=5000, q<=4000"),
    ("{clear}full\t\t{clear}n<=5000, q<=4000\r", "there's already a group named full."),
    ("\t\t{clear}n<=99\r", "Not allowed: random-s1 has n = 100, but medium needs n <= 99."),
  )

  var screen = Screen()
  screen.edit_group(2, keys)
  expect screen.state.dialog is not none and screen.front().contains(shown)
  screen.press("{escape}u")
  expect screen.plan() == Screen().plan() and screen.text.contains("Nothing to undo.")
}

test "a test that leaves a tightened group only becomes unused if it's in no other" {
  var screen = Screen(overlapping_alone)
  expect screen.scores() == [100, 20, 30, 0] and screen.text.contains("judging 11.320 s")
  screen.press("e\t\t{clear}n<=500\r")
  expect screen.places() == ["tiny", "tiny small long", "huge", "many"]
  expect screen.line("Changed")
    == "Changed low-n, and took out 2 tests. C 30 → 50. Judging -2.300 s."
  expect screen.scores() == [100, 20, 50, 0] and screen.text.contains("judging 9.020 s")
}

test "each group that includes a tightened one gets the tests that it lacks" {
  grouping = `
    {"groups": [
      {"name": "low-n", "points": 20, "limits": {"n": 1000}, "tests": ["tiny", "small", "many"]},
      {"name": "mid", "points": 30, "limits": {"n": 5000}, "includes": ["low-n"], "tests": ["small"]},
      {"name": "full", "points": 50, "includes": ["low-n"], "tests": ["long", "huge"]}
    ]}
    `
  var screen = Screen(Files { ..subtasks, grouping })
  expect screen.scores() == [100, 50, 0, 0] and screen.text.contains("judging 5.020 s")
  screen.press("e\t\t{clear}n<=500\r")
  expect screen.places() == ["tiny", "small many", "long huge small many", ""]
  expect screen.line("Changed")
    == "Changed low-n, and took out 2 tests. C 0 → 20. Judging +2.300 s."
  expect screen.scores() == [100, 50, 20, 0] and screen.text.contains("judging 7.320 s")
}

// The names of each group's tests, counting those that it inherits.
fn Screen.contents(self) -> List<Set<Text>> {
  model = model_of(@plan().outline)
  model.groups.map(group => Set.of(model.all_tests(group.name).map(test => copy test.name)))
}

test "from any row, new limits leave the other groups their tests, and one undo takes them back" (
  seed: u64,
) {
  var rng = random.new(seed)
  problem = random_problem(edit rng, 12)
  before = random_plan(edit rng, problem, 5)
  var screen = Screen.of(before, problem)
  screen.state.app.move_cursor(rng.below(screen.state.app.rows.value.size))
  row = screen.state.app.row()
  :group(at) = row.place() else return
  contents = screen.contents()
  screen.press("e{clear}new\t\t{clear}n<={rng.below(4)}, q<={1 + rng.below(3)}\r")
  if screen.state.dialog is not none {
    expect screen.plan() == before and screen.front().contains("but new needs")
    return
  }

  for other, names in screen.contents() { expect other == at or names == contents[other] }
  expect screen.state.app.row() == :heading(:group(at))
  expect screen.line("Changed")
    .starts_with(
      match before.outline.groups[at].tests.size - screen.plan().outline.groups[at].tests.size {
        0 => "Changed new."
        1 => "Changed new, and took out 1 test."
        count => "Changed new, and took out {count} tests."
      }
    )

  screen.press("u")
  expect screen.plan() == before and screen.state.app.row() == row
}
