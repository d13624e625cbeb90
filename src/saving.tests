// Saving and quitting: what counts as unsaved, and the questions about overwriting and erasing.
import random { Rng }
import system { FakeDisk }
import ./examples { Files, example, rerun_example }
import ./opening { open_plan }
import ./problem { Problem, Recording }
import ./samples { random_plan, random_problem }
import ./screen { Screen, after, escape, squeezed }

with Fs, Disk, FileInfo, FileControl = FakeDisk.new()

test "the title says whether the plan differs from the file" {
  var screen = after("j0")
  expect screen.text.contains("(unsaved)") and Fs.files["g.json"] == example.grouping
  screen.press("u")
  expect not screen.text.contains("(unsaved)")
  screen.press("rs")
  expect not screen.text.contains("(unsaved)") and Fs.files["g.json"] == screen.plan().to_json()
  screen.press("u")
  expect screen.text.contains("(unsaved)")
}

test "an edit that's undone after a save is an unsaved edit" {
  expect not after(each("", "j0u", "j0s", "j0sur")).state.app.needs_rescue()
  expect after(each("j0", "j0ur", "j0su", "j00su", "j0usr")).state.app.needs_rescue()
}

test "adjustments to changed results are unsaved, but aren't her edits" {
  var app = App.new(Screen().state.app.problem.value, Screen().plan(), is_adjusted: true)
  expect app.is_unsaved and not app.needs_rescue()
  app.drop_offered()
  expect app.needs_rescue()
  app.undo()
  expect app.is_unsaved and not app.needs_rescue()
}

test "q asks first only if there's something to save" {
  expect after("q").session.has_quit() and not after("j0q{escape}").session.has_quit()
  expect after("j0qn").session.has_quit() and Fs.files["g.json"] == example.grouping
  screen = after("j0qy")
  expect screen.session.has_quit() and Fs.files["g.json"] == screen.plan().to_json()
}

test "a save that fails says so, and doesn't quit" {
  var screen = after("j0")
  Fs.free_bytes = 0
  screen.press("qy")
  expect screen.text.contains("Not saved: g.json") and screen.text.contains("(unsaved)")
  expect not screen.session.has_quit() and Fs.files["g.json"] == example.grouping
}

test "another program's change is only overwritten at o, even after a failed save" {
  var screen = after("j0")
  if each(false, true) {
    Fs.syncs_before_failure = 1
    screen.press("s")
    Fs.syncs_before_failure = none
  }

  Fs.files["g.json"] = copy "theirs".bytes
  screen.press("qyyy\r")
  expect screen.text.contains("Overwrite the file?")
  screen.press(escape)
  expect screen.state.question is none and screen.text.contains("(unsaved)")
  expect not screen.session.has_quit() and Fs.files["g.json"] == "theirs"
  screen.press("qyo")
  expect screen.session.has_quit() and Fs.files["g.json"] == screen.plan().to_json()
}

test "saved work that's been replaced isn't called saved, once a save has found that out" {
  var screen = after("j0s")
  Fs.files["g.json"] = copy example.grouping.bytes
  screen.press("s{escape}")
  expect screen.text.contains("(unsaved)")
  screen.press("q")
  expect screen.text.contains("Save before quitting?") and not screen.session.has_quit()
}

test "whichever step of a save fails, the plan isn't called saved unless the file has it" {
  var screen = after("j0")
  Fs.syncs_before_failure = each(0..4)
  screen.press("s")
  Fs.syncs_before_failure = none
  screen.press(each("", "u", "0"))
  if not screen.text.contains("(unsaved)") {
    expect open_plan(Fs.files["g.json"], screen.state.app.problem.value).plan == screen.plan()
  }

  // Nobody else has changed the file, so there's nothing to ask.
  screen.press("s")
  expect screen.text.contains("Saved g.json.") and Fs.files["g.json"] == screen.plan().to_json()
}

fn Screen.would_reopen(self) -> Bool {
  (plan, _) = GroupingFile.open("g.json").plan(@state.app.problem.value) catch _ { return false }
  plan == @plan()
}

type Mishap = nothing | replaced | emptied | removed
type DiskFault = nothing | full | first_sync | second_sync

test "whatever a save meets, leaving asks or keeps a copy unless the file gives the plan back" {
  // A file that names a missing test is adjusted as it's read, and w agrees to erase that test.
  var screen = Screen(example.change_grouping("wide-l", each("wide-l", "missing")), 80, 40)
  screen.press("{escape}{each("", "j0", "j0sw")}")
  match each(Mishap.all) {
    :nothing => {}
    :replaced => Fs.files["g.json"] = copy `{"groups": []}`.bytes
    :emptied => Fs.files["g.json"] = []
    :removed => _ = Fs.files.swap_remove("g.json")
  }

  match each(DiskFault.all) {
    :nothing => {}
    :full => Fs.free_bytes = 0
    :first_sync => Fs.syncs_before_failure = 0
    :second_sync => Fs.syncs_before_failure = 1
  }

  for keys in ["sw{escape}", "u", "r"] {
    screen.press(keys)
    app = screen.state.app
    expect screen.would_reopen() or (app.is_unsaved and app.needs_rescue())
  }
}

const erase_question = "Erase what has no results?"

test "intended scores that have no results are only erased at w" {
  only_the_model = example.results.lines().map(line => line.split(',').list()[..4].join(","))
  var screen = Screen(Files { ..example, results: only_the_model.join("\n") })
  screen.press("\rqy")
  expect screen.text.contains(erase_question) and screen.front().contains(" 5 solutions")
  screen.press("y")
  expect screen.text.contains(erase_question)
  screen.press(escape)
  expect screen.state.question is none and not screen.session.has_quit()
  expect Fs.files["g.json"] == example.grouping and not screen.state.app.needs_rescue()
  screen.press("s")
  expect screen.text.contains(erase_question)
  screen.press("w")
  expect Fs.files["g.json"] == screen.plan().to_json() and not screen.session.has_quit()
  expect screen.plan().intended.keys() == ["model.cpp"]
  screen.press("s")
  expect screen.text.contains("Saved g.json.")
}

test "erasing tests and overwriting another's change each need their own answer" {
  only_five_tests = example.results.lines()[..6]
  var screen = Screen(Files { ..example, results: only_five_tests.join("\n") })
  Fs.files["g.json"] = copy "theirs".bytes
  screen.press("\rso")
  expect screen.text.contains(erase_question) and screen.front().contains(" 9 tests")
  screen.press("ww")
  expect screen.text.contains("Overwrite the file?")
  screen.press(escape)
  expect Fs.files["g.json"] == "theirs"
  screen.press("qy")
  expect screen.text.contains(erase_question)
  screen.press("wo")
  expect screen.session.has_quit() and Fs.files["g.json"] == screen.plan().to_json()
}

test "the question counts a test that's only pinned, and counts tests and solutions apart" {
  var screen = Screen(rerun_example)
  screen.press("\rs")
  expect squeezed(screen.front()).contains("The file names 2 tests and 1 solution with no results.")
}

test "a new test erases nothing, so saving doesn't ask" {
  var screen = Screen(Files { ..example, results: "{example.results}new,1,1{",OK 1".repeat(6)}" })
  screen.press("\rs")
  expect screen.text.contains("Saved g.json.")
}

// Leaves out none, some or all of the tests, and none, some or all but one of the solutions.
fn partial_rerun(problem: Problem, edit rng: Rng) -> Problem {
  count = 1 + rng.below(problem.solutions.size)
  odds = [0, 0, 1, 4, 8][rng.below(5)]
  tests = problem.tests.filter(_ => rng.below(8) >= odds).map(test => {
    Frozen.of(Recording { name: test.name, sizes: test.sizes, runs: test.runs[..count] })
  })

  Problem { size_names: problem.size_names, solutions: problem.solutions[..count], tests }
}

// How many times the file has each of these names, whether as a test, a pin or an intended score.
fn mentions(file: [u8], names: [Text]) -> List<Int> {
  names.map(name => file.utf8_lossy().count("\"{name}\""))
}

const key_choices: List<Text> = ["s", "s", "q", "y", "o", "w", "\r", "j", "0", "p", "u", escape]

test "whatever is missing and whatever is pressed, it's only erased by a save that she agreed to" (
  seed: u64,
) {
  var rng = random.new(seed)
  whole = random_problem(edit rng, 8)
  var plan = random_plan(edit rng, whole, 3)
  if rng.below(4) == 0 { plan.pinned.add("stray") }
  rerun = partial_rerun(whole, edit rng)
  tests = (
    whole.tests.map(test => copy test.name) + plan.pinned.keys().filter(name => name == "stray")
  ).filter(name => not rerun.tests.any(test => test.name == name))
  solutions = plan.intended.keys().filter(name => not rerun.solutions.has(name))
  missing = tests + solutions

  var screen = Screen.of(plan, rerun, 80, 24), has_agreed = false
  before = mentions(plan.to_json(), missing)
  for _ in 0..25 {
    if rng.below(8) == 0 { Fs.files["g.json"].push(' ') }
    Fs.free_bytes = if rng.below(4) == 0 { 0 } else { 1_000_000 }
    key = key_choices[rng.below(key_choices.size)]
    if screen.text.contains(erase_question) {
      expect not missing.is_empty()
      counts = screen.front().words().filter_map(word => word.to_int())
      expect counts == [tests.size, solutions.size].filter(count => count > 0)
      has_agreed = key == "w"
    }

    screen.press(key)
    if has_agreed and screen.text.contains("Saved g.json.") { return }
    expect mentions(Fs.files["g.json"], missing) == before
    if screen.session.has_quit() { return }

    // Her answer lasts for one save, which may still have to ask about overwriting.
    if not screen.text.contains("Overwrite the file?") { has_agreed = false }
  }

  // She can always save.
  Fs.free_bytes = 1_000_000
  for key in [escape, "s", "w", "o"] { screen.press(key) }
  expect Fs.files["g.json"] == screen.plan().to_json()
}
