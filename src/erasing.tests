// Saving a grouping that was opened with only some of its results.
import random { Rng }
import system { FakeDisk }
import ./examples { Files, example }
import ./problem { Problem, Recording }
import ./samples { random_plan, random_problem }
import ./screen { Screen, escape }

with Fs, Disk, FileInfo, FileControl = FakeDisk.new()

const question = "Erase what has no results?"

test "intended scores that have no results are only erased at w" {
  only_the_model = example.results.lines().map(line => line.split(',').list()[..4].join(","))
  var screen = Screen(Files { ..example, results: only_the_model.join("\n") })
  screen.press("\rqy")
  expect screen.text.contains(question) and screen.front().contains(" 5 solutions")
  screen.press("y")
  expect screen.text.contains(question)
  screen.press(escape)
  expect screen.state.question is none and not screen.session.has_quit()
  expect Fs.files["g.json"] == example.grouping and not screen.state.app.needs_rescue()
  screen.press("s")
  expect screen.text.contains(question)
  screen.press("w")
  expect Fs.files["g.json"] == screen.plan().to_json() and not screen.session.has_quit()
  expect screen.plan().intended.keys() == ["model.cpp"]
  screen.press("s")
  expect screen.text.contains("Saved g.json.")
}

test "erasing tests and overwriting another's change each need their own answer" {
  only_five_tests = example.results.lines()[..6]
  var screen = Screen(Files { ..example, results: only_five_tests.join("\n") })
  Fs.files["g.json"] = copy "theirs".bytes
  screen.press("\rso")
  expect screen.text.contains(question) and screen.front().contains(" 9 tests")
  screen.press("ww")
  expect screen.text.contains("Overwrite the file?")
  screen.press(escape)
  expect Fs.files["g.json"] == "theirs"
  screen.press("qy")
  expect screen.text.contains(question)
  screen.press("wo")
  expect screen.session.has_quit() and Fs.files["g.json"] == screen.plan().to_json()
}

test "a new test erases nothing, so saving doesn't ask" {
  var screen = Screen(Files { ..example, results: "{example.results}new,1,1{",OK 1".repeat(6)}" })
  screen.press("\rs")
  expect screen.text.contains("Saved g.json.")
}

// Leaves out none, some or all of the tests, and none, some or all but one of the solutions.
fn partial_rerun(problem: Problem, edit rng: Rng) -> Problem {
  count = 1 + rng.below(problem.solutions.size)
  odds = [0, 0, 1, 4, 8][rng.below(5)]
  tests = problem.tests.filter(_ => rng.below(8) >= odds).map(test => {
    Frozen.of(Recording { name: test.name, sizes: test.sizes, runs: test.runs[..count] })
  })

  Problem { size_names: problem.size_names, solutions: problem.solutions[..count], tests }
}

// How many times the file has each of these names, whether as a test, a pin or an intended score.
fn mentions(file: [u8], names: [Text]) -> List<Int> {
  names.map(name => file.utf8_lossy().count("\"{name}\""))
}

const key_choices: List<Text> = ["s", "s", "q", "y", "o", "w", "\r", "j", "0", "p", "u", escape]

test "whatever is missing and whatever is pressed, it's only erased by a save that she agreed to" (
  seed: u64,
) {
  var rng = random.new(seed)
  whole = random_problem(edit rng, 8)
  var plan = random_plan(edit rng, whole, 3)
  if rng.below(4) == 0 { plan.pinned.add("stray") }
  rerun = partial_rerun(whole, edit rng)
  tests = (
    whole.tests.map(test => copy test.name) + plan.pinned.keys().filter(name => name == "stray")
  ).filter(name => not rerun.tests.any(test => test.name == name))
  solutions = plan.intended.keys().filter(name => not rerun.solutions.has(name))
  missing = tests + solutions

  var screen = Screen.of(plan, rerun, 80, 24), has_agreed = false
  before = mentions(plan.to_json(), missing)
  for _ in 0..25 {
    if rng.below(8) == 0 { Fs.files["g.json"].push(' ') }
    Fs.free_bytes = if rng.below(4) == 0 { 0 } else { 1_000_000 }
    key = key_choices[rng.below(key_choices.size)]
    if screen.text.contains(question) {
      expect not missing.is_empty()
      counts = screen.front().words().filter_map(word => word.to_int())
      expect counts == [tests.size, solutions.size].filter(count => count > 0)
      has_agreed = key == "w"
    }

    screen.press(key)
    if has_agreed and screen.text.contains("Saved g.json.") { return }
    expect mentions(Fs.files["g.json"], missing) == before
    if screen.session.has_quit() { return }

    // Her answer lasts for one save, which may still have to ask about overwriting.
    if not screen.text.contains("Overwrite the file?") { has_agreed = false }
  }

  // She can always save.
  Fs.free_bytes = 1_000_000
  for key in [escape, "s", "w", "o"] { screen.press(key) }
  expect Fs.files["g.json"] == screen.plan().to_json()
}
