// Saving a grouping that was opened with only some of its results.
import random { Rng }
import system { FakeDisk }
import ./problem { Problem, Recording }
import ./samples { random_plan, random_problem }
import ./screen { Screen, escape, grouping, results }

with Fs, Disk, FileInfo, FileControl = FakeDisk.new()

const question = "Erase what has no results?"

// Opens the example's grouping, and closes the notices.
fn open(csv: Str) -> Screen {
  Fs.files["g.json"] = copy grouping
  var screen = Screen.open(Problem.parse(csv), "g.json", 100, 36)
  screen.press("\r")
  screen
}

fn only_the_model() -> Text {
  results.utf8_lossy().lines().map(line => line.split(',').list()[..4].join(",")).join("\n")
}

fn only_five_tests() -> Text { results.utf8_lossy().lines()[..6].join("\n") }

test "intended scores that have no results are only erased at w" {
  var screen = open(only_the_model())
  screen.press("qy")
  expect screen.text.contains(question) and screen.front().contains(" 5 solutions")
  screen.press("y")
  expect screen.text.contains(question)
  screen.press(escape)
  expect screen.state.question is none and not screen.session.has_quit()
  expect Fs.files["g.json"] == grouping and not screen.state.app.needs_rescue()
  screen.press("s")
  expect screen.text.contains(question)
  screen.press("w")
  expect Fs.files["g.json"] == screen.plan().to_json() and not screen.session.has_quit()
  expect screen.plan().intended.keys() == ["model.cpp"]
  screen.press("s")
  expect screen.text.contains("Saved g.json.")
}

test "erasing tests and overwriting another's change each need their own answer" {
  var screen = open(only_five_tests())
  Fs.files["g.json"] = copy "theirs".bytes
  screen.press("so")
  expect screen.text.contains(question) and screen.front().contains(" 9 tests")
  screen.press("ww")
  expect screen.text.contains("Overwrite the file?")
  screen.press(escape)
  expect Fs.files["g.json"] == "theirs"
  screen.press("qy")
  expect screen.text.contains(question)
  screen.press("wo")
  expect screen.session.has_quit() and Fs.files["g.json"] == screen.plan().to_json()
}

test "a new test erases nothing, so saving doesn't ask" {
  var screen = open("{results.utf8_lossy()}new,1,1{",OK 1".repeat(6)}")
  screen.press("s")
  expect screen.text.contains("Saved g.json.")
}

// Leaves out none, some or all of the tests, and none, some or all but one of the solutions.
fn partial_rerun(problem: Problem, edit rng: Rng) -> Problem {
  count = 1 + rng.below(problem.solutions.size)
  odds = [0, 0, 1, 4, 8][rng.below(5)]
  tests = problem.tests.filter(_ => rng.below(8) >= odds).map(test => {
    Frozen.of(Recording { name: test.name, sizes: test.sizes, runs: test.runs[..count] })
  })

  Problem { size_names: problem.size_names, solutions: problem.solutions[..count], tests }
}

// How many times the file has each of these names, whether as a test, a pin or an intended score.
fn mentions(names: [Text]) -> List<Int> {
  names.map(name => Fs.files["g.json"].utf8_lossy().count("\"{name}\""))
}

const key_choices: List<Text> = ["s", "s", "q", "y", "o", "w", "\r", "j", "0", "p", "u", escape]

test "whatever is missing and whatever is pressed, it's only erased by a save that she agreed to" (
  seed: u64,
) {
  var rng = random.new(seed)
  whole = random_problem(edit rng, 8)
  var plan = random_plan(edit rng, whole, 3)
  if rng.below(4) == 0 { plan.pinned.add("stray") }
  rerun = partial_rerun(whole, edit rng)
  tests = (
    whole.tests.map(test => copy test.name) + plan.pinned.keys().filter(name => name == "stray")
  ).filter(name => not rerun.tests.any(test => test.name == name))
  solutions = plan.intended.keys().filter(name => not rerun.solutions.has(name))
  missing = tests + solutions

  Fs.files["g.json"] = plan.to_json().into_bytes()
  before = mentions(missing)
  var screen = Screen.open(rerun, "g.json"), has_agreed = false
  for _ in 0..25 {
    if rng.below(8) == 0 { Fs.files["g.json"].push(' ') }
    Fs.free_bytes = if rng.below(4) == 0 { 0 } else { 1_000_000 }
    key = key_choices[rng.below(key_choices.size)]
    if screen.text.contains(question) {
      expect not missing.is_empty()
      counts = screen.front().words().filter_map(word => word.to_int())
      expect counts == [tests.size, solutions.size].filter(count => count > 0)
      has_agreed = key == "w"
    }

    screen.press(key)
    if has_agreed and screen.text.contains("Saved g.json.") { return }
    expect mentions(missing) == before
    if screen.session.has_quit() { return }

    // Her answer lasts for one save, which may still have to ask about overwriting.
    if not screen.text.contains("Overwrite the file?") { has_agreed = false }
  }

  // She can always save.
  Fs.free_bytes = 1_000_000
  for key in [escape, "s", "w", "o"] { screen.press(key) }
  expect Fs.files["g.json"] == screen.plan().to_json()
}
