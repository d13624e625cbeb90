// Saving a grouping that was opened with only some of its results.
import system { FakeDisk }
import ./problem { Problem }
import ./screen { Screen, escape, grouping, results }

with Fs, Disk, FileInfo, FileControl = FakeDisk.new()

const question = "Erase what has no results?"

// Opens the example's grouping, and closes the notices.
fn open(csv: Str) -> Screen {
  Fs.files["g.json"] = copy grouping
  var screen = Screen.open(Problem.parse(csv), "g.json", 100, 36)
  screen.press("\r")
  screen
}

fn only_the_model() -> Text {
  results.utf8_lossy().lines().map(line => line.split(',').list()[..4].join(",")).join("\n")
}

fn only_five_tests() -> Text { results.utf8_lossy().lines()[..6].join("\n") }

test "intended scores that have no results are only erased at w" {
  var screen = open(only_the_model())
  screen.press("qy")
  expect screen.text.contains(question) and screen.front().contains(" 5 solutions")
  screen.press("y")
  expect screen.text.contains(question)
  screen.press(escape)
  expect screen.state.question is none and not screen.session.has_quit()
  expect Fs.files["g.json"] == grouping and not screen.state.app.needs_rescue()
  screen.press("s")
  expect screen.text.contains(question)
  screen.press("w")
  expect Fs.files["g.json"] == screen.plan().to_json() and not screen.session.has_quit()
  expect screen.plan().intended.keys() == ["model.cpp"]
  screen.press("s")
  expect screen.text.contains("Saved g.json.")
}

test "erasing tests and overwriting another's change each need their own answer" {
  var screen = open(only_five_tests())
  Fs.files["g.json"] = copy "theirs".bytes
  screen.press("so")
  expect screen.text.contains(question) and screen.front().contains(" 9 tests")
  screen.press("ww")
  expect screen.text.contains("Overwrite the file?")
  screen.press(escape)
  expect Fs.files["g.json"] == "theirs"
  screen.press("qy")
  expect screen.text.contains(question)
  screen.press("wo")
  expect screen.session.has_quit() and Fs.files["g.json"] == screen.plan().to_json()
}

test "a new test erases nothing, so saving doesn't ask" {
  var screen = open("{results.utf8_lossy()}new,1,1{",OK 1".repeat(6)}")
  screen.press("s")
  expect screen.text.contains("Saved g.json.")
}
