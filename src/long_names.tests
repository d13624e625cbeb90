// What can still be read on the screen when names and paths are long.
import io
import system { FakeDisk }
import ./problem { Problem }
import ./screen { Screen, end, grouping, results }

with Fs, Disk, FileInfo, FileControl = FakeDisk.new()

const long_test = "data/secret/group3/017-random-large-01"
const quadratic = "submissions/time_limit_exceeded/quadratic.cpp"
const cubic = "submissions/time_limit_exceeded/cubic.py"

const subtasks = `
  {"groups": [
    {"name": "Subtask 1 (brute force)", "points": 20, "limits": {"n": 10}},
    {"name": "full", "points": 80, "tests": ["data/secret/group3/017-random-large-01"]}
  ]}
  `

// A problem whose files are named as in a contest's package, with its one test selected.
fn package_screen(columns: Int = 80) -> Screen {
  problem = Problem.parse("test,size:n,{quadratic},{cubic}\n{long_test},200000,TL 2000,TL 1999")
  Fs.files["g.json"] = copy subtasks.bytes
  var screen = Screen.open(problem, "g.json", columns)
  screen.press("jj")
  screen
}

test "a failed save says why, and that Ctrl-C keeps a copy, until the next key" {
  path: Path = "contests/2027/regional/day-1/problem-c-range-sums/testdata/grouping.json"
  Fs.files[path.display()] = copy grouping
  var screen = Screen.open(Problem.parse(results.utf8_lossy()), path)
  screen.press("{end}4")
  io.remove_tree("contests")
  screen.press("s")
  expect screen.text.lines().last_items(2) == [
    "Not saved: contests/2027/regional/day-1/problem-c-range-sums/testdata/",
    "grouping.json: no such file or folder. Ctrl-C quits and keeps a copy.",
  ]

  screen.press("k")
  expect not screen.text.contains("Not saved")
  expect screen.text.lines()[23].starts_with("? help") and screen.text.lines()[23].ends_with("quit")
}

test "a refused move gives the size and the limit, and so does the list of places" {
  var screen = package_screen(each(80, 160))
  before = screen.plan()
  screen.press("1")
  expect screen.plan() == before
  expect screen.text.contains("n = 200000") and screen.text.contains("n <= 10.")
  screen.press("m")
  expect screen.selection.contains("n = 200000") and screen.selection.contains("n <= 10)")
}

test "the line about a test keeps the verdict and the time" {
  var screen = package_screen()
  screen.press("l")
  expect screen.line(" gets ")
    == "…roup3/017-random-large-01 n=2e5: …e_limit_exceeded/cubic.py gets TL in 1999 ms."
}
