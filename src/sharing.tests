// Tests that are in several groups, on a problem with two subtasks that can't include each other.
import system { FakeDisk }
import ./examples { overlapping, subtasks }
import ./problem { Problem }
import ./screen { Screen, end, escape, squeezed }

with Fs, Disk, FileInfo, FileControl = FakeDisk.new()

// The rows of the outline that are about this test, squeezed.
fn Screen.rows_of(self, name: Str) -> List<Text> {
  rows = @text.lines().filter(line => line.starts_with("  ") and line.contains(" {name} "))
  rows.map(row => squeezed(row))
}

test "a shared test is offered and dropped once, and its pin shows on each row" {
  var screen = Screen(overlapping)
  screen.press("x")
  expect screen.front().contains("low-n: small") and screen.front().count("small") == 1
  expect screen.text.contains("Drop 1 test ") and screen.text.contains("from 5.320 s to 5.260 s")
  screen.press("y")
  expect screen.places() == ["tiny many", "tiny long", "huge", "small"]
  expect screen.scores() == [100, 20, 30, 0] and screen.text.contains("Dropped 1 test to Unused.")
  screen.press("ujjjjjjpx")
  expect screen.rows_of("small") == List.filled(2, "* small n=900 q=10 · · · · pinned")
  expect screen.text.contains("No test is offered for removal.")
}

test "a move takes one row to a group, or every row to Unused" {
  var screen = Screen(overlapping)
  screen.press(each("j2", "jmj\r"))
  expect screen.text.contains("It's already in few-q.")
    and screen.plan() == Screen(overlapping).plan()
  screen.press("{escape}3")
  expect screen.places() == ["small many", "tiny small long", "huge tiny", ""]
  expect screen.line("D  edge") == "D edge 0 - 2.044 s many, tiny"
  screen.press("ujjjj0")
  expect screen.places() == ["small many", "small long", "huge", "tiny"]
  expect screen.scores() == [100, 20, 30, 30] and screen.line("2 few-q").ends_with("30? 2 tests")
  screen.press("ujjji \rkkkkd")
  expect screen.places() == ["tiny small many", "huge", "long"]
}

test "n visits each row that stops a solution, and the table names the test once" {
  var screen = Screen(overlapping)
  expect screen.line("D  edge") == "D edge 0 - 0.004 s tiny"
  screen.press("h")
  for row in [1, 5, 1] {
    screen.press("n")
    expect screen.state.app.cursor == row
  }
}

test "a group's explanation counts a test once" {
  var screen = Screen(overlapping.change_grouping(`["huge"]`, `["huge", "tiny"]`))
  screen.state.app.go_to(:heading(:group(2)))
  screen.press("")
  expect screen.text.contains("full has 5 tests, 4 of them from low-n, few-q.")
}

test "c puts a test in a second group, where it stops a solution at no cost in time" {
  var screen = Screen(subtasks)
  expect screen.scores() == [100, 20, 30, 30] and screen.text.contains("judging 5.720 s")
  expect screen.line("2 few-q").ends_with(" 30 ✗ 30 30? 1 test") and screen.text.count("0?") == 1
  screen.press("jjjjh")
  expect screen.text.contains("edge earns 30 points, but fails tiny, which fits.")
  screen.press("kkkc")
  expect screen.front().lines()[..3].map(line => copy line.trim())
    == ["[x] 1 low-n", "[ ] 2 few-q", "[ ] 3 full"]
  screen.press("j ")
  expect screen.selection.contains("[x] 2 few-q")
  expect screen.line("Added") == "Added tiny to few-q. D 30 → 0."
  screen.press("\r")
  expect screen.places() == ["tiny small many", "long tiny", "huge", ""]
  expect screen.rows_of("tiny")
    == ["tiny n=1 q=1 · · · RE catches D", "tiny n=1 q=1 · · · RE! catches D"]
  expect screen.line("D  edge") == "D edge 0 - 0.404 s tiny" and not screen.text.contains("0?")
  expect screen.text.contains("judging 5.720 s")
}

test "c refuses a group that's too tight, and stays on its test as that comes and goes" {
  var screen = Screen(subtasks)
  screen.press("jjjcj ")
  expect screen.selection.contains("[ ] 2 few-q  (many has q = 200000, but few-q needs q <= 10)")
  expect screen.plan() == Screen(subtasks).plan()
  screen.press("k ")
  expect screen.places() == ["tiny small", "long", "huge", "many"]
  expect screen.text.contains("Groups that have many")
  screen.press("jj {each("\r", escape)}")
  expect screen.places() == ["tiny small", "long", "huge many", ""] and screen.state.dialog is none
  expect screen.selection.contains("many")
  screen.press("uu")
  expect screen.plan() == Screen(subtasks).plan()
}

test "c follows its test into a folded place, and past a row that's added above it" {
  var screen = Screen(overlapping)
  screen.press("{end} ")
  screen.state.app.go_to(:test(:group(1), 0))
  screen.press("c ")
  expect screen.state.app.row() == :test(:group(1), 0)
  screen.press(" j ")
  expect screen.state.app.row() == :test(:group(0), 2)
  screen.press("k \r")
  expect screen.state.app.row() == :test(:unused, 0) and screen.selection.contains("tiny")
}

test "c needs a group to list" {
  var screen = Screen.open(Problem.parse(subtasks.results), "new.json")
  screen.press("jc")
  expect screen.state.dialog is none and screen.text.lines()[23] == "There are no groups yet."
}

test "a test that one group needs is kept in the others too" {
  var screen = Screen(overlapping)
  screen.press("aextra\t0\r")
  screen.state.app.go_to(:test(:group(0), 1))
  screen.press("cjjj \rx")
  expect screen.text.contains("No test is offered for removal.")
  expect screen.rows_of("small") == ["kept elsewhere", "kept elsewhere", "keeps group"].map(
    note => "small n=900 q=10 · · · · {note}"
  )
  expect screen.text.contains("It catches nothing new here, but it's kept for another group.")
  expect screen.text.contains("judging 5.360 s")
}

test "F shares the tests that fit a group, which has its own order for them" {
  var screen = Screen(subtasks)
  screen.press("jjjjF")
  expect screen.places() == ["tiny small many", "long tiny small", "huge", ""]
  expect screen.line("Added") == "Added 2 tests to few-q. D 30 → 0."
  expect screen.text.contains("judging 5.720 s")
  filled = screen.plan()
  for (keys, name) in [("F", "few-q"), ("jjjjF", "full")] {
    screen.press(keys)
    expect screen.text.contains("No other group has a new test that fits {name}.")
    expect screen.plan() == filled
  }

  screen.press("u")
  expect screen.plan() == Screen(subtasks).plan()
  screen.press("rkkkJJsq")
  expect screen.session.has_quit()
  reopened = screen.reopened()
  expect reopened.plan() == screen.plan() and reopened.state.dialog is none
  expect reopened.table_column(4) == ["0.761", "2.222", "2.333", "0.004"]
  expect reopened.text.contains("judging 5.320 s")
  expect reopened.plan() == Screen(overlapping).plan()
}
