// The keys that act on the outline at once, with no dialog. These tests start from the example.
import system { FakeDisk }
import ./examples { example }
import ./groups { Group }
import ./opening { Opened, open_plan }
import ./screen { Screen, after, clear, down, end, escape }

with Fs, Disk, FileInfo, FileControl = FakeDisk.new()

test "the cursor stays within the outline" {
  expect after("kkj{down}").selection.contains("sample-2")
  expect after("{end}jj").selection.contains("wide-l")
}

test "a group folds from any of its rows" {
  var screen = after("jj ")
  expect screen.selection.contains("▸ 1 samples") and not screen.text.contains("sample-2")
  screen.press("\r")
  expect screen.text.contains("sample-2")
}

test "n goes to the test that stops a solution, even in a folded group" {
  screen = after("{"j".repeat(8)} hn")
  expect screen.selection.contains("zigzag-m")
  expect screen.text.contains("zigzag-m n=5000 q=5000: greedy.cpp gets WA in 6 ms.")
  expect screen.text.contains("Only this test keeps greedy.cpp out of medium.")
  expect after("lllnn").text.contains("It's the first to catch brute.py.")
  expect after("n").selection.contains("1 samples")
}

test "n goes round all the tests that stop a solution" {
  // Once full no longer includes medium, D is stopped in both.
  var screen = after("{"j".repeat(13)}i \rlll")
  for name in ["random-m", "random-l1", "random-m"] {
    screen.press("n")
    expect screen.selection.contains(name)
  }
}

test "after a move, the cursor is on the next test that was left behind" {
  expect after("{end}k2").selection.contains("wide-l")
  expect after("{end}4").selection.contains("zigzag-s")
  expect after("j00").selection.contains("1 samples")
}

test "a test that's too large for a group is refused" {
  screen = after("{end}3")
  expect screen.line("Can't") == "Can't move it: wide-l has n = 200000, but medium needs n <= 5000."
  expect screen.plan() == Screen().plan() and screen.selection.contains("wide-l")
  expect not after("{end}3k").text.contains("Can't")
}

test "a key that doesn't apply says why" {
  expect after("2").text.contains("Select a test first.")
  expect after("c").text.contains("Select a test first.")
  expect after("j5").text.contains("There's no group 5.")
  expect after("j1").text.contains("It's already in samples.")
  expect after("{end}{each("f", "F")}").text.contains("Select a group first.")
  expect after("f").text.contains("No unused test fits samples.")
  expect after("u").text.contains("Nothing to undo.")
    and after("r").text.contains("Nothing to redo.")
}

test "reordering changes which test catches a solution, and the time" {
  screen = after("lllnJ")
  expect screen.selection.contains("random-m") and screen.line("random-m ").ends_with("nothing new")
  expect screen.line("zigzag-m ").ends_with("catches D F")
  expect screen.line("Moved") == "Moved random-m down. Judging -0.006 s."
  expect after("lllnJ\x1b[1;2A").plan() == Screen().plan()
}

test "the arrows go round the solutions, Shift-Down reorders, and Home goes to the top" {
  var screen = Screen()
  screen.press("\x1b[C")
  expect screen.text.contains("sqrt.cpp passes every one")
  screen.press("\x1b[D\x1b[D")
  expect screen.text.contains("greedy.cpp passes every one")
  screen.press("n\x1b[1;2B")
  expect screen.line("Moved") == "Moved zigzag-m down. Judging -0.003 s."
  expect screen.places()[2] == "random-m heavy-m zigzag-m"
  screen.press("\x1b[H")
  expect screen.selection.contains("1 samples")
}

test "a test isn't reordered out of its group, nor a group above one that it includes" {
  expect after(each("jK", "jjJ", "K", "J", "jjjK", "jjjjJ", "{end}J")).plan() == Screen().plan()
  expect after("J").line("Can't") == "Can't put small above samples: small includes it."
}

test "f fills a group with the unused tests that fit" {
  expect after("jjjf").line("Added").starts_with("Added 1 test to small. F 20 → 0.")
}

test "undo and redo go through the changes, and a new change ends redo" {
  var screen = after("{end}42uu")
  expect screen.plan() == Screen().plan() and screen.selection.contains("wide-l")
  screen.press("rr")
  expect screen.plan() == after("{end}42").plan()
  screen.press("u3r")
  expect screen.text.contains("Nothing to redo.")
}

test "d deletes a group from its heading, unless another includes it" {
  expect after("d").text.contains("Can't delete samples: small includes it.")
  expect after("jd").text.contains("Select a group's heading first.")
  screen = after("{"j".repeat(13)}d")
  expect screen.selection.contains("0 Unused") and screen.line("0 Unused").ends_with("6 tests")
}

test "a problem with no tests can have a group, which is earned and saved" {
  var screen = Screen.open(Problem.parse("test,size:n,model"), "g.json", 100, 36)
  screen.press("ag\t5\r")
  expect screen.scores() == [5]
  screen.press("f")
  expect screen.text.contains("No unused test fits g.")
  screen.press("x")
  expect screen.text.contains("No test is offered for removal.")
  screen.press("s")
  expect screen.reopened().plan().outline.groups == [Group { name: "g", points: 5 }]
}

// Whole answers are among the keys, since single letters would seldom fill in a form.
const key_choices: List<Text> = [
  "j",
  "jjj",
  "k",
  "h",
  "l",
  " ",
  "n",
  "0",
  "1",
  "2",
  "3",
  "4",
  "5",
  "J",
  "K",
  "f",
  "F",
  "d",
  "p",
  "u",
  "r",
  "x",
  "xy",
  "m",
  "c",
  "cj ",
  "i",
  "e",
  "t",
  "s",
  "?",
  "\r",
  "\t",
  "anew\t5\r",
  "atiny\t5\tn<=60\r",
  escape,
  end,
  down,
  clear,
]

test "any keys, on any size of screen, leave a plan that reads back" (
  choices: List<u8>,
  columns: u8,
  rows: u8,
) {
  var screen = Screen(example, columns % 100, rows % 40)
  for choice in choices.first_items(40) { screen.press(key_choices[choice % key_choices.size]) }

  app = screen.state.app
  expect open_plan(screen.plan().to_json(), app.problem.value) == Opened { plan: screen.plan() }
  expect app.report.outline == app.plan.outline
}
