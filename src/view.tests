// These tests start from the example.
import random
import system { FakeDisk }
import ./examples { Files, example }
import ./groups { Group }
import ./plan { LeftOut, Plan }
import ./screen { Screen, after, clear, down, end, escape, squeezed }

with Fs, Disk, FileInfo, FileControl = FakeDisk.new()

test "the cursor stays within the outline" {
  expect after("kkj{down}").selection.contains("sample-2")
  expect after("{end}jj").selection.contains("wide-l")
}

test "a group folds from any of its rows" {
  var screen = after("jj ")
  expect screen.selection.contains("▸ 1 samples") and not screen.text.contains("sample-2")
  screen.press("\r")
  expect screen.text.contains("sample-2")
}

test "n goes to the test that stops a solution, even in a folded group" {
  screen = after("{"j".repeat(8)} hn")
  expect screen.selection.contains("zigzag-m")
  expect screen.text.contains("zigzag-m n=5000 q=5000: greedy.cpp gets WA in 6 ms.")
  expect screen.text.contains("Only this test keeps greedy.cpp out of medium.")
  expect after("lllnn").text.contains("It's the first to catch brute.py.")
  expect after("n").selection.contains("1 samples")
}

test "n goes round all the tests that stop a solution" {
  // Once full no longer includes medium, D is stopped in both.
  var screen = after("{"j".repeat(13)}i \rlll")
  for name in ["random-m", "random-l1", "random-m"] {
    screen.press("n")
    expect screen.selection.contains(name)
  }
}

test "after a move, the cursor is on the next test that was left behind" {
  expect after("{end}k2").selection.contains("wide-l")
  expect after("{end}4").selection.contains("zigzag-s")
  expect after("j00").selection.contains("1 samples")
}

test "a test that's too large for a group is refused" {
  screen = after("{end}3")
  expect screen.line("Can't") == "Can't move it: wide-l has n = 200000, but medium needs n <= 5000."
  expect screen.plan() == Screen().plan() and screen.selection.contains("wide-l")
  expect not after("{end}3k").text.contains("Can't")
}

test "a key that doesn't apply says why" {
  expect after("2").text.contains("Select a test first.")
  expect after("c").text.contains("Select a test first.")
  expect after("j5").text.contains("There's no group 5.")
  expect after("j1").text.contains("It's already in samples.")
  expect after("{end}{each("f", "F")}").text.contains("Select a group first.")
  expect after("f").text.contains("No unused test fits samples.")
  expect after("u").text.contains("Nothing to undo.")
    and after("r").text.contains("Nothing to redo.")
}

test "reordering changes which test catches a solution, and the time" {
  screen = after("lllnJ")
  expect screen.selection.contains("random-m") and screen.line("random-m ").ends_with("nothing new")
  expect screen.line("zigzag-m ").ends_with("catches D F")
  expect screen.line("Moved") == "Moved random-m down. Judging -0.006 s."
  expect after("lllnJ\x1b[1;2A").plan() == Screen().plan()
}

test "a test isn't reordered out of its group, nor a group above one that it includes" {
  expect after(each("jK", "jjJ", "K", "J", "jjjK", "jjjjJ", "{end}J")).plan() == Screen().plan()
  expect after("J").line("Can't") == "Can't put small above samples: small includes it."
}

test "f fills a group with the unused tests that fit" {
  expect after("jjjf").line("Added").starts_with("Added 1 test to small. F 20 → 0.")
}

test "undo and redo go through the changes, and a new change ends redo" {
  var screen = after("{end}42uu")
  expect screen.plan() == Screen().plan() and screen.selection.contains("wide-l")
  screen.press("rr")
  expect screen.plan() == after("{end}42").plan()
  screen.press("u3r")
  expect screen.text.contains("Nothing to redo.")
}

test "a group is added from a form, whose letters aren't shortcuts" {
  screen = after("aquad\t15\tn<=60\rf")
  expect screen.selection.contains("5 quad") and screen.state.dialog is none
  expect screen.line("5 quad") == "▾ 5 quad 15 pts n≤60 15 15 15 15 15 ✗ 1 test"
  expect after("aquad\t15\r").line("5 quad").ends_with("15 15? 15? 15? 15? 15? no own tests!")
  expect after("aquad\t15{escape}").plan() == Screen().plan()
}

test "Alt-D and Alt-F neither close a form nor act on the outline" {
  var screen = Screen()
  screen.press("{"j".repeat(13)}e set\x1bd\x1bf")
  expect screen.state.dialog is some(:group_settings(_, form)) and form.name == "full set"
  screen.press("\r")
  groups = Screen().plan().outline.groups
  expect screen.plan().outline.groups == groups[..3] + [Group { ..groups[3], name: "full set" }]
  screen.press("u{"k".repeat(10)}\x1bd\x1bfjj\x1b0")
  expect screen.selection.contains("single") and screen.plan() == Screen().plan()
  screen.press("e{escape}j")
  expect screen.state.dialog is none and screen.selection.contains("random-s1")
}

test "a form stays open until it's right" {
  var screen = after("jjje\t\t{clear}n<=7\r")
  expect screen.text.contains("Not allowed: sample-2 has n = 8, but small needs n <= 7.")
  screen.press("x\r")
  expect screen.text.contains("Not yet: write limits like") and screen.plan() == Screen().plan()
  screen.press("{clear}n<=1e3\r")
  expect screen.state.dialog is none
    and screen.line("2 small").starts_with("▾ 2 small 20 pts n≤1000 20")
}

test "a size loads exactly when it has no <, and a limit on it can be entered in the form" {
  code = each(List.filled_by(0xa1, at => Int(at)) + [0x2028, 0x2029])
  name = "n{Char.of(u32(code)) else panic("it's a character")}max"
  problem = Problem { size_names: [name], solutions: ["model"], tests: [] }
  var screen = Screen.open(problem, "new.json")

  // It's pasted, since keys such as Tab do something else.
  screen.press("asmall\t1\t\x1b[200~{name}<=5\x1b[201~\r")
  can_be_limited = screen.plan().outline.groups.any(group => group.limits.get(name) == 5)
  heading = "test,\"size:{name.replace("\"", "\"\"")}\",model"
  if can_be_limited and not name.has('<') {
    expect Problem.parse(heading) == problem
  } else {
    expect Problem.parse(heading) fails _
  }
}

test "inclusions are switched on and off" {
  var screen = after("{"j".repeat(13)}i")
  expect screen.text.contains("[ ] small  (inherited through another)")
  screen.press(" k \r")
  expect screen.plan().outline.groups[3].includes == [1] and screen.state.dialog is none
  expect screen.selection.contains("4 full")
  expect after("i").text.contains("A group can only include groups above it.")
}

test "a group can't include one whose tests are too large for it" {
  screen = after("atiny\t5\tn<=100\ri ")
  expect screen.text.contains("Can't include it: random-m has n = 5000, but tiny needs n <= 100.")
  expect screen.plan().outline.groups[4].includes.is_empty()
}

test "m lists the places, with the limit that keeps the test out of each" {
  var screen = after("{end}m")
  expect screen.text.contains("small  (wide-l has n = 200000, but small needs n <= 100)")
  screen.press("\r")
  expect screen.state.dialog is not none and screen.plan() == Screen().plan()
  screen.press("jjj\r")
  expect screen.state.dialog is none and screen.plan() == after("{end}4").plan()
  expect after("jmjjjj\r").plan() == after("j0").plan()
}

test "m tells a group named Unused from the unused tests" {
  var screen = Screen(example, 80, 24)
  screen.press("aUnused\t5\r{end}m")
  expect screen.front().lines().map(line => copy line.trim()).last_items(4)
    == ["4 full", "5 Unused", "0 Unused", "Enter move  Esc cancel"]
  screen.press("jjjj")
  expect screen.selection.lines().has("5 Unused")
  screen.press("\r")
  expect screen.plan().outline.groups[4].tests.map(test => test.name) == ["wide-l"]
}

test "whatever the groups are named, each entry of m has its place's number, and goes there" (
  seed: u64,
) {
  var rng = random.new(seed), screen = Screen(example, 80, 40)
  var names: List<Text> = ["Unused", "0 Unused", "0", "5", "4 full", "full 4", "1 samples"]
  rng.shuffle(edit names)
  for name in names.first_items(rng.below(names.size + 1)) {
    screen.press("a{name}\t5\t{if rng.below(3) == 0 { "n<=1" } else { "" }}\r")
  }

  // The test is sample-1, which can go anywhere but where it is, or under a limit of 1.
  groups = screen.plan().outline.groups
  at = 1 + rng.below(groups.size)
  screen.state.app.move_cursor(1)
  screen.press("m{"j".repeat(at)}")
  entry = if at < groups.size { "{at + 1} {groups[at].name}" } else { "0 Unused" }
  expect screen.selection.lines().any(line => line.cut_text("  (").0 == entry)

  screen.press("\r")
  outline = screen.plan().outline
  is_there = outline.tests_in(if at < groups.size { :group(at) } else { :unused })
    .any(test => test.name == "sample-1")
  expect is_there == (at == groups.size or groups[at].limits.get("n") != 1)
}

test "a dialog that's accepted as it opened changes nothing" {
  expect after(each("t\r", "lllt\r", "e\r", "jjje\r", "jjji\r")).plan() == Screen().plan()
  expect after("e{clear}Odd Näme\re\r").plan().outline.groups[0].name == "Odd Näme"
}

test "d deletes a group from its heading, unless another includes it" {
  expect after("d").text.contains("Can't delete samples: small includes it.")
  expect after("jd").text.contains("Select a group's heading first.")
  screen = after("{"j".repeat(13)}d")
  expect screen.selection.contains("0 Unused") and screen.line("0 Unused").ends_with("6 tests")
}

test "t sets and clears the selected solution's intended score" {
  var screen = after("lllt{clear}lots\r")
  expect screen.text.contains("Not yet: points have to be a whole number.")
  screen.press("{clear}50\r")
  expect screen.line("D  brute") == "D brute.py 20 50 ✗ 30 short 2.869 s random-m"
  expect screen.text.contains("3 of 6 as intended")
  screen.press("t{clear}\r")
  expect screen.text.contains("3 of 6 as intended")
  expect screen.line("D  brute") == "D brute.py 20 - 2.869 s random-m"
}

test "x drops the tests that catch nothing new, once that's confirmed" {
  var screen = after("x")
  expect screen.text.contains("Drop 5 tests that catch nothing new?")
  expect screen.text.contains("small: random-s1")
    and screen.text.contains("from 14.068 s to 7.104 s")
  screen.press("y")
  expect screen.line("Dropped") == "Dropped 5 tests to Unused. Judging -6.964 s."
  expect screen.state.app.report.cards.map(card => card.score) == [100, 100, 50, 20, 20, 20]
  expect screen.plan() == Plan { ..Screen().plan(), outline: screen.plan().outline }
  screen.press("x")
  expect screen.text.contains("No test is offered for removal.")
  expect after(each("xn", "xyu")).plan() == Screen().plan()
}

test "a pinned test isn't offered" {
  expect after("jpx").text.contains("samples: sample-1")
  expect after("jppx").text.contains("Drop 5 tests")
}

test "? explains the keys, and they do nothing until it's closed" {
  var screen = after("j?0")
  expect screen.text.contains("pin a test") and screen.plan() == Screen().plan()
  screen.press("?")
  expect screen.state.dialog is none
}

test "the help fits 80 by 24" {
  var screen = Screen(example, 80, 24)
  screen.press("?")
  for words in ["select a row", "c            choose", "F  fill", "30?  it earns", "Esc close"] {
    expect screen.front().contains(words)
  }

  expect screen.front().contains("the test is pinned") and not screen.front().contains("…")
}

// Whole answers are among the keys, since single letters would seldom fill in a form.
const key_choices: List<Text> = [
  "j",
  "jjj",
  "k",
  "h",
  "l",
  " ",
  "n",
  "0",
  "1",
  "2",
  "3",
  "4",
  "5",
  "J",
  "K",
  "f",
  "F",
  "d",
  "p",
  "u",
  "r",
  "x",
  "xy",
  "m",
  "c",
  "cj ",
  "i",
  "e",
  "t",
  "s",
  "?",
  "\r",
  "\t",
  "anew\t5\r",
  "atiny\t5\tn<=60\r",
  escape,
  end,
  down,
  clear,
]

test "any keys, on any size of screen, leave a plan that reads back" (
  choices: List<u8>,
  columns: u8,
  rows: u8,
) {
  var screen = Screen(example, columns % 100, rows % 40)
  for choice in choices.first_items(40) { screen.press(key_choices[choice % key_choices.size]) }

  app = screen.state.app
  expect Plan.from_json(screen.plan().to_json(), app.problem.value)
    == (screen.plan(), [], LeftOut {})
  expect app.report.outline == app.plan.outline
}
