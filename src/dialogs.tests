// The forms and lists that open over the outline, on the example. The list that c opens is in
// sharing.tests.
import random
import system { FakeDisk }
import ./examples { example }
import ./groups { Group }
import ./plan { Plan }
import ./problem { Problem }
import ./screen { Screen, after, clear, end, escape }

with Fs, Disk, FileInfo, FileControl = FakeDisk.new()

test "a group is added from a form, whose letters aren't shortcuts" {
  screen = after("aquad\t15\tn<=60\rf")
  expect screen.selection.contains("5 quad") and screen.state.dialog is none
  expect screen.line("5 quad") == "▾ 5 quad 15 pts n≤60 15 15 15 15 15 ✗ 1 test"
  expect after("aquad\t15\r").line("5 quad").ends_with("15 15? 15? 15? 15? 15? no own tests!")
  expect after("aquad\t15{escape}").plan() == Screen().plan()
}

test "Alt-D and Alt-F neither close a form nor act on the outline" {
  var screen = Screen()
  screen.press("{"j".repeat(13)}e set\x1bd\x1bf")
  expect screen.state.dialog is some(:group_settings(_, form)) and form.name == "full set"
  screen.press("\r")
  groups = Screen().plan().outline.groups
  expect screen.plan().outline.groups == groups[..3] + [Group { ..groups[3], name: "full set" }]
  screen.press("u{"k".repeat(10)}\x1bd\x1bfjj\x1b0")
  expect screen.selection.contains("single") and screen.plan() == Screen().plan()
  screen.press("e{escape}j")
  expect screen.state.dialog is none and screen.selection.contains("random-s1")
}

test "a form stays open until it's right" {
  var screen = after("jjje\t\t{clear}n<=7\r")
  expect screen.text.contains("Not allowed: sample-2 has n = 8, but small needs n <= 7.")
  screen.press("x\r")
  expect screen.text.contains("Not yet: write limits like") and screen.plan() == Screen().plan()
  screen.press("{clear}n<=1e3\r")
  expect screen.state.dialog is none
    and screen.line("2 small").starts_with("▾ 2 small 20 pts n≤1000 20")
}

test "a size loads exactly when it has no <, and a limit on it can be entered in the form" {
  code = each(List.filled_by(0xa1, at => Int(at)) + [0x2028, 0x2029])
  name = "n{Char.of(u32(code)) else panic("it's a character")}max"
  problem = Problem { size_names: [name], solutions: ["model"], tests: [] }
  var screen = Screen.open(problem, "new.json")

  // It's pasted, since keys such as Tab do something else.
  screen.press("asmall\t1\t\x1b[200~{name}<=5\x1b[201~\r")
  can_be_limited = screen.plan().outline.groups.any(group => group.limits.get(name) == 5)
  heading = "test,\"size:{name.replace("\"", "\"\"")}\",model"
  if can_be_limited and not name.has('<') {
    expect Problem.parse(heading) == problem
  } else {
    expect Problem.parse(heading) fails _
  }
}

test "inclusions are switched on and off" {
  var screen = after("{"j".repeat(13)}i")
  expect screen.text.contains("[ ] small  (inherited through another)")
  screen.press(" k \r")
  expect screen.plan().outline.groups[3].includes == [1] and screen.state.dialog is none
  expect screen.selection.contains("4 full")
  expect after("i").text.contains("A group can only include groups above it.")
}

test "a group can't include one whose tests are too large for it" {
  screen = after("atiny\t5\tn<=100\ri ")
  expect screen.text.contains("Can't include it: random-m has n = 5000, but tiny needs n <= 100.")
  expect screen.plan().outline.groups[4].includes.is_empty()
}

test "m lists the places, with the limit that keeps the test out of each" {
  var screen = after("{end}m")
  expect screen.text.contains("small  (wide-l has n = 200000, but small needs n <= 100)")
  screen.press("\r")
  expect screen.state.dialog is not none and screen.plan() == Screen().plan()
  screen.press("jjj\r")
  expect screen.state.dialog is none and screen.plan() == after("{end}4").plan()
  expect after("jmjjjj\r").plan() == after("j0").plan()
}

test "m tells a group named Unused from the unused tests" {
  var screen = Screen(example, 80, 24)
  screen.press("aUnused\t5\r{end}m")
  expect screen.front().lines().map(line => copy line.trim()).last_items(4)
    == ["4 full", "5 Unused", "0 Unused", "Enter move  Esc cancel"]
  screen.press("jjjj")
  expect screen.selection.lines().has("5 Unused")
  screen.press("\r")
  expect screen.plan().outline.groups[4].tests.map(test => test.name) == ["wide-l"]
}

test "whatever the groups are named, each entry of m has its place's number, and goes there" (
  seed: u64,
) {
  var rng = random.new(seed), screen = Screen(example, 80, 40)
  var names: List<Text> = ["Unused", "0 Unused", "0", "5", "4 full", "full 4", "1 samples"]
  rng.shuffle(edit names)
  for name in names.first_items(rng.below(names.size + 1)) {
    screen.press("a{name}\t5\t{if rng.below(3) == 0 { "n<=1" } else { "" }}\r")
  }

  // The test is sample-1, which can go anywhere but where it is, or under a limit of 1.
  groups = screen.plan().outline.groups
  at = 1 + rng.below(groups.size)
  screen.state.app.move_cursor(1)
  screen.press("m{"j".repeat(at)}")
  entry = if at < groups.size { "{at + 1} {groups[at].name}" } else { "0 Unused" }
  expect screen.selection.lines().any(line => line.cut_text("  (").0 == entry)

  screen.press("\r")
  outline = screen.plan().outline
  is_there = outline.tests_in(if at < groups.size { :group(at) } else { :unused })
    .any(test => test.name == "sample-1")
  expect is_there == (at == groups.size or groups[at].limits.get("n") != 1)
}

test "a dialog that's accepted as it opened changes nothing" {
  expect after(each("t\r", "lllt\r", "e\r", "jjje\r", "jjji\r")).plan() == Screen().plan()
  expect after("e{clear}Odd Näme\re\r").plan().outline.groups[0].name == "Odd Näme"
}

test "t sets and clears the selected solution's intended score" {
  var screen = after("lllt{clear}lots\r")
  expect screen.text.contains("Not yet: points have to be a whole number.")
  screen.press("{clear}50\r")
  expect screen.line("D  brute") == "D brute.py 20 50 ✗ 30 short 2.869 s random-m"
  expect screen.text.contains("3 of 6 as intended")
  screen.press("t{clear}\r")
  expect screen.text.contains("3 of 6 as intended")
  expect screen.line("D  brute") == "D brute.py 20 - 2.869 s random-m"
}

test "x drops the tests that catch nothing new, once that's confirmed" {
  var screen = after("x")
  expect screen.text.contains("Drop 5 tests that catch nothing new?")
  expect screen.text.contains("small: random-s1")
    and screen.text.contains("from 14.068 s to 7.104 s")
  screen.press("y")
  expect screen.line("Dropped") == "Dropped 5 tests to Unused. Judging -6.964 s."
  expect screen.state.app.report.cards.map(card => card.score) == [100, 100, 50, 20, 20, 20]
  expect screen.plan() == Plan { ..Screen().plan(), outline: screen.plan().outline }
  screen.press("x")
  expect screen.text.contains("No test is offered for removal.")
  expect after(each("xn", "xyu")).plan() == Screen().plan()
}

test "a pinned test isn't offered" {
  expect after("jpx").text.contains("samples: sample-1")
  expect after("jppx").text.contains("Drop 5 tests")
}

test "? explains the keys, and they do nothing until it's closed" {
  var screen = after("j?0")
  expect screen.text.contains("pin a test") and screen.plan() == Screen().plan()
  screen.press("?")
  expect screen.state.dialog is none
}

test "the help fits 80 by 24" {
  var screen = Screen(example, 80, 24)
  screen.press("?")
  for words in ["select a row", "c            choose", "F  fill", "30?  it earns", "Esc close"] {
    expect screen.front().contains(words)
  }

  expect screen.front().contains("the test is pinned") and not screen.front().contains("…")
}
