// The ? on doubtful points.
import system { FakeDisk }
import ./examples { Files, subtasks }
import ./screen { Screen, end }

with Fs, Disk, FileInfo, FileControl = FakeDisk.new()

test "points are doubtful until the tests that were left out are put in" {
  var screen = Screen()
  expect screen.line("4 full").ends_with(" 50 50? ✗ ✗ ✗ ✗ 4 tests") and screen.text.count("0?") == 2
  screen.press("jjjh")
  expect screen.text.contains("greedy.cpp earns 20 points, but fails zigzag-s, which fits.")
  screen.press("{"j".repeat(10)}ll")
  expect screen.text.contains("sqrt.cpp earns 50 points, but fails wide-l, which fits.")
  screen.press("{end}42")
  expect not screen.text.contains("?")
}

test "a ? isn't cut off, however many points a group has" {
  points = each("1", "100", "4294967295")
  screen = Screen(subtasks.change_grouping("30", points))
  expect screen.line("2 few-q").ends_with(" {points} ✗ {points} {points}? 1 test")
}

test "a test that a group would pass on to a tighter one casts no doubt on it" {
  grouping = `
    {"groups": [
      {"name": "open", "points": 5},
      {"name": "tight", "points": 0, "limits": {"n": 1000}, "includes": ["open"]}
    ], "unused": ["tiny", "small", "many", "long", "huge"]}
    `
  screen = Screen(Files { ..subtasks, grouping })
  expect screen.line("1 open").ends_with(" 5 5 5? 5? no own tests!")
  expect screen.line("2 tight").ends_with(" 0 0 0 0 no own tests!")
}
