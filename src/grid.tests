// The rows and columns of the outline, on the example.
import system { FakeDisk }
import ./examples { example }
import ./screen { Screen, after, end, squeezed }

with Fs, Disk, FileInfo, FileControl = FakeDisk.new()

test "a group's row shows what each solution earns from it" {
  screen = Screen(example, 80, 40)
  expect screen.line("2 small") == "▾ 2 small 20 pts n≤100 q≤100 20 20 20 20 20 20? 3 tests"
  expect screen.line("3 medium") == "▾ 3 medium 30 pts n≤5000 q≤5000 30 30 30 ✗ ✗ ✗ 3 tests"
  expect screen.line("all of medium") == "↳ all of medium · · · ✗ ✗ ✗"
}

test "an \"all of\" row is about the group that it names, and no other" {
  // Now full includes small as well as medium, which D, E and F fail.
  screen = after("{"j".repeat(13)}ik \r")
  rows = screen.text.lines().filter(line => line.contains("↳"))
  expect rows.last_items(2).map(row => squeezed(row))
    == ["↳ all of small · · · · · ·", "↳ all of medium · · · ✗ ✗ ✗"]
}

test "a test's row shows what it catches" {
  screen = Screen(example, 80, 40)
  expect screen.line("random-m ") == "random-m n=5000 q=5000 · · · TL · · catches D"
  expect screen.line("zigzag-m ") == "zigzag-m n=5000 q=5000 · · · tl · WA! catches F"
  expect screen.line("heavy-l ") == "heavy-l n=2e5 q=2e5 · · tl ml wa · nothing new"
  expect screen.line("sample-1 ").ends_with("pinned")
  expect screen.line("single ").ends_with("keeps group")
  expect screen.line("zigzag-s ") == "zigzag-s n=60 q=100 · · · · · wa"
}

test "a narrow screen shows the selected solution's page of columns" {
  var screen = Screen(example, 60, 24)
  expect screen.line("Groups and") == "Groups and tests A B C D ←→ 6 in all"
  screen.press("h")
  expect screen.line("Groups and") == "Groups and tests E F ←→ 6 in all"
}

test "on a small screen, the selected solution's column and score are always there" {
  var screen = Screen(example, 52, 12)
  for name in ["A model", "B sqrt", "C quadratic", "D brute", "E overflow", "F greedy"] {
    expect screen.line("Groups and").contains(" {name[..1]} ")
    expect screen.line("{name[..1]}  {name[2..]}").starts_with(name)
    screen.press("l")
  }
}

fn Screen.starred(self) -> Text {
  rows = @text.lines().filter_map(line => line.strip_prefix("  * "))
  rows.map(row => copy row.cut(' ').0).join(" ")
}

test "a pin shows on a test that's unused or catches something, and after a save" {
  var screen = Screen()
  expect screen.starred() == "sample-1 sample-2" and screen.text.count("*") == 2
  screen.press("lllnp{end}p")
  expect screen.starred() == "sample-1 sample-2 random-m wide-l"
  expect screen.line("random-m ").ends_with("catches D")
  screen.press("u")
  expect screen.starred() == "sample-1 sample-2 random-m"
  screen.press("sq")
  expect screen.session.has_quit()
  expect screen.reopened().starred() == "sample-1 sample-2 random-m"
}
