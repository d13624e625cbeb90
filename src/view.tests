// A Session runs the view with no terminal. These tests start from the example.
import ./plan { Plan }
import ./problem { Problem }

const results: [u8] = embed "../example/results.csv"
const grouping: [u8] = embed "../example/grouping.json"

const down = "\x1b[B"
const end = "\x1b[F"

type Screen { app: App, session: ui.Session, text: Text = "", selection: Text = "" }

fn Screen.new(columns: Int = 80, rows: Int = 40) -> Screen {
  problem = Problem.parse(results.utf8_lossy())
  (plan, _) = Plan.from_json(grouping, problem)
  var screen = Screen { app: App.new(problem, plan), session: ui.Session.new((columns, rows)) }
  screen.press("")
  screen
}

fn Screen.press(edit self, keys: Str) {
  @session.send_keys(keys, uses_alt: false)
  edit app = @app
  frame = @session.render((edit provider) => with ui.View = edit provider { show(edit app) })
  @text = frame.text()
  @selection = ui.highlighted_text(frame)
}

fn after(keys: Str) -> Screen {
  var screen = Screen()
  screen.press(keys)
  screen
}

// Returns the first line that has this text, with one space between its words.
fn Screen.line(self, text: Str) -> Text {
  line = @text.lines().first_where(line => line.contains(text)) else return "not in:\n{@text}"
  line.words().list().join(" ")
}

test "a group's row shows what each solution earns from it" {
  screen = Screen()
  expect screen.line("2 small") == "▾ 2 small 20 pts n≤100 q≤100 20 20 20 20 20 20 3 tests"
  expect screen.line("3 medium") == "▾ 3 medium 30 pts n≤5000 q≤5000 30 30 30 ✗ ✗ ✗ 3 tests"
  expect screen.line("all of medium") == "↳ all of medium · · · ✗ ✗ ✗"
}

test "a test's row shows what it catches" {
  screen = Screen()
  expect screen.line("random-m ") == "random-m n=5000 q=5000 · · · TL · · catches D"
  expect screen.line("zigzag-m ") == "zigzag-m n=5000 q=5000 · · · tl · WA! catches F"
  expect screen.line("heavy-l ") == "heavy-l n=2e5 q=2e5 · · tl ml wa · nothing new"
  expect screen.line("sample-1 ").ends_with("pinned")
  expect screen.line("single ").ends_with("keeps group")
  expect screen.line("zigzag-s ") == "zigzag-s n=60 q=100 · · · · · wa"
}

test "the cursor stays within the outline" {
  expect after("kkj{down}").selection.contains("sample-2")
  expect after("{end}jj").selection.contains("wide-l")
}

test "a group folds from any of its rows" {
  var screen = after("jj ")
  expect screen.selection.contains("▸ 1 samples") and not screen.text.contains("sample-2")
  screen.press("\r")
  expect screen.text.contains("sample-2")
}

test "a narrow screen shows the selected solution's page of columns" {
  var screen = Screen(60, 24)
  expect screen.line("Groups and") == "Groups and tests A B C D ←→ 6 in all"
  screen.press("h")
  expect screen.line("Groups and") == "Groups and tests E F ←→ 6 in all"
}

test "each score is set beside the one intended, and the times are totaled" {
  screen = Screen()
  expect screen.line("points ·") == "100 points · 4 of 6 as intended · judging 14.068 s"
  expect screen.line("A  model") == "A model.cpp 100 100 ✓ 1.572 s"
  expect screen.line("B  sqrt") == "B sqrt.cpp 100 50 50 over 6.700 s"
  expect screen.line("D  brute") == "D brute.py 20 20 ✓ 2.869 s random-m"
}

test "n goes to the test that stops a solution, even in a folded group" {
  screen = after("{"j".repeat(8)} hn")
  expect screen.selection.contains("zigzag-m")
  expect screen.text.contains("zigzag-m n=5000 q=5000: greedy.cpp gets WA in 6 ms.")
  expect screen.text.contains("Only this test keeps greedy.cpp out of medium.")
  expect after("lllnn").text.contains("It's the first to catch brute.py.")
  expect after("n").selection.contains("1 samples")
}

test "a group's details count what it inherits through other groups" {
  screen = after("{"j".repeat(13)}h")
  expect screen.text.contains("full has 12 tests, 8 of them from samples, small, medium.")
  expect screen.text.contains("greedy.cpp fails an inherited test")
}

test "an unused test says where it would make a difference" {
  expect after(end).text.contains("It would keep sqrt.cpp out of full.")
  expect after("{end}k").text.contains("It would keep greedy.cpp out of small.")
}
