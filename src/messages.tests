// The message that a change, an undo or a redo leaves at the bottom of the screen.
import system { FakeDisk }
import ./problem { Problem }
import ./screen { Screen, clear }

with Fs, Disk, FileInfo, FileControl = FakeDisk.new()

// The rows of the screen, from the last one that starts with these words.
fn Screen.rows_from(self, words: Str) -> List<Text> {
  lines = @text.lines()
  first = lines.find_last_where(line => line.starts_with(words)) else panic("not in:\n{@text}")
  lines[first..].map(line => copy line)
}

test "a long message takes a second row, until the next key" {
  (columns, rows) = each((100, 36), (80, 24))
  var screen = Screen(columns, rows)
  screen.press("jjje{clear}little\t{clear}15\t{clear}n<=50, q<=100\r")
  effect = "A 100 → 95, B 100 → 95, C 50 → 45, D 20 → 15, E 20 → 15, F 20 → 15. Judging -0.812 s."
  expect screen.rows_from("Changed").join(" ") == "Changed little, and took out 2 tests. {effect}"
  expect screen.rows_from("Changed").size == 2
  screen.press("k")
  expect screen.rows_from("? help").size == 1 and screen.rows_from("F  greedy").size == 2
}

test "the scores that don't fit in three rows are counted" {
  solutions = List.filled_by(50, at => ",s{at}").join("")
  Fs.files["g.json"] = copy `{"groups": [{"name": "g", "points": 20, "tests": ["t"]}]}`.bytes
  var screen = Screen.open(Problem.parse("test{solutions}\nt{",OK 1".repeat(50)}"), "g.json")
  screen.press("d")
  message = screen.rows_from("Deleted").join(" ")
  expect message.starts_with("Deleted g. A 20 → 0, B 20 → 0,")
  expect message.ends_with(", +{50 - message.count("→")} more. Judging -0.050 s.")
  expect screen.rows_from("Deleted").size == 3
}
