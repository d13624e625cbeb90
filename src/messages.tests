// The message that a change, an undo or a redo leaves at the bottom of the screen.
import system { FakeDisk }
import extra/tui
import ./examples { Files, example }
import ./screen { Screen, clear }

with Fs, Disk, FileInfo, FileControl = FakeDisk.new()

test "a long message takes a second row, until the next key" {
  (columns, rows) = each((100, 36), (80, 24))
  var screen = Screen(example, columns, rows)
  screen.press("jjje{clear}little\t{clear}15\t{clear}n<=50, q<=100\r")
  effect = "A 100 → 95, B 100 → 95, C 50 → 45, D 20 → 15, E 20 → 15, F 20 → 15. Judging -0.812 s."
  expect screen.rows_from("Changed").join(" ") == "Changed little, and took out 2 tests. {effect}"
  expect screen.rows_from("Changed").size == 2
  screen.press("k")
  expect screen.rows_from("? help").size == 1 and screen.rows_from("F  greedy").size == 2
}

// Deletes the one group, whose name is `length` letters, on a problem with so many solutions.
fn after_deleting(length: Size, solutions: Size, columns: Int = 80, rows: Int = 24) -> Screen {
  headings = List.filled_by(solutions, at => ",s{at}").join("")
  group = `{"name": "NAME", "points": 20, "tests": ["t"]}`.replace("NAME", "g".repeat(length))
  results = "test{headings}\nt{",OK 1".repeat(solutions)}"
  var screen = Screen(Files { results, grouping: "\{\"groups\": [{group}]}" }, columns, rows)
  screen.press("d")
  screen
}

test "the scores that don't fit in three rows are counted" {
  screen = after_deleting(1, 50)
  message = screen.rows_from("Deleted").join(" ")
  expect message.starts_with("Deleted g. A 20 → 0, B 20 → 0,")
  expect message.ends_with(", +{50 - message.count("→")} more. Judging -0.050 s.")
  expect screen.rows_from("Deleted").size == 3
}

fn rows_taken(text: Str) -> Size { tui.wrap([tui.Run { text }], 80).size }

test "a name gives way only if three rows are too few, and a score only once that's at 12 columns" {
  (length, solutions) = (each(12, 13, 40, 70, 300), each(1, 10, 16, 19, 20, 21, 22, 50))
  rows = after_deleting(length, solutions).rows_from("Deleted")
  message = rows.join(" ")
  width = message.count("g") - "Judging".count("g") + message.count("…")
  shown = message.count("→")
  expect rows.size <= 3 and width >= 12 and (shown == solutions or width == 12)

  // One more column of the name, or one more score, would have taken a fourth row.
  if width < length and shown == solutions {
    wider = if width + 1 == length { "g".repeat(length) } else { "…{"g".repeat(width)}" }
    expect rows_taken("Deleted {wider}.{message.cut('.').1 else ""}") > 3
  }

  if shown < solutions - 1 {
    expect rows_taken(message.replace(", +", ", Z 20 → 0, +")) > 3
  }
}

test "on a screen smaller than 80 by 24, the message keeps to one row" {
  (columns, rows) = each((79, 24), (80, 23))
  expect after_deleting(1, 50, columns, rows).rows_from("Deleted").size == 1
}
