// The message that a change, an undo or a redo leaves at the bottom of the screen.
import random
import system { FakeDisk }
import extra/tui
import ./examples { Files, example }
import ./groups { Group }
import ./outline { Outline }
import ./plan { Plan }
import ./problem { Problem }
import ./samples { long_name, name_pieces, sample_test, screen_size }
import ./screen { Screen, after, clear, end, says }

with Fs, Disk, FileInfo, FileControl = FakeDisk.new()

test "a digit moves a test, and the message gives the effect" {
  screen = after("{end}k2")
  expect screen.line("Moved") == "Moved zigzag-s to small. F 20 → 0. Judging +0.238 s."
  expect screen.line("F  greedy") == "F greedy.cpp 0 0 ✓ 0.009 s zigzag-s"
  expect after("{end}k2u").line("Undone") == "Undone. F 0 → 20. Judging -0.238 s."
}

test "a long message takes a second row, until the next key" {
  (columns, rows) = each((100, 36), (80, 24))
  var screen = Screen(example, columns, rows)
  screen.press("jjje{clear}little\t{clear}15\t{clear}n<=50, q<=100\r")
  effect = "A 100 → 95, B 100 → 95, C 50 → 45, D 20 → 15, E 20 → 15, F 20 → 15. Judging -0.812 s."
  expect screen.rows_from("Changed").join(" ") == "Changed little, and took out 2 tests. {effect}"
  expect screen.rows_from("Changed").size == 2
  screen.press("k")
  expect screen.rows_from("? help").size == 1 and screen.rows_from("F  greedy").size == 2
}

// Deletes the one group, whose name is `length` letters, on a problem with so many solutions.
fn after_deleting(length: Size, solutions: Size, columns: Int = 80, rows: Int = 24) -> Screen {
  headings = List.filled_by(solutions, at => ",s{at}").join("")
  group = `{"name": "NAME", "points": 20, "tests": ["t"]}`.replace("NAME", "g".repeat(length))
  results = "test{headings}\nt{",OK 1".repeat(solutions)}"
  var screen = Screen(Files { results, grouping: "\{\"groups\": [{group}]}" }, columns, rows)
  screen.press("d")
  screen
}

test "the scores that don't fit in three rows are counted" {
  screen = after_deleting(1, 50)
  message = screen.rows_from("Deleted").join(" ")
  expect message.starts_with("Deleted g. A 20 → 0, B 20 → 0,")
  expect message.ends_with(", +{50 - message.count("→")} more. Judging -0.050 s.")
  expect screen.rows_from("Deleted").size == 3
}

fn rows_taken(text: Str) -> Size { tui.wrap([tui.Run { text }], 80).size }

test "a name gives way only if three rows are too few, and a score only once that's at 12 columns" {
  (length, solutions) = (each(12, 13, 40, 70, 300), each(1, 10, 16, 19, 20, 21, 22, 50))
  rows = after_deleting(length, solutions).rows_from("Deleted")
  message = rows.join(" ")
  width = message.count("g") - "Judging".count("g") + message.count("…")
  shown = message.count("→")
  expect rows.size <= 3 and width >= 12 and (shown == solutions or width == 12)

  // One more column of the name, or one more score, would have taken a fourth row.
  if width < length and shown == solutions {
    wider = if width + 1 == length { "g".repeat(length) } else { "…{"g".repeat(width)}" }
    expect rows_taken("Deleted {wider}.{message.cut('.').1 else ""}") > 3
  }

  if shown < solutions - 1 {
    expect rows_taken(message.replace(", +", ", Z 20 → 0, +")) > 3
  }
}

test "on a screen smaller than 80 by 24, the message keeps to one row" {
  (columns, rows) = each((79, 24), (80, 23))
  expect after_deleting(1, 50, columns, rows).rows_from("Deleted").size == 1
}

// Checks that the rows under the table of scores are at most three, and have the words that say
// what happened, each score that changed or else their number, and the effect on judging time.
fn check_message(screen: Screen, before: Report, words: Str) {
  lines = screen.text.lines()
  table = lines.find_last_where(line => line.starts_with("   Solution")) else panic("it's shown")
  rows = lines[table + 1 + min(before.cards.size, lines.size / 4)..]
  expect 1 <= rows.size <= 3

  report = screen.state.app.report.value
  var scores = List<Text>()
  for at, card in before.cards {
    now = report.cards[at].score
    if now != card.score { scores.push("{letter(at)} {card.score} → {now}") }
  }

  message = rows.join(" ")
  shown = message.count("→")
  if shown < scores.size { scores = scores[..shown] + ["+{scores.size - shown} more"] }
  gain = report.milliseconds() - before.milliseconds()
  time = if gain == 0 {
    ""
  } else {
    "Judging {if gain > 0 { "+" } else { "-" }}{seconds(gain.abs())}."
  }

  expect says(
    message,
    "{words} {scores.join(", ")}{if scores.is_empty() { "" } else { "." }} {time}",
  )
}

test "whatever the names and scores, each change says what it did, and its effect" (seed: u64) {
  set_time_limit(120s)
  var rng = random.new(seed)
  solutions =
    List.filled_by(1 + rng.below([6, 60][rng.below(2)]), at => long_name(edit rng, "s{at}"))
  passes = ".".repeat(solutions.size)
  fails_all = "x".repeat(solutions.size)
  time = [1, u32.max_value()][rng.below(2)]
  easy = sample_test(long_name(edit rng, "easy"), 1, passes, time)
  hard = sample_test(long_name(edit rng, "hard"), 9, fails_all, time)
  points = [20, u32.max_value()][rng.below(2)]
  groups: List<Group> = [
    Group { name: long_name(edit rng, "top"), points, tests: [hard, easy] },
    Group { name: long_name(edit rng, "low"), points },
  ]
  plan = Plan { outline: Outline.new(groups, []) }
  (columns, rows) = screen_size(edit rng)
  problem = Problem { size_names: ["n"], solutions, tests: [easy, hard] }
  var screen = Screen.of(plan, problem, columns, rows)
  new_name = long_name(edit rng, "new", name_pieces)
  changes: List<(Text, Text)> = [
    ("jJ", "Moved *hard down."),
    ("p", "Pinned *hard, so it won't be offered for removal."),
    ("p", "Unpinned *hard."),
    ("cj ", "Added *hard to *low."),
    (" ", "Took *hard out of *low."),
    ("\rxy", "Dropped 1 test to Unused."),
    ("f", "Added 1 test to *top."),
    ("j2", "Moved *hard to *low."),
    ("u", "Undone."),
    ("r", "Redone."),
    ("F", "Added 1 test to *top."),
    ("ke\t\tn<=1\r", "Changed *top, and took out 1 test."),
    ("e\t{clear}5\r", "Changed *top."),
    ("J", "Put *low above *top."),
    ("e\t\t{clear}\ri ", "*top includes *low."),
    (" ", "*top no longer includes *low."),
    ("\rd", "Deleted *top."),
    ("a\x1b[200~{new_name}\x1b[201~\t{points}\r", "Added *new."),
    ("t{points}\r", "*s0 is meant to score {points}."),
    ("t{clear}\r", "*s0 has no intended score."),
  ]
  for (keys, words) in changes {
    before = screen.state.app.report
    screen.press(keys)
    check_message(screen, before.value, words)
  }
}
