// What can still be read on the screen when names and paths are long.
import io
import random { Rng }
import system { FakeDisk }
import ./examples { Files, example }
import ./form { Form }
import ./groups { Group }
import ./outline { Outline }
import ./plan { Plan }
import ./problem { Amount, Problem, Recording, Run }
import ./samples { long_name, name_pieces, random_problem, sample_test, screen_size }
import ./screen { Screen, end, escape, says }

with Fs, Disk, FileInfo, FileControl = FakeDisk.new()

const long_test = "data/secret/group3/017-random-large-01"
const quadratic = "submissions/time_limit_exceeded/quadratic.cpp"
const cubic = "submissions/time_limit_exceeded/cubic.py"

const package_grouping = `
  {"groups": [
    {"name": "Subtask 1 (brute force)", "points": 20, "limits": {"n": 10}},
    {"name": "full", "points": 80, "tests": ["data/secret/group3/017-random-large-01"]}
  ]}
  `

// A problem whose files are named as in a contest's package, with its one test selected.
fn package_screen(columns: Int = 80) -> Screen {
  results = "test,size:n,{quadratic},{cubic}\n{long_test},200000,TL 2000,TL 1999"
  var screen = Screen(Files { results, grouping: package_grouping }, columns, 24)
  screen.press("jj")
  screen
}

test "a failed save says why, and that Ctrl-C keeps a copy, until the next key" {
  path: Path = "contests/2027/regional/day-1/problem-c-range-sums/testdata/grouping.json"
  Fs.files[path.display()] = copy example.grouping.bytes
  var screen = Screen.open(Problem.parse(example.results), path)
  screen.press("{end}4")
  io.remove_tree("contests")
  screen.press("s")
  expect screen.text.lines().last_items(3).join(" ")
    == "Not saved: {path.display()}: no such file or folder. Ctrl-C quits and keeps a copy."

  screen.press("k")
  expect not screen.text.contains("Not saved")
  expect screen.text.lines()[23].starts_with("? help") and screen.text.lines()[23].ends_with("quit")
}

test "a refused move gives the size and the limit, and so does the list of places" {
  var screen = package_screen(each(80, 160))
  before = screen.plan()
  screen.press("1")
  expect screen.plan() == before
  expect screen.text.contains("n = 200000") and screen.text.contains("n <= 10.")
  screen.press("m")
  expect screen.selection.contains("n = 200000") and screen.selection.contains("n <= 10)")
  expect screen.selection.contains("1 Subtask 1")
  expect screen.front().lines()[2..4].map(line => copy line.trim()) == ["2 full", "0 Unused"]
}

test "the line about a test keeps the verdict and the time" {
  var screen = package_screen()
  screen.press("l")
  expect screen.line(" gets ")
    == "…roup3/017-random-large-01 n=2e5: …e_limit_exceeded/cubic.py gets TL in 1999 ms."
}

test "a long name fills just three rows, in a refusal and in a change's message" {
  var screen = Screen(example.change_grouping("medium", "x".repeat(300)), 80, 24)
  screen.press("{"j".repeat(8)}d")
  refusal = screen.rows_from("Can't")
  expect refusal.size == 3
  expect refusal.join("") == "Can't delete …{"x".repeat(207)}: full includes it."
  screen.press("{end}k3")
  message = screen.rows_from("Moved")
  expect message.size == 3
  expect message.join("") == "Moved zigzag-s to …{"x".repeat(202)}. Judging +0.006 s."
}

const largest: Amount = Int.max_value()

// Every number is as long as it can be, and the table of scores and the list of places are as tall.
// The rows are tight, wide, all of tight, big, and then more groups that are like tight.
fn crowded_screen(edit rng: Rng) -> Screen {
  size_names = List.filled_by(1 + rng.below(6), at => long_name(edit rng, "n{at}", name_pieces))
  solutions = List.filled_by(12, at => long_name(edit rng, "s{at}"))
  tests = ["big", "spare"].map(ending => Frozen.of(Recording {
    name: long_name(edit rng, ending),
    sizes: Map.of(size_names, name => (copy name, largest)),
    runs: solutions.map(_ => Run { verdict: :time_limit, milliseconds: u32.max_value() }),
  }))

  limits: Map<Text, Amount> = Map.of_pairs([(copy size_names[0], largest - 1)])
  var groups = List.filled_by(11, at => Group { name: long_name(edit rng, "{at}tight"), limits })
  groups.insert(1, Group { name: long_name(edit rng, "wide"), includes: [0], tests: [tests[0]] })
  plan = Plan { outline: Outline.new(groups, [tests[1]]) }
  (columns, rows) = screen_size(edit rng)
  Screen.of(plan, Problem { size_names, solutions, tests }, columns, rows)
}

fn breach(group: Str) -> Text {
  "*big has *n0 = {largest}, but *{group} needs *n0 <= {largest - 1}"
}

test "whatever the names, each key that's refused says all of why" (seed: u64) {
  var rng = random.new(seed), screen = crowded_screen(edit rng)
  refusals: List<(Text, Text)> = [
    ("J", "Can't put *wide above *tight: *wide includes it."),
    ("d", "Can't delete *tight: *wide includes it."),
    ("f", "No unused test fits *tight."),
    ("F", "No other group has a new test that fits *tight."),
    ("jjj2", "It's already in *wide."),
    ("1", "Can't move it: {breach("tight")}."),
    ("m\r", "Can't move it: {breach("tight")}."),
    ("{escape}c ", "Can't add it: {breach("tight")}."),
    ("{escape}ji ", "Can't include it: {breach("tight")}."),
  ]
  for (keys, reason) in refusals {
    screen.press(keys)
    expect says(screen.front(), reason)
  }
}

test "whatever the names, a form that's refused says all of why" (seed: u64) {
  var rng = random.new(seed), screen = crowded_screen(edit rng)
  size = copy screen.state.app.problem.size_names[0]
  valid = Form { name: "a", points: "1" }

  // The form is for a new last group, which inherits big from wide.
  screen.press("aouter\t1\r")
  outer = screen.plan().outline.groups.size - 1
  screen.state.app.toggle_inclusion(outer, 1)
  refusals: List<(Form, Text)> = [
    (Form { ..valid, limits: "{size}<={largest - 1}" }, "Not allowed: {breach("a")}."),
    (Form { ..valid, limits: "{size}<=1, {size}<=2" }, "Not yet: *n0 has two limits."),
    (Form { ..valid, limits: "{size}z<=1" }, "Not yet: the results have no size named *n0z."),
    (
      Form { ..valid, name: screen.plan().outline.groups[0].name },
      "Not allowed: there's already a group named *tight.",
    ),
  ]
  for (form, reason) in refusals {
    screen.state.dialog = :group_settings(outer, form)
    screen.press("\r")
    expect says(screen.front(), reason)
  }
}

test "whatever the names, each reason in the list of places can be read" (seed: u64) {
  set_time_limit(120s)
  var rng = random.new(seed), screen = crowded_screen(edit rng)
  screen.press(each("jjjm", "jjjc"))
  expect says(screen.selection, "*0tight ({breach("0tight")})")
  screen.press("j")
  for at in 1..11 {
    screen.press("j")
    expect says(screen.selection, "*{at}tight ({breach("{at}tight")})")
  }
}

test "whatever the names, the line about a test has its verdict and time" (seed: u64) {
  var rng = random.new(seed), screen = crowded_screen(edit rng)
  screen.press("jjj")
  line = screen.line(" gets ")
  expect says(line, "*big*: *s0") and line.ends_with("s0 gets TL in 4294967295 ms.")
}

test "whatever the names, doubtful points are explained" (seed: u64) {
  var rng = random.new(seed)
  tests = [sample_test("easy", 1, "."), sample_test(long_name(edit rng, "hard"), 1, "x")]
  own = rng.below(2)
  groups = [
    Group { name: long_name(edit rng, "all"), points: u32.max_value(), tests: tests[..own] },
  ]
  plan = Plan { outline: Outline.new(groups, tests[own..]) }
  problem = Problem { size_names: ["n"], solutions: [long_name(edit rng, "s0")], tests }
  (columns, rows) = screen_size(edit rng)
  screen = Screen.of(plan, problem, columns, rows)
  wanted = if own == 0 {
    "Any solution at all would earn it. *s0 fails *hard, which fits."
  } else {
    "*s0 earns 4,294,967,295 points, but fails *hard, which fits."
  }

  expect says(screen.line(" which "), wanted)
}

test "whatever the path, a save that doesn't go through says all of why" (seed: u64) {
  var rng = random.new(seed)
  folders = List.filled_by(1 + rng.below(30), _ => {
    copy long_name(edit rng, "").replace("/", "").first_bytes(120)
  })

  top: Path = "contests"
  path = top.inside("{folders.join("/")}/grouping.json") else panic("it's a relative path")
  Fs.files[path.display()] = copy example.grouping.bytes
  (columns, rows) = screen_size(edit rng)
  var screen = Screen.open(Problem.parse(example.results), path, columns, rows)
  Fs.files[path.display()] = copy "theirs".bytes
  screen.press("s")
  expect says(screen.front(), "Something else has changed */grouping.json, and those changes")
  expect says(screen.front(), "would be lost. o overwrite  Esc go back")
  io.remove_tree(top)
  screen.press("o")
  expect says(
    screen.front(),
    "Not saved: */grouping.json: no such file or folder. Ctrl-C quits and keeps a copy.",
  )
}

test "the table of scores keeps the end of each name" {
  screen = package_screen()
  expect screen.line("A  …") == "A …it_exceeded/quadratic.cpp 20 - 2.000 s …-large-01"
  expect screen.line("B  …") == "B …e_limit_exceeded/cubic.py 20 - 1.999 s …-large-01"
}

test "a narrow table still gives a name 24 columns" {
  expect package_screen(60).line("B  …").starts_with("B …limit_exceeded/cubic.py 20")
}

test "a wide table has the names whole" {
  screen = package_screen(160)
  expect screen.line("A  sub") == "A {quadratic} 20 - 2.000 s {long_test}"
  expect screen.line("B  sub") == "B {cubic} 20 - 1.999 s {long_test}"
}

test "the file has whole names, whatever the screen shows" {
  var screen = package_screen(each(80, 160))
  screen.press("t20\rs")
  saved = Fs.files["g.json"].utf8_lossy()
  expect screen.text.contains("Saved") and saved.contains(long_test) and saved.contains(quadratic)
}

test "it's plain when more tests stop a solution than fit" {
  problem = Problem.parse("test,{quadratic}\n{long_test},WA 1\nb,WA 1\nc,WA 1")
  for (columns, stops) in [
    (80, "…rge-01 +2"),
    (130, "{long_test} +2"),
    (160, "{long_test}, b, c"),
  ] {
    var screen = Screen.open(problem, "new.json", columns)
    screen.press("ax\t1\ray\t1\raz\t1\r{end}kk123")
    expect screen.text.lines()[22].ends_with("0.003 s  {stops}")
  }
}

test "among twelve solutions, a test's row keeps the end of its name, and its sizes" {
  solutions = List.filled_by(12, at => ",s{at}").join("")
  rows = ["010", "011"].map(name => "data/secret/group3/{name}-random,200000{",OK 1".repeat(12)}")
  screen = Screen.open(Problem.parse("test,size:n{solutions}\n{rows.join("\n")}"), "new.json")
  expect screen.line("010-").starts_with("…group3/010-random n=2e5 ·")
  expect screen.line("011-").starts_with("…group3/011-random n=2e5 ·")
}

// Four solutions, and four groups of three tests, all named by paths of up to 70 columns.
fn screen_of_paths(edit rng: Rng, columns: Int) -> Screen {
  var problem = random_problem(edit rng, 12)
  longest = 1 + rng.below(68)
  folders = "0123456789/".repeat(7)
  for edit name in problem.solutions { name = "{folders[..rng.below(longest)]}{name}" }
  problem.tests = problem.tests.map(test => Frozen.of(Recording {
    name: "{folders[..rng.below(longest)]}{test.name}",
    sizes: Map.of(problem.size_names, name => (copy name, Amount(3.pow(rng.below(30))))),
    runs: test.runs,
  }))

  groups = List.filled_by(4, at => Group { name: "g{at}", tests: problem.tests[3 * at..][..3] })
  plan = Plan { outline: Outline.new(groups, []) }
  Screen.of(plan, problem, columns, 40)
}

// How a name in ASCII should look in this much room: whole, or else its end after an ellipsis.
fn ending(name: Str, room: Int) -> Text {
  if name.size <= room { name } else { "…{name.last_bytes(room - 1)}" }
}

test "in the table of scores, a name has all its room, and only ever loses its start" (seed: u64) {
  var rng = random.new(seed)
  columns = if rng.below(2) == 0 { 80 } else { 80 + rng.below(120) }
  screen = screen_of_paths(edit rng, columns)
  app = screen.state.app
  for solution, row in screen.text.lines()[35..39] {
    expect row.words().get(1) == ending(app.problem.solutions[solution], columns / 3)[..]

    (before, after) = row.cut_text(" s  ")
    room = columns - before.char_count() - " s  ".size
    stops = app.stops(solution).map(((group, at)) => copy app.test_at(:group(group), at).name)
    (listed, more) = (after else "").cut_text(" +")
    count = stops.size - ((more else "0").to_int() else panic("a number follows the +"))
    if stops.join(", ").size <= room { expect count == stops.size }
    if count > 1 or stops.is_empty() {
      expect listed == stops[..count].join(", ")
    } else {
      expect count == 1 and listed == ending(stops[0], room - ((after else "").size - listed.size))
    }
  }
}

test "in the outline, a test's name gives way to its sizes, down to 12 columns" (seed: u64) {
  var rng = random.new(seed)
  screen = screen_of_paths(edit rng, 50 + rng.below(60))
  lines = screen.text.lines()
  label_width = lines[1].find_bytes(" A") else panic("the first solution has a column")
  for at, test in screen.state.app.problem.tests {
    sizes = "n={test.sizes["n"]} q={test.sizes["q"]}"
    room = label_width - "    ".size - " ".size - sizes.size
    words = lines[3 + at + at / 3].words().list()
    expect words[0] == ending(test.name, max(room, 12))
    if room >= 12 { expect words[1..3].join(" ") == sizes }
  }
}
