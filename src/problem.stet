// What was recorded about a problem: each test's sizes, and how each trial solution did on it.
// Nothing here changes while the program runs.
import csv

// A size, or a limit on one. Problems allow values such as 10^18, so it goes up to Int's 2^63 - 1.
pub type Amount = Int where it >= 0

pub table Verdict | code: Str {
  accepted        | "OK"
  wrong_answer    | "WA"
  time_limit      | "TL"
  memory_limit    | "ML"
  runtime_error   | "RE"
}

pub data Run { verdict: Verdict, milliseconds: u32 }

// `runs` has one run for each of the problem's solutions, in their order.
pub data Recording { name: Text, sizes: Map<Text, Amount>, runs: List<Run> }

// Every version of the outline holds every test, so they share them.
pub type Test = Frozen<Recording>

pub data Problem { size_names: List<Text>, solutions: List<Text>, tests: List<Test> }

pub data BadResults { line: Size, reason: Text }

BadResults is Shown {
  fn text(self) -> Text { "line {@line}: {@reason}" }
}

type Column = size(Text) | solution(Text)

// Reads a whole number, which may be written as contests write them, such as 2e5.
pub fn parse_amount(text: Str) -> Amount? {
  (digits, exponent) = text.cut('e')
  number = try Amount.of(try digits.parse_digits(10))
  power = exponent else return number
  scale = try 10.checked_pow(try u8.of(try power.parse_digits(10)))
  Amount.of(try Int(number).checked_mul(scale))
}

table parse_verdict(word: Str) -> Verdict? {
  "OK" or "AC"  => :accepted
  "WA"          => :wrong_answer
  "TL" or "TLE" => :time_limit
  "ML" or "MLE" => :memory_limit
  "RE" or "RTE" => :runtime_error
  else          => none
}

fn parse_run(cell: Str) -> Run? {
  (word, time) = cell.cut(' ')
  Run {
    verdict: try parse_verdict(word.upper_ascii()),
    milliseconds: try u32.of(try (try time).trim().parse_digits(10)),
  }
}

// Limits are typed on one row, as "n<=100, m<=5", so a size's name can't have a line break, or what
// separates those.
fn is_size_name(name: Str) -> Bool {
  not name.is_empty() and not name.bytes.any(byte => byte is ',' | '<' | '\n' | '\r')
}

fn parse_header(cells: [Text], line: Size) -> List<Column> {
  if cells[0].trim().lower_ascii() != "test" {
    fail BadResults { line, reason: "the first column has to be headed \"test\"" }
  }

  var columns = List<Column>()
  for cell in cells[1..] {
    heading = cell.trim()
    column: Column = if heading.strip_prefix("size:") is some(name) {
      :size(name.trim())
    } else {
      :solution(heading)
    }

    if heading.is_empty() or (column is :size(name) and not is_size_name(name)) {
      fail BadResults { line, reason: "\"{heading}\" can't be a column's name" }
    }

    if columns.has(column) {
      fail BadResults { line, reason: "two columns are named {heading}" }
    }

    columns.push(column)
  }

  if not columns.any(column => column is :solution(_)) {
    fail BadResults { line, reason: "there's no column for a solution" }
  }

  columns
}

fn parse_test(columns: [Column], cells: [Text], line: Size) -> Recording {
  if cells.size != columns.size + 1 {
    fail BadResults { line, reason: "expected {columns.size + 1} cells, but found {cells.size}" }
  }

  var recording = Recording { name: cells[0].trim(), sizes: Map(), runs: [] }
  if recording.name.is_empty() { fail BadResults { line, reason: "the test has no name" } }
  for at, column in columns {
    cell = cells[at + 1].trim()
    match column {
      :size(name) => recording.sizes[name] = parse_amount(cell) else fail BadResults {
        line,
        reason: "{name} has to be a whole number from 0 to 9e18, but is \"{cell}\"",
      }
      :solution(name) => recording.runs.push(parse_run(cell) else fail BadResults {
        line,
        reason: "{name} needs a verdict and milliseconds, such as \"WA 120\", but has \"{cell}\"",
      })
    }
  }

  recording
}

fn next_row(edit reader: csv.Reader) -> Bool {
  reader.next() catch e {
    fail BadResults { line: e.line, reason: "{e.kind.message()}" }
  }
}

// Reads a table that has a row for each test, and a column for each size and each solution.
pub fn Problem.parse(text: Str) -> Problem {
  var reader = csv.reader(text, ',')
  if not next_row(edit reader) { fail BadResults { line: 1, reason: "the file is empty" } }
  columns = parse_header(reader.row, reader.line)

  var problem = Problem { size_names: [], solutions: [], tests: [] }
  for column in columns {
    match column {
      :size(name) => problem.size_names.push(name)
      :solution(name) => problem.solutions.push(name)
    }
  }

  var names = Set<Text>()
  while next_row(edit reader) {
    recording = parse_test(columns, reader.row, reader.line)
    if names.has(recording.name) {
      fail BadResults { line: reader.line, reason: "two tests are named {recording.name}" }
    }

    names.add(recording.name)
    problem.tests.push(Frozen.of(recording))
  }

  problem
}
