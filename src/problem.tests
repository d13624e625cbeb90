const two_tests =
  "test,size:n,model,size:m,brute\r\n01,5,OK 3,2,ac 4\r\n 02 ,2e5,OK 90,0,TLE  2000\r\n"

fn complaint(text: Str) -> Text {
  _ = Problem.parse(text) catch e { return "{e}" }
  "accepted"
}

test "sizes and solutions are read from columns in any order" {
  problem = Problem.parse("\u{feff}{two_tests}")
  expect problem.size_names == ["n", "m"] and problem.solutions == ["model", "brute"]
  expect problem.tests.map(each => each.name) == ["01", "02"]
  expect problem.tests[1].sizes == Map.of_pairs([("n", 200_000), ("m", 0)])
  expect problem.tests[1].runs == [
    Run { verdict: :accepted, milliseconds: 90 },
    Run { verdict: :time_limit, milliseconds: 2000 },
  ]
}

test "every spelling of a verdict is read" {
  words = ["OK", "AC", "WA", "TL", "TLE", "ML", "MLE", "RE", "rte"]
  codes = words.filter_map(word => parse_run("{word} 1")).map(run => run.verdict.code)
  expect codes.join(" ") == "OK OK WA TL TL ML ML RE RE"
}

test "a result is never guessed" {
  cell = each("", "OK", "12", "FINE 12", "OK -1", "OK 1.5", "OK 4294967296")
  expect complaint("test,a\n1,OK 1\n2,{cell}\n")
    == "line 3: a needs a verdict and milliseconds, such as \"WA 120\", but has \"{cell}\""
}

test "a mistake is reported with its line" {
  expect complaint("") == "line 1: the file is empty"
  expect complaint("01,OK 1") == "line 1: the first column has to be headed \"test\""
  expect complaint("test,size:n") == "line 1: there's no column for a solution"
  expect complaint("test,a, a") == "line 1: two columns are named a"
  expect complaint("test,a,") == "line 1: \"\" can't be a column's name"
  expect complaint("test,size:a<b,a") == "line 1: \"size:a<b\" can't be a column's name"
  expect complaint("test,a\n1") == "line 2: expected 2 cells, but found 1"
  expect complaint("test,a\n ,OK 1") == "line 2: the test has no name"
  expect complaint("test,a\n1,OK 1\n\n1,OK 1") == "line 4: two tests are named 1"
  expect complaint("test,size:n,a\n1,-4,OK 1")
    == "line 2: n has to be a whole number from 0 to 9e18, but is \"-4\""
  expect complaint("test,a\n1,\"OK 1").starts_with("line 2: ")
}

test "an amount may have an exponent, and has to fit" {
  expect parse_amount("0") == 0 and parse_amount("2e5") == 200_000
  expect parse_amount("9e18") == 9_000_000_000_000_000_000
  expect parse_amount(each("", "e5", "1e", "1e19", "10e18", "1e999", "9223372036854775808")) is none
}

test "damaged results are refused or read whole" (position: u16, new_byte: u8?) {
  var bytes = copy two_tests.bytes
  at = Int(position) % bytes.size
  if new_byte is some(byte) { bytes[at] = byte } else { bytes.truncate(at) }
  problem = Problem.parse(bytes.utf8_lossy()) catch _ { return }
  expect problem.tests.all(each => each.runs.size == problem.solutions.size)
  expect problem.tests.all(each => each.sizes.keys() == problem.size_names)
}
