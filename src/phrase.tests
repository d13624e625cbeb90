import extra/tui

fn sample(first: Str, second: Str) -> Phrase {
  inner: Phrase = "{second} needs {Int.max_value()}"
  "{first} {Phrase.words("is far too large, as")} {inner}."
}

const sample_words = " is far too large, as  needs 9223372036854775807."

test shorten {
  "tests/01", 8  => "tests/01"
  "tests/01", 7  => "…sts/01"
  "日本語", 4    => "…語"
  "a\tb\r\nc", 9 => "a b??c"
}

test "the longest name gives way first, and none goes below 12 columns" {
  phrase = sample("data/secret/group3/010-random", "the second subtask")
  spare = sample_words.size
  expect phrase.fit(spare + 47) == phrase.whole()
  expect phrase.fit(spare + 46)
    == sample("…ta/secret/group3/010-random", "the second subtask").whole()
  expect phrase.fit(spare + 28) == sample("…p3/010-random", "…econd subtask").whole()
  expect phrase.fit(each(0, spare + 24)) == sample("…/010-random", "…ond subtask").whole()
}

test "a shortened name takes one row, and no more than its room" (name: Text, columns: u8) {
  short = shorten(name, columns)
  expect tui.display_width(short) <= columns
  expect tui.wrap([tui.Run { text: "{short}." }], 300).size == 1
}

test "a phrase fits if its own words do, and keeps them all" (first: Text, second: Text, more: u8) {
  columns = sample_words.size + 2 * shortest_name + more % 20
  text = sample(first.repeat(3), second.repeat(3)).fit(columns)
  expect tui.display_width(text) <= columns
  expect text.contains(" is far too large, as ") and text.ends_with(" needs 9223372036854775807.")
}
