// Small pieces of text and color that the parts of the screen share.
import extra/term_ui as ui
import extra/tui { Run, Style }
import ./phrase { Phrase, printable }
import ./problem { Amount, Test }
import ./screen_limits { message_rows }

pub const plain = Style {}
pub const strong = Style { bold: true }
pub const faint = Style { dim: true }
pub const good = Style { color: :green }
pub const bad = Style { color: :red, bold: true }
pub const warning = Style { color: :yellow }

// Text that's cut or padded to exactly this many columns.
pub fn left(text: Str, width: Size, style: Style = plain) -> Run {
  cut = tui.truncate(text, width)
  Run { text: cut + " ".repeat(width - tui.display_width(cut)), style }
}

// Text that's padded on its left. It's never cut, since half of a number would mislead.
pub fn right(text: Str, width: Size, style: Style = plain) -> Run {
  Run { text: text.pad_start(width), style }
}

// Draws a phrase on as many rows as it needs. Its names give way once it would fill `message_rows`,
// so that they can't push the rest of it off the screen.
pub fn paragraph(phrase: Phrase, style: Style = plain) {
  ui.with_size(
    height: :fit,
    (columns, _) => ui.text(phrase.fit(message_rows * columns), style: style),
  )
}

// Solutions are lettered like a spreadsheet's columns: A to Z, and then AA.
pub fn letter(solution: Size) -> Text {
  last = "{Char('A' + u8(solution % 26))}"
  if solution < 26 { last } else { letter(solution / 26 - 1) + last }
}

// Writes a large round number as it can be typed, such as 2e5.
pub fn short_amount(amount: Amount) -> Text {
  digits = "{amount}"
  zeros = digits.size - 1
  if zeros >= 5 and digits[1..] == "0".repeat(zeros) { "{digits[..1]}e{zeros}" } else { digits }
}

// Writes sizes or limits, with `relation` between each name and its amount.
pub fn amounts(values: Map<Text, Amount>, relation: Str) -> List<Text> {
  values.map((name, amount) => "{name}{relation}{short_amount(amount)}")
}

// What follows a test's name: each of its sizes, after a space.
pub fn size_suffix(test: Test) -> Text {
  printable(amounts(test.sizes, "=").map(size => " {size}").join(""))
}

pub fn seconds(milliseconds: Size) -> Text {
  "{milliseconds / 1000}.{(milliseconds % 1000).zero_pad(3)} s"
}

expect [0, 25, 26, 701, 702].map(letter).join(" ") == "A Z AA ZZ AAA"
expect [0, 5000, 200_000, 250_000].map(n => short_amount(n)).join(" ") == "0 5000 2e5 250000"
expect seconds(12_034) == "12.034 s"
expect left("日本語", 4).text == "日… " and left("a", 3).text == "a  "

test "any name can be fitted to a column" (name: Text, width: u8) {
  expect tui.display_width(left(name, width).text) <= width
}
