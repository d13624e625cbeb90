// What a change did to the scores and the judging time, and how to say that in a few rows.
import extra/tui { Run }
import ./cells { letter, seconds }
import ./phrase { Phrase, shortest_name }
import ./report { Report }

const most_rows = 3

// `scores` has an entry for each one that changed, and `gain` is the added judging time in
// milliseconds.
pub type Summary { what_happened: Phrase, scores: List<Text>, gain: Int }

pub fn Summary.new(what_happened: Phrase, before: Report, after: Report) -> Summary {
  var scores = List<Text>()
  for solution, card in after.cards {
    was = before.cards[solution].score
    if card.score != was { scores.push("{letter(solution)} {was} → {card.score}") }
  }

  Summary { what_happened, scores, gain: after.milliseconds() - before.milliseconds() }
}

// Returns the text with its names whole, and every score.
pub fn Summary.whole(self) -> Text { @what_happened.whole() + @effects(@scores.size) }

// Returns text that wraps into three rows at most. The names give way first, and then the scores.
pub fn Summary.fit(self, columns: Size) -> Text {
  effects = @effects(@scores.size)
  widest = largest_where(shortest_name, most_rows * columns, width => {
    fits(@what_happened.shortened(width) + effects, columns)
  })

  opening = @what_happened.shortened(widest)
  shown = largest_where(0, @scores.size, count => fits(opening + @effects(count), columns))
  opening + @effects(shown)
}

// The sentences that follow what happened, each after a space. They list the first `shown` scores.
fn Summary.effects(self, shown: Size) -> Text {
  var scores = copy @scores[..shown], text = ""
  if shown < @scores.size { scores.push("+{@scores.size - shown} more") }
  if not scores.is_empty() { text.add(" {scores.join(", ")}.") }
  if @gain != 0 {
    text.add(" Judging {if @gain > 0 { "+" } else { "-" }}{seconds(@gain.abs())}.")
  }

  text
}

fn fits(text: Str, columns: Size) -> Bool { tui.wrap([Run { text }], columns).size <= most_rows }

// Bisects for the largest number in this range that's acceptable, and returns `low` if none is.
fn largest_where(low: Size, high: Size, is_acceptable: fn(Size) -> Bool) -> Size {
  if is_acceptable(high) { return high }
  var best = low, too_large = high
  while best + 1 < too_large {
    middle = (best + too_large) / 2
    if is_acceptable(middle) { best = middle } else { too_large = middle }
  }

  best
}
