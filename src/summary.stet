// What a change did to the scores and the judging time, and how to say that in a few rows.
import extra/tui { Run }
import ./cells { letter, seconds }
import ./phrase { Phrase, largest_where }
import ./report { Report }
import ./screen_limits { message_rows, shortest_name }

// `scores` has an entry for each one that changed, and `gain` is the added judging time in
// milliseconds.
pub type Summary { what_happened: Phrase, scores: List<Text>, gain: Int }

pub fn Summary.new(what_happened: Phrase, before: Report, after: Report) -> Summary {
  var scores = List<Text>()
  for solution, card in after.cards {
    was = before.cards[solution].score
    if card.score != was { scores.push("{letter(solution)} {was} → {card.score}") }
  }

  Summary { what_happened, scores, gain: after.milliseconds() - before.milliseconds() }
}

// Returns the text with its names whole, and every score.
pub fn Summary.whole(self) -> Text { @what_happened.whole() + @effects(@scores.size) }

// Returns text that wraps into `message_rows` at most. The names give way first, and then the
// scores. Wrapping leaves gaps at the ends of rows, so the total width that `Phrase.fit` goes by
// won't do.
pub fn Summary.fit(self, columns: Size) -> Text {
  effects = @effects(@scores.size)
  widest = largest_where(shortest_name, message_rows * columns, width => {
    is_short_enough(@what_happened.shortened(width) + effects, columns)
  })

  opening = @what_happened.shortened(widest)
  shown =
    largest_where(0, @scores.size, count => is_short_enough(opening + @effects(count), columns))
  opening + @effects(shown)
}

// The sentences that follow what happened, each after a space. They list the first `shown` scores.
fn Summary.effects(self, shown: Size) -> Text {
  var scores = copy @scores[..shown], text = ""
  if shown < @scores.size { scores.push("+{@scores.size - shown} more") }
  if not scores.is_empty() { text.add(" {scores.join(", ")}.") }
  if @gain != 0 {
    text.add(" Judging {if @gain > 0 { "+" } else { "-" }}{seconds(@gain.abs())}.")
  }

  text
}

fn is_short_enough(text: Str, columns: Size) -> Bool {
  tui.wrap([Run { text }], columns).size <= message_rows
}
