// Text that knows which of its parts are names, so that only those are shortened to fit the screen.
import type_parts { Nothing }
import unicode { display_width }
import ./screen_limits { shortest_name }

type Piece = words(Text) | name(Text)

// Write one as a string literal. A string that's interpolated in it is taken for a name or a path.
pub type Phrase { pieces: List<Piece> }

// For a string that isn't a name, and so is never shortened.
pub fn Phrase.words(text: Str) -> Phrase { Phrase { pieces: [:words(text)] } }

// What can be interpolated in a phrase.
pub trait InPhrase reads { phrase(self) -> Phrase }

pub Str is InPhrase {
  fn phrase(self) -> Phrase { Phrase { pieces: [:name(self)] } }
}

pub Text is InPhrase {
  fn phrase(self) -> Phrase { Phrase { pieces: [:name(self)] } }
}

pub Int is InPhrase {
  fn phrase(self) -> Phrase { Phrase.words("{self}") }
}

pub Phrase is InPhrase {
  fn phrase(self) -> Phrase { self }
}

pub Phrase is FromLiteral<any record of InPhrase> {
  fn plan(written: [Str], _known: [Nothing?]) -> [Str] { written }

  fn fill(written: [Str], ..holes: Holes) -> Phrase {
    var pieces: List<Piece> = [:words(written[0])]
    for part in Holes {
      pieces.append(holes[part].phrase().pieces)
      pieces.push(:words(written[part.index + 1]))
    }

    Phrase { pieces }
  }
}

// Returns the text with its names whole.
pub fn Phrase.whole(self) -> Text {
  @pieces
    .map(piece => match piece {
      :words(text) | :name(text) => copy text
    })
    .join("")
}

// Shortens the longest names until the text's whole width is within so many columns, or they're at
// their shortest. That's exact for one row, and near enough for text that may take any rows that it
// needs. `Summary.fit` has a firm limit on rows, so it measures those instead.
pub fn Phrase.fit(self, columns: Int) -> Text {
  var room = columns, widths = List<Int>()
  for piece in @pieces {
    match piece {
      :words(text) => room -= display_width(printable(text))
      :name(name) => widths.push(display_width(printable(name)))
    }
  }

  @shortened(largest_where(shortest_name, max(room, shortest_name), widest => {
    widths.sum(width => min(width, widest)) <= room
  }))
}

// Returns the text with no name wider than this.
pub fn Phrase.shortened(self, widest: Int) -> Text {
  @pieces
    .map(piece => match piece {
      :words(text) => printable(text)
      :name(name) => shorten(name, widest)
    })
    .join("")
}

// A name that doesn't fit loses its start, since those in a contest's package differ at the end.
pub fn shorten(name: Str, columns: Int) -> Text { unicode.truncate_start(printable(name), columns) }

// Replaces each character that would start a new row, or whose width depends on how it's drawn.
pub fn printable(text: Str) -> Text {
  var shown = ""
  for char in text.chars {
    shown.push_char(match char {
      '\t' => ' '
      '\0'..='\u{1f}' | '\u{7f}'..='\u{9f}' | '\u{2028}' | '\u{2029}' => '?'
      else => char
    })
  }

  shown
}

// Bisects for the largest number in this range that's acceptable, and returns `low` if none is.
pub fn largest_where(low: Size, high: Size, is_acceptable: fn(Size) -> Bool) -> Size {
  if is_acceptable(high) { return high }
  var best = low, too_large = high
  while best + 1 < too_large {
    middle = (best + too_large) / 2
    if is_acceptable(middle) { best = middle } else { too_large = middle }
  }

  best
}
