// The small edits to sentences that the neighbors' habits are made of. They go by pieces.
import unicode
import ./pieces { Pieces }
import ./prose
import ./quotes

// Splits a piece from the punctuation at its end, which an edit leaves in its place.
pub fn stem_and_tail(piece: Str) -> (Str, Str) {
  unicode.split_suffix_where(piece, char => is_tail(char))
}

fn is_tail(char: Char) -> Bool {
  char is '.' | ',' | '!' | '?' | ';' | ':' | '\'' | '(' | ')' or quotes.is_quote(char)
}

pub fn is_title(piece: Str) -> Bool {
  piece.lower_ascii() is "mr." | "mrs." | "ms." | "dr." | "st."
}

fn ends_sentence(piece: Str) -> Bool {
  (_, tail) = stem_and_tail(piece)
  tail.bytes.any(byte => byte is '.' | '!' | '?') and not is_title(piece)
}

// None of the sentences is empty.
pub fn sentences(said: [Text]) -> List<Pieces> {
  var found = List<Pieces>(), start = 0
  for at, piece in said {
    if ends_sentence(piece) or at == said.size - 1 {
      found.push(copy said[start..at + 1])
      start = at + 1
    }
  }

  found
}

// Starts each sentence with a capital, and ends the last with a period if it has no other mark.
pub fn tidied(said: [Text]) -> Pieces {
  var tidy = Pieces(), is_start = true
  for piece in said {
    tidy.push(if is_start { prose.capitalized(piece) } else { piece })
    is_start = ends_sentence(piece)
  }

  if not is_start {
    (last, _) =
      unicode.split_suffix_where(tidy[tidy.size - 1], char => char is ',' | ';' | ':' | '.')
    tidy[tidy.size - 1] = "{last}."
  }

  tidy
}

// Replaces the first few pieces that `substitute` has something for, and keeps their punctuation.
pub fn swapped(said: [Text], limit: Size, substitute: fn(Str) -> Text?) -> Pieces {
  var result = Pieces(), swaps = 0
  for piece in said {
    if swaps < limit and substitute(pieces.bare(piece)) is some(other) {
      is_shouted = piece == piece.upper_ascii()
      result.append(
        pieces.of("{if is_shouted { other.upper_ascii() } else { other }}{stem_and_tail(piece).1}")
      )
      swaps += 1
    } else {
      result.push(piece)
    }
  }

  result
}

// Puts a clause at the end of a sentence, inside its closing mark.
pub fn with_clause(sentence: [Text], clause: Str) -> Pieces {
  require not sentence.is_empty()

  (stem, tail) = stem_and_tail(sentence[sentence.size - 1])
  sentence[..sentence.size - 1] + pieces.of("{stem}, {clause}{tail}")
}

expect stem_and_tail("né?!") == ("né", "?!")

expect sentences(pieces.of("Hi, Mr. Bell! Well? so"))
  == [pieces.of("Hi, Mr. Bell!"), pieces.of("Well?"), pieces.of("so")]

expect tidied(pieces.of("hello. émile is here,")) == pieces.of("Hello. émile is here.")
  and tidied([]) == []

expect tidied(pieces.of("on Main St.")) == pieces.of("On Main St.")
  and tidied(pieces.of("so:")) == pieces.of("So.")

expect swapped(pieces.of("Go, go go"), 2, piece => "not {piece}") == pieces.of("not go, not go go")
expect with_clause(pieces.of("Is it?"), "my dear") == pieces.of("Is it, my dear?")

expect swapped(pieces.of("GO!"), 1, _ => "stop") == pieces.of("STOP!")
