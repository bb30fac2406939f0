// What's said, split at its spaces. A piece keeps its punctuation, so it may have no word in it, or
// several, as "kiss...Mama" does.
import unicode
import ./quotes
import ./words

pub type Pieces = List<Text>

pub fn of(text: Str) -> Pieces { text.words().map(piece => "{piece}") }

// How a verb or a habit looks a whole piece up: in lower case, and without its wrapping. To find a
// word in a message, use `have_word`.
pub fn bare(piece: Str) -> Text {
  unicode.lower(unicode.trim_where(piece, char => is_wrapping(char)))
}

// Only everyday punctuation counts, so a habit knows "(kiss)" and doesn't know "*kiss*".
fn is_wrapping(char: Char) -> Bool {
  char is '.' | ',' | '!' | '?' | ';' | ':' | '\'' | '(' | ')'
    or char is '‘' | '’' | '«' | '»' | '…' | '¡' | '¿'
    or quotes.is_quote(char)
}

pub fn have_word(said: [Text], word: Str) -> Bool { said.any(piece => words.has(piece, word)) }

pub fn count_word(said: [Text], word: Str) -> Int { said.sum(piece => words.times_in(piece, word)) }

expect bare("\"Can't!\"") == "can't" and bare("*Kiss*") == "*kiss*"
