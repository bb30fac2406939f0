// What counts as a word, and small edits to what's said.
import unicode
import ./prose
import ./quotes

// What's said, split at its spaces. Each piece keeps its punctuation, so it may have several words
// in it, as "kiss...Mama" does.
pub type Words = List<Text>

pub fn of(text: Str) -> Words { text.words().map(word => "{word}") }

// How a verb or a habit looks a whole piece up: in lower case, with no everyday punctuation around
// it. To find a word in a message, use `mention`.
pub fn bare(word: Str) -> Text {
  unicode.lower(unicode.trim_where(word, char => is_mark(char)))
}

fn is_mark(char: Char) -> Bool {
  is_plain_mark(char) or char is '‘' | '’' | '«' | '»' | '…' | '¡' | '¿'
}

fn is_plain_mark(char: Char) -> Bool {
  char is '.' | ',' | '!' | '?' | ';' | ':' | '\'' | '(' | ')' or quotes.is_quote(char)
}

// The words in a text, in the form in which they're compared.
pub fn split(text: Str) -> List<Text> {
  var found = List<Text>(), rest = text
  loop {
    (_, word, after) = cut_at_word(rest)
    if word.is_empty() { return found }
    found.push(unicode.lower(word))
    rest = after
  }
}

// Returns what comes before the first word, the word, and the rest. With no word, it's empty.
pub fn cut_at_word(text: Str) -> (Str, Str, Str) {
  (before, rest) =
    unicode.split_prefix_where(text, char => kind_of(char) is :space | :mark | :accent)
  var last = Kind.space
  for (at, char) in unicode.char_indices(rest) {
    kind = kind_of(char)
    if kind is :space or (kind is :mark and not joins(last, char, rest[at + char.utf8_size()..])) {
      return (before, rest[..at], rest[at..])
    }

    if kind is not :accent { last = kind }
  }

  (before, rest, "")
}

// Every mark separates words, except as in "can't", "kiss-curl" and "1,000".
fn joins(last: Kind, mark: Char, after: Str) -> Bool {
  is_link = mark is '\'' | '’' | '-' | '\u{2010}' | '\u{2011}'
  (last is :digit or (last is :letter and is_link))
    and after.chars.first_where(char => kind_of(char) is not :accent) is some(next)
    and kind_of(next) == last
}

// A mark is any punctuation or symbol. An accent belongs to the character before it, and the
// invisible parts of an emoji count as accents.
type Kind = letter | digit | mark | space | accent | other

fn kind_of(char: Char) -> Kind {
  if char is 'a'..='z' { return :letter }  // This is the commonest case, and needs no table.
  if unicode.is_default_ignorable(char) { return :accent }
  if unicode.is_letter(char) { return :letter }
  if unicode.is_punctuation_or_symbol(char) { return :mark }
  if char.is_space() { return :space }
  match unicode.category(char) {
    :decimal_number => :digit
    :nonspacing_mark | :spacing_mark | :enclosing_mark => :accent
    else => :other
  }
}

// How often the word is in the text, or none if it isn't there.
pub fn times_in(text: Str, wanted: Str) -> Size? {
  var times = 0, rest = text
  loop {
    (_, word, after) = cut_at_word(rest)
    if word.is_empty() {
      return if times > 0 { times } else { none }
    }

    if unicode.lower(word) == wanted { times += 1 }
    rest = after
  }
}

pub fn has(text: Str, wanted: Str) -> Bool { times_in(text, wanted) is not none }

pub fn mention(words: [Text], wanted: Str) -> Bool { words.any(piece => has(piece, wanted)) }

// Every use of the word in `heard` is still there in `said`.
pub fn keeps(said: [Text], heard: [Text], kept: Str) -> Bool {
  said.sum(piece => times_in(piece, kept) else 0)
    >= heard.sum(piece => times_in(piece, kept) else 0)
}

// Splits a word from the punctuation that follows it.
pub fn stem_and_mark(word: Str) -> (Str, Str) {
  unicode.split_suffix_where(word, char => is_plain_mark(char))
}

pub fn is_title(word: Str) -> Bool { word.lower_ascii() is "mr." | "mrs." | "ms." | "dr." | "st." }

pub fn ends_sentence(word: Str) -> Bool {
  (_, mark) = stem_and_mark(word)
  mark.bytes.any(byte => byte is '.' | '!' | '?') and not is_title(word)
}

// None of the sentences is empty.
pub fn sentences(words: [Text]) -> List<Words> {
  var found = List<Words>(), start = 0
  for at, word in words {
    if ends_sentence(word) or at == words.size - 1 {
      found.push(copy words[start..at + 1])
      start = at + 1
    }
  }

  found
}

// Starts each sentence with a capital, and ends the last with a period if it has no other mark.
pub fn tidied(words: [Text]) -> Words {
  var tidy = Words(), is_start = true
  for word in words {
    tidy.push(if is_start { prose.capitalized(word) } else { word })
    is_start = ends_sentence(word)
  }

  if not is_start {
    (last, _) =
      unicode.split_suffix_where(tidy[tidy.size - 1], char => char is ',' | ';' | ':' | '.')
    tidy[tidy.size - 1] = "{last}."
  }

  tidy
}

// Replaces the first few words that `substitute` has something for, and keeps their punctuation.
pub fn swapped(words: [Text], limit: Size, substitute: fn(Str) -> Text?) -> Words {
  var result = Words(), swaps = 0
  for word in words {
    if swaps < limit and substitute(bare(word)) is some(other) {
      is_shouted = word == word.upper_ascii()
      result.append(
        of("{if is_shouted { other.upper_ascii() } else { other }}{stem_and_mark(word).1}")
      )
      swaps += 1
    } else {
      result.push(word)
    }
  }

  result
}

// Puts a clause at the end of a sentence, inside its closing mark.
pub fn with_clause(sentence: [Text], clause: Str) -> Words {
  require not sentence.is_empty()

  (stem, mark) = stem_and_mark(sentence[sentence.size - 1])
  sentence[..sentence.size - 1] + of("{stem}, {clause}{mark}")
}

expect bare("\"Can't!\"") == "can't" and stem_and_mark("né?!") == ("né", "?!")
expect sentences(of("Hi, Mr. Bell! Well? so")) == [of("Hi, Mr. Bell!"), of("Well?"), of("so")]
expect tidied(of("hello. émile is here,")) == of("Hello. émile is here.") and tidied([]) == []
expect tidied(of("on Main St.")) == of("On Main St.") and tidied(of("so:")) == of("So.")
expect swapped(of("Go, go go"), 2, word => "not {word}") == of("not go, not go go")
expect with_clause(of("Is it?"), "my dear") == of("Is it, my dear?")

expect swapped(of("GO!"), 1, _ => "stop") == of("STOP!")
