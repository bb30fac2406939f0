// Words, by the rule in README.md. For what lies between spaces, see pieces.stet.
import unicode

// The words in a text, in the form in which they're compared.
pub fn split(text: Str) -> List<Text> {
  var found = List<Text>(), rest = text
  loop {
    (_, word, after) = cut_at_word(rest)
    if word.is_empty() { return found }
    found.push(unicode.lower(word))
    rest = after
  }
}

// Returns what comes before the first word, the word, and the rest. With no word, it's empty.
pub fn cut_at_word(text: Str) -> (Str, Str, Str) {
  (before, rest) =
    unicode.split_prefix_where(text, char => kind_of(char) is :space | :mark | :accent)
  var last = Kind.space
  for (at, char) in unicode.char_indices(rest) {
    kind = kind_of(char)
    if kind is :space or (kind is :mark and not joins(last, char, rest[at + char.utf8_size()..])) {
      return (before, rest[..at], rest[at..])
    }

    if kind is not :accent { last = kind }
  }

  (before, rest, "")
}

// Every mark separates words, except as in "can't", "kiss-curl" and "1,000".
fn joins(last: Kind, mark: Char, after: Str) -> Bool {
  is_link = mark is '\'' | '’' | '-' | '\u{2010}' | '\u{2011}'
  (last is :digit or (last is :letter and is_link))
    and after.chars.first_where(char => kind_of(char) is not :accent) is some(next)
    and kind_of(next) == last
}

// A mark is any punctuation or symbol. An accent belongs to the character before it, and the
// invisible parts of an emoji count as accents.
type Kind = letter | digit | mark | space | accent | other

fn kind_of(char: Char) -> Kind {
  if char is 'a'..='z' { return :letter }  // This is the commonest case, and needs no table.
  if unicode.is_default_ignorable(char) { return :accent }
  if unicode.is_letter(char) { return :letter }
  if unicode.is_punctuation_or_symbol(char) { return :mark }
  if char.is_space() { return :space }
  match unicode.category(char) {
    :decimal_number => :digit
    :nonspacing_mark | :spacing_mark | :enclosing_mark => :accent
    else => :other
  }
}

// If this were a Size, a claim that adds it up would have to prove that the loop ends.
pub fn times_in(text: Str, wanted: Str) -> Int {
  claim result >= 0

  var times = 0, rest = text
  loop {
    (_, word, after) = cut_at_word(rest)
    if word.is_empty() { return times }
    if unicode.lower(word) == wanted { times += 1 }
    rest = after
  }
}

pub fn has(text: Str, wanted: Str) -> Bool { times_in(text, wanted) > 0 }
