// Small edits to what's said. Each word keeps the punctuation that's attached to it.
import unicode

pub type Words = List<Text>

const marks = ascii_set(".,!?;:\"'()")

pub fn of(text: Str) -> Words { text.words().map(word => "{word}") }

pub fn quoted(words: [Text]) -> Text { "\"{words.join(" ")}\"" }

// Joins names as in "Dot, Bea and Sal".
pub fn listed(names: [Str]) -> Text {
  if names.size < 2 { return names.join("") }
  "{names[..names.size - 1].join(", ")} and {names[names.size - 1]}"
}

// The form in which words are compared: in lower case, and without punctuation.
pub fn bare(word: Str) -> Text {
  unicode.lower(unicode.trim_where(word, char => is_mark(char)))
}

fn is_mark(char: Char) -> Bool {
  char is '“' | '”' | '‘' | '’' | '«' | '»' | '…' | '¡' | '¿'
    or (u8.of(Int(char)) is some(byte) and marks.has(byte))
}

pub fn mention(words: [Text], wanted: Str) -> Bool { words.any(word => bare(word) == wanted) }

// Every use of the word in `heard` is still there in `said`.
pub fn keeps(said: [Text], heard: [Text], kept: Str) -> Bool {
  said.count(word => bare(word) == kept) >= heard.count(word => bare(word) == kept)
}

// The claims rest on this, so it's kept clear of the Unicode tables that `bare` uses.
pub fn is_goodnight(word: Str) -> Bool { word.trim_chars(marks).lower_ascii() == "goodnight" }

// Splits a word from the punctuation that follows it.
pub fn stem_and_mark(word: Str) -> (Str, Str) {
  var end = word.size
  while end > 0 and marks.has(word[end - 1]) { end -= 1 }
  (word[..end], word[end..])
}

pub fn is_title(word: Str) -> Bool { word.lower_ascii() is "mr." | "mrs." | "ms." | "dr." | "st." }

pub fn ends_sentence(word: Str) -> Bool {
  (_, mark) = stem_and_mark(word)
  mark.bytes.any(byte => byte is '.' | '!' | '?') and not is_title(word)
}

// None of the sentences is empty.
pub fn sentences(words: [Text]) -> List<Words> {
  var found = List<Words>(), start = 0
  for at, word in words {
    if ends_sentence(word) or at == words.size - 1 {
      found.push(copy words[start..at + 1])
      start = at + 1
    }
  }

  found
}

pub fn capitalized(word: Str) -> Text {
  first = word.first_bytes(1)
  "{first.upper_ascii()}{word[first.size..]}"
}

// Starts each sentence with a capital, and ends the last with a period if it has no other mark.
pub fn tidied(words: [Text]) -> Words {
  var tidy = Words(), is_start = true
  for word in words {
    tidy.push(if is_start { capitalized(word) } else { word })
    is_start = ends_sentence(word)
  }

  if not is_start {
    (last, _) =
      unicode.split_suffix_where(tidy[tidy.size - 1], char => char is ',' | ';' | ':' | '.')
    tidy[tidy.size - 1] = "{last}."
  }

  tidy
}

// Replaces the first few words that `substitute` has something for, and keeps their punctuation.
pub fn swapped(words: [Text], limit: Size, substitute: fn(Str) -> Text?) -> Words {
  var result = Words(), swaps = 0
  for word in words {
    if swaps < limit and substitute(bare(word)) is some(other) {
      is_shouted = word == word.upper_ascii()
      result.append(
        of("{if is_shouted { other.upper_ascii() } else { other }}{stem_and_mark(word).1}")
      )
      swaps += 1
    } else {
      result.push(word)
    }
  }

  result
}

// Puts a clause at the end of a sentence, inside its closing mark.
pub fn with_clause(sentence: [Text], clause: Str) -> Words {
  require not sentence.is_empty()

  (stem, mark) = stem_and_mark(sentence[sentence.size - 1])
  sentence[..sentence.size - 1] + of("{stem}, {clause}{mark}")
}

expect bare("\"Can't!\"") == "can't" and stem_and_mark("né?!") == ("né", "?!")
expect sentences(of("Hi, Mr. Bell! Well? so")) == [of("Hi, Mr. Bell!"), of("Well?"), of("so")]
expect tidied(of("hello. émile is here,")) == of("Hello. émile is here.") and tidied([]) == []
expect tidied(of("on Main St.")) == of("On Main St.") and tidied(of("so:")) == of("So.")
expect swapped(of("Go, go go"), 2, word => "not {word}") == of("not go, not go go")
expect with_clause(of("Is it?"), "my dear") == of("Is it, my dear?")

expect swapped(of("GO!"), 1, _ => "stop") == of("STOP!")

expect listed(["a"]) == "a" and listed(["a", "b", "c"]) == "a, b and c"
