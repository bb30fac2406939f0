// Takes a typed command apart into terms, which are what the verbs look up. A term is a piece in
// lower case, less a little punctuation. Fillers such as "the" and "please" are left out.
import unicode
import ./pieces
import ./quotes

// The first term is the verb.
pub fn terms_of(lowered: Str) -> List<Str> {
  lowered.words()
    .map(piece => unicode.trim_where(piece, char => is_overlooked(char)))
    .filter(term => not is_filler(term))
}

// This is less than a piece's wrapping, so “z” is WAIT, while "(z)" and "z;" are mistyped.
fn is_overlooked(char: Char) -> Bool {
  char is '.' | ',' | '!' | '?' | '\'' or quotes.is_quote(char)
}

pub fn is_filler(term: Str) -> Bool {
  term is "" | "the" | "a" | "an" | "to" | "at" | "up" | "about" | "with" | "for" | "please"
}

// `vocabulary` has spaces between its terms.
pub fn is_among(term: Str, vocabulary: Str) -> Bool {
  vocabulary.words().any(known => known == term)
}

// All that follows the verb, as it was typed.
pub fn after_verb(line: Str, verb: Str) -> Text {
  typed = pieces.of(line)
  at = typed.find_where(piece => pieces.bare(piece) == verb) else panic("the verb is in the line")
  typed[at + 1..].join(" ")
}

expect terms_of("please, go to “mr. havel” (now)!") == ["go", "mr", "havel", "(now)"]
expect after_verb("Please SAY it's  Me!", "say") == "it's Me!"
