// Double quotes in what the player types. Curly ones do whatever straight ones do.
import unicode

pub fn is_quote(char: Char) -> Bool { char is '"' | '“' | '”' }

pub fn is_left_open(text: Str) -> Bool { count(text) % 2 == 1 }

// Takes off quotes that go around the whole text, even if they were never closed.
pub fn stripped(text: Str) -> Text {
  whole = text.trim()
  rest = after_opening(whole) else return whole
  (inside, _) = unicode.split_suffix_where(rest, char => is_quote(char))
  if count(inside) > 0 or count(rest) > 1 { whole } else { inside }
}

// Returns none unless the text starts with a quote.
pub fn after_opening(text: Str) -> Str? {
  first = try text.chars.first()
  if is_quote(first) { text[first.utf8_size()..] } else { none }
}

fn count(text: Str) -> Int { text.chars.filter(char => is_quote(char)).size }

expect stripped(each("“hi”", " \"hi\" ", "\"hi", "hi")) == "hi"
expect stripped("\"hi\" and \"bye\"") == "\"hi\" and \"bye\""
