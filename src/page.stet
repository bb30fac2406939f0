// The lines that are printed in answer to one line of input.
import unicode
import unicode/wrapping

const width = 78

pub type Page { pub readonly lines: List<Text> = [] }

pub fn Page.new() -> Page { Page {} }

// Starts a new paragraph.
pub fn Page.say(edit self, text: Str) {
  @gap()
  @indented(0, text)
}

// Adds wrapped text directly below what's there.
pub fn Page.indented(edit self, indent: Size, text: Str) {
  flowed = text.words().list().join(" ")
  rows = wrapping.at_spaces(flowed, F64(width - indent), word => F64(unicode.display_width(word)))
  for row in rows { @lines.push("{" ".repeat(indent)}{row}") }
}

// Adds a line whose spacing matters.
pub fn Page.verbatim(edit self, line: Str) { @lines.push(line.trim_end()) }

// Adds what another page has, set apart from what's there.
pub fn Page.append(edit self, take other: Page) {
  @gap()
  @lines.append(take other.lines)
}

pub fn Page.gap(edit self) {
  if not @lines.is_empty() { @lines.push("") }
}

test "paragraphs are wrapped and set apart" {
  var page = Page.new()
  page.say("one\n  two")
  page.say("word ".repeat(16))
  page.indented(2, "three")
  expect page.lines == ["one two", "", "word ".repeat(15).trim(), "word", "  three"]
}
