// Comfort, the news, TRACE, promises and the ending all find a word, whatever is around it. Marks
// with no word are skipped.
import unicode
import ./fixtures { night_of }
import ./game { Game }
import ./player { enter, enter_singly, expect_in_order, expect_refused, follow_hints }

// Every punctuation mark and symbol, as far as the emoji. The 32 of ASCII come first.
fn all_marks() -> List<Char> {
  List
    .filled_by(0x1fb00, code => Char.of(u32(code)) else ' ')
    .filter(char => unicode.is_punctuation_or_symbol(char))
}

const marks: List<Char> = all_marks()

// `written` has the word "tooth", which is the worry's in both of these cities, and no spaces.
fn expect_the_tooth_to_count(written: Str) {
  var open = Game.new(fixtures.open_city())
  _ = open.respond("say Mind {written}")
  expect enter_singly(edit open, "z,z,z,z,z,z,z,z,z").contains("he is comforted")
  expect enter(edit open, "quit").contains("Milo was comforted at 9:30.")

  var cut = Game.new(fixtures.cook_next_door())
  _ = cut.respond("say Mind {written}")
  expect enter(edit cut, "e").contains("has lost \"tooth\", and the worry with it. That was Benny.")
  expect enter(edit cut, "trace tooth")
    .contains("started out with it. Benny, on the diner roof, took it out")
  var ended = copy cut
  expect enter(edit ended, "quit").contains("because Benny took out \"tooth\".")

  _ = cut.respond("ask, keep tooth, go home, say Mind {written}")
  _ = cut.respond("wait")
  sent = cut.night.air.messages.last_where(sent => sent.call.errand is :goodnight)
    else panic("he called")
  retold = sent.wording().join(" ").lower_ascii()
  expect retold.contains("tooth") and not retold.contains("mind")
}

test "the worry's word counts beside any everyday mark" {
  for mark in marks[..32].map(char => "{char}") + ["...", "--", "''", "—", "–", "…", "❤️", "。"] {
    expect_the_tooth_to_count("{mark}tooth{mark}")
    if mark is not "'" | "-" { expect_the_tooth_to_count("my{mark}tooth{mark}Mama") }
  }
}

test "the worry's word counts between any runs of marks" (before: [u16; 2], after: List<u16>) {
  left = before.map(pick => "{marks[pick % marks.size]}").join("")
  right = after.map(pick => "{marks[pick % marks.size]}").join("")
  expect_the_tooth_to_count("my{left}tooth{right}")
}

fn expect_to_be_skipped(stray: Str) {
  var game = Game.new(fixtures.open_city()), plain = Game.new(fixtures.open_city())
  expect game.respond("{stray}, z, {stray}, e,{stray},z, {stray}") == plain.respond("z, e, z")
  expect game == plain
}

test "any mark between commas is skipped, except the question mark that asks for HELP" {
  for mark in marks.filter(char => char != '?') { expect_to_be_skipped("{mark}") }
}

test "any run of marks between commas is skipped" (picks: List<u8>) {
  expect_to_be_skipped(picks.map(pick => "{marks[pick]}").join("").replace("?", "??"))
}

test "seed 47's kiss comforts him, with no space between it and the punctuation" {
  ending = each("kiss...Mama", "kiss—Mama", "kiss,Mama", "kiss- Mama", "[kiss]", "*kiss*")
  var game = night_of(47)
  called = game.respond("say you forgot my {ending}").lines
  expect called.has("    \"Goodnight, Mama. You forgot my {ending}.\"")
  expect enter(edit game, "trace kiss").starts_with("The goodnight of 9:03 started out with it.")
  _ = follow_hints(edit game, "hint", is_hasty: true)
  printed = enter(edit game, "quit")
  expect printed.contains("fell asleep at 10:12") and printed.contains("was comforted at 10:12")
}

test "a verb may be in quotes, but not in brackets or before a semicolon" {
  var game = night_of(3)
  for line in ["(z)", "z;"] {
    expect_refused(edit game, line, "You can't think how to do that.")
  }

  expect enter(edit game, "“z”").contains("-- 9:03, ")
}

test "a habit goes by what's between spaces, so asterisks get a kiss past Mrs. Pruitt" {
  var game = night_of(41)
  _ = enter(edit game, "say you forgot my *kiss*")
  printed = enter(edit game, "go pruitt")
  expect_in_order(printed, [
    "Mrs. Pruitt calls",
    "\"Goodnight, Mama. You forgot my *kiss*, like rain on a tin spoon. You were right about the yellow curtains.\"",
    "-- 9:12, ",
  ])
  expect not printed.contains("has lost")

  game = night_of(41)
  _ = enter(edit game, "say you forgot my kiss")
  expect_in_order(enter(edit game, "go pruitt"), [
    "Mrs. Pruitt calls",
    "You forgot my quiche",
    "The goodnight has lost \"kiss\"",
  ])
}
