import ./pieces
import ./spelling { plain_words }

const scraps: List<Text> = [
  "a",
  "Kiss",
  "É",
  "e\u{301}",
  "1",
  "٣",
  "'",
  "’",
  "-",
  "‑",
  "—",
  ",",
  ".",
  "*",
  "❤️",
  " ",
  "\u{a0}",
]

fn expect_words_by_the_rule(text: Str) {
  expected = plain_words(text)
  expect split(text) == expected
  for word in expected + ["a", "kiss", "1"] {
    expect pieces.have_word(pieces.of(text), word) == expected.has(word)
    expect times_in(text, word) == expected.count(other => other == word)
  }
}

test "any three scraps have just the words that the rule gives" {
  for first in scraps {
    for second in scraps {
      for third in scraps { expect_words_by_the_rule(first + second + third) }
    }
  }
}

test "any text has just the words that the rule gives" (picks: List<u8>, noise: Text) {
  expect_words_by_the_rule(picks.map(pick => scraps[pick % scraps.size]).join("") + noise)
}
