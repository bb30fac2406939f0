// What Milo says, and what his mother makes of it.
import ./editing
import ./pieces { Pieces }
import ./voices
import ./words
import ./worries { Worry }

const to_mama: Pieces = pieces.of("Goodnight, Mama.")
const to_milo: Pieces = pieces.of("Goodnight, Milo.")
const own_words = "Me and Bear can't sleep. It's very dark and there's forty stars. I love you."

// Whatever Milo is given to say, he makes sure that it has a goodnight in it. Left to himself, he
// starts with his worry.
pub fn goodnight(suggestion: Str, worry: Worry) -> Pieces {
  claim voices.says_goodnight(result)

  text = if suggestion.is_blank() { "{worry.sentence} {own_words}" } else { "{suggestion}" }
  said = editing.tidied(pieces.of(with_goodnight_joined(text)))
  if voices.has_goodnight(said) { said } else { to_mama + said }
}

// Spells an opening "good night" as one word. Later on, it may be a good night at the park.
fn with_goodnight_joined(text: Str) -> Text {
  (before, first, rest) = words.cut_at_word(text)
  (gap, second, after) = words.cut_at_word(rest)
  if first.lower_ascii() != "good" or not gap.is_blank() or second.lower_ascii() != "night" {
    return text
  }

  "{before}{first}{if first == "GOOD" { "NIGHT" } else { "night" }}{after}"
}

// She answers what reaches her, which isn't what Milo said.
pub fn reply(heard: Pieces, worry: Worry) -> Pieces {
  claim voices.says_goodnight(result)

  remarks =
    Remark.all.filter(remark => remark.cues.words().any(cue => pieces.have_word(heard, cue)))
  chosen = remarks.first_items(2).map(remark => remark.text).join(" ")
  comfort = if worry.is_in(heard) { worry.answer } else { "" }

  to_milo + pieces.of(
    "I love you. {comfort} {chosen} Close your eyes, brave boy. I'll be home for breakfast."
  )
}

// She has breath for two of these, and the earlier ones matter more to her.
table Remark | cues: Str                                  | text: Str {
  frightened | "scared afraid apprehensive monster"       | "Nothing in the dark is bigger than me."
  widower    | "curtains kitchen galley often key longer" | "Tell Mr. Havel she knew."
  beer       | "beer"                                     | "Put down the beer."
  sweep      | "sweep"                                    | "Nobody has to sweep."
  glove      | "glove"                                    | "I glove you too."
  shark      | "shark tiger goat"                         | "Animals go to bed as well."
  legal      | "allegedly prejudice contract"             | "No conditions apply."
  sky        | "saturn vega galaxy moon"                  | "I can see it from here too."
  sweater    | "sweater eaten"                            | "Tell Bea I'm fine."
  dentist    | "dentist"                                  | "It's only a little boat."
  dark       | "dark"                                     | "It's the same dark here, so we're in it together."
  bear       | "bear"                                     | "Kiss Bear for me."
  missed     | "miss"                                     | "I miss you more."
}

expect goodnight("good night, moon", :cat) == pieces.of("Goodnight, moon.")
expect goodnight("GOOD NIGHT Mama", :cat) == pieces.of("GOODNIGHT Mama.")
expect goodnight("goodnight—Mama", :cat) == pieces.of("Goodnight—Mama.")
expect goodnight("i'm scared", :cat) == pieces.of("Goodnight, Mama. I'm scared.")
expect goodnight(" ", :cat) == pieces.of("Goodnight, Mama. The cat hasn't come in. {own_words}")

expect reply(pieces.of("Bear, beer, curtains!"), :cat)
  .join(" ")
  .contains("she knew. Put down the beer. Close")

test "both of them always say goodnight" (text: Text, worry: Worry) {
  expect voices.has_goodnight(goodnight(text, worry))
    and voices.has_goodnight(reply(pieces.of(text), worry))
}
