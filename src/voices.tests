import ./family
import ./worries { Worry }

const sample = "Goodnight, Mama. Me and Bear can't sleep. I love you."

fn retold(neighbor: Neighbor, text: Str) -> Text { retell(neighbor, pieces.of(text), 1).join(" ") }

expect retold(:okafor, sample) == "Goodnight, Mother. Bear and I cannot sleep. I love you."
expect retold(:benny, sample) == "Goodnight, Mama. Me Bear can't sleep. Love you."
expect retold(:havel, sample) == "{sample} The kitchen is too quiet without you."
expect retold(:pruitt, sample) == "Goodnight, Mama. Me and beer can't sweep. I love you."
expect retold(:juno, "I love the cat.") == "I triple love the tiger."
expect retold(:castell, "Hi. I love you.") == "Hi. I love you, without prejudice."
expect retold(:sal, sample) == "Goodnight, Mama. Me and Bear can't sleep. I LOVE YOU, FOLKS."
expect retold(:imre, "Will you?") == "Will you, like rain on a tin moon?"
expect retold(:moss, "Yes, come home.") == "Aye, come ashore."
expect retold(:lupe, "Hi. I love you.") == "Hi. I love you, oh, love you."

expect retold(:okafor, "Goodnight.") == "Goodnight. Yours sincerely."
expect retold(:benny, "Dearest Mama goodnight.") == "Dearest goodnight."
expect retold(:benny, "One. Two. Three. Four. Five.") == "One. Two. Three. Four."

test "no two neighbors pass a goodnight on in the same way" {
  expect Set.of(Neighbor.all.map(neighbor => retold(neighbor, sample))).size == Neighbor.all.size
}

test "the cook shortens anything of more than one word" (before: Text, after: Text) {
  heard = pieces.of("{before} goodnight now {after}")
  expect retell(:benny, heard, 0).size < heard.size
}

test "any words can be passed along any chain" (text: Text, chain: List<(Neighbor, u8)>) {
  var said = pieces.of("{text} Goodnight")
  for (neighbor, whim) in chain {
    heard = replace(edit said, retell(neighbor, said, whim))
    expect said.join(" ") != heard.join(" ") and said.join(" ").lower_ascii().contains("goodnight")
  }
}

test "odd words don't trouble anyone" {
  heard = pieces.of(each("", "?", "... !!", "é", "me and", "me and ,", "the", "the a", "\"\" ,"))
  expect retell(each(Neighbor.all), heard, 0) != heard
}

expect retell(:lupe, pieces.of(retold(:sal, "Hi. Tell Mr. Havel she knew.")), 0).join(" ")
  == "Hi. TELL MR. HAVEL SHE KNEW, FOLKS, oh, KNEW FOLKS."

test "a message has the same sentences whether it's shouted or muttered" (
  chain: List<(Neighbor, u8)>,
) {
  var said = pieces.of("Goodnight. Tell {each("Mr.", "Mrs.", "Ms.", "Dr.", "St.")} Havel she knew.")
  for (neighbor, whim) in chain.first_items(14) { said = retell(neighbor, said, whim) }
  sizes = editing.sentences(said).map(sentence => sentence.size)
  for text in [said.join(" ").upper_ascii(), said.join(" ").lower_ascii()] {
    expect editing.sentences(pieces.of(text)).map(sentence => sentence.size) == sizes
  }
}

expect retold(:okafor, "I ain't tired. I got six tubs.") == "I am not tired. I have six tubs."

expect retold(:okafor, "Me and my bear can't sleep. I've got a cold.")
  == "My bear and I cannot sleep. I've got a cold."

test "the teacher leaves a phrase alone or puts it right, and never makes it worse" {
  // Each is what she hears, and what would be right.
  (subject, good_subject, be, have) = each(
    ("I", "I", "am", "have"),
    ("We", "We", "are", "have"),
    ("Bear", "Bear", "is", "has"),
    ("Me and Bear", "Bear and I", "are", "have"),
    ("Me and you", "You and I", "are", "have"),
    ("Me and the cat", "The cat and I", "are", "have"),
    ("Me and Mr. Bell", "Mr. Bell and I", "are", "have"),
    ("Me and my old bear", "My old bear and I", "are", "have"),
    ("Me and Bear and Dot", "Bear and Dot and I", "are", "have"),
    ("Hug me and I", "Hug me and I", "am", "have"),
  )
  for (rest, good_rest) in [
    ("can't sleep", "cannot sleep"),
    ("ain't tired", "{be} not tired"),
    ("got a cold", "{have} a cold"),
    ("got six stars", "{have} six stars"),
    ("got up", "got up"),
    ("{have} got to go", "{have} to go"),
  ] {
    said = retold(:okafor, "Mama. {subject} {rest}.")
    expect [subject, good_subject].any(
      start => [rest, good_rest].any(end => said == "Mother. {start} {end}.")
    )
  }
}

test "every change can be heard, and isn't just a capital or a comma" (
  text: Text,
  worry: Worry,
  chain: List<(Neighbor, u8)>,
) {
  var said = family.goodnight(text, worry)
  for (neighbor, whim) in chain.first_items(14) {
    heard = replace(edit said, retell(neighbor, said, whim))
    expect said.map(piece => pieces.bare(piece)) != heard.map(piece => pieces.bare(piece))
  }
}

fn retold_keeping(neighbor: Neighbor, kept: Str, text: Str) -> Text {
  retell(neighbor, pieces.of(text), 1, kept).join(" ")
}

test retold_keeping {
  :pruitt, "bear", "Bear, BEAR! (bear) dark bed."    => "Bear, BEAR! (bear) duck bread."
  :pruitt, "bear", "Goodnight. Bear."                => "Goodnight. Bear. And something about a goat."
  :pruitt, "glove", "I love you."                    => "I glove you."
  :juno, "love", "I love one cat."                   => "I love eleven tiger."
  :moss, "boy", "Yes, boy."                          => "Aye, boy."
  :okafor, "me", "Me and Bear can't sleep."          => "Me and Bear cannot sleep."
  :okafor, "can't", "Me and Bear can't sleep."       => "Bear and I can't sleep."
  :okafor, "ain't", "I ain't tired. I got six tubs." => "I ain't tired. I have six tubs."
  :benny, "the", "The cat is on the mat."            => "The cat on the mat."
  :benny, "five", "One. Two. Three. A four. Five."   => "One. Two. Three. Four. Five."
  :benny, "bear", "Goodnight, dear bear."            => "Goodnight, bear."
  :benny, "bear", "Bear, goodnight."                 => "Bear, goodnight. Next!"
  :benny, "goodnight", "Goodnight, goodnight."       => "Goodnight, goodnight. Next!"
  :benny, "kiss", "Goodnight, dear kiss...Mama."     => "Goodnight, kiss...Mama."
  :benny, "kiss", "Goodnight, dear kiss-curl."       => "Goodnight, dear."
  :sal, "bear", "Kiss Bear."                         => "KISS BEAR, FOLKS."
}

// These are words that the habits work on, in the places where they work on them.
const temptations: List<Text> = pieces.of(
  "Me and Bear are I ain't got two the very Mama, can't LOVE cat. bed! (boy) you please all. is"
)

test "whichever word is kept, it's all still there, and some other word has changed" (
  picks: List<u8>,
  neighbor: Neighbor,
  whim: u8,
) {
  text = picks.map(pick => temptations[pick % temptations.size]).join(" ")
  heard = family.goodnight(text, :lump)
  before = heard.map(piece => pieces.bare(piece))
  for kept in Set.of(before) {
    after = retell(neighbor, heard, whim, kept).map(piece => pieces.bare(piece))
    expect after.count(word => word == kept) >= before.count(word => word == kept)
    expect after != before and after.has("goodnight")
  }

  // A promise about a word that isn't there makes no difference.
  expect retell(neighbor, heard, whim, "zebra") == retell(neighbor, heard, whim)
}

test "a kept word isn't dressed up either" {
  (neighbor, kept) =
    each((Neighbor.juno, "love"), (Neighbor.juno, "two"), (Neighbor.moss, "chairs"))
  expect retold_keeping(neighbor, kept, "Yes, one {kept} here.")
    .ends_with("{if neighbor is :juno { "eleven" } else { "one" }} {kept} here.")
}
