// How each neighbor changes the words that they pass on.
import ./cast { Neighbor }
import ./words { Words }

pub spec fn says_goodnight(said: [Text]) -> Bool {
  any piece in said { is_goodnight(piece) }
}

pub fn has_goodnight(said: [Text]) -> Bool { said.any(piece => is_goodnight(piece)) }

// The claims rest on the greeting that Milo and his mother use, so that's known without the Unicode
// tables, which the prover can't read.
fn is_goodnight(piece: Str) -> Bool { piece == "Goodnight," or words.has(piece, "goodnight") }

// How often the word is said, capitals and punctuation aside.
pub spec fn uses_of(word: Str, said: [Text]) -> Int {
  said.sum(piece => words.times_in(piece, word) else 0)
}

// Returns what the neighbor calls out after hearing these words. Where they have a choice of
// things to say, `whim` makes it. `kept` is the word that they've promised to leave alone, if any.
pub fn retell(neighbor: Neighbor, heard: Words, whim: Size, kept: Str? = none) -> Words {
  claim result != heard
  claim if says_goodnight(heard) { says_goodnight(result) }
  claim if kept is some(word) { uses_of(word, result) >= uses_of(word, heard) }

  said = words.tidied(habit(neighbor, heard, whim, kept))
  is_faithful = (has_goodnight(said) or not has_goodnight(heard)) and spares(kept, heard, said)
  if said != heard and is_faithful { said } else { with_tic(heard, neighbor) }
}

fn spares(kept: Str?, heard: [Text], said: [Text]) -> Bool {
  word = kept else return true
  words.keeps(said, heard, word)
}

fn is_kept(word: Str, kept: Str?) -> Bool { kept is some(promised) and words.has(word, promised) }

// This is for words that give the neighbor's habit nothing to work on.
fn with_tic(heard: Words, neighbor: Neighbor) -> Words {
  said = words.of(tic(neighbor))
  if said.is_empty() { panic("every neighbor has a tic") }
  heard + said
}

table tic(neighbor: Neighbor) -> Str {
  :okafor => "Yours sincerely."
  :benny  => "Next!"
  :pruitt => "And something about a goat."
  :juno   => "And there was a shark."
  :moss   => "Steady as she goes."
  else    => "That's all."
}

fn habit(neighbor: Neighbor, heard: Words, whim: Size, kept: Str?) -> Words {
  match neighbor {
    :okafor => swapped(grammatical(heard, kept), heard.size, kept, word => corrected(word))
    :benny => shortened(heard, kept)
    :havel => heard + words.of(one_of(regrets, whim))
    :pruitt => swapped(heard, 2, kept, word => misheard(word))
    :juno => swapped(heard, 2, kept, word => exaggerated(word))
    :castell => reworded(heard, whim, line => words.with_clause(line, one_of(hedges, whim)))
    :sal => reworded(heard, whim, line => announced(line))
    :imre => reworded(heard, whim, line => words.with_clause(line, one_of(similes, whim)))
    :roz => heard + words.of(one_of(sign_offs, whim))
    :dot => heard + words.of(one_of(rumors, whim))
    :bea => heard + words.of(one_of(warnings, whim))
    :moss => swapped(heard, 3, kept, word => nautical(word))
    :lupe => reworded(heard, whim, line => sung(line))
    :dev => heard + words.of(one_of(sightings, whim))
  }
}

// The kept word doesn't count toward the limit, so the habit moves on to the next.
fn swapped(heard: Words, limit: Size, kept: Str?, substitute: fn(Str) -> Text?) -> Words {
  words.swapped(heard, limit, word => if kept == word { none } else { substitute(word) })
}

fn one_of(choices: [Text], whim: Size) -> Str { choices[whim % choices.size] }

// Rewrites one sentence, and spares the greeting if there's any other.
fn reworded(heard: Words, whim: Size, rewrite: fn(Words) -> Words) -> Words {
  var sentences = words.sentences(heard)
  if sentences.is_empty() { return heard }
  at = if sentences.size == 1 { 0 } else { 1 + whim % (sentences.size - 1) }
  sentences[at] = rewrite(sentences[at])
  sentences.flat_map(sentence => sentence)
}

fn announced(sentence: Words) -> Words {
  words.with_clause(sentence, "folks").map(word => word.upper_ascii())
}

fn sung(sentence: Words) -> Words {
  refrain = sentence.last_items(2).map(word => words.stem_and_mark(word).0).join(" ")
  words.with_clause(sentence, "oh, {refrain}")
}

// The teacher mends only what she's sure of.
fn grammatical(heard: Words, kept: Str?) -> Words {
  words.sentences(heard).flat_map(sentence => {
    mended = with_self_last(with_first_verb_mended(sentence))
    if spares(kept, sentence, mended) { mended } else { sentence }
  })
}

// Turns "I ain't" into "I am not", and "I got two" into "I have two".
fn with_first_verb_mended(sentence: Words) -> Words {
  mended = match sentence.first_items(3).map(word => word.lower_ascii()) {
    ["i", "ain't", _] => "I am not"
    ["i", "got", "a" | "an" | "no" | "one" | "two" | "six" | "forty"] => "I have"
    else => return sentence
  }

  words.of(mended) + sentence[2..]
}

// Turns "Me and my bear are" into "my bear and I are". The verb shows where the subject ends.
fn with_self_last(sentence: Words) -> Words {
  if sentence.size < 2 or sentence[..2].join(" ").lower_ascii() != "me and" { return sentence }
  rest = sentence[2..]
  size = if rest.first() is some(word) and comes_before_noun(word) { 2 } else { 1 }
  if rest.size <= size or not is_verb(rest[size]) { return sentence }
  rest[..size] + words.of("and I") + rest[size..]
}

fn comes_before_noun(word: Str) -> Bool {
  word.lower_ascii() is "a" | "the" | "my" | "our" | "your" or words.is_title(word)
}

fn is_verb(word: Str) -> Bool {
  words.bare(word) is "are" | "were" | "can" | "can't" | "don't" | "will" | "won't" | "have" | "got"
    | "love" | "miss" | "need" | "want" | "say" | "see" | "saw"
}

// Drops the little words, and the end of anything long. Failing that, it drops one word.
fn shortened(heard: Words, kept: Str?) -> Words {
  var sentences = words.sentences(heard)
  if sentences.size > 4 and sentences[sentences.size - 1].all(word => can_go(word, kept)) {
    _ = sentences.pop()
  }

  var said = sentences
    .flat_map(sentence => sentence)
    .filter(word => not is_garnish(word) or is_kept(word, kept))
  if 0 < said.size < heard.size { return said }

  said = heard
  if said.size > 1 {
    _ = said.remove(said.find_last_where(word => can_go(word, kept)) else 0)
  }

  said
}

fn can_go(word: Str, kept: Str?) -> Bool { not is_goodnight(word) and not is_kept(word, kept) }

fn is_garnish(word: Str) -> Bool {
  word.lower_ascii() is "a" | "an" | "the" | "and" | "very" | "really" | "just" | "please" | "i"
    | "i'm" | "am" | "is" | "are" | "that" | "it's" | "so" | "all" | "my"
}

table corrected(word: Str) -> Text? {
  "mama" or "mom" or "mommy" or "mum" => "Mother"
  "can't"                             => "cannot"
  "don't"                             => "do not"
  "won't"                             => "shall not"
  "isn't"                             => "is not"
  "i'm"                               => "I am"
  "i'll"                              => "I shall"
  "it's"                              => "it is"
  "that's"                            => "that is"
  "there's"                           => "there is"
  "you're"                            => "you are"
  "gonna"                             => "going to"
  "wanna"                             => "wish to"
  "lots"                              => "a great deal"
  "scared"                            => "apprehensive"
  "ok" or "okay"                      => "satisfactory"
  "yeah" or "yep"                     => "yes"
  else                                => none
}

table misheard(word: Str) -> Text? {
  "sleep"  => "sweep"
  "marry"  => "carry"
  "sorry"  => "soggy"
  "love"   => "glove"
  "dark"   => "duck"
  "stars"  => "stairs"
  "miss"   => "mist"
  "kiss"   => "quiche"
  "bear"   => "beer"
  "eyes"   => "pies"
  "chairs" => "pears"
  "cream"  => "crime"
  "moon"   => "spoon"
  "brave"  => "beige"
  "bed"    => "bread"
  "home"   => "foam"
  else     => none
}

table exaggerated(word: Str) -> Text? {
  "one"                        => "eleven"
  "two"                        => "two hundred"
  "six"                        => "six thousand"
  "forty"                      => "forty million"
  "little" or "small" or "big" => "gigantic"
  "cat"                        => "tiger"
  "love"                       => "triple love"
  "miss"                       => "triple miss"
  "sorry"                      => "infinity sorry"
  "brave"                      => "shark-brave"
  "kiss"                       => "giant kiss"
  else                         => none
}

table nautical(word: Str) -> Text? {
  "bed"           => "bunk"
  "home"          => "ashore"
  "yes"           => "aye"
  "roof"          => "deck"
  "kitchen"       => "galley"
  "eyes"          => "portholes"
  "breakfast"     => "six bells"
  "chairs"        => "deck chairs"
  "you"           => "ye"
  "hello" or "hi" => "ahoy"
  "boy"           => "cabin boy"
  else            => none
}

const regrets: List<Text> = [
  "I should have said so more often.",
  "The kitchen is too quiet without you.",
  "You were right about the yellow curtains.",
  "I was always glad to hear your key in the door.",
  "Stay a little longer.",
]

const hedges: List<Text> = ["allegedly", "without prejudice", "subject to contract"]

const similes: List<Text> = [
  "like a moth in a cello",
  "like rain on a tin moon",
  "like a letter under a door",
  "like the last tram home",
]

const sign_offs: List<Text> = ["Over.", "Do you copy?", "Avoid the bridge. Over."]

const rumors: List<Text> = [
  "And they say the dentist has a boat.",
  "And Dev has been pricing rings.",
  "But you didn't hear it from me.",
]

const warnings: List<Text> = [
  "And put on a sweater.",
  "Stay back from the edge.",
  "Have you eaten?",
]

const sightings: List<Text> = [
  "Look up, that's Saturn.",
  "The smudge over the gasworks is a galaxy.",
  "The bright one is Vega.",
]
