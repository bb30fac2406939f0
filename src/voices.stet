// How each neighbor changes the words that they pass on.
import ./cast { Neighbor }
import ./editing
import ./pieces { Pieces }
import ./words

pub spec fn says_goodnight(said: [Text]) -> Bool {
  any piece in said { is_goodnight(piece) }
}

pub fn has_goodnight(said: [Text]) -> Bool { said.any(piece => is_goodnight(piece)) }

// The claims rest on the greeting that Milo and his mother use, so that's known without the Unicode
// tables, which the prover can't read.
fn is_goodnight(piece: Str) -> Bool { piece == "Goodnight," or words.has(piece, "goodnight") }

// How often the word is said, capitals and punctuation aside.
pub spec fn uses_of(word: Str, said: [Text]) -> Int {
  said.sum(piece => words.times_in(piece, word))
}

// Returns what the neighbor calls out after hearing these words. Where they have a choice of
// things to say, `whim` makes it. `kept` is the word that they've promised to leave alone, if any.
pub fn retell(neighbor: Neighbor, heard: Pieces, whim: Size, kept: Str? = none) -> Pieces {
  claim result != heard
  claim if says_goodnight(heard) { says_goodnight(result) }
  claim if kept is some(word) { uses_of(word, result) >= uses_of(word, heard) }

  said = editing.tidied(habit(neighbor, heard, whim, kept))
  is_faithful = (has_goodnight(said) or not has_goodnight(heard)) and spares(kept, heard, said)
  if said != heard and is_faithful { said } else { with_tic(heard, neighbor) }
}

// Every use of the kept word that was heard is still there.
fn spares(kept: Str?, heard: [Text], said: [Text]) -> Bool {
  word = kept else return true
  pieces.count_word(said, word) >= pieces.count_word(heard, word)
}

fn is_kept(piece: Str, kept: Str?) -> Bool { kept is some(promised) and words.has(piece, promised) }

// This is for words that give the neighbor's habit nothing to work on.
fn with_tic(heard: Pieces, neighbor: Neighbor) -> Pieces {
  said = pieces.of(tic(neighbor))
  if said.is_empty() { panic("every neighbor has a tic") }
  heard + said
}

table tic(neighbor: Neighbor) -> Str {
  :okafor => "Yours sincerely."
  :benny  => "Next!"
  :pruitt => "And something about a goat."
  :juno   => "And there was a shark."
  :moss   => "Steady as she goes."
  else    => "That's all."
}

fn habit(neighbor: Neighbor, heard: Pieces, whim: Size, kept: Str?) -> Pieces {
  match neighbor {
    :okafor => swapped(grammatical(heard, kept), heard.size, kept, piece => corrected(piece))
    :benny => shortened(heard, kept)
    :havel => heard + pieces.of(one_of(regrets, whim))
    :pruitt => swapped(heard, 2, kept, piece => misheard(piece))
    :juno => swapped(heard, 2, kept, piece => exaggerated(piece))
    :castell => reworded(heard, whim, line => editing.with_clause(line, one_of(hedges, whim)))
    :sal => reworded(heard, whim, line => announced(line))
    :imre => reworded(heard, whim, line => editing.with_clause(line, one_of(similes, whim)))
    :roz => heard + pieces.of(one_of(sign_offs, whim))
    :dot => heard + pieces.of(one_of(rumors, whim))
    :bea => heard + pieces.of(one_of(warnings, whim))
    :moss => swapped(heard, 3, kept, piece => nautical(piece))
    :lupe => reworded(heard, whim, line => sung(line))
    :dev => heard + pieces.of(one_of(sightings, whim))
  }
}

// The kept word doesn't count toward the limit, so the habit moves on to the next.
fn swapped(heard: Pieces, limit: Size, kept: Str?, substitute: fn(Str) -> Text?) -> Pieces {
  editing.swapped(heard, limit, piece => if kept == piece { none } else { substitute(piece) })
}

fn one_of(choices: [Text], whim: Size) -> Str { choices[whim % choices.size] }

// Rewrites one sentence, and spares the greeting if there's any other.
fn reworded(heard: Pieces, whim: Size, rewrite: fn(Pieces) -> Pieces) -> Pieces {
  var sentences = editing.sentences(heard)
  if sentences.is_empty() { return heard }
  at = if sentences.size == 1 { 0 } else { 1 + whim % (sentences.size - 1) }
  sentences[at] = rewrite(sentences[at])
  sentences.flat_map(sentence => sentence)
}

fn announced(sentence: Pieces) -> Pieces {
  editing.with_clause(sentence, "folks").map(piece => piece.upper_ascii())
}

fn sung(sentence: Pieces) -> Pieces {
  refrain = sentence.last_items(2).map(piece => editing.stem_and_tail(piece).0).join(" ")
  editing.with_clause(sentence, "oh, {refrain}")
}

// The teacher mends only what she's sure of.
fn grammatical(heard: Pieces, kept: Str?) -> Pieces {
  editing.sentences(heard).flat_map(sentence => {
    mended = with_self_last(with_first_verb_mended(sentence))
    if spares(kept, sentence, mended) { mended } else { sentence }
  })
}

// Turns "I ain't" into "I am not", and "I got two" into "I have two".
fn with_first_verb_mended(sentence: Pieces) -> Pieces {
  mended = match sentence.first_items(3).map(piece => piece.lower_ascii()) {
    ["i", "ain't", _] => "I am not"
    ["i", "got", "a" | "an" | "no" | "one" | "two" | "six" | "forty"] => "I have"
    else => return sentence
  }

  pieces.of(mended) + sentence[2..]
}

// Turns "Me and my bear are" into "my bear and I are". The verb shows where the subject ends.
fn with_self_last(sentence: Pieces) -> Pieces {
  if sentence.size < 2 or sentence[..2].join(" ").lower_ascii() != "me and" { return sentence }
  rest = sentence[2..]
  size = if rest.first() is some(piece) and comes_before_noun(piece) { 2 } else { 1 }
  if rest.size <= size or not is_verb(rest[size]) { return sentence }
  rest[..size] + pieces.of("and I") + rest[size..]
}

fn comes_before_noun(piece: Str) -> Bool {
  piece.lower_ascii() is "a" | "the" | "my" | "our" | "your" or editing.is_title(piece)
}

fn is_verb(piece: Str) -> Bool {
  pieces.bare(piece) is "are" | "were" | "can" | "can't" | "don't" | "will" | "won't" | "have"
    | "got" | "love" | "miss" | "need" | "want" | "say" | "see" | "saw"
}

// Drops the little words, and the end of anything long. Failing that, it drops one word.
fn shortened(heard: Pieces, kept: Str?) -> Pieces {
  var sentences = editing.sentences(heard)
  if sentences.size > 4 and sentences[sentences.size - 1].all(piece => can_go(piece, kept)) {
    _ = sentences.pop()
  }

  var said = sentences
    .flat_map(sentence => sentence)
    .filter(piece => not is_garnish(piece) or is_kept(piece, kept))
  if 0 < said.size < heard.size { return said }

  said = heard
  if said.size > 1 {
    _ = said.remove(said.find_last_where(piece => can_go(piece, kept)) else 0)
  }

  said
}

fn can_go(piece: Str, kept: Str?) -> Bool { not is_goodnight(piece) and not is_kept(piece, kept) }

fn is_garnish(piece: Str) -> Bool {
  piece.lower_ascii() is "a" | "an" | "the" | "and" | "very" | "really" | "just" | "please" | "i"
    | "i'm" | "am" | "is" | "are" | "that" | "it's" | "so" | "all" | "my"
}

table corrected(piece: Str) -> Text? {
  "mama" or "mom" or "mommy" or "mum" => "Mother"
  "can't"                             => "cannot"
  "don't"                             => "do not"
  "won't"                             => "shall not"
  "isn't"                             => "is not"
  "i'm"                               => "I am"
  "i'll"                              => "I shall"
  "it's"                              => "it is"
  "that's"                            => "that is"
  "there's"                           => "there is"
  "you're"                            => "you are"
  "gonna"                             => "going to"
  "wanna"                             => "wish to"
  "lots"                              => "a great deal"
  "scared"                            => "apprehensive"
  "ok" or "okay"                      => "satisfactory"
  "yeah" or "yep"                     => "yes"
  else                                => none
}

table misheard(piece: Str) -> Text? {
  "sleep"  => "sweep"
  "marry"  => "carry"
  "sorry"  => "soggy"
  "love"   => "glove"
  "dark"   => "duck"
  "stars"  => "stairs"
  "miss"   => "mist"
  "kiss"   => "quiche"
  "bear"   => "beer"
  "eyes"   => "pies"
  "chairs" => "pears"
  "cream"  => "crime"
  "moon"   => "spoon"
  "brave"  => "beige"
  "bed"    => "bread"
  "home"   => "foam"
  else     => none
}

table exaggerated(piece: Str) -> Text? {
  "one"                        => "eleven"
  "two"                        => "two hundred"
  "six"                        => "six thousand"
  "forty"                      => "forty million"
  "little" or "small" or "big" => "gigantic"
  "cat"                        => "tiger"
  "love"                       => "triple love"
  "miss"                       => "triple miss"
  "sorry"                      => "infinity sorry"
  "brave"                      => "shark-brave"
  "kiss"                       => "giant kiss"
  else                         => none
}

table nautical(piece: Str) -> Text? {
  "bed"           => "bunk"
  "home"          => "ashore"
  "yes"           => "aye"
  "roof"          => "deck"
  "kitchen"       => "galley"
  "eyes"          => "portholes"
  "breakfast"     => "six bells"
  "chairs"        => "deck chairs"
  "you"           => "ye"
  "hello" or "hi" => "ahoy"
  "boy"           => "cabin boy"
  else            => none
}

const regrets: List<Text> = [
  "I should have said so more often.",
  "The kitchen is too quiet without you.",
  "You were right about the yellow curtains.",
  "I was always glad to hear your key in the door.",
  "Stay a little longer.",
]

const hedges: List<Text> = ["allegedly", "without prejudice", "subject to contract"]

const similes: List<Text> = [
  "like a moth in a cello",
  "like rain on a tin moon",
  "like a letter under a door",
  "like the last tram home",
]

const sign_offs: List<Text> = ["Over.", "Do you copy?", "Avoid the bridge. Over."]

const rumors: List<Text> = [
  "And they say the dentist has a boat.",
  "And Dev has been pricing rings.",
  "But you didn't hear it from me.",
]

const warnings: List<Text> = [
  "And put on a sweater.",
  "Stay back from the edge.",
  "Have you eaten?",
]

const sightings: List<Text> = [
  "Look up, that's Saturn.",
  "The smudge over the gasworks is a galaxy.",
  "The bright one is Vega.",
]
