// Which neighbor the player means. Each word of a neighbor's description is a clue to them, and
// the commands differ only in how strong a clue they need.
import ./cast { Neighbor }
import ./typing { is_among }
import ./words

// The strongest comes first.
type Strength =
  | outright  // Their name, their trade or their roof's landmark: "havel", "widower" or "loft".
  | partial   // Any other word that picks them out, such as "pigeon" or "deaf".
  | vague     // It needs a stronger one with it, as in "Mr. Havel" or "the little girl".
  | linking   // It says nothing about who is meant.

// `fits` is everyone whose description has the word.
type Clue { strength: Strength, fits: List<Neighbor> = [] }

const clues: Map<Text, Clue> = all_clues()

fn all_clues() -> Map<Text, Clue> {
  var found = Map<Text, Clue>()
  for neighbor in Neighbor.all {
    description = "{neighbor.title} {neighbor.alias} {neighbor.role} {neighbor.roof}"
    for word in words.split(description) {
      edit clue = found.get_or_insert(word, Clue { strength: strength_of(word, neighbor) })
      clue.fits.push_unique(neighbor)
    }
  }

  found
}

fn strength_of(word: Str, neighbor: Neighbor) -> Strength {
  landmark = neighbor.roof.trim_suffix(" roof").words().last()
  if word == neighbor.name or word == neighbor.alias or word == landmark { return :outright }
  if is_among(word, "mr mrs miss who is little late half aged") { return :vague }
  if is_among(word, "the a and of roof") { :linking } else { :partial }
}

// Returns none unless the term is a strong enough clue to pick somebody out.
fn picked_by(term: Str) -> (Neighbor, Strength)? {
  clue = try clues.get(term)
  if clue.strength is :outright | :partial { (clue.fits[0], clue.strength) } else { none }
}

// For an action, which is done only if it fits them all. They're in the order that they were typed.
pub fn everyone_in(terms: [Str]) -> List<Neighbor> { terms.filter_map(term => picked_by(term)?.0) }

// For TALK and ASK, which are free, and so can go by the strongest clue that there is.
pub fn likeliest_in(terms: [Str]) -> Neighbor? { strongest_in(terms)?.0 }

// For GO, which may take many turns, and so needs someone who is named outright.
pub fn outright_in(terms: [Str]) -> Neighbor? {
  (neighbor, strength) = try strongest_in(terms)
  if strength is :outright { neighbor } else { none }
}

// Of two clues that are as strong, this takes the first.
fn strongest_in(terms: [Str]) -> (Neighbor, Strength)? {
  terms.filter_map(term => picked_by(term)).min_by(((_, strength)) => Int(strength))
}

pub fn is_clue(term: Str) -> Bool { clues.has(term) }

pub fn is_clue_to(term: Str, neighbor: Neighbor) -> Bool {
  clues.get(term) is some(clue) and clue.fits.has(neighbor)
}

pub fn is_vague(term: Str) -> Bool { clues.get(term)?.strength == :vague }

expect clues.all((_, clue) => clue.fits.size == 1 or clue.strength is :vague | :linking)
expect everyone_in(["mr", "pigeon", "roof", "and", "cook"]) == [:havel, :benny]
expect likeliest_in(["pigeon", "deaf"]) == :havel and outright_in(["pigeon", "deaf"]) is none
expect likeliest_in(["pigeon", "cook", "dot"]) == :benny
