// Which neighbors have owned up to a change, and the word that each has promised to leave alone.
import ./cast { Neighbor }

pub type Promises {
  pub readonly owned_up: List<Neighbor> = [],
  pub readonly words: [Text?; 14] = [none; 14],  // In the order of the cast.
}

pub fn Promises.new() -> Promises { Promises {} }

pub fn Promises.kept_by(self, neighbor: Neighbor) -> Text? { @words[Int(neighbor)] }

pub fn Promises.own_up(edit self, neighbor: Neighbor) { @owned_up.push_unique(neighbor) }

pub fn Promises.keep(edit self, neighbor: Neighbor, take word: Text) {
  @words[Int(neighbor)] = word
}
