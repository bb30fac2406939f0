// The shape of the neighborhood: five roofs by three, with the river to the east and the hospital
// beyond it. Roofs are numbered row by row from the northwest corner, and the hospital comes last.

pub const columns = 5
pub const rows = 3
pub const roof_count = 16

pub type Roof = Int where 0 <= it < roof_count

// A roof on this side of the river, which the player can walk to.
pub type NearRoof = Roof where it < columns * rows

pub const home: NearRoof = 5
pub const hospital: Roof = 15

pub table Direction | across: Int | down: Int {
  north             | 0           | -1
  east              | 1           | 0
  south             | 0           | 1
  west              | -1          | 0
}

pub fn all() -> List<Roof> {
  claim every roof in 0..roof_count { result.has(roof) }

  List.filled_by(roof_count, at => Roof(at))
}

pub fn near() -> List<NearRoof> { List.filled_by(columns * rows, at => NearRoof(at)) }

// Returns the next roof on foot, or none at the edge of the neighborhood.
pub fn step(from: NearRoof, direction: Direction) -> NearRoof? {
  column = from % columns + direction.across
  row = from / columns + direction.down
  if 0 <= column < columns and 0 <= row < rows { row * columns + column } else { none }
}

// Counts the calls between two roofs, if nothing were in the way. The hospital is one call from
// every roof on the waterfront.
pub fn distance(a: Roof, b: Roof) -> Int {
  if a == b { return 0 }
  if a == hospital { return columns - b % columns }
  if b == hospital { return columns - a % columns }
  (a % columns - b % columns).abs() + (a / columns - b / columns).abs()
}

pub fn are_adjacent(a: Roof, b: Roof) -> Bool {
  claim result == (is_just_before(a, b) or is_just_before(b, a))

  distance(a, b) == 1
}

// The map, said another way: b is next in a's row, next in its column, or across the river from it.
spec fn is_just_before(a: Roof, b: Roof) -> Bool {
  if b == 15 { a is 4 | 9 | 14 } else { (b == a + 1 and b % 5 != 0) or b == a + 5 }
}

// The space between two roofs, which is the same from either side.
pub data Edge { low: Roof, high: Roof }

pub fn edge(a: Roof, b: Roof) -> Edge {
  claim result.low == min(a, b) and result.high == max(a, b)

  if a < b { Edge { low: a, high: b } } else { Edge { low: b, high: a } }
}

pub fn Edge.touches(self, roof: Roof) -> Bool { roof == @low or roof == @high }

// The roof on the other side from this one.
pub fn Edge.across(self, roof: Roof) -> Roof {
  if roof == @low { @high } else { @low }
}

expect step(home, :east) == 6 and step(home, :north) == 0 and step(home, :south) == 10
expect step(home, :west) is none and step(9, :east) is none
expect all().filter(roof => are_adjacent(roof, hospital)) == [4, 9, 14]
expect not are_adjacent(4, 5) and distance(home, hospital) == 5
