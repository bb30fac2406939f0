// Getting about on foot. Every roof can be crossed to, and only the time differs.
import ./chain { Chain }
import ./roofs { Direction, NearRoof }

// An open alley means going down one fire escape and up another.
pub fn turns_to_cross(chain: Chain, from: NearRoof, to: NearRoof) -> Size {
  if chain.is_open_alley(roofs.edge(from, to)) { 2 } else { 1 }
}

// Returns the first step of the quickest walk that never doubles back, or none on arrival.
pub fn first_step(chain: Chain, from: NearRoof, to: NearRoof) -> Direction? {
  // Each step is onto a roof, and one roof nearer, so everyone can be visited.
  claim (result is none) == (from == to)
  claim if result is some(direction) {
    roofs.step(from, direction) is some(next)
      and roofs.distance(next, to) == roofs.distance(from, to) - 1
  }

  toward(from, to).min_by(direction => turns_by(chain, from, direction, to))
}

pub fn turns_between(chain: Chain, from: NearRoof, to: NearRoof) -> Int {
  toward(from, to).map(direction => turns_by(chain, from, direction, to)).min() else 0
}

fn turns_by(chain: Chain, from: NearRoof, direction: Direction, to: NearRoof) -> Int {
  next = roofs.step(from, direction) else panic("a step toward a roof stays on the roofs")
  turns_to_cross(chain, from, next) + turns_between(chain, next, to)
}

fn toward(from: NearRoof, to: NearRoof) -> List<Direction> {
  var directions = List<Direction>()
  if to % roofs.columns > from % roofs.columns { directions.push(:east) }
  if to % roofs.columns < from % roofs.columns { directions.push(:west) }
  if to / roofs.columns > from / roofs.columns { directions.push(:south) }
  if to / roofs.columns < from / roofs.columns { directions.push(:north) }
  directions
}
