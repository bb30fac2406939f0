// Works out what an action means when the player names a neighbor, as in "settle with Dot".
import ./cast { Neighbor }
import ./night { Action, Night }
import ./roofs { Direction }

// Naming someone on the next roof picks that side. Returns none if the action can't be done to this
// neighbor from where the player stands.
pub fn at(neighbor: Neighbor, action: Action, night: Night) -> Action? {
  claim if result is some(meant) {
    is_within(reach(action), neighbor, night)
      and reach(meant) == reach(action)
      and meant.target() == action.target()
      and night.turns_for(meant) == night.turns_for(action)
  }

  roof = night.chain.city.roof_of(neighbor)
  if roof == night.you and action is not :walk(_) { return action }
  way = try Direction.all.first_where(direction => roofs.step(night.you, direction) == roof)
  match action {
    :walk(given) if given == way => action
    :take_plank(given, use) if (given else way) == way => :take_plank(way, use)
    :lay_plank(given) if (given else way) == way => :lay_plank(way)
    :settle(given, about) if (given else way) == way => :settle(way, about)
    else => none
  }
}

// How many roofs away an action can be felt.
pub spec fn reach(action: Action) -> Int {
  if action is :take_candle(_) | :lend_candle { 0 } else { 1 }
}

pub spec fn is_within(distance: Int, neighbor: Neighbor, night: Night) -> Bool {
  any roof in 0..roofs.roof_count {
    night.chain.city.resident(roof) == neighbor and roofs.distance(night.you, roof) <= distance
  }
}
