import ./city { City }
import ./deal
import ./game { Game }

pub fn night_of(seed: Int) -> Game { Game.new(deal.city_for(seed)) }

// The standard city with no gaps in its chain.
pub fn open_city() -> City {
  City { ..city.standard(), afraid: [], alleys: [], feuds: [] }
}

// Benny is the first to have the goodnight. If it has no little words, he drops its last one.
pub fn cook_next_door() -> City {
  var moved = open_city()
  moved.residents.swap(2, 5)
  moved
}
