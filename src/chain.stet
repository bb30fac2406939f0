// Who can call to whom, at one moment of the night.
import ./city { City }
import ./roofs { NearRoof, Roof }

pub type Candle = in_pocket | spare(NearRoof) | lent(NearRoof)

// Why an action can't be done. A refused action changes nothing and takes no time.
pub type Refusal =
  | no_roof
  | not_home
  | already_asleep
  | too_late
  | no_candle_here
  | no_candle_in_pocket
  | needs_no_candle

pub type Chain {
  pub readonly city: City,
  pub readonly turn: Size = 0,
  pub readonly candles: [Candle; 2],
}

pub fn Chain.new(take city: City) -> Chain {
  Chain { candles: [:in_pocket, :spare(city.spare_candle)], city }
}

pub fn Chain.tick(edit self) { @turn += 1 }

pub fn Chain.is_lit(self, roof: Roof) -> Bool { @turn >= @city.lights_at(@city.district(roof)) }

pub fn Chain.needs_candle(self, roof: Roof) -> Bool {
  @city.afraid.any(afraid => afraid == roof)
    and not @candles.any(candle => candle is :lent(to) and to == roof)
}

pub fn Chain.is_listening(self, roof: Roof) -> Bool {
  not @is_lit(roof) and not @needs_candle(roof)
}

// Only the one who is called has to be listening. Someone whose lights have just come on still
// calls out what they're holding, on their way downstairs.
pub fn Chain.can_call(self, from: Roof, to: Roof) -> Bool {
  roofs.are_adjacent(from, to) and @is_listening(to)
}

pub fn Chain.lend_candle(edit self, here: NearRoof) {
  if @is_lit(here) or not @needs_candle(here) { fail Refusal.needs_no_candle }
  which = @candles.find(:in_pocket) else fail Refusal.no_candle_in_pocket
  @candles[which] = :lent(here)
}

// A candle that was lent can be asked for again, which opens the gap that it closed.
pub fn Chain.take_candle(edit self, here: NearRoof) {
  which =
    (@candles.find(:spare(here)) else @candles.find(:lent(here))) else fail Refusal.no_candle_here
  @candles[which] = :in_pocket
}
