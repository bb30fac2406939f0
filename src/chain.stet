// Who can call to whom, at one moment of the night.
import ./city { City }
import ./roofs { Roof }

pub type Chain { pub readonly city: City, pub readonly turn: Size = 0 }

pub fn Chain.new(take city: City) -> Chain { Chain { city } }

pub fn Chain.tick(edit self) { @turn += 1 }

pub fn Chain.is_lit(self, roof: Roof) -> Bool { @turn >= @city.lights_at(@city.district(roof)) }

pub fn Chain.is_listening(self, roof: Roof) -> Bool { not @is_lit(roof) }

// Only the one who is called has to be listening. Someone whose lights have just come on still
// calls out what they're holding, on their way downstairs.
pub fn Chain.can_call(self, from: Roof, to: Roof) -> Bool {
  roofs.are_adjacent(from, to) and @is_listening(to)
}
