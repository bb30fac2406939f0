// Who can call to whom, at one moment of the night.
import ./city { City }
import ./roofs { Roof }

pub type Chain { pub readonly city: City, pub readonly turn: Size = 0 }

pub fn Chain.new(take city: City) -> Chain { Chain { city } }

pub fn Chain.tick(edit self) { @turn += 1 }

pub fn Chain.can_call(self, from: Roof, to: Roof) -> Bool { roofs.are_adjacent(from, to) }
