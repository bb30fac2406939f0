// What stays the same all through one night: who lives where.
import ./cast { Neighbor }
import ./roofs { NearRoof, Roof }

pub data City {
  // In the order of their roofs, leaving out home.
  residents: [Neighbor; 14],
}

// Returns none for home and the hospital.
pub fn City.resident(self, roof: Roof) -> Neighbor? {
  if roof == roofs.home or roof == roofs.hospital { return none }
  @residents[if roof < roofs.home { roof } else { roof - 1 }]
}

pub fn City.roof_of(self, neighbor: Neighbor) -> NearRoof {
  roofs.near().first_where(roof => @resident(roof) == neighbor)
    else panic("every neighbor has a roof")
}

// Names whoever calls from this roof.
pub fn City.caller(self, roof: Roof) -> Str {
  if @resident(roof) is some(neighbor) { return neighbor.title }
  if roof == roofs.home { "Milo" } else { "Milo's mother" }
}

// A city laid out by hand.
pub fn standard() -> City {
  City {
    residents: [
      :dot,
      :juno,
      :benny,
      :havel,
      :moss,
      :okafor,
      :pruitt,
      :lupe,
      :sal,
      :roz,
      :dev,
      :bea,
      :imre,
      :castell,
    ],
  }
}

expect Neighbor.all.all(who => standard().resident(standard().roof_of(who)) == who)
expect standard().caller(6) == "Miss Okafor" and standard().caller(roofs.home) == "Milo"
