// What stays the same all through one night: who lives where, when their lights return, where the
// gaps in the chain are, and what's on Milo's mind.
import ./cast { Neighbor }
import ./districts { District }
import ./quarrels { Quarrel }
import ./roofs { Edge, NearRoof, Roof }
import ./worries { Worry }

// Two neighbors who won't call to each other, and a third who knows what really happened.
pub data Feud { edge: Edge, quarrel: Quarrel, witness: Neighbor }

pub data City {
  // In the order of their roofs, leaving out home.
  residents: [Neighbor; 14],
  districts: List<District>,  // By roof, on this side of the river.
  first_lit: [District; 4],   // In order. The Old Line isn't among them.
  afraid: List<NearRoof>,     // Those who won't come to the parapet without a candle.
  spare_candle: NearRoof,     // The player starts with the only other one.
  alleys: List<Edge>,         // These are too wide to call across without a plank.
  spare_planks: [NearRoof; 2],
  feuds: List<Feud>,
  worry: Worry,
}

// Returns none for home and the hospital.
pub fn City.resident(self, roof: Roof) -> Neighbor? {
  if roof == roofs.home or roof == roofs.hospital { return none }
  @residents[if roof < roofs.home { roof } else { roof - 1 }]
}

pub fn City.roof_of(self, neighbor: Neighbor) -> NearRoof {
  roofs.near().first_where(roof => @resident(roof) == neighbor)
    else panic("every neighbor has a roof")
}

// Names whoever calls from this roof.
pub fn City.caller(self, roof: Roof) -> Str {
  if @resident(roof) is some(neighbor) { return neighbor.title }
  if roof == roofs.home { "Milo" } else { "Milo's mother" }
}

// The hospital is the last to get its lights back, along with home.
pub fn City.district(self, roof: Roof) -> District {
  if roof == roofs.hospital { :old_line } else { @districts[roof] }
}

pub fn City.is_on_line(self, roof: Roof) -> Bool { @district(roof) is :old_line }

pub fn City.is_along_line(self, edge: Edge) -> Bool {
  @is_on_line(edge.low) and @is_on_line(edge.high)
}

pub fn City.lights_at(self, district: District) -> Size {
  place = @first_lit.find(district) else return districts.last_lights
  districts.relighting[place]
}

pub fn City.neighbors_in(self, district: District) -> List<Neighbor> {
  roofs.near().filter(roof => @district(roof) == district).filter_map(roof => @resident(roof))
}

// A city laid out by hand, for a seed whose own proposals all fall short.
pub fn standard() -> City {
  City {
    residents: [
      :dot,
      :juno,
      :benny,
      :havel,
      :moss,
      :okafor,
      :pruitt,
      :lupe,
      :sal,
      :roz,
      :dev,
      :bea,
      :imre,
      :castell,
    ],
    districts: districts.laid_out(districts.plans[0], false),
    first_lit: [:market, :chapel, :docks, :tanneries],
    afraid: [3, 8],
    spare_candle: 1,
    alleys: [roofs.edge(2, 7), roofs.edge(1, 2), roofs.edge(12, 13)],
    spare_planks: [11, 9],
    feuds: [
      Feud { edge: roofs.edge(6, 7), quarrel: :cat, witness: :roz },
      Feud { edge: roofs.edge(13, 14), quarrel: :ladder, witness: :havel },
    ],
    worry: :tooth,
  }
}

expect Neighbor.all.all(who => standard().resident(standard().roof_of(who)) == who)
expect standard().caller(6) == "Miss Okafor" and standard().caller(roofs.home) == "Milo"
