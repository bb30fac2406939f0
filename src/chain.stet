// Who can call to whom, at one moment of the night.
import ./city { City, Feud }
import ./quarrels { Quarrel }
import ./refusals { Refusal }
import ./roofs { Direction, Edge, NearRoof, Roof }

pub type Candle = in_pocket | spare(NearRoof) | lent(NearRoof)
pub type Plank = on_shoulder | spare(NearRoof) | laid(Edge)

// Which candle or plank the player means, since a roof may have both.
pub type Use = spare | in_use

pub type Chain {
  pub readonly city: City,
  pub readonly turn: Size = 0,
  pub readonly candles: [Candle; 2],
  pub readonly planks: [Plank; 2],
  pub readonly explained: List<Edge> = [],  // The feuds whose witness the player has heard.
  pub readonly settled: List<Edge> = [],
}

pub fn Chain.new(take city: City) -> Chain {
  // Every gap starts out open.
  claim result.turn == 0 and result.explained.is_empty() and result.settled.is_empty()
  claim every candle in result.candles { candle is not :lent(_) }
  claim every plank in result.planks { plank is not :laid(_) }

  Chain {
    candles: [:in_pocket, :spare(city.spare_candle)],
    planks: [:spare(city.spare_planks[0]), :spare(city.spare_planks[1])],
    city,
  }
}

pub fn Chain.tick(edit self) { @turn += 1 }

pub fn Chain.is_lit(self, roof: Roof) -> Bool { @turn >= @city.lights_at(@city.district(roof)) }

pub fn Chain.needs_candle(self, roof: Roof) -> Bool {
  @city.afraid.any(afraid => afraid == roof)
    and not @candles.any(candle => candle is :lent(to) and to == roof)
}

pub fn Chain.is_listening(self, roof: Roof) -> Bool {
  not @is_lit(roof) and not @needs_candle(roof)
}

pub fn Chain.is_open_alley(self, edge: Edge) -> Bool {
  @city.alleys.has(edge) and not @planks.has(:laid(edge))
}

pub fn Chain.is_feuding(self, edge: Edge) -> Bool {
  @city.feuds.any(feud => feud.edge == edge) and not @settled.has(edge)
}

// Both sides have to be out on their roofs.
pub fn Chain.can_be_settled(self, edge: Edge) -> Bool {
  @is_feuding(edge) and not @is_lit(edge.low) and not @is_lit(edge.high)
}

// Any feud will do, if no quarrel is named.
fn Chain.is_about(self, edge: Edge, about: Quarrel?) -> Bool {
  about is none or @city.feuds.any(feud => feud.edge == edge and feud.quarrel == about)
}

// The feuds that are still going on.
pub fn Chain.feuds(self) -> List<Feud> { @city.feuds.filter(feud => @is_feuding(feud.edge)) }

// Something that the player could mend is in the way of this call.
pub spec fn Chain.has_gap(self, from: Roof, to: Roof) -> Bool {
  edge = roofs.edge(from, to)
  (@city.alleys.has(edge) and not @planks.has(:laid(edge)))
    or (any feud in @city.feuds { feud.edge == edge and not @settled.has(edge) })
    or any afraid in @city.afraid { afraid == to and not @candles.has(:lent(afraid)) }
}

// Only the one who is called has to be listening. Someone whose lights have just come on still
// calls out what they're holding, on their way downstairs.
pub fn Chain.can_call(self, from: Roof, to: Roof) -> Bool {
  // No call lands on a lit roof, or crosses a gap that the player hasn't closed.
  claim if result {
    roofs.are_adjacent(from, to) and @turn < @city.lights_at(@city.district(to))
  }

  claim every alley in @city.alleys {
    if result and alley == roofs.edge(from, to) { @planks.has(:laid(alley)) }
  }

  claim every feud in @city.feuds {
    if result and feud.edge == roofs.edge(from, to) { @settled.has(feud.edge) }
  }

  claim every afraid in @city.afraid {
    if result and afraid == to { @candles.has(:lent(afraid)) }
  }

  // Nothing else stops a call, so closing a gap always opens the way.
  claim result == (roofs.are_adjacent(from, to) and not @is_lit(to) and not @has_gap(from, to))

  roofs.are_adjacent(from, to)
    and @is_listening(to)
    and not @is_open_alley(roofs.edge(from, to))
    and not @is_feuding(roofs.edge(from, to))
}

pub fn Chain.lend_candle(edit self, here: NearRoof) {
  // Anyone who is out in the dark can be lent a candle, by a player who has one.
  claim succeeds
    == ((old @candles).has(:in_pocket) and (old self).needs_candle(here) and not @is_lit(here))
  claim if succeeds { @candles.has(:lent(here)) }

  if @is_lit(here) or not @needs_candle(here) { fail Refusal.needs_no_candle }
  which = @candles.find(:in_pocket) else fail Refusal.no_candle_in_pocket
  @candles[which] = :lent(here)
}

// A candle that was lent can be asked for again, which opens the gap that it closed.
pub fn Chain.take_candle(edit self, here: NearRoof, use: Use?) {
  claim if use == :spare { succeeds == (old @candles).has(:spare(here)) }
  claim if use == :in_use { succeeds == (old @candles).has(:lent(here)) }

  (spare, lent) = (@candles.find(:spare(here)), @candles.find(:lent(here)))
  which = match use {
    some(:spare) => spare else fail Refusal.no_spare_candle
    some(:in_use) => lent else fail Refusal.no_lent_candle
    none => (spare else lent) else fail Refusal.no_candle_here
  }

  @candles[which] = :in_pocket
}

// With no direction or use, this prefers a spare plank to one that's in use.
pub fn Chain.take_plank(edit self, here: NearRoof, direction: Direction?, use: Use?) {
  claim if use == :spare and direction is none and not (old @planks).has(:on_shoulder) {
    succeeds == (old @planks).has(:spare(here))
  }

  if @planks.has(:on_shoulder) { fail Refusal.shoulder_full }
  spare = @planks.find(:spare(here))
  which = match (use, direction) {
    (some(:spare), none) => spare else fail Refusal.no_spare_plank
    (some(:spare), some(_)) if spare is none => fail Refusal.no_spare_plank
    (some(:spare), some(_)) => fail Refusal.spare_has_no_side
    (_, some(_)) => @find_laid(here, direction) else fail Refusal.no_plank_that_way
    (some(:in_use), none) => @find_laid(here, none) else fail Refusal.no_laid_plank
    (none, none) => (spare else @find_laid(here, none)) else fail Refusal.no_plank_here
  }

  @planks[which] = :on_shoulder
}

// Which plank is laid on that side, or on any side if there's no direction. Fails if two are.
fn Chain.find_laid(self, here: NearRoof, direction: Direction?) -> Size? {
  bridged = edges_from(here, direction).filter(edge => @planks.has(:laid(edge)))
  if bridged.size > 1 { fail Refusal.which_way }
  @planks.find(:laid(try bridged.first()))
}

pub fn Chain.lay_plank(edit self, here: NearRoof, direction: Direction?) {
  // Any alley can be bridged from beside it, by a player who has a plank.
  claim if direction is some(way) and roofs.step(here, way) is some(next) {
    edge = roofs.edge(here, next)
    if (old @planks).has(:on_shoulder) and (old self).is_open_alley(edge) {
      succeeds and @planks.has(:laid(edge))
    }
  }

  which = @planks.find(:on_shoulder) else fail Refusal.no_plank_on_shoulder
  alleys = edges_from(here, direction).filter(edge => @is_open_alley(edge))
  if alleys.size > 1 { fail Refusal.which_way }
  @planks[which] = :laid(alleys.first() else fail Refusal.no_alley)
}

// The edge in that direction, or all of them if there's no direction.
fn edges_from(here: NearRoof, direction: Direction?) -> List<Edge> {
  ways = Direction.all.filter(way => direction is none or direction == way)
  ways.filter_map(way => roofs.step(here, way)).map(roof => roofs.edge(here, roof))
}

pub fn Chain.hear_witness(edit self, here: NearRoof) {
  // A witness always tells what they saw.
  claim every feud in @city.feuds {
    if @city.resident(here) == feud.witness { @explained.has(feud.edge) }
  }

  for at, feud in @city.feuds {
    invariant every earlier in @city.feuds[..at] {
      if @city.resident(here) == earlier.witness { @explained.has(earlier.edge) }
    }

    if @city.resident(here) == feud.witness { @explained.push_unique(feud.edge) }
  }
}

pub fn Chain.settle(edit self, here: NearRoof, direction: Direction?, about: Quarrel?) {
  // Any feud can be settled from beside it while it's dark, by a player who knows the truth.
  claim if direction is some(way) and roofs.step(here, way) is some(next) {
    edge = roofs.edge(here, next)
    if @explained.has(edge) and (old self).can_be_settled(edge) and @is_about(edge, about) {
      succeeds and @settled.has(edge)
    }
  }

  sides = edges_from(here, direction)
  nearby = @feuds().map(feud => feud.edge).filter(edge => sides.has(edge) and @can_be_settled(edge))
  if nearby.is_empty() { fail Refusal.no_feud }
  meant = nearby.filter(edge => @is_about(edge, about))
  if meant.is_empty() and about is some(quarrel) {
    fail if direction is none {
      Refusal.no_feud_about(quarrel)
    } else {
      Refusal.other_feud(quarrel)
    }
  }

  edge = meant.first_where(edge => @explained.has(edge)) else fail Refusal.truth_unknown
  @settled.push(edge)
}
