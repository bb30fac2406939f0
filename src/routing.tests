// Compares the route with a slow search of its own, on cities with gaps anywhere.
import ./city { City, Feud }
import ./districts
import ./roofs { Edge, NearRoof }

type Gap = afraid(NearRoof) | alley(NearRoof, Side) | feud(NearRoof, Side)
type Side = east | south
type Gaps = List<Gap> where it.size <= 12
type Turn = Int where 0 <= it <= 50

const cut_off = 99

fn edge_beside(roof: NearRoof, side: Side) -> Edge {
  roofs.edge(roof, roofs.step(roof, if side is :east { :east } else { :south }) else roof)
}

fn chain_with(plan: u8, gaps: Gaps, turn: Turn) -> Chain {
  var gapped = City { ..city.standard(), afraid: [], alleys: [], feuds: [] }
  gapped.districts = districts.laid_out(districts.plans[plan % districts.plans.size], false)
  for gap in gaps {
    match gap {
      :afraid(roof) => gapped.afraid.push(roof)
      :alley(roof, side) => gapped.alleys.push(edge_beside(roof, side))
      :feud(roof, side) =>
        gapped.feuds.push(Feud { edge: edge_beside(roof, side), quarrel: :cat, witness: :roz })
    }
  }

  var chain = Chain.new(gapped)
  for _ in 0..turn { chain.tick() }
  chain
}

// The fewest calls from each roof to each other.
fn fewest_calls(chain: Chain) -> List<List<Int>> {
  all = roofs.all()
  var calls = all.map(from => all.map(to => if from == to {
    0
  } else if chain.can_call(from, to) {
    1
  } else {
    cut_off
  }))

  for via in all {
    for from in all {
      for to in all {
        calls[from][to] = min(calls[from][to], calls[from][via] + calls[via][to])
      }
    }
  }

  calls
}

test "a message takes a shortest open way, or else gets as near as it can" (
  plan: u8,
  gaps: Gaps,
  turn: Turn,
  came_from: Roof?,
) {
  chain = chain_with(plan, gaps, turn)
  calls = fewest_calls(chain)
  for at in roofs.all() {
    reachable = roofs.all().filter(roof => calls[at][roof] < cut_off and chain.is_listening(roof))
    for target in roofs.all().filter(roof => roof != at) {
      next = next_roof(chain, at, target, came_from) else continue
      gap = reachable.map(roof => roofs.distance(roof, target)).min() else panic("someone heard it")
      nearest = reachable.filter(roof => roofs.distance(roof, target) == gap)

      // Once it's as near as it can get, it has to be called away and back.
      expect nearest.any(
        goal => calls[next][goal] == if goal == at { 1 } else { calls[at][goal] - 1 }
      )
    }
  }
}
