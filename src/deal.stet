// Makes a city from a seed. Chance proposes one, and it's played through before it's accepted.
import random { Rng }
import ./cast { Neighbor }
import ./city { City, Feud }
import ./districts { District }
import ./guide
import ./night { Night }
import ./planner
import ./quarrels { Quarrel }
import ./roofs { Direction, Edge, NearRoof }
import ./stories { Story }
import ./worries { Worry }

const attempts = 200

// The guide has to win with this many turns left, since a player has things to find out first.
const spare_turns = 15

// A night that the guide wins sooner than this is over before the stars have thinned.
const shortest_night = 22

pub fn city_for(seed: Int) -> City {
  claim can_be_won(result) and can_be_comforted(result)

  var rng = random.new(seed)
  for _ in 0..attempts {
    proposed = propose(edit rng)
    if can_be_won(proposed) and is_lively(proposed) { return with_worry(edit rng, proposed) }
  }

  with_worry(edit rng, city.standard())
}

// The worry is drawn last, so that it has no say in which city a seed gets. It should be one that
// has to be fought for. Failing that, no neighbor spoils the tooth, so there's always one to be
// had.
fn with_worry(edit rng: Rng, city: City) -> City {
  claim can_be_won(result) and can_be_comforted(result)

  choices = rng.sample(Worry.all, Worry.all.size).map(worry => City { ..city, worry })
  chosen = choices.first_where(choice => not guided(choice).is_comforted() and is_fair(choice))
    else choices.first_where(choice => is_fair(choice))
  chosen else panic("in a city that can be won, the tooth gets through")
}

fn is_fair(city: City) -> Bool { can_be_won(city) and can_be_comforted(city) }

// Plays the planner's moves by the real rules.
pub fn can_be_comforted(city: City) -> Bool {
  // Turn 50 is 11:30.
  claim if result {
    planned(city).is_asleep() and planned(city).comfort() is some(reply) and reply.landed_at() < 50
  }

  planned(city).comfort() is some(reply) and reply.landed_at() < districts.last_lights
}

fn planned(city: City) -> Night {
  claim result.chain.city == city

  var night = Night.new(city)
  for step in planner.plan(night) else [] {
    planner.follow(edit night, step) catch _ { panic("the planner's moves are never refused") }
  }

  night
}

// Plays the night by its real rules, with only the moves that a player could make.
pub fn can_be_won(city: City) -> Bool {
  // Turn 35 is 10:45.
  claim if result { guided(city).is_asleep() and guided(city).chain.turn <= 35 }

  night = guided(city)
  night.is_asleep() and night.chain.turn + spare_turns <= districts.last_lights
}

fn guided(city: City) -> Night {
  claim result.chain.city == city

  var night = Night.new(city)
  while not night.is_asleep() and night.chain.turn < districts.last_lights - spare_turns {
    night.act(guide.next_action(night)) catch _ { panic("the guide's moves are never refused") }
  }

  night
}

// A lively night starts at once, lasts a while, and can't be won by waiting. The lights take away
// part of the goodnight's route, and at least two of the neighbors' stories get told.
fn is_lively(city: City) -> Bool {
  night = guided(city)
  reply = night.lullaby() else return false
  goodnight = night.air.messages[reply.call.answers else panic("a reply answers something")]
  first = night.air.messages[0]
  first.call.errand is :goodnight
    and first.sent_at == 0
    and night.chain.turn >= shortest_night
    and goodnight.path.any(roof => night.chain.is_lit(roof))
    and Story.all.count(story => night.outcome(story) is not :unheard) >= 2
    and not is_won_by_waiting(city)
}

// A later goodnight can take a better route. Messages don't get in each other's way, so calling on
// every turn tries them all.
fn is_won_by_waiting(city: City) -> Bool {
  var night = Night.new(city)
  while not night.is_asleep() and not night.chain.is_lit(roofs.home) {
    night.act(:say("Goodnight")) catch _ { panic("Milo can call while he's awake and it's dark") }
  }

  night.is_asleep()
}

// The Old Line gets a gap of every kind, and the other districts get a few.
fn propose(edit rng: Rng) -> City {
  var city = city.standard()
  rng.shuffle(edit city.residents)
  rng.shuffle(edit city.first_lit)
  plan = districts.plans[rng.below(districts.plans.size)]
  city.districts = districts.laid_out(plan, rng.chance(0.5))

  away = roofs.near().filter(roof => roof != roofs.home)
  city.afraid = rng.sample(away.filter(roof => city.is_on_line(roof)), 1 + rng.below(2))
    + rng.sample(away.filter(roof => not city.is_on_line(roof)), 2)
  caches = rng.sample(away, 3)
  city.spare_candle = caches[0]
  city.spare_planks = [caches[1], caches[2]]

  edges = edges_between(away)
  on_line = rng.sample(edges.filter(edge => city.is_along_line(edge)), 2)
  off_line = rng.sample(edges.filter(edge => not city.is_along_line(edge)), 3)
  city.alleys = [on_line[0], off_line[0], off_line[1]]
  quarrels = rng.sample(Quarrel.all, 2)
  city.feuds = [
    feud(edit rng, city, on_line[1], quarrels[0]),
    feud(edit rng, city, off_line[2], quarrels[1]),
  ]
  city
}

fn edges_between(places: [NearRoof]) -> List<Edge> {
  places.flat_map(
    a => places.filter(b => a < b and roofs.are_adjacent(a, b)).map(b => roofs.edge(a, b))
  )
}

fn feud(edit rng: Rng, city: City, edge: Edge, quarrel: Quarrel) -> Feud {
  bystanders = Neighbor.all.filter(neighbor => not edge.touches(city.roof_of(neighbor)))
  Feud { edge, quarrel, witness: bystanders[rng.below(bystanders.size)] }
}
