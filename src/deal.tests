import ./family
import ./voices

test "the standby can be won" { expect can_be_won(city.standard()) }

test "a city that can't be mended is refused" {
  walled = City { ..city.standard(), afraid: [2, 3, 4, 7, 8, 9, 12, 13, 14] }
  expect not can_be_won(walled)
}

test "a city that's only won with fewer than 15 turns to spare is refused" {
  feud = Feud { edge: roofs.edge(3, 4), quarrel: :cat, witness: :roz }
  slow = City {
    ..city.standard(),
    afraid: [6, 7],
    spare_candle: 14,
    spare_planks: [0, 4],
    feuds: [feud],
  }

  var night = Night.new(slow)
  while not night.is_asleep() and night.chain.turn < 49 { night.act(guide.next_action(night)) }
  expect night.is_asleep() and night.chain.turn > 35 and not can_be_won(slow)
}

test "the lights keep to their timetable, and home and the hospital are last" (seed: Int) {
  dealt = city_for(seed)
  expect District.all.map(district => dealt.lights_at(district)).sorted() == [10, 17, 24, 31, 50]
  expect dealt.lights_at(dealt.district(roofs.home)) == 50
  expect dealt.lights_at(dealt.district(roofs.hospital)) == 50
}

test "every seed has a lively city of its own" (seed: Int) {
  dealt = city_for(seed)
  expect can_be_won(dealt)
    and is_lively(dealt)
    and City { ..dealt, worry: city.standard().worry } != city.standard()
  expect Neighbor.all.all(neighbor => dealt.residents.has(neighbor))
}

test "a seed always deals the same city, and its neighbors deal others" {
  expect city_for(7) == city_for(7) and city_for(7) != city_for(8) and city_for(7) != city_for(-7)
}

fn is_won_from_home(dealt: City, is_call: fn(Int) -> Bool) -> Bool {
  var night = Night.new(dealt)
  while night.chain.turn < 50 and not night.is_asleep() {
    night.act(if is_call(night.chain.turn) { :say("hi") } else { :wait })
  }

  night.is_asleep()
}

test "seed 81929 can't be won by waiting a little before the goodnight" {
  expect not is_won_from_home(city_for(81929), turn => turn == 3)
}

test "a city counts as won by waiting if a goodnight on any one turn would win it" {
  set_time_limit(120s)
  var rng = random.new(81929)
  for _ in 0..60 {
    proposed = propose(edit rng)
    var can_wait = false
    for start in 0..41 {
      can_wait = can_wait or is_won_from_home(proposed, turn => turn == start)
    }

    expect is_won_by_waiting(proposed) == can_wait
  }
}

test "a city that can't be mended can't have its worry answered" {
  expect not can_be_comforted(City { ..city.standard(), afraid: [2, 3, 4, 7, 8, 9, 12, 13, 14] })
}

test "the standby gets a worry too" (seed: Int) {
  var rng = random.new(seed)
  dealt = with_worry(edit rng, city.standard())
  expect can_be_comforted(dealt) and City { ..dealt, worry: :tooth } == city.standard()
}

test "no chain of neighbors spoils the tooth" (order: Int, whims: [u8; 14]) {
  var rng = random.new(order), said = family.goodnight("", :tooth)
  for at, neighbor in rng.sample(Neighbor.all, 14) {
    said = voices.retell(neighbor, said, whims[at])
    expect Worry.tooth.is_in(said)
  }
}

test "in any city that's dealt, the tooth would have done" (seed: Int) {
  expect is_fair(City { ..city_for(seed), worry: :tooth })
}
