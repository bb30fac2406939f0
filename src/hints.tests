import ./deal
import ./game { Game }

test "on any seed, a player who types the guide's moves wins by 10:45" (seed: Int) {
  var game = Game.new(deal.city_for(seed))
  while not game.night.is_asleep() and game.night.chain.turn <= 35 {
    action = guide.next_action(game.night)
    var expected = copy game.night
    expected.act(action)
    _ = game.respond(typed(action))
    expect game.night == expected
  }

  expect game.night.is_asleep() and game.night.chain.turn <= 35
}
