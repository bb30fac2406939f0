import ./city
import ./fixtures { night_of }
import ./game { Game }
import ./player { Move, enter, enter_singly, expect_in_order, follow_hints, hinted_line }

test "on any seed, a player who types the guide's moves wins by 10:45" (seed: Int) {
  var game = night_of(seed)
  while not game.night.is_asleep() and game.night.chain.turn <= 35 {
    action = guide.next_action(game.night)
    var expected = copy game.night
    expected.act(action)
    _ = game.respond(typed(action))
    expect game.night == expected
  }

  expect game.night.is_asleep() and game.night.chain.turn <= 35
}

test "the hints can be typed as they stand, and win" {
  var game = Game.new(city.standard())
  expect enter(edit game, "hint").starts_with("Milo hasn't called yet: SAY.")
  _ = follow_hints(edit game, "hint", is_hasty: false)
  expect game.night.is_asleep()
}

test "what HINT WORRY prints can be typed, capitals, period and all" {
  var game = night_of(41)
  _ = enter(edit game, "say")
  expect enter(edit game, "hint worry").contains(": GO PRUITT, ASK, KEEP KISS.")
  expect enter(edit game, "GO PRUITT, ASK, KEEP KISS.").contains("-- 9:15, the beehive roof")
  expect game.night.promises.kept_by(:pruitt) == "kiss"
  expect_in_order(enter(edit game, "GO HOME, SAY."), [
    "Milo calls",
    "\"Goodnight, Mama. You forgot my kiss. Me and Bear",
    "-- 9:27, your own roof",
  ])
}

test "a long hint has its commands on one printed line, which can be pasted" {
  (seed, line, status) = each(
    (343, "GO SAL, TAKE PLANK, LAY PLANK WEST.", "-- 9:15, the billboard roof"),
    (15, "GO HAVEL, TAKE PLANK, GO IMRE, LAY PLANK EAST.", "-- 9:15, the garret roof"),
  )
  var game = night_of(seed)
  _ = enter(edit game, "say")
  expect game.respond("hint").lines.has(line)
  expect enter(edit game, line).contains(status)
}

test "whatever the player has done, a hint's commands can be pasted as they're printed" (
  seed: u16,
  moves: List<Move>,
  is_about_worry: Bool,
) {
  set_time_limit(120s)
  var game = night_of(seed)
  for move in moves.first_items(8) { _ = game.respond(player.typed(game, move)) }
  while hinted_line(game, if is_about_worry { "hint worry" } else { "hint" }) is some(line) {
    var apart = copy game
    _ = enter_singly(edit apart, line)

    // The MAP shows that no command stopped the line. Only the last lights can cut a job short.
    var probe = copy game
    expect enter(edit probe, "{line}, map").contains("@ you")
      or probe.night.chain.is_lit(roofs.home)
    _ = enter(edit game, line)
    expect game == apart
  }
}
