import ./city { City }
import ./districts
import ./fixtures { night_of, open_city }
import ./game { Game }
import ./player { Move, enter, enter_singly, follow_hints }

// The only way is along the middle row, by Captain Moss and Mrs. Pruitt, and Lupe needs a candle.
fn one_way_game(worry: Worry) -> Game {
  var narrow = City {
    ..open_city(),
    worry,
    afraid: [0, 1, 2, 8, 10, 11, 12],
    districts: districts.laid_out("ttttt ..... ttttt", false),
  }

  narrow.residents.swap(4, 5)
  Game.new(narrow)
}

test "the hints get a promise from whoever spoils the word, and have Milo call again" {
  var game = one_way_game(:edge)
  typed = follow_hints(edit game, "hint worry", is_hasty: each(false, true)).typed
  expect typed.join(", ").starts_with("SAY, GO MOSS, ASK, KEEP ROOF, GO HOME, SAY, GO LUPE, LEND")
  expect game.night.is_comforted()
  expect enter(edit game, "hint worry").starts_with("He's asleep, and comforted.")
}

test "the hints get two promises if the word has two enemies on the way" {
  var game = one_way_game(:lump)
  typed = follow_hints(edit game, "hint worry", is_hasty: each(false, true)).typed
  expect typed.count(line => line == "KEEP BED") == 2
  expect game.night.is_comforted()
}

test "a goodnight without the worry is followed by one that has it" {
  var game = Game.new(open_city())
  expect enter_singly(edit game, "say hello,hint worry")
    .starts_with("Have Milo call, with his worry: SAY.")
}

test "there's no way once he's asleep with nothing in the air, or it's too late" {
  var game = Game.new(open_city())
  _ = enter_singly(edit game, each("say hello" + ",z".repeat(9), "z,".repeat(45), "z,".repeat(60)))
  expect enter(edit game, "hint worry").starts_with("You can see no way")
}

test "whatever the player has done, a way that HINT WORRY sees leads to the end" (
  seed: u16,
  moves: List<Move>,
  is_hasty: Bool,
) {
  set_time_limit(120s)
  var game = night_of(seed)
  for move in moves.first_items(8) { _ = game.respond(player.typed(game, move)) }
  sees_a_way = not enter(edit game, "hint worry").contains("no way")
  _ = follow_hints(edit game, "hint worry", is_hasty)
  expect game.night.is_comforted() == sees_a_way
}

test "on any seed, HINT WORRY has him asleep and comforted before 11:30" (
  seed: Int,
  is_hasty: Bool,
) {
  set_time_limit(120s)
  var game = night_of(seed)
  _ = follow_hints(edit game, "hint worry", is_hasty)
  expect game.night.is_asleep() and game.night.is_comforted() and game.night.chain.turn < 50
}
