// An action is done to the feud, thing or neighbor that's named, or else is refused for free.
import ./deal
import ./game { Game }
import ./player { play }
import ./roofs

fn night_after(seed: Int, commands: Str) -> Game {
  var game = Game.new(deal.city_for(seed))
  _ = play(edit game, commands)
  game
}

// Expects that the line changes nothing, and gives this reason.
fn expect_refused(edit game: Game, line: Str, reason: Str) {
  before = copy game.night
  expect play(edit game, line).contains(reason)
  expect game.night == before
}

test "of Mrs. Pruitt's two feuds, only the one that's named is settled" {
  var game = night_after(13, "go bea, talk, go pruitt")
  expect play(edit game, "look").contains("-- 9:18, ")
  expect_refused(edit game, "settle the cat feud", "no feud about the cat here")
  expect_refused(edit game, "settle the trumpet feud with sal", "feud isn't about the trumpet")
  expect play(edit game, "settle the ladder feud").contains("-- 9:21, ")
  chain = game.night.chain
  expect chain.settled == [roofs.edge(chain.city.roof_of(:pruitt), chain.city.roof_of(:sal))]
}

test "the spare candle is never one that's lent" {
  var game = night_after(41, "go okafor, lend candle")
  expect_refused(edit game, "take the spare candle", "no spare candle here")
  printed = play(edit game, "take candle")
  expect printed.starts_with("You pocket the candle.") and printed.contains("-- 9:18, ")
}

test "the spare plank is never one that's laid" {
  var game = night_after(343, "go sal, take the spare plank")
  expect play(edit game, "lay plank west").contains("The plank just reaches.")
  expect_refused(edit game, "take the spare plank", "no spare plank here")
  expect play(edit game, "look").contains("-- 9:12, ")
}

test "the pigeon roof is Mr. Havel's, and the retired teacher is Miss Okafor" {
  var game = night_after(41, "go okafor")
  expect_refused(edit game, "lend candle to the pigeon roof", "Mr. Havel is over at the pigeon")
  expect play(edit game, "look").contains("-- 9:12, ")
  printed = play(edit game, "lend candle to the retired teacher")
  expect printed.contains("Miss Okafor follows it") and printed.contains("-- 9:15, ")
}
