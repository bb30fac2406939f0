// An action is done to the feud, thing or neighbor that's named, or else is refused for free.
import ./fixtures { night_of }
import ./player { enter, enter_singly, expect_refused }
import ./roofs

test "of Mrs. Pruitt's two feuds, only the one that's named is settled" {
  var game = night_of(13)
  _ = enter_singly(edit game, "go bea, talk, go pruitt")
  expect enter(edit game, "look").contains("-- 9:18, ")
  expect_refused(edit game, "settle the cat feud", "no feud about the cat here")
  expect_refused(edit game, "settle the trumpet feud with sal", "feud isn't about the trumpet")
  expect enter(edit game, "settle the ladder feud").contains("-- 9:21, ")
  chain = game.night.chain
  expect chain.settled == [roofs.edge(chain.city.roof_of(:pruitt), chain.city.roof_of(:sal))]
}

test "the spare candle is never one that's lent" {
  var game = night_of(41)
  _ = enter_singly(edit game, "go okafor, lend candle")
  expect_refused(edit game, "take the spare candle", "no spare candle here")
  printed = enter(edit game, "take candle")
  expect printed.starts_with("You pocket the candle.") and printed.contains("-- 9:18, ")
}

test "the spare plank is never one that's laid" {
  var game = night_of(343)
  _ = enter_singly(edit game, "go sal, take the spare plank")
  expect enter(edit game, "lay plank west").contains("The plank just reaches.")
  expect_refused(edit game, "take the spare plank", "no spare plank here")
  expect enter(edit game, "look").contains("-- 9:12, ")
}

test "the pigeon roof is Mr. Havel's, and the retired teacher is Miss Okafor" {
  var game = night_of(41)
  _ = enter(edit game, "go okafor")
  expect_refused(edit game, "lend candle to the pigeon roof", "Mr. Havel is over at the pigeon")
  expect enter(edit game, "look").contains("-- 9:12, ")
  printed = enter(edit game, "lend candle to the retired teacher")
  expect printed.contains("Miss Okafor follows it") and printed.contains("-- 9:15, ")
}
