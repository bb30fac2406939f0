// An action is done to the feud, thing or neighbor that's named, or else is refused for free.
import ./cast { Neighbor }
import ./city { City, Feud }
import ./fixtures { night_of, open_city }
import ./game { Game }
import ./night { Night }
import ./player { enter, enter_singly, expect_in_order, expect_refused }
import ./quarrels { Quarrel }
import ./roofs { NearRoof }
import ./spelling { plain_words }

test "of Mrs. Pruitt's two feuds, only the one that's named is settled" {
  var game = night_of(13)
  _ = enter_singly(edit game, "go bea, talk, go pruitt")
  expect enter(edit game, "look").contains("-- 9:18, ")
  expect_refused(edit game, "settle the cat feud", "no feud about the cat here")
  expect_refused(edit game, "settle the trumpet feud with sal", "feud isn't about the trumpet")
  expect enter(edit game, "settle the ladder feud").contains("-- 9:21, ")
  chain = game.night.chain
  expect chain.settled == [roofs.edge(chain.city.roof_of(:pruitt), chain.city.roof_of(:sal))]
}

test "the spare candle is never one that's lent" {
  var game = night_of(41)
  _ = enter_singly(edit game, "go okafor, lend candle")
  expect_refused(edit game, "take the spare candle", "no spare candle here")
  printed = enter(edit game, "take candle")
  expect printed.starts_with("You pocket the candle.") and printed.contains("-- 9:18, ")
}

test "the spare plank is never one that's laid" {
  var game = night_of(343)
  _ = enter_singly(edit game, "go sal, take the spare plank")
  expect enter(edit game, "lay plank west").contains("The plank just reaches.")
  expect_refused(edit game, "take the spare plank", "no spare plank here")
  expect enter(edit game, "look").contains("-- 9:12, ")
}

test "the pigeon roof is Mr. Havel's, and the retired teacher is Miss Okafor" {
  var game = night_of(41)
  _ = enter(edit game, "go okafor")
  expect_refused(edit game, "lend candle to the pigeon roof", "Mr. Havel is over at the pigeon")
  expect enter(edit game, "look").contains("-- 9:12, ")
  printed = enter(edit game, "lend candle to the retired teacher")
  expect printed.contains("Miss Okafor follows it") and printed.contains("-- 9:15, ")
}

test "a candle that's meant for one neighbor isn't lent to another, or taken from them" {
  var game = Game.new(City { ..open_city(), afraid: [6, 7] })
  expect enter_singly(edit game, "e,lend the candle to Mrs. Pruitt").contains("You could GO PRUITT")
  expect enter(edit game, "lend the candle to Miss Okafor").contains("Miss Okafor follows it")
  expect enter(edit game, "take the candle from Mrs. Pruitt").contains("You could GO PRUITT")
  expect game.night.chain.is_listening(6) and game.night.chain.turn == 2
}

// The roofs that the player has moved to, or where a candle, a plank or a feud has changed.
fn roofs_affected(before: Night, now: Night) -> List<NearRoof> {
  (was, chain) = (before.chain, now.chain)
  roofs.near().filter(roof => {
    edges = roofs.near().map(other => roofs.edge(roof, other))
    (now.you == roof and before.you != roof)
      or was.candles.has(:lent(roof)) != chain.candles.has(:lent(roof))
      or was.candles.has(:spare(roof)) != chain.candles.has(:spare(roof))
      or was.planks.has(:spare(roof)) != chain.planks.has(:spare(roof))
      or edges.any(edge => was.is_open_alley(edge) != chain.is_open_alley(edge))
      or edges.any(edge => was.is_feuding(edge) != chain.is_feuding(edge))
  })
}

// The player is with Miss Okafor, who needs a candle, has a spare plank, is across an alley from
// Dev, and has fallen out with Juno and Mrs. Pruitt. Dot has explained both feuds.
fn at_a_busy_roof() -> Game {
  var game = Game.new(City {
    ..open_city(),
    afraid: [6],
    alleys: [roofs.edge(6, 11)],
    spare_planks: [6, 0],
    feuds: [
      Feud { edge: roofs.edge(6, 7), quarrel: :cat, witness: :dot },
      Feud { edge: roofs.edge(1, 6), quarrel: :ladder, witness: :dot },
    ],
  })

  _ = enter_singly(edit game, "n,talk,e,s")
  game
}

test "what's done in a neighbor's name is done to them, or else is free" {
  (setup, verb, concerned) = each(
    ("look", "lend a candle to", "okafor"),
    ("lend", "take the candle from", "okafor"),
    ("look", "take the plank from", "okafor"),
    ("take plank", "lay the plank across to", "okafor dev"),
    ("take plank,lay", "take the plank from", "okafor dev"),
    ("look", "settle the feud with", "okafor pruitt juno"),
    ("look", "go east to", "pruitt"),
  )
  for neighbor in Neighbor.all {
    for name in [neighbor.title, neighbor.alias, neighbor.roof] {
      var game = at_a_busy_roof()
      _ = enter_singly(edit game, setup)
      before = copy game.night
      _ = game.respond("{verb} {name}")
      if concerned.words().has(neighbor.name) {
        expect roofs_affected(before, game.night).has(before.chain.city.roof_of(neighbor))
      } else {
        expect game.night == before
      }
    }
  }
}

// Every word that the game uses for a feud or a neighbor, with the short name of whichever it is.
fn all_names() -> List<(Text, Text)> {
  vague = plain_words("the a and of who is roof mr mrs miss little late half aged")
  var names = Quarrel.all.map(quarrel => ("{quarrel.name}", "{quarrel.name}"))
  for who in Neighbor.all {
    for word in plain_words("{who.title} {who.alias} {who.role} {who.roof}") {
      if not vague.has(word) { names.push_unique((word, "{who.name}")) }
    }
  }

  names
}

// The short names of the neighbors and feuds that something has been done to.
fn names_affected(before: Night, now: Night) -> List<Text> {
  city = before.chain.city
  ended = before.chain.feuds().filter(feud => not now.chain.is_feuding(feud.edge))
  roofs_affected(before, now).filter_map(roof => city.resident(roof)).map(who => "{who.name}")
    + ended.map(feud => "{feud.quarrel.name}")
}

test "an action is done just when it fits every feud and neighbor that's named, by any word" {
  // Each outcome lists all that one way of doing the action is done to.
  (setup, verb, outcomes) = each(
    ("look", "lend a candle to", "okafor"),
    ("lend", "take the candle from", "okafor"),
    ("look", "take the plank from", "okafor"),
    ("take plank", "lay the plank across to", "okafor dev"),
    ("take plank,lay", "take the plank from", "okafor dev"),
    ("look", "settle", "okafor pruitt cat,okafor juno ladder"),
    ("settle with juno", "end the feud with", "okafor pruitt cat"),
    ("look", "go east to", "pruitt"),
  )
  var start = at_a_busy_roof()
  _ = enter_singly(edit start, setup)
  names = all_names()
  for (first, one) in names {
    for (second, other) in names {
      var game = copy start
      _ = game.respond("{verb} the {first} {second}")
      if outcomes.split(',')
          .any(outcome => outcome.words().has(one) and outcome.words().has(other)) {
        affected = names_affected(start.night, game.night)
        expect affected.has(one) and affected.has(other)
      } else {
        expect game.night == start.night
      }
    }
  }
}

test "TALK and ASK go to the neighbor who's named, by any word" {
  verb = each("talk to", "ask")
  for (word, name) in all_names() {
    whom = Neighbor.from_name(name) else continue
    var game = at_a_busy_roof()
    is_elsewhere = enter(edit game, "{verb} the {word}").starts_with("{whom.title} is over at")
    expect is_elsewhere == (whom is not :okafor)
  }
}

test "a word that's too vague to name anybody isn't taken for whoever is here" {
  var game = at_a_busy_roof()
  before = copy game.night
  _ = game.respond("{each("lend a candle to", "settle with")} {each("Mr.", "Mrs.", "the little")}")
  expect game.night == before
}

test "TAKE gets the spare thing or the one in use, whichever is named, or else nothing" {
  (has_spare, is_using) = (each(false, true), each(false, true))
  (thing, use) = each(("candle", "e,lend"), ("plank", "take plank,e,lay south"))
  cache: NearRoof = if has_spare { 6 } else { 14 }
  var start = Game.new(City {
    ..open_city(),
    afraid: [6],
    alleys: [roofs.edge(6, 11)],
    spare_candle: cache,
    spare_planks: [roofs.home, cache],
  })

  _ = enter_singly(edit start, if is_using { use } else { "e" })
  was = start.night.chain
  for which in ["the spare", "my", "back the"] {
    for place in ["", "from okafor", "south", "from dev"] {
      var game = copy start
      _ = game.respond("take {which} {thing} {place}")
      now = game.night.chain
      is_spare_gone =
        now.candles.has(:spare(6)) != has_spare or now.planks.has(:spare(6)) != has_spare
      is_gap_open = now.needs_candle(6) != was.needs_candle(6)
        or now.is_open_alley(roofs.edge(6, 11)) != was.is_open_alley(roofs.edge(6, 11))

      // Only a plank that's laid is on one side of the roof.
      is_on_roof = place is "" | "from okafor"
      expect is_spare_gone == (which == "the spare" and has_spare and is_on_roof)
      expect is_gap_open == (which != "the spare" and is_using and (is_on_roof or thing == "plank"))
      expect is_spare_gone or is_gap_open or game.night == start.night
    }
  }
}

test "the plank can be taken by the name that the game gives it" {
  var game = night_of(77)
  expect enter(edit game, "go okafor").contains("There's a painter's plank here")
  expect enter(
    edit game,
    each("take the painter's plank", "TAKE THE PAINTER’S PLANK", "take painters plank"),
  ).contains("-- 9:09, ")
  expect enter(edit game, "i").contains("a plank on your shoulder")
}

test "GO needs a neighbor's name, trade or landmark, and TALK prefers one to a description" {
  var game = night_of(3)
  expect_refused(edit game, "go pigeon", "Which way?")
  expect_refused(edit game, "talk to the pigeon roof", "Mr. Havel is over at the pigeon loft.")
  expect_refused(edit game, "talk to the pigeon cook", "Benny is over at the diner roof.")
  expect enter(edit game, "go loft").ends_with("-- 9:12, the pigeon loft --")
}

test "a plank that's named wrongly is refused with the reason, and MY PLANK is the one that's laid" {
  var game = night_of(343)
  expect enter(edit game, "go sal").contains("-- 9:06, ")
  expect_refused(edit game, "take my plank", "You haven't laid a plank here.")
  expect_refused(edit game, "take plank west", "You haven't laid a plank on that side.")
  expect_refused(
    edit game,
    "take the spare plank west",
    "The spare plank isn't over there, but at your feet. Just TAKE PLANK.",
  )

  _ = enter(edit game, "take plank, lay plank west")
  expect_in_order(enter(edit game, "take my plank"), ["onto your shoulder", "-- 9:15, "])
}
