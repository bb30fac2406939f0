import ./city { Feud }
import ./fixtures { night_of, open_city }
import ./player { enter, enter_singly, flattened, follow_hints }
import ./quarrels { Quarrel }
import ./spelling { plain_words }

fn new_game() -> Game { Game.new(open_city()) }

test "words are heard nearby, and only the voices from far off" {
  var game = new_game()
  expect enter(edit game, "say I love you")
    .contains("Milo calls the goodnight to Miss Okafor: \"Goodnight, Mama. I love you.\"")
  expect enter(edit game, "wait").contains("\"Goodnight, Mother. I love you.\"")
  far = enter(edit game, "wait")
  expect far.contains("Far off, Mrs. Pruitt calls the goodnight to Lupe.")
  expect not far.contains("Goodnight, Mother")
}

test "the ending sets what was said beside what was heard" {
  var game = new_game()
  expect enter_singly(edit game, "say,z,z,z,z,z,z,z,z,z").contains("is asleep before")
  expect enter(edit game, "say").contains("Don't you dare")
  ending = enter(edit game, "quit")
  expect ending.contains("fell asleep at 9:30")
    and ending.contains("She heard, by way of Miss Okafor, Mrs. Pruitt")
}

test "a district flickers, lights up and empties, and the stars thin" {
  var game = new_game()
  expect enter_singly(edit game, "e,e,e,z,z,z,z")
    .contains("flicker in Market Side. Not long now for Lupe and Sal.")
  expect enter_singly(edit game, "z,z,z")
    .contains("It's downstairs for Lupe and Sal. The Milky Way has gone.")
  expect enter(edit game, "look").contains("The roof is empty.")
  expect enter_singly(edit game, "z,".repeat(39) + "z").contains("Those were the last lights")
}

test "a neighbor in the dark is brought out with a candle" {
  var game = Game.new(city.standard())
  expect enter_singly(edit game, "e,e").contains("east: Lupe (needs a candle)")
  expect enter(edit game, "e").contains("until you LEND a candle")
  expect enter(edit game, "lend candle to lupe").contains("Lupe follows it to the parapet")
  expect enter(edit game, "i").contains("You have 0 candles.")
}

test "GO walks all the way, and takes two turns over an alley" {
  var game = Game.new(city.standard())
  expect enter(edit game, "go benny").ends_with("-- 9:12, the diner roof --")
  expect enter_singly(edit game, "go home,go dev,take,i").contains("a plank on your shoulder")
  expect enter(edit game, "go imre").ends_with("the garret roof --")
  expect game.night.chain.turn == 14
}

test "a feud is settled with what its witness knows" {
  var game = Game.new(city.standard())
  expect enter(edit game, "e").contains("east: Mrs. Pruitt (a feud")
  expect enter(edit game, "talk").contains("Go and talk to Roz")
  expect enter(edit game, "settle").contains("Good will won't do it")
  expect game.night.chain.turn == 1 and not game.night.chain.can_call(6, 7)

  testimony = enter_singly(edit game, "go roz,talk")
  expect testimony.contains("That's two cats") and testimony.contains("9:30 Market Side")
  expect enter_singly(edit game, "go pruitt,settle").contains("Mrs. Pruitt holds up Admiral")
  expect game.night.chain.can_call(6, 7) and game.night.chain.can_call(7, 6)
  expect enter(edit game, "settle").contains("no feud here")
}

test "ending a feud doesn't end the night, and nor does leaving a roof" {
  var game = Game.new(city.standard())
  expect enter(edit game, "exit north").contains("type QUIT by itself")
  expect enter(edit game, "end the feud").contains("no feud here")
  expect game.night == Night.new(city.standard())
  expect enter_singly(edit game, "go roz,talk,go pruitt,end the feud")
    .contains("Mrs. Pruitt holds up Admiral")
  expect not game.has_quit
}

test "a changed word leads to a neighbor, who owns up even after going indoors" {
  var game = new_game()
  expect enter_singly(edit game, "say I love you,z,z,z,z,trace glove")
    .contains("Mrs. Pruitt, on the beehive roof, put it into the goodnight.")
  expect enter(edit game, "trace love")
    .contains("started out with it. Mrs. Pruitt, on the beehive roof, took it out")
  expect enter(edit game, "trace").contains("Changed by Miss Okafor, Mrs. Pruitt, Lupe and Sal.")
  expect enter(edit game, "ask lupe").contains("You could GO LUPE")

  confession = enter_singly(edit game, "z,".repeat(50) + "go lupe,ask")
  expect confession.contains("You knock on the skylight")
  expect confession.contains(
    "Lupe had the goodnight from Mrs. Pruitt as: \"Goodnight, Mother. I glove you.\" and gave it to Sal as: \"Goodnight, Mother. I glove you, oh, glove you.\""
  )
}

test "other people's messages are heard in passing, and have their endings" {
  var near = new_game(), far = new_game()
  expect enter_singly(edit near, "n,e,z")
    .contains("Benny starts a message for Juno: \"Juno. I got six tubs")
  expect not enter_singly(edit far, "s,z,z").contains("ice cream")
  expect enter_singly(edit far, "z,quit").contains("Juno ate one and a half tubs")
}

test "the hints can be typed as they stand, and win" {
  var game = Game.new(city.standard())
  expect enter(edit game, "hint").starts_with("Milo hasn't called yet: SAY.")
  _ = follow_hints(edit game, "hint", is_hasty: false)
  expect game.night.is_asleep()
}

test "the map shows the gaps, the things, the messages and the lights" {
  var game = Game.new(city.standard())
  _ = enter_singly(edit game, "say,go dev,take,go pruitt,lay north,z,z,z")
  expect game.respond("map").lines[..11].join("\n") == """
    Dot      --- Juno     ) ( Benny    --- Havel    --- Moss         ~~
    tanneries    tanneries    old line     old line     old line     ~~
                 [i]                       [?]                       ~~
     |            |           ===                                    ~~
    Milo     --- Okafor   >x< Pruitt       Lupe         Sal          ~~ HOSPITAL
    old line     old line     old line     * LIT *      * LIT *      ~~
                 [m]          [@G]                      [/]          ~~
     |            |            |                                     ~~
    Roz      --- Dev      --- Bea      ) ( Imre     >x< Castell      ~~
    chapel       chapel       dock         dock         dock         ~~
                                                                     ~~
    """
}

test "a goodnight that's held up is reported once, and then by the status line" {
  var game = Game.new(City { ..open_city(), afraid: [2, 7, 12] })
  expect enter_singly(edit game, "say,z,z").contains("Juno calls the goodnight back to Dot")
  later = enter_singly(edit game, "z,z,z")
  expect not later.contains("calls the goodnight") and later.contains(" has the goodnight --")
}

test "Milo waits for someone who can hear him" {
  var game = Game.new(City { ..open_city(), afraid: [0, 6, 10] })
  expect enter(edit game, "say").contains("Nobody can hear him yet")
  expect enter(edit game, "e").ends_with("Milo has the goodnight --")
  expect enter(edit game, "lend").contains("Milo calls the goodnight to Miss Okafor")
}

test "a candle that's meant for one neighbor isn't lent to another, or taken from them" {
  var game = Game.new(City { ..open_city(), afraid: [6, 7] })
  expect enter_singly(edit game, "e,lend the candle to Mrs. Pruitt").contains("You could GO PRUITT")
  expect enter(edit game, "lend the candle to Miss Okafor").contains("Miss Okafor follows it")
  expect enter(edit game, "take the candle from Mrs. Pruitt").contains("You could GO PRUITT")
  expect game.night.chain.is_listening(6) and game.night.chain.turn == 2
}

// The roofs that the player has moved to, or where a candle, a plank or a feud has changed.
fn roofs_affected(before: Night, now: Night) -> List<NearRoof> {
  (was, chain) = (before.chain, now.chain)
  roofs.near().filter(roof => {
    edges = roofs.near().map(other => roofs.edge(roof, other))
    (now.you == roof and before.you != roof)
      or was.candles.has(:lent(roof)) != chain.candles.has(:lent(roof))
      or was.candles.has(:spare(roof)) != chain.candles.has(:spare(roof))
      or was.planks.has(:spare(roof)) != chain.planks.has(:spare(roof))
      or edges.any(edge => was.is_open_alley(edge) != chain.is_open_alley(edge))
      or edges.any(edge => was.is_feuding(edge) != chain.is_feuding(edge))
  })
}

// The player is with Miss Okafor, who needs a candle, has a spare plank, is across an alley from
// Dev, and has fallen out with Juno and Mrs. Pruitt. Dot has explained both feuds.
fn at_a_busy_roof() -> Game {
  var game = Game.new(City {
    ..open_city(),
    afraid: [6],
    alleys: [roofs.edge(6, 11)],
    spare_planks: [6, 0],
    feuds: [
      Feud { edge: roofs.edge(6, 7), quarrel: :cat, witness: :dot },
      Feud { edge: roofs.edge(1, 6), quarrel: :ladder, witness: :dot },
    ],
  })

  _ = enter_singly(edit game, "n,talk,e,s")
  game
}

test "what's done in a neighbor's name is done to them, or else is free" {
  (setup, verb, concerned) = each(
    ("look", "lend a candle to", "okafor"),
    ("lend", "take the candle from", "okafor"),
    ("look", "take the plank from", "okafor"),
    ("take plank", "lay the plank across to", "okafor dev"),
    ("take plank,lay", "take the plank from", "okafor dev"),
    ("look", "settle the feud with", "okafor pruitt juno"),
    ("look", "go east to", "pruitt"),
  )
  for neighbor in Neighbor.all {
    for name in [neighbor.title, neighbor.alias, neighbor.roof] {
      var game = at_a_busy_roof()
      _ = enter_singly(edit game, setup)
      before = copy game.night
      _ = game.respond("{verb} {name}")
      if concerned.words().has(neighbor.name) {
        expect roofs_affected(before, game.night).has(before.chain.city.roof_of(neighbor))
      } else {
        expect game.night == before
      }
    }
  }
}

// Every word that the game uses for a feud or a neighbor, with the short name of whichever it is.
fn all_names() -> List<(Text, Text)> {
  vague = plain_words("the a and of who is roof mr mrs miss little late half aged")
  var names = Quarrel.all.map(quarrel => ("{quarrel.name}", "{quarrel.name}"))
  for who in Neighbor.all {
    for word in plain_words("{who.title} {who.alias} {who.role} {who.roof}") {
      if not vague.has(word) { names.push_unique((word, "{who.name}")) }
    }
  }

  names
}

// The short names of the neighbors and feuds that something has been done to.
fn names_affected(before: Night, now: Night) -> List<Text> {
  city = before.chain.city
  ended = before.chain.feuds().filter(feud => not now.chain.is_feuding(feud.edge))
  roofs_affected(before, now).filter_map(roof => city.resident(roof)).map(who => "{who.name}")
    + ended.map(feud => "{feud.quarrel.name}")
}

test "an action is done just when it fits every feud and neighbor that's named, by any word" {
  // Each outcome lists all that one way of doing the action is done to.
  (setup, verb, outcomes) = each(
    ("look", "lend a candle to", "okafor"),
    ("lend", "take the candle from", "okafor"),
    ("look", "take the plank from", "okafor"),
    ("take plank", "lay the plank across to", "okafor dev"),
    ("take plank,lay", "take the plank from", "okafor dev"),
    ("look", "settle", "okafor pruitt cat,okafor juno ladder"),
    ("settle with juno", "end the feud with", "okafor pruitt cat"),
    ("look", "go east to", "pruitt"),
  )
  var start = at_a_busy_roof()
  _ = enter_singly(edit start, setup)
  names = all_names()
  for (first, one) in names {
    for (second, other) in names {
      var game = copy start
      _ = game.respond("{verb} the {first} {second}")
      if outcomes.split(',')
          .any(outcome => outcome.words().has(one) and outcome.words().has(other)) {
        affected = names_affected(start.night, game.night)
        expect affected.has(one) and affected.has(other)
      } else {
        expect game.night == start.night
      }
    }
  }
}

test "TALK and ASK go to the neighbor who's named, by any word" {
  verb = each("talk to", "ask")
  for (word, name) in all_names() {
    whom = Neighbor.from_name(name) else continue
    var game = at_a_busy_roof()
    is_elsewhere = enter(edit game, "{verb} the {word}").starts_with("{whom.title} is over at")
    expect is_elsewhere == (whom is not :okafor)
  }
}

test "a word that's too vague to name anybody isn't taken for whoever is here" {
  var game = at_a_busy_roof()
  before = copy game.night
  _ = game.respond("{each("lend a candle to", "settle with")} {each("Mr.", "Mrs.", "the little")}")
  expect game.night == before
}

test "TAKE gets the spare thing or the one in use, whichever is named, or else nothing" {
  (has_spare, is_using) = (each(false, true), each(false, true))
  (thing, use) = each(("candle", "e,lend"), ("plank", "take plank,e,lay south"))
  cache: NearRoof = if has_spare { 6 } else { 14 }
  var start = Game.new(City {
    ..open_city(),
    afraid: [6],
    alleys: [roofs.edge(6, 11)],
    spare_candle: cache,
    spare_planks: [roofs.home, cache],
  })

  _ = enter_singly(edit start, if is_using { use } else { "e" })
  was = start.night.chain
  for which in ["the spare", "my", "back the"] {
    for place in ["", "from okafor", "south", "from dev"] {
      var game = copy start
      _ = game.respond("take {which} {thing} {place}")
      now = game.night.chain
      is_spare_gone =
        now.candles.has(:spare(6)) != has_spare or now.planks.has(:spare(6)) != has_spare
      is_gap_open = now.needs_candle(6) != was.needs_candle(6)
        or now.is_open_alley(roofs.edge(6, 11)) != was.is_open_alley(roofs.edge(6, 11))

      // Only a plank that's laid is on one side of the roof.
      is_on_roof = place is "" | "from okafor"
      expect is_spare_gone == (which == "the spare" and has_spare and is_on_roof)
      expect is_gap_open == (which != "the spare" and is_using and (is_on_roof or thing == "plank"))
      expect is_spare_gone or is_gap_open or game.night == start.night
    }
  }
}

test "passing the time isn't a message" {
  var game = new_game()
  _ = enter(
    edit game,
    each("pass the time", "pass", "send candle", "call Dot", "about the goodnight"),
  )
  expect game.night == Night.new(open_city())
}

test "passing it along sends Milo's own words" {
  var game = new_game()
  expect enter(edit game, each("pass it along", "call Mama", "send the goodnight", "goodnight"))
    .contains("\"Goodnight, Mama. My tooth is wobbly. Me and Bear can't sleep.")
}

test "Milo calls the words that he's given" {
  given = each("I have a good nightlight", "Hello (I miss you)", "Bear says \"hi\"")
  var game = new_game()
  expect enter(edit game, "say {given}").contains("\"Goodnight, Mama. {given}.\"")
}

test "neither curly quotes nor a good night garble his goodnight" {
  (line, called) = each(
    ("say “Goodnight, Mama. I want my kiss.”", "Goodnight, Mama. I want my kiss."),
    ("call “hello, wait”", "Goodnight, Mama. Hello, wait."),
    ("say Good Night Mama", "Goodnight Mama."),
    ("say we had a good night at the park", "Goodnight, Mama. We had a good night at the park."),
  )
  var game = night_of(3)
  printed = game.respond(line).lines
  expect printed.has("    \"{called}\"") and printed[printed.size - 1].starts_with("-- 9:03, ")
}

test "nothing that's typed is altered before a neighbor has it, apart from capitals" {
  pieces = "good nightgown nights (so) \"hi\" 'oh' :) né? 3.5 well... Mr.".words().list()
  for first in pieces {
    for last in pieces {
      var game = new_game()
      _ = game.respond("say {first} {last}")
      expect game.night.air.messages[0].call.words.join(" ")
        .lower_ascii()
        .contains("{first} {last}".lower_ascii())
    }
  }
}

test "a changed word can be traced, whatever it is and however politely it's asked for" {
  (said, question) = each(
    ("Send message", "trace message"),
    ("Send help", "trace help please"),
    ("Send Émile", "trace émile"),
    ("Send “help”", "trace help"),
  )

  var game = Game.new(fixtures.cook_next_door())
  expect enter_singly(edit game, "say {said},z,{question}")
    .contains("Benny, on the diner roof, took it out")
}

test "Juno owns up to the tiger when she's asked about the cat" {
  var game = Game.new(City { ..open_city(), afraid: [6, 10] })
  expect enter_singly(edit game, "say I saw a cat,go juno,ask Juno about the cat")
    .contains("I saw a tiger.")
}

test "Milo doesn't pass messages on in his sleep" {
  // Dev's proposal goes by way of home, on the sixth turn after the reply.
  var moved = City { ..open_city(), districts: List.filled(15, :old_line) }
  moved.residents.swap(0, 7)
  moved.residents.swap(9, 10)
  var game = Game.new(moved)
  expect enter_singly(edit game, "say,z,z,z,z,z,z,z,z,z").contains("is asleep before")
  expect enter_singly(edit game, "z,z,z,z,z,z").contains("Dev's proposal has reached Lupe")
  expect enter(edit game, "z").contains("Lupe starts a message for Dev, by way of Mr. Bell")
}

test "Milo is heard, even on the turn that an earlier goodnight is lost" {
  var game = Game.new(City {
    ..open_city(),
    afraid: [3, 7, 12],
    first_lit: [:tanneries, :market, :chapel, :docks],
  })

  printed = enter_singly(edit game, "say,z,z,z,z,z,z,z,z,say")
  expect printed.contains("It's lost") and printed.contains("Milo calls the goodnight")
  expect not printed.contains("Nobody can hear him")
}

test "nobody sends the player to settle a feud after one side has gone indoors" {
  var game = Game.new(city.standard())
  _ = enter_singly(edit game, "z,".repeat(24))
  expect not enter_singly(edit game, "go havel,talk").contains("you could SETTLE")
  expect not enter_singly(edit game, "go imre,talk").contains("who saw it all")
  expect enter(edit game, "settle").contains("no feud here")
}

test "whatever the neighbors advise about a feud works, if it's done at once" {
  // Benny saw it, and lives next to Juno. Her lights are back on turn 31.
  feud = Feud { edge: roofs.edge(1, 6), quarrel: :ladder, witness: :benny }
  var game = Game.new(City { ..open_city(), feuds: [feud] })
  (turns, is_in_time) = each((0, true), (24, true), (31, false), (50, false))
  complaint = enter_singly(edit game, "z,".repeat(turns) + "go {each("okafor", "juno")},talk")
  advice = complaint.cut_text("Go and ").1?.cut(',').0
  expect (advice is not none) == is_in_time
  expect enter_singly(edit game, "go benny,{advice else "talk"}").contains("you could SETTLE")
    == is_in_time
  expect enter_singly(edit game, "go juno,settle").contains("You tell them both") == is_in_time
}

test "home is empty too, once the last lights are on" {
  var game = new_game()
  expect enter_singly(edit game, "z,".repeat(49) + "z").contains("Milo sits under the hall bulb")
  expect not enter(edit game, "look").contains("Milo sits on a mattress")
}

test "each roof is described as empty just when its lights are on" {
  var game = new_game()
  _ = enter(edit game, each("say", "wait"))
  for _ in 0..3 {
    for place in Neighbor.all.map(neighbor => neighbor.name) + ["home"] {
      is_empty = enter_singly(edit game, "go {place},look").contains("The roof is empty.")
      expect is_empty == game.night.chain.is_lit(game.night.you)
    }
  }

  expect game.night.chain.is_lit(roofs.home)
}

test "the plank can be taken by the name that the game gives it" {
  var game = night_of(77)
  expect enter(edit game, "go okafor").contains("There's a painter's plank here")
  expect enter(
    edit game,
    each("take the painter's plank", "TAKE THE PAINTER’S PLANK", "take painters plank"),
  ).contains("-- 9:09, ")
  expect enter(edit game, "i").contains("a plank on your shoulder")
}

test "the opening and TALK give the worry, and only a plain SAY adds it" (seed: u16) {
  var game = night_of(seed)
  worry = game.night.chain.city.worry
  expect flattened(game.opening(seed).lines).contains("a worry, too: \"{worry.sentence}\"")
  expect enter(edit game, "talk")
    .contains("\"{worry.sentence}\" The word that matters is \"{worry.word}\".")
  expect enter(edit game, "say")
    .contains("\"Goodnight, Mama. {worry.sentence} Me and Bear can't sleep.")
  expect enter(edit game, "say hello").contains("\"Goodnight, Mama. Hello.\"")
}
