import ./city { Feud }
import ./fixtures { open_city }
import ./player { enter, enter_singly }

fn new_game() -> Game { Game.new(open_city()) }

test "words are heard nearby, and only the voices from far off" {
  var game = new_game()
  expect enter(edit game, "say I love you")
    .contains("Milo calls the goodnight to Miss Okafor: \"Goodnight, Mama. I love you.\"")
  expect enter(edit game, "wait").contains("\"Goodnight, Mother. I love you.\"")
  far = enter(edit game, "wait")
  expect far.contains("Far off, Mrs. Pruitt calls the goodnight to Lupe.")
  expect not far.contains("Goodnight, Mother")
}

test "the ending sets what was said beside what was heard" {
  var game = new_game()
  expect enter_singly(edit game, "say,z,z,z,z,z,z,z,z,z").contains("is asleep before")
  expect enter(edit game, "say").contains("Don't you dare")
  ending = enter(edit game, "quit")
  expect ending.contains("fell asleep at 9:30")
    and ending.contains("She heard, by way of Miss Okafor, Mrs. Pruitt")
}

test "a district flickers, lights up and empties, and the stars thin" {
  var game = new_game()
  expect enter_singly(edit game, "e,e,e,z,z,z,z")
    .contains("flicker in Market Side. Not long now for Lupe and Sal.")
  expect enter_singly(edit game, "z,z,z")
    .contains("It's downstairs for Lupe and Sal. The Milky Way has gone.")
  expect enter(edit game, "look").contains("The roof is empty.")
  expect enter_singly(edit game, "z,".repeat(39) + "z").contains("Those were the last lights")
}

test "a neighbor in the dark is brought out with a candle" {
  var game = Game.new(city.standard())
  expect enter_singly(edit game, "e,e").contains("east: Lupe (needs a candle)")
  expect enter(edit game, "e").contains("until you LEND a candle")
  expect enter(edit game, "lend candle to lupe").contains("Lupe follows it to the parapet")
  expect enter(edit game, "i").contains("You have 0 candles.")
}

test "GO walks all the way, and takes two turns over an alley" {
  var game = Game.new(city.standard())
  expect enter(edit game, "go benny").ends_with("-- 9:12, the diner roof --")
  expect enter_singly(edit game, "go home,go dev,take,i").contains("a plank on your shoulder")
  expect enter(edit game, "go imre").ends_with("the garret roof --")
  expect game.night.chain.turn == 14
}

test "a feud is settled with what its witness knows" {
  var game = Game.new(city.standard())
  expect enter(edit game, "e").contains("east: Mrs. Pruitt (a feud")
  expect enter(edit game, "talk").contains("Go and talk to Roz")
  expect enter(edit game, "settle").contains("Good will won't do it")
  expect game.night.chain.turn == 1 and not game.night.chain.can_call(6, 7)

  testimony = enter_singly(edit game, "go roz,talk")
  expect testimony.contains("That's two cats") and testimony.contains("9:30 Market Side")
  expect enter_singly(edit game, "go pruitt,settle").contains("Mrs. Pruitt holds up Admiral")
  expect game.night.chain.can_call(6, 7) and game.night.chain.can_call(7, 6)
  expect enter(edit game, "settle").contains("no feud here")
}

test "ending a feud doesn't end the night, and nor does leaving a roof" {
  var game = Game.new(city.standard())
  expect enter(edit game, "exit north").contains("type QUIT by itself")
  expect enter(edit game, "end the feud").contains("no feud here")
  expect game.night == Night.new(city.standard())
  expect enter_singly(edit game, "go roz,talk,go pruitt,end the feud")
    .contains("Mrs. Pruitt holds up Admiral")
  expect not game.has_quit
}

test "other people's messages are heard in passing, and have their endings" {
  var near = new_game(), far = new_game()
  expect enter_singly(edit near, "n,e,z")
    .contains("Benny starts a message for Juno: \"Juno. I got six tubs")
  expect not enter_singly(edit far, "s,z,z").contains("ice cream")
  expect enter_singly(edit far, "z,quit").contains("Juno ate one and a half tubs")
}

test "the map shows the gaps, the things, the messages and the lights" {
  var game = Game.new(city.standard())
  _ = enter_singly(edit game, "say,go dev,take,go pruitt,lay north,z,z,z")
  expect game.respond("map").lines[..11].join("\n") == """
    Dot      --- Juno     ) ( Benny    --- Havel    --- Moss         ~~
    tanneries    tanneries    old line     old line     old line     ~~
                 [i]                       [?]                       ~~
     |            |           ===                                    ~~
    Milo     --- Okafor   >x< Pruitt       Lupe         Sal          ~~ HOSPITAL
    old line     old line     old line     * LIT *      * LIT *      ~~
                 [m]          [@G]                      [/]          ~~
     |            |            |                                     ~~
    Roz      --- Dev      --- Bea      ) ( Imre     >x< Castell      ~~
    chapel       chapel       dock         dock         dock         ~~
                                                                     ~~
    """
}

test "a goodnight that's held up is reported once, and then by the status line" {
  var game = Game.new(City { ..open_city(), afraid: [2, 7, 12] })
  expect enter_singly(edit game, "say,z,z").contains("Juno calls the goodnight back to Dot")
  later = enter_singly(edit game, "z,z,z")
  expect not later.contains("calls the goodnight") and later.contains(" has the goodnight --")
}

test "Milo waits for someone who can hear him" {
  var game = Game.new(City { ..open_city(), afraid: [0, 6, 10] })
  expect enter(edit game, "say").contains("Nobody can hear him yet")
  expect enter(edit game, "e").ends_with("Milo has the goodnight --")
  expect enter(edit game, "lend").contains("Milo calls the goodnight to Miss Okafor")
}

test "Milo doesn't pass messages on in his sleep" {
  // Dev's proposal goes by way of home, on the sixth turn after the reply.
  var moved = City { ..open_city(), districts: List.filled(15, :old_line) }
  moved.residents.swap(0, 7)
  moved.residents.swap(9, 10)
  var game = Game.new(moved)
  expect enter_singly(edit game, "say,z,z,z,z,z,z,z,z,z").contains("is asleep before")
  expect enter_singly(edit game, "z,z,z,z,z,z").contains("Dev's proposal has reached Lupe")
  expect enter(edit game, "z").contains("Lupe starts a message for Dev, by way of Mr. Bell")
}

test "Milo is heard, even on the turn that an earlier goodnight is lost" {
  var game = Game.new(City {
    ..open_city(),
    afraid: [3, 7, 12],
    first_lit: [:tanneries, :market, :chapel, :docks],
  })

  printed = enter_singly(edit game, "say,z,z,z,z,z,z,z,z,say")
  expect printed.contains("It's lost") and printed.contains("Milo calls the goodnight")
  expect not printed.contains("Nobody can hear him")
}

test "nobody sends the player to settle a feud after one side has gone indoors" {
  var game = Game.new(city.standard())
  _ = enter_singly(edit game, "z,".repeat(24))
  expect not enter_singly(edit game, "go havel,talk").contains("you could SETTLE")
  expect not enter_singly(edit game, "go imre,talk").contains("who saw it all")
  expect enter(edit game, "settle").contains("no feud here")
}

test "whatever the neighbors advise about a feud works, if it's done at once" {
  // Benny saw it, and lives next to Juno. Her lights are back on turn 31.
  feud = Feud { edge: roofs.edge(1, 6), quarrel: :ladder, witness: :benny }
  var game = Game.new(City { ..open_city(), feuds: [feud] })
  (turns, is_in_time) = each((0, true), (24, true), (31, false), (50, false))
  complaint = enter_singly(edit game, "z,".repeat(turns) + "go {each("okafor", "juno")},talk")
  advice = complaint.cut_text("Go and ").1?.cut(',').0
  expect (advice is not none) == is_in_time
  expect enter_singly(edit game, "go benny,{advice else "talk"}").contains("you could SETTLE")
    == is_in_time
  expect enter_singly(edit game, "go juno,settle").contains("You tell them both") == is_in_time
}

test "home is empty too, once the last lights are on" {
  var game = new_game()
  expect enter_singly(edit game, "z,".repeat(49) + "z").contains("Milo sits under the hall bulb")
  expect not enter(edit game, "look").contains("Milo sits on a mattress")
}

test "each roof is described as empty just when its lights are on" {
  var game = new_game()
  _ = enter(edit game, each("say", "wait"))
  for _ in 0..3 {
    for place in Neighbor.all.map(neighbor => neighbor.name) + ["home"] {
      is_empty = enter_singly(edit game, "go {place},look").contains("The roof is empty.")
      expect is_empty == game.night.chain.is_lit(game.night.you)
    }
  }

  expect game.night.chain.is_lit(roofs.home)
}
