// Milo's worry, from the goodnight that carries it to the reply that answers it.
import ./cast { Neighbor }
import ./city { City }
import ./fixtures { night_of, open_city }
import ./game { Game }
import ./instructions
import ./player { enter, enter_singly, flattened, follow_hints }
import ./roofs
import ./worries { Worry }

// The way is open, by Miss Okafor, Mrs. Pruitt, Lupe and Sal, and a reply is home in ten turns.
fn game_about(worry: Worry) -> Game { Game.new(City { ..open_city(), worry }) }

test "a worry that reaches her is answered, and the reply comforts him however it's changed" {
  var game = game_about(:tooth)
  _ = enter_singly(edit game, "{each("say", "say (TOOTH!) so there")},z,z,z,z,z,z,z,z")
  expect not game.night.is_comforted()
  printed = enter(edit game, "z")
  expect printed.contains("he is comforted") and not printed.contains("still worried")
  reply = game.night.comfort() else panic("he was comforted")
  expect reply.call.wording.join(" ").contains(Worry.tooth.answer)
  expect not reply.wording().join(" ").contains(Worry.tooth.answer)
}

test "he sleeps on a reply that doesn't answer the worry, and is still worried" {
  var game = game_about(:kiss)
  printed = enter_singly(edit game, "{each("say", "say hello", "say kisses")},z,z,z,z,z,z,z,z,z")
  expect printed.contains("is asleep before") and printed.contains("still worried")
  expect not game.night.is_comforted()
  expect game.night.air.messages.all(sent => not sent.call.wording.join(" ").contains("pillow"))
}

test "Mr. Bell whispers a later reply, and only the first that comforts is news" {
  var game = game_about(:tooth)
  expect enter_singly(edit game, "say hello,say,say,z,z,z,z,z,z,z").contains("still worried")
  expect not game.night.is_comforted()
  for _ in 0..20 {
    was_comforted = game.night.is_comforted()
    is_whispered = enter(edit game, "z").contains("and whispers it")
    expect is_whispered == (game.night.is_comforted() and not was_comforted)
  }

  expect game.night.air.messages.count(sent => sent.call.is_comforting and sent.state is :delivered)
    == 2
}

test "he isn't called worried if the answer comes on the same turn as an earlier reply" {
  // Nobody can hear him until the candle is lent, so both goodnights start together.
  var game =
    Game.new(City { ..open_city(), afraid: [0, 6, 10], districts: List.filled(15, :old_line) })
  printed = enter_singly(edit game, "say hello,say,e,lend,z,z,z,z,z,z,z,z,z")
  expect game.night.lullaby() != game.night.comfort()
  expect printed.contains("he is comforted") and not printed.contains("still worried")
}

test "the word counts if a neighbor puts it in" {
  var moved = City { ..open_city(), worry: :moon }
  moved.residents.swap(8, 12)  // Imre takes Sal's place, as the last before the river.
  var heard_of_the_moon = 0
  for text in ["a", "ab", "abc", "abcd"] {
    var game = Game.new(moved)
    _ = enter_singly(edit game, "say hello. {text}!,z,z,z,z,z,z,z,z,z")
    has_moon = game.night.air.messages[0].wording().join(" ").contains("tin moon")
    expect game.night.is_comforted() == has_moon
    if has_moon { heard_of_the_moon += 1 }
  }

  expect heard_of_the_moon > 0
}

test "a lost word is news on that turn alone, wherever the player is" {
  var game = game_about(:kiss)
  for turn, line in ["say", each("z", "s"), "z", "z", "z"] {
    is_told = enter(edit game, line)
      .contains("has lost \"kiss\", and the worry with it. That was Mrs. Pruitt.")
    expect is_told == (turn == 2)
  }
}

test "a word that's lost while the player is on a fire escape is news too" {
  var game = Game.new(City { ..open_city(), worry: :shift, alleys: [roofs.edge(5, 10)] })
  expect enter_singly(edit game, "say,s").count("has lost \"okay\"") == 1
}

test "it's no news when a reply or a story loses the word, or a goodnight never had it" {
  // Mrs. Pruitt turns the bed in this reply into bread.
  var game = game_about(:lump)
  var printed = enter(edit game, "say shark")
  for _ in 0..30 { printed.add(enter(edit game, "z")) }
  expect enter(edit game, "trace bed").contains("took it out of the reply")
  expect not printed.contains("has lost")
  expect enter(edit game, "quit").contains("though nobody took out \"bed\".")
}

test "the ending says what became of the worry" {
  (worry, commands, expected) = each(
    (Worry.tooth, "say,z,z,z,z,z,z,z,z,z", "was comforted at 9:30. She had heard his worry"),
    (Worry.tooth, "say,z,z,z,z", "was not comforted. She heard his worry, but"),
    (
      Worry.tooth,
      "say,z,z,z",
      "was not comforted. She never heard his worry, though nobody took out",
    ),
    (Worry.tooth, "look", "was not comforted. She never heard his worry, though nobody took out"),
    (Worry.kiss, "say,say,z,z", "never heard his worry, because Mrs. Pruitt took out \"kiss\"."),
    (Worry.kiss, "say,say kiss kiss kiss,z,z,z,z", "was not comforted. She heard his worry, but"),
  )
  var game = game_about(worry)
  expect enter_singly(edit game, "{commands},quit").contains(expected)
}

test "the ending names everyone who took the word out of a goodnight" {
  var game = Game.new(City { ..fixtures.cook_next_door(), worry: :kiss })
  expect enter_singly(edit game, "say Send kiss,say,z,z,quit")
    .contains("because Benny and Mrs. Pruitt took out")
}

test "plain HINT leaves him worried on most nights, and the worry and the culprit vary" {
  set_time_limit(120s)
  var worries = Set<Worry>(), blamed = Map<Neighbor, Int>(), worried_nights = 0
  for seed in 0..100 {
    var game = night_of(seed)
    printed = follow_hints(edit game, "hint", is_hasty: true).printed
    expect game.night.is_asleep()
    worry = game.night.chain.city.worry
    worries.add(worry)
    if game.night.is_comforted() { continue }
    worried_nights += 1

    (trace, ending) = (enter(edit game, "trace {worry.word}"), enter(edit game, "quit"))
    culprit = Neighbor.all.first_where(
      neighbor => trace.contains(
        "{neighbor.title}, on {neighbor.roof}, took it out of the goodnight"
      )
    ) else panic("somebody took it out")
    expect printed.contains("That was {culprit.title}.") and printed.contains("still worried")
    expect ending.contains("because {culprit.title} took out \"{worry.word}\".")
    blamed.increment(culprit)
  }

  expect worried_nights >= 60 and worries.size >= 8
  expect blamed.size == 5 and blamed.all((_, nights) => nights <= 40)
}

test "the opening and TALK give the worry, and only a plain SAY adds it" (seed: u16) {
  var game = night_of(seed)
  worry = game.night.chain.city.worry
  expect flattened(instructions.opening(game.night, seed).lines)
    .contains("a worry, too: \"{worry.sentence}\"")
  expect enter(edit game, "talk")
    .contains("\"{worry.sentence}\" The word that matters is \"{worry.word}\".")
  expect enter(edit game, "say")
    .contains("\"Goodnight, Mama. {worry.sentence} Me and Bear can't sleep.")
  expect enter(edit game, "say hello").contains("\"Goodnight, Mama. Hello.\"")
}
