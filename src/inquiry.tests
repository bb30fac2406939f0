// Compares all that TRACE, ASK and the ending print with an account that's worked out here, from
// each message's path and its record of changes.
import ./city { City }
import ./fixtures { night_of, open_city }
import ./game { Game }
import ./player { Move, answer_to, enter, enter_singly, first_hinted }
import ./prose
import ./roofs
import ./spelling { plain_words }

// What the sender said, and then each neighbor in turn.
fn wordings(sent: Message) -> List<Text> {
  [sent.call.wording.join(" ")] + sent.changes.map(change => change.said.join(" "))
}

fn changers(sent: Message) -> Text {
  var names = ""
  for at, change in sent.changes {
    if at > 0 {
      names.add(if at == sent.changes.size - 1 { " and " } else { ", " })
    }

    names.add(change.by.title)
  }

  names
}

fn voice_on(roof: Roof, night: Night, turn: Int) -> Text {
  has_slept = night.air.messages.any(
    other => other.call.errand is :reply and other.state is :delivered and other.landed_at() < turn
  )
  if roof == 5 and has_slept { "Mr. Bell" } else { night.chain.city.caller(roof) }
}

fn label(sent: Message) -> Text {
  "{prose.capitalized(news.name(sent.call.errand))} of {scenery.clock(sent.sent_at + 1)}"
}

fn expect_every_message_listed(edit game: Game) {
  var entries = List<Text>()
  for sent in game.night.air.messages {
    calls = sent.path.size - 1
    holder = voice_on(sent.path[calls], game.night, sent.sent_at + calls)
    whereabouts = match sent.state {
      :flying => "is with {holder}"
      :delivered => "reached {holder} at {scenery.clock(sent.sent_at + calls)}"
      :lost => "was lost after it reached {holder}"
    }

    blame = if sent.changes.is_empty() {
      "Nobody has changed it"
    } else {
      "Changed by {changers(sent)}"
    }

    entries.push("{label(sent)} {whereabouts}. {blame}.")
  }

  expect answer_to(edit game, "trace").starts_with(entries.join(" "))
}

fn history_of(word: Text, messages: [Message]) -> Text {
  var findings = List<Text>()
  for sent in messages {
    has_it = wordings(sent).map(wording => plain_words(wording).has(word))
    if has_it[0] { findings.push("{label(sent)} started out with it.") }
    for at, change in sent.changes {
      (who, what) = ("{change.by.title}, on {change.by.roof},", news.name(sent.call.errand))
      if has_it[at + 1] and not has_it[at] { findings.push("{who} put it into {what}.") }
      if has_it[at] and not has_it[at + 1] { findings.push("{who} took it out of {what}.") }
    }
  }

  findings.join(" ")
}

fn expect_every_word_traced(edit game: Game) {
  messages = copy game.night.air.messages
  called = messages.flat_map(sent => wordings(sent)).flat_map(wording => plain_words(wording))
  for word in Set.of(called) {
    (printed, history) = (answer_to(edit game, "trace {word}"), history_of(word, messages))

    // After TRACE, these also ask for the whole list.
    if word is "goodnight" | "reply" | "message" | "messages" {
      expect printed.ends_with(history) or not history.contains(", on ")
    } else {
      expect printed == history
    }
  }
}

fn deeds_of(neighbor: Neighbor, night: Night) -> List<Text> {
  city = night.chain.city
  var deeds = List<Text>()
  for sent in night.air.messages {
    at = sent.changes.find_where(change => change.by == neighbor) else continue
    hop = sent.path.find(city.roof_of(neighbor)) else panic("it never passed their roof")
    from = voice_on(sent.path[hop - 1], night, sent.sent_at + hop)
    to = voice_on(sent.path[hop + 1], night, sent.sent_at + hop + 1)
    deeds.push(
      "{neighbor.title} had {news.name(sent.call.errand)} from {from} as: \"{wordings(sent)[at]}\""
    )
    deeds.push("and gave it to {to} as: \"{wordings(sent)[at + 1]}\"")
  }

  deeds
}

fn expect_everyone_to_own_up(edit game: Game) {
  for neighbor in Neighbor.all {
    _ = game.respond("go {neighbor.name}")
    deeds = deeds_of(neighbor, game.night)
    account = if deeds.is_empty() {
      "{neighbor.title} hasn't had the chance to change anything, but will TALK."
    } else {
      "{deeds.join(" ")} You ask why. \"{cast.reason(neighbor)}\""
    }

    expected = match game.night.promises.kept_by(neighbor) {
      some(word) => "{account} {neighbor.title} has promised to keep the word \"{word}\"."
      none => account
    }

    knock = "You knock on the skylight, and {neighbor.title} comes to the foot of the ladder. "
    is_indoors = game.night.chain.is_lit(game.night.you)
    expect answer_to(edit game, "ask") == if is_indoors { knock + expected } else { expected }
    if not deeds.is_empty() { expect_the_same_on_any_topic(game, neighbor, expected) }
  }
}

// They own up just as fully when they're asked about any word that they put in or took out.
fn expect_the_same_on_any_topic(game: Game, neighbor: Neighbor, expected: Str) {
  var topics = Set<Text>()
  for sent in game.night.air.messages {
    at = sent.changes.find_where(change => change.by == neighbor) else continue
    (heard, said) = (plain_words(wordings(sent)[at]), plain_words(wordings(sent)[at + 1]))
    topics.extend((heard + said).filter(word => heard.has(word) != said.has(word)))
  }

  var asking = copy game
  for topic in topics {
    expect answer_to(edit asking, "ask about {topic}").ends_with(expected)
  }
}

fn expect_both_versions_at_the_end(edit game: Game) {
  reply = game.night.lullaby() else return
  goodnight = game.night.air.messages[reply.call.answers else panic("it answers nothing")]
  expected = [(goodnight, "He", "She"), (reply, "She", "He")].map(((sent, sender, hearer)) => {
    (first, last) = (wordings(sent)[0], wordings(sent)[sent.changes.size])
    "{sender} said: \"{first}\" {hearer} heard, by way of {changers(sent)}: \"{last}\""
  })

  expect answer_to(edit game, "quit").contains(expected.join(" "))
}

fn expect_a_full_account(edit game: Game) {
  expect_every_message_listed(edit game)
  expect_every_word_traced(edit game)
  expect_everyone_to_own_up(edit game)
  expect_both_versions_at_the_end(edit game)
}

// One way winds over all the roofs, which stay dark to the end. Roz's is a dead end beside home.
fn winding_city() -> City {
  way: List<roofs.Roof> = [10, 5, 0, 1, 6, 11, 12, 7, 2, 3, 8, 13, 14, 9, 4, 15]
  var alleys = List<roofs.Edge>()
  for at, roof in way {
    for other in way.last_items(max(way.size - at - 2, 0)) {
      if roofs.are_adjacent(roof, other) { alleys.push(roofs.edge(roof, other)) }
    }
  }

  City { ..open_city(), districts: List.filled(15, :old_line), afraid: [0], alleys }
}

test "a goodnight that all fourteen have changed is accounted for, and so is the rest" {
  var game = Game.new(winding_city())
  for line in ["say", "north", "lend"] { _ = game.respond(line) }
  for _ in 0..each(9, 47) { _ = game.respond("wait") }
  expect_a_full_account(edit game)
  expect game.night.air.messages[0].changes.size == 14 and game.night.is_asleep()
}

test "every change is accounted for, however the night went" (
  seed: u16,
  moves: List<Move>,
  hints: u8,
) {
  var game = night_of(seed)
  for move in moves { _ = game.respond(player.typed(game, move)) }
  for _ in 0..hints % 32 { _ = game.respond(first_hinted(game)) }
  expect_a_full_account(edit game)
}

test "TRACE says so when there's nothing to find, and names who is waiting to call" {
  var game = Game.new(City { ..open_city(), afraid: [0, 6, 10] })
  expect answer_to(edit game, "trace") == "Nothing has been called yet."
  _ = game.respond("say hello")
  expect answer_to(edit game, "trace hello") == "Nobody has called that word tonight."
  expect answer_to(edit game, "trace")
    .starts_with("Milo is waiting for a chance to call the goodnight.")
}

test "a word is found however it was written, and however it's asked for" {
  (word, shouted) = each(
    ("reply", "REPLY"),
    ("message", "MESSAGE"),
    ("trace", "TRACE"),
    ("word", "WORD"),
    ("mañana", "MAÑANA"),
    ("мама", "МАМА"),
  )
  for written in [word, shouted, "({word})", "“{word}”", "{word}…", "¡{word}!"] {
    var game = Game.new(fixtures.cook_next_door())
    for line in ["say Send {written}", "wait"] { _ = game.respond(line) }
    for asked in [word, shouted, written, "{word} please", "the word {word}"] {
      expect answer_to(edit game, "trace {asked}").ends_with("took it out of the goodnight.")
    }
  }
}

test "a change is accounted for even if the game has another use for the word" {
  var game = Game.new(fixtures.cook_next_door())
  for line in [
    "say Mind {each("feud", "ladder", "tomatoes", "cat", "trumpet", "Dot", "reply")}",
    "z",
  ] {
    _ = game.respond(line)
  }

  expect_a_full_account(edit game)
}

test "an apostrophe, a hyphen or a mark between digits leaves a word whole" {
  var game = night_of(47)
  _ = game.respond("say I can't count 1,000 stars with my kiss-curl")
  for word in ["can't", "1,000", "kiss-curl"] {
    expect answer_to(edit game, "trace \"{word}\"") == "The goodnight of 9:03 started out with it."
  }

  for part in ["can", "kiss", "000"] {
    expect answer_to(edit game, "trace {part}") == "Nobody has called that word tonight."
  }
}

test "a changed word leads to a neighbor, who owns up even after going indoors" {
  var game = Game.new(open_city())
  expect enter_singly(edit game, "say I love you,z,z,z,z,trace glove")
    .contains("Mrs. Pruitt, on the beehive roof, put it into the goodnight.")
  expect enter(edit game, "trace love")
    .contains("started out with it. Mrs. Pruitt, on the beehive roof, took it out")
  expect enter(edit game, "trace").contains("Changed by Miss Okafor, Mrs. Pruitt, Lupe and Sal.")
  expect enter(edit game, "ask lupe").contains("You could GO LUPE")

  confession = enter_singly(edit game, "z,".repeat(50) + "go lupe,ask")
  expect confession.contains("You knock on the skylight")
  expect confession.contains(
    "Lupe had the goodnight from Mrs. Pruitt as: \"Goodnight, Mother. I glove you.\" and gave it to Sal as: \"Goodnight, Mother. I glove you, oh, glove you.\""
  )
}

test "a changed word can be traced, whatever it is and however politely it's asked for" {
  (said, question) = each(
    ("Send message", "trace message"),
    ("Send help", "trace help please"),
    ("Send Émile", "trace émile"),
    ("Send “help”", "trace help"),
  )

  var game = Game.new(fixtures.cook_next_door())
  expect enter_singly(edit game, "say {said},z,{question}")
    .contains("Benny, on the diner roof, took it out")
}

test "Juno owns up to the tiger when she's asked about the cat" {
  var game = Game.new(City { ..open_city(), afraid: [6, 10] })
  expect enter_singly(edit game, "say I saw a cat,go juno,ask Juno about the cat")
    .contains("I saw a tiger.")
}

test "the player knocks on a skylight just once, whatever they've come to say" {
  (line, is_confessed) =
    each(("talk", false), ("ask", true), ("ask about the cat", true), ("ask about the feud", false))
  var game = night_of(2)
  _ = enter(edit game, "say I saw a cat")
  expect enter(edit game, "wait, ".repeat(50) + "go juno").contains("-- 11:39, ")
  printed = enter(edit game, line)
  expect printed.count("You knock on the skylight") == 1 and printed.contains("-- 11:39, ")
  expect printed.contains("I saw a tiger.") == is_confessed
}
