// Plays at random on dealt cities, and checks the rules in NOTES.md after every command. The checks
// are written from the rules' own words, and use none of the routing code.
import ./cast { Neighbor }
import ./chain { Chain }
import ./city
import ./deal
import ./fixtures { night_of }
import ./game { Game }
import ./night { Night }
import ./player { Move, first_hinted, flattened, typed }
import ./roofs { Roof }
import ./spelling { plain_words }

fn are_side_by_side(a: Roof, b: Roof) -> Bool {
  (low, high) = (min(a, b), max(a, b))
  if high == 15 { return low is 4 | 9 | 14 }
  high - low == 5 or (high - low == 1 and high % 5 != 0)
}

fn expect_a_fair_call(chain: Chain, from: Roof, to: Roof) {
  (city, edge) = (chain.city, roofs.edge(from, to))
  expect not city.alleys.has(edge) or chain.planks.has(:laid(edge))
  expect city.feuds.all(feud => feud.edge != edge) or chain.settled.has(edge)
  for afraid in city.afraid { expect afraid != to or chain.candles.has(:lent(afraid)) }
}

fn times_said(word: Str, said: [Text]) -> Int {
  plain_words(said.join(" ")).count(other => other == word)
}

fn expect_promises_kept(before: Night, after: Night) {
  for id, sent in after.air.messages {
    for at in (before.air.messages.get(id)?.changes.size else 0)..sent.changes.size {
      word = after.promises.kept_by(sent.changes[at].by) else continue
      expect times_said(word, sent.changes[at].said) >= times_said(word, sent.version(at))
    }
  }
}

fn expect_comfort_just_when_due(night: Night) {
  is_due = night.air.messages.any(
    reply => reply.call.errand is :reply
      and reply.state is :delivered
      and reply.call.answers is some(id)
      and times_said(night.chain.city.worry.word, night.air.messages[id].wording()) > 0
  )
  expect night.is_comforted() == is_due
}

fn expect_rules(before: Night, after: Night) {
  expect_promises_kept(before, after)
  expect_comfort_just_when_due(after)
  city = after.chain.city
  for id, sent in after.air.messages {
    if sent.state is :flying { expect sent.path.size - 1 == after.chain.turn - sent.sent_at }
    if sent.state is :delivered { expect sent.path.last() == sent.call.to }
    earlier = before.air.messages.get(id)?.path.size else 1
    for hop in 1..sent.path.size {
      (from, to) = (sent.path[hop - 1], sent.path[hop])
      expect are_side_by_side(from, to) and sent.sent_at + hop < city.lights_at(city.district(to))
      if hop >= earlier { expect_a_fair_call(after.chain, from, to) }
    }

    relays = sent.path[..sent.path.size - 1].filter(roof => roof != sent.call.from)
    expect sent.changes.map(change => change.by)
      == Set.of(relays.filter_map(roof => city.resident(roof))).keys()
    if sent.call.errand is :goodnight | :reply {
      expect sent.wording().join(" ").lower_ascii().contains("goodnight")
    }
  }

  expect after.air.messages.size >= before.air.messages.size
  if after.lullaby() is some(reply) {
    goodnight = after.air.messages[reply.call.answers else panic("it answers nothing")]
    expect goodnight.path.first() == 5 and goodnight.path.last() == 15
    expect reply.path.first() == 15
      and reply.path.last() == 5
      and reply.sent_at >= goodnight.landed_at()
  }
}

fn enter_and_check(edit game: Game, line: Str) -> Text {
  before = copy game.night
  printed = flattened(game.respond(line).lines)
  expect_rules(before, game.night)
  printed
}

test "the rules hold whatever the player does" (seed: u16, moves: List<Move>) {
  var game = night_of(seed)
  for move in moves { _ = enter_and_check(edit game, typed(game, move)) }

  // However the player has left things, the hints never get stuck.
  while not game.night.is_asleep() and not game.night.chain.is_lit(roofs.home) {
    (turn, known) = (game.night.chain.turn, game.night.chain.explained.size)
    _ = enter_and_check(edit game, first_hinted(game))
    expect game.night.chain.turn > turn or game.night.chain.explained.size > known
  }

  expect enter_and_check(edit game, "quit").ends_with("Goodnight.")
}

test "on any seed the hints win, and every change can then be traced and asked about" (seed: Int) {
  var game = night_of(seed)
  while not game.night.is_asleep() and not game.night.chain.is_lit(roofs.home) {
    _ = enter_and_check(edit game, first_hinted(game))
  }

  expect game.night.is_asleep()

  messages = copy game.night.air.messages
  listing = enter_and_check(edit game, "trace")
  for neighbor in Neighbor.all {
    _ = enter_and_check(edit game, "go {neighbor.name}")
    confession = enter_and_check(edit game, "ask")
    for sent in messages {
      for change in sent.changes.filter(change => change.by == neighbor) {
        expect listing.contains(neighbor.title)
          and confession.contains("as: \"{change.said.join(" ")}\"")
      }
    }
  }
}

test "looking, asking and mistyping change nothing" (seed: u8, moves: List<Move>, noise: Text) {
  var game = night_of(seed)
  for move in moves { _ = game.respond(typed(game, move)) }
  before = copy game.night
  for line in [
    "look",
    "map",
    "trace",
    "trace {noise.replace(",", "")}",  // A comma would start another command.
    "hint",
    "hint worry",
    "i",
    "help",
    "",
    "zz{noise}",
  ] {
    _ = game.respond(line)
    expect game.night == before
  }

  // The only mark that ASK leaves is that the neighbor has owned up.
  for line in ["ask", "ask dot"] {
    _ = game.respond(line)
    now = game.night
    expect (now.chain, now.air, now.you) == (before.chain, before.air, before.you)
    expect now.promises.words == before.promises.words
  }

  _ = game.respond("talk")
  expect game.night.chain.turn == before.chain.turn
}

test "any line gets an answer" (line: Text) {
  var game = Game.new(city.standard())
  expect not game.respond(line).lines.is_empty()
}

test "once Milo is asleep, he calls nothing and is called nothing" (seed: u16, calls: u8) {
  // With no gaps and no early lights, there's the most traffic after he has gone to sleep.
  var game = Game.new(city.City {
    ..fixtures.open_city(),
    residents: deal.city_for(seed).residents,
    districts: List.filled(15, :old_line),
  })

  var printed = ""
  for turn in 0..51 {
    printed.add(enter_and_check(edit game, if turn <= calls % 10 { "say hi" } else { "wait" }))
  }

  afterward = printed.cut_text("is asleep before").1 else panic("he never slept")
  for at, piece in afterward.split('"').list() {
    is_quoted = at % 2 == 1
    expect is_quoted or not piece.replace("Milo's mother", "").contains("Milo")
  }

  // Only the reply that put him to sleep ever reached him.
  expect enter_and_check(edit game, "trace").count("reached Milo at") == 1
}

test "Milo is said to be unheard just when nobody beside him is listening" (
  seed: u16,
  is_cut_off: Bool,
) {
  var dealt = deal.city_for(seed)
  if is_cut_off {
    dealt.afraid.extend(roofs.near().filter(roof => roof != 5 and dealt.is_on_line(roof)))
  }

  var game = Game.new(dealt)
  for _ in 0..32 {
    is_unheard = enter_and_check(edit game, "say hi").contains("Nobody can hear him")
    expect is_unheard != [Roof(0), 6, 10].any(roof => game.night.chain.is_listening(roof))
  }
}

test "promises are kept in heavy traffic, and change no route or timing" (
  seed: u16,
  visits: List<(Neighbor, u8)>,
) {
  var game = Game.new(city.City { ..deal.city_for(seed), districts: List.filled(15, :old_line) })
  var idle = copy game
  for (neighbor, pick) in visits.first_items(6) {
    for line in ["go home", "say", "go {neighbor.name}", "ask"] {
      _ = enter_and_check(edit game, line)
      _ = idle.respond(line)
    }

    _ = enter_and_check(edit game, typed(game, :keep(pick)))
    if idle.night.chain.turn < game.night.chain.turn { _ = idle.respond("wait") }
    expect game.night.air.messages.map(sent => (sent.sent_at, sent.path, sent.state))
      == idle.night.air.messages.map(sent => (sent.sent_at, sent.path, sent.state))
  }
}
