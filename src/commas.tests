// Several commands on one line, as they're typed.
import ./fixtures { night_of }
import ./player { Move, above_status, enter, enter_singly, flattened, hinted_line }
import ./roofs

const dropped = "The rest of the line is dropped."

fn expect_in_order(printed: Str, pieces: [Str]) {
  var rest = printed
  for piece in pieces {
    expect rest.contains(piece)
    rest = rest.cut_text(piece).1 else panic("it's there")
  }
}

test "a walk, an ASK and a KEEP are told in order, above one status line" {
  var game = night_of(3)
  _ = enter(edit game, "say you left the kitchen in my bed")
  expect_in_order(enter(edit game, "go moss, ask, keep kitchen"), [
    "Captain Moss, late of the ferry",
    "You ask why.",
    "promises to leave \"kitchen\" alone",
    "-- 9:09, the flagpole roof",
  ])
}

test "what HINT WORRY prints can be typed, capitals, period and all" {
  var game = night_of(41)
  _ = enter(edit game, "say")
  expect enter(edit game, "hint worry").contains(": GO PRUITT, ASK, KEEP KISS.")
  expect enter(edit game, "GO PRUITT, ASK, KEEP KISS.").contains("-- 9:15, the beehive roof")
  expect game.night.promises.kept_by(:pruitt) == "kiss"
  expect_in_order(enter(edit game, "GO HOME, SAY."), [
    "Milo calls",
    "\"Goodnight, Mama. You forgot my kiss. Me and Bear",
    "-- 9:27, your own roof",
  ])
}

test "a long hint has its commands on one printed line, which can be pasted" {
  (seed, line, status) = each(
    (343, "GO SAL, TAKE PLANK, LAY PLANK WEST.", "-- 9:15, the billboard roof"),
    (15, "GO HAVEL, TAKE PLANK, GO IMRE, LAY PLANK EAST.", "-- 9:15, the garret roof"),
  )
  var game = night_of(seed)
  _ = enter(edit game, "say")
  expect game.respond("hint").lines.has(line)
  expect enter(edit game, line).contains(status)
}

test "a comma straight after SAY makes it the plain goodnight" {
  var game = night_of(3)
  expect_in_order(enter(edit game, "say, z,z , z"), [
    "\"Goodnight, Mama. Are you really coming back? Me and Bear",
    "has lost \"really\", and the worry with it. That was Benny.",
    "-- 9:12, your own roof; Dev has the goodnight --",
  ])
}

test "Milo calls the player's own words, commas and all" {
  (line, called, time) = each(
    ("go moss, go home, say wait, Mama, look", "Goodnight, Mama. Wait, Mama, look.", "9:09"),
    ("goodnight, moon", "Goodnight, moon.", "9:03"),
  )
  var game = night_of(3)
  printed = enter(edit game, line)
  expect_in_order(printed, ["Milo calls", "\"{called}\"", "-- {time}, your own roof"])
  expect not printed.contains("Milky Way") and not printed.contains("dropped")
}

test "a refusal drops the rest of the line, and what came before it stands" {
  var game = night_of(3)
  expect_in_order(enter(edit game, "south, take plank, east"), [
    "Captain Moss",
    "There's no plank here",
    dropped,
    "-- 9:03, the flagpole roof",
  ])
}

test "the walk stands before a GO to the hospital, or a KEEP of two words" {
  var game = night_of(3)
  expect_in_order(enter(edit game, "south, go hospital, east"), [
    "Captain Moss",
    "The bridge is stuck open.",
    dropped,
    "-- 9:03, the flagpole roof",
  ])

  game = night_of(3)
  _ = enter(edit game, "say you left the kitchen in my bed")
  expect_in_order(enter(edit game, "go moss, ask, keep kitchen bed"), [
    "Captain Moss, late of the ferry",
    "You ask why.",
    "can KEEP only one word",
    "-- 9:06, the flagpole roof",
  ])
  expect game.night.promises.kept_by(:moss) is none
}

test "stray punctuation is skipped" {
  var game = night_of(3)
  expect enter(edit game, "z, -, z").contains("-- 9:06, ")
}

test "free commands stay free, and neither a GO to here nor a gap stops the line" {
  var game = night_of(3)
  expect_in_order(enter(edit game, "look, map, hint"), [
    "Milky Way",
    "HOSPITAL",
    "Milo hasn't called yet: SAY.",
    "-- 9:00, ",
  ])

  printed = enter(edit game, "go home, wait,, wait, please")
  expect_in_order(printed, ["You're there already.", "You wait", "You wait", "-- 9:06, "])
  expect not printed.contains("Milky Way") and not printed.contains("dropped")
  expect enter(edit game, "s, go moss, go south to moss, z").contains("-- 9:12, ")
}

test "each way of not being done gives its usual reason, and stops the line" {
  line = each(
    "west",
    "take",
    "lend",
    "lend candle to dot",
    "go east to moss",
    "talk to dot",
    "ask dot",
    "ask dot about the cat",
    "keep bed",
    "keep",
    "keep ...",
    "keep the kitchen in my bed",
    "keep kiss...Mama",
    "go hospital",
    "cross the river",
    "go over the bridge to the hospital roof",
    "go east to the river",
    "go see Mama at the hospital",
    "take the spare candle",
    "settle the cat feud",
    "lend candle to the pigeon roof",
  )
  var game = night_of(3), alone = night_of(3)
  _ = enter(edit alone, "z")
  (reason, _) = enter(edit alone, line).cut_text(" -- ")
  expect enter(edit game, "z, {line}, z").contains("{reason} {dropped} -- 9:03, ")
  expect game.night == alone.night

  // Nothing is said to be dropped when nothing was left.
  expect enter(edit game, "z, {line}, please,").contains("{reason} -- 9:06, ")
}

test "a line with a mistyped command, or with QUIT, takes no time" {
  (line, expected) = each(
    ("w,ait", "The whole line is dropped, because of \"ait\"."),
    ("go moss, aks, keep kitchen", "You can't think how to do that."),
    ("go moss, aks", "The whole line is dropped, because of \"aks\"."),
    ("south, take ladder, east", "The whole line is dropped, because of \"take ladder\"."),
    (
      "i, xyzzy, z",
      "1 candle. You can't think how to do that. HELP lists what you can do. {dropped}",
    ),
    ("south, go hospital nroth", "The bridge is stuck open."),
    ("south, go hospital, aks", "The whole line is dropped, because of \"aks\"."),
    ("z, quit", "type QUIT by itself"),
    ("exit, z", "type QUIT by itself"),
  )
  var game = night_of(3)
  expect enter(edit game, line).contains(expected)
  expect game.night == night_of(3).night
}

test "the opening and HELP each give an example, which works" {
  var game = night_of(3)
  (text, example) = each(
    (flattened(game.opening(3).lines), "SAY, WAIT, MAP."),
    (enter(edit game, "help"), "GO MOSS, ASK, GO HOME"),
  )
  expect text.contains("on one line") and text.contains(example)
  expect enter(edit game, example).contains("-- 9:06, your own roof")
}

const free_commands: List<Text> = ["look", "map", "help", "i", "trace", "trace kiss", "hint"]

test "a line does and prints what its commands would, one by one" (
  seed: u16,
  moves: List<(Move, u8)>,
  own_words: Text,
) {
  var together = night_of(seed)
  var apart = copy together, line = "", printed = List<Text>()
  for (move, pick) in moves {
    typed = if move is :say(_) {
      free_commands[pick % free_commands.size]
    } else {
      player.typed(apart, move)
    }

    // Leaves out what would be refused. Anything else is free or takes time.
    var next = copy apart
    rows = above_status(next.respond(typed))
    is_free = move is :say(_) | :visit(_) | :plain(:home | :talk | :ask)
    if not is_free and next.night == apart.night { continue }
    apart = next
    printed.append(rows)
    line.add(typed + [",", ", ", " , ", ",,", ", please,"][pick % 5])
  }

  // Words for Milo come last, since they take the rest of the line.
  last = "say well{own_words}, look"
  expect together.respond(line + last).lines == printed + apart.respond(last).lines
  expect together == apart
}

test "whatever the player has done, a hint's commands can be pasted as they're printed" (
  seed: u16,
  moves: List<Move>,
  is_about_worry: Bool,
) {
  set_time_limit(120s)
  var game = night_of(seed)
  for move in moves.first_items(8) { _ = game.respond(player.typed(game, move)) }
  while hinted_line(game, if is_about_worry { "hint worry" } else { "hint" }) is some(line) {
    var apart = copy game
    _ = enter_singly(edit apart, line)

    // The MAP shows that no command stopped the line. Only the last lights can cut a job short.
    var probe = copy game
    expect enter(edit probe, "{line}, map").contains("@ you")
      or probe.night.chain.is_lit(roofs.home)
    _ = enter(edit game, line)
    expect game == apart
  }
}
