// Several commands on one line, as they're typed.
import ./fixtures { night_of }
import ./player { Move, above_status, enter, expect_in_order, expect_refused }

const dropped = "The rest of the line is dropped."

test "a walk, an ASK and a KEEP are told in order, above one status line" {
  var game = night_of(3)
  _ = enter(edit game, "say you left the kitchen in my bed")
  expect_in_order(enter(edit game, "go moss, ask, keep kitchen"), [
    "Captain Moss, late of the ferry",
    "You ask why.",
    "promises to leave \"kitchen\" alone",
    "-- 9:09, the flagpole roof",
  ])
}

test "a comma straight after SAY makes it the plain goodnight" {
  var game = night_of(3)
  expect_in_order(enter(edit game, "say, z,z , z"), [
    "\"Goodnight, Mama. Are you really coming back? Me and Bear",
    "has lost \"really\", and the worry with it. That was Benny.",
    "-- 9:12, your own roof; Dev has the goodnight --",
  ])
}

test "Milo calls the player's own words, commas and all" {
  (line, called, time) = each(
    ("go moss, go home, say wait, Mama, look", "Goodnight, Mama. Wait, Mama, look.", "9:09"),
    ("goodnight, moon", "Goodnight, moon.", "9:03"),
  )
  var game = night_of(3)
  printed = enter(edit game, line)
  expect_in_order(printed, ["Milo calls", "\"{called}\"", "-- {time}, your own roof"])
  expect not printed.contains("Milky Way") and not printed.contains("dropped")
}

test "a refusal drops the rest of the line, and what came before it stands" {
  var game = night_of(3)
  expect_in_order(enter(edit game, "south, take plank, east"), [
    "Captain Moss",
    "There's no plank here",
    dropped,
    "-- 9:03, the flagpole roof",
  ])
}

test "the walk stands before a GO to the hospital, or a KEEP of two words" {
  var game = night_of(3)
  expect_in_order(enter(edit game, "south, go hospital, east"), [
    "Captain Moss",
    "The bridge is stuck open.",
    dropped,
    "-- 9:03, the flagpole roof",
  ])

  game = night_of(3)
  _ = enter(edit game, "say you left the kitchen in my bed")
  expect_in_order(enter(edit game, "go moss, ask, keep kitchen bed"), [
    "Captain Moss, late of the ferry",
    "You ask why.",
    "can KEEP only one word",
    "-- 9:06, the flagpole roof",
  ])
  expect game.night.promises.kept_by(:moss) is none
}

test "stray punctuation is skipped" {
  var game = night_of(3)
  expect enter(edit game, "z, -, z").contains("-- 9:06, ")
}

test "free commands stay free, and neither a GO to here nor a gap stops the line" {
  var game = night_of(3)
  expect_in_order(enter(edit game, "look, map, hint"), [
    "Milky Way",
    "HOSPITAL",
    "Milo hasn't called yet: SAY.",
    "-- 9:00, ",
  ])

  printed = enter(edit game, "go home, wait,, wait, please")
  expect_in_order(printed, ["You're there already.", "You wait", "You wait", "-- 9:06, "])
  expect not printed.contains("Milky Way") and not printed.contains("dropped")
  expect enter(edit game, "s, go moss, go south to moss, z").contains("-- 9:12, ")
}

test "each way of not being done gives its usual reason, and stops the line" {
  line = each(
    "west",
    "take",
    "lend",
    "lend candle to dot",
    "go east to moss",
    "talk to dot",
    "ask dot",
    "ask dot about the cat",
    "keep bed",
    "keep",
    "keep ...",
    "keep the kitchen in my bed",
    "keep kiss...Mama",
    "go hospital",
    "cross the river",
    "go over the bridge to the hospital roof",
    "go east to the river",
    "go see Mama at the hospital",
    "take the spare candle",
    "settle the cat feud",
    "lend candle to the pigeon roof",
  )
  var game = night_of(3), alone = night_of(3)
  _ = enter(edit alone, "z")
  (reason, _) = enter(edit alone, line).cut_text(" -- ")
  expect enter(edit game, "z, {line}, z").contains("{reason} {dropped} -- 9:03, ")
  expect game.night == alone.night

  // Nothing is said to be dropped when nothing was left.
  expect enter(edit game, "z, {line}, please,").contains("{reason} -- 9:06, ")
}

test "a line with a mistyped command, or with QUIT, takes no time" {
  (line, expected) = each(
    ("w,ait", "The whole line is dropped, because of \"ait\"."),
    ("go moss, aks, keep kitchen", "You can't think how to do that."),
    ("go moss, aks", "The whole line is dropped, because of \"aks\"."),
    ("south, take ladder, east", "The whole line is dropped, because of \"take ladder\"."),
    (
      "i, xyzzy, z",
      "1 candle. You can't think how to do that. HELP lists what you can do. {dropped}",
    ),
    ("south, go hospital nroth", "The bridge is stuck open."),
    ("south, go hospital, aks", "The whole line is dropped, because of \"aks\"."),
    ("z, quit", "type QUIT by itself"),
    ("exit, z", "type QUIT by itself"),
  )
  var game = night_of(3)
  expect enter(edit game, line).contains(expected)
  expect game.night == night_of(3).night
}

const free_commands: List<Text> = ["look", "map", "help", "i", "trace", "trace kiss", "hint"]

test "a line does and prints what its commands would, one by one" (
  seed: u16,
  moves: List<(Move, u8)>,
  own_words: Text,
) {
  var together = night_of(seed)
  var apart = copy together, line = "", printed = List<Text>()
  for (move, pick) in moves {
    typed = if move is :say(_) {
      free_commands[pick % free_commands.size]
    } else {
      player.typed(apart, move)
    }

    // Leaves out what would be refused. Anything else is free or takes time.
    var next = copy apart
    rows = above_status(next.respond(typed))
    is_free = move is :say(_) | :visit(_) | :plain(:home | :talk | :ask)
    if not is_free and next.night == apart.night { continue }
    apart = next
    printed.append(rows)
    line.add(typed + [",", ", ", " , ", ",,", ", please,"][pick % 5])
  }

  // Words for Milo come last, since they take the rest of the line.
  last = "say well{own_words}, look"
  expect together.respond(line + last).lines == printed + apart.respond(last).lines
  expect together == apart
}

test "TRACE with several words is mistyped, and so is a bare GO, GIVE or SEND, but not KEEP" {
  var game = night_of(3)
  for slip in ["trace yellow curtains", "go", "give", "send"] {
    expect_refused(edit game, "south, {slip}", "The whole line is dropped")
  }

  expect enter(edit game, "south, keep yellow curtains").ends_with("-- 9:03, the flagpole roof --")
}

test parse_line {
  "GO PRUITT, ASK, KEEP KISS."   => [:visit(:pruitt), :ask(none), :act(:keep("kiss"))]
  "z,z , z"                      => [:act(:wait), :act(:wait), :act(:wait)]
  "please, z,, ,z, Please."      => [:act(:wait), :act(:wait)]
  ","                            => []
  "map, ?"                       => [:map, :help]
  "say, z"                       => [:act(:say("")), :act(:wait)]
  "please SHOUT , z"             => [:act(:say("")), :act(:wait)]
  "call Mama, z"                 => [:act(:say("")), :act(:wait)]
  "keep say, trace goodnight, z" => [:act(:keep("say")), :trace_word("goodnight"), :act(:wait)]
  "keep \"bed\", z"              => [:act(:keep("bed")), :act(:wait)]
  "z, trace \"1,000\""           => [:act(:wait), :trace_word("1,000")]
}

test "words for Milo run to the end of the line, commas and all" {
  (typed, said) = each(
    ("say wait, Mama, look", "wait, Mama, look"),
    ("SHOUT 1,000 ,, please, quit", "1,000 ,, please, quit"),
    ("say goodnight, z", "goodnight, z"),
    ("say \"hi\", z", "\"hi\", z"),
    ("send \"wait, look\"", "wait, look"),
    ("call \"wait, look", "wait, look"),
    ("pass \"goodnight\", z", "\"goodnight\", z"),
    ("goodnight, z", "goodnight, z"),
    ("goodnight,z", "goodnight, z"),
    ("goodnight , z", "goodnight, z"),
    ("Goodnight moon,z", "Goodnight moon,z"),
  )
  expect parse_line(typed) == [:act(:say(said))]
  expect parse_line("go home,{typed}") == [:go_home, :act(:say(said))]
}

test "QUIT has to be alone on its line" {
  line = each("quit,", ", exit", "quit, please", "look, quit", "EXIT, look", "quit, quit")
  expect parse_line(line).has(:unclear(how_to_quit)) and not parse_line(line).has(:quit)
}

test "a line is refused whole if time could pass before its mistyped command" {
  (line, fault) = each(
    ("w,ait", "ait"),
    ("look, go moss, aks , keep kitchen", "aks"),
    ("Say, Mama, are you there?", "Mama"),
    ("z, quit", "quit"),
  )
  expect parse_line(line) is [:unclear(advice)] and advice.ends_with("because of \"{fault}\".")
}

expect parse_line("look, xyzzy, z") == [:look, parse("xyzzy"), :act(:wait)]

test "a line with no comma is one command" (text: Text) {
  line = text.replace(",", "")
  expect parse_line(line) == [parse(line)]
}
