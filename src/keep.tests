// KEEP, as it's typed.
import ./city { City }
import ./fixtures { night_of, open_city }
import ./game { Game }
import ./player { enter, enter_singly, expect_refused }

const kitchen = "say you left the kitchen in my bed"

test "a kept word gets through, and isn't put back where it's already gone" {
  var game = night_of(3)
  expect enter_singly(edit game, "{kitchen},go moss,ask").contains("-- 9:06, ")
  expect enter(edit game, "keep Kitchen").contains("-- 9:09, ")
  printed = enter_singly(edit game, "go home,{kitchen},wait")
  expect printed.contains("-- 9:18, ")
    and printed.contains(
      "Captain Moss calls the goodnight to Miss Okafor: \"Goodnight, Mama. Ye left the kitchen in my bunk.\""
    )
  expect game.night.air.messages[0].wording().has("galley")
  expect enter(edit game, "trace kitchen").starts_with(
    "The goodnight of 9:03 started out with it. Captain Moss, on the flagpole roof, took it out of the goodnight. The goodnight of 9:15 started out with it. --"
  )
}

test "a new promise replaces the old, and LOOK and ASK say which is kept" {
  var game = night_of(3)
  printed =
    enter_singly(edit game, "{kitchen},go moss,ask,keep Kitchen,keep bed,go home,{kitchen},wait")
  expect printed.contains("-- 9:21, ")
    and printed.contains("\"Goodnight, Mama. Ye left the galley in my bed.\"")
  scene = enter_singly(edit game, "go moss,look")
  expect scene.contains("keep the word \"bed\"") and not scene.contains("kitchen")
  expect enter(edit game, "ask").contains("Captain Moss has promised to keep the word \"bed\".")
  expect not enter_singly(edit game, "go okafor,look").contains("promised")
}

test "the habit moves on to other words, or the neighbor adds their own" {
  (said, first, second) = each(
    (
      "my bear is in the dark by the bed",
      "My beer is in the duck by the bed.",
      "My bear is in the duck by the bread.",
    ),
    ("bear", "Beer.", "Bear. And something about a goat."),
  )
  var game = night_of(2)
  before = enter_singly(edit game, "say {said},go pruitt")
  expect before.contains("-- 9:06, ")
    and before.contains("Mrs. Pruitt calls the goodnight to Dev: \"Goodnight, Mama. {first}\"")
  after = enter_singly(edit game, "ask,keep bear,go home,say {said},wait")
  expect after.contains("-- 9:18, ") and after.contains("\"Goodnight, Mama. {second}\"")
  expect enter(edit game, "trace")
    .contains("The goodnight of 9:15 is with Dev. Changed by Mrs. Pruitt.")
}

test "KEEP is refused, free and with the reason" {
  var game = night_of(3)
  expect enter(edit game, kitchen).contains("-- 9:03, ")
  expect_refused(edit game, "keep kitchen", "Nobody changes a word at home")
  _ = enter_singly(edit game, "go moss,talk")
  expect_refused(edit game, "keep kitchen", "ASK first")
  expect enter(edit game, "ask").contains("-- 9:06, ")
  expect_refused(edit game, "keep", "Keep which word?")
  expect_refused(edit game, "keep kitchen bed", "only one word")
  expect_refused(edit game, "keep kitchne", "Nobody has called that word")
  expect enter(edit game, "keep kitchen").contains("-- 9:09, ")
  expect_refused(edit game, "keep KITCHEN", "already keeping")
  _ = enter_singly(edit game, "z,".repeat(30) + "ask")
  expect_refused(edit game, "keep bed", "The lights are on")
}

test "a neighbor with nothing to own up to won't promise" {
  var game = night_of(3)
  expect enter_singly(edit game, "go moss,ask").contains("-- 9:03, ")
  expect_refused(edit game, "keep {game.night.chain.city.worry.word}", "nothing to own up to")
}

test "an ASK that came before their first change doesn't count" {
  var game = Game.new(open_city())
  _ = enter_singly(edit game, "e,ask,w,say,e")
  expect_refused(edit game, "keep tooth", "ASK first")
}

test "owning up to the tiger counts, and a chat about the feud doesn't" {
  var game = Game.new(City { ..open_city(), afraid: [6, 10] })
  _ = enter_singly(edit game, "say I saw a cat,go juno,ask about the feud")
  expect_refused(edit game, "keep cat", "ASK first")
  expect enter_singly(edit game, "ask about the cat,keep cat")
    .contains("promises to leave \"cat\" alone")
}

test "the worry's word can be kept before it's called, and so can a neighbor's own" {
  var game = Game.new(open_city())
  word = each("tooth", "mother")
  expect enter_singly(edit game, "say hi,e,ask,keep {word}")
    .contains("promises to leave \"{word}\" alone")
}

test "a promise covers anybody's message, from that very turn" {
  (commands, expected) =
    each(("keep love,z", "I LOVE YOU, FOLKS"), ("z,keep love", "I GLOVE YOU, FOLKS"))
  var game = Game.new(open_city())
  expect enter_singly(edit game, "say I love you,go pruitt,ask,z,z,z,z,z")
    .contains("Mrs. Pruitt has the reply --")
  _ = enter_singly(edit game, commands)
  reply = game.night.air.messages.first_where(sent => sent.call.errand is :reply)
    else panic("she replied")
  expect reply.wording().join(" ").contains(expected)
}

test "KEEP IT is a promise about the word \"it\", which replaces the old one" {
  var game = night_of(41)
  _ = enter(edit game, "say")
  _ = enter(edit game, "go pruitt, ask, keep kiss")
  expect enter(edit game, "keep it").contains("-- 9:18, ")
  expect enter(edit game, "look").contains("Mrs. Pruitt has promised to keep the word \"it\".")
}
