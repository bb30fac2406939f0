import ./fixtures { night_of }
import ./player { enter, flattened }

test "the opening and HELP both cover KEEP and HINT WORRY" {
  var game = night_of(3)
  for text in [flattened(opening(game.night, 3).lines), enter(edit game, "help")] {
    expect text.contains("KEEP") and text.contains("HINT WORRY")
  }
}

test "the opening and HELP each give an example, which works" {
  var game = night_of(3)
  (text, example) = each(
    (flattened(opening(game.night, 3).lines), "SAY, WAIT, MAP."),
    (enter(edit game, "help"), "GO MOSS, ASK, GO HOME"),
  )
  expect text.contains("on one line") and text.contains(example)
  expect enter(edit game, example).contains("-- 9:06, your own roof")
}
