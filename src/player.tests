// A player for tests, who types generated moves.
import ./cast { Neighbor }
import ./game { Game }
import ./hints
import ./roofs { Direction }

pub type Move =
  | step(Direction)
  | visit(Neighbor)
  | lay(Direction)
  | lift(Direction)
  | say(Text)
  | plain(Verb)
  | hinted

pub table Verb | typed: Str {
  wait         | "wait"
  home         | "go home"
  call         | "say"
  candle       | "take candle"
  plank        | "take plank"
  lend         | "lend"
  talk         | "talk"
  settle       | "settle"
}

pub fn typed(game: Game, move: Move) -> Text {
  match move {
    :step(direction) => direction.name
    :visit(neighbor) => "go {neighbor.name}"
    :lay(direction) => "lay {direction.name}"
    :lift(direction) => "take plank {direction.name}"
    :say(text) => "say {text}"
    :plain(verb) => verb.typed
    :hinted => hinted(game)
  }
}

// The first command of the hint.
pub fn hinted(game: Game) -> Text {
  hint = hints.next(game.night)
  (hint.cut('.').0.cut(':').1 else "wait").cut(',').0
}

// Returns what the last of these commands prints, on one line.
pub fn play(edit game: Game, commands: Str) -> Text {
  var printed = ""
  for line in commands.split(',') { printed = game.respond(line).lines.join(" ") }
  printed.words().list().join(" ")
}
