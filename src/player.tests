// A player for tests, who types generated moves.
import ./cast { Neighbor }
import ./game { Game }
import ./hints
import ./page { Page }
import ./roofs { Direction }

pub type Move =
  | step(Direction)
  | visit(Neighbor)
  | lay(Direction)
  | lift(Direction)
  | say(Text)
  | keep(pick: u8)
  | plain(Verb)
  | hinted

pub table Verb | typed: Str {
  wait         | "wait"
  home         | "go home"
  call         | "say"
  candle       | "take candle"
  plank        | "take plank"
  lend         | "lend"
  talk         | "talk"
  ask          | "ask"
  settle       | "settle"
}

pub fn typed(game: Game, move: Move) -> Text {
  match move {
    :step(direction) => direction.name
    :visit(neighbor) => "go {neighbor.name}"
    :lay(direction) => "lay {direction.name}"
    :lift(direction) => "take plank {direction.name}"
    :say(text) => "say {text}"
    :keep(pick) => "keep {word_to_keep(game, pick)}"
    :plain(verb) => verb.typed
    :hinted => hinted(game)
  }
}

// One of the words that the neighbor here has lately changed, or else the worry's.
fn word_to_keep(game: Game, pick: u8) -> Text {
  var choices: List<Text> = [game.night.chain.city.worry.word]
  for sent in game.night.air.messages {
    for at, change in sent.changes {
      if game.night.chain.city.resident(game.night.you) != change.by { continue }
      choices.append(sent.version(at).filter(word => not change.said.has(word)))
    }
  }

  choices[pick % choices.size]
}

// The first command of the hint.
pub fn hinted(game: Game) -> Text {
  var page = Page.new()
  hints.next(edit page, game.night)
  hint = page.lines.join(" ")
  (hint.cut(':').1 else "wait").cut('.').0.cut(',').0
}

// Types each of these commands on a line of its own. Returns what the last prints, on one line.
pub fn play(edit game: Game, commands: Str) -> Text {
  var printed = ""
  for line in commands.split(',') { printed = game.respond(line).lines.join(" ") }
  printed.words().list().join(" ")
}
