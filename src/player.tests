// A player for tests, who types lines or generated moves, and reads what's printed.
import ./cast { Neighbor }
import ./game { Game }
import ./page { Page }
import ./roofs { Direction }

pub type Move =
  | step(Direction)
  | visit(Neighbor)
  | lay(Direction)
  | lift(Direction)
  | say(Text)
  | keep(pick: u8)
  | plain(Verb)
  | hinted

pub table Verb | typed: Str {
  wait         | "wait"
  home         | "go home"
  call         | "say"
  candle       | "take candle"
  plank        | "take plank"
  lend         | "lend"
  talk         | "talk"
  ask          | "ask"
  settle       | "settle"
}

pub fn typed(game: Game, move: Move) -> Text {
  match move {
    :step(direction) => direction.name
    :visit(neighbor) => "go {neighbor.name}"
    :lay(direction) => "lay {direction.name}"
    :lift(direction) => "take plank {direction.name}"
    :say(text) => "say {text}"
    :keep(pick) => "keep {word_to_keep(game, pick)}"
    :plain(verb) => verb.typed
    :hinted => first_hinted(game)
  }
}

// One of the words that the neighbor here has lately changed, or else the worry's.
fn word_to_keep(game: Game, pick: u8) -> Text {
  var choices: List<Text> = [game.night.chain.city.worry.word]
  for sent in game.night.air.messages {
    for at, change in sent.changes {
      if game.night.chain.city.resident(game.night.you) != change.by { continue }
      choices.append(sent.version(at).filter(piece => not change.said.has(piece)))
    }
  }

  choices[pick % choices.size]
}

// Undoes the wrapping and the indents, so that a test can look for a sentence.
pub fn flattened(rows: [Text]) -> Text { rows.join(" ").words().list().join(" ") }

pub fn above_status(page: Page) -> List<Text> { copy page.lines[..page.lines.size - 1] }

// Types one whole line, and returns all that it prints, flattened.
pub fn enter(edit game: Game, line: Str) -> Text {
  (had_quit, is_quit) = (game.has_quit, line == "quit")
  rows = game.respond(line).lines
  expect rows.count(row => row.starts_with("-- ")) == if is_quit { 0 } else { 1 }
  expect game.has_quit == (had_quit or is_quit)
  flattened(rows)
}

// Types each of these commands on a line of its own, so the game never sees the commas. Returns
// what the last one prints.
pub fn enter_singly(edit game: Game, commands: Str) -> Text {
  var printed = ""
  for line in commands.split(',') { printed = enter(edit game, line) }
  printed
}

// Like `enter`, but leaves out the status line.
pub fn answer_to(edit game: Game, line: Str) -> Text { flattened(above_status(game.respond(line))) }

// Expects that the line changes nothing, and gives this reason.
pub fn expect_refused(edit game: Game, line: Str, reason: Str) {
  before = copy game.night
  expect enter(edit game, line).contains(reason)
  expect game.night == before
}

// The printed line that has the commands of "hint" or "hint worry", unless the hint has given up.
// Commands are in capitals, so the reason above them has no such word.
pub fn hinted_line(game: Game, hint: Str) -> Text? {
  var asking = copy game
  rows = above_status(asking.respond(hint)).filter(row => not row.is_empty())
  expect asking == game
  if ["or QUIT.", "no way"].any(sign => flattened(rows).contains(sign)) { return none }
  (reason, line) = (flattened(rows[..rows.size - 1]), rows[rows.size - 1])
  expect line == line.upper_ascii() and line.size <= 78
  expect reason.ends_with(":") and reason.words().all(word => word != word.upper_ascii())
  line
}

fn commands_on(line: Str) -> List<Text> {
  line.trim_suffix(".").split(',').map(command => "{command.trim()}")
}

// The first command of plain HINT, or WAIT once it has given up.
pub fn first_hinted(game: Game) -> Text { commands_on(hinted_line(game, "hint") else "wait")[0] }

pub data Transcript { typed: List<Text> = [], printed: Text = "" }

// Types a hint's commands singly, until it has no more to give. A hasty player asks again after the
// first command of each hint.
pub fn follow_hints(edit game: Game, hint: Str, is_hasty: Bool) -> Transcript {
  var transcript = Transcript {}
  while hinted_line(game, hint) is some(line) {
    commands = commands_on(line)
    for command in commands.first_items(if is_hasty { 1 } else { commands.size }) {
      before = copy game.night
      transcript.printed.add(enter(edit game, command))
      transcript.typed.push(command)
      expect game.night != before
    }
  }

  transcript
}

pub fn expect_in_order(printed: Str, pieces: [Str]) {
  var rest = printed
  for piece in pieces {
    expect rest.contains(piece)
    rest = rest.cut_text(piece).1 else panic("it's there")
  }
}
