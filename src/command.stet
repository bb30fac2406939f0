// Reads what the player typed.
import ./night { Action }
import ./roofs { Direction }

pub type Command = act(Action) | look | inventory | help | quit | unclear(advice: Text)

const fillers: List<Text> = ["the", "a", "an", "to", "at", "up", "about", "with", "for", "please"]

pub fn parse(line: Str) -> Command {
  lowered = line.lower_ascii()
  words =
    lowered.words().map(word => word.trim_chars(punctuation)).filter(word => not is_filler(word))
  verb = words.first() else return :look
  rest = words[1..]
  if direction_named(verb) is some(direction) { return :act(:walk(direction)) }

  match verb {
    "go" | "walk" | "climb" | "cross" => parse_walk(rest)
    "say" | "send" | "call" | "shout" | "pass" => :act(:say(speech(line)))
    "goodnight" => :act(:say(unquoted(line)))
    "take" | "get" | "pick" | "lift" | "borrow" => :act(:take_candle)
    "lend" | "give" | "light" => :act(:lend_candle)
    "inventory" | "i" | "pockets" => :inventory
    "wait" | "z" => :act(:wait)
    "look" | "l" | "examine" | "x" => :look
    "help" | "commands" => :help
    "quit" | "q" | "exit" | "end" => :quit
    else => :unclear("You can't think how to do that. HELP lists what you can do.")
  }
}

const punctuation = ascii_set(".,!\"'")

fn is_filler(word: Str) -> Bool { word.is_empty() or fillers.any(filler => filler == word) }

fn direction_named(word: Str) -> Direction? {
  Direction.all.first_where(direction => word == direction.name or word == direction.name[..1])
}

// All that follows the verb, as it was typed. "Say goodnight" leaves the words to Milo.
fn speech(line: Str) -> Text {
  said = unquoted(line.words().list()[1..].join(" "))
  if said.lower_ascii() == "goodnight" { "" } else { said }
}

fn unquoted(text: Str) -> Text { text.trim().trim_chars("\"") }

fn parse_walk(words: [Str]) -> Command {
  if words.filter_map(word => direction_named(word)).first() is some(direction) {
    return :act(:walk(direction))
  }

  :unclear("Which way? Try NORTH, EAST, SOUTH or WEST.")
}

expect parse("  Go to the NORTH. ") == :act(:walk(:north)) and parse("w") == :act(:walk(:west))
expect parse("") == :look and parse("z") == :act(:wait)
expect parse("go") is :unclear(_) and parse("xyzzy") is :unclear(_)

expect parse("SAY \"I miss  You\"") == :act(:say("I miss You"))
expect parse("say goodnight") == :act(:say("")) and parse("say") == :act(:say(""))
