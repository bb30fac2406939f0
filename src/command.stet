// Reads what the player typed.
import ./cast { Neighbor }
import ./night { Action }
import ./roofs { Direction }

pub type Command =
  | act(Action)
  | visit(Neighbor)
  | go_home
  | take_anything
  | look
  | inventory
  | help
  | quit
  | unclear(advice: Text)

const fillers: List<Text> = ["the", "a", "an", "to", "at", "up", "about", "with", "for", "please"]

pub fn parse(line: Str) -> Command {
  lowered = line.lower_ascii()
  words =
    lowered.words().map(word => word.trim_chars(punctuation)).filter(word => not is_filler(word))
  verb = words.first() else return :look
  rest = words[1..]
  if direction_named(verb) is some(direction) { return :act(:walk(direction)) }

  match verb {
    "go" | "walk" | "climb" | "cross" | "visit" => parse_walk(rest)
    "say" | "send" | "call" | "shout" | "pass" => :act(:say(speech(line)))
    "goodnight" => :act(:say(unquoted(line)))
    "take" | "get" | "pick" | "lift" | "borrow" => parse_take(rest)
    "lay" | "put" | "place" | "bridge" | "drop" => :act(:lay_plank(direction_in(rest)))
    "lend" | "give" | "light" => :act(:lend_candle)
    "inventory" | "i" | "pockets" => :inventory
    "home" => :go_home
    "talk" | "t" | "chat" | "knock" | "greet" => :act(:talk)
    "settle" | "reconcile" | "explain" | "tell" => :act(:settle)
    "wait" | "z" => :act(:wait)
    "look" | "l" | "examine" | "x" => :look
    "help" | "commands" => :help
    "quit" | "q" | "exit" | "end" => :quit
    else => :unclear("You can't think how to do that. HELP lists what you can do.")
  }
}

const punctuation = ascii_set(".,!\"'")

fn is_filler(word: Str) -> Bool { word.is_empty() or fillers.any(filler => filler == word) }

fn direction_named(word: Str) -> Direction? {
  Direction.all.first_where(direction => word == direction.name or word == direction.name[..1])
}

// All that follows the verb, as it was typed. "Say goodnight" leaves the words to Milo.
fn speech(line: Str) -> Text {
  said = unquoted(line.words().list()[1..].join(" "))
  if said.lower_ascii() == "goodnight" { "" } else { said }
}

fn unquoted(text: Str) -> Text { text.trim().trim_chars("\"") }

fn direction_in(words: [Str]) -> Direction? {
  words.filter_map(word => direction_named(word)).first()
}

fn neighbor_in(words: [Str]) -> Neighbor? {
  Neighbor.all.first_where(neighbor => words.has(neighbor.name) or words.has(neighbor.alias))
}

fn parse_walk(words: [Str]) -> Command {
  if direction_in(words) is some(direction) { return :act(:walk(direction)) }
  if neighbor_in(words) is some(neighbor) { return :visit(neighbor) }
  if words.has("home") or words.has("milo") { return :go_home }
  if words.has("hospital") or words.has("river") {
    return :unclear("The bridge is stuck open. Only a voice can get across.")
  }

  :unclear("Which way? Try GO NORTH, GO HOME, or GO and a neighbor's name.")
}

fn parse_take(words: [Str]) -> Command {
  if words.has("candle") { return :act(:take_candle) }
  if words.has("plank") { return :act(:take_plank(direction_in(words))) }
  if words.is_empty() or words == ["it"] {
    :take_anything
  } else {
    :unclear("You only have use for candles and planks.")
  }
}

expect parse("  Go to the NORTH. ") == :act(:walk(:north)) and parse("w") == :act(:walk(:west))
expect parse("") == :look and parse("z") == :act(:wait)
expect parse("go") is :unclear(_) and parse("xyzzy") is :unclear(_)

expect parse("SAY \"I miss  You\"") == :act(:say("I miss You"))
expect parse("say goodnight") == :act(:say("")) and parse("say") == :act(:say(""))
expect parse("visit Mr. Havel") == :visit(:havel) and parse("go to the cook") == :visit(:benny)
expect parse("lay the plank to the north") == :act(:lay_plank(:north))
