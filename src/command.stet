// Reads one command.
import ./cast { Neighbor }
import ./chain { Use }
import ./naming
import ./night { Action }
import ./pieces
import ./quarrels { Quarrel }
import ./quotes
import ./roofs { Direction }
import ./typing { after_verb, is_among, is_filler, terms_of }
import ./words

pub type Command =
  | act(Action)
  | act_with(Action, named: List<Neighbor>)
  | visit(Neighbor)
  | go_home
  | take_anything
  | talk(to: Neighbor?)
  | ask(whom: Neighbor?)
  | ask_about_feud(whom: Neighbor?, topic: Text)
  | trace_all
  | hint
  | hint_worry
  | map
  | trace_word(Text)
  | look
  | inventory
  | help
  | quit
  | impossible(reason: Text)  // It's understood, but could never be done.
  | unclear(advice: Text)     // It's mistyped.

pub fn Command.can_take_time(self) -> Bool {
  self is :act(_) | :act_with(_, _) | :visit(_) | :go_home | :take_anything
}

const padding = ascii_set(" \t.!")
pub const how_to_quit = "To stop playing, type QUIT by itself. HELP lists what else you can do."

// Nothing is saved, so quitting takes the whole word and no other. Q is the key beside W, and END
// is one slip from LEND.
pub fn is_quit(line: Str) -> Bool { line.lower_ascii().trim_chars(padding) is "quit" | "exit" }

pub fn parse(line: Str) -> Command {
  claim (result is :quit) == is_quit(line)

  if is_quit(line) { return :quit }
  lowered = line.lower_ascii()
  terms = terms_of(lowered)
  if lowered.trim() == "?" { return :help }
  verb = terms.first() else return :look
  rest = terms[1..]
  command = guess(line, verb, rest)

  // A guess is good enough if it's free. Time is spent only on a line that's understood in full.
  if rest.first_where(word => not command.allows(word)) is some(stray) { return puzzled_by(stray) }
  if command is :act(action) and action is not :say(_) | :keep(_) | :wait {
    named = naming.everyone_in(rest)
    if not named.is_empty() { return :act_with(action, named) }
    if rest.first_where(word => naming.is_vague(word)) is some(stray) { return puzzled_by(stray) }
  }

  command
}

fn puzzled_by(word: Str) -> Command {
  :unclear("You can't think what \"{word}\" means there. HELP lists what you can do.")
}

// Goes by the verb, and by whichever of the other words it recognizes.
fn guess(line: Str, verb: Str, rest: [Str]) -> Command {
  lowered = line.lower_ascii()
  if direction_named(verb) is some(direction) { return :act(:walk(direction)) }

  match verb {
    "go" | "walk" | "climb" | "cross" | "visit" => parse_walk(rest)
    "say" | "shout" => speech(after_verb(line, verb))
    "send" | "call" | "pass" => parse_send(after_verb(line, verb), rest)
    "goodnight" if pieces.have_word(pieces.of(line).first_items(1), verb) => speech(line)
    "take" | "get" | "pick" | "lift" | "borrow" => parse_take(rest)
    "lay" | "put" | "place" | "bridge" | "drop" if not rest.has("candle") =>
      :act(:lay_plank(direction_in(rest)))
    "give" if rest.is_empty() => :unclear("Try LEND CANDLE or LAY PLANK. To give up, type QUIT.")
    "lend" | "give" if rest.has("plank") => :act(:lay_plank(direction_in(rest)))
    "lend" | "give" | "light" | "put" | "place" => :act(:lend_candle)
    "inventory" | "i" | "pockets" => :inventory
    "home" => :go_home
    "map" | "m" => :map
    "hint" | "think" => if rest.any(word => word is "worry" | "worries" | "worried") {
      :hint_worry
    } else {
      :hint
    }
    "talk" | "t" | "chat" | "tell" | "knock" | "greet" => :talk(addressee(lowered))
    "ask" | "why" => if rest.first_where(word => is_about_feud(word)) is some(topic) {
      :ask_about_feud(addressee(lowered), topic)
    } else {
      :ask(addressee(lowered))
    }
    "trace" => parse_trace(after_verb(line, verb))
    "keep" => parse_keep(after_verb(line, verb))
    "messages" | "listen" => :trace_all
    "settle" | "reconcile" | "explain" => :act(:settle(none, quarrel_in(rest)))
    "wait" | "z" => :act(:wait)
    "look" | "l" | "examine" | "x" => :look
    "help" | "commands" => :help
    "end" if rest.any(word => is_about_feud(word)) => :act(:settle(none, quarrel_in(rest)))
    "quit" | "q" | "exit" | "end" => :unclear(how_to_quit)
    else => :unclear("You can't think how to do that. HELP lists what you can do.")
  }
}

// Whether this word makes sense after the command's verb.
fn Command.allows(self, word: Str) -> Bool {
  match self {
    :act(:walk(way)) =>
      direction_named(word) == way or is_among(word, walking_words) or naming.is_clue(word)
    :visit(neighbor) => naming.is_clue_to(word, neighbor) or is_among(word, walking_words)
    :go_home => word is "home" | "milo" or is_among(word, walking_words)
    :act(:wait) => is_among(word, waiting_words) or naming.is_clue(word)
    :act(:take_candle(_) | :lend_candle) => word == "candle" or is_about_handling(word)
    :act(:take_plank(way, _) | :lay_plank(way)) => is_among(word, plank_words)
      or (way is not none and direction_named(word) == way)
      or is_about_handling(word)
    :act(:settle(_, about)) =>
      word == about?.name or is_among(word, settling_words) or naming.is_clue(word)
    :take_anything => word == "it"
    :act(:say(_) | :keep(_) | :talk | :ask)
      | :act_with(_, _)
      | :talk(_)
      | :ask(_)
      | :ask_about_feud(_, _)
      | :trace_all
      | :trace_word(_)
      | :hint
      | :hint_worry
      | :map
      | :look
      | :inventory
      | :help
      | :quit
      | :impossible(_)
      | :unclear(_) => true
  }
}

const walking_words = "back over across down on onto next my roof alley plank fire escape see"
const crossing_words = "hospital river bridge his milo's mother mama mom mum"
const waiting_words = "here one turn moment minute while bit goodnight reply answer message"
const sending_words = "it on along goodnight message his milo's mother mama mom mum"
const plank_words = "plank painter's painter’s painters alley gap side between and"

const handling_words =
  "it my her him them spare back down on onto over across from here roof parapet"

const settling_words = "it them their this feud quarrel truth between and"

fn is_about_handling(word: Str) -> Bool { is_among(word, handling_words) or naming.is_clue(word) }

fn is_about_crossing(word: Str) -> Bool {
  is_among(word, crossing_words)
    or is_among(word, walking_words)
    or direction_named(word) is not none
}

// In "ask Dot about Bea", it's Dot who is spoken to.
fn addressee(lowered: Str) -> Neighbor? {
  naming.likeliest_in(terms_of(lowered.cut_text(" about ").0))
}

fn is_about_feud(word: Str) -> Bool { word == "feud" or Quarrel.from_name(word) is not none }

fn quarrel_in(terms: [Str]) -> Quarrel? {
  terms.filter_map(word => Quarrel.from_name(word)).first()
}

fn direction_named(word: Str) -> Direction? {
  Direction.all.first_where(direction => word == direction.name or word == direction.name[..1])
}

// Whether the player's own words for Milo have begun, in this much of a command.
pub fn has_own_words(start: Str) -> Bool {
  lowered = start.lower_ascii()
  verb = terms_of(lowered).first() else return false
  match verb {
    "say" | "shout" => not after_verb(start, verb).is_empty()
    "send" | "call" | "pass" => quotes.after_opening(after_verb(start, verb)) is not none
    else => verb == "goodnight"
  }
}

// A plain "goodnight" leaves the words to Milo.
fn speech(text: Str) -> Command {
  said = quotes.stripped(text)
  :act(:say(if pieces.bare(said) is "goodnight" | "good night" { "" } else { said }))
}

// SEND is one key from LEND, and PASS and CALL have other meanings, so what follows them is a
// message only if it's in quotes.
fn parse_send(text: Str, terms: [Str]) -> Command {
  if quotes.after_opening(text) is not none { return speech(text) }
  if not terms.is_empty() and terms.all(word => is_among(word, sending_words)) { return speech("") }
  :unclear("To have Milo call, type SAY, or SAY and some words. To let a turn go by, WAIT.")
}

fn direction_in(terms: [Str]) -> Direction? {
  terms.filter_map(word => direction_named(word)).first()
}

const no_crossing = "The bridge is stuck open. Only a voice can get across."

fn parse_walk(terms: [Str]) -> Command {
  is_over_the_river = terms.has("hospital") or terms.has("river")
  if is_over_the_river and terms.all(word => is_about_crossing(word)) {
    return :impossible(no_crossing)
  }

  if direction_in(terms) is some(direction) { return :act(:walk(direction)) }
  if naming.outright_in(terms) is some(neighbor) { return :visit(neighbor) }
  if terms.has("home") or terms.has("milo") { return :go_home }
  if is_over_the_river { return :unclear(no_crossing) }
  :unclear("Which way? Try GO NORTH, GO HOME, or GO and a neighbor's name.")
}

fn parse_trace(text: Str) -> Command {
  asked = words.split(text)
  last = (asked.last_where(word => word != "please") else asked.last()) else return :trace_all
  match asked.filter(word => not is_filler(word) and word != "word") {
    [] => :trace_word(last)  // Even a filler can be traced, since the cook takes those out.
    [word] => :trace_word(word)
    else => :unclear("You can TRACE one word at a time. By itself, TRACE lists every message.")
  }
}

// This takes a turn, so unlike TRACE it doesn't pick a word out of a phrase like "keep your word".
fn parse_keep(text: Str) -> Command {
  var asked = words.split(text)
  if asked.size > 1 and asked.last() == "please" { _ = asked.pop() }
  match asked {
    [] => :impossible("Keep which word? Type KEEP and the word that you want left alone.")
    [word] | ["the", word] | ["the", "word", word] => :act(:keep(word))
    else => :impossible("A neighbor can KEEP only one word. Which is it to be?")
  }
}

fn parse_take(terms: [Str]) -> Command {
  if terms.has("candle") { return :act(:take_candle(use_in(terms))) }
  if terms.has("plank") { return :act(:take_plank(direction_in(terms), use_in(terms))) }
  if terms.is_empty() or terms == ["it"] {
    :take_anything
  } else {
    :unclear("You only have use for candles and planks.")
  }
}

// The game calls one that's in use "your candle" or "your plank", which you can "take back".
fn use_in(terms: [Str]) -> Use? {
  if terms.has("spare") { return :spare }
  if terms.has("my") or terms.has("back") { :in_use } else { none }
}

expect parse("  Go to the NORTH. ") == :act(:walk(:north)) and parse("w") == :act(:walk(:west))
expect parse("") == :look and parse("z") == :act(:wait)
expect parse("go") is :unclear(_) and parse("xyzzy") is :unclear(_)

expect parse("SAY \"I miss  You\"") == :act(:say("I miss You"))
expect parse("say goodnight") == :act(:say("")) and parse("say") == :act(:say(""))
expect parse("visit Mr. Havel") == :visit(:havel) and parse("go to the cook") == :visit(:benny)
expect parse("lay the plank to the north") == :act(:lay_plank(:north))

expect parse("ask dot about bea") == :ask(:dot)
  and parse("ask about the cat") == :ask_about_feud(none, "cat")

expect parse("ask dev what benny said") == :ask(:dev)
expect parse("go to the pigeon loft") == :visit(:havel) and parse("cross the water") is :unclear(_)
expect parse("trace \"Glove\"") == :trace_word("glove") and parse("trace") == :trace_all

expect parse("trace yellow curtains") is :unclear(_)

expect parse("please say hello") == :act(:say("hello"))
  and parse("Say good night.") == :act(:say(""))

expect parse("put candle on parapet") == :act(:lend_candle) and parse("?") == :help
expect parse("give plank") == :act(:lay_plank(none)) and parse("drop candle") is :unclear(_)

expect [" QUIT ", "Quit.", "exit"].all(line => parse(line) == :quit)

expect parse("end the feud") == :act(:settle(none, none))
  and parse("End a feud.") == :act(:settle(none, none))

expect parse(each("exit north", "the exit", "quit it", "quit?", "q", "end", "end candle"))
  is :unclear(_)
