// Reads one command. `parse` goes by the verb, and hands the rest to a function that says all that
// the verb accepts. A free command can skip terms that it doesn't know, but time is spent only on
// one that's understood in full.
import ./cast { Neighbor }
import ./chain { Use }
import ./naming
import ./night { Action }
import ./pieces
import ./quarrels { Quarrel }
import ./quotes
import ./roofs { Direction }
import ./typing { after_verb, is_among, is_filler, terms_of }
import ./words

pub type Command =
  | act(Action)
  | act_with(Action, named: List<Neighbor>)
  | visit(Neighbor)
  | go_home
  | take_anything
  | talk(to: Neighbor?)
  | ask(whom: Neighbor?)
  | ask_about_feud(whom: Neighbor?, topic: Text)
  | trace_all
  | hint
  | hint_worry
  | map
  | trace_word(Text)
  | look
  | inventory
  | help
  | quit
  | impossible(reason: Text)  // It's understood, but could never be done.
  | unclear(advice: Text)     // It's mistyped.

pub fn Command.can_take_time(self) -> Bool {
  self is :act(_) | :act_with(_, _) | :visit(_) | :go_home | :take_anything
}

const padding = ascii_set(" \t.!")
pub const how_to_quit = "To stop playing, type QUIT by itself. HELP lists what else you can do."

// Nothing is saved, so quitting takes the whole word and no other. Q is the key beside W, and END
// is one slip from LEND.
pub fn is_quit(line: Str) -> Bool { line.lower_ascii().trim_chars(padding) is "quit" | "exit" }

pub fn parse(line: Str) -> Command {
  claim (result is :quit) == is_quit(line)

  if is_quit(line) { return :quit }
  lowered = line.lower_ascii()
  if lowered.trim() == "?" { return :help }
  terms = terms_of(lowered)
  verb = terms.first() else return :look
  rest = terms[1..]
  if direction_named(verb) is some(way) { return parse_step(way, rest) }

  match verb {
    "go" | "walk" | "climb" | "cross" | "visit" => parse_go(rest)
    "home" => parse_home(rest)
    "wait" | "z" => parse_wait(rest)
    "say" | "shout" => speech(after_verb(line, verb))
    "send" | "call" | "pass" => parse_send(after_verb(line, verb), rest)
    "goodnight" if pieces.have_word(pieces.of(line).first_items(1), verb) => speech(line)
    "take" | "get" | "pick" | "lift" | "borrow" => parse_take(rest)
    "lay" | "put" | "place" | "bridge" | "drop" if not rest.has("candle") => parse_lay(rest)
    "give" if rest.is_empty() => :unclear("Try LEND CANDLE or LAY PLANK. To give up, type QUIT.")
    "lend" | "give" if rest.has("plank") => parse_lay(rest)
    "lend" | "give" | "light" | "put" | "place" => parse_lend(rest)
    "settle" | "reconcile" | "explain" => parse_settle(rest)
    "end" if rest.any(term => is_about_feud(term)) => parse_settle(rest)
    "keep" => parse_keep(after_verb(line, verb))
    "talk" | "t" | "chat" | "tell" | "knock" | "greet" => :talk(addressee(lowered))
    "ask" | "why" => parse_ask(addressee(lowered), rest)
    "trace" => parse_trace(after_verb(line, verb))
    "messages" | "listen" => :trace_all
    "hint" | "think" => parse_hint(rest)
    "map" | "m" => :map
    "look" | "l" | "examine" | "x" => :look
    "inventory" | "i" | "pockets" => :inventory
    "help" | "commands" => :help
    "quit" | "q" | "exit" | "end" => :unclear(how_to_quit)
    else => :unclear("You can't think how to do that. HELP lists what you can do.")
  }
}

// Returns the command, unless it has a term that the verb doesn't accept.
fn if_understood(take command: Command, terms: [Str], accepts: fn(Str) -> Bool) -> Command {
  if terms.first_where(term => not accepts(term)) is some(stray) {
    puzzled_by(stray)
  } else {
    command
  }
}

// The same for an action that can be done to a neighbor, which also accepts any clue to one.
fn aimed(take action: Action, terms: [Str], accepts: fn(Str) -> Bool) -> Command {
  if terms.first_where(term => not accepts(term) and not naming.is_clue(term)) is some(stray) {
    return puzzled_by(stray)
  }

  named = naming.everyone_in(terms)
  if not named.is_empty() { return :act_with(action, named) }
  if_understood(:act(action), terms, term => not naming.is_vague(term))
}

fn puzzled_by(term: Str) -> Command {
  :unclear("You can't think what \"{term}\" means there. HELP lists what you can do.")
}

const walking = "back over across down on onto next my roof alley plank fire escape see"

fn parse_go(terms: [Str]) -> Command {
  no_crossing = "The bridge is stuck open. Only a voice can get across."
  is_over_the_river = terms.has("hospital") or terms.has("river")
  if is_over_the_river and terms.all(term => is_about_crossing(term)) {
    return :impossible(no_crossing)
  }

  if direction_in(terms) is some(way) { return parse_step(way, terms) }
  if naming.outright_in(terms) is some(neighbor) { return parse_visit(neighbor, terms) }
  if terms.has("home") or terms.has("milo") { return parse_home(terms) }

  // Some term wasn't understood, as in "go hospital nroth". So this is a slip, which cancels the
  // commands before it on the line, though the bridge is still the most useful thing to mention.
  if is_over_the_river { return :unclear(no_crossing) }
  :unclear("Which way? Try GO NORTH, GO HOME, or GO and a neighbor's name.")
}

fn is_about_crossing(term: Str) -> Bool {
  is_among(term, "hospital river bridge his milo's mother mama mom mum")
    or is_among(term, walking)
    or direction_named(term) is not none
}

fn parse_step(way: Direction, terms: [Str]) -> Command {
  aimed(:walk(way), terms, term => direction_named(term) == way or is_among(term, walking))
}

fn parse_visit(neighbor: Neighbor, terms: [Str]) -> Command {
  if_understood(
    :visit(neighbor),
    terms,
    term => naming.is_clue_to(term, neighbor) or is_among(term, walking),
  )
}

fn parse_home(terms: [Str]) -> Command {
  if_understood(:go_home, terms, term => term is "home" | "milo" or is_among(term, walking))
}

fn direction_named(term: Str) -> Direction? {
  Direction.all.first_where(direction => term == direction.name or term == direction.name[..1])
}

fn direction_in(terms: [Str]) -> Direction? {
  terms.filter_map(term => direction_named(term)).first()
}

fn parse_wait(terms: [Str]) -> Command {
  waiting = "here one turn moment minute while bit goodnight reply answer message"
  if_understood(:act(:wait), terms, term => is_among(term, waiting) or naming.is_clue(term))
}

// A plain "goodnight" leaves the words to Milo.
fn speech(text: Str) -> Command {
  said = quotes.stripped(text)
  :act(:say(if pieces.bare(said) is "goodnight" | "good night" { "" } else { said }))
}

// SEND is one key from LEND, and PASS and CALL have other meanings, so what follows them is a
// message only if it's in quotes.
fn parse_send(text: Str, terms: [Str]) -> Command {
  if quotes.after_opening(text) is not none { return speech(text) }
  sending = "it on along goodnight message his milo's mother mama mom mum"
  if not terms.is_empty() and terms.all(term => is_among(term, sending)) { return speech("") }
  :unclear("To have Milo call, type SAY, or SAY and some words. To let a turn go by, WAIT.")
}

// Whether the player's own words for Milo have begun, in this much of a command.
pub fn has_own_words(start: Str) -> Bool {
  lowered = start.lower_ascii()
  verb = terms_of(lowered).first() else return false
  match verb {
    "say" | "shout" => not after_verb(start, verb).is_empty()
    "send" | "call" | "pass" => quotes.after_opening(after_verb(start, verb)) is not none
    else => verb == "goodnight"
  }
}

const handling = "it my her him them spare back down on onto over across from here roof parapet"

fn parse_take(terms: [Str]) -> Command {
  if terms.has("candle") { return with_candle(:take_candle(use_in(terms)), terms) }
  if terms.has("plank") {
    side = direction_in(terms)
    return with_plank(:take_plank(side, use_in(terms)), side, terms)
  }

  if terms.is_empty() or terms == ["it"] {
    :take_anything
  } else {
    :unclear("You only have use for candles and planks.")
  }
}

// The game calls one that's in use "your candle" or "your plank", which you can "take back".
fn use_in(terms: [Str]) -> Use? {
  if terms.has("spare") { return :spare }
  if terms.has("my") or terms.has("back") { :in_use } else { none }
}

fn parse_lend(terms: [Str]) -> Command { with_candle(:lend_candle, terms) }

fn parse_lay(terms: [Str]) -> Command {
  side = direction_in(terms)
  with_plank(:lay_plank(side), side, terms)
}

fn with_candle(take action: Action, terms: [Str]) -> Command {
  aimed(action, terms, term => term == "candle" or is_among(term, handling))
}

fn with_plank(take action: Action, side: Direction?, terms: [Str]) -> Command {
  planking = "plank painter's painter’s painters alley gap side between and"
  aimed(
    action,
    terms,
    term => is_among(term, planking)
      or (side is not none and direction_named(term) == side)
      or is_among(term, handling),
  )
}

fn parse_settle(terms: [Str]) -> Command {
  settling = "it them their this feud quarrel truth between and"
  about = terms.filter_map(term => Quarrel.from_name(term)).first()
  aimed(:settle(none, about), terms, term => term == about?.name or is_among(term, settling))
}

fn is_about_feud(term: Str) -> Bool { term == "feud" or Quarrel.from_name(term) is not none }

// This takes a turn, so unlike TRACE it doesn't pick a word out of a phrase like "keep your word".
fn parse_keep(text: Str) -> Command {
  var asked = words.split(text)
  if asked.size > 1 and asked.last() == "please" { _ = asked.pop() }
  match asked {
    [] => :impossible("Keep which word? Type KEEP and the word that you want left alone.")
    [word] | ["the", word] | ["the", "word", word] => :act(:keep(word))
    else => :impossible("A neighbor can KEEP only one word. Which is it to be?")
  }
}

// In "ask Dot about Bea", it's Dot who is spoken to.
fn addressee(lowered: Str) -> Neighbor? {
  naming.likeliest_in(terms_of(lowered.cut_text(" about ").0))
}

fn parse_ask(whom: Neighbor?, terms: [Str]) -> Command {
  topic = terms.first_where(term => is_about_feud(term)) else return :ask(whom)
  :ask_about_feud(whom, topic)
}

fn parse_trace(text: Str) -> Command {
  asked = words.split(text)
  last = (asked.last_where(word => word != "please") else asked.last()) else return :trace_all
  match asked.filter(word => not is_filler(word) and word != "word") {
    [] => :trace_word(last)  // Even a filler can be traced, since the cook takes those out.
    [word] => :trace_word(word)
    else => :unclear("You can TRACE one word at a time. By itself, TRACE lists every message.")
  }
}

fn parse_hint(terms: [Str]) -> Command {
  if terms.any(term => term is "worry" | "worries" | "worried") { :hint_worry } else { :hint }
}

expect parse("  Go to the NORTH. ") == :act(:walk(:north)) and parse("w") == :act(:walk(:west))
expect parse("") == :look and parse("z") == :act(:wait)
expect parse("go") is :unclear(_) and parse("xyzzy") is :unclear(_)

expect parse("SAY \"I miss  You\"") == :act(:say("I miss You"))
expect parse("say goodnight") == :act(:say("")) and parse("say") == :act(:say(""))
expect parse("visit Mr. Havel") == :visit(:havel) and parse("go to the cook") == :visit(:benny)
expect parse("lay the plank to the north") == :act(:lay_plank(:north))

expect parse("ask dot about bea") == :ask(:dot)
  and parse("ask about the cat") == :ask_about_feud(none, "cat")

expect parse("ask dev what benny said") == :ask(:dev)
expect parse("go to the pigeon loft") == :visit(:havel) and parse("cross the water") is :unclear(_)
expect parse("trace \"Glove\"") == :trace_word("glove") and parse("trace") == :trace_all

expect parse("trace yellow curtains") is :unclear(_)

expect parse("please say hello") == :act(:say("hello"))
  and parse("Say good night.") == :act(:say(""))

expect parse("put candle on parapet") == :act(:lend_candle) and parse("?") == :help
expect parse("give plank") == :act(:lay_plank(none)) and parse("drop candle") is :unclear(_)

expect [" QUIT ", "Quit.", "exit"].all(line => parse(line) == :quit)

expect parse("end the feud") == :act(:settle(none, none))
  and parse("End a feud.") == :act(:settle(none, none))

expect parse(each("exit north", "the exit", "quit it", "quit?", "q", "end", "end candle"))
  is :unclear(_)
