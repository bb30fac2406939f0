import ./commas

// Whether the command can take a turn or end the game.
fn is_costly(command: Command) -> Bool {
  command is :act(_) | :act_with(_, _) | :visit(_) | :go_home | :take_anything | :quit
}

// The commands that come before the first that isn't understood.
fn understood(line: Str) -> List<Command> {
  commands = commas.parse_line(line)
  copy commands[..commands.find_where(command => command is :unclear(_)) else commands.size]
}

// Every line that's one key away: one left out, added, wrong, or swapped with the next.
fn slips(line: Str) -> List<Text> {
  var found = List<Text>()
  for at in 0..=line.size {
    (before, after) = (line[..at], line[at..])
    if after.size > 0 { found.push("{before}{after[1..]}") }
    if after.size > 1 { found.push("{before}{after[1..2]}{after[..1]}{after[2..]}") }
    for key in "abcdefghijklmnopqrstuvwxyz ,;1".chars {
      found.push("{before}{key}{after}")
      if after.size > 0 { found.push("{before}{key}{after[1..]}") }
    }
  }

  found
}

const everyday_lines: List<Text> = [
  "look", "map", "ask", "ask dot", "talk", "talk to bea", "trace", "trace glove", "hint", "help",
  "inventory", "say", "north", "east", "south", "west", "go north", "go east", "go home", "go sal",
  "go okafor", "wait", "take", "take candle", "lend", "lend candle", "take plank",
  "take plank west", "lay", "lay north", "lay plank south", "settle", "end the feud",
]

test "one wrong key is free, unless it leaves the meaning alone or spells another command" {
  var obeyed = List<Text>()
  for line in everyday_lines {
    for slip in slips(line) {
      commands = understood(slip)
      if commands.any(command => is_costly(command)) and commands != [parse(line)] {
        obeyed.push_unique(slip)
      }
    }
  }

  // Each of these has a real verb, and words that make sense after it.
  expect obeyed.filter(slip => not slip.has(','))
    == ["walk to bea", "lay", "say", "say north", "say plank south"]

  // And each of these is two such commands.
  expect obeyed.filter(slip => slip.has(',')) == [
    "trace glo,e", "trace glov,e", "go s,l", "take plank, west", "take plank,west",
    "take plank ,west", "lay, north", "lay,north", "lay ,north", "lay plank, south",
    "lay plank,south", "lay plank ,south",
  ]
}

test "a line that's only partly understood is free" {
  line = each(
    "s ay hello",
    "w ait",
    "e mail",
    "n e",
    "z zz",
    "go north east",
    "go dot bea",
    "go look at dot",
    "home work",
    "wait what",
    "take a look at the plank",
    "take plank nroth",
    "lay plank nroth",
    "lay of the land",
    "give up",
    "call it a night",
    "give me a hint",
    "explain the map",
    "lend plnak",
    "go hospital nroth",
  )
  expect parse(line) is :unclear(_)
}

test "KEEP with no word or several can't be done" {
  expect parse(each("keep ...", "keep your word", "keep at it", "keep bed bed")) is :impossible(_)
}

test parse {
  "go to the retired teacher"            => :visit(:okafor)
  "go see Captain Moss"                  => :visit(:moss)
  "go back home"                         => :go_home
  "cross the plank to the south"         => :act(:walk(:south))
  "climb down the fire escape, east"     => :act(:walk(:east))
  "wait for the reply"                   => :act(:wait)
  "send \"I miss you\""                  => :act(:say("I miss you"))
  "Goodnight, moon"                      => :act(:say("Goodnight, moon"))
  "pick it up"                           => :take_anything
  "take back my candle from Mrs. Pruitt" => :act_with(:take_candle(:in_use), [:pruitt])
  "lend the little girl a candle"        => :act_with(:lend_candle, [:juno])
  "lay it on the west side of the roof"  => :act(:lay_plank(:west))
  "give her a candle"                    => :act(:lend_candle)
  "pick up the spare plank"              => :act(:take_plank(none, :spare))
  "lay the painter's plank north"        => :act(:lay_plank(:north))
  "KEEP “Kitchen!”"                      => :act(:keep("kitchen"))
  "please keep the word Dot, please"     => :act(:keep("dot"))
  "keep *kiss*"                          => :act(:keep("kiss"))
  "trace [kiss]"                         => :trace_word("kiss")
  "keep the kitchen"                     => :act(:keep("kitchen"))
  "keep the"                             => :act(:keep("the"))
  "keep please"                          => :act(:keep("please"))
  "HINT about Milo's worry"              => :hint_worry
  "hint please"                          => :hint
  "bridge an alley"                      => :act(:lay_plank(none))
  "put the plank across the west alley"  => :act(:lay_plank(:west))
  "settle the feud between Dot and Bea"  => :act_with(:settle(none, none), [:dot, :bea])
  "explain about the cat"                => :act(:settle(none, :cat))
}

test "a word that the game doesn't know makes any line free, except a message" (
  at: u8,
  noise: Text,
) {
  unknown = "{noise.words().list().join("")}#"
  for line in everyday_lines.filter(line => line != "say") {
    var typed = pieces.of(line)
    typed.insert(at % (typed.size + 1), unknown)
    expect not is_costly(parse(typed.join(" ")))
  }
}

test "words are put in Milo's mouth only if they're marked as a message" {
  vocabulary = pieces.of(
    "say shout send call pass goodnight lend go wait the about please it along mama dot time \"hi\""
  )
  for first in vocabulary {
    for second in vocabulary + [""] {
      for third in vocabulary + [""] {
        line = "{first} {second} {third}"
        if parse(line) is not :act(:say(_)) or parse(line) == :act(:say("")) { continue }
        expect line.starts_with("goodnight")
          or ["say", "shout", "\""].any(mark => line.contains(mark))
      }
    }
  }
}
