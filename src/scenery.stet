// Describes where the player is standing.
import ./cast
import ./districts { District }
import ./message { Errand }
import ./news
import ./night { Night }
import ./page { Page }
import ./roofs { Direction, NearRoof }

const minutes_per_turn = 3

// The night begins at nine.
pub fn clock(turn: Size) -> Text {
  minutes = 9 * 60 + turn * minutes_per_turn
  "{(minutes / 60 - 1) % 12 + 1}:{(minutes % 60).zero_pad(2)}"
}

pub fn place(night: Night) -> Str {
  night.chain.city.resident(night.you)?.roof else "your own roof"
}

pub fn status(night: Night) -> Text {
  "-- {clock(night.chain.turn)}, {place(night)}{progress(night)} --"
}

// Where the reply has got to, or failing that the goodnight.
fn progress(night: Night) -> Text {
  if night.is_asleep() or night.chain.is_lit(roofs.home) { return "" }
  for errand in [Errand.reply, :goodnight] {
    flying =
      night.air.messages.first_where(sent => sent.call.errand == errand and sent.state is :flying)
    unsent = night.air.waiting.first_where(call => call.errand == errand)
    holder = (flying?.roof() else unsent?.from) else continue
    return "; {night.chain.city.caller(holder)} has {news.name(errand)}"
  }

  ""
}

const waiting_sounds: List<Text> = [
  "You lean on the parapet and listen.",
  "You wait. The tar is still giving back the day's heat.",
  "You wait. Somewhere a piano is being played by feel.",
  "You wait. It turns out that you can hear the river from here.",
  "You wait. A dog barks, and another dog passes it along.",
  "You wait. The whole city smells of other people's suppers.",
  "You wait, and a moth inspects you.",
]

pub fn waiting(night: Night) -> Str { waiting_sounds[night.chain.turn % waiting_sounds.size] }

pub fn look(edit page: Page, night: Night) {
  page.say((["{company(night)}"] + things(night)).join(" "))
  for direction in Direction.all {
    if exit(night, direction) is some(text) { page.indented(2, "{direction.name}: {text}") }
  }
}

fn company(night: Night) -> Text {
  neighbor = night.chain.city.resident(night.you) else return home_scene(night)

  if night.chain.is_lit(night.you) {
    return "The roof is empty. Under the bright skylight, {neighbor.title} {cast.indoors(neighbor)}"
  }

  if night.chain.needs_candle(night.you) {
    return "{neighbor.title}, {neighbor.role}, {cast.in_the_dark(neighbor)} No message will pass here until you LEND a candle."
  }

  "{neighbor.title}, {neighbor.role}, {cast.scene(neighbor)}"
}

// The stars thin out as the districts light up.
pub fn sky(night: Night) -> Str {
  match District.all.count(district => night.chain.turn >= night.chain.city.lights_at(district)) {
    0 => "The Milky Way runs from the gasworks to the river, as if it had always been there."
    1 => "The Milky Way has gone. There are still more stars than you could count."
    2 => "The small stars have gone, and left the constellations looking like their diagrams."
    3 => "You could count the stars now. You get to forty."
    4 => "Seven stars are left, in a sky the color of weak tea."
    else => "The sky is its usual orange. There's one star, and it's an airplane."
  }
}

// Each crossing is always described in the same way.
pub fn crossing(night: Night, from: NearRoof, to: NearRoof) -> Str {
  edge = roofs.edge(from, to)
  if night.chain.is_open_alley(edge) {
    return "You go down one fire escape and up another, which takes two turns."
  }

  if night.chain.planks.has(:laid(edge)) {
    return "You cross your plank, looking strictly at the stars."
  }

  crossings[(edge.low + 2 * edge.high) % crossings.size]
}

const crossings: List<Text> = [
  "You swing your legs over the party wall.",
  "You cross by a plank that the roofers left.",
  "You follow a fire escape around the corner.",
  "You duck under a washing line and step over the gutter.",
  "You climb three iron rungs, still warm from the day.",
]

fn home_scene(night: Night) -> Text {
  if night.chain.is_lit(roofs.home) {
    milo = if night.is_asleep() {
      "has been carried down without waking"
    } else {
      "sits up with his arms folded"
    }

    return "The roof is empty. Under the bright skylight, Milo {milo}."
  }

  if night.is_asleep() {
    return "Milo is asleep, with Bear on his face. Mr. Bell is taking his calls, in a whisper."
  }

  """
    Milo sits on a mattress in his rocket pajamas, wide awake. Old Mr. Bell, the super,
    has hold of his hem, and won't let go until you're back.
    """
}

fn things(night: Night) -> List<Text> {
  var found = List<Text>()
  if night.chain.candles.has(:spare(night.you)) {
    found.push("There's a spare candle here that you could TAKE.")
  }

  if night.chain.candles.has(:lent(night.you)) { found.push("Your candle stands on the parapet.") }
  if night.chain.planks.has(:spare(night.you)) {
    found.push("There's a painter's plank here that you could TAKE.")
  }

  if promise(night) is some(text) { found.push(text) }
  found
}

// The word that whoever lives here is keeping.
pub fn promise(night: Night) -> Text? {
  neighbor = try night.chain.city.resident(night.you)
  word = try night.promises.kept_by(neighbor)
  "{neighbor.title} has promised to keep the word \"{word}\"."
}

pub fn pockets(night: Night) -> Text {
  candles = night.chain.candles.count(candle => candle is :in_pocket)
  plank = if night.chain.planks.has(:on_shoulder) { ", and a plank on your shoulder" } else { "" }
  "You have {candles.with_noun("candle", "candles")}{plank}."
}

// What's wrong between here and the next roof.
fn obstacles(night: Night, roof: NearRoof) -> List<Text> {
  var found = List<Text>()
  if night.chain.is_lit(roof) {
    found.push("gone indoors")
  } else if night.chain.needs_candle(roof) {
    found.push("needs a candle")
  }

  edge = roofs.edge(night.you, roof)
  if night.chain.is_open_alley(edge) {
    found.push("an alley too wide to call across, unless you LAY a plank")
  }

  if night.chain.planks.has(:laid(edge)) { found.push("over your plank") }
  if night.chain.can_be_settled(edge) { found.push("a feud, which you could TALK about") }

  found
}

fn exit(night: Night, direction: Direction) -> Text? {
  if roofs.step(night.you, direction) is some(roof) {
    remarks = obstacles(night, roof)
    name = night.chain.city.caller(roof)
    return if remarks.is_empty() { name } else { "{name} ({remarks.join("; ")})" }
  }

  if direction is :east { "the river, and the hospital beyond it" } else { none }
}

expect clock(0) == "9:00" and clock(21) == "10:03" and clock(60) == "12:00" and clock(80) == "1:00"
