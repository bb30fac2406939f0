// What people say when the player stops for a word.
import ./cast
import ./city { Feud }
import ./night { Night }
import ./page { Page }
import ./quarrels
import ./scenery

// A neighbor whose lights are back has to be fetched, before the player can talk or ask.
pub fn knock_if_indoors(edit page: Page, night: Night) {
  if night.chain.city.resident(night.you) is some(neighbor) and night.chain.is_lit(night.you) {
    page.say("You knock on the skylight, and {neighbor.title} comes to the foot of the ladder.")
  }
}

pub fn chat(edit page: Page, night: Night) {
  neighbor = night.chain.city.resident(night.you) else return chat_at_home(edit page, night)
  if not night.chain.is_lit(night.you) { page.say("\"{cast.greeting(neighbor)}\"") }
  if neighbor is :roz { forecast(edit page, night) }
  for feud in night.chain.city.feuds {
    if not night.chain.can_be_settled(feud.edge) { continue }
    if feud.witness == neighbor { testify(edit page, night, feud) }
    if feud.edge.touches(night.you) { complain(edit page, night, feud) }
  }
}

fn chat_at_home(edit page: Page, night: Night) {
  worry = night.chain.city.worry
  page.say(milo(night))
  page.say("His worry tonight is: \"{worry.sentence}\" The word that matters is \"{worry.word}\".")
}

fn milo(night: Night) -> Str {
  if night.is_asleep() {
    return "You whisper goodnight. It doesn't count, but you do it anyway."
  }

  if night.chain.is_lit(night.you) { return "\"I'll wait,\" says Milo." }
  "\"I'm not being naughty,\" Milo explains. \"It just doesn't work until she says it.\""
}

fn forecast(edit page: Page, night: Night) {
  city = night.chain.city
  page.say("Roz has the repair crews on channel two. Their timetable is:")
  for district in city.first_lit[..] + [:old_line] {
    page.indented(4, "{scenery.clock(city.lights_at(district))} {district.title}")
  }
}

fn testify(edit page: Page, night: Night, feud: Feud) {
  (one, other) = (night.chain.city.caller(feud.edge.low), night.chain.city.caller(feud.edge.high))
  page.say(
    "You mention {one} and {other}. \"{quarrels.truth(feud.quarrel)} Nobody ever asked me.\""
  )
  page.indented(0, "With that, you could SETTLE it on either one's roof.")
}

fn complain(edit page: Page, night: Night, feud: Feud) {
  other = night.chain.city.caller(feud.edge.across(night.you))
  page.say(
    "\"But I'm not calling anything to {other}. {feud.quarrel.grievance(other)} Go and talk to {feud.witness.title}, who saw it all.\""
  )
}

// Describes the feud that has just been settled.
pub fn make_peace(edit page: Page, night: Night) {
  city = night.chain.city
  feud = city.feuds.first_where(feud => feud.edge == night.chain.settled.last())
    else panic("a feud was settled")
  peace = feud.quarrel.peace(city.caller(night.you), city.caller(feud.edge.across(night.you)))
  page.say("You tell them both what {feud.witness.title} saw. {peace}")
}
