// The opening page, and HELP.
import ./districts
import ./night { Night }
import ./page { Page }
import ./scenery

const premise = """
  At nine o'clock the whole city went out, and everyone climbed upstairs to see.
  There are more stars than anyone ordered.
  """

const predicament = """
  You are minding Milo, who is five, and who will not sleep until his mother says
  goodnight. She is on shift at the hospital across the river. The phones are dead and
  the bridge is stuck open. But it is very quiet, and there is someone on every roof,
  at least until the lights come back.
  """

const first_advice = """
  Type SAY to start Milo's goodnight, or SAY and some words of your own. MAP shows the
  gaps that you'll have to close. If a neighbor spoils a word, ASK, and have them KEEP it.
  Commas let you type several commands on one line, as in SAY, WAIT, MAP.
  HINT WORRY has advice, and HELP has the rest. The last lights are due at {scenery.clock(districts.last_lights)}.
  """

const commands: List<Text> = [
  "These take a turn:",
  "  SAY, SAY <words>           at home, have Milo call his goodnight",
  "  NORTH, EAST, SOUTH, WEST   cross to the next roof (or N, E, S, W)",
  "  GO <name>, GO HOME         walk all the way, a roof a turn",
  "  TAKE CANDLE, LEND          bring a neighbor out of the dark",
  "  TAKE PLANK, LAY <way>      bridge an alley",
  "  SETTLE                     end a feud, once you know the truth of it",
  "  KEEP <word>                after ASK, have a neighbor leave a word alone",
  "  WAIT                       let a turn go by (or Z)",
  "These take no time:",
  "  TALK                       have a word with whoever lives here",
  "  ASK                        hear what they've changed, and why",
  "  TRACE, TRACE <word>        see where each message is, and who changed it",
  "  HINT, HINT WORRY           how to get him to sleep, or comforted as well",
  "  MAP, LOOK, INVENTORY, HELP, QUIT",
  "Put commas between commands to type several on one line:",
  "  GO MOSS, ASK, GO HOME      stops early if one of them can't be done",
]

pub fn opening(night: Night, seed: Int) -> Page {
  var page = Page.new()
  page.say("PASS IT ALONG THE ROOFS")
  page.indented(0, "(seed {seed})")
  page.say(premise)
  page.say(predicament)
  page.say(
    "He has a worry, too: \"{night.chain.city.worry.sentence}\" You could TALK to him about it."
  )
  scenery.look(edit page, night)
  page.say(first_advice)
  page.say(scenery.status(night))
  page
}

pub fn help(edit page: Page) {
  for row in commands { page.verbatim(row) }
}
