// One sitting at the game: turns each line of input into a page of output.
import ./chain { Refusal }
import ./city { City }
import ./command
import ./ending
import ./news { Ears }
import ./night { Action, Night }
import ./page { Page }
import ./scenery

pub type Game {
  pub readonly night: Night,
  pub readonly has_quit: Bool = false,
  ears: Ears = Ears.new(),
}

pub fn Game.new(take city: City) -> Game { Game { night: Night.new(city) } }

const premise = """
  At nine o'clock the whole city went out, and everyone climbed upstairs to see.
  There are more stars than anyone ordered.
  """

const predicament = """
  You are minding Milo, who is five, and who will not sleep until his mother says
  goodnight. She is on shift at the hospital across the river. The phones are dead and
  the bridge is stuck open. But it is very quiet, and there is someone on every roof,
  at least until the lights come back.
  """

const commands: List<Text> = [
  "These take a turn:",
  "  SAY, SAY <words>           at home, have Milo call his goodnight",
  "  NORTH, EAST, SOUTH, WEST   cross to the next roof (or N, E, S, W)",
  "  TAKE CANDLE, LEND          bring a neighbor out of the dark",
  "  WAIT                       let a turn go by (or Z)",
  "These take no time:",
  "  LOOK, INVENTORY, HELP, QUIT",
]

pub fn Game.opening(self) -> Page {
  var page = Page.new()
  page.say("PASS IT ALONG THE ROOFS")
  page.say(premise)
  page.say(predicament)
  scenery.look(edit page, @night)
  page.say("Type SAY to start Milo's goodnight, or SAY and some words of your own. HELP has more.")
  page.say(scenery.status(@night))
  page
}

pub fn Game.respond(edit self, line: Str) -> Page {
  var page = Page.new()
  match command.parse(line) {
    :act(action) => @perform(edit page, action)
    :look => {
      page.say(scenery.sky(@night))
      scenery.look(edit page, @night)
    }
    :inventory => page.say(scenery.pockets(@night))
    :help => for row in commands { page.verbatim(row) }
    :unclear(advice) => page.say(advice)
    :quit => {
      @has_quit = true
      ending.tell(edit page, @night)
      return page
    }
  }

  page.say(scenery.status(@night))
  page
}

fn Game.perform(edit self, edit page: Page, action: Action) {
  before = @night.chain.turn
  @night.act(action) catch refusal {
    page.say(excuse(refusal))
    return
  }

  match action {
    :walk(_) => scenery.look(edit page, @night)
    :wait => page.say("You lean on the parapet and listen.")
    :say(_) => page.say("Milo stands up on the mattress and fills his lungs.")
    :take_candle => page.say("You pinch out the candle and pocket it.")
    :lend_candle => page.say(
      "You light the candle, and {@night.chain.city.caller(@night.you)} follows it to the parapet."
    )
  }

  for turn in before + 1..=@night.chain.turn { @ears.report(edit page, @night, turn) }
}

table excuse(refusal: Refusal) -> Str {
  :no_roof             => "There's no roof that way, only a long way down."
  :not_home            => "It has to come from Milo. GO HOME first, or TALK to whoever is here."
  :already_asleep      => "He's asleep. Don't you dare."
  :too_late            => "There's nobody left on the roofs to call to."
  :no_candle_here      => "There's no candle here."
  :no_candle_in_pocket => "You have no candle. You could find another, or TAKE back one that you lent."
  :needs_no_candle     => "Nobody here needs a candle."
}
