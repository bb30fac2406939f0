// Tells the player how their own action went.
import ./inquiry
import ./night { Action, Night }
import ./page { Page }
import ./roofs { NearRoof }
import ./scenery
import ./talk

// `night` is as the action left it.
pub fn describe(edit page: Page, night: Night, action: Action, was_at: NearRoof) {
  host = night.chain.city.caller(night.you)
  match action {
    :walk(_) => {
      page.say(scenery.crossing(night, was_at, night.you))
      scenery.look(edit page, night)
    }
    :wait => page.say(scenery.waiting(night))
    :say(_) => {
      page.say("Milo stands up on the mattress and fills his lungs.")
      is_heard = night.air.messages.any(
        sent => sent.call.errand is :goodnight and sent.sent_at == night.chain.turn - 1
      )
      if not is_heard {
        page.indented(0, "Nobody can hear him yet. He'll call as soon as someone can.")
      }
    }
    :take_candle(_) => page.say("You pocket the candle.")
    :lend_candle => page.say("You light the candle, and {host} follows it to the parapet.")
    :take_plank(_, _) => page.say("You get the plank onto your shoulder.")
    :lay_plank(_) => page.say("The plank just reaches. Now they can walk out and be heard.")
    :settle(_, _) => talk.make_peace(edit page, night)
    :keep(word) =>
      page.say("{host} tries it over once or twice, and promises to leave \"{word}\" alone.")
    :talk => talk.chat(edit page, night)
    :ask => inquiry.own_up(edit page, night)
  }
}
