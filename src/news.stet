// Tells the player what happened on a turn, as far as they could hear it.
import ./message { Errand, Message }
import ./night { Night }
import ./page { Page }
import ./roofs { Roof }
import ./words

// What the player has heard, as a message's position and how many changes it had by then.
pub type Ears { heard: Set<(Int, Int)> = Set() }

pub fn Ears.new() -> Ears { Ears {} }

pub table name(errand: Errand) -> Str {
  :goodnight => "the goodnight"
  :reply     => "the reply"
}

pub fn Ears.report(edit self, edit page: Page, night: Night, turn: Int) {
  for id, sent in night.air.messages {
    hop = turn - sent.sent_at
    if 1 <= hop < sent.path.size { @report_call(edit page, night, id, hop) }
    if hop == sent.path.size - 1 and sent.state is :delivered {
      report_arrival(edit page, night, sent)
    }
  }
}

// Words are printed only within earshot, and only when they're new to the player.
fn Ears.report_call(edit self, edit page: Page, night: Night, id: Int, hop: Int) {
  (sent, city) = (night.air.messages[id], night.chain.city)
  (from, to) = (sent.path[hop - 1], sent.path[hop])
  version = sent.changes.count(change => change.hop < hop)
  what = name(sent.call.errand)
  is_near = is_in_earshot(night, from) or is_in_earshot(night, to)
  if is_near and not @heard.has((id, version)) {
    @heard.add((id, version))
    page.say("{city.caller(from)} calls {what} to {city.caller(to)}:")
    page.indented(4, words.quoted(sent.version(version)))
  } else {
    page.say(
      "{if is_near { "Nearby" } else { "Far off" }}, {city.caller(from)} calls {what} to {city.caller(to)}."
    )
  }
}

fn is_in_earshot(night: Night, roof: Roof) -> Bool { roofs.distance(night.you, roof) <= 1 }

const crossing = """
  On the hospital roof a pen light comes on, and goes slowly from side to side. She has it.
  """

const falling_asleep = """
  Milo listens to the very end. "That's her," he says. "That's just how she says it."
  He lies down to think about it, and is asleep before Mr. Bell has found the blanket.
  """

fn report_arrival(edit page: Page, night: Night, sent: Message) {
  match sent.call.errand {
    :goodnight => page.say(crossing)
    :reply => if night.lullaby() == sent {
      if not is_in_earshot(night, sent.path[sent.path.size - 2])
          and not is_in_earshot(night, roofs.home) {
        page.say("Every roof goes quiet for it, so that even you can hear:")
        page.indented(4, words.quoted(sent.words()))
      }

      page.say(falling_asleep)
      page.say("You've done it. Stay up as long as you like, or QUIT to see how it all came out.")
    }
  }
}
