// Tells the player what happened on a turn, as far as they could hear it.
import ./districts { District }
import ./message { Errand, Message }
import ./night { Night }
import ./page { Page }
import ./prose
import ./roofs { Roof }
import ./scenery
import ./stories

// What the player has heard, as a message's position and how many changes it had by then.
pub type Ears { heard: Set<(Int, Int)> = Set() }

pub fn Ears.new() -> Ears { Ears {} }

pub fn name(errand: Errand) -> Text {
  match errand {
    :goodnight => "the goodnight"
    :reply => "the reply"
    :story(story) => story.title
    :answer(story) => "{story.to.title}'s answer"
  }
}

// The player follows these from any distance, and other people's only as they pass.
fn is_milos(sent: Message) -> Bool { sent.call.errand is :goodnight | :reply }

pub fn Ears.report(edit self, edit page: Page, night: Night, turn: Int) {
  report_lights(edit page, night, turn)
  for id, sent in night.air.messages {
    hop = turn - sent.sent_at
    if 1 <= hop < sent.path.size {
      @report_call(edit page, night, id, hop)
      if sent.call.errand is :goodnight { report_spoiling(edit page, night, sent, hop) }
    }

    if hop == sent.path.size - 1 and sent.state is :delivered {
      report_arrival(edit page, night, sent)
    }

    if hop == sent.path.size and sent.state is :lost { report_loss(edit page, night, sent, turn) }
  }

  // This comes last, since he may have called something himself on the same turn.
  is_comforted_now = night.comfort()?.landed_at() == turn
  if night.lullaby()?.landed_at() == turn {
    page.say(falling_asleep)
    page.say(if is_comforted_now { comforted } else { still_worried })
    page.say("You've done it. Stay up as long as you like, or QUIT to see how it all came out.")
  } else if is_comforted_now {
    page.say(whispered)
  }
}

fn report_lights(edit page: Page, night: Night, turn: Int) {
  city = night.chain.city
  for district in District.all {
    people = prose.listed(city.neighbors_in(district).map(neighbor => neighbor.title))
    if turn == city.lights_at(district) - districts.warning_turns {
      page.say("The streetlamps flicker in {district.title}. Not long now for {people}.")
    } else if turn == city.lights_at(district) {
      page.say(
        "The lights come on in {district.title}, to a cheer and then a sort of sigh. It's downstairs for {people}. {scenery.sky(night)}"
      )
      if district is :old_line and not night.is_asleep() { page.say(too_late) }
    }
  }
}

const too_late = """
  Those were the last lights, and her goodnight hasn't come. Milo sits under the hall
  bulb with his arms folded. You can still call on the neighbors, or QUIT.
  """

fn report_loss(edit page: Page, night: Night, sent: Message, turn: Int) {
  if not is_milos(sent) and not is_in_earshot(night, sent.roof()) { return }
  (holder, what) = (night.caller(sent.roof(), turn), name(sent.call.errand))
  page.say("{holder} has {what}, and nobody to call it to. It's lost.")
  if not night.chain.is_lit(sent.call.from) and not night.chain.is_lit(sent.call.to) {
    page.indented(0, "{night.caller(sent.call.from, turn + 1)} will try again.")
  }
}

// Words are printed only within earshot, and only when they're new to the player.
fn Ears.report_call(edit self, edit page: Page, night: Night, id: Int, hop: Int) {
  sent = night.air.messages[id]
  version = sent.changes.count(change => change.hop < hop)
  is_near = is_in_earshot(night, sent.path[hop - 1]) or is_in_earshot(night, sent.path[hop])
  call = describe_call(night, sent, hop)
  if is_near and not @heard.has((id, version)) {
    @heard.add((id, version))
    page.say("{call}:")
    page.indented(4, prose.quoted(sent.version(version)))
  } else if is_milos(sent) and not goes_back(sent, hop) {
    page.say("{if is_near { "Nearby" } else { "Far off" }}, {call}.")
  } else if is_milos(sent) and not goes_back(sent, hop - 1) {
    // While it keeps going back and forth, the status line is news enough.
    page.say("Finding no way onward, {call}.")
  }
}

// This is news at any distance.
fn report_spoiling(edit page: Page, night: Night, goodnight: Message, hop: Int) {
  word = night.chain.city.worry.word
  at = goodnight.changes.find_where(change => change.hop == hop - 1) else return
  if goodnight.loses(word, at) {
    page.say(
      "The goodnight has lost \"{word}\", and the worry with it. That was {goodnight.changes[at].by.title}."
    )
  }
}

fn describe_call(night: Night, sent: Message, hop: Int) -> Text {
  turn = sent.sent_at + hop
  (from, to) = (night.caller(sent.path[hop - 1], turn), night.caller(sent.path[hop], turn))
  if hop > 1 or is_milos(sent) {
    return "{from} calls {name(sent.call.errand)} {if goes_back(sent, hop) { "back to" } else { "to" }} {to}"
  }

  relay = if sent.path[hop] == sent.call.to { "" } else { ", by way of {to}" }
  "{from} starts a message for {night.caller(sent.call.to, turn)}{relay}"
}

fn goes_back(sent: Message, hop: Int) -> Bool { hop > 1 and sent.path[hop - 2] == sent.path[hop] }

fn is_in_earshot(night: Night, roof: Roof) -> Bool { roofs.distance(night.you, roof) <= 1 }

const crossing = """
  On the hospital roof a pen light comes on, and goes slowly from side to side. She has it.
  """

const falling_asleep = """
  Milo listens to the very end. "That's her," he says. "That's just how she says it."
  He lies down to think about it, and is asleep before Mr. Bell has found the blanket.
  """

const comforted = "She has answered his worry, and he is comforted. Even his feet look relieved."
const still_worried = "But he's still worried. You can tell by the grip that he has on Bear."

const whispered = """
  This reply answers his worry. Mr. Bell gets down on one knee, by stages, and whispers
  it into the blanket. The grip on Bear loosens. He is comforted.
  """

fn report_arrival(edit page: Page, night: Night, sent: Message) {
  match sent.call.errand {
    :goodnight => page.say(crossing)
    :story(story) =>
      page.say("A hush spreads over the roofs. {story.title} has reached {story.to.title}.")
    :answer(story) => page.say(
      "{name(sent.call.errand)} has reached {story.from.title}. {stories.rejoicing(story)}"
    )
    :reply => if night.lullaby() == sent {
      if not is_in_earshot(night, sent.path[sent.path.size - 2])
          and not is_in_earshot(night, roofs.home) {
        page.say("Every roof goes quiet for it, so that even you can hear:")
        page.indented(4, prose.quoted(sent.wording()))
      }
    }
  }
}
