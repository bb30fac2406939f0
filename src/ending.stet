// How the night came out.
import ./cast { Neighbor }
import ./message { Message }
import ./night { Night }
import ./page { Page }
import ./prose
import ./scenery
import ./stories { Story }

pub fn tell(edit page: Page, night: Night) {
  if night.lullaby() is some(reply) {
    page.say("Milo fell asleep at {scenery.clock(reply.landed_at())}.")
    compare(edit page, goodnight_behind(night, reply), "He said:", "She heard")
    compare(edit page, reply, "She said:", "He heard")
    page.say("In the morning they will each swear that it was word for word.")
  } else if night.air.has_delivered(:goodnight) {
    page.say(
      "You sit up with Milo. She heard him, you tell him, and she did say it. It's just still out there."
    )
  } else {
    page.say("You sit up with Milo, who is still awake when her key turns in the morning.")
  }

  page.say(fate_of_the_worry(night))
  for story in Story.all {
    if story.starts_at(night.chain.city) <= night.chain.turn {
      page.say(stories.epilogue(story, night.outcome(story)))
    }
  }

  page.say("Goodnight.")
}

fn fate_of_the_worry(night: Night) -> Text {
  worry = night.chain.city.worry
  if night.comfort() is some(reply) {
    return "Milo was comforted at {scenery.clock(reply.landed_at())}. She had heard his worry, and said: \"{worry.answer}\""
  }

  if night.air.messages.any(
    sent => sent.call.errand is :goodnight
      and sent.state is :delivered
      and worry.is_in(sent.wording())
  ) {
    return "Milo was not comforted. She heard his worry, but her answer didn't get home."
  }

  names = prose.listed(spoilers(night, worry.word).map(neighbor => neighbor.title))
  blame = if names.is_empty() { "though nobody" } else { "because {names}" }
  "Milo was not comforted. She never heard his worry, {blame} took out \"{worry.word}\"."
}

// Everyone who has taken this word out of a goodnight.
fn spoilers(night: Night, word: Str) -> List<Neighbor> {
  var found = List<Neighbor>()
  for sent in night.air.messages {
    if sent.call.errand is not :goodnight { continue }
    for at, change in sent.changes {
      if sent.loses(word, at) { found.push_unique(change.by) }
    }
  }

  found
}

fn goodnight_behind(night: Night, reply: Message) -> Message {
  night.air.messages[reply.call.answers else panic("a reply answers something")]
}

fn compare(edit page: Page, sent: Message, said: Str, heard: Str) {
  page.say(said)
  page.indented(4, prose.quoted(sent.call.wording))
  page.indented(
    0,
    "{heard}, by way of {prose.listed(sent.changes.map(change => change.by.title))}:",
  )
  page.indented(4, prose.quoted(sent.wording()))
}
