// Every message of the night, and the calls that haven't started yet.
import ./chain { Chain }
import ./family
import ./message { Call, Errand, Message }
import ./routing
import ./stories { Story }
import ./words

pub type Air {
  // A message keeps its position here after it has landed or been lost.
  pub readonly messages: List<Message> = [],
  pub readonly waiting: List<Call> = [],
}

pub fn Air.new() -> Air { Air {} }

pub fn Air.queue(edit self, take call: Call) { @waiting.push(call) }

pub fn Air.has_delivered(self, errand: Errand) -> Bool {
  @messages.any(sent => sent.call.errand == errand and sent.state is :delivered)
}

// Everything in the air has gone one roof for each turn since it was sent.
pub spec fn Air.is_on_time(self, turn: Int) -> Bool {
  every sent in @messages {
    if sent.state is :flying { sent.path.size - 1 == turn - sent.sent_at }
  }
}

// Moves every message for the turn that `chain` has just begun.
pub fn Air.advance(edit self, chain: Chain) {
  require chain.turn > 0
  claim @messages.size >= old @messages.size
  claim every id in 0..old @messages.size {
    message.moved_on((old @messages)[id], @messages[id], chain)
  }

  claim if (old self).is_on_time(chain.turn - 1) { @is_on_time(chain.turn) }

  @waiting.append(stories_starting(chain))

  @messages.append(
    @waiting.filter(call => can_start(chain, call)).map(call => Message.new(call, chain.turn - 1))
  )
  @waiting.retain(call => not can_start(chain, call))
  for id, edit sent in @messages {
    if sent.state is not :flying { continue }
    sent.advance(chain)
    if follow_up(sent, id) is some(call) { @waiting.push(call) }
  }
}

fn stories_starting(chain: Chain) -> List<Call> {
  city = chain.city
  Story.all.filter(story => story.starts_at(city) == chain.turn).map(story => Call {
    errand: :story(story),
    from: city.roof_of(story.from),
    to: city.roof_of(story.to),
    words: words.of(stories.opening(story)),
  })
}

fn can_start(chain: Chain, call: Call) -> Bool {
  chain.is_listening(call.from) and routing.next_roof(chain, call.from, call.to) is not none
}

// A message that arrives is answered, and one that's lost is called again.
fn follow_up(sent: Message, id: Size) -> Call? {
  match sent.state {
    :flying => none
    :lost => sent.call
    :delivered => answer(sent, id)
  }
}

fn answer(sent: Message, id: Size) -> Call? {
  (from, to) = (sent.call.to, sent.call.from)
  match sent.call.errand {
    :goodnight => Call { errand: :reply, from, to, words: family.reply(sent.words()), answers: id }
    :story(story) => Call {
      errand: :answer(story),
      from,
      to,
      words: words.of(story.answer(sent.words())),
      answers: id,
    }
    :reply | :answer(_) => none
  }
}
