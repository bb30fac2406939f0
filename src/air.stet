// Every message of the night, and the calls that haven't started yet.
import ./chain { Chain }
import ./family
import ./message { Call, Errand, Message }
import ./routing
import ./stories { Story }
import ./words

pub type Air {
  // A message keeps its position here after it has landed or been lost.
  pub readonly messages: List<Message> = [],
  pub readonly waiting: List<Call> = [],
}

pub fn Air.new() -> Air { Air {} }

pub fn Air.queue(edit self, take call: Call) { @waiting.push(call) }

pub fn Air.has_delivered(self, errand: Errand) -> Bool {
  @messages.any(sent => sent.call.errand == errand and sent.state is :delivered)
}

// Moves every message for the turn that `chain` has just begun.
pub fn Air.advance(edit self, chain: Chain) {
  require chain.turn > 0

  @waiting.append(stories_starting(chain))

  @messages.append(
    @waiting.filter(call => can_start(chain, call)).map(call => Message.new(call, chain.turn - 1))
  )
  @waiting.retain(call => not can_start(chain, call))
  for id, edit message in @messages {
    if message.state is not :flying { continue }
    message.advance(chain)
    if follow_up(message, id) is some(call) { @waiting.push(call) }
  }
}

fn stories_starting(chain: Chain) -> List<Call> {
  city = chain.city
  Story.all.filter(story => story.starts_at(city) == chain.turn).map(story => Call {
    errand: :story(story),
    from: city.roof_of(story.from),
    to: city.roof_of(story.to),
    words: words.of(stories.opening(story)),
  })
}

fn can_start(chain: Chain, call: Call) -> Bool {
  chain.is_listening(call.from) and routing.next_roof(chain, call.from, call.to) is not none
}

// A message that arrives is answered, and one that's lost is called again.
fn follow_up(message: Message, id: Size) -> Call? {
  match message.state {
    :flying => none
    :lost => message.call
    :delivered => answer(message, id)
  }
}

fn answer(message: Message, id: Size) -> Call? {
  (from, to) = (message.call.to, message.call.from)
  match message.call.errand {
    :goodnight => Call {
      errand: :reply,
      from,
      to,
      words: family.reply(message.words()),
      answers: id,
    }
    :story(story) => Call {
      errand: :answer(story),
      from,
      to,
      words: words.of(story.answer(message.words())),
      answers: id,
    }
    :reply | :answer(_) => none
  }
}
