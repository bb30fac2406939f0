// Every message of the night, and the calls that haven't started yet.
import ./chain { Chain }
import ./family
import ./message { Call, Message }
import ./routing

pub type Air {
  // A message keeps its position here after it has landed or been lost.
  pub readonly messages: List<Message> = [],
  pub readonly waiting: List<Call> = [],
}

pub fn Air.new() -> Air { Air {} }

pub fn Air.queue(edit self, take call: Call) { @waiting.push(call) }

// Moves every message for the turn that `chain` has just begun.
pub fn Air.advance(edit self, chain: Chain) {
  require chain.turn > 0

  @messages.append(
    @waiting.filter(call => can_start(chain, call)).map(call => Message.new(call, chain.turn - 1))
  )
  @waiting.retain(call => not can_start(chain, call))
  for id, edit message in @messages {
    if message.state is not :flying { continue }
    message.advance(chain)
    if follow_up(message, id) is some(call) { @waiting.push(call) }
  }
}

fn can_start(chain: Chain, call: Call) -> Bool {
  chain.is_listening(call.from) and routing.next_roof(chain, call.from, call.to) is not none
}

// A message that arrives is answered, and one that's lost is called again.
fn follow_up(message: Message, id: Size) -> Call? {
  match message.state {
    :flying => none
    :lost => message.call
    :delivered => answer(message, id)
  }
}

fn answer(message: Message, id: Size) -> Call? {
  (from, to) = (message.call.to, message.call.from)
  match message.call.errand {
    :goodnight => Call {
      errand: :reply,
      from,
      to,
      words: family.reply(message.words()),
      answers: id,
    }
    :reply => none
  }
}
