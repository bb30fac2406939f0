// Every message of the night, and the calls that haven't started yet.
import ./cast { Neighbor }
import ./chain { Chain }
import ./city { City }
import ./family
import ./message { Call, Errand, Message }
import ./pieces
import ./promises { Promises }
import ./roofs
import ./routing
import ./stories { Story }
import ./voices
import ./worries { Worry }

pub type Air {
  pub readonly worry: Worry,

  // A message keeps its position here after it has landed or been lost.
  pub readonly messages: List<Message> = [],
  pub readonly waiting: List<Call> = [],
}
  // Nobody gives up on a message that's lost, and Milo's mother answers each goodnight she gets.
  claim every id, sent in @messages {
    if sent.state is :lost {
      @waiting.has(sent.call)
        or any later in id + 1..@messages.size { @messages[later].call == sent.call }
    }
  }

  claim every id, sent in @messages {
    if sent.state is :delivered and sent.call.errand is :goodnight {
      (any call in @waiting { call.is_reply_to(id) })
        or any later in @messages { later.call.is_reply_to(id) }
    }
  }

  claim every call in @waiting { is_genuine(call, @messages, @worry) }
  claim every sent in @messages { is_genuine(sent.call, @messages, @worry) }

// A goodnight goes from Milo to his mother. A reply goes the other way, and is her answer to the
// words of a goodnight that reached her. Both say goodnight.
pub spec fn is_genuine(call: Call, messages: [Message], worry: Worry) -> Bool {
  match call.errand {
    :goodnight =>
      call.from == roofs.home and call.to == roofs.hospital and voices.says_goodnight(call.wording)
    :reply => call.from == roofs.hospital
      and call.to == roofs.home
      and voices.says_goodnight(call.wording)
      and call.answers is some(id)
      and id < messages.size
      and messages[id].call.errand is :goodnight
      and messages[id].state is :delivered
      and call.wording == family.reply(messages[id].wording(), worry)
      and call.is_comforting == worry.is_in(messages[id].wording())
    :story(_) | :answer(_) => true
  }
}

pub fn Air.new(worry: Worry) -> Air { Air { worry } }

pub fn Air.queue_goodnight(edit self, suggestion: Str) {
  said = family.goodnight(suggestion, @worry)
  @waiting.push(Call { errand: :goodnight, from: roofs.home, to: roofs.hospital, wording: said })
}

pub fn Air.has_delivered(self, errand: Errand) -> Bool {
  @messages.any(sent => sent.call.errand == errand and sent.state is :delivered)
}

pub fn Air.has_change_by(self, neighbor: Neighbor) -> Bool {
  @messages.any(sent => sent.changes.any(change => change.by == neighbor))
}

// Whether anybody has called this word tonight, in any version of any message.
pub fn Air.has_carried(self, word: Str) -> Bool {
  @messages.any(
    sent => pieces.have_word(sent.call.wording, word)
      or sent.changes.any(change => pieces.have_word(change.said, word))
  )
}

// Everything in the air has gone one roof for each turn since it was sent.
pub spec fn Air.is_on_time(self, turn: Int) -> Bool {
  every sent in @messages {
    if sent.state is :flying { sent.path.size - 1 == turn - sent.sent_at }
  }
}

pub spec fn Air.is_traceable(self, city: City) -> Bool {
  every sent in @messages { sent.is_traceable(city) }
}

// Every call of the night has landed on a roof whose lights weren't back yet.
pub spec fn Air.has_kept_to_the_dark(self, city: City) -> Bool {
  every sent in @messages {
    every hop in 1..sent.path.size {
      sent.sent_at + hop < city.lights_at(city.district(sent.path[hop]))
    }
  }
}

// None of the calls that have been made since `before` crossed one of the chain's gaps.
pub spec fn Air.has_crossed_no_gap(self, before: Air, chain: Chain) -> Bool {
  every id, sent in @messages {
    first_new = if id < before.messages.size { before.messages[id].path.size } else { 1 }
    every hop in first_new..sent.path.size { not chain.has_gap(sent.path[hop - 1], sent.path[hop]) }
  }
}

// The changes made since `before` have all kept these promises, and the earlier ones still stand.
pub spec fn Air.has_kept(self, promises: Promises, before: Air) -> Bool {
  every id, sent in @messages {
    if id < before.messages.size {
      sent.has_kept(promises, before.messages[id].changes.size)
        and before.messages[id].changes.is_prefix_of(sent.changes)
    } else {
      sent.has_kept(promises, 0)
    }
  }
}

// Moves every message for the turn that `chain` has just begun.
pub fn Air.advance(edit self, chain: Chain, promises: Promises) {
  require chain.turn > 0
  claim @has_moved_on(old self, chain)
  claim @has_started_calls(old self, chain)
  claim @has_crossed_no_gap(old self, chain)
  claim @has_kept(promises, old self)

  // These carry a Night's own claims from one turn to the next.
  claim if (old self).is_on_time(chain.turn - 1) { @is_on_time(chain.turn) }
  claim if (old self).is_traceable(chain.city) { @is_traceable(chain.city) }
  claim if (old self).is_on_time(chain.turn - 1) and (old self).has_kept_to_the_dark(chain.city) {
    @has_kept_to_the_dark(chain.city)
  }

  @waiting.append(stories_starting(chain))
  @start_calls(chain)
  @move_messages(chain, promises)
}

// No message has been forgotten, and each has had its turn. One that has just been lost is waiting
// to be called afresh.
pub spec fn Air.has_moved_on(self, before: Air, chain: Chain) -> Bool {
  @messages.size >= before.messages.size and every id, sent in before.messages {
    is_just_lost = sent.state is :flying and @messages[id].state is :lost
    message.moved_on(sent, @messages[id], chain) and if is_just_lost { @waiting.has(sent.call) }
  }
}

// A call that was waiting starts on the first turn that it can be heard, and is kept until then.
pub spec fn Air.has_started_calls(self, before: Air, chain: Chain) -> Bool {
  every call in before.waiting {
    if can_be_heard(chain, call) {
      any id in before.messages.size..@messages.size {
        @messages[id].call == call and @messages[id].path.size == 2
      }
    } else {
      @waiting.has(call)
    }
  }
}

// The sender is out at the parapet, someone is in earshot, and whoever it's for is still up.
pub spec fn can_be_heard(chain: Chain, call: Call) -> Bool {
  chain.is_listening(call.from) and not routing.is_hopeless(chain, call.from, call.to)
}

fn Air.start_calls(edit self, chain: Chain) {
  require chain.turn > 0
  claim (old @messages).is_prefix_of(@messages)
  claim every id in old @messages.size..@messages.size {
    sent = @messages[id]
    sent == Message.new(sent.call, chain.turn - 1) and can_be_heard(chain, sent.call)
  }

  claim every call in old @waiting {
    if can_be_heard(chain, call) {
      any id in old @messages.size..@messages.size { @messages[id].call == call }
    } else {
      @waiting.has(call)
    }
  }

  @messages.append(
    @waiting.filter(call => can_start(chain, call)).map(call => Message.new(call, chain.turn - 1))
  )
  @waiting.retain(call => not can_start(chain, call))
}

fn Air.move_messages(edit self, chain: Chain, promises: Promises) {
  claim @messages.size == old @messages.size and @has_moved_on(old self, chain)
  claim every call in old @waiting { @waiting.has(call) }
  claim @has_kept(promises, old self)
  claim if (old self).is_traceable(chain.city) { @is_traceable(chain.city) }

  for id, edit sent in @messages {
    if sent.state is not :flying { continue }
    sent.advance(chain, promises)
    if follow_up(sent, id, @worry) is some(call) { @waiting.push(call) }
  }
}

fn stories_starting(chain: Chain) -> List<Call> {
  city = chain.city
  Story.all.filter(story => story.starts_at(city) == chain.turn).map(story => Call {
    errand: :story(story),
    from: city.roof_of(story.from),
    to: city.roof_of(story.to),
    wording: pieces.of(stories.opening(story)),
  })
}

fn can_start(chain: Chain, call: Call) -> Bool {
  claim result == can_be_heard(chain, call)

  chain.is_listening(call.from) and routing.next_roof(chain, call.from, call.to) is not none
}

// A message that arrives is answered, and one that's lost is called again.
fn follow_up(sent: Message, id: Size, worry: Worry) -> Call? {
  match sent.state {
    :flying => none
    :lost => sent.call
    :delivered => answer(sent, id, worry)
  }
}

fn answer(sent: Message, id: Size, worry: Worry) -> Call? {
  (from, to) = (sent.call.to, sent.call.from)
  match sent.call.errand {
    :goodnight => Call {
      errand: :reply,
      from,
      to,
      wording: family.reply(sent.wording(), worry),
      answers: id,
      is_comforting: worry.is_in(sent.wording()),
    }
    :story(story) => Call {
      errand: :answer(story),
      from,
      to,
      wording: pieces.of(story.answer(sent.wording())),
      answers: id,
    }
    :reply | :answer(_) => none
  }
}
