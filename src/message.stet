// One message, with everywhere that it has been and everything that was done to it.
import ./cast { Neighbor }
import ./chain { Chain }
import ./city { City }
import ./pieces { Pieces }
import ./promises { Promises }
import ./roofs { Roof }
import ./routing
import ./stories { Story }
import ./voices

pub type Errand = goodnight | reply | story(Story) | answer(Story)

// What somebody wants to say, and to whom.
pub data Call {
  errand: Errand,
  from: Roof,
  to: Roof,
  wording: Pieces,
  answers: Size? = none,        // The position of the message that this is the answer to.
  is_comforting: Bool = false,  // It's a reply to a goodnight that arrived with the worry's word.
}

pub spec fn Call.is_reply_to(self, id: Int) -> Bool {
  @errand is :reply and @answers is some(answered) and answered == id
}

// A neighbor's version of a message, which they called out from `path[hop]`.
pub data Change { by: Neighbor, hop: Size, said: Pieces }

pub type State = flying | delivered | lost

// The words aren't stored apart from the changes, so they can't change without a record of it.
pub type Message {
  pub readonly call: Call,
  pub readonly sent_at: Size,  // The turn on which it was still on its sender's roof.
  pub readonly path: List<Roof>,
  pub readonly changes: List<Change> = [],
  pub readonly state: State = :flying,
}
  claim @path.size > 0 and @path[0] == @call.from

  // It never skips a roof, and it's only delivered to whoever it's for.
  claim every hop in 1..@path.size { roofs.are_adjacent(@path[hop - 1], @path[hop]) }
  claim if @state is :delivered { @path[@path.size - 1] == @call.to }

  // Each change was made between two calls, and is a real one. No neighbor makes two.
  claim every at, change in @changes {
    1 <= change.hop < @path.size - 1
      and change.said != if at == 0 { @call.wording } else { @changes[at - 1].said }
      and every earlier in 0..at {
        @changes[earlier].by != change.by and @changes[earlier].hop < change.hop
      }
  }

  // No retelling loses the goodnight.
  claim if voices.says_goodnight(@call.wording) {
    every change in @changes { voices.says_goodnight(change.said) }
  }

pub fn Message.new(take call: Call, sent_at: Size) -> Message {
  Message { path: [call.from], call, sent_at }
}

pub fn Message.roof(self) -> Roof { @path[@path.size - 1] }

// The turn on which it reached the roof where it is.
pub fn Message.landed_at(self) -> Int { @sent_at + @path.size - 1 }

// The words as they stood after this many changes.
pub fn Message.version(self, changes: Size) -> Pieces {
  if changes == 0 { @call.wording } else { @changes[changes - 1].said }
}

pub fn Message.wording(self) -> Pieces { @version(@changes.size) }

// Whether the neighbor who made this change heard the word, and didn't pass it on.
pub fn Message.loses(self, word: Str, at: Size) -> Bool {
  pieces.have_word(@version(at), word) and not pieces.have_word(@changes[at].said, word)
}

// What a turn does to a message. One that's in the air goes exactly one roof, by a call that can
// be heard. It's lost only if there's no such call, or nobody left to say it to.
pub spec fn moved_on(before: Message, after: Message, chain: Chain) -> Bool {
  at = before.path[before.path.size - 1]
  after.call == before.call
    and after.sent_at == before.sent_at
    and if before.state is not :flying {
      after == before
    } else if routing.is_hopeless(chain, at, before.call.to) {
      after.state is :lost and after.path == before.path
    } else {
      next = after.path[after.path.size - 1]
      after.path == before.path + [next]
        and chain.can_call(at, next)
        and after.state is not :lost
        and (after.state is :delivered) == (next == before.call.to)
    }
}

// Each change is put down to the neighbor whose roof it was called from, and every neighbor who has
// passed the message on for someone else has changed it.
pub spec fn Message.is_traceable(self, city: City) -> Bool {
  (every change in @changes { city.resident(@path[change.hop]) == change.by })
    and every hop in 0..@path.size - 1 {
      if @path[hop] != @call.from and city.resident(@path[hop]) is some(neighbor) {
        any change in @changes { change.by == neighbor and change.hop <= hop }
      }
    }
}

// In each change from this one on, the neighbor passed on every use of the word that they keep.
pub spec fn Message.has_kept(self, promises: Promises, first: Int) -> Bool {
  every at, change in @changes {
    if at >= first and promises.words[Int(change.by)] is some(word) {
      heard = if at == 0 { @call.wording } else { @changes[at - 1].said }
      voices.uses_of(word, change.said) >= voices.uses_of(word, heard)
    }
  }
}

// Moves a message that's in the air on to its next roof.
pub fn Message.advance(edit self, chain: Chain, promises: Promises) {
  claim moved_on(old self, self, chain)
  claim if (old self).is_traceable(chain.city) { @is_traceable(chain.city) }
  claim @has_kept(promises, old @changes.size) and (old @changes).is_prefix_of(@changes)

  // The words change only by a neighbor on the roof that they leave, and that's put on record.
  claim @changes == old @changes
    or (@changes.size == old @changes.size + 1
      and @changes[..@changes.size - 1] == old @changes
      and chain.city.resident((old self).roof()) == @changes[@changes.size - 1].by
      and @changes[@changes.size - 1].hop == old @path.size - 1)
  claim if voices.says_goodnight((old self).wording()) { voices.says_goodnight(@wording()) }

  if @state is not :flying { return }
  next = routing.next_roof(chain, @roof(), @call.to, @path.get(@path.size - 2)) else {
    @state = :lost
    return
  }

  if @next_change(chain, promises) is some(change) { @changes.push(change) }
  @path.push(next)
  if next == @call.to { @state = :delivered }
}

// Each neighbor has their say once, and leaves their own message alone.
fn Message.next_change(self, chain: Chain, promises: Promises) -> Change? {
  neighbor = try chain.city.resident(@roof())
  if @roof() == @call.from or @changes.any(change => change.by == neighbor) { return none }
  hop = @path.size - 1
  heard = @wording()
  said = voices.retell(neighbor, heard, whim(heard, @sent_at), promises.kept_by(neighbor))
  Change { by: neighbor, hop, said }
}

// This varies from one message to the next, so that neighbors don't keep repeating themselves.
fn whim(heard: Pieces, sent_at: Size) -> Size { sent_at + heard.sum(piece => piece.size) }
