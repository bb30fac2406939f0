// The state of one game, and the actions that change it.
import ./air { Air }
import ./cast { Neighbor }
import ./chain { Chain, Use }
import ./city { City }
import ./message { Errand, Message }
import ./pieces
import ./promises { Promises }
import ./quarrels { Quarrel }
import ./refusals { Refusal }
import ./roofs { Direction, NearRoof, Roof }
import ./routing
import ./stories { Outcome, Story }
import ./voices
import ./walking

pub type Action =
  | walk(Direction)
  | wait
  | say(Text)
  | take_candle(Use?)
  | lend_candle
  | take_plank(Direction?, Use?)
  | lay_plank(Direction?)
  | settle(Direction?, about: Quarrel?)
  | keep(word: Text)
  | talk
  | ask

// For claims: which candle or plank, or which feud, an action is to be done to. If the player
// didn't say, any will do.
pub data Target { use: Use? = none, quarrel: Quarrel? = none }

pub spec fn Action.target(self) -> Target {
  match self {
    :take_candle(use) | :take_plank(_, use) => Target { use }
    :settle(_, quarrel) => Target { quarrel }
    else => Target {}
  }
}

pub type Night {
  pub readonly chain: Chain,
  pub readonly air: Air,
  pub readonly promises: Promises = Promises.new(),
  pub readonly you: NearRoof = roofs.home,
}
  claim @air.worry == @chain.city.worry

  // Every message moves one roof a turn, wherever the player is and whatever they do.
  claim @air.is_on_time(@chain.turn)

  // Every change has its neighbor, and no call has landed on a lit roof.
  claim @air.is_traceable(@chain.city)
  claim @air.has_kept_to_the_dark(@chain.city)

pub fn Night.new(take city: City) -> Night {
  Night { air: Air.new(city.worry), chain: Chain.new(city) }
}

// The first of his mother's replies to reach Milo.
pub fn Night.lullaby(self) -> Message? {
  claim (result is not none) == @is_asleep()
  claim if result is some(first) {
    @air.messages.has(first) and first.call.errand is :reply and first.state is :delivered
  }

  claim every sent in @air.messages {
    if sent.call.errand is :reply and sent.state is :delivered {
      result is some(first) and first.landed_at() <= sent.landed_at()
    }
  }

  arrived = @air.messages.filter(sent => sent.call.errand is :reply and sent.state is :delivered)
  arrived.min_by(sent => sent.landed_at())
}

pub fn Night.is_asleep(self) -> Bool {
  // He sleeps when a reply has reached him, and only if his own goodnight reached her.
  claim result
    == any sent in @air.messages { has_crossed(sent, :reply, roofs.hospital, roofs.home) }
  claim if result {
    any sent in @air.messages { has_crossed(sent, :goodnight, roofs.home, roofs.hospital) }
  }

  @air.has_delivered(:reply)
}

// The first reply to get home that answers Milo's worry, whether or not he was still awake.
pub fn Night.comfort(self) -> Message? {
  claim (result is not none) == @is_comforted()
  claim if result is some(first) { @air.messages.has(first) and @answers_the_worry(first) }
  claim every sent in @air.messages {
    if @answers_the_worry(sent) {
      result is some(first) and first.landed_at() <= sent.landed_at()
    }
  }

  arrived = @air.messages.filter(sent => brings_comfort(sent))
  arrived.min_by(sent => sent.landed_at())
}

pub fn Night.is_comforted(self) -> Bool {
  claim result == any sent in @air.messages { @answers_the_worry(sent) }
  claim if result { @is_asleep() }

  @air.messages.any(sent => brings_comfort(sent))
}

// It's a reply that got home, and the goodnight that it answers reached her with Milo's word.
spec fn Night.answers_the_worry(self, sent: Message) -> Bool {
  has_crossed(sent, :reply, roofs.hospital, roofs.home)
    and sent.call.answers is some(id)
    and id < @air.messages.size
    and has_crossed(@air.messages[id], :goodnight, roofs.home, roofs.hospital)
    and pieces.have_word(@air.messages[id].wording(), @chain.city.worry.word)
}

fn brings_comfort(sent: Message) -> Bool {
  sent.call.errand is :reply and sent.state is :delivered and sent.call.is_comforting
}

// It went all the way from one roof to the other, and still said goodnight when it got there.
spec fn has_crossed(sent: Message, errand: Errand, from: Roof, to: Roof) -> Bool {
  sent.call.errand == errand
    and sent.state is :delivered
    and sent.path[0] == from
    and sent.roof() == to
    and voices.says_goodnight(sent.wording())
}

// Names whoever called from this roof on that turn. Mr. Bell takes over once Milo is asleep.
pub fn Night.caller(self, roof: Roof, turn: Int) -> Text {
  if roof == roofs.home and @lullaby() is some(reply) and reply.landed_at() < turn {
    return "Mr. Bell"
  }

  @chain.city.caller(roof)
}

pub fn Night.has_said_goodnight(self) -> Bool {
  @air.waiting.any(call => call.errand is :goodnight)
    or @air.messages.any(sent => sent.call.errand is :goodnight)
}

pub fn Night.outcome(self, story: Story) -> Outcome {
  if @air.has_delivered(:answer(story)) { return :answered }
  if @air.has_delivered(:story(story)) { :heard } else { :unheard }
}

// The clock, the messages, the player, the gaps and the promises are all as they were. The player
// may know more.
pub spec fn Night.stands_still(self, before: Night) -> Bool {
  @chain.turn == before.chain.turn
    and @air == before.air
    and @you == before.you
    and @chain.candles == before.chain.candles
    and @chain.planks == before.chain.planks
    and @chain.settled == before.chain.settled
    and @promises.words == before.promises.words
}

// Since `before`, no other sort of thing has been moved, and no other feud has been settled.
pub spec fn Night.has_touched_only(self, target: Target, before: Night) -> Bool {
  Target { use, quarrel } = target
  (use is none or every at, candle in before.chain.candles {
    @chain.candles[at] == candle or (candle is :lent(_)) == (use == :in_use)
  })
    and (use is none or every at, plank in before.chain.planks {
      @chain.planks[at] == plank or (plank is :laid(_)) == (use == :in_use)
    })
    and (quarrel is none or every edge in @chain.settled {
      before.chain.settled.has(edge)
        or any feud in @chain.city.feuds { feud.edge == edge and feud.quarrel == quarrel }
    })
}

pub spec fn Night.turns_for(self, action: Action) -> Int {
  if action is :walk(direction) and roofs.step(@you, direction) is some(next) {
    edge = roofs.edge(@you, next)
    if @chain.city.alleys.has(edge) and not @chain.planks.has(:laid(edge)) { return 2 }
  }

  if action is :talk | :ask { 0 } else { 1 }
}

pub spec fn Night.would_promise(self, word: Str) -> Bool {
  @chain.city.resident(@you) is some(neighbor)
    and not @chain.is_lit(@you)
    and @promises.owned_up.has(neighbor)
    and @promises.kept_by(neighbor) != word
    and (word == @chain.city.worry.word or any sent in @air.messages {
      pieces.have_word(sent.call.wording, word)
        or any change in sent.changes { pieces.have_word(change.said, word) }
    })
}

pub fn Night.act(edit self, action: Action) {
  claim if fails { self == old self }
  claim if action is :walk(direction) and roofs.step(old @you, direction) is some(next) {
    succeeds and @you == next
  }

  // Talking and asking are free, an alley with no plank takes two turns, and anything else takes
  // one.
  claim if succeeds {
    @chain.turn == old @chain.turn + (old self).turns_for(action)
  }

  claim if action is :talk | :ask { @stands_still(old self) }
  claim @chain.city == old @chain.city

  // Milo calls whenever he's told to, if he's awake and the roofs aren't empty.
  claim if action is :say(_) {
    succeeds
      == (old @you == roofs.home
        and not (old self).is_asleep()
        and not (old @chain).is_lit(roofs.home))
  }

  claim if succeeds and action is :say(_) {
    (any call in @air.waiting { call.errand is :goodnight })
      or any id in old @air.messages.size..@air.messages.size {
        @air.messages[id].call.errand is :goodnight
      }
  }

  // A walk over an alley is two such turns in a row.
  claim if succeeds and (old self).turns_for(action) == 1 {
    @air.has_moved_on(old @air, @chain) and @air.has_started_calls(old @air, @chain)
  }

  // Even then, a message is lost only if it has nowhere to go.
  claim every id, sent in old @air.messages {
    id < @air.messages.size
      and if sent.state is :flying and @air.messages[id].state is :lost {
        routing.is_hopeless(@chain, @air.messages[id].roof(), sent.call.to)
      }
  }

  // No message crosses a gap, and only the player closes one, from the roof beside it.
  claim @air.has_crossed_no_gap(old @air, @chain)
  claim every candle in @chain.candles {
    if candle is :lent(roof) and not (old @chain).candles.has(candle) {
      action is :lend_candle and roof == @you
    }
  }

  claim every plank in @chain.planks {
    if plank is :laid(edge) and not (old @chain).planks.has(plank) {
      action is :lay_plank(_) and edge.touches(@you)
    }
  }

  claim every edge in @chain.settled {
    (old @chain).settled.has(edge)
      or (action is :settle(_, _) and edge.touches(@you) and @chain.explained.has(edge))
  }

  // The truth of a feud comes only from its witness.
  claim every edge in @chain.explained {
    (old @chain).explained.has(edge)
      or (action is :talk and any feud in @chain.city.feuds {
        feud.edge == edge and @chain.city.resident(@you) == feud.witness
      })
  }

  // A gap stays closed until the player takes back what closed it, and only walking moves them.
  claim action is :take_candle(_) | :lend_candle or @chain.candles == old @chain.candles
  claim action is :take_plank(_, _) | :lay_plank(_) or @chain.planks == old @chain.planks
  claim (old @chain.settled).is_prefix_of(@chain.settled)
  claim action is :walk(_) or @you == old @you

  // An action is done only to the feud or the thing that it names.
  claim @has_touched_only(action.target(), old self)

  // A promise holds from the turn on which it's made, until that neighbor makes another.
  claim @air.has_kept(@promises, old @air)
  claim every neighbor: Neighbor {
    if succeeds and action is :keep(word) and @chain.city.resident(@you) == neighbor {
      @promises.kept_by(neighbor) == word
    } else {
      @promises.kept_by(neighbor) == (old @promises).kept_by(neighbor)
    }
  }

  claim if action is :keep(word) { succeeds == (old self).would_promise(word) }

  // A neighbor owns up just when they're asked, if they've changed anything.
  claim every neighbor: Neighbor {
    @promises.owned_up.has(neighbor)
      == ((old @promises).owned_up.has(neighbor)
        or (action is :ask
          and @chain.city.resident(@you) == neighbor
          and any sent in @air.messages {
            any change in sent.changes { change.by == neighbor }
          }))
  }

  match action {
    :walk(direction) => @walk(direction)
    :wait => {}
    :say(suggestion) => @say(suggestion)
    :take_candle(use) => @chain.take_candle(@you, use)
    :lend_candle => @chain.lend_candle(@you)
    :take_plank(direction, use) => @chain.take_plank(@you, direction, use)
    :lay_plank(direction) => @chain.lay_plank(@you, direction)
    :settle(direction, about) => @chain.settle(@you, direction, about)
    :keep(word) => @keep(word)

    // These are the only ones that take no time.
    :talk => return @chain.hear_witness(@you)
    :ask => return @ask()
  }

  @pass_turn()
}

fn Night.walk(edit self, direction: Direction) {
  next = roofs.step(@you, direction) else fail Refusal.no_roof
  if walking.turns_to_cross(@chain, @you, next) > 1 { @pass_turn() }
  @you = next
}

fn Night.say(edit self, suggestion: Str) {
  if @you != roofs.home { fail Refusal.not_home }
  if @is_asleep() { fail Refusal.already_asleep }
  if @chain.is_lit(roofs.home) { fail Refusal.too_late }
  @air.queue_goodnight(suggestion)
}

fn Night.ask(edit self) {
  neighbor = @chain.city.resident(@you) else return
  if @air.has_change_by(neighbor) { @promises.own_up(neighbor) }
}

fn Night.keep(edit self, word: Str) {
  neighbor = @chain.city.resident(@you) else fail Refusal.nobody_to_promise
  if @chain.is_lit(@you) { fail Refusal.gone_indoors }
  if not @promises.owned_up.has(neighbor) {
    fail if @air.has_change_by(neighbor) { Refusal.not_asked } else { Refusal.nothing_to_own_up_to }
  }

  if @promises.kept_by(neighbor) == word { fail Refusal.already_kept }
  if word != @chain.city.worry.word and not @air.has_carried(word) { fail Refusal.never_called }
  @promises.keep(neighbor, word)
}

fn Night.pass_turn(edit self) {
  claim @air.has_moved_on(old @air, @chain) and @air.has_started_calls(old @air, @chain)

  @chain.tick()
  @air.advance(@chain, @promises)
}
