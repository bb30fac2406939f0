import ./fixtures { open_city }

// Milo's messages and his mother's, without the neighbors' own.
fn Night.milos(self) -> List<Message> {
  @air.messages.filter(sent => sent.call.errand is :goodnight | :reply)
}

fn Night.wait(edit self, turns: Size) {
  for _ in 0..turns { @act(:wait) }
}

test "the goodnight goes there and back, a roof a turn" {
  var night = Night.new(open_city())
  night.act(:say("I love you"))
  night.wait(8)
  expect not night.is_asleep()
  night.wait(1)
  [there, back] = night.milos() else panic("expected two messages")
  expect there.path == [5, 6, 7, 8, 9, 15] and back.path == [15, 9, 8, 7, 6, 5]
  expect there.changes.map(change => change.by) == [:okafor, :pruitt, :lupe, :sal]
  expect there.version(2) == pieces.of("Goodnight, Mother. I glove you.")
  expect night.lullaby() == back
}

test "Milo can only be spoken to at home" {
  var night = Night.new(open_city())
  night.act(:walk(:east))
  expect night.act(:say("")) fails :not_home
  expect night.chain.turn == 1
}

test "the reply bends around a district that lit up behind the goodnight" {
  var night = Night.new(open_city())
  night.wait(5)
  night.act(:say(""))
  night.wait(10)
  expect night.milos().map(sent => sent.path) == [[5, 6, 7, 8, 9, 15], [15, 4, 3, 2, 1, 0, 5]]
}

test "nothing is called once the last lights are on" {
  var night = Night.new(open_city())
  night.wait(46)
  night.act(:say(""))
  night.wait(10)
  expect night.milos().map(sent => (sent.path, sent.state)) == [([5, 6, 7, 2], :lost)]
  expect night.act(:say("")) fails :too_late
}

fn Night.do(edit self, actions: [Action]) {
  for action in actions { @act(action) }
}

test "a message is kept going beside a gap, and goes on when a candle closes it" {
  var night = Night.new(City { ..open_city(), afraid: [2, 7, 12] })
  night.do([:say(""), :walk(:east), :walk(:east), :wait, :lend_candle, :wait])
  expect night.milos()[0].path == [5, 0, 1, 0, 1, 6, 7]
  expect night.milos()[0].changes.map(change => change.by) == [:dot, :juno, :okafor]
}

test "a candle goes only to someone who needs it, and can be taken back" {
  var night = Night.new(City { ..open_city(), afraid: [6, 7] })
  expect night.act(:lend_candle) fails :needs_no_candle
  expect night.act(:take_candle(none)) fails :no_candle_here
  night.do([:walk(:east), :lend_candle, :walk(:east)])
  expect night.chain.is_listening(6)
  expect night.act(:lend_candle) fails :no_candle_in_pocket
  night.do([:walk(:west), :take_candle(none), :walk(:north), :take_candle(none)])
  expect not night.chain.is_listening(6) and night.chain.candles == [:in_pocket, :in_pocket]
}

test "a message that the lights surround is lost, and is called again" {
  var night = Night.new(City {
    ..open_city(),
    afraid: [3, 7, 12],
    first_lit: [:tanneries, :market, :chapel, :docks],
  })

  night.act(:say(""))
  night.wait(10)
  [first, second] = night.milos() else panic("expected two messages")
  expect first.roof() == 2 and first.state == :lost
  expect second.call == first.call and second.path == [5, 6]
}

test "a reply that's lost is called again, and still puts Milo to sleep" {
  // The reply can get no nearer than Lupe and Sal, until their lights cut it off.
  var night = Night.new(City { ..open_city(), afraid: [3, 7, 13], spare_candle: 2 })
  night.do([:say(""), :walk(:east), :walk(:east), :lend_candle, :wait, :take_candle(none)])
  night.wait(4)
  [_, first] = night.milos() else panic("expected two messages")
  expect first.path == [15, 9, 8] and first.state == :lost

  night.wait(1)
  [_, _, second] = night.milos() else panic("expected three messages")
  expect second.call == first.call and second.path == [15, 4]

  night.do([:walk(:north), :walk(:east), :lend_candle])
  night.wait(4)
  expect night.lullaby()?.path == [15, 4, 15, 4, 3, 2, 1, 0, 5]
}

test "each goodnight is answered once, going by what reached her" {
  var night = Night.new(open_city())
  night.do([:say("I love you"), :say("I'm scared")])
  night.wait(10)
  [first, second] =
    night.milos().filter(sent => sent.call.errand is :reply) else panic("expected two replies")
  expect first.call.wording.join(" ").contains("I glove you too.")
  expect second.call.wording.join(" ").contains("Nothing in the dark is bigger than me.")
}

test "an alley takes two turns and stops a voice, until it has a plank" {
  var night = Night.new(City { ..open_city(), alleys: [roofs.edge(6, 11), roofs.edge(6, 7)] })
  night.do([:walk(:east), :walk(:south)])
  expect night.chain.turn == 3
    and not night.chain.can_call(6, 11)
    and not night.chain.can_call(11, 6)
  expect night.act(:lay_plank(none)) fails :no_plank_on_shoulder
  night.do([:take_plank(none, none), :lay_plank(none), :walk(:north)])
  expect night.chain.turn == 6 and night.chain.can_call(6, 11) and night.chain.can_call(11, 6)

  night.act(:take_plank(none, none))
  expect night.act(:take_plank(none, none)) fails :shoulder_full
  expect night.act(:lay_plank(none)) fails :which_way
  expect night.act(:lay_plank(:west)) fails :no_alley
  night.act(:lay_plank(:east))
  expect night.chain.can_call(6, 7) and not night.chain.can_call(6, 11)
}

test "with a plank on two sides, the player has to say which gap to open" {
  alleys = [roofs.edge(6, 11), roofs.edge(6, 7)]
  var night = Night.new(City { ..open_city(), alleys, spare_planks: [6, 6] })
  night.do([
    :walk(:east),
    :take_plank(none, none),
    :lay_plank(:east),
    :take_plank(none, none),
    :lay_plank(none),
  ])
  expect night.act(:take_plank(none, none)) fails :which_way
  night.act(:take_plank(:south, none))
  expect night.chain.can_call(6, 7) and not night.chain.can_call(6, 11)
}

test "the neighbors' stories play out with nobody watching, if the way is open" {
  var night = Night.new(open_city())
  night.wait(50)
  expect Story.all.all(story => night.outcome(story) is :answered)
}

test "a story waits for the player to close a gap" {
  var night = Night.new(City { ..open_city(), afraid: [1] })
  night.do([:walk(:north), :walk(:east), :wait, :wait, :wait])
  expect night.outcome(:offer) == :unheard
  night.do([:lend_candle, :wait, :wait, :wait, :wait])
  expect night.outcome(:offer) == :answered
}
