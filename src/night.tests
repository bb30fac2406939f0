import ./city
import ./words

fn Night.wait(edit self, turns: Size) {
  for _ in 0..turns { @act(:wait) }
}

test "the goodnight goes there and back, a roof a turn" {
  var night = Night.new(city.standard())
  night.act(:say("I love you"))
  night.wait(8)
  expect not night.is_asleep()
  night.wait(1)
  [there, back] = night.air.messages else panic("expected two messages")
  expect there.path == [5, 6, 7, 8, 9, 15] and back.path == [15, 9, 8, 7, 6, 5]
  expect there.changes.map(change => change.by) == [:okafor, :pruitt, :lupe, :sal]
  expect there.version(2) == words.of("Goodnight, Mother. I glove you.")
  expect night.lullaby() == back
}

test "Milo can only be spoken to at home" {
  var night = Night.new(city.standard())
  night.act(:walk(:east))
  expect night.act(:say("")) fails :not_home
  expect night.chain.turn == 1
}

test "the reply bends around a district that lit up behind the goodnight" {
  var night = Night.new(city.standard())
  night.wait(5)
  night.act(:say(""))
  night.wait(10)
  expect night.air.messages.map(sent => sent.path) == [[5, 6, 7, 8, 9, 15], [15, 4, 3, 2, 1, 0, 5]]
}

test "nothing is called once the last lights are on" {
  var night = Night.new(city.standard())
  night.wait(46)
  night.act(:say(""))
  night.wait(10)
  expect night.air.messages.map(sent => (sent.path, sent.state)) == [([5, 6, 7, 2], :lost)]
  expect night.act(:say("")) fails :too_late
}
