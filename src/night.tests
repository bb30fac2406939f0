import ./city
import ./words

fn Night.wait(edit self, turns: Size) {
  for _ in 0..turns { @act(:wait) }
}

test "the goodnight goes there and back, a roof a turn" {
  var night = Night.new(city.standard())
  night.act(:say("I love you"))
  night.wait(8)
  expect not night.is_asleep()
  night.wait(1)
  [there, back] = night.air.messages else panic("expected two messages")
  expect there.path == [5, 6, 7, 8, 9, 15] and back.path == [15, 9, 8, 7, 6, 5]
  expect there.changes.map(change => change.by) == [:okafor, :pruitt, :lupe, :sal]
  expect there.version(2) == words.of("Goodnight, Mother. I glove you.")
  expect night.lullaby() == back
}

test "Milo can only be spoken to at home" {
  var night = Night.new(city.standard())
  night.act(:walk(:east))
  expect night.act(:say("")) fails :not_home
  expect night.chain.turn == 1
}
