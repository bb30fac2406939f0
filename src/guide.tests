import ./city { City }

test "the guide gets the standard city's goodnight there and back" {
  var night = Night.new(city.standard())
  while not night.is_asleep() and not night.chain.is_lit(roofs.home) {
    night.act(next_action(night))
  }

  expect night.is_asleep()
}

test "the guide takes back candles and planks that were used off the Old Line" {
  alleys = [roofs.edge(2, 7), roofs.edge(0, 1), roofs.edge(1, 6)]
  var night = Night.new(City {
    ..city.standard(),
    afraid: [0, 1, 7],
    alleys,
    spare_planks: [0, 1],
    feuds: [],
  })

  for action in [
    Action.walk(:north),
    :lend_candle,
    :take_plank(none, none),
    :lay_plank(none),
    :walk(:east),
    :take_candle(none),
    :lend_candle,
    :take_plank(none, none),
    :lay_plank(none),
  ] {
    night.act(action)
  }

  while not night.is_asleep() and not night.chain.is_lit(roofs.home) {
    night.act(next_action(night))
  }

  expect night.is_asleep() and night.chain.candles.has(:lent(7))
  expect night.chain.planks.has(:laid(roofs.edge(2, 7)))
}
