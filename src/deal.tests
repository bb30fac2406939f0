test "the standby can be won" { expect can_be_won(city.standard()) }

test "a city that can't be mended is refused" {
  walled = City { ..city.standard(), afraid: [2, 3, 4, 7, 8, 9, 12, 13, 14] }
  expect not can_be_won(walled)
}

test "every seed has a lively city of its own" (seed: Int) {
  dealt = city_for(seed)
  expect can_be_won(dealt) and is_lively(dealt) and dealt != city.standard()
  expect Neighbor.all.all(neighbor => dealt.residents.has(neighbor))
}

test "a seed always deals the same city, and its neighbors deal others" {
  expect city_for(7) == city_for(7) and city_for(7) != city_for(8) and city_for(7) != city_for(-7)
}
