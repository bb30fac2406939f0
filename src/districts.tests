import ./roofs

test "the Old Line is a single strand from home to the waterfront" {
  plan = laid_out(plans[each(0..plans.size)], each(false, true))
  expect plan.size == 15 and District.all.all(district => plan.has(district))
  var left = roofs.near().filter(roof => plan[roof] is :old_line), at = roofs.home
  expect left.has(at)
  while left.size > 1 {
    left.retain(roof => roof != at)
    [next] =
      left.filter(roof => roofs.are_adjacent(roof, at)) else panic("it forks or breaks at {at}")
    at = next
  }

  expect roofs.are_adjacent(at, roofs.hospital)
}
