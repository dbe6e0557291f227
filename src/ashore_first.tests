import ./sample { add_ashore, ashore, at, book, party, port, times_of }

test "only the party that's in the way gives up its van" {
  var world = port(), schedule = Schedule {}
  add_ashore(edit world, edit schedule, "a", ashore(8, at(20)))
  expect book(edit world, edit schedule, "near", party(8, at(8, 30), at(9, 40)))
  expect book(edit world, edit schedule, "far", party(8, at(14), at(17)))
  world.parties["a"] = ashore(8, at(8, 45))
  after = for_all_at_once(world, Terms.by_vans(), rebooked(world, Terms.by_vans(), schedule))
  expect in_trouble(world, after).is_empty() and times_of(after, "near").is_empty()
  expect times_of(after, "far") == times_of(schedule, "far")
}
