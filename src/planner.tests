import ./sample { at, book, is_sound, mall, party, port, south_quay, times_of }
import ./world { Party }

fn replan(world: World, edit schedule: Schedule) {
  schedule = replanned(world, schedule)
  expect is_sound(world, schedule.trips)
}

test "a party on its ship keeps its ride out, and its driver, if an earlier return fits" {
  var world = port(), schedule = Schedule {}
  expect book(edit world, edit schedule, "a", party(4, at(10), at(18)))
  schedule.trips[0].driver = "dan"
  world.parties["a"] = party(4, at(10), at(13))
  replan(world, edit schedule)
  expect times_of(schedule, "a") == [at(10), at(10, 20), at(12, 25), at(12, 45)]
  expect schedule.trips[0].driver == "dan"
}

test "a party with no return loses its ride out, and gets it back if the ship stays after all" {
  var world = port(), schedule = Schedule {}
  expect book(edit world, edit schedule, "a", party(4, at(10), at(18)))
  world.parties["a"] = party(4, at(10), at(11))
  replan(world, edit schedule)
  expect schedule.trips.is_empty()

  world.parties["a"] = party(4, at(10), at(12))
  replan(world, edit schedule)
  expect times_of(schedule, "a") == [at(10), at(10, 20), at(11, 25), at(11, 45)]
}

test "a party that gives way to one that's ashore goes later, if it can" {
  var world = port(), schedule = Schedule {}
  world.parties["ashore"] = Party { ..party(8, at(8), at(20)), progress: :ashore }
  replan(world, edit schedule)
  inland = Party { ..party(8, at(8, 20), at(16)), berth: mall, destination: south_quay }
  expect book(edit world, edit schedule, "b", inland)
  expect times_of(schedule, "b")[0] == at(8, 20)

  world.parties["ashore"] = Party { ..world.party("ashore"), deadline: at(8, 40) }
  replan(world, edit schedule)
  expect times_of(schedule, "ashore") == [at(8, 20), at(8, 40)]
  expect times_of(schedule, "b")[0] == at(9)
}
