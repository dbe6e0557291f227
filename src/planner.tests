import ./harbor { PlaceDetails }
import ./sample { at, book, is_sound, mall, party, port, south_quay, times_of, trip_with }
import ./trip { Trip }
import ./world { Party }

fn replan(world: World, edit schedule: Schedule) {
  schedule = replanned(world, schedule)
  expect is_sound(world, schedule.trips)
}

test "a party on its ship keeps its ride out, and its driver, if an earlier return fits" {
  var world = port(), schedule = Schedule {}
  expect book(edit world, edit schedule, "a", party(4, at(10), at(18)))
  schedule.trips[0].driver = "dan"
  world.parties["a"] = party(4, at(10), at(13))
  replan(world, edit schedule)
  expect times_of(schedule, "a") == [at(10), at(10, 20), at(12, 25), at(12, 45)]
  expect schedule.trips[0].driver == "dan"
}

test "a party with no return loses its ride out, and gets it back if the ship stays after all" {
  var world = port(), schedule = Schedule {}
  expect book(edit world, edit schedule, "a", party(4, at(10), at(18)))
  world.parties["a"] = party(4, at(10), at(11))
  replan(world, edit schedule)
  expect schedule.trips.is_empty()

  world.parties["a"] = party(4, at(10), at(12))
  replan(world, edit schedule)
  expect times_of(schedule, "a") == [at(10), at(10, 20), at(11, 25), at(11, 45)]
}

test "a party that gives way to one that's ashore goes later, if it can" {
  var world = port(), schedule = Schedule {}
  world.parties["ashore"] = Party { ..party(8, at(8), at(20)), progress: :ashore }
  replan(world, edit schedule)
  inland = Party { ..party(8, at(8, 20), at(16)), berth: mall, destination: south_quay }
  expect book(edit world, edit schedule, "b", inland)
  expect times_of(schedule, "b")[0] == at(8, 20)

  world.parties["ashore"] = Party { ..world.party("ashore"), deadline: at(8, 40) }
  replan(world, edit schedule)
  expect times_of(schedule, "ashore") == [at(8, 20), at(8, 40)]
  expect times_of(schedule, "b")[0] == at(9)
}

test "a trip that's about to leave goes straight to a party ashore, and keeps its driver" {
  var world = port()
  world.parties["ashore"] = Party { ..party(4, at(8), at(8, 35)), progress: :ashore }
  world.parties["b"] = party(4, at(8), at(16))
  trip = trip_with(world, at(8), [
    ("b", :leave_ship, at(8, 15)),
    ("b", :reach_shore, at(8, 35)),
    ("ashore", :leave_shore, at(8, 35)),
    ("ashore", :reach_ship, at(8, 55)),
  ])

  var schedule = Schedule { trips: [Trip { ..trip, driver: "dan" }], last_number: 1 }
  replan(world, edit schedule)
  expect times_of(schedule, "ashore") == [at(8, 10), at(8, 30)]
  expect schedule.trips[0].driver == "dan" and times_of(schedule, "b").size == 4
}

test "a party ashore is rescued if its trip is slower without one that can't go any more" {
  var world = port()
  world.harbor.put("mall", PlaceDetails {
    name: "Mall",
    minutes_to: Map.of_pairs([("center", 10), ("north-quay", 40), ("south-quay", 10)]),
  })

  world.parties["ashore"] = Party { ..party(4, at(8), at(12)), progress: :ashore }
  world.parties["b"] = Party { ..party(4, at(11, 40), at(12, 30)), berth: south_quay }
  trip = trip_with(world, at(11, 20), [
    ("ashore", :leave_shore, at(11, 30)),
    ("b", :leave_ship, at(11, 40)),
    ("ashore", :reach_ship, at(11, 45)),
    ("b", :reach_shore, at(12, 25)),
  ])

  var schedule = Schedule { trips: [trip], last_number: 1 }
  replan(world, edit schedule)
  expect schedule.time_of("ashore", :reach_ship) is some(back) and back <= at(12)
}
