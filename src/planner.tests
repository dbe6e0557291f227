import ./fleet { Driver, Pass, Shift, Van }
import ./sample {
  ashore, at, book, mall, party, port, port_with_detour, replan, set_driver, south_quay, times_of,
  trip_with,
}
import ./trip { Trip }
import ./trouble
import ./world { Party }

test "a party on its ship keeps its ride out, and its driver, if an earlier return fits" {
  var world = port(), schedule = Schedule {}
  expect book(edit world, edit schedule, "a", party(4, at(10), at(18)))
  schedule.trips[0] = schedule.trips[0].claimed_by("dan")
  world.parties["a"] = party(4, at(10), at(13))
  replan(world, edit schedule)
  expect times_of(schedule, "a") == [at(10), at(10, 20), at(12, 25), at(12, 45)]
  expect schedule.trips[0].driver == "dan"
}

test "a party with no return loses its ride out, and gets it back if the ship stays after all" {
  var world = port(), schedule = Schedule {}
  expect book(edit world, edit schedule, "a", party(4, at(10), at(18)))
  world.parties["a"] = party(4, at(10), at(11))
  replan(world, edit schedule)
  expect schedule.trips.is_empty()

  world.parties["a"] = party(4, at(10), at(12))
  replan(world, edit schedule)
  expect times_of(schedule, "a") == [at(10), at(10, 20), at(11, 25), at(11, 45)]
}

test "a party that gives way to one that's ashore goes later, if it can" {
  var world = port(), schedule = Schedule {}
  world.parties["ashore"] = ashore(8, at(20))
  replan(world, edit schedule)
  inland = Party { ..party(8, at(8, 20), at(16)), berth: mall, destination: south_quay }
  expect book(edit world, edit schedule, "b", inland)
  expect times_of(schedule, "b")[0] == at(8, 20)

  world.parties["ashore"] = Party { ..world.party("ashore"), deadline: at(8, 40) }
  replan(world, edit schedule)
  expect times_of(schedule, "ashore") == [at(8, 20), at(8, 40)]
  expect times_of(schedule, "b")[0] == at(9)
}

test "a trip that's about to leave goes straight to a party ashore, and keeps its driver" {
  var world = port()
  world.parties["ashore"] = ashore(4, at(8, 35))
  world.parties["b"] = party(4, at(8), at(16))
  trip = trip_with(world, at(8), [
    ("b", :leave_ship, at(8, 15)),
    ("b", :reach_shore, at(8, 35)),
    ("ashore", :leave_shore, at(8, 35)),
    ("ashore", :reach_ship, at(8, 55)),
  ])

  var schedule = Schedule { trips: [Trip { ..trip, driver: "dan" }], last_number: 1 }
  replan(world, edit schedule)
  expect times_of(schedule, "ashore") == [at(8, 10), at(8, 30)]
  expect schedule.trips[0].driver == "dan" and times_of(schedule, "b").size == 4
}

test "a party ashore is rescued if its trip is slower without one that can't go any more" {
  var world = port_with_detour()
  world.parties["ashore"] = ashore(4, at(12))
  world.parties["b"] = Party { ..party(4, at(11, 40), at(12, 30)), berth: south_quay }
  trip = trip_with(world, at(11, 20), [
    ("ashore", :leave_shore, at(11, 30)),
    ("b", :leave_ship, at(11, 40)),
    ("ashore", :reach_ship, at(11, 45)),
    ("b", :reach_shore, at(12, 25)),
  ])

  var schedule = Schedule { trips: [trip], last_number: 1 }
  replan(world, edit schedule)
  expect schedule.time_of("ashore", :reach_ship) is some(back) and back <= at(12)
}

// Party c is only in time by way of the south quay, where b and d both get in. So they can't both
// be taken off, and the rescue doesn't think of taking just one.
test "a party on its ship gives way even where the rescue misses it" {
  var world = port_with_detour()
  waiting = Party { ..party(2, at(8, 21), at(8, 31)), progress: :ashore }
  world.parties["a"] = Party { ..waiting, berth: south_quay }
  world.parties["c"] = Party { ..waiting, ready_at: at(11, 30), deadline: at(11, 50) }
  for ride in ["b", "d"] {
    world.parties[ride] = Party { ..party(2, at(8), at(12)), destination: south_quay }
  }

  trips = [
    trip_with(world, at(8), [("b", :leave_ship, at(8, 15)), ("b", :reach_shore, at(8, 20))]),
    trip_with(world, at(10), [("d", :leave_ship, at(10, 15)), ("d", :reach_shore, at(10, 20))]),
    trip_with(world, at(11, 20), [
      ("c", :leave_shore, at(11, 30)),
      ("b", :leave_shore, at(11, 40)),
      ("d", :leave_shore, at(11, 40)),
      ("b", :reach_ship, at(11, 45)),
      ("c", :reach_ship, at(11, 45)),
      ("d", :reach_ship, at(11, 45)),
    ]),
  ]

  var schedule = Schedule {
    trips: List.filled_by(3, i => Trip { ..trips[i], number: i + 1 }),
    last_number: 3,
  }

  expect trouble.in_trouble(world, rescue.with_vans(world, schedule)) == ["a"]
  replan(world, edit schedule)
  expect trouble.in_trouble(world, schedule).is_empty()
}

// The quickest way for b would have the van at the north gate at 08:35.
test "a party ashore joins a van in the order that its driver's passes allow" {
  var world = port()
  passes = [
    Pass { gate: "north", valid_until: at(8, 30) },
    Pass { gate: "south", valid_until: at(48) },
  ]
  set_driver(edit world, "dan", Driver { name: "dan", passes })
  world.parties["a"] = ashore(4, at(12))
  world.parties["b"] = Party { ..party(4, at(8), at(8, 35)), progress: :ashore, berth: south_quay }
  trip = trip_with(world, at(8), [("a", :leave_shore, at(8, 10)), ("a", :reach_ship, at(8, 30))])
  var schedule = Schedule { trips: [Trip { ..trip, driver: "dan" }], last_number: 1 }
  replan(world, edit schedule)
  expect times_of(schedule, "b") == [at(8, 10), at(8, 35)]
}

test "a party on its ship isn't left on a trip that a rescue takes past its van's shift" {
  var world = port(), schedule = Schedule {}
  shifts = [Shift { from: at(8), until: at(9, 5) }, Shift { from: at(12), until: at(22) }]
  world.vans["blue"] = Van { seats: 8, shifts }
  expect book(edit world, edit schedule, "b", party(4, at(8, 30), at(16)))
  world.parties["a"] = ashore(4, at(8, 45))
  replan(world, edit schedule)
  expect times_of(schedule, "a") == [at(8, 20), at(8, 40)]
  expect times_of(schedule, "b")[0] == at(12, 15)
}
