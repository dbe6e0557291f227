import ./sample {
  add_ashore, ashore, at, is_sound, mall, north_quay, port, running, south_quay, times_of,
}
import ./trip { Stop, Trip }
import ./world { Party }

test "a party whose deadline moves up still stays as long as it can" {
  var world = port(), schedule = Schedule {}
  add_ashore(edit world, edit schedule, "a", ashore(4, at(18)))
  world.parties["a"] = ashore(4, at(12))
  expect times_of(rebooked(world, Terms.by_vans(), schedule), "a") == [at(11, 25), at(11, 45)]
}

test "a party that can't be back in time is fetched as soon as it can be" {
  var world = port(), schedule = Schedule {}
  add_ashore(edit world, edit schedule, "a", ashore(4, at(18)))
  world.parties["a"] = ashore(4, at(8, 30))
  after = rebooked(world, Terms.by_vans(), schedule)
  expect times_of(after, "a") == [at(8, 20), at(8, 40)]
  expect shortfall(world, after) == Shortfall { late: 1, total_delay: 10m }
  expect rebooked(world, Terms.by_vans(), after) == after
}

test "two vanloads are fetched at once if a leisurely first would make the second late" {
  var world = port(), schedule = Schedule {}
  for ride in ["a", "b"] {
    add_ashore(edit world, edit schedule, ride, ashore(8, at(18)))
  }

  world.parties["a"] = ashore(8, at(9, 15))
  world.parties["b"] = ashore(8, at(9, 20))
  after = rebooked(world, Terms.by_vans(), schedule)
  expect times_of(after, "a") == [at(8, 20), at(8, 40)]
    and times_of(after, "b") == [at(9), at(9, 20)]
}

test "a party ashore with time to spare makes room, but is never made late" {
  var world = port(), schedule = Schedule {}
  add_ashore(edit world, edit schedule, "a", ashore(8, at(9)))
  add_ashore(edit world, edit schedule, "b", ashore(8, at(18)))
  world.parties["b"] = ashore(8, at(8, 45))
  expect in_trouble(world, rebooked(world, Terms.by_vans(), schedule)) == ["b"]

  world.parties["a"] = ashore(8, at(10))
  expect in_trouble(world, rebooked(world, Terms.by_vans(), schedule)).is_empty()
}

test "passengers whose ship is leaving are let out before those with time to spare" {
  var world = port(), stops = List<Stop>()
  for (ride, place, arrives, deadline) in [
    ("a", south_quay, at(8, 20), at(12)),
    ("b", north_quay, at(8, 25), at(8, 22)),
    ("c", north_quay, at(8, 25), at(8, 22)),
  ] {
    world.parties[ride] = Party { ..ashore(2, deadline), berth: place, progress: :riding_back }
    stops.push(Stop { ride, kind: :reach_ship, place, people: 2, at: arrives, promised: arrives })
  }

  phase = running(mall, at(8))
  trip = Trip {
    number: 1,
    van: "blue",
    driver: "dan",
    phase,
    departs_at: at(7, 50),
    ends_at: at(8, 40),
    aboard: 6,
    stops,
  }

  after = rebooked(world, Terms.by_vans(), Schedule { trips: [trip], last_number: 1 })
  expect after.trips[0].stops.map(stop => stop.ride) == ["b", "c", "a"]
  expect in_trouble(world, after).is_empty() and is_sound(world, after.trips)
}
