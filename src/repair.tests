import ./fleet { Shift, Van }
import ./sample {
  ashore, at, book, driver, give_center_a_gate, mall, north_quay, party, port, running, set_driver,
  south_quay, times_of, trip_with, van,
}
import ./world { Party }
import ./whereabouts { Position }

// Parties a and b share a trip out at 10:00, and one back at 13:25.
fn two_parties() -> (World, Schedule) {
  var world = port(), schedule = Schedule {}
  for ride in ["a", "b"] {
    expect book(edit world, edit schedule, ride, party(4, at(10), at(14)))
  }

  (world, schedule)
}

const as_booked: List<Moment> = [at(10), at(10, 20), at(13, 25), at(13, 45)]

test "a schedule that still works is left alone" {
  (world, schedule) = two_parties()
  expect repaired(world, schedule) == schedule
}

test "a trip that hasn't set off slips with the clock, and is given up after 20 minutes" {
  (world, schedule) = two_parties()
  expect times_of(repaired(World { ..world, now: at(10, 5) }, schedule), "a")[0] == at(10, 20)
  expect repaired(World { ..world, now: at(10, 6) }, schedule).trips.is_empty()
}

test "a van that's overdue at a stop goes on from there, now" {
  (world, booked) = two_parties()
  var schedule = copy booked
  schedule.trips[0] = schedule.trips[0].claimed_by("dan")
  schedule.trips[0].phase = running(center, at(9, 45))
  late = repaired(World { ..world, now: at(10, 30) }, schedule)
  expect late.trips[0].start() == Position { place: north_quay, at: at(10, 30) }
  expect times_of(late, "a") == [at(10, 30), at(10, 50), at(13, 25), at(13, 45)]
}

test "a party on its ship loses a return that's late, and one that's ashore keeps it" {
  (booked, schedule) = two_parties()
  var world = copy booked, after = copy schedule
  world.parties["a"] = Party { ..party(4, at(10), at(13)), progress: :ashore }
  world.parties["b"] = party(4, at(10), at(13))
  after.trips[0].stops.retain(stop => stop.ride != "a")
  after = repaired(world, after)
  expect times_of(after, "a") == as_booked[2..] and times_of(after, "b") == as_booked[..2]
}

test "a smaller van keeps the party that asked first, unless the other is ashore" {
  (booked, schedule) = two_parties()
  var world = copy booked, after = copy schedule
  world.vans["blue"] = van(4)
  expect times_of(repaired(world, schedule), "a") == as_booked
  expect times_of(repaired(world, schedule), "b").is_empty()

  world.parties["b"] = Party { ..party(4, at(10), at(14)), progress: :ashore }
  after.trips[0].stops.retain(stop => stop.ride != "b")
  after = repaired(world, after)
  expect times_of(after, "a") == as_booked[..2] and times_of(after, "b") == as_booked[2..]
}

test "a driver who loses a pass loses the claim" {
  (booked, schedule) = two_parties()
  var world = copy booked, claimed = copy schedule
  claimed.trips[0] = claimed.trips[0].claimed_by("dan")
  set_driver(edit world, "dan", driver([]))
  set_driver(edit world, "eve", driver(["north"]))
  expect repaired(world, claimed).trips
    == schedule.trips.map(trip => Trip { ..trip, pencilled: none })
}

test "stops follow a ship to its new berth" {
  (booked, schedule) = two_parties()
  var world = copy booked
  for ride in ["a", "b"] {
    world.parties[ride] = Party { ..booked.party(ride), berth: south_quay }
  }

  places = repaired(world, schedule).trips[0].stops.map(stop => stop.place)
  expect places == [south_quay, south_quay, mall, mall]
}

test "a trip that loses its first stop isn't put off until its van is off duty" {
  var world = port()
  world.vans["blue"] = Van { seats: 8, shifts: [Shift { from: at(8), until: at(13) }] }
  for ride in ["a", "b"] { world.parties[ride] = ashore(4, at(14)) }

  trip = trip_with(world, at(12, 25), [
    ("a", :leave_shore, at(12, 35)),
    ("a", :reach_ship, at(12, 55)),
    ("b", :leave_shore, at(13, 15)),
    ("b", :reach_ship, at(13, 35)),
  ])

  _ = world.parties.swap_remove("a")
  after = repaired(world, Schedule { trips: [trip], last_number: 1 })
  expect times_of(after, "b") == [at(13, 15), at(13, 35)]
}

test "a van that's out still fetches a party ashore if its driver can't get back into the center" {
  var world = port()
  give_center_a_gate(edit world, "dock")
  world.parties["a"] = ashore(4, at(9))
  world.parties["b"] = party(4, at(8), at(16))
  var trip = trip_with(world, at(8), [
    ("a", :leave_shore, at(8, 10)),
    ("a", :reach_ship, at(8, 30)),
    ("b", :leave_ship, at(8, 30)),
    ("b", :reach_shore, at(8, 50)),
  ])

  trip.driver = "dan"
  expect repaired(world, Schedule { trips: [trip] }).trips.is_empty()

  trip.phase = running(center, at(8))
  after = repaired(world, Schedule { trips: [trip] })
  expect times_of(after, "a") == [at(8, 10), at(8, 30)] and times_of(after, "b").is_empty()
}
