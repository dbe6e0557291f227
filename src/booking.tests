import ./fleet { Driver, Pass, Shift, Van }
import ./sample {
  ashore, at, book, driver, give_center_a_gate, party, port, set_driver, south_quay, times_of, van,
}
import ./world { Party }

test "a party leaves when it's ready, and is back 15 minutes before its deadline" {
  var world = port(), schedule = Schedule {}
  expect book(edit world, edit schedule, "a", party(4, at(10), at(14)))
  expect times_of(schedule, "a") == [at(10), at(10, 20), at(13, 25), at(13, 45)]
  expect schedule.trips.map(trip => (trip.departs_at, trip.ends_at))
    == [(at(9, 45), at(10, 30)), (at(13, 15), at(14))]
}

test "a ride is accepted if its return just meets the deadline, and not a minute less" {
  var world = port(), schedule = Schedule {}
  expect not book(edit world, edit schedule, "a", party(4, at(10), at(11, 9)))
  expect book(edit world, edit schedule, "a", party(4, at(10), at(11, 10)))
  expect schedule.trips.size == 1  // The van waits at the mall.
}

test "there's no ride out if the van is off the road before it could bring them back" {
  var world = port(), schedule = Schedule {}
  expect not book(edit world, edit schedule, "a", party(4, at(21), at(24)))
  expect schedule.trips.is_empty()
}

test "parties from two ships share a van both ways" {
  var world = port(), schedule = Schedule {}
  expect book(edit world, edit schedule, "a", party(4, at(10), at(14)))
  expect book(edit world, edit schedule, "b", Party {
    ..party(4, at(10, 5), at(14, 10)),
    berth: south_quay,
  })

  expect schedule.trips.size == 2
  expect times_of(schedule, "a") == [at(10), at(10, 25), at(13, 25), at(13, 45)]
  expect times_of(schedule, "b") == [at(10, 5), at(10, 25), at(13, 25), at(13, 50)]
}

test "a party that doesn't fit beside another waits for the van to come back" {
  var world = port(), schedule = Schedule {}
  expect not book(edit world, edit schedule, "crowd", party(9, at(10), at(14)))
  expect book(edit world, edit schedule, "a", party(5, at(10), at(14)))
  expect book(edit world, edit schedule, "b", party(4, at(10), at(14)))
  expect times_of(schedule, "b")[0] == at(10, 40)
}

test "a seat is used again once its passenger is out" {
  var world = port(), schedule = Schedule {}
  expect book(edit world, edit schedule, "a", party(8, at(8, 30), at(11)))
  expect book(edit world, edit schedule, "b", party(8, at(10, 45), at(14)))
  expect schedule.trips[1].stops.map(stop => stop.ride) == ["a", "a", "b", "b"]
}

test "gates are only pooled if one driver has both passes" {
  var world = port(), schedule = Schedule {}
  world.vans["red"] = van(8)
  set_driver(edit world, "dan", driver(["north"]))
  southern = Party { ..party(2, at(10), at(14)), berth: south_quay }
  expect book(edit world, edit schedule, "a", party(2, at(10), at(14)))
  expect not book(edit world, edit schedule, "b", southern)

  set_driver(edit world, "eve", driver(["south"]))
  expect book(edit world, edit schedule, "b", southern)
  expect schedule.trips.size == 4
}

type Minutes = Int where 0 <= it <= 600
type Size8 = Int where 1 <= it <= 8

// The other van may get any amount of work, but "spare" and Eve only come for the last party.
test "a ride is never refused while a van and a driver are free to make it directly" (
  others: List<(Size8, Minutes, Minutes)>,
  people: Size8,
  ready: Minutes,
  slack: Minutes,
) {
  var world = port(), schedule = Schedule {}
  for i, (size, from, length) in others.first_items(12) {
    _ = book(edit world, edit schedule, "{i}", party(size, at(8, from), at(9, from + length)))
  }

  world.vans["spare"] = van(8)
  set_driver(edit world, "eve", driver(["north"]))
  expect book(
    edit world,
    edit schedule,
    "last",
    party(people, at(8, 25 + ready), at(9, 35 + ready + slack)),
  )
}

// The quickest visit to the south quay gets there at 10:05, leaves at 10:35, and is back at 10:40.
test "an idle van takes a ride exactly if its deadline, the shift and some driver's passes allow" (
  passes: List<(Minutes, Minutes)>,
  deadline: Minutes,
  shift_end: Minutes,
) {
  var world = port(), schedule = Schedule {}
  world.vans["blue"] = Van { seats: 8, shifts: [Shift { from: at(8), until: at(10, shift_end) }] }
  set_driver(edit world, "dan", none)
  for i, (north, south) in passes {
    set_driver(edit world, "{i}", Driver {
      name: "{i}",
      passes: [
        Pass { gate: "north", valid_until: at(10, north) },
        Pass { gate: "south", valid_until: at(10, south) },
      ],
    })
  }

  visitors = Party { ..party(4, at(10), at(10, deadline)), destination: south_quay }
  has_driver = passes.any(((north, south)) => north >= 40 and south >= 35)
  expect book(edit world, edit schedule, "a", visitors)
    == (deadline >= 40 and shift_end >= 55 and has_driver)
}

// The quickest visit to the mall has the party back at 11:10, and the van at the center at 11:25.
test "with a gate at the center, a ride is taken exactly if its pass lasts until the van is home" (
  minutes: Minutes,
) {
  var world = port(), schedule = Schedule {}
  give_center_a_gate(edit world, "dock")
  passes = driver(["north"]).passes + [Pass { gate: "dock", valid_until: at(11, minutes) }]
  set_driver(edit world, "eve", Driver { name: "eve", passes })
  expect book(edit world, edit schedule, "a", party(4, at(10), at(16))) == (minutes >= 25)
  expect schedule.trips.all(trip => trip.ends_at <= at(11, minutes))
}

test "a party going back isn't kept in the van for another's sake, even with time to spare" {
  var world = port(), schedule = Schedule {}
  expect book(edit world, edit schedule, "a", party(4, at(10), at(14)))
  world.parties["a"] = party(4, at(10), at(20))
  stop = schedule.trips[1].stops[1]
  call = leg.call_for(world, schedule.itineraries(), stop, :outward, nobody)
  expect stop.at == at(13, 45) and call.visit.latest == at(14, 5)
}

type Within2Hours = Int where 0 <= it <= 120

test "giving a van one more shift never makes an urgent return later" (
  other_deadline: Within2Hours,
  ready: Within2Hours,
  shift_start: Within2Hours,
  shift_length: Minutes,
) {
  var world = port(), schedule = Schedule {}
  world.vans["blue"] = Van { seats: 8, shifts: [Shift { from: at(8), until: at(12) }] }
  world.parties["other"] = ashore(4, at(9, other_deadline))
  world.parties["a"] = Party { ..party(4, at(8, ready), at(8)), progress: :ashore }
  expect add_return(world, edit schedule, "other", :back)

  var with_more = copy schedule
  expect add_return(world, edit schedule, "a", :hurried_back)
  extra = Shift { from: at(8, shift_start), until: at(10, shift_length + 1) }
  world.vans["blue"] = Van { seats: 8, shifts: world.van("blue").shifts + [extra] }
  expect add_return(world, edit with_more, "a", :hurried_back)
  expect times_of(with_more, "a")[1] <= times_of(schedule, "a")[1]
}
