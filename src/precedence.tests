// The planner never saves such plans, so only these tests would notice if the check were weakened.
import ./fleet { Driver, Shift, Van }
import ./sample {
  ashore, at, driver, mall, party, port, port_with_detour, running, set_driver, south_quay,
  trip_with, van,
}

// Party a is ashore with no return. The only van could have it back by 08:40, but is taking b.
fn with_van_taken(change: fn(edit World, edit Trip)) -> List<Text> {
  var world = port()
  world.parties["a"] = ashore(4, at(8, 40))
  world.parties["b"] = party(8, at(8), at(16))
  var trip =
    trip_with(world, at(8, 30), [("b", :leave_ship, at(8, 45)), ("b", :reach_shore, at(9, 5))])
  change(edit world, edit trip)
  rides_in_the_way(world, [trip])
}

fn edit_party(edit world: World, ride: Str, change: fn(edit Party)) {
  edit found = world.parties.get(ride) else panic("the test added it")
  change(edit found)
}

test "a party on its ship can't have the van that would fetch one ashore in time" {
  expect with_van_taken((_, _) => {}) == ["b"]
}

fn late_comer() -> Driver {
  Driver { ..driver(["north"]), hours: [Shift { from: at(8, 11), until: at(22) }] }
}

test "nor can it have the driver who would, in another van" {
  expect with_van_taken((world, trip) => {
    (world.vans["red"], world.vans["blue"]) = (van(3), van(8))
    (trip.van, trip.pencilled) = ("red", "dan")
  }) == ["b"]
}

test "it may have the van if that wouldn't help" {
  expect with_van_taken((world, _) => edit_party(edit world, "a", a => a.deadline = at(8, 39)))
    == []
  expect with_van_taken((world, _) => edit_party(edit world, "a", a => a.ready_at = at(8, 21)))
    == []
  expect with_van_taken((world, _) => world.vans["blue"] = van(3)) == []
  expect with_van_taken((world, _) => set_driver(edit world, "dan", driver(["south"]))) == []
  expect with_van_taken((_, trip) => trip.departs_at = at(8, 55)) == []
  expect with_van_taken((world, _) => set_driver(edit world, "dan", late_comer())) == []
  expect with_van_taken((world, _) => {
    world.vans["blue"] = Van { seats: 8, shifts: [Shift { from: at(8, 11), until: at(22) }] }
  }) == []
}

test "a party that has left its ship isn't in the way" {
  expect with_van_taken((world, _) => edit_party(edit world, "b", b => b.progress = :ashore)) == []
}

// Party a is in the van, which calls at the south quay for b on the way to a's ship at the north.
fn with_call_on_the_way(deadline: Moment, change: fn(edit World)) -> List<Text> {
  var world = port()
  world.parties["a"] = Party { ..party(4, at(8), deadline), progress: :riding_back }
  world.parties["b"] = Party { ..party(4, at(8), at(16)), berth: south_quay }
  var trip = trip_with(world, at(7, 50), [
    ("b", :leave_ship, at(8, 20)),
    ("a", :reach_ship, at(8, 25)),
    ("b", :reach_shore, at(8, 45)),
  ])

  (trip.driver, trip.phase) = ("dan", running(mall, at(8)))
  change(edit world)
  rides_in_the_way(world, [trip])
}

test "a van can't call for a party on its ship if that makes a passenger late" {
  expect with_call_on_the_way(each(at(8, 20), at(8, 24)), _ => {}) == ["b"]
}

test "it may call if the passenger is in time anyway, or would be late anyway" {
  expect with_call_on_the_way(each(at(8, 25), at(8, 19)), _ => {}) == []
}

test "a party on its ship isn't in the way if the road would be slower without its stop" {
  var world = port_with_detour()
  world.parties["a"] = ashore(4, at(9))
  world.parties["b"] = Party { ..party(4, at(8), at(16)), destination: south_quay }
  world.parties["c"] = ashore(4, at(12))
  out = trip_with(world, at(8, 30), [("b", :leave_ship, at(8, 45)), ("b", :reach_shore, at(8, 50))])
  back = trip_with(world, at(11, 20), [
    ("c", :leave_shore, at(11, 30)),
    ("b", :leave_shore, at(11, 40)),
    ("b", :reach_ship, at(11, 45)),
    ("c", :reach_ship, at(11, 45)),
  ])

  expect rides_in_the_way(world, [out]).has("b") and holds(world, [out, back.claimed_by("dan")])
}

// Party a's return is in time, but has no name. Dan is down for b's trip, which is at the same
// time.
fn with_driver_taken(change: fn(edit World, edit Trip)) -> List<Text> {
  var world = port()
  world.parties["a"] = ashore(4, at(9))
  world.parties["b"] = party(8, at(8), at(16))
  back =
    trip_with(world, at(8, 10), [("a", :leave_shore, at(8, 20)), ("a", :reach_ship, at(8, 40))])
  var out =
    trip_with(world, at(8, 30), [("b", :leave_ship, at(8, 45)), ("b", :reach_shore, at(9, 5))])
  (out.number, out.van, out.pencilled) = (2, "red", "dan")
  change(edit world, edit out)
  rides_in_the_way(world, [back, out])
}

test "a party on its ship can't have the driver who could fetch one that has nobody" {
  expect with_driver_taken((_, _) => {}) == ["b"]
  expect with_driver_taken((_, trip) => trip = trip.claimed_by("dan")) == ["b"]
}

test "it may have a driver who couldn't fetch that party anyway" {
  expect with_driver_taken((world, _) => set_driver(edit world, "dan", late_comer())) == []
  expect with_driver_taken((world, _) => set_driver(edit world, "dan", driver(["south"]))) == []
  expect with_driver_taken((world, _) => edit_party(edit world, "b", b => b.progress = :ashore))
    == []
}
