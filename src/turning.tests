// When a party is turned back. The first tests compare that with the rule, worked out by hand for
// one van, and the last go through the routes.
import json
import server/scenarios { Reply, kill, start }
import ./claiming
import ./fleet { Driver, Shift }
import ./reports
import ./requests
import ./ride { Ride }
import ./sample { at, driver, is_sound, north_quay, south_quay, van }
import ./sample_state { anns_ride, ship_at, stored_port }
import ./scenes {
  Mission, add_driver, ask, book, drive_until, expect_aboard_at, expect_return, late_rides, reasons,
  report_stop, set_departure, set_hours, set_off, sign_up, skip_to, time, with_mission,
  with_two_vans,
}
import ./ship { Ship }
import ./starting
import ./state { State }

// A party of two from each of these ships is picked up at the north quay at 10:00. A ride's id is
// its position. If they go on to the mall, they can all be back at 10:41.
fn riding_out(ships: [Str]) -> State {
  var state = stored_port(["north", "south"])
  for i, ship in ships {
    state.ships.put(ship, ship_at(north_quay))
    requests.request(edit state, "{i}", anns_ride(ship, 2, at(10), at(16)), at(9))
  }

  claiming.claim_trip(edit state, 1, "dan", at(9))
  starting.start(edit state, 1, at(9, 45))
  for i in 0..ships.size { reports.stop_made(edit state, 1, "{i}", :leave_ship, at(10)) }

  state
}

fn set_times(edit state: State, id: Str, deadline: Moment, boarding: Int, now: Moment) {
  ship = state.ships.get(id) else panic("the test added it")
  state.change_ship(
    id,
    Ship { ..ship, departs_at: deadline + 1m * boarding, boarding_minutes: boarding },
    now,
  )
  expect is_sound(state.world(now), state.schedule().trips)
}

fn aboard_at(state: State, ride: Str) -> Moment {
  state.schedule().time_of(ride, :reach_ship) else panic("the van can bring it back")
}

fn is_turned(state: State, ride: Str) -> Bool {
  state.schedule().time_of(ride, :reach_shore) is none
}

// These are minutes from 10:00.
type Gone = Int where 0 <= it <= 30
type Due = Int where -10 <= it <= 60
type Boarding = Int where 1 <= it <= 60

test "a ship's parties are turned back exactly if they'd be late, and that's sooner and in time to sail" (
  gone: Gone,
  due: Due,
  boarding: Boarding,
  has_shipmates: Bool,
) {
  var state = riding_out(if has_shipmates { ["tern", "tern"] } else { ["tern"] })
  set_times(edit state, "tern", at(10, due), boarding, at(10, gone))
  (going_on, turning_back) = (max(gone, 20) + 21, 2 * gone)
  should_turn = going_on > due and turning_back < going_on and turning_back < due + boarding
  for ride in state.rides.all().keys() {
    expect is_turned(state, ride) == should_turn
    if going_on > due {
      expect aboard_at(state, ride) == at(10, if should_turn { turning_back } else { going_on })
    }
  }
}

type Early = Int where 0 <= it <= 20
type Spare = Int where 0 <= it <= 50

test "a party is turned back exactly if another in its van is still in time" (
  gone: Early,
  spare: Spare,
) {
  var state = riding_out(["tern", "gull"])
  set_times(edit state, "gull", at(10, 41 + spare), 60, at(10))
  set_times(edit state, "tern", at(10, 40), 60, at(10, gone))
  expect aboard_at(state, "1") <= at(10, 41 + spare) and not is_turned(state, "1")
  expect is_turned(state, "0") == (2 * gone <= spare)
}

type Later = Int where 40 <= it <= 85
type Brief = Int where 1 <= it <= 30
type Vanload = Int where 6 <= it <= 8

// Another party waits at the mall, and may need Dan first. Says whether the one that's riding out
// is turned back, and whether he has each of them aboard in time, and before its ship sails.
fn outcome(
  take state: State,
  gone: Early,
  times: [(Later, Brief); 2],
  people: Vanload,
) -> List<Bool> {
  ride = state.rides.get("0") else panic("it was booked")
  state.ships.put("gull", state.ships.get("tern") else panic("the test added it"))
  state.rides.put("1", Ride { ..ride, ship: "gull", people, progress: :ashore })
  set_times(edit state, "gull", at(10, times[1].0), times[1].1, at(10))
  set_times(edit state, "tern", at(10, times[0].0), times[0].1, at(10, gone))

  var facts: List<Bool> = [is_turned(state, "0")]
  for id, party in state.world(at(10, gone)).parties {
    has_name = state.schedule().return_trip(id)?.name() is not none
    facts.push(has_name and aboard_at(state, id) <= party.deadline)
    facts.push(has_name and aboard_at(state, id) < party.sails_at)
  }

  facts
}

test "a van that nobody is there to drive doesn't change who's turned back, or who gets aboard" (
  gone: Early,
  times: [(Later, Brief); 2],
  people: Vanload,
) {
  state = riding_out(["tern"])
  var with_spare = copy state
  with_spare.vans.put("red", van(8))
  expect outcome(with_spare, gone, times, people) == outcome(state, gone, times, people)
}

test "a van that has been turned for one party is no further away when it's turned for another" {
  var state = riding_out(["tern", "gull"])
  set_times(edit state, "tern", at(10, 30), 60, at(10, 5))
  set_times(edit state, "gull", at(10, 30), 60, at(10, 8))
  expect aboard_at(state, "0") == at(10, 10) and aboard_at(state, "1") == at(10, 10)
}

test "a party isn't turned back to a gate that its driver can't pass" {
  var state = riding_out(["tern"])
  state.drivers.put("dan", driver(["north"]))
  state.drivers.put("eve", driver(["south"]))
  state.change_ship("tern", ship_at(south_quay, at(11, 30)), at(10, 5))
  expect not is_turned(state, "0")
}

// The other party waits at the mall, and its ship is at the south quay. It's late already, and
// would be aboard at 10:40 if the van went on, or else at 10:50.
test "a party isn't turned back if another would then miss its ship" {
  var state = riding_out(["tern"])
  sails_at = each(at(10, 50), at(10, 51))
  state.ships.put("gull", ship_at(south_quay, sails_at))
  ride = state.rides.get("0") else panic("it was booked")
  state.rides.put("1", Ride { ..ride, ship: "gull", progress: :ashore })
  set_times(edit state, "tern", at(10, 30), 60, at(10, 5))
  expect is_turned(state, "0") == (sails_at == at(10, 51))
  expect aboard_at(state, "1") < sails_at
}

// If the van went on, it would be fetching the first party when the second's trip is to leave.
test "a party on its ship keeps its trip and its driver if only going on would need them" {
  var state = riding_out(["tern"])
  state.ships.put("gull", ship_at(south_quay))
  first = state.rides.get("0") else panic("it was booked")
  ride = Ride { ..first, ship: "gull", people: 8, leave_at: at(11, 5), progress: :on_ship }
  requests.request(edit state, "1", ride, at(10))
  number = state.schedule().trips[1].number
  claiming.claim_trip(edit state, number, "dan", at(10))
  claimed = state.trip(number)

  set_times(edit state, "tern", at(10, 30), 60, at(10, 5))
  expect is_turned(state, "0") and claimed?.departs_at == at(10, 50)
  expect state.trip(number) == claimed
}

// Only the red van holds the other party, and that trip takes 45 minutes. Dan is home at 10:30 if
// he goes on, or else at 10:39.
test "a party isn't turned back if another would then have nobody to fetch it" {
  var state = riding_out(["tern"])
  until = each(at(11, 23), at(11, 24))
  state.vans.put("red", van(12))
  state.ships.put("gull", ship_at(south_quay))
  ride = state.rides.get("0") else panic("it was booked")
  state.rides.put("1", Ride { ..ride, ship: "gull", people: 12, progress: :ashore })
  state.drivers.put("eve", Driver {
    ..driver(["north"]),
    hours: [Shift { from: at(15), until: at(16) }],
  })

  claiming.set_hours(edit state, "dan", [Shift { from: at(8), until }], at(10))
  set_times(edit state, "tern", at(10, 30), 60, at(10, 12))
  expect is_turned(state, "0") == (until == at(11, 24))
  expect state.schedule().return_trip("1")?.name() is not none
}

// Four are picked up at the quay at 10:00, and at 10:05 their ship is given this departure.
fn change_as_they_ride_out(mission: Mission, departure: Str) -> (Text, Reply) {
  id = ask(sign_up("ann"), mission.ship, 4, "10:00", "16:00").text_at("id")
  skip_to("09:45")
  set_off(mission.dan, 1)
  skip_to("10:00")
  expect report_stop(mission.dan, 1, id, "leave_ship").status() == 200
  skip_to("10:05")
  (id, set_departure(mission.cora, mission.ship, departure))
}

fn expect_only_stop(trip: Reply, kind: Str, clock: Str) {
  expect trip.int_at("stops.size") == 1
  expect trip.text_at("stops.0.kind") == kind and trip.text_at("stops.0.at") == time(clock)
}

test "a party that's riding out is turned back if it would be late, and is listed until it's aboard"
    with scenarios {
  with_mission(mission => {
    (id, moved) = change_as_they_ride_out(mission, "11:30")
    expect moved.text_at("at_risk.0.ride.return.arrives_at") == time("10:10")
    expect moved.json_at("at_risk.0.reasons") == `["turned_back"]`
    expect moved.text_at("at_risk.0.ride.status") == "riding_back"
    expect mission.cora.get("/trips").int_at("trips.size") == 1
    expect_only_stop(mission.dan.get("/trips/1"), "reach_ship", "10:10")

    skip_to("10:07")
    kill()
    start([])
    expect set_departure(mission.cora, mission.ship, "20:00").json_at("at_risk.0.reasons")
      == `["turned_back"]`
    expect_only_stop(mission.dan.get("/trips/1"), "reach_ship", "10:10")

    uncalled = report_stop(mission.dan, 1, id, "reach_shore")
    expect uncalled.text_at("error") == "not_on_trip" and uncalled.contains("Look at the trip")
    expect report_stop(mission.dan, 1, id, "reach_ship").status() == 200
    expect mission.cora.get("/rides/{id}").text_at("status") == "back_aboard"
    expect mission.cora.get("/at-risk").int_at("at_risk.size") == 0
  })
}

test "a party that's riding out goes on if it will be in time, or if its ship has sailed"
    with scenarios {
  with_mission(mission => {
    departure = each("11:45", "09:55")
    (id, moved) = change_as_they_ride_out(mission, departure)
    expect moved.text_at("at_risk.0.ride.outward.arrives_at") == time("10:20")
    expect_return(mission, id, "10:21", "10:41")
    expect late_rides(moved).has(id) == (departure == "09:55")
    expect not moved.contains("turned_back")
  })
}

// Ann's party is at the mall, and Bo's has been in the van for a minute. The scene gets their ids.
fn with_party_just_picked_up(scene: fn(Mission, Text, Text)) {
  with_two_vans((mission, _) => {
    (ann, bo) = (book("ann", mission.ship, 6), book("bo", mission.ship, 4))
    drive_until(mission.dan, "11:06")
    scene(mission, ann, bo)
  })
}

// Dan could only have it aboard at 12:30. That's late, or else after the ship has sailed.
test "a party is turned back if only a van with no driver could have it back in time"
    with scenarios {
  with_party_just_picked_up((mission, ann, bo) => {
    (departs_at, boarding) = each(("13:00", 60), ("12:10", 10))
    change = json.object().put("departs_at", time(departs_at)).put("boarding_minutes", boarding)
    _ = mission.cora.patch("/ships/{mission.ship}", change.finish())
    expect reasons(mission, bo).has("turned_back")
    expect_aboard_at(mission, bo, "11:07")
    expect_aboard_at(mission, ann, "11:47")
  })
}

test "a party goes on if there's a second driver for the van that would have it back in time"
    with scenarios {
  with_party_just_picked_up((mission, _, bo) => {
    _ = add_driver(mission.cora, "eve", "north")
    _ = set_departure(mission.cora, mission.ship, "13:00")
    expect not reasons(mission, bo).has("turned_back")
    expect_return(mission, bo, "11:26", "11:46", "eve")
  })
}

test "a party isn't turned back just because its driver can't come for it later" with scenarios {
  with_two_vans((mission, _) => {
    ann = book("ann", mission.ship, 4)
    drive_until(mission.dan, "10:27")
    set_hours(mission.dan, [("10:00", "10:55")])
    expect mission.cora.get("/rides/{ann}").text_at("status") == "riding_out"
    expect reasons(mission, ann).has("nobody_free")
  })
}
