// Compares whether a party is turned back with the rule, worked out by hand for one van.
import ./claiming
import ./fleet { Driver, Shift }
import ./reports
import ./requests
import ./ride { Ride }
import ./sample { at, driver, is_sound, north_quay, south_quay, van }
import ./sample_state { anns_ride, ship_at, stored_port }
import ./ship { Ship }
import ./starting
import ./state { State }

// A party of two from each of these ships is picked up at the north quay at 10:00. A ride's id is
// its position. If they go on to the mall, they can all be back at 10:41.
fn riding_out(ships: [Str]) -> State {
  var state = stored_port(["north", "south"])
  for i, ship in ships {
    state.ships.put(ship, ship_at(north_quay))
    requests.request(edit state, "{i}", anns_ride(ship, 2, at(10), at(16)), at(9))
  }

  claiming.claim_trip(edit state, 1, "dan", at(9))
  starting.start(edit state, 1, at(9, 45))
  for i in 0..ships.size { reports.stop_made(edit state, 1, "{i}", :leave_ship, at(10)) }

  state
}

fn set_times(edit state: State, id: Str, deadline: Moment, boarding: Int, now: Moment) {
  ship = state.ships.get(id) else panic("the test added it")
  state.change_ship(
    id,
    Ship { ..ship, departs_at: deadline + 1m * boarding, boarding_minutes: boarding },
    now,
  )
  expect is_sound(state.world(now), state.schedule().trips)
}

fn aboard_at(state: State, ride: Str) -> Moment {
  state.schedule().time_of(ride, :reach_ship) else panic("the van can bring it back")
}

fn is_turned(state: State, ride: Str) -> Bool {
  state.schedule().time_of(ride, :reach_shore) is none
}

// These are minutes from 10:00.
type Gone = Int where 0 <= it <= 30
type Due = Int where -10 <= it <= 60
type Boarding = Int where 1 <= it <= 60

test "a ship's parties are turned back exactly if they'd be late, and that's sooner and in time to sail" (
  gone: Gone,
  due: Due,
  boarding: Boarding,
  has_shipmates: Bool,
) {
  var state = riding_out(if has_shipmates { ["tern", "tern"] } else { ["tern"] })
  set_times(edit state, "tern", at(10, due), boarding, at(10, gone))
  (going_on, turning_back) = (max(gone, 20) + 21, 2 * gone)
  should_turn = going_on > due and turning_back < going_on and turning_back < due + boarding
  for ride in state.rides.all().keys() {
    expect is_turned(state, ride) == should_turn
    if going_on > due {
      expect aboard_at(state, ride) == at(10, if should_turn { turning_back } else { going_on })
    }
  }
}

type Early = Int where 0 <= it <= 20
type Spare = Int where 0 <= it <= 50

test "a party is turned back exactly if another in its van is still in time" (
  gone: Early,
  spare: Spare,
) {
  var state = riding_out(["tern", "gull"])
  set_times(edit state, "gull", at(10, 41 + spare), 60, at(10))
  set_times(edit state, "tern", at(10, 40), 60, at(10, gone))
  expect aboard_at(state, "1") <= at(10, 41 + spare) and not is_turned(state, "1")
  expect is_turned(state, "0") == (2 * gone <= spare)
}

type Later = Int where 40 <= it <= 85
type Brief = Int where 1 <= it <= 30
type Vanload = Int where 6 <= it <= 8

// Another party waits at the mall, and may need Dan first. Says whether the one that's riding out
// is turned back, and whether he has each of them aboard in time, and before its ship sails.
fn outcome(
  take state: State,
  gone: Early,
  times: [(Later, Brief); 2],
  people: Vanload,
) -> List<Bool> {
  ride = state.rides.get("0") else panic("it was booked")
  state.ships.put("gull", state.ships.get("tern") else panic("the test added it"))
  state.rides.put("1", Ride { ..ride, ship: "gull", people, progress: :ashore })
  set_times(edit state, "gull", at(10, times[1].0), times[1].1, at(10))
  set_times(edit state, "tern", at(10, times[0].0), times[0].1, at(10, gone))

  var facts: List<Bool> = [is_turned(state, "0")]
  for id, party in state.world(at(10, gone)).parties {
    has_name = state.schedule().return_trip(id)?.name() is not none
    facts.push(has_name and aboard_at(state, id) <= party.deadline)
    facts.push(has_name and aboard_at(state, id) < party.sails_at)
  }

  facts
}

test "a van that nobody is there to drive doesn't change who's turned back, or who gets aboard" (
  gone: Early,
  times: [(Later, Brief); 2],
  people: Vanload,
) {
  state = riding_out(["tern"])
  var with_spare = copy state
  with_spare.vans.put("red", van(8))
  expect outcome(with_spare, gone, times, people) == outcome(state, gone, times, people)
}

test "a van that has been turned for one party is no further away when it's turned for another" {
  var state = riding_out(["tern", "gull"])
  set_times(edit state, "tern", at(10, 30), 60, at(10, 5))
  set_times(edit state, "gull", at(10, 30), 60, at(10, 8))
  expect aboard_at(state, "0") == at(10, 10) and aboard_at(state, "1") == at(10, 10)
}

test "a party isn't turned back to a gate that its driver can't pass" {
  var state = riding_out(["tern"])
  state.drivers.put("dan", driver(["north"]))
  state.drivers.put("eve", driver(["south"]))
  state.change_ship("tern", ship_at(south_quay, at(11, 30)), at(10, 5))
  expect not is_turned(state, "0")
}

// The other party waits at the mall, and its ship is at the south quay. It's late already, and
// would be aboard at 10:40 if the van went on, or else at 10:50.
test "a party isn't turned back if another would then miss its ship" {
  var state = riding_out(["tern"])
  sails_at = each(at(10, 50), at(10, 51))
  state.ships.put("gull", ship_at(south_quay, sails_at))
  ride = state.rides.get("0") else panic("it was booked")
  state.rides.put("1", Ride { ..ride, ship: "gull", progress: :ashore })
  set_times(edit state, "tern", at(10, 30), 60, at(10, 5))
  expect is_turned(state, "0") == (sails_at == at(10, 51))
  expect aboard_at(state, "1") < sails_at
}

// If the van went on, it would be fetching the first party when the second's trip is to leave.
test "a party on its ship keeps its trip and its driver if only going on would need them" {
  var state = riding_out(["tern"])
  state.ships.put("gull", ship_at(south_quay))
  first = state.rides.get("0") else panic("it was booked")
  ride = Ride { ..first, ship: "gull", people: 8, leave_at: at(11, 5), progress: :on_ship }
  requests.request(edit state, "1", ride, at(10))
  number = state.schedule().trips[1].number
  claiming.claim_trip(edit state, number, "dan", at(10))
  claimed = state.trip(number)

  set_times(edit state, "tern", at(10, 30), 60, at(10, 5))
  expect is_turned(state, "0") and claimed?.departs_at == at(10, 50)
  expect state.trip(number) == claimed
}

// Only the red van holds the other party, and that trip takes 45 minutes. Dan is home at 10:30 if
// he goes on, or else at 10:39.
test "a party isn't turned back if another would then have nobody to fetch it" {
  var state = riding_out(["tern"])
  until = each(at(11, 23), at(11, 24))
  state.vans.put("red", van(12))
  state.ships.put("gull", ship_at(south_quay))
  ride = state.rides.get("0") else panic("it was booked")
  state.rides.put("1", Ride { ..ride, ship: "gull", people: 12, progress: :ashore })
  state.drivers.put("eve", Driver {
    ..driver(["north"]),
    hours: [Shift { from: at(15), until: at(16) }],
  })

  claiming.set_hours(edit state, "dan", [Shift { from: at(8), until }], at(10))
  set_times(edit state, "tern", at(10, 30), 60, at(10, 12))
  expect is_turned(state, "0") == (until == at(11, 24))
  expect state.schedule().return_trip("1")?.name() is not none
}
