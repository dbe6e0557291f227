// The rules that a random day is checked against. Nothing here draws a number, so a check can be
// added without changing any day.
//
// `set_hours`, `claim_trip`, `request` and `report` each make that change, and compare the plan
// with the one before. `check_step` has the rules that hold after any.
import error
import server/saved_state
import ./claiming
import ./fleet { Shift }
import ./reports
import ./requests
import ./rescue_model { could_be_fetched, could_take }
import ./ride { Ride }
import ./risk_routes
import ./sample { stay_of }
import ./state { State, coordinator_role }
import ./trip { Stop, StopKind, Trip }
import ./trouble
import ./world { World }

// Shortening or lengthening a driver's hours leaves the names and claims that it can.
pub fn set_hours(edit state: State, name: Str, hours: List<Shift>, now: Moment) {
  before = state.schedule().trips
  claiming.set_hours(edit state, name, hours, now)
  check_names_stay(before, state, now)

  // A trip that has set off keeps its driver.
  for was in before {
    if was.phase is not :planned and state.trip(was.number) is some(trip) {
      expect trip.driver == was.driver
    }
  }
}

// A claim that's allowed is within the driver's hours, and leaves the other trips their names,
// unless it's for a party ashore and they aren't.
pub fn claim_trip(edit state: State, number: Int, name: Str, now: Moment) {
  var calm = copy state
  calm.replan(now)
  (world, before) = (state.world(now), state.schedule())
  claiming.claim_trip(edit state, number, name, now)
  if calm.schedule() != before
      or before.trips.any(trip => trip.number == number and trip.driver == name) {
    return
  }

  // Any replan may move trips for the sake of a party that's in need.
  if before.trips.any(trip => trip.name() is none)
      or not trouble.in_trouble(world, before).is_empty() {
    return
  }

  claimed = state.trip(number) else panic("it was just claimed")
  expect claimed.driver == name
  expect world.drivers.get(name) is some(driver)
    and driver.can_come(claimed.departs_at, claimed.ends_at)
  for was in before.trips {
    may_lose = world.serves_party_ashore(claimed) and not world.serves_party_ashore(was)
    if not may_lose { expect state.trip(was.number)?.name() is not none }
  }
}

pub fn request(edit state: State, id: Str, ride: Ride, now: Moment) {
  var if_nobody_asked = copy state
  if_nobody_asked.replan(now)
  before = if_nobody_asked.schedule().itineraries()
  requests.request(edit state, id, ride, now)

  // It has ended no claim, and cost no trip its name.
  check_names_stay(if_nobody_asked.schedule().trips, state, now)
  for was in if_nobody_asked.schedule().trips {
    trip = state.trip(was.number) else panic("a request takes away no trip")
    expect trip.driver == was.driver and (trip.name() is not none or was.name() is none)
  }

  // The new party has cost nobody their ride or the stay that they asked for, and made nobody late.
  after = state.schedule().itineraries()
  for other, party in state.world(now).parties {
    was = before.at(other, :reach_ship) else continue
    expect after.at(other, :reach_ship) is some(back) and back <= max(was, party.deadline)

    asked_for = 1m * (state.rides.get(other)?.min_stay_minutes else panic("it's an open ride"))
    had = stay_of(before, other) else continue
    expect stay_of(after, other) is some(has) and has >= min(had, asked_for)
  }
}

pub fn report(edit state: State, number: Int, stop: Stop, is_no_show: Bool, now: Moment) {
  if is_no_show {
    reports.no_show(edit state, number, stop.ride, stop.kind, now)

    // Nobody is given up on before the time that they were shown.
    expect stop.at <= now
  } else {
    reports.stop_made(edit state, number, stop.ride, stop.kind, now)
  }

  check_stray_pickups(state, number, stop, is_no_show, now)
}

// Reports each of the party's pickups that isn't on the trip, just after its `last` stop. The
// driver is told if that has been done, and is otherwise warned off the party unless it's in their
// van.
fn check_stray_pickups(state: State, number: Int, last: Stop, was_no_show: Bool, now: Moment) {
  trip = state.trip(number) else return
  is_turned_back = state.rides.get(last.ride)?.is_turned_back == true
  for kind in [StopKind.leave_ship, :leave_shore] {
    if trip.stop_of(last.ride, kind) is not none { continue }
    is_repeat = (Int(kind) < Int(last.kind) or (kind == last.kind and not was_no_show))
      and not (kind is :leave_shore and is_turned_back)
    is_in_van = last.kind.is_pickup and not was_no_show

    var after = copy state
    reports.stop_made(edit after, number, last.ride, kind, now) catch error.Error(refusal) {
      expect refusal.reason.contains("already been reported") == is_repeat
      expect refusal.reason.contains("Don't take this party") == (not is_repeat and not is_in_van)
      continue
    }

    panic("a stop that isn't on the trip was accepted")
  }
}

// Checks the state `after` an event, and again once the minute's replan has followed. Returns that.
pub fn check_step(before: State, after: State, now: Moment, has_detours: Bool) -> State {
  var tx = saved_state.fake_tx("ann", now, coordinator_role)
  saved_state.run_rules(before, after, edit tx)
  expect tx.broken_rule is none
  check_trips(after, now)

  // A change that replans puts the parties ashore first at once. Where there are detours, its
  // last step can add a stop that shortens a trip, and only the next replan uses that time.
  if not has_detours and after.schedule() != before.schedule() {
    check_parties_ashore(after, now, false)
    check_nameless_returns(after, now, false)
  }

  var state = copy after
  state.replan(now)
  check_names_stay(after.schedule().trips, state, now)
  check_nameless_returns(state, now, has_detours)
  expect sample.is_sound(state.world(now), state.schedule().trips)
  check_parties_ashore(state, now, has_detours)
  check_trips(state, now)
  state
}

// A party is only late, or misses its ship, if no driver could do better for it with the parties on
// ships giving way. A return with no name is no way back, and holds no van.
fn check_parties_ashore(state: State, now: Moment, has_detours: Bool) {
  (world, all_trips) = (state.world(now), state.schedule().trips)
  trips = all_trips.filter(trip => trip.name() is not none)
  for id, party in world.parties {
    if is_aboard_by(trips, id, party.deadline) { continue }
    expect risk_routes.at_risk(state, now).any(each => each.ride.id == id)
    if not party.has_left() { continue }
    for limit in [party.deadline, party.sails_at - 1us] {
      if is_aboard_by(trips, id, limit) { continue }
      var lenient = copy world
      lenient.parties[id].deadline = limit
      check_no_way_back(lenient, trips, id, has_detours)
    }

    // A party with no return at all gets a van that's idle, even if nobody is free to drive it.
    if party.progress is :ashore and state.schedule().return_trip(id) is none {
      expect not could_be_fetched(world, all_trips, party)
    }
  }
}

fn check_no_way_back(world: World, trips: [Trip], id: Str, has_detours: Bool) {
  expect rescue_model.timely_plan(world, trips, id) is none
  expect rescue_model.timely_plan(world, without_lost_causes(world, trips, id), id) is none

  // A simpler model tries a lone trip at every minute. Where there are detours, it can't tell if
  // dropping a stop would make another party late.
  party = world.party(id)
  if has_detours or party.progress is not :ashore { return }
  fixed = trips.filter(trip => trip.phase is not :planned or world.serves_party_ashore(trip))
  expect not could_be_fetched(world, fixed, party, needs_name: true)
}

// Takes off the returns of the waiting parties whose ships have sailed, which lose nothing if they
// wait for this one.
fn without_lost_causes(world: World, trips: [Trip], ride: Str) -> List<Trip> {
  trips.map(trip => Trip {
    ..trip,
    stops: trip.stops.filter(stop => {
      party = world.party(stop.ride)
      stop.ride == ride or party.progress is not :ashore or world.now < party.sails_at
    }),
  })
}

fn is_aboard_by(trips: [Trip], ride: Str, time: Moment) -> Bool {
  trips.any(trip => trip.stop_of(ride, :reach_ship) is some(stop) and stop.at <= time)
}

// A party's return only lacks a name if nobody could drive it, or fetch the party in time on a trip
// of its own, even with the parties on ships giving way. It's listed exactly then.
fn check_nameless_returns(state: State, now: Moment, has_detours: Bool) {
  (world, trips) = (state.world(now), state.schedule().trips)
  var nameless = List<Text>()
  for trip in trips.filter(each => each.name() is none) {
    rides = Set.of(trip.stops.map(stop => stop.ride)).keys()
    fixed = trips.filter(other => {
      (other != trip or rides.size > 1)
        and (has_detours or other.phase is not :planned or world.serves_party_ashore(other))
    })

    expect not world.drivers.any((id, _) => could_take(world, fixed, id, trip))
    for ride in rides {
      party = world.party(ride)
      if party.progress is :ashore and not has_detours {
        expect not could_be_fetched(world, fixed, party, needs_name: true)
      }
    }

    nameless.append(rides)
  }

  listed = risk_routes.at_risk(state, now).filter(each => each.reasons.has(:nobody_free))
  expect Set.of(listed.map(each => each.ride.id)) == Set.of(nameless)
}

// A pencilled name only changes if that driver can't take the trip any more.
fn check_names_stay(before: [Trip], after: State, now: Moment) {
  (world, trips) = (after.world(now), after.schedule().trips)
  for trip in trips {
    id = before.first_where(was => was.number == trip.number)?.pencilled else continue
    if trip.driver is none and trip.pencilled != id {
      expect not could_take(world, trips, id, trip)
    }
  }
}

// Every trip sets off in a shift, and only runs past it for parties ashore. One that hasn't set off
// has someone who could drive it.
fn check_trips(state: State, now: Moment) {
  world = state.world(now)
  for trip in state.schedule().trips {
    shifts = world.van(trip.van).shifts.filter(shift => shift.from <= trip.departs_at < shift.until)
    if trip.phase is :planned {
      expect not shifts.is_empty() and rescue_model.has_driver(world, trip)
    }

    if trip.stops.any(stop => world.party(stop.ride).progress is :on_ship) {
      expect shifts.any(shift => trip.ends_at <= shift.until)
    }
  }
}
