// A plain model of precedence. It takes the parties that are on their ships off a plan, and then
// tries every way to bring one late party back in time that costs the others ashore nothing. It
// uses none of the planner's code.
import ./audit
import ./fleet { Driver }
import ./harbor { PlaceId, center }
import ./sample { ashore, at, is_sound, mall, north_quay, party, port, trip_with, van }
import ./trip { Stop, StopKind, Trip }
import ./whereabouts { Position }
import ./world { Party, World }

// Returns a sound plan in which a driver has this party back by its deadline, if it finds one.
pub fn timely_plan(world: World, trips: [Trip], ride: Str) -> List<Trip>? {
  bare = try without_waiting_parties(world, trips, ride)
  emptied = trips
    .filter(trip => trip.stop_of(ride, :reach_ship) is not none)
    .filter(trip => not bare.any(other => other.number == trip.number))
    .map(trip => Trip { ..trip, stops: [] })

  for trip in bare + emptied + new_trips(world, trips) {
    // A van that's out when it has no shift only finishes what it has begun.
    if trip.phase is not :planned and world.van(trip.van).shift_at(trip.departs_at) is none {
      continue
    }

    // Parties on ships only stay on a trip if they shorten it, so they aren't in anyone's way
    // there.
    if trip.stops.any(stop => world.party(stop.ride).progress is :on_ship) { continue }

    others = bare.filter(other => other.number != trip.number)
    for stops in orders(world, trip, ride) {
      for start in starts(world, others, trip) {
        candidate = timed(world, Trip { ..trip, stops }, start, ride, bare) else continue
        plan = others + [with_name(world, others, candidate) else continue]
        if is_sound(world, plan) { return plan }
      }
    }
  }

  none
}

// The trip with a driver who has its passes and hours, and is down for no other then.
fn with_name(world: World, others: [Trip], trip: Trip) -> Trip? {
  for id, driver in world.drivers {
    if (trip.driver is none or trip.driver == id)
        and has_driver(world, trip.claimed_by(id))
        and driver.can_come(audit.needed_from(trip, world.now), trip.ends_at)
        and not others.any(other => other.name() == id and other.overlaps(trip)) {
      return if trip.driver is none { Trip { ..trip, pencilled: id } } else { trip }
    }
  }

  none
}

// Takes off the party's own return, and each party that's on its ship. But if a trip would be too
// slow without them, because their stops are on a detour that beats the direct road, they stay.
fn without_waiting_parties(world: World, trips: [Trip], ride: Str) -> List<Trip>? {
  var leaving = Set.of(world.parties.keys().filter(id => world.party(id).progress is :on_ship))
  is_fetched = world.party(ride).progress is not :riding_back
  loop {
    bare = trips.map(trip => Trip {
      ..trip,
      stops: trip.stops.filter(stop => {
        is_own_return = is_fetched and stop.ride == ride and stop.kind is :leave_shore | :reach_ship
        not is_own_return and not leaving.has(stop.ride)
      }),
    })

    slow = bare.find_where(trip => is_needed(trip) and not keeps_its_times(world, trip))
      else return bare.filter(is_needed)
    count = leaving.size
    for stop in trips[slow].stops { _ = leaving.swap_remove(stop.ride) }
    if leaving.size == count { return none }
  }
}

fn is_needed(trip: Trip) -> Bool { trip.phase is not :planned or not trip.stops.is_empty() }

fn keeps_its_times(world: World, trip: Trip) -> Bool { audit.can_be_driven(world, [trip]) }

// One for each van. `starts` finds when it could set off.
fn new_trips(world: World, trips: [Trip]) -> List<Trip> {
  number = (trips.map(trip => trip.number).max() else 0) + 1
  world.vans.map((van, _) => {
    Trip { number, van, departs_at: world.now + forever, ends_at: world.now + forever, stops: [] }
  })
}

// Each order of the trip's stops that has the party's way back somewhere among them. A trip has at
// most 30 stops.
fn orders(world: World, trip: Trip, ride: Str) -> List<List<Stop>> {
  var found = List<List<Stop>>()
  is_passenger = world.party(ride).progress is :riding_back
  if trip.phase is :heading_home(_) or (not is_passenger and trip.stops.size + 2 > 30) {
    return found
  }

  // A passenger stays in its own van, and is let out no later in the trip than was planned.
  planned = trip.stops.find_where(stop => stop.ride == ride)
  furthest = if is_passenger { planned else return found } else { trip.stops.size }
  rest = trip.stops.filter(stop => stop.ride != ride or stop.kind is not :reach_ship)
  for last in 0..=furthest {
    stops = rest[..last] + [new_stop(world, ride, :reach_ship)] + rest[last..]
    if is_passenger {
      found.push(stops)
      continue
    }

    for first in 0..=last {
      found.push(stops[..first] + [new_stop(world, ride, :leave_shore)] + stops[first..])
    }
  }

  found
}

fn new_stop(world: World, ride: Str, kind: StopKind) -> Stop {
  party = world.party(ride)
  place = if kind is :reach_ship { party.berth } else { party.destination }
  Stop { ride, kind, place, people: party.people, at: party.deadline, promised: party.deadline }
}

// The times at which the trip could set off. One that nobody has claimed can go as soon as a driver
// has had notice, its shift or that driver's hours have begun, and its van and driver are back.
fn starts(world: World, others: [Trip], trip: Trip) -> List<Position> {
  if trip.phase is not :planned or trip.driver is not none { return [trip.start()] }
  is_new = trip.departs_at == world.now + forever
  shifts = world.van(trip.van).shifts
    .filter(shift => is_new or shift.from <= trip.departs_at < shift.until)
  times = shifts.map(shift => shift.from)
    + others.map(other => other.ends_at)
    + world.drivers.values()
      .flat_map(driver => copy driver.hours else [])
      .map(period => period.from)
    + [world.now + 10m, trip.departs_at]
  times
    .filter(at => min(world.now + 10m, trip.departs_at) <= at <= trip.departs_at)
    .filter(at => shifts.any(shift => shift.from <= at < shift.until))
    .map(at => Position { place: center, at })
}

// Drives the trip. Returns none if that would move another party's pickup, delay its drop-off, or
// leave this party late. A minute's stay is enough for it.
fn timed(world: World, take trip: Trip, start: Position, ride: Str, plan: [Trip]) -> Trip? {
  party = world.party(ride)
  arrival = plan
    .flat_map(each => each.stops)
    .first_where(stop => stop.ride == ride and stop.kind is :reach_shore)?.at
  var ready_at = if arrival is some(time) { time + 1m } else { party.ready_at }
  var van = start
  for edit stop in trip.stops {
    var at = van.at + world.harbor.travel(van.place, stop.place)
    if stop.ride == ride and stop.kind is :leave_shore {
      at = max(at, ready_at)
    } else if at
        > (if stop.ride == ride and stop.kind is :reach_ship { party.deadline } else { stop.at }) {
      return none
    } else if stop.kind.is_pickup {
      at = stop.at
    }

    if stop.ride == ride and stop.kind is :reach_shore { ready_at = at + 1m }
    stop.at = at
    van = Position { place: stop.place, at }
  }

  // A van may run past its shift, but doesn't set off early just to wait for a pickup after it.
  if trip.phase is :planned {
    trip.departs_at = trip.stops[0].at - world.harbor.travel(center, trip.stops[0].place)
    if world.van(trip.van).shift_at(trip.departs_at) is none { return none }
  }

  trip.ends_at = van.at + world.harbor.travel(van.place, center)
  trip
}

pub fn has_driver(world: World, trip: Trip) -> Bool {
  world.drivers.any((id, driver) => {
    (trip.driver is none or trip.driver == id)
      and is_let_in(world, driver, center, trip.ends_at)
      and trip.stops.all(stop => is_let_in(world, driver, stop.place, stop.at))
  })
}

// Whether this driver has the passes and the hours for the trip, and is down for none of `trips`
// then.
pub fn could_take(world: World, trips: [Trip], id: Str, trip: Trip) -> Bool {
  world.drivers.get(id) is some(driver)
    and has_driver(world, trip.claimed_by(id))
    and driver.can_come(trip.departs_at, trip.ends_at)
    and not trips.any(other => other.name() == id and other.overlaps(trip))
}

pub fn is_let_in(world: World, driver: Driver, place: PlaceId, time: Moment) -> Bool {
  world.harbor.places[place].gate is not some(gate)
    or driver.passes.any(pass => pass.gate == gate and time <= pass.valid_until)
}

// Whether a van could fetch this party in time, on a trip of its own, if only the `fixed` trips
// were kept. It tries every minute. Unless the trip `needs_name`, any driver with its passes will
// do.
pub fn could_be_fetched(
  world: World,
  fixed: [Trip],
  party: Party,
  needs_name: Bool = false,
) -> Bool {
  harbor = world.harbor
  for minute in 10..(party.deadline - world.now) / 1m {
    departs_at = world.now + 1m * minute
    pickup_at = departs_at + harbor.travel(center, party.destination)
    arrives_at = pickup_at + harbor.travel(party.destination, party.berth)
    ends_at = arrives_at + harbor.travel(party.berth, center)
    meanwhile = fixed.filter(trip => trip.departs_at < ends_at and departs_at < trip.ends_at)
    has_driver = world.drivers.any((id, driver) => {
      is_free =
        driver.can_come(departs_at, ends_at) and not meanwhile.any(trip => trip.name() == id)
      (is_free or not needs_name)
        and [party.destination, party.berth].all(
          place => is_let_in(world, driver, place, arrives_at)
        )
        and is_let_in(world, driver, center, ends_at)
    })

    has_van = world.vans.any((code, van) => {
      van.seats >= party.people
        and van.shifts.any(shift => shift.from <= departs_at and ends_at <= shift.until)
        and not meanwhile.any(trip => trip.van == code)
    })

    if has_driver and has_van and party.ready_at <= pickup_at and arrives_at <= party.deadline {
      return true
    }
  }

  false
}

test "the model takes a van from a party on its ship, and only spare seats from one ashore" {
  var world = port()
  world.parties["a"] = ashore(4, at(8, 40))
  world.parties["b"] = Party { ..party(8, at(8), at(16)), berth: mall, destination: north_quay }
  out = trip_with(world, at(8, 10), [("b", :leave_ship, at(8, 20)), ("b", :reach_shore, at(8, 40))])
  expect timely_plan(world, [out], "a") is not none

  // A party that has left keeps its van.
  world.parties["b"] = Party {
    ..world.party("b"),
    progress: :ashore,
    berth: north_quay,
    destination: mall,
  }

  back =
    trip_with(world, at(8, 10), [("b", :leave_shore, at(8, 20)), ("b", :reach_ship, at(8, 40))])
  expect timely_plan(world, [back], "a") is none

  // But it shares the seats that it doesn't need.
  world.vans["blue"] = van(12)
  expect timely_plan(world, [back], "a") is not none
}
