// Checks that no party ashore is kept late for the sake of one that hasn't left its ship. Like
// audit.stet, it runs on every change, and mustn't call the planner's helpers. It looks for the
// three plainest ways that this can happen, and rescue_model.tests looks for more.
import ./audit
import ./harbor { center }
import ./trip { Stop, Trip }
import ./whereabouts { Position }
import ./world { Party, World }

// A new trip departs at least this long from now.
const notice = 10m

pub fn holds(world: World, trips: [Trip]) -> Bool { rides_in_the_way(world, trips).is_empty() }

// Returns some rides whose parties are on their ships, and without which a party ashore that's
// late, or has no return, could be back in time, or one that nobody is down to fetch could have a
// driver. It's empty if it finds none.
pub fn rides_in_the_way(world: World, trips: [Trip]) -> List<Text> {
  claim every ride in result { world.parties.get(ride)?.progress == :on_ship }

  var in_time = Set<Text>()
  for trip in trips {
    if trip.name() is none { continue }
    for stop in trip.stops {
      deadline = world.parties.get(stop.ride)?.deadline else continue
      if stop.kind is :reach_ship and stop.at <= deadline { in_time.add(stop.ride) }
    }
  }

  yielding = trips.filter(trip => is_only_for_ships(world, trip))
  fixed = trips.filter(trip => trip.name() is not none and not is_only_for_ships(world, trip))
  for ride, party in world.parties {
    if party.progress is :on_ship or in_time.has(ride) or party.deadline < world.now { continue }
    groups =
      [delaying_its_van(world, trips, ride)] + holding_a_lone_trip(world, fixed, yielding, party)
    for stops in groups {
      rides = on_ships(world, stops)
      if not rides.is_empty() and can_do_without(world, trips, rides, ride) { return rides }
    }
  }

  for trip in trips {
    if trip.name() is not none or is_only_for_ships(world, trip) { continue }
    for stops in holding_a_driver(world, trips, yielding, trip) {
      rides = on_ships(world, stops)
      if not rides.is_empty() and can_do_without(world, trips, rides, none) { return rides }
    }
  }

  []
}

fn on_ships(world: World, stops: [Stop]) -> List<Text> {
  Set.of(stops.map(stop => stop.ride)).keys().filter(id => is_on_ship(world, id))
}

fn is_on_ship(world: World, ride: Str) -> Bool { world.parties.get(ride)?.progress == :on_ship }

fn is_only_for_ships(world: World, trip: Trip) -> Bool {
  trip.phase is :planned and trip.stops.all(stop => is_on_ship(world, stop.ride))
}

// The stops before the party's drop-off, if it would be in time without those for parties on ships.
fn delaying_its_van(world: World, trips: [Trip], ride: Str) -> List<Stop> {
  trip = trips.first_where(each => each.stop_of(ride, :reach_ship) is not none) else return []
  party = world.party(ride)
  var van = trip.start()
  for i, stop in trip.stops {
    if is_on_ship(world, stop.ride) { continue }
    var at = van.at + world.harbor.travel(van.place, stop.place)
    if stop.ride == ride and stop.kind is :reach_ship {
      return if at <= party.deadline { trip.stops[..i] } else { [] }
    }

    is_waiting = stop.ride == ride and party.progress is :ashore
    if stop.kind.is_pickup {
      at = max(at, if is_waiting { party.ready_at } else { stop.at })
    }

    van = Position { place: stop.place, at }
  }

  []
}

// For each trip of its own on which a driver could fetch a waiting party in time, the stops of the
// `yielding` trips that have that van or driver then.
fn holding_a_lone_trip(
  world: World,
  fixed: [Trip],
  yielding: [Trip],
  party: Party,
) -> List<List<Stop>> {
  var groups = List<List<Stop>>()
  if party.progress is not :ashore or not yielding.any(trip => trip.departs_at < party.deadline) {
    return groups
  }

  for code, van in world.vans {
    if van.seats < party.people { continue }
    ends = fixed.filter_map(trip => if trip.van == code { trip.ends_at } else { none })
    for free_at in van.shifts.map(shift => shift.from) + ends {
      if free_at > party.deadline { continue }
      lone = lone_trip(world, party, code, max(free_at, world.now + notice))
      is_possible = lone.stops[1].at <= party.deadline
        and van.shifts.any(shift => shift.from <= lone.departs_at and lone.ends_at <= shift.until)
        and not fixed.any(trip => trip.clashes_with(lone))
      if not is_possible { continue }

      id = free_driver(world, fixed, lone) else continue
      held =
        yielding.filter(trip => trip.overlaps(lone) and (trip.van == code or trip.name() == id))
      groups.push(held.flat_map(trip => trip.stops))
    }
  }

  groups
}

// A driver who has the trip's passes and hours, and is down for none of the `fixed` trips then.
fn free_driver(world: World, fixed: [Trip], trip: Trip) -> Text? {
  (roster, gates) = (world.roster, world.roster.gates_of(trip))
  driver = try roster.first_to_come(trip.departs_at, trip.ends_at, each => {
    roster.has_passes(each, gates)
      and not fixed.any(other => other.overlaps(trip) and other.name() == roster.ids[each])
  })

  roster.ids[driver]
}

// For each driver who could take the nameless trip but for some `yielding` ones, the stops of
// those.
fn holding_a_driver(
  world: World,
  trips: [Trip],
  yielding: [Trip],
  nameless: Trip,
) -> List<List<Stop>> {
  var groups = List<List<Stop>>()
  for held in yielding {
    if not held.overlaps(nameless) { continue }
    id = held.name() else continue
    driver = world.drivers.get(id) else continue
    is_able = driver.can_come(nameless.departs_at, nameless.ends_at)
      and nameless.is_open_to(driver, world.harbor)
    if not is_able { continue }

    duties = trips.filter(trip => trip.overlaps(nameless) and trip.name() == id)
    if duties.all(trip => is_only_for_ships(world, trip)) {
      groups.push(duties.flat_map(trip => trip.stops))
    }
  }

  groups
}

fn lone_trip(world: World, party: Party, van: Str, free_at: Moment) -> Trip {
  Party { people, berth, destination, ready_at, .. } = party
  way_there = world.harbor.travel(center, destination)
  at = max(free_at + way_there, ready_at)
  pickup = Stop { ride: "", kind: :leave_shore, place: destination, people, at, promised: at }
  arrives_at = at + world.harbor.travel(destination, berth)
  drop_off = Stop { ..pickup, kind: :reach_ship, place: berth, at: arrives_at }
  ends_at = arrives_at + world.harbor.travel(berth, center)
  Trip { number: 0, van, departs_at: at - way_there, ends_at, stops: [pickup, drop_off] }
}

// Whether the other stops could keep their times without these rides, and without the late party's
// present return. They can't if those are on a detour that beats the direct road.
fn can_do_without(world: World, trips: [Trip], rides: [Text], late: Str?) -> Bool {
  trips.all(trip => {
    stops = trip.stops.filter(stop => {
      is_old_return = late == stop.ride and stop.kind is :leave_shore | :reach_ship
      not is_old_return and not rides.has(stop.ride)
    })

    stops.is_empty() or audit.can_be_driven(world, [Trip { ..trip, stops }])
  })
}
