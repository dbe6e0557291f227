// Checks a plan against the rules, without knowing how it was made. The store runs these on every
// change, so a mistake in the planner can't be saved. They mustn't call the planner's helpers.
import ./harbor { center }
import ./trip { Position, Stop, StopKind, Trip }
import ./world { Party, World }

// Nobody is scheduled to leave their ship without a return that meets their deadline.
pub fn has_timely_returns(world: World, trips: [Trip]) -> Bool {
  claim result == every trip in trips {
    every out in trip.stops {
      if out.kind is :leave_ship { is_brought_back(world, trips, out.ride) }
    }
  }

  stops = trips.flat_map(trip => trip.stops)
  stops.all(out => {
    if out.kind is not :leave_ship { return true }
    party = world.parties.get(out.ride) else return false
    stops.any(back => {
      back.kind is :reach_ship
        and back.ride == out.ride
        and back.place == party.berth
        and back.at <= party.deadline
    })
  })
}

spec fn is_brought_back(world: World, trips: [Trip], ride: Str) -> Bool {
  world.parties.get(ride) is some(party) and any trip in trips {
    any stop in trip.stops {
      stop.ride == ride
        and stop.kind is :reach_ship
        and stop.place == party.berth
        and stop.at <= party.deadline
    }
  }
}

// A van never has more passengers than seats.
pub fn has_enough_seats(world: World, trips: [Trip]) -> Bool {
  claim result == every trip in trips {
    world.vans.get(trip.van) is some(van) and is_never_over(trip, van.seats)
  }

  trips.all(trip => world.vans.get(trip.van) is some(van) and fits(trip, van.seats))
}

spec fn is_never_over(trip: Trip, seats: Int) -> Bool {
  every made in 0..=trip.stops.size {
    trip.aboard + trip.stops[..made].sum(stop => {
      if stop.kind is :leave_ship | :leave_shore { stop.people } else { -stop.people }
    }) <= seats
  }
}

fn fits(trip: Trip, seats: Int) -> Bool {
  claim result == is_never_over(trip, seats)

  var aboard = trip.aboard
  for stop in trip.stops {
    if aboard > seats { return false }
    aboard += stop.boarding()
  }

  aboard <= seats
}

// Each trip allows its travel times, and has its van and its driver to itself.
pub fn can_be_driven(world: World, trips: [Trip]) -> Bool {
  claim result == every i, trip in trips {
    allows_travel_times(world, trip) and every other in trips[..i] { are_apart(trip, other) }
  }

  for i, trip in trips {
    if trips[..i].any(other => other.clashes_with(trip)) { return false }
    if not is_slow_enough(world, trip) { return false }
  }

  true
}

spec fn are_apart(one: Trip, other: Trip) -> Bool {
  one.ends_at <= other.departs_at
    or other.ends_at <= one.departs_at
    or (one.van != other.van and (one.driver is none or one.driver != other.driver))
}

spec fn allows_travel_times(world: World, trip: Trip) -> Bool {
  every i in 0..=trip.stops.size { is_reachable(world, point(trip, i - 1), point(trip, i)) }
}

// A trip's stops by position, with where its van is now before them, and the center after them.
spec fn point(trip: Trip, i: Int) -> Position {
  if i >= trip.stops.size { return Position { place: center, at: trip.ends_at } }
  if i >= 0 {
    return Position { place: trip.stops[i].place, at: trip.stops[i].at }
  }

  match trip.phase {
    :planned => Position { place: center, at: trip.departs_at }
    :running(position) => position
    :heading_home => Position { place: center, at: trip.ends_at }
  }
}

spec fn is_reachable(world: World, from: Position, to: Position) -> Bool {
  world.harbor.places.get(from.place) is some(place)
    and place.minutes_to.get(to.place) is some(minutes)
    and from.at + 1m * minutes <= to.at
}

fn is_slow_enough(world: World, trip: Trip) -> Bool {
  claim result == allows_travel_times(world, trip)

  var van = trip.start()
  for i, stop in trip.stops {
    invariant van == point(trip, i - 1)
    invariant every j in 0..i { is_reachable(world, point(trip, j - 1), point(trip, j)) }

    if stop.at < van.at + world.harbor.travel(van.place, stop.place) { return false }
    van = Position { place: stop.place, at: stop.at }
  }

  trip.ends_at >= van.at + world.harbor.travel(van.place, center)
}

// A trip that hasn't set off can only be held by a driver who has its passes.
pub fn has_passes(world: World, trips: [Trip]) -> Bool {
  claim result == every trip in trips {
    if trip.phase is :planned and trip.driver is some(id) {
      world.drivers.get(id) is some(driver) and every stop in trip.stops {
        if world.harbor.places.get(stop.place)?.gate is some(gate) {
          any pass in driver.passes { pass.gate == gate and stop.at <= pass.valid_until }
        }
      }
    }
  }

  trips.all(trip => {
    if trip.phase is not :planned { return true }
    id = trip.driver else return true
    world.drivers.get(id) is some(driver) and trip.is_open_to(driver, world.harbor)
  })
}

// The stops are those that the parties still need, in order, and each van's count of passengers is
// right. The other rules read the stops, so they rest on this one.
pub fn matches_parties(world: World, trips: [Trip]) -> Bool {
  stops = trips.flat_map(trip => trip.stops)
  trips.all(trip => carries_its_parties(world, trip)) and world.parties.all((ride, party) => {
    is_itinerary(party, stops.filter(stop => stop.ride == ride).sorted_by(stop => Int(stop.kind)))
  })
}

fn carries_its_parties(world: World, trip: Trip) -> Bool {
  var riders = Set<Text>(), already_aboard = 0
  for stop in trip.stops {
    party = world.parties.get(stop.ride) else return false
    place = if stop.kind.is_at_ship { party.berth } else { party.destination }
    if stop.place != place or stop.people != party.people { return false }

    if stop.kind.is_pickup {
      if riders.has(stop.ride) { return false }
      riders.add(stop.ride)
    } else if riders.has(stop.ride) {
      _ = riders.swap_remove(stop.ride)
    } else if (party.progress, stop.kind) is (:riding_out, :reach_shore)
        | (:riding_back, :reach_ship) {
      already_aboard += party.people
    } else {
      return false
    }
  }

  riders.is_empty()
    and already_aboard == trip.aboard
    and (trip.aboard == 0 or trip.phase is :running(_))
}

fn is_itinerary(party: Party, stops: [Stop]) -> Bool {
  kinds: List<StopKind> = stops.map(stop => stop.kind)
  stops.map(stop => stop.at).is_sorted() and match party.progress {
    :on_ship => stops.is_empty()
      or (kinds == StopKind.all
        and party.ready_at <= stops[0].at
        and stops[1].at + party.stay <= stops[2].at)
    :riding_out => kinds is [:reach_shore] | [:reach_shore, :leave_shore, :reach_ship]
    :ashore => kinds is [] | [:leave_shore, :reach_ship]
    :riding_back => kinds is [:reach_ship]
  }
}
