// Checks a plan against the rules, without knowing how it was made. The store runs these on every
// change, so a mistake in the planner can't be saved. They mustn't call the planner's helpers.
import ./fleet { Driver }
import ./harbor { center }
import ./trip { Stop, StopKind, Trip, has_pass }
import ./whereabouts { Position }
import ./world { Party, World }

// Nobody is scheduled to leave their ship without a return that meets their deadline.
pub fn has_timely_returns(world: World, trips: [Trip]) -> Bool {
  claim result == every trip in trips {
    every out in trip.stops {
      if out.kind is :leave_ship { is_brought_back(world, trips, out.ride) }
    }
  }

  stops = trips.flat_map(trip => trip.stops)
  stops.all(out => {
    if out.kind is not :leave_ship { return true }
    party = world.parties.get(out.ride) else return false
    stops.any(back => {
      back.kind is :reach_ship
        and back.ride == out.ride
        and back.place == party.berth
        and back.at <= party.deadline
    })
  })
}

spec fn is_brought_back(world: World, trips: [Trip], ride: Str) -> Bool {
  world.parties.get(ride) is some(party) and any trip in trips {
    any stop in trip.stops {
      stop.ride == ride
        and stop.kind is :reach_ship
        and stop.place == party.berth
        and stop.at <= party.deadline
    }
  }
}

// A van never has more passengers than seats.
pub fn has_enough_seats(world: World, trips: [Trip]) -> Bool {
  claim result == every trip in trips {
    world.vans.get(trip.van) is some(van) and is_never_over(trip, van.seats)
  }

  trips.all(trip => world.vans.get(trip.van) is some(van) and fits(trip, van.seats))
}

spec fn is_never_over(trip: Trip, seats: Int) -> Bool {
  every made in 0..=trip.stops.size { load_after(trip, made) <= seats }
}

spec fn load_after(trip: Trip, made: Int) -> Int {
  trip.aboard + trip.stops[..made.clamp(0, trip.stops.size)].sum(stop => {
    if stop.kind is :leave_ship | :leave_shore { stop.people } else { -stop.people }
  })
}

fn fits(trip: Trip, seats: Int) -> Bool {
  claim result == is_never_over(trip, seats)

  var aboard = trip.aboard
  for stop in trip.stops {
    if aboard > seats { return false }
    aboard += stop.boarding()
  }

  aboard <= seats
}

// Each trip allows its travel times, and has its van and its driver to itself.
pub fn can_be_driven(world: World, trips: [Trip]) -> Bool {
  claim result == every i, trip in trips {
    allows_travel_times(world, trip) and every other in trips[..i] { are_apart(trip, other) }
  }

  for i, trip in trips {
    if trips[..i].any(other => other.clashes_with(trip)) { return false }
    if not is_slow_enough(world, trip) { return false }
  }

  true
}

spec fn are_apart(one: Trip, other: Trip) -> Bool {
  one.ends_at <= other.departs_at
    or other.ends_at <= one.departs_at
    or (one.van != other.van and (one.driver is none or one.driver != other.driver))
}

spec fn allows_travel_times(world: World, trip: Trip) -> Bool {
  every i in 0..=trip.stops.size { is_reachable(world, point(trip, i - 1), point(trip, i)) }
}

// A trip's stops by position, with where its van is now before them, and the center after them.
spec fn point(trip: Trip, i: Int) -> Position {
  if i >= trip.stops.size { return Position { place: center, at: trip.ends_at } }
  if i >= 0 {
    return Position { place: trip.stops[i].place, at: trip.stops[i].at }
  }

  match trip.phase {
    :planned => Position { place: center, at: trip.departs_at }
    :running(van) => van.drive_end
    :heading_home(_) => Position { place: center, at: trip.ends_at }
  }
}

spec fn is_reachable(world: World, from: Position, to: Position) -> Bool {
  world.harbor.places.get(from.place) is some(place)
    and place.minutes_to.get(to.place) is some(minutes)
    and from.at + 1m * minutes <= to.at
}

fn is_slow_enough(world: World, trip: Trip) -> Bool {
  claim result == allows_travel_times(world, trip)

  var van = trip.start()
  for i, stop in trip.stops {
    invariant van == point(trip, i - 1)
    invariant every j in 0..i { is_reachable(world, point(trip, j - 1), point(trip, j)) }

    if stop.at < van.at + world.harbor.travel(van.place, stop.place) { return false }
    van = Position { place: stop.place, at: stop.at }
  }

  trip.ends_at >= van.at + world.harbor.travel(van.place, center)
}

// A trip that hasn't set off can only be held by a driver who has its passes.
pub fn has_passes(world: World, trips: [Trip]) -> Bool {
  claim result == every trip in trips {
    if trip.phase is :planned and trip.driver is some(id) {
      world.drivers.get(id) is some(driver)
        and has_pass(driver, world.harbor, center, trip.ends_at)
        and every stop in trip.stops { has_pass(driver, world.harbor, stop.place, stop.at) }
    }
  }

  trips.all(trip => {
    if trip.phase is not :planned { return true }
    id = trip.driver else return true
    world.drivers.get(id) is some(driver) and trip.is_open_to(driver, world.harbor)
  })
}

// A driver is only pencilled for a trip that's unclaimed, and that they have the passes, the hours
// and the time for.
pub fn has_sound_pencils(world: World, trips: [Trip]) -> Bool {
  claim result == every i, trip in trips {
    if trip.pencilled is some(id) {
      trip.driver is none
        and world.drivers.get(id) is some(driver)
        and trip.is_open_to(driver, world.harbor)
        and is_available(driver, trip.departs_at, trip.ends_at)
        and has_to_itself(trips, i, id)
    }
  }

  for i, trip in trips {
    id = trip.pencilled else continue
    driver = world.drivers.get(id) else return false
    is_able =
      trip.is_open_to(driver, world.harbor) and driver.can_come(trip.departs_at, trip.ends_at)
    if trip.driver is not none or not is_able or not is_only_trip(trips, i, id) { return false }
  }

  true
}

// Each leg of a party that's on its ship has a driver who can come, has the passes, and is down for
// no other trip then.
pub fn has_drivers_for_ships(world: World, trips: [Trip]) -> Bool {
  claim result == every i, trip in trips {
    if trip.stops.any(stop => is_for_ship(world, stop)) {
      trip.name() is some(id)
        and world.drivers.get(id) is some(driver)
        and trip.is_open_to(driver, world.harbor)
        and is_available(driver, needed_from(trip, world.now), trip.ends_at)
        and has_to_itself(trips, i, id)
    }
  }

  for i, trip in trips {
    if not trip.stops.any(stop => is_for_ship(world, stop)) { continue }
    id = trip.name() else return false
    driver = world.drivers.get(id) else return false
    is_able = trip.is_open_to(driver, world.harbor)
      and driver.can_come(needed_from(trip, world.now), trip.ends_at)
    if not is_able or not is_only_trip(trips, i, id) { return false }
  }

  true
}

fn is_for_ship(world: World, stop: Stop) -> Bool {
  world.parties.get(stop.ride)?.progress == :on_ship
}

// A driver who has set off was there to do so, which may be 15 minutes before their hours.
pub fn needed_from(trip: Trip, now: Moment) -> Moment {
  if trip.phase is :planned { return trip.departs_at }
  min(max(now, trip.departs_at + 15m), trip.ends_at - 1m)
}

fn is_only_trip(trips: [Trip], position: Size, id: Str) -> Bool {
  claim result == has_to_itself(trips, position, id)

  trip = trips[position]
  for j, other in trips {
    if j != position and other.overlaps(trip) and (other.driver == id or other.pencilled == id) {
      return false
    }
  }

  true
}

pub spec fn is_available(driver: Driver, from: Moment, until: Moment) -> Bool {
  every time: Moment {
    if from <= time < until { driver.is_available_at(time) }
  }
}

// Whether the driver is down for no other trip during the one at this position.
pub spec fn has_to_itself(trips: [Trip], position: Int, id: Str) -> Bool {
  trips.get(position) is some(trip) and every j, other in trips {
    if j != position and (other.driver == id or other.pencilled == id) {
      trip.ends_at <= other.departs_at or other.ends_at <= trip.departs_at
    }
  }
}

// The stops are those that the parties still need, in order, and each van's count of passengers is
// right. The other rules read the stops, so they rest on this one.
pub fn matches_parties(world: World, trips: [Trip]) -> Bool {
  claim if result {
    every trip in trips { has_true_stops(world, trip) and has_true_counts(world, trip) }
  }

  claim if result {
    every ride, party in world.parties { is_whole_journey(party, stops_of(trips, ride)) }
  }

  stops = trips.flat_map(trip => trip.stops)
  trips.all(trip => carries_its_parties(world, trip)) and world.parties.all((ride, party) => {
    is_itinerary(party, stops.filter(stop => stop.ride == ride))
  })
}

// Each stop is for an open ride, at its place and with its size.
pub spec fn has_true_stops(world: World, trip: Trip) -> Bool {
  every stop in trip.stops {
    world.parties.get(stop.ride) is some(party)
      and stop.people == party.people
      and stop.place
        == if stop.kind is :leave_ship | :reach_ship { party.berth } else { party.destination }
  }
}

// Counting from the stops gives the people who are really in the van, and nobody's left in it.
pub spec fn has_true_counts(world: World, trip: Trip) -> Bool {
  now = passengers_now(world, trip)
  in_van(now, trip, trip.stops.size).is_empty() and every made in 0..=trip.stops.size {
    head_count(world, in_van(now, trip, made)) == load_after(trip, made)
  }
}

// The rides whose parties are in the van now.
pub spec fn passengers_now(world: World, trip: Trip) -> [Text] {
  trip.stops.filter(stop => is_for_passenger(world, stop)).map(stop => stop.ride)
}

// Those that are in it once it has made this many more stops.
pub spec fn in_van(now: [Text], trip: Trip, made: Int) -> [Text] {
  claim every ride in result {
    now.has(ride) or any stop in trip.stops { stop.ride == ride }
  }

  if made <= 0 or made > trip.stops.size { return now }
  (before, stop) = (in_van(now, trip, made - 1), trip.stops[made - 1])
  if stop.kind is :leave_ship | :leave_shore { return before + [stop.ride] }
  if before.find(stop.ride) is some(seat) { before.without(seat) } else { before }
}

pub spec fn head_count(world: World, rides: [Text]) -> Int {
  rides.sum(ride => world.parties.get(ride)?.people else 0)
}

// Whether this stop lets out a party that's in a van now.
fn is_for_passenger(world: World, stop: Stop) -> Bool {
  world.parties.get(stop.ride) is some(party)
    and (party.progress, stop.kind) is (:riding_out, :reach_shore) | (:riding_back, :reach_ship)
}

fn carries_its_parties(world: World, trip: Trip) -> Bool {
  claim if result { has_true_stops(world, trip) and has_true_counts(world, trip) }

  var riders: List<Text> =
    trip.stops.filter(stop => is_for_passenger(world, stop)).map(stop => stop.ride)
  if riders.sum(ride => world.parties.get(ride)?.people else 0) != trip.aboard { return false }
  for i, stop in trip.stops {
    invariant riders == in_van(passengers_now(world, trip), trip, i)
    invariant every made in 0..=i {
      head_count(world, in_van(passengers_now(world, trip), trip, made)) == load_after(trip, made)
    }

    party = world.parties.get(stop.ride) else return false
    place = if stop.kind.is_at_ship { party.berth } else { party.destination }
    if stop.place != place or stop.people != party.people { return false }

    if stop.kind.is_pickup {
      if riders.has(stop.ride) { return false }
      riders.push(stop.ride)
    } else {
      _ = riders.remove(riders.find(stop.ride) else return false)
    }
  }

  riders.is_empty() and (trip.aboard == 0 or trip.phase is :running(_))
}

pub spec fn stops_of(trips: [Trip], ride: Str) -> [Stop] {
  claim every trip in trips {
    every stop in trip.stops {
      if stop.ride == ride { result.has(stop) }
    }
  }

  trips.flat_map(trip => trip.stops).filter(stop => stop.ride == ride)
}

// A party has each of the stops that it still needs once, and in order. But it may have no return,
// or if it's on its ship, no ride at all.
pub spec fn is_whole_journey(party: Party, stops: [Stop]) -> Bool {
  has_return = any stop in stops { stop.kind is :reach_ship }
  (every kind: StopKind {
    is_needed = match (party.progress, kind) {
      (:riding_out, :reach_shore) | (:riding_back, :reach_ship) => true
      (:on_ship, _) | (:riding_out | :ashore, :leave_shore | :reach_ship) => has_return
      _ => false
    }

    stops.count(stop => stop.kind == kind) == if is_needed { 1 } else { 0 }
  })
    and every one in stops {
      every next in stops {
        if Int(one.kind) < Int(next.kind) { one.at <= next.at }
      }
    }
    and if party.progress is :on_ship {
      every one in stops {
        (if one.kind is :leave_ship { party.ready_at <= one.at }) and every next in stops {
          if one.kind is :reach_shore and next.kind is :leave_shore {
            one.at + party.stay <= next.at
          }
        }
      }
    }
}

fn is_itinerary(party: Party, unsorted: [Stop]) -> Bool {
  claim if result { is_whole_journey(party, unsorted) }

  stops = unsorted.sorted_by(stop => Int(stop.kind))
  kinds: List<StopKind> = stops.map(stop => stop.kind)
  stops.map(stop => stop.at).is_sorted() and match party.progress {
    :on_ship => stops.is_empty()
      or (kinds == StopKind.all
        and party.ready_at <= stops[0].at
        and stops[1].at + party.stay <= stops[2].at)
    :riding_out => kinds is [:reach_shore] | [:reach_shore, :leave_shore, :reach_ship]
    :ashore => kinds is [] | [:leave_shore, :reach_ship]
    :riding_back => kinds is [:reach_ship]
  }
}

pub proof fn returns_come_last(world: World, trips: [Trip]) {
  require matches_parties(world, trips)
  claim every trip in trips {
    every out in trip.stops {
      every other in trips {
        every back in other.stops {
          if out.kind is :leave_ship and back.kind is :reach_ship and back.ride == out.ride {
            out.at <= back.at
          }
        }
      }
    }
  } by {
    prove world.parties.get(out.ride) is some(party)
      and is_whole_journey(party, stops_of(trips, out.ride))
  }
}
