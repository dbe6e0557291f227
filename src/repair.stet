// Brings a schedule up to date with the world, and takes off it whatever no longer works. It adds
// nothing, so it may leave a party without a return, for the planner to deal with.
import ./harbor { center }
import ./rota
import ./schedule { Pickups, Schedule, max_delay }
import ./trip { StopKind, Trip }
import ./world { World }

pub fn repaired(world: World, take schedule: Schedule) -> Schedule {
  for edit trip in schedule.trips {
    trip.advance(world.now, world.harbor)
    trip.stops.retain(stop => world.parties.has(stop.ride))
    for edit stop in trip.stops { stop.place = world.party(stop.ride).place_of(stop.kind) }
  }

  schedule.let_out_first(world)
  make_way_for_names(world, edit schedule)
  retimed(world, schedule)
}

// A trip that nobody is down for slips with the clock, and mustn't hold up one that somebody is.
fn make_way_for_names(world: World, edit schedule: Schedule) {
  schedule.trips.retain(trip => trip.is_needed())
  if schedule.trips.all(trip => trip.name() is not none) { return }

  var all = copy schedule, named = schedule.named()
  pass_on_delays(world, edit all)
  pass_on_delays(world, edit named)
  held_up = named.trips.filter(trip => not all.trips.has(trip))
  schedule.trips.retain(trip => {
    trip.name() is not none
      or not held_up.any(other => other.van == trip.van and trip.departs_at < other.departs_at)
  })
}

// Gives up these pickups, and retimes what's left.
pub fn without(world: World, take schedule: Schedule, pickups: Pickups) -> Schedule {
  schedule.withdraw(pickups)
  retimed(world, schedule)
}

// Times a schedule again after its stops or its world have changed, and takes off the pickups and
// the names that then don't work. Leaving out a stop can make a trip longer, if the table has a
// slow direct road. So this goes on until nothing else has to go. It ends, since each round removes
// a stop.
pub fn retimed(world: World, take schedule: Schedule) -> Schedule {
  loop {
    schedule.trips.retain(trip => trip.is_needed())
    pass_on_delays(world, edit schedule)
    for edit trip in schedule.trips {
      if trip.phase is :planned and not world.has_driver_for(trip) { trip.driver = none }
    }

    pickups = unworkable_pickups(world, schedule)
    if pickups.is_empty() { break }
    schedule.withdraw(pickups)
  }

  rota.rub_out_stale_names(world, edit schedule)
  schedule
}

// Passes each delay on to the later stops and trips. No pickup gets earlier.
fn pass_on_delays(world: World, edit schedule: Schedule) {
  schedule.trips.sort_by(trip => (trip.phase is :planned, trip.departs_at))
  var van_free_at = Map<Text, Moment>(), driver_free_at = Map<Text, Moment>()
  for edit trip in schedule.trips {
    var place = trip.start().place, at = trip.start().at
    if trip.phase is :planned {
      at = max(at, max(world.now, van_free_at.get(trip.van) else world.now))
      if trip.driver is some(id) and driver_free_at.get(id) is some(free) { at = max(at, free) }
    }

    soonest = at
    for edit stop in trip.stops {
      at += world.harbor.travel(place, stop.place)
      if stop.kind.is_pickup { at = max(at, stop.at) }
      (place, stop.at) = (stop.place, at)
    }

    trip.ends_at = at + world.harbor.travel(place, center)
    if trip.phase is :planned {
      // It leaves as late as it can, unless its van would be off duty by then.
      latest = trip.stops[0].at - world.harbor.travel(center, trip.stops[0].place)
      trip.departs_at = if world.van(trip.van).shift_at(latest) is none { soonest } else { latest }
    }

    van_free_at[trip.van] = trip.ends_at
    if trip.driver is some(id) { driver_free_at[id] = trip.ends_at }
  }

  schedule.trips.sort_by(trip => trip.departs_at)
}

// A party that's ashore keeps a return that has become late, until there's a better one.
fn unworkable_pickups(world: World, schedule: Schedule) -> Pickups {
  var pickups = Pickups()
  plans = schedule.itineraries()
  for ride, party in world.parties {
    leaves = plans.at(ride, :leave_shore) else continue
    is_too_soon =
      plans.at(ride, :reach_shore) is some(arrives) and leaves < arrives + party.shortest_stay()
    is_late = plans.arrival(ride) is some(back) and back > party.deadline
    if is_too_soon or (is_late and not party.has_left()) { pickups[ride] = :leave_shore }
  }

  for trip in schedule.trips {
    (ride, kind) = pickup_to_drop(world, trip) else continue
    if pickups.get(ride) != :leave_ship { pickups[ride] = kind }
  }

  pickups
}

// A trip that can't go on as it is drops one pickup at a time. Parties on their ships go before
// those who are ashore, and the last to ask goes first.
fn pickup_to_drop(world: World, trip: Trip) -> (Text, StopKind)? {
  van = world.van(trip.van)
  shift = van.shift_at(trip.departs_at)
  has_driver = world.has_driver_for(trip)
  can_be_driven = if trip.phase is :planned {
    shift is not none and has_driver
  } else {
    world.can_reach(trip, trip.stops)
  }

  is_impossible = not can_be_driven or trip.loads().any(load => load > van.seats)

  // A van that runs past its shift, or past its driver's hours or pass for the center, still
  // fetches those who are ashore.
  is_overtime = shift is not some(hours)
    or trip.ends_at > hours.until
    or not has_driver
    or (trip.driver is not none and not world.is_within_hours(trip))

  droppable = trip.stops.filter(stop => {
    if not stop.kind.is_pickup { return false }
    if world.party(stop.ride).has_left() { return is_impossible }

    // If nobody has come to drive, the trip mustn't hold up the van's others for long.
    is_impossible or is_overtime or (trip.driver is none and stop.at > stop.promised + max_delay)
  })

  last = try droppable.max_by(stop => (not world.party(stop.ride).has_left(), stop.ride[..]))
  (last.ride, last.kind)
}
