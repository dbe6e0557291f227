// Replans after any change: to a ship, a van, a driver, a ride or the time.
//
// 1. repair.stet brings the schedule up to date, and takes off what no longer works.
// 2. rescue.stet serves the parties ashore, which may cost those on ships their trips.
// 3. A party on its ship that has lost one leg gets another. If none fits, or it's still in the way
//    of a party ashore, it loses its ride, and the rescue is run again.
// 4. The parties on ships that have no ride are booked into the room that's left.
//
// turning.stet calls this once with everyone going on, and again if a van might better turn back.
import ./booking
import ./precedence
import ./repair
import ./rescue
import ./rota
import ./schedule { Pickups, Schedule, nobody }
import ./world { World }

pub fn replanned(world: World, before: Schedule) -> Schedule {
  claim precedence.holds(world, result.trips)

  // Fitting in the rest undoes nothing that was done for the parties ashore.
  claim result.keeps_plans_of(settled(world, before), world, nobody)

  var schedule = settled(world, before)
  spec served = schedule

  // A party that has just lost its place goes ahead of one that had none.
  (had, has) = (before.itineraries(), schedule.itineraries())
  unplanned = world.parties.filter_map((ride, party) => {
    if party.has_left() or has.at(ride, :leave_ship) is not none { none } else { ride }
  })

  for ride in unplanned.sorted_by(ride => had.at(ride, :leave_ship) is none) {
    invariant schedule.keeps_plans_of(served, world, nobody)
    invariant precedence.holds(world, tidied(world, schedule).trips)

    booked = booking.with_round_trip(world, schedule, ride) else continue
    if precedence.holds(world, tidied(world, booked).trips) { schedule = booked }
  }

  // A hand-over may have been for the sake of a trip that has gone since.
  var steady = copy schedule
  rota.restore_names(world, before, edit steady)
  if steady != schedule and precedence.holds(world, tidied(world, steady).trips) {
    schedule = steady
  }

  tidied(world, schedule)
}

// Sends home each van that has nothing left to do, and forgets its trip once it's there.
fn tidied(world: World, take schedule: Schedule) -> Schedule {
  claim result.keeps_plans_of(old schedule, world, nobody)

  for edit trip in schedule.trips {
    if trip.stops.is_empty() and trip.phase is :running(van) { trip.phase = :heading_home(van) }
  }

  schedule.trips.retain(trip => not trip.stops.is_empty() or trip.ends_at > world.now)
  schedule
}

// Steps 1 to 3. Taking a party off the schedule can free a van, or slow a trip, so the parties
// ashore are then served again. This ends, since each round takes one off and none is put on.
fn settled(world: World, before: Schedule) -> Schedule {
  claim precedence.holds(world, tidied(world, result).trips)

  var schedule = repair.repaired(world, before)
  unnamed: List<Text> = world.parties.filter_map((ride, party) => {
    if party.has_left() and not before.has_named_return(ride) { ride } else { none }
  })

  loop {
    var served = rescue.rescued(world, schedule, unnamed)
    var stuck = complete_round_trips(world, edit served)

    // The rescue is a heuristic, and the store would refuse a plan that it has got wrong.
    for ride in precedence.rides_in_the_way(world, tidied(world, served).trips) {
      stuck[ride] = :leave_ship
    }

    if stuck.is_empty() { return served }
    schedule = repair.without(world, served, stuck)
  }
}

// A party on its ship that has lost one leg gets another. Returns those for whom none fits, which
// have to lose the other too.
fn complete_round_trips(world: World, edit schedule: Schedule) -> Pickups {
  claim schedule.keeps_plans_of(old schedule, world, nobody)

  plans = schedule.itineraries()
  var stuck = Pickups()
  for ride, party in world.parties {
    if party.has_left() { continue }
    is_whole = match (plans.at(ride, :leave_ship), plans.at(ride, :leave_shore)) {
      (some(_), none) => booking.add_return(world, edit schedule, ride, :back)
      (none, some(pickup)) => booking.add_way_out(world, edit schedule, ride, pickup)
      _ => true
    }

    if not is_whole { stuck[ride] = :leave_ship }
  }

  stuck
}
