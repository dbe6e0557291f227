// Has the parties on ships give way to a search for parties ashore, but no more of them than it
// needs.
import ./repair
import ./schedule { Schedule }
import ./world { World }

// Whose trips are taken from the parties on ships. A driver's claim is the last thing to go.
type GivingWay = unclaimed | everyone

// Runs the search on the schedule as it is, then without the parties on ships that are on unclaimed
// trips, and then without any. Those who turn out not to be in its way are put back. Returns the
// first plan that `is_enough`.
pub fn as_needed(
  world: World,
  schedule: Schedule,
  search: fn(Schedule) -> Schedule?,
  is_enough: fn(Schedule) -> Bool,
) -> Schedule? {
  if search(schedule) is some(found) and is_enough(found) { return found }

  for giving_way in GivingWay.all {
    bare = cleared(world, schedule, giving_way) else continue
    attempt = merged(world, copy schedule, bare, search(bare) else continue)
    if is_enough(attempt) { return attempt }
  }

  none
}

// Returns none if nobody would give way who hasn't already.
fn cleared(world: World, schedule: Schedule, giving_way: GivingWay) -> Schedule? {
  takes_claims = giving_way is :everyone
  if not schedule.trips.any(trip => {
    world.serves_party_on_ship(trip) and (trip.driver is not none) == takes_claims
  }) {
    return none
  }

  var bare = copy schedule
  for edit trip in bare.trips {
    if takes_claims or trip.driver is none { world.drop_parties_on_ships(edit trip) }
  }

  repair.retimed(world, bare)
}

// Makes the changes that turned `bare` into `found`, and only moves those parties on ships that are
// in their way. A trip that only loses its driver keeps its times, in case another is free.
fn merged(world: World, take schedule: Schedule, bare: Schedule, found: Schedule) -> Schedule {
  needed = found.trips.filter(trip => not bare.trips.has(trip))
  for edit trip in schedule.trips {
    if bare.has_trip(trip.number) and not found.has_trip(trip.number) {
      trip.stops.retain(stop => not world.party(stop.ride).has_left())
    }

    meanwhile = needed.filter(other => other.number != trip.number and other.overlaps(trip))
    loses_van = meanwhile.any(other => other.van == trip.van)
    loses_driver = trip.name() is some(id) and meanwhile.any(other => other.name() == id)
    if loses_driver
        and not loses_van
        and trip.phase is :planned
        and not world.serves_party_ashore(trip) {
      (trip.driver, trip.pencilled) = (none, none)
    } else if loses_van or loses_driver {
      world.drop_parties_on_ships(edit trip)
    }
  }

  for trip in needed { schedule.put(trip) }
  repair.retimed(world, schedule)
}
