// Gives late parties ashore the vans and the seats of the parties on ships that are in their way.
import ./audit
import ./booking
import ./rebooking { rebooked }
import ./repair
import ./schedule { Pickups, Schedule }
import ./terms { Naming, Terms }
import ./triage
import ./trip { Trip }
import ./trouble { Shortfall, in_trouble, is_improvement, shortfall, spares_others }
import ./world { World }

// Takes the trips as they stand, since timing them again without the parties on ships would put off
// their departures for good. One party's new return can make room for another's, so this goes on
// until nobody is helped.
pub fn one_at_a_time(world: World, terms: Terms, take schedule: Schedule) -> Schedule {
  claim spares_others(world, old schedule, result)

  loop {
    troubled = in_trouble(world, schedule)
    for ride in troubled {
      party = world.party(ride)
      if in_their_place(world, terms, schedule, ride, by: party.deadline) is some(better) {
        schedule = better
      } else if not party.catches_ship(schedule.arrival(ride))
          and in_their_place(world, terms, schedule, ride, by: party.last_chance())
            is some(better) {
        schedule = better
      }
    }

    if in_trouble(world, schedule).size >= troubled.size { return schedule }
  }
}

// Returns none unless this has the party aboard `by` that time, and makes nobody late.
pub fn in_their_place(
  world: World,
  terms: Terms,
  schedule: Schedule,
  ride: Str,
  by: Moment,
) -> Schedule? {
  claim if result is some(better) { spares_others(world, schedule, better) }

  party = world.party(ride)
  is_to_be_fetched = party.progress is not :riding_back
  drive = if is_to_be_fetched {
    world.harbor.least_travel(party.destination, party.berth)
  } else {
    0s
  }

  if world.now + drive > by { return none }

  var modest = copy schedule
  if is_to_be_fetched { modest.withdraw(Map.of_pairs([(ride, :leave_shore)])) }

  // The party's own trip may be left empty. But it can set off sooner than a new one could.
  own = schedule.return_trip(ride)?.number
  (bare, naming) = (without_parties_on_ships(world, modest), terms.naming(ride))
  alone = with_timely_return(world, naming, bare, ride, by, kept_trip: own)
    else try with_timely_return(world, naming, bare, ride, by, kept_trip: none)

  // It's usually enough to move those who are in the way of its own trips.
  needed = alone.trips.filter(trip => trip.stops.any(stop => stop.ride == ride))
  modest.withdraw(pickups_in_the_way(world, modest, needed))
  for trip in needed { modest.put(trip) }
  for draft in [modest, alone] {
    attempt = repair.retimed(world, draft)
    if is_improvement(world, attempt, in_trouble(world, schedule), schedule) { return attempt }
  }

  none
}

fn with_timely_return(
  world: World,
  naming: Naming,
  bare: Schedule,
  ride: Str,
  by: Moment,
  kept_trip: Int?,
) -> Schedule? {
  var schedule = copy bare
  schedule.trips.retain(trip => trip.is_needed() or trip.number == kept_trip)

  // Letting a passenger out sooner can use up the time that its return needs, so that comes second.
  var sooner = copy schedule
  triage.let_out_sooner(world, edit sooner, ride)
  if sooner == schedule { return if_aboard_by(world, naming, schedule, ride, by) }
  if_aboard_by(world, naming, schedule, ride, by) else if_aboard_by(world, naming, sooner, ride, by)
}

fn if_aboard_by(
  world: World,
  naming: Naming,
  take schedule: Schedule,
  ride: Str,
  by: Moment,
) -> Schedule? {
  booking.fetch(world, edit schedule, ride, naming)
  if (try schedule.arrival(ride)) <= by { schedule } else { none }
}

// Takes off the parties that are on their ships, and leaves every other stop at its time. Those on
// a trip that would be slower without them stay, since they're on a detour that beats the road.
fn without_parties_on_ships(world: World, schedule: Schedule) -> Schedule {
  var pickups = pickups_at_ships(world)
  loop {
    var rest = copy schedule
    rest.withdraw(pickups)
    count = pickups.size
    for i, trip in rest.trips {
      if not trip.is_needed() or audit.can_be_driven(world, [trip]) { continue }
      for stop in schedule.trips[i].stops { _ = pickups.swap_remove(stop.ride) }
    }

    if pickups.size == count { return rest }
  }
}

// Plans the returns of all those in trouble together, as if nobody on a ship had a ride, and keeps
// that if it helps.
pub fn for_all_at_once(world: World, terms: Terms, kept: Schedule) -> Schedule {
  // Those ashore do as well as they would if everyone still on a ship were taken off the schedule,
  // unless that would make one of them late.
  claim if rebooked_alone(world, terms, kept) returns alone
      and shortfall(world, alone) returns if_alone {
    shortfall(world, result) <= if_alone or not spares_others(world, kept, alone)
  }

  // Nobody gives way for nothing, and nobody who's in time is made late.
  claim result == kept or shortfall(world, result) < shortfall(world, kept)
  claim spares_others(world, kept, result)

  if shortfall(world, kept) == Shortfall {} { return kept }
  (alone, troubled) = (rebooked_alone(world, terms, kept), in_trouble(world, kept))
  if not is_improvement(world, alone, troubled, kept) { return kept }

  // It's usually enough to move those who are in the way of the trips that this found.
  needed = alone.trips.filter(trip => trip.stops.any(stop => troubled.has(stop.ride)))
  modest =
    rebooked(world, terms, repair.without(world, kept, pickups_in_the_way(world, kept, needed)))
  is_enough = is_improvement(world, modest, troubled, kept)
    and shortfall(world, modest) <= shortfall(world, alone)
  if is_enough { modest } else { alone }
}

fn rebooked_alone(world: World, terms: Terms, schedule: Schedule) -> Schedule {
  rebooked(world, terms, repair.without(world, schedule, pickups_at_ships(world)))
}

fn pickups_at_ships(world: World) -> Pickups {
  var pickups = Pickups()
  for ride, party in world.parties {
    if not party.has_left() { pickups[ride] = :leave_ship }
  }

  pickups
}

fn pickups_in_the_way(world: World, kept: Schedule, needed: [Trip]) -> Pickups {
  var pickups = Pickups()
  for trip in kept.trips {
    if not needed.any(other => other.number == trip.number or other.clashes_with(trip)) { continue }
    for stop in trip.stops {
      if stop.kind.is_pickup and not world.party(stop.ride).has_left() {
        if pickups.get(stop.ride) != :leave_ship { pickups[stop.ride] = stop.kind }
      }
    }
  }

  pickups
}
