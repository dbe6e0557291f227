// Replans after any change: to a ship, a van, a driver, a ride or the time.
import ./booking
import ./repair
import ./rescue
import ./schedule { Pickups, Schedule }
import ./world { World }

// Keeps what still works, serves the parties that are ashore, and then fits in the rest.
pub fn replanned(world: World, before: Schedule) -> Schedule {
  var schedule = rescue.with_ashore_first(world, repair.repaired(world, before))
  complete_round_trips(world, edit schedule)

  // A party that has just lost its place goes ahead of one that had none.
  (had, has) = (before.itineraries(), schedule.itineraries())
  unplanned = world.parties.filter_map((ride, party) => {
    if party.has_left() or has.at(ride, :leave_ship) is not none { none } else { ride }
  })

  for ride in unplanned.sorted_by(ride => had.at(ride, :leave_ship) is none) {
    if booking.with_round_trip(world, schedule, ride) is some(booked) { schedule = booked }
  }

  for edit trip in schedule.trips {
    if trip.stops.is_empty() { trip.phase = :heading_home }
  }

  schedule.trips.retain(trip => trip.phase is not :heading_home or trip.ends_at > world.now)
  schedule
}

// A party on its ship that has lost its return gets another, or else loses its ride out too.
fn complete_round_trips(world: World, edit schedule: Schedule) {
  loop {
    plans = schedule.itineraries()
    var stuck = Pickups()
    for ride, _ in world.parties {
      if plans.at(ride, :leave_ship) is none or plans.at(ride, :leave_shore) is not none {
        continue
      }

      if not booking.add_return(world, edit schedule, ride, :back) { stuck[ride] = :leave_ship }
    }

    if stuck.is_empty() { return }
    schedule = repair.without(world, schedule, stuck)
  }
}
