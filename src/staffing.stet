// Takes parties that are on their ships off the trips that nobody can drive.
import ./repair
import ./rota
import ./schedule { Schedule }
import ./world { World }

// Names the trips that can be named, and takes the parties on ships off the rest. A party may be
// left with one leg, for the planner to complete. This ends, since each round removes a stop.
pub fn without_nameless_legs(world: World, take schedule: Schedule) -> Schedule {
  loop {
    rota.fill_in_names(world, edit schedule)
    if not schedule.trips.any(trip => trip.name() is none and world.serves_party_on_ship(trip)) {
      return schedule
    }

    for edit trip in schedule.trips {
      if trip.name() is none { world.drop_parties_on_ships(edit trip) }
    }

    schedule = repair.retimed(world, schedule)
  }
}

// The same, less the trips that still have no name.
pub fn named_only(world: World, schedule: Schedule) -> Schedule {
  without_nameless_legs(world, schedule).named()
}
