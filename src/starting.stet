// When a claimed trip may set off. The routes have already checked whose it is.
import error
import ./harbor { center }
import ./schedule { Schedule }
import ./state { State }
import ./trip { Trip }
import ./whereabouts { Position, Whereabouts }
import ./world { World, max_early_start }

pub fn start(edit state: State, number: Int, now: Moment) {
  (world, trip) = (state.world(now), planned_trip(state, number))
  var schedule = state.schedule()
  check_can_start(world, schedule, trip)

  // If the van or the driver was thought to be still heading home, they've got there.
  schedule.trips.retain(
    other => other.phase is not :heading_home(_) or not other.shares_van_or_driver(trip)
  )
  van = Whereabouts.at(Position { place: center, at: world.now })
  schedule.put(Trip { ..trip, phase: :running(van), departs_at: world.now })
  state.set_schedule(schedule)
  state.replan(now)
}

// Fails unless the trip is still to start.
pub fn planned_trip(state: State, number: Int) -> Trip {
  trip = error.found(state.trip(number))
  if trip.phase is not :planned {
    fail error.conflict("This trip has started.", code: "already_started")
  }

  trip
}

fn check_can_start(world: World, schedule: Schedule, trip: Trip) {
  if trip.driver is none {
    fail error.conflict("Nobody has claimed this trip.", code: "unclaimed")
  }

  if world.now < due_at(world, trip) - max_early_start
      or world.van(trip.van).shift_at(world.now) is none {
    fail error.conflict("It isn't time for this trip.", code: "not_time")
  }

  for other in schedule.trips {
    if not other.shares_van_or_driver(trip) { continue }
    if other.phase is :running(_) {
      fail error.conflict("The van or its driver is out on another trip.", code: "still_out")
    }

    if other.departs_at < trip.departs_at { check_may_overtake(world, trip, other) }
  }
}

// A trip that's overtaken is put off until after this one, and so are those that follow it. That's
// only for when nobody has set off on it, which mustn't strand this trip's parties too.
fn check_may_overtake(world: World, trip: Trip, ahead: Trip) {
  if ahead.phase is not :planned { return }
  if world.serves_party_ashore(ahead) and not world.serves_party_ashore(trip) {
    fail error.conflict(
      "The van or its driver has to fetch a party that's ashore first.",
      code: "ashore_first",
    )
  }

  if world.now < max(due_at(world, trip), due_at(world, ahead)) {
    fail error.conflict("The van or its driver has another trip first.", code: "not_time")
  }
}

// A trip that has been pushed back may still start at the time that it first had.
fn due_at(world: World, trip: Trip) -> Moment {
  first = trip.stops[0]
  min(trip.departs_at, first.promised - world.harbor.travel(center, first.place))
}
