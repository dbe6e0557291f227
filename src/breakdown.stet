// What becomes of a trip's parties when its van breaks down.
import error
import ./harbor { PlaceId }
import ./schedule { Pickups }
import ./state { State }

// Ends a trip that can't go on, and takes its van off the road. Its passengers wait at
// `passengers_at`, as parties ashore.
pub fn break_down(edit state: State, number: Int, passengers_at: PlaceId, now: Moment) {
  trip = error.found(state.trip(number))
  if trip.phase is :planned {
    fail error.conflict("This trip hasn't started.", code: "not_started")
  }

  var pickups = Pickups()
  for stop in trip.stops {
    invariant state.rides_are_as_in(old state, now)

    if stop.kind.is_pickup {
      _ = pickups.get_or_insert(stop.ride, stop.kind)
    } else if not pickups.has(stop.ride) {
      pickups[stop.ride] = :leave_shore
      state.edit_ride(stop.ride, ride => {
        (ride.progress, ride.destination) = (:ashore, passengers_at)
        (ride.expected_pickup, ride.missed_pickup_at) = (none, none)
      })
    }
  }

  var schedule = state.schedule()
  schedule.trips.retain(other => other.number != number)
  schedule.withdraw(pickups)
  state.set_schedule(schedule)
  _ = state.vans.update(trip.van, van => van.shifts.clear())
  state.replan(now)
}
