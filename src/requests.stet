// What a crew can do about its rides.
import error
import ./booking
import ./precedence
import ./ride { Ride }
import ./state { State }

// Each change replans all of the open rides, so this bounds its work.
pub const max_open_rides = 200

// Accepts the ride only if both of its legs can be planned, each with a name.
pub fn request(edit state: State, id: Str, take ride: Ride, now: Moment) {
  // Those who asked earlier get any room that has come free.
  state.replan(now)
  if state.rides.all_by(it => it.open).count() >= max_open_rides {
    fail error.conflict("The mission can't take any more rides now.", code: "too_many_rides")
  }

  state.rides.insert(id, ride)
  world = state.world(now)
  if booking.with_round_trip(world, state.schedule(), id) is some(booked)
      and precedence.holds(world, booked.trips) {
    state.edit_ride(id, each => each.expected_pickup = booked.time_of(id, :leave_shore))
    return state.set_schedule(booked)
  }

  fail error.conflict(
    "No van and driver can take this party and have it back in time.",
    code: "no_workable_return",
  )
}

pub fn cancel(edit state: State, id: Str, now: Moment) {
  if open_ride(state, id).progress is not :on_ship {
    fail error.conflict("This party has left its ship, and needs its return.", code: "already_left")
  }

  state.end_ride(id, :canceled, now)
  state.replan(now)
}

// Ends the ride of a party that has got back some other way, such as by taxi.
pub fn end_without_van(edit state: State, id: Str, now: Moment) {
  if open_ride(state, id).progress is not :ashore {
    fail error.conflict("This party is on its ship or in a van.", code: "not_ashore")
  }

  state.end_ride(id, :back_aboard, now)
  state.replan(now)
}

// Records that a party has been told to expect its return at this time.
pub fn confirm_pickup(edit state: State, id: Str, pickup_at: Moment) {
  (progress, planned) = (open_ride(state, id).progress, state.schedule().time_of(id, :leave_shore))
  if progress is :riding_back or (progress is :on_ship and planned is none) {
    fail error.conflict("This party isn't waiting to be fetched.", code: "not_ashore")
  }

  if planned != pickup_at {
    fail error.conflict("That isn't the planned time. Look at the ride again.", code: "wrong_time")
  }

  state.edit_ride(id, ride => ride.expected_pickup = pickup_at)
}

fn open_ride(state: State, id: Str) -> Ride {
  ride = error.found(state.rides.get(id))
  if ride.ending is not none {
    fail error.conflict("This ride has ended.", code: "ride_ended")
  }

  ride
}
