// What a driver reports at each stop. The routes have already checked whose trip it is. A pickup
// with a count goes through head_count.stet.
import error
import ./ride { Ending }
import ./state { State }
import ./trip { Stop, StopKind, Trip }
import ./whereabouts { Position, Whereabouts }

// Records that a party has got in or out.
pub fn stop_made(edit state: State, number: Int, id: Str, kind: StopKind, now: Moment) {
  (trip, stop) = arrive(edit state, number, id, kind, now)
  state.put_trip(Trip { ..trip, aboard: trip.aboard + stop.boarding() })
  if kind is :leave_ship { expect_planned_pickup(edit state, id) }
  state.edit_ride(id, ride => match kind {
    :leave_ship => ride.progress = :riding_out
    :reach_shore => ride.progress = :ashore
    :leave_shore => ride.progress = :riding_back
    :reach_ship => ride.ending = Ending { outcome: :back_aboard, at: now }
  })

  state.replan(now)
}

// Records that a party wasn't there to be picked up. One that isn't at its ship's gangway has lost
// its ride, and one that's ashore is tried again.
pub fn no_show(edit state: State, number: Int, id: Str, kind: StopKind, now: Moment) {
  (trip, stop) = arrive(edit state, number, id, kind, now)
  error.check(kind.is_pickup, "Only a pickup can be a no-show.")
  if now < stop.at {
    fail error.conflict("The party isn't due yet.", code: "not_time")
  }

  state.put_trip(trip)
  if kind is :leave_ship {
    state.end_ride(id, :no_show, now)
  } else {
    state.edit_ride(id, ride => {
      (ride.missed_pickup_at, ride.expected_pickup) = (now.round_down(1m), none)
    })

    var schedule = state.schedule()
    schedule.withdraw(Map.of_pairs([(id, kind)]))
    state.set_schedule(schedule)
  }

  state.replan(now)
}

// Fails unless this stop may be reported now. Returns it, and its trip as it goes on from there,
// which is for the caller to save.
fn arrive(edit state: State, number: Int, id: Str, kind: StopKind, now: Moment) -> (Trip, Stop) {
  // This is the last chance to keep a party on its ship, so its return is worked out again first.
  if kind is :leave_ship { state.replan(now) }

  var trip = error.found(state.trip(number))
  if trip.phase is :planned {
    fail error.conflict("Start the trip first.", code: "not_started")
  }

  position = trip.stops.find_where(stop => stop.ride == id and stop.kind == kind)
    else fail error.conflict(advice_on_stray_stop(state, trip, id, kind), code: "not_on_trip")

  stop = trip.stops.remove(position)
  is_due = state.rides.get(id)?.progress.next_stop == kind
  if not is_due or not trip.stops[..position].all(other => may_go_before(stop, other)) {
    fail error.conflict("An earlier stop hasn't been reported.", code: "out_of_order")
  }

  trip.phase = :running(Whereabouts.at_stop(Position { place: stop.place, at: now.round_down(1m) }))
  (trip, stop)
}

// What to tell a driver who reports a stop that the trip doesn't have.
fn advice_on_stray_stop(state: State, trip: Trip, id: Str, kind: StopKind) -> error.Sentence {
  look_again: error.Sentence =
    "This stop isn't on the trip. Look at the trip again before you let this party out."
  warning: error.Sentence = "This stop isn't on the trip. Don't take this party."
  if not kind.is_pickup { return look_again }

  ride = state.rides.get(id) else return warning
  is_in_a_van = ride.ending is none and ride.progress is :riding_out | :riding_back
  if is_in_a_van and trip.stop_of(id, ride.progress.next_stop) is none { return warning }
  if ride.was_picked_up(kind) { return "This stop has already been reported." }
  if is_in_a_van { look_again } else { warning }
}

// Parties at one place may come in any order, but nobody gets in before the seats are free.
fn may_go_before(stop: Stop, other: Stop) -> Bool {
  other.place == stop.place and (other.kind.is_pickup or not stop.kind.is_pickup)
}

// A party may have seen a later time as it left, but only a confirmation shows that it knows of an
// earlier one.
pub fn expect_planned_pickup(edit state: State, id: Str) {
  planned = state.schedule().time_of(id, :leave_shore)
  state.edit_ride(id, ride => {
    ride.expected_pickup = [ride.expected_pickup, planned].filter_map(time => time).max()
  })
}
