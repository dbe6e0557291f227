// What a driver reports at each stop. The routes have already checked whose trip it is.
import error
import ./audit
import ./fleet { People }
import ./head_count
import ./ride { Ending }
import ./state { State }
import ./trip { Position, Stop, StopKind, Trip }

// Records that a party has got in or out, or with `no_show`, that it wasn't there to be picked up.
// `people` is how many have left the ship, if they were counted.
pub fn report(
  edit state: State,
  number: Int,
  ride: Str,
  kind: StopKind,
  no_show: Bool,
  now: Moment,
  people: People? = none,
) {
  require people is none or (kind is :leave_ship and not no_show)

  // This is the last chance to keep a party on its ship, so its return is worked out again first.
  if kind is :leave_ship { state.replan(now) }

  var trip = error.found(state.trip(number))
  if trip.phase is :planned {
    fail error.conflict("Start the trip first.", code: "not_started")
  }

  position = trip.stops.find_where(stop => stop.ride == ride and stop.kind == kind)
    else fail error.conflict(advice_on_stray_stop(state, trip, ride, kind), code: "not_on_trip")

  stop = trip.stops.remove(position)
  is_due = state.rides.get(ride)?.progress.next_stop == kind
  if not is_due or not trip.stops[..position].all(other => may_go_before(stop, other)) {
    fail error.conflict("An earlier stop hasn't been reported.", code: "out_of_order")
  }

  trip.go_on_from(Position { place: stop.place, at: now.round_down(1m) })
  if not no_show { trip.aboard += stop.boarding() }
  state.put_trip(trip)
  if no_show { record_no_show(edit state, stop, now) } else { record_stop(edit state, stop, now) }
  state.replan(now)

  // An early report may free time for a party ashore, which comes before any extra heads.
  if people is some(count) and count != stop.people {
    recount(edit state, ride, count, now)
    expect_planned_pickup(edit state, ride)
  }
}

// What to tell a driver who reports a stop that the trip doesn't have.
fn advice_on_stray_stop(state: State, trip: Trip, id: Str, kind: StopKind) -> error.Sentence {
  look_again: error.Sentence =
    "This stop isn't on the trip. Look at the trip again before you let this party out."
  warning: error.Sentence = "This stop isn't on the trip. Don't take this party."
  if not kind.is_pickup { return look_again }

  ride = state.rides.get(id) else return warning
  is_in_a_van = ride.ending is none and ride.progress is :riding_out | :riding_back
  if is_in_a_van and trip.stop_of(id, ride.progress.next_stop) is none { return warning }
  if ride.was_picked_up(kind) { return "This stop has already been reported." }
  if is_in_a_van { look_again } else { warning }
}

// Changes the size of a party that has just got in at its ship, and replans.
fn recount(edit state: State, id: Str, people: People, now: Moment) {
  state.edit_ride(id, ride => ride = ride.counted_as(people))
  world = state.world(now)
  var counted = state.schedule()
  counted.resize(id, people)
  counted.let_out_first(world)
  if audit.has_enough_seats(world, counted.trips) {
    state.set_schedule(counted)
    return state.replan(now)
  }

  if counted.trips.first_where(trip => trip.aboard > world.van(trip.van).seats) is some(full) {
    berth = world.party(id).berth
    is_leaving_here = full.stops.chunks_by(stop => stop.place)[0].any(stop => {
      stop.place == berth and stop.ride != id and not stop.kind.is_pickup
    })

    fail error.conflict(
      if is_leaving_here {
        "The van hasn't seats for that many yet. Report those who get out here, and count again."
      } else {
        "The van hasn't seats for that many. Take fewer, or leave this party aboard."
      },
      code: "not_enough_seats",
    )
  }

  if head_count.with_room(world, counted, id) is some(roomy) {
    state.set_schedule(roomy)

    // Planning the parties on ships again can slow a trip, so it's the final plan that's judged.
    state.replan(now)
    if head_count.worse_off(world, counted, state.schedule()).is_empty() { return }
  }

  fail error.conflict(
    "With that many, not everyone could be back in time. Take fewer, or leave this party aboard.",
    code: "no_workable_return",
  )
}

// Parties at one place may come in any order, but nobody gets in before the seats are free.
fn may_go_before(stop: Stop, other: Stop) -> Bool {
  other.place == stop.place and (other.kind.is_pickup or not stop.kind.is_pickup)
}

// A party may have seen a later time as it left, but only a confirmation shows that it knows of an
// earlier one.
fn expect_planned_pickup(edit state: State, id: Str) {
  planned = state.schedule().time_of(id, :leave_shore)
  state.edit_ride(id, ride => {
    ride.expected_pickup = [ride.expected_pickup, planned].filter_map(time => time).max()
  })
}

fn record_stop(edit state: State, stop: Stop, now: Moment) {
  if stop.kind is :leave_ship { expect_planned_pickup(edit state, stop.ride) }
  state.edit_ride(stop.ride, ride => match stop.kind {
    :leave_ship => ride.progress = :riding_out
    :reach_shore => ride.progress = :ashore
    :leave_shore => ride.progress = :riding_back
    :reach_ship => ride.ending = Ending { outcome: :back_aboard, at: now }
  })
}

// A party that isn't at its ship's gangway has lost its ride. One that's ashore is tried again.
fn record_no_show(edit state: State, stop: Stop, now: Moment) {
  error.check(stop.kind.is_pickup, "Only a pickup can be a no-show.")
  if now < stop.at {
    fail error.conflict("The party isn't due yet.", code: "not_time")
  }

  if stop.kind is :leave_ship { return state.end_ride(stop.ride, :no_show, now) }

  state.edit_ride(stop.ride, ride => {
    (ride.missed_pickup_at, ride.expected_pickup) = (now.round_down(1m), none)
  })

  var schedule = state.schedule()
  schedule.withdraw(Map.of_pairs([(stop.ride, stop.kind)]))
  state.set_schedule(schedule)
}
