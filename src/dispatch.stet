// What a driver can do with a trip, or their hours. The routes have already checked whose it is.
import error
import ./audit
import ./fleet { Driver, People, Shift }
import ./harbor { PlaceId, center }
import ./head_count
import ./ride { Ending }
import ./rota { Rota }
import ./schedule { Names, Pickups, Schedule }
import ./state { State }
import ./trip { Position, Stop, StopKind, Trip }
import ./world { World, max_early_start }

pub type ClaimRefusal =
  | already_claimed
  | no_gate_pass
  | driver_busy
  | outside_hours
  | needed_elsewhere

pub fn claim_refusal(world: World, schedule: Schedule, trip: Trip, driver: Str) -> ClaimRefusal? {
  claim if result is none {
    world.drivers.get(driver) is some(holder)
      and trip.is_open_to(holder, world.harbor)
      and audit.is_available(holder, trip.departs_at, trip.ends_at)
  }

  // Nobody's trip is taken from them.
  claim if result is none { trip.driver is none }

  // A driver who has the passes and the hours, and no other trip at that time, can always claim an
  // open one.
  claim if trip.driver is none
      and world.drivers.get(driver) is some(holder)
      and trip.is_open_to(holder, world.harbor)
      and audit.is_available(holder, trip.departs_at, trip.ends_at) {
    result is none or any other in schedule.trips {
      other.number != trip.number
        and other.departs_at < trip.ends_at
        and trip.departs_at < other.ends_at
        and (other.driver == driver or other.pencilled == driver or other.van == trip.van)
    }
  }

  if trip.driver is not none { return :already_claimed }
  claimed = trip.claimed_by(driver)
  if not world.has_driver_for(claimed) { return :no_gate_pass }
  is_busy = schedule.trips.any(other => other.number != trip.number and other.clashes_with(claimed))
  if is_busy { return :driver_busy }
  holder = world.drivers.get(driver) else panic("they have its passes")
  if not holder.can_come(trip.departs_at, trip.ends_at) { return :outside_hours }
  if replacements(world, schedule, claimed) is none { :needed_elsewhere } else { none }
}

// Who takes over the trips that the driver of this one was pencilled for at the time, or none if
// one would be left with no name. A trip for a party ashore may leave one that isn't to the next
// replan.
fn replacements(world: World, schedule: Schedule, claimed: Trip) -> Names? {
  if not schedule.trips.any(other => takes_driver_of(claimed, other)) { return Names() }

  var trips = copy schedule.trips
  if world.serves_party_ashore(claimed) {
    for edit other in trips {
      if takes_driver_of(claimed, other) and not world.serves_party_ashore(other) {
        other.pencilled = none
      }
    }
  }

  Rota(world, trips).names_for(world, trips, claimed, :chain)
}

fn takes_driver_of(claimed: Trip, other: Trip) -> Bool {
  other.number != claimed.number and other.pencilled == claimed.driver and other.overlaps(claimed)
}

pub fn claim_trip(edit state: State, number: Int, driver: Str, now: Moment) {
  trip = error.found(state.trip(number))
  if trip.driver == driver { return }
  var schedule = state.schedule()
  world = state.world(now)
  if claim_refusal(world, schedule, trip, driver) is some(refusal) {
    fail match refusal {
      :already_claimed => error.conflict("Another driver has this trip.", code: "{refusal}")
      :no_gate_pass =>
        error.conflict("You lack a valid pass for one of its gates.", code: "{refusal}")
      :driver_busy => error.conflict("You have another trip at that time.", code: "{refusal}")
      :outside_hours => error.conflict("Your hours don't cover this trip.", code: "{refusal}")
      :needed_elsewhere =>
        error.conflict("Nobody else can take a trip that you're pencilled for.", code: "{refusal}")
    }
  }

  claimed = trip.claimed_by(driver)
  schedule.pencil(replacements(world, schedule, claimed) else panic("the claim is allowed"))
  state.set_schedule(schedule)
  state.put_trip(claimed)
  state.replan(now)
}

pub fn release(edit state: State, number: Int, now: Moment) {
  state.put_trip(Trip { ..planned_trip(state, number), driver: none })

  // Its parties had a driver, and mustn't be replanned as if they'd been waiting for one.
  var schedule = state.schedule()
  rota.fill_in_names(state.world(now), edit schedule)
  state.set_schedule(schedule)
  state.replan(now)
}

// Ends the claims on the unstarted trips that the new hours don't cover. But a trip that had
// already been delayed past them is only given up if they're shortened.
pub fn set_hours(edit state: State, id: Str, take hours: List<Shift>, now: Moment) {
  was = state.drivers.get(id) else panic("the caller has found this driver")
  driver = Driver { ..was, hours }
  for trip in state.schedule().trips {
    if trip.driver == id
        and trip.phase is :planned
        and not driver.can_come(trip.departs_at, trip.ends_at)
        and not driver.keeps_hours_of(was, trip.ends_at) {
      state.put_trip(Trip { ..trip, driver: none })
    }
  }

  state.drivers.put(id, driver)
  state.replan(now)
}

fn planned_trip(state: State, number: Int) -> Trip {
  trip = error.found(state.trip(number))
  if trip.phase is not :planned {
    fail error.conflict("This trip has started.", code: "already_started")
  }

  trip
}

pub fn start(edit state: State, number: Int, now: Moment) {
  (world, trip) = (state.world(now), planned_trip(state, number))
  var schedule = state.schedule()
  check_can_start(world, schedule, trip)

  // If the van or the driver was thought to be still heading home, they've got there.
  schedule.trips.retain(
    other => other.phase is not :heading_home or not other.shares_van_or_driver(trip)
  )
  position = Position { place: center, at: world.now }
  schedule.put(Trip { ..trip, phase: :running(position), departs_at: world.now })
  state.set_schedule(schedule)
  state.replan(now)
}

fn check_can_start(world: World, schedule: Schedule, trip: Trip) {
  if trip.driver is none {
    fail error.conflict("Nobody has claimed this trip.", code: "unclaimed")
  }

  if world.now < due_at(world, trip) - max_early_start
      or world.van(trip.van).shift_at(world.now) is none {
    fail error.conflict("It isn't time for this trip.", code: "not_time")
  }

  for other in schedule.trips {
    if not other.shares_van_or_driver(trip) { continue }
    if other.phase is :running(_) {
      fail error.conflict("The van or its driver is out on another trip.", code: "still_out")
    }

    if other.departs_at < trip.departs_at { check_may_overtake(world, trip, other) }
  }
}

// A trip that's overtaken is put off until after this one, and so are those that follow it. That's
// only for when nobody has set off on it, which mustn't strand this trip's parties too.
fn check_may_overtake(world: World, trip: Trip, ahead: Trip) {
  if ahead.phase is not :planned { return }
  if world.serves_party_ashore(ahead) and not world.serves_party_ashore(trip) {
    fail error.conflict(
      "The van or its driver has to fetch a party that's ashore first.",
      code: "ashore_first",
    )
  }

  if world.now < max(due_at(world, trip), due_at(world, ahead)) {
    fail error.conflict("The van or its driver has another trip first.", code: "not_time")
  }
}

// A trip that has been pushed back may still start at the time that it first had.
fn due_at(world: World, trip: Trip) -> Moment {
  first = trip.stops[0]
  min(trip.departs_at, first.promised - world.harbor.travel(center, first.place))
}

// Records that a party has got in or out, or with `no_show`, that it wasn't there to be picked up.
// `people` is how many have left the ship, if they were counted.
pub fn report(
  edit state: State,
  number: Int,
  ride: Str,
  kind: StopKind,
  no_show: Bool,
  now: Moment,
  people: People? = none,
) {
  require people is none or (kind is :leave_ship and not no_show)

  // This is the last chance to keep a party on its ship, so its return is worked out again first.
  if kind is :leave_ship { state.replan(now) }

  var trip = error.found(state.trip(number))
  if trip.phase is :planned {
    fail error.conflict("Start the trip first.", code: "not_started")
  }

  position = trip.stops.find_where(stop => stop.ride == ride and stop.kind == kind)
    else fail error.conflict(advice_on_stray_stop(state, trip, ride, kind), code: "not_on_trip")

  stop = trip.stops.remove(position)
  is_due = state.rides.get(ride)?.progress.next_stop == kind
  if not is_due or not trip.stops[..position].all(other => may_go_before(stop, other)) {
    fail error.conflict("An earlier stop hasn't been reported.", code: "out_of_order")
  }

  trip.go_on_from(Position { place: stop.place, at: now.round_down(1m) })
  if not no_show { trip.aboard += stop.boarding() }
  state.put_trip(trip)
  if no_show { record_no_show(edit state, stop, now) } else { record_stop(edit state, stop, now) }
  state.replan(now)

  // An early report may free time for a party ashore, which comes before any extra heads.
  if people is some(count) and count != stop.people {
    recount(edit state, ride, count, now)
    expect_planned_pickup(edit state, ride)
  }
}

// What to tell a driver who reports a stop that the trip doesn't have.
fn advice_on_stray_stop(state: State, trip: Trip, id: Str, kind: StopKind) -> error.Sentence {
  look_again: error.Sentence =
    "This stop isn't on the trip. Look at the trip again before you let this party out."
  warning: error.Sentence = "This stop isn't on the trip. Don't take this party."
  if not kind.is_pickup { return look_again }

  ride = state.rides.get(id) else return warning
  is_in_a_van = ride.ending is none and ride.progress is :riding_out | :riding_back
  if is_in_a_van and trip.stop_of(id, ride.progress.next_stop) is none { return warning }
  if ride.was_picked_up(kind) { return "This stop has already been reported." }
  if is_in_a_van { look_again } else { warning }
}

// Changes the size of a party that has just got in at its ship, and replans.
fn recount(edit state: State, id: Str, people: People, now: Moment) {
  state.edit_ride(id, ride => ride = ride.counted_as(people))
  world = state.world(now)
  var counted = state.schedule()
  counted.resize(id, people)
  counted.let_out_first(world)
  if audit.has_enough_seats(world, counted.trips) {
    state.set_schedule(counted)
    return state.replan(now)
  }

  if counted.trips.first_where(trip => trip.aboard > world.van(trip.van).seats) is some(full) {
    berth = world.party(id).berth
    is_leaving_here = full.stops.chunks_by(stop => stop.place)[0].any(stop => {
      stop.place == berth and stop.ride != id and not stop.kind.is_pickup
    })

    fail error.conflict(
      if is_leaving_here {
        "The van hasn't seats for that many yet. Report those who get out here, and count again."
      } else {
        "The van hasn't seats for that many. Take fewer, or leave this party aboard."
      },
      code: "not_enough_seats",
    )
  }

  if head_count.with_room(world, counted, id) is some(roomy) {
    state.set_schedule(roomy)

    // Planning the parties on ships again can slow a trip, so it's the final plan that's judged.
    state.replan(now)
    if head_count.worse_off(world, counted, state.schedule()).is_empty() { return }
  }

  fail error.conflict(
    "With that many, not everyone could be back in time. Take fewer, or leave this party aboard.",
    code: "no_workable_return",
  )
}

// Parties at one place may come in any order, but nobody gets in before the seats are free.
fn may_go_before(stop: Stop, other: Stop) -> Bool {
  other.place == stop.place and (other.kind.is_pickup or not stop.kind.is_pickup)
}

// A party may have seen a later time as it left, but only a confirmation shows that it knows of an
// earlier one.
fn expect_planned_pickup(edit state: State, id: Str) {
  planned = state.schedule().time_of(id, :leave_shore)
  state.edit_ride(id, ride => {
    ride.expected_pickup = [ride.expected_pickup, planned].filter_map(time => time).max()
  })
}

fn record_stop(edit state: State, stop: Stop, now: Moment) {
  if stop.kind is :leave_ship { expect_planned_pickup(edit state, stop.ride) }
  state.edit_ride(stop.ride, ride => match stop.kind {
    :leave_ship => ride.progress = :riding_out
    :reach_shore => ride.progress = :ashore
    :leave_shore => ride.progress = :riding_back
    :reach_ship => ride.ending = Ending { outcome: :back_aboard, at: now }
  })
}

// A party that isn't at its ship's gangway has lost its ride. One that's ashore is tried again.
fn record_no_show(edit state: State, stop: Stop, now: Moment) {
  error.check(stop.kind.is_pickup, "Only a pickup can be a no-show.")
  if now < stop.at {
    fail error.conflict("The party isn't due yet.", code: "not_time")
  }

  if stop.kind is :leave_ship { return state.end_ride(stop.ride, :no_show, now) }

  state.edit_ride(stop.ride, ride => {
    (ride.missed_pickup_at, ride.expected_pickup) = (now.round_down(1m), none)
  })

  var schedule = state.schedule()
  schedule.withdraw(Map.of_pairs([(stop.ride, stop.kind)]))
  state.set_schedule(schedule)
}

// Ends a trip that can't go on, and takes its van off the road. Its passengers wait at
// `passengers_at`, as parties ashore.
pub fn break_down(edit state: State, number: Int, passengers_at: PlaceId, now: Moment) {
  trip = error.found(state.trip(number))
  if trip.phase is :planned {
    fail error.conflict("This trip hasn't started.", code: "not_started")
  }

  var pickups = Pickups()
  for stop in trip.stops {
    invariant state.rides_are_as_in(old state, now)

    if stop.kind.is_pickup {
      _ = pickups.get_or_insert(stop.ride, stop.kind)
    } else if not pickups.has(stop.ride) {
      pickups[stop.ride] = :leave_shore
      state.edit_ride(stop.ride, ride => {
        (ride.progress, ride.destination) = (:ashore, passengers_at)
        (ride.expected_pickup, ride.missed_pickup_at) = (none, none)
      })
    }
  }

  var schedule = state.schedule()
  schedule.trips.retain(other => other.number != number)
  schedule.withdraw(pickups)
  state.set_schedule(schedule)
  _ = state.vans.update(trip.van, van => van.shifts.clear())
  state.replan(now)
}
