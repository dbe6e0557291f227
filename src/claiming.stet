// How drivers claim trips, and give them up by releasing them or shortening their hours. The routes
// have already checked who the caller is.
import error
import ./audit
import ./fleet { Driver, Shift }
import ./rota { Rota }
import ./schedule { Names, Schedule }
import ./starting
import ./state { State }
import ./trip { Trip }
import ./world { World }

pub type ClaimRefusal =
  | already_claimed
  | no_gate_pass
  | driver_busy
  | outside_hours
  | needed_elsewhere

pub fn claim_refusal(world: World, schedule: Schedule, trip: Trip, driver: Str) -> ClaimRefusal? {
  claim if result is none {
    world.drivers.get(driver) is some(holder)
      and trip.is_open_to(holder, world.harbor)
      and audit.is_available(holder, trip.departs_at, trip.ends_at)
  }

  // Nobody's trip is taken from them.
  claim if result is none { trip.driver is none }

  // A driver who has the passes and the hours, and no other trip at that time, can always claim an
  // open one.
  claim if trip.driver is none
      and world.drivers.get(driver) is some(holder)
      and trip.is_open_to(holder, world.harbor)
      and audit.is_available(holder, trip.departs_at, trip.ends_at) {
    result is none or any other in schedule.trips {
      other.number != trip.number
        and other.departs_at < trip.ends_at
        and trip.departs_at < other.ends_at
        and (other.driver == driver or other.pencilled == driver or other.van == trip.van)
    }
  }

  if trip.driver is not none { return :already_claimed }
  claimed = trip.claimed_by(driver)
  if not world.has_driver_for(claimed) { return :no_gate_pass }
  is_busy = schedule.trips.any(other => other.number != trip.number and other.clashes_with(claimed))
  if is_busy { return :driver_busy }
  holder = world.drivers.get(driver) else panic("they have its passes")
  if not holder.can_come(trip.departs_at, trip.ends_at) { return :outside_hours }
  if replacements(world, schedule, claimed) is none { :needed_elsewhere } else { none }
}

// Who takes over the trips that the driver of this one was pencilled for at the time, or none if
// one would be left with no name. A trip for a party ashore may leave one that isn't to the next
// replan.
fn replacements(world: World, schedule: Schedule, claimed: Trip) -> Names? {
  if not schedule.trips.any(other => takes_driver_of(claimed, other)) { return Names() }

  var trips = copy schedule.trips
  if world.serves_party_ashore(claimed) {
    for edit other in trips {
      if takes_driver_of(claimed, other) and not world.serves_party_ashore(other) {
        other.pencilled = none
      }
    }
  }

  Rota(world, trips).names_for(world, trips, claimed, :chain)
}

fn takes_driver_of(claimed: Trip, other: Trip) -> Bool {
  other.number != claimed.number and other.pencilled == claimed.driver and other.overlaps(claimed)
}

pub fn claim_trip(edit state: State, number: Int, driver: Str, now: Moment) {
  trip = error.found(state.trip(number))
  if trip.driver == driver { return }
  var schedule = state.schedule()
  world = state.world(now)
  if claim_refusal(world, schedule, trip, driver) is some(refusal) {
    fail match refusal {
      :already_claimed => error.conflict("Another driver has this trip.", code: "{refusal}")
      :no_gate_pass =>
        error.conflict("You lack a valid pass for one of its gates.", code: "{refusal}")
      :driver_busy => error.conflict("You have another trip at that time.", code: "{refusal}")
      :outside_hours => error.conflict("Your hours don't cover this trip.", code: "{refusal}")
      :needed_elsewhere =>
        error.conflict("Nobody else can take a trip that you're pencilled for.", code: "{refusal}")
    }
  }

  claimed = trip.claimed_by(driver)
  schedule.pencil(replacements(world, schedule, claimed) else panic("the claim is allowed"))
  state.set_schedule(schedule)
  state.put_trip(claimed)
  state.replan(now)
}

pub fn release(edit state: State, number: Int, now: Moment) {
  state.put_trip(Trip { ..starting.planned_trip(state, number), driver: none })

  // Its parties had a driver, and mustn't be replanned as if they'd been waiting for one.
  var schedule = state.schedule()
  rota.fill_in_names(state.world(now), edit schedule)
  state.set_schedule(schedule)
  state.replan(now)
}

// Ends the claims on the unstarted trips that the new hours don't cover. But a trip that had
// already been delayed past them is only given up if they're shortened.
pub fn set_hours(edit state: State, id: Str, take hours: List<Shift>, now: Moment) {
  was = state.drivers.get(id) else panic("the caller has found this driver")
  driver = Driver { ..was, hours }
  for trip in state.schedule().trips {
    if trip.driver == id
        and trip.phase is :planned
        and not driver.can_come(trip.departs_at, trip.ends_at)
        and not driver.keeps_hours_of(was, trip.ends_at) {
      state.put_trip(Trip { ..trip, driver: none })
    }
  }

  state.drivers.put(id, driver)
  state.replan(now)
}
