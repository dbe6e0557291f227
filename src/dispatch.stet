// What a driver can do with a trip. The routes have already checked whose trip it is.
import error
import ./schedule { Schedule }
import ./state { State }
import ./trip { Trip }
import ./world { World }

pub type ClaimRefusal = already_claimed | no_gate_pass | driver_busy

pub fn claim_refusal(world: World, schedule: Schedule, trip: Trip, driver: Str) -> ClaimRefusal? {
  claim if result is none {
    world.drivers.get(driver) is some(holder) and trip.is_open_to(holder, world.harbor)
  }

  // Nobody's trip is taken from them.
  claim if result is none { trip.driver is none }

  if trip.driver is not none { return :already_claimed }
  claimed = Trip { ..trip, driver }
  if not world.has_driver_for(claimed) { return :no_gate_pass }
  is_busy = schedule.trips.any(other => other.number != trip.number and other.clashes_with(claimed))
  if is_busy { :driver_busy } else { none }
}

pub fn claim_trip(edit state: State, number: Int, driver: Str, now: Moment) {
  trip = error.found(state.trip(number))
  if trip.driver == driver { return }
  if claim_refusal(state.world(now), state.schedule(), trip, driver) is some(refusal) {
    fail match refusal {
      :already_claimed => error.conflict("Another driver has this trip.", code: "{refusal}")
      :no_gate_pass =>
        error.conflict("You lack a valid pass for one of its gates.", code: "{refusal}")
      :driver_busy => error.conflict("You have another trip at that time.", code: "{refusal}")
    }
  }

  state.put_trip(Trip { ..trip, driver })
  state.replan(now)
}

pub fn release(edit state: State, number: Int, now: Moment) {
  state.put_trip(Trip { ..planned_trip(state, number), driver: none })
  state.replan(now)
}

fn planned_trip(state: State, number: Int) -> Trip {
  trip = error.found(state.trip(number))
  if trip.phase is not :planned {
    fail error.conflict("This trip has started.", code: "already_started")
  }

  trip
}
