// What every saved change guarantees, in terms of the stored rows. `check_plan` is proved to
// refuse a change that leaves one of these false, so a slip in a check, or in the `World` that the
// check is given, stops a release.
part of state

spec fn State.saved_trips(self) -> [Trip] { @trips.entries().map(entry => entry.1) }

// Whoever is to be picked up at a ship is to be dropped there again, by the time that they asked
// for, and before boarding closes.
spec fn State.brings_everyone_back(self) -> Bool {
  every trip in @saved_trips() {
    every out in trip.stops {
      if out.kind is :leave_ship { @brings_back(out) }
    }
  }
}

spec fn State.brings_back(self, out: Stop) -> Bool {
  any trip in @saved_trips() {
    any back in trip.stops { @is_timely_return(out, back) }
  }
}

spec fn State.is_timely_return(self, out: Stop, back: Stop) -> Bool {
  @rides.row(out.ride) is some(ride)
    and @ships.row(ride.ship) is some(ship)
    and back.ride == out.ride
    and back.kind is :reach_ship
    and back.place == ship.berth
    and back.people == ride.people
    and out.at <= back.at <= ride.back_by
    and back.at <= ship.departs_at - 1m * ship.boarding_minutes
}

// Whether a saved trip drops this party at its ship by the time that it asked for, and before
// boarding closes.
pub spec fn State.has_timely_return(self, id: Str) -> Bool {
  @rides.row(id) is some(ride)
    and @ships.row(ride.ship) is some(ship)
    and any trip in @saved_trips() {
      any stop in trip.stops {
        stop.ride == id
          and stop.kind is :reach_ship
          and stop.at <= ride.back_by
          and stop.at <= ship.departs_at - 1m * ship.boarding_minutes
      }
    }
}

// The people who are in a van, now and after each of its stops, all have seats.
spec fn State.seats_everyone(self) -> Bool {
  every trip in @saved_trips() {
    @vans.row(trip.van) is some(van) and every made in 0..=trip.stops.size {
      audit.in_van(@passengers_now(trip), trip, made).sum(id => @rides.row(id)?.people else 0)
        <= van.seats
    }
  }
}

// Each stop has its ride's size, and each trip has as many aboard as the rides that are in its van.
spec fn State.agrees_on_sizes(self) -> Bool {
  every trip in @saved_trips() {
    trip.aboard == @passengers_now(trip).sum(id => @rides.row(id)?.people else 0)
      and every stop in trip.stops { @rides.row(stop.ride)?.people == stop.people }
  }
}

// The rides whose parties are in the van now.
spec fn State.passengers_now(self, trip: Trip) -> [Text] {
  trip.stops
    .filter(stop => {
      @rides.row(stop.ride) is some(ride)
        and (ride.progress, stop.kind) is (:riding_out, :reach_shore) | (:riding_back, :reach_ship)
    })
    .map(stop => stop.ride)
}

// The driver of a trip that hasn't set off has a pass for each gate, when the trip stops there, and
// one for the center's until it ends.
spec fn State.lets_drivers_in(self) -> Bool {
  every trip in @saved_trips() {
    if trip.phase is :planned and trip.driver is some(id) {
      @drivers.row(id) is some(driver)
        and @lets_in(driver, center, trip.ends_at)
        and every stop in trip.stops { @lets_in(driver, stop.place, stop.at) }
    }
  }
}

// Each trip with a stop for a party that's on its ship has a name. That driver has its passes, can
// come for it, and is down for no other trip then. `now` only matters once it has set off.
spec fn State.staffs_rides_out(self, now: Moment) -> Bool {
  every trip in @saved_trips() {
    if trip.stops.any(stop => @rides.row(stop.ride)?.progress == :on_ship) {
      trip.name() is some(id)
        and @drivers.row(id) is some(driver)
        and @lets_in(driver, center, trip.ends_at)
        and (every stop in trip.stops { @lets_in(driver, stop.place, stop.at) })
        and audit.is_available(driver, audit.needed_from(trip, now), trip.ends_at)
        and every other in @saved_trips() {
          if other != trip and (other.driver == id or other.pencilled == id) {
            trip.ends_at <= other.departs_at or other.ends_at <= trip.departs_at
          }
        }
    }
  }
}

spec fn State.lets_in(self, driver: Driver, place: Int, at: Moment) -> Bool {
  if @saved_places().get(place)?.gate is some(gate) {
    any pass in driver.passes { pass.gate == gate and at <= pass.valid_until }
  }
}

spec fn State.saved_places(self) -> [Place] { @places.entries().map(entry => entry.1) }

// The world has the saved setup, and every open ride as it was asked for, and no other ride.
spec fn State.is_seen_as(self, world: World) -> Bool {
  (@saved_places().is_empty() or world.harbor.places == @saved_places())
    and (every code: Text { world.vans.get(code) == @vans.row(code) })
    and (every id: Text { world.drivers.get(id) == @drivers.row(id) })
    and every id: Text {
      if @rides.row(id) is some(ride) and ride.ending is none {
        world.parties.get(id) is some(party)
          and @ships.row(ride.ship) is some(ship)
          and ride.is_planned_as(party, ship)
      } else {
        not world.parties.has(id)
      }
    }
}

proof fn returns_are_as_saved(state: State, world: World, trips: [Trip]) {
  require state.is_seen_as(world), is_permutation(trips, state.saved_trips())
  require audit.matches_parties(world, trips), audit.has_timely_returns(world, trips)
  claim state.brings_everyone_back()

  audit.returns_come_last(world, trips)
  prove every trip in trips {
    every out in trip.stops {
      if out.kind is :leave_ship {
        any other in trips {
          any back in other.stops { state.is_timely_return(out, back) }
        }
      }
    }
  }
}

proof fn drivers_are_as_saved(state: State, world: World, trips: [Trip]) {
  require state.is_seen_as(world), is_permutation(trips, state.saved_trips())
  require audit.matches_parties(world, trips), audit.has_drivers_for_ships(world, trips)
  claim state.staffs_rides_out(world.now)
}

proof fn seats_are_as_saved(state: State, world: World, trips: [Trip]) {
  require state.is_seen_as(world), is_permutation(trips, state.saved_trips())
  require audit.matches_parties(world, trips), audit.has_enough_seats(world, trips)
  claim state.seats_everyone()

  prove every trip in trips {
    state.passengers_now(trip) == audit.passengers_now(world, trip)
  }

  prove every trip in trips {
    every made in 0..=trip.stops.size {
      rides = audit.in_van(state.passengers_now(trip), trip, made)
      rides.sum(id => state.rides.row(id)?.people else 0) == audit.head_count(world, rides)
    }
  } by {
    prove every id in audit.in_van(state.passengers_now(trip), trip, made) { world.parties.has(id) }
  }
}

proof fn sizes_are_as_saved(state: State, world: World, trips: [Trip]) {
  require state.is_seen_as(world), is_permutation(trips, state.saved_trips())
  require audit.matches_parties(world, trips)
  claim state.agrees_on_sizes()

  prove every trip in trips {
    state.passengers_now(trip) == audit.passengers_now(world, trip)
  }

  prove every trip in trips {
    trip.aboard == state.passengers_now(trip).sum(id => state.rides.row(id)?.people else 0)
  } by {
    prove audit.head_count(world, audit.in_van(state.passengers_now(trip), trip, 0)) == trip.aboard
    prove every id in state.passengers_now(trip) { world.parties.has(id) }
  }
}
