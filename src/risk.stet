// Works out which parties a coordinator should look at, and why.
import ./ride { Ride }
import ./schedule { Schedule, margin, max_delay }
import ./trouble
import ./world { Progress, World }

// The gravest comes first.
pub type Reason =
  | no_return
  | late_return
  | turned_back  // Somebody has to call its driver.
  | nobody_free  // Its return has no name, claimed or pencilled.
  | missed_pickup
  | van_broke_down   // It waits where it was left, and may not know when it will be fetched.
  | no_gate_pass     // The driver who has set off can't get through a gate any more.
  | pickup_moved_up  // The party may not know to be there earlier.
  | no_driver        // for its return
  | running_late
  | little_time_to_spare
  | unscheduled  // It was accepted, but has lost its ride. It's still on its ship.

// The reasons for each party that has any, by ride id. `rides` has every open ride.
pub fn assess(world: World, schedule: Schedule, rides: Map<Text, Ride>) -> Map<Text, List<Reason>> {
  // Every party that's ashore is here, unless it's planned to reach its ship in time.
  claim every id, party in world.parties {
    party.progress is :on_ship or result.has(id) or any trip in schedule.trips {
      any stop in trip.stops {
        stop.ride == id and stop.kind is :reach_ship and stop.at <= party.deadline
      }
    }
  }

  // So is every party that counts on being fetched, unless it will be there when its van comes.
  claim every id, party in world.parties {
    rides.get(id) is some(ride)
      and (not counts_on_a_van(party.progress, ride)
        or result.has(id)
        or awaits_its_van(schedule, id, ride))
  }

  // And each that's ashore is marked if nobody is down for its return.
  claim every id, party in world.parties {
    if party.progress is not :on_ship and has_nameless_return(schedule, id) {
      result.get(id) is some(reasons) and reasons.has(:nobody_free)
    }
  }

  troubled = trouble.in_trouble(world, schedule)
  var at_risk = Map<Text, List<Reason>>()
  for id, _ in world.parties {
    var reasons = warnings(world, schedule, id, rides.get(id) else panic("it's an open ride"))
    if troubled.has(id) {
      has_return = schedule.trips.any(trip => trip.stop_of(id, :reach_ship) is not none)
      reasons.insert(0, if has_return { :late_return } else { :no_return })
    }

    if not reasons.is_empty() { at_risk[id] = reasons }
  }

  at_risk
}

// Whether the party has left its ship and is still to be fetched, or is aboard and has been given a
// time for its return.
pub spec fn counts_on_a_van(progress: Progress, ride: Ride) -> Bool {
  progress is :riding_out | :ashore or (progress is :on_ship and ride.expected_pickup is not none)
}

pub spec fn has_nameless_return(schedule: Schedule, id: Str) -> Bool {
  any trip in schedule.trips {
    trip.driver is none and trip.pencilled is none and any stop in trip.stops { stop.ride == id }
  }
}

// Whether the party has been given a time for its return, and no van comes for it before then.
pub spec fn awaits_its_van(schedule: Schedule, id: Str, ride: Ride) -> Bool {
  ride.expected_pickup is some(expected) and every trip in schedule.trips {
    every stop in trip.stops {
      if stop.ride == id and stop.kind is :leave_shore { expected <= stop.at }
    }
  }
}

fn warnings(world: World, schedule: Schedule, id: Str, ride: Ride) -> List<Reason> {
  claim not counts_on_a_van(world.party(id).progress, ride)
    or not result.is_empty()
    or awaits_its_van(schedule, id, ride)
  claim result.has(:nobody_free)
    == (world.party(id).has_left() and has_nameless_return(schedule, id))

  party = world.party(id)
  trips = schedule.trips.filter(trip => trip.stops.any(stop => stop.ride == id))
  stops = trips.flat_map(trip => trip.stops.filter(stop => stop.ride == id))
  arrival = stops.first_where(stop => stop.kind is :reach_ship)?.at
  is_untold = party.progress is :riding_out | :ashore and ride.expected_pickup is none

  Reason.all.filter(reason => match reason {
    :no_return | :late_return => false  // `assess` adds these.
    :turned_back => ride.is_turned_back
    :nobody_free => party.has_left() and trips.any(trip => trip.name() is none)
    :missed_pickup => is_untold and ride.missed_pickup_at is not none
    :van_broke_down => is_untold and ride.missed_pickup_at is none
    :no_gate_pass => trips.any(trip => not world.has_driver_for(trip))
    :pickup_moved_up => ride.expected_pickup is some(expected)
      and stops.any(stop => stop.kind is :leave_shore and stop.at < expected)
    :no_driver => party.has_left() and trips.any(trip => trip.driver is none)
    :running_late => stops.any(stop => stop.at > stop.promised + max_delay)
    :little_time_to_spare => party.has_left()
      and arrival is some(back)
      and party.deadline - margin < back <= party.deadline
    :unscheduled => not party.has_left() and stops.is_empty()
  })
}
