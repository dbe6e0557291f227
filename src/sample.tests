// A small port for the planner's tests. Its clock starts at 08:00.
import ./audit
import ./booking
import ./fleet { Driver, Pass, People, Shift, Van }
import ./harbor { Harbor, PlaceDetails, PlaceId, TravelMinutes, center }
import ./planner
import ./roster { Roster }
import ./schedule { Itineraries, Schedule }
import ./trip { Phase, Stop, StopKind, Trip }
import ./whereabouts { Position, Whereabouts }
import ./world { Party, World }

pub const mall: PlaceId = 1
pub const north_quay: PlaceId = 2
pub const south_quay: PlaceId = 3

// A time of day, as in `at(9, 30)`.
pub fn at(hour: Int, minute: Int = 0) -> Moment { Moment.epoch() + 1h * hour + 1m * minute }

pub fn van(seats: People) -> Van {
  Van { seats, shifts: [Shift { from: at(8), until: at(22) }] }
}

pub fn driver(gates: [Str]) -> Driver {
  Driver { name: "driver", passes: gates.map(gate => Pass { gate, valid_until: at(48) }) }
}

// It has one van, with 8 seats, and one driver, who has both passes.
pub fn port() -> World {
  var harbor = Harbor([])
  harbor.put("mall", PlaceDetails { name: "Mall", minutes_to: Map.of_pairs([("center", 10)]) })
  harbor.put("north-quay", PlaceDetails {
    name: "North Quay",
    gate: "north",
    minutes_to: Map.of_pairs([("center", 15), ("mall", 20)]),
  })

  harbor.put("south-quay", PlaceDetails {
    name: "South Quay",
    gate: "south",
    minutes_to: Map.of_pairs([("center", 15), ("mall", 20), ("north-quay", 5)]),
  })

  vans: Map<Text, Van> = Map.of_pairs([("blue", van(8))])
  drivers: Map<Text, Driver> = Map.of_pairs([("dan", driver(["north", "south"]))])
  roster = Frozen.of(Roster(drivers, harbor))
  World { now: at(8), harbor, vans, drivers, parties: Map(), roster }
}

// Adds, replaces or removes a driver.
pub fn set_driver(edit world: World, id: Str, driver: Driver?) {
  if driver is some(new) { world.drivers[id] = new } else { _ = world.drivers.swap_remove(id) }
  world.roster = Frozen.of(Roster(world.drivers, world.harbor))
}

// From the mall to the north quay takes 40 minutes, but only 15 by way of the south quay.
pub fn port_with_detour() -> World {
  var world = port()
  world.harbor.put("mall", PlaceDetails {
    name: "Mall",
    minutes_to: Map.of_pairs([("center", 10), ("north-quay", 40), ("south-quay", 10)]),
  })

  world
}

pub fn give_center_a_gate(edit world: World, gate: Text) {
  world.harbor.put("center", PlaceDetails {
    name: "Center",
    gate,
    minutes_to: Map.of_pairs([("mall", 10), ("north-quay", 15), ("south-quay", 15)]),
  })

  world.roster = Frozen.of(Roster(world.drivers, world.harbor))
}

// Every drive to or from the north quay then takes this long.
pub fn set_north_quay_times(edit harbor: Harbor, minutes: TravelMinutes) {
  minutes_to: Map<Text, TravelMinutes> =
    Map.of(["center", "mall", "south-quay"], code => (code, minutes))
  harbor.put("north-quay", PlaceDetails { name: "North Quay", gate: "north", minutes_to })
}

// A party at the north quay that wants at least half an hour at the mall. Its ship sails an hour
// after its deadline.
pub fn party(people: People, ready_at: Moment, deadline: Moment) -> Party {
  Party {
    people,
    berth: north_quay,
    destination: mall,
    ready_at,
    stay: 30m,
    deadline,
    sails_at: deadline + 1h,
    progress: :on_ship,
  }
}

// The same, once it's at the mall.
pub fn ashore(people: People, deadline: Moment) -> Party {
  Party { ..party(people, at(8), deadline), progress: :ashore }
}

// A trip of the blue van, with each stop's ride, kind and time.
pub fn trip_with(world: World, departs_at: Moment, calls: [(Str, StopKind, Moment)]) -> Trip {
  stops = calls.map(((ride, kind, time)) => {
    rider = world.party(ride)
    Stop { ride, kind, place: rider.place_of(kind), people: rider.people, at: time, promised: time }
  })

  last = stops[stops.size - 1]
  ends_at = last.at + world.harbor.travel(last.place, center)
  Trip { number: 1, van: "blue", departs_at, ends_at, stops }
}

// The phase of a trip whose van is at this place then.
pub fn running(place: PlaceId, time: Moment) -> Phase {
  :running(Whereabouts.at(Position { place, at: time }))
}

pub fn is_sound(world: World, trips: [Trip]) -> Bool {
  audit.has_timely_returns(world, trips)
    and audit.has_enough_seats(world, trips)
    and audit.can_be_driven(world, trips)
    and audit.has_passes(world, trips)
    and audit.has_sound_pencils(world, trips)
    and audit.has_drivers_for_ships(world, trips)
    and audit.matches_parties(world, trips)
}

// Returns whether the party was accepted.
pub fn book(edit world: World, edit schedule: Schedule, ride: Str, take party: Party) -> Bool {
  world.parties[ride] = party
  booked = booking.with_round_trip(world, schedule, ride) else {
    _ = world.parties.swap_remove(ride)
    return false
  }

  schedule = booked
  expect is_sound(world, schedule.trips)
  true
}

// The new plan has to be sound, and to stay as it is in another replan.
pub fn replan(world: World, edit schedule: Schedule) {
  schedule = planner.replanned(world, schedule)
  expect is_sound(world, schedule.trips) and planner.replanned(world, schedule) == schedule
}

// The times of the stops that a ride has left.
pub fn times_of(schedule: Schedule, ride: Str) -> List<Moment> {
  StopKind.all.filter_map(kind => schedule.time_of(ride, kind))
}

// Adds a party that has left its ship, with a return in time.
pub fn add_ashore(edit world: World, edit schedule: Schedule, ride: Str, take party: Party) {
  world.parties[ride] = party
  expect booking.add_return(world, edit schedule, ride, :back)
}

pub fn stay_of(plans: Itineraries, ride: Str) -> Duration? {
  (try plans.at(ride, :leave_shore)) - (try plans.at(ride, :reach_shore))
}
