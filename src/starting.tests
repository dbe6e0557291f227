import ./claiming
import ./fleet { Shift, Van }
import ./harbor { Harbor, PlaceDetails }
import ./ride { Ride }
import ./sample { at, driver, van }
import ./sample_state { anns_ride, put_places, ship_at }
import ./trouble

// Each quay has a gate, a ship and a driver of its own, so their parties can't share a trip.
type Quay = north | south
type Road = Int where 3 <= it <= 8
type Minutes = Int where 0 <= it <= 20
data Crew { quay: Quay, is_ashore: Bool, spare: Minutes }

fn small_port(road: Road, has_second_van: Bool) -> State {
  var state = State {}, harbor = Harbor([])
  for quay in Quay.all {
    var details = PlaceDetails { name: quay.name, gate: quay.name }
    for place in harbor.places { details.minutes_to[place.code] = road }
    harbor.put(quay.name, details)
    berth = harbor.find(quay.name) else panic("it was just added")
    state.ships.put(quay.name, ship_at(berth, boarding_minutes: 0))
    state.drivers.put(quay.name, driver([quay.name]))
  }

  put_places(edit state, harbor)
  state.vans.put("blue", van(8))
  if has_second_van { state.vans.put("red", van(8)) }
  state
}

// The drivers claim whatever they can of the crew's trips.
fn add_crew(edit state: State, id: Str, crew: Crew) {
  back_by = at(if crew.is_ashore { 9 } else { 12 }, crew.spare)
  ride = Ride {
    ..anns_ride(crew.quay.name, 8, at(8, 50 + crew.spare), back_by),
    destination: center,
    progress: if crew.is_ashore { :ashore } else { :on_ship },
  }

  state.rides.put(id, ride)
  state.replan(at(8))
  for trip in state.schedule().trips {
    claiming.claim_trip(edit state, trip.number, crew.quay.name, at(8)) catch _ {}
  }
}

fn drivers_of_returns(state: State, now: Moment) -> Map<Text, Text?> {
  var drivers = Map<Text, Text?>()
  world = state.world(now)
  for trip in state.schedule().trips {
    for stop in trip.stops {
      if world.party(stop.ride).has_left() { drivers[stop.ride] = trip.driver }
    }
  }

  drivers
}

test "until a return is due, no start makes a party ashore late, or costs it its driver" (
  road: Road,
  has_second_van: Bool,
  crews: [Crew; 3],
) {
  var state = small_port(road, has_second_van)
  for i, crew in crews { add_crew(edit state, "{i}", crew) }
  (world, schedule) = (state.world(at(8)), state.schedule())
  if not trouble.in_trouble(world, schedule).is_empty() { return }

  first = schedule.trips.first_where(trip => world.serves_party_ashore(trip)) else return
  for minutes_before in [1, 5, 10] {
    now = first.departs_at - 1m * minutes_before
    var waiting = copy state
    waiting.replan(now)
    if waiting.schedule() != schedule { continue }
    for trip in schedule.trips {
      var started = copy state
      start(edit started, trip.number, now) catch _ { continue }
      expect trouble.in_trouble(started.world(now), started.schedule()).is_empty()
      expect drivers_of_returns(started, now) == drivers_of_returns(state, now)
    }
  }
}

test "a trip can't overtake one for a party on its ship, which would then hold up a return" {
  var state = small_port(3, has_second_van: true)
  add_crew(edit state, "0", Crew { quay: :north, is_ashore: false, spare: 0 })
  add_crew(edit state, "1", Crew { quay: :south, is_ashore: true, spare: 11 })
  add_crew(edit state, "2", Crew { quay: :north, is_ashore: false, spare: 10 })
  later = state.schedule().trips.first_where(trip => trip.stop_of("2", :leave_ship) is not none)
    else panic("it has a ride")
  expect start(edit state, later.number, later.departs_at - 14m) fails error.Error {
    status: 409,
    ..,
  }
}

// The blue van's return takes from 08:54 to 09:00, and the red van's trip out is due at 09:02.
test "a driver who sets off early for a party on its ship is still kept for one ashore" {
  var state = small_port(3, has_second_van: true)
  has_spare_driver = each(false, true)
  state.vans.put("blue", Van { seats: 8, shifts: [Shift { from: at(8), until: at(9) }] })
  state.vans.put("red", van(4))
  ride = Ride { ..anns_ride("north", 4, at(9, 5), at(12)), destination: center }
  state.rides.put("0", Ride {
    ..ride,
    people: 8,
    back_by: at(8, 57),
    progress: :ashore,
    missed_pickup_at: at(8, 44),
  })

  state.rides.put("1", ride)
  state.replan(at(8))
  out = state.schedule().trips[1]
  claiming.claim_trip(edit state, out.number, "north", at(8))
  if has_spare_driver { state.drivers.put("spare", driver(["north"])) }

  expect out.van == "red" and out.departs_at == at(9, 2)
  start(edit state, out.number, at(8, 50))
  expect state.schedule().covers(state.world(at(8, 50)), "0")
  expect (state.trip(out.number) is not none) == has_spare_driver
}
