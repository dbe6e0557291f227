import server/scenarios
import ./claiming
import ./fleet { Shift, Van }
import ./harbor { Harbor, PlaceDetails }
import ./ride { Ride }
import ./sample { at, driver, van }
import ./sample_state { anns_ride, put_places, ship_at }
import ./scenes {
  add_driver, add_ship, ask, report_stop, set_off, sign_up, skip_to, take_ashore, with_mission,
}
import ./trouble

// Each quay has a gate, a ship and a driver of its own, so their parties can't share a trip.
type Quay = north | south
type Road = Int where 3 <= it <= 8
type Minutes = Int where 0 <= it <= 20
data Crew { quay: Quay, is_ashore: Bool, spare: Minutes }

fn small_port(road: Road, has_second_van: Bool) -> State {
  var state = State {}, harbor = Harbor([])
  for quay in Quay.all {
    var details = PlaceDetails { name: quay.name, gate: quay.name }
    for place in harbor.places { details.minutes_to[place.code] = road }
    harbor.put(quay.name, details)
    berth = harbor.find(quay.name) else panic("it was just added")
    state.ships.put(quay.name, ship_at(berth, boarding_minutes: 0))
    state.drivers.put(quay.name, driver([quay.name]))
  }

  put_places(edit state, harbor)
  state.vans.put("blue", van(8))
  if has_second_van { state.vans.put("red", van(8)) }
  state
}

// The drivers claim whatever they can of the crew's trips.
fn add_crew(edit state: State, id: Str, crew: Crew) {
  back_by = at(if crew.is_ashore { 9 } else { 12 }, crew.spare)
  ride = Ride {
    ..anns_ride(crew.quay.name, 8, at(8, 50 + crew.spare), back_by),
    destination: center,
    progress: if crew.is_ashore { :ashore } else { :on_ship },
  }

  state.rides.put(id, ride)
  state.replan(at(8))
  for trip in state.schedule().trips {
    claiming.claim_trip(edit state, trip.number, crew.quay.name, at(8)) catch _ {}
  }
}

fn drivers_of_returns(state: State, now: Moment) -> Map<Text, Text?> {
  var drivers = Map<Text, Text?>()
  world = state.world(now)
  for trip in state.schedule().trips {
    for stop in trip.stops {
      if world.party(stop.ride).has_left() { drivers[stop.ride] = trip.driver }
    }
  }

  drivers
}

test "until a return is due, no start makes a party ashore late, or costs it its driver" (
  road: Road,
  has_second_van: Bool,
  crews: [Crew; 3],
) {
  var state = small_port(road, has_second_van)
  for i, crew in crews { add_crew(edit state, "{i}", crew) }
  (world, schedule) = (state.world(at(8)), state.schedule())
  if not trouble.in_trouble(world, schedule).is_empty() { return }

  first = schedule.trips.first_where(trip => world.serves_party_ashore(trip)) else return
  for minutes_before in [1, 5, 10] {
    now = first.departs_at - 1m * minutes_before
    var waiting = copy state
    waiting.replan(now)
    if waiting.schedule() != schedule { continue }
    for trip in schedule.trips {
      var started = copy state
      start(edit started, trip.number, now) catch _ { continue }
      expect trouble.in_trouble(started.world(now), started.schedule()).is_empty()
      expect drivers_of_returns(started, now) == drivers_of_returns(state, now)
    }
  }
}

test "a trip can't overtake one for a party on its ship, which would then hold up a return" {
  var state = small_port(3, has_second_van: true)
  add_crew(edit state, "0", Crew { quay: :north, is_ashore: false, spare: 0 })
  add_crew(edit state, "1", Crew { quay: :south, is_ashore: true, spare: 11 })
  add_crew(edit state, "2", Crew { quay: :north, is_ashore: false, spare: 10 })
  later = state.schedule().trips.first_where(trip => trip.stop_of("2", :leave_ship) is not none)
    else panic("it has a ride")
  expect start(edit state, later.number, later.departs_at - 14m) fails error.Error {
    status: 409,
    ..,
  }
}

// The blue van's return takes from 08:54 to 09:00, and the red van's trip out is due at 09:02.
test "a driver who sets off early for a party on its ship is still kept for one ashore" {
  var state = small_port(3, has_second_van: true)
  has_spare_driver = each(false, true)
  state.vans.put("blue", Van { seats: 8, shifts: [Shift { from: at(8), until: at(9) }] })
  state.vans.put("red", van(4))
  ride = Ride { ..anns_ride("north", 4, at(9, 5), at(12)), destination: center }
  state.rides.put("0", Ride {
    ..ride,
    people: 8,
    back_by: at(8, 57),
    progress: :ashore,
    missed_pickup_at: at(8, 44),
  })

  state.rides.put("1", ride)
  state.replan(at(8))
  out = state.schedule().trips[1]
  claiming.claim_trip(edit state, out.number, "north", at(8))
  if has_spare_driver { state.drivers.put("spare", driver(["north"])) }

  expect out.van == "red" and out.departs_at == at(9, 2)
  start(edit state, out.number, at(8, 50))
  expect state.schedule().covers(state.world(at(8, 50)), "0")
  expect (state.trip(out.number) is not none) == has_spare_driver
}

test "a van can't set off again until it has let its passengers out" with scenarios {
  with_mission(mission => {
    (ann, eve) = (sign_up("ann"), add_driver(mission.cora, "eve", "north"))
    id = ask(ann, mission.ship, 4, "10:00", "14:00").text_at("id")
    skip_to("09:45")
    set_off(mission.dan, 1)
    _ = report_stop(mission.dan, 1, id, "leave_ship")
    _ = eve.post("/trips/2/claim", "")
    skip_to("13:15")
    expect eve.post("/trips/2/start", "").text_at("error") == "still_out"
  })
}

test "a van that's needed for a party ashore can't go for one that isn't" with scenarios {
  with_mission(mission => {
    (ann, eve) = (sign_up("ann"), add_driver(mission.cora, "eve", "north"))
    _ = take_ashore(mission, ann, 8, "14:00")
    _ = mission.dan.post("/trips/2/claim", "")
    later = ask(ann, mission.ship, 8, "14:45", "18:00").int_at("outward.trip")
    _ = eve.post("/trips/{later}/claim", "")
    skip_to("14:30")
    expect eve.post("/trips/{later}/start", "").text_at("error") == "ashore_first"
  })
}

test "a driver who has claimed a party's return can't first take another van for one on its ship"
    with scenarios {
  with_mission(mission => {
    (ann, dan) = (sign_up("ann"), mission.dan)
    _ = mission.cora.put("/vans/red", scenes.van(12))
    _ = take_ashore(mission, ann, 12, "14:00")
    later = ask(ann, mission.ship, 8, "14:45", "18:00").int_at("outward.trip")
    for trip in [2, later] { expect dan.post("/trips/{trip}/claim", "").status() == 200 }
    skip_to("14:20")
    expect dan.post("/trips/{later}/start", "").status() == 409
    expect dan.post("/trips/2/start", "").status() == 200
  })
}

// Each return takes 11 minutes, and they have different gates. Trip 2 is due at 13:39, and trip 4
// at 13:50.
test "one party's return only goes ahead of another's once both are due" with scenarios {
  with_mission(mission => {
    (ann, cora, dan) = (sign_up("ann"), mission.cora, mission.dan)
    eve = add_driver(cora, "eve", "south")
    _ = cora.put("/places/mall", `{"name":"Mall","minutes_to":{"center":1,"quay":5}}`)
    _ = cora.put(
      "/places/quay",
      `{"name":"Quay","gate":"north","minutes_to":{"center":5,"mall":5}}`,
    )
    _ = cora.put(
      "/places/dock",
      `{"name":"Dock","gate":"south","minutes_to":{"center":5,"mall":5,"quay":5}}`,
    )
    _ = take_ashore(mission, ann, 8, "14:00")
    second = ask(ann, add_ship(cora, "Gull", berth: "dock"), 8, "10:40", "14:11").text_at("id")
    skip_to("10:35")
    set_off(eve, 3)
    for kind in ["leave_ship", "reach_shore"] { _ = report_stop(eve, 3, second, kind) }
    for (driver, trip) in [(dan, 2), (eve, 4)] {
      expect driver.post("/trips/{trip}/claim", "").status() == 200
    }

    skip_to("13:36")
    expect eve.post("/trips/4/start", "").status() == 409
    expect cora.get("/at-risk").int_at("at_risk.size") == 0

    // Dan hasn't turned up, and that mustn't strand Eve's party too.
    skip_to("13:50")
    expect eve.post("/trips/4/start", "").status() == 200
  })
}
