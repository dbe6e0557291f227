import server/scenarios
import ./fleet { Driver, Shift }
import ./sample {
  ashore, at, book, driver, party, port, replan, set_driver, south_quay, times_of, van,
}
import ./scenes {
  Mission, add_driver, ask, report_stop, set_departure, set_hours, set_off, sign_up, skip_to,
  take_ashore_at_once, time, trip_for, with_two_vans,
}
import ./world { Party }

// It's 10:00, a party is at the mall, and Dan and both vans are at the center. The scene is also
// given that ride's id, and the id of the ship at the pier.
fn with_party_ashore(people: Int, scene: fn(Mission, Text, Text)) {
  with_two_vans(starts_at: "09:00", (mission, gull) => {
    booked = ask(sign_up("ann"), mission.ship, people, "09:00", "16:00")
    id = take_ashore_at_once(mission.dan, booked)
    skip_to("10:00")
    scene(mission, id, gull)
  })
}

test "a party ashore is fetched sooner if its driver has to leave" with scenarios {
  with_party_ashore(4, (mission, id, _) => {
    set_hours(mission.dan, [("10:00", "14:00")])
    back = trip_for(mission, id, "return")
    expect back.text_at("stops.0.at") == time("13:25") and back.text_at("pencilled") == "dan"
    expect mission.cora.get("/at-risk").json_at("at_risk.0.reasons")
      == `["pickup_moved_up","no_driver"]`
  })
}

test "a party ashore is fetched later if its driver comes later, and is listed if that's late"
    with scenarios {
  with_party_ashore(4, (mission, id, _) => {
    from = each("15:30", "15:31")
    set_hours(mission.dan, [(from, "18:00")])
    back = trip_for(mission, id, "return")
    expect back.text_at("stops.0.at") == time(if from == "15:30" { "15:40" } else { "15:41" })
    listed = mission.cora.get("/at-risk")
    expect listed.contains("late_return") == (from == "15:31")
      and not listed.contains("nobody_free")
  })
}

test "a party ashore takes the only driver from one on its ship, even if that ends a claim"
    with scenarios {
  with_party_ashore(6, (mission, id, gull) => {
    waiting = ask(sign_up("bo"), gull, 6, "10:00", "11:50")
    expect mission.dan.post("/trips/{waiting.int_at("outward.trip")}/claim", "").status() == 200

    expect not set_departure(mission.cora, mission.ship, "11:45").contains("nobody_free")
    back = trip_for(mission, id, "return")
    expect back.text_at("stops.0.at") == time("10:20")
      and back.text_at("stops.1.at") == time("10:40")
    expect back.text_at("pencilled") == "dan"
    expect mission.cora.get("/rides/{waiting.text_at("id")}").text_at("status") == "unscheduled"
  })
}

test "a driver who's pencilled for a party on its ship may claim a trip for one ashore instead"
    with scenarios {
  with_party_ashore(6, (mission, id, gull) => {
    (cora, dan) = (mission.cora, mission.dan)
    _ = add_driver(cora, "eve", "north")
    waiting = ask(sign_up("bo"), gull, 6, "14:40", "16:00").text_at("id")
    expect trip_for(mission, id, "return").text_at("pencilled") == "eve"
    expect dan.get("/trips/2").json_at("can_claim") == "true"
    expect dan.post("/trips/2/claim", "").status() == 200
    expect cora.get("/rides/{waiting}").text_at("status") == "unscheduled"
  })
}

fn two_vans() -> World {
  var world = port()
  world.vans["red"] = van(8)
  world
}

fn name_for(schedule: Schedule, ride: Str) -> Text? {
  copy try (try schedule.return_trip(ride)).name()
}

fn come(edit world: World, id: Str, from: Moment, until: Moment) {
  set_driver(edit world, id, Driver {
    ..driver(["north", "south"]),
    hours: [Shift { from, until }],
  })
}

test "one party ashore is hurried so that the only driver can fetch another too" {
  var world = two_vans(), schedule = Schedule {}
  world.parties["a"] = ashore(8, at(9, 15))
  world.parties["b"] = ashore(8, at(9, 20))
  replan(world, edit schedule)
  expect schedule.covers(world, "a") and schedule.covers(world, "b")
}

test "a party on its ship keeps its claimed driver if the one ashore can be fetched at another time" {
  var world = two_vans(), schedule = Schedule {}
  expect book(edit world, edit schedule, "b", party(8, at(12), at(13, 10)))
  schedule.trips[0] = schedule.trips[0].claimed_by("dan")
  claimed = copy schedule.trips[0]
  world.parties["a"] = ashore(8, at(13))
  replan(world, edit schedule)
  expect schedule.covers(world, "a") and schedule.trips.has(claimed)
}

test "a pencilled driver is taken before one who has claimed a trip, and only that trip gives way" {
  var world = two_vans(), schedule = Schedule {}
  world.vans["green"] = van(8)
  set_driver(edit world, "eve", driver(["north"]))
  for ride in ["b", "c"] {
    expect book(edit world, edit schedule, ride, party(8, at(8), at(9, 35)))
  }

  expect book(edit world, edit schedule, "far", party(8, at(14), at(18)))
  schedule.trips[0] = schedule.trips[0].claimed_by("dan")
  before = copy schedule

  world.parties["a"] = ashore(8, at(9))
  replan(world, edit schedule)
  expect name_for(schedule, "a") == "eve" and times_of(schedule, "c").is_empty()
  expect before.trips.count(trip => not schedule.trips.has(trip)) == 1
}

test "a trip whose driver is taken keeps its times if another driver is free for it" {
  var world = two_vans(), schedule = Schedule {}
  expect book(edit world, edit schedule, "b", party(8, at(8), at(9, 35)))
  schedule.trips[0] = schedule.trips[0].claimed_by("dan")
  before = copy schedule.trips[0]
  set_driver(edit world, "eve", driver(["north"]))
  world.parties["a"] = Party { ..ashore(8, at(8, 40)), berth: south_quay }
  replan(world, edit schedule)
  expect name_for(schedule, "a") == "dan"
  expect schedule.trips.has(Trip { ..before, driver: none, pencilled: "eve" })
}

test "a party that's late anyway takes the driver from one on its ship" {
  var world = two_vans(), schedule = Schedule {}
  expect book(edit world, edit schedule, "b", party(8, at(8), at(9, 35)))
  world.parties["a"] = ashore(8, at(8, 30))
  replan(world, edit schedule)
  expect name_for(schedule, "a") == "dan" and times_of(schedule, "a") == [at(8, 20), at(8, 40)]
}

// After the other party, Dan could have it aboard at 09:25.
test "a party that's late anyway gives its driver to one that can be in time, unless it needs him to sail" {
  var world = two_vans(), schedule = Schedule {}
  sails_at = each(at(9, 20), at(9, 30))
  world.parties["late"] = Party { ..ashore(8, at(8, 30)), sails_at }
  world.parties["b"] = ashore(8, at(8, 45))
  replan(world, edit schedule)
  expect schedule.covers(world, "b") == (sails_at == at(9, 30))
  (first, second) = if sails_at == at(9, 30) { ("b", "late") } else { ("late", "b") }
  expect name_for(schedule, first) == "dan" and times_of(schedule, first) == [at(8, 20), at(8, 40)]
  expect name_for(schedule, second) == "dan" and times_of(schedule, second) == [at(9), at(9, 20)]
}

test "a party ashore doesn't lose its driver to another that's no better off" {
  var world = two_vans(), schedule = Schedule {}
  come(edit world, "dan", at(8), at(9))
  world.parties["a"] = ashore(8, at(12))
  replan(world, edit schedule)
  world.parties["b"] = ashore(8, at(10))
  replan(world, edit schedule)
  expect name_for(schedule, "a") == "dan" and name_for(schedule, "b") is none
  expect times_of(schedule, "b") == [at(9, 25), at(9, 45)]
}

// With one van, b could only be in time if a were fetched after Dan has gone.
test "a party that's in time isn't put off until it has no driver, to save another" {
  var world = port(), schedule = Schedule {}
  come(edit world, "dan", at(8), at(9))
  world.parties["a"] = ashore(8, at(12))
  replan(world, edit schedule)
  world.parties["b"] = ashore(8, at(8, 45))
  replan(world, edit schedule)
  expect schedule.covers(world, "a")
}

// Dan is due at the mall at 10:45, and home at 10:55. The party then has to be aboard by 11:30.
test "a driver who's out is kept past their hours only if nobody else can fetch the party"
    with scenarios {
  with_two_vans((mission, _) => {
    id = ask(sign_up("ann"), mission.ship, 4, "10:00", "16:00").text_at("id")
    skip_to("10:10")
    set_off(mission.dan, 1)
    skip_to("10:25")
    _ = report_stop(mission.dan, 1, id, "leave_ship")
    set_hours(mission.dan, [("10:00", "11:00")])
    has_eve = each(false, true)
    if has_eve { _ = add_driver(mission.cora, "eve", "north") }

    expect not set_departure(mission.cora, mission.ship, "12:30").contains("nobody_free")
    back = trip_for(mission, id, "return")
    expect if has_eve {
      back.text_at("pencilled") == "eve"
    } else {
      back.text_at("driver") == "dan"
    }
  })
}
