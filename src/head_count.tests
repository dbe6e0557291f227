import tasks
import server/scenarios { Reply, TestClient, kill, start }
import ./harbor { center }
import ./sample { ashore, at, is_sound, north_quay, party, port, running, times_of, trip_with }
import ./world { Party }
import ./scenes {
  Mission, add_driver, add_pier, all_stops, ask, drive_until, report_count, report_stop,
  set_departure, set_hours, set_off, sign_up, skip_to, take_ashore_at_once, time, trip_for, van,
  with_mission,
}

// It's 10:25, and Dan is at the quay on trip 1 for Ann's party, whose return is trip 2.
fn at_gangway(people: Int, scene: fn(Mission, TestClient, Text)) {
  with_mission(mission => {
    ann = sign_up("ann")
    skip_to("10:00")
    id = ask(ann, mission.ship, people, "10:00", "16:00").text_at("id")
    skip_to("10:10")
    set_off(mission.dan, 1)
    skip_to("10:25")
    scene(mission, ann, id)
  })
}

fn expect_ride(ride: Reply, status: Str, people: Int, booked: Int? = none) {
  expect ride.text_at("status") == status and ride.int_at("people") == people
  if booked is some(number) {
    expect ride.int_at("booked_people") == number
  } else {
    expect not ride.contains("booked_people")
  }
}

test "a smaller count is the party's size everywhere, and after a restart" with scenarios {
  at_gangway(4, (mission, ann, id) => {
    expect report_count(mission.dan, 1, id, 3).status() == 200
    if each(false, true) {
      kill()
      start([])
    }

    (out, back) = (trip_for(mission, id, "outward"), trip_for(mission, id, "return"))
    expect out.int_at("aboard") == 3 and out.int_at("stops.0.people") == 3
    expect back.int_at("stops.0.people") == 3 and back.int_at("stops.1.people") == 3

    ride = ann.get("/rides/{id}")
    expect_ride(ride, "riding_out", 3, booked: 4)
    expect ride.text_at("return.pickup_at") == time("15:25")
    listed = mission.cora.get("/at-risk")
    expect listed.json_at("at_risk.0.reasons") == `["no_driver"]`
    expect listed.int_at("at_risk.0.ride.people") == 3
    expect listed.int_at("at_risk.0.ride.booked_people") == 4
  })
}

test "a larger count that fits keeps its return and its driver, to the end" with scenarios {
  at_gangway(4, (mission, ann, id) => {
    dan = mission.dan
    expect dan.post("/trips/2/claim", "").status() == 200
    expect report_count(dan, 1, id, 5).status() == 200
    ride = ann.get("/rides/{id}")
    expect_ride(ride, "riding_out", 5, booked: 4)
    expect ride.text_at("return.pickup_at") == time("15:25")
    expect ride.text_at("return.driver") == "dan"
    expect mission.cora.get("/at-risk").int_at("at_risk.size") == 0

    skip_to("10:45")
    expect report_stop(dan, 1, id, "reach_shore").int_at("aboard") == 0
    skip_to("15:15")
    expect dan.post("/trips/2/start", "").status() == 200
    skip_to("15:25")
    expect report_stop(dan, 2, id, "leave_shore").int_at("aboard") == 5
    skip_to("15:45")
    expect report_stop(dan, 2, id, "reach_ship").int_at("aboard") == 0
    expect_ride(ann.get("/rides/{id}"), "back_aboard", 5, booked: 4)
  })
}

test "the number booked is only shown if the count differs" with scenarios {
  at_gangway(4, (mission, ann, id) => {
    reply = if each(false, true) {
      report_count(mission.dan, 1, id, 4)
    } else {
      report_stop(mission.dan, 1, id, "leave_ship")
    }

    expect reply.status() == 200
    expect_ride(ann.get("/rides/{id}"), "riding_out", 4)
  })
}

test "a count is a whole number from 1 to 60, for a party that leaves its ship" with scenarios {
  at_gangway(4, (mission, ann, id) => {
    for rest in [`0`, `61`, `2.5`, `3,"no_show":true`] {
      body = "\{\"ride\":\"{id}\",\"kind\":\"leave_ship\",\"people\":{rest}}"
      expect mission.dan.post("/trips/1/stops", body).status() == 400
    }

    expect_ride(ann.get("/rides/{id}"), "scheduled", 4)
    expect report_stop(mission.dan, 1, id, "leave_ship").status() == 200
    for kind in ["reach_shore", "leave_shore", "reach_ship"] {
      body = "\{\"ride\":\"{id}\",\"kind\":\"{kind}\",\"people\":3}"
      expect mission.dan.post("/trips/1/stops", body).status() == 400
    }

    expect_ride(ann.get("/rides/{id}"), "riding_out", 4)
  })
}

test "only the trip's driver or a coordinator counts a party, and only once" with scenarios {
  at_gangway(4, (mission, ann, id) => {
    for other in [ann, add_driver(mission.cora, "eve", "north")] {
      expect report_count(other, 1, id, 3).status() == 403
    }

    expect_ride(ann.get("/rides/{id}"), "scheduled", 4)
    expect report_count(mission.cora, 1, id, 3).status() == 200
    again = report_count(mission.dan, 1, id, 2)
    expect again.status() == 409 and again.text_at("error") == "not_on_trip"
    expect_ride(ann.get("/rides/{id}"), "riding_out", 3, booked: 4)
  })
}

test "of two counts at once, one is taken" with scenarios {
  at_gangway(4, (mission, ann, id) => {
    (callers, counts) = ([mission.dan, mission.cora], [3, 5])
    statuses = simulate(only: [], () => {
      tasks.map_index(2, i => report_count(callers[i], 1, id, counts[i]).status())
    })

    expect statuses.sorted() == [200, 409]
    people = counts[if statuses[0] == 200 { 0 } else { 1 }]
    expect_ride(ann.get("/rides/{id}"), "riding_out", people, booked: 4)
    expect mission.dan.get("/trips/1").int_at("aboard") == people
  })
}

test "a later booking can have the seats that a count has freed" with scenarios {
  at_gangway(6, (mission, ann, id) => {
    people = each(4, 6)
    expect report_count(mission.dan, 1, id, people).status() == 200
    skip_to("10:45")
    expect report_stop(mission.dan, 1, id, "reach_shore").status() == 200
    skip_to("11:00")
    second = ask(sign_up("bo"), mission.ship, 4, "12:00", "16:00")
    expect second.text_at("return.pickup_at") == time(if people == 4 { "15:25" } else { "14:45" })
    first = ann.get("/rides/{id}")
    expect first.text_at("return.pickup_at") == time("15:25")
    if people == 4 {
      expect first.int_at("return.trip") == second.int_at("return.trip")
    }
  })
}

// The count is refused, and nothing has changed.
fn expect_count_refused(mission: Mission, trip: Int, id: Str, people: Int, code: Str) {
  paths = ["rides", "trips", "at-risk"]
  before = paths.map(path => copy mission.cora.get("/{path}").body)
  refused = report_count(mission.cora, trip, id, people)
  expect refused.status() == 409 and refused.text_at("error") == code
  expect paths.map(path => copy mission.cora.get("/{path}").body) == before
}

test "more than the van seats are refused, and the driver can then take fewer" with scenarios {
  at_gangway(4, (mission, ann, id) => {
    expect_count_refused(mission, 1, id, each(9, 60), "not_enough_seats")
    expect report_count(mission.dan, 1, id, 8).int_at("aboard") == 8
    expect_ride(ann.get("/rides/{id}"), "riding_out", 8, booked: 4)
  })
}

fn pickup_of(mission: Mission, id: Str, leg: Str = "return") -> Text {
  mission.cora.get("/rides/{id}").text_at("{leg}.pickup_at")
}

test "a party on its ship gives up its seats on the way out, and keeps its return" with scenarios {
  at_gangway(4, (mission, _, id) => {
    other = ask(sign_up("bo"), mission.ship, 4, "10:00", "18:00")
    (second, back) = (other.text_at("id"), other.int_at("return.trip"))
    expect other.int_at("outward.trip") == 1
    expect mission.dan.post("/trips/{back}/claim", "").status() == 200

    // It's the party that's counted that goes, whichever asked first.
    (counted, waiting) = if each(false, true) { (id, second) } else { (second, id) }
    expect report_count(mission.dan, 1, counted, 5).int_at("aboard") == 5
    expect pickup_of(mission, waiting, "outward") == time("11:05")
    expect pickup_of(mission, id) == time("15:25") and pickup_of(mission, second) == time("17:25")
    expect trip_for(mission, second, "return").text_at("driver") == "dan"
  })
}

test "those who are already in the van keep their seats" with scenarios {
  at_gangway(4, (mission, _, id) => {
    second = ask(sign_up("bo"), mission.ship, 4, "10:00", "18:00").text_at("id")
    expect report_stop(mission.dan, 1, second, "leave_ship").status() == 200
    expect_count_refused(mission, 1, id, 5, "not_enough_seats")
  })
}

test "a party on its ship gives up its seats on the way back, even if it loses its ride"
    with scenarios {
  at_gangway(4, (mission, _, id) => {
    leave_at = each("12:00", "14:30")
    second = ask(sign_up("bo"), mission.ship, 4, leave_at, "16:00").text_at("id")
    expect mission.dan.post("/trips/2/claim", "").status() == 200
    expect pickup_of(mission, second) == time("15:25")
    set_hours(mission.dan, [("10:00", "16:00")])

    expect report_count(mission.dan, 1, id, 5).status() == 200
    expect pickup_of(mission, id) == time("15:25")
    expect trip_for(mission, id, "return").text_at("driver") == "dan"
    listed = mission.cora.get("/at-risk")
    expect listed.int_at("at_risk.size") == 1 and listed.text_at("at_risk.0.ride.id") == second
    expect listed.text_at("at_risk.0.reasons.0")
      == if leave_at == "12:00" { "pickup_moved_up" } else { "unscheduled" }
  })
}

test "a count fits if its party gets out where another gets in" with scenarios {
  with_mission(mission => {
    (dan, gull) = (mission.dan, add_pier(mission))
    bo = ask(sign_up("bo"), gull, 4, "09:00", "18:00").text_at("id")
    drive_until(dan, "10:00")
    ann = ask(sign_up("ann"), mission.ship, 4, "10:00", "16:00").text_at("id")
    drive_until(dan, "10:25")
    _ = set_departure(mission.cora, gull, "12:00")

    trip = report_count(dan, trip_for(mission, ann, "outward").int_at("number"), ann, 5)
    expect trip.status() == 200
    for i, (ride, clock) in [(ann, "10:45"), (bo, "10:45"), (bo, "11:10")] {
      expect trip.text_at("stops.{i}.ride") == ride and trip.text_at("stops.{i}.at") == time(clock)
    }

    expect pickup_of(mission, ann) == time("15:25")
  })
}

test "a count that only meets another party at the gangway costs a third nothing" with scenarios {
  with_mission(mission => {
    (dan, gull) = (mission.dan, add_pier(mission))
    skip_to("10:00")
    ann = ask(sign_up("ann"), mission.ship, 4, "10:00", "16:00").text_at("id")
    _ = ask(sign_up("bo"), mission.ship, 3, "15:45", "19:00")
    cy = ask(sign_up("cy"), gull, 1, "14:30", "16:10").text_at("id")
    expect dan.post("/trips/2/claim", "").status() == 200
    drive_until(dan, "10:25")

    before = all_stops(mission)
    expect report_count(dan, 1, ann, 5).status() == 200
    expect mission.cora.get("/rides/{cy}").text_at("status") == "scheduled"
    after = all_stops(mission)
    expect before.has_all(after) and after.size == before.size - 1
    expect mission.cora.get("/at-risk").int_at("at_risk.size") == 0
  })
}

test "a driver whose seats are still taken by a party that gets out here is told to report it first"
    with scenarios {
  with_mission(mission => {
    dan = mission.dan
    ann = ask(sign_up("ann"), mission.ship, 4, "10:00", "12:00").text_at("id")
    bo = ask(sign_up("bo"), mission.ship, 4, "11:45", "19:00").text_at("id")
    drive_until(dan, "11:45")
    early = report_count(dan, 2, bo, 5)
    expect early.text_at("error") == "not_enough_seats" and early.contains("those who get out here")
    expect report_stop(dan, 2, ann, "reach_ship").status() == 200
    expect report_count(dan, 2, bo, 5).status() == 200
  })
}

// Bo's four are at the mall, and share their return at 15:25 with Ann's four, for whom Dan is at
// the quay. The scene is given the number of that trip, and then Ann's ride and Bo's.
fn sharing_a_return(set_off_at: Str, leave_at: Str, scene: fn(Mission, Int, Text, Text)) {
  with_mission(mission => {
    // Ann asks first, so it isn't for asking last that her party is the one to move.
    ride = ask(sign_up("ann"), mission.ship, 4, leave_at, "16:00")
    other = ask(sign_up("bo"), mission.ship, 4, "09:00", "16:00")
    (id, ashore) = (ride.text_at("id"), take_ashore_at_once(mission.dan, other))
    skip_to(set_off_at)
    set_off(mission.dan, ride.int_at("outward.trip"))
    skip_to(leave_at)
    expect pickup_of(mission, id) == time("15:25") and pickup_of(mission, ashore) == time("15:25")
    scene(mission, ride.int_at("outward.trip"), id, ashore)
  })
}

test "a party ashore keeps its return, and the larger party gets another" with scenarios {
  sharing_a_return("11:45", "12:00", (mission, trip, id, ashore) => {
    expect report_count(mission.dan, trip, id, 5).status() == 200
    expect pickup_of(mission, ashore) == time("15:25") and pickup_of(mission, id) == time("14:45")
    listed = mission.cora.get("/at-risk")
    expect listed.text_at("at_risk.0.ride.id") == id
    expect listed.text_at("at_risk.0.reasons.0") == "pickup_moved_up"
  })
}

// The van could fetch it at 14:45, after 25 minutes at the mall, or fetch Bo's party early.
test "a count is refused if the only other return would cut the party's stay short" with scenarios {
  sharing_a_return("13:45", "14:00", (mission, trip, id, _) => {
    expect_count_refused(mission, trip, id, 5, "no_workable_return")
    expect report_count(mission.dan, trip, id, 4).status() == 200
  })
}

test "a count is refused if its return would have a van, but no driver" with scenarios {
  sharing_a_return("13:45", "14:00", (mission, trip, id, ashore) => {
    _ = mission.cora.put("/vans/red", van(8))
    expect_count_refused(mission, trip, id, 5, "no_workable_return")

    _ = add_driver(mission.cora, "eve", "north")
    expect report_count(mission.dan, trip, id, 5).status() == 200
    back = trip_for(mission, id, "return")
    expect back.text_at("van") == "red" and back.text_at("pencilled") == "eve"
    expect pickup_of(mission, id) == time("15:25") and pickup_of(mission, ashore) == time("15:25")
  })
}

// The red van has four seats. The blue one is off all afternoon, and then on for one trip at 13:00.
test "a party that's too large for its return's van takes another from a party on its ship"
    with scenarios {
  at_gangway(4, (mission, _, id) => {
    cora = mission.cora
    _ = cora.put("/vans/red", van(4))
    _ = cora.put("/vans/blue", "\{\"seats\":8,\"shifts\":{scenes.periods([("08:00", "11:00")])}}")
    expect trip_for(mission, id, "return").text_at("van") == "red"
    expect_count_refused(mission, 1, id, 5, "no_workable_return")

    shifts = scenes.periods([("08:00", "11:00"), ("13:00", "13:45"), ("18:00", "22:00")])
    _ = cora.put("/vans/blue", "\{\"seats\":8,\"shifts\":{shifts}}")
    other = ask(sign_up("bo"), mission.ship, 8, "13:00", "19:00").text_at("id")
    expect report_count(mission.dan, 1, id, 5).status() == 200
    expect pickup_of(mission, id) == time("13:10")
    expect cora.get("/rides/{other}").text_at("status") == "unscheduled"
  })
}

// The van has just picked up party a at the north quay. It's to fetch b from the mall on its way to
// a's stop at the center. If it lets a out first, it's at the mall at 08:25.
test "a party ashore that's on the way out is fetched later, but never made late" {
  var world = port()
  deadline = each(at(8, 45), at(8, 44))
  world.parties["a"] = Party {
    ..party(5, at(8), at(16)),
    destination: center,
    progress: :riding_out,
  }

  world.parties["b"] = ashore(4, deadline)
  stops = trip_with(world, at(8), [
    ("b", :leave_shore, at(8, 20)),
    ("b", :reach_ship, at(8, 40)),
    ("a", :reach_shore, at(8, 55)),
  ])

  phase = running(north_quay, at(8))
  counted = Schedule { trips: [Trip { ..stops, driver: "dan", phase, aboard: 5 }], last_number: 1 }
  roomy = with_room(world, counted, "a")
  if deadline < at(8, 45) {
    expect roomy is none
  } else {
    plan = roomy else panic("there's time for both")
    expect times_of(plan, "b") == [at(8, 25), at(8, 45)] and is_sound(world, plan.trips)
  }
}
