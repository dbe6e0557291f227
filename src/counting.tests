import tasks
import server/scenarios { Reply, TestClient, kill, start }
import ./scenes {
  Mission, add_driver, ask, report_count, report_stop, set_off, sign_up, skip_to, time, trip_for,
  with_mission,
}

// It's 10:25, and Dan is at the quay on trip 1 for Ann's party, whose return is trip 2.
fn at_gangway(people: Int, scene: fn(Mission, TestClient, Text)) {
  with_mission(mission => {
    ann = sign_up("ann")
    skip_to("10:00")
    id = ask(ann, mission.ship, people, "10:00", "16:00").text_at("id")
    skip_to("10:10")
    set_off(mission.dan, 1)
    skip_to("10:25")
    scene(mission, ann, id)
  })
}

fn expect_ride(ride: Reply, status: Str, people: Int, booked: Int? = none) {
  expect ride.text_at("status") == status and ride.int_at("people") == people
  if booked is some(number) {
    expect ride.int_at("booked_people") == number
  } else {
    expect not ride.contains("booked_people")
  }
}

test "a smaller count is the party's size everywhere, and after a restart" with scenarios {
  at_gangway(4, (mission, ann, id) => {
    expect report_count(mission.dan, 1, id, 3).status() == 200
    if each(false, true) {
      kill()
      start([])
    }

    (out, back) = (trip_for(mission, id, "outward"), trip_for(mission, id, "return"))
    expect out.int_at("aboard") == 3 and out.int_at("stops.0.people") == 3
    expect back.int_at("stops.0.people") == 3 and back.int_at("stops.1.people") == 3

    ride = ann.get("/rides/{id}")
    expect_ride(ride, "riding_out", 3, booked: 4)
    expect ride.text_at("return.pickup_at") == time("15:25")
    listed = mission.cora.get("/at-risk")
    expect listed.json_at("at_risk.0.reasons") == `["no_driver"]`
    expect listed.int_at("at_risk.0.ride.people") == 3
    expect listed.int_at("at_risk.0.ride.booked_people") == 4
  })
}

test "a larger count that fits keeps its return and its driver, to the end" with scenarios {
  at_gangway(4, (mission, ann, id) => {
    dan = mission.dan
    expect dan.post("/trips/2/claim", "").status() == 200
    expect report_count(dan, 1, id, 5).status() == 200
    ride = ann.get("/rides/{id}")
    expect_ride(ride, "riding_out", 5, booked: 4)
    expect ride.text_at("return.pickup_at") == time("15:25")
    expect ride.text_at("return.driver") == "dan"
    expect mission.cora.get("/at-risk").int_at("at_risk.size") == 0

    skip_to("10:45")
    expect report_stop(dan, 1, id, "reach_shore").int_at("aboard") == 0
    skip_to("15:15")
    expect dan.post("/trips/2/start", "").status() == 200
    skip_to("15:25")
    expect report_stop(dan, 2, id, "leave_shore").int_at("aboard") == 5
    skip_to("15:45")
    expect report_stop(dan, 2, id, "reach_ship").int_at("aboard") == 0
    expect_ride(ann.get("/rides/{id}"), "back_aboard", 5, booked: 4)
  })
}

test "the number booked is only shown if the count differs" with scenarios {
  at_gangway(4, (mission, ann, id) => {
    reply = if each(false, true) {
      report_count(mission.dan, 1, id, 4)
    } else {
      report_stop(mission.dan, 1, id, "leave_ship")
    }

    expect reply.status() == 200
    expect_ride(ann.get("/rides/{id}"), "riding_out", 4)
  })
}

test "a count is a whole number from 1 to 60, for a party that leaves its ship" with scenarios {
  at_gangway(4, (mission, ann, id) => {
    for rest in [`0`, `61`, `2.5`, `3,"no_show":true`] {
      body = "\{\"ride\":\"{id}\",\"kind\":\"leave_ship\",\"people\":{rest}}"
      expect mission.dan.post("/trips/1/stops", body).status() == 400
    }

    expect_ride(ann.get("/rides/{id}"), "scheduled", 4)
    expect report_stop(mission.dan, 1, id, "leave_ship").status() == 200
    for kind in ["reach_shore", "leave_shore", "reach_ship"] {
      body = "\{\"ride\":\"{id}\",\"kind\":\"{kind}\",\"people\":3}"
      expect mission.dan.post("/trips/1/stops", body).status() == 400
    }

    expect_ride(ann.get("/rides/{id}"), "riding_out", 4)
  })
}

test "only the trip's driver or a coordinator counts a party, and only once" with scenarios {
  at_gangway(4, (mission, ann, id) => {
    for other in [ann, add_driver(mission.cora, "eve", "north")] {
      expect report_count(other, 1, id, 3).status() == 403
    }

    expect_ride(ann.get("/rides/{id}"), "scheduled", 4)
    expect report_count(mission.cora, 1, id, 3).status() == 200
    again = report_count(mission.dan, 1, id, 2)
    expect again.status() == 409 and again.text_at("error") == "not_on_trip"
    expect_ride(ann.get("/rides/{id}"), "riding_out", 3, booked: 4)
  })
}

test "of two counts at once, one is taken" with scenarios {
  at_gangway(4, (mission, ann, id) => {
    (callers, counts) = ([mission.dan, mission.cora], [3, 5])
    statuses = simulate(only: [], () => {
      tasks.map_index(2, i => report_count(callers[i], 1, id, counts[i]).status())
    })

    expect statuses.sorted() == [200, 409]
    people = counts[if statuses[0] == 200 { 0 } else { 1 }]
    expect_ride(ann.get("/rides/{id}"), "riding_out", people, booked: 4)
    expect mission.dan.get("/trips/1").int_at("aboard") == people
  })
}

test "a later booking can have the seats that a count has freed" with scenarios {
  at_gangway(6, (mission, ann, id) => {
    people = each(4, 6)
    expect report_count(mission.dan, 1, id, people).status() == 200
    skip_to("10:45")
    expect report_stop(mission.dan, 1, id, "reach_shore").status() == 200
    skip_to("11:00")
    second = ask(sign_up("bo"), mission.ship, 4, "12:00", "16:00")
    expect second.text_at("return.pickup_at") == time(if people == 4 { "15:25" } else { "14:45" })
    first = ann.get("/rides/{id}")
    expect first.text_at("return.pickup_at") == time("15:25")
    if people == 4 {
      expect first.int_at("return.trip") == second.int_at("return.trip")
    }
  })
}

// The count is refused, and nothing has changed.
fn expect_refusal(mission: Mission, trip: Int, id: Str, people: Int, code: Str) {
  paths = ["rides", "trips", "at-risk"]
  before = paths.map(path => copy mission.cora.get("/{path}").body)
  refused = report_count(mission.cora, trip, id, people)
  expect refused.status() == 409 and refused.text_at("error") == code
  expect paths.map(path => copy mission.cora.get("/{path}").body) == before
}

test "more than the van seats are refused, and the driver can then take fewer" with scenarios {
  at_gangway(4, (mission, ann, id) => {
    expect_refusal(mission, 1, id, each(9, 60), "not_enough_seats")
    expect report_count(mission.dan, 1, id, 8).int_at("aboard") == 8
    expect_ride(ann.get("/rides/{id}"), "riding_out", 8, booked: 4)
  })
}
