import tasks
import server/scenarios { Reply, TestClient }
import ./scenes {
  add_driver, add_ship, ask, book, drive_until, expect_return, reasons, report_stop, set_hours,
  set_off, sign_up, skip_to, take_ashore, time, trip_for, van, with_mission, with_two_vans,
}

with scenarios

test "only a driver with the gate's pass claims a trip, and then sees whom to meet" {
  with_mission(mission => {
    (ann, dan, eve) = (sign_up("ann"), mission.dan, add_driver(mission.cora, "eve", "south"))
    id = ask(ann, mission.ship, 4, "10:00", "14:00").text_at("id")
    expect ann.get("/trips").status() == 403 and ann.post("/trips/1/claim", "").status() == 403
    expect eve.get("/trips").json_at("trips.0.can_claim") == "false"
    expect eve.post("/trips/1/claim", "").text_at("error") == "no_gate_pass"

    expect not dan.get("/trips").contains("555-0100")
    expect dan.post("/trips/1/claim", "").text_at("stops.0.contact") == "ann on 555-0100"
    expect ann.get("/rides/{id}").text_at("outward.driver") == "dan"
    expect eve.get("/trips/1").status() == 404 and eve.post("/trips/1/release", "").status() == 403

    expect dan.post("/trips/1/release", "").json_at("can_claim") == "true"
  })
}

test "of two drivers who claim a trip at once, one gets it" {
  with_mission(mission => {
    drivers = [mission.dan, add_driver(mission.cora, "eve", "north")]
    _ = ask(sign_up("ann"), mission.ship, 4, "10:00", "14:00")
    statuses = simulate(only: [], () => {
      tasks.map_index(2, i => drivers[i].post("/trips/1/claim", "").status())
    })

    expect statuses.sorted() == [200, 409]
  })
}

fn expect_conflict(reply: Reply, code: Str) {
  expect reply.status() == 409 and reply.text_at("error") == code
}

test "a driver may claim their own trip again, but can't start it again or release it once it's out" {
  with_two_vans((mission, _) => {
    (dan, _) = (mission.dan, book("ann", mission.ship))
    eve = add_driver(mission.cora, "eve", "north")
    for _ in 0..2 { expect dan.post("/trips/1/claim", "").status() == 200 }
    expect_conflict(eve.post("/trips/1/claim", ""), "already_claimed")

    skip_to("10:10")
    expect dan.post("/trips/1/start", "").status() == 200
    for action in ["start", "release"] {
      expect_conflict(dan.post("/trips/1/{action}", ""), "already_started")
    }
  })
}

test "a return is marked as fetching a party ashore from when that leaves its ship" {
  with_two_vans((mission, _) => {
    (dan, id) = (mission.dan, book("ann", mission.ship))
    drive_until(dan, "10:25")
    expect dan.get("/trips/2").json_at("fetches_party_ashore") == "false"
    expect report_stop(dan, 1, id, "leave_ship").status() == 200
    expect dan.get("/trips/2").json_at("fetches_party_ashore") == "true"
  })
}

test "a driver can't claim two trips at the same time" {
  with_mission(mission => {
    _ = mission.cora.put("/vans/red", van(8))
    _ = add_driver(mission.cora, "eve", "north")
    ann = sign_up("ann")
    for _ in 0..2 {
      expect ask(ann, mission.ship, 8, "10:00", "11:10").status() == 201
    }

    expect mission.dan.post("/trips/1/claim", "").status() == 200
    expect mission.dan.post("/trips/2/claim", "").text_at("error") == "driver_busy"
  })
}

test "a van can't set off again until it has let its passengers out" {
  with_mission(mission => {
    (ann, eve) = (sign_up("ann"), add_driver(mission.cora, "eve", "north"))
    id = ask(ann, mission.ship, 4, "10:00", "14:00").text_at("id")
    skip_to("09:45")
    set_off(mission.dan, 1)
    _ = report_stop(mission.dan, 1, id, "leave_ship")
    _ = eve.post("/trips/2/claim", "")
    skip_to("13:15")
    expect eve.post("/trips/2/start", "").text_at("error") == "still_out"
  })
}

test "a driver reports each stop, until the party is back aboard" {
  with_mission(mission => {
    (ann, dan) = (sign_up("ann"), mission.dan)
    id = take_ashore(mission, ann, 4, "14:00")
    expect dan.get("/trips/1").text_at("status") == "heading_home"
    expect ann.post("/rides/{id}/cancel", "").text_at("error") == "already_left"

    _ = dan.post("/trips/2/claim", "")
    expect dan.post("/trips/2/start", "").text_at("error") == "not_time"
    skip_to("13:15")
    expect report_stop(dan, 2, id, "leave_shore").text_at("error") == "not_started"
    set_off(dan, 2)
    expect report_stop(dan, 2, id, "reach_ship").text_at("error") == "out_of_order"
    expect report_stop(ann, 2, id, "leave_shore").status() == 403
    expect report_stop(dan, 2, id, "leave_shore").int_at("aboard") == 4
    expect mission.cora.put("/vans/blue", van(3)).text_at("error") == "seats_in_use"
    expect report_stop(dan, 2, id, "reach_ship").int_at("aboard") == 0
    expect ann.get("/rides/{id}").text_at("status") == "back_aboard"
  })
}

test "parties at one place get in in any order, but only after others are out" {
  with_mission(mission => {
    (ann, dan) = (sign_up("ann"), mission.dan)
    back = take_ashore(mission, ann, 8, "14:00")
    out = [4, 4].map(people => ask(ann, mission.ship, people, "13:45", "18:00").text_at("id"))
    skip_to("13:15")
    set_off(dan, 2)
    _ = report_stop(dan, 2, back, "leave_shore")
    expect report_stop(dan, 2, out[0], "leave_ship").text_at("error") == "out_of_order"
    _ = report_stop(dan, 2, back, "reach_ship")
    expect report_stop(dan, 2, out[each(0, 1)], "leave_ship").int_at("aboard") == 4
  })
}

test "a driver who comes too late to have a party back is told to leave it aboard" {
  with_mission(mission => {
    ann = sign_up("ann")
    id = ask(ann, mission.ship, 4, "10:00", "11:10").text_at("id")
    skip_to("09:45")
    set_off(mission.dan, 1)
    skip_to("10:01")
    expect report_stop(mission.dan, 1, id, "leave_ship").text_at("error") == "not_on_trip"
  })
}

test "a no-show at the ship ends the ride" {
  with_mission(mission => {
    (ann, dan) = (sign_up("ann"), mission.dan)
    id = ask(ann, mission.ship, 4, "10:00", "14:00").text_at("id")
    skip_to("09:45")
    set_off(dan, 1)
    expect report_stop(dan, 1, id, "leave_ship", no_show: true).text_at("error") == "not_time"
    skip_to("10:05")
    expect report_stop(dan, 1, id, "leave_ship", no_show: true).int_at("stops.size") == 0
    expect ann.get("/rides/{id}").text_at("status") == "no_show"
  })
}

test "a drop-off can't be a no-show" {
  with_two_vans((mission, _) => {
    (dan, id) = (mission.dan, book("ann", mission.ship))
    drive_until(dan, "10:45")
    expect report_stop(dan, 1, id, "reach_shore", no_show: true).status() == 400
    expect mission.cora.get("/rides/{id}").text_at("status") == "riding_out"
    expect dan.get("/trips/1").text_at("stops.0.kind") == "reach_shore"
  })
}

test "a party whose pickup was put back isn't a no-show before its new time" {
  with_mission(mission => {
    (ann, dan) = (sign_up("ann"), mission.dan)
    id = ask(ann, mission.ship, 4, "10:00", "14:00").text_at("id")
    _ = mission.cora.put(
      "/places/quay",
      `{"name":"Quay","gate":"north","minutes_to":{"center":30,"mall":20}}`,
    )
    expect ann.get("/rides/{id}").text_at("outward.pickup_at") == time("10:15")

    skip_to("09:30")
    set_off(dan, 1)
    skip_to("10:00")
    expect report_stop(dan, 1, id, "leave_ship", no_show: true).status() == 409
    skip_to("10:15")
    _ = report_stop(dan, 1, id, "leave_ship", no_show: true)
    expect ann.get("/rides/{id}").text_at("status") == "no_show"
  })
}

test "a party that misses its return is given another" {
  with_mission(mission => {
    ann = sign_up("ann")
    id = take_ashore(mission, ann, 4, "14:00")
    skip_to("13:15")
    set_off(mission.dan, 2)
    skip_to("13:28")
    again = report_stop(mission.dan, 2, id, "leave_shore", no_show: true)
    expect again.text_at("stops.0.at") == time("13:38") and again.int_at("aboard") == 0
  })
}

test "a van that's needed for a party ashore can't go for one that isn't" {
  with_mission(mission => {
    (ann, eve) = (sign_up("ann"), add_driver(mission.cora, "eve", "north"))
    _ = take_ashore(mission, ann, 8, "14:00")
    _ = mission.dan.post("/trips/2/claim", "")
    later = ask(ann, mission.ship, 8, "14:45", "18:00").int_at("outward.trip")
    _ = eve.post("/trips/{later}/claim", "")
    skip_to("14:30")
    expect eve.post("/trips/{later}/start", "").text_at("error") == "ashore_first"
  })
}

test "a driver who has claimed a party's return can't first take another van for one on its ship" {
  with_mission(mission => {
    (ann, dan) = (sign_up("ann"), mission.dan)
    _ = mission.cora.put("/vans/red", van(12))
    _ = take_ashore(mission, ann, 12, "14:00")
    later = ask(ann, mission.ship, 8, "14:45", "18:00").int_at("outward.trip")
    for trip in [2, later] { expect dan.post("/trips/{trip}/claim", "").status() == 200 }
    skip_to("14:20")
    expect dan.post("/trips/{later}/start", "").status() == 409
    expect dan.post("/trips/2/start", "").status() == 200
  })
}

// Each return takes 11 minutes, and they have different gates. Trip 2 is due at 13:39, and trip 4
// at 13:50.
test "one party's return only goes ahead of another's once both are due" {
  with_mission(mission => {
    (ann, cora, dan) = (sign_up("ann"), mission.cora, mission.dan)
    eve = add_driver(cora, "eve", "south")
    _ = cora.put("/places/mall", `{"name":"Mall","minutes_to":{"center":1,"quay":5}}`)
    _ = cora.put(
      "/places/quay",
      `{"name":"Quay","gate":"north","minutes_to":{"center":5,"mall":5}}`,
    )
    _ = cora.put(
      "/places/dock",
      `{"name":"Dock","gate":"south","minutes_to":{"center":5,"mall":5,"quay":5}}`,
    )
    _ = take_ashore(mission, ann, 8, "14:00")
    second = ask(ann, add_ship(cora, "Gull", berth: "dock"), 8, "10:40", "14:11").text_at("id")
    skip_to("10:35")
    set_off(eve, 3)
    for kind in ["leave_ship", "reach_shore"] { _ = report_stop(eve, 3, second, kind) }
    for (driver, trip) in [(dan, 2), (eve, 4)] {
      expect driver.post("/trips/{trip}/claim", "").status() == 200
    }

    skip_to("13:36")
    expect eve.post("/trips/4/start", "").status() == 409
    expect cora.get("/at-risk").int_at("at_risk.size") == 0

    // Dan hasn't turned up, and that mustn't strand Eve's party too.
    skip_to("13:50")
    expect eve.post("/trips/4/start", "").status() == 200
  })
}

test "after a breakdown, another van fetches the passengers from where they are" {
  with_mission(mission => {
    (ann, cora) = (sign_up("ann"), mission.cora)
    id = ask(ann, mission.ship, 4, "10:00", "14:00").text_at("id")
    _ = cora.put("/vans/red", van(8))
    skip_to("09:45")
    set_off(mission.dan, 1)
    _ = report_stop(mission.dan, 1, id, "leave_ship")
    expect mission.dan.post("/trips/1/breakdown", `{"passengers_at":"center"}`).status() == 403
    expect cora.post("/trips/1/breakdown", `{"passengers_at":"center"}`).status() == 204

    ride = ann.get("/rides/{id}")
    expect ride.text_at("status") == "ashore" and ride.text_at("destination") == "center"
    expect ride.text_at("return.van") == "red"
  })
}

test "a van that breaks down is off the road, and its party waits for its usual return" {
  with_two_vans((mission, _) => {
    (cora, id) = (mission.cora, book("ann", mission.ship))
    breakdown = `{"passengers_at":"center"}`
    expect_conflict(cora.post("/trips/1/breakdown", breakdown), "not_started")

    drive_until(mission.dan, "10:35")
    expect cora.get("/trips/1").text_at("van") == "blue"
    expect cora.post("/trips/1/breakdown", breakdown).status() == 204
    vans = cora.get("/vans")
    expect vans.text_at("vans.0.code") == "blue" and vans.json_at("vans.0.shifts") == "[]"

    expect cora.get("/rides/{id}").text_at("status") == "ashore"
    expect reasons(mission, id) == ["van_broke_down", "no_driver"]
    expect_return(mission, id, "15:30", "15:45")
    back = trip_for(mission, id, "return")
    expect back.text_at("van") == "red" and back.text_at("pencilled") == "dan"
  })
}

test "a gate at the center needs a pass for every trip, both to plan it and to claim it" {
  with_mission(mission => {
    (ann, cora) = (sign_up("ann"), mission.cora)
    center = `{"name":"Center","gate":"dock","minutes_to":{"mall":10,"quay":15}}`
    expect cora.put("/places/center", center).status() == 204
    skip_to("10:00")
    refused = ask(ann, mission.ship, 4, "10:00", "16:00")
    expect refused.status() == 409 and refused.text_at("error") == "no_workable_return"

    eve = sign_up("eve")
    scenes.set_passes(cora, "eve", ["north", "dock"])
    expect ask(ann, mission.ship, 4, "10:00", "16:00").status() == 201
    for trip in [1, 2] {
      claimed = mission.dan.post("/trips/{trip}/claim", "")
      expect claimed.status() == 409 and claimed.text_at("error") == "no_gate_pass"
      expect eve.post("/trips/{trip}/claim", "").status() == 200
    }
  })
}

test "a pencilled name isn't a claim, and stays until its driver can't come" {
  with_mission(mission => {
    (ann, dan) = (sign_up("ann"), mission.dan)
    set_hours(dan, [])
    eve = add_driver(mission.cora, "eve", "north")
    id = ask(ann, mission.ship, 4, "10:00", "14:00").text_at("id")
    set_hours(dan, [("09:00", "18:00")])
    skip_to("09:45")
    trip = eve.get("/trips/1")
    expect trip.text_at("pencilled") == "eve" and not trip.contains("555-0100")
    expect not trip.contains(`"driver"`) and not ann.get("/rides/{id}").contains("eve")
    expect eve.post("/trips/1/start", "").status() == 403
    expect mission.cora.post("/trips/1/start", "").text_at("error") == "unclaimed"

    expect not dan.post("/trips/1/claim", "").contains("pencilled")
    set_hours(eve, [("09:00", "13:59")])
    expect eve.get("/trips/2").text_at("pencilled") == "dan"
    expect dan.post("/trips/1/release", "").text_at("pencilled") == "dan"
  })
}

fn expect_claim_refused(driver: TestClient, trip: Int, code: Str) {
  expect driver.get("/trips/{trip}").json_at("can_claim") == "false"
  expect_conflict(driver.post("/trips/{trip}/claim", ""), code)
}

fn expect_claim(driver: TestClient, trip: Int) {
  expect driver.get("/trips/{trip}").json_at("can_claim") == "true"
  expect driver.post("/trips/{trip}/claim", "").status() == 200
}

test "a driver can't claim a trip that their hours don't cover" {
  with_two_vans((mission, _) => {
    set_hours(mission.dan, [("12:00", "13:00"), ("13:00", "15:00")])
    _ = ask(sign_up("ann"), mission.ship, 4, "10:00", "16:00")
    eve = add_driver(mission.cora, "eve", "south")
    set_hours(eve, [("16:00", "18:00")])
    expect_claim_refused(eve, 1, "no_gate_pass")

    scenes.set_passes(mission.cora, "eve", ["north", "south"])
    for trip in [1, 2] {
      expect_claim_refused(eve, trip, "outside_hours")
      expect_claim(mission.dan, trip)
    }
  })
}

test "a driver can't claim a trip if nobody could take the one that they're pencilled for" {
  with_two_vans((mission, gull) => {
    (ann, dan, eve) = (sign_up("ann"), mission.dan, add_driver(mission.cora, "eve", "north"))
    _ = ask(ann, mission.ship, 6, "10:00", "11:35")
    second = ask(ann, gull, 6, "10:00", "11:50").text_at("id")
    expect_claim_refused(dan, 1, "needed_elsewhere")
    if each(false, true) { return expect_claim(eve, 1) }

    // With both passes, Eve can swap with him.
    scenes.set_passes(mission.cora, "eve", ["north", "south"])
    expect_claim(dan, 1)
    expect trip_for(mission, second, "outward").text_at("pencilled") == "eve"
  })
}

// Only Dan and Eve have the pass for the third trip.
test "of two drivers who claim at once, one is refused if a third trip would lose its name" {
  with_two_vans((mission, gull) => {
    (ann, cora) = (sign_up("ann"), mission.cora)
    _ = cora.put("/vans/green", van(8))
    (eve, fay) = (add_driver(cora, "eve", "north"), add_driver(cora, "fay", "north"))
    scenes.set_passes(cora, "eve", ["north", "south"])
    for _ in 0..2 { _ = ask(ann, mission.ship, 6, "10:00", "11:35") }
    third = ask(ann, gull, 6, "10:00", "11:50").text_at("id")
    drivers = [mission.dan, eve]
    statuses = simulate(only: [], () => {
      tasks.map_index(2, i => drivers[i].post("/trips/{i + 1}/claim", "").status())
    })

    expect statuses.sorted() == [200, 409]
    expect trip_for(mission, third, "outward").text_at("pencilled") != fay.name
  })
}
