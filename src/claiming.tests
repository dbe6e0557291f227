import tasks
import server/scenarios { TestClient }
import ./scenes {
  add_driver, ask, book, expect_conflict, sign_up, skip_to, trip_for, van, with_mission,
  with_two_vans,
}

with scenarios

test "only a driver with the gate's pass claims a trip, and then sees whom to meet" {
  with_mission(mission => {
    (ann, dan, eve) = (sign_up("ann"), mission.dan, add_driver(mission.cora, "eve", "south"))
    id = ask(ann, mission.ship, 4, "10:00", "14:00").text_at("id")
    expect ann.get("/trips").status() == 403 and ann.post("/trips/1/claim", "").status() == 403
    expect eve.get("/trips").json_at("trips.0.can_claim") == "false"
    expect eve.post("/trips/1/claim", "").text_at("error") == "no_gate_pass"

    expect not dan.get("/trips").contains("555-0100")
    expect dan.post("/trips/1/claim", "").text_at("stops.0.contact") == "ann on 555-0100"
    expect ann.get("/rides/{id}").text_at("outward.driver") == "dan"
    expect eve.get("/trips/1").status() == 404 and eve.post("/trips/1/release", "").status() == 403

    expect dan.post("/trips/1/release", "").json_at("can_claim") == "true"
  })
}

test "of two drivers who claim a trip at once, one gets it" {
  with_mission(mission => {
    drivers = [mission.dan, add_driver(mission.cora, "eve", "north")]
    _ = ask(sign_up("ann"), mission.ship, 4, "10:00", "14:00")
    statuses = simulate(only: [], () => {
      tasks.map_index(2, i => drivers[i].post("/trips/1/claim", "").status())
    })

    expect statuses.sorted() == [200, 409]
  })
}

test "a driver may claim their own trip again, but can't start it again or release it once it's out" {
  with_two_vans((mission, _) => {
    (dan, _) = (mission.dan, book("ann", mission.ship))
    eve = add_driver(mission.cora, "eve", "north")
    for _ in 0..2 { expect dan.post("/trips/1/claim", "").status() == 200 }
    expect_conflict(eve.post("/trips/1/claim", ""), "already_claimed")

    skip_to("10:10")
    expect dan.post("/trips/1/start", "").status() == 200
    for action in ["start", "release"] {
      expect_conflict(dan.post("/trips/1/{action}", ""), "already_started")
    }
  })
}

test "a driver can't claim two trips at the same time" {
  with_mission(mission => {
    _ = mission.cora.put("/vans/red", van(8))
    _ = add_driver(mission.cora, "eve", "north")
    ann = sign_up("ann")
    for _ in 0..2 {
      expect ask(ann, mission.ship, 8, "10:00", "11:10").status() == 201
    }

    expect mission.dan.post("/trips/1/claim", "").status() == 200
    expect mission.dan.post("/trips/2/claim", "").text_at("error") == "driver_busy"
  })
}

test "a gate at the center needs a pass for every trip, both to plan it and to claim it" {
  with_mission(mission => {
    (ann, cora) = (sign_up("ann"), mission.cora)
    center = `{"name":"Center","gate":"dock","minutes_to":{"mall":10,"quay":15}}`
    expect cora.put("/places/center", center).status() == 204
    skip_to("10:00")
    refused = ask(ann, mission.ship, 4, "10:00", "16:00")
    expect refused.status() == 409 and refused.text_at("error") == "no_workable_return"

    eve = sign_up("eve")
    scenes.set_passes(cora, "eve", ["north", "dock"])
    expect ask(ann, mission.ship, 4, "10:00", "16:00").status() == 201
    for trip in [1, 2] {
      claimed = mission.dan.post("/trips/{trip}/claim", "")
      expect claimed.status() == 409 and claimed.text_at("error") == "no_gate_pass"
      expect eve.post("/trips/{trip}/claim", "").status() == 200
    }
  })
}

test "a pencilled name isn't a claim, and stays until its driver can't come" {
  with_mission(mission => {
    (ann, dan) = (sign_up("ann"), mission.dan)
    scenes.set_hours(dan, [])
    eve = add_driver(mission.cora, "eve", "north")
    id = ask(ann, mission.ship, 4, "10:00", "14:00").text_at("id")
    scenes.set_hours(dan, [("09:00", "18:00")])
    skip_to("09:45")
    trip = eve.get("/trips/1")
    expect trip.text_at("pencilled") == "eve" and not trip.contains("555-0100")
    expect not trip.contains(`"driver"`) and not ann.get("/rides/{id}").contains("eve")
    expect eve.post("/trips/1/start", "").status() == 403
    expect mission.cora.post("/trips/1/start", "").text_at("error") == "unclaimed"

    expect not dan.post("/trips/1/claim", "").contains("pencilled")
    scenes.set_hours(eve, [("09:00", "13:59")])
    expect eve.get("/trips/2").text_at("pencilled") == "dan"
    expect dan.post("/trips/1/release", "").text_at("pencilled") == "dan"
  })
}

fn expect_claim_refused(driver: TestClient, trip: Int, code: Str) {
  expect driver.get("/trips/{trip}").json_at("can_claim") == "false"
  expect_conflict(driver.post("/trips/{trip}/claim", ""), code)
}

fn expect_claim(driver: TestClient, trip: Int) {
  expect driver.get("/trips/{trip}").json_at("can_claim") == "true"
  expect driver.post("/trips/{trip}/claim", "").status() == 200
}

test "a driver can't claim a trip that their hours don't cover" {
  with_two_vans((mission, _) => {
    scenes.set_hours(mission.dan, [("12:00", "13:00"), ("13:00", "15:00")])
    _ = ask(sign_up("ann"), mission.ship, 4, "10:00", "16:00")
    eve = add_driver(mission.cora, "eve", "south")
    scenes.set_hours(eve, [("16:00", "18:00")])
    expect_claim_refused(eve, 1, "no_gate_pass")

    scenes.set_passes(mission.cora, "eve", ["north", "south"])
    for trip in [1, 2] {
      expect_claim_refused(eve, trip, "outside_hours")
      expect_claim(mission.dan, trip)
    }
  })
}

test "a driver can't claim a trip if nobody could take the one that they're pencilled for" {
  with_two_vans((mission, gull) => {
    (ann, dan, eve) = (sign_up("ann"), mission.dan, add_driver(mission.cora, "eve", "north"))
    _ = ask(ann, mission.ship, 6, "10:00", "11:35")
    second = ask(ann, gull, 6, "10:00", "11:50").text_at("id")
    expect_claim_refused(dan, 1, "needed_elsewhere")
    if each(false, true) { return expect_claim(eve, 1) }

    // With both passes, Eve can swap with him.
    scenes.set_passes(mission.cora, "eve", ["north", "south"])
    expect_claim(dan, 1)
    expect trip_for(mission, second, "outward").text_at("pencilled") == "eve"
  })
}

// Only Dan and Eve have the pass for the third trip.
test "of two drivers who claim at once, one is refused if a third trip would lose its name" {
  with_two_vans((mission, gull) => {
    (ann, cora) = (sign_up("ann"), mission.cora)
    _ = cora.put("/vans/green", van(8))
    (eve, fay) = (add_driver(cora, "eve", "north"), add_driver(cora, "fay", "north"))
    scenes.set_passes(cora, "eve", ["north", "south"])
    for _ in 0..2 { _ = ask(ann, mission.ship, 6, "10:00", "11:35") }
    third = ask(ann, gull, 6, "10:00", "11:50").text_at("id")
    drivers = [mission.dan, eve]
    statuses = simulate(only: [], () => {
      tasks.map_index(2, i => drivers[i].post("/trips/{i + 1}/claim", "").status())
    })

    expect statuses.sorted() == [200, 409]
    expect trip_for(mission, third, "outward").text_at("pencilled") != fay.name
  })
}
