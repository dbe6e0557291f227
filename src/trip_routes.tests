import tasks
import server/scenarios
import ./scenes { add_driver, ask, sign_up, van, with_mission }

with scenarios

test "only a driver with the gate's pass claims a trip, and then sees whom to meet" {
  with_mission(mission => {
    (ann, dan, eve) = (sign_up("ann"), mission.dan, add_driver(mission.cora, "eve", "south"))
    id = ask(ann, mission.ship, 4, "10:00", "14:00").text_at("id")
    expect ann.get("/trips").status() == 403 and ann.post("/trips/1/claim", "").status() == 403
    expect eve.get("/trips").json_at("trips.0.can_claim") == "false"
    expect eve.post("/trips/1/claim", "").text_at("error") == "no_gate_pass"

    expect not dan.get("/trips").contains("555-0100")
    expect dan.post("/trips/1/claim", "").text_at("stops.0.contact") == "ann on 555-0100"
    expect ann.get("/rides/{id}").text_at("outward.driver") == "dan"
    expect eve.get("/trips/1").status() == 404 and eve.post("/trips/1/release", "").status() == 403

    expect dan.post("/trips/1/release", "").json_at("can_claim") == "true"
  })
}

test "of two drivers who claim a trip at once, one gets it" {
  with_mission(mission => {
    drivers = [mission.dan, add_driver(mission.cora, "eve", "north")]
    _ = ask(sign_up("ann"), mission.ship, 4, "10:00", "14:00")
    statuses = simulate(only: [], () => {
      tasks.map_index(2, i => drivers[i].post("/trips/1/claim", "").status())
    })

    expect statuses.sorted() == [200, 409]
  })
}

test "a driver can't claim two trips at the same time" {
  with_mission(mission => {
    _ = mission.cora.put("/vans/red", van(8))
    ann = sign_up("ann")
    for _ in 0..2 {
      expect ask(ann, mission.ship, 8, "10:00", "11:10").status() == 201
    }

    expect mission.dan.post("/trips/1/claim", "").status() == 200
    expect mission.dan.post("/trips/2/claim", "").text_at("error") == "driver_busy"
  })
}
