import server/scenarios
import ./scenes {
  ask, book, drive_until, expect_conflict, expect_return, reasons, report_stop, set_off, sign_up,
  skip_to, trip_for, van, with_mission, with_two_vans,
}

with scenarios

test "after a breakdown, another van fetches the passengers from where they are" {
  with_mission(mission => {
    (ann, cora) = (sign_up("ann"), mission.cora)
    id = ask(ann, mission.ship, 4, "10:00", "14:00").text_at("id")
    _ = cora.put("/vans/red", van(8))
    skip_to("09:45")
    set_off(mission.dan, 1)
    _ = report_stop(mission.dan, 1, id, "leave_ship")
    expect mission.dan.post("/trips/1/breakdown", `{"passengers_at":"center"}`).status() == 403
    expect cora.post("/trips/1/breakdown", `{"passengers_at":"center"}`).status() == 204

    ride = ann.get("/rides/{id}")
    expect ride.text_at("status") == "ashore" and ride.text_at("destination") == "center"
    expect ride.text_at("return.van") == "red"
  })
}

test "a van that breaks down is off the road, and its party waits for its usual return" {
  with_two_vans((mission, _) => {
    (cora, id) = (mission.cora, book("ann", mission.ship))
    breakdown = `{"passengers_at":"center"}`
    expect_conflict(cora.post("/trips/1/breakdown", breakdown), "not_started")

    drive_until(mission.dan, "10:35")
    expect cora.get("/trips/1").text_at("van") == "blue"
    expect cora.post("/trips/1/breakdown", breakdown).status() == 204
    vans = cora.get("/vans")
    expect vans.text_at("vans.0.code") == "blue" and vans.json_at("vans.0.shifts") == "[]"

    expect cora.get("/rides/{id}").text_at("status") == "ashore"
    expect reasons(mission, id) == ["van_broke_down", "no_driver"]
    expect_return(mission, id, "15:30", "15:45")
    back = trip_for(mission, id, "return")
    expect back.text_at("van") == "red" and back.text_at("pencilled") == "dan"
  })
}
