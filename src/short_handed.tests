// Whole days through the routes, with two vans and only Dan to drive them.
import server/scenarios
import ./scenes {
  Mission, add_driver, add_ship, book, drive_until, expect_aboard_at, expect_return, reasons,
  set_departure, set_hours, time, trip_for, with_two_vans,
}

with scenarios

test "a late party ashore is fetched before a new one is taken off its ship" {
  with_two_vans(starts_at: "09:00", (mission, gull) => {
    bo = book("bo", gull, 6, destination: "center")
    drive_until(mission.dan, "10:00")
    _ = book("ann", mission.ship, 6)
    drive_until(mission.dan, "10:26")
    _ = set_departure(mission.cora, gull, "11:40")
    expect_return(mission, bo, "10:55", "11:15", "dan")
    expect reasons(mission, bo).has("late_return")

    cy = book("cy", mission.ship, 6)
    expect mission.cora.get("/rides/{cy}").text_at("outward.pickup_at") >= time("11:25")
    expect_aboard_at(mission, bo, "11:15")
  })
}

test "a party that can still catch its ship is fetched before one whose ship has sailed" {
  with_two_vans(starts_at: "09:00", (mission, gull) => {
    (ann, bo) = (book("ann", mission.ship, 6), book("bo", gull, 6))
    drive_until(mission.dan, "11:00")
    _ = set_departure(mission.cora, mission.ship, "10:55")
    _ = set_departure(mission.cora, gull, "12:20")
    expect_return(mission, bo, "11:20", "11:45", "dan")
    number = trip_for(mission, bo, "return").int_at("number")
    expect mission.dan.post("/trips/{number}/claim", "").status() == 200

    // The other party is still ahead of one on its ship.
    if each(false, true) { _ = book("cy", add_ship(mission.cora, "Skua"), 6) }
    expect_aboard_at(mission, bo, "11:45")
    expect_aboard_at(mission, ann, "12:30")
  })
}

test "a party that only a second driver could get to its ship is listed as having nobody" {
  with_two_vans(starts_at: "09:00", (mission, gull) => {
    (ann, bo) = (book("ann", mission.ship, 6), book("bo", gull, 6))
    drive_until(mission.dan, "11:00")
    _ = set_departure(mission.cora, mission.ship, "12:00")
    _ = set_departure(mission.cora, gull, "12:10")
    expect_return(mission, ann, "11:20", "11:40", "dan")
    expect mission.cora.get("/rides/{bo}").text_at("return.arrives_at") == time("11:45")
    expect reasons(mission, bo).has("nobody_free")

    _ = add_driver(mission.cora, "eve", "south")
    expect_return(mission, bo, "11:20", "11:45", "eve")
  })
}

// Ann's party is at the mall at 11:00, when Dan finds that he can only come from this time.
fn with_driver_from(clock: Str, scene: fn(Mission, Text)) {
  with_two_vans((mission, _) => {
    ann = book("ann", mission.ship, 4)
    drive_until(mission.dan, "11:00")
    set_hours(mission.dan, [(clock, "22:00")])
    scene(mission, ann)
  })
}

test "a return that can only be late has its driver's soonest time, until another can do better" {
  (from, pickup_at, arrives_at) = each(("15:31", "15:41", "16:01"), ("19:29", "19:39", "19:59"))
  with_driver_from(from, (mission, ann) => {
    expect_return(mission, ann, pickup_at, arrives_at, "dan")
    expect reasons(mission, ann).has("late_return")

    // It keeps its trip and its claim through the replans.
    number = trip_for(mission, ann, "return").int_at("number")
    is_claimed = each(false, true)
    if is_claimed {
      expect mission.dan.post("/trips/{number}/claim", "").status() == 200
    }

    before = mission.cora.get("/trips").body
    drive_until(mission.dan, "11:03")
    expect mission.cora.get("/trips").body == before

    _ = add_driver(mission.cora, "eve", "north")
    expect_return(mission, ann, "15:25", "15:45", "eve")
  })
}

test "a return has no name if its driver would only have the party there after the ship has sailed" {
  with_driver_from(each("19:30", "19:45"), (mission, ann) => {
    expect mission.cora.get("/rides/{ann}").text_at("return.pickup_at") == time("15:25")
    expect not trip_for(mission, ann, "return").contains("pencilled")
    expect reasons(mission, ann) == ["nobody_free", "no_driver"]
  })
}
