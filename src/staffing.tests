// What happens to a party on its ship, and to a driver's claims, when the driver is lost.
import server/scenarios { wait }
import ./fleet { Driver, Shift }
import ./planner
import ./sample { at, book, driver, is_sound, party, port, set_driver, south_quay, times_of, van }
import ./scenes {
  Mission, add_driver, ask, report_stop, set_hours, set_off, sign_up, skip_to, take_ashore, time,
  trip_for, with_mission, with_two_vans,
}
import ./world { Party }

// Four book until 16:00, and Dan claims both trips. Returns the ride's id.
fn book_and_claim(mission: Mission) -> Text {
  id = ask(sign_up("ann"), mission.ship, 4, "10:00", "16:00").text_at("id")
  for trip in [1, 2] {
    expect mission.dan.post("/trips/{trip}/claim", "").status() == 200
  }

  id
}

test "shorter hours end the claim that they don't cover, and the return moves up" with scenarios {
  with_two_vans((mission, _) => {
    id = book_and_claim(mission)
    set_hours(mission.dan, [("10:00", "14:00")])
    expect trip_for(mission, id, "outward").text_at("driver") == "dan"
    back = trip_for(mission, id, "return")
    expect back.text_at("stops.0.at") == time("13:25")
    expect back.text_at("pencilled") == "dan" and not back.contains(`"driver"`)
    expect mission.cora.get("/at-risk").json_at("at_risk.0.reasons") == `["pickup_moved_up"]`
  })
}

test "a ride is unscheduled while its only driver's hours are too short" with scenarios {
  with_two_vans((mission, _) => {
    id = book_and_claim(mission)
    for (until, status) in [("11:00", "unscheduled"), ("12:00", "scheduled")] {
      set_hours(mission.dan, [("10:00", until)])
      expect mission.cora.get("/rides/{id}").text_at("status") == status
    }
  })
}

test "a party leaves later if its driver comes later, and its return stays claimed" with scenarios {
  with_two_vans((mission, _) => {
    id = book_and_claim(mission)
    set_hours(mission.dan, [("12:00", "18:00")])
    out = trip_for(mission, id, "outward")
    expect out.text_at("stops.0.at") == time("12:15") and out.text_at("pencilled") == "dan"
    expect mission.dan.get("/trips/2").text_at("driver") == "dan"
  })
}

test "a party keeps its times if another driver is free" with scenarios {
  with_two_vans((mission, _) => {
    (cora, _) = (mission.cora, book_and_claim(mission))
    _ = add_driver(cora, "eve", "north")
    match each("hours", "passes", "removal") {
      "hours" => set_hours(mission.dan, [])
      "passes" => scenes.set_passes(cora, "dan", ["south"])
      else => { expect cora.delete("/drivers/dan").status() == 204 }
    }

    for trip in [1, 2] {
      expect cora.get("/trips/{trip}").text_at("pencilled") == "eve"
    }
  })
}

test "a trip that has set off keeps its driver, but only runs over for a party ashore"
    with scenarios {
  with_two_vans((mission, _) => {
    (dan, id, has_left) = (mission.dan, book_and_claim(mission), each(false, true))
    set_off(dan, 1)
    skip_to("10:10")
    if has_left { _ = report_stop(dan, 1, id, "leave_ship") }
    set_hours(dan, [("10:00", "10:20"), ("15:00", "16:00")])
    trip = dan.get("/trips/1")
    expect trip.text_at("driver") == "dan" and trip.contains(id) == has_left
  })
}

test "a driver who sets off a little before their hours keeps the party" with scenarios {
  with_two_vans((mission, _) => {
    set_hours(mission.dan, [("12:00", "15:00")])
    id = book_and_claim(mission)
    skip_to("11:45")
    set_off(mission.dan, 1)
    expect report_stop(mission.dan, 1, id, "leave_ship").status() == 200
  })
}

test "a claimed trip that's delayed past its driver's hours keeps only a party ashore"
    with scenarios {
  with_mission(mission => {
    (dan, ann) = (mission.dan, sign_up("ann"))
    set_hours(dan, [("09:00", "14:24")])
    _ = take_ashore(mission, ann, 4, "14:00")
    _ = add_driver(mission.cora, "eve", "north")
    waiting = ask(ann, mission.ship, 4, "13:45", "18:00").text_at("id")
    expect dan.post("/trips/2/claim", "").contains(waiting)

    for (clock, ends_at) in [("13:25", "14:10"), ("13:45", "14:30")] {
      skip_to(clock)
      wait(59s)
      trip = dan.get("/trips/2")
      expect trip.text_at("driver") == "dan" and trip.text_at("ends_at") == time(ends_at)
      expect not trip.contains(waiting)
    }

    // Only shortening them ends that claim.
    set_hours(dan, [("09:00", "14:26")])
    expect dan.get("/trips/2").text_at("driver") == "dan"
    set_hours(dan, [("09:00", "14:00")])
    expect dan.get("/trips/2").text_at("pencilled") == "eve"
  })
}

test "a plan that was saved with more trips at once than drivers is mended by a replan" {
  var world = port(), schedule = Schedule {}
  world.vans["red"] = van(8)
  set_driver(edit world, "eve", driver(["north"]))
  for ride in ["a", "b"] {
    expect book(edit world, edit schedule, ride, party(8, at(10), at(16)))
  }

  set_driver(edit world, "eve", none)
  for edit trip in schedule.trips { trip.pencilled = none }

  after = planner.replanned(world, schedule)
  expect is_sound(world, after.trips) and times_of(after, "a") == times_of(schedule, "a")
  expect times_of(after, "b").size == 4 and planner.replanned(world, after) == after
}

// Only Dan could take over b's trip out, and nobody its return.
test "a name isn't changed for the sake of a ride that's then unscheduled" {
  var world = port(), schedule = Schedule {}
  world.vans["red"] = van(8)
  expect book(edit world, edit schedule, "a", party(8, at(10), at(11, 10)))
  set_driver(edit world, "fay", driver(["south"]))
  expect book(edit world, edit schedule, "b", Party {
    ..party(8, at(10), at(16)),
    berth: south_quay,
    stay: 5h,
  })

  set_driver(edit world, "eve", driver(["north"]))
  set_driver(edit world, "fay", none)
  hours = [Shift { from: at(8), until: at(12) }]
  set_driver(edit world, "dan", Driver { ..driver(["north", "south"]), hours })
  expect planner.replanned(world, schedule).trips.map(trip => trip.pencilled) == ["dan"]
}
