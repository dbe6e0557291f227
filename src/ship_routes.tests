import server/scenarios { kill, start, wait }
import ./scenes {
  Mission, add_ship, ask, book, drive_until, expect_pages_of_two, expect_return, log_in, reasons,
  set_departure, sign_up, skip_to, time, with_mission, with_server, with_two_vans,
}

with scenarios

test "only a coordinator lists ships and changes their departures" {
  with_server(() => {
    (cora, ann) = (log_in("cora"), sign_up("ann"))
    tern = `{"name":"Tern","berth":"quay","departs_at":"2027-03-01T20:00:00Z"}`
    expect cora.post("/ships", tern).text_at("field") == "berth"
    _ = cora.put("/places/quay", `{"name":"Quay","gate":"north","minutes_to":{"center":15}}`)
    id = cora.post("/ships", tern).text_at("id")

    earlier = `{"departs_at":"2027-03-01T18:00:00+02:00"}`
    expect ann.patch("/ships/{id}", earlier).status() == 403 and ann.get("/ships").status() == 403
    expect cora.patch("/ships/{id}", earlier).int_at("ship.boarding_minutes") == 60
    expect cora.get("/ships").text_at("ships.0.departs_at") == "2027-03-01T16:00:00.000Z"
  })
}

test "ships are listed a page at a time, with the newest first" {
  with_two_vans((mission, gull) => {
    expect_pages_of_two(mission.cora, "ships", [mission.ship, gull, add_ship(mission.cora, "Skua")])
  })
}

// Four book at 10:00, and 08:00 is then typed for their ship's departure. Returns the ride's id.
fn mistype(mission: Mission) -> Text {
  skip_to("10:00")
  id = ask(sign_up("ann"), mission.ship, 4, "10:00", "16:00").text_at("id")
  changed = set_departure(mission.cora, mission.ship, "08:00")
  expect changed.int_at("at_risk.size") == 1 and changed.text_at("at_risk.0.ride.id") == id
  expect changed.text_at("at_risk.0.ride.status") == "unscheduled"
  id
}

fn restart_or_not() {
  if each(false, true) {
    kill()
    start([])
  }
}

// The ride's status once the replan of that minute has been made.
fn status_at(mission: Mission, id: Str, clock: Str) -> Text {
  skip_to(clock)
  wait(59s)
  mission.cora.get("/rides/{id}").text_at("status")
}

test "a ride is planned again if its ship's mistyped departure is corrected within an hour" {
  with_mission(mission => {
    id = mistype(mission)
    restart_or_not()
    skip_to(each("10:10", "10:59"))
    _ = set_departure(mission.cora, mission.ship, "20:00")
    expect mission.cora.get("/rides/{id}").text_at("status") == "scheduled"
  })
}

test "a ride expires an hour after its ship's departure is mistyped" {
  with_mission(mission => {
    id = mistype(mission)
    restart_or_not()
    expect status_at(mission, id, "10:58") == "unscheduled"
    skip_to("10:59")
    expect mission.cora.get("/at-risk").text_at("at_risk.0.ride.status") == "unscheduled"
    wait(2m)
    expect mission.cora.get("/rides/{id}").text_at("status") == "expired"
  })
}

test "a held ride expires at its own time to be back, if that's within the hour" {
  with_mission(mission => {
    id = ask(sign_up("ann"), mission.ship, 4, "09:00", "10:40").text_at("id")
    skip_to("10:00")
    _ = set_departure(mission.cora, mission.ship, "08:00")
    expect status_at(mission, id, "10:38") == "unscheduled"
    expect status_at(mission, id, "10:40") == "expired"
  })
}

test "only a mistake that follows a correction starts the hour again" {
  with_mission(mission => {
    id = mistype(mission)
    skip_to("10:30")
    is_corrected = each(false, true)
    if is_corrected { _ = set_departure(mission.cora, mission.ship, "20:00") }
    _ = set_departure(mission.cora, mission.ship, "09:00")
    expect status_at(mission, id, "11:00") == if is_corrected { "unscheduled" } else { "expired" }
    expect status_at(mission, id, "11:30") == "expired"
  })
}

test "correcting a departure doesn't give a party that's riding out its stay back" {
  with_two_vans((mission, _) => {
    id = book("ann", mission.ship)
    drive_until(mission.dan, "10:40")
    for clock in ["08:00", "20:00"] { _ = set_departure(mission.cora, mission.ship, clock) }
    expect mission.cora.get("/rides/{id}").text_at("outward.arrives_at") == time("10:45")
    expect_return(mission, id, "10:46", "11:06")
    expect reasons(mission, id) == ["pickup_moved_up"]
  })
}
