import server/scenarios
import ./scenes {
  ask, book, drive_until, report_count, report_stop, set_off, sign_up, skip_to, take_ashore, time,
  van, with_mission, with_two_vans,
}

with scenarios

test "a driver reports each stop, until the party is back aboard" {
  with_mission(mission => {
    (ann, dan) = (sign_up("ann"), mission.dan)
    id = take_ashore(mission, ann, 4, "14:00")
    expect dan.get("/trips/1").text_at("status") == "heading_home"
    expect ann.post("/rides/{id}/cancel", "").text_at("error") == "already_left"

    _ = dan.post("/trips/2/claim", "")
    expect dan.post("/trips/2/start", "").text_at("error") == "not_time"
    skip_to("13:15")
    expect report_stop(dan, 2, id, "leave_shore").text_at("error") == "not_started"
    set_off(dan, 2)
    expect report_stop(dan, 2, id, "reach_ship").text_at("error") == "out_of_order"
    expect report_stop(ann, 2, id, "leave_shore").status() == 403
    expect report_stop(dan, 2, id, "leave_shore").int_at("aboard") == 4
    expect mission.cora.put("/vans/blue", van(3)).text_at("error") == "seats_in_use"
    expect report_stop(dan, 2, id, "reach_ship").int_at("aboard") == 0
    expect ann.get("/rides/{id}").text_at("status") == "back_aboard"
  })
}

test "parties at one place get in in any order, but only after others are out" {
  with_mission(mission => {
    (ann, dan) = (sign_up("ann"), mission.dan)
    back = take_ashore(mission, ann, 8, "14:00")
    out = [4, 4].map(people => ask(ann, mission.ship, people, "13:45", "18:00").text_at("id"))
    skip_to("13:15")
    set_off(dan, 2)
    _ = report_stop(dan, 2, back, "leave_shore")
    expect report_stop(dan, 2, out[0], "leave_ship").text_at("error") == "out_of_order"
    _ = report_stop(dan, 2, back, "reach_ship")
    expect report_stop(dan, 2, out[each(0, 1)], "leave_ship").int_at("aboard") == 4
  })
}

test "a driver who comes too late to have a party back is told to leave it aboard" {
  with_mission(mission => {
    ann = sign_up("ann")
    id = ask(ann, mission.ship, 4, "10:00", "11:10").text_at("id")
    skip_to("09:45")
    set_off(mission.dan, 1)
    skip_to("10:01")
    expect report_stop(mission.dan, 1, id, "leave_ship").text_at("error") == "not_on_trip"
  })
}

test "a driver who reports a pickup twice is told so, and is only warned off a party that has no seats" {
  with_mission(mission => {
    (ann, bo, dan) = (sign_up("ann"), sign_up("bo"), mission.dan)
    skip_to("10:00")
    ids = [ann, bo].map(crew => ask(crew, mission.ship, 4, "10:00", "12:00").text_at("id"))
    skip_to("10:10")
    set_off(dan, 1)
    skip_to("10:25")
    expect report_count(dan, 1, ids[0], 5).status() == 200

    again = report_count(dan, 1, ids[0], 4)
    expect again.status() == 409 and again.text_at("error") == "not_on_trip"
    expect again.contains("already been reported") and not again.contains("Don't take this party")
    ride = ann.get("/rides/{ids[0]}")
    expect ride.text_at("status") == "riding_out"
    expect ride.int_at("people") == 5 and ride.int_at("booked_people") == 4

    other = report_stop(dan, 1, ids[1], "leave_ship")
    expect other.status() == 409 and other.text_at("error") == "not_on_trip"
    expect other.contains("Don't take this party")
  })
}

test "a return is marked as fetching a party ashore from when that leaves its ship" {
  with_two_vans((mission, _) => {
    (dan, id) = (mission.dan, book("ann", mission.ship))
    drive_until(dan, "10:25")
    expect dan.get("/trips/2").json_at("fetches_party_ashore") == "false"
    expect report_stop(dan, 1, id, "leave_ship").status() == 200
    expect dan.get("/trips/2").json_at("fetches_party_ashore") == "true"
  })
}

test "a no-show at the ship ends the ride" {
  with_mission(mission => {
    (ann, dan) = (sign_up("ann"), mission.dan)
    id = ask(ann, mission.ship, 4, "10:00", "14:00").text_at("id")
    skip_to("09:45")
    set_off(dan, 1)
    expect report_stop(dan, 1, id, "leave_ship", no_show: true).text_at("error") == "not_time"
    skip_to("10:05")
    expect report_stop(dan, 1, id, "leave_ship", no_show: true).int_at("stops.size") == 0
    expect ann.get("/rides/{id}").text_at("status") == "no_show"
  })
}

test "a drop-off can't be a no-show" {
  with_two_vans((mission, _) => {
    (dan, id) = (mission.dan, book("ann", mission.ship))
    drive_until(dan, "10:45")
    expect report_stop(dan, 1, id, "reach_shore", no_show: true).status() == 400
    expect mission.cora.get("/rides/{id}").text_at("status") == "riding_out"
    expect dan.get("/trips/1").text_at("stops.0.kind") == "reach_shore"
  })
}

test "a party whose pickup was put back isn't a no-show before its new time" {
  with_mission(mission => {
    (ann, dan) = (sign_up("ann"), mission.dan)
    id = ask(ann, mission.ship, 4, "10:00", "14:00").text_at("id")
    _ = mission.cora.put(
      "/places/quay",
      `{"name":"Quay","gate":"north","minutes_to":{"center":30,"mall":20}}`,
    )
    expect ann.get("/rides/{id}").text_at("outward.pickup_at") == time("10:15")

    skip_to("09:30")
    set_off(dan, 1)
    skip_to("10:00")
    expect report_stop(dan, 1, id, "leave_ship", no_show: true).status() == 409
    skip_to("10:15")
    _ = report_stop(dan, 1, id, "leave_ship", no_show: true)
    expect ann.get("/rides/{id}").text_at("status") == "no_show"
  })
}

test "a party that misses its return is given another" {
  with_mission(mission => {
    ann = sign_up("ann")
    id = take_ashore(mission, ann, 4, "14:00")
    skip_to("13:15")
    set_off(mission.dan, 2)
    skip_to("13:28")
    again = report_stop(mission.dan, 2, id, "leave_shore", no_show: true)
    expect again.text_at("stops.0.at") == time("13:38") and again.int_at("aboard") == 0
  })
}
