import json
import server/scenarios { Reply, kill, start, wait }
import ./scenes {
  Mission, add_driver, add_ship, ask, book, confirm, drive_until, expect_return, late_rides,
  reasons, report_stop, set_hours, set_off, sign_up, skip_to, take_ashore, time, trip_for,
  with_mission, with_two_vans,
}

with scenarios

fn move_departure(mission: Mission, clock: Str) -> Reply {
  scenes.set_departure(mission.cora, mission.ship, clock)
}

test "when a departure moves up, a party ashore is listed until it has a driver and has been told" {
  with_mission(mission => {
    ann = sign_up("ann")
    id = take_ashore(mission, ann, 4, "18:00")
    _ = mission.dan.post("/trips/2/claim", "")
    expect mission.cora.get("/at-risk").int_at("at_risk.size") == 0
    expect ann.get("/at-risk").status() == 403

    moved = move_departure(mission, "14:00")
    expect moved.json_at("at_risk.0.reasons") == `["pickup_moved_up","no_driver"]`
    expect moved.text_at("at_risk.0.ride.return.pickup_at") == time("12:25")

    _ = mission.dan.post("/trips/{moved.int_at("at_risk.0.ride.return.trip")}/claim", "")
    expect confirm(sign_up("bo"), id, time("12:25")).status() == 404
    expect confirm(ann, id, time("12:25")).status() == 200
    expect mission.cora.get("/at-risk").int_at("at_risk.size") == 0
  })
}

test "a party ashore takes the van from one that hasn't left, and both are listed" {
  with_mission(mission => {
    ashore = take_ashore(mission, sign_up("ann"), 8, "18:00")
    waiting = ask(sign_up("bo"), add_ship(mission.cora, "Gull"), 8, "10:45", "11:55").text_at("id")
    moved = move_departure(mission, "12:10")
    expect moved.text_at("at_risk.0.ride.id") == ashore
    expect moved.text_at("at_risk.0.ride.return.arrives_at") == time("11:00")
    expect moved.text_at("at_risk.1.ride.id") == waiting
    expect moved.json_at("at_risk.1.reasons") == `["unscheduled"]`
  })
}

fn expect_list(listing: Reply, entries: [(Str, Str)]) {
  expect listing.int_at("at_risk.size") == entries.size
  for i, (id, why) in entries {
    expect listing.text_at("at_risk.{i}.ride.id") == id
    expect listing.json_at("at_risk.{i}.reasons") == why
  }
}

test "the list has the parties ashore first, by their gravest reason and then their deadline" {
  with_two_vans((mission, gull) => {
    (ann, bo) = (book("ann", mission.ship), book("bo", mission.ship, back_by: "13:00"))
    cy = ask(sign_up("cy"), gull, 4, "17:00", "19:00").text_at("id")
    drive_until(mission.dan, "11:00")
    _ = scenes.set_departure(mission.cora, gull, "13:00")
    expect_list(mission.cora.get("/at-risk"), [
      (bo, `["no_driver"]`),
      (ann, `["no_driver"]`),
      (cy, `["unscheduled"]`),
    ])

    _ = move_departure(mission, "16:00")
    expect_return(mission, ann, "14:25", "14:45")
    expect_list(mission.cora.get("/at-risk"), [
      (ann, `["pickup_moved_up","no_driver"]`),
      (bo, `["no_driver"]`),
      (cy, `["unscheduled"]`),
    ])
  })
}

test "a party that can't be back in time is listed, and still fetched" {
  with_mission(mission => {
    id = take_ashore(mission, sign_up("ann"), 4, "18:00")
    moved = move_departure(mission, "11:30")
    expect moved.text_at("at_risk.0.reasons.0") == "late_return"
    expect moved.text_at("at_risk.0.ride.return.arrives_at") == time("11:00")

    _ = mission.cora.put("/vans/blue", `{"seats":8,"shifts":[]}`)
    expect reasons(mission, id) == ["no_return"]
  })
}

test "a driver who doesn't turn up is noticed without anyone's asking" {
  with_mission(mission => {
    id = take_ashore(mission, sign_up("ann"), 4, "14:00")
    _ = mission.dan.post("/trips/2/claim", "")
    skip_to("13:19")
    wait(90s)
    expect reasons(mission, id) == ["little_time_to_spare"]
    skip_to("13:40")
    wait(90s)
    expect reasons(mission, id) == ["late_return", "running_late"]
  })
}

test "a missed pickup and a lost pass are listed" {
  with_mission(mission => {
    id = take_ashore(mission, sign_up("ann"), 4, "14:00")
    skip_to("13:15")
    set_off(mission.dan, 2)
    skip_to("13:25")
    _ = report_stop(mission.dan, 2, id, "leave_shore", no_show: true)
    expect reasons(mission, id) == ["missed_pickup", "little_time_to_spare"]

    _ = report_stop(mission.dan, 2, id, "leave_shore")
    _ = mission.cora.put("/drivers/dan", `{"passes":[]}`)
    expect reasons(mission, id) == ["no_gate_pass"]
  })
}

test "a party whose van broke down is listed until it has confirmed its new pickup" {
  with_mission(mission => {
    (ann, cora) = (sign_up("ann"), mission.cora)
    id = ask(ann, mission.ship, 4, "10:00", "18:00").text_at("id")
    _ = cora.put("/vans/red", scenes.van(8))
    skip_to("09:45")
    set_off(mission.dan, 1)
    _ = report_stop(mission.dan, 1, id, "leave_ship")
    _ = cora.post("/trips/1/breakdown", `{"passengers_at":"mall"}`)

    // It left its ship expecting a van at 17:25, which now comes five hours sooner.
    trip = move_departure(mission, "14:00").int_at("at_risk.0.ride.return.trip")
    _ = mission.dan.post("/trips/{trip}/claim", "")
    expect cora.get("/at-risk").int_at("at_risk.size") == 1
    expect reasons(mission, id) == ["van_broke_down"]

    expect confirm(ann, id, time("12:25")).status() == 200
    expect cora.get("/at-risk").int_at("at_risk.size") == 0
  })
}

test "a party whose return moves up while it's aboard is listed until it confirms" {
  with_mission(mission => {
    (ann, confirms_aboard) = (sign_up("ann"), each(false, true))
    skip_to("10:00")
    booked = ask(ann, mission.ship, 4, "10:00", "16:00")
    id = booked.text_at("id")
    expect booked.text_at("return.pickup_at") == time("15:25")

    moved = move_departure(mission, "14:00")
    expect moved.int_at("at_risk.size") == 1
    expect moved.json_at("at_risk.0.reasons") == `["pickup_moved_up"]`
    expect moved.text_at("at_risk.0.ride.return.pickup_at") == time("12:25")
    wrong = confirm(ann, id, time("15:25"))
    expect wrong.status() == 409 and wrong.text_at("error") == "wrong_time"
    if confirms_aboard {
      expect confirm(ann, id, time("12:25")).status() == 200
      expect mission.cora.get("/at-risk").int_at("at_risk.size") == 0
    }

    set_off(mission.dan, 1)
    expect report_stop(mission.dan, 1, id, "leave_ship").status() == 200
    if not confirms_aboard {
      expect reasons(mission, id) == ["pickup_moved_up", "no_driver"]
      expect confirm(ann, id, time("12:25")).status() == 200
    }

    expect reasons(mission, id) == ["no_driver"]
  })
}

test "a return that was put back before its party left is listed if it moves up again" {
  with_mission(mission => {
    _ = move_departure(mission, "14:00")
    ann = sign_up("ann")
    id = ask(ann, mission.ship, 4, "10:00", "16:00").text_at("id")
    _ = mission.cora.put("/vans/blue", `{"seats":8,"shifts":[]}`)
    expect confirm(ann, id, time("12:25")).text_at("error") == "not_ashore"

    _ = move_departure(mission, "20:00")
    _ = mission.cora.put("/vans/blue", scenes.van(8))
    ride = ann.get("/rides/{id}")
    expect ride.text_at("return.pickup_at") == time("15:25")
    skip_to("09:45")
    set_off(mission.dan, ride.int_at("outward.trip"))
    _ = report_stop(mission.dan, ride.int_at("outward.trip"), id, "leave_ship")
    expect move_departure(mission, "14:00").text_at("at_risk.0.reasons.0") == "pickup_moved_up"
  })
}

test "a party ashore that nobody is free to fetch keeps its return, and is listed" {
  with_mission(mission => {
    (cora, id) = (mission.cora, take_ashore(mission, sign_up("ann"), 4, "16:00"))
    _ = cora.put("/vans/red", scenes.van(8))
    skip_to("10:30")
    set_hours(mission.dan, [])
    expect_return(mission, id, "15:25", "15:45")
    expect not trip_for(mission, id, "return").contains("pencilled")
    expect reasons(mission, id) == ["nobody_free", "no_driver"]

    eve = add_driver(cora, "eve", "north")
    set_hours(eve, [("15:00", "17:00")])
    trip = trip_for(mission, id, "return")
    expect trip.text_at("pencilled") == "eve" and reasons(mission, id) == ["no_driver"]
    expect eve.post("/trips/{trip.int_at("number")}/claim", "").status() == 200
    expect cora.get("/at-risk").int_at("at_risk.size") == 0
  })
}

// Adds this many minutes to each of the quay's usual times.
fn set_queue(mission: Mission, minutes: Int) {
  times =
    json.object().put("center", 15 + minutes).put("mall", 20 + minutes).put("pier", 10 + minutes)
  quay = "\{\"name\":\"Quay\",\"gate\":\"north\",\"minutes_to\":{times.finish()}}"
  expect mission.cora.put("/places/quay", quay).status() == 204
}

test "a party in a van is listed as soon as a queue at the gate makes it late" {
  with_two_vans((mission, _) => {
    (cora, id) =
      (mission.cora, ask(sign_up("ann"), mission.ship, 4, "10:00", "16:00").text_at("id"))
    drive_until(mission.dan, "15:30")
    set_queue(mission, 40)
    if each(false, true) {
      kill()
      start([])
    }

    expect cora.get("/rides/{id}").text_at("return.arrives_at") == time("16:25")
    expect late_rides(cora.get("/at-risk")) == [id]

    drive_until(mission.dan, "15:35")
    set_queue(mission, 0)
    expect cora.get("/rides/{id}").text_at("return.arrives_at") == time("15:45")
    expect cora.get("/at-risk").int_at("at_risk.size") == 0
  })
}
