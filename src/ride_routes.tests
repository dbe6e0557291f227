import json
import tasks
import server/scenarios { day, kill, move_clock, start, wait }
import ./scenes {
  add_driver, ask, book, drive_through, expect_pages_of_two, log_in, report_stop, set_hours,
  set_off, sign_up, skip_to, take_ashore, time, trip_for, with_mission, with_two_vans,
}

with scenarios

test "a ride is accepted with both legs planned, and outlasts a crash" {
  with_mission(mission => {
    ann = sign_up("ann")
    id = ask(ann, mission.ship, 4, "10:00", "14:00").text_at("id")
    kill()
    start([])
    ride = ann.get("/rides/{id}")
    expect ride.text_at("status") == "scheduled"
    expect ride.text_at("outward.pickup_at") == time("10:00")
    expect ride.text_at("return.arrives_at") == time("13:45")
  })
}

test "a party is due back an hour before its ship sails, whatever it asks for" {
  with_mission(mission => {
    ann = sign_up("ann")
    expect ask(ann, mission.ship, 4, "10:00", "23:00").text_at("deadline") == time("19:00")
    expect ask(ann, mission.ship, 4, "18:00", "23:00").text_at("error") == "no_workable_return"
    expect ask(ann, mission.ship, 4, "12:00", "07:00").text_at("error") == "no_workable_return"
    expect ask(ann, "guess", 4, "10:00", "14:00").text_at("field") == "ship"
    expect ann.get("/rides").int_at("rides.size") == 1
  })
}

test "of three parties that ask at once for the last seats, one gets them" {
  with_mission(mission => {
    crews = ["ann", "bo", "cy"].map(name => sign_up(name))
    statuses = simulate(only: [], () => {
      tasks.map_index(3, i => ask(crews[i], mission.ship, 5, "10:00", "11:10").status())
    })

    expect statuses.sorted() == [201, 409, 409]
  })
}

test "only its crew or a coordinator sees or cancels a ride, which frees its seats" {
  with_mission(mission => {
    (ann, bo) = (sign_up("ann"), sign_up("bo"))
    id = ask(ann, mission.ship, 8, "10:00", "11:10").text_at("id")
    expect bo.get("/rides/{id}").status() == 404 and bo.get("/rides").int_at("rides.size") == 0
    expect bo.post("/rides/{id}/cancel", "").status() == 404
    expect mission.cora.get("/rides").int_at("rides.size") == 1

    expect ann.post("/rides/{id}/cancel", "").text_at("status") == "canceled"
    expect ann.post("/rides/{id}/cancel", "").text_at("error") == "ride_ended"
    expect ask(bo, mission.ship, 8, "10:00", "11:10").status() == 201
  })
}

test "a new request doesn't cut short the stay of a party that's riding out" {
  with_mission(mission => {
    (ann, cora) = (sign_up("ann"), mission.cora)
    _ = cora.put("/vans/red", scenes.van(4))
    _ = cora.put("/places/shop", `{"name":"Shop","minutes_to":{"center":10,"quay":15,"mall":15}}`)
    id = ask(ann, mission.ship, 4, "10:00", "11:25").text_at("id")
    skip_to("09:45")
    set_off(mission.dan, 1)
    skip_to("10:00")
    _ = report_stop(mission.dan, 1, id, "leave_ship")

    // Its van is still at the quay, and could go by way of the shop.
    body = json.object()
      .put("ship", mission.ship)
      .put("contact", "Bo")
      .put("people", 4)
      .put("destination", "shop")
      .put("back_by", time("11:15"))
    _ = sign_up("bo").post("/rides", body.finish())
    ride = ann.get("/rides/{id}")
    expect ride.text_at("outward.arrives_at") == time("10:20")
    expect ride.text_at("return.pickup_at") == time("10:50")
  })
}

test "a member has at most ten open rides" {
  with_mission(mission => {
    ann = sign_up("ann")
    for _ in 0..10 {
      expect ask(ann, mission.ship, 1, "10:00", "18:00").status() == 201
    }

    expect ask(ann, mission.ship, 1, "10:00", "18:00").text_at("error") == "over_quota"
  })
}

test "the mission has at most 200 open rides" {
  set_time_limit(2m)
  with_two_vans((mission, _) => {
    (cora, ship) = (mission.cora, mission.ship)
    for i in 0..14 {
      _ = cora.put("/vans/van-{i}", scenes.van(15))
      _ = add_driver(cora, "driver-{i}", "north")
    }

    ids = List.filled_by(200, _ => ask(cora, ship, 1, "10:00", "16:00").text_at("id"))
    refused = ask(cora, ship, 1, "10:00", "16:00")
    expect refused.status() == 409 and refused.text_at("error") == "too_many_rides"

    expect cora.post("/rides/{ids[0]}/cancel", "").status() == 200
    expect ask(cora, ship, 1, "10:00", "16:00").status() == 201
  })
}

test "rides are listed a page at a time, with the newest first" {
  with_two_vans((mission, _) => {
    ids = ["ann", "bo", "cy"].map(crew => book(crew, mission.ship, 2))
    expect_pages_of_two(mission.cora, "rides", ids)
  })
}

test "a ride can't go to its ship's own berth" {
  with_two_vans((mission, _) => {
    refused = ask(sign_up("ann"), mission.ship, 4, "10:00", "16:00", destination: "quay")
    expect refused.status() == 400
  })
}

test "a change to a ship, a van, a driver or a road replans" {
  with_mission(mission => {
    (ann, cora) = (sign_up("ann"), mission.cora)
    path = "/rides/" + ask(ann, mission.ship, 4, "10:00", "18:00").text_at("id")
    _ = cora.patch("/ships/{mission.ship}", `{"departs_at":"2027-03-01T15:00:00Z"}`)
    expect ann.get(path).text_at("return.arrives_at") == time("13:45")

    _ = cora.put("/places/mall", `{"name":"Mall","minutes_to":{"center":10,"quay":25}}`)
    expect ann.get(path).text_at("outward.arrives_at") == time("10:25")

    for (seats, status) in [(3, "unscheduled"), (4, "scheduled")] {
      _ = cora.put("/vans/blue", scenes.van(seats))
      expect ann.get(path).text_at("status") == status
    }

    _ = cora.delete("/drivers/dan")
    expect ann.get(path).text_at("status") == "unscheduled"
  })
}

test "a party that makes its own way back frees its van" {
  with_mission(mission => {
    ann = sign_up("ann")
    id = take_ashore(mission, ann, 4, "14:00")
    expect sign_up("bo").post("/rides/{id}/back-aboard", "").status() == 404
    expect ann.post("/rides/{id}/back-aboard", "").text_at("status") == "back_aboard"
    expect mission.dan.get("/trips/2").status() == 404
  })
}

test "a party on its ship or in a van can't say that it has made its own way back" {
  with_two_vans((mission, _) => {
    id = book("ann", mission.ship)
    for (clock, status) in [("10:24", "scheduled"), ("10:25", "riding_out")] {
      drive_through(mission.dan, clock)
      refused = log_in("ann").post("/rides/{id}/back-aboard", "")
      expect refused.status() == 409 and refused.text_at("error") == "not_ashore"
      expect mission.cora.get("/rides/{id}").text_at("status") == status
    }
  })
}

test "a ride that nobody drove expires, and is forgotten after 30 days" {
  with_mission(mission => {
    id = ask(sign_up("ann"), mission.ship, 4, "10:00", "14:00").text_at("id")
    move_clock(day)
    wait(90s)
    expect log_in("ann").get("/rides/{id}").text_at("status") == "expired"
    move_clock(day * 30)
    wait(90s)
    expect log_in("ann").get("/rides/{id}").status() == 404
  })
}

test "a ride is brought back before the drivers' passes run out, if that's before its deadline" {
  with_mission(mission => {
    day_pass = `{"passes":[{"gate":"north","valid_until":"2027-03-01T13:00:00Z"}]}`
    _ = mission.cora.put("/drivers/dan", day_pass)
    ride = ask(sign_up("ann"), mission.ship, 4, "10:00", "14:00")
    expect ride.status() == 201
    expect ride.text_at("return.arrives_at") == time("12:45")
  })
}

test "with two vans and one driver, two parties are taken one after the other" {
  with_two_vans((mission, gull) => {
    (ann, dan) = (sign_up("ann"), mission.dan)
    expect ask(ann, mission.ship, 6, "10:00", "16:00").text_at("outward.pickup_at") == time("10:25")
    expect ask(ann, gull, 6, "10:00", "16:00").text_at("outward.pickup_at") >= time("11:10")

    trips = dan.get("/trips")
    for i in 0..trips.int_at("trips.size") {
      expect trips.text_at("trips.{i}.pencilled") == "dan"
      if i > 0 {
        expect trips.text_at("trips.{i - 1}.ends_at") <= trips.text_at("trips.{i}.departs_at")
      }

      expect dan.post("/trips/{trips.int_at("trips.{i}.number")}/claim", "").status() == 200
    }
  })
}

test "a ride is refused until another driver can take over a pencilled trip" {
  with_two_vans((mission, gull) => {
    ann = sign_up("ann")
    first = ask(ann, mission.ship, 6, "10:00", "11:35").text_at("id")
    refused = ask(ann, gull, 6, "10:00", "11:50")
    expect refused.status() == 409 and refused.text_at("error") == "no_workable_return"

    eve = add_driver(mission.cora, "eve", "north")
    second = ask(ann, gull, 6, "10:00", "11:50").text_at("id")
    for leg in ["outward", "return"] {
      expect trip_for(mission, first, leg).text_at("pencilled") == "eve"
      expect trip_for(mission, second, leg).text_at("pencilled") == "dan"
    }

    for driver in [mission.dan, eve] { expect not driver.get("/trips").contains("555-0100") }
  })
}

test "a request doesn't end a claim" {
  with_two_vans((mission, gull) => {
    ann = sign_up("ann")
    _ = ask(ann, mission.ship, 6, "10:00", "11:35")
    _ = add_driver(mission.cora, "eve", "north")
    expect mission.dan.post("/trips/1/claim", "").status() == 200
    expect ask(ann, gull, 6, "10:00", "11:50").text_at("error") == "no_workable_return"
  })
}

test "a ride's times are fitted to its driver's hours" {
  with_two_vans((mission, _) => {
    set_hours(mission.dan, [("12:00", "13:00"), ("13:00", "15:00")])
    ride = ask(sign_up("ann"), mission.ship, 4, "10:00", "16:00")
    expect ride.text_at("outward.pickup_at") == time("12:15")
    expect ride.text_at("return.pickup_at") == time("14:25")
    expect trip_for(mission, ride.text_at("id"), "return").text_at("ends_at") == time("15:00")
  })
}

test "a ride is accepted if its driver's hours are just long enough, and not a minute less" {
  with_two_vans((mission, _) => {
    until = each("13:40", "13:39", "")
    set_hours(mission.dan, if until == "" { [] } else { [("12:00", until)] })
    reply = ask(sign_up("ann"), mission.ship, 4, "10:00", "16:00")
    expect reply.status() == if until == "13:40" { 201 } else { 409 }
    if until != "13:40" { expect reply.text_at("error") == "no_workable_return" }
  })
}

test "of two parties that ask at once for the only driver, one gets them" {
  with_two_vans((mission, _) => {
    crews = ["ann", "bo"].map(name => sign_up(name))
    statuses = simulate(only: [], () => {
      tasks.map_index(2, i => ask(crews[i], mission.ship, 6, "10:00", "11:35").status())
    })

    expect statuses.sorted() == [201, 409]
  })
}
