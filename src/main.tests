// Tests that cover every route, including any that are added later.
import json
import tasks
import server/access_test { Customer }
import server/scenarios { Reply, TestClient, anonymous }
import server/two_worlds
import ./scenes {
  add_driver, add_ship, ask, confirm, log_in, report_stop, set_off, sign_up, skip_to,
  take_ashore_at_once, time, with_mission, with_port,
}

fn ask_once(crew: TestClient, ship: Str, i: Int) -> Reply {
  ask(crew.with_header("idempotency-key", "key-{i}"), ship, 2, "10:00", "14:00")
}

// This runs many times, with a crash, a power loss or a disk fault at each write in turn.
test "whatever fails, an accepted ride keeps both legs, and a retry doesn't book it twice"
    with scenarios {
  with_mission(mission => {
    ann = sign_up("ann")
    replies = simulate(() => tasks.map_index(2, i => ask_once(ann, mission.ship, i)))
    for reply in replies {
      if reply.end is not :status(201) { continue }
      ride = ann.get("/rides/{reply.text_at("id")}")
      expect ride.text_at("status") == "scheduled"
        and ride.text_at("return.arrives_at") <= time("14:00")
    }

    expect tasks
      .map_index(2, i => ask_once(ann, mission.ship, i))
      .all(reply => reply.status() == 201)
    expect ann.get("/rides").int_at("rides.size") == 2
  })
}

test "a pickup that races a departure change ends with the party aboard, or listed" with scenarios {
  with_mission(mission => {
    ann = sign_up("ann")
    id = ask(ann, mission.ship, 4, "09:25", "14:00").text_at("id")
    skip_to("09:10")
    set_off(mission.dan, 1)
    skip_to("09:25")
    departure = json.object().put("departs_at", time("10:40")).finish()
    (pickup, _) = simulate(
      only: [],
      () => tasks.all(
        () => report_stop(mission.dan, 1, id, "leave_ship"),
        () => mission.cora.patch("/ships/{mission.ship}", departure),
      ),
    )

    listed = mission.cora.get("/at-risk").text_at("at_risk.0.reasons.0")
    expect (pickup.status(), listed[..]) is (200, "turned_back") | (409, "unscheduled")
  })
}

// A crew with one ride that's waiting, and one that has gone ashore.
fn set_up_crew(name: Str) -> Customer {
  (cora, crew, spare) = (log_in("cora"), sign_up(name), log_in(name))

  // Vans and drivers serve every crew, so they aren't named for this one.
  driver = add_driver(cora, "driver-{name[..1]}", "north")
  _ = cora.put("/vans/van-{name[..1]}", scenes.van(8))
  ship = add_ship(cora, "Tern")
  ride = ask(crew, ship, 8, "09:00", "14:00")
  _ = confirm(crew, take_ashore_at_once(driver, ride), ride.text_at("return.pickup_at"))
  _ = ask(crew, ship, 2, "15:00", "18:00")

  Customer {
    people: [crew],
    staff: [cora, driver],
    staff_only: ["/at-risk", "/drivers/*", "/places/:code", "/ships/*", "/trips/*", "/vans/*"],
    leavers: [(spare, spare.new_request("POST", "/logout", ""))],
  }
}

test "each route keeps crews apart" with scenarios {
  set_time_limit(5m)

  // A ship's id is meant to work for whoever has been given it, and pooled crews share trips.
  access_test.run(with_port, set_up_crew, [
    :shared_input("POST /rides", "ship"),
    :shared_table("trips"),
  ])
}

// Others can tell that a party has some seats, but nothing that they ask for shows how to reach it.
test "a contact is hidden from other crews, and from drivers who don't have its trip"
    with scenarios {
  set_time_limit(5m)
  two_worlds.run(with_port, worlds => {
    (cora, ann, bo) = (log_in("cora"), sign_up("ann"), sign_up("bo"))
    eve = add_driver(cora, "eve", "south")
    ship = add_ship(cora, "Gull")
    _ = ask(bo, ship, 2, "10:00", "14:00")
    ride = worlds.secretly_either(
      owner: ann,
      outsiders: [bo, eve, anonymous()],
      () => ask(ann, ship, 2, "10:00", "14:00", contact: "Ann, 555-0100"),
      () => ask(ann, ship, 2, "10:00", "14:00", contact: "The bosun, on channel 16"),
    )

    id = ride.text_at("id")
    for outsider in [bo, eve] {
      for action in ["cancel", "back-aboard"] { _ = outsider.post("/rides/{id}/{action}", "") }
      _ = confirm(outsider, id, time("13:25"))
      _ = outsider.post("/trips/1/claim", "")
    }

    worlds.also_get(["/rides/{id}", "/trips/1", "/trips/2"])
  })
}
