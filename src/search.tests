// Sends generated requests to every route, including any that are added later.
import json
import server/access_test { Customer }
import server/request_search
import server/scenarios { TestClient }
import ./scenes {
  add_driver, add_ship, ask, confirm, log_in, report_count, report_stop, set_off, sign_up, time,
  with_port,
}

// This fails if a request breaks a rule in state.stet, causes a panic or gets a 500.
test "no sequence of requests breaks a rule" (seed: request_search.Seed) with scenarios {
  set_time_limit(5m)
  request_search.run(with_port, seed, set_up_crew)
}

// The search spends most of its time looking for a request that works, unless the set-up has sent
// one to each route. And only `people` send its requests, so here the staff are among them.
fn set_up_crew(name: Str) -> Customer {
  (cora, crew, code) = (log_in("cora"), sign_up(name), name[..1])
  _ = log_in(name).post("/logout", "")
  add_berth(cora, code)
  drivers = ["first", "second"].map(nth => add_driver(cora, "{nth}-{code}", code))
  for nth in ["first", "second", "third"] { _ = cora.put("/vans/{nth}-{code}", scenes.van(4)) }
  ship = add_ship(cora, "Tern", berth: code)

  // One party is fetched after a breakdown, but makes its own way back.
  (id, trip) = ask_now(crew, ship, 4)
  set_off(drivers[1], trip)
  _ = report_stop(drivers[1], trip, id, "leave_ship")
  _ = cora.post("/trips/{trip}/breakdown", `{"passengers_at":"mall"}`)
  pickup_at = crew.get("/rides/{id}").text_at("return.pickup_at")
  _ = confirm(crew, id, pickup_at)
  _ = crew.post("/rides/{id}/back-aboard", "")
  _ = crew.post("/rides/{ask_now(crew, ship, 4).0}/cancel", "")
  _ = cora.put("/drivers/{name}", `{"passes":[]}`)
  _ = cora.delete("/drivers/{name}")
  scenes.set_hours(drivers[1], [("08:00", "21:00")])
  _ = drivers[1].get("/drivers/second-{code}/hours")

  // Two parties are on a trip that's under way, and one is on a trip that's due to start.
  (first, running) = ask_now(crew, ship, 2)
  _ = ask_now(crew, ship, 2)
  set_off(drivers[0], running)
  _ = report_count(drivers[0], running, first, 1)
  (_, due) = ask_now(crew, ship, 4)
  _ = drivers[1].post("/trips/{due}/start", "")
  for action in ["claim", "release"] { _ = drivers[1].post("/trips/{due}/{action}", "") }
  _ = cora.patch("/ships/{ship}", json.object().put("departs_at", time("15:00")).finish())
  for path in ["rides", "rides/{first}", "places"] { _ = crew.get("/{path}") }
  for path in ["trips", "trips/{due}", "vans", "drivers", "ships", "at-risk"] {
    _ = cora.get("/{path}")
  }

  Customer { people: [crew, drivers[0], drivers[1], cora] }
}

// Returns the ride's id, and the number of its trip out.
fn ask_now(crew: TestClient, ship: Str, people: Int) -> (Text, Int) {
  ride = ask(crew, ship, people, "09:00", "14:00")
  (ride.text_at("id"), ride.int_at("outward.trip"))
}

// It has a gate of its own, so that no other crew's drivers can take its rides.
fn add_berth(cora: TestClient, code: Str) {
  known = cora.get("/places")
  minutes_to = Map.of(
    List.filled_by(known.int_at("places.size"), i => known.text_at("places.{i}.code")),
    other => (other, 15),
  )
  place = json.object().put("name", "Berth").put("gate", code).put("minutes_to", minutes_to)
  _ = cora.put("/places/{code}", place.finish())
}
