// Helpers for the tests that run the real server on a simulated network, disk and clock.
import json
import time as times
import server/scenarios { Reply, TestClient, anonymous, as_user, checkpoint, move_clock, wait }
import ./main

pub fn with_server(scene: fn()) {
  settings = ["COORDINATOR_NAME=cora", "COORDINATOR_PASSWORD=cora password"]
  scenarios.run(main.main, settings: settings, scene)
}

pub fn sign_up(name: Str) -> TestClient {
  as_user(name).with_login(anonymous().post("/join", "name={name}&password={name}+password", :form))
}

pub fn log_in(name: Str) -> TestClient {
  as_user(name)
    .with_login(anonymous().post("/login", "name={name}&password={name}+password", :form))
}

// A time on the day of the scene, which starts at 09:00, as the server writes it.
pub fn time(clock: Str) -> Text { "2027-03-01T{clock}:00.000Z" }

pub fn van(seats: Int) -> Text {
  shift = `{"from":"2027-03-01T08:00:00Z","until":"2027-03-01T22:00:00Z"}`
  "\{\"seats\":{seats},\"shifts\":[{shift}]}"
}

pub fn add_driver(cora: TestClient, name: Str, gate: Str) -> TestClient {
  driver = sign_up(name)
  set_passes(cora, name, [gate])
  driver
}

pub fn set_passes(cora: TestClient, name: Str, gates: [Str]) {
  passes = gates.map(gate => {
    json.object().put("gate", gate).put("valid_until", "2028-01-01T00:00:00Z").finish()
  })

  expect cora.put("/drivers/{name}", "\{\"passes\":[{passes.join(",")}]}").status() == 204
}

// The periods as JSON, as the server writes them.
pub fn periods(hours: [(Str, Str)]) -> Text {
  items = hours.map(((from, until)) => {
    json.object().put("from", time(from)).put("until", time(until)).finish()
  })

  "[{items.join(",")}]"
}

pub fn try_hours(caller: TestClient, name: Str, hours: [(Str, Str)]) -> Reply {
  caller.put("/drivers/{name}/hours", "\{\"hours\":{periods(hours)}}")
}

pub fn set_hours(driver: TestClient, hours: [(Str, Str)]) {
  expect try_hours(driver, driver.name, hours).status() == 204
}

// Adds a ship that sails at 20:00, and returns its id.
pub fn add_ship(cora: TestClient, name: Str, berth: Str = "quay") -> Text {
  ship = json.object().put("name", name).put("berth", berth).put("departs_at", time("20:00"))
  cora.post("/ships", ship.finish()).text_at("id")
}

pub fn set_departure(cora: TestClient, ship: Str, clock: Str) -> Reply {
  cora.patch("/ships/{ship}", json.object().put("departs_at", time(clock)).finish())
}

pub data Mission { cora: TestClient, dan: TestClient, ship: Text }

// Cora coordinates one van with 8 seats, and Dan can drive it to the quay.
pub fn with_mission(scene: fn(Mission)) {
  with_server(() => {
    cora = log_in("cora")
    _ = cora.put("/places/mall", `{"name":"Mall","minutes_to":{"center":10}}`)
    _ = cora.put(
      "/places/quay",
      `{"name":"Quay","gate":"north","minutes_to":{"center":15,"mall":20}}`,
    )
    _ = cora.put("/vans/blue", van(8))
    scene(Mission { cora, dan: add_driver(cora, "dan", "north"), ship: add_ship(cora, "Tern") })
  })
}

// The same, for a scene that signs in by itself.
pub fn with_port(scene: fn()) { with_mission(_ => scene()) }

// Gives Dan both passes. Returns the id of a ship at the pier.
pub fn add_pier(mission: Mission) -> Text {
  pier = `{"name":"Pier","gate":"south","minutes_to":{"center":20,"mall":25,"quay":10}}`
  _ = mission.cora.put("/places/pier", pier)
  set_passes(mission.cora, "dan", ["north", "south"])
  add_ship(mission.cora, "Gull", berth: "pier")
}

// There's a second van, and the scene is also given the id of the ship at the pier.
pub fn with_two_vans(starts_at: Str = "10:00", scene: fn(Mission, Text)) {
  with_mission(mission => {
    _ = mission.cora.put("/vans/red", van(8))
    gull = add_pier(mission)
    if now() < moment(time(starts_at)) { skip_to(starts_at) }
    scene(mission, gull)
  })
}

// The trip for a ride's "outward" or "return" leg, as the coordinator sees it.
pub fn trip_for(mission: Mission, id: Str, leg: Str) -> Reply {
  mission.cora.get("/trips/{mission.cora.get("/rides/{id}").int_at("{leg}.trip")}")
}

// Why a party is on the at-risk list. It's empty if the party isn't there.
pub fn reasons(mission: Mission, id: Str) -> List<Text> {
  var found = List<Text>()
  for entry in json.parse(mission.cora.get("/at-risk").body).at("at_risk").items() {
    if entry.at("ride").at("id").text() == id { found = entry.at("reasons").decode<List<Text>>() }
  }

  found
}

// Checks the times of a party's return, and if there's a `name`, that this driver is down for it.
pub fn expect_return(
  mission: Mission,
  id: Str,
  pickup_at: Str,
  arrives_at: Str,
  name: Str? = none,
) {
  ride = mission.cora.get("/rides/{id}")
  expect ride.text_at("return.pickup_at") == time(pickup_at)
  expect ride.text_at("return.arrives_at") == time(arrives_at)
  if name is some(driver) {
    trip = json.parse(trip_for(mission, id, "return").body)
    expect (trip.at("driver").opt_text() else trip.at("pencilled").opt_text()) == driver
    expect not reasons(mission, id).has("nobody_free")
  }
}

pub fn ask(
  crew: TestClient,
  ship: Str,
  people: Int,
  leave_at: Str,
  back_by: Str,
  contact: Str? = none,
  destination: Str = "mall",
) -> Reply {
  body = json.object()
    .put("ship", ship)
    .put("contact", contact else "{crew.name} on 555-0100")
    .put("people", people)
    .put("destination", destination)
    .put("leave_at", time(leave_at))
    .put("back_by", time(back_by))
  crew.post("/rides", body.finish())
}

// A new member books a ride that leaves at once. Returns the ride's id.
pub fn book(
  crew: Str,
  ship: Str,
  people: Int = 4,
  back_by: Str = "16:00",
  destination: Str = "mall",
) -> Text {
  ask(sign_up(crew), ship, people, "09:00", back_by, destination: destination).text_at("id")
}

// `pickup_at` is a whole time, as the server writes it.
pub fn confirm(crew: TestClient, id: Str, pickup_at: Str) -> Reply {
  crew.post("/rides/{id}/confirm", json.object().put("pickup_at", pickup_at).finish())
}

fn moment(text: Str) -> Moment { times.parse(text) else panic("that isn't a time") }

fn now() -> Moment { Moment.from_ms(checkpoint().at) }

pub fn skip_to(clock: Str) { move_clock(moment(time(clock)) - now()) }

// Lets the minutes pass, each with its replan, while the driver does as the plan says. What's due
// at `clock` itself is left to do.
pub fn drive_until(driver: TestClient, clock: Str) {
  while now() < moment(time(clock)) {
    while take_due_step(driver) {}
    move_clock(now().round_down(1m) + 1m - now())
    wait(3s)
  }
}

// The same, but the driver also does what's due at `clock`.
pub fn drive_through(driver: TestClient, clock: Str) {
  drive_until(driver, clock)
  while take_due_step(driver) {}
}

// Starts a trip that has the driver's name, or reports a stop. Returns false if neither is due.
fn take_due_step(driver: TestClient) -> Bool {
  for trip in json.parse(driver.get("/trips").body).at("trips").items() {
    if (trip.at("driver").opt_text() else trip.at("pencilled").opt_text()) != driver.name {
      continue
    }

    (number, status, stop) =
      (trip.at("number").int(), trip.at("status").text(), trip.at("stops").item(0))
    if status == "planned" and moment(trip.at("departs_at").text()) <= now() {
      set_off(driver, number)
      return true
    }

    if status == "running" and moment(stop.at("at").text()) <= now() {
      reply = report_stop(driver, number, stop.at("ride").text(), stop.at("kind").text())
      expect reply.status() is 200 | 204
      return true
    }
  }

  false
}

pub fn report_stop(
  driver: TestClient,
  trip: Int,
  ride: Str,
  kind: Str,
  no_show: Bool = false,
) -> Reply {
  body = json.object().put("ride", ride).put("kind", kind).put("no_show", no_show)
  driver.post("/trips/{trip}/stops", body.finish())
}

// Reports that this many of a party have left their ship.
pub fn report_count(driver: TestClient, trip: Int, ride: Str, people: Int) -> Reply {
  body = json.object().put("ride", ride).put("kind", "leave_ship").put("people", people)
  driver.post("/trips/{trip}/stops", body.finish())
}

pub fn set_off(driver: TestClient, trip: Int) {
  expect driver.post("/trips/{trip}/claim", "").status() == 200
  expect driver.post("/trips/{trip}/start", "").status() == 200
}

// Has Dan take the scene's first party to the mall, by 10:20. Returns the ride's id.
pub fn take_ashore(mission: Mission, crew: TestClient, people: Int, back_by: Str) -> Text {
  id = ask(crew, mission.ship, people, "10:00", back_by).text_at("id")
  skip_to("09:45")
  set_off(mission.dan, 1)
  skip_to("10:00")
  expect report_stop(mission.dan, 1, id, "leave_ship").status() == 200
  skip_to("10:20")
  expect report_stop(mission.dan, 1, id, "reach_shore").status() == 200
  id
}

// Has the driver take a party that has just `booked` ashore, with no time passing. Returns the
// ride's id.
pub fn take_ashore_at_once(driver: TestClient, booked: Reply) -> Text {
  (id, trip) = (booked.text_at("id"), booked.int_at("outward.trip"))
  set_off(driver, trip)
  for kind in ["leave_ship", "reach_shore"] {
    expect report_stop(driver, trip, id, kind).status() == 200
  }

  id
}

// Checks the list of "rides" or "ships", which has these three, in the order that they were added.
pub fn expect_pages_of_two(cora: TestClient, list: Str, ids: [Text]) {
  first = cora.get("/{list}?limit=2")
  expect first.int_at("{list}.size") == 2
  expect first.text_at("{list}.0.id") == ids[2] and first.text_at("{list}.1.id") == ids[1]

  last = cora.get("/{list}?limit=2&from={first.text_at("next")}")
  expect last.int_at("{list}.size") == 1 and last.text_at("{list}.0.id") == ids[0]
  expect not last.contains(`"next"`)
  for limit in [0, 201] { expect cora.get("/{list}?limit={limit}").status() == 400 }
}

// The rides that an at-risk list has as late, in its order.
pub fn late_rides(listing: Reply) -> List<Text> {
  List
    .filled_by(listing.int_at("at_risk.size"), i => i)
    .filter(i => listing.text_at("at_risk.{i}.reasons.0") == "late_return")
    .map(i => listing.text_at("at_risk.{i}.ride.id"))
}

// Has Dan drive as planned until `clock`, which is just when the party gets back aboard.
pub fn expect_aboard_at(mission: Mission, id: Str, clock: Str) {
  drive_until(mission.dan, clock)
  expect mission.cora.get("/rides/{id}").text_at("status") == "riding_back"
  drive_through(mission.dan, clock)
  expect mission.cora.get("/rides/{id}").text_at("status") == "back_aboard"
}

// Each stop's ride, kind and time, with its trip's number and driver.
pub fn all_stops(mission: Mission) -> Set<List<Text>> {
  var stops = Set<List<Text>>()
  for trip in json.parse(mission.cora.get("/trips").body).at("trips").items() {
    for stop in trip.at("stops").items() {
      own: List<Text> = ["ride", "kind", "at"].map(field => stop.at(field).text())
      stops.add(own + ["{trip.at("number").int()} {trip.at("driver").opt_text() else ""}"])
    }
  }

  stops
}

pub fn expect_conflict(reply: Reply, code: Str) {
  expect reply.status() == 409 and reply.text_at("error") == code
}
