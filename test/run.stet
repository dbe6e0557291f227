// Runs the built server at its limits: 100 places, 20 vans and 200 open rides. Half of the parties
// are taken ashore, with more or fewer than they booked, and then their ship's departure moves up.
// One more is turned back, and then most of the drivers leave. There are 60 volunteers, and
// slow/limits.sh has as many as there may be.
//
// It's run in an empty folder, with the program's path in PROGRAM, a free port in PORT, and its
// address in URL.
import exec
import json
import settings
import tasks
import web

// Starts the server, and waits until it says that it's ready.
fn start() -> exec.Child {
  program = settings.program("PROGRAM") else panic("PROGRAM isn't set")
  coordinator: List<exec.EnvVar> = [
    exec.EnvVar { name: "COORDINATOR_NAME", value: "cora" },
    exec.EnvVar { name: "COORDINATOR_PASSWORD", value: "a long password" },
  ]

  options = exec.Start {
    output: :pipe,
    error: :inherit,
    settings: coordinator,
    overrides: exec.any_environment(),
  }

  :started(server) = exec.start(program, options) else panic("the server didn't start")
  if Exec.stream(server, :output)?.next() is none { panic("the server didn't start") }
  server
}

// Fails unless the reply is a success.
fn send(api: web.Client, method: Str, path: Url, body: Str = "\{}") -> json.Doc {
  reply = api.request(path, web.Request { method, body: :bytes("application/json", body) })
  json.parse(if reply.body.is_empty() { "null".bytes } else { reply.body })
}

fn get(api: web.Client, path: Url) -> json.Doc { json.parse(api.get(path).body) }

fn from_now(wait: Duration) -> Text { "{Clock.now() + wait}" }

fn set_up(api: web.Client) {
  for i in 1..100 {
    var times = Map<Text, Int>()
    for other in 0..i {
      times[if other == 0 { "center" } else { "p{other}" }] = 3 + (i * other) % 4
    }

    place = json.object().put("name", "Place {i}").put("minutes_to", times)
    _ = send(
      api,
      "PUT",
      "/places/p{i}",
      (if i <= 2 { place.put("gate", "main") } else { place }).finish(),
    )
  }

  shifts = List.filled_by(100, day => {
    json.object()
      .put("from", from_now(24h * day - 1h))
      .put("until", from_now(24h * day + 22h))
      .finish()
  })

  van = "\{\"seats\":8,\"shifts\":[{shifts.join(",")}]}"
  for i in 0..20 { _ = send(api, "PUT", "/vans/v{i}", van) }
  _ = send(
    api,
    "PUT",
    "/drivers/cora",
    `{"passes":[{"gate":"main","valid_until":"2200-01-01T00:00:00Z"}]}`,
  )
}

// The last `regulars` volunteers can come all day. The others' periods are too short for most
// trips.
const regulars = 20

fn add_volunteers(api: web.Client, volunteers: Int) {
  passes = List.filled_by(30, i => {
    gate = if i == 29 { "main" } else { "gate-{i}" }
    json.object().put("gate", gate).put("valid_until", "2200-01-01T00:00:00Z").finish()
  })

  for i in 0..volunteers {
    account = json.object().put("name", "driver-{i}").put("password", "a long password")
    _ = send(api, "POST", "/join", account.finish())
    _ = send(api, "PUT", "/drivers/driver-{i}", "\{\"passes\":[{passes.join(",")}]}")
    periods = List.filled_by(100, nth => {
      from = if i < volunteers - regulars { 1m * (30 * nth + i % 30) } else { 24h * nth - 1h }
      until = from + if i < volunteers - regulars { 1m * (4 + (i + nth) % 7) } else { 23h }
      json.object().put("from", from_now(from)).put("until", from_now(until)).finish()
    })

    set_hours(api, "driver-{i}", periods)
  }
}

fn set_hours(api: web.Client, name: Str, periods: [Text]) {
  _ = send(api, "PUT", "/drivers/{name}/hours", "\{\"hours\":[{periods.join(",")}]}")
}

fn add_ship(api: web.Client, berth: Str) -> Text {
  ship = json.object().put("name", "Tern").put("berth", berth).put("departs_at", from_now(12h))
  send(api, "POST", "/ships", ship.finish()).at("id").text()
}

fn ask(api: web.Client, ship: Str, i: Int) -> json.Doc {
  ride = json.object()
    .put("ship", ship)
    .put("contact", "c".repeat(200))
    .put("people", 1 + i % 5)
    .put("destination", "p{3 + i % 97}")
    .put("back_by", from_now(6h + 1m * i))
  send(api, "POST", "/rides", ride.finish())
}

// Returns the ride's id. A party of five turns out to be one, and any other has one more.
fn drive(api: web.Client, ride: json.Doc, stops: [Str]) -> Text {
  (id, trip) = (ride.at("id").text(), ride.at("outward").at("trip").int())
  _ = send(api, "POST", "/trips/{trip}/claim")
  _ = send(api, "POST", "/trips/{trip}/start")
  for kind in stops {
    var report = json.object().put("ride", id).put("kind", kind)
    if kind == "leave_ship" {
      report = report.put("people", 1 + ride.at("people").int() % 5)
    }

    _ = send(api, "POST", "/trips/{trip}/stops", report.finish())
  }

  id
}

// The rides that are listed for this reason, by id.
fn at_risk(listing: json.Doc, reason: Str) -> Set<Text> {
  var rides = Set<Text>()
  for entry in listing.at("at_risk").items() {
    for each in entry.at("reasons").items() {
      if each.text() == reason { rides.add(entry.at("ride").at("id").text()) }
    }
  }

  rides
}

// Whether just these rides are listed as late, apart from the one that was `turned` back. Nobody
// reports its arrival, so it becomes late when the minute turns, and has to be listed so from then.
fn has_just_these_late(listing: json.Doc, take late: Set<Text>, turned: Str) -> Bool {
  if at_risk(listing, "turned_back").keys() != [turned] { return false }
  for entry in listing.at("at_risk").items() {
    ride = entry.at("ride")
    if ride.at("id").text() == turned
        and ride.at("return").at("arrives_at").decode<Moment>()
          > ride.at("deadline").decode<Moment>() {
      late.add(turned)
    }
  }

  at_risk(listing, "late_return") == late
}

fn main() {
  url = settings.url("URL") else panic("URL isn't set")
  var api = web.Client { site: web.site(url) }, server = start()
  login = send(api, "POST", "/login", `{"name":"cora","password":"a long password"}`)
  api.auth = web.bearer_from_secret(login.at("token").text(), url)
  set_up(api)
  volunteers = settings.int("VOLUNTEERS", regulars, 499) else 60
  add_volunteers(api, volunteers)

  (leaving, staying) = (add_ship(api, "p1"), add_ship(api, "p2"))
  var ashore = Set<Text>()
  for i in 0..100 {
    ashore.add(drive(api, ask(api, leaving, i), ["leave_ship", "reach_shore"]))
  }

  hasty = add_ship(api, "p1")
  turned = drive(api, ask(api, hasty, 100), ["leave_ship"])
  for i in 101..200 { _ = ask(api, staying, i) }

  // Its van has only just left, and going on would take at least 7 minutes.
  soon = json.object().put("departs_at", from_now(1h)).finish()
  if at_risk(send(api, "PATCH", "/ships/{hasty}", soon), "turned_back").keys() != [turned] {
    panic("the party wasn't turned back")
  }

  // With 90 minutes to go everyone can be fetched. With none, they're late, but are still fetched.
  for (time_left, late) in [(90m, Set<Text>()), (0m, ashore)] {
    began = Clock.monotonic()
    departure = json.object().put("departs_at", from_now(1h + time_left)).finish()
    moved = send(api, "PATCH", "/ships/{leaving}", departure)
    Console.print("replanned in {Clock.monotonic() - began}")
    if not at_risk(moved, "no_return").is_empty() { panic("a party has no return") }
    if not has_just_these_late(moved, copy late, turned) { panic("the wrong parties are late") }
  }

  // With an hour to go and one regular left, some parties have nobody to fetch them.
  _ = send(api, "PATCH", "/ships/{leaving}", json.object().put("departs_at", from_now(2h)).finish())
  began = Clock.monotonic()
  set_hours(api, "cora", [])
  for i in volunteers - regulars + 1..volunteers { set_hours(api, "driver-{i}", []) }
  Console.print("lost {regulars} drivers in {Clock.monotonic() - began}")
  stranded = at_risk(get(api, "/at-risk"), "nobody_free").size
  if stranded == 0 or stranded == 100 { panic("{stranded} parties have nobody to fetch them") }
  _ = send(api, "PATCH", "/ships/{leaving}", json.object().put("departs_at", from_now(1h)).finish())

  // The plan is really on the disk.
  _ = exec.stop(server, :kill, 0s)
  if settings.bool("RESTARTS_NEXT_MINUTE") else false {
    now = Clock.now()
    _ = tasks.sleep(now.round_down(1m) + 1m - now)
  }

  server = start()
  if not has_just_these_late(get(api, "/at-risk"), ashore, turned) { panic("the plan is lost") }
  for path in ["places", "vans", "drivers", "ships", "trips"] { _ = get(api, "/{path}") }
  _ = get(api, "/rides?limit=200")
  if exec.stop(server, :term, 10s) is not :exited(0) { panic("the server didn't stop cleanly") }
}
