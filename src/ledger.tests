// Plays random days through the routes alone, and checks what they show against a ledger of what
// was asked for and reported. It shares no code with the server, so it would notice a route that
// saves or shows the wrong thing.
import json { Json }
import random { Rng }
import time
import server/scenarios { Reply, TestClient, checkpoint, kill, move_clock, start }
import ./scenes { add_driver, add_ship, report_count, report_stop, sign_up, van, with_mission }

data ShownStop is Json { ride: Text, kind: Text, gate: Text?, at: Moment, people: Int }

data ShownTrip is Json {
  number: Int,
  status: Text,
  van: Text,
  driver: Text?,
  pencilled: Text?,
  departs_at: Moment,
  ends_at: Moment,
  aboard: Int,
  stops: List<ShownStop>,
}

data ShownTrips is Json { trips: List<ShownTrip> }
data ShownRide is Json { id: Text, people: Int, booked_people: Int? }
data ShownRides is Json { rides: List<ShownRide> }
data ShownRisk is Json { reasons: List<Text>, ride: ShownRide }
data ShownRisks is Json { at_risk: List<ShownRisk> }

fn return_pickup(trips: [ShownTrip], id: Str) -> Moment? {
  stops = trips.flat_map(trip => trip.stops)
  stops.first_where(stop => stop.ride == id and stop.kind == "leave_shore")?.at
}

type Whereabouts = on_ship | in_van(Int) | ashore | back_aboard

data Entry {
  ship: Text,
  people: Int,
  booked: Int,
  back_by: Moment,
  told: Moment,  // when the party believes that it will be fetched
  whereabouts: Whereabouts = :on_ship,
}

type Ledger {
  cora: TestClient,
  drivers: Map<Text, TestClient>,
  has_pass: Set<Text>,
  hours: Map<Text, (Moment, Moment)> = Map(),  // by driver, once they're set
  seats: Map<Text, Int> = Map(),
  departures: Map<Text, Moment> = Map(),  // by ship
  rides: Map<Text, Entry> = Map(),
}

fn now() -> Moment { Moment.from_ms(checkpoint().at) }

// Returns whether the server agreed. It may refuse, but it mustn't break.
fn is_done(reply: Reply) -> Bool {
  expect reply.status() is 200 | 201 | 204 | 409
  reply.status() != 409
}

// The replan of each minute may have given the trip up since the driver looked.
fn Ledger.is_done_on(self, trip: ShownTrip, reply: Reply) -> Bool {
  if reply.status() != 404 { return is_done(reply) }
  expect not @trips().any(other => other.number == trip.number)
  false
}

fn Ledger.trips(self) -> List<ShownTrip> { json.decode<ShownTrips>(@cora.get("/trips").body).trips }

fn Ledger.ride(self, id: Str) -> Entry { @rides.get(id) else panic("nobody asked for this ride") }

fn Ledger.ask(edit self, edit rng: Rng, crew: TestClient) {
  ship = rng.choice(@departures.keys()) else panic("there are ships")
  (people, back_by) = (1 + rng.below(5), now() + 1m * (80 + rng.below(120)))
  body = json.object()
    .put("ship", ship)
    .put("contact", "A crew")
    .put("people", people)
    .put("destination", "mall")
    .put("back_by", "{back_by}")
  reply = crew.post("/rides", body.finish())
  if not is_done(reply) { return }
  told = time.parse(reply.text_at("return.pickup_at")) else panic("that isn't a time")
  @rides[reply.text_at("id")] = Entry { ship, people, booked: people, back_by, told }
}

// Any party that has a return to wait for can confirm its time, wherever it is.
fn Ledger.confirm(edit self, edit rng: Rng, crew: TestClient) {
  id = rng.choice(@rides.keys()) else return
  told = return_pickup(@trips(), id) else return
  if is_done(scenes.confirm(crew, id, "{told}")) {
    @rides[id] = Entry { ..@ride(id), told }
  } else {
    expect return_pickup(@trips(), id) != told
  }
}

fn Ledger.move_departure(edit self, ship: Str, departs_at: Moment) {
  expect is_done(
    @cora.patch("/ships/{ship}", json.object().put("departs_at", "{departs_at}").finish())
  )
  @departures[ship] = departs_at
}

fn Ledger.set_van(edit self, code: Str, seats: Int) {
  if is_done(@cora.put("/vans/{code}", van(seats))) { @seats[code] = seats }
}

// Gives Eve her pass for the quay, or takes it away.
fn Ledger.toggle_pass(edit self) {
  if not @has_pass.swap_remove("eve") { @has_pass.add("eve") }
  gate = if @has_pass.has("eve") { "north" } else { "south" }
  pass = json.object().put("gate", gate).put("valid_until", "2028-01-01T00:00:00Z").finish()
  expect is_done(@cora.put("/drivers/eve", "\{\"passes\":[{pass}]}"))
}

// Eve comes and goes, and now and then Dan does too.
fn Ledger.set_hours(edit self, edit rng: Rng) {
  name = if rng.below(4) == 0 { "dan" } else { "eve" }
  from = now().round_down(1m) + 1m * (rng.below(90) - 60)
  until = from + 1m * (60 + rng.below(600))
  period = json.object().put("from", "{from}").put("until", "{until}").finish()
  driver = @drivers.get(name) else panic("it's one of ours")
  expect driver.put("/drivers/{name}/hours", "\{\"hours\":[{period}]}").status() == 204
  @hours[name] = (from, until)
}

fn ShownTrip.name(self) -> Text? { copy @driver else copy @pencilled }

// Whoever is pencilled for a trip, or is down for one with a party on its ship, can drive it.
fn Ledger.check_name(self, trips: [ShownTrip], trip: ShownTrip) {
  is_for_ship = trip.stops.any(stop => @ride(stop.ride).whereabouts is :on_ship)
  if not is_for_ship and trip.pencilled is none { return }
  name = trip.name() else panic("a party on its ship has a driver for each leg")
  expect @has_pass.has(name) or trip.stops.all(stop => stop.gate is none)
  if @hours.get(name) is some((from, until)) {
    expect trip.ends_at <= until and (from <= trip.departs_at or trip.status != "planned")
  }

  expect trips.count(other => {
    other.name() == name and other.departs_at < trip.ends_at and trip.departs_at < other.ends_at
  }) == 1
}

fn ShownTrip.next_due(self) -> Moment {
  if @status == "planned" { @departs_at } else { @stops[0].at }
}

// Takes the next step that's due on any trip, on time or a little late.
fn Ledger.drive(edit self, edit rng: Rng, counts_heads: Bool) {
  trip =
    @trips().filter(each => not each.stops.is_empty()).min_by(each => each.next_due()) else return
  name = trip.driver else (rng.choice(@drivers.keys()) else panic("there are drivers"))
  driver = @drivers.get(name) else panic("it's one of ours")
  if trip.driver is none {
    if not @is_done_on(trip, driver.post("/trips/{trip.number}/claim", "")) { move_clock(5m) }
    return
  }

  move_clock(max(trip.next_due() - now(), 0s) + if rng.below(4) == 0 { 3m } else { 0s })
  if trip.status == "planned" {
    if not @is_done_on(trip, driver.post("/trips/{trip.number}/start", "")) { move_clock(5m) }
    return
  }

  stop = trip.stops[0]
  var people = @ride(stop.ride).people
  reply = if counts_heads and stop.kind == "leave_ship" {
    people = 1 + rng.below(7)
    report_count(driver, trip.number, stop.ride, people)
  } else {
    report_stop(driver, trip.number, stop.ride, stop.kind)
  }

  if not @is_done_on(trip, reply) { return }
  whereabouts: Whereabouts = match stop.kind {
    "reach_shore" => :ashore
    "reach_ship" => :back_aboard
    else => :in_van(trip.number)
  }

  @rides[stop.ride] = Entry { ..@ride(stop.ride), people, whereabouts }
  if stop.kind == "leave_ship" { expect @is_back_in_time(@trips(), stop.ride) }
}

fn Ledger.is_back_in_time(self, trips: [ShownTrip], id: Str) -> Bool {
  ride = @ride(id)
  deadline = min(ride.back_by, (@departures.get(ride.ship) else panic("it's our ship")) - 1h)
  trips.any(
    trip => trip.stops.any(
      stop => stop.ride == id and stop.kind == "reach_ship" and stop.at <= deadline
    )
  )
}

fn Ledger.check(self) {
  trips = @trips()
  for trip in trips {
    @check_name(trips, trip)
    seats = @seats.get(trip.van) else panic("it's our van")
    var aboard = @rides.values()
      .filter(ride => ride.whereabouts == :in_van(trip.number))
      .sum(ride => ride.people)
    expect trip.aboard == aboard and aboard <= seats
    for stop in trip.stops {
      people = @ride(stop.ride).people
      expect stop.people == people
      aboard += if stop.kind.starts_with("leave") { people } else { -people }
      expect aboard <= seats
      if stop.kind == "leave_ship" { expect @is_back_in_time(trips, stop.ride) }
      if trip.status == "planned" and trip.driver is some(name) and stop.gate is not none {
        expect @has_pass.has(name)
      }
    }
  }

  // If a replan has come between the two reads, they have to be made again.
  at_risk = @cora.get("/at-risk")
  if @trips() != trips { return @check() }
  listed = json.decode<ShownRisks>(at_risk.body).at_risk.map(each => each.ride)
  for shown in listed + json.decode<ShownRides>(@cora.get("/rides?limit=200").body).rides {
    Entry { people, booked, .. } = @ride(shown.id)
    expect shown.people == people
    expect shown.booked_people == if booked == people { none } else { some(booked) }
  }

  for id, ride in @rides {
    if ride.whereabouts is :in_van(_) | :ashore {
      expect @is_back_in_time(trips, id) or at_risk.contains(id)
    }

    reasons = json.decode<ShownRisks>(at_risk.body).at_risk
      .filter(each => each.ride.id == id)
      .flat_map(each => each.reasons)
    expect reasons.has("nobody_free")
      == trips.any(trip => trip.name() is none and trip.stops.any(stop => stop.ride == id))
    if return_pickup(trips, id) is some(pickup) and pickup < ride.told {
      expect reasons.has("pickup_moved_up")
    }
  }
}

// Returns how many parties were brought back.
fn play(
  mission: scenes.Mission,
  seed: u64,
  has_hours: Bool = false,
  counts_heads: Bool = false,
) -> Int {
  drivers: Map<Text, TestClient> =
    Map.of_pairs([("dan", mission.dan), ("eve", add_driver(mission.cora, "eve", "north"))])
  var ledger = Ledger { cora: mission.cora, drivers, has_pass: Set.of(drivers.keys()) }

  // Confirmations change no plan, so they're drawn apart from the day's events.
  var rng = random.new(seed), whims = random.new(~seed)
  crew = sign_up("ann")
  for code in ["blue", "red"] { ledger.set_van(code, 6) }
  for ship in [mission.ship, add_ship(mission.cora, "Gull")] {
    ledger.move_departure(ship, now() + 10h)
  }

  for _ in 0..150 {
    match rng.below(40) {
      0..=5 => ledger.ask(edit rng, crew)
      6..=7 => {
        ship = ledger.departures.keys()[rng.below(2)]
        ledger.move_departure(
          ship,
          now() + if rng.below(2) == 0 { 1m * (70 + rng.below(60)) } else { 10h },
        )
      }
      8 => ledger.set_van(if rng.below(2) == 0 { "blue" } else { "red" }, 3 + rng.below(5))
      9 => ledger.toggle_pass()
      10 => {
        kill()
        start([])
      }
      11..=12 if has_hours => ledger.set_hours(edit rng)
      else => ledger.drive(edit rng, counts_heads)
    }

    ledger.check()
    if whims.below(10) == 0 { ledger.confirm(edit whims, crew) }
  }

  ledger.rides.count((_, ride) => ride.whereabouts is :back_aboard)
}

test "what the routes show agrees with the ledger all day" (
  seed: u64,
  has_hours: Bool,
  counts_heads: Bool,
) with scenarios {
  set_time_limit(2m)
  with_mission(mission => { _ = play(mission, seed, has_hours, counts_heads) })
}

test "the ledger's days bring parties back" with scenarios {
  seed = each(1, 2, 3)
  with_mission(mission => { expect play(mission, u64(seed)) >= 3 })
}
