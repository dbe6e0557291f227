// The routes by which drivers claim trips and report on them.
import error
import json { Json }
import server/http { Request, Response, SignedIn, Staff }
import server/verbs { Verbs }
import ./access { Caller }
import ./dispatch
import ./harbor { Code }
import ./schedule { Schedule }
import ./state { State, database }
import ./trip { StopKind, Trip }
import ./world { World }

pub fn add_routes(edit router: http.Router<Text>) {
  router.read("GET /trips", list)
  router.read("GET /trips/:number", show)
  router.write("POST /trips/:number/claim", claim_trip)
  router.write("POST /trips/:number/release", release)
  router.write("POST /trips/:number/start", start)
  router.write("POST /trips/:number/stops", report)
  router.write("POST /trips/:number/breakdown", break_down)
}

data StopView is Json {
  ride: Text,
  kind: StopKind,
  place: Text,
  gate: Text?,
  at: Moment,
  people: Int,
  ship: Text,
  contact: Text?,  // only for the trip's driver and the coordinators
}

data TripView is Json {
  number: Int,
  status: Text,
  van: Text,
  driver: Text?,
  can_claim: Bool,
  fetches_party_ashore: Bool,
  departs_at: Moment,
  ends_at: Moment,
  aboard: Int,
  stops: List<StopView>,
}

fn view(state: State, world: World, schedule: Schedule, caller: Caller, trip: Trip) -> TripView {
  stops = trip.stops.map(stop => {
    ride = state.rides.get(stop.ride) else panic("only open rides are planned")
    place = world.harbor.places[stop.place]
    StopView {
      ride: stop.ride,
      kind: stop.kind,
      place: place.code,
      gate: place.gate,
      at: stop.at,
      people: stop.people,
      ship: state.ship_of(ride).name,
      contact: if access.runs_trip(state, caller, trip) { ride.contact } else { none },
    }
  })

  TripView {
    number: trip.number,
    status: match trip.phase {
      :planned => "planned"
      :running(_) => "running"
      :heading_home => "heading_home"
    },
    van: trip.van,
    driver: state.driver_name(trip),
    can_claim: dispatch.claim_refusal(world, schedule, trip, caller.id) is none,
    fetches_party_ashore: world.serves_party_ashore(trip),
    departs_at: trip.departs_at,
    ends_at: trip.ends_at,
    aboard: trip.aboard,
    stops,
  }
}

data TripList is Json { trips: List<TripView> }

fn list(signed_in: SignedIn<Text>, request: Request) -> TripList {
  caller = access.reader(signed_in)
  now = Clock.now()
  database.read(request, state => {
    access.check_sees_trips(state, caller)
    (world, schedule) = (state.world(now), state.schedule())
    trips = schedule.trips.filter(trip => access.sees_trip(state, caller, trip))
    TripList { trips: trips.map(trip => view(state, world, schedule, caller, trip)) }
  })
}

fn show(signed_in: SignedIn<Text>, request: Request, number: Int) -> TripView {
  caller = access.reader(signed_in)
  now = Clock.now()
  database.read(request, state => {
    access.check_sees_trips(state, caller)
    trip = error.found(state.trip(number))
    if not access.sees_trip(state, caller, trip) { fail error.not_found() }
    view(state, state.world(now), state.schedule(), caller, trip)
  })
}

// The trip as it is after a change, or 204 if the change has ended it.
fn respond(state: State, caller: Caller, number: Int, now: Moment) -> Response {
  trip = state.trip(number) else return http.empty(204)
  http.json_of(200, view(state, state.world(now), state.schedule(), caller, trip))
}

fn claim_trip(signed_in: SignedIn<Text>, request: Request, number: Int) -> Response {
  database.write(request, signed_in, (state, tx) => {
    caller = access.writer(tx)
    access.check_is_driver(state, caller)
    dispatch.claim_trip(edit state, number, caller.id, tx.now)
    respond(state, caller, number, tx.now)
  })
}

fn release(signed_in: SignedIn<Text>, request: Request, number: Int) -> Response {
  database.write(request, signed_in, (state, tx) => {
    caller = access.writer(tx)
    access.check_runs_trip(state, caller, number)
    dispatch.release(edit state, number, tx.now)
    respond(state, caller, number, tx.now)
  })
}

fn start(signed_in: SignedIn<Text>, request: Request, number: Int) -> Response {
  database.write(request, signed_in, (state, tx) => {
    caller = access.writer(tx)
    access.check_runs_trip(state, caller, number)
    dispatch.start(edit state, number, tx.now)
    respond(state, caller, number, tx.now)
  })
}

// A stop is named by its ride and kind, since its position may have changed since the driver
// looked.
data Report is Json { ride: Text, kind: StopKind, no_show: Bool = false }

fn report(signed_in: SignedIn<Text>, request: Request, number: Int, body: Report) -> Response {
  database.write(request, signed_in, (state, tx) => {
    caller = access.writer(tx)
    access.check_runs_trip(state, caller, number)
    dispatch.report(edit state, number, body.ride, body.kind, body.no_show, tx.now)
    respond(state, caller, number, tx.now)
  })
}

data Breakdown is Json { passengers_at: Code }

fn break_down(caller: Staff<Text>, request: Request, number: Int, body: Breakdown) -> Response {
  database.write(request, caller, (state, tx) => {
    place = state.harbor().find(body.passengers_at)
    passengers_at = error.check_field("passengers_at", place, "isn't a known place")
    dispatch.break_down(edit state, number, passengers_at, tx.now)
    http.empty(204)
  })
}
