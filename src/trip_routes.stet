// The routes by which drivers claim trips and report on them.
import error
import json { Json }
import server/http { Request, Response, SignedIn, Staff }
import server/verbs { Verbs }
import ./access { Caller }
import ./breakdown
import ./claiming
import ./fleet { People }
import ./harbor { Code }
import ./head_count
import ./reports
import ./starting
import ./state { State, database }
import ./trip { StopKind }
import ./trip_view { TripView }

pub fn add_routes(edit router: http.Router<Text>) {
  router.read("GET /trips", list)
  router.read("GET /trips/:number", show)
  router.write("POST /trips/:number/claim", claim_trip)
  router.write("POST /trips/:number/release", release)
  router.write("POST /trips/:number/start", start)
  router.write("POST /trips/:number/stops", report)
  router.write("POST /trips/:number/breakdown", break_down)
}

data TripList is Json { trips: List<TripView> }

fn list(signed_in: SignedIn<Text>, request: Request) -> TripList {
  caller = access.reader(signed_in)
  now = Clock.now()
  database.read(request, state => {
    access.check_sees_trips(state, caller)
    (world, schedule) = (state.world(now), state.schedule())
    trips = schedule.trips.filter(trip => access.sees_trip(state, caller, trip))
    TripList { trips: trips.map(trip => trip_view.of(state, world, schedule, caller, trip)) }
  })
}

fn show(signed_in: SignedIn<Text>, request: Request, number: Int) -> TripView {
  caller = access.reader(signed_in)
  now = Clock.now()
  database.read(request, state => {
    access.check_sees_trips(state, caller)
    trip = error.found(state.trip(number))
    if not access.sees_trip(state, caller, trip) { fail error.not_found() }
    trip_view.of(state, state.world(now), state.schedule(), caller, trip)
  })
}

// The trip as it is after a change, or 204 if the change has ended it.
fn respond(state: State, caller: Caller, number: Int, now: Moment) -> Response {
  trip = state.trip(number) else return http.empty(204)
  http.json_of(200, trip_view.of(state, state.world(now), state.schedule(), caller, trip))
}

fn claim_trip(signed_in: SignedIn<Text>, request: Request, number: Int) -> Response {
  database.write(request, signed_in, (state, tx) => {
    caller = access.writer(tx)
    access.check_is_driver(state, caller)
    claiming.claim_trip(edit state, number, caller.id, tx.now)
    respond(state, caller, number, tx.now)
  })
}

fn release(signed_in: SignedIn<Text>, request: Request, number: Int) -> Response {
  database.write(request, signed_in, (state, tx) => {
    caller = access.writer(tx)
    access.check_runs_trip(state, caller, number)
    claiming.release(edit state, number, tx.now)
    respond(state, caller, number, tx.now)
  })
}

fn start(signed_in: SignedIn<Text>, request: Request, number: Int) -> Response {
  database.write(request, signed_in, (state, tx) => {
    caller = access.writer(tx)
    access.check_runs_trip(state, caller, number)
    starting.start(edit state, number, tx.now)
    respond(state, caller, number, tx.now)
  })
}

// A stop is named by its ride and kind, since its position may have changed since the driver
// looked.
data Report is Json { ride: Text, kind: StopKind, no_show: Bool = false, people: People? = none }
  where people is none or (kind is :leave_ship and not no_show),
    "can only have `people` for a party that leaves its ship"

fn report(signed_in: SignedIn<Text>, request: Request, number: Int, body: Report) -> Response {
  database.write(request, signed_in, (state, tx) => {
    caller = access.writer(tx)
    access.check_runs_trip(state, caller, number)
    if body.people is some(people) {
      head_count.record(edit state, number, body.ride, people, tx.now)
    } else if body.no_show {
      reports.no_show(edit state, number, body.ride, body.kind, tx.now)
    } else {
      reports.stop_made(edit state, number, body.ride, body.kind, tx.now)
    }

    respond(state, caller, number, tx.now)
  })
}

data Breakdown is Json { passengers_at: Code }

fn break_down(caller: Staff<Text>, request: Request, number: Int, body: Breakdown) -> Response {
  database.write(request, caller, (state, tx) => {
    place = state.harbor().find(body.passengers_at)
    passengers_at = error.check_field("passengers_at", place, "isn't a known place")
    breakdown.break_down(edit state, number, passengers_at, tx.now)
    http.empty(204)
  })
}
