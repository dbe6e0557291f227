// The routes by which crews ask for rides and follow them.
import error
import json { Json }
import server/http { Request, Response, SignedIn }
import server/verbs { Verbs }
import ./access
import ./fleet { People }
import ./harbor { Code, Name }
import ./paging { Wanted }
import ./requests
import ./ride { Ride, StayMinutes }
import ./ride_view { RideList, RideView }
import ./state { database }

pub fn add_routes(edit router: http.Router<Text>) {
  router.write("POST /rides", create)
  router.read("GET /rides", list)
  router.read("GET /rides/:id", show)
  router.write("POST /rides/:id/cancel", cancel)
  router.write("POST /rides/:id/confirm", confirm)
  router.write("POST /rides/:id/back-aboard", back_aboard)
}

data RideBody is Json {
  ship: Text,
  contact: Name,
  people: People,
  destination: Code,
  leave_at: Moment? = none,  // as soon as possible
  back_by: Moment,
  min_stay_minutes: StayMinutes = 30,
}

fn create(signed_in: SignedIn<Text>, request: Request, body: RideBody) -> Response {
  RideBody { ship, contact, people, leave_at, back_by, min_stay_minutes, .. } = body
  database.write(request, signed_in, (state, tx) => {
    caller = access.writer(tx)
    berth = error.check_field("ship", state.ships.get(ship), "isn't a known ship").berth
    destination =
      error.check_field("destination", state.harbor().find(body.destination), "isn't a known place")
    error.check(destination != berth, "The destination is the ship's own berth.")
    access.check_quota(state, caller)

    id = tx.new_id()
    ride = Ride {
      requester: caller.id,
      ship,
      contact,
      people,
      destination,
      leave_at: leave_at else tx.now.round_down(1m),
      back_by,
      min_stay_minutes,
    }

    requests.request(edit state, id, ride, tx.now)
    http.json_of(201, ride_view.of(state, caller, id))
  })
}

fn list(signed_in: SignedIn<Text>, request: Request, wanted: Wanted) -> RideList {
  database.read(request, state => ride_view.list(state, access.reader(signed_in), wanted))
}

fn show(signed_in: SignedIn<Text>, request: Request, id: Str) -> RideView {
  caller = access.reader(signed_in)
  database.read(request, state => ride_view.of(state, caller, id))
}

fn cancel(signed_in: SignedIn<Text>, request: Request, id: Str) -> Response {
  database.write(request, signed_in, (state, tx) => {
    caller = access.writer(tx)
    _ = access.ride(state, caller, id)
    requests.cancel(edit state, id, tx.now)
    http.json_of(200, ride_view.of(state, caller, id))
  })
}

data Confirmation is Json { pickup_at: Moment }

fn confirm(signed_in: SignedIn<Text>, request: Request, id: Str, body: Confirmation) -> Response {
  database.write(request, signed_in, (state, tx) => {
    caller = access.writer(tx)
    _ = access.ride(state, caller, id)
    requests.confirm_pickup(edit state, id, body.pickup_at)
    http.json_of(200, ride_view.of(state, caller, id))
  })
}

fn back_aboard(signed_in: SignedIn<Text>, request: Request, id: Str) -> Response {
  database.write(request, signed_in, (state, tx) => {
    caller = access.writer(tx)
    _ = access.ride(state, caller, id)
    requests.end_without_van(edit state, id, tx.now)
    http.json_of(200, ride_view.of(state, caller, id))
  })
}
