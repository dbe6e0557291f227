// Who may see and do what. A route that's only for coordinators says so by taking a `Staff`.
import error
import server/http { SignedIn }
import server/saved_state { Tx }
import ./fleet { Driver }
import ./ride { Ride }
import ./state { State, coordinator_role }
import ./trip { Trip }

pub data Caller { id: Text, role: Int }

pub fn reader(signed_in: SignedIn<Text>) -> Caller {
  Caller { id: signed_in.id, role: signed_in.role }
}

// A change asks its `tx` who the caller is, since that's who `State.rules` is proved about.
pub fn writer(tx: Tx) -> Caller { Caller { id: tx.user_id, role: tx.role } }

pub fn is_coordinator(caller: Caller) -> Bool { caller.role >= coordinator_role }

// Someone else's ride gets 404, as if it didn't exist.
pub fn ride(state: State, caller: Caller, id: Str) -> Ride {
  claim if succeeds { state.rides.row(id) == result }
  claim succeeds
    == (state.rides.row(id) is some(ride)
      and (ride.requester == caller.id or caller.role >= coordinator_role))

  found = error.found(state.rides.get(id))
  if found.requester != caller.id and not is_coordinator(caller) { fail error.not_found() }
  found
}

// A coordinator asks on behalf of crews who can't, and has no quota.
pub fn check_quota(state: State, caller: Caller) {
  if is_coordinator(caller) { return }
  rides = state.rides.all_with_key(it => it.requester, caller.id).values()
  if rides.size >= 200 or rides.count(each => each.ending is none) >= 10 {
    fail error.conflict("You have asked for too many rides.", code: "over_quota")
  }
}

pub fn check_is_driver(state: State, caller: Caller) {
  if not state.drivers.has(caller.id) { fail error.forbidden(code: "not_a_driver") }
}

// The driver whose hours the caller asks about, with their id. `member` is none for an unknown
// name, which only a coordinator is told.
pub fn driver(state: State, caller: Caller, member: Text?) -> (Text, Driver) {
  claim succeeds
    == (member is some(id)
      and state.drivers.row(id) is not none
      and (id == caller.id or caller.role >= coordinator_role))
  claim if succeeds {
    member == result.0 and state.drivers.row(result.0) == result.1
  }

  if not is_coordinator(caller) {
    check_is_driver(state, caller)
    if member != caller.id { fail error.forbidden(code: "not_your_hours") }
  }

  id = error.found(member)
  (id, error.found(state.drivers.get(id)))
}

pub fn check_sees_trips(state: State, caller: Caller) {
  if not is_coordinator(caller) { check_is_driver(state, caller) }
}

// A driver sees their own trips, and those that nobody has claimed.
pub fn sees_trip(state: State, caller: Caller, trip: Trip) -> Bool {
  runs_trip(state, caller, trip) or (trip.driver is none and state.drivers.has(caller.id))
}

// A coordinator may act for a trip's driver, as when the driver phones in.
pub fn runs_trip(state: State, caller: Caller, trip: Trip) -> Bool {
  is_coordinator(caller) or (trip.driver == caller.id and state.drivers.has(caller.id))
}

pub fn check_runs_trip(state: State, caller: Caller, number: Int) {
  check_sees_trips(state, caller)
  trip = error.found(state.trip(number))
  if not runs_trip(state, caller, trip) { fail error.forbidden(code: "not_your_trip") }
}
