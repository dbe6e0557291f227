// Proves that what a caller is shown doesn't depend on what they may not see. Each function makes a
// reply, changes the secret, and makes the reply again. Nothing calls them. They don't use
// access.stet to say who may see what, or a mistake there would change the rule with the code.
import error
import ./access { Caller }
import ./harbor { Name }
import ./ride { Ride }
import ./ride_view { RideView }
import ./schedule { Schedule }
import ./state { State, coordinator_role }
import ./trip { Trip }
import ./trip_view
import ./world { World }

type Outcome = shown(RideView) | refused(error.Error)

fn look_up(state: State, caller: Caller, id: Str) -> Outcome {
  :shown(ride_view.of(state, caller, id) catch refusal { return :refused(refusal) })
}

// Adding, changing or removing another crew's ride makes no difference to looking up any ride.
pub fn hides_other_rides(
  edit state: State,
  caller: Caller,
  asked_id: Str,
  id: Str,
  other: Ride?,
) -> ProofOnly<Bool> fails nothing {
  claim result

  is_own = state.rides.get(id)?.requester == caller.id or other?.requester == caller.id
  if is_own or caller.role >= coordinator_role { return proof_only(true) }

  before = look_up(state, caller, asked_id)
  if other is some(ride) { state.rides.put(id, ride) } else { state.rides.remove(id) }
  after = look_up(state, caller, asked_id)
  proof_only(identical(before, after))
}

// A party's contact makes no difference to a trip's view, except for a coordinator, or for the
// trip's own driver while they're still registered as one.
pub fn hides_contacts(
  edit state: State,
  world: World,
  schedule: Schedule,
  caller: Caller,
  trip: Trip,
  id: Str,
  contact: Name,
) -> ProofOnly<Bool> fails nothing {
  claim result

  is_its_driver = trip.driver == caller.id and state.drivers.has(caller.id)
  if is_its_driver or caller.role >= coordinator_role { return proof_only(true) }
  ride = state.rides.get(id) else return proof_only(true)

  before = trip_view.of(state, world, schedule, caller, trip)
  state.rides.put(id, Ride { ..ride, contact })
  after = trip_view.of(state, world, schedule, caller, trip)
  proof_only(identical(before, after))
}
