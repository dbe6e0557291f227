// One leg of a ride, and the limits on the times of its stops and of those that are already
// planned.
import ./harbor { PlaceId, center }
import ./schedule { Itineraries, Slot, Waiting, margin, max_delay }
import ./terms { Naming }
import ./timetable { Visit }
import ./trip { Stop, StopKind, Trip }
import ./world { Party, PassEnds, World }

// A hurried return arrives as soon as it can, even if that's late, or after the van's shift.
pub type Purpose = outward | back | hurried_back

// Half of a ride, and what the search for it has to meet.
pub data Leg {
  ride: Text,
  party: Party,
  purpose: Purpose,
  ready_at: Moment,
  deadline: Moment,  // for the party to be aboard again, as far as this search goes
  naming: Naming,
  waiting: read Waiting,
}

// When a search has to have a party aboard by. One that's waiting has no such time.
pub fn deadline_for(world: World, waiting: Waiting, ride: Str) -> Moment {
  if waiting.has(ride) { world.now + forever } else { world.party(ride).deadline }
}

pub fn Leg.end_by(self, slot: Slot) -> Moment {
  if @purpose is :hurried_back { slot.end_by } else { min(slot.end_by, slot.shift_end) }
}

// How far ahead to look for vans and drivers.
pub fn Leg.horizon(self) -> Moment {
  if @purpose is :hurried_back and @naming is :required_by(last) { last } else { @deadline }
}

// Wherever the trip would go with this leg on it.
pub fn Leg.places_with(self, trip: Trip) -> List<PlaceId> {
  Set.of([center, @party.berth, @party.destination] + trip.stops.map(stop => stop.place)).keys()
}

pub fn Leg.stop(self, kind: StopKind, at: Moment) -> Stop {
  Stop { ride: @ride, kind, place: @party.place_of(kind), people: @party.people, at, promised: at }
}

pub type Preference = cheapest | soonest

pub fn Leg.preference(self) -> Preference {
  if @purpose is :hurried_back { :soonest } else { :cheapest }
}

// A stop as the search sees it. Its visit's travel time is filled in once the order is known.
pub data Call { place: PlaceId, visit: Visit }

fn call(place: PlaceId, earliest: Moment, wanted: Moment, latest: Moment, waits: Bool) -> Call {
  Call { place, visit: Visit { travel: 0s, earliest, wanted, latest, waits } }
}

// Keeps the call within its driver's pass, and like a deadline, aims to be a little before that.
pub fn Call.limited_by(self, passes: PassEnds) -> Call {
  end = passes.get(@place) else return self
  Visit { earliest, wanted, latest, waits, .. } = @visit
  call(@place, earliest, min(wanted, end - margin), min(latest, end), waits)
}

// The leg's pickup and its drop-off.
pub fn Leg.calls(self, world: World) -> (Call, Call) {
  Party { berth, destination, stay, .. } = @party
  (ready, deadline, end) = (@ready_at, @deadline, world.now + forever)
  match @purpose {
    :outward => {
      latest = deadline - world.harbor.travel(destination, berth) - stay
      (call(berth, ready, ready, latest, true), call(destination, ready, latest, latest, false))
    }
    :back => (
      call(destination, ready, deadline, deadline, true),
      call(berth, ready, deadline - margin, deadline, false),
    )
    :hurried_back =>
      (call(destination, ready, ready, end, true), call(berth, ready, end, end, false))
  }
}

// How far a planned stop may move to make room. A pickup never gets earlier, since its party
// wouldn't be there. Only a hurried return may use up another party's margin, or the stay of one
// that has left its ship.
pub fn call_for(
  world: World,
  plans: Itineraries,
  stop: Stop,
  purpose: Purpose,
  waiting: Waiting,
) -> Call {
  claim if stop.kind.is_pickup { result.visit.earliest == stop.at }

  // Making room for someone else can't make a party late, or later if it already is.
  claim if stop.kind is :reach_ship and not waiting.has(stop.ride) {
    result.visit.latest <= max(stop.at, world.party(stop.ride).deadline)
  }

  latest = match stop.kind {
    :leave_ship | :leave_shore => stop.promised + max_delay
    :reach_shore => match plans.at(stop.ride, :leave_shore) {
      some(leaves) => {
        party = world.party(stop.ride)
        stay = if purpose is :hurried_back { party.shortest_stay() } else { party.stay }
        min(leaves - stay, stop.promised + max_delay)
      }
      none => if waiting.has(stop.ride) { world.now + forever } else { stop.at }
    }
    :reach_ship => {
      deadline = deadline_for(world, waiting, stop.ride)
      if purpose is :hurried_back {
        deadline
      } else {
        min(deadline - margin, stop.promised + max_delay)
      }
    }
  }

  earliest = if stop.kind.is_pickup { stop.at } else { world.now }
  call(stop.place, earliest, stop.at, max(latest, stop.at), stop.kind.is_pickup)
}

// Times the calls in this order. The last time is the van's arrival at the center.
pub fn time_calls(
  world: World,
  slot: Slot,
  calls: [Call],
  end_by: Moment,
  passes: PassEnds = Map(),
) -> List<Moment>? {
  claim if result is some(times) {
    times.size == calls.size + 1
      and every i, next in calls { next.visit.earliest <= times[i] <= next.visit.latest }
  }

  var visits = List<Visit>(), place = slot.start.place
  visits.reserve(calls.size + 1)
  for done, next in calls {
    invariant visits.size == done and every i in 0..done {
      visits[i].earliest == calls[i].visit.earliest and visits[i].latest == calls[i].visit.latest
    }

    visits.push(Visit { ..next.visit, travel: world.harbor.travel(place, next.place) })
    place = next.place
  }

  home = call(center, world.now, end_by, end_by, false).limited_by(passes)
  visits.push(Visit { ..home.visit, travel: world.harbor.travel(place, center) })
  timetable.times_for(slot.start.at, visits)
}
