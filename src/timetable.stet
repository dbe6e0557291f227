// Works out when a van makes each of its stops, once their order has been chosen.

pub data Visit {
  travel: Duration,  // from the visit before, or from the start
  earliest: Moment,
  wanted: Moment,
  latest: Moment,
  // Whether the van waits here for the wanted time. It never does to let people out.
  waits: Bool,
}

// Whether a van that sets off at `start` can make these visits at these times.
pub spec fn is_workable(start: Moment, visits: [Visit], times: [Moment]) -> Bool {
  times.size == visits.size and every i in 0..visits.size {
    visits[i].earliest <= times[i] <= visits[i].latest
      and (if i == 0 { start } else { times[i - 1] }) + visits[i].travel <= times[i]
  }
}

// Returns a time for each visit, as near to the wanted one as the others allow.
pub fn times_for(start: Moment, visits: [Visit]) -> List<Moment>? {
  claim if result is some(times) { is_workable(start, visits, times) }

  // It only gives up if there are no such times.
  claim if result is none {
    every times: List<Moment> { not is_workable(start, visits, times) }
  }

  aims = aims_for(visits)
  var times = List<Moment>(), last = start
  for i, visit in visits {
    invariant last == if i == 0 { start } else { times[i - 1] }

    // No workable times are sooner than these, except where the van waits for a time that is safe.
    invariant every other: List<Moment> {
      if i > 0 and is_workable(start, visits, other) { last <= max(other[i - 1], aims[i - 1]) }
    }

    last = max(last + visit.travel, visit.earliest)
    if visit.waits { last = max(last, aims[i]) }
    if last > visit.latest { return none }
    times.push(last)
  }

  times
}

// The last time for each visit that keeps it, and all those after it, from being later than wanted.
fn aims_for(visits: [Visit]) -> List<Moment> {
  claim result.size == visits.size
  claim every i in 0..visits.size { result[i] <= visits[i].latest }
  claim every i in 1..visits.size { result[i - 1] <= result[i] - visits[i].travel }

  var aims = visits.map(visit => min(visit.wanted, visit.latest))
  for i in reverse 1..visits.size { aims[i - 1] = min(aims[i - 1], aims[i] - visits[i].travel) }
  aims
}
