// Serves the parties ashore when the vans could make more returns than there are drivers for. Only
// a return with a name counts here. The parties that are left get theirs last, with what's spare.
import ./ashore_first
import ./booking
import ./give_way
import ./rebooking { rebooked, without_returns }
import ./relief
import ./repair
import ./schedule { Schedule }
import ./staffing
import ./terms { Terms, could_catch_ship }
import ./triage { Queue }
import ./trip { Trip }
import ./trouble { in_trouble, is_improvement, shortfall }
import ./world { World }

// With more parties ashore than this, trying other orders for them would take too long.
const max_parties_reordered = 40

// `by_vans` is the rescue of `before` that went by the vans, and has left some returns with no
// name. The parties that were `unnamed` had none before this replan either.
pub fn by_drivers(world: World, before: Schedule, by_vans: Schedule, unnamed: [Text]) -> Schedule {
  terms = Terms.by_drivers(world)
  staffed = relief.with_drivers(world, staffing.without_nameless_legs(world, before))
  start = worth_keeping(world, terms, staffed)
  var best = with_named_returns(world, terms, start)

  // Those weren't really in time, so a driver who has come free goes to them by precedence.
  troubled = in_trouble(world, start) + unnamed
  if unnamed.any(ride => start.return_trip(ride) is not none)
      and not shortfall(world, best).missing_ship.is_empty() {
    attempt = with_named_returns(world, terms, without_returns(world, start, unnamed))
    if is_improvement(world, attempt, troubled, best) { best = attempt }
  }

  // The rescue by vans may have made a better start.
  driven = worth_keeping(world, terms, by_vans)
  if is_improvement(world, driven, troubled, best) {
    best = with_named_returns(world, terms, driven)
  }

  if by_vans.named().trips == best.trips { return by_vans }
  with_nameless_returns(world, best, before)
}

// Leaves out the returns that have no name, or that are too late for their name to count.
fn worth_keeping(world: World, terms: Terms, schedule: Schedule) -> Schedule {
  plans = schedule.itineraries()
  too_late: List<Text> = world.parties.filter_map((ride, _) => {
    if terms.naming(ride) is :required_by(last) and (try plans.arrival(ride)) > last {
      ride
    } else {
      none
    }
  })

  staffing.named_only(world, without_returns(world, schedule, too_late))
}

// Parties on ships only give way if that helps, and no more of them once nobody is in trouble.
fn with_named_returns(world: World, terms: Terms, schedule: Schedule) -> Schedule {
  troubled = in_trouble(world, schedule)
  if troubled.is_empty() { return schedule }

  var best = copy schedule
  _ = give_way.as_needed(
    world,
    schedule,
    search: bare => {
      found = rebooked_within_limit(world, terms, bare)
      if found == bare { none } else { found }
    },
    is_enough: found => {
      attempt = staffing.named_only(world, found)
      if is_improvement(world, attempt, troubled, best) { best = attempt }
      in_trouble(world, best).is_empty()
    },
  )

  attempt = staffing.named_only(world, ashore_first.one_at_a_time(world, terms, best))
  if is_improvement(world, attempt, in_trouble(world, best), best) { attempt } else { best }
}

fn rebooked_within_limit(world: World, terms: Terms, schedule: Schedule) -> Schedule {
  if world.parties.values().count(party => party.has_left()) > max_parties_reordered {
    troubled =
      in_trouble(world, schedule).sorted_by(ride => not could_catch_ship(world, world.party(ride)))
    bare = without_returns(world, schedule, troubled)
    return triage.by_deadline(world, bare, Queue { terms, troubled, is_hurried: true })
  }

  // Once some parties are in time, a second try can do more for the rest.
  first = rebooked(world, terms, schedule)
  if first == schedule { first } else { rebooked(world, terms, first) }
}

// Gives a return by the vans alone to each party that has none. They keep those that they had
// `before` if they can, unless new ones would be better.
fn with_nameless_returns(world: World, named: Schedule, before: Schedule) -> Schedule {
  var kept = copy named
  for trip in before.trips {
    if still_fits(world, kept, trip) { kept.put(trip) }
  }

  (as_before, afresh) = (with_any_returns(world, kept), with_any_returns(world, named))
  staffing.without_nameless_legs(
    world,
    if shortfall(world, afresh) < shortfall(world, as_before) { afresh } else { as_before },
  )
}

fn still_fits(world: World, schedule: Schedule, trip: Trip) -> Bool {
  is_taken = schedule.trips.any(other => {
    shares_name = trip.name() is not none and other.name() == trip.name()
    other.number == trip.number or (other.overlaps(trip) and (other.van == trip.van or shares_name))
  })

  not is_taken and trip.stops.all(stop => {
    world.party(stop.ride).has_left()
      and schedule.return_trip(stop.ride) is none
      and (schedule.time_of(stop.ride, :reach_shore) is not some(arrives) or arrives < stop.at)
  })
}

fn with_any_returns(world: World, take schedule: Schedule) -> Schedule {
  for ride in in_trouble(world, schedule) {
    if schedule.return_trip(ride) is none {
      booking.fetch(world, edit schedule, ride, :if_possible)
    }
  }

  // A trip that now runs past its driver's hours can't keep its parties that are on their ships.
  repair.retimed(world, schedule)
}
