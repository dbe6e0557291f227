// Serves the parties ashore when the vans could make more returns than there are drivers for. Only
// a return with a name counts here. The parties that are left get theirs last, with what's spare.
import ./booking
import ./give_way
import ./relief { GivingWay }
import ./repair
import ./rescue { helps, in_trouble, shortfall }
import ./schedule { Schedule, notice }
import ./staffing
import ./triage { Queue }
import ./trip { Trip }
import ./world { Party, World }

// With more parties ashore than this, trying other orders for them would take too long.
const max_parties_reordered = 40

// `by_vans` is the rescue of `before` that went by the vans, and has left some returns with no
// name. The parties that were `unnamed` had none before this replan either.
pub fn served(world: World, before: Schedule, by_vans: Schedule, unnamed: [Text]) -> Schedule {
  strict = insisting_on_names(world)
  relieved = relief.relieved(world, staffing.without_nameless_legs(world, before))
  start = worth_keeping(strict, relieved)
  var best = rescued(strict, start)

  // Those weren't really in time, so a driver who has come free goes to them by precedence.
  troubled = in_trouble(world, start) + unnamed
  if unnamed.any(ride => start.return_trip(ride) is not none)
      and not shortfall(world, best).missing_ship.is_empty() {
    attempt = rescued(strict, rescue.without_returns(world, start, unnamed))
    if helps(world, attempt, troubled, best) { best = attempt }
  }

  // The rescue by vans may have made a better start.
  driven = worth_keeping(strict, by_vans)
  if helps(world, driven, troubled, best) { best = rescued(strict, driven) }
  if by_vans.named().trips == best.trips { return by_vans }
  with_nameless_returns(world, best, before)
}

// Leaves out the returns that have no name, or that are too late for their name to count.
fn worth_keeping(strict: World, schedule: Schedule) -> Schedule {
  plans = schedule.itineraries()
  too_late: List<Text> = strict.parties.filter_map((ride, party) => {
    if (try plans.arrival(ride)) > (try party.named_by) { ride } else { none }
  })

  named_only(strict, rescue.without_returns(strict, schedule, too_late))
}

pub fn named_only(world: World, schedule: Schedule) -> Schedule {
  staffing.without_nameless_legs(world, schedule).named()
}

// In this world, a party ashore gets a return with a name or none at all.
pub fn insisting_on_names(take world: World) -> World {
  for ride in world.parties.keys() {
    party = world.party(ride)
    if party.has_left() {
      world.parties[ride].named_by = last_named_arrival(world, party)
    }
  }

  world
}

// While one more driver could get a party to its ship, it's better listed as having nobody than
// promised a return that's too late. After that, it waits for those who are on duty now.
fn last_named_arrival(world: World, party: Party) -> Moment {
  var last = party.last_chance()
  if could_catch_ship(world, party) { return last }

  departs_at = world.now + notice
  for period in world.periods_to_fetch(party, departs_at, departs_at) {
    last = max(last, min(period.until, world.now + forever))
  }

  last
}

// Whether a new trip could have the party aboard before its ship sails.
fn could_catch_ship(world: World, party: Party) -> Bool {
  party.catches_ship(world.now + notice + world.time_to_fetch(party))
}

// Parties on ships only give way if that helps, and those with pencilled drivers first.
fn rescued(strict: World, schedule: Schedule) -> Schedule {
  troubled = in_trouble(strict, schedule)
  var best = copy schedule
  for giving_way in GivingWay.all {
    if in_trouble(strict, best).is_empty() { break }
    bare = relief.cleared(strict, schedule, giving_way) else continue
    found = planned_again(strict, bare)
    if found == bare { continue }
    attempt = named_only(
      strict,
      if giving_way is :nobody { found } else { relief.merged(strict, copy schedule, bare, found) },
    )
    if helps(strict, attempt, troubled, best) { best = attempt }
  }

  attempt = named_only(strict, give_way.to_each_in_trouble(strict, best))
  if helps(strict, attempt, in_trouble(strict, best), best) { attempt } else { best }
}

fn planned_again(strict: World, schedule: Schedule) -> Schedule {
  if strict.parties.values().count(party => party.has_left()) > max_parties_reordered {
    troubled = in_trouble(strict, schedule)
      .sorted_by(ride => not could_catch_ship(strict, strict.party(ride)))
    bare = rescue.without_returns(strict, schedule, troubled)
    return triage.by_deadline(strict, bare, Queue { troubled, is_hurried: true })
  }

  // Once a rescue has some parties in time, another can do more for the rest.
  first = rescue.rescued(strict, schedule)
  if first == schedule { first } else { rescue.rescued(strict, first) }
}

// Gives a return by the vans alone to each party that has none. They keep those that they had
// `before` if they can, unless new ones would be better.
fn with_nameless_returns(world: World, named: Schedule, before: Schedule) -> Schedule {
  var kept = copy named
  for trip in before.trips {
    if still_fits(world, kept, trip) { kept.put(trip) }
  }

  (as_before, afresh) = (with_any_returns(world, kept), with_any_returns(world, named))
  staffing.without_nameless_legs(
    world,
    if shortfall(world, afresh) < shortfall(world, as_before) { afresh } else { as_before },
  )
}

fn still_fits(world: World, schedule: Schedule, trip: Trip) -> Bool {
  is_taken = schedule.trips.any(other => {
    shares_name = trip.name() is not none and other.name() == trip.name()
    other.number == trip.number or (other.overlaps(trip) and (other.van == trip.van or shares_name))
  })

  not is_taken and trip.stops.all(stop => {
    world.party(stop.ride).has_left()
      and schedule.return_trip(stop.ride) is none
      and (schedule.time_of(stop.ride, :reach_shore) is not some(arrives) or arrives < stop.at)
  })
}

fn with_any_returns(world: World, take schedule: Schedule) -> Schedule {
  for ride in in_trouble(world, schedule) {
    if schedule.return_trip(ride) is none { booking.fetch(world, edit schedule, ride) }
  }

  // A trip that now runs past its driver's hours can't keep its parties that are on their ships.
  repair.retimed(world, schedule)
}
