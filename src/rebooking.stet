// Books new returns for the parties ashore that wouldn't be back in time, with what the parties on
// ships leave free. Each attempt takes some returns off, and triage.stet puts them back in order.
import ./harbor { center }
import ./repair
import ./schedule { Itineraries, Schedule, notice }
import ./terms { Terms }
import ./triage { Queue }
import ./trip { StopKind, Trip }
import ./trouble { Shortfall, in_trouble, is_improvement, shortfall, spares_others }
import ./world { World }

// With more parties in trouble than this, one that's late anyway gets no attempt of its own.
const max_hurried_alone = 20

// Tries the mildest change first, and only keeps one that helps.
pub fn rebooked(world: World, terms: Terms, schedule: Schedule) -> Schedule {
  claim spares_others(world, schedule, result)

  troubled = in_trouble(world, schedule)
  var best = copy schedule
  for effort in Effort.all {
    if in_trouble(world, best).is_empty() { break }
    attempt = with_effort(world, terms, schedule, troubled, effort)
    if is_improvement(world, attempt, troubled, best) { best = attempt }
  }

  // Leaving the order by deadline has to save someone from being late, or from missing their ship.
  for moves_others in [false, true] {
    attempt = reordered(world, terms, schedule, best, moves_others) else continue
    if is_improvement(world, attempt, troubled, best)
        and shortfall(world, attempt) < Shortfall { ..shortfall(world, best), total_delay: 0s } {
      best = attempt
    }
  }

  // One party can spoil an attempt for the whole group, so those who are left each get their own.
  left = in_trouble(world, best)
  plans = best.itineraries()
  for ride in left {
    party = world.party(ride)
    is_too_late = world.now + world.harbor.travel(party.destination, party.berth) > party.deadline
    has_return = plans.arrival(ride) is not none
    if is_too_late and has_return and left.size > max_hurried_alone { continue }
    attempt = with_effort(world, terms, best, [ride], :keeping_time_ashore)
    if is_improvement(world, attempt, in_trouble(world, best), best) { best = attempt }
  }

  best
}

type Effort =
  | keeping_time_ashore  // Each stays as long as its deadline allows.
  | at_once              // Each is fetched as soon as it can be, which leaves room for the next.
  | moving_others        // They also go ahead of parties ashore that have time to spare.

fn with_effort(
  world: World,
  terms: Terms,
  schedule: Schedule,
  troubled: [Text],
  effort: Effort,
) -> Schedule {
  var queue = Queue { terms, troubled, is_hurried: effort is not :keeping_time_ashore }
  if effort is :moving_others {
    plans = schedule.itineraries()
    horizon =
      troubled.map(ride => late_arrival(world, terms, plans, ride) else world.now + forever).max()
    add_others(world, schedule, horizon else world.now, edit queue)
  }

  triage.by_deadline(world, without_returns(world, schedule, queue.rides()), queue)
}

// Tries another order, for the sake of the parties that its `best` plan leaves in trouble.
// Returns none if another order could do nothing for them.
fn reordered(
  world: World,
  terms: Terms,
  schedule: Schedule,
  best: Schedule,
  moves_others: Bool,
) -> Schedule? {
  plans = best.itineraries()
  left = in_trouble(world, best).filter(ride => world.now <= world.party(ride).last_chance())
  last = try left
    .map(ride => late_arrival(world, terms, plans, ride) else world.party(ride).last_chance())
    .max()
  var queue = Queue { terms, troubled: in_trouble(world, schedule) }
  if moves_others {
    // Those that they displace may need the vans for as long again.
    add_others(world, schedule, last + (last - world.now), edit queue)
    if queue.others.is_empty() { return none }
  }

  bare = with_trips_about_to_leave(world, schedule, without_returns(world, schedule, queue.rides()))
  triage.by_need(world, bare, queue, best)
}

// When a party in trouble is to be aboard. One that would only be given a return that catches its
// ship is taken to be a trip too late for that.
fn late_arrival(world: World, terms: Terms, plans: Itineraries, ride: Str) -> Moment? {
  if plans.arrival(ride) is some(time) { return time }
  party = world.party(ride)
  if terms.naming(ride) is not :required_by(_) { return none }
  max(party.last_chance(), world.now)
    + world.time_to_fetch(party)
    + world.harbor.travel(party.berth, center)
}

// Adds the parties ashore that are in time, and are to be fetched before `horizon`. One that
// has a driver needs one again.
fn add_others(world: World, schedule: Schedule, horizon: Moment, edit queue: Queue) {
  (plans, troubled) = (schedule.itineraries(), in_trouble(world, schedule))
  rides: List<Text> = world.parties.filter_map((ride, party) => {
    is_in_the_way = plans.at(ride, :leave_shore) is some(leaves) and leaves < horizon
    if party.has_left() and is_in_the_way and not troubled.has(ride) { ride } else { none }
  })

  queue.others = rides.sorted_by(ride => world.party(ride).deadline)
  for ride in rides {
    if schedule.has_named_return(ride) { queue.terms.require_name(ride) }
  }
}

// Takes off the returns of those of these parties that are still to be fetched.
pub fn without_returns(world: World, schedule: Schedule, rides: [Text]) -> Schedule {
  to_fetch = rides.filter(ride => world.party(ride).progress is not :riding_back)
  repair.without(world, copy schedule, Map.of(to_fetch, ride => (ride, StopKind.leave_shore)))
}

// Puts back, empty, each trip that's gone from `bare` but could set off as soon as a new one. It's
// left out if its van or driver has stops to make first, since they can go on from there.
fn with_trips_about_to_leave(world: World, schedule: Schedule, take bare: Schedule) -> Schedule {
  for trip in schedule.trips {
    if trip.departs_at > world.now + notice { break }
    is_taken = bare.trips.any(other => {
      other.number == trip.number
        or (other.shares_van_or_driver(trip)
          and other.departs_at <= trip.departs_at
          and other.phase is not :heading_home(_))
    })

    if not is_taken {
      bare.put(Trip { ..trip, stops: [], ends_at: trip.departs_at })
    }
  }

  bare
}
