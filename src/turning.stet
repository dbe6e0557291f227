// Takes a party that's riding out straight back to its ship, if going on would make it late.
import ./planner
import ./rescue { in_trouble }
import ./schedule { Schedule }
import ./trip { Position, Stop, StopKind, Trip }
import ./world { Party, World }

// A plan, and the world that it's for, in which the parties that it turns back are riding back.
pub data Plan { world: World, schedule: Schedule }

// Replans with everyone going on, and then again for each group that might do better to turn back.
pub fn replanned(take world: World, take before: Schedule) -> Plan {
  // Nobody who'd be in time is made late by it.
  claim every ride in in_trouble(result.world, result.schedule) {
    in_trouble(old world, planner.replanned(old world, old before)).has(ride)
  }

  var plan = Plan { schedule: planner.replanned(world, before), world }
  var tried = Set<List<Text>>()
  for group in groups(plan) {
    rides = group.filter(ride => might_gain(plan, ride))
    if rides.is_empty() or tried.has(rides) { continue }
    tried.add(rides)
    draft = turned(plan.world, before, rides)
    attempt = Plan { schedule: planner.replanned(draft.world, draft.schedule), world: draft.world }
    if is_better(attempt, plan, rides) { (plan, before) = (attempt, draft.schedule) }
  }

  plan
}

// Turning one party holds up the others in its van. So they're all tried together first, then those
// who share a van and a berth, and then each alone.
fn groups(plan: Plan) -> List<List<Text>> {
  riding = in_trouble(plan.world, plan.schedule)
    .filter(ride => plan.world.party(ride).progress is :riding_out)
  sharing = riding.group_by(ride => (van_of(plan.schedule, ride), plan.world.party(ride).berth))
  [riding] + sharing.values() + riding.map(ride => [ride])
}

// The position of the trip that the party is riding out on.
fn van_of(schedule: Schedule, ride: Str) -> Size {
  schedule.trips.find_where(trip => trip.stop_of(ride, :reach_shore) is not none)
    else panic("a party that's riding out has this stop")
}

// Whether the party is late as planned, and its driver could have it aboard sooner, before it
// sails.
fn might_gain(plan: Plan, ride: Str) -> Bool {
  Plan { world, schedule } = plan
  (party, going_on) = (world.party(ride), arrival(plan, ride))
  if party.progress is not :riding_out or going_on <= party.deadline { return false }
  trip = schedule.trips[van_of(schedule, ride)]
  stop = stop_at_ship(world, ride, back_at_last_stop(trip, world.now) else return false)
  stop.at < going_on and party.catches_ship(stop.at) and world.can_reach(trip, [stop])
}

fn arrival(plan: Plan, ride: Str) -> Moment {
  plan.schedule.time_of(ride, :reach_ship) else plan.world.now + forever
}

// We don't know where the van is, so it's taken to need as long to get back as it has been gone.
// One that has already been turned may still be on its way there.
fn back_at_last_stop(trip: Trip, now: Moment) -> Position? {
  last = try trip.last_stop
  Position { ..last, at: if now <= last.at { last.at } else { now + (now - last.at) } }
}

fn stop_at_ship(world: World, ride: Str, van: Position) -> Stop {
  Party { berth, people, .. } = world.party(ride)
  at = van.at + world.harbor.travel(van.place, berth)
  Stop { ride, kind: :reach_ship, place: berth, people, at, promised: at }
}

// Gives each party one stop, at its ship, ahead of its van's others. The planner then retimes
// those.
fn turned(world: World, before: Schedule, rides: [Text]) -> Plan {
  var draft = Plan { world, schedule: before }
  for ride in rides { draft.world.parties[ride].progress = :riding_back }
  draft.schedule.withdraw(Map.of(rides, ride => (ride, StopKind.reach_shore)))
  for i, edit trip in draft.schedule.trips {
    riders = rides.filter(ride => van_of(before, ride) == i)
    if riders.is_empty() { continue }
    start = back_at_last_stop(trip, world.now) else panic("only such a van is turned")
    (trip.phase, trip.last_stop) = (:running(start), start)

    // Letting a party out where the van already is holds up nobody.
    var van = start
    var next = trip.stops.find_where(stop => {
      stop.kind is not :reach_ship or stop.place != start.place
    }) else trip.stops.size

    for ride in riders.sorted_by(ride => world.party(ride).berth != start.place) {
      stop = stop_at_ship(world, ride, van)
      van = Position { place: stop.place, at: stop.at }
      trip.stops.insert(next, stop)
      next += 1
    }
  }

  draft
}

// Each party that's turned has to be aboard sooner, and before it sails. No other may become late,
// or miss a ship that it would have caught.
fn is_better(attempt: Plan, plan: Plan, rides: [Text]) -> Bool {
  troubled = in_trouble(plan.world, plan.schedule)
  rides.all(ride => arrival(attempt, ride) < arrival(plan, ride))
    and in_trouble(attempt.world, attempt.schedule).all(ride => {
      last_chance = plan.world.party(ride).last_chance()
      is_lost_anyway = not rides.has(ride) and arrival(plan, ride) > last_chance
      troubled.has(ride) and (is_lost_anyway or arrival(attempt, ride) <= last_chance)
    })
}
