// Takes a party that's riding out straight back to its ship, if going on would make it late. A
// return with no name isn't a way back.
import ./ashore_first
import ./harbor { center }
import ./planner
import ./precedence
import ./repair
import ./schedule { Schedule, notice }
import ./staffing
import ./terms { Terms }
import ./trip { Stop, StopKind, Trip }
import ./trouble { in_trouble }
import ./whereabouts { Position, Whereabouts }
import ./world { Party, World }

// A whole replan for each van would take too long in a full port. So one is only tried where a
// quick mend fails, and the more parties there are, the fewer times.
const max_parties_replanned = 200

// A plan, and the world that it's for, in which the parties that it turns back are riding back.
pub data Plan { world: World, schedule: Schedule }

// Replans with everyone going on, and then again if some parties would do better to turn back.
pub fn best_plan(take world: World, before: Schedule) -> Plan {
  claim precedence.holds(result.world, result.schedule.trips)

  // Nobody whom a driver would have back in time is made late by it, or left with no driver.
  claim every ride in in_trouble(result.world, result.schedule.named()) {
    in_trouble(old world, planner.replanned(old world, before).named()).has(ride)
  }

  going_on = Plan { schedule: planner.replanned(world, before), world }
  (rides, sketch) = chosen(going_on) else return going_on

  // The sketch keeps what others gave up for these parties to go on, so it's better to start
  // afresh.
  afresh = turned(going_on.world, before, rides).finished()
  if is_better(afresh, going_on, rides) { return afresh }
  fallback = sketch.finished()
  if is_better(fallback, going_on, rides) { fallback } else { going_on }
}

// The parties ashore that nobody is down to have back in time.
fn Plan.troubled(self) -> List<Text> { in_trouble(@world, @schedule.named()) }

// The draft after a whole replan.
fn Plan.finished(self) -> Plan {
  Plan { ..self, schedule: planner.replanned(@world, @schedule) }
}

// The parties to turn back, if any, and a sketch of a plan that shows that they can be.
fn chosen(going_on: Plan) -> (List<Text>, Plan)? {
  hopeful = going_on.troubled()
    .filter(ride => might_gain(going_on, ride) and not only_needs_volunteer(going_on, ride))
  if hopeful.is_empty() { return none }

  // Turning one party holds up the others in its van. So they're tried together first, then those
  // with one berth, and then each alone.
  by_van = hopeful.group_by(ride => van_of(going_on.schedule, ride)).values()
  by_berth =
    by_van.flat_map(riders => riders.group_by(ride => going_on.world.party(ride).berth).values())

  var rides = List<Text>(), sketch = copy going_on
  var replans_left = max_parties_replanned / going_on.world.parties.size
  for group in Set.of(by_van + by_berth + hopeful.map(ride => [ride])) {
    if group.any(ride => rides.has(ride)) { continue }
    (more, draft) = (group + rides[..], turned(sketch.world, sketch.schedule, group))
    var attempt = mended(draft, going_on)
    if replans_left > 0 and not is_better(attempt, going_on, more) {
      (attempt, replans_left) = (draft.finished(), replans_left - 1)
    }

    if is_better(attempt, going_on, more) { (rides, sketch) = (more, attempt) }
  }

  if rides.is_empty() { none } else { (rides, sketch) }
}

// Passes on the delay, and looks for another return for each party that it would harm.
fn mended(before: Plan, going_on: Plan) -> Plan {
  (world, terms) = (before.world, Terms.by_drivers(before.world))
  delayed = repair.retimed(world, copy before.schedule)
  var draft = Plan { ..before, schedule: staffing.named_only(world, delayed) }
  for ride in draft.troubled() {
    (party, was) = (going_on.world.party(ride), going_on.arrival(ride))
    limit = if party.is_in_time(was) { party.deadline } else { party.last_chance() }
    if was > limit or draft.arrival(ride) <= limit { continue }

    if ashore_first.in_their_place(world, terms, draft.schedule, ride, by: limit) is some(better) {
      draft.schedule = better
    }
  }

  draft
}

// The position of the trip that the party is riding out on.
fn van_of(schedule: Schedule, ride: Str) -> Size {
  schedule.trips.find_where(trip => trip.stop_of(ride, :reach_shore) is not none)
    else panic("a party that's riding out has this stop")
}

// Whether the party is riding out, and its driver could have it aboard sooner, before it sails.
fn might_gain(plan: Plan, ride: Str) -> Bool {
  Plan { world, schedule } = plan
  (party, going_on) = (world.party(ride), plan.arrival(ride))
  if party.progress is not :riding_out { return false }
  trip = schedule.trips[van_of(schedule, ride)]
  stop = stop_at_ship(world, ride, turning_point(trip, world.now) else return false)
  stop.at < going_on and party.catches_ship(stop.at) and world.can_reach(trip, [stop])
}

// Whether a van could have the party back in time, and the drivers aren't just busy: none of them
// can come at all before its ship sails. It then goes on, and the coordinator is to find one.
fn only_needs_volunteer(plan: Plan, ride: Str) -> Bool {
  (world, party) = (plan.world, plan.world.party(ride))
  if not party.is_in_time(plan.schedule.arrival(ride)) { return false }

  not world.periods_to_fetch(party, world.now, party.last_chance()).any(period => {
    arrives_at = max(period.from, world.now + notice) + world.time_to_fetch(party)
    ends_at = arrives_at + world.harbor.travel(party.berth, center)
    party.catches_ship(arrives_at) and ends_at <= period.until
  })
}

// When a driver is to have the party aboard. So that plans can be compared, never is a late time.
fn Plan.arrival(self, ride: Str) -> Moment {
  @schedule.named_arrival(ride) else @world.now + forever
}

// Where and when the trip's van could be, if it were turned now.
fn turning_point(trip: Trip, now: Moment) -> Position? {
  if trip.phase is :running(van) { van.back_at_last_stop(now) } else { none }
}

fn stop_at_ship(world: World, ride: Str, van: Position) -> Stop {
  Party { berth, people, .. } = world.party(ride)
  at = van.at + world.harbor.travel(van.place, berth)
  Stop { ride, kind: :reach_ship, place: berth, people, at, promised: at }
}

// Gives each party one stop, at its ship, ahead of its van's others. The planner then retimes
// those.
fn turned(world: World, before: Schedule, rides: [Text]) -> Plan {
  var draft = Plan { world, schedule: before }
  for ride in rides { draft.world.parties[ride].progress = :riding_back }
  draft.schedule.withdraw(Map.of(rides, ride => (ride, StopKind.reach_shore)))
  for i, edit trip in draft.schedule.trips {
    riders = rides.filter(ride => van_of(before, ride) == i)
    if riders.is_empty() { continue }
    start = turning_point(trip, world.now) else panic("only such a van is turned")
    trip.phase = :running(Whereabouts.at_stop(start))

    // Letting a party out where the van already is holds up nobody.
    var van = start
    var next = trip.stops.find_where(stop => {
      stop.kind is not :reach_ship or stop.place != start.place
    }) else trip.stops.size

    for ride in riders.sorted_by(ride => world.party(ride).berth != start.place) {
      stop = stop_at_ship(world, ride, van)
      van = Position { place: stop.place, at: stop.at }
      trip.stops.insert(next, stop)
      next += 1
    }
  }

  draft
}

// Each party that's turned has to be aboard sooner, and before it sails. No other may become late,
// lose its driver, or miss a ship that it would have caught.
fn is_better(attempt: Plan, going_on: Plan, rides: [Text]) -> Bool {
  (troubled, anyway) = (attempt.troubled(), going_on.troubled())
  troubled.all(ride => anyway.has(ride))
    and rides.all(ride => attempt.arrival(ride) < going_on.arrival(ride))
    and troubled.all(ride => {
      party = going_on.world.party(ride)
      is_lost_anyway = not rides.has(ride) and not party.catches_ship(going_on.arrival(ride))
      is_lost_anyway or party.catches_ship(attempt.arrival(ride))
    })
}
