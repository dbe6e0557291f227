// A party that comes down the gangway with more or fewer people than it booked. If its trips
// haven't the seats, parties on ships give way to it, but those that were already ashore come
// before it.
import error
import ./audit
import ./booking
import ./fleet { People }
import ./give_way
import ./repair
import ./reports
import ./schedule { Schedule }
import ./state { State }
import ./trip { Stop, Trip }
import ./world { World }

// Records that this many of a party have left their ship. The pickup is reported as usual first,
// since an early one may free time for a party ashore, which comes before any extra heads.
pub fn record(edit state: State, number: Int, id: Str, people: People, now: Moment) {
  reports.stop_made(edit state, number, id, :leave_ship, now)
  if state.rides.get(id)?.people == people { return }
  recount(edit state, id, people, now)
  reports.expect_planned_pickup(edit state, id)
}

// Changes the size of a party that has just got in at its ship, and replans.
fn recount(edit state: State, id: Str, people: People, now: Moment) {
  state.edit_ride(id, ride => ride = ride.counted_as(people))
  world = state.world(now)
  var counted = state.schedule()
  counted.resize(id, people)
  counted.let_out_first(world)
  if audit.has_enough_seats(world, counted.trips) {
    state.set_schedule(counted)
    return state.replan(now)
  }

  check_has_seats_now(world, counted, id)
  if with_room(world, counted, id) is some(roomy) {
    state.set_schedule(roomy)

    // Planning the parties on ships again can slow a trip, so it's the final plan that's judged.
    state.replan(now)
    if worse_off(world, counted, state.schedule()).is_empty() { return }
  }

  fail error.conflict(
    "With that many, not everyone could be back in time. Take fewer, or leave this party aboard.",
    code: "no_workable_return",
  )
}

// Those who are already in the van can't give way.
fn check_has_seats_now(world: World, counted: Schedule, id: Str) {
  full = counted.trips.first_where(trip => trip.aboard > world.van(trip.van).seats) else return
  berth = world.party(id).berth
  is_leaving_here = full.stops.chunks_by(stop => stop.place)[0].any(stop => {
    stop.place == berth and stop.ride != id and not stop.kind.is_pickup
  })

  fail error.conflict(
    if is_leaving_here {
      "The van hasn't seats for that many yet. Report those who get out here, and count again."
    } else {
      "The van hasn't seats for that many. Take fewer, or leave this party aboard."
    },
    code: "not_enough_seats",
  )
}

// The party is in its van, and `counted` has its new size. Returns none if it, or a party ashore
// that it displaces, can't be given another return. A party on its ship may be left with one leg,
// for the planner to complete.
fn with_room(world: World, counted: Schedule, ride: Str) -> Schedule? {
  var schedule = copy counted
  for edit trip in schedule.trips { thin_out(world, edit trip, ride) }
  schedule = repair.retimed(world, schedule)

  displaced = worse_off(world, counted, schedule)
  for each in displaced.sorted_by(each => (each == ride, world.party(each).deadline)) {
    // It's at the gangway, and can be told of an earlier pickup. The others may not hear of one.
    not_before = if each == ride {
      (try schedule.time_of(ride, :reach_shore)) + world.party(ride).stay
    } else {
      try counted.time_of(each, :leave_shore)
    }

    schedule = try with_new_return(world, schedule, each, not_before)
  }

  schedule
}

// Takes legs off the trip until everyone has a seat. The parties that have left are looked at
// first, so that none on a ship gives way for a return that has to move anyway.
fn thin_out(world: World, edit trip: Trip, ride: Str) {
  loop {
    var ashore = copy trip
    world.drop_parties_on_ships(edit ashore)
    pickup = crowded_out(world, ashore, ride) else (crowded_out(world, trip, ride) else return)
    trip.stops.retain(stop => {
      stop.ride != pickup.ride or Int(stop.kind) - Int(pickup.kind) is not 0 | 1
    })
  }
}

// The pickup to give up, of those whose parties are in the van when it's first too full: one for a
// party on its ship, or else the counted party's own. The last to ask goes first.
fn crowded_out(world: World, trip: Trip, ride: Str) -> Stop? {
  made = trip.stops[..try trip.loads().find_where(load => load > world.van(trip.van).seats)]
  last_stops = Map.of(made, stop => (stop.ride, stop)).values()
  last_stops
    .filter(stop => stop.kind.is_pickup)
    .max_by(stop => (not world.party(stop.ride).has_left(), stop.ride == ride, stop.ride[..]))
}

// Parties on ships only give way to it if they have to.
fn with_new_return(
  world: World,
  take before: Schedule,
  ride: Str,
  not_before: Moment,
) -> Schedule? {
  schedule = repair.without(world, before, Map.of_pairs([(ride, :leave_shore)]))
  give_way.as_needed(
    world,
    schedule,
    search: bare => {
      var found = copy bare
      fits = booking.add_return(world, edit found, ride, :back, :required, not_before: not_before)
      if fits { found } else { none }
    },
    is_enough: _ => true,
  )
}

// The parties that have left their ships, and have lost their returns, or their drivers, or are
// late or later than they were.
fn worse_off(world: World, before: Schedule, after: Schedule) -> List<Text> {
  world.parties.filter_map((ride, party) => {
    if not party.has_left() { return none }
    was = try before.arrival(ride)
    is_as_good = after.arrival(ride) is some(back)
      and back <= max(was, party.deadline)
      and (has_driver(world, after, ride) or not has_driver(world, before, ride))
    if is_as_good { none } else { ride }
  })
}

// Whether somebody who can come is down for the party's return.
fn has_driver(world: World, schedule: Schedule, ride: Str) -> Bool {
  schedule.return_trip(ride) is some(trip)
    and (trip.pencilled is not none or world.is_within_hours(trip))
}
