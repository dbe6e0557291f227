// Finds drivers for the parties ashore whose returns have no name. It tries the mildest change
// first: a driver who's free, another time, moving others ashore, and then the same with parties on
// ships giving way.
import ./booking
import ./give_way
import ./repair
import ./rota { Rota }
import ./schedule { Schedule }
import ./trip { StopKind, Trip }
import ./world { World }

// Moving others plans their returns again, and each takes longer in a fuller port. So this, divided
// by the number of parties, is how many are tried.
const max_work = 20_000

// One party's new return can free a driver for another's, so this goes on until nobody is helped.
pub fn with_drivers(world: World, take schedule: Schedule) -> Schedule {
  var moves_left = max_work / max(world.parties.size, 1)
  loop {
    waiting = without_names(world, schedule)
    for ride in waiting {
      if with_driver_for(world, schedule, ride, edit moves_left) is some(better) {
        schedule = better
      }
    }

    if without_names(world, schedule).size >= waiting.size { return schedule }
  }
}

// The parties ashore whose returns have no name, with the soonest deadline first.
fn without_names(world: World, schedule: Schedule) -> List<Text> {
  schedule.trips
    .filter(trip => trip.name() is none)
    .flat_map(trip => waiting_for(world, trip))
    .sorted_by(ride => world.party(ride).deadline)
}

// The parties ashore that the trip is still to fetch.
fn waiting_for(world: World, trip: Trip) -> List<Text> {
  trip.stops.filter_map(stop => {
    if stop.kind is :leave_shore and world.party(stop.ride).has_left() { stop.ride } else { none }
  })
}

fn with_driver_for(world: World, schedule: Schedule, ride: Str, edit moves_left: Int) -> Schedule? {
  own = try schedule.return_trip(ride)
  if own.name() is not none or not might_anyone_come(world, ride, own) { return none }

  give_way.as_needed(
    world,
    schedule,
    search: bare => named_as_it_is(world, bare, ride)
      else refitted(world, bare, ride, edit moves_left),
    is_enough: attempt => is_relief(world, attempt, schedule, ride),
  )
}

// Whether any driver with the party's passes has hours before its deadline, or its present return.
fn might_anyone_come(world: World, ride: Str, own: Trip) -> Bool {
  party = world.party(ride)
  world.periods_to_fetch(party, world.now, max(party.deadline, own.departs_at)).first() is not none
}

fn named_as_it_is(world: World, schedule: Schedule, ride: Str) -> Schedule? {
  trip = try schedule.return_trip(ride)
  names = try Rota(world, schedule.trips).names_for(world, schedule.trips, trip, :one_hand_over)
  var named = copy schedule
  named.pencil(names)
  named
}

// Gives a party that's in time another return, which has a name and is in time too.
fn refitted(world: World, schedule: Schedule, ride: Str, edit moves_left: Int) -> Schedule? {
  if not world.party(ride).is_in_time(schedule.arrival(ride)) { return none }
  if in_this_order(world, schedule, ride, [ride]) is some(better) { return better }
  if moves_left <= 0 { return none }

  for others in groups_in_the_way(world, schedule, ride) {
    for order in [[ride] + others, others + [ride]] {
      if moves_left <= 0 { return none }
      moves_left -= order.size
      if in_this_order(world, schedule, ride, order) is some(better) { return better }
    }
  }

  none
}

// The other parties ashore that could be moved to make room: those of one trip, with the claimed
// trips last, and then those of one driver.
fn groups_in_the_way(world: World, schedule: Schedule, ride: Str) -> List<List<Text>> {
  trips = schedule.trips
    .filter(trip => trip.departs_at < world.party(ride).deadline)
    .sorted_by(trip => trip.driver is not none)
  by_driver = trips.group_by(trip => copy (trip.name() else "")).values()
  alone: List<List<Trip>> = trips.map(trip => [trip])
  groups = (alone + by_driver).map(group => {
    group
      .flat_map(trip => waiting_for(world, trip))
      .filter(other => other != ride)
      .sorted_by(other => world.party(other).deadline)
  })

  Set.of(groups.filter(group => not group.is_empty())).keys()
}

// Plans these parties' returns again. Each that needs a name is hurried to leave room for the next.
// Those that were late or had no name come last, and may still have none.
fn in_this_order(world: World, before: Schedule, ride: Str, order: [Text]) -> Schedule? {
  var schedule = repair.without(world, before, Map.of(order, each => (each, StopKind.leave_shore)))
  in_need = order.filter(each => each == ride or before.covers(world, each))
  for i, each in in_need {
    booking.fetch(world, edit schedule, each, :required, is_hurried: i < in_need.size - 1)
    if not world.party(each).is_in_time(schedule.arrival(each)) { return none }
  }

  for each in order {
    if not in_need.has(each) { booking.fetch(world, edit schedule, each, :if_possible) }
  }

  attempt = repair.retimed(world, schedule)
  if is_relief(world, attempt, before, ride) { attempt } else { none }
}

// The party has to get a name. No party ashore may become late, miss its ship, or lose its return
// or its driver.
fn is_relief(world: World, attempt: Schedule, before: Schedule, ride: Str) -> Bool {
  if not attempt.has_named_return(ride) { return false }

  (had, has, nameless) = (before.itineraries(), attempt.itineraries(), without_names(world, before))
  spares_times = world.parties.all((each, party) => {
    was = had.arrival(each) else return true
    if not party.has_left() { return true }
    back = has.arrival(each) else return false
    (party.is_in_time(back) or not party.is_in_time(was))
      and (party.catches_ship(back) or not party.catches_ship(was))
  })

  spares_times
    and without_names(world, attempt).all(each => nameless.has(each) or had.arrival(each) is none)
}
