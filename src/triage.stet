// Decides the order in which parties ashore are given new returns. It's by soonest deadline, except
// that one that will be late anyway waits for those who can be in time, unless it would then miss
// its ship.
import ./booking
import ./leg { call_for, time_calls }
import ./repair
import ./schedule { Itineraries, Schedule, Waiting, nobody }
import ./terms { Terms }
import ./trip { Stop }
import ./world { Party, World }

// Each round of `by_need` plans every party's return again, so a long queue gets fewer rounds.
const max_returns_tried = 200

// The parties that need returns, each list by soonest deadline. `others` were in time, and have
// given up theirs to make room.
pub data Queue {
  terms: Terms,
  troubled: List<Text>,
  others: List<Text> = [],
  is_hurried: Bool = false,
}

pub fn Queue.rides(self) -> List<Text> { @troubled + @others }

// A party in trouble that's in a van can be kept there for another's turn, until it has had its
// own.
fn Queue.passengers(self, world: World) -> Waiting {
  Set.of(@troubled.filter(ride => world.party(ride).progress is not :ashore))
}

// `bare` has no pickup for any party in the queue.
pub fn by_deadline(world: World, bare: Schedule, queue: Queue) -> Schedule {
  in_turn(world, bare, queue, [])
}

// Gives a turn ahead of the queue to each party that `plan` leaves late, or lets miss its ship,
// only because it waits. That can hold up another, which then gets a turn in the next round.
pub fn by_need(world: World, bare: Schedule, queue: Queue, take plan: Schedule) -> Schedule {
  var turns = List<Turn>(), possible = Map<Text, List<Turn>>()
  (rides, waiting) = (queue.rides(), queue.passengers(world))
  for _ in 0..max(2, max_returns_tried / max(rides.size, 1)) {
    plans = plan.itineraries()
    var is_settled = true
    for ride in rides {
      party = world.party(ride)
      if party.is_in_time(plans.arrival(ride)) or party.last_chance() < world.now { continue }
      own = possible.get_or_insert_by(ride, () => {
        soonest = with_hurried_return(world, bare, queue, ride, waiting).arrival(ride)
        turns_for(ride, party, soonest, was_in_time: queue.others.has(ride))
      })

      for turn in own {
        if turn.is_met(plans) or not move_ahead(edit turns, turn, plans) { continue }
        is_settled = false
        break
      }
    }

    if is_settled { break }
    plan = in_turn(world, bare, queue, turns)
  }

  plan
}

// A place ahead of the queue, which the party only takes if that has it aboard `by` this time.
type Turn { ride: Text, by: Moment, need: Need, deadline: Moment }

// The strongest comes first.
type Need = was_in_time | late_anyway | can_be_in_time

fn Turn.is_met(self, plans: Itineraries) -> Bool {
  plans.at(@ride, :reach_ship) is some(back) and back <= @by
}

fn Turn.is_stronger_than(self, other: Turn) -> Bool {
  (Int(@need), @deadline) < (Int(other.need), other.deadline)
}

// The turns that could help a party, in the order to try them. `soonest` is when it would be aboard
// if it went first. One that's late anyway only gets a turn for the sake of catching its ship.
fn turns_for(ride: Str, party: Party, soonest: Moment?, was_in_time: Bool) -> List<Turn> {
  if not party.catches_ship(soonest) { return [] }
  turn = Turn { ride, by: party.deadline, need: :can_be_in_time, deadline: party.deadline }
  if was_in_time { return [Turn { ..turn, need: :was_in_time }] }
  if party.is_in_time(soonest) { return [turn, Turn { ..turn, by: party.last_chance() }] }
  [Turn { ..turn, by: party.last_chance(), need: :late_anyway }]
}

// Adds the turn by its time, or if that wasn't enough, moves it ahead of a weaker one that was met.
// Returns false if it has none left to pass.
fn move_ahead(edit turns: List<Turn>, turn: Turn, plans: Itineraries) -> Bool {
  at = turns.find(turn) else {
    last = turns.find_last_where(other => other.by <= turn.by)
    turns.insert((last else -1) + 1, turn)
    return true
  }

  passed = turns[..at].find_last_where(
    other => other.is_met(plans) and turn.is_stronger_than(other)
  ) else return false
  turns.insert(passed, turns.remove(at))
  true
}

// Books the returns of those who have turns, and then the rest of the queue.
fn in_turn(world: World, bare: Schedule, queue: Queue, turns: [Turn]) -> Schedule {
  var schedule = copy bare, done = Set<Text>(), waiting = queue.passengers(world)
  for Turn { ride, by, .. } in turns {
    if done.has(ride) { continue }
    was_waiting = waiting.swap_remove(ride)
    attempt = with_hurried_return(world, schedule, queue, ride, waiting)
    if attempt.arrival(ride) is some(arrival) and arrival <= by {
      schedule = attempt
      done.add(ride)
    } else if was_waiting {
      waiting.add(ride)
    }
  }

  troubled = queue.troubled.filter(ride => not done.has(ride))
  for ride in troubled { let_out_sooner(world, edit schedule, ride) }
  for ride in troubled {
    booking.fetch(world, edit schedule, ride, queue.terms.naming(ride), queue.is_hurried)
  }

  for ride in queue.others {
    if not done.has(ride) {
      booking.fetch(world, edit schedule, ride, queue.terms.naming(ride))
    }
  }

  // A trip that now runs past its shift can't keep its parties that are on their ships.
  repair.retimed(world, schedule)
}

fn with_hurried_return(
  world: World,
  before: Schedule,
  queue: Queue,
  ride: Str,
  waiting: Waiting,
) -> Schedule {
  var schedule = copy before
  let_out_sooner(world, edit schedule, ride, waiting)
  booking.fetch(world, edit schedule, ride, queue.terms.naming(ride), is_hurried: true, waiting)
  schedule
}

// If the party is in a van, moves its drop-off as early in that trip as the other stops allow. Any
// other passengers for the same place get out with it.
pub fn let_out_sooner(world: World, edit schedule: Schedule, ride: Str, waiting: Waiting = nobody) {
  position = schedule.trips.find_where(trip => {
    trip.stops.any(stop => stop.ride == ride and is_passenger(world, stop))
  }) else return

  var trip = copy schedule.trips[position]
  own = trip.stops.find_where(stop => stop.ride == ride) else panic("the trip has this stop")
  place = trip.stops[own].place
  moved = trip.stops.filter(stop => stop.place == place and is_passenger(world, stop))
  rest = trip.stops.filter(stop => not moved.has(stop))

  slot = schedule.slot_of(world, position, world.van(trip.van).shift_at(trip.departs_at))
  plans = schedule.itineraries()
  for at in 0..(trip.stops.find(moved[0]) else panic("the trip has this stop")) + 1 {
    trip.stops = rest[..at] + moved + rest[at..]
    calls = trip.stops.map(stop => call_for(world, plans, stop, :hurried_back, waiting))
    trip.set_times(time_calls(world, slot, calls, slot.end_by) else continue)
    if world.can_reach(trip, trip.stops) { schedule.put(trip) }
    return
  }
}

// Whether this stop lets out a party that's in the van now.
fn is_passenger(world: World, stop: Stop) -> Bool {
  (world.party(stop.ride).progress, stop.kind) is (:riding_out, :reach_shore)
    | (:riding_back, :reach_ship)
}
