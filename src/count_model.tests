// A plain model of when a count has to be accepted, and of what it may change.
import random { Rng }
import ./claiming
import ./fleet { People }
import ./head_count
import ./reports
import ./requests
import ./rescue_model { could_be_fetched }
import ./sample { at, stay_of }
import ./sample_state { anns_ride, ship_at, stored_port }
import ./schedule { Schedule }
import ./starting
import ./state { State }
import ./trip { Stop, StopKind, Trip }
import ./world { Party, World }

// Compares a report that has a count with the same report without one.
pub fn count_heads(
  edit state: State,
  number: Int,
  id: Str,
  people: People,
  now: Moment,
  has_detours: Bool,
) {
  var plain = copy state
  reports.stop_made(edit plain, number, id, :leave_ship, now)
  (world, before) = (plain.world(now), plain.schedule())
  booked = world.party(id).people
  head_count.record(edit state, number, id, people, now) catch refusal {
    expect people > booked and not has_room(world, before.trips, id, people)
    if not has_detours {
      expect not could_go_anyway(world, before, number, id, people)
    }

    fail refusal
  }

  (ride, after) = (state.rides.get(id) else panic("it has just left"), state.schedule())
  expect ride.people == people and ride.booked() == booked and ride.progress is :riding_out
  expect after.covers(state.world(now), id)
  if people == booked {
    expect after == before
    return
  }

  expect ride.expected_pickup is some(told)
    and after.time_of(id, :leave_shore) is some(pickup)
    and told >= pickup

  // Any replan may move trips for the sake of a party that's in need.
  if world.parties.any((each, _) => not before.covers(world, each)) { return }
  for each, party in world.parties {
    if not party.has_left() or each == id { continue }
    expect after.covers(world, each)
    was = before.time_of(each, :leave_shore) else continue
    expect after.time_of(each, :leave_shore) is some(pickup) and pickup >= was
  }

  // Where there are detours, its way out may be slower without another's stop.
  had = stay_of(before.itineraries(), id) else panic("it's covered")
  keeps_return = after.return_trip(id)?.number == before.return_trip(id)?.number
  expect stay_of(after.itineraries(), id) is some(stay)
    and (stay >= min(had, 1m * ride.min_stay_minutes) or (has_detours and keeps_return))

  if has_room(world, before.trips, id, people) {
    expect after.itineraries() == before.itineraries()
    expect after.trips.map(trip => (trip.number, trip.driver, trip.pencilled))
      == before.trips.map(trip => (trip.number, trip.driver, trip.pencilled))
  }
}

// Whether there are seats for this many whenever the party, which is riding out, is in a van. It
// goes by the clock, and not by the order of the stops.
fn has_room(world: World, trips: [Trip], id: Str, people: Int) -> Bool {
  trips.all(trip => {
    room = world.van(trip.van).seats - (people - world.party(id).people)
    if trip.stop_of(id, :reach_shore) is not none and trip.aboard > room { return false }
    trip.stops.filter(stop => stop.kind.is_pickup).all(pickup => {
      riders = trip.stops.filter(stop => is_riding_to(trip, stop, pickup.at))
      not riders.any(stop => stop.ride == id) or riders.sum(stop => stop.people) <= room
    })
  })
}

// Whether this is the drop-off of a party that's in the van at this time, or gets in then.
fn is_riding_to(trip: Trip, stop: Stop, time: Moment) -> Bool {
  if stop.kind.is_pickup { return false }
  pickup = trip.stop_of(stop.ride, StopKind.all[Int(stop.kind) - 1]) else return time < stop.at
  pickup.at == time or pickup.at < time < stop.at
}

// Whether this many would have seats if the parties on ships gave way, either on both of their
// legs, or on the way out and on a new trip back.
fn could_go_anyway(world: World, schedule: Schedule, number: Int, id: Str, people: People) -> Bool {
  var ashore = copy schedule.trips
  for edit trip in ashore { world.drop_parties_on_ships(edit trip) }
  if has_room(world, ashore, id, people) { return true }

  party = world.party(id)
  ready_at = (schedule.time_of(id, :reach_shore) else panic("it's riding out")) + party.stay
  fixed = ashore.filter(trip => trip.is_needed())
  has_room(world, ashore.filter(trip => trip.number == number), id, people)
    and could_be_fetched(world, fixed, Party { ..party, people, ready_at }, needs_name: true)
}

// Dan is about to pick up party 0. The times are such that parties often get in where and when
// others get out.
fn with_seats_handed_over(edit rng: Rng) -> State {
  var state = stored_port(["north", "south"])
  for i in 0..6 {
    berth = if i > 0 and rng.below(3) == 0 { sample.south_quay } else { sample.north_quay }
    state.ships.put("{i}", ship_at(berth))
    people = 1 + rng.below(4)
    leave_at = if i == 0 { at(10) } else { at(10, 40 * rng.below(4)) }
    ride = anns_ride("{i}", people, leave_at, back_by: at(11, 35 + 40 * rng.below(4)))
    var asked = copy state
    requests.request(edit asked, "{i}", ride, at(9)) catch _ { continue }
    state = asked
  }

  claiming.claim_trip(edit state, 1, "dan", at(9))
  starting.start(edit state, 1, at(9, 45))
  state
}

test "the rules for a count hold where parties hand over their seats" (seed: u64) {
  var rng = random.new(seed)
  for _ in 0..10 {
    state = with_seats_handed_over(edit rng)
    for people in 1..=8 {
      var counted = copy state
      count_heads(edit counted, 1, "0", people, at(10), has_detours: false) catch _ {}
    }
  }
}
