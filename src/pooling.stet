// Finds the ways to fit one leg of a ride into the schedule, on a trip of its own or a shared one.
import ./free_time { FreeTime, Stint }
import ./harbor { Harbor, PlaceId, center }
import ./rota { Reach, Rota }
import ./schedule { Itineraries, Names, Schedule, Slot, Waiting, keeps, may_move }
import ./terms { Naming }
import ./timetable { Visit }
import ./trip { Position, Stop, StopKind, Trip }
import ./world { Party, PassEnds, World }

// Pooling makes no stop later than this after the time that was promised, except in a rescue.
pub const max_delay = 20m

// A return aims to be this long before its deadline, to allow for traffic.
pub const margin = 15m

// A trip takes no more parties once it has this many stops to make.
const max_stops = 30

// Starting a trip needs a volunteer, so it counts as this much more driving.
const new_trip_cost = 10m

// Only this many of a leg's best options are worth a chain of hand-overs.
const max_chains = 3

// The most ways out that `by_other_drivers` returns.
const max_other_ways = 20

// A hurried return arrives as soon as it can, even if that's late, or after the van's shift.
pub type Purpose = outward | back | hurried_back

// Half of a ride, and what the search for it has to meet.
pub data Leg {
  ride: Text,
  party: Party,
  purpose: Purpose,
  ready_at: Moment,
  deadline: Moment,  // for the party to be aboard again, as far as this search goes
  naming: Naming,
  waiting: read Waiting,
}

// When a search has to have a party aboard by. One that's waiting has no such time.
pub fn deadline_for(world: World, waiting: Waiting, ride: Str) -> Moment {
  if waiting.has(ride) { world.now + forever } else { world.party(ride).deadline }
}

fn Leg.end_by(self, slot: Slot) -> Moment {
  if @purpose is :hurried_back { slot.end_by } else { min(slot.end_by, slot.shift_end) }
}

// How far ahead to look for vans and drivers.
fn Leg.horizon(self) -> Moment {
  if @purpose is :hurried_back and @naming is :required_by(last) { last } else { @deadline }
}

// Wherever the trip would go with this leg on it.
fn Leg.places_with(self, trip: Trip) -> List<PlaceId> {
  Set.of([center, @party.berth, @party.destination] + trip.stops.map(stop => stop.place)).keys()
}

fn Leg.free_time(self, world: World, schedule: Schedule, rota: Rota) -> FreeTime {
  (pickup, drop_off) = @calls(world)
  FreeTime(world, schedule.trips, rota, pickup.place, drop_off.place, @horizon())
}

// A stop as the search sees it. Its visit's travel time is filled in once the order is known.
pub data Call { place: PlaceId, visit: Visit }

fn call(place: PlaceId, earliest: Moment, wanted: Moment, latest: Moment, waits: Bool) -> Call {
  Call { place, visit: Visit { travel: 0s, earliest, wanted, latest, waits } }
}

// Keeps the call within its driver's pass, and like a deadline, aims to be a little before that.
fn Call.limited_by(self, passes: PassEnds) -> Call {
  end = passes.get(@place) else return self
  Visit { earliest, wanted, latest, waits, .. } = @visit
  call(@place, earliest, min(wanted, end - margin), min(latest, end), waits)
}

// The leg's pickup and its drop-off.
fn Leg.calls(self, world: World) -> (Call, Call) {
  Party { berth, destination, stay, .. } = @party
  (ready, deadline, end) = (@ready_at, @deadline, world.now + forever)
  match @purpose {
    :outward => {
      latest = deadline - world.harbor.travel(destination, berth) - stay
      (call(berth, ready, ready, latest, true), call(destination, ready, latest, latest, false))
    }
    :back => (
      call(destination, ready, deadline, deadline, true),
      call(berth, ready, deadline - margin, deadline, false),
    )
    :hurried_back =>
      (call(destination, ready, ready, end, true), call(berth, ready, end, end, false))
  }
}

// How far a planned stop may move to make room. A pickup never gets earlier, since its party
// wouldn't be there. Only a hurried return may use up another party's margin, or the stay of one
// that has left its ship.
pub fn call_for(
  world: World,
  plans: Itineraries,
  stop: Stop,
  purpose: Purpose,
  waiting: Waiting,
) -> Call {
  claim if stop.kind.is_pickup { result.visit.earliest == stop.at }

  // Making room for someone else can't make a party late, or later if it already is.
  claim if stop.kind is :reach_ship and not waiting.has(stop.ride) {
    result.visit.latest <= max(stop.at, world.party(stop.ride).deadline)
  }

  latest = match stop.kind {
    :leave_ship | :leave_shore => stop.promised + max_delay
    :reach_shore => match plans.at(stop.ride, :leave_shore) {
      some(leaves) => {
        party = world.party(stop.ride)
        stay = if purpose is :hurried_back { party.shortest_stay() } else { party.stay }
        min(leaves - stay, stop.promised + max_delay)
      }
      none => if waiting.has(stop.ride) { world.now + forever } else { stop.at }
    }
    :reach_ship => {
      deadline = deadline_for(world, waiting, stop.ride)
      if purpose is :hurried_back {
        deadline
      } else {
        min(deadline - margin, stop.promised + max_delay)
      }
    }
  }

  earliest = if stop.kind.is_pickup { stop.at } else { world.now }
  call(stop.place, earliest, stop.at, max(latest, stop.at), stop.kind.is_pickup)
}

// Times the calls in this order. The last time is the van's arrival at the center.
pub fn time_calls(
  world: World,
  slot: Slot,
  calls: [Call],
  end_by: Moment,
  passes: PassEnds = Map(),
) -> List<Moment>? {
  claim if result is some(times) {
    times.size == calls.size + 1
      and every i, next in calls { next.visit.earliest <= times[i] <= next.visit.latest }
  }

  var visits = List<Visit>(), place = slot.start.place
  visits.reserve(calls.size + 1)
  for done, next in calls {
    invariant visits.size == done and every i in 0..done {
      visits[i].earliest == calls[i].visit.earliest and visits[i].latest == calls[i].visit.latest
    }

    visits.push(Visit { ..next.visit, travel: world.harbor.travel(place, next.place) })
    place = next.place
  }

  home = call(center, world.now, end_by, end_by, false).limited_by(passes)
  visits.push(Visit { ..home.visit, travel: world.harbor.travel(place, center) })
  timetable.times_for(slot.start.at, visits)
}

// One way to carry the leg. `pickup` and `drop_off` are its positions among the trip's stops.
pub data Option {
  slot: Slot,
  pickup: Int,
  drop_off: Int,
  times: List<Moment>,
  departs_at: Moment,
  cost: Duration = 0s,
  names: Names = Map(),     // for its trip, and any that are handed over
  runs_over: Bool = false,  // past the hours of the driver who has claimed its trip
}

pub fn Option.arrives_at(self) -> Moment { @times[@drop_off] }

// Whether the stops that the slot's trip already has are given times that they may move to.
pub spec fn Option.is_harmless(self, world: World, schedule: Schedule, leg: Leg) -> Bool {
  @pickup < @drop_off
    and if @slot.position is some(position) {
      schedule.trips.get(position) is some(trip) and every i, stop in trip.stops {
        @times.get(@new_position(i)) is some(time) and may_move(world, leg.waiting, stop, time)
      }
    }
}

spec fn Option.new_position(self, i: Int) -> Int {
  if i < @pickup { i } else if i + 1 < @drop_off { i + 1 } else { i + 2 }
}

pub type Preference = cheapest | soonest

pub fn Leg.preference(self) -> Preference {
  if @purpose is :hurried_back { :soonest } else { :cheapest }
}

// Lower is better.
fn Option.rank(self, preference: Preference) -> (Moment, Duration) {
  (if preference is :soonest { @arrives_at() } else { Moment.epoch() }, @cost)
}

// The best option in each slot that has one, without regard to drivers.
pub fn options(world: World, schedule: Schedule, leg: Leg) -> List<Option> {
  claim every option in result { option.is_harmless(world, schedule, leg) }

  plans = schedule.itineraries()
  slots = schedule.slots(world, max(leg.horizon(), leg.ready_at))
  slots.filter_map(slot => best_in(world, schedule, plans, leg, slot, PassEnds()))
}

// The best way to use one of these options' slots that someone could drive. Looking through every
// driver is slow, so this stops once the rest of the options are no better.
pub fn choose(
  world: World,
  schedule: Schedule,
  leg: Leg,
  options: [Option],
  preference: Preference,
) -> Option? {
  claim if result is some(chosen)
      and (every option in options { option.is_harmless(world, schedule, leg) }) {
    chosen.is_harmless(world, schedule, leg)
  }

  var best: Option? = none, free: FreeTime? = none
  rota = Rota(world, schedule.trips)
  for i, option in options.sorted_by(each => each.rank(preference)) {
    if best is some(found) and found.rank(preference) <= option.rank(preference) { break }
    drivable = if leg.naming is :if_possible {
      named_if_possible(world, schedule, rota, leg, option) else continue
    } else if i < max_chains and named(world, schedule, rota, leg, option, :chain) is some(easy) {
      easy
    } else {
      if free is none { free = leg.free_time(world, schedule, rota) }
      times = free else panic("it was just found")
      within_free_time(world, schedule, rota, times, leg, option) else continue
    }

    if best is not some(found) or drivable.rank(preference) < found.rank(preference) {
      best = drivable
    }
  }

  best
}

// The option as it's timed, with the names that it needs, or none if it can't have one.
fn named(
  world: World,
  schedule: Schedule,
  rota: Rota,
  leg: Leg,
  option: Option,
  reach: Reach,
) -> Option? {
  claim if result is some(found) { found == Option { ..option, names: found.names } }

  trip = try option.to_trip(world, schedule, leg)
  if trip.driver is not none and not world.is_within_hours(trip) { return none }
  Option { ..option, names: try rota.names_for(world, schedule.trips, trip, reach) }
}

// Searches the option's slot again for each time that a driver has free, unless its own will do.
fn within_free_time(
  world: World,
  schedule: Schedule,
  rota: Rota,
  free: FreeTime,
  leg: Leg,
  option: Option,
) -> Option? {
  claim if result is some(found) and option.is_harmless(world, schedule, leg) {
    found.is_harmless(world, schedule, leg)
  }

  (slot, trip) = (option.slot, trip_in(schedule, option.slot))
  stints = free.in_slot(world, slot, trip, leg.end_by(slot))
  if stints.is_empty() { return none }

  (departs_at, ends_at) =
    (max(option.departs_at, slot.start.at), option.times[option.times.size - 1])
  if stints.any(stint => stint.from <= departs_at and ends_at <= stint.until)
      and named(world, schedule, rota, leg, option, :one_hand_over) is some(easy) {
    return easy
  }

  plans = schedule.itineraries()
  retimed = free_time.widest(world, stints, leg.places_with(trip)).filter_map(window => {
    best_in(world, schedule, plans, leg, window.stint.narrow(slot, trip), window.passes)
  })

  for each in retimed.sorted_by(each => each.rank(leg.preference())) {
    if named(world, schedule, rota, leg, each, :one_hand_over) is some(found) { return found }
  }

  none
}

// A way out for each driver's stints in each of these options' slots. Those that have time for the
// whole ride come first, and then the soonest.
pub fn by_other_drivers(
  world: World,
  schedule: Schedule,
  leg: Leg,
  options: [Option],
) -> List<Option> {
  claim every option in result { option.is_harmless(world, schedule, leg) }

  (rota, plans) = (Rota(world, schedule.trips), schedule.itineraries())
  free = leg.free_time(world, schedule, rota)
  Party { berth, destination, stay, .. } = leg.party
  way_back = world.harbor.travel(destination, berth) + world.harbor.travel(berth, center)

  var choices = List<((Bool, Moment), Size, Stint)>()
  for i, option in options {
    trip = trip_in(schedule, option.slot)
    for stint in free.in_slot(world, option.slot, trip, leg.end_by(option.slot)) {
      arrives_at = option.arrives_at() + max(stint.from - option.departs_at, 0s)
      choices.push(((stint.until < arrives_at + stay + way_back, arrives_at), i, stint))
    }
  }

  var found = List<Option>()
  for (_, i, stint) in choices.sorted_by(choice => choice.0) {
    if found.size == max_other_ways { break }
    (slot, was) = (options[i].slot, trip_in(schedule, options[i].slot))
    window = stint.window(world, leg.places_with(was)) else continue
    option =
      best_in(world, schedule, plans, leg, stint.narrow(slot, was), window.passes) else continue

    // The search keeps a driver who has claimed a trip, so this one is made out to have.
    trip = (option.to_trip(world, schedule, leg) else continue).claimed_by(
      world.roster.ids[stint.driver]
    )
    if not world.has_driver_for(trip) or not world.is_within_hours(trip) { continue }
    names = rota.names_for(world, schedule.trips, trip, :one_hand_over) else continue
    found.push(Option { ..option, names })
  }

  found
}

// Only a trip that had no name, or no stops, may be left without one. A claimed trip may run past
// its driver's hours if it has set off, or if the return is hurried.
fn named_if_possible(
  world: World,
  schedule: Schedule,
  rota: Rota,
  leg: Leg,
  option: Option,
) -> Option? {
  claim if result is some(found) and option.is_harmless(world, schedule, leg) {
    found.is_harmless(world, schedule, leg)
  }

  timed = try within_passes(world, schedule, leg, option)
  (was, trip) = (trip_in(schedule, timed.slot), try timed.to_trip(world, schedule, leg))
  if was.driver is none and (was.pencilled is none or was.stops.is_empty()) {
    names = rota.names_for(world, schedule.trips, trip, :free_only)
    return Option { ..timed, names: names else Names.of_pairs([(trip.number, none)]) }
  }

  runs_over = trip.driver is not none and not world.is_within_hours(trip)
  if runs_over and trip.phase is :planned and leg.purpose is not :hurried_back { return none }
  Option {
    ..timed,
    runs_over,
    names: try rota.names_for(world, schedule.trips, trip, :one_hand_over),
  }
}

// An option's times usually suit some driver's passes. If not, its slot is searched again within
// them.
fn within_passes(world: World, schedule: Schedule, leg: Leg, option: Option) -> Option? {
  claim if result is some(found) and option.is_harmless(world, schedule, leg) {
    found.is_harmless(world, schedule, leg)
  }

  if option.to_trip(world, schedule, leg) is not none { return option }
  trip = trip_in(schedule, option.slot)
  ends = world.pass_ends(trip.driver, leg.places_with(trip))
  if ends.is_empty() { return none }

  plans = schedule.itineraries()
  ends
    .filter_map(passes => best_in(world, schedule, plans, leg, option.slot, passes))
    .min_by(found => found.rank(leg.preference()))
}

// The trip in a slot, which in a gap is a new one with no stops.
fn trip_in(schedule: Schedule, slot: Slot) -> Trip {
  if slot.position is some(position) { return schedule.trips[position] }
  at = slot.start.at
  Trip { number: schedule.last_number + 1, van: slot.van, departs_at: at, ends_at: at, stops: [] }
}

fn best_in(
  world: World,
  schedule: Schedule,
  plans: Itineraries,
  leg: Leg,
  slot: Slot,
  passes: PassEnds,
) -> Option? {
  claim if result is some(option) { option.is_harmless(world, schedule, leg) }

  wanted = leg.calls(world)
  (pickup, drop_off) = (wanted.0.limited_by(passes), wanted.1.limited_by(passes))
  end_by = leg.end_by(slot)
  if end_by < pickup.visit.earliest or slot.start.at > drop_off.visit.latest { return none }

  trip = trip_in(schedule, slot)
  if trip.stops.size + 2 > max_stops { return none }
  planned = trip.stops.map(
    stop => call_for(world, plans, stop, leg.purpose, leg.waiting).limited_by(passes)
  )

  room = world.van(slot.van).seats - leg.party.people
  search = Search { planned, loads: trip.loads(), room, start: slot.start, end_by }
  var best: Option? = none
  for (i, j) in search.openings(world.harbor, pickup, drop_off) {
    invariant if best is some(option) { option.is_harmless(world, schedule, leg) }

    var calls = copy planned
    calls.insert(j, drop_off)
    calls.insert(i, pickup)
    times = time_calls(world, slot, calls, end_by, passes) else continue

    departs_at = if trip.phase is :planned {
      times[0] - world.harbor.travel(center, calls[0].place)
    } else {
      trip.departs_at
    }

    if departs_at >= slot.shift_end { continue }

    var option = Option { slot, pickup: i, drop_off: j + 1, times, departs_at }
    option.cost = cost_of(option, trip, leg)
    if best is not some(other) or option.rank(leg.preference()) < other.rank(leg.preference()) {
      best = option
    }
  }

  best
}

// A trip that a leg might join. It can only pick the party up while at most `room` are aboard.
type Search { planned: [Call], loads: List<Int>, room: Int, start: Position, end_by: Moment }

// Each pair says how many planned calls come before the pickup, and how many before the drop-off.
// Most pairs don't fit, and this rules each of those out in a few steps, without timing the trip.
fn Search.openings(self, harbor: Harbor, pickup: Call, drop_off: Call) -> List<(Int, Int)> {
  claim every pair in result { pair.0 <= pair.1 }

  // Where the van has to be for each call, and at the end, if it's to make all the rest.
  count = @planned.size
  var due = List.filled(count + 1, Position { place: center, at: @end_by })
  for i, next in reverse @planned {
    last_chance = due[i + 1].at - harbor.travel(next.place, due[i + 1].place)
    due[i] = Position { place: next.place, at: min(next.visit.latest, last_chance) }
  }

  var found = List<(Int, Int)>(), before_pickup = @start
  for i in 0..=count {
    var carrying = soonest(harbor, before_pickup, pickup)
    for j in i..=count {
      van = carrying else break
      if @loads[j] > @room { break }
      if soonest(harbor, van, drop_off) is some(after)
          and after.at + harbor.travel(after.place, due[j].place) <= due[j].at {
        found.push((i, j))
      }

      if j < count { carrying = soonest(harbor, van, @planned[j]) }
    }

    if i < count {
      before_pickup = soonest(harbor, before_pickup, @planned[i]) else break
    }
  }

  found
}

// The soonest that a van can make a call, or none if that's too late.
fn soonest(harbor: Harbor, van: Position, next: Call) -> Position? {
  at = max(van.at + harbor.travel(van.place, next.place), next.visit.earliest)
  if at <= next.visit.latest { Position { place: next.place, at } } else { none }
}

// The van's extra time on the road, plus the time that its parties lose.
fn cost_of(option: Option, trip: Trip, leg: Leg) -> Duration {
  times = option.times
  var cost = (times[times.size - 1] - option.departs_at) - (trip.ends_at - trip.departs_at)
  if option.slot.position is none { cost += new_trip_cost }

  for i, stop in trip.stops {
    moved_by = if i < option.pickup { 0 } else if i + 1 < option.drop_off { 1 } else { 2 }
    if not stop.kind.is_pickup { cost += times[i + moved_by] - stop.at }
  }

  if leg.purpose is :outward { return cost + (option.arrives_at() - leg.ready_at) }
  margin_used = max(option.arrives_at() - (leg.deadline - margin), 0s)
  cost + (leg.deadline - times[option.pickup]) + margin_used * 4
}

// The slot's trip with the leg on it, or none if no driver could drive that.
pub fn Option.to_trip(self, world: World, schedule: Schedule, leg: Leg) -> Trip? {
  claim if result is some(trip)
      and @is_harmless(world, schedule, leg)
      and @slot.position is some(position) {
    every stop in schedule.trips[position].stops { keeps(world, leg.waiting, trip, stop) }
  }

  var trip = trip_in(schedule, @slot)
  (pickup, drop_off): (StopKind, StopKind) = if leg.purpose is :outward {
    (:leave_ship, :reach_shore)
  } else {
    (:leave_shore, :reach_ship)
  }

  trip.stops.insert(@pickup, leg.stop(pickup, @times[@pickup]))
  trip.stops.insert(@drop_off, leg.stop(drop_off, @times[@drop_off]))
  trip.departs_at = @departs_at
  trip.set_times(@times)
  if world.has_driver_for(trip) { trip } else { none }
}

fn Leg.stop(self, kind: StopKind, at: Moment) -> Stop {
  Stop { ride: @ride, kind, place: @party.place_of(kind), people: @party.people, at, promised: at }
}
