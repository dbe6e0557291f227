// Finds the ways to fit one leg of a ride into the schedule, on a trip of its own or a shared one.
// Who is free to drive them is for driver_search.stet.
import ./harbor { Harbor, center }
import ./leg { Call, Leg, Preference, call_for, time_calls }
import ./schedule { Itineraries, Names, Schedule, Slot, keeps, margin, may_move }
import ./trip { StopKind, Trip }
import ./whereabouts { Position }
import ./world { PassEnds, World }

// A trip takes no more parties once it has this many stops to make.
const max_stops = 30

// Starting a trip needs a volunteer, so it counts as this much more driving.
const new_trip_cost = 10m

// What each minute of a return's margin costs. A later return also gives its party a minute more
// ashore, so at 1 the margin would be given away for nothing. At 4, the whole of it is only used up
// to save about 45 minutes, which is a short trip's worth.
const margin_weight = 4

// One way to carry the leg. `pickup` and `drop_off` are its positions among the trip's stops.
pub data Option {
  slot: Slot,
  pickup: Int,
  drop_off: Int,
  times: List<Moment>,
  departs_at: Moment,
  cost: Duration = 0s,
  names: Names = Map(),     // for its trip, and any that are handed over
  runs_over: Bool = false,  // past the hours of the driver who has claimed its trip
}

pub fn Option.arrives_at(self) -> Moment { @times[@drop_off] }

// Whether the stops that the slot's trip already has are given times that they may move to.
pub spec fn Option.is_harmless(self, world: World, schedule: Schedule, leg: Leg) -> Bool {
  @pickup < @drop_off
    and if @slot.position is some(position) {
      schedule.trips.get(position) is some(trip) and every i, stop in trip.stops {
        @times.get(@new_position(i)) is some(time) and may_move(world, leg.waiting, stop, time)
      }
    }
}

spec fn Option.new_position(self, i: Int) -> Int {
  if i < @pickup { i } else if i + 1 < @drop_off { i + 1 } else { i + 2 }
}

// Lower is better.
pub fn Option.rank(self, preference: Preference) -> (Moment, Duration) {
  (if preference is :soonest { @arrives_at() } else { Moment.epoch() }, @cost)
}

// The best option in each slot that has one, without regard to drivers.
pub fn options(world: World, schedule: Schedule, leg: Leg) -> List<Option> {
  claim every option in result { option.is_harmless(world, schedule, leg) }

  plans = schedule.itineraries()
  slots = schedule.slots(world, max(leg.horizon(), leg.ready_at))
  slots.filter_map(slot => best_in(world, schedule, plans, leg, slot, PassEnds()))
}

// The trip in a slot, which in a gap is a new one with no stops.
pub fn trip_in(schedule: Schedule, slot: Slot) -> Trip {
  if slot.position is some(position) { return schedule.trips[position] }
  at = slot.start.at
  Trip { number: schedule.last_number + 1, van: slot.van, departs_at: at, ends_at: at, stops: [] }
}

// The best way to carry the leg in this slot, with no stop after one of these `passes` has ended.
pub fn best_in(
  world: World,
  schedule: Schedule,
  plans: Itineraries,
  leg: Leg,
  slot: Slot,
  passes: PassEnds,
) -> Option? {
  claim if result is some(option) { option.is_harmless(world, schedule, leg) }

  wanted = leg.calls(world)
  (pickup, drop_off) = (wanted.0.limited_by(passes), wanted.1.limited_by(passes))
  end_by = leg.end_by(slot)
  if end_by < pickup.visit.earliest or slot.start.at > drop_off.visit.latest { return none }

  trip = trip_in(schedule, slot)
  if trip.stops.size + 2 > max_stops { return none }
  planned = trip.stops.map(
    stop => call_for(world, plans, stop, leg.purpose, leg.waiting).limited_by(passes)
  )

  room = world.van(slot.van).seats - leg.party.people
  search = Search { planned, loads: trip.loads(), room, start: slot.start, end_by }
  var best: Option? = none
  for (i, j) in search.openings(world.harbor, pickup, drop_off) {
    invariant if best is some(option) { option.is_harmless(world, schedule, leg) }

    var calls = copy planned
    calls.insert(j, drop_off)
    calls.insert(i, pickup)
    times = time_calls(world, slot, calls, end_by, passes) else continue

    departs_at = if trip.phase is :planned {
      times[0] - world.harbor.travel(center, calls[0].place)
    } else {
      trip.departs_at
    }

    if departs_at >= slot.shift_end { continue }

    var option = Option { slot, pickup: i, drop_off: j + 1, times, departs_at }
    option.cost = cost_of(option, trip, leg)
    if best is not some(other) or option.rank(leg.preference()) < other.rank(leg.preference()) {
      best = option
    }
  }

  best
}

// A trip that a leg might join. It can only pick the party up while at most `room` are aboard.
type Search { planned: [Call], loads: List<Int>, room: Int, start: Position, end_by: Moment }

// Each pair says how many planned calls come before the pickup, and how many before the drop-off.
// Most pairs don't fit, and this rules each of those out in a few steps, without timing the trip.
fn Search.openings(self, harbor: Harbor, pickup: Call, drop_off: Call) -> List<(Int, Int)> {
  claim every pair in result { pair.0 <= pair.1 }

  // Where the van has to be for each call, and at the end, if it's to make all the rest.
  count = @planned.size
  var due = List.filled(count + 1, Position { place: center, at: @end_by })
  for i, next in reverse @planned {
    last_chance = due[i + 1].at - harbor.travel(next.place, due[i + 1].place)
    due[i] = Position { place: next.place, at: min(next.visit.latest, last_chance) }
  }

  var found = List<(Int, Int)>(), before_pickup = @start
  for i in 0..=count {
    var carrying = soonest(harbor, before_pickup, pickup)
    for j in i..=count {
      van = carrying else break
      if @loads[j] > @room { break }
      if soonest(harbor, van, drop_off) is some(after)
          and after.at + harbor.travel(after.place, due[j].place) <= due[j].at {
        found.push((i, j))
      }

      if j < count { carrying = soonest(harbor, van, @planned[j]) }
    }

    if i < count {
      before_pickup = soonest(harbor, before_pickup, @planned[i]) else break
    }
  }

  found
}

// The soonest that a van can make a call, or none if that's too late.
fn soonest(harbor: Harbor, van: Position, next: Call) -> Position? {
  at = max(van.at + harbor.travel(van.place, next.place), next.visit.earliest)
  if at <= next.visit.latest { Position { place: next.place, at } } else { none }
}

// The van's extra time on the road, plus the time that its parties lose.
fn cost_of(option: Option, trip: Trip, leg: Leg) -> Duration {
  times = option.times
  var cost = (times[times.size - 1] - option.departs_at) - (trip.ends_at - trip.departs_at)
  if option.slot.position is none { cost += new_trip_cost }

  for i, stop in trip.stops {
    moved_by = if i < option.pickup { 0 } else if i + 1 < option.drop_off { 1 } else { 2 }
    if not stop.kind.is_pickup { cost += times[i + moved_by] - stop.at }
  }

  if leg.purpose is :outward { return cost + (option.arrives_at() - leg.ready_at) }
  margin_used = max(option.arrives_at() - (leg.deadline - margin), 0s)
  cost + (leg.deadline - times[option.pickup]) + margin_used * margin_weight
}

// The slot's trip with the leg on it, or none if no driver could drive that.
pub fn Option.to_trip(self, world: World, schedule: Schedule, leg: Leg) -> Trip? {
  claim if result is some(trip)
      and @is_harmless(world, schedule, leg)
      and @slot.position is some(position) {
    every stop in schedule.trips[position].stops { keeps(world, leg.waiting, trip, stop) }
  }

  var trip = trip_in(schedule, @slot)
  (pickup, drop_off): (StopKind, StopKind) = if leg.purpose is :outward {
    (:leave_ship, :reach_shore)
  } else {
    (:leave_shore, :reach_ship)
  }

  trip.stops.insert(@pickup, leg.stop(pickup, @times[@pickup]))
  trip.stops.insert(@drop_off, leg.stop(drop_off, @times[@drop_off]))
  trip.departs_at = @departs_at
  trip.set_times(@times)
  if world.has_driver_for(trip) { trip } else { none }
}
