// Every trip that hasn't ended, and the slots in which a van could take on more.
import ./fleet { People, Shift }
import ./harbor { center }
import ./trip { Stop, StopKind, Trip }
import ./whereabouts { Position }
import ./world { World }

// A trip is planned at least this long before it departs, so that a driver can claim it.
pub const notice = 10m

// Pooling makes no stop later than this after the time that was promised, except in a rescue.
pub const max_delay = 20m

// A return aims to be this long before its deadline, to allow for traffic.
pub const margin = 15m

// The trips are in the order that they depart.
pub data Schedule { trips: List<Trip> = [], last_number: Int = 0 }

// Adds a trip, or replaces the one with its number.
pub fn Schedule.put(edit self, take trip: Trip) {
  @trips.retain(other => other.number != trip.number)
  @insert(trip)
}

// Adds a trip in a gap, or replaces the slot's trip.
pub fn Schedule.put_in(edit self, slot: Slot, take trip: Trip) {
  claim @trips.has(old trip)
  claim every i, other in old @trips { slot.position == i or @trips.has(other) }

  if slot.position is some(position) { _ = @trips.remove(position) }
  @insert(trip)
}

fn Schedule.insert(edit self, take trip: Trip) {
  @last_number = max(@last_number, trip.number)
  at = @trips.partition_point(other => other.departs_at <= trip.departs_at)
  @trips.insert(at, trip)
}

// Whom to pencil in for some trips, by trip number.
pub type Names = Map<Int, Text?>

// A trip that's claimed is left as it is.
pub fn Schedule.pencil(edit self, names: Names) {
  for edit trip in @trips {
    if trip.driver is none and names.get(trip.number) is some(name) { trip.pencilled = name }
  }
}

// The pickups to give up, by ride. Each takes the ride's later stops with it.
pub type Pickups = Map<Text, StopKind>

pub fn Schedule.withdraw(edit self, pickups: Pickups) {
  for edit trip in @trips {
    trip.stops.retain(
      stop => pickups.get(stop.ride) is not some(first) or Int(stop.kind) < Int(first)
    )
  }
}

// Changes the size of a party, at each of its stops and in the van that it's in.
pub fn Schedule.resize(edit self, ride: Str, people: People) {
  for edit trip in @trips {
    if trip.stops.first_where(stop => stop.ride == ride) is some(next) and not next.kind.is_pickup {
      trip.aboard += people - next.people
    }

    for edit stop in trip.stops {
      if stop.ride == ride { stop.people = people }
    }
  }
}

// Puts drop-offs ahead of the pickups that they meet, wherever the seats need it.
pub fn Schedule.let_out_first(edit self, world: World) {
  for edit trip in @trips { trip.let_out_first(world.van(trip.van).seats) }
}

pub fn Schedule.time_of(self, ride: Str, kind: StopKind) -> Moment? {
  for trip in @trips {
    if trip.stop_of(ride, kind) is some(stop) { return stop.at }
  }

  none
}

// The trip that takes a party back to its ship.
pub fn Schedule.return_trip(self, ride: Str) -> read Trip? {
  @trips.first_where(trip => trip.stop_of(ride, :reach_ship) is not none)
}

// When a party is to be aboard again, whether or not anyone is down to drive it.
pub fn Schedule.arrival(self, ride: Str) -> Moment? { @time_of(ride, :reach_ship) }

// The same, but only if its return has a name.
pub fn Schedule.named_arrival(self, ride: Str) -> Moment? {
  trip = try @return_trip(ride)
  if trip.name() is none { none } else { trip.stop_of(ride, :reach_ship)?.at }
}

pub fn Schedule.has_named_return(self, ride: Str) -> Bool { @named_arrival(ride) is not none }

// Whether somebody is down to have the party back in time.
pub fn Schedule.covers(self, world: World, ride: Str) -> Bool {
  world.party(ride).is_in_time(@named_arrival(ride))
}

// Just the trips that somebody is down for.
pub fn Schedule.named(self) -> Schedule {
  Schedule { ..self, trips: @trips.filter(trip => trip.name() is not none) }
}

pub fn Schedule.has_trip(self, number: Int) -> Bool { @trips.any(trip => trip.number == number) }

// The parties in vans that may be kept there, however late that makes them, while a rescue serves
// another first. At any other time there are none.
pub type Waiting = Set<Text>
pub const nobody: Waiting = Set()

// Whether this schedule still has every stop of the one before, with no pickup earlier, and no
// party late at its ship, or later than it already was, unless it's `waiting`.
pub spec fn Schedule.keeps_plans_of(
  self,
  before: Schedule,
  world: World,
  waiting: Waiting,
) -> Bool {
  every trip in before.trips {
    every stop in trip.stops {
      any other in @trips { keeps(world, waiting, other, stop) }
    }
  }
}

pub spec fn keeps(world: World, waiting: Waiting, trip: Trip, was: Stop) -> Bool {
  any stop in trip.stops {
    stop.ride == was.ride and stop.kind == was.kind and may_move(world, waiting, was, stop.at)
  }
}

pub spec fn may_move(world: World, waiting: Waiting, stop: Stop, to: Moment) -> Bool {
  match stop.kind {
    :leave_ship | :leave_shore => to >= stop.at
    :reach_shore => true
    :reach_ship => to <= stop.at
      or waiting.has(stop.ride)
      or (world.parties.get(stop.ride) is some(party) and to <= party.deadline)
  }
}

pub proof fn keeping_adds_up(
  world: World,
  waiting: Waiting,
  first: Schedule,
  second: Schedule,
  third: Schedule,
) {
  require second.keeps_plans_of(first, world, waiting), third.keeps_plans_of(second, world, waiting)
  claim third.keeps_plans_of(first, world, waiting)
}

// When each of a ride's stops is planned.
pub data Itinerary { times: [Moment?; 4] = [none; 4] }

pub fn Itinerary.at(self, kind: StopKind) -> Moment? { @times[Int(kind)] }

pub data Itineraries { by_ride: Map<Text, Itinerary> }

pub fn Itineraries.at(self, ride: Str, kind: StopKind) -> Moment? {
  (try @by_ride.get(ride)).at(kind)
}

pub fn Itineraries.arrival(self, ride: Str) -> Moment? { @at(ride, :reach_ship) }

pub fn Schedule.itineraries(self) -> Itineraries {
  claim every ride, itinerary in result.by_ride {
    if itinerary.at(:reach_ship) is some(time) {
      any trip in @trips {
        any stop in trip.stops {
          stop.ride == ride and stop.kind is :reach_ship and stop.at == time
        }
      }
    }
  }

  claim every trip in @trips {
    every stop in trip.stops { result.at(stop.ride, stop.kind) is not none }
  }

  var by_ride = Map<Text, Itinerary>()
  by_ride.reserve(@trips.sum(trip => trip.stops.size) / 2)
  for trip in @trips {
    for stop in trip.stops {
      by_ride.get_or_insert(stop.ride, Itinerary {}).times[Int(stop.kind)] = stop.at
    }
  }

  Itineraries { by_ride }
}

// A time when a van is free for one trip. That's the one at `position` in the schedule, which may
// grow to fill the slot, or else a new one.
pub data Slot { van: Text, position: Size?, start: Position, end_by: Moment, shift_end: Moment }

// After a van's last trip, only one gap that starts past `horizon` is listed, since the rest can
// do nothing sooner.
pub fn Schedule.slots(self, world: World, horizon: Moment) -> List<Slot> {
  var slots = List<Slot>()
  for code, van in world.vans {
    var free_at = world.now + notice
    for position, trip in @trips {
      if trip.van != code { continue }
      add_gaps(edit slots, code, van.shifts, free_at, trip.departs_at)
      free_at = max(free_at, trip.ends_at)
      if trip.phase is :heading_home(_) { continue }
      longest = van.shift_at(trip.departs_at) else continue
      slots.push(@slot_of(world, position, longest))

      // If the trip is also in a shift that began sooner, it could leave sooner in that one.
      if van.shifts_at(trip.departs_at).min_by(shift => shift.from) is some(first)
          and first.from < longest.from {
        slots.push(@slot_of(world, position, first))
      }
    }

    next = van.shifts
      .filter_map(shift => if shift.from > max(horizon, free_at) { shift.from } else { none })
      .min()
    shifts = van.shifts.filter(shift => next is not some(last) or shift.from <= last)
    add_gaps(edit slots, code, shifts, free_at, world.now + forever)
  }

  slots
}

fn add_gaps(edit slots: List<Slot>, van: Str, shifts: [Shift], from: Moment, until: Moment) {
  for shift in shifts {
    start = Position { place: center, at: max(from, shift.from) }
    if start.at < min(until, shift.until) {
      slots.push(Slot { van, position: none, start, end_by: until, shift_end: shift.until })
    }
  }
}

// How far a trip can grow in this shift before it meets another that has its van or its driver.
pub fn Schedule.slot_of(self, world: World, position: Size, shift: Shift?) -> Slot {
  trip = @trips[position]
  var start = trip.start()

  // A driver who has claimed a trip isn't asked to come any earlier.
  if trip.phase is :planned and trip.driver is none and shift is some(hours) {
    before = @trips[..position].last_where(other => other.van == trip.van)
    start.at =
      min(start.at, max(max(world.now + notice, hours.from), before?.ends_at else world.now))
  }

  next = @trips[position + 1..].first_where(other => other.shares_van_or_driver(trip))
  end_by = next?.departs_at else world.now + forever
  Slot { van: trip.van, position, start, end_by, shift_end: shift?.until else trip.ends_at }
}
