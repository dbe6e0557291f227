// All that the planner knows, as one plain value.
import ./fleet { Driver, People, Shift, Van }
import ./harbor { Harbor, PlaceId, center }
import ./roster { Roster }
import ./trip { Stop, StopKind, Trip }

pub table Progress | next_stop: StopKind {
  on_ship          | :leave_ship
  riding_out       | :reach_shore
  ashore           | :leave_shore
  riding_back      | :reach_ship
}

// The people of one ride that hasn't ended.
pub data Party {
  people: People,
  berth: PlaceId,
  destination: PlaceId,
  ready_at: Moment,  // for its next pickup
  stay: Duration,    // the least time at the destination that's worth going for
  deadline: Moment,
  sails_at: Moment,
  progress: Progress,
}

// The last time at which it's in time, or is aboard before its ship sails.
pub fn Party.last_chance(self) -> Moment { max(@deadline, @sails_at - 1us) }

// `arrival` is when it's to be aboard, or none if it has no return.
pub fn Party.is_in_time(self, arrival: Moment?) -> Bool {
  arrival is some(time) and time <= @deadline
}

pub fn Party.catches_ship(self, arrival: Moment?) -> Bool {
  arrival is some(time) and time <= @last_chance()
}

// A party counts as ashore from when it leaves its ship until it's back, even while it's in a van.
pub fn Party.has_left(self) -> Bool { @progress is not :on_ship }

// Once a party has left its ship, getting it back matters more than the length of its stay. A
// minute is still kept, so that its pickup is always after its drop-off.
pub fn Party.shortest_stay(self) -> Duration {
  if @has_left() { 1m } else { @stay }
}

pub fn Party.place_of(self, kind: StopKind) -> PlaceId {
  if kind.is_at_ship { @berth } else { @destination }
}

pub data World {
  now: Moment,
  harbor: Harbor,
  vans: Map<Text, Van>,        // by code
  drivers: Map<Text, Driver>,  // by member id
  parties: Map<Text, Party>,   // by ride id, in the order that they asked
  roster: Frozen<Roster>,      // of these drivers, in this harbor
}

pub fn World.party(self, ride: Str) -> read Party {
  @parties.get(ride) else panic("only open rides are planned")
}

pub fn World.van(self, code: Str) -> read Van {
  @vans.get(code) else panic("vans are never removed")
}

// How long a van from the center takes to have a party ashore at its ship.
pub fn World.time_to_fetch(self, party: Party) -> Duration {
  @harbor.travel(center, party.destination) + @harbor.travel(party.destination, party.berth)
}

// Whether the trip's driver has its passes, or if it's unclaimed, whether any driver does.
pub fn World.has_driver_for(self, trip: Trip) -> Bool {
  id = trip.driver else return @roster.has_holder(@roster.gates_of(trip))
  @drivers.get(id) is some(driver) and trip.is_open_to(driver, @harbor)
}

// A driver may set off this long before their trip's time, and so before their hours.
pub const max_early_start = 15m

// Whether a claimed trip is within its driver's hours. Once it has set off, only the rest counts.
pub fn World.is_within_hours(self, trip: Trip) -> Bool {
  driver = @drivers.get(trip.driver else return false) else return false
  if trip.phase is :planned { return driver.can_come(trip.departs_at, trip.ends_at) }
  from = min(max(@now, trip.departs_at + max_early_start), trip.ends_at - 1m)
  driver.can_come(from, trip.ends_at)
}

// Whether the driver of a trip that has set off can still get to these stops.
pub fn World.can_reach(self, trip: Trip, stops: [Stop]) -> Bool {
  driver = @drivers.get(trip.driver else return false) else return false
  stops.all(stop => driver.may_visit(@harbor, stop.place, stop.at))
}

// The last time that one driver can stop at each of some places that have gates.
pub type PassEnds = Map<PlaceId, Moment>

// One for each driver who has passes for these places, or just for the one who has claimed the
// trip. A driver is left out if another's passes all last at least as long.
pub fn World.pass_ends(self, claimed_by: Text?, places: [PlaceId]) -> List<PassEnds> {
  var found = List<PassEnds>()
  for driver, id in @roster.ids {
    if claimed_by is some(only) and only != id { continue }
    ends = @pass_ends_of(driver, places) else continue
    if found.any(other => last_as_long(other, ends)) { continue }
    found.retain(other => not last_as_long(ends, other))
    found.push(ends)
  }

  found
}

pub fn World.pass_ends_of(self, driver: Size, places: [PlaceId]) -> PassEnds? {
  if not @has_passes_now(driver, places) { return none }
  var ends = PassEnds()
  for place in places {
    if @roster.pass_end(driver, place) is some(end) { ends[place] = end }
  }

  ends
}

pub fn World.has_passes_now(self, driver: Size, places: [PlaceId]) -> Bool {
  places.all(place => @roster.pass_end(driver, place) is not some(end) or @now <= end)
}

// The periods in which somebody with the passes to fetch this party can come, of those that end
// after `from` and begin by `until`.
pub fn World.periods_to_fetch(self, party: Party, from: Moment, until: Moment) -> Periods {
  Periods { world: self, places: [center, party.destination, party.berth], from, until }
}

// There can be 50,000, and a caller often needs just the first, so they're found one at a time.
pub type Periods {
  world: read World,
  places: [PlaceId; 3],
  from: Moment,
  until: Moment,
  next_driver: Size = 0,
  rest: [Shift] = [],  // of the driver before that one
}

pub Periods is Iterator {
  fn next(edit self) -> Shift? {
    loop {
      if @rest.first() is some(period) and period.from <= @until {
        @rest = @rest[1..]
        return period
      }

      driver = @next_driver
      if driver == @world.roster.size() { return none }
      @next_driver += 1
      if @world.has_passes_now(driver, @places) { @rest = @world.roster.hours_after(driver, @from) }
    }
  }
}

fn last_as_long(ends: PassEnds, others: PassEnds) -> Bool {
  others.all((place, other) => ends.get(place) is some(end) and end >= other)
}

pub fn World.serves_party_ashore(self, trip: Trip) -> Bool {
  trip.stops.any(stop => @party(stop.ride).has_left())
}

pub fn World.serves_party_on_ship(self, trip: Trip) -> Bool {
  trip.stops.any(stop => not @party(stop.ride).has_left())
}

pub fn World.drop_parties_on_ships(self, edit trip: Trip) {
  trip.stops.retain(stop => @party(stop.ride).has_left())
}
