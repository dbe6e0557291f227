// A trip is one outing of a van, from the center and back to it.
part old_trips

import server/store
import ./fleet { Driver, People }
import ./harbor { Harbor, PlaceId, center }
import ./whereabouts { Position, Whereabouts }

// The four stops of a ride, in order.
pub table StopKind | is_pickup: Bool | is_at_ship: Bool {
  leave_ship       | true            | true
  reach_shore      | false           | false
  leave_shore      | true            | false
  reach_ship       | false           | true
}

// One party gets in or out at each stop, so several in a row may have the same place and time.
pub data Stop {
  ride: Text,
  kind: StopKind,
  place: PlaceId,
  people: People,
  at: Moment,
  promised: Moment,  // the time that it had when it was put on this trip
}

// What the stop adds to the number of passengers.
pub fn Stop.boarding(self) -> Int {
  if @kind.is_pickup { @people } else { -@people }
}

// A trip that's heading home has no stops left, and takes on no more.
pub type Phase = planned | running(Whereabouts) | heading_home(Whereabouts)

pub data Trip {
  number: Int,
  van: Text,
  driver: Text? = none,     // the member who has claimed it
  pencilled: Text? = none,  // the member who could drive it, while nobody has claimed it
  phase: Phase = :planned,
  departs_at: Moment,
  ends_at: Moment,
  aboard: Int = 0,    // the passengers who are in the van now
  stops: List<Stop>,  // those that haven't been reported yet
}

// Works out where its van has got to by now. One that's already home stays there.
pub fn Trip.advance(edit self, now: Moment, harbor: Harbor) {
  next = @stops.first()?.place else center
  match edit @phase {
    :planned => {}
    :running(van) => van = van.as_of(now, harbor, next)
    :heading_home(van) => if @ends_at > now {
      van = van.as_of(now, harbor, next)
      @ends_at = van.drive_end.at + harbor.travel(van.drive_end.place, center)
    }
  }
}

// Whoever is down to drive it.
pub fn Trip.name(self) -> read Text? {
  if @driver is some(id) { return id }
  try @pencilled
}

pub fn Trip.claimed_by(self, driver: Str) -> Trip { Trip { ..self, driver, pencilled: none } }

pub fn Trip.overlaps(self, other: Trip) -> Bool { @is_out_between(other.departs_at, other.ends_at) }

pub fn Trip.is_out_between(self, from: Moment, until: Moment) -> Bool {
  @departs_at < until and from < @ends_at
}

pub fn Trip.stop_of(self, ride: Str, kind: StopKind) -> read Stop? {
  @stops.first_where(stop => stop.kind == kind and stop.ride == ride)
}

// Where the drive to the first of its stops begins.
pub fn Trip.start(self) -> Position {
  match @phase {
    :planned => Position { place: center, at: @departs_at }
    :running(van) => van.drive_end
    :heading_home(_) => Position { place: center, at: @ends_at }
  }
}

// A van that has set off has to come home, even if it has no stops left.
pub fn Trip.is_needed(self) -> Bool { @phase is not :planned or not @stops.is_empty() }

pub fn Trip.shares_van_or_driver(self, other: Trip) -> Bool {
  @van == other.van or (@driver is not none and @driver == other.driver)
}

pub fn Trip.clashes_with(self, other: Trip) -> Bool {
  @overlaps(other) and @shares_van_or_driver(other)
}

// Whether the driver has a pass for each gate, at the time that the trip stops there. The van is
// kept at the center, so a pass for that has to last until the trip ends.
pub fn Trip.is_open_to(self, driver: Driver, harbor: Harbor) -> Bool {
  claim result
    == (has_pass(driver, harbor, center, @ends_at)
      and every stop in @stops { has_pass(driver, harbor, stop.place, stop.at) })

  driver.may_visit(harbor, center, @ends_at)
    and @stops.all(stop => driver.may_visit(harbor, stop.place, stop.at))
}

pub spec fn has_pass(driver: Driver, harbor: Harbor, place: PlaceId, at: Moment) -> Bool {
  if harbor.places.get(place)?.gate is some(gate) {
    any pass in driver.passes { pass.gate == gate and at <= pass.valid_until }
  }
}

// `times` has one for each stop, and then one for the end of the trip.
pub fn Trip.set_times(edit self, times: [Moment]) {
  require times.size == @stops.size + 1
  claim @stops.size == (old @stops).size
  claim every i, stop in old @stops { @stops[i] == Stop { ..stop, at: times[i] } }

  for i, edit stop in @stops { stop.at = times[i] }
  @ends_at = times[times.size - 1]
}

// How many are aboard now, and then after each stop.
pub fn Trip.loads(self) -> List<Int> {
  var loads: List<Int> = [@aboard]
  for i, stop in @stops { loads.push(loads[i] + stop.boarding()) }
  loads
}

// Where the van would be too full, lets parties out before others get in at that place and time.
pub fn Trip.let_out_first(edit self, seats: Int) {
  loads = @loads()
  if loads.all(load => load <= seats) { return }

  var stops = List<Stop>()
  for together in @stops.chunks_by(stop => (stop.place, stop.at)) {
    is_too_full = loads[stops.size..][..together.size + 1].any(load => load > seats)
    stops.append(together.sorted_by(stop => {
      is_too_full and together.any(other => other.ride == stop.ride and other.kind.is_pickup)
    }))
  }

  @stops = stops
}
