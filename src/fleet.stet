// The mission's vans, and its volunteer drivers with their gate passes and hours.
import json { Json }
import ./harbor { Code, Harbor, PlaceId }

// Passenger seats, or the people in a party.
pub type People = Int where 1 <= it <= 60

pub data Shift is Json { from: Moment, until: Moment } where from < until

// A van is only planned during its shifts, so one with none is off the road.
pub data Van { seats: People, shifts: List<Shift> }

// Shifts may overlap, so this is the one that goes on longest.
pub fn Van.shift_at(self, time: Moment) -> Shift? { @shifts_at(time).max_by(shift => shift.until) }

pub fn Van.shifts_at(self, time: Moment) -> List<Shift> {
  @shifts.filter(shift => shift.from <= time < shift.until)
}

pub data Pass is Json { gate: Code, valid_until: Moment }

// A driver whose `hours` were never set can come at any time.
pub data Driver { name: Text, passes: List<Pass>, hours: List<Shift>? = none }

// Periods that touch or overlap count as one.
pub fn Driver.can_come(self, from: Moment, until: Moment) -> Bool {
  claim result == every time: Moment {
    if from <= time < until { @is_available_at(time) }
  }

  hours = @hours else return true
  var reached = from
  while reached < until {
    period = hours.first_where(each => each.from <= reached < each.until) else return false
    reached = period.until
  }

  true
}

// Whether this driver can come at every time before `until` that they could when they were `was`.
pub fn Driver.keeps_hours_of(self, was: Driver, until: Moment) -> Bool {
  periods = was.hours else return @hours is none
  periods.all(period => @can_come(period.from, min(period.until, until)))
}

pub spec fn Driver.is_available_at(self, time: Moment) -> Bool {
  if @hours is some(hours) {
    any period in hours { period.from <= time < period.until }
  }
}

pub fn Driver.may_enter(self, gate: Str, time: Moment) -> Bool {
  claim result == any pass in @passes { pass.gate == gate and time <= pass.valid_until }

  @passes.any(pass => pass.gate == gate and time <= pass.valid_until)
}

pub fn Driver.may_visit(self, harbor: Harbor, place: PlaceId, time: Moment) -> Bool {
  harbor.places[place].gate is not some(gate) or @may_enter(gate, time)
}
