// The drivers' passes and hours, laid out so that all of them can be searched quickly. Here a
// driver is known by their position.
import ./fleet { Driver, Shift }
import ./harbor { Harbor, PlaceId, center }
import ./trip { Trip }
import ./whereabouts { Position }

// This is all the time that a Moment can hold. `forever` is only 31 years.
const always = Shift {
  from: Moment.from_seconds(-576_460_752_303),
  until: Moment.from_seconds(576_460_752_303),
}

// One of a driver's periods, once those that touch or overlap have been joined.
data Period { driver: Size, from: Moment, until: Moment }

// A search skips a whole block if its periods all end too soon.
data Block { periods: List<Period>, last_end: Moment }
const block_size = 16

pub type Roster {
  pub readonly ids: List<Text>,
  positions: Map<Text, Size>,
  hours: List<List<Shift>>,        // in order, with a gap after each period
  pass_ends: List<List<Moment>?>,  // by place, if it has a gate, and then by driver
  blocks: List<Block>,             // of everyone's periods, in the order that they begin
}

pub fn Roster.new(drivers: Map<Text, Driver>, harbor: Harbor) -> Roster {
  var positions = Map<Text, Size>(), hours = List<List<Shift>>(), gates = Map<Text, List<Moment>>()
  for place in harbor.places {
    if place.gate is some(gate) { gates[gate] = List.filled(drivers.size, always.from) }
  }

  for id, driver in drivers {
    for pass in driver.passes {
      edit ends = gates.get(pass.gate) else continue
      ends[hours.size] = max(ends[hours.size], pass.valid_until)
    }

    positions[id] = hours.size
    hours.push(if driver.hours is some(periods) { without_overlaps(periods) } else { [always] })
  }

  pass_ends: List<List<Moment>?> = harbor.places.map(place => copy try gates.get(try place.gate))
  Roster { ids: drivers.keys(), positions, blocks: blocks_of(hours), hours, pass_ends }
}

fn blocks_of(hours: [List<Shift>]) -> List<Block> {
  var all = List<Period>()
  for driver, periods in hours {
    for Shift { from, until } in periods { all.push(Period { driver, from, until }) }
  }

  all.sort_by_int(period => period.from.micros())
  all.chunks(block_size).map(periods => {
    last_end = periods.max_by(period => period.until)?.until else panic("no chunk is empty")
    Block { periods, last_end }
  })
}

fn without_overlaps(periods: [Shift]) -> List<Shift> {
  var joined = List<Shift>()
  for period in periods.sorted_by(each => each.from) {
    if joined.last() is some(last) and period.from <= last.until {
      joined[joined.size - 1] = Shift { from: last.from, until: max(last.until, period.until) }
    } else {
      joined.push(period)
    }
  }

  joined
}

pub fn Roster.size(self) -> Size { @ids.size }

pub fn Roster.find(self, id: Str) -> Size? { try @positions.get(id) }

// The driver's periods that end after this time.
pub fn Roster.hours_after(self, driver: Size, time: Moment) -> [Shift] {
  @hours[driver][@hours[driver].partition_point(period => period.until <= time)..]
}

pub fn Roster.can_come(self, driver: Size, from: Moment, until: Moment) -> Bool {
  @hours_after(driver, from).first() is some(period)
    and period.from <= from
    and until <= period.until
}

// The first driver who can come for all of this time, and who will do.
pub fn Roster.first_to_come(self, from: Moment, until: Moment, will_do: fn(Size) -> Bool) -> Size? {
  for block in @blocks {
    if block.periods[0].from > from { break }
    if block.last_end < until { continue }
    for period in block.periods {
      if period.from <= from and until <= period.until and will_do(period.driver) {
        return period.driver
      }
    }
  }

  none
}

// The last time that the driver can stop there, or none if the place has no gate.
pub fn Roster.pass_end(self, driver: Size, place: PlaceId) -> Moment? {
  if @pass_ends[place] is some(ends) { ends[driver] } else { none }
}

// Where and when a trip needs a pass.
pub fn Roster.gates_of(self, trip: Trip) -> List<Position> {
  var gates = List<Position>()
  if @pass_ends[center] is not none { gates.push(Position { place: center, at: trip.ends_at }) }
  for stop in trip.stops {
    if @pass_ends[stop.place] is not none {
      gates.push(Position { place: stop.place, at: stop.at })
    }
  }

  gates
}

pub fn Roster.has_passes(self, driver: Size, gates: [Position]) -> Bool {
  gates.all(gate => @pass_end(driver, gate.place) is not some(end) or gate.at <= end)
}

// `gates` are the trip's.
pub fn Roster.can_drive(self, driver: Size, trip: Trip, gates: [Position]) -> Bool {
  @has_passes(driver, gates) and @can_come(driver, trip.departs_at, trip.ends_at)
}

pub fn Roster.has_holder(self, gates: [Position]) -> Bool {
  for driver in 0..@size() {
    if @has_passes(driver, gates) { return true }
  }

  false
}
