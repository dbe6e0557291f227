// When each driver could take on a leg, counting the time that handing a trip over would free.
import ./harbor { PlaceId, center }
import ./rota { Rota }
import ./schedule { Slot, margin, max_delay }
import ./trip { Trip }
import ./world { PassEnds, World }

// An unbroken time in which a driver could drive. `driver` is their position in the roster.
pub data Stint { driver: Size, from: Moment, until: Moment }

// The part of a slot that's in this stint. A claimed trip starts when it did.
pub fn Stint.narrow(self, slot: Slot, trip: Trip) -> Slot {
  var narrowed = Slot { ..slot, end_by: min(slot.end_by, @until) }
  if trip.driver is none { narrowed.start.at = max(slot.start.at, @from) }
  narrowed
}

// `stints` has those that begin by the `deadline`, and are long enough for the leg.
pub type FreeTime { tied: Rota, deadline: Moment, stints: List<Stint> }

pub fn FreeTime.new(
  world: World,
  trips: [Trip],
  rota: Rota,
  pickup: PlaceId,
  drop_off: PlaceId,
  deadline: Moment,
) -> FreeTime {
  harbor = world.harbor
  shortest = harbor.least_travel(center, pickup)
    + harbor.least_travel(pickup, drop_off)
    + harbor.least_travel(drop_off, center)
  drivers: List<Size> = List
    .filled_by(world.roster.size(), driver => Size(driver))
    .filter(driver => world.has_passes_now(driver, [center, pickup, drop_off]))

  var free = FreeTime { tied: rota.after_hand_overs(world, trips, drivers), deadline, stints: [] }
  var stints = List<Stint>()
  for driver in drivers { free.add_stints(world, driver, none, shortest, edit stints) }
  free.stints = stints
  free
}

// Adds the driver's hours, less their trips other than the one with the number `except`.
fn FreeTime.add_stints(
  self,
  world: World,
  driver: Size,
  except: Int?,
  shortest: Duration,
  edit stints: List<Stint>,
) {
  for period in world.roster.hours_after(driver, world.now) {
    if period.from > @deadline { break }
    var from = max(period.from, world.now)
    for duty in @tied.duties_of(driver) {
      if duty.from >= period.until { break }
      if duty.number == except { continue }
      if from + shortest <= duty.from { stints.push(Stint { driver, from, until: duty.from }) }
      from = max(from, duty.until)
    }

    if from + shortest <= period.until { stints.push(Stint { driver, from, until: period.until }) }
  }
}

// The stints in which the slot's trip might be driven, cut to the slot, with the first to begin
// first. The trip has to end by `end_by`.
pub fn FreeTime.in_slot(self, world: World, slot: Slot, trip: Trip, end_by: Moment) -> List<Stint> {
  // Its pickups can't be made sooner, or much later.
  begin_by = (trip.stops.first()?.at else end_by) + max_delay
  last_pickup = trip.stops.last_where(stop => stop.kind.is_pickup)?.at else slot.start.at
  var own = List<Stint>(), found = List<Stint>()
  if trip.name() is some(id) and world.roster.find(id) is some(driver) {
    @add_stints(world, driver, trip.number, 1m, edit own)
  }

  for stints in [own[..], if trip.driver is none { @stints[..] } else { [] }] {
    for stint in stints {
      (from, until) = (max(stint.from, slot.start.at), min(stint.until, end_by))
      if from <= begin_by and max(from, last_pickup) < until {
        found.push(Stint { ..stint, from, until })
      }
    }
  }

  found.sorted_by(stint => (stint.from, world.now - stint.until))
}

// A stint, and those of its driver's passes that end soon enough to matter.
pub data Window { stint: Stint, passes: PassEnds }

// Returns none if the driver lacks a pass for one of these places.
pub fn Stint.window(self, world: World, places: [PlaceId]) -> Window? {
  var passes = try world.pass_ends_of(@driver, places)
  passes.retain((_, end) => end < @until + margin)
  Window { stint: self, passes }
}

fn Window.has_room_for(self, other: Window) -> Bool {
  @stint.from <= other.stint.from
    and other.stint.until <= @stint.until
    and @passes.all((place, end) => other.passes.get(place) is some(sooner) and sooner <= end)
}

// The windows of these stints, which are as `in_slot` orders them, less any that allows nothing
// that another doesn't.
pub fn widest(world: World, stints: [Stint], places: [PlaceId]) -> List<Window> {
  var found = List<Window>(), open_until = world.now
  for stint in stints {
    if stint.until <= open_until { continue }
    window = stint.window(world, places) else continue
    if window.passes.is_empty() {
      open_until = stint.until
    } else if found.any(other => other.has_room_for(window)) {
      continue
    }

    found.retain(other => not window.has_room_for(other))
    found.push(window)
  }

  found
}
