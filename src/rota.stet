// Who is down for which trip, and how one more trip can be given a name.
import ./schedule { Names, Schedule, nobody }
import ./trip { Trip }
import ./world { World }

// How far a search goes, by the most hand-overs that may follow from each other.
pub table Reach | depth: Int {
  free_only     | 0
  one_hand_over | 1
  chain         | 6
}

// One hand-over is always searched in full. Chains of this many or more can take far longer, so
// they give up after looking at `max_chain_steps` trips between them.
const shortest_chain = 2
const max_chain_steps = 60

// A trip that a driver is down for, with its position in the schedule.
pub data Duty { position: Size, number: Int, from: Moment, until: Moment, is_claimed: Bool }

fn duty_of(position: Size, trip: Trip) -> Duty {
  is_claimed = trip.driver is not none
  Duty { position, number: trip.number, from: trip.departs_at, until: trip.ends_at, is_claimed }
}

fn Duty.overlaps(self, trip: Trip) -> Bool { trip.is_out_between(@from, @until) }

// Each driver's duties, by the driver's position in the roster.
pub type Rota { duties: List<List<Duty>> }

pub fn Rota.new(world: World, trips: [Trip]) -> Rota {
  var duties = List.filled(world.roster.size(), List<Duty>())
  for position, trip in trips {
    driver = world.roster.find(trip.name() else continue) else continue
    duties[driver].push(duty_of(position, trip))
  }

  Rota { duties }
}

// In the order that they depart.
pub fn Rota.duties_of(self, driver: Size) -> [Duty] { @duties[driver] }

// The rota less those trips of these drivers that somebody else is free to take.
pub fn Rota.after_hand_overs(self, world: World, trips: [Trip], drivers: [Size]) -> Rota {
  var tied = copy self
  for driver in drivers {
    tied.duties[driver].retain(duty => {
      trip = trips[duty.position]
      first_able(world, trip, other => @is_free(other, trip)) is none
    })
  }

  tied
}

// A trip that a search has given to a driver. It may be new, and so have no position to be a Duty.
type Assignment { driver: Size, number: Int, from: Moment, until: Moment }

// The names that a search has given so far, which it doesn't change again, and the numbers of the
// trips that it has taken from their drivers.
type Draft {
  given: List<Assignment> = [],
  lifted: List<Int> = [],
  steps_left: Int = Int.max_value(),
}

// The names to pencil in so that this trip has a driver and every other keeps one, with as short a
// chain of hand-overs as will do. The trip is new, or replaces the one in `trips` with its number.
// If it's claimed, it keeps that driver, whose passes and hours are for the caller to check.
pub fn Rota.names_for(self, world: World, trips: [Trip], trip: Trip, reach: Reach) -> Names? {
  var draft = Draft { lifted: [trip.number] }
  for depth in min(reach.depth, 1)..=reach.depth {
    if depth == shortest_chain { draft.steps_left = max_chain_steps }
    if @place(world, trips, trip, depth, edit draft) {
      return Map.of(draft.given, each => (each.number, some(world.roster.ids[each.driver])))
    }
  }

  none
}

// Gives the trip to a driver who is free, or else to one whose trips then can be handed over.
// Returns false, and leaves the draft's names as they were, if there's none.
fn Rota.place(
  self,
  world: World,
  trips: [Trip],
  trip: Trip,
  depth: Int,
  edit draft: Draft,
) -> Bool {
  claim terminates

  if draft.steps_left == 0 { return false }
  draft.steps_left -= 1

  var busy = List<Size>()
  if first_able(world, trip, driver => {
    is_free = @is_free(driver, trip, draft)
    if not is_free { busy.push(driver) }
    is_free
  }) is some(driver) {
    draft.give(driver, trip)
    return true
  }

  if depth <= 0 { return false }
  (given, lifted) = (draft.given.size, draft.lifted.size)
  for driver in busy {
    in_the_way = @duties[driver].filter(duty => draft.keeps(duty) and duty.overlaps(trip))
    if in_the_way.any(duty => duty.is_claimed) or draft.has_taken(driver, trip) { continue }
    draft.give(driver, trip)
    for duty in in_the_way { draft.lifted.push(duty.number) }

    // allow(deep-input): `depth` goes down by one each time, from at most 6.
    if in_the_way.all(duty => @place(world, trips, trips[duty.position], depth - 1, edit draft)) {
      return true
    }

    draft.given.truncate(given)
    draft.lifted.truncate(lifted)
  }

  false
}

fn Draft.keeps(self, duty: Duty) -> Bool { not @lifted.has(duty.number) }

fn Draft.give(edit self, driver: Size, trip: Trip) {
  @given.push(Assignment {
    driver,
    number: trip.number,
    from: trip.departs_at,
    until: trip.ends_at,
  })
}

fn Draft.has_taken(self, driver: Size, trip: Trip) -> Bool {
  @given.any(each => each.driver == driver and trip.is_out_between(each.from, each.until))
}

fn Rota.is_free(self, driver: Size, trip: Trip, draft: Draft = Draft {}) -> Bool {
  not @duties[driver].any(duty => duty.overlaps(trip) and draft.keeps(duty))
    and not draft.has_taken(driver, trip)
}

// The first driver with the trip's passes and hours who will do. The one that it has is asked
// first, and alone if they've claimed it.
fn first_able(world: World, trip: Trip, will_do: fn(Size) -> Bool) -> Size? {
  (roster, own) = (world.roster, if trip.name() is some(id) { world.roster.find(id) } else { none })
  if trip.driver is not none {
    return if will_do(try own) { own } else { none }
  }

  gates = roster.gates_of(trip)
  if own is some(driver) and roster.can_drive(driver, trip, gates) and will_do(driver) {
    return own
  }

  roster.first_to_come(trip.departs_at, trip.ends_at, driver => {
    own != driver and roster.has_passes(driver, gates) and will_do(driver)
  })
}

// Rubs out each pencilled name whose driver can't take the trip any more. Of two trips that clash,
// one that's claimed keeps the driver, or else one for a party ashore, or else the first.
pub fn rub_out_stale_names(world: World, edit schedule: Schedule) {
  var rota = Rota { duties: List.filled(world.roster.size(), List<Duty>()) }
  order = List.filled_by(schedule.trips.size, position => position).sorted_by(position => {
    trip = schedule.trips[position]
    (trip.driver is none, trip.driver is none and not world.serves_party_ashore(trip))
  })

  for position in order {
    edit trip = schedule.trips[position]
    if world.roster.find(trip.name() else continue) is some(driver)
        and (trip.driver is not none or rota.can_take(world, driver, trip)) {
      rota.duties[driver].push(duty_of(position, trip))
    } else {
      trip.pencilled = none
    }
  }
}

fn Rota.can_take(self, world: World, driver: Size, trip: Trip) -> Bool {
  @is_free(driver, trip) and world.roster.can_drive(driver, trip, world.roster.gates_of(trip))
}

// Pencils in a name for each trip that lacks one and can have one. Those for parties ashore go
// first, by soonest deadline, and then the oldest.
pub fn fill_in_names(world: World, edit schedule: Schedule) {
  nameless = List
    .filled_by(schedule.trips.size, position => position)
    .filter(position => schedule.trips[position].name() is none)
    .sorted_by(position => urgency(world, schedule.trips[position]))
  if nameless.is_empty() { return }

  var rota = Rota(world, schedule.trips)
  for position in nameless {
    names = rota.names_for(world, schedule.trips, schedule.trips[position], :chain) else continue
    schedule.pencil(names)
    rota = Rota(world, schedule.trips)
  }
}

fn urgency(world: World, trip: Trip) -> (Moment, Int) {
  deadlines = trip.stops.filter_map(stop => {
    party = world.party(stop.ride)
    if party.has_left() { party.deadline } else { none }
  })

  (deadlines.min() else world.now + forever, trip.number)
}

// Gives each trip back the name that it had `before`, where that driver is free for it after all.
// One that's given back can free another driver, so this goes on until none is.
pub fn restore_names(world: World, before: Schedule, edit schedule: Schedule) {
  claim schedule.keeps_plans_of(old schedule, world, nobody)

  had = Map.of(before.trips, trip => (trip.number, trip.pencilled))
  loop {
    rota = Rota(world, schedule.trips)
    number = schedule.trips.first_where(trip => {
      id = (had.get(trip.number) else return false) else return false
      trip.driver is none
        and trip.pencilled != id
        and world.roster.find(id) is some(driver)
        and rota.can_take(world, driver, trip)
    })?.number else return

    schedule.pencil(Names.of_pairs([(number, had.get(number) else panic("it was just found"))]))
  }
}
