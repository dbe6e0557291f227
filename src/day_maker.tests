// Makes a random port, and the events of a busy day there.
//
// kept_days.tests has days by their seeds, so a draw that's added, removed or moved here gives it
// other days, and nothing would say so. Put anything new behind a new field of `Day`.
import random { Rng }
import ./breakdown
import ./claiming
import ./count_model
import ./day_checks
import ./fleet { Driver, Pass, Shift, Van }
import ./harbor { PlaceDetails, center }
import ./requests
import ./ride { Ride }
import ./sample { at }
import ./sample_state { anns_ride, put_places, ship_at }
import ./starting
import ./state { State }

const gates: List<Text> = ["north", "south"]

// Travel times are random, and with `has_detours` a detour can be quicker than the direct road.
// A ragged day has short passes and shifts, rides to the center, and drivers who come early. On a
// hectic one, ships are often given a departure that has passed, or that leaves no time.
// With `has_hours`, there's a third van, and drivers keep changing their hours or are removed. With
// `counts_heads`, half of the parties come down the gangway with a number of their own.
pub data Day {
  has_detours: Bool,
  is_ragged: Bool,
  is_hectic: Bool,
  center_gate: Text?,
  has_hours: Bool,
  counts_heads: Bool,
}

// Five places, two or three vans, four drivers and four ships.
pub fn random_port(edit rng: Rng, day: Day, now: Moment) -> State {
  var state = State {}
  for number in 1..=5 { set_place(edit state, edit rng, number, day.has_detours) }
  expect state.places.update(center, place => place.gate = day.center_gate)
  for i in 0..if day.has_hours { 3 } else { 2 } { set_van(edit state, edit rng, "v{i}", day) }
  for i in 0..4 {
    set_driver(edit state, edit rng, "d{i}", day)
    set_ship(edit state, edit rng, "s{i}", at(13 + rng.below(8)), now)
  }

  state
}

type Event =
  | ask
  | move_ship
  | hurry_ship
  | rush_ship
  | change_van
  | change_driver
  | change_place
  | change_hours
  | remove_driver
  | restore_driver
  | cancel
  | own_way_back
  | release
  | break_down
  | claim_trip
  | drive

// How many steps in 200 each event gets. A ride needs up to eight of a driver's steps, so those are
// over half. Requests keep the vans full, and ships that move up put their crews in trouble. What
// ends rides or takes vans away is rare, or few parties would get as far as that.
//
// A draw counts down these rows, so their order is part of every kept day. That's why `ask` has
// two. A new event takes its share from the top of the last row.
const odds: List<(Event, Int)> = [
  (:ask, 20),
  (:move_ship, 6),
  (:change_van, 1),
  (:change_driver, 1),
  (:change_place, 1),
  (:cancel, 1),
  (:own_way_back, 1),
  (:release, 1),
  (:break_down, 1),
  (:claim_trip, 10),
  (:hurry_ship, 8),
  (:ask, 20),
  (:rush_ship, 10),
  (:change_hours, 8),
  (:remove_driver, 1),
  (:restore_driver, 1),
  (:drive, 109),
]

const draws: List<Event> = odds.flat_map(((event, share)) => List.filled(share, event))

// An event that isn't for this kind of day gives its share to the drivers.
fn next_event(edit rng: Rng, day: Day) -> Event {
  match draws[rng.below(draws.size)] {
    :rush_ship if not day.is_hectic => :drive
    :change_hours | :remove_driver | :restore_driver if not day.has_hours => :drive
    event => event
  }
}

// Makes one event happen, as its route would. It fails if that's refused.
pub fn happen(edit state: State, edit rng: Rng, step: Int, now: Moment, day: Day) {
  trip = rng.choice(state.schedule().trips)?.number else 0
  ride = rng.choice(state.world(now).parties.keys()) else ""
  match next_event(edit rng, day) {
    :ask => return ask(edit state, edit rng, step.zero_pad(4), now, day)
    :move_ship => return move_a_ship(edit state, edit rng, now, soonest: 40, spread: 400)
    :rush_ship => return move_a_ship(edit state, edit rng, now, soonest: -20, spread: 100)
    :hurry_ship => return hurry_a_ship(edit state, edit rng, now)
    :change_hours => return set_hours(edit state, edit rng, "d{rng.below(4)}", now)
    :cancel => return requests.cancel(edit state, ride, now)
    :own_way_back => return requests.end_without_van(edit state, ride, now)
    :release => return claiming.release(edit state, trip, now)
    :claim_trip => return day_checks.claim_trip(edit state, trip, "d{rng.below(4)}", now)
    :drive => return drive(edit state, edit rng, now, day)

    // A van that breaks down is usually lost for the day, so this is rarer still.
    :break_down => if rng.below(3) == 0 {
      return breakdown.break_down(edit state, trip, rng.below(6), now)
    }

    // These only change a table, and their routes then replan.
    :change_van => set_van(edit state, edit rng, "v{rng.below(2)}", day)
    :change_driver | :restore_driver => set_driver(edit state, edit rng, "d{rng.below(4)}", day)
    :change_place => set_place(edit state, edit rng, 1 + rng.below(5), day.has_detours)
    :remove_driver => state.drivers.remove("d{rng.below(4)}")
  }

  state.replan(now)
}

// No two times of 12 to 24 minutes add up to less than a third.
fn travel_minutes(edit rng: Rng, has_detours: Bool) -> Int {
  if has_detours { 3 + rng.below(25) } else { 12 + rng.below(13) }
}

fn set_place(edit state: State, edit rng: Rng, number: Int, has_detours: Bool) {
  var harbor = state.harbor(), details = PlaceDetails { name: "A place" }
  if number <= 2 { details.gate = gates[number - 1] }
  for other in harbor.places {
    if other.code == "p{number}" { continue }
    details.minutes_to[other.code] = travel_minutes(edit rng, has_detours)
    if rng.below(3) == 0 {
      details.minutes_from[other.code] = travel_minutes(edit rng, has_detours)
    }
  }

  harbor.put("p{number}", details)
  put_places(edit state, harbor)
}

fn ragged_shift(edit rng: Rng) -> Shift {
  from = at(6, rng.below(600))
  Shift { from, until: from + 1m * (20 + rng.below(600)) }
}

fn set_van(edit state: State, edit rng: Rng, code: Str, day: Day) {
  seats = 4 + rng.below(6)
  if state.schedule().trips.any(trip => trip.van == code and trip.aboard > seats) { return }
  if day.is_ragged {
    count = 1 + rng.below(4)
    return state.vans.put(code, Van {
      seats,
      shifts: List.filled_by(count, _ => ragged_shift(edit rng)),
    })
  }

  noon = at(12 + rng.below(3))
  shifts = [
    Shift { from: at(8), until: noon },
    Shift { from: noon + 30m * rng.below(2), until: at(24) },
  ]
  state.vans.put(code, Van {
    seats,
    shifts: if rng.below(2) == 0 { shifts } else { [Shift { from: at(8), until: at(24) }] },
  })
}

fn set_driver(edit state: State, edit rng: Rng, name: Str, day: Day) {
  var passes = List<Pass>()
  for gate in if day.center_gate is some(own) { gates + [own] } else { gates } {
    if rng.below(5) > 0 {
      valid_until = if day.is_ragged { at(9, rng.below(900)) } else { at(12 + rng.below(60)) }
      passes.push(Pass { gate, valid_until })
    }
  }

  state.drivers.put(name, Driver { name, passes, hours: state.drivers.get(name)?.hours })
}

fn set_ship(edit state: State, edit rng: Rng, id: Str, departs_at: Moment, now: Moment) {
  berth = if state.ships.get(id) is some(ship) and rng.below(6) > 0 {
    ship.berth
  } else {
    1 + rng.below(3)
  }

  ship = ship_at(berth, departs_at, boarding_minutes: 30)
  if state.ships.has(id) { state.change_ship(id, ship, now) } else { state.ships.put(id, ship) }
}

// Has any ship depart `soonest` minutes from now, or up to `spread` minutes after that.
fn move_a_ship(edit state: State, edit rng: Rng, now: Moment, soonest: Int, spread: Int) {
  id = "s{rng.below(4)}"
  set_ship(edit state, edit rng, id, now + 1m * (soonest + rng.below(spread)), now)
}

// Moves up the departure of a ship whose crew is ashore, to leave just about enough time.
fn hurry_a_ship(edit state: State, edit rng: Rng, now: Moment) {
  ashore =
    state.rides.all().values().filter(ride => ride.ending is none and ride.progress is :ashore)
  ship = rng.choice(ashore)?.ship else return state.replan(now)
  set_ship(edit state, edit rng, ship, now + 1m * (60 + rng.below(50)), now)
}

fn set_hours(edit state: State, edit rng: Rng, name: Str, now: Moment) {
  if not state.drivers.has(name) { return state.replan(now) }
  hours = List.filled_by(rng.below(4), _ => {
    from = now.round_down(1m) + 1m * (rng.below(240) - 90)
    Shift { from, until: from + 1m * (20 + rng.below(300)) }
  })

  day_checks.set_hours(edit state, name, hours, now)
}

fn ask(edit state: State, edit rng: Rng, id: Str, now: Moment, day: Day) {
  leave_at = now + 1m * rng.below(40)
  (ship, people) = ("s{rng.below(4)}", 1 + rng.below(6))
  destination = if day.is_ragged and rng.below(3) == 0 { center } else { 4 + rng.below(2) }
  back_by = leave_at + 1m * (60 + rng.below(300))
  min_stay_minutes = 1 + rng.below(60)
  ride = Ride { ..anns_ride(ship, people, leave_at, back_by), destination, min_stay_minutes }
  day_checks.request(edit state, id, ride, now)
}

// Takes a trip's next step if it's due, as a driver would.
fn drive(edit state: State, edit rng: Rng, now: Moment, day: Day) {
  early = if day.is_ragged { 15m * rng.below(3) } else { 0s }
  due = state.schedule().trips.filter(trip => {
    if trip.phase is :planned {
      trip.departs_at <= now + 5m + early
    } else {
      trip.stops.first() is some(stop) and stop.at <= now + 2m + early
    }
  })

  trip = rng.choice(due) else return
  if trip.driver is none {
    return day_checks.claim_trip(edit state, trip.number, "d{rng.below(4)}", now)
  }

  if trip.phase is :planned { return starting.start(edit state, trip.number, now) }
  stop = trip.stops[if rng.below(8) == 0 { rng.below(trip.stops.size) } else { 0 }]
  if day.counts_heads and stop.kind is :leave_ship and rng.below(2) == 0 {
    return count_model.count_heads(
      edit state,
      trip.number,
      stop.ride,
      1 + rng.below(8),
      now,
      day.has_detours,
    )
  }

  day_checks.report(edit state, trip.number, stop, is_no_show: rng.below(15) == 0, now)
}
