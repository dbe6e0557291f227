// Plays random days at a busy port, and checks the rules after every event. Travel times are random
// too, and on half of the days a detour can be quicker than the direct road.
import error
import random { Rng }
import server/saved_state
import ./breakdown
import ./claiming
import ./fleet { Driver, Pass, People, Shift, Van }
import ./harbor { Harbor, PlaceDetails, center }
import ./head_count
import ./reports
import ./requests
import ./ride { Ride }
import ./rescue_model { is_let_in }
import ./risk_routes
import ./sample { at }
import ./sample_state { anns_ride, put_places, ship_at, stored_port }
import ./schedule { Itineraries, Schedule }
import ./starting
import ./state { State, coordinator_role }
import ./trip { Stop, StopKind, Trip }
import ./trouble
import ./world { Party, World }

const gates: List<Text> = ["north", "south"]

// A ragged day has short passes and shifts, rides to the center, and drivers who come early. On a
// hectic one, ships are often given a departure that has passed, or that leaves no time.
// With `has_hours`, there's a third van, and drivers keep changing their hours or are removed. With
// `counts_heads`, half of the parties come down the gangway with a number of their own.
data Day {
  has_detours: Bool,
  is_ragged: Bool,
  is_hectic: Bool,
  center_gate: Text?,
  has_hours: Bool,
  counts_heads: Bool,
}

// No two times of 12 to 24 minutes add up to less than a third.
fn travel_minutes(edit rng: Rng, has_detours: Bool) -> Int {
  if has_detours { 3 + rng.below(25) } else { 12 + rng.below(13) }
}

fn set_place(edit state: State, edit rng: Rng, number: Int, has_detours: Bool) {
  var harbor = state.harbor(), details = PlaceDetails { name: "A place" }
  if number <= 2 { details.gate = gates[number - 1] }
  for other in harbor.places {
    if other.code == "p{number}" { continue }
    details.minutes_to[other.code] = travel_minutes(edit rng, has_detours)
    if rng.below(3) == 0 {
      details.minutes_from[other.code] = travel_minutes(edit rng, has_detours)
    }
  }

  harbor.put("p{number}", details)
  put_places(edit state, harbor)
}

fn ragged_shift(edit rng: Rng) -> Shift {
  from = at(6, rng.below(600))
  Shift { from, until: from + 1m * (20 + rng.below(600)) }
}

fn set_van(edit state: State, edit rng: Rng, code: Str, day: Day) {
  seats = 4 + rng.below(6)
  if state.schedule().trips.any(trip => trip.van == code and trip.aboard > seats) { return }
  if day.is_ragged {
    count = 1 + rng.below(4)
    return state.vans.put(code, Van {
      seats,
      shifts: List.filled_by(count, _ => ragged_shift(edit rng)),
    })
  }

  noon = at(12 + rng.below(3))
  shifts = [
    Shift { from: at(8), until: noon },
    Shift { from: noon + 30m * rng.below(2), until: at(24) },
  ]
  state.vans.put(code, Van {
    seats,
    shifts: if rng.below(2) == 0 { shifts } else { [Shift { from: at(8), until: at(24) }] },
  })
}

fn set_driver(edit state: State, edit rng: Rng, name: Str, day: Day) {
  var passes = List<Pass>()
  for gate in if day.center_gate is some(own) { gates + [own] } else { gates } {
    if rng.below(5) > 0 {
      valid_until = if day.is_ragged { at(9, rng.below(900)) } else { at(12 + rng.below(60)) }
      passes.push(Pass { gate, valid_until })
    }
  }

  state.drivers.put(name, Driver { name, passes, hours: state.drivers.get(name)?.hours })
}

fn set_hours(edit state: State, edit rng: Rng, name: Str, now: Moment) {
  if not state.drivers.has(name) { return state.replan(now) }
  hours = List.filled_by(rng.below(4), _ => {
    from = now.round_down(1m) + 1m * (rng.below(240) - 90)
    Shift { from, until: from + 1m * (20 + rng.below(300)) }
  })

  before = state.schedule().trips
  claiming.set_hours(edit state, name, hours, now)
  check_names_stay(before, state, now)

  // A trip that has set off keeps its driver.
  for was in before {
    if was.phase is not :planned and state.trip(was.number) is some(trip) {
      expect trip.driver == was.driver
    }
  }
}

// A claim that's allowed is within the driver's hours, and leaves the other trips their names,
// unless it's for a party ashore and they aren't.
fn claim_trip(edit state: State, number: Int, name: Str, now: Moment) {
  var calm = copy state
  calm.replan(now)
  (world, before) = (state.world(now), state.schedule())
  claiming.claim_trip(edit state, number, name, now)
  if calm.schedule() != before
      or before.trips.any(trip => trip.number == number and trip.driver == name) {
    return
  }

  // Any replan may move trips for the sake of a party that's in need.
  if before.trips.any(trip => trip.name() is none)
      or not trouble.in_trouble(world, before).is_empty() {
    return
  }

  claimed = state.trip(number) else panic("it was just claimed")
  expect claimed.driver == name
  expect world.drivers.get(name) is some(driver)
    and driver.can_come(claimed.departs_at, claimed.ends_at)
  for was in before.trips {
    may_lose = world.serves_party_ashore(claimed) and not world.serves_party_ashore(was)
    if not may_lose { expect state.trip(was.number)?.name() is not none }
  }
}

fn set_ship(edit state: State, edit rng: Rng, id: Str, departs_at: Moment, now: Moment) {
  berth = if state.ships.get(id) is some(ship) and rng.below(6) > 0 {
    ship.berth
  } else {
    1 + rng.below(3)
  }

  ship = ship_at(berth, departs_at, boarding_minutes: 30)
  if state.ships.has(id) { state.change_ship(id, ship, now) } else { state.ships.put(id, ship) }
}

// Moves up the departure of a ship whose crew is ashore, to leave just about enough time.
fn hurry_a_ship(edit state: State, edit rng: Rng, now: Moment) {
  ashore =
    state.rides.all().values().filter(ride => ride.ending is none and ride.progress is :ashore)
  ship = rng.choice(ashore)?.ship else return state.replan(now)
  set_ship(edit state, edit rng, ship, now + 1m * (60 + rng.below(50)), now)
}

fn ask(edit state: State, edit rng: Rng, id: Str, now: Moment, day: Day) {
  leave_at = now + 1m * rng.below(40)
  (ship, people) = ("s{rng.below(4)}", 1 + rng.below(6))
  destination = if day.is_ragged and rng.below(3) == 0 { center } else { 4 + rng.below(2) }
  back_by = leave_at + 1m * (60 + rng.below(300))
  min_stay_minutes = 1 + rng.below(60)
  ride = Ride { ..anns_ride(ship, people, leave_at, back_by), destination, min_stay_minutes }

  var if_nobody_asked = copy state
  if_nobody_asked.replan(now)
  before = if_nobody_asked.schedule().itineraries()
  requests.request(edit state, id, ride, now)

  // It has ended no claim, and cost no trip its name.
  check_names_stay(if_nobody_asked.schedule().trips, state, now)
  for was in if_nobody_asked.schedule().trips {
    trip = state.trip(was.number) else panic("a request takes away no trip")
    expect trip.driver == was.driver and (trip.name() is not none or was.name() is none)
  }

  // The new party has cost nobody their ride or the stay that they asked for, and made nobody late.
  after = state.schedule().itineraries()
  for other, party in state.world(now).parties {
    was = before.at(other, :reach_ship) else continue
    expect after.at(other, :reach_ship) is some(back) and back <= max(was, party.deadline)

    asked_for = 1m * (state.rides.get(other)?.min_stay_minutes else panic("it's an open ride"))
    had = stay_of(before, other) else continue
    expect stay_of(after, other) is some(has) and has >= min(had, asked_for)
  }
}

fn stay_of(plans: Itineraries, ride: Str) -> Duration? {
  (try plans.at(ride, :leave_shore)) - (try plans.at(ride, :reach_shore))
}

// Takes a trip's next step if it's due, as a driver would.
fn drive(edit state: State, edit rng: Rng, now: Moment, day: Day) {
  early = if day.is_ragged { 15m * rng.below(3) } else { 0s }
  due = state.schedule().trips.filter(trip => {
    if trip.phase is :planned {
      trip.departs_at <= now + 5m + early
    } else {
      trip.stops.first() is some(stop) and stop.at <= now + 2m + early
    }
  })

  trip = rng.choice(due) else return
  if trip.driver is none {
    return claim_trip(edit state, trip.number, "d{rng.below(4)}", now)
  }

  if trip.phase is :planned { return starting.start(edit state, trip.number, now) }
  stop = trip.stops[if rng.below(8) == 0 { rng.below(trip.stops.size) } else { 0 }]
  if day.counts_heads and stop.kind is :leave_ship and rng.below(2) == 0 {
    return count_heads(edit state, trip.number, stop.ride, 1 + rng.below(8), now, day.has_detours)
  }

  is_no_show = rng.below(15) == 0
  if is_no_show {
    reports.no_show(edit state, trip.number, stop.ride, stop.kind, now)

    // Nobody is given up on before the time that they were shown.
    expect stop.at <= now
  } else {
    reports.stop_made(edit state, trip.number, stop.ride, stop.kind, now)
  }

  check_stray_pickups(state, trip.number, stop, is_no_show, now)
}

// Reports each of the party's pickups that isn't on the trip, just after its `last` stop. The
// driver is told if that has been done, and is otherwise warned off the party unless it's in their
// van.
fn check_stray_pickups(state: State, number: Int, last: Stop, was_no_show: Bool, now: Moment) {
  trip = state.trip(number) else return
  is_turned_back = state.rides.get(last.ride)?.is_turned_back == true
  for kind in [StopKind.leave_ship, :leave_shore] {
    if trip.stop_of(last.ride, kind) is not none { continue }
    is_repeat = (Int(kind) < Int(last.kind) or (kind == last.kind and not was_no_show))
      and not (kind is :leave_shore and is_turned_back)
    is_in_van = last.kind.is_pickup and not was_no_show

    var after = copy state
    reports.stop_made(edit after, number, last.ride, kind, now) catch error.Error(refusal) {
      expect refusal.reason.contains("already been reported") == is_repeat
      expect refusal.reason.contains("Don't take this party") == (not is_repeat and not is_in_van)
      continue
    }

    panic("a stop that isn't on the trip was accepted")
  }
}

// Compares a report that has a count with the same report without one.
fn count_heads(
  edit state: State,
  number: Int,
  id: Str,
  people: People,
  now: Moment,
  has_detours: Bool,
) {
  var plain = copy state
  reports.stop_made(edit plain, number, id, :leave_ship, now)
  (world, before) = (plain.world(now), plain.schedule())
  booked = world.party(id).people
  head_count.record(edit state, number, id, people, now) catch refusal {
    expect people > booked and not has_room(world, before.trips, id, people)
    if not has_detours {
      expect not could_go_anyway(world, before, number, id, people)
    }

    fail refusal
  }

  (ride, after) = (state.rides.get(id) else panic("it has just left"), state.schedule())
  expect ride.people == people and ride.booked() == booked and ride.progress is :riding_out
  expect after.covers(state.world(now), id)
  if people == booked {
    expect after == before
    return
  }

  expect ride.expected_pickup is some(told)
    and after.time_of(id, :leave_shore) is some(pickup)
    and told >= pickup

  // Any replan may move trips for the sake of a party that's in need.
  if world.parties.any((each, _) => not before.covers(world, each)) { return }
  for each, party in world.parties {
    if not party.has_left() or each == id { continue }
    expect after.covers(world, each)
    was = before.time_of(each, :leave_shore) else continue
    expect after.time_of(each, :leave_shore) is some(pickup) and pickup >= was
  }

  // Where there are detours, its way out may be slower without another's stop.
  had = stay_of(before.itineraries(), id) else panic("it's covered")
  keeps_return = after.return_trip(id)?.number == before.return_trip(id)?.number
  expect stay_of(after.itineraries(), id) is some(stay)
    and (stay >= min(had, 1m * ride.min_stay_minutes) or (has_detours and keeps_return))

  if has_room(world, before.trips, id, people) {
    expect after.itineraries() == before.itineraries()
    expect after.trips.map(trip => (trip.number, trip.driver, trip.pencilled))
      == before.trips.map(trip => (trip.number, trip.driver, trip.pencilled))
  }
}

// Whether there are seats for this many whenever the party, which is riding out, is in a van. It
// goes by the clock, and not by the order of the stops.
fn has_room(world: World, trips: [Trip], id: Str, people: Int) -> Bool {
  trips.all(trip => {
    room = world.van(trip.van).seats - (people - world.party(id).people)
    if trip.stop_of(id, :reach_shore) is not none and trip.aboard > room { return false }
    trip.stops.filter(stop => stop.kind.is_pickup).all(pickup => {
      riders = trip.stops.filter(stop => is_riding_to(trip, stop, pickup.at))
      not riders.any(stop => stop.ride == id) or riders.sum(stop => stop.people) <= room
    })
  })
}

// Whether this is the drop-off of a party that's in the van at this time, or gets in then.
fn is_riding_to(trip: Trip, stop: Stop, time: Moment) -> Bool {
  if stop.kind.is_pickup { return false }
  pickup = trip.stop_of(stop.ride, StopKind.all[Int(stop.kind) - 1]) else return time < stop.at
  pickup.at == time or pickup.at < time < stop.at
}

// Whether this many would have seats if the parties on ships gave way, either on both of their
// legs, or on the way out and on a new trip back.
fn could_go_anyway(world: World, schedule: Schedule, number: Int, id: Str, people: People) -> Bool {
  var ashore = copy schedule.trips
  for edit trip in ashore { world.drop_parties_on_ships(edit trip) }
  if has_room(world, ashore, id, people) { return true }

  party = world.party(id)
  ready_at = (schedule.time_of(id, :reach_shore) else panic("it's riding out")) + party.stay
  fixed = ashore.filter(trip => trip.is_needed())
  has_room(world, ashore.filter(trip => trip.number == number), id, people)
    and could_be_fetched(world, fixed, Party { ..party, people, ready_at }, needs_name: true)
}

fn happen(edit state: State, edit rng: Rng, step: Int, now: Moment, day: Day) {
  trip = rng.choice(state.schedule().trips)?.number else 0
  ride = rng.choice(state.world(now).parties.keys()) else ""
  match rng.below(200) {
    0..=19 | 51..=70 => return ask(edit state, edit rng, step.zero_pad(4), now, day)
    20..=25 => return set_ship(
      edit state,
      edit rng,
      "s{rng.below(4)}",
      now + 1m * (40 + rng.below(400)),
      now,
    )
    43..=50 => return hurry_a_ship(edit state, edit rng, now)
    26 => set_van(edit state, edit rng, "v{rng.below(2)}", day)
    27 => set_driver(edit state, edit rng, "d{rng.below(4)}", day)
    28 => set_place(edit state, edit rng, 1 + rng.below(5), day.has_detours)
    71..=80 if day.is_hectic => return set_ship(
      edit state,
      edit rng,
      "s{rng.below(4)}",
      now + 1m * (rng.below(100) - 20),
      now,
    )
    81..=88 if day.has_hours => return set_hours(edit state, edit rng, "d{rng.below(4)}", now)
    89 if day.has_hours => state.drivers.remove("d{rng.below(4)}")
    90 if day.has_hours => set_driver(edit state, edit rng, "d{rng.below(4)}", day)
    29 => return requests.cancel(edit state, ride, now)
    30 => return requests.end_without_van(edit state, ride, now)
    31 => return claiming.release(edit state, trip, now)
    32 => if rng.below(3) == 0 {
      return breakdown.break_down(edit state, trip, rng.below(6), now)
    }
    33..=42 => return claim_trip(edit state, trip, "d{rng.below(4)}", now)
    else => return drive(edit state, edit rng, now, day)
  }

  state.replan(now)
}

// Whether a van could fetch this party in time, on a trip of its own, if only the `fixed` trips
// were kept. It tries every minute. Unless the trip `needs_name`, any driver with its passes will
// do.
fn could_be_fetched(world: World, fixed: [Trip], party: Party, needs_name: Bool = false) -> Bool {
  harbor = world.harbor
  for minute in 10..(party.deadline - world.now) / 1m {
    departs_at = world.now + 1m * minute
    pickup_at = departs_at + harbor.travel(center, party.destination)
    arrives_at = pickup_at + harbor.travel(party.destination, party.berth)
    ends_at = arrives_at + harbor.travel(party.berth, center)
    meanwhile = fixed.filter(trip => trip.departs_at < ends_at and departs_at < trip.ends_at)
    has_driver = world.drivers.any((id, driver) => {
      is_free =
        driver.can_come(departs_at, ends_at) and not meanwhile.any(trip => trip.name() == id)
      (is_free or not needs_name)
        and [party.destination, party.berth].all(
          place => is_let_in(world, driver, place, arrives_at)
        )
        and is_let_in(world, driver, center, ends_at)
    })

    has_van = world.vans.any((code, van) => {
      van.seats >= party.people
        and van.shifts.any(shift => shift.from <= departs_at and ends_at <= shift.until)
        and not meanwhile.any(trip => trip.van == code)
    })

    if has_driver and has_van and party.ready_at <= pickup_at and arrives_at <= party.deadline {
      return true
    }
  }

  false
}

// Takes off the returns of the waiting parties whose ships have sailed, which lose nothing if they
// wait for this one.
fn without_lost_causes(world: World, trips: [Trip], ride: Str) -> List<Trip> {
  trips.map(trip => Trip {
    ..trip,
    stops: trip.stops.filter(stop => {
      party = world.party(stop.ride)
      stop.ride == ride or party.progress is not :ashore or world.now < party.sails_at
    }),
  })
}

fn is_aboard_by(trips: [Trip], ride: Str, time: Moment) -> Bool {
  trips.any(trip => trip.stop_of(ride, :reach_ship) is some(stop) and stop.at <= time)
}

// A party is only late, or misses its ship, if no driver could do better for it with the parties on
// ships giving way. A return with no name is no way back, and holds no van.
fn check_parties_ashore(state: State, now: Moment, has_detours: Bool) {
  (world, all_trips) = (state.world(now), state.schedule().trips)
  trips = all_trips.filter(trip => trip.name() is not none)
  for id, party in world.parties {
    if is_aboard_by(trips, id, party.deadline) { continue }
    expect risk_routes.at_risk(state, now).any(each => each.ride.id == id)
    if not party.has_left() { continue }
    for limit in [party.deadline, party.sails_at - 1us] {
      if is_aboard_by(trips, id, limit) { continue }
      var lenient = copy world
      lenient.parties[id].deadline = limit
      check_no_way_back(lenient, trips, id, has_detours)
    }

    // A party with no return at all gets a van that's idle, even if nobody is free to drive it.
    if party.progress is :ashore and state.schedule().return_trip(id) is none {
      expect not could_be_fetched(world, all_trips, party)
    }
  }
}

fn check_no_way_back(world: World, trips: [Trip], id: Str, has_detours: Bool) {
  expect rescue_model.timely_plan(world, trips, id) is none
  expect rescue_model.timely_plan(world, without_lost_causes(world, trips, id), id) is none

  // A simpler model tries a lone trip at every minute. Where there are detours, it can't tell if
  // dropping a stop would make another party late.
  party = world.party(id)
  if has_detours or party.progress is not :ashore { return }
  fixed = trips.filter(trip => trip.phase is not :planned or world.serves_party_ashore(trip))
  expect not could_be_fetched(world, fixed, party, needs_name: true)
}

fn could_take(world: World, trips: [Trip], id: Str, trip: Trip) -> Bool {
  world.drivers.get(id) is some(driver)
    and rescue_model.has_driver(world, trip.claimed_by(id))
    and driver.can_come(trip.departs_at, trip.ends_at)
    and not trips.any(other => other.name() == id and other.overlaps(trip))
}

// A party's return only lacks a name if nobody could drive it, or fetch the party in time on a trip
// of its own, even with the parties on ships giving way. It's listed exactly then.
fn check_nameless_returns(state: State, now: Moment, has_detours: Bool) {
  (world, trips) = (state.world(now), state.schedule().trips)
  var nameless = List<Text>()
  for trip in trips.filter(each => each.name() is none) {
    rides = Set.of(trip.stops.map(stop => stop.ride)).keys()
    fixed = trips.filter(other => {
      (other != trip or rides.size > 1)
        and (has_detours or other.phase is not :planned or world.serves_party_ashore(other))
    })

    expect not world.drivers.any((id, _) => could_take(world, fixed, id, trip))
    for ride in rides {
      party = world.party(ride)
      if party.progress is :ashore and not has_detours {
        expect not could_be_fetched(world, fixed, party, needs_name: true)
      }
    }

    nameless.append(rides)
  }

  listed = risk_routes.at_risk(state, now).filter(each => each.reasons.has(:nobody_free))
  expect Set.of(listed.map(each => each.ride.id)) == Set.of(nameless)
}

// A pencilled name only changes if that driver can't take the trip any more.
fn check_names_stay(before: [Trip], after: State, now: Moment) {
  (world, trips) = (after.world(now), after.schedule().trips)
  for trip in trips {
    id = before.first_where(was => was.number == trip.number)?.pencilled else continue
    if trip.driver is none and trip.pencilled != id {
      expect not could_take(world, trips, id, trip)
    }
  }
}

// Every trip sets off in a shift, and only runs past it for parties ashore. One that hasn't set off
// has someone who could drive it.
fn check_trips(state: State, now: Moment) {
  world = state.world(now)
  for trip in state.schedule().trips {
    shifts = world.van(trip.van).shifts.filter(shift => shift.from <= trip.departs_at < shift.until)
    if trip.phase is :planned {
      expect not shifts.is_empty() and rescue_model.has_driver(world, trip)
    }

    if trip.stops.any(stop => world.party(stop.ride).progress is :on_ship) {
      expect shifts.any(shift => trip.ends_at <= shift.until)
    }
  }
}

// Returns the rides whose parties were brought back.
fn play(
  seed: u64,
  is_ragged: Bool = false,
  is_hectic: Bool = false,
  center_gate: Text? = none,
  has_hours: Bool = false,
  counts_heads: Bool = false,
) -> List<Ride> {
  day = Day {
    has_detours: seed % 2 == 1,
    is_ragged,
    is_hectic,
    center_gate,
    has_hours,
    counts_heads,
  }

  var rng = random.new(seed), state = State {}, now = at(8)
  for number in 1..=5 { set_place(edit state, edit rng, number, day.has_detours) }
  expect state.places.update(center, place => place.gate = center_gate)
  for i in 0..if has_hours { 3 } else { 2 } { set_van(edit state, edit rng, "v{i}", day) }
  for i in 0..4 {
    set_driver(edit state, edit rng, "d{i}", day)
    set_ship(edit state, edit rng, "s{i}", at(13 + rng.below(8)), now)
  }

  for step in 0..500 {
    now += 1s * rng.below(120)
    var after = copy state, tx = saved_state.fake_tx("ann", now, coordinator_role)

    // A refusal is rolled back.
    happen(edit after, edit rng, step, now, day) catch _ { after = copy state }
    saved_state.run_rules(state, after, edit tx)
    expect tx.broken_rule is none
    check_trips(after, now)

    // A change that replans puts the parties ashore first at once. Where there are detours, its
    // last step can add a stop that shortens a trip, and only the next replan uses that time.
    if not day.has_detours and after.schedule() != state.schedule() {
      check_parties_ashore(after, now, false)
      check_nameless_returns(after, now, false)
    }

    state = copy after
    state.replan(now)
    check_names_stay(after.schedule().trips, state, now)
    check_nameless_returns(state, now, day.has_detours)
    expect sample.is_sound(state.world(now), state.schedule().trips)
    check_parties_ashore(state, now, day.has_detours)
    check_trips(state, now)
  }

  state.rides.all().values().filter(ride => ride.ending?.outcome == :back_aboard)
}

test "the rules hold all day" (seed: u64) {
  set_time_limit(5m)
  _ = play(seed)
}

test "the rules hold on a ragged day" (seed: u64) {
  set_time_limit(5m)
  _ = play(seed, is_ragged: true)
}

test "the rules hold on a ragged day with a gate at the center" (seed: u64) {
  set_time_limit(5m)
  _ = play(seed, is_ragged: true, center_gate: "dock")
}

test "the rules hold on a hectic day" (seed: u64, is_ragged: Bool) {
  set_time_limit(5m)
  _ = play(seed, is_ragged, is_hectic: true)
}

test "the rules hold on a day when drivers keep changing their hours" (
  seed: u64,
  is_ragged: Bool,
  is_hectic: Bool,
) {
  set_time_limit(5m)
  _ = play(seed, is_ragged, is_hectic, has_hours: true)
}

test "parties are still brought back on those days" {
  set_time_limit(2m)
  expect List.filled_by(10, seed => play(u64(seed), has_hours: true).size).sum() >= 30
}

test "those days are busy ones" {
  is_ragged = each(false, true)
  expect List.filled_by(10, seed => play(u64(seed), is_ragged).size).sum() >= 50
}

test "some parties are turned back on the hectic ones" {
  set_time_limit(2m)
  rides = List.filled_by(10, seed => play(u64(seed), is_hectic: true)).flat_map(day => day)
  expect rides.count(ride => ride.is_turned_back) >= 3
}

test "the rules hold on a day when heads are counted" (
  seed: u64,
  is_ragged: Bool,
  is_hectic: Bool,
  has_hours: Bool,
) {
  set_time_limit(5m)
  _ = play(seed, is_ragged, is_hectic, has_hours: has_hours, counts_heads: true)
}

// Dan is about to pick up party 0. The times are such that parties often get in where and when
// others get out.
fn with_seats_handed_over(edit rng: Rng) -> State {
  var state = stored_port(gates)
  for i in 0..6 {
    berth = if i > 0 and rng.below(3) == 0 { sample.south_quay } else { sample.north_quay }
    state.ships.put("{i}", ship_at(berth))
    people = 1 + rng.below(4)
    leave_at = if i == 0 { at(10) } else { at(10, 40 * rng.below(4)) }
    ride = anns_ride("{i}", people, leave_at, back_by: at(11, 35 + 40 * rng.below(4)))
    var asked = copy state
    requests.request(edit asked, "{i}", ride, at(9)) catch _ { continue }
    state = asked
  }

  claiming.claim_trip(edit state, 1, "dan", at(9))
  starting.start(edit state, 1, at(9, 45))
  state
}

test "the rules for a count hold where parties hand over their seats" (seed: u64) {
  var rng = random.new(seed)
  for _ in 0..10 {
    state = with_seats_handed_over(edit rng)
    for people in 1..=8 {
      var counted = copy state
      count_heads(edit counted, 1, "0", people, at(10), has_detours: false) catch _ {}
    }
  }
}

test "parties that have grown are brought back on those days" {
  set_time_limit(2m)
  rides = List.filled_by(10, seed => play(u64(seed), counts_heads: true)).flat_map(day => day)
  expect rides.count(ride => ride.people > ride.booked()) >= 10
}

test "on this day, a counted party used not to expect the pickup that it was shown as it left" {
  _ = play(88, counts_heads: true)
}

test "on this day, extra heads used to take the seats that an early report freed for a late party" {
  _ = play(884, is_ragged: true, counts_heads: true)
}

test "on these days, a counted party's stay is cut short by a detour, or by a rescue" {
  _ = play(689, counts_heads: true)
  _ = play(2410, is_ragged: true, is_hectic: true, has_hours: true, counts_heads: true)
}

test "a party gets an idle van even when another's rescue would make a third late" {
  _ = play(2697)
}

test "on these days, a party used to be late when the model could have had it back in time" {
  _ = play(each(537, 763, 909, 1301, 1999, 3181, 3709, 5110, 12065, 20825, 31453, 41151))
}

test "on this day, a late party used to miss its ship for the sake of two that were on theirs" {
  _ = play(6059190673739837134)
}

test "on this day, a party on its ship used to stay on a trip that ran past its driver's hours" {
  _ = play(999999, is_ragged: true, has_hours: true, counts_heads: true)
}

test "on this day, a party used to have nobody though its ship's other parties had a driver" {
  _ = play(100, has_hours: true, counts_heads: true)
}

test "on this day, two parties used to have nobody since their trip ran on too late for a third" {
  _ = play(11218592953337819559, is_ragged: true)
}

test "on these days, taking every party on a ship off the schedule used to make one ashore late" {
  _ = play(each(1877, 4871))
}

test "on these days, the model used to ask for more than the rules do" {
  _ = play(each(12207, 12889, 16247))
}

test "on this day, a party used to be late because two of a van's shifts overlapped" {
  _ = play(1497, is_ragged: true)
}
