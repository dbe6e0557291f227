// Finds a driver for one of the ways to carry a leg, and retimes it to suit them if it has to.
import ./free_time { FreeTime, Stint }
import ./harbor { center }
import ./leg { Leg, Preference }
import ./pooling { Option, best_in, trip_in }
import ./rota { Reach, Rota }
import ./schedule { Names, Schedule }
import ./world { Party, World }

// Only this many of a leg's best options are worth a chain of hand-overs.
const max_chains = 3

// The most ways out that `by_other_drivers` returns.
const max_other_ways = 20

// The best way to use one of these options' slots that someone could drive. Looking through every
// driver is slow, so this stops once the rest of the options are no better.
pub fn choose(
  world: World,
  schedule: Schedule,
  leg: Leg,
  options: [Option],
  preference: Preference,
) -> Option? {
  claim if result is some(chosen)
      and (every option in options { option.is_harmless(world, schedule, leg) }) {
    chosen.is_harmless(world, schedule, leg)
  }

  var best: Option? = none, free: FreeTime? = none
  rota = Rota(world, schedule.trips)
  for i, option in options.sorted_by(each => each.rank(preference)) {
    if best is some(found) and found.rank(preference) <= option.rank(preference) { break }
    drivable = if leg.naming is :if_possible {
      named_if_possible(world, schedule, rota, leg, option) else continue
    } else if i < max_chains and named(world, schedule, rota, leg, option, :chain) is some(easy) {
      easy
    } else {
      if free is none { free = free_time_for(world, schedule, rota, leg) }
      times = free else panic("it was just found")
      within_free_time(world, schedule, rota, times, leg, option) else continue
    }

    if best is not some(found) or drivable.rank(preference) < found.rank(preference) {
      best = drivable
    }
  }

  best
}

fn free_time_for(world: World, schedule: Schedule, rota: Rota, leg: Leg) -> FreeTime {
  (pickup, drop_off) = leg.calls(world)
  FreeTime(world, schedule.trips, rota, pickup.place, drop_off.place, leg.horizon())
}

// The option as it's timed, with the names that it needs, or none if it can't have one.
fn named(
  world: World,
  schedule: Schedule,
  rota: Rota,
  leg: Leg,
  option: Option,
  reach: Reach,
) -> Option? {
  claim if result is some(found) { found == Option { ..option, names: found.names } }

  trip = try option.to_trip(world, schedule, leg)
  if trip.driver is not none and not world.is_within_hours(trip) { return none }
  Option { ..option, names: try rota.names_for(world, schedule.trips, trip, reach) }
}

// Searches the option's slot again for each time that a driver has free, unless its own will do.
fn within_free_time(
  world: World,
  schedule: Schedule,
  rota: Rota,
  free: FreeTime,
  leg: Leg,
  option: Option,
) -> Option? {
  claim if result is some(found) and option.is_harmless(world, schedule, leg) {
    found.is_harmless(world, schedule, leg)
  }

  (slot, trip) = (option.slot, trip_in(schedule, option.slot))
  stints = free.in_slot(world, slot, trip, leg.end_by(slot))
  if stints.is_empty() { return none }

  (departs_at, ends_at) =
    (max(option.departs_at, slot.start.at), option.times[option.times.size - 1])
  if stints.any(stint => stint.from <= departs_at and ends_at <= stint.until)
      and named(world, schedule, rota, leg, option, :one_hand_over) is some(easy) {
    return easy
  }

  plans = schedule.itineraries()
  retimed = free_time.widest(world, stints, leg.places_with(trip)).filter_map(window => {
    best_in(world, schedule, plans, leg, window.stint.narrow(slot, trip), window.passes)
  })

  for each in retimed.sorted_by(each => each.rank(leg.preference())) {
    if named(world, schedule, rota, leg, each, :one_hand_over) is some(found) { return found }
  }

  none
}

// A way out for each driver's stints in each of these options' slots. Those that have time for the
// whole ride come first, and then the soonest.
pub fn by_other_drivers(
  world: World,
  schedule: Schedule,
  leg: Leg,
  options: [Option],
) -> List<Option> {
  claim every option in result { option.is_harmless(world, schedule, leg) }

  (rota, plans) = (Rota(world, schedule.trips), schedule.itineraries())
  free = free_time_for(world, schedule, rota, leg)
  Party { berth, destination, stay, .. } = leg.party
  way_back = world.harbor.travel(destination, berth) + world.harbor.travel(berth, center)

  var choices = List<((Bool, Moment), Size, Stint)>()
  for i, option in options {
    trip = trip_in(schedule, option.slot)
    for stint in free.in_slot(world, option.slot, trip, leg.end_by(option.slot)) {
      arrives_at = option.arrives_at() + max(stint.from - option.departs_at, 0s)
      choices.push(((stint.until < arrives_at + stay + way_back, arrives_at), i, stint))
    }
  }

  var found = List<Option>()
  for (_, i, stint) in choices.sorted_by(choice => choice.0) {
    if found.size == max_other_ways { break }
    (slot, was) = (options[i].slot, trip_in(schedule, options[i].slot))
    window = stint.window(world, leg.places_with(was)) else continue
    option =
      best_in(world, schedule, plans, leg, stint.narrow(slot, was), window.passes) else continue

    // The search keeps a driver who has claimed a trip, so this one is made out to have.
    trip = (option.to_trip(world, schedule, leg) else continue).claimed_by(
      world.roster.ids[stint.driver]
    )
    if not world.has_driver_for(trip) or not world.is_within_hours(trip) { continue }
    names = rota.names_for(world, schedule.trips, trip, :one_hand_over) else continue
    found.push(Option { ..option, names })
  }

  found
}

// Only a trip that had no name, or no stops, may be left without one. A claimed trip may run past
// its driver's hours if it has set off, or if the return is hurried.
fn named_if_possible(
  world: World,
  schedule: Schedule,
  rota: Rota,
  leg: Leg,
  option: Option,
) -> Option? {
  claim if result is some(found) and option.is_harmless(world, schedule, leg) {
    found.is_harmless(world, schedule, leg)
  }

  timed = try within_passes(world, schedule, leg, option)
  (was, trip) = (trip_in(schedule, timed.slot), try timed.to_trip(world, schedule, leg))
  if was.driver is none and (was.pencilled is none or was.stops.is_empty()) {
    names = rota.names_for(world, schedule.trips, trip, :free_only)
    return Option { ..timed, names: names else Names.of_pairs([(trip.number, none)]) }
  }

  runs_over = trip.driver is not none and not world.is_within_hours(trip)
  if runs_over and trip.phase is :planned and leg.purpose is not :hurried_back { return none }
  Option {
    ..timed,
    runs_over,
    names: try rota.names_for(world, schedule.trips, trip, :one_hand_over),
  }
}

// An option's times usually suit some driver's passes. If not, its slot is searched again within
// them.
fn within_passes(world: World, schedule: Schedule, leg: Leg, option: Option) -> Option? {
  claim if result is some(found) and option.is_harmless(world, schedule, leg) {
    found.is_harmless(world, schedule, leg)
  }

  if option.to_trip(world, schedule, leg) is not none { return option }
  trip = trip_in(schedule, option.slot)
  ends = world.pass_ends(trip.driver, leg.places_with(trip))
  if ends.is_empty() { return none }

  plans = schedule.itineraries()
  ends
    .filter_map(passes => best_in(world, schedule, plans, leg, option.slot, passes))
    .min_by(found => found.rank(leg.preference()))
}
