// Puts a party on the schedule, without spoiling the plans of those who are on it.
import ./driver_search
import ./leg { Leg, Purpose, deadline_for }
import ./pooling { Option }
import ./rota
import ./schedule { Schedule, Waiting, nobody }
import ./terms { Naming }
import ./world { Party, World }

// Returns the schedule with both legs of a ride, or none if it can't have both.
pub fn with_round_trip(world: World, schedule: Schedule, ride: Str) -> Schedule? {
  claim if result is some(booked) { booked.keeps_plans_of(schedule, world, nobody) }

  leg = way_out(world, ride, world.party(ride).deadline)
  options = pooling.options(world, schedule, leg)
  cheapest = try driver_search.choose(world, schedule, leg, options, :cheapest)
  if with_both_legs(world, schedule, leg, cheapest) is some(booked) { return booked }

  // The cheapest way out may be too late for any return, so then try the quickest.
  soonest = try driver_search.choose(world, schedule, leg, options, :soonest)
  if soonest != cheapest and with_both_legs(world, schedule, leg, soonest) is some(booked) {
    return booked
  }

  // And that may use up the only van, or the only driver, who could bring the party back.
  if not is_short_of_drivers(world, schedule, leg, options, soonest) { return none }
  for option in driver_search.by_other_drivers(world, schedule, leg, options) {
    if with_both_legs(world, schedule, leg, option) is some(booked) { return booked }
  }

  none
}

fn way_out(world: World, ride: Str, deadline: Moment) -> Leg {
  party = world.party(ride)
  ready_at = party.ready_at
  Leg { ride, party, purpose: :outward, ready_at, deadline, naming: :required, waiting: nobody }
}

fn with_both_legs(world: World, schedule: Schedule, leg: Leg, outward: Option) -> Schedule? {
  claim if result is some(booked)
      and leg.waiting.is_empty()
      and outward.is_harmless(world, schedule, leg) {
    booked.keeps_plans_of(schedule, world, nobody)
  }

  var booked = copy schedule
  put(world, edit booked, leg, outward)
  if not add_return(world, edit booked, leg.ride, :back) { return none }
  rota.restore_names(world, schedule, edit booked)
  booked
}

// Whether the party could be fetched but for this way out, the soonest of `options`, and it's for
// want of drivers that it isn't.
fn is_short_of_drivers(
  world: World,
  schedule: Schedule,
  leg: Leg,
  options: [Option],
  outward: Option,
) -> Bool {
  back = Leg { ..leg, purpose: :back, ready_at: outward.arrives_at() + leg.party.stay }
  if best_option(world, schedule, back) is none { return false }

  unhindered =
    driver_search.choose(world, schedule, Leg { ..leg, naming: :if_possible }, options, :soonest)
  if unhindered?.times != outward.times { return true }

  var nameless = copy schedule
  put(world, edit nameless, leg, outward)
  for edit trip in nameless.trips { trip.pencilled = none }
  best_option(world, nameless, Leg { ..back, naming: :if_possible }) is not none
}

// Gives a way out to a party that has only its return, for which it's picked up at `fetched_at`.
// Returns false if none fits.
pub fn add_way_out(world: World, edit schedule: Schedule, ride: Str, fetched_at: Moment) -> Bool {
  claim schedule.keeps_plans_of(old schedule, world, nobody)

  Party { destination, berth, .. } = world.party(ride)
  leg = way_out(world, ride, deadline: fetched_at + world.harbor.travel(destination, berth))
  option = best_option(world, schedule, leg) else return false
  put(world, edit schedule, leg, option)
  true
}

// Gives a return to a party that has none. Returns false, and changes nothing, if none fits. A
// party on its ship needs a name, whatever `naming` says.
pub fn add_return(
  world: World,
  edit schedule: Schedule,
  ride: Str,
  purpose: Purpose,
  naming: Naming = :if_possible,
  waiting: Waiting = nobody,
  not_before: Moment = Moment.epoch(),
) -> Bool {
  claim schedule.keeps_plans_of(old schedule, world, waiting)
  claim result or schedule == old schedule

  party = world.party(ride)
  arrives_at = schedule.time_of(ride, :reach_shore)
  soonest = if arrives_at is some(time) { time + party.shortest_stay() } else { party.ready_at }
  leg = Leg {
    ride,
    party,
    purpose,
    ready_at: max(soonest, not_before),
    deadline: deadline_for(world, waiting, ride),
    naming: if party.has_left() { naming } else { :required },
    waiting,
  }

  option = best_option(world, schedule, leg) else return false
  if naming is :required_by(last) and option.arrives_at() > last { return false }
  put(world, edit schedule, leg, option)
  true
}

// Gives a party that has left its ship the return that lets it stay longest. If none is in time, or
// if it `is_hurried`, it gets the soonest, which may be late. Nothing changes if none fits, or if
// it's already on its way back.
pub fn fetch(
  world: World,
  edit schedule: Schedule,
  ride: Str,
  naming: Naming,
  is_hurried: Bool = false,
  waiting: Waiting = nobody,
) {
  if world.party(ride).progress is :riding_back { return }
  if is_hurried or not add_return(world, edit schedule, ride, :back, naming, waiting) {
    _ = add_return(world, edit schedule, ride, :hurried_back, naming, waiting)
  }
}

fn best_option(world: World, schedule: Schedule, leg: Leg) -> Option? {
  claim if result is some(option) { option.is_harmless(world, schedule, leg) }

  options = pooling.options(world, schedule, leg)
  best = try driver_search.choose(world, schedule, leg, options, leg.preference())

  // A driver isn't kept past their hours if somebody can have the party back in time within theirs.
  if best.runs_over
      and driver_search.choose(
        world,
        schedule,
        Leg { ..leg, naming: :required },
        options,
        leg.preference(),
      ) is some(named)
      and named.arrives_at() <= leg.deadline {
    return named
  }

  best
}

fn put(world: World, edit schedule: Schedule, leg: Leg, option: Option) {
  claim if option.is_harmless(world, old schedule, leg) {
    schedule.keeps_plans_of(old schedule, world, leg.waiting)
  }

  schedule.put_in(option.slot, option.to_trip(world, schedule, leg) else panic("it has a driver"))
  schedule.pencil(option.names)
}
