// Puts a party on the schedule, without spoiling the plans of those who are on it.
import ./pooling { Leg, Preference, Purpose }
import ./schedule { Schedule }
import ./world { World }

// Returns the schedule with both legs of a ride, or none if it can't have both.
pub fn with_round_trip(world: World, schedule: Schedule, ride: Str) -> Schedule? {
  claim if result is some(booked) { booked.keeps_plans_of(schedule, world) }

  party = world.party(ride)
  leg = Leg { ride, party, purpose: :outward, ready_at: party.ready_at }
  options = pooling.options(world, schedule, leg)

  // The cheapest way out may be too late for any return, so then try the quickest.
  for preference in Preference.all {
    option = try pooling.choose(world, schedule, leg, options, preference)
    var outward = copy schedule
    outward.put_in(option.slot, option.to_trip(world, schedule, leg) else panic("it has a driver"))
    if add_return(world, edit outward, ride, :back) { return outward }
  }

  none
}

// Gives a return to a party that has none. Returns false, and changes nothing, if none fits.
pub fn add_return(world: World, edit schedule: Schedule, ride: Str, purpose: Purpose) -> Bool {
  claim schedule.keeps_plans_of(old schedule, world)
  claim result or schedule == old schedule

  party = world.party(ride)
  arrives_at = schedule.time_of(ride, :reach_shore)
  ready_at = if arrives_at is some(time) { time + party.shortest_stay() } else { party.ready_at }
  leg = Leg { ride, party, purpose, ready_at }
  options = pooling.options(world, schedule, leg)
  option = pooling.choose(world, schedule, leg, options, leg.preference()) else return false
  schedule.put_in(option.slot, option.to_trip(world, schedule, leg) else panic("it has a driver"))
  true
}
