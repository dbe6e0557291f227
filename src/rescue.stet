// The passes that serve the parties ashore, in their order. Each is only for those that the ones
// before have left in need, and the mildest comes first.
//
// First come vans, without regard to who is free to drive them. That search is the quickest, and it
// gives a party that nobody can come for a return that a volunteer could still take.
// 1. `rebooking.rebooked` books new returns for the parties in trouble. It may move others ashore,
//    but leaves those on ships their trips.
// 2. `ashore_first.one_at_a_time` gives each that's left the place of the parties on ships in its
//    way.
// 3. `ashore_first.for_all_at_once` books them together, as if no party on a ship had a ride. That
//    finds what takes more than one move. It can make room for another, so pass 2 then runs again.
//
// Then come drivers.
// 4. `relief.with_drivers` finds one for each return that has no name. Parties on ships are taken
//    off the trips that have none, before and after, since they may only leave with a driver.
// 5. `short_handed.by_drivers` is for when a return still has no name. The passes above have then
//    put the parties in an order that nobody can drive. So it starts again, with passes 4, 1 and 2,
//    on terms by which only a return with a name counts.
import ./ashore_first
import ./rebooking
import ./relief
import ./rota
import ./schedule { Schedule }
import ./short_handed
import ./staffing
import ./terms { Terms }
import ./trouble { in_trouble, spares_others }
import ./world { World }

// `unnamed` has the parties ashore that had no return with a name before this replan. A party on
// its ship may be left with one leg, for the planner to complete.
pub fn rescued(world: World, schedule: Schedule, unnamed: [Text]) -> Schedule {
  by_vans = with_vans_and_drivers(world, schedule)
  if by_vans.trips.all(trip => trip.name() is not none) { return by_vans }
  short_handed.by_drivers(world, schedule, by_vans, unnamed)
}

// Passes 1 to 4. What's moved for the sake of a driver can make room for a party that's late, so
// that gets one more round.
fn with_vans_and_drivers(world: World, take schedule: Schedule) -> Schedule {
  rota.fill_in_names(world, edit schedule)
  for _ in 0..2 {
    var by_vans = with_vans(world, schedule)
    rota.fill_in_names(world, edit by_vans)
    staffed = relief.with_drivers(world, staffing.without_nameless_legs(world, by_vans))
    schedule = staffing.without_nameless_legs(world, staffed)
    if schedule == by_vans or in_trouble(world, schedule).is_empty() { break }
  }

  schedule
}

// Passes 1 to 3.
pub fn with_vans(world: World, schedule: Schedule) -> Schedule {
  // None that's in time is made late to rescue another.
  claim spares_others(world, schedule, result)

  terms = Terms.by_vans()
  singly = ashore_first.one_at_a_time(world, terms, rebooking.rebooked(world, terms, schedule))
  together = ashore_first.for_all_at_once(world, terms, singly)
  if together == singly { together } else { ashore_first.one_at_a_time(world, terms, together) }
}
