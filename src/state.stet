// The stored data, and the rules that every change has to follow.
part promises

import server/saved_state { Tx }
import server/store
import ./audit
import ./fleet { Driver, Van }
import ./harbor { Harbor, Place, center }
import ./precedence
import ./ride { Ending, Outcome, Ride }
import ./roster { Roster }
import ./schedule { Schedule }
import ./ship { Ship }
import ./trip { Stop, Trip }
import ./turning
import ./world { Party, World }

pub type State {
  pub places: store.Table<Int, Place> = store.Table(),
  pub vans: store.Table<Text, Van> = store.Table(),        // by code
  pub drivers: store.Table<Text, Driver> = store.Table(),  // by member id
  pub ships: store.Table<Text, Ship> = store.Table(),
  pub rides: store.Table<Text, Ride, store.InMemory, RideIndexes> = store.Table(),
  pub trips: store.Table<Int, Trip> = store.Table(),  // by number, until they end
  pub last_trip_number: Int = 0,
}

pub State is store.Tables

// A ride has someone's phone number and movements, so it isn't kept for long after it ends.
const keep_rides_for = 24h * 30

pub data RideIndexes { requester: store.Index<Text>, open: store.Index<Text>, forget_at: store.Due }

pub RideIndexes is store.Indexes<Text, Ride> {
  fn add_keys(edit self, id: Text, ride: Ride) {
    @requester.add(ride.requester)
    match ride.ending {
      none => @open.add(id)
      some(ending) => @forget_at.add(ending.at + keep_rides_for)
    }
  }
}

pub const database = saved_state.Database<State>.new()

// The role of the members who run the service.
pub const coordinator_role = 1

pub fn State.harbor(self) -> Harbor { Harbor(@places.all().values()) }

pub fn State.ship_of(self, ride: Ride) -> Ship {
  @ships.get(ride.ship) else panic("ships are never removed")
}

// Plans are made by the minute, so a driver who is some seconds behind doesn't delay anyone.
pub fn State.world(self, now: Moment) -> World {
  claim @is_seen_as(result) and result.now == now.round_down(1m)

  open = @rides.all_by(it => it.open).to_list()
  prove every row in open { @rides.row(row.0) == row.1 and row.1.ending is none }
  prove every id: Text {
    if @rides.row(id) is some(ride) and ride.ending is none {
      any row in open { row.0 == id }
    }
  }

  var parties = Map<Text, Party>()
  for done, (id, ride) in open {
    invariant every row in open[..done] { parties.has(row.0) }
    invariant every key, party in parties {
      @rides.row(key) is some(row)
        and row.ending is none
        and @ships.row(row.ship) is some(ship)
        and row.is_planned_as(party, ship)
    }

    parties[id] = ride.party(@ship_of(ride))
  }

  (harbor, drivers) = (@harbor(), @drivers.all().to_map())
  roster = Frozen.of(Roster(drivers, harbor))
  World { now: now.round_down(1m), harbor, vans: @vans.all().to_map(), drivers, parties, roster }
}

pub fn State.schedule(self) -> Schedule {
  claim is_permutation(result.trips, @saved_trips())

  trips = @trips.all().values().sorted_by(trip => trip.departs_at)
  Schedule { trips, last_number: @last_trip_number }
}

pub fn State.trip(self, number: Int) -> Trip? { @trips.get(number) }

pub fn State.put_trip(edit self, take trip: Trip) { @trips.put(trip.number, trip) }

pub fn State.driver_name(self, trip: Trip) -> Text? { @drivers.get(try trip.driver)?.name }

pub fn State.pencilled_name(self, trip: Trip) -> Text? { @drivers.get(try trip.pencilled)?.name }

pub fn State.set_schedule(edit self, schedule: Schedule) {
  numbers = Set.of(schedule.trips.map(trip => trip.number))
  for number in @trips.all().keys() {
    if not numbers.has(number) { @trips.remove(number) }
  }

  for trip in schedule.trips {
    if @trips.get(trip.number) != trip { @trips.put(trip.number, trip) }
  }

  @last_trip_number = schedule.last_number
}

pub fn State.edit_ride(edit self, id: Str, change: fn(edit Ride)) {
  if not @rides.update(id, change) { panic("the caller has found this ride") }
}

pub fn State.end_ride(edit self, id: Str, outcome: Outcome, at: Moment) {
  @edit_ride(id, ride => ride.ending = Ending { outcome, at })
}

pub fn State.forget_ride(edit self, id: Str) {
  if @rides.get(id)?.ending is none { panic("only a ride that has ended is due to be forgotten") }
  @rides.remove(id)
}

// Whether each ride has the ship and the time to be back that it had, and has only ended if its
// deadline had passed.
pub spec fn State.rides_are_as_in(self, before: State, now: Moment) -> Bool {
  every id: Text {
    if @rides.row(id) is some(ride) {
      before.rides.row(id) is some(was)
        and (ride.ship, ride.back_by) == (was.ship, was.back_by)
        and (ride.ending == was.ending
          or (before.ships.row(was.ship) is some(ship) and ship.deadline(was.back_by) <= now))
    }
  }
}

// Replaces a ship, and holds on to the waiting rides whose deadlines this puts in the past.
pub fn State.change_ship(edit self, id: Str, ship: Ship, now: Moment) {
  was = @ships.get(id) else panic("the caller has found this ship")
  open = @rides.all_by(it => it.open).keys()
  for done, key in open {
    invariant @rides_are_as_in(old self, now)
    invariant every other: Text {
      if @rides.row(other) is some(row) and row.ship == id and row.ending is none {
        open[done..].has(other)
          or was.deadline(row.back_by) <= now
          or not row.is_due_to_expire(ship, now)
      }
    }

    ride = @rides.get(key) else panic("it's an open ride")
    if ride.ship != id or ride.progress is not :on_ship { continue }

    // A correction is too late once the hold is over, even if no replan has noticed yet.
    if ride.held_until is not none and ride.is_due_to_expire(was, now) {
      @end_ride(key, :expired, now)
    } else {
      held_until = ride.hold_after_change(was, ship, now)
      if held_until != ride.held_until { @edit_ride(key, each => each.held_until = held_until) }
    }
  }

  @ships.put(id, ship)
  @replan(now)
}

// Every change to something that the planner reads has to end with this.
pub fn State.replan(edit self, now: Moment) {
  // The only changes to a ride are that it may expire while its party is on its ship, or be turned
  // back while that's riding out.
  claim every id: Text {
    @rides.row(id) == (old @rides).row(id)
      or ((old @rides).row(id) is some(was)
        and was.ending is none
        and if was.progress is :riding_out {
          @rides.row(id) == was.turned_back()
        } else {
          @ships.row(was.ship) is some(ship)
            and was.is_due_to_expire(ship, now)
            and @rides.row(id) == Ride { ..was, ending: Ending { outcome: :expired, at: now } }
        })
  }

  for id, ride in @rides.all_by(it => it.open).to_map() {
    if ride.is_due_to_expire(@ship_of(ride), now) { @end_ride(id, :expired, now) }
  }

  plan = turning.best_plan(@world(now), @schedule())
  for id, ride in @rides.all_by(it => it.open).to_map() {
    if ride.progress is :riding_out and plan.world.party(id).progress is :riding_back {
      @rides.put(id, ride.turned_back())
    }
  }

  @set_schedule(plan.schedule)
}

pub State is saved_state.Stored {
  keeps_members = true
  keeps_jobs = true

  fn rules(before: State, after: State, edit tx: Tx) {
    // A new table won't compile until it's listed here.
    State { places, vans, drivers, ships, rides, trips: _, last_trip_number: _ } = after

    // A driver's own hours aren't part of the setup.
    is_coordinator = tx.role >= coordinator_role
    is_setup_unchanged = places.all_changes(before.places, (_, _, _) => false)
      and vans.all_changes(before.vans, (_, _, _) => false)
      and drivers.all_changes(before.drivers, (id, old_driver, new_driver) => {
        was = old_driver else return false
        driver = new_driver else return false
        id == tx.user_id and driver == Driver { ..was, hours: driver.hours }
      })
      and ships.all_changes(before.ships, (_, _, _) => false)
    kept_setup =
      tx.keeps_rule("only a coordinator changes the setup", is_setup_unchanged or is_coordinator)
    proved require kept_setup

    is_by_requester = rides.all_changes(before.rides, (_, old_ride, new_ride) => {
      ride = new_ride else return true
      was = old_ride else return ride.requester == tx.user_id
      is_canceled_now = was.ending is none and ride.ending?.outcome == :canceled
      ride.requester == was.requester
        and (not is_canceled_now or is_coordinator or ride.requester == tx.user_id)
    })

    kept_requester =
      tx.keeps_rule("a ride is asked for and canceled by its own party", is_by_requester)
    proved require kept_requester

    // Otherwise a party could be left ashore by dropping its ride.
    is_accounted_for = rides.all_changes(before.rides, (_, old_ride, new_ride) => {
      was = old_ride else return true
      if was.ending is not none or was.progress is :on_ship { return true }
      ride = new_ride else return false
      ride.progress is not :on_ship
        and (ride.ending is none or ride.ending?.outcome == :back_aboard)
    })

    kept_accounted_for =
      tx.keeps_rule("a party that has left keeps its ride until it's back aboard", is_accounted_for)
    proved require kept_accounted_for

    // Only a breakdown changes a destination.
    is_as_asked = rides.all_changes(before.rides, (_, old_ride, new_ride) => {
      was = old_ride else return true
      ride = new_ride else return was.ending is not none
      (ride.ship, ride.contact, ride.booked()) == (was.ship, was.contact, was.booked())
        and (ride.leave_at, ride.back_by) == (was.leave_at, was.back_by)
        and ride.min_stay_minutes == was.min_stay_minutes
        and (ride.destination == was.destination or is_coordinator)
    })

    kept_as_asked = tx.keeps_rule("a ride stays as it was asked for", is_as_asked)
    proved require kept_as_asked

    // A party never goes back to not having left, so it's counted at most once.
    is_counted_on_leaving = rides.all_changes(before.rides, (_, old_ride, new_ride) => {
      ride = new_ride else return true
      was = old_ride else return ride.booked_people is none
      is_same_size = (ride.people, ride.booked_people) == (was.people, was.booked_people)
      if was.progress is not :on_ship { return is_same_size and ride.progress is not :on_ship }
      is_same_size
        or (ride.progress is :riding_out | :riding_back
          and ride.booked_people != ride.people
          and (is_coordinator or before.drivers.has(tx.user_id)))
    })

    kept_size =
      tx.keeps_rule("a party's size only changes as it leaves its ship", is_counted_on_leaving)
    proved require kept_size

    // Anyone's change may replan, and so expire a ride or turn its party back.
    is_by_own_crew = rides.all_changes(before.rides, (_, old_ride, new_ride) => {
      was = old_ride else return true
      ride = new_ride else return true
      was.requester == tx.user_id
        or is_coordinator
        or before.drivers.has(tx.user_id)
        or (ride.ending?.outcome == :expired and was == Ride { ..ride, ending: none })
        or (was.progress is :riding_out and ride == was.turned_back())
    })

    kept_own_crew = tx.keeps_rule("one crew can't change another's ride", is_by_own_crew)
    proved require kept_own_crew

    // This goes by the ships as they were, so it's never a change to one that ends a ride.
    is_ended_by_time = rides.all_changes(before.rides, (_, old_ride, new_ride) => {
      was = old_ride else return true
      if was.ending is not none or new_ride?.ending?.outcome != :expired { return true }
      before.ships.get(was.ship) is some(ship) and ship.deadline(was.back_by) <= tx.now
    })

    kept_ended_by_time =
      tx.keeps_rule("a ride only expires if its deadline had already passed", is_ended_by_time)
    proved require kept_ended_by_time

    check_plan(before, after, edit tx)
  }
}

// The plan is checked as a whole, since a change to any table can spoil it.
fn check_plan(before: State, after: State, edit tx: Tx) {
  claim if tx.broken_rule is none {
    after.brings_everyone_back() and after.seats_everyone() and after.lets_drivers_in()
  }

  claim if tx.broken_rule is none { after.staffs_rides_out(tx.now.round_down(1m)) }
  claim if tx.broken_rule is none { after.agrees_on_sizes() }

  (world, trips) = (after.world(tx.now), after.schedule().trips)
  tx.guard_rule("the stops match the parties", audit.matches_parties(world, trips))
  tx.guard_rule("every ride out has a return in time", audit.has_timely_returns(world, trips))
  tx.guard_rule("no van is overfilled", audit.has_enough_seats(world, trips))
  tx.guard_rule("the trips can be driven", audit.can_be_driven(world, trips))
  tx.guard_rule("drivers hold their trips' passes", audit.has_passes(world, trips))
  tx.guard_rule("pencilled drivers could take their trips", audit.has_sound_pencils(world, trips))
  tx.guard_rule("both legs of a ride out have drivers", audit.has_drivers_for_ships(world, trips))

  // Time alone can spoil this one, and that's for the next replan to mend. It mustn't stop
  // someone from logging in meanwhile.
  comes_first = precedence.holds(world, trips)
    or (trips == before.schedule().trips and world == before.world(tx.now))
  tx.guard_rule("parties ashore come first", comes_first)

  proof if tx.broken_rule is none {
    returns_are_as_saved(after, world, trips)
    seats_are_as_saved(after, world, trips)
    drivers_are_as_saved(after, world, trips)
    sizes_are_as_saved(after, world, trips)
  }
}
