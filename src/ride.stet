// A party's request for a ride ashore and back, and how far it has got.
import ./fleet { People }
import ./harbor { Name, PlaceId }
import ./ship { Ship }
import ./trip { StopKind }
import ./world { Party, Progress }

pub type StayMinutes = Int where 1 <= it <= 24 * 60

// How long after a party has missed its return a van may try again.
const retry_after = 10m

// A departure that has passed may have been mistyped, so there's this long to correct it.
const time_to_correct = 1h

pub type Outcome = back_aboard | canceled | no_show | expired
pub data Ending { outcome: Outcome, at: Moment }

pub data Ride {
  requester: Text,  // a member id
  ship: Text,
  contact: Name,  // how a driver or a coordinator can reach the party
  people: People,
  destination: PlaceId,
  leave_at: Moment,
  back_by: Moment,
  min_stay_minutes: StayMinutes,
  progress: Progress = :on_ship,
  expected_pickup: Moment? = none,  // when the party thinks that it will be fetched
  missed_pickup_at: Moment? = none,
  held_until: Moment? = none,  // if a change to its ship has put its deadline in the past
  is_turned_back: Bool = false,
  ending: Ending? = none,
  booked_people: People? = none,  // if `people` is a different count, from the gangway
}

pub fn Ride.booked(self) -> People { @booked_people else @people }

// The ride once this many have come down the gangway.
pub fn Ride.counted_as(self, people: People) -> Ride {
  Ride { ..self, people, booked_people: if people == @booked() { none } else { @booked() } }
}

// The ride once its party, which was riding out, is taken straight back to its ship.
pub fn Ride.turned_back(self) -> Ride {
  Ride { ..self, progress: :riding_back, is_turned_back: true }
}

// Whether this pickup has been made. A party that's turned back never has its second.
pub fn Ride.was_picked_up(self, pickup: StopKind) -> Bool {
  if pickup is :leave_ship { return @progress is not :on_ship }
  @progress is :riding_back and not @is_turned_back
}

// Whether its party is still on its ship, and there's no point in waiting for a van any more.
pub fn Ride.is_due_to_expire(self, ship: Ship, now: Moment) -> Bool {
  @progress is :on_ship and ship.deadline(@back_by) <= now and (@held_until else now) <= now
}

// What `held_until` is after a change to its ship. One that leaves the deadline in the past doesn't
// start the hour again.
pub fn Ride.hold_after_change(self, was: Ship, ship: Ship, now: Moment) -> Moment? {
  // A ride that still had time still has some.
  claim was.deadline(@back_by) <= now
    or now < ship.deadline(@back_by)
    or (result is some(end) and now < end)

  if ship.deadline(@back_by) > now { return none }
  if was.deadline(@back_by) <= now { return @held_until }
  min(now.round_down(1m) + time_to_correct, @back_by)
}

pub fn Ride.party(self, ship: Ship) -> Party {
  claim @is_planned_as(result, ship)

  Party {
    people: @people,
    berth: ship.berth,
    destination: @destination,
    ready_at: if @progress is :on_ship {
      @leave_at
    } else {
      (@missed_pickup_at else Moment.epoch()) + retry_after
    },
    stay: 1m * @min_stay_minutes,
    deadline: ship.deadline(@back_by),
    sails_at: ship.departs_at,
    progress: @progress,
  }
}

// Whether the planner's party is true to what the crew asked for, and to its ship's times.
pub spec fn Ride.is_planned_as(self, party: Party, ship: Ship) -> Bool {
  boarding_closes = ship.departs_at - 1m * ship.boarding_minutes
  party.deadline == min(@back_by, boarding_closes)
    and party.sails_at == ship.departs_at
    and party.people == @people
    and party.berth == ship.berth
    and party.destination == @destination
    and party.progress == @progress
    and party.stay == 1m * @min_stay_minutes
    and if @progress is :on_ship { party.ready_at == @leave_at }
}
