// A party's request for a ride ashore and back, and how far it has got.
import ./fleet { People }
import ./harbor { Name, PlaceId }
import ./ship { Ship }
import ./world { Party, Progress }

pub type StayMinutes = Int where 1 <= it <= 24 * 60

// How long after a party has missed its return a van may try again.
const retry_after = 10m

pub type Outcome = back_aboard | canceled | no_show | expired
pub data Ending { outcome: Outcome, at: Moment }

pub data Ride {
  requester: Text,  // a member id
  ship: Text,
  contact: Name,  // how a driver or a coordinator can reach the party
  people: People,
  destination: PlaceId,
  leave_at: Moment,
  back_by: Moment,
  min_stay_minutes: StayMinutes,
  progress: Progress = :on_ship,
  expected_pickup: Moment? = none,  // when the party, once it has left, thinks it will be fetched
  missed_pickup_at: Moment? = none,
  ending: Ending? = none,
}

// Once a party has left its ship, getting it back matters more than the length of its stay. A
// minute is still kept, so that its pickup is always after its drop-off.
pub fn Ride.party(self, ship: Ship) -> Party {
  claim result.deadline <= @back_by and result.deadline <= ship.departs_at
  claim result.people == @people and result.berth == ship.berth and result.progress == @progress

  Party {
    people: @people,
    berth: ship.berth,
    destination: @destination,
    ready_at: if @progress is :on_ship {
      @leave_at
    } else {
      (@missed_pickup_at else Moment.epoch()) + retry_after
    },
    stay: if @progress is :on_ship { 1m * @min_stay_minutes } else { 1m },
    deadline: ship.deadline(@back_by),
    progress: @progress,
  }
}
