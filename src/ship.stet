// A ship in port, and when its crew has to be back aboard.
import ./harbor { Name, PlaceId }

pub type BoardingMinutes = Int where 0 <= it <= 24 * 60

// The crew has to be aboard `boarding_minutes` before the ship departs.
pub data Ship { name: Name, berth: PlaceId, departs_at: Moment, boarding_minutes: BoardingMinutes }

// The deadline of a party that asked to be back by `back_by`.
pub fn Ship.deadline(self, back_by: Moment) -> Moment {
  // Whatever a party asks for, it isn't due back once boarding has closed, or later than it said.
  claim result <= @departs_at - 1m * @boarding_minutes and result <= @departs_at
  claim result <= back_by

  // And it loses no more of its time ashore than that.
  claim result == back_by or result == @departs_at - 1m * @boarding_minutes

  min(back_by, @departs_at - 1m * @boarding_minutes)
}
