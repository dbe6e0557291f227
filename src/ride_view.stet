// A ride as its crew and the coordinators see it.
import json { Json }
import ./harbor { Harbor }
import ./ride { Ride }
import ./schedule { Schedule }
import ./state { State }
import ./trip { StopKind }

data LegView is Json {
  trip: Int,
  van: Text,
  driver: Text?,
  pickup_at: Moment?,  // none once the party is in the van
  arrives_at: Moment,
}

pub data RideView {
  id: Text,
  status: Text,
  ship: Text,
  contact: Text,
  people: Int,
  destination: Text,
  deadline: Moment,
  outward: LegView?,
  back: LegView?,
}

pub RideView is Json { back as "return" }

// What's read once for all the rides in a reply.
pub type Viewer { harbor: Harbor, schedule: Schedule }

pub fn Viewer.new(state: State) -> Viewer {
  Viewer { harbor: state.harbor(), schedule: state.schedule() }
}

pub fn Viewer.view(self, state: State, id: Str, ride: Ride) -> RideView {
  ship = state.ship_of(ride)
  outward = @leg(state, id, :leave_ship, :reach_shore)
  status = match (ride.ending, ride.progress) {
    (some(ending), _) => ending.outcome.name
    (none, :on_ship) => if outward is none { "unscheduled" } else { "scheduled" }
    (none, progress) => progress.name
  }

  RideView {
    id,
    status,
    ship: ship.name,
    contact: ride.contact,
    people: ride.people,
    destination: @harbor.places[ride.destination].code,
    deadline: ship.deadline(ride.back_by),
    outward,
    back: @leg(state, id, :leave_shore, :reach_ship),
  }
}

fn Viewer.leg(self, state: State, id: Str, pickup: StopKind, drop_off: StopKind) -> LegView? {
  for trip in @schedule.trips {
    arrival = trip.stop_of(id, drop_off) else continue
    driver = state.driver_name(trip)
    pickup_at = trip.stop_of(id, pickup)?.at
    return LegView { trip: trip.number, van: trip.van, driver, pickup_at, arrives_at: arrival.at }
  }

  none
}
