// A ride as its crew and the coordinators see it.
import json { Json }
import ./access { Caller }
import ./harbor { Harbor }
import ./paging { Wanted }
import ./ride { Ride }
import ./schedule { Schedule }
import ./state { State, coordinator_role }
import ./trip { StopKind }

data LegView is Json {
  trip: Int,
  van: Text,
  driver: Text?,
  pickup_at: Moment?,  // none once the party is in the van
  arrives_at: Moment,
}

pub data RideView {
  id: Text,
  status: Text,
  ship: Text,
  contact: Text,
  people: Int,
  booked_people: Int?,
  destination: Text,
  deadline: Moment,
  outward: LegView?,
  back: LegView?,
}

pub RideView is Json { back as "return" }

pub fn of(state: State, caller: Caller, id: Str) -> RideView {
  ride = access.ride(state, caller, id)
  Viewer(state).view(state, id, ride)
}

pub data RideList is Json { rides: List<RideView>, next: Text? }

// The caller's rides, or everyone's for a coordinator, with the newest first.
pub fn list(state: State, caller: Caller, wanted: Wanted) -> RideList {
  claim every shown in result.rides {
    state.rides.row(shown.id) is some(ride)
      and shown.contact == ride.contact
      and (ride.requester == caller.id or caller.role >= coordinator_role)
  }

  page = if access.is_coordinator(caller) {
    state.rides.all().reversed().page(wanted.from, wanted.limit, (id, ride) => (id, ride))
  } else {
    state.rides
      .all_with_key(it => it.requester, caller.id)
      .reversed()
      .page(wanted.from, wanted.limit, (id, ride) => (id, ride))
  }

  viewer = Viewer(state)
  RideList { rides: page.items.map(((id, ride)) => viewer.view(state, id, ride)), next: page.next }
}

// What's read once for all the rides in a reply.
pub type Viewer { harbor: Harbor, schedule: Schedule }

pub fn Viewer.new(state: State) -> Viewer {
  Viewer { harbor: state.harbor(), schedule: state.schedule() }
}

pub fn Viewer.view(self, state: State, id: Str, ride: Ride) -> RideView {
  claim result.id == id and result.contact == ride.contact
  claim result.people == ride.people and result.booked_people == ride.booked_people

  ship = state.ship_of(ride)
  outward = @leg(state, id, :leave_ship, :reach_shore)
  status = match (ride.ending, ride.progress) {
    (some(ending), _) => ending.outcome.name
    (none, :on_ship) => if outward is none { "unscheduled" } else { "scheduled" }
    (none, progress) => progress.name
  }

  RideView {
    id,
    status,
    ship: ship.name,
    contact: ride.contact,
    people: ride.people,
    booked_people: ride.booked_people,
    destination: @harbor.places[ride.destination].code,
    deadline: ship.deadline(ride.back_by),
    outward,
    back: @leg(state, id, :leave_shore, :reach_ship),
  }
}

fn Viewer.leg(self, state: State, id: Str, pickup: StopKind, drop_off: StopKind) -> LegView? {
  for trip in @schedule.trips {
    arrival = trip.stop_of(id, drop_off) else continue
    driver = state.driver_name(trip)
    pickup_at = trip.stop_of(id, pickup)?.at
    return LegView { trip: trip.number, van: trip.van, driver, pickup_at, arrives_at: arrival.at }
  }

  none
}
