// The port of sample.tests as the store holds it, for tests that change a State without the routes.
import ./fleet { People }
import ./harbor { Harbor, PlaceId }
import ./ride { Ride }
import ./sample { at, driver, mall, van }
import ./ship { Ship }
import ./state { State }

// It has the blue van, with 8 seats, and Dan, who has passes for these gates. It has no ships.
pub fn stored_port(gates: [Str]) -> State {
  var state = State {}
  put_places(edit state, sample.port().harbor)
  state.vans.put("blue", van(8))
  state.drivers.put("dan", driver(gates))
  state
}

pub fn put_places(edit state: State, harbor: Harbor) {
  for id, place in harbor.places { state.places.put(id, place) }
}

pub fn ship_at(berth: PlaceId, departs_at: Moment = at(20), boarding_minutes: Int = 60) -> Ship {
  Ship { name: "A ship", berth, departs_at, boarding_minutes }
}

// Ann's party wants at least half an hour at the mall.
pub fn anns_ride(ship: Str, people: People, leave_at: Moment, back_by: Moment) -> Ride {
  Ride {
    requester: "ann",
    ship,
    contact: "Ann",
    people,
    destination: mall,
    leave_at,
    back_by,
    min_stay_minutes: 30,
  }
}
