// A trip as the drivers and the coordinators see it.
import json { Json }
import ./access { Caller }
import ./claiming
import ./schedule { Schedule }
import ./state { State }
import ./trip { StopKind, Trip }
import ./world { World }

data StopView is Json {
  ride: Text,
  kind: StopKind,
  place: Text,
  gate: Text?,
  at: Moment,
  people: Int,
  ship: Text,
  contact: Text?,  // only for the trip's driver and the coordinators
}

pub data TripView is Json {
  number: Int,
  status: Text,
  van: Text,
  driver: Text?,
  pencilled: Text?,
  can_claim: Bool,
  fetches_party_ashore: Bool,
  departs_at: Moment,
  ends_at: Moment,
  aboard: Int,
  stops: List<StopView>,
}

pub fn of(state: State, world: World, schedule: Schedule, caller: Caller, trip: Trip) -> TripView {
  stops = trip.stops.map(stop => {
    ride = state.rides.get(stop.ride) else panic("only open rides are planned")
    place = world.harbor.places[stop.place]
    StopView {
      ride: stop.ride,
      kind: stop.kind,
      place: place.code,
      gate: place.gate,
      at: stop.at,
      people: stop.people,
      ship: state.ship_of(ride).name,
      contact: if access.runs_trip(state, caller, trip) { ride.contact } else { none },
    }
  })

  TripView {
    number: trip.number,
    status: match trip.phase {
      :planned => "planned"
      :running(_) => "running"
      :heading_home(_) => "heading_home"
    },
    van: trip.van,
    driver: state.driver_name(trip),
    pencilled: state.pencilled_name(trip),
    can_claim: claiming.claim_refusal(world, schedule, trip, caller.id) is none,
    fetches_party_ashore: world.serves_party_ashore(trip),
    departs_at: trip.departs_at,
    ends_at: trip.ends_at,
    aboard: trip.aboard,
    stops,
  }
}
