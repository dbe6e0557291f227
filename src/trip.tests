// Trips as earlier releases saved them.
import ./harbor { TravelMinutes }
import ./sample { at, mall, north_quay, port }

// Its van left the mall at 15:25, and is due at the north quay at 15:45.
fn riding_back(drive: Drive?, last_stop: Position?) -> TripV1 {
  due = Position { place: north_quay, at: at(15, 45) }
  stop = Stop {
    ride: "a",
    kind: :reach_ship,
    place: north_quay,
    people: 4,
    at: due.at,
    promised: due.at,
  }

  TripV1 {
    number: 2,
    van: "blue",
    driver: "dan",
    phase: :running(due),
    departs_at: at(15, 15),
    ends_at: at(16),
    aboard: 4,
    stops: [stop],
    last_stop,
    drive,
  }
}

// The trip at 15:30, once every drive to the north quay is set to take this long.
fn with_new_table(saved: TripV1, minutes: TravelMinutes) -> Trip {
  var trip = saved.upgraded(), harbor = port().harbor
  sample.set_north_quay_times(edit harbor, minutes)
  trip.advance(at(15, 30), harbor)
  trip
}

test "a van that an earlier release saved on the road follows the table too" {
  left = Position { place: mall, at: at(15, 25) }
  drive = each(none, some(Drive { from: left, to: Position { place: north_quay, at: at(15, 45) } }))
  minutes = each(20, 60)
  trip = with_new_table(riding_back(drive, left), minutes)
  expect trip.start() == Position { place: north_quay, at: at(15, 25 + minutes) }
  expect trip.phase is :running(van) and van.last_stop == left
}

test "one that was saved with no drive isn't taken to arrive sooner than was planned" {
  last_stop = each(none, some(Position { place: mall, at: at(15, 25) }))
  expect with_new_table(riding_back(none, last_stop), 10).start().at == at(15, 45)
}

test "one that was saved on its way home keeps its driver and its time" {
  saved = TripV1 { ..riding_back(none, none), phase: :heading_home, aboard: 0, stops: [] }
  trip = with_new_table(saved, 10)
  expect trip.phase is :heading_home(_) and trip.ends_at == at(16) and trip.driver == "dan"
}
