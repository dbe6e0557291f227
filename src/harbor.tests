import ./sample

fn details(times: [(Text, TravelMinutes)]) -> PlaceDetails {
  PlaceDetails { name: "A place", minutes_to: Map.of_pairs(times) }
}

test "the way back takes as long, unless it has its own time" {
  var harbor = Harbor([])
  harbor.put("mall", details([("center", 10)]))
  harbor.put("quay", PlaceDetails {
    ..details([("center", 15), ("mall", 20)]),
    minutes_from: Map.of_pairs([("mall", 25)]),
  })

  expect harbor.travel(center, 2) == 15m and harbor.travel(2, center) == 15m
  expect harbor.travel(2, 1) == 20m and harbor.travel(1, 2) == 25m
  expect harbor.travel(2, 2) == 0s
}

test "a place that's replaced keeps its id" {
  var harbor = Harbor([])
  harbor.put("mall", details([("center", 10)]))
  harbor.put("mall", details([("center", 12)]))
  expect harbor.find("mall") == 1 and harbor.places.size == 2 and harbor.travel(center, 1) == 12m
}

test "the table can't have a hole, or a time to nowhere" {
  var harbor = Harbor([])
  expect harbor.put("mall", details([])) fails :missing_travel_time
  expect harbor.put("mall", details([("center", 10), ("moon", 5)])) fails :unknown_place
  expect harbor.put("center", details([("center", 10)])) fails :unknown_place
  expect harbor.places.size == 1
}

test "there are at most 100 places" {
  var harbor = Harbor([]), times: List<(Text, TravelMinutes)> = [("center", 5)]
  for i in 1..100 {
    harbor.put("p{i}", details(times))
    times.push(("p{i}", 5))
  }

  expect harbor.put("one-more", details(times)) fails :too_many_places
}

test "the least travel time allows for a detour" {
  harbor = sample.port_with_detour().harbor
  expect harbor.travel(sample.mall, sample.north_quay) == 40m
  expect harbor.least_travel(sample.mall, sample.north_quay) == 15m
  expect harbor.least_travel(sample.south_quay, sample.north_quay) == 5m
}
