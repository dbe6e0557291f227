import ./fleet { Pass }
import ./sample { at, party, port, trip_with }

type Hour = Int where 0 <= it <= 24
type Length = Int where 1 <= it <= 6

test "the roster gives the same hours as the driver's own list" (
  periods: List<(Hour, Length)>?,
  from: Hour,
  length: Length,
) {
  hours = periods.map(list => list.map(((hour, hours)) => {
    Shift { from: at(hour), until: at(hour + hours) }
  }))

  dan = Driver { name: "dan", passes: [], hours }
  roster = Roster(Map.of_pairs([("dan", dan)]), port().harbor)
  expect roster.can_come(0, at(from), at(from + length))
    == dan.can_come(at(from), at(from + length))
}

test "a search of the roster meets each driver who can come, once" (
  all_hours: List<List<(Hour, Length)>>,
  from: Hour,
  length: Length,
) {
  var drivers = Map<Text, Driver>(), met = List<Text>()
  for i, periods in all_hours {
    hours = periods.map(((hour, hours)) => Shift { from: at(hour), until: at(hour + hours) })
    drivers["{i}"] = Driver { name: "{i}", passes: [], hours }
  }

  roster = Roster(drivers, port().harbor)
  _ = roster.first_to_come(at(from), at(from + length), driver => {
    met.push(roster.ids[driver])
    false
  })

  able = drivers.values().filter(driver => driver.can_come(at(from), at(from + length)))
  expect met.sorted() == able.map(driver => driver.name).sorted()
}

test "a driver whose hours were never set can come in any year" {
  from = at(24 * 365 * each(-1970, 57, 8000))
  expect port().roster.can_come(0, from, from + 1h)
}

type Gate = north | south | dock

test "the roster gives the same passes as the drivers' own lists" (
  held: List<List<(Gate, Hour)>>,
  has_dock: Bool,
) {
  var world = port(), drivers = Map<Text, Driver>()
  if has_dock { sample.give_center_a_gate(edit world, "dock") }
  for i, list in held {
    passes = list.map(((gate, hour)) => Pass { gate: gate.name, valid_until: at(hour) })
    drivers["{i}"] = Driver { name: "{i}", passes }
  }

  world.parties["a"] = party(4, at(10), at(14))
  trip = trip_with(world, at(9, 45), [("a", :leave_ship, at(10)), ("a", :reach_shore, at(10, 50))])
  roster = Roster(drivers, world.harbor)
  for id, driver in drivers {
    position = roster.find(id) else panic("it was added")
    expect roster.has_passes(position, roster.gates_of(trip))
      == trip.is_open_to(driver, world.harbor)
  }
}
