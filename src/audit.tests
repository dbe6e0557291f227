// The planner never breaks these rules, so only these tests would notice if one were weakened.
import ./fleet { Pass, Shift }
import ./sample {
  at, driver, is_sound, mall, north_quay, party, port, running, set_driver, south_quay, van,
}

fn stop(kind: StopKind, time: Moment) -> Stop {
  place = if kind.is_at_ship { north_quay } else { mall }
  Stop { ride: "a", kind, place, people: 4, at: time, promised: time }
}

// Starts from a sound plan, in which four people go to the mall at 10:00 and are back at 14:00.
fn is_sound_after(change: fn(edit World, edit List<Trip>)) -> Bool {
  var world = port()
  world.parties["a"] = party(4, at(10), at(14))
  out = [stop(:leave_ship, at(10)), stop(:reach_shore, at(10, 20))]
  back = [stop(:leave_shore, at(13, 40)), stop(:reach_ship, at(14))]
  var trips: List<Trip> = [
    Trip {
      number: 1,
      van: "blue",
      driver: "dan",
      departs_at: at(9, 45),
      ends_at: at(10, 30),
      stops: out,
    },
    Trip {
      number: 2,
      van: "blue",
      pencilled: "dan",
      departs_at: at(13, 30),
      ends_at: at(14, 15),
      stops: back,
    },
  ]

  change(edit world, edit trips)
  is_sound(world, trips)
}

test "a plan may use every seat and every minute" {
  expect is_sound_after((world, _) => world.vans["blue"] = van(4))
}

test "a return can't be missing, late, to another berth, or without a pickup" {
  expect not is_sound_after((_, trips) => trips.truncate(1))
  expect not is_sound_after((world, _) => world.parties["a"] = party(4, at(10), at(13, 59)))
  expect not is_sound_after((_, trips) => trips[1].stops[1].place = south_quay)
  expect not is_sound_after((_, trips) => { _ = trips[1].stops.remove(0) })
}

test "a party isn't fetched before it's ready, or before its stay is over" {
  expect not is_sound_after((world, _) => world.parties["a"] = party(4, at(10, 1), at(14)))
  expect not is_sound_after((world, _) => {
    world.parties["a"] = Party { ..party(4, at(10), at(14)), stay: 4h }
  })
}

test "a van can't be overfilled, even by miscounting" {
  expect not is_sound_after((world, _) => world.vans["blue"] = van(3))
  expect not is_sound_after((world, _) => world.parties["a"] = party(9, at(10), at(14)))
  expect not is_sound_after((_, trips) => trips[0].aboard = -1)
}

test "a party's stops can't be doubled, made again, or split between vans" {
  expect not is_sound_after((world, trips) => {
    world.vans["red"] = van(8)
    trips.push(Trip { ..trips[1], number: 3, van: "red" })
  })

  expect not is_sound_after((world, _) => {
    world.parties["a"] = Party { ..world.party("a"), progress: :ashore }
  })

  expect not is_sound_after((_, trips) => {
    trips[1].stops.insert(0, trips[0].stops.remove(1))
    trips[1].stops[0].at = at(13, 40)
  })
}

test "a van can't beat the table, or be in two places" {
  expect not is_sound_after((_, trips) => trips[0].departs_at = at(9, 46))
  expect not is_sound_after((_, trips) => trips[0].stops[1].at = at(10, 19))
  expect not is_sound_after((_, trips) => trips[0].ends_at = at(10, 29))
  expect not is_sound_after((_, trips) => trips[0].ends_at = at(13, 31))
}

test "a driver can't hold a trip without its pass, or two at once" {
  expect not is_sound_after((world, _) => set_driver(edit world, "dan", driver(["south"])))
  expect not is_sound_after((world, trips) => {
    world.vans["red"] = van(8)
    trips[1] = Trip { ..trips[1].claimed_by("dan"), van: "red", departs_at: at(10) }
  })
}

test "a driver can't hold a trip unless their pass for the center lasts until it ends" {
  valid_until = each(at(10, 29), at(10, 30))
  expect (valid_until == at(10, 30)) == is_sound_after((world, trips) => {
    sample.give_center_a_gate(edit world, "dock")
    passes = driver(["north"]).passes + [Pass { gate: "dock", valid_until }]
    set_driver(edit world, "dan", Driver { name: "dan", passes })
    set_driver(edit world, "eve", driver(["north", "dock"]))
    trips[1].pencilled = "eve"
  })
}

test "a driver is only pencilled with the passes and the hours for an unclaimed trip" {
  expect not is_sound_after((_, trips) => trips[0].pencilled = "dan")
  expect not is_sound_after((_, trips) => trips[1].pencilled = "eve")

  (gate, from, until) = (each("north", "south"), each(30, 31), each(14, 15))
  expect ((gate, from, until) == ("north", 30, 15)) == is_sound_after((world, trips) => {
    hours = [Shift { from: at(13, from), until: at(14, until) }]
    set_driver(edit world, "eve", Driver { ..driver([gate]), hours })
    trips[1].pencilled = "eve"
  })
}

test "a driver isn't pencilled for a trip during another, claimed or pencilled" {
  is_claimed = each(false, true)
  departs_at = each(at(10, 29), at(10, 30))
  expect (departs_at == at(10, 30)) == is_sound_after((world, trips) => {
    world.vans["red"] = van(8)
    trips[1] = Trip { ..trips[1], van: "red", departs_at }
    if not is_claimed { (trips[0].driver, trips[0].pencilled) = (none, "dan") }
  })
}

test "a party on its ship needs a name on both legs, and one ashore doesn't" {
  expect not is_sound_after((_, trips) => trips[0].driver = none)
  expect not is_sound_after((_, trips) => trips[1].pencilled = none)
  expect is_sound_after((world, trips) => {
    world.parties["a"] = Party { ..world.party("a"), progress: :ashore }
    trips = [Trip { ..trips[1], pencilled: none }]
  })
}

test "a claimed trip for a party on its ship ends within its driver's hours, even once it's out" {
  (from, until, has_set_off) = (each(45, 46), each(29, 30), each(false, true))
  expect (until == 30 and (from == 45 or has_set_off)) == is_sound_after((world, trips) => {
    hours = [
      Shift { from: at(9, from), until: at(10, until) },
      Shift { from: at(13), until: at(15) },
    ]
    set_driver(edit world, "dan", Driver { ..driver(["north"]), hours })
    if has_set_off { trips[0].phase = running(center, at(9, 45)) }
  })
}
