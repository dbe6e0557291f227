import ./fleet { Shift, Van }
import ./sample { at, port, van }

fn trip(number: Int, van: Str, from: Moment, until: Moment) -> Trip {
  Trip { number, van, departs_at: from, ends_at: until, stops: [] }
}

fn spans(world: World, schedule: Schedule) -> List<(Size?, Moment, Moment)> {
  schedule.slots(world, at(22))
    .map(slot => (slot.position, slot.start.at, min(slot.end_by, slot.shift_end)))
}

test "a van is free around its trips, within its shift and after some notice" {
  var schedule = Schedule {}
  schedule.put(trip(1, "blue", at(12), at(13)))
  schedule.put(trip(2, "blue", at(10), at(11)))
  expect spans(port(), schedule) == [
    (none, at(8, 10), at(10)),
    (0, at(8, 10), at(12)),
    (none, at(11), at(12)),
    (1, at(11), at(22)),
    (none, at(13), at(22)),
  ]
}

test "a claimed trip can't start earlier, or run into its driver's next one" {
  var world = port(), schedule = Schedule {}
  world.vans["red"] = van(8)
  schedule.put(Trip { ..trip(1, "blue", at(10), at(11)), driver: "dan" })
  schedule.put(Trip { ..trip(2, "red", at(12), at(13)), driver: "dan" })
  expect spans(world, schedule).has((0, at(10), at(12)))
}

test "only the first shift past the horizon is listed" {
  var world = port()
  shifts = [2, 0, 1].map(day => Shift { from: at(24 * day + 9), until: at(24 * day + 17) })
  world.vans["blue"] = Van { seats: 8, shifts }
  expect spans(world, Schedule {}) == [(none, at(9), at(17)), (none, at(33), at(41))]
}
