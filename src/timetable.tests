fn at(minute: Int) -> Moment { Moment.epoch() + 1m * minute }

fn pickup(travel: Duration, earliest: Int, wanted: Int, latest: Int) -> Visit {
  Visit { travel, earliest: at(earliest), wanted: at(wanted), latest: at(latest), waits: true }
}

fn drop_off(travel: Duration, wanted: Int, latest: Int) -> Visit {
  Visit { ..pickup(travel, 0, wanted, latest), waits: false }
}

test "a pickup waits for its party, and a drop-off doesn't wait" {
  expect times_for(at(0), [pickup(10m, 30, 30, 50), drop_off(20m, 200, 200)]) == [at(30), at(50)]
}

test "a pickup is as late as the drop-off's wanted time allows" {
  expect times_for(at(0), [pickup(10m, 0, 200, 200), drop_off(20m, 185, 200)]) == [at(165), at(185)]
}

test "a drop-off may be at its latest time, and no later" {
  visits = [pickup(10m, 0, 0, 30), drop_off(20m, 15, 30)]
  expect times_for(at(0), visits) == [at(10), at(30)]
  expect times_for(at(1), visits) is none
}
