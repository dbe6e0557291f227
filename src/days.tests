// Plays random days at a busy port, and checks the rules after every event. day_maker.tests makes
// the days, day_checks.tests and count_model.tests have the rules, and kept_days.tests has the
// seeds that once found a fault.
import random
import ./day_checks
import ./day_maker { Day }
import ./ride { Ride }
import ./sample { at }

// Odd seeds have detours. Returns the rides whose parties were brought back.
pub fn play(
  seed: u64,
  is_ragged: Bool = false,
  is_hectic: Bool = false,
  center_gate: Text? = none,
  has_hours: Bool = false,
  counts_heads: Bool = false,
) -> List<Ride> {
  day = Day {
    has_detours: seed % 2 == 1,
    is_ragged,
    is_hectic,
    center_gate,
    has_hours,
    counts_heads,
  }

  var rng = random.new(seed), now = at(8)
  var state = day_maker.random_port(edit rng, day, now)
  for step in 0..500 {
    now += 1s * rng.below(120)

    // A refusal is rolled back.
    var after = copy state
    day_maker.happen(edit after, edit rng, step, now, day) catch _ { after = copy state }
    state = day_checks.check_step(state, after, now, day.has_detours)
  }

  state.rides.all().values().filter(ride => ride.ending?.outcome == :back_aboard)
}

test "the rules hold all day" (seed: u64) {
  set_time_limit(5m)
  _ = play(seed)
}

test "the rules hold on a ragged day" (seed: u64) {
  set_time_limit(5m)
  _ = play(seed, is_ragged: true)
}

test "the rules hold on a ragged day with a gate at the center" (seed: u64) {
  set_time_limit(5m)
  _ = play(seed, is_ragged: true, center_gate: "dock")
}

test "plenty of parties are brought back on a plain or a ragged day" {
  is_ragged = each(false, true)
  expect List.filled_by(10, seed => play(u64(seed), is_ragged).size).sum() >= 50
}

test "the rules hold on a hectic day" (seed: u64, is_ragged: Bool) {
  set_time_limit(5m)
  _ = play(seed, is_ragged, is_hectic: true)
}

test "some parties are turned back on hectic days" {
  set_time_limit(2m)
  rides = List.filled_by(10, seed => play(u64(seed), is_hectic: true)).flat_map(day => day)
  expect rides.count(ride => ride.is_turned_back) >= 3
}

test "the rules hold on a day when drivers keep changing their hours" (
  seed: u64,
  is_ragged: Bool,
  is_hectic: Bool,
) {
  set_time_limit(5m)
  _ = play(seed, is_ragged, is_hectic, has_hours: true)
}

test "parties are still brought back on days when drivers keep changing their hours" {
  set_time_limit(2m)
  expect List.filled_by(10, seed => play(u64(seed), has_hours: true).size).sum() >= 30
}

test "the rules hold on a day when heads are counted" (
  seed: u64,
  is_ragged: Bool,
  is_hectic: Bool,
  has_hours: Bool,
) {
  set_time_limit(5m)
  _ = play(seed, is_ragged, is_hectic, has_hours: has_hours, counts_heads: true)
}

test "parties that have grown are brought back on days when heads are counted" {
  set_time_limit(2m)
  rides = List.filled_by(10, seed => play(u64(seed), counts_heads: true)).flat_map(day => day)
  expect rides.count(ride => ride.people > ride.booked()) >= 10
}
