// Compares booking with a plain model, which tries trips of a ride's own at every time, with every
// van and every driver, and hands one driver's pencilled trips to others.
import random { Rng }
import ./booking
import ./fleet { Driver, Shift, Van }
import ./harbor { center }
import ./sample {
  at, book, driver, mall, north_quay, party, port, set_driver, south_quay, trip_with,
}
import ./schedule { Schedule }
import ./trip { StopKind, Trip }
import ./world { Party, World }

// Every time here is a multiple of this.
const step = 5m

fn trip_for(world: World, calls: [(StopKind, Moment)]) -> Trip {
  (kind, time) = calls[0]
  departs_at = time - world.harbor.travel(center, world.party("new").place_of(kind))
  trip_with(world, departs_at, calls.map(call => ("new", call.0, call.1)))
}

fn free_vans(world: World, trips: [Trip], trip: Trip) -> List<Text> {
  world.vans.keys().filter(code => {
    world.van(code).shifts
        .any(shift => shift.from <= trip.departs_at and trip.ends_at <= shift.until)
      and not trips.any(other => other.van == code and other.overlaps(trip))
  })
}

fn free_drivers(world: World, trips: [Trip], trip: Trip) -> List<Text> {
  world.drivers.filter_map((id, each) => {
    is_free = trip.is_open_to(each, world.harbor)
      and each.can_come(trip.departs_at, trip.ends_at)
      and not trips.any(other => other.name() == id and other.overlaps(trip))
    if is_free { id } else { none }
  })
}

// Whether the `waiting` trips can be added, in any way that takes at most `giver`'s pencilled ones.
// The ride's own have the number 0, and need vans too.
fn can_add(world: World, trips: [Trip], waiting: [Trip], giver: Str) -> Bool {
  trip = waiting.first() else return true
  fixed = trips.filter(other => other.pencilled != giver)
  vans = if trip.number == 0 {
    free_vans(world, trips + waiting[1..].filter(other => other.number > 0), trip)
  } else {
    [trip.van]
  }

  vans.any(
    van => free_drivers(world, if trip.number == 0 { fixed } else { trips }, trip).any(id => {
      is_handed = id == giver
      handed = trips.filter(other => is_handed and other.pencilled == id and other.overlaps(trip))
      kept = trips.filter(other => not handed.has(other))
      added = Trip { ..trip, van, driver: id, pencilled: none }
      can_add(world, kept + [added], handed + waiting[1..], giver)
    })
  )
}

// Whether the ride called "new" fits.
fn is_possible(world: World, trips: [Trip]) -> Bool {
  Party { berth, destination, ready_at, stay, deadline, .. } = world.party("new")
  drive = world.harbor.travel(berth, destination)
  var leaves = max(ready_at, world.now + 10m + world.harbor.travel(center, berth))
  while leaves + drive + stay + drive <= deadline {
    out: List<(StopKind, Moment)> = [(:leave_ship, leaves), (:reach_shore, leaves + drive)]
    var returns = leaves + drive + stay
    while returns + drive <= deadline {
      back: List<(StopKind, Moment)> = [(:leave_shore, returns), (:reach_ship, returns + drive)]
      for plan in [[out + back][..], [out, back][..]] {
        new = plan.map(calls => Trip { ..trip_for(world, calls), number: 0 })
        if world.drivers.any((giver, _) => can_add(world, trips, new, giver)) { return true }
      }

      returns += step
    }

    leaves += step
  }

  false
}

// Pooling is a heuristic, and on rare days it refuses a ride even with drivers to spare.
fn is_refused_by_vans(take world: World, schedule: Schedule) -> Bool {
  for i in 0..4 {
    set_driver(edit world, "spare-{i}", driver(["north", "south"]))
  }

  booking.with_round_trip(world, schedule, "new") is none
}

fn period(edit rng: Rng) -> Shift {
  from = at(8) + step * rng.below(24)
  Shift { from, until: from + step * (6 + rng.below(30)) }
}

fn random_port(edit rng: Rng) -> World {
  var world = port()
  set_driver(edit world, "dan", none)
  for i in 0..2 + rng.below(3) {
    gates: List<Str> = ["north", "south"].filter(_ => rng.below(4) > 0)
    count = rng.below(3)
    hours: List<Shift>? = if count == 0 {
      none
    } else {
      List.filled_by(count, _ => period(edit rng))
    }

    set_driver(edit world, "d{i}", Driver { ..driver(gates), hours })
  }

  for i in 0..rng.below(3) {
    world.vans["v{i}"] = if rng.below(2) == 0 {
      sample.van(8)
    } else {
      Van { seats: 8, shifts: [period(edit rng)] }
    }
  }

  world
}

// Returns how many rides were accepted, and how many of those needed a hand-over.
fn play(seed: u64) -> (Int, Int) {
  var rng = random.new(seed), schedule = Schedule {}, accepted = 0, handed_over = 0
  var world = random_port(edit rng)
  for i in 0..6 {
    ready_at = at(8) + step * rng.below(24)
    (berth, other) = if rng.below(2) == 0 {
      (north_quay, south_quay)
    } else {
      (south_quay, north_quay)
    }

    crew = Party {
      ..party(8, ready_at, ready_at + step * (10 + rng.below(20))),
      berth,
      destination: if rng.below(3) == 0 { other } else { mall },
      stay: step * (1 + rng.below(8)),
    }

    var asking = copy world
    asking.parties["new"] = crew
    before = copy schedule.trips
    if not book(edit world, edit schedule, "{i}", crew) {
      expect not is_possible(asking, before) or is_refused_by_vans(asking, schedule)
      continue
    }

    accepted += 1
    expect schedule.trips.all(trip => trip.name() is not none)
    for was in before {
      now = schedule.trips.first_where(trip => trip.number == was.number) else panic("it's gone")
      expect now.driver == was.driver
      if now.pencilled != was.pencilled { handed_over += 1 }
    }

    for edit trip in schedule.trips {
      if trip.pencilled is some(id) and rng.below(8) == 0 { trip = trip.claimed_by(id) }
    }
  }

  (accepted, handed_over)
}

test "a ride is accepted if handing over one driver's pencilled trips would do" (seed: u64) {
  set_time_limit(2m)
  _ = play(seed)
}

test "the random ports accept some rides, refuse others, and hand trips over" {
  counts = List.filled_by(50, seed => play(u64(seed)))
  expect 60 <= counts.sum(count => count.0) <= 240 and counts.sum(count => count.1) >= 5
}

test "in this port, a ride was refused because its quickest way out left no van for its return" {
  _ = play(3063)
}
