import ./audit
import ./fleet { Driver, Shift }
import ./rescue_model { could_take }
import ./sample { at, driver, party, port, set_driver }
import ./trip { Stop }

type Hour = Int where 8 <= it <= 14
type Length = Int where 1 <= it <= 3
type Quay = north | south
data Job { from: Hour, length: Length, quay: Quay, is_claimed: Bool }
data Volunteer { quays: List<Quay>, hours: (Hour, Length)? }

fn world_with(volunteers: [Volunteer]) -> World {
  var world = port()
  set_driver(edit world, "dan", none)
  world.parties["a"] = party(1, at(8), at(20))
  for i, Volunteer { quays, hours } in volunteers {
    set_driver(edit world, "{i}", Driver {
      ..driver(quays.map(quay => quay.name)),
      hours: if hours is some((from, length)) {
        [Shift { from: at(from - 2), until: at(from + length + 1) }]
      } else {
        none
      },
    })
  }

  world
}

fn Job.trip(self, number: Int) -> Trip {
  (departs_at, ends_at) = (at(@from), at(@from + @length))
  place = if @quay is :north { sample.north_quay } else { sample.south_quay }
  stop = Stop { ride: "a", kind: :leave_ship, place, people: 1, at: ends_at, promised: ends_at }
  Trip { number, van: "{number}", departs_at, ends_at, stops: [stop] }
}

// Whether some driver could take the trip, once their pencilled trips have gone to others.
fn needs_one_hand_over_at_most(world: World, trips: [Trip], trip: Trip) -> Bool {
  world.drivers.any((id, _) => {
    could_take(world, trips.filter(other => other.driver is not none), id, trip)
      and trips.filter(other => other.pencilled == id and other.overlaps(trip)).all(handed => {
        world.drivers.any((other, _) => could_take(world, trips, other, handed))
      })
  })
}

test "a trip gets a name if one hand-over would do, and no other loses its name or its claim" (
  volunteers: [Volunteer; 4],
  jobs: [Job; 10],
) {
  var world = world_with(volunteers), schedule = Schedule {}
  for i, job in jobs {
    (trip, before) = (job.trip(i), copy schedule.trips)
    schedule.put(trip)
    fill_in_names(world, edit schedule)
    expect audit.has_sound_pencils(world, schedule.trips)

    edit added = schedule.trips.first_where(each => each.number == i) else panic("it was added")
    if added.pencilled is none { expect not needs_one_hand_over_at_most(world, before, trip) }
    if job.is_claimed {
      (added.driver, added.pencilled) = (copy added.pencilled, none)
    }

    // Nobody is moved unless the new trip needs it.
    schedule.trips.retain(each => each.name() is not none)
    is_easy = world.drivers.any((id, _) => could_take(world, before, id, trip))
    for was in before {
      now = schedule.trips.first_where(each => each.number == was.number)
        else panic("it lost its name")
      expect now.driver == was.driver and (now == was or not is_easy)
    }
  }
}

test "a chain of hand-overs staffs two vans with two drivers" {
  anyone = Volunteer { quays: [:north], hours: none }
  var world = world_with([anyone, anyone]), schedule = Schedule {}
  for i, (from, pencilled) in [(8, "0"), (9, "1"), (10, "0"), (12, "1"), (13, "0"), (14, "1")] {
    job = Job { from, length: 2, quay: :north, is_claimed: false }
    schedule.put(Trip { ..job.trip(i), pencilled })
  }

  schedule.put(Job { from: 11, length: 2, quay: :north, is_claimed: false }.trip(9))
  fill_in_names(world, edit schedule)
  expect schedule.trips.all(trip => trip.pencilled is not none)
  expect audit.has_sound_pencils(world, schedule.trips)
}
