// Compares the planner with a plain model of one van, which tries the parties in every order.
// There's only one driver, so a spare van changes nothing.
import json
import server/scenarios { wait }
import ./harbor { PlaceId, center }
import ./planner
import ./sample {
  ashore, at, is_sound, mall, north_quay, party, port, running, south_quay, times_of, trip_with,
  van,
}
import ./scenes {
  Mission, add_pier, ask, expect_return, late_rides, set_departure, sign_up, skip_to,
  take_ashore_at_once, time, with_mission,
}
import ./schedule { Schedule }
import ./trip { StopKind }
import ./world { Party, Progress, World }

// Minutes from 08:00, which is the time now.
type Due = Int where -10 <= it <= 170
type Boarding = Int where 0 <= it <= 120
data Crew { is_north: Bool, due: Due, boarding: Boarding }

// It fills the van, so no two share a ride.
fn Crew.party(self) -> Party {
  Party {
    ..party(8, at(8), at(8, @due)),
    berth: if @is_north { north_quay } else { south_quay },
    sails_at: at(8, @due + @boarding),
    progress: :ashore,
  }
}

// The worst comes first.
type Fate = misses_ship | late | in_time

fn fate(rider: Party, arrives_at: Moment) -> Fate {
  if arrives_at <= rider.deadline { return :in_time }
  if arrives_at < rider.sails_at { :late } else { :misses_ship }
}

// When each party reaches its ship, if a van sets off at 08:10 and fetches them in this order.
fn arrivals_in_order(world: World, order: [Text]) -> Map<Text, Moment> {
  var arrivals = Map<Text, Moment>(), place: PlaceId = center, time = at(8, 10)
  for ride in order {
    Party { destination, berth, .. } = world.party(ride)
    time += world.harbor.travel(place, destination) + world.harbor.travel(destination, berth)
    (place, arrivals[ride]) = (berth, time)
  }

  arrivals
}

fn orders(rides: [Text]) -> List<List<Text>> {
  if rides.is_empty() { return [[]] }
  rides.flat_map(first => orders(rides.filter(ride => ride != first)).map(rest => [first] + rest))
}

const next_day = at(24)

// A party whose return has no name doesn't get there today.
fn arrivals_in(world: World, schedule: Schedule) -> Map<Text, Moment> {
  expect is_sound(world, schedule.trips)
  Map.of(world.parties.keys(), ride => {
    arrives_at = schedule.time_of(ride, :reach_ship) else panic("the van can fetch them all")
    has_name = schedule.return_trip(ride)?.name() is not none
    expect has_name or world.vans.size > 1

    // Whatever its fate, it isn't left for the evening. Every deadline is before 11:00.
    expect arrives_at < at(13)
    (ride, if has_name { arrives_at } else { next_day })
  })
}

fn fates(world: World, arrivals: Map<Text, Moment>) -> List<Fate> {
  world.parties.map((ride, rider) => fate(rider, arrivals.get(ride) else panic("it has a return")))
}

// The parties have returns for the evening, until their ships are changed, together or one by one.
fn after_changes(
  parties: [Party],
  is_one_by_one: Bool,
  has_spare_van: Bool = false,
) -> (World, Schedule) {
  var world = port()
  if has_spare_van { world.vans["red"] = van(8) }
  for i, rider in parties {
    world.parties["{i}"] = Party { ..rider, deadline: at(20), sails_at: at(21) }
  }

  var schedule = planner.replanned(world, Schedule {})
  for i, rider in parties {
    world.parties["{i}"] = rider
    if is_one_by_one { schedule = planner.replanned(world, schedule) }
  }

  (world, planner.replanned(world, schedule))
}

fn expect_no_better_order(crews: [Crew], is_one_by_one: Bool, has_spare_van: Bool) {
  (world, schedule) = after_changes(crews.map(crew => crew.party()), is_one_by_one, has_spare_van)
  planned = fates(world, arrivals_in(world, schedule))
  for order in orders(world.parties.keys()) {
    other = fates(world, arrivals_in_order(world, order))
    costs = List.filled_by(crews.size, i => Int(other[i]) < Int(planned[i]))
    expect other == planned or costs.has(true)
  }
}

test "no other order would save a party from being late or missing its ship, at no such cost" (
  crews: [Crew; 3],
  is_one_by_one: Bool,
  has_spare_van: Bool,
) {
  expect_no_better_order(crews, is_one_by_one, has_spare_van)
}

test "nor would it if a party can wait for one but not two, or one that's in time has to hurry" {
  times = each(
    [(74, 18), (91, 69), (20, 76)],
    [(56, 0), (45, 36), (0, 0)],
    [(34, 7), (0, 81), (43, 38)],
    [(90, 28), (89, 54), (75, 23)],
  )

  crews = times.map(((due, boarding)) => Crew { is_north: true, due, boarding })
  expect_no_better_order(crews, each(false, true), each(false, true))
}

test "a third party that will miss its ship is fetched straight after two that have changed places" {
  times: List<(Due, Boarding)> = [(0, 0), (1, 40), (0, 0)]
  parties = times.map(((due, boarding)) => Crew { is_north: false, due, boarding }.party())
  (_, schedule) = after_changes(parties, is_one_by_one: true)
  expect schedule.time_of("2", :reach_ship) == at(10)
}

// The second party is fetched from the center, so that it can be the quicker one to bring back.
test "of two parties, the soonest deadline goes first, unless one is late anyway" (
  one: Crew,
  other: Crew,
  has_spare_van: Bool,
) {
  if one.due == other.due { return }
  (world, schedule) = after_changes(
    [one.party(), Party { ..other.party(), destination: center }],
    false,
    has_spare_van,
  )
  (sooner, later): (Text, Text) = if one.due < other.due { ("0", "1") } else { ("1", "0") }
  by_deadline = arrivals_in_order(world, [sooner, later])
  swapped = arrivals_in_order(world, [later, sooner])
  fate_in = [by_deadline, swapped].map(arrivals => {
    Map.of([sooner, later], ride => (ride, fate(world.party(ride), arrivals.get(ride) else at(0))))
  })

  (sooner_first, later_second) = (fate_in[0].get(sooner), fate_in[0].get(later))
  (later_first, sooner_second) = (fate_in[1].get(later), fate_in[1].get(sooner))
  sooner_needs_it = sooner_first != :misses_ship and sooner_second == :misses_ship
  is_swapped = not sooner_needs_it
    and later_first != later_second
    and (sooner_first != :in_time
      or sooner_second == :in_time
      or (later_first, later_second) == (:late, :misses_ship))

  (planned, expected) =
    (arrivals_in(world, schedule), if is_swapped { swapped } else { by_deadline })
  expect fates(world, planned) == fates(world, expected)

  // One that waits is then fetched as soon as it can be, but needn't have a name if it misses its
  // ship.
  may_lack_name = sooner_second == :misses_ship and planned.get(sooner) == next_day
  if is_swapped and sooner_second != :in_time and not may_lack_name {
    expect planned.get(sooner) == swapped.get(sooner)
  }
}

fn sailed(people: Int, progress: Progress) -> Party {
  Party { ..party(people, at(8), at(6)), progress }
}

test "a party whose ship has sailed stays in the van while another is let out in time" {
  var world = port()
  (progress, kind): (Progress, StopKind) =
    each((:riding_back, :reach_ship), (:riding_out, :reach_shore))
  world.parties["a"] = Party { ..sailed(4, progress), destination: north_quay }
  world.parties["b"] = Party {
    ..party(4, at(8), at(8, 20)),
    berth: south_quay,
    progress: :riding_back,
  }

  if progress is :riding_out {
    world.parties["a"] = Party { ..world.party("a"), berth: mall }
  }

  var trip = trip_with(world, at(7, 50), [("a", kind, at(8, 20)), ("b", :reach_ship, at(8, 25))])
  (trip.driver, trip.aboard) = ("dan", 8)
  trip.phase = running(mall, at(8))

  schedule = planner.replanned(world, Schedule { trips: [trip], last_number: 1 })
  expect is_sound(world, schedule.trips)
  expect times_of(schedule, "b") == [at(8, 20)] and schedule.time_of("a", kind) == at(8, 25)
}

// A new trip couldn't leave until 08:18.
test "a trip that's about to leave for a party whose ship has sailed first fetches one in time" {
  var world = port()
  world.parties["a"] = sailed(8, :ashore)
  world.parties["b"] = ashore(8, at(16))
  var schedule = planner.replanned(world, Schedule {})
  schedule.trips[0] = schedule.trips[0].claimed_by("dan")

  world.now = at(8, 8)
  world.parties["b"] = ashore(8, at(8, 45))
  schedule = planner.replanned(world, schedule)
  expect times_of(schedule, "b") == [at(8, 20), at(8, 40)]
  expect times_of(schedule, "a") == [at(9), at(9, 20)]
  expect schedule.trips.map(trip => trip.driver) == ["dan"]
}

test "a party that's in time isn't made late, even so that another can catch its ship" {
  (world, schedule) = after_changes(
    [
      Crew { is_north: true, due: 45, boarding: 60 },
      Crew { is_north: true, due: 0, boarding: 60 },
    ].map(crew => crew.party()),
    true,
  )

  expect fates(world, arrivals_in(world, schedule)) == [:in_time, :misses_ship]
}

// Six from the Tern, at the quay, and six from the Gull, at the pier, are at the mall at 10:00. The
// van is at the center.
data TwoCrews { gull: Text, of_tern: Text, of_gull: Text }

fn two_crews_ashore(mission: Mission) -> TwoCrews {
  (ann, gull) = (sign_up("ann"), add_pier(mission))
  ids = [mission.ship, gull].map(ship => {
    take_ashore_at_once(mission.dan, ask(ann, ship, 6, "09:00", "16:00"))
  })

  skip_to("10:00")
  wait(1s)
  TwoCrews { gull, of_tern: ids[0], of_gull: ids[1] }
}

test "a party that will be late anyway waits for one that can be in time" with scenarios {
  with_mission(mission => {
    crews = two_crews_ashore(mission)
    (departs_at, boarding) = each(("09:55", 60), ("13:20", 180))
    change = json.object().put("departs_at", time(departs_at)).put("boarding_minutes", boarding)
    _ = mission.cora.patch("/ships/{mission.ship}", change.finish())
    moved = set_departure(mission.cora, crews.gull, "11:50")
    expect_return(mission, crews.of_gull, "10:20", "10:45")
    expect_return(mission, crews.of_tern, "11:10", "11:30")
    expect late_rides(moved) == [crews.of_tern]
  })
}

test "a party that will be late anyway doesn't wait if it would then miss its ship" with scenarios {
  with_mission(mission => {
    crews = two_crews_ashore(mission)
    _ = set_departure(mission.cora, mission.ship, "11:20")
    moved = set_departure(mission.cora, crews.gull, "11:50")
    expect_return(mission, crews.of_tern, "10:20", "10:40")
    expect_return(mission, crews.of_gull, "11:00", "11:25")
    expect late_rides(moved) == [crews.of_tern, crews.of_gull]
  })
}
