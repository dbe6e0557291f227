// Changes the table at random while a van is on each of a ride's drives, and compares the plan with
// when that drive began.
import ./claiming
import ./reports
import ./requests
import ./risk_routes
import ./sample { at, is_sound, north_quay }
import ./sample_state { anns_ride, put_places, ship_at, stored_port }
import ./starting
import ./state { State }
import ./trip { StopKind }

// Dan takes a party out on trip 1 and back on trip 2, and has made this many of its stops.
fn after_stops(count: Int) -> State {
  var state = stored_port(["north"])
  state.ships.put("tern", ship_at(north_quay))
  requests.request(edit state, "a", anns_ride("tern", 4, at(10), at(16)), at(9))
  for number in [1, 2] { claiming.claim_trip(edit state, number, "dan", at(9)) }
  starting.start(edit state, 1, at(9, 45))
  for i, time in [at(10), at(10, 20), at(15, 25), at(15, 45)][..count] {
    if i == 2 { starting.start(edit state, 2, at(15, 15)) }
    reports.stop_made(edit state, 1 + i / 2, "a", StopKind.all[i], time)
  }

  state
}

// After `wait` minutes, every drive to or from the north quay is set to take `minutes`.
type Wait = Int where 0 <= it <= 15
type Minutes = Int where 1 <= it <= 60
data Change { wait: Wait, minutes: Minutes }
type Changes = List<Change> where it.size <= 6

// There's a replan each minute, as in use.
fn Change.make(self, edit state: State, edit now: Moment) {
  for _ in 0..@wait {
    now += 1m
    state.replan(now)
  }

  var harbor = state.harbor()
  sample.set_north_quay_times(edit harbor, @minutes)
  put_places(edit state, harbor)
  state.replan(now)
  expect is_sound(state.world(now), state.schedule().trips)
}

test "a drive takes the table's present time from when it began, and ends no sooner than now" (
  changes: Changes,
  is_riding_back: Bool,
) {
  (made, began) = if is_riding_back { (3, at(15, 25)) } else { (1, at(10)) }
  var state = after_stops(made), now = began
  for change in changes {
    change.make(edit state, edit now)
    arrives_at = max(began + 1m * change.minutes, now)
    expect state.schedule().time_of("a", StopKind.all[made]) == arrives_at
    is_listed = risk_routes.at_risk(state, now).any(each => each.reasons.has(:late_return))
    expect is_listed == (arrives_at > at(16))
  }
}

test "a pickup is put off by a longer drive to it, and isn't brought forward again" (
  changes: Changes,
) {
  var state = after_stops(0), now = at(9, 45), pickup_at = at(10)
  for change in changes {
    arrives_at = at(9, 45) + 1m * change.minutes
    change.make(edit state, edit now)
    pickup_at = max(pickup_at, max(arrives_at, now))
    expect state.schedule().time_of("a", :leave_ship) == pickup_at
    expect state.trip(1)?.stop_of("a", :reach_shore)?.at == pickup_at + 1m * change.minutes
  }
}

test "an empty van's drive home follows the table too, until it's there" (changes: Changes) {
  var state = after_stops(4), now = at(15, 45), ends_at = at(16)
  for change in changes {
    change.make(edit state, edit now)
    if now < ends_at { ends_at = at(15, 45) + 1m * change.minutes }
    expect state.trip(2)?.ends_at == if now < ends_at { some(ends_at) } else { none }
  }
}

test "a van whose stop is called off finishes its drive, and then begins the next" (
  changes: Changes,
) {
  var state = after_stops(0), now = at(9, 50), turns_at = at(10), ends_at = at(10, 15)
  requests.cancel(edit state, "a", now)
  for change in changes {
    change.make(edit state, edit now)
    if now <= turns_at { turns_at = max(at(9, 45) + 1m * change.minutes, now) }
    if now < ends_at { ends_at = turns_at + 1m * change.minutes }
    expect state.trip(1)?.ends_at == if now < ends_at { some(ends_at) } else { none }
  }
}

test "the plan follows the table for a van whose drive an earlier release didn't save" {
  var state = after_stops(3), now = at(15, 30)
  state.replan(now)
  expect state.trips.update(2, trip => {
    :running(van) = trip.phase else panic("it has a passenger")
    trip.phase = :running(Whereabouts { ..van, may_have_started_later: true })
  })

  minutes = each(20, 60)
  Change { wait: 0, minutes }.make(edit state, edit now)
  expect state.schedule().time_of("a", :reach_ship) == at(15, 25 + minutes)
}
