// These break each rule in `State.rules` on purpose. The routes never do, so nothing else would
// notice if a rule were weakened or removed.
import ./requests
import ./sample { at, driver, north_quay, van }
import ./sample_state { anns_ride, ship_at, stored_port }
import ./world { Progress }

// Ann has ride a, with two trips, and ride b, with none.
fn with_two_rides(progress_of_b: Progress) -> State {
  var state = stored_port(["north"])
  state.ships.put("tern", ship_at(north_quay))
  requests.request(edit state, "a", four_to_the_mall(), at(8))
  state.rides.put("b", Ride { ..four_to_the_mall(), progress: progress_of_b })
  state
}

// Returns the rule that a member breaks by making this edit.
fn broken_by(member: Str, make_edit: fn(edit State), progress_of_b: Progress = :on_ship) -> Text? {
  before = with_two_rides(progress_of_b)
  var after = copy before
  var tx = saved_state.fake_tx(member, at(8), if member == "cora" { coordinator_role } else { 0 })
  make_edit(edit after)
  saved_state.run_rules(before, after, edit tx)
  "{(try tx.broken_rule).text()}"
}

fn four_to_the_mall() -> Ride { anns_ride("tern", 4, at(10), at(14)) }

// The van could only have it back in time in place of the trip out at 09:45.
fn stranded_ride() -> Ride {
  Ride { ..four_to_the_mall(), progress: :ashore, missed_pickup_at: at(9, 40), back_by: at(10, 20) }
}

fn move_departure(edit state: State, departs_at: Moment) {
  expect state.ships.update("tern", ship => ship.departs_at = departs_at)
}

fn edit_trip(edit state: State, number: Int, change: fn(edit Trip)) {
  expect state.trips.update(number, change)
}

test "only a coordinator changes the setup" {
  expect broken_by("cora", state => state.vans.put("red", van(8))) is none
  expect broken_by("dan", state => state.drivers.put("dan", driver(["north", "south"])))
    == "only a coordinator changes the setup"
}

test "a ride is asked for and canceled by its own party" {
  rule = "a ride is asked for and canceled by its own party"
  expect broken_by(each("ann", "cora"), state => state.end_ride("b", :canceled, at(8))) is none
  expect broken_by("bo", state => state.end_ride("b", :canceled, at(8))) == rule
  expect broken_by("bo", state => state.rides.put("c", four_to_the_mall())) == rule
}

test "a ride stays as it was asked for" {
  rule = "a ride stays as it was asked for"
  expect broken_by("ann", state => state.edit_ride("b", ride => ride.people = 1)) == rule
  expect broken_by("cora", state => state.edit_ride("b", ride => ride.back_by = at(15))) == rule
  expect broken_by("dan", state => state.edit_ride("b", ride => ride.destination = 0)) == rule
  expect broken_by("cora", state => state.rides.remove("b")) == rule
  expect broken_by("cora", state => state.edit_ride("b", ride => ride.destination = 0)) is none
}

fn count_heads(edit state: State, progress: Progress) {
  state.edit_ride("b", ride => ride = Ride { ..ride.counted_as(3), progress })
}

test "a party's size only changes as it leaves its ship, and the number booked is kept" {
  rule = "a party's size only changes as it leaves its ship"
  expect broken_by("dan", state => count_heads(edit state, :on_ship)) == rule
  expect broken_by("ann", state => count_heads(edit state, :riding_out)) == rule
  expect broken_by("cora", state => count_heads(edit state, :ashore), :ashore) == rule
  expect broken_by("ann", state => state.rides.put("c", four_to_the_mall().counted_as(3))) == rule

  expect broken_by(each("dan", "cora"), state => {
    state.edit_ride("b", ride => (ride.people, ride.progress) = (3, :riding_out))
  }) == "a ride stays as it was asked for"
}

test "one crew can't change another's ride" {
  rule = "one crew can't change another's ride"
  expect broken_by("bo", state => state.end_ride("b", :back_aboard, at(8)), :ashore) == rule
  expect broken_by("bo", state => state.edit_ride("b", ride => ride.expected_pickup = at(9)))
    == rule
  expect broken_by("bo", state => state.edit_ride("b", ride => ride = ride.turned_back()), :ashore)
    == rule
  expect broken_by("dan", state => state.end_ride("b", :no_show, at(8))) is none
}

test "a party that has left keeps its ride until it's back aboard" {
  rule = "a party that has left keeps its ride until it's back aboard"
  expect broken_by("ann", state => state.end_ride("b", :back_aboard, at(8)), :ashore) is none
  expect broken_by("cora", state => state.end_ride("b", :expired, at(8)), :ashore) == rule
  expect broken_by("cora", state => state.rides.remove("b"), :ashore) == rule
}

test "a ride only expires if its deadline had already passed" {
  expect broken_by("cora", state => {
    move_departure(edit state, at(7))
    state.end_ride("b", :expired, at(8))
  }) == "a ride only expires if its deadline had already passed"
}

test "a change that spoils the plan can't be saved without replanning" {
  expect broken_by("cora", state => move_departure(edit state, at(14)))
    == "every ride out has a return in time"
  expect broken_by("cora", state => state.vans.put("blue", van(3))) == "no van is overfilled"
  expect broken_by("cora", state => state.end_ride("a", :canceled, at(8)))
    == "the stops match the parties"
  expect broken_by("cora", state => edit_trip(edit state, 1, trip => trip.ends_at = at(10)))
    == "the trips can be driven"
  expect broken_by("eve", state => edit_trip(edit state, 1, trip => trip.driver = "eve"))
    == "drivers hold their trips' passes"
  expect broken_by("eve", state => edit_trip(edit state, 1, trip => trip.pencilled = "eve"))
    == "pencilled drivers could take their trips"
  expect broken_by("dan", state => edit_trip(edit state, each(1, 2), trip => trip.pencilled = none))
    == "both legs of a ride out have drivers"
}

test "a party ashore can't be left late while its van is kept for one on its ship" {
  expect broken_by("ann", state => state.rides.put("c", stranded_ride()))
    == "parties ashore come first"
  expect broken_by("ann", state => {
    state.rides.put("c", stranded_ride())
    state.replan(at(8))
  }) is none
}

test "a plan that's waiting to be mended doesn't stop a change that leaves it alone" {
  var before = with_two_rides(:on_ship), tx = saved_state.fake_tx("bo", at(8))
  before.rides.put("c", stranded_ride())
  saved_state.run_rules(before, copy before, edit tx)
  expect tx.broken_rule is none
}

test "a correction after the hour is too late, even before the next replan" {
  var state = with_two_rides(:on_ship)
  tern = state.ships.get("tern") else panic("it was added")
  state.change_ship("tern", Ship { ..tern, departs_at: at(7) }, at(8))
  state.change_ship("tern", tern, at(9))
  expect state.rides.get("a")?.ending?.outcome == :expired
}

test "a driver can change only their own hours, and nobody's passes" {
  rule = "only a coordinator changes the setup"
  dan = Driver { ..driver(["north"]), hours: van(8).shifts }
  expect broken_by(each("dan", "cora"), state => state.drivers.put("dan", dan)) is none
  expect broken_by("eve", state => state.drivers.put("dan", dan)) == rule
  expect broken_by("eve", state => state.drivers.put("eve", dan)) == rule
  expect broken_by("dan", state => state.drivers.remove("dan")) == rule
  expect broken_by("dan", state => {
    state.drivers.put("dan", Driver { ..dan, passes: driver(["north", "south"]).passes })
  }) == rule
}
