// Whether a return only counts if somebody can drive it. That depends on which search is asking, so
// it's passed beside the `World`, which has only facts.
import ./schedule { notice }
import ./world { Party, World }

// Whether a leg has to have a name, claimed or pencilled.
pub type Naming =
  | if_possible  // It's timed by the vans and passes alone, and gets a name if it can.
  | required
  | required_by(Moment)  // It also has to arrive by then, or its name is no use.

// What one search asks of each party's return.
pub type Terms { by_ride: Map<Text, Naming> }

// A return will do if there's a van for it.
pub fn Terms.by_vans() -> Terms { Terms { by_ride: Map() } }

// A party ashore gets a return with a name, or none at all.
pub fn Terms.by_drivers(world: World) -> Terms {
  var by_ride = Map<Text, Naming>()
  for ride, party in world.parties {
    if party.has_left() {
      by_ride[ride] = :required_by(last_named_arrival(world, party))
    }
  }

  Terms { by_ride }
}

pub fn Terms.naming(self, ride: Str) -> Naming { @by_ride.get(ride) else :if_possible }

pub fn Terms.require_name(edit self, ride: Str) { _ = @by_ride.get_or_insert(ride, :required) }

// While one more driver could get a party to its ship, it's better listed as having nobody than
// promised a return that's too late. After that, it waits for those who are on duty now.
fn last_named_arrival(world: World, party: Party) -> Moment {
  var last = party.last_chance()
  if could_catch_ship(world, party) { return last }

  departs_at = world.now + notice
  for period in world.periods_to_fetch(party, departs_at, departs_at) {
    last = max(last, min(period.until, world.now + forever))
  }

  last
}

// Whether a new trip could have the party aboard before its ship sails.
pub fn could_catch_ship(world: World, party: Party) -> Bool {
  party.catches_ship(world.now + notice + world.time_to_fetch(party))
}
