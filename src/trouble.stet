// Which parties ashore a schedule doesn't have back in time, and which of two is the better for
// them.
import ./schedule { Schedule }
import ./world { World }

// The parties that are ashore with no return in time, with the soonest deadline first.
pub fn in_trouble(world: World, schedule: Schedule) -> List<Text> {
  // None is left out.
  claim every ride, party in world.parties {
    party.progress is :on_ship or result.has(ride) or any trip in schedule.trips {
      any stop in trip.stops {
        stop.ride == ride and stop.kind is :reach_ship and stop.at <= party.deadline
      }
    }
  }

  // And each one has left its ship, and has a return that's late, or none.
  claim every ride in result {
    world.parties.get(ride) is some(party)
      and party.progress is not :on_ship
      and ((any trip in schedule.trips {
        any stop in trip.stops {
          stop.ride == ride and stop.kind is :reach_ship and stop.at > party.deadline
        }
      })
        or every trip in schedule.trips {
          every stop in trip.stops { stop.ride != ride or stop.kind is not :reach_ship }
        })
  }

  plans = schedule.itineraries()
  rides: List<Text> = world.parties.filter_map((ride, party) => {
    if party.has_left() and not party.is_in_time(plans.arrival(ride)) { ride } else { none }
  })

  rides.sorted_by(ride => world.party(ride).deadline)
}

// How badly a schedule serves the parties that are ashore. Less is better, field by field.
pub data Shortfall is Ordered {
  // How long ago the deadline was of each that would miss its ship. The soonest comes first, so it
  // counts for more than all the rest.
  missing_ship: List<Duration> = [],
  late: Size = 0,  // This counts those with no return too.
  without_return: Size = 0,
  total_delay: Duration = 0s,
}

pub fn shortfall(world: World, schedule: Schedule) -> Shortfall {
  claim result >= Shortfall {}
  claim result.late == in_trouble(world, schedule).size

  plans = schedule.itineraries()
  var total = Shortfall {}
  for ride in in_trouble(world, schedule) {
    (party, arrival) = (world.party(ride), plans.arrival(ride))
    if not party.catches_ship(arrival) { total.missing_ship.push(world.now - party.deadline) }
    total.late += 1
    match arrival {
      some(back) => total.total_delay += max(back - party.deadline, 0s)
      none => total.without_return += 1
    }
  }

  total
}

// An attempt has to beat the best so far, and make nobody late who wasn't in trouble before it.
pub fn is_improvement(world: World, attempt: Schedule, troubled: [Text], best: Schedule) -> Bool {
  in_trouble(world, attempt).all(ride => troubled.has(ride))
    and shortfall(world, attempt) < shortfall(world, best)
}

// Whether each party ashore that was in time still is.
pub spec fn spares_others(world: World, before: Schedule, after: Schedule) -> Bool {
  every ride in in_trouble(world, after) { in_trouble(world, before).has(ride) }
}
