// The coordinator's list of the parties that are at risk.
import json { Json }
import server/http { Request, Staff }
import server/verbs { Verbs }
import ./ride_view { RideView, Viewer }
import ./risk { Reason }
import ./state { State, database }

pub fn add_routes(edit router: http.Router<Text>) { router.read("GET /at-risk", list) }

pub data AtRisk is Json { reasons: List<Reason>, ride: RideView }

// Parties that are ashore come first, by their gravest reason and then their deadline.
pub fn at_risk(state: State, now: Moment) -> List<AtRisk> {
  // Each party that has left its ship is listed, unless a saved trip has it back in time.
  claim every id: Text {
    if state.rides.row(id) is some(ride) and ride.ending is none and ride.progress is not :on_ship {
      state.has_timely_return(id) or any each in result { each.ride.id == id }
    }
  }

  // So is each that counts on being fetched, unless it will be there when its van comes.
  claim every id: Text {
    if state.rides.row(id) is some(ride)
        and ride.ending is none
        and risk.counts_on_a_van(ride.progress, ride) {
      risk.awaits_its_van(state.schedule(), id, ride) or any each in result { each.ride.id == id }
    }
  }

  // And so is each that has left its ship, if nobody is down for its return.
  claim every id: Text {
    if state.rides.row(id) is some(ride)
        and ride.ending is none
        and ride.progress is not :on_ship
        and risk.has_nameless_return(state.schedule(), id) {
      any each in result { each.ride.id == id and each.reasons.has(:nobody_free) }
    }
  }

  (world, viewer) = (state.world(now), Viewer(state))
  rides = state.rides.all_by(it => it.open).to_map()
  assessed = risk.assess(world, state.schedule(), rides)
  prove every id: Text {
    if state.rides.row(id) is some(ride) and ride.ending is none and ride.progress is not :on_ship {
      state.has_timely_return(id) or assessed.has(id)
    }
  }

  prove every id: Text {
    if state.rides.row(id) is some(ride)
        and ride.ending is none
        and risk.counts_on_a_van(ride.progress, ride) {
      risk.awaits_its_van(state.schedule(), id, ride) or assessed.has(id)
    }
  }

  prove every id: Text {
    if state.rides.row(id) is some(ride)
        and ride.ending is none
        and ride.progress is not :on_ship
        and risk.has_nameless_return(state.schedule(), id) {
      assessed.get(id) is some(reasons) and reasons.has(:nobody_free)
    }
  }

  found = assessed.map((id, reasons) => {
    AtRisk { reasons, ride: viewer.view(state, id, rides.get(id) else panic("it's an open ride")) }
  })

  prove every id, reasons in assessed {
    any each in found { each.ride.id == id and each.reasons == reasons }
  }

  found.sorted_by(
    each => (not world.party(each.ride.id).has_left(), Int(each.reasons[0]), each.ride.deadline)
  )
}

data RiskList is Json { at_risk: List<AtRisk> }

fn list(_: Staff<Text>, request: Request) -> RiskList {
  now = Clock.now()
  database.read(request, state => RiskList { at_risk: at_risk(state, now) })
}
