// The routes for places and travel times.
import error
import json { Json }
import server/http { Request, Response, SignedIn, Staff }
import server/verbs { Verbs }
import ./harbor { Code, Name, PlaceDetails, PlaceError, TravelMinutes }
import ./state { database }

pub fn add_routes(edit router: http.Router<Text>) {
  router.read("GET /places", list)
  router.write("PUT /places/:code", put)
}

data PlaceView is Json { code: Text, name: Text, gate: Text?, minutes_to: Map<Text, Int> }
data PlaceList is Json { places: List<PlaceView> }

fn list(_: SignedIn<Text>, request: Request) -> PlaceList {
  database.read(request, state => {
    known = state.harbor()
    var places = List<PlaceView>()
    for id, place in known.places {
      var minutes_to = Map<Text, Int>()
      for other, minutes in place.minutes_to {
        if other != id { minutes_to[known.places[other].code] = minutes }
      }

      places.push(PlaceView { code: place.code, name: place.name, gate: place.gate, minutes_to })
    }

    PlaceList { places }
  })
}

data PlaceBody is Json {
  name: Name,
  gate: Code? = none,
  minutes_to: Map<Text, TravelMinutes> = Map(),
  minutes_from: Map<Text, TravelMinutes> = Map(),
}

fn put(caller: Staff<Text>, request: Request, code: Code, body: PlaceBody) -> Response {
  PlaceBody { name, gate, minutes_to, minutes_from } = body
  database.write(request, caller, (state, tx) => {
    var places = state.harbor()
    places.put(code, PlaceDetails { name, gate, minutes_to, minutes_from }) catch e {
      fail refusal(e)
    }

    for id, place in places.places { state.places.put(id, place) }
    state.replan(tx.now)
    http.empty(204)
  })
}

fn refusal(problem: PlaceError) -> error.Error {
  match problem {
    :unknown_place => error.bad_request("A time isn't to another known place.", code: "{problem}")
    :missing_travel_time =>
      error.bad_request("Give a time to every other place.", code: "{problem}")
    :too_many_places => error.conflict("There are too many places.", code: "{problem}")
  }
}
