// The routes by which a coordinator keeps the list of ships.
//
// A ship's id can't be guessed, and only coordinators can list ships. They give the id to its crew,
// who need it to ask for a ride, so a stranger who joins can't fill the vans.
import error
import json { Json }
import server/http { Created, Reply, Request, Response, Staff }
import server/verbs { Verbs }
import ./harbor { Code, Harbor, Name }
import ./paging { Wanted }
import ./risk_routes { AtRisk }
import ./ship { BoardingMinutes, Ship }
import ./state { database }

pub fn add_routes(edit router: http.Router<Text>) {
  router.read("GET /ships", list)
  router.write("POST /ships", add)
  router.write("PATCH /ships/:id", change)
}

data ShipView is Json {
  id: Text,
  name: Text,
  berth: Text,
  departs_at: Moment,
  boarding_minutes: Int,
}

fn view(harbor: Harbor, id: Str, ship: Ship) -> ShipView {
  Ship { name, berth, departs_at, boarding_minutes } = ship
  ShipView { id, name, berth: harbor.places[berth].code, departs_at, boarding_minutes }
}

data ShipList is Json { ships: List<ShipView>, next: Text? }

// The newest ship comes first.
fn list(_: Staff<Text>, request: Request, wanted: Wanted) -> ShipList {
  database.read(request, state => {
    harbor = state.harbor()
    page = state.ships.all()
      .reversed()
      .page(wanted.from, wanted.limit, (id, ship) => view(harbor, id, ship))
    ShipList { ships: page.items, next: page.next }
  })
}

data ShipBody is Json {
  name: Name,
  berth: Code,
  departs_at: Moment,
  boarding_minutes: BoardingMinutes = 60,
}

fn ShipBody.to_ship(self, harbor: Harbor) -> Ship {
  berth = error.check_field("berth", harbor.find(@berth), "isn't a known place")
  Ship { name: @name, berth, departs_at: @departs_at, boarding_minutes: @boarding_minutes }
}

fn add(caller: Staff<Text>, request: Request, body: ShipBody) -> Response {
  database.write(request, caller, (state, tx) => {
    harbor = state.harbor()
    (id, ship) = (tx.new_id(), body.to_ship(harbor))
    state.ships.insert(id, ship)
    Created(view(harbor, id, ship)).respond()
  })
}

data ChangedShip is Json { ship: ShipView, at_risk: List<AtRisk> }

// A departure that moves up can put other ships' crews at risk too, so the reply lists them all.
fn change(caller: Staff<Text>, request: Request, id: Str, patch: http.Patch<ShipBody>) -> Response {
  database.write(request, caller, (state, tx) => {
    harbor = state.harbor()
    Ship { name, berth, departs_at, boarding_minutes } = error.found(state.ships.get(id))
    current = ShipBody { name, berth: harbor.places[berth].code, departs_at, boarding_minutes }
    ship = patch.applied_to(current).to_ship(harbor)
    state.change_ship(id, ship, tx.now)
    at_risk = risk_routes.at_risk(state, tx.now)
    http.json_of(200, ChangedShip { ship: view(harbor, id, ship), at_risk })
  })
}
