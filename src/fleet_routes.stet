// The routes by which a coordinator keeps the lists of vans and drivers, and drivers their hours.
import error
import json { Json }
import server/http { Request, Response, SignedIn, Staff }
import server/verbs { Verbs }
import ./access
import ./claiming
import ./fleet { Driver, Pass, People, Shift, Van }
import ./harbor { Code }
import ./state { database }

const max_vans = 20
const max_drivers = 500

pub fn add_routes(edit router: http.Router<Text>) {
  router.read("GET /vans", list_vans)
  router.write("PUT /vans/:code", put_van)
  router.read("GET /drivers", list_drivers)
  router.write("PUT /drivers/:name", put_driver)
  router.write("DELETE /drivers/:name", remove_driver)
  router.read("GET /drivers/:name/hours", show_hours)
  router.write("PUT /drivers/:name/hours", put_hours)
}

data VanView is Json { code: Text, seats: Int, shifts: List<Shift> }
data VanList is Json { vans: List<VanView> }

fn list_vans(_: Staff<Text>, request: Request) -> VanList {
  database.read(request, state => {
    vans = state.vans.all().to_list()
    VanList {
      vans: vans.map(((code, van)) => VanView { code, seats: van.seats, shifts: van.shifts }),
    }
  })
}

type Shifts = List<Shift> where it.size <= 100
data VanBody is Json { seats: People, shifts: Shifts }

fn put_van(caller: Staff<Text>, request: Request, code: Code, body: VanBody) -> Response {
  database.write(request, caller, (state, tx) => {
    if state.schedule().trips.any(trip => trip.van == code and trip.aboard > body.seats) {
      fail error.conflict("More people than that are in the van now.", code: "seats_in_use")
    }

    state.vans.put(code, Van { seats: body.seats, shifts: body.shifts })
    if state.vans.size() > max_vans { fail error.conflict(code: "too_many_vans") }
    state.replan(tx.now)
    http.empty(204)
  })
}

data DriverView is Json { name: Text, passes: List<Pass>, hours: List<Shift>? }
data DriverList is Json { drivers: List<DriverView> }

fn list_drivers(_: Staff<Text>, request: Request) -> DriverList {
  database.read(request, state => {
    drivers = state.drivers.all().values().sorted_by(driver => driver.name[..])
    DriverList {
      drivers: drivers.map(each => DriverView {
        name: each.name,
        passes: each.passes,
        hours: each.hours,
      }),
    }
  })
}

type Passes = List<Pass> where it.size <= 30
data DriverBody is Json { passes: Passes }

// A volunteer joins like anyone else, and becomes a driver when a coordinator records their passes.
fn put_driver(caller: Staff<Text>, request: Request, name: Str, body: DriverBody) -> Response {
  database.write(request, caller, (state, tx) => {
    member = error.found(tx.members.by_name(name))
    hours = state.drivers.get(member.id)?.hours
    state.drivers.put(member.id, Driver { name: member.name, passes: body.passes, hours })
    if state.drivers.size() > max_drivers { fail error.conflict(code: "too_many_drivers") }
    state.replan(tx.now)
    http.empty(204)
  })
}

fn remove_driver(caller: Staff<Text>, request: Request, name: Str) -> Response {
  database.write(request, caller, (state, tx) => {
    member = error.found(tx.members.by_name(name))
    if not state.drivers.has(member.id) { fail error.not_found() }
    state.drivers.remove(member.id)
    state.replan(tx.now)
    http.empty(204)
  })
}

data HoursView is Json { hours: List<Shift>? }

fn show_hours(signed_in: SignedIn<Text>, request: Request, name: Str) -> HoursView {
  member = database.members().by_name(name)?.id
  database.read(request, state => {
    (_, driver) = access.driver(state, access.reader(signed_in), member)
    HoursView { hours: driver.hours }
  })
}

data HoursBody is Json { hours: Shifts }

fn put_hours(
  signed_in: SignedIn<Text>,
  request: Request,
  name: Str,
  body: http.Later<HoursBody>,
) -> Response {
  database.write(request, signed_in, (state, tx) => {
    (id, _) = access.driver(state, access.writer(tx), tx.members.by_name(name)?.id)
    claiming.set_hours(edit state, id, body.read().hours, tx.now)
    http.empty(204)
  })
}
