// Shore Leave Van Rides: pools seafarers' ride requests into trips for volunteer drivers.
// NOTES.md lists the rules that must always hold, and README.md says what's proved or tested.

import cores
import settings
import system
import server/auth
import server/config
import server/http
import server/jobs
import server/members
import server/rules
import server/saved_state
import ./accounts
import ./fleet_routes
import ./place_routes
import ./privacy
import ./ride_routes
import ./risk_routes
import ./ship_routes
import ./state { coordinator_role, database }
import ./trip_routes

fn add_routes(edit router: http.Router<Text>) {
  accounts.add_routes(edit router)

  // Replanning a full port in a crisis can take several seconds if it's short of drivers, and
  // mustn't be cut off on a slow machine, since the change that caused it would be lost too.
  router.with(http.Options { cpu: 60s }, group => {
    place_routes.add_routes(edit group)
    fleet_routes.add_routes(edit group)
    ship_routes.add_routes(edit group)
    ride_routes.add_routes(edit group)
    trip_routes.add_routes(edit group)
    risk_routes.add_routes(edit group)
  })

  // A driver who is late reports nothing, so only the clock can show it.
  router.background(() => jobs.every(database, "replan", 1m, (state, tx) => state.replan(tx.now)))
  router.background(() => {
    jobs.when_due(
      database,
      s => s.rides.times(it => it.forget_at),
      (state, _, id) => state.forget_ride(id),
    )
  })

  router.health("/healthz", () => true)
}

fn sign_in(request: http.SignInRequest) -> auth.SignIn<Text> {
  members.identify_caller(request, database.members())
}

fn main() {
  system.private_file_modes()  // so that this machine's other users can't read what it saves
  host = settings.host("HOST") else "127.0.0.1"
  port = settings.port("PORT") else 8080
  http_config = http.Config { max_body: 65_536, staff_role: coordinator_role }

  // Check the settings first, since opening the data may upgrade it, and that can't be undone.
  http_config.validate(host)
  with saved_state.Store = database.open() {
    // An older release's plan may break today's rules, and the store would then refuse any change
    // that doesn't replan.
    database.change(rules.no_caller(), (state, tx) => state.replan(tx.now)) catch e {
      Log.line("couldn't replan at the start: {e}")
    }

    members.add_admin_from_env("COORDINATOR_NAME", "COORDINATOR_PASSWORD", database)
    cores.each(config.core_count(port), _ => {
      http.serve(
        host,
        port,
        http_config,
        sign_in,
        http.coded_errors,
        add_routes,
        store: database.upkeep(),
      )
    })
  }
}
