// The stored data, and the rules that every change has to follow.
import server/saved_state { Tx }
import server/store
import ./fleet { Driver, Van }
import ./harbor { Harbor, Place }
import ./ship { Ship }

pub type State {
  pub places: store.Table<Int, Place> = store.Table(),
  pub vans: store.Table<Text, Van> = store.Table(),        // by code
  pub drivers: store.Table<Text, Driver> = store.Table(),  // by member id
  pub ships: store.Table<Text, Ship> = store.Table(),
}

pub State is store.Tables

pub const database = saved_state.Database<State>.new()

// The role of the members who run the service.
pub const coordinator_role = 1

pub fn State.harbor(self) -> Harbor { Harbor(@places.all().values()) }

pub State is saved_state.Stored {
  keeps_members = true

  fn rules(before: State, after: State, edit tx: Tx) {
    // A new table won't compile until it's listed here.
    State { places, vans, drivers, ships } = after

    is_setup_unchanged = places.all_changes(before.places, (_, _, _) => false)
      and vans.all_changes(before.vans, (_, _, _) => false)
      and drivers.all_changes(before.drivers, (_, _, _) => false)
      and ships.all_changes(before.ships, (_, _, _) => false)
    tx.guard_rule(
      "only a coordinator changes the setup",
      is_setup_unchanged or tx.role >= coordinator_role,
    )
  }
}
