// The stored data, and the rules that every change to it has to pass.
import server/private_rows { Private }
import server/saved_state { Tx }
import server/store
import ./names { Name }

pub data Site { name: Name }

// A `Private` row is owned by its site, and can only be read through access.stet.
pub type State { pub sites: store.Table<Text, Private<Site>> = store.Table() }
pub State is store.Tables

pub const database = saved_state.Database<State>.new()

pub State is saved_state.Stored {
  keeps_members = true

  fn rules(before: State, after: State, edit tx: Tx) {
    // A new table won't compile until it's listed here.
    State { sites } = after

    owned = sites.all_changes(before.sites, (site, _, row) => row is none or row?.owner == site)
    tx.guard_rule("a row is owned by the site that it's kept under", owned)
  }
}
