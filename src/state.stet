// The stored data, and the rules that every change to it has to pass.
import server/saved_state { Tx }
import server/store
import ./accounts { Role }
import ./plan { Host }

pub type State { pub hosts: store.Table<Text, Host> = store.Table() }
pub State is store.Tables

pub const database = saved_state.Database<State>.new()

pub State is saved_state.Stored {
  keeps_members = true

  // This runs after every change, whichever route made it. If a rule is broken, nothing is saved.
  fn rules(before: State, after: State, edit tx: Tx) {
    State { hosts } = after  // A new table won't compile until it's listed here.

    is_administrator = tx.role >= Role.administrator.rank
    tx.guard_rule(
      "only an administrator changes a host",
      hosts.all_changes(before.hosts, (_, _, _) => is_administrator),
    )
  }
}
