// The stored data, and the rules that it follows. Rows are kept in memory, and each change is
// synced to a log on disk before its response is sent.
import server/saved_state { Tx }
import server/store
import ./access { Role }
import ./combination { Label }

pub data Buyer { name: Label }

pub type State { pub buyers: store.Table<Text, Buyer> = store.Table() }
pub State is store.Tables

pub const database = saved_state.Database<State>.new()

pub State is saved_state.Stored {
  keeps_members = true

  // This runs after every change, whichever route made it. If a rule is broken, nothing is saved.
  fn rules(before: State, after: State, edit tx: Tx) {
    State { buyers } = after  // A new table won't compile until it's listed here.

    is_merchandiser = tx.role >= Role.merchandiser.rank
    tx.guard_rule(
      "only merchandisers change buyers",
      buyers.all_changes(before.buyers, (_, _, _) => is_merchandiser),
    )
  }
}
