// The stored data, and the rules that it follows. Rows are kept in memory, and each change is
// synced to a log on disk before its response is sent.
import server/saved_state { Tx }
import server/store
import ./combination { Label }

pub data Buyer { name: Label }

pub type State { pub buyers: store.Table<Text, Buyer> = store.Table() }
pub State is store.Tables

pub const database = saved_state.Database<State>.new()

pub State is saved_state.Stored {
  keeps_members = true

  fn rules(_before: State, after: State, edit _tx: Tx) {
    State { buyers: _ } = after  // A new table won't compile until it's listed here.
  }
}
