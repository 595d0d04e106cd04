// The stored data, and the rules that it follows. Rows are kept in memory, and each change is
// synced to a log on disk before its response is sent.
import unicode
import server/saved_state { Tx }
import server/store
import ./access { Role }
import ./combination { Label }
import ./order { Order }
import ./packing_list { PackingList }
import ./scheme { Scheme }

pub data Buyer { name: Label, scheme: Scheme }
pub data BuyerIndexes { name: store.Index<Text> }

pub BuyerIndexes is store.Indexes<Text, Buyer> {
  fn add_keys(edit self, _id: Text, buyer: Buyer) { @name.add_unique(unicode.name_key(buyer.name)) }
}

// By buyer, and then by the buyer's reference.
pub data OrderIndexes { reference: store.Index<(Text, Text)> }

pub OrderIndexes is store.Indexes<Text, Order> {
  fn add_keys(edit self, _id: Text, order: Order) {
    @reference.add_unique((order.buyer, unicode.name_key(order.reference)))
  }
}

// A list counts toward the surplus unless it's canceled. Only a packed one can change its status.
pub type Status = packed | shipped | canceled

pub data Shipment { list: PackingList, packed_at: Moment, status: Status = :packed }

pub type State {
  pub buyers: store.Table<Text, Buyer, store.InMemory, BuyerIndexes> = store.Table(),
  pub orders: store.Table<Text, Order, store.InMemory, OrderIndexes> = store.Table(),
  pub shipments: store.Table<(Text, Int), Shipment> = store.Table(),  // by order and list number
}

pub State is store.Tables

pub const database = saved_state.Database<State>.new()

pub State is saved_state.Stored {
  keeps_members = true

  // This runs after every change, whichever route made it. If a rule is broken, nothing is saved.
  fn rules(before: State, after: State, edit tx: Tx) {
    // A new table won't compile until it's listed here.
    State { buyers, orders: _, shipments: _ } = after

    is_merchandiser = tx.role >= Role.merchandiser.rank
    tx.guard_rule(
      "only merchandisers change buyers",
      buyers.all_changes(before.buyers, (_, _, _) => is_merchandiser),
    )
  }
}
