// The stored data, and the rules that it follows. Rows are kept in memory, and each change is
// synced to a log on disk before its response is sent.
import unicode
import server/saved_state { Tx }
import server/store
import ./access { Role }
import ./combination { CombinationKey, Label, key_of }
import ./order { Order }
import ./packing_list { PackingList }
import ./scheme { Scheme }

pub data Buyer { name: Label, scheme: Scheme }
pub data BuyerIndexes { name: store.Index<Text> }

pub BuyerIndexes is store.Indexes<Text, Buyer> {
  fn add_keys(edit self, _id: Text, buyer: Buyer) { @name.add_unique(unicode.name_key(buyer.name)) }
}

// By buyer, and then by the buyer's reference.
pub data OrderIndexes { reference: store.Index<(Text, Text)> }

pub OrderIndexes is store.Indexes<Text, Order> {
  fn add_keys(edit self, _id: Text, order: Order) {
    @reference.add_unique((order.buyer, unicode.name_key(order.reference)))
  }
}

// A list counts toward the surplus unless it's canceled. Only a packed one can change its status.
pub type Status = packed | shipped | canceled

pub data Shipment { list: PackingList, packed_at: Moment, status: Status = :packed }

pub type State {
  pub buyers: store.Table<Text, Buyer, store.InMemory, BuyerIndexes> = store.Table(),
  pub orders: store.Table<Text, Order, store.InMemory, OrderIndexes> = store.Table(),
  pub shipments: store.Table<(Text, Int), Shipment> = store.Table(),  // by order and list number
}

pub State is store.Tables

pub const database = saved_state.Database<State>.new()

pub State is saved_state.Stored {
  keeps_members = true

  // This runs after every change, whichever route made it. If a rule is broken, nothing is saved.
  fn rules(before: State, after: State, edit tx: Tx) {
    // A new table won't compile until it's listed here.
    State { buyers, orders, shipments } = after

    is_merchandiser = tx.role >= Role.merchandiser.rank
    tx.guard_rule(
      "only merchandisers change buyers",
      buyers.all_changes(before.buyers, (_, _, _) => is_merchandiser),
    )

    tx.guard_rule(
      "only merchandisers set an order's terms",
      orders.all_changes(before.orders, (_, was, now) => is_merchandiser or keeps_terms(was, now)),
    )

    tx.guard_rule(
      "a list changes only by being shipped or canceled, once",
      shipments.all_changes(before.shipments, (_, was, now) => is_new_or_settled(was, now)),
    )

    tx.guard_rule("an order's packed pieces are those on its lists", is_balanced(before, after))
  }
}

fn keeps_terms(was: Order?, now: Order?) -> Bool {
  was is some(earlier) and now is some(later) and earlier.has_terms_of(later)
}

fn is_new_or_settled(was: Shipment?, now: Shipment?) -> Bool {
  earlier = was else return true
  later = now else return false
  earlier.status is :packed and later == Shipment { ..earlier, status: later.status }
}

// Pieces, by order and combination.
type Tally = Map<(Text, CombinationKey), Int>

// Whether a change moves each packed count by just what it adds to or takes from the lists.
fn is_balanced(before: State, after: State) -> Bool {
  var tally: Tally = Map()
  _ = after.orders.all_changes(before.orders, (id, was, now) => {
    if was is some(order) { tally_order(edit tally, id, order, -1) }
    if now is some(order) { tally_order(edit tally, id, order, 1) }
    true
  })

  _ = after.shipments.all_changes(before.shipments, ((id, _), was, now) => {
    if was is some(shipment) { tally_shipment(edit tally, id, shipment, 1) }
    if now is some(shipment) { tally_shipment(edit tally, id, shipment, -1) }
    true
  })

  tally.all((_, pieces) => pieces == 0)
}

fn tally_order(edit tally: Tally, id: Str, order: Order, sign: Int) {
  for line in order.lines {
    tally.get_or_insert((id, key_of(line.combination)), 0) += sign * line.packed
  }
}

fn tally_shipment(edit tally: Tally, id: Str, shipment: Shipment, sign: Int) {
  if shipment.status is :canceled { return }

  for run in shipment.list.runs {
    for item in run.contents {
      key = key_of(shipment.list.order.lines[item.line].combination)
      tally.get_or_insert((id, key), 0) += sign * run.cartons * item.pieces
    }
  }
}
