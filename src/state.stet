// The stored data, and the rules that it follows. Rows are kept in memory, and each change is
// synced to a log on disk before its response is sent.
import unicode
import server/saved_state { Tx }
import server/store
import ./access { Role }
import ./clash_promises { keeps_clashes }
import ./combination { CombinationKey, Label, key_of }
import ./order { Order }
import ./packing_list { PackingList }
import ./scheme { Scheme }
import ./shipment { Shipment, Shipments }
import ./state_promises {
  counts_versions, has_sound_rows, has_true_counts, has_unique_cartons, keeps_finished_counts,
  ships_only_fit_cartons,
}
import ./version { Version }

pub data Buyer { name: Label, scheme: Scheme, version: Version = 1 }
pub data BuyerIndexes { name: store.Index<Text> }

pub BuyerIndexes is store.Indexes<Text, Buyer> {
  fn add_keys(edit self, _id: Text, buyer: Buyer) { @name.add_unique(unicode.name_key(buyer.name)) }
}

// By buyer, and then by the buyer's reference.
pub data OrderIndexes { reference: store.Index<(Text, Text)> }

pub OrderIndexes is store.Indexes<Text, Order> {
  fn add_keys(edit self, _id: Text, order: Order) {
    @reference.add_unique((order.buyer, unicode.name_key(order.reference)))
  }
}

pub type State {
  pub buyers: store.Table<Text, Buyer, store.InMemory, BuyerIndexes> = store.Table(),
  pub orders: store.Table<Text, Order, store.InMemory, OrderIndexes> = store.Table(),
  pub shipments: Shipments = store.Table(),
}

pub State is store.Tables

pub const database = saved_state.Database<State>.new()

pub State is saved_state.Stored {
  keeps_members = true

  // This runs after every change, whichever route made it. If a rule is broken, nothing is saved.
  fn rules(before: State, after: State, edit tx: Tx) {
    // A new table won't compile until it's listed here.
    State { buyers, orders, shipments } = after

    is_merchandiser = tx.role >= Role.merchandiser.rank
    tx.guard_rule(
      "only merchandisers change buyers",
      buyers.all_changes(before.buyers, (_, _, _) => is_merchandiser),
    )

    tx.guard_rule(
      "only merchandisers set an order's terms",
      orders.all_changes(before.orders, (_, was, now) => is_merchandiser or keeps_terms(was, now)),
    )

    kept_lists = tx.keeps_rule(
      "a list changes only by being shipped, canceled or restored",
      shipments.all_changes(before.shipments, (_, was, now) => may_become(was, now)),
    )
    proved require kept_lists

    tx.guard_rule("an order's packed pieces are those on its lists", is_balanced(before, after))

    kept_last_carton = tx.keeps_rule(
      "an order never forgets the carton numbers that it has used",
      orders.all_changes(before.orders, (_, was, now) => keeps_used_numbers(was, now)),
    )
    proved require kept_last_carton

    kept_new_numbers = tx.keeps_rule(
      "a new list takes its order's next numbers",
      shipments.all_changes(before.shipments, ((id, number), was, now) => {
        was is not none
          or (now is some(added) and takes_next_numbers(before, after, id, number, added.list))
      }),
    )
    proved require kept_new_numbers

    // The rules above look at one change. These are about all that's saved, and never run.
    if not tx.skips_proof {
      proved require if has_unique_cartons(before) { has_unique_cartons(after) }
      proved require if has_sound_rows(before) { has_sound_rows(after) }
      proved require if has_sound_rows(before) and has_true_counts(before) {
        has_true_counts(after)
      }

      proved require if has_sound_rows(before) { keeps_finished_counts(before, after) }
      proved require if has_sound_rows(before) { ships_only_fit_cartons(before, after) }
      proved require counts_versions(before, after)
      proved require identical(shipments, before.shipments)
        or keeps_clashes(before.shipments, shipments)
    }
  }
}

fn keeps_terms(was: Order?, now: Order?) -> Bool {
  was is some(earlier) and now is some(later) and earlier.has_terms_of(later)
}

fn may_become(was: Shipment?, now: Shipment?) -> Bool {
  earlier = was else return true
  later = now else return false
  (earlier.status, later.status) is (:packed, _) | (:canceled, :packed)
    and later == Shipment { ..earlier, status: later.status, cancellations: later.cancellations }
}

fn keeps_used_numbers(was: Order?, now: Order?) -> Bool {
  now is some(later) and later.last_carton >= (was?.last_carton else 0)
}

// Only one list can have the next list number, so one change can't add two with the same cartons.
fn takes_next_numbers(
  before: State,
  after: State,
  id: Str,
  number: Int,
  list: PackingList,
) -> Bool {
  number == before.shipments.count_under(id) + 1
    and list.first_carton == before.last_carton_of(id) + 1
    and list.order.last_carton == after.last_carton_of(id)
}

fn State.last_carton_of(self, id: Str) -> Size {
  @orders.read(id, order => order.last_carton) else 0
}

// Pieces, by order and combination.
type Tally = Map<(Text, CombinationKey), Int>

// Whether a change moves each packed count by just what it adds to or takes from the lists.
fn is_balanced(before: State, after: State) -> Bool {
  var tally: Tally = Map()
  _ = after.orders.all_changes(before.orders, (id, was, now) => {
    if was is some(order) { tally_order(edit tally, id, order, -1) }
    if now is some(order) { tally_order(edit tally, id, order, 1) }
    true
  })

  _ = after.shipments.all_changes(before.shipments, ((id, _), was, now) => {
    if was is some(shipment) { tally_shipment(edit tally, id, shipment, 1) }
    if now is some(shipment) { tally_shipment(edit tally, id, shipment, -1) }
    true
  })

  tally.all((_, pieces) => pieces == 0)
}

fn tally_order(edit tally: Tally, id: Str, order: Order, sign: Int) {
  for line in order.lines {
    tally.get_or_insert((id, key_of(line.combination)), 0) += sign * line.packed
  }
}

fn tally_shipment(edit tally: Tally, id: Str, shipment: Shipment, sign: Int) {
  if shipment.status is :canceled { return }

  for run in shipment.list.runs {
    for item in run.contents {
      key = key_of(shipment.list.order.lines[item.line].combination)
      tally.get_or_insert((id, key), 0) += sign * run.cartons * item.pieces
    }
  }
}
