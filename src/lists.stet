// A packing list's life. It's packed, and then shipped or canceled. A canceled one may be restored.
import error
import ./amounts { are_distinct }
import ./clash_promises {
  has_no_live_clash, is_clear, keeps_clashes, new_list_keeps_clashes, new_status_keeps_clashes,
}
import ./clashes { first_clash }
import ./fitness { UnfitRow, unfit_cartons }
import ./fitness_promises { is_fit }
import ./order { Order }
import ./packing_list { PackingList }
import ./scope { Scope }
import ./shipment { Shipment, Status }
import ./state { State }
import ./state_promises { has_sound_rows, has_true_counts, one_list_changes }

// Returns the new list's number.
pub fn add_list(edit state: State, id: Str, scope: Scope, now: Moment) -> Int {
  claim if has_true_counts(old state) { has_true_counts(state) }
  claim if succeeds { keeps_clashes((old state).shipments, state.shipments) }

  var order = error.found(state.orders.get(id))
  scope.validate(order.scheme, order.lines)
  shipment = Shipment { list: PackingList.pack(edit order, scope), packed_at: now }
  if shipment.list.runs.is_empty() {
    fail error.conflict("No carton can be filled. The preview shows why.", code: "nothing_to_pack")
  }

  number = state.shipments.count_under(id) + 1
  state.orders.put(id, order)
  state.shipments.insert((id, number), shipment)
  proof one_list_changes((old state).shipments, state.shipments, (id, number))
  proof new_list_keeps_clashes((old state).shipments, state.shipments, id, number)
  number
}

pub fn ship_list(edit state: State, id: Str, number: Int) {
  // A list ships exactly when it's packed and fit.
  claim if has_sound_rows(old state) {
    succeeds
      == ((old state).shipments.row((id, number)) is some(was)
        and was.status is :packed
        and (old state).orders.row(id) is some(today)
        and is_fit(was.list, today))
  }

  claim if fails { identical(state, old state) }

  shipment = find_with_status(state, id, number, :packed)
  if not unfit_today(state, id, shipment).is_empty() {
    fail error.conflict(
      "Some cartons are too heavy, or mix what the buyer keeps apart. The list shows which.",
      code: "unfit_cartons",
    )
  }

  save_status(edit state, id, number, shipment, :shipped)
}

pub fn unfit_today(state: State, id: Str, shipment: Shipment) -> List<UnfitRow> {
  if shipment.status is not :packed { return [] }

  unfit_cartons(shipment.list, order_of_list(state, id))
}

pub fn cancel_list(edit state: State, id: Str, number: Int) {
  // Any packed list is canceled, and can then be restored at once.
  claim succeeds == ((old state).shipments.row((id, number)) is some(was) and was.status is :packed)
  claim if succeeds and has_sound_rows(old state) and has_no_live_clash((old state).shipments) {
    can_restore(state, id, number)
  }

  shipment = find_with_status(state, id, number, :packed)
  var order = order_of_list(state, id)
  order.unpack(shipment.list.order.lines, shipment.list.runs)
  state.orders.put(id, order)
  save_status(edit state, id, number, shipment, :canceled)
}

pub fn restore_list(edit state: State, id: Str, number: Int) {
  // A canceled list becomes packed, with the cartons that it had, and no other list changes.
  claim if succeeds {
    (old state).shipments.row((id, number)) is some(was)
      and was.status is :canceled
      and state.shipments.row((id, number)) is some(now)
      and identical(now, Shipment { ..was, status: :packed, cancellations: now.cancellations })
      and state.shipments.differs_only_at((old state).shipments, (id, number))
  }

  // It's restored unless a list that it clashes with stands, or the order can't take its pieces.
  claim if can_restore(old state, id, number) { succeeds }

  claim if fails { identical(state, old state) }
  claim if has_true_counts(old state) { has_true_counts(state) }
  claim if succeeds { keeps_clashes((old state).shipments, state.shipments) }

  shipment = find_with_status(state, id, number, :canceled)
  if first_clash(state.shipments, id, number, shipment) is some(other) {
    fail error.conflict(
      "Its pieces may have been packed again, on list {other}.",
      code: "packed_again",
    )
  }

  var order = order_of_list(state, id)
  order.undo_unpack(shipment.list.order.lines, shipment.list.runs)
  state.orders.put(id, order)
  save_status(edit state, id, number, shipment, :packed)
}

spec fn can_restore(state: State, id: Text, number: Int) -> Bool {
  state.shipments.row((id, number)) is some(own)
    and own.status is :canceled
    and is_clear(state.shipments, id, number, own)
    and state.orders.row(id) is some(order)
    and are_distinct(order.lines)
    and order.can_take(own.list.order.lines, own.list.runs)
}

fn find_with_status(state: State, id: Str, number: Int, status: Status) -> Shipment {
  shipment = error.found(state.shipments.get((id, number)))
  if shipment.status != status {
    fail error.conflict(
      "That list is already {shipment.status}.",
      code: "already_{shipment.status}",
    )
  }

  shipment
}

fn order_of_list(state: State, id: Str) -> Order {
  state.orders.get(id) else panic("orders are never removed")
}

fn save_status(edit state: State, id: Str, number: Int, take shipment: Shipment, status: Status) {
  proved require identical(state.shipments.row((id, number)), some(shipment))
  proved require shipment.status is not :canceled or is_clear(state.shipments, id, number, shipment)

  shipment.set_status(status, newest: state.shipments.count_under(id))
  spec before = state.shipments
  spec changed = shipment
  state.shipments.put((id, number), shipment)
  proof one_list_changes(before, state.shipments, (id, number))
  proof new_status_keeps_clashes(before, state.shipments, id, number, old shipment, changed)
}
