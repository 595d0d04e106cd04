// What's true of all the saved data, after any series of requests. A new server starts out with
// each of these, and `State.rules` has every change prove that it keeps them. None of this runs.
import ./amounts { amounts_are_on_line, are_distinct, finished_of, packed_of }
import ./clash_promises { has_no_live_clash, has_numbered_lists }
import ./combination { CombinationKey, identity }
import ./fitness_promises { is_fit }
import ./line { is_within_surplus }
import ./shipment { Shipment, Shipments }
import ./state { State }

// No two lists of an order share a carton number, even if one was canceled.
pub spec fn has_unique_cartons(state: State) -> Bool {
  remembers_cartons(state) and every id: Text {
    every number: Int {
      every other_number: Int {
        if number != other_number
            and state.shipments.row((id, number)) is some(one)
            and state.shipments.row((id, other_number)) is some(other) {
          every carton: Int {
            not (one.list.has_carton(carton) and other.list.has_carton(carton))
          }
        }
      }
    }
  }
}

// Each list's order exists, and has moved past the list's numbers.
spec fn remembers_cartons(state: State) -> Bool {
  every id: Text {
    every number: Int {
      if state.shipments.row((id, number)) is some(shipment) {
        state.orders.row(id) is some(order) and every carton: Int {
          if shipment.list.has_carton(carton) { carton <= order.last_carton }
        }
      }
    }
  }
}

spec fn pieces_out(row: Shipment?, key: CombinationKey) -> Int {
  if row is some(shipment) and shipment.status is not :canceled {
    shipment.list.pieces_of(key)
  } else {
    0
  }
}

// A combination's pieces on all of an order's lists that are packed or shipped.
spec fn on_lists(shipments: Shipments, id: Text, key: CombinationKey) -> Int {
  opaque

  shipments.entries().sum(entry => if entry.0.0 == id { pieces_out(entry.1, key) } else { 0 })
}

// An order's packed count of each combination is what's on its lists.
pub spec fn has_true_counts(state: State) -> Bool {
  every id: Text {
    every key: CombinationKey {
      on_lists(state.shipments, id, key)
        == if state.orders.row(id) is some(order) { packed_of(order.lines, key) } else { 0 }
    }
  }
}

// Each order and list meets the conditions of the claims about amendments and sheets.
pub spec fn has_sound_rows(state: State) -> Bool {
  every id: Text {
    (if state.orders.row(id) is some(order) { are_distinct(order.lines) }) and every number: Int {
      if state.shipments.row((id, number)) is some(shipment) { shipment.list.is_sound() }
    }
  }
}

// A change that touches an order's terms or any list leaves every finished count as it was.
pub spec fn keeps_finished_counts(before: State, after: State) -> Bool {
  every id: Text {
    if before.orders.row(id) is some(was) and after.orders.row(id) is some(now) {
      (now.keeps_terms_of(was) and identical(after.shipments, before.shipments))
        or every key: CombinationKey { finished_of(now.lines, key) == finished_of(was.lines, key) }
    }
  }
}

// A list becomes shipped only if its cartons are fit by its order's terms at that moment.
pub spec fn ships_only_fit_cartons(before: State, after: State) -> Bool {
  every id: Text {
    every number: Int {
      if after.shipments.row((id, number)) is some(now) and now.status is :shipped {
        (before.shipments.row((id, number)) is some(was) and was.status is :shipped)
          or (after.orders.row(id) is some(order) and is_fit(now.list, order))
      }
    }
  }
}

// An order or a buyer starts at version 1, and whatever changes its terms adds 1.
pub spec fn counts_versions(before: State, after: State) -> Bool {
  every id: Text {
    (if after.orders.row(id) is some(now) {
      match before.orders.row(id) {
        some(was) => now.keeps_terms_of(was) or now.version == was.version + 1
        none => now.version == 1
      }
    })
      and if after.buyers.row(id) is some(now) {
        match before.buyers.row(id) {
          some(was) => identical(now, was) or now.version == was.version + 1
          none => now.version == 1
        }
      }
  }
}

pub proof fn new_state_is_valid() {
  claim has_unique_cartons(State {}) and has_sound_rows(State {}) and has_true_counts(State {})
  claim has_numbered_lists(State {}.shipments) and has_no_live_clash(State {}.shipments)
}

// All of an order's lists together hold no more of a combination than was finished, no more than
// the buyer allows, and nothing that wasn't ordered.
pub proof fn lists_stay_within_surplus(state: State, id: Text, key: CombinationKey) {
  require has_sound_rows(state), has_true_counts(state)

  claim on_lists(state.shipments, id, key) == 0
    or (state.orders.row(id) is some(order) and any line in order.lines {
      identity(line.combination) == key
        and on_lists(state.shipments, id, key) <= line.finished
        and is_within_surplus(on_lists(state.shipments, id, key), line.ordered, order.scheme)
    })

  if state.orders.row(id) is some(order)
      and order.lines.find_where(line => identity(line.combination) == key) is some(at) {
    amounts_are_on_line(order.lines, at)
  }
}

// Adding or editing one list changes its order's total by just that list's pieces.
pub proof fn one_list_changes(was: Shipments, now: Shipments, changed: (Text, Int)) {
  require now.differs_only_at(was, changed)

  claim every id: Text {
    every key: CombinationKey {
      on_lists(now, id, key)
        == on_lists(was, id, key)
          + if id == changed.0 {
            pieces_out(now.row(changed), key) - pieces_out(was.row(changed), key)
          } else {
            0
          }
    }
  }
}
