// What's true of all the saved data, after any series of requests. A new server starts out with
// each of these, and `State.rules` has every change prove that it keeps them. None of this runs.
import ./state { State }

// No two lists of an order share a carton number, even if one was canceled.
pub spec fn has_unique_cartons(state: State) -> Bool {
  remembers_cartons(state) and every id: Text {
    every number: Int {
      every other_number: Int {
        if number != other_number
            and state.shipments.row((id, number)) is some(one)
            and state.shipments.row((id, other_number)) is some(other) {
          every carton: Int {
            not (one.list.has_carton(carton) and other.list.has_carton(carton))
          }
        }
      }
    }
  }
}

// Each list's order exists, and has moved past the list's numbers.
spec fn remembers_cartons(state: State) -> Bool {
  every id: Text {
    every number: Int {
      if state.shipments.row((id, number)) is some(shipment) {
        state.orders.row(id) is some(order) and every carton: Int {
          if shipment.list.has_carton(carton) { carton <= order.last_carton }
        }
      }
    }
  }
}

pub proof fn new_state_is_valid() { claim has_unique_cartons(State {}) }
