import ./samples { navy_counts, navy_lines, nordic }
import ./shipment_v1 { ShipmentV1 }

test "a list that an earlier build left canceled clashes with each later one, but no earlier one" {
  var state = State {}
  state.orders.put("o", Order("b", "PO-1", nordic(), navy_lines()))
  for _ in 1..=3 {
    expect state.orders.update("o", order => order.add_counts(navy_counts(2, 4, 2)))
    _ = add_list(edit state, "o", Scope {}, Moment.epoch())
  }

  // That build saved only these three fields.
  cancel_list(edit state, "o", 2)
  was = find_with_status(state, "o", 2, :canceled)
  saved = ShipmentV1 { list: was.list, packed_at: was.packed_at, status: :canceled }
  state.shipments.put(("o", 2), saved.upgraded())
  expect restore_list(edit state, "o", 2) fails error.Error { status: 409, .. }

  cancel_list(edit state, "o", 3)
  restore_list(edit state, "o", 2)
  expect restore_list(edit state, "o", 3) fails error.Error { status: 409, .. }

  // A list that's made after the restore doesn't clash with it.
  _ = add_list(edit state, "o", Scope {}, Moment.epoch())
  cancel_list(edit state, "o", 2)
  restore_list(edit state, "o", 2)
  expect state.shipments.get(("o", 2))?.status == :packed
}
