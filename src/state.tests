// These tests break each rule in `State.rules` on purpose. The routes never do, so nothing else
// would notice if a rule were weakened or removed.
import ./order { OrderedLine }
import ./samples { garment, navy_counts, navy_lines, nordic }
import ./scope { Scope }
import ./shipment { Status }

// The first rule that refuses this role's edit, starting from an order "o" that has one packed
// list, and enough leftovers for another. Tests name the rule, so that one can't cover for another.
fn refusal(role: Role, make_edit: fn(edit State, edit Order), status: Status = :packed) -> Text? {
  var order = Order("b", "PO-1", nordic(), navy_lines()), before = State {}
  order.add_counts(navy_counts(2, 4, 2))
  before.shipments.insert(("o", 1), Shipment { ..pack(edit order), status })
  order.add_counts(navy_counts(2, 4, 2))
  before.orders.insert("o", order)

  var after = copy before, tx = saved_state.fake_tx("someone", Moment.epoch(), role.rank)
  make_edit(edit after, edit order)
  after.orders.put("o", order)
  saved_state.run_rules(before, after, edit tx)
  tx.broken_rule.map(rule => "{rule.text()}")
}

fn pack(edit order: Order) -> Shipment {
  Shipment { list: PackingList.pack(edit order, Scope {}), packed_at: Moment.epoch() }
}

fn set_status(edit state: State, status: Status) {
  expect state.shipments.update(("o", 1), shipment => { shipment.status = status })
}

fn first_shipment(state: State) -> Shipment {
  state.shipments.get(("o", 1)) else panic("it's always there")
}

type Term = quantity | weight | new_line | scheme | reference

test "only merchandisers change buyers and an order's terms" {
  (role, scheme) = (each(Role.all), nordic())
  may = role is not :supervisor
  expect refusal(role, (state, _) => state.buyers.insert("b", Buyer { name: "B", scheme }))
    == if may { none } else { "only merchandisers change buyers" }

  var lines = navy_lines(), looser = nordic(), reference: Label = "PO-1"
  match each(Term.all) {
    :quantity => lines[0].ordered += 1
    :weight => lines[0].piece_grams += 1
    :new_line => lines.push(OrderedLine { ..lines[0], combination: garment("Red", "S") })
    :scheme => looser.over_percent = 50
    :reference => reference = "PO-2"
  }

  expect refusal(role, (_, order) => { order = order.amended(reference, looser, lines) })
    == if may { none } else { "only merchandisers set an order's terms" }
}

test "a list changes only by being shipped, canceled or restored" {
  rule = "a list changes only by being shipped, canceled or restored"
  expect refusal(:admin, (state, _) => set_status(edit state, :shipped)) is none
  expect rule == refusal(:admin, (state, _) => set_status(edit state, :packed), status: :shipped)
  expect rule == refusal(:admin, (state, _) => {
    expect state.shipments.update(("o", 1), shipment => { shipment.packed_at += 1h })
  })

  expect rule == refusal(:admin, (state, _) => set_status(edit state, :canceled), status: :shipped)
  expect rule == refusal(:admin, (state, _) => set_status(edit state, :shipped), status: :canceled)

  // Packing again gives the same contents, but under another carton number.
  is_renumbered = each(false, true)
  broken = refusal(:admin, (state, order) => {
    if is_renumbered { return state.shipments.put(("o", 1), pack(edit order)) }

    list = first_shipment(state).list
    set_status(edit state, :packed)
    order.undo_unpack(list.order.lines, list.runs)
  }, status: :canceled)

  expect broken == if is_renumbered { rule } else { none }
}

test "an order's packed pieces are those on its lists" {
  rule = "an order's packed pieces are those on its lists"
  expect refusal(:supervisor, (state, order) => state.shipments.insert(("o", 2), pack(edit order)))
    is none
  expect rule
    == refusal(:admin, (state, order) => state.shipments.insert(("other", 1), pack(edit order)))
  expect rule == refusal(:admin, (_, order) => { _ = pack(edit order) })
  expect rule == refusal(:admin, (state, _) => set_status(edit state, :canceled))
  expect rule == refusal(:admin, (state, _) => set_status(edit state, :packed), status: :canceled)
}

test "an order never forgets the carton numbers that it has used" {
  // Either way, the list's pieces are unpacked. But a new order starts again at carton 1.
  is_renewed = each(false, true)
  broken = refusal(:admin, (state, order) => {
    list = first_shipment(state).list
    set_status(edit state, :canceled)
    order.unpack(list.order.lines, list.runs)
    if is_renewed { order = Order("b", "PO-1", nordic(), navy_lines()) }
  })

  expect broken
    == if is_renewed { "an order never forgets the carton numbers that it has used" } else { none }
}

test "a new list takes its order's next numbers" {
  rule = "a new list takes its order's next numbers"
  expect rule
    == refusal(:admin, (state, order) => state.shipments.insert(("o", 3), pack(edit order)))

  // The first list again has the right pieces for the second, but a carton number that's taken.
  expect rule == refusal(:admin, (state, order) => {
    _ = pack(edit order)
    state.shipments.insert(("o", 2), first_shipment(state))
  })

  // The order stays as it is, so an old list starts too early and a new one ends too late.
  is_old = each(false, true)
  expect rule == refusal(:admin, (state, order) => {
    var unsaved = copy order
    added = if is_old { first_shipment(state) } else { pack(edit unsaved) }
    state.shipments.insert(("o", 2), Shipment { ..added, status: :canceled })
  })
}
