import error
import sim
import ./draws { draw_lines, draw_scheme }
import ./lists { add_list, cancel_list, restore_list }
import ./order { Count, Order }
import ./scope { Scope }
import ./shipment { Status }
import ./state { State }

// Finishes some more of each line. `how_many` is given the pieces that are still to be sewn.
fn sew(edit order: Order, how_many: fn(Int) -> Int) {
  order.add_counts(order.lines.map(line => Count {
    combination: line.combination,
    pieces: how_many(line.ordered - line.finished),
  }))
}

// How many cartons there are of each rule and contents.
fn tally(runs: [Run]) -> Map<(Size, List<Item>), Int> {
  var cartons = Map<(Size, List<Item>), Int>()
  for run in runs {
    cartons.get_or_insert((run.rule, run.contents), 0) += run.cartons
  }

  cartons
}

fn order_in(state: State) -> Order { state.orders.get("o") else panic("it's always there") }

fn sew_in(edit state: State, how_many: fn(Int) -> Int) {
  expect state.orders.update("o", order => sew(edit order, how_many))
}

fn pack_ready(edit state: State) {
  order = order_in(state)
  if ready_cartons(order.scheme, order.lines).is_empty() { return }

  _ = add_list(edit state, "o", Scope { is_interim: true }, Moment.epoch())
}

fn draw_list(state: State, status: Status) -> Int? {
  found = state.shipments.all().to_list().filter(((_, shipment)) => shipment.status == status)
  if found.is_empty() { none } else { found[Sim.below(found.size)].0.1 }
}

// It may be tried while too many pieces are counted, which are then taken back.
fn try_restore(edit state: State, number: Int) {
  miscount = Sim.below(2) * 60
  sew_in(edit state, _ => miscount)
  restore_list(edit state, "o", number) catch error.Error { status: 409, .. } {}

  // If the list holds pieces that were never sewn, it has to be canceled to correct the count.
  if order_in(state).lines.any(line => line.leftover() < miscount) {
    cancel_list(edit state, "o", number)
  }

  sew_in(edit state, _ => -miscount)
}

type Days = Int where 1 <= it <= 8

test "interim lists end with the cartons of one ordinary list, however the counts arrive" (
  days: Days,
) {
  var order = Order("buyer", "PO", draw_scheme(), draw_lines()), state = State {}
  state.orders.put("o", order)
  plan = make_plan(order.scheme, order.lines)
  sew(edit order, rest => rest)
  expected = order.pack(Scope {})
  expect plan.map(row => row.run) == expected

  for _ in 0..days {
    sew_in(edit state, rest => if Sim.below(3) == 0 { 0 } else { Sim.below(rest + 1) })
    pack_ready(edit state)
    if Sim.below(3) == 0 and draw_list(state, :packed) is some(number) {
      cancel_list(edit state, "o", number)
    }

    if Sim.below(2) == 0 and draw_list(state, :canceled) is some(number) {
      try_restore(edit state, number)
    }
  }

  sew_in(edit state, rest => rest)
  pack_ready(edit state)
  order = order_in(state)
  expect make_plan(order.scheme, order.lines).is_empty()
  kept = state.shipments.all().values().filter(shipment => shipment.status is :packed)
  expect tally(kept.flat_map(shipment => shipment.list.runs)) == tally(expected)
}
