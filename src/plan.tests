import sim
import ./draws { draw_lines, draw_scheme }
import ./order { Count, Order }
import ./packing_list { PackingList }
import ./scope { Scope }

// Finishes some more of each line. `how_many` is given the pieces that are still to be sewn.
fn sew(edit order: Order, how_many: fn(Int) -> Int) {
  order.add_counts(order.lines.map(line => Count {
    combination: line.combination,
    pieces: how_many(line.ordered - line.finished),
  }))
}

// How many cartons there are of each rule and contents.
fn tally(runs: [Run]) -> Map<(Size, List<Item>), Int> {
  var cartons = Map<(Size, List<Item>), Int>()
  for run in runs {
    cartons.get_or_insert((run.rule, run.contents), 0) += run.cartons
  }

  cartons
}

// It may be tried while too many pieces are counted, which are then taken back.
fn try_restore(edit order: Order, list: PackingList) -> Bool {
  miscount = Sim.below(2) * 60
  var is_restored = true
  sew(edit order, _ => miscount)
  order.repack(list.order.lines, list.runs, list.scope) catch _ { is_restored = false }

  // If the list holds pieces that were never sewn, it has to be canceled to correct the count.
  if order.lines.any(line => line.leftover() < miscount) {
    order.unpack(list.order.lines, list.runs)
    is_restored = false
  }

  sew(edit order, _ => -miscount)
  is_restored
}

type Days = Int where 1 <= it <= 8

test "interim lists end with the cartons of one ordinary list, however the counts arrive" (
  days: Days,
) {
  var order = Order("buyer", "PO", draw_scheme(), draw_lines()), lists = List<PackingList>()
  var packed_once = copy order
  sew(edit packed_once, rest => rest)
  expected = packed_once.pack(Scope {})
  expect make_plan(order.scheme, order.lines).map(row => row.run) == expected

  interim = Scope { is_interim: true }
  var canceled_lists = List<PackingList>()
  for _ in 0..days {
    sew(edit order, rest => if Sim.below(3) == 0 { 0 } else { Sim.below(rest + 1) })
    lists.push(PackingList.pack(edit order, interim))
    if Sim.below(3) == 0 {
      canceled = lists.remove(Sim.below(lists.size))
      order.unpack(canceled.order.lines, canceled.runs)
      canceled_lists.push(canceled)
    }

    if not canceled_lists.is_empty() and Sim.below(2) == 0 {
      at = Sim.below(canceled_lists.size)
      if try_restore(edit order, canceled_lists[at]) { lists.push(canceled_lists.remove(at)) }
    }
  }

  sew(edit order, rest => rest)
  lists.push(PackingList.pack(edit order, interim))
  expect make_plan(order.scheme, order.lines).is_empty()
  expect tally(lists.flat_map(list => list.runs)) == tally(expected)
}
