import sim
import ./draws { draw_lines, draw_scheme }
import ./order { Count, Order }
import ./packing_list { PackingList }
import ./scope { Scope }

// Finishes some more of each line. `how_many` is given the pieces that are still to be sewn.
fn sew(edit order: Order, how_many: fn(Int) -> Int) {
  order.add_counts(order.lines.map(line => Count {
    combination: line.combination,
    pieces: how_many(line.ordered - line.finished),
  }))
}

// How many cartons there are of each rule and contents.
fn tally(runs: [Run]) -> Map<(Size, List<Item>), Int> {
  var cartons = Map<(Size, List<Item>), Int>()
  for run in runs {
    cartons.get_or_insert((run.rule, run.contents), 0) += run.cartons
  }

  cartons
}

type Days = Int where 1 <= it <= 8

test "interim lists end with the cartons of one ordinary list, however the counts arrive" (
  days: Days,
) {
  var order = Order("buyer", "PO", draw_scheme(), draw_lines()), lists = List<PackingList>()
  var packed_once = copy order
  sew(edit packed_once, rest => rest)
  expected = packed_once.pack(Scope {})
  expect make_plan(order.scheme, order.lines).map(row => row.run) == expected

  interim = Scope { is_interim: true }
  for _ in 0..days {
    sew(edit order, rest => if Sim.below(3) == 0 { 0 } else { Sim.below(rest + 1) })
    lists.push(PackingList.pack(edit order, interim))
    if Sim.below(3) == 0 {
      canceled = lists.remove(Sim.below(lists.size))
      order.unpack(canceled.order.lines, canceled.runs)
    }
  }

  sew(edit order, rest => rest)
  lists.push(PackingList.pack(edit order, interim))
  expect make_plan(order.scheme, order.lines).is_empty()
  expect tally(lists.flat_map(list => list.runs)) == tally(expected)
}
