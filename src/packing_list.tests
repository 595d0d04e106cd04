import ./draws { draw_lines, draw_scheme, draw_step, turns_per_round }
import ./fitness { unfit_cartons }
import ./model { Model }
import ./order { OrderedLine }
import ./plan_routes { PlanReply }
import ./samples { mixed_tens, navy_counts, ordered, plain_scheme }

type Rounds = Int where 2 <= it <= 4

test "an order matches the model, however it's counted, amended, packed, canceled and restored" (
  rounds: Rounds,
) {
  var model = Model(draw_scheme(), draw_lines())
  model.scheme.validate()
  var order = Order("buyer", "PO", model.scheme, model.lines), lists = List<PackingList>()
  for turn in 0..rounds * turns_per_round {
    match draw_step(model, turn) {
      :count(counts) => if model.add_counts(counts) {
        order.add_counts(counts)
      } else {
        var discarded = copy order
        expect discarded.add_counts(counts) fails _
      }
      :amend(scheme, lines) => if model.amend(scheme, lines) {
        order = order.amended("PO", scheme, lines)
      } else {
        expect order.amended("PO", scheme, lines) fails _
      }
      :pack(scope) if not model.accepts(scope) => {
        expect scope.validate(order.scheme, order.lines) fails _
      }
      :pack(scope) => {
        scope.validate(order.scheme, order.lines)
        model.compare_plan(PlanReply.of(order))
        list = PackingList.pack(edit order, scope)
        model.pack_and_compare(list.sheet(), scope)
        if not list.runs.is_empty() { lists.push(list) }
      }
      :ship(at) => _ = model.ship(at)
      :cancel(at) => if model.cancel(at) { order.unpack(lists[at].order.lines, lists[at].runs) }
      // An Order doesn't know its lists, so histories.tests has these two refusals.
      :restore(at) if model.lists.get(at)?.status != :canceled => {}
      :restore(at) if model.packed_again_on(at) is not none => {}
      :restore(at) => if model.restore(at) is none {
        order.undo_unpack(lists[at].order.lines, lists[at].runs)
      } else {
        expect order.undo_unpack(lists[at].order.lines, lists[at].runs) fails _
      }
    }

    expect order.lines.map(line => Int(line.finished)) == model.finished
    expect order.lines.map(line => Int(line.packed)) == model.packed
    for at, list in lists {
      if model.lists[at].status is not :packed { continue }

      expect unfit_cartons(list, order) == model.unfit_cartons(at)
    }
  }
}

// The large piece fits no carton until the lighter small ones are finished.
test "a mixed rule isn't called overweight while the lightest leftovers would fill its carton" {
  lines: List<OrderedLine> = [
    ordered(5, "Navy", "S", grams: 100),
    ordered(100, "Navy", "M"),
    ordered(100, "Navy", "L", grams: 2500),
  ]
  var model = Model(plain_scheme([mixed_tens]), lines)
  var order = Order("buyer", "PO", model.scheme, lines)
  (medium, interim) = (each(9, 10), Scope { is_interim: true })
  order.add_counts(navy_counts(0, medium, 1))
  expect model.add_counts(navy_counts(0, medium, 1))

  sheet = next_sheet(order, interim)
  expect sheet.overweight_rules.has("mix") == (medium == 9)
  model.pack_and_compare(sheet, interim)
}
