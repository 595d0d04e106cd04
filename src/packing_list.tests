import sim
import ./draws { draw_lines, draw_scheme }
import ./model { Model }
import ./order { Count }

type Rounds = Int where 2 <= it <= 3

test "each list of an order matches the model's" (rounds: Rounds) {
  (scheme, lines) = (draw_scheme(), draw_lines())
  scheme.validate()
  var order = Order("buyer", "PO", scheme, lines), model = Model(scheme, lines)
  for _ in 0..rounds {
    counts = lines.map(line => Count { combination: line.combination, pieces: Sim.below(20) })
    model.add_counts(counts)
    order.add_counts(counts)
    model.pack_and_compare(PackingList.pack(edit order).sheet())
  }
}
