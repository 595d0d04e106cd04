import tasks
import server/scenarios
import ./samples { garment, navy_lines }
import ./scenes { Factory, column, enter, order_json, with_factory }

with scenarios

test "an order shows what each combination may ship" {
  with_factory((Factory { rafi, buyer, order, .. }) => {
    shown = rafi.get(order)
    expect shown.text_at("lines.1.combination.size") == "M"
    expect shown.int_at("lines.1.fewest_allowed") == 195 and shown.int_at("lines.1.short_by") == 195
    expect shown.int_at("lines.1.most_allowed") == 206
    expect rafi.get("{buyer}/orders").int_at("items.0.ordered") == 400
  })
}

test "an order needs a merchandiser, a buyer and a new reference" {
  with_factory((Factory { mita, rafi, buyer, .. }) => {
    expect rafi.post("{buyer}/orders", order_json("PO-2", navy_lines())).status() == 403
    expect mita.post("/buyers/nobody/orders", order_json("PO-2", navy_lines())).status() == 404
    expect mita.post("{buyer}/orders", order_json("po-1", navy_lines())).text_at("error") == "taken"
  })
}

test "an order's lines have to fit the buyer's dimensions" {
  with_factory((Factory { mita, buyer, .. }) => {
    var sizeless = garment("Navy", "S")
    _ = sizeless.swap_remove("size")
    bad_lines = [(garment("Navy", "XL"), ".size"), (sizeless, ".size"), (garment("Navy", "S"), "")]
    for (combination, suffix) in bad_lines {
      var lines = navy_lines()
      lines[2].combination = combination
      refused = mita.post("{buyer}/orders", order_json("PO-2", lines))
      expect refused.status() == 400 and refused.text_at("field") == "lines[2].combination{suffix}"
    }
  })
}

test "counts add up, and a miscount can be taken back" {
  with_factory((Factory { rafi, order, .. }) => {
    expect column(enter(rafi, order, 10, 20, 0), "finished") == [10, 20, 0]
    expect column(enter(rafi, order, 5, -20, 7), "finished") == [15, 0, 7]

    size_first = `{"counts":[{"combination":{"size":"M","color":"Navy"},"pieces":1}]}`
    expect column(rafi.post("{order}/counts", size_first), "finished") == [15, 1, 7]
    unordered = rafi.post("{order}/counts", size_first.replace("Navy", "Red"))
    expect unordered.status() == 400 and unordered.text_at("field") == "counts[0].combination"
  })
}

test "if one count is refused, none is saved" {
  with_factory((Factory { rafi, order, .. }) => {
    expect enter(rafi, order, 1, 1, 1).status() == 200
    expect enter(rafi, order, 5, 5, -2).text_at("error") == "not_left_over"
    expect enter(rafi, order, 5, 5, 100_000_000).text_at("error") == "too_many"
    expect column(rafi.get(order), "finished") == [1, 1, 1]
  })
}

test "counts that are entered at the same time are all kept" {
  with_factory((Factory { rafi, order, .. }) => {
    _ = simulate(only: [], () => tasks.map_index(3, _ => enter(rafi, order, 1, 2, 3)))
    expect column(rafi.get(order), "finished") == [3, 6, 9]
  })
}
