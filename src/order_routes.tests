import server/scenarios
import ./samples { garment, navy_lines }
import ./scenes { Factory, order_json, with_factory }

with scenarios

test "an order shows what each combination may ship" {
  with_factory((Factory { rafi, buyer, order, .. }) => {
    shown = rafi.get(order)
    expect shown.text_at("lines.1.combination.size") == "M"
    expect shown.int_at("lines.1.fewest_allowed") == 195 and shown.int_at("lines.1.short_by") == 195
    expect shown.int_at("lines.1.most_allowed") == 206
    expect rafi.get("{buyer}/orders").int_at("items.0.ordered") == 400
  })
}

test "an order needs a merchandiser, a buyer and a new reference" {
  with_factory((Factory { mita, rafi, buyer, .. }) => {
    expect rafi.post("{buyer}/orders", order_json("PO-2", navy_lines())).status() == 403
    expect mita.post("/buyers/nobody/orders", order_json("PO-2", navy_lines())).status() == 404
    expect mita.post("{buyer}/orders", order_json("po-1", navy_lines())).text_at("error") == "taken"
  })
}

test "an order's lines have to fit the buyer's dimensions" {
  with_factory((Factory { mita, buyer, .. }) => {
    var sizeless = garment("Navy", "S")
    _ = sizeless.swap_remove("size")
    bad_lines = [(garment("Navy", "XL"), ".size"), (sizeless, ".size"), (garment("Navy", "S"), "")]
    for (combination, suffix) in bad_lines {
      var lines = navy_lines()
      lines[2].combination = combination
      refused = mita.post("{buyer}/orders", order_json("PO-2", lines))
      expect refused.status() == 400 and refused.text_at("field") == "lines[2].combination{suffix}"
    }
  })
}
