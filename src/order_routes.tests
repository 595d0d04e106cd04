import tasks
import server/scenarios
import ./samples { buyer_json, garment, navy, navy_lines, nordic_scheme }
import ./scenes { Factory, column, order_json, with_factory, with_navy_order }

with scenarios

test "an order shows what each combination may ship" {
  with_factory(factory => {
    shown = factory.show()
    expect shown.text_at("lines.1.combination.size") == "M"
    expect shown.int_at("lines.1.fewest_allowed") == 195 and shown.int_at("lines.1.short_by") == 195
    expect shown.int_at("lines.1.most_allowed") == 206
    expect factory.rafi.get("{factory.buyer}/orders").int_at("items.0.ordered") == 400
  })
}

test "a buyer's orders are listed by reference, with their totals" {
  with_navy_order(factory => {
    Factory { mita, rafi, buyer, .. } = factory
    factory.finish(9, "Navy", "S")
    factory.finish(25, "Navy", "M")
    expect factory.pack().status() == 201
    terms = order_json("PO-0", navy(20, 50))
    expect mita.post("{buyer}/orders", terms).status() == 201

    listed = json.decode<Listing<OrderSummary>>(rafi.get("{buyer}/orders").body).items
    expect listed.map(each => (each.reference, each.ordered, each.finished, each.packed))
      == [("PO-0", 70, 0, 0), ("PO-1", 70, 34, 30)]
  })
}

test "an order needs a merchandiser, a buyer and a new reference" {
  with_factory((Factory { mita, rafi, buyer, .. }) => {
    expect rafi.post("{buyer}/orders", order_json("PO-2", navy_lines())).status() == 403
    expect mita.post("/buyers/nobody/orders", order_json("PO-2", navy_lines())).status() == 404
    expect mita.post("{buyer}/orders", order_json("po-1", navy_lines())).text_at("error") == "taken"
  })
}

test "an order's lines have to fit the buyer's dimensions" {
  with_factory((Factory { mita, buyer, .. }) => {
    var sizeless = garment("Navy", "S")
    _ = sizeless.swap_remove("size")
    bad_lines = [(garment("Navy", "XL"), ".size"), (sizeless, ".size"), (garment("Navy", "S"), "")]
    for (combination, suffix) in bad_lines {
      var lines = navy_lines()
      lines[2].combination = combination
      refused = mita.post("{buyer}/orders", order_json("PO-2", lines))
      expect refused.status() == 400 and refused.text_at("field") == "lines[2].combination{suffix}"
    }
  })
}

test "counts add up, and a miscount can be taken back" {
  with_factory(factory => {
    Factory { rafi, order, .. } = factory
    expect column(factory.enter(10, 20, 0), "finished") == [10, 20, 0]
    expect column(factory.enter(5, -20, 7), "finished") == [15, 0, 7]

    size_first = `{"counts":[{"combination":{"size":"M","color":"Navy"},"pieces":1}]}`
    expect column(rafi.post("{order}/counts", size_first), "finished") == [15, 1, 7]
    unordered = rafi.post("{order}/counts", size_first.replace("Navy", "Red"))
    expect unordered.status() == 400 and unordered.text_at("field") == "counts[0].combination"
  })
}

test "if one count is refused, none is saved" {
  with_factory(factory => {
    expect factory.enter(1, 1, 1).status() == 200
    expect factory.enter(5, 5, -2).text_at("error") == "not_left_over"
    expect factory.enter(5, 5, 100_000_000).text_at("error") == "too_many"
    expect factory.column("finished") == [1, 1, 1]
  })
}

test "counts that are entered at the same time are all kept" {
  with_factory(factory => {
    _ = simulate(only: [], () => tasks.map_index(3, _ => factory.enter(1, 2, 3)))
    expect factory.column("finished") == [3, 6, 9]
  })
}

test "an amendment keeps the counts and the lists, even if it moves the lines" {
  with_factory(factory => {
    _ = factory.enter(13, 4, 2)
    packed = factory.pack()
    var lines = navy_lines().reversed()
    lines[0].piece_grams = 900
    amended = factory.mita.put(factory.order, order_json("PO-1a", lines))
    expect column(amended, "finished") == [2, 4, 13] and column(amended, "packed") == [2, 4, 12]
    expect factory.list(1).body == packed.body

    factory.cancel(1)
    expect factory.column("leftover") == [2, 4, 13]
    expect factory.pack().int_at("cartons.0.first") == 3
  })
}

test "an amendment can't drop finished pieces, or put packed ones over the surplus" {
  with_factory(factory => {
    Factory { mita, rafi, order, .. } = factory
    _ = factory.enter(0, 0, 40)
    _ = factory.pack()
    var lines = navy_lines()
    var large = lines.split_off(2)
    expect mita.put(order, order_json("PO-1", lines)).text_at("error") == "already_finished"

    large[0].ordered = 38
    expect mita.put(order, order_json("PO-1", large)).text_at("error") == "already_packed"
    large[0].ordered = 39
    expect rafi.put(order, order_json("PO-1", large)).status() == 403
    expect column(mita.put(order, order_json("PO-1", large)), "most_allowed") == [40]
  })
}

test "an order keeps its scheme until a merchandiser moves it to the current one" {
  with_factory((Factory { mita, buyer, order, .. }) => {
    stricter = nordic_scheme.replace(`"over_percent": 3`, `"over_percent": 0`)
    expect mita.put(buyer, buyer_json("Nordic", stricter)).status() == 200
    for (is_moved, most) in [(false, 103), (true, 100)] {
      form = json.object().put("reference", "PO-1").put("lines", navy_lines())
      amended = mita.put(order, form.put("use_current_scheme", is_moved).finish())
      expect amended.int_at("lines.0.most_allowed") == most
    }
  })
}
