// Tests of the whole server: who may send each request, what survives a crash, and a search for
// requests that break a rule. The last two tests find a new route by themselves.
import json
import server/access_test { Customer }
import server/request_search
import server/scenarios { Reply }
import ./samples { buyer_json, navy_lines }
import ./scenes { Factory, column, hire, order_json, signed_in, with_factory, with_server }

with scenarios

fn count_and_pack(factory: Factory) -> Reply {
  _ = factory.with_idempotency_key("count").enter(5, 8, 4)
  factory.with_idempotency_key("pack").pack()
}

test "whatever fails, a list that was sent is kept, and a retry counts and packs nothing twice" {
  set_time_limit(120s)
  with_factory(factory => {
    first = simulate(() => count_and_pack(factory))
    if first.end is :status(201) { expect factory.list(1).body == first.body }

    expect count_and_pack(factory).int_at("number") == 1
    shown = factory.show()
    expect column(shown, "finished") == [5, 8, 4] and column(shown, "packed") == [4, 8, 4]
  })
}

const navy_only_scheme = `
  {"dimensions": [{"name": "color"}, {"name": "size", "values": ["S", "M", "L"], "may_mix": true}],
  "max_gross_grams": 6000, "empty_carton_grams": 800,
  "rules": [
    {"type": "assortment", "name": "A", "ratio": [
      {"of": {"color": "Navy", "size": "S"}, "pieces": 1},
      {"of": {"color": "Navy", "size": "M"}, "pieces": 2}]},
    {"type": "single_size", "name": "solid", "max_pieces": 2}]}
  `

// Sends each route a request that works, for the next two tests to vary.
fn set_up(name: Str) -> Customer {
  (merchandiser, supervisor) =
    (hire("{name}-office", "merchandiser"), hire("{name}-floor", "supervisor"))
  buyer = "/buyers/{merchandiser.post("/buyers", buyer_json(name)).text_at("id")}"
  other_buyer = buyer_json("{name} navy", navy_only_scheme)
  other_id = merchandiser.post("/buyers", other_buyer).text_at("id")
  for form in [other_buyer, other_buyer.replace(`"scheme"`, `"version": 2, "scheme"`)] {
    expect merchandiser.put("/buyers/{other_id}", form).status() == 200
  }

  terms = order_json("PO {name}", navy_lines())
  order = "/orders/{merchandiser.post("{buyer}/orders", terms).text_at("id")}"
  factory = Factory { mita: merchandiser, rafi: supervisor, buyer, order }
  for query in ["", "?interim=true", "?dimension=color&value=Navy"] {
    expect factory.enter(31, 43, 27).status() == 200
    expect factory.pack(query).status() == 201
  }

  expect factory.ship(2).status() == 200
  factory.cancel(3)
  expect factory.restore(3).status() == 200
  factory.cancel(3)

  for is_moved in [false, true] {
    var form = json.object().put("reference", "PO {name}").put("lines", navy_lines())
    if is_moved { form = form.put("version", 2) }
    expect merchandiser.put(order, form.put("use_current_scheme", is_moved).finish()).status()
      == 200
  }

  Customer {
    people: [merchandiser, supervisor],
    staff: [signed_in("boss")],
    staff_only: ["/people/*"],
    refused: [
      (supervisor, "POST PUT /buyers/*"),
      (supervisor, "PUT /orders/:id"),
      (supervisor, "POST /orders/:id/lists/:number/cancel"),
      (supervisor, "POST /orders/:id/lists/:number/restore"),
    ],
  }
}

test "each route refuses strangers, and the roles that may not use it" {
  set_time_limit(5m)
  access_test.run(with_server, set_up, [:shared("/*")])
}

test "no sequence of requests breaks a rule" (seed: request_search.Seed) {
  set_time_limit(5m)
  request_search.run(with_server, seed, set_up)
}
