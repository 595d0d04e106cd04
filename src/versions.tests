// Changing an order or a buyer that someone else has changed since it was read.
import json
import server/scenarios { Reply, kill, start }
import ./line { PieceGrams, Pieces }
import ./order { OrderedLine }
import ./samples { buyer_json, ordered, plain_scheme, solid_tens }
import ./scenes { Factory, order_json, with_order }
import ./scheme { Grams, Scheme }

with scenarios

fn navy(medium: Pieces = 20, small_grams: PieceGrams = 400) -> List<OrderedLine> {
  [ordered(20, "Navy", "S", grams: small_grams), ordered(medium, "Navy", "M")]
}

fn with_solid_order(scene: fn(Factory)) { with_order(plain_scheme([solid_tens]), navy(), scene) }

// `version` is JSON, so that it can be of any type. It's left out if it's empty.
fn with_version(form: Str, version: Str) -> Text {
  if version.is_empty() { form } else { "\{\"version\": {version}, {form[1..]}" }
}

fn amend(
  factory: Factory,
  version: Str,
  lines: List<OrderedLine>,
  reference: Str = "PO-1",
) -> Reply {
  factory.mita.put(factory.order, with_version(order_json(reference, lines), version))
}

fn change_buyer(factory: Factory, version: Str, name: Str, max_gross_grams: Grams) -> Reply {
  scheme = Scheme { ..plain_scheme([solid_tens]), max_gross_grams }
  factory.mita.put(factory.buyer, with_version(buyer_json(name, json.encode(scheme)), version))
}

fn version_of(reply: Reply) -> Int {
  expect reply.status() == 200
  reply.int_at("version")
}

fn is_conflict(reply: Reply, code: Str) -> Bool {
  reply.status() == 409 and reply.text_at("error") == code
}

test "an amendment from an older copy of the order doesn't undo a corrected weight" {
  with_solid_order(factory => {
    factory.finish(10, "Navy", "S")
    expect factory.pack().status() == 201
    expect version_of(factory.rafi.get(factory.order)) == 1
    expect version_of(amend(factory, "1", navy(small_grams: 900))) == 2
    expect is_conflict(amend(factory, "1", navy(30)), "stale_version")
    expect is_conflict(factory.ship(1), "unfit_cartons")

    kill()
    start([])
    expect version_of(amend(factory, "2", navy(30, small_grams: 900))) == 3
    expect version_of(amend(factory, "", navy(30, small_grams: 900))) == 4
  })
}

test "a change from an older copy of a buyer doesn't undo a lowered limit" {
  with_solid_order(factory => {
    expect version_of(factory.rafi.get(factory.buyer)) == 1
    expect version_of(change_buyer(factory, "1", "Nordic", 5000)) == 2
    for stale in ["1", "3"] {
      expect is_conflict(change_buyer(factory, stale, "Norse", 6000), "stale_version")
    }

    for bad in ["0", `"x"`] {
      expect change_buyer(factory, bad, "Norse", 6000).status() == 400
    }

    expect factory.rafi.get(factory.buyer).int_at("scheme.max_gross_grams") == 5000
    expect version_of(factory.rafi.get(factory.order)) == 1
  })
}
