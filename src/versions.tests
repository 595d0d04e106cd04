// Changing an order or a buyer that someone else has changed since it was read.
import json
import sim
import tasks
import server/scenarios { Reply, kill, start }
import ./line { PieceGrams }
import ./order { OrderedLine }
import ./samples { buyer_json, navy, nordic_scheme, ordered, plain_scheme, solid_tens }
import ./scenes { Factory, expect_conflict, order_json, with_order }
import ./scheme { Grams, Scheme }

with scenarios

fn with_solid_order(scene: fn(Factory)) {
  with_order(plain_scheme([solid_tens]), navy(20, 20), scene)
}

// `version` is JSON, so that it can be of any type. It's left out if it's empty.
fn with_version(form: Str, version: Str) -> Text {
  if version.is_empty() { form } else { "\{\"version\": {version}, {form[1..]}" }
}

fn amend(
  factory: Factory,
  version: Str,
  lines: List<OrderedLine>,
  reference: Str = "PO-1",
) -> Reply {
  factory.mita.put(factory.order, with_version(order_json(reference, lines), version))
}

fn change_buyer(factory: Factory, version: Str, name: Str, max_gross_grams: Grams) -> Reply {
  scheme = Scheme { ..plain_scheme([solid_tens]), max_gross_grams }
  factory.mita.put(factory.buyer, with_version(buyer_json(name, json.encode(scheme)), version))
}

fn version_of(reply: Reply) -> Int {
  expect reply.status() == 200
  reply.int_at("version")
}

test "an amendment from an older copy of the order doesn't undo a corrected weight" {
  with_solid_order(factory => {
    factory.finish(10, "Navy", "S")
    expect factory.pack().status() == 201
    expect version_of(factory.show()) == 1
    expect version_of(amend(factory, "1", navy(20, 20, small_grams: 900))) == 2
    expect_conflict(amend(factory, "1", navy(20, 30)), "stale_version")
    expect_conflict(factory.ship(1), "unfit_cartons")

    kill()
    start([])
    expect version_of(amend(factory, "2", navy(20, 30, small_grams: 900))) == 3
    expect version_of(amend(factory, "", navy(20, 30, small_grams: 900))) == 4
  })
}

test "a change from an older copy of a buyer doesn't undo a lowered limit" {
  with_solid_order(factory => {
    expect version_of(factory.rafi.get(factory.buyer)) == 1
    expect version_of(change_buyer(factory, "1", "Nordic", 5000)) == 2
    for stale in ["1", "3"] {
      expect_conflict(change_buyer(factory, stale, "Norse", 6000), "stale_version")
    }

    for bad in ["0", `"x"`] {
      expect change_buyer(factory, bad, "Norse", 6000).status() == 400
    }

    expect factory.rafi.get(factory.buyer).int_at("scheme.max_gross_grams") == 5000
    expect version_of(factory.show()) == 1
  })
}

test "a stale version comes before any other conflict, and a refused change adds no version" {
  with_solid_order(factory => {
    Factory { mita, buyer, order, .. } = factory
    expect mita.post("/buyers", buyer_json("Alpine")).int_at("version") == 1
    expect mita.post("{buyer}/orders", order_json("PO-2", navy(20, 20))).int_at("version") == 1
    count = `{"counts": [{"combination": {"color": "Navy", "size": "S"}, "pieces": 10}]}`
    expect version_of(mita.post("{order}/counts", count)) == 1 and factory.pack().status() == 201

    for version in ["2", "1"] {
      refusals = [
        (change_buyer(factory, version, "Alpine", 6000), "taken"),
        (amend(factory, version, navy(20, 20), reference: "PO-2"), "taken"),
        (amend(factory, version, [ordered(20, "Navy", "M")]), "already_finished"),
        (amend(factory, version, [ordered(9, "Navy", "S")]), "already_packed"),
      ]

      for (reply, code) in refusals {
        expect_conflict(reply, if version == "1" { code } else { "stale_version" })
      }
    }

    expect version_of(mita.get(buyer)) == 1 and version_of(mita.get(order)) == 1
  })
}

test "a stale version comes before a line that doesn't fit the dimensions" {
  with_solid_order(factory => {
    expect version_of(amend(factory, "", navy(20, 20))) == 2
    var sizeless = ordered(20, "Navy", "S")
    _ = sizeless.combination.swap_remove("size")
    expect_conflict(amend(factory, "1", [sizeless]), "stale_version")
    expect amend(factory, "2", [sizeless]).status() == 400
    expect version_of(factory.show()) == 2
  })
}

test "a null is still taken inside a changed scheme" {
  with_solid_order(factory => {
    scheme = nordic_scheme
      .replace(`"min_pieces": 8`, `"min_pieces": null`)
      .replace(`["S", "M", "L"]`, "null")
    expect version_of(factory.mita.put(factory.buyer, buyer_json("Nordic", scheme))) == 2
  })
}

type Edited = order | buyer

fn Edited.shown(self, factory: Factory) -> Reply {
  factory.rafi.get(if self is :order { factory.order } else { factory.buyer })
}

// Sets a weight, which `grams` reads back.
fn Edited.put(self, factory: Factory, version: Str, grams: PieceGrams) -> Reply {
  match self {
    :order => amend(factory, version, navy(20, 20, small_grams: grams))
    :buyer => change_buyer(factory, version, "Nordic", 6000 + grams)
  }
}

fn Edited.grams(self, shown: Reply) -> Int {
  match self {
    :order => shown.int_at("lines.0.piece_grams")
    :buyer => shown.int_at("scheme.max_gross_grams") - 6000
  }
}

test "a version that isn't a whole number of 1 or more is refused" {
  edited = each(Edited.all)
  with_solid_order(factory => {
    for bad in ["0", "-1", "1.5", `"1"`, "true", "null", "[1]"] {
      refused = edited.put(factory, bad, 900)
      expect refused.status() == 400 and refused.text_at("field") == "version"
    }

    expect version_of(edited.shown(factory)) == 1
  })
}

// Any of the writes that aren't a PUT, which may be refused.
fn work_on_floor(factory: Factory) {
  match sim.one_of(["count", "pack", "ship", "cancel", "restore"]) {
    "count" => factory.finish(10, "Navy", "S")
    "pack" => _ = factory.pack()
    action => _ = factory.mita.post("{factory.order}/lists/{1 + Sim.below(2)}/{action}", "")
  }
}

type Steps = Int where 20 <= it <= 40

test "a change is saved exactly when no other was saved since its copy was read" (steps: Steps) {
  set_time_limit(120s)
  with_solid_order(factory => {
    // For the order and the buyer: the changes saved, and how many each of two people has seen.
    var saved = [0, 0], seen = [[0, 0], [0, 0]]
    for step in 1..=steps {
      (edited, person) = (sim.one_of(Edited.all), Sim.below(2))
      (at, before) = (Int(edited), edited.shown(factory))
      match Sim.below(6) {
        0 | 1 => work_on_floor(factory)
        2 => seen[at][person] = saved[at]
        else => {
          is_blind = Sim.below(4) == 0
          version = if is_blind { "" } else { "{seen[at][person] + 1}" }
          reply = edited.put(factory, version, step)
          if is_blind or seen[at][person] == saved[at] {
            saved[at] += 1
            seen[at][person] = saved[at]
            expect edited.grams(reply) == step and edited.shown(factory).body == reply.body
          } else {
            expect_conflict(reply, "stale_version")
            expect edited.shown(factory).body == before.body
          }
        }
      }

      for each in Edited.all {
        expect version_of(each.shown(factory)) == saved[Int(each)] + 1
      }
    }
  })
}

test "of people who change the same version at once, just one is saved" {
  edited = each(Edited.all)
  with_solid_order(factory => {
    statuses =
      simulate(only: [], () => tasks.map_index(3, at => edited.put(factory, "1", 1 + at).status()))
    expect statuses.sorted() == [200, 409, 409]

    shown = edited.shown(factory)
    expect version_of(shown) == 2 and statuses[edited.grams(shown) - 1] == 200
  })
}
