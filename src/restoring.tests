// Restoring a list that was canceled by mistake.
import tasks
import server/scenarios { Reply, kill, start }
import ./order { Count, OrderedLine }
import ./samples {
  daily_scheme, four_to_six, garment, navy, ordered, plain_scheme, size_ratio, solid_tens,
}
import ./scenes {
  Factory, cartons_of, expect_conflict, interim, leftovers_of, with_navy_order, with_order,
}
import ./scheme { Dimension, Scheme }

with scenarios

fn pack_usual_list(factory: Factory) -> Reply {
  factory.finish(9, "Navy", "S")
  factory.finish(25, "Navy", "M")
  packed = factory.pack()
  expect cartons_of(packed) == ["1-2 A: 4 Navy S, 6 Navy M", "3-3 solid: 10 Navy M"]
  packed
}

fn pack_interim_list(factory: Factory) -> Reply {
  factory.finish(9, "Navy", "S")
  factory.finish(42, "Navy", "M")
  packed = factory.pack(interim)
  expect cartons_of(packed) == ["1-2 A: 4 Navy S, 6 Navy M", "3-3 solid: 10 Navy M"]
  packed
}

fn expect_not_restored(factory: Factory, code: Str, number: Int = 1) {
  factory.expect_refused(code, () => factory.restore(number))
}

fn expect_packed_again(factory: Factory, number: Int, on: Int) {
  expect_not_restored(factory, "packed_again", number)
  expect factory.restore(number).text_at("message").contains("list {on}.")
}

test "a restored list is as it was made, counts as packed, and ships after a restart" {
  with_navy_order(factory => {
    packed = pack_usual_list(factory)
    factory.cancel(1)
    scenarios.wait(1h)
    restored = factory.restore(1)
    expect restored.status() == 200 and restored.body == packed.body
    expect factory.column("packed") == [8, 22] and cartons_of(factory.preview()) == []
    expect factory.plan() == ["0 of 3 A: 4 Navy S, 6 Navy M", "0 of 1 solid: 10 Navy M"]

    kill()
    start([])
    expect factory.show("/lists").text_at("items.0.status") == "packed"
    expect factory.ship(1).status() == 200
  })
}

test "only a canceled list is restored, and not by a supervisor" {
  with_navy_order(factory => {
    _ = pack_usual_list(factory)
    expect_not_restored(factory, "already_packed")
    expect factory.restore(2).status() == 404
    expect factory.mita.post("/orders/unknown/lists/1/restore", "").status() == 404

    factory.cancel(1)
    expect factory.rafi.post("{factory.order}/lists/1/restore", "").status() == 403
    expect factory.restore(1).status() == 200 and factory.ship(1).status() == 200
    expect_not_restored(factory, "already_shipped")
  })
}

test "a list can be restored again, and still shows the order as it was first packed" {
  with_navy_order(factory => {
    _ = pack_usual_list(factory)
    factory.cancel(1)
    factory.finish(5, "Navy", "S")
    expect leftovers_of(factory.restore(1)) == "1 Navy S, 3 Navy M"
    expect factory.column("leftover") == [6, 3]

    factory.cancel(1)
    expect factory.column("leftover") == [14, 25]
    expect factory.restore(1).status() == 200 and factory.column("leftover") == [6, 3]
  })
}

test "restoring an older list changes no other, nor the next one's numbers" {
  lines = navy(20, 50) + [ordered(20, "Red", "S"), ordered(50, "Red", "M")]
  with_order(plain_scheme([four_to_six, solid_tens]), lines, factory => {
    for color in ["Navy", "Red"] {
      factory.finish(4, color, "S")
      factory.finish(6, color, "M")
    }

    expect factory.pack("?dimension=color&value=Navy").status() == 201
    factory.cancel(1)
    red = factory.pack("?dimension=color&value=Red")
    expect cartons_of(red) == ["2-2 A: 4 Red S, 6 Red M"]

    restored = factory.restore(1)
    expect cartons_of(restored) == ["1-1 A: 4 Navy S, 6 Navy M"]
    expect restored.json_at("part") == `{"color":"Navy"}` and factory.list(2).body == red.body

    factory.finish(4, "Navy", "S")
    factory.finish(6, "Navy", "M")
    next = factory.pack()
    expect next.int_at("number") == 3 and cartons_of(next) == ["3-3 A: 4 Navy S, 6 Navy M"]
  })
}

test "a list is restored to lines that have moved, and is unfit by today's weights" {
  with_navy_order(factory => {
    _ = pack_usual_list(factory)
    factory.cancel(1)
    heavier = ordered(50, "Navy", "M", grams: 600)
    expect factory.amend([heavier, ordered(20, "Navy", "S")]).status() == 200

    restored = factory.restore(1)
    expect restored.status() == 200 and factory.column("packed") == [22, 8]
    for row in 0..2 { expect restored.int_at("cartons.{row}.gross_grams") == 4800 }
    expect restored.json_at("unfit_cartons")
      == `[{"first":3,"last":3,"gross_grams":6800,"reasons":["overweight"]}]`
    expect_conflict(factory.ship(1), "unfit_cartons")
  })
}

test "a restored interim list takes its cartons out of the plan again" {
  with_navy_order(factory => {
    _ = pack_interim_list(factory)
    factory.cancel(1)
    expect factory.restore(1).json_at("interim") == "true"
    expect factory.column("leftover") == [1, 20]
    expect_conflict(factory.pack(interim), "nothing_to_pack")
  })
}

test "a list isn't restored while its pieces are on another list, or taken back" {
  with_navy_order(factory => {
    _ = pack_usual_list(factory)
    factory.finish(7, "Navy", "M")
    expect cartons_of(factory.pack()) == ["4-4 solid: 10 Navy M"]
    factory.cancel(1)
    factory.cancel(2)
    factory.finish(-1, "Navy", "M")
    expect factory.restore(2).status() == 200
    expect_not_restored(factory, "not_left_over")

    factory.cancel(2)
    factory.finish(-10, "Navy", "M")
    expect_not_restored(factory, "not_left_over")

    factory.finish(1, "Navy", "M")
    expect factory.restore(1).status() == 200 and factory.column("leftover") == [1, 0]
  })
}

test "a dropped line stops a restore only if the list has pieces of it" {
  with_navy_order(factory => {
    expect factory.amend([ordered(5, "Red", "S")] + navy(20, 50)).status() == 200
    _ = pack_usual_list(factory)
    factory.cancel(1)
    factory.finish(-9, "Navy", "S")
    expect factory.amend([ordered(50, "Navy", "M")]).status() == 200
    expect_not_restored(factory, "not_left_over")

    expect factory.amend(navy(20, 50)).status() == 200
    factory.finish(8, "Navy", "S")
    expect factory.restore(1).status() == 200 and factory.column("packed") == [8, 22]
  })
}

test "a list isn't restored to lines that have gained a dimension" {
  with_navy_order(factory => {
    factory.finish(10, "Navy", "M")
    expect factory.pack().status() == 201
    factory.cancel(1)

    var scheme = plain_scheme([four_to_six, solid_tens]), for_oslo = ordered(50, "Navy", "M")
    scheme.dimensions.push(Dimension { name: "port" })
    for_oslo.combination["port"] = "Oslo"
    factory.change_scheme(scheme)
    expect_conflict(factory.amend([for_oslo], use_current_scheme: true), "already_finished")
    factory.finish(-10, "Navy", "M")
    expect factory.amend([for_oslo], use_current_scheme: true).status() == 200

    expect factory.count([Count { combination: for_oslo.combination, pieces: 10 }]).status() == 200
    expect_not_restored(factory, "not_left_over")
    expect cartons_of(factory.list(1)) == ["1-1 solid: 10 Navy M"]
  })
}

test "a piece that's missing is reported before an earlier line's surplus" {
  with_navy_order(factory => {
    _ = pack_usual_list(factory)
    factory.cancel(1)
    expect factory.amend(navy(7, 50)).status() == 200
    factory.finish(-4, "Navy", "M")
    expect_not_restored(factory, "not_left_over")
    factory.finish(1, "Navy", "M")
    expect_not_restored(factory, "beyond_surplus")

    expect factory.amend(navy(8, 50)).status() == 200
    expect factory.restore(1).status() == 200 and factory.column("leftover") == [1, 0]
  })
}

test "a list isn't restored beyond the surplus that its order allows today" {
  with_navy_order(factory => {
    _ = pack_usual_list(factory)
    factory.cancel(1)
    expect factory.amend(navy(20, 21)).status() == 200
    expect_not_restored(factory, "beyond_surplus")

    expect factory.amend(navy(20, 22)).status() == 200
    expect factory.restore(1).status() == 200
  })
}

test "a list that was packed again isn't restored, however many more pieces are finished" {
  with_navy_order(factory => {
    _ = pack_usual_list(factory)
    factory.cancel(1)
    expect cartons_of(factory.pack()) == ["4-5 A: 4 Navy S, 6 Navy M", "6-6 solid: 10 Navy M"]
    expect factory.ship(2).status() == 200
    expect_packed_again(factory, 1, on: 2)

    factory.finish(8, "Navy", "S")
    factory.finish(22, "Navy", "M")
    kill()
    start([])
    expect_packed_again(factory, 1, on: 2)
    expect factory.column("leftover") == [9, 25]
  })
}

// With 70 counted there are pieces for the assortments too, but the order has no room for them.
test "of two lists that clash, either is restored while the other is canceled" {
  medium = each(50, 70)
  with_navy_order(factory => {
    factory.finish(medium, "Navy", "M")
    expect cartons_of(factory.pack(interim)) == ["1-2 solid: 10 Navy M"]
    factory.cancel(1)
    expect cartons_of(factory.pack(interim)) == ["3-4 solid: 10 Navy M"]
    expect_packed_again(factory, 1, on: 2)

    factory.cancel(2)
    expect factory.restore(1).status() == 200
    expect_packed_again(factory, 2, on: 1)

    factory.cancel(1)
    expect factory.restore(2).status() == 200
    expect_packed_again(factory, 1, on: 2)
  })
}

test "a refusal names the lowest list that clashes and isn't canceled" {
  with_navy_order(factory => {
    for number in 1..=4 {
      factory.finish(10, "Navy", "M")
      expect factory.pack().int_at("number") == number
      if number == 2 { factory.cancel(1) }
    }

    expect_packed_again(factory, 1, on: 3)
    factory.cancel(3)
    expect_packed_again(factory, 1, on: 4)
    factory.cancel(4)
    expect factory.restore(1).status() == 200
  })
}

test "a list clashes with those made during each of its cancellations, and none made between" {
  with_navy_order(factory => {
    factory.finish(10, "Navy", "M")
    for number in [1, 2] {
      expect factory.pack().int_at("number") == number
      factory.cancel(number)
    }

    expect factory.restore(1).status() == 200
    factory.finish(10, "Navy", "M")
    expect factory.pack().int_at("number") == 3
    factory.cancel(1)
    factory.finish(10, "Navy", "M")
    expect factory.pack().int_at("number") == 4

    kill()
    start([])
    expect_packed_again(factory, 1, on: 4)
    expect_packed_again(factory, 2, on: 3)
    factory.cancel(4)
    expect factory.restore(1).status() == 200
  })
}

test "an interim list is restored after its order was closed with some surplus" {
  with_order(Scheme { ..daily_scheme(), over_percent: 10 }, navy(20, 30), factory => {
    factory.finish(22, "Navy", "S")
    factory.finish(33, "Navy", "M")
    expect cartons_of(factory.pack(interim)) == ["1-5 A: 4 Navy S, 6 Navy M"]
    expect cartons_of(factory.pack()) == ["6-6 mix: 2 Navy S, 3 Navy M"]
    expect factory.ship(2).status() == 200
    factory.cancel(1)

    restored = factory.restore(1)
    expect restored.status() == 200 and cartons_of(restored) == ["1-5 A: 4 Navy S, 6 Navy M"]
    expect factory.column("packed") == [22, 33] and factory.column("leftover") == [0, 0]
  })
}

test "an interim list is restored beside an ordinary one that took pieces from the plan" {
  with_navy_order(factory => {
    _ = pack_interim_list(factory)
    expect cartons_of(factory.pack()) == ["4-5 solid: 10 Navy M"]
    factory.cancel(1)
    expect factory.restore(1).status() == 200

    factory.cancel(1)
    factory.cancel(2)
    expect factory.restore(1).status() == 200 and factory.restore(2).status() == 200
    expect factory.column("packed") == [8, 42]
  })
}

test "an interim list is restored even if today's plan could use its pieces for other cartons" {
  with_navy_order(factory => {
    _ = pack_interim_list(factory)
    factory.cancel(1)
    expect factory.amend(navy(24, 56)).status() == 200
    factory.finish(-3, "Navy", "M")
    expect factory.restore(1).status() == 200 and factory.column("leftover") == [1, 17]
    expect factory.plan() == ["0 of 4 A: 4 Navy S, 6 Navy M", "0 of 1 solid: 10 Navy M"]
  })
}

test "an interim list is restored after its cartons have left the plan" {
  with_navy_order(factory => {
    _ = pack_interim_list(factory)
    factory.cancel(1)

    // The same assortment is written another way, and solid cartons of M leave the plan.
    factory.change_scheme(plain_scheme([size_ratio("B", [(6, "M"), (4, "S")]), solid_tens]))
    lines: List<OrderedLine> = [ordered(50, "Navy", "M", grams: 600), ordered(20, "Navy", "S")]
    expect factory.amend(lines, use_current_scheme: true).status() == 200
    expect factory.plan() == ["2 of 5 B: 6 Navy M, 4 Navy S"]
    expect factory.restore(1).int_at("unfit_cartons.0.first") == 3
  })
}

test "an interim list may be restored into the surplus, but not beyond it" {
  fits = each(true, false)
  scheme = Scheme { ..plain_scheme([solid_tens]), over_percent: if fits { 40 } else { 39 } }
  with_order(scheme, navy(20, 50), factory => {
    factory.finish(20, "Navy", "M")
    expect factory.pack(interim).status() == 201
    expect factory.amend(navy(20, 70)).status() == 200
    factory.finish(50, "Navy", "M")
    expect cartons_of(factory.pack(interim)) == ["3-7 solid: 10 Navy M"]
    expect factory.ship(2).status() == 200
    factory.cancel(1)
    expect factory.amend(navy(20, 50)).status() == 200
    if not fits { return expect_not_restored(factory, "beyond_surplus") }

    expect factory.restore(1).status() == 200 and factory.column("packed") == [0, 70]
  })
}

test "of people who restore, pack and take back the same pieces at once, only one gets them" {
  with_navy_order(factory => {
    _ = pack_usual_list(factory)
    factory.cancel(1)
    miscount = Count { combination: garment("Navy", "M"), pieces: -25 }
    statuses = simulate(only: [], () => tasks.map_index(4, at => match at {
      0 => factory.count([miscount]).status()
      1 => factory.pack().status()
      else => factory.restore(1).status()
    }))

    expect statuses.sorted() is [200 | 201, 409, 409, 409]
    expect factory.column("packed") == if statuses[0] == 200 { [0, 0] } else { [8, 22] }
  })
}

test "whatever fails, a restore is saved whole or not at all, and a retry gets its list" {
  set_time_limit(120s)
  with_navy_order(factory => {
    packed = pack_usual_list(factory)
    factory.cancel(1)
    retrying = factory.with_idempotency_key("restore")
    first = simulate(() => retrying.restore(1))
    is_restored = factory.list(1).body == packed.body
    expect is_restored or first.end is not :status(200)
    expect factory.column("packed") == if is_restored { [8, 22] } else { [0, 0] }

    expect retrying.restore(1).body == packed.body and factory.column("packed") == [8, 22]
  })
}
