import tasks
import server/scenarios
import ./order { Count, OrderedLine }
import ./samples { navy, ordered, plain_scheme, size_ratio, solid_tens }
import ./scenes {
  cartons_of, leftovers_of, suggested_by, with_factory, with_navy_order, with_order,
}
import ./scheme { Dimension }

with scenarios

test "finished counts become numbered cartons and leftovers" {
  with_factory(factory => {
    _ = factory.enter(31, 43, 27)
    packed = factory.pack()
    expect packed.status() == 201 and packed.int_at("number") == 1
    expect packed.int_at("cartons.size") == 3
    expect packed.text_at("cartons.0.rule") == "A" and packed.int_at("cartons.0.last") == 10
    expect packed.json_at("cartons.1")
      == `{"first":11,"last":11,"rule":"solid",`
        + `"contents":[{"combination":{"color":"Navy","size":"S"},"pieces":10}],`
        + `"net_grams":4000,"gross_grams":4800}`
    expect packed.text_at("cartons.2.rule") == "rest" and packed.int_at("cartons.2.first") == 12
    expect packed.json_at("totals")
      == `{"cartons":12,"pieces":100,"net_grams":44750,"gross_grams":54350}`
    expect packed.json_at("leftovers")
      == `[{"combination":{"color":"Navy","size":"L"},"pieces":1,"beyond_surplus":0}]`
    expect packed.int_at("short.0.pieces") == 98 - 31
    expect factory.column("packed") == [31, 43, 26]
  })
}

test "a preview shows the next list, and packs nothing" {
  with_factory(factory => {
    _ = factory.enter(31, 43, 27)
    shown = factory.preview()
    expect factory.column("packed") == [0, 0, 0]
    expect factory.pack().json_at("cartons") == shown.json_at("cartons")
  })
}

test "finishing the pieces that a list asks for completes another assortment" {
  with_factory(factory => {
    _ = factory.enter(4, 5, 4)
    expect factory.pack().json_at("next_assortments")
      == `[{"rule":"A","missing":[{"combination":{"color":"Navy","size":"M"},"pieces":3}]}]`

    _ = factory.enter(0, 2, 0)
    expect factory.pack().text_at("error") == "nothing_to_pack"
    _ = factory.enter(0, 1, 0)
    expect factory.pack().text_at("cartons.0.rule") == "A"
  })
}

test "a second list numbers on from the first, and both together stay within the surplus" {
  with_factory(factory => {
    _ = factory.enter(100, 200, 100)
    first = factory.pack()
    expect factory.enter(-1, 0, 0).text_at("error") == "not_left_over"

    _ = factory.enter(20, 40, 20)
    second = factory.pack()
    expect second.int_at("cartons.0.first") == 51 and second.int_at("totals.cartons") == 1
    expect second.int_at("leftovers.0.pieces") == 18
      and second.int_at("leftovers.0.beyond_surplus") == 17
    expect second.int_at("short.size") == 0
    expect factory.pack().text_at("error") == "nothing_to_pack"

    expect factory.list(1).body == first.body
    expect factory.show("/lists").int_at("items.1.last_carton") == 51
    expect factory.list(3).status() == 404
  })
}

test "people who pack at the same time don't pack the same pieces" {
  with_factory(factory => {
    _ = factory.enter(4, 8, 4)
    statuses = simulate(only: [], () => tasks.map_index(3, _ => factory.pack().status()))
    expect statuses.sorted() == [201, 409, 409]
    expect factory.column("packed") == [4, 8, 4]
  })
}

test "a canceled list gives its pieces back once, and its numbers aren't used again" {
  with_factory(factory => {
    _ = factory.enter(4, 8, 4)
    _ = factory.pack()
    expect factory.rafi.post("{factory.order}/lists/1/cancel", "").status() == 403
    expect factory.try_cancel(1).text_at("status") == "canceled"
    expect factory.column("leftover") == [4, 8, 4]

    again = factory.pack()
    expect again.int_at("number") == 2 and again.int_at("cartons.0.first") == 3
    expect factory.try_cancel(1).text_at("error") == "already_canceled"
    expect factory.ship(1).text_at("error") == "already_canceled"
    expect factory.column("packed") == [4, 8, 4]
  })
}

test "a list that has shipped can't be canceled to make room for more" {
  with_factory(factory => {
    _ = factory.enter(4, 8, 4)
    _ = factory.pack()
    expect factory.ship(1).text_at("status") == "shipped"
    expect factory.try_cancel(1).text_at("error") == "already_shipped"
    expect factory.show("/lists").text_at("items.0.status") == "shipped"
  })
}

test "if a list is shipped and canceled at the same time, only one happens" {
  with_factory(factory => {
    _ = factory.enter(4, 8, 4)
    _ = factory.pack()
    statuses = simulate(only: [], () => tasks.map_index(2, at => match at {
      0 => factory.ship(1).status()
      else => factory.try_cancel(1).status()
    }))

    expect statuses.sorted() == [200, 409]
    expect factory.column("packed").sum() == if statuses[0] == 200 { 16 } else { 0 }
  })
}

test "an order's lists come in pages, and a `from` that no page gave returns the first" {
  with_navy_order(factory => {
    for _ in 1..=3 {
      factory.finish(10, "Navy", "M")
      expect factory.pack().status() == 201
    }

    first = factory.show("/lists?limit=2")
    expect numbers_on(first) == [1, 2]
    last = factory.show("/lists?limit=2&from={first.text_at("next")}")
    expect numbers_on(last) == [3] and last.json_at("next") == "null"
    expect numbers_on(factory.show("/lists?limit=2&from=x")) == [1, 2]
    for limit in [0, 201] { expect factory.show("/lists?limit={limit}").status() == 400 }
  })
}

fn numbers_on(page: scenarios.Reply) -> List<Int> {
  List.filled_by(page.int_at("items.size"), at => page.int_at("items.{at}.number"))
}

test "a cancel leaves the order short, but a later list doesn't show that, and still ships" {
  with_order(plain_scheme([solid_tens]), [ordered(20, "Navy", "M")], factory => {
    for _ in 1..=2 {
      factory.finish(10, "Navy", "M")
      expect factory.pack().status() == 201
    }

    factory.cancel(1)
    expect factory.list(1).json_at("short")
      == `[{"combination":{"color":"Navy","size":"M"},"pieces":10}]`
    expect factory.list(2).json_at("short") == "[]"
    expect factory.column("short_by") == [10]
    expect factory.ship(2).status() == 200
  })
}

test "a ratio's shares may each name a size and a leg length" {
  by_leg = `
    {"type": "assortment", "name": "B", "ratio": [
      {"of": {"size": "S", "leg": "30"}, "pieces": 2},
      {"of": {"size": "M", "leg": "32"}, "pieces": 3}]}
    `
  var scheme = plain_scheme([by_leg]), lines = List<OrderedLine>()
  scheme.dimensions.push(Dimension { name: "leg", may_mix: true })
  for (size, leg) in [("S", "30"), ("M", "30"), ("S", "32"), ("M", "32")] {
    var line = ordered(20, "Navy", size)
    line.combination["leg"] = leg
    lines.push(line)
  }

  with_order(scheme, lines, factory => {
    counts = lines.map(line => Count { combination: line.combination, pieces: 7 })
    expect factory.count(counts).status() == 200
    packed = factory.pack()
    expect cartons_of(packed) == ["1-2 B: 2 Navy S 30, 3 Navy M 32"]
    expect leftovers_of(packed) == "3 Navy S 30, 7 Navy M 30, 7 Navy S 32, 1 Navy M 32"
    expect suggested_by(packed) == ["B: 2 Navy M 32"]
  })
}

test "ratios that apply to no part of the order are named, by the terms that a list was packed under" {
  scheme = plain_scheme([
    size_ratio("A", [(4, "S"), (6, "m")]),
    size_ratio("B", [(5, "S"), (5, "M")]),
    size_ratio("C", [(5, "M"), (5, "L")]),
    solid_tens,
  ])
  lines = navy(100, 100) + [ordered(100, "Red", "L")]
  with_order(scheme, lines, factory => {
    expect factory.preview().json_at("unmatched_rules") == `["A","C"]`

    factory.finish(10, "Navy", "S")
    packed = factory.pack()
    expect packed.int_at("totals.cartons") == 1 and packed.text_at("cartons.0.rule") == "solid"
    expect packed.json_at("unmatched_rules") == `["A","C"]`

    expect factory.amend(lines + [ordered(100, "Navy", "L")]).status() == 200
    expect factory.preview().json_at("unmatched_rules") == `["A"]`
    expect factory.ship(1).json_at("unmatched_rules") == `["A","C"]`
  })
}
