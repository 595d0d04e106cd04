// Interim lists, and lists for one part of an order.
import sim
import tasks
import server/scenarios { kill, start }
import ./draws { draw_lines, draw_scheme }
import ./order { Count, Order }
import ./packing_list { Quantity, next_sheet }
import ./samples { daily_lines, daily_scheme, four_to_six, ordered, plain_scheme, size_ratio }
import ./scenes {
  Factory, cartons_of, expect_conflict, interim, leftovers_of, suggested_by, with_order,
}

with scenarios

test "an interim list leaves the pieces that tomorrow's assortments need" {
  with_order(daily_scheme(), daily_lines("Navy"), factory => {
    factory.finish(25, "Navy", "M")
    expect cartons_of(factory.preview()) == ["1-2 solid: 10 Navy M", "3-3 mix: 5 Navy M"]
    expect_conflict(factory.pack(interim), "nothing_to_pack")
    expect suggested_by(factory.preview(interim)) == ["A: 4 Navy S"]

    factory.finish(9, "Navy", "S")
    factory.finish(17, "Navy", "M")
    first = factory.pack(interim)
    expect cartons_of(first) == ["1-2 A: 4 Navy S, 6 Navy M", "3-3 solid: 10 Navy M"]
    expect first.json_at("interim") == "true" and first.json_at("part") == "null"
    expect leftovers_of(first) == "1 Navy S, 20 Navy M" and suggested_by(first) == ["A: 3 Navy S"]
    expect factory.plan()
      == ["0 of 3 A: 4 Navy S, 6 Navy M", "0 of 1 solid: 10 Navy M", "0 of 1 mix: 3 Navy M"]

    factory.finish(11, "Navy", "S")
    factory.finish(11, "Navy", "M")
    expect cartons_of(factory.pack(interim))
      == ["4-6 A: 4 Navy S, 6 Navy M", "7-7 solid: 10 Navy M", "8-8 mix: 3 Navy M"]
    expect factory.plan() == []
  })
}

test "the surplus waits for an ordinary list, and the plan follows a cancellation" {
  with_order(Scheme { ..daily_scheme(), over_percent: 10 }, daily_lines("Navy"), factory => {
    factory.finish(22, "Navy", "S")
    factory.finish(58, "Navy", "M")
    expect cartons_of(factory.pack(interim))
      == ["1-5 A: 4 Navy S, 6 Navy M", "6-7 solid: 10 Navy M", "8-8 mix: 3 Navy M"]
    expect factory.pack(interim).status() == 409

    closing = factory.pack()
    expect cartons_of(closing) == ["9-9 mix: 2 Navy S, 5 Navy M"]
    expect closing.json_at("interim") == "false"
    expect factory.preview().json_at("part") == "null"
    expect factory.show("/lists").json_at("items.1.part") == "null"

    factory.cancel(1)
    expect factory.plan() == [
      "4 of 4 A: 4 Navy S, 6 Navy M",
      "2 of 2 solid: 10 Navy M",
      "1 of 1 mix: 2 Navy S, 4 Navy M",
    ]
  })
}

test "an assortment isn't suggested while an earlier row would be dealt its missing pieces" {
  scheme = plain_scheme([four_to_six, size_ratio("B", [(5, "M"), (5, "L")])])
  with_order(
    scheme,
    [ordered(8, "Navy", "S"), ordered(22, "Navy", "M"), ordered(10, "Navy", "L")],
    factory => {
      factory.finish(10, "Navy", "M")
      factory.finish(10, "Navy", "L")
      early = factory.preview(interim)
      expect cartons_of(early) == [] and suggested_by(early) == ["A: 4 Navy S"]

      factory.finish(5, "Navy", "M")
      later = factory.preview(interim)
      expect cartons_of(later) == [] and suggested_by(later) == ["B: 2 Navy M", "A: 4 Navy S"]

      factory.finish(2, "Navy", "M")
      expect cartons_of(factory.pack(interim)) == ["1-1 B: 5 Navy M, 5 Navy L"]
    },
  )
}

test "suggestions that lack as many pieces go in the plan's order" {
  with_order(daily_scheme(), daily_lines("Red") + daily_lines("Navy"), factory => {
    expect suggested_by(factory.preview(interim))
      == ["A: 4 Red S, 6 Red M", "A: 4 Navy S, 6 Navy M"]
    factory.finish(1, "Navy", "M")
    expect suggested_by(factory.preview(interim))
      == ["A: 4 Navy S, 5 Navy M", "A: 4 Red S, 6 Red M"]
  })
}

test "the plan follows an amendment, and a saved interim list doesn't" {
  with_order(daily_scheme(), daily_lines("Navy"), factory => {
    factory.finish(9, "Navy", "S")
    factory.finish(42, "Navy", "M")
    expect factory.pack(interim).status() == 201

    heavier = ordered(53, "Navy", "M", grams: 700)
    expect factory.amend([ordered(20, "Navy", "S"), heavier]).status() == 200
    expect factory.plan() == [
      "0 of 1 solid: 10 Navy S",
      "0 of 1 mix: 2 Navy S, 6 Navy M",
      "2 of 3 mix: 7 Navy M",
      "0 of 1 mix: 4 Navy M",
    ]
    expect suggested_by(factory.list(1)) == ["A: 3 Navy S"]
    expect_conflict(factory.ship(1), "unfit_cartons")
  })
}

const red = "?dimension=color&value=Red"

fn with_two_colors(scene: fn(Factory)) {
  with_order(daily_scheme(), daily_lines("Navy") + daily_lines("Red"), factory => {
    factory.finish(8, "Navy", "S")
    factory.finish(12, "Navy", "M")
    factory.finish(4, "Red", "S")
    factory.finish(19, "Red", "M")
    scene(factory)
  })
}

test "each color is packed by itself, and the lists remember which after a restart" {
  with_two_colors(factory => {
    first = factory.pack(red)
    expect cartons_of(first)
      == ["1-1 A: 4 Red S, 6 Red M", "2-2 solid: 10 Red M", "3-3 mix: 3 Red M"]
    expect leftovers_of(first) == "8 Navy S, 12 Navy M" and first.int_at("short.size") == 4
    expect suggested_by(first) == ["A: 4 Red S, 6 Red M"]

    second = factory.pack("?interim=true&dimension=color&value=Navy")
    expect cartons_of(second) == ["4-5 A: 4 Navy S, 6 Navy M"]

    kill()
    start([])
    lists = factory.show("/lists")
    expect lists.json_at("items.0.interim") == "false"
      and lists.json_at("items.1.interim") == "true"
    expect lists.json_at("items.0.part") == `{"color":"Red"}`
    expect lists.json_at("items.1.part") == `{"color":"Navy"}`
    expect factory.list(1).body == first.body
    expect factory.list(2).body == second.body
  })
}

test "people who pack in different ways at the same time don't pack the same pieces" {
  with_two_colors(factory => {
    queries = [red, red, "?interim=true&dimension=color&value=Navy"]
    statuses =
      simulate(only: [], () => tasks.map_index(3, at => factory.pack(queries[at]).status()))
    expect statuses is [201, 409, 201] | [409, 201, 201]
    expect factory.column("packed") == [8, 12, 4, 19]
    expect factory.show("/lists").int_at("items.1.last_carton") == 5
  })
}

test "a part goes by the order's own scheme, but a retry gets its first reply" {
  with_two_colors(factory => {
    var lenient = daily_scheme()
    lenient.dimensions[0].may_mix = true
    factory.change_scheme(lenient)
    retrying = factory.with_idempotency_key("red")
    first = retrying.pack(red)
    expect first.status() == 201

    lines = daily_lines("Navy") + daily_lines("Red")
    expect factory.amend(lines, use_current_scheme: true).status() == 200
    expect factory.pack(red).status() == 400 and retrying.pack(red).body == first.body
    expect factory.list(1).body == first.body
  })
}

// The model leaves open the order of one rule's rows, so this compares with the program's own list.
test "a part has the whole list's cartons and suggestions for it, in the same order" (
  is_interim: Bool,
) {
  var scheme = draw_scheme()
  scheme.dimensions[2].may_mix = false
  var order = Order("buyer", "PO", scheme, draw_lines())
  order.add_counts(order.lines.map(line => Count {
    combination: line.combination,
    pieces: Sim.below(40),
  }))

  whole = next_sheet(order, Scope { is_interim })
  oslo = next_sheet(order, Scope { is_interim, part: Part { dimension: "port", value: "Oslo" } })
  rows = whole.cartons.filter(row => goes_to_oslo(row.contents))
  expect oslo.cartons.map(row => (row.rule, row.contents, row.last - row.first))
    == rows.map(row => (row.rule, row.contents, row.last - row.first))
  expect oslo.next_assortments == whole.next_assortments.filter(each => goes_to_oslo(each.missing))
}

fn goes_to_oslo(pieces: [Quantity]) -> Bool {
  pieces.any(each => each.combination.get("port") == "Oslo")
}
