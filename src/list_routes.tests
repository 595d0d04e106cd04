import json
import tasks
import server/scenarios
import ./draws { Step, draw_lines, draw_list_step, draw_scheme, draw_step, turns_per_round }
import ./model { Model }
import ./order { Count, OrderedLine }
import ./plan_routes { PlanReply }
import ./samples {
  four_to_six, mixed_tens, navy, navy_counts, navy_lines, nordic, ordered, plain_scheme, size_ratio,
  solid_tens,
}
import ./scenes {
  Factory, cartons_of, column, expect_conflict, leftovers_of, suggested_by, with_factory,
  with_navy_order, with_order,
}
import ./scheme { Dimension, Scheme }
import ./scope { Scope }

with scenarios

test "finished counts become numbered cartons and leftovers" {
  with_factory(factory => {
    _ = factory.enter(31, 43, 27)
    packed = factory.pack()
    expect packed.status() == 201 and packed.int_at("number") == 1
    expect packed.int_at("cartons.size") == 3
    expect packed.text_at("cartons.0.rule") == "A" and packed.int_at("cartons.0.last") == 10
    expect packed.json_at("cartons.1")
      == `{"first":11,"last":11,"rule":"solid",`
        + `"contents":[{"combination":{"color":"Navy","size":"S"},"pieces":10}],`
        + `"net_grams":4000,"gross_grams":4800}`
    expect packed.text_at("cartons.2.rule") == "rest" and packed.int_at("cartons.2.first") == 12
    expect packed.json_at("totals")
      == `{"cartons":12,"pieces":100,"net_grams":44750,"gross_grams":54350}`
    expect packed.json_at("leftovers")
      == `[{"combination":{"color":"Navy","size":"L"},"pieces":1,"beyond_surplus":0}]`
    expect packed.int_at("short.0.pieces") == 98 - 31
    expect factory.column("packed") == [31, 43, 26]
  })
}

test "a preview shows the next list, and packs nothing" {
  with_factory(factory => {
    _ = factory.enter(31, 43, 27)
    shown = factory.preview()
    expect factory.column("packed") == [0, 0, 0]
    expect factory.pack().json_at("cartons") == shown.json_at("cartons")
  })
}

test "finishing the pieces that a list asks for completes another assortment" {
  with_factory(factory => {
    _ = factory.enter(4, 5, 4)
    expect factory.pack().json_at("next_assortments")
      == `[{"rule":"A","missing":[{"combination":{"color":"Navy","size":"M"},"pieces":3}]}]`

    _ = factory.enter(0, 2, 0)
    expect factory.pack().text_at("error") == "nothing_to_pack"
    _ = factory.enter(0, 1, 0)
    expect factory.pack().text_at("cartons.0.rule") == "A"
  })
}

test "a second list numbers on from the first, and both together stay within the surplus" {
  with_factory(factory => {
    _ = factory.enter(100, 200, 100)
    first = factory.pack()
    expect factory.enter(-1, 0, 0).text_at("error") == "not_left_over"

    _ = factory.enter(20, 40, 20)
    second = factory.pack()
    expect second.int_at("cartons.0.first") == 51 and second.int_at("totals.cartons") == 1
    expect second.int_at("leftovers.0.pieces") == 18
      and second.int_at("leftovers.0.beyond_surplus") == 17
    expect second.int_at("short.size") == 0
    expect factory.pack().text_at("error") == "nothing_to_pack"

    expect factory.list(1).body == first.body
    expect factory.show("/lists").int_at("items.1.last_carton") == 51
    expect factory.list(3).status() == 404
  })
}

test "people who pack at the same time don't pack the same pieces" {
  with_factory(factory => {
    _ = factory.enter(4, 8, 4)
    statuses = simulate(only: [], () => tasks.map_index(3, _ => factory.pack().status()))
    expect statuses.sorted() == [201, 409, 409]
    expect factory.column("packed") == [4, 8, 4]
  })
}

test "a canceled list gives its pieces back once, and its numbers aren't used again" {
  with_factory(factory => {
    _ = factory.enter(4, 8, 4)
    _ = factory.pack()
    expect factory.rafi.post("{factory.order}/lists/1/cancel", "").status() == 403
    expect factory.try_cancel(1).text_at("status") == "canceled"
    expect factory.column("leftover") == [4, 8, 4]

    again = factory.pack()
    expect again.int_at("number") == 2 and again.int_at("cartons.0.first") == 3
    expect factory.try_cancel(1).text_at("error") == "already_canceled"
    expect factory.ship(1).text_at("error") == "already_canceled"
    expect factory.column("packed") == [4, 8, 4]
  })
}

test "a list that has shipped can't be canceled to make room for more" {
  with_factory(factory => {
    _ = factory.enter(4, 8, 4)
    _ = factory.pack()
    expect factory.ship(1).text_at("status") == "shipped"
    expect factory.try_cancel(1).text_at("error") == "already_shipped"
    expect factory.show("/lists").text_at("items.0.status") == "shipped"
  })
}

test "if a list is shipped and canceled at the same time, only one happens" {
  with_factory(factory => {
    _ = factory.enter(4, 8, 4)
    _ = factory.pack()
    statuses = simulate(only: [], () => tasks.map_index(2, at => match at {
      0 => factory.ship(1).status()
      else => factory.try_cancel(1).status()
    }))

    expect statuses.sorted() == [200, 409]
    expect factory.column("packed").sum() == if statuses[0] == 200 { 16 } else { 0 }
  })
}

test "an order's lists come in pages, and a `from` that no page gave returns the first" {
  with_navy_order(factory => {
    for _ in 1..=3 {
      factory.finish(10, "Navy", "M")
      expect factory.pack().status() == 201
    }

    first = factory.show("/lists?limit=2")
    expect numbers_on(first) == [1, 2]
    last = factory.show("/lists?limit=2&from={first.text_at("next")}")
    expect numbers_on(last) == [3] and last.json_at("next") == "null"
    expect numbers_on(factory.show("/lists?limit=2&from=x")) == [1, 2]
    for limit in [0, 201] { expect factory.show("/lists?limit={limit}").status() == 400 }
  })
}

fn numbers_on(page: scenarios.Reply) -> List<Int> {
  List.filled_by(page.int_at("items.size"), at => page.int_at("items.{at}.number"))
}

test "a cancel leaves the order short, but a later list doesn't show that, and still ships" {
  with_order(plain_scheme([solid_tens]), [ordered(20, "Navy", "M")], factory => {
    for _ in 1..=2 {
      factory.finish(10, "Navy", "M")
      expect factory.pack().status() == 201
    }

    factory.cancel(1)
    expect factory.list(1).json_at("short")
      == `[{"combination":{"color":"Navy","size":"M"},"pieces":10}]`
    expect factory.list(2).json_at("short") == "[]"
    expect factory.column("short_by") == [10]
    expect factory.ship(2).status() == 200
  })
}

test "a ratio's shares may each name a size and a leg length" {
  by_leg = `
    {"type": "assortment", "name": "B", "ratio": [
      {"of": {"size": "S", "leg": "30"}, "pieces": 2},
      {"of": {"size": "M", "leg": "32"}, "pieces": 3}]}
    `
  var scheme = plain_scheme([by_leg]), lines = List<OrderedLine>()
  scheme.dimensions.push(Dimension { name: "leg", may_mix: true })
  for (size, leg) in [("S", "30"), ("M", "30"), ("S", "32"), ("M", "32")] {
    var line = ordered(20, "Navy", size)
    line.combination["leg"] = leg
    lines.push(line)
  }

  with_order(scheme, lines, factory => {
    counts = lines.map(line => Count { combination: line.combination, pieces: 7 })
    expect factory.count(counts).status() == 200
    packed = factory.pack()
    expect cartons_of(packed) == ["1-2 B: 2 Navy S 30, 3 Navy M 32"]
    expect leftovers_of(packed) == "3 Navy S 30, 7 Navy M 30, 7 Navy S 32, 1 Navy M 32"
    expect suggested_by(packed) == ["B: 2 Navy M 32"]
  })
}

// The first list shows these unfit cartons. Shipping it is refused, and changes nothing.
fn expect_held_back(factory: Factory, unfit: Str) {
  factory.expect_refused("unfit_cartons", () => factory.ship(1))
  shown = factory.list(1)
  expect shown.text_at("status") == "packed" and shown.json_at("unfit_cartons") == unfit
}

fn shows_none_unfit(list: scenarios.Reply) -> Bool { list.json_at("unfit_cartons") == "[]" }

test "a list doesn't ship while a corrected weight puts its cartons over the limit" {
  small = ordered(100, "Navy", "S")
  with_order(plain_scheme([solid_tens]), navy(100, 100), factory => {
    factory.finish(10, "Navy", "S")
    factory.finish(20, "Navy", "M")
    packed = factory.pack()
    expect packed.int_at("cartons.1.first") == 2 and packed.int_at("cartons.1.last") == 3
    for row in 0..2 { expect packed.int_at("cartons.{row}.gross_grams") == 4800 }
    expect shows_none_unfit(packed)

    expect factory.amend([small, ordered(100, "Navy", "M", grams: 900)]).status() == 200
    expect_held_back(factory, `[{"first":2,"last":3,"gross_grams":9800,"reasons":["overweight"]}]`)
    expect factory.list(1).json_at("cartons") == packed.json_at("cartons")

    expect factory.amend([small, ordered(100, "Navy", "M", grams: 521)]).status() == 200
    expect_held_back(factory, `[{"first":2,"last":3,"gross_grams":6010,"reasons":["overweight"]}]`)

    // This makes exactly the limit.
    expect factory.amend([small, ordered(100, "Navy", "M", grams: 520)]).status() == 200
    expect shows_none_unfit(factory.list(1))
    shipped = factory.ship(1)
    expect shipped.status() == 200 and shipped.json_at("cartons") == packed.json_at("cartons")
    expect shows_none_unfit(shipped)

    expect factory.amend([small, ordered(100, "Navy", "M", grams: 900)]).status() == 200
    expect shows_none_unfit(factory.list(1))
    expect_conflict(factory.ship(1), "already_shipped")
  })
}

test "a carton of two colors doesn't ship once its order's scheme keeps them apart" {
  (navy, red) = (ordered(100, "Navy", "S"), ordered(100, "Red", "S"))
  var lenient = plain_scheme([mixed_tens])
  lenient.dimensions[0].may_mix = true
  with_order(lenient, [navy, red], factory => {
    factory.finish(5, "Navy", "S")
    factory.finish(5, "Red", "S")
    expect factory.pack().int_at("totals.cartons") == 1

    strict = plain_scheme([mixed_tens])
    factory.change_scheme(Scheme { ..strict, max_gross_grams: 4900, empty_carton_grams: 1000 })
    expect shows_none_unfit(factory.list(1))
    expect factory.amend([red, navy], use_current_scheme: true).status() == 200
    expect_held_back(
      factory,
      `[{"first":1,"last":1,"gross_grams":5000,"reasons":["overweight","kept_apart"]}]`,
    )

    // Within the weight limit, the colors are still enough to stop it.
    factory.change_scheme(strict)
    expect factory.amend([red, navy], use_current_scheme: true).status() == 200
    expect_held_back(factory, `[{"first":1,"last":1,"gross_grams":4800,"reasons":["kept_apart"]}]`)

    canceled = factory.try_cancel(1)
    expect canceled.status() == 200 and shows_none_unfit(canceled)
  })
}

test "a changed ratio doesn't make a carton unfit" {
  lines = navy(100, 100)
  with_order(plain_scheme([four_to_six]), lines, factory => {
    factory.finish(4, "Navy", "S")
    factory.finish(6, "Navy", "M")
    expect factory.pack().status() == 201

    factory.change_scheme(plain_scheme([size_ratio("A", [(5, "S"), (5, "M")])]))
    expect factory.amend(lines, use_current_scheme: true).status() == 200
    expect shows_none_unfit(factory.list(1))
    expect factory.ship(1).status() == 200
  })
}

test "if a weight is corrected as its list ships, the list has either gone or is held back" {
  with_order(plain_scheme([solid_tens]), [ordered(100, "Navy", "S")], factory => {
    factory.finish(10, "Navy", "S")
    _ = factory.pack()
    statuses = simulate(only: [], () => tasks.map_index(2, at => match at {
      0 => factory.amend([ordered(100, "Navy", "S", grams: 900)]).status()
      else => factory.ship(1).status()
    }))

    shown = factory.list(1)
    outcome = (statuses[1], shown.text_at("status"), shown.int_at("unfit_cartons.size"))
    expect statuses[0] == 200 and outcome is (200, "shipped", 0) | (409, "packed", 1)
  })
}

test "ratios that apply to no part of the order are named, by the terms that a list was packed under" {
  scheme = plain_scheme([
    size_ratio("A", [(4, "S"), (6, "m")]),
    size_ratio("B", [(5, "S"), (5, "M")]),
    size_ratio("C", [(5, "M"), (5, "L")]),
    solid_tens,
  ])
  lines = navy(100, 100) + [ordered(100, "Red", "L")]
  with_order(scheme, lines, factory => {
    expect factory.preview().json_at("unmatched_rules") == `["A","C"]`

    factory.finish(10, "Navy", "S")
    packed = factory.pack()
    expect packed.int_at("totals.cartons") == 1 and packed.text_at("cartons.0.rule") == "solid"
    expect packed.json_at("unmatched_rules") == `["A","C"]`

    expect factory.amend(lines + [ordered(100, "Navy", "L")]).status() == 200
    expect factory.preview().json_at("unmatched_rules") == `["A"]`
    expect factory.ship(1).json_at("unmatched_rules") == `["A","C"]`
  })
}

fn expect_verdict(reply: scenarios.Reply, is_accepted: Bool) {
  expect reply.status() == if is_accepted { 200 } else { 409 }
}

fn query_of(scope: Scope) -> Text {
  var options = List<Text>()
  if scope.is_interim { options.push("interim=true") }
  if scope.part is some(part) {
    options.push("dimension={part.dimension}&value={part.value}")
  }

  if options.is_empty() { "" } else { "?" + options.join("&") }
}

fn take_step(factory: Factory, edit model: Model, step: Step) {
  match step {
    :count(counts) => expect_verdict(factory.count(counts), model.add_counts(counts))
    :amend(scheme, lines) => {
      factory.change_scheme(scheme)
      expect_verdict(factory.amend(lines, use_current_scheme: true), model.amend(scheme, lines))
    }
    :pack(scope) if not model.accepts(scope) => {
      query = query_of(scope)
      expect factory.preview(query).status() == 400 and factory.pack(query).status() == 400
    }
    :pack(scope) => {
      model.compare_plan(json.decode<PlanReply>(factory.show("/plan").body))
      preview = json.decode<Sheet>(factory.preview(query_of(scope)).body)
      model.pack_and_compare(preview, scope)
      packed = factory.pack(query_of(scope))
      if preview.cartons.is_empty() {
        expect packed.text_at("error") == "nothing_to_pack"
      } else {
        expect json.decode<Sheet>(packed.body) == preview
        expect packed.int_at("number") == model.lists.size
      }
    }
    :ship(at) | :cancel(at) | :restore(at) if at == model.lists.size => {
      for action in ["ship", "cancel", "restore"] {
        expect factory.mita.post("{factory.order}/lists/{at + 1}/{action}", "").status() == 404
      }
    }
    :ship(at) => expect_verdict(factory.ship(at + 1), model.ship(at))
    :cancel(at) => expect_verdict(factory.try_cancel(at + 1), model.cancel(at))
    :restore(at) => {
      reply = factory.restore(at + 1)
      refusal = model.restore(at)
      expect_verdict(reply, refusal is none)
      if refusal is some(code) { expect reply.text_at("error") == code }
      if model.packed_again_on(at) is some(other) {
        expect reply.text_at("message").contains("list {other + 1}.")
      }
    }
  }
}

type Rounds = Int where 3 <= it <= 4

test "the routes accept and refuse as the model does, and show its counts" (rounds: Rounds) {
  set_time_limit(120s)
  with_factory(factory => {
    var model = Model(nordic(), navy_lines())
    take_step(factory, edit model, :amend(draw_scheme(), draw_lines()))
    for turn in 0..rounds * turns_per_round {
      take_step(factory, edit model, draw_step(model, turn))
      shown = factory.show()
      expect column(shown, "finished") == model.finished and column(shown, "packed") == model.packed
      for at in 0..model.lists.size {
        saved = factory.list(at + 1)
        expect saved.json_at("unfit_cartons") == json.encode(model.unfit_cartons(at))
        expect saved.text_at("status") == model.lists[at].status.name
        expect json.decode<Sheet>(saved.body).cartons == model.lists[at].rows
      }
    }

    // The lists that are still packed have been through the most amendments.
    for at in 0..model.lists.size { take_step(factory, edit model, :ship(at)) }
  })
}

type Steps = Int where 30 <= it <= 50

test "lists that are often canceled and packed again are restored as the model says" (
  steps: Steps,
) {
  set_time_limit(120s)
  with_factory(factory => {
    var model = Model(nordic(), navy_lines())
    take_step(factory, edit model, :amend(draw_scheme(), draw_lines()))
    for _ in 0..steps {
      take_step(factory, edit model, draw_list_step(model))
      expect factory.column("packed") == model.packed
    }
  })
}

// The model only picks the steps here, so this doesn't share its idea of which restores are fine.
test "after any history, canceling a list and restoring it leaves the order as it was" (
  rounds: Rounds,
) {
  set_time_limit(120s)
  with_factory(factory => {
    var model = Model(nordic(), navy_lines())
    take_step(factory, edit model, :amend(draw_scheme(), draw_lines()))
    for turn in 0..rounds * turns_per_round {
      take_step(factory, edit model, draw_step(model, turn))
      take_step(factory, edit model, draw_list_step(model))
    }

    // The order is closed as README.md suggests, with more finished than was ordered.
    rest = model.lines.map(line => Count { combination: line.combination, pieces: line.ordered })
    take_step(factory, edit model, :count(rest))
    for is_interim in [true, false] { take_step(factory, edit model, :pack(Scope { is_interim })) }

    before = factory.everything_shown()
    for at, list in model.lists {
      if list.status is not :packed { continue }

      factory.cancel(at + 1)
      expect factory.restore(at + 1).status() == 200
      expect factory.everything_shown() == before
    }
  })
}
