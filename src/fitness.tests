// Shipping a list after its order's terms have changed.
import tasks
import server/scenarios { Reply }
import ./order { OrderedLine }
import ./samples { four_to_six, mixed_tens, navy, ordered, plain_scheme, size_ratio, solid_tens }
import ./scenes { Factory, expect_conflict, with_order }

with scenarios

// The first list shows these unfit cartons. Shipping it is refused, and changes nothing.
fn expect_held_back(factory: Factory, unfit: Str) {
  factory.expect_refused("unfit_cartons", () => factory.ship(1))
  shown = factory.list(1)
  expect shown.text_at("status") == "packed" and shown.json_at("unfit_cartons") == unfit
}

fn shows_none_unfit(list: Reply) -> Bool { list.json_at("unfit_cartons") == "[]" }

test "a list doesn't ship while a corrected weight puts its cartons over the limit" {
  small = ordered(100, "Navy", "S")
  with_order(plain_scheme([solid_tens]), navy(100, 100), factory => {
    factory.finish(10, "Navy", "S")
    factory.finish(20, "Navy", "M")
    packed = factory.pack()
    expect packed.int_at("cartons.1.first") == 2 and packed.int_at("cartons.1.last") == 3
    for row in 0..2 { expect packed.int_at("cartons.{row}.gross_grams") == 4800 }
    expect shows_none_unfit(packed)

    expect factory.amend([small, ordered(100, "Navy", "M", grams: 900)]).status() == 200
    expect_held_back(factory, `[{"first":2,"last":3,"gross_grams":9800,"reasons":["overweight"]}]`)
    expect factory.list(1).json_at("cartons") == packed.json_at("cartons")

    expect factory.amend([small, ordered(100, "Navy", "M", grams: 521)]).status() == 200
    expect_held_back(factory, `[{"first":2,"last":3,"gross_grams":6010,"reasons":["overweight"]}]`)

    // This makes exactly the limit.
    expect factory.amend([small, ordered(100, "Navy", "M", grams: 520)]).status() == 200
    expect shows_none_unfit(factory.list(1))
    shipped = factory.ship(1)
    expect shipped.status() == 200 and shipped.json_at("cartons") == packed.json_at("cartons")
    expect shows_none_unfit(shipped)

    expect factory.amend([small, ordered(100, "Navy", "M", grams: 900)]).status() == 200
    expect shows_none_unfit(factory.list(1))
    expect_conflict(factory.ship(1), "already_shipped")
  })
}

test "a carton of two colors doesn't ship once its order's scheme keeps them apart" {
  lines: List<OrderedLine> = [ordered(100, "Navy", "S"), ordered(100, "Red", "S")]
  var lenient = plain_scheme([mixed_tens])
  lenient.dimensions[0].may_mix = true
  with_order(lenient, lines, factory => {
    factory.finish(5, "Navy", "S")
    factory.finish(5, "Red", "S")
    expect factory.pack().int_at("totals.cartons") == 1

    strict = plain_scheme([mixed_tens])
    factory.change_scheme(Scheme { ..strict, max_gross_grams: 4900, empty_carton_grams: 1000 })
    expect shows_none_unfit(factory.list(1))
    expect factory.amend(lines.reversed(), use_current_scheme: true).status() == 200
    expect_held_back(
      factory,
      `[{"first":1,"last":1,"gross_grams":5000,"reasons":["overweight","kept_apart"]}]`,
    )

    // Within the weight limit, the colors are still enough to stop it.
    factory.change_scheme(strict)
    expect factory.amend(lines.reversed(), use_current_scheme: true).status() == 200
    expect_held_back(factory, `[{"first":1,"last":1,"gross_grams":4800,"reasons":["kept_apart"]}]`)

    canceled = factory.try_cancel(1)
    expect canceled.status() == 200 and shows_none_unfit(canceled)
  })
}

test "a changed ratio doesn't make a carton unfit" {
  lines = navy(100, 100)
  with_order(plain_scheme([four_to_six]), lines, factory => {
    factory.finish(4, "Navy", "S")
    factory.finish(6, "Navy", "M")
    expect factory.pack().status() == 201

    factory.change_scheme(plain_scheme([size_ratio("A", [(5, "S"), (5, "M")])]))
    expect factory.amend(lines, use_current_scheme: true).status() == 200
    expect shows_none_unfit(factory.list(1))
    expect factory.ship(1).status() == 200
  })
}

test "if a weight is corrected as its list ships, the list has either gone or is held back" {
  with_order(plain_scheme([solid_tens]), [ordered(100, "Navy", "S")], factory => {
    factory.finish(10, "Navy", "S")
    _ = factory.pack()
    statuses = simulate(only: [], () => tasks.map_index(2, at => match at {
      0 => factory.amend([ordered(100, "Navy", "S", grams: 900)]).status()
      else => factory.ship(1).status()
    }))

    shown = factory.list(1)
    outcome = (statuses[1], shown.text_at("status"), shown.int_at("unfit_cartons.size"))
    expect statuses[0] == 200 and outcome is (200, "shipped", 0) | (409, "packed", 1)
  })
}
