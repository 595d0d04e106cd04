import server/scenarios
import ./samples { daily_lines, daily_scheme }
import ./scenes { Factory, with_order }

with scenarios

fn with_finished_order(scene: fn(Factory)) {
  with_order(daily_scheme(), daily_lines("Navy"), factory => {
    factory.finish(20, "Navy", "S")
    factory.finish(53, "Navy", "M")
    scene(factory)
  })
}

fn expect_bad_request(factory: Factory, query: Str, body: Str = "") {
  Factory { rafi, order, .. } = factory
  expect rafi.call("GET", "{order}/preview{query}", body).status() == 400
  expect rafi.post("{order}/lists{query}", body).status() == 400
  expect factory.show("/lists").int_at("items.size") == 0
}

test "an unknown option or a bad value is refused, and packs nothing" {
  with_finished_order(factory => {
    for value in ["yes", "1", "0", "on", "off", "True", "", "true&interim=false", "true&limit"] {
      expect_bad_request(factory, "?interim={value}")
    }

    for query in [
      "?intrim=true", "?Interim=true", "?interim", "?=true", "??interim=true", "?interim[]=true",
    ] {
      expect_bad_request(factory, query)
    }
  })
}

test "a body that holds anything is refused, and packs nothing" {
  with_finished_order(factory => {
    for body in [`{"interim": true}`, `{"": null}`, `[{"interim": true}]`, "true", "interim=true"] {
      expect_bad_request(factory, "", body)
      expect_bad_request(factory, "?interim=true", body)
    }

    expect factory.rafi.post("{factory.order}/lists", "interim=true", :form).status() == 400
  })
}

test "a body that holds nothing is accepted, and so is interim=false" {
  with_finished_order(factory => {
    packed =
      factory.rafi.post("{factory.order}/lists?interim=false", each("", " \{ }\n", "[]", "null"))
    expect packed.status() == 201 and packed.json_at("interim") == "false"
  })
}

test "a part is refused unless its dimension is kept apart, and some line has its value" {
  with_finished_order(factory => {
    for query in [
      "dimension=size&value=S",
      "dimension=color&value=navy",
      "dimension=color&value=S",
      "dimension=port&value=Navy",
      "dimension=color",
      "value=Navy",
      "dimension=color&value=",
      "dimension=&value=",
      "dimension=color&value=Navy&value=Red",
    ] {
      expect_bad_request(factory, "?{query}")
      expect_bad_request(factory, "?interim=true&{query}")
    }
  })
}

test "a part's value may have spaces, signs and Bengali letters" {
  with_order(daily_scheme(), daily_lines("নীল & Red"), factory => {
    shown = factory.preview("?dimension=color&value=%E0%A6%A8%E0%A7%80%E0%A6%B2+%26%20Red")
    expect shown.text_at("part.color") == "নীল & Red"
  })
}
