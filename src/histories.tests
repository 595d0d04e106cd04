// Takes drawn histories of an order through the routes, beside the slow model.
import json
import server/scenarios { Reply }
import ./draws { Step, draw_lines, draw_list_step, draw_scheme, draw_step, turns_per_round }
import ./model { Model }
import ./order { Count }
import ./packing_list { Sheet }
import ./plan_routes { PlanReply }
import ./samples { navy_lines, nordic }
import ./scenes { Factory, column, with_factory }
import ./scope { Scope }

with scenarios

fn expect_verdict(reply: Reply, is_accepted: Bool) {
  expect reply.status() == if is_accepted { 200 } else { 409 }
}

fn query_of(scope: Scope) -> Text {
  var options = List<Text>()
  if scope.is_interim { options.push("interim=true") }
  if scope.part is some(part) {
    options.push("dimension={part.dimension}&value={part.value}")
  }

  if options.is_empty() { "" } else { "?" + options.join("&") }
}

fn take_step(factory: Factory, edit model: Model, step: Step) {
  match step {
    :count(counts) => expect_verdict(factory.count(counts), model.add_counts(counts))
    :amend(scheme, lines) => {
      factory.change_scheme(scheme)
      expect_verdict(factory.amend(lines, use_current_scheme: true), model.amend(scheme, lines))
    }
    :pack(scope) if not model.accepts(scope) => {
      query = query_of(scope)
      expect factory.preview(query).status() == 400 and factory.pack(query).status() == 400
    }
    :pack(scope) => {
      model.compare_plan(json.decode<PlanReply>(factory.show("/plan").body))
      preview = json.decode<Sheet>(factory.preview(query_of(scope)).body)
      model.pack_and_compare(preview, scope)
      packed = factory.pack(query_of(scope))
      if preview.cartons.is_empty() {
        expect packed.text_at("error") == "nothing_to_pack"
      } else {
        expect json.decode<Sheet>(packed.body) == preview
        expect packed.int_at("number") == model.lists.size
      }
    }
    :ship(at) | :cancel(at) | :restore(at) if at == model.lists.size => {
      for action in ["ship", "cancel", "restore"] {
        expect factory.mita.post("{factory.order}/lists/{at + 1}/{action}", "").status() == 404
      }
    }
    :ship(at) => expect_verdict(factory.ship(at + 1), model.ship(at))
    :cancel(at) => expect_verdict(factory.try_cancel(at + 1), model.cancel(at))
    :restore(at) => {
      reply = factory.restore(at + 1)
      refusal = model.restore(at)
      expect_verdict(reply, refusal is none)
      if refusal is some(code) { expect reply.text_at("error") == code }
      if model.packed_again_on(at) is some(other) {
        expect reply.text_at("message").contains("list {other + 1}.")
      }
    }
  }
}

type Rounds = Int where 3 <= it <= 4

test "the routes accept and refuse as the model does, and show its counts" (rounds: Rounds) {
  set_time_limit(120s)
  with_factory(factory => {
    var model = Model(nordic(), navy_lines())
    take_step(factory, edit model, :amend(draw_scheme(), draw_lines()))
    for turn in 0..rounds * turns_per_round {
      take_step(factory, edit model, draw_step(model, turn))
      shown = factory.show()
      expect column(shown, "finished") == model.finished and column(shown, "packed") == model.packed
      for at in 0..model.lists.size {
        saved = factory.list(at + 1)
        expect saved.json_at("unfit_cartons") == json.encode(model.unfit_cartons(at))
        expect saved.text_at("status") == model.lists[at].status.name
        expect json.decode<Sheet>(saved.body).cartons == model.lists[at].rows
      }
    }

    // The lists that are still packed have been through the most amendments.
    for at in 0..model.lists.size { take_step(factory, edit model, :ship(at)) }
  })
}

type Steps = Int where 30 <= it <= 50

test "lists that are often canceled and packed again are restored as the model says" (
  steps: Steps,
) {
  set_time_limit(120s)
  with_factory(factory => {
    var model = Model(nordic(), navy_lines())
    take_step(factory, edit model, :amend(draw_scheme(), draw_lines()))
    for _ in 0..steps {
      take_step(factory, edit model, draw_list_step(model))
      expect factory.column("packed") == model.packed
    }
  })
}

// The model only picks the steps here, so this doesn't share its idea of which restores are fine.
test "after any history, canceling a list and restoring it leaves the order as it was" (
  rounds: Rounds,
) {
  set_time_limit(120s)
  with_factory(factory => {
    var model = Model(nordic(), navy_lines())
    take_step(factory, edit model, :amend(draw_scheme(), draw_lines()))
    for turn in 0..rounds * turns_per_round {
      take_step(factory, edit model, draw_step(model, turn))
      take_step(factory, edit model, draw_list_step(model))
    }

    // The order is closed as README.md suggests, with more finished than was ordered.
    rest = model.lines.map(line => Count { combination: line.combination, pieces: line.ordered })
    take_step(factory, edit model, :count(rest))
    for is_interim in [true, false] { take_step(factory, edit model, :pack(Scope { is_interim })) }

    before = factory.everything_shown()
    for at, list in model.lists {
      if list.status is not :packed { continue }

      factory.cancel(at + 1)
      expect factory.restore(at + 1).status() == 200
      expect factory.everything_shown() == before
    }
  })
}
