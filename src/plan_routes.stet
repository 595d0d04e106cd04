// The route that shows an order's plan.
import error
import json { Json }
import server/http { Request }
import server/verbs { Verbs }
import ./access { Supervisor }
import ./order { Order }
import ./packing_list { Quantity, quantities }
import ./plan { make_plan, unplanned_pieces }
import ./state { database }

pub fn add_routes(edit router: http.Router<Text>) { router.read("GET /orders/:id/plan", show) }

pub data PlannedCartons { rule: Text, contents: List<Quantity>, cartons: Int, ready: Int }
pub data PlanReply is Json { rows: List<PlannedCartons>, unplanned: List<Quantity> }

pub fn PlanReply.of(order: Order) -> PlanReply {
  plan = make_plan(order.scheme, order.lines)
  rows = plan.map(row => PlannedCartons {
    rule: order.scheme.rules[row.run.rule].label(),
    contents: quantities(order.lines, row.run.contents),
    cartons: row.run.cartons,
    ready: row.ready,
  })

  var unplanned = List<Quantity>()
  for at, pieces in unplanned_pieces(order.lines, plan) {
    if pieces > 0 {
      unplanned.push(Quantity { combination: order.lines[at].combination, pieces })
    }
  }

  PlanReply { rows, unplanned }
}

fn show(_: Supervisor, request: Request, id: Str) -> PlanReply {
  database.read(request, state => PlanReply.of(error.found(state.orders.get(id))))
}
