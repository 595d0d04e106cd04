// The routes for orders and their finished counts.
import error
import json { Json }
import server/http { Created, Reply, Request, Response }
import server/verbs { Verbs }
import ./access { Merchandiser, Supervisor }
import ./combination { Combination, Label }
import ./order { Count, Order, OrderedLines }
import ./paging { Listing, Paging }
import ./scheme { Scheme }
import ./state { State, database }
import ./version { Version, check_version }

pub fn add_routes(edit router: http.Router<Text>) {
  router.read("GET /buyers/:id/orders", list)
  router.write("POST /buyers/:id/orders", create)
  router.read("GET /orders/:id", show)
  router.write("PUT /orders/:id", amend)
  router.write("POST /orders/:id/counts", add_counts)
}

data LineReply {
  combination: Combination,
  ordered: Int,
  piece_grams: Int,
  fewest_allowed: Int,
  most_allowed: Int,
  finished: Int,
  packed: Int,
  leftover: Int,
  short_by: Int,
}

data OrderReply is Json {
  id: Text,
  version: Int,
  buyer: Text,
  reference: Text,
  scheme: Scheme,
  lines: List<LineReply>,
}

fn OrderReply.of(id: Str, order: Order) -> OrderReply {
  lines = order.lines.map(line => LineReply {
    combination: line.combination,
    ordered: line.ordered,
    piece_grams: line.piece_grams,
    fewest_allowed: line.fewest_allowed(order.scheme),
    most_allowed: line.most_allowed(order.scheme),
    finished: line.finished,
    packed: line.packed,
    leftover: line.leftover(),
    short_by: line.short_by(order.scheme),
  })

  OrderReply {
    id,
    version: order.version,
    buyer: order.buyer,
    reference: order.reference,
    scheme: order.scheme,
    lines,
  }
}

data OrderSummary is Json { id: Text, reference: Text, ordered: Int, finished: Int, packed: Int }

fn list(_: Supervisor, request: Request, id: Str, wanted: Paging) -> Listing<OrderSummary> {
  database.read(request, state => {
    if not state.buyers.has(id) { fail error.not_found() }
    orders = state.orders.all_by(it => it.reference).under(id)
    Listing.of(orders.page(wanted.from, wanted.limit, (order_id, order) => OrderSummary {
      id: order_id,
      reference: order.reference,
      ordered: order.lines.sum(line => line.ordered),
      finished: order.lines.sum(line => line.finished),
      packed: order.lines.sum(line => line.packed),
    }))
  })
}

fn show(_: Supervisor, request: Request, id: Str) -> OrderReply {
  database.read(request, state => OrderReply.of(id, error.found(state.orders.get(id))))
}

data NewOrder is Json { reference: Label, lines: OrderedLines }

fn create(by: Merchandiser, request: Request, id: Str, form: NewOrder) -> Response {
  database.write(request, by.caller, (state, tx) => {
    buyer = error.found(state.buyers.get(id))
    order = Order(id, form.reference, buyer.scheme, form.lines)
    order_id = tx.new_id()
    if state.orders.has(order_id) { panic("a new id is never in use") }
    Created(save(edit state, order_id, order)).respond()
  })
}

data Amendment {
  reference: Label,
  lines: OrderedLines,
  use_current_scheme: Bool = false,
  version: Version? = none,
}

Amendment is Json { null_is_none = false }

fn amend(by: Merchandiser, request: Request, id: Str, form: Amendment) -> Response {
  database.write(
    request,
    by.caller,
    (state, _) => http.json_of(200, amend_order(edit state, id, form)),
  )
}

fn amend_order(edit state: State, id: Str, form: Amendment) -> OrderReply {
  // It's saved only over the version that it gives, and it then adds 1.
  claim if succeeds {
    (old state).orders.row(id) is some(was)
      and (form.version is none or form.version == was.version)
      and state.orders.row(id)?.version == result.version
      and result.version == was.version + 1
  }

  claim if fails { identical(state, old state) }

  order = error.found(state.orders.get(id))
  check_version(form.version, order.version)
  buyer = state.buyers.get(order.buyer) else panic("buyers are never removed")
  scheme = if form.use_current_scheme { buyer.scheme } else { order.scheme }
  save(edit state, id, order.amended(form.reference, scheme, form.lines))
}

fn save(edit state: State, id: Str, take order: Order) -> OrderReply {
  if state.orders.has_conflict(id, order) {
    fail error.conflict("Another of this buyer's orders has that reference.", code: "taken")
  }

  reply = OrderReply.of(id, order)
  state.orders.put(id, order)
  reply
}

data Counts is Json { counts: List<Count> }

fn add_counts(caller: Supervisor, request: Request, id: Str, form: Counts) -> Response {
  database.write(request, caller, (state, _) => {
    var order = error.found(state.orders.get(id))
    order.add_counts(form.counts)
    http.json_of(200, save(edit state, id, order))
  })
}
