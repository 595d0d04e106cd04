// The routes for packing lists.
import error
import format
import json { Json }
import server/http { Created, Reply, Request, Response }
import server/verbs { Verbs }
import ./access { Supervisor }
import ./packing_list { PackingList, Sheet }
import ./paging { Listing, Paging }
import ./state { Shipment, database }

pub fn add_routes(edit router: http.Router<Text>) {
  router.read("GET /orders/:id/preview", preview)
  router.read("GET /orders/:id/lists", list)
  router.write("POST /orders/:id/lists", create)
  router.read("GET /orders/:id/lists/:number", show)
}

// Packs a copy of the order, so nothing is saved.
fn preview(_: Supervisor, request: Request, id: Str) -> Sheet {
  database.read(request, state => {
    var order = error.found(state.orders.get(id))
    PackingList.pack(edit order).sheet()
  })
}

data ListReply is Json { number: Int, packed_at: Moment, sheet: format.Flat<Sheet> }

fn ListReply.of(number: Int, shipment: Shipment) -> ListReply {
  ListReply { number, packed_at: shipment.packed_at, sheet: format.Flat(shipment.list.sheet()) }
}

fn create(caller: Supervisor, request: Request, id: Str) -> Response {
  database.write(request, caller, (state, tx) => {
    var order = error.found(state.orders.get(id))
    shipment = Shipment { list: PackingList.pack(edit order), packed_at: tx.now }
    if shipment.list.runs.is_empty() {
      fail error.conflict(
        "No carton can be filled. The preview shows why.",
        code: "nothing_to_pack",
      )
    }

    number = state.shipments.count_under(id) + 1
    reply = ListReply.of(number, shipment)
    state.orders.put(id, order)
    state.shipments.insert((id, number), shipment)
    Created(reply).respond()
  })
}

fn show(_: Supervisor, request: Request, id: Str, number: Int) -> ListReply {
  database.read(
    request,
    state => ListReply.of(number, error.found(state.shipments.get((id, number)))),
  )
}

data ListSummary is Json { number: Int, packed_at: Moment, first_carton: Int, last_carton: Int }

fn list(_: Supervisor, request: Request, id: Str, wanted: Paging) -> Listing<ListSummary> {
  database.read(request, state => {
    if not state.orders.has(id) { fail error.not_found() }
    shipments = state.shipments.all().under(id)
    Listing.of(shipments.page(wanted.from, wanted.limit, ((_, number), shipment) => ListSummary {
      number,
      packed_at: shipment.packed_at,
      first_carton: shipment.list.first_carton,
      last_carton: shipment.list.order.last_carton,
    }))
  })
}
