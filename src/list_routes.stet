// The routes for packing lists.
import error
import format
import json { Json }
import server/http { Created, Reply, Request, Response }
import server/verbs { Verbs }
import ./access { Merchandiser, Supervisor }
import ./combination { Combination }
import ./fitness { UnfitRow }
import ./fitness_promises { is_fit, shows_unfit }
import ./list_options { ListOptions, read_scope }
import ./lists { add_list, cancel_list, restore_list, ship_list, unfit_today }
import ./packing_list { Sheet, next_sheet }
import ./paging { Listing, Paging }
import ./shipment { Status }
import ./state { State, database }
import ./state_promises { has_sound_rows }

pub fn add_routes(edit router: http.Router<Text>) {
  router.read("GET /orders/:id/preview", preview)
  router.read("GET /orders/:id/lists", list)
  router.write("POST /orders/:id/lists", create)
  router.read("GET /orders/:id/lists/:number", show)
  router.write("POST /orders/:id/lists/:number/ship", ship)
  router.write("POST /orders/:id/lists/:number/cancel", cancel)
  router.write("POST /orders/:id/lists/:number/restore", restore)
}

fn preview(_: Supervisor, request: Request, id: Str, options: ListOptions) -> Sheet {
  scope = read_scope(request, options)
  database.read(request, state => {
    order = error.found(state.orders.get(id))
    scope.validate(order.scheme, order.lines)
    next_sheet(order, scope)
  })
}

data ListReply is Json {
  number: Int,
  status: Status,
  packed_at: Moment,
  sheet: format.Flat<Sheet>,
  unfit_cartons: List<UnfitRow>,
}

fn ListReply.of(state: State, id: Str, number: Int) -> ListReply {
  claim if succeeds and state.shipments.row((id, number))?.status != :packed {
    result.unfit_cartons.is_empty()
  }

  claim if state.shipments.row((id, number)) is some(shipment)
      and shipment.status is :packed
      and has_sound_rows(state) {
    succeeds
      and state.orders.row(id) is some(today)
      and result.unfit_cartons.is_empty() == is_fit(shipment.list, today)
      and shows_unfit(result.unfit_cartons, shipment.list, today)
  }

  error.found(state.shipments.read((id, number), shipment => ListReply {
    number,
    status: shipment.status,
    packed_at: shipment.packed_at,
    sheet: format.Flat(shipment.list.sheet()),
    unfit_cartons: unfit_today(state, id, shipment),
  }))
}

fn create(caller: Supervisor, request: Request, id: Str, options: ListOptions) -> Response {
  scope = read_scope(request, options)
  database.write(request, caller, (state, tx) => {
    number = add_list(edit state, id, scope, tx.now)
    Created(ListReply.of(state, id, number)).respond()
  })
}

fn show(_: Supervisor, request: Request, id: Str, number: Int) -> ListReply {
  database.read(request, state => ListReply.of(state, id, number))
}

fn ship(caller: Supervisor, request: Request, id: Str, number: Int) -> Response {
  change_list(caller, request, id, number, ship_list)
}

fn cancel(by: Merchandiser, request: Request, id: Str, number: Int) -> Response {
  change_list(by.caller, request, id, number, cancel_list)
}

fn restore(by: Merchandiser, request: Request, id: Str, number: Int) -> Response {
  change_list(by.caller, request, id, number, restore_list)
}

// Saves the change, and replies with the list as that leaves it.
fn change_list(
  caller: http.SignedIn<Text>,
  request: Request,
  id: Str,
  number: Int,
  change: fn(edit State, Str, Int) fails error.Error,
) -> Response {
  database.write(request, caller, (state, _) => {
    change(edit state, id, number)
    http.json_of(200, ListReply.of(state, id, number))
  })
}

data ListSummary {
  number: Int,
  status: Status,
  packed_at: Moment,
  interim: Bool,
  part: Combination?,
  first_carton: Int,
  last_carton: Int,
}

ListSummary is Json { writes_null = true }

fn list(_: Supervisor, request: Request, id: Str, wanted: Paging) -> Listing<ListSummary> {
  database.read(request, state => {
    if not state.orders.has(id) { fail error.not_found() }
    shipments = state.shipments.all().under(id)
    Listing.of(shipments.page(wanted.from, wanted.limit, ((_, number), shipment) => ListSummary {
      number,
      status: shipment.status,
      packed_at: shipment.packed_at,
      interim: shipment.list.scope.is_interim,
      part: shipment.list.scope.shown_part(),
      first_carton: shipment.list.first_carton,
      last_carton: shipment.list.order.last_carton,
    }))
  })
}
