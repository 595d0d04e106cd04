// The routes for packing lists.
import error
import format
import json { Json }
import server/http { Created, Reply, Request, Response }
import server/verbs { Verbs }
import ./access { Merchandiser, Supervisor }
import ./amounts { are_distinct }
import ./clash_promises {
  has_no_live_clash, is_clear, keeps_clashes, new_list_keeps_clashes, new_status_keeps_clashes,
}
import ./clashes { first_clash }
import ./combination { Combination }
import ./fitness { UnfitRow, unfit_cartons }
import ./fitness_promises { is_fit, shows_unfit }
import ./list_options { ListOptions, read_scope }
import ./packing_list { PackingList, Sheet, next_sheet }
import ./paging { Listing, Paging }
import ./scope { Scope }
import ./state { Shipment, State, Status, database }
import ./state_promises { has_sound_rows, has_true_counts, one_list_changes }

pub fn add_routes(edit router: http.Router<Text>) {
  router.read("GET /orders/:id/preview", preview)
  router.read("GET /orders/:id/lists", list)
  router.write("POST /orders/:id/lists", create)
  router.read("GET /orders/:id/lists/:number", show)
  router.write("POST /orders/:id/lists/:number/ship", ship)
  router.write("POST /orders/:id/lists/:number/cancel", cancel)
  router.write("POST /orders/:id/lists/:number/restore", restore)
}

fn preview(_: Supervisor, request: Request, id: Str, options: ListOptions) -> Sheet {
  scope = read_scope(request, options)
  database.read(request, state => {
    order = error.found(state.orders.get(id))
    scope.validate(order.scheme, order.lines)
    next_sheet(order, scope)
  })
}

pub data ListReply is Json {
  number: Int,
  status: Status,
  packed_at: Moment,
  sheet: format.Flat<Sheet>,
  unfit_cartons: List<UnfitRow>,
}

fn ListReply.of(state: State, id: Str, number: Int, shipment: Shipment) -> ListReply {
  claim if shipment.status is not :packed { result.unfit_cartons.is_empty() }
  claim if shipment.status is :packed and has_sound_rows(state) {
    state.orders.row(id) is some(today)
      and result.unfit_cartons.is_empty() == is_fit(shipment.list, today)
      and shows_unfit(result.unfit_cartons, shipment.list, today)
  }

  ListReply {
    number,
    status: shipment.status,
    packed_at: shipment.packed_at,
    sheet: format.Flat(shipment.list.sheet()),
    unfit_cartons: unfit_today(state, id, shipment),
  }
}

fn create(caller: Supervisor, request: Request, id: Str, options: ListOptions) -> Response {
  scope = read_scope(request, options)
  database.write(request, caller, (state, tx) => {
    Created(add_list(edit state, id, scope, tx.now)).respond()
  })
}

pub fn add_list(edit state: State, id: Str, scope: Scope, now: Moment) -> ListReply {
  claim if has_true_counts(old state) { has_true_counts(state) }
  claim if succeeds { keeps_clashes((old state).shipments, state.shipments) }

  var order = error.found(state.orders.get(id))
  scope.validate(order.scheme, order.lines)
  shipment = Shipment { list: PackingList.pack(edit order, scope), packed_at: now }
  if shipment.list.runs.is_empty() {
    fail error.conflict("No carton can be filled. The preview shows why.", code: "nothing_to_pack")
  }

  number = state.shipments.count_under(id) + 1
  reply = ListReply.of(state, id, number, shipment)
  state.orders.put(id, order)
  state.shipments.insert((id, number), shipment)
  proof one_list_changes((old state).shipments, state.shipments, (id, number))
  proof new_list_keeps_clashes((old state).shipments, state.shipments, id, number)
  reply
}

fn show(_: Supervisor, request: Request, id: Str, number: Int) -> ListReply {
  database.read(
    request,
    state => ListReply.of(state, id, number, error.found(state.shipments.get((id, number)))),
  )
}

fn ship(caller: Supervisor, request: Request, id: Str, number: Int) -> Response {
  database.write(request, caller, (state, _) => {
    shipment = ship_list(edit state, id, number)
    http.json_of(200, ListReply.of(state, id, number, shipment))
  })
}

fn ship_list(edit state: State, id: Str, number: Int) -> Shipment {
  // A list ships exactly when it's packed and fit.
  claim if has_sound_rows(old state) {
    succeeds
      == ((old state).shipments.row((id, number)) is some(was)
        and was.status is :packed
        and (old state).orders.row(id) is some(today)
        and is_fit(was.list, today))
  }

  claim if fails { identical(state, old state) }

  shipment = error.found(state.shipments.get((id, number)))
  if not unfit_today(state, id, shipment).is_empty() {
    fail error.conflict(
      "Some cartons are too heavy, or mix what the buyer keeps apart. The list shows which.",
      code: "unfit_cartons",
    )
  }

  change_status(edit state, id, number, from: :packed, to: :shipped)
}

fn unfit_today(state: State, id: Str, shipment: Shipment) -> List<UnfitRow> {
  if shipment.status is not :packed { return [] }

  unfit_cartons(shipment.list, state.orders.get(id) else panic("orders are never removed"))
}

fn cancel(by: Merchandiser, request: Request, id: Str, number: Int) -> Response {
  database.write(request, by.caller, (state, _) => {
    shipment = cancel_list(edit state, id, number)
    http.json_of(200, ListReply.of(state, id, number, shipment))
  })
}

pub fn cancel_list(edit state: State, id: Str, number: Int) -> Shipment {
  // Any packed list is canceled, and can then be restored at once.
  claim succeeds == ((old state).shipments.row((id, number)) is some(was) and was.status is :packed)
  claim if succeeds and has_sound_rows(old state) and has_no_live_clash((old state).shipments) {
    can_restore(state, id, number)
  }

  shipment = change_status(edit state, id, number, from: :packed, to: :canceled)
  var order = state.orders.get(id) else panic("orders are never removed")
  order.unpack(shipment.list.order.lines, shipment.list.runs)
  state.orders.put(id, order)
  shipment
}

fn restore(by: Merchandiser, request: Request, id: Str, number: Int) -> Response {
  database.write(request, by.caller, (state, _) => {
    shipment = restore_list(edit state, id, number)
    http.json_of(200, ListReply.of(state, id, number, shipment))
  })
}

pub fn restore_list(edit state: State, id: Str, number: Int) -> Shipment {
  // A canceled list becomes packed, with the cartons that it had, and no other list changes.
  claim if succeeds {
    (old state).shipments.row((id, number)) is some(was)
      and was.status is :canceled
      and identical(result, Shipment { ..was, status: :packed, missed: result.missed })
      and state.shipments.row((id, number)) is some(now)
      and identical(now, result)
      and state.shipments.differs_only_at((old state).shipments, (id, number))
  }

  // It's restored unless a list that it clashes with stands, or the order can't take its pieces.
  claim if can_restore(old state, id, number) { succeeds }

  claim if fails { identical(state, old state) }
  claim if has_true_counts(old state) { has_true_counts(state) }
  claim if succeeds { keeps_clashes((old state).shipments, state.shipments) }

  canceled = find_with_status(state, id, number, :canceled)
  if first_clash(state.shipments, id, number, canceled) is some(other) {
    fail error.conflict(
      "Its pieces may have been packed again, on list {other}.",
      code: "packed_again",
    )
  }

  var order = state.orders.get(id) else panic("orders are never removed")
  order.repack(canceled.list.order.lines, canceled.list.runs)
  state.orders.put(id, order)
  change_status(edit state, id, number, from: :canceled, to: :packed)
}

spec fn can_restore(state: State, id: Text, number: Int) -> Bool {
  state.shipments.row((id, number)) is some(own)
    and own.status is :canceled
    and is_clear(state.shipments, id, number, own)
    and state.orders.row(id) is some(order)
    and are_distinct(order.lines)
    and order.can_take(own.list.order.lines, own.list.runs)
}

fn find_with_status(state: State, id: Str, number: Int, status: Status) -> Shipment {
  shipment = error.found(state.shipments.get((id, number)))
  if shipment.status != status {
    fail error.conflict(
      "That list is already {shipment.status}.",
      code: "already_{shipment.status}",
    )
  }

  shipment
}

fn change_status(edit state: State, id: Str, number: Int, from: Status, to: Status) -> Shipment {
  proved require if from is :canceled and state.shipments.row((id, number)) is some(own) {
    is_clear(state.shipments, id, number, own)
  }

  var shipment = find_with_status(state, id, number, from)
  spec earlier = shipment
  shipment.set_status(to, newest: state.shipments.count_under(id))
  state.shipments.put((id, number), shipment)
  proof one_list_changes((old state).shipments, state.shipments, (id, number))
  proof new_status_keeps_clashes(
    (old state).shipments,
    state.shipments,
    id,
    number,
    earlier,
    shipment,
  )
  shipment
}

data ListSummary {
  number: Int,
  status: Status,
  packed_at: Moment,
  interim: Bool,
  part: Combination?,
  first_carton: Int,
  last_carton: Int,
}

ListSummary is Json { writes_null = true }

fn list(_: Supervisor, request: Request, id: Str, wanted: Paging) -> Listing<ListSummary> {
  database.read(request, state => {
    if not state.orders.has(id) { fail error.not_found() }
    shipments = state.shipments.all().under(id)
    Listing.of(shipments.page(wanted.from, wanted.limit, ((_, number), shipment) => ListSummary {
      number,
      status: shipment.status,
      packed_at: shipment.packed_at,
      interim: shipment.list.scope.is_interim,
      part: shipment.list.scope.shown_part(),
      first_carton: shipment.list.first_carton,
      last_carton: shipment.list.order.last_carton,
    }))
  })
}
