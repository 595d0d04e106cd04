// The routes for buyers and their packing schemes.
import error
import json { Json }
import server/http { Created, Reply, Request, Response }
import server/verbs { Verbs }
import ./access { Merchandiser, Supervisor }
import ./combination { Label }
import ./paging { Listing, Paging }
import ./scheme { Scheme }
import ./state { Buyer, State, database }
import ./version { Version, check_version }

pub fn add_routes(edit router: http.Router<Text>) {
  router.read("GET /buyers", list)
  router.read("GET /buyers/:id", show)
  router.write("POST /buyers", create)
  router.write("PUT /buyers/:id", change)
}

data BuyerSummary is Json { id: Text, name: Text }
data BuyerReply is Json { id: Text, version: Int, name: Text, scheme: Scheme }

fn BuyerReply.of(id: Str, buyer: Buyer) -> BuyerReply {
  BuyerReply { id, version: buyer.version, name: buyer.name, scheme: buyer.scheme }
}

fn list(_: Supervisor, request: Request, wanted: Paging) -> Listing<BuyerSummary> {
  database.read(request, state => {
    buyers = state.buyers.all_by(it => it.name)
    Listing.of(buyers.page(wanted.from, wanted.limit, (id, buyer) => BuyerSummary {
      id,
      name: buyer.name,
    }))
  })
}

fn show(_: Supervisor, request: Request, id: Str) -> BuyerReply {
  database.read(request, state => BuyerReply.of(id, error.found(state.buyers.get(id))))
}

data NewBuyer is Json { name: Label, scheme: Scheme }

fn create(by: Merchandiser, request: Request, form: NewBuyer) -> Response {
  database.write(request, by.caller, (state, tx) => {
    id = tx.new_id()
    if state.buyers.has(id) { panic("a new id is never in use") }
    Created(save(edit state, id, Buyer { name: form.name, scheme: form.scheme })).respond()
  })
}

data BuyerChange { name: Label, scheme: Scheme, version: Version? = none }
BuyerChange is Json { null_is_none = false }

fn change(by: Merchandiser, request: Request, id: Str, form: BuyerChange) -> Response {
  database.write(
    request,
    by.caller,
    (state, _) => http.json_of(200, change_buyer(edit state, id, form)),
  )
}

fn change_buyer(edit state: State, id: Str, form: BuyerChange) -> BuyerReply {
  // It's saved only over the version that it gives, and it then adds 1.
  claim if succeeds {
    (old state).buyers.row(id) is some(was)
      and (form.version is none or form.version == was.version)
      and state.buyers.row(id)?.version == result.version
      and result.version == was.version + 1
  }

  claim if fails { identical(state, old state) }

  current = error.found(state.buyers.get(id)).version
  check_version(form.version, current)
  save(edit state, id, Buyer { name: form.name, scheme: form.scheme, version: current + 1 })
}

fn save(edit state: State, id: Str, take buyer: Buyer) -> BuyerReply {
  buyer.scheme.validate()
  if state.buyers.has_conflict(id, buyer) {
    fail error.conflict("Another buyer has that name.", code: "taken")
  }

  reply = BuyerReply.of(id, buyer)
  state.buyers.put(id, buyer)
  reply
}
