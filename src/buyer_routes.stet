// The routes for buyers and their packing schemes.
import error
import json { Json }
import server/http { Created, Reply, Request, Response }
import server/verbs { Verbs }
import ./access { Merchandiser, Supervisor }
import ./combination { Label }
import ./paging { Listing, Paging }
import ./scheme { Scheme }
import ./state { Buyer, State, database }

pub fn add_routes(edit router: http.Router<Text>) {
  router.read("GET /buyers", list)
  router.read("GET /buyers/:id", show)
  router.write("POST /buyers", create)
  router.write("PUT /buyers/:id", change)
}

data BuyerForm is Json { name: Label, scheme: Scheme }
data BuyerSummary is Json { id: Text, name: Text }
data BuyerReply is Json { id: Text, name: Text, scheme: Scheme }

fn list(_: Supervisor, request: Request, wanted: Paging) -> Listing<BuyerSummary> {
  database.read(request, state => {
    buyers = state.buyers.all_by(it => it.name)
    Listing.of(buyers.page(wanted.from, wanted.limit, (id, buyer) => BuyerSummary {
      id,
      name: buyer.name,
    }))
  })
}

fn show(_: Supervisor, request: Request, id: Str) -> BuyerReply {
  buyer = database.read(request, state => error.found(state.buyers.get(id)))
  BuyerReply { id, name: buyer.name, scheme: buyer.scheme }
}

fn create(by: Merchandiser, request: Request, form: BuyerForm) -> Response {
  database.write(
    request,
    by.caller,
    (state, tx) => Created(save(edit state, tx.new_id(), form)).respond(),
  )
}

fn change(by: Merchandiser, request: Request, id: Str, form: BuyerForm) -> Response {
  database.write(request, by.caller, (state, _) => {
    if not state.buyers.has(id) { fail error.not_found() }
    http.json_of(200, save(edit state, id, form))
  })
}

fn save(edit state: State, id: Str, form: BuyerForm) -> BuyerReply {
  form.scheme.validate()
  buyer = Buyer { name: form.name, scheme: form.scheme }
  if state.buyers.has_conflict(id, buyer) {
    fail error.conflict("Another buyer has that name.", code: "taken")
  }

  state.buyers.put(id, buyer)
  BuyerReply { id, name: form.name, scheme: form.scheme }
}
