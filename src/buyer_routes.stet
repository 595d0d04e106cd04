// The routes for buyers and their packing schemes.
import json { Json }
import server/http { Created, Reply, Request, Response }
import server/verbs { Verbs }
import ./access { Merchandiser }
import ./combination { Label }
import ./state { Buyer, database }

pub fn add_routes(edit router: http.Router<Text>) { router.write("POST /buyers", create) }

data BuyerForm is Json { name: Label }
data BuyerReply is Json { id: Text, name: Text }

fn create(by: Merchandiser, request: Request, form: BuyerForm) -> Response {
  database.write(request, by.caller, (state, tx) => {
    id = tx.new_id()
    state.buyers.insert(id, Buyer { name: form.name })
    Created(BuyerReply { id, name: form.name }).respond()
  })
}
