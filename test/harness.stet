// What the scripts share: running the built server, and giving it an order to pack.
import exec
import json { Json }
import settings
import web

const admin_name = "boss"
const admin_password = "a long password"

pub fn start() -> exec.Child {
  program = settings.program("PROGRAM") else panic("PROGRAM isn't set")
  options = exec.Start {
    output: :pipe,
    error: :inherit,
    settings: [
      exec.EnvVar { name: "ADMIN_NAME", value: admin_name },
      exec.EnvVar { name: "ADMIN_PASSWORD", value: admin_password },
    ],
    overrides: exec.any_environment(),
  }

  :started(server) = exec.start(program, options) else panic("the server didn't start")
  if Exec.stream(server, :output)?.next() is none { panic("the server didn't start") }
  server
}

pub fn stop(take server: exec.Child) {
  if exec.stop(server, :term, 10s) is not :exited(0) { panic("the server didn't stop cleanly") }
}

data Login is Json { name: Text, password: Text }
data Session is Json { token: Text }

pub fn log_in() -> web.Client {
  url = settings.url("URL") else panic("URL isn't set")
  var api = web.Client { site: web.site(url) }
  login = json.encode(Login { name: admin_name, password: admin_password })
  api.auth = web.bearer_from_secret(api.post_json<Session>("/login", login).token, url)
  api
}

// A request with no body, whose reply may be as long as the longest list.
pub fn large_request(method: Str) -> web.Request { web.Request { method, max_body: 100_000_000 } }

// The most that an order may have.
pub const line_count = 5_000

pub type Combination = Map<Text, Text>

pub data Dimension { name: Text, may_mix: Bool }
pub data Share { of: Combination, pieces: Int }
pub data Assortment { name: Text, ratio: List<Share> }
pub data Fill { name: Text, max_pieces: Int }
pub type Rule = assortment(Assortment) | single_size(Fill) | mixed(Fill)
pub Rule is Json { tag = :member("type") }

pub data Scheme {
  dimensions: List<Dimension>,
  rules: List<Rule>,
  max_gross_grams: Int = 1_000_000,
  empty_carton_grams: Int,
}

pub data Buyer is Json { name: Text, scheme: Scheme }
pub data Line { combination: Combination, ordered: Int, piece_grams: Int }
pub data Order is Json { reference: Text = "PO", lines: List<Line> }
pub data Quantity { combination: Combination, pieces: Int }
data Counts is Json { counts: List<Quantity> }
data Saved is Json { id: Text }

// Adds the buyer and their order, and returns the order's id.
pub fn place(api: web.Client, buyer: Buyer, lines: List<Line>) -> Text {
  id = api.post_json<Saved>("/buyers", json.encode(buyer)).id
  api.post_json<Saved>("/buyers/{id}/orders", json.encode(Order { lines })).id
}

pub fn enter_counts(api: web.Client, order: Str, counts: List<Quantity>) {
  _ = api.post_json<Saved>("/orders/{order}/counts", json.encode(Counts { counts }))
}
