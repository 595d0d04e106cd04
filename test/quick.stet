// Times large orders' lists on the built server. Every other write waits while a list is packed,
// canceled or restored, so each of those has to be quick.
import exec
import json { Json }
import settings
import web

const time_limit = 2s

type Combination = Map<Text, Text>

data Login is Json { name: Text = "boss", password: Text = "a long password" }
data Session is Json { token: Text }
data Dimension { name: Text, may_mix: Bool = true }
data Share { of: Combination, pieces: Int }
data Assortment { name: Text, ratio: List<Share> }
data Fill { name: Text, max_pieces: Int }
type Rule = assortment(Assortment) | single_size(Fill) | mixed(Fill)
Rule is Json { tag = :member("type") }

data Scheme {
  dimensions: List<Dimension> = [Dimension { name: "color" }, Dimension { name: "size" }],
  rules: List<Rule>,
  max_gross_grams: Int = 1_000_000,
  empty_carton_grams: Int = 800,
}

data Buyer is Json { name: Text, scheme: Scheme }
data Line { combination: Combination, ordered: Int = 1_000, piece_grams: Int }
data Order is Json { reference: Text = "PO", lines: List<Line> }
data Quantity { combination: Combination, pieces: Int }
data Counts is Json { counts: List<Quantity> }
data Saved is Json { id: Text }
data CartonRow { first: Int, last: Int, rule: Text, contents: List<Quantity> }
data Needed { rule: Text }

data Sheet is Json {
  cartons: List<CartonRow>,
  leftovers: List<Quantity>,
  next_assortments: List<Needed>,
}

fn start() -> exec.Child {
  program = settings.program("PROGRAM") else panic("PROGRAM isn't set")
  options = exec.Start {
    output: :pipe,
    error: :inherit,
    settings: [
      exec.EnvVar { name: "ADMIN_NAME", value: "boss" },
      exec.EnvVar { name: "ADMIN_PASSWORD", value: "a long password" },
    ],
    overrides: exec.any_environment(),
  }

  :started(server) = exec.start(program, options) else panic("the server didn't start")
  if Exec.stream(server, :output)?.next() is none { panic("the server didn't start") }
  server
}

fn garment(color: Int, size: Int) -> Combination {
  Map.of_pairs([("color", "{color}"), ("size", "{size}")])
}

// An order of 5,000 lines, each with a weight of its own. Three of the first are finished, and one
// of every other. Returns its id.
fn place(api: web.Client, name: Str, rules: List<Rule>, sizes: Int) -> Text {
  buyer = api.post_json<Saved>("/buyers", json.encode(Buyer { name, scheme: Scheme { rules } })).id
  lines = List.filled_by(5_000, at => Line {
    combination: garment(at / sizes, at % sizes),
    piece_grams: at + 1,
  })

  order = api.post_json<Saved>("/buyers/{buyer}/orders", json.encode(Order { lines })).id
  var counts = lines.map(line => Quantity { combination: line.combination, pieces: 1 })
  counts[0].pieces = 3
  _ = api.post_json<Saved>("/orders/{order}/counts", json.encode(Counts { counts }))
  order
}

// Packs, cancels and restores the order's first list, and returns it.
fn time_list(api: web.Client, name: Str, order: Str) -> Sheet {
  paths: List<Url> = [
    "/orders/{order}/lists",
    "/orders/{order}/lists/1/cancel",
    "/orders/{order}/lists/1/restore",
  ]

  var sheets = List<Sheet>()
  for path in paths {
    started = Clock.monotonic()
    reply = api.request(path, web.Request { method: "POST", max_body: 100_000_000 })
    took = Clock.monotonic() - started
    if took >= time_limit { panic("a list for {name} took {took}") }
    sheets.push(json.decode<Sheet>(reply.body))
  }

  if sheets.any(sheet => sheet != sheets[0]) { panic("a list for {name} changed") }
  sheets[0]
}

fn assortment(name: Str, sizes: Int, pieces: Int) -> Rule {
  ratio = List.filled_by(sizes, size => Share { of: Map.of_pairs([("size", "{size}")]), pieces })
  :assortment(Assortment { name, ratio })
}

// The solid rule would take the pieces for each of 240,000 assortments, so none is suggested.
fn time_many_assortments(api: web.Client) {
  var rules: List<Rule> = [:single_size(Fill { name: "solid", max_pieces: 2 })]
  for pieces in reverse 5..=52 { rules.push(assortment("{pieces}", 1, pieces)) }
  name = "many assortments"
  sheet = time_list(api, name, place(api, name, rules, sizes: 1))

  expected = Sheet {
    cartons: [
      CartonRow {
        first: 1,
        last: 1,
        rule: "solid",
        contents: [Quantity { combination: garment(0, 0), pieces: 2 }],
      },
    ],
    leftovers: List.filled_by(5_000, color => Quantity {
      combination: garment(color, 0),
      pieces: 1,
    }),
    next_assortments: [],
  }

  if sheet != expected { panic("the list for {name} is wrong") }
}

fn main() {
  url = settings.url("URL") else panic("URL isn't set")
  var api = web.Client { site: web.site(url) }
  server = start()
  api.auth =
    web.bearer_from_secret(api.post_json<Session>("/login", json.encode(Login {})).token, url)

  time_many_assortments(api)
  if exec.stop(server, :term, 10s) is not :exited(0) { panic("the server didn't stop cleanly") }
}
