// Times large orders' lists on the built server. Every other write waits while a list is packed,
// canceled or restored, so each of those has to be quick.
import exec
import json { Json }
import random
import settings
import web

const time_limit = 2s

type Combination = Map<Text, Text>

data Login is Json { name: Text = "boss", password: Text = "a long password" }
data Session is Json { token: Text }
data Dimension { name: Text, may_mix: Bool = true }
data Share { of: Combination, pieces: Int }
data Assortment { name: Text, ratio: List<Share> }
data Fill { name: Text, max_pieces: Int }
type Rule = assortment(Assortment) | single_size(Fill) | mixed(Fill)
Rule is Json { tag = :member("type") }

data Scheme {
  dimensions: List<Dimension>,
  rules: List<Rule>,
  max_gross_grams: Int = 1_000_000,
  empty_carton_grams: Int = 800,
}

data Buyer is Json { name: Text, scheme: Scheme }
data Line { combination: Combination, ordered: Int = 1_000, piece_grams: Int }
data Order is Json { reference: Text = "PO", lines: List<Line> }
data Quantity { combination: Combination, pieces: Int }
data Counts is Json { counts: List<Quantity> }
data Saved is Json { id: Text }
data CartonRow { first: Int, last: Int, rule: Text, contents: List<Quantity> }
data Needed { rule: Text }

data Sheet is Json {
  cartons: List<CartonRow>,
  leftovers: List<Quantity>,
  next_assortments: List<Needed>,
}

fn start() -> exec.Child {
  program = settings.program("PROGRAM") else panic("PROGRAM isn't set")
  options = exec.Start {
    output: :pipe,
    error: :inherit,
    settings: [
      exec.EnvVar { name: "ADMIN_NAME", value: "boss" },
      exec.EnvVar { name: "ADMIN_PASSWORD", value: "a long password" },
    ],
    overrides: exec.any_environment(),
  }

  :started(server) = exec.start(program, options) else panic("the server didn't start")
  if Exec.stream(server, :output)?.next() is none { panic("the server didn't start") }
  server
}

// Besides a color and a size, each line has `extra` dimensions in which they all agree.
data Shape { sizes: Int, extra: Int = 0 }

const line_count = 5_000

fn Shape.garment(self, at: Int) -> Combination {
  common: List<(Text, Text)> = List.filled_by(@extra, each => ("d{each}", "same"))
  Map.of_pairs(common + [("color", "{at / @sizes}"), ("size", "{at % @sizes}")])
}

// An order whose lines each have a weight of their own. Three of the first are finished, and one of
// every other. Returns its id.
fn place(api: web.Client, name: Str, shape: Shape, rules: List<Rule>) -> Text {
  dimensions = shape.garment(0).keys().map(each => Dimension { name: each })
  scheme = Scheme { dimensions, rules }
  buyer = api.post_json<Saved>("/buyers", json.encode(Buyer { name, scheme })).id
  lines =
    List.filled_by(line_count, at => Line { combination: shape.garment(at), piece_grams: at + 1 })
  order = api.post_json<Saved>("/buyers/{buyer}/orders", json.encode(Order { lines })).id
  var counts = lines.map(line => Quantity { combination: line.combination, pieces: 1 })
  counts[0].pieces = 3
  _ = api.post_json<Saved>("/orders/{order}/counts", json.encode(Counts { counts }))
  order
}

// Packs, cancels and restores the order's first list, and returns it.
fn time_list(api: web.Client, name: Str, order: Str) -> Sheet {
  paths: List<Url> = [
    "/orders/{order}/lists",
    "/orders/{order}/lists/1/cancel",
    "/orders/{order}/lists/1/restore",
  ]

  var sheets = List<Sheet>()
  for path in paths {
    started = Clock.monotonic()
    reply = api.request(path, web.Request { method: "POST", max_body: 100_000_000 })
    took = Clock.monotonic() - started
    if took >= time_limit { panic("a list for {name} took {took}") }
    sheets.push(json.decode<Sheet>(reply.body))
  }

  if sheets.any(sheet => sheet != sheets[0]) { panic("a list for {name} changed") }
  sheets[0]
}

const solid: Rule = :single_size(Fill { name: "solid", max_pieces: 2 })

// The same number of pieces in each size, of any one color.
fn of_each_color(shape: Shape, pieces: Int) -> Rule {
  ratio =
    List.filled_by(shape.sizes, size => Share { of: Map.of_pairs([("size", "{size}")]), pieces })
  :assortment(Assortment { name: "{pieces}", ratio })
}

// Its shares name every dimension, and are the order's last lines.
fn of_last_color(shape: Shape, pieces: Int) -> Rule {
  ratio =
    List.filled_by(shape.sizes, at => Share { of: shape.garment(line_count - 1 - at), pieces })
  :assortment(Assortment { name: "{pieces}", ratio })
}

// The solid rule would take the pieces for each of 240,000 assortments, so none is suggested.
fn time_many_assortments(api: web.Client) {
  (name, shape) = ("many assortments", Shape { sizes: 1 })
  rules = [solid] + List.filled_by(48, at => of_each_color(shape, 52 - at))
  sheet = time_list(api, name, place(api, name, shape, rules))

  contents: List<Quantity> = [Quantity { combination: shape.garment(0), pieces: 2 }]
  expected = Sheet {
    cartons: [CartonRow { first: 1, last: 1, rule: "solid", contents }],
    leftovers: List.filled_by(line_count, at => Quantity {
      combination: shape.garment(at),
      pieces: 1,
    }),
    next_assortments: [],
  }

  if sheet != expected { panic("the list for {name} is wrong") }
}

// 48 assortments, in any order, with the solid rule and a mixed one among them.
fn time_drawn_scheme(api: web.Client, edit rng: random.Rng, shape: Shape, is_for_last: Bool) {
  var rules = List.filled_by(48, at => {
    if is_for_last { of_last_color(shape, 52 - at) } else { of_each_color(shape, 52 - at) }
  })

  match rng.below(3) {
    0 => rules.reverse()
    1 => rng.shuffle(edit rules)
    else => {}
  }

  // About 1,400 of the leftovers fit in a carton, so this may or may not take an assortment's.
  mixed: Rule = :mixed(Fill { name: "mixed", max_pieces: 1_420 + rng.below(60) })
  for rule in [solid, mixed] { rules.insert(rng.below(2) * rng.below(rules.size + 1), rule) }

  name = "{shape.sizes} sizes, {shape.extra} extra, {is_for_last}"
  _ = time_list(api, name, place(api, name, shape, rules))
}

fn main() {
  url = settings.url("URL") else panic("URL isn't set")
  var api = web.Client { site: web.site(url) }
  server = start()
  api.auth =
    web.bearer_from_secret(api.post_json<Session>("/login", json.encode(Login {})).token, url)

  var rng = random.new(1)
  for sizes in [1, 2, 10, 50] {
    for extra in [0, 6] {
      for is_for_last in [false, true] {
        time_drawn_scheme(api, edit rng, Shape { sizes, extra }, is_for_last)
      }
    }
  }

  time_many_assortments(api)
  if exec.stop(server, :term, 10s) is not :exited(0) { panic("the server didn't stop cleanly") }
}
