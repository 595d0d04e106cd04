// Runs the largest orders through the built server: 5,000 lines in 8 dimensions, nearly 2 MB, under
// 50 assortments of 50 shares. Their lists have to outlast a kill. Both are then canceled and
// packed again to their plans. Those lists are canceled and restored, and one is reweighed and
// shipped. A third order is too large to pack whole, and is packed by color.
import exec
import json { Json }
import settings
import web

type Combination = Map<Text, Text>

data Login is Json { name: Text = "boss", password: Text = "a long password" }
data Session is Json { token: Text }
data Dimension { name: Text, may_mix: Bool }
data Share { of: Combination, pieces: Int }
data Rule { kind: Text = "assortment", name: Text, ratio: List<Share> }
Rule is Json { kind as "type" }

data Scheme {
  dimensions: List<Dimension>,
  rules: List<Rule>,
  max_gross_grams: Int = 1_000_000,
  empty_carton_grams: Int = 1_000,
}

data Buyer is Json { name: Text, scheme: Scheme }
data Line { combination: Combination, ordered: Int, piece_grams: Int = 100 }
data Order is Json { reference: Text = "PO", lines: List<Line> }
data Count { combination: Combination, pieces: Int }
data Counts is Json { counts: List<Count> }
data Saved is Json { id: Text }
data Totals { cartons: Int, pieces: Int }
data UnfitRow { gross_grams: Int }
data Sheet is Json { totals: Totals, unfit_cartons: List<UnfitRow> = [] }
data PlanRow { ready: Int }
data Plan is Json { rows: List<PlanRow> }

const line_count = 5_000

fn garment(color: Int, size: Int) -> Combination {
  values = [0, 0, 0, 0, 0, 0, color, size]
  Map.of_pairs(List.filled_by(8, at => ("d{at}", values[at].zero_pad(33))))
}

fn start() -> exec.Child {
  program = settings.program("PROGRAM") else panic("PROGRAM isn't set")
  options = exec.Start {
    output: :pipe,
    error: :inherit,
    settings: [
      exec.EnvVar { name: "ADMIN_NAME", value: "boss" },
      exec.EnvVar { name: "ADMIN_PASSWORD", value: "a long password" },
    ],
    overrides: exec.any_environment(),
  }

  :started(server) = exec.start(program, options) else panic("the server didn't start")
  if Exec.stream(server, :output)?.next() is none { panic("the server didn't start") }
  server
}

fn fetch_sheet(api: web.Client, method: Str, path: Url) -> Sheet {
  json.decode<Sheet>(api.request(path, web.Request { method, max_body: 100_000_000 }).body)
}

// Adds the buyer, places an order, counts it, and returns its id.
fn place(api: web.Client, buyer: Buyer, counts: List<Count>, ordered: Int) -> Text {
  id = api.post_json<Saved>("/buyers", json.encode(buyer)).id
  lines = counts.map(count => Line { combination: count.combination, ordered })
  order = api.post_json<Saved>("/buyers/{id}/orders", json.encode(Order { lines })).id
  _ = api.post_json<Saved>("/orders/{order}/counts", json.encode(Counts { counts }))
  order
}

// Places an order, counts it, packs it, and returns its id. `share` takes a rule's position, and a
// position in its ratio.
fn pack(api: web.Client, name: Str, counts: List<Count>, share: fn(Int, Int) -> Share) -> Text {
  scheme = Scheme {
    dimensions: List.filled_by(8, at => Dimension { name: "d{at}", may_mix: at > 0 }),
    rules: List.filled_by(50, rule => Rule {
      name: "{rule}",
      ratio: List.filled_by(50, at => share(rule, at)),
    }),
  }

  order = place(api, Buyer { name, scheme }, counts, ordered: 100_000_000)
  preview = fetch_sheet(api, "GET", "/orders/{order}/preview")
  if fetch_sheet(api, "POST", "/orders/{order}/lists") != preview { panic("the preview was wrong") }
  order
}

fn check_totals(api: web.Client, order: Str, expected: Totals) {
  if fetch_sheet(api, "GET", "/orders/{order}/lists/1").totals != expected {
    panic("a list is wrong")
  }
}

// Amends the order to just the pieces that were counted, at this weight.
fn amend(api: web.Client, order: Str, counts: [Count], piece_grams: Int) {
  lines =
    counts.map(count => Line { combination: count.combination, ordered: count.pieces, piece_grams })
  request = web.Request { method: "PUT", body: :json(json.encode(Order { lines })) }
  _ = api.request("/orders/{order}", request)
}

// Replaces the first list with an interim one, for a part that has every line.
fn pack_to_plan(api: web.Client, order: Str, counts: [Count]) {
  totals = fetch_sheet(api, "POST", "/orders/{order}/lists/1/cancel").totals
  amend(api, order, counts, 100)
  shown = api.request("/orders/{order}/plan", web.Request { max_body: 100_000_000 })
  if json.decode<Plan>(shown.body).rows.sum(row => row.ready) != totals.cartons {
    panic("a plan is wrong")
  }

  path: Url = "/orders/{order}/lists?interim=true&dimension=d0&value={0.zero_pad(33)}"
  if fetch_sheet(api, "POST", path).totals != totals { panic("an interim list is wrong") }

  _ = fetch_sheet(api, "POST", "/orders/{order}/lists/2/cancel")
  if fetch_sheet(api, "POST", "/orders/{order}/lists/2/restore").totals != totals {
    panic("a restored list is wrong")
  }
}

fn status_of(api: web.Client, method: Str, path: Url) -> Int {
  :response(reply) = api.send(path, web.Request { method }) else panic("the server didn't reply")
  reply.status
}

// README.md's example of an order that's within every other limit.
fn pack_by_color(api: web.Client) {
  scheme = Scheme {
    dimensions: List.filled_by(8, at => Dimension { name: "d{at}", may_mix: at == 7 }),
    rules: List.filled_by(50, rule => Rule {
      name: "{rule}",
      ratio: List.filled_by(50, size => Share {
        of: Map.of_pairs([("d7", size.zero_pad(33))]),
        pieces: if size == rule { 100 } else { 1 },
      }),
    }),
  }

  counts =
    List.filled_by(line_count, at => Count { combination: garment(at / 50, at % 50), pieces: 160 })
  order = place(api, Buyer { name: "too large", scheme }, counts, ordered: 160)
  refusals = [
    status_of(api, "GET", "/orders/{order}/plan"),
    status_of(api, "GET", "/orders/{order}/preview"),
    status_of(api, "POST", "/orders/{order}/lists"),
  ]

  if refusals != [507, 507, 413] { panic("the whole order wasn't refused") }

  for color in [0, 99] {
    path: Url = "/orders/{order}/lists?dimension=d6&value={color.zero_pad(33)}"
    if fetch_sheet(api, "POST", path).totals != Totals { cartons: 50, pieces: 50 * 149 } {
      panic("a color's list is wrong")
    }
  }
}

fn main() {
  url = settings.url("URL") else panic("URL isn't set")
  var api = web.Client { site: web.site(url) }, server = start()
  api.auth =
    web.bearer_from_secret(api.post_json<Session>("/login", json.encode(Login {})).token, url)

  // Every share names all 8 dimensions, and is found among the order's last lines.
  plenty = List.filled_by(line_count, at => Count {
    combination: garment(at / 50, at % 50),
    pieces: 100_000_000,
  })

  slowest =
    pack(api, "slowest", plenty, (rule, size) => Share { of: garment(99, size), pieces: 50 - rule })

  // Each rule needs a size of its own, of which there's one piece, so no two cartons are alike.
  scarce = List.filled_by(line_count, at => Count {
    combination: garment(at / 99, at % 99),
    pieces: if at % 99 < 49 { 1_000 } else { 1 },
  })

  longest = pack(api, "longest", scarce, (rule, at) => {
    size = if at < 49 { at } else { 49 + rule }
    Share { of: Map.of_pairs([("d7", size.zero_pad(33))]), pieces: 1 }
  })

  _ = exec.stop(server, :kill, 0s)
  server = start()
  check_totals(api, slowest, Totals { cartons: 2_000_000, pieces: 5_000_000_000 })

  // 50 colors suit every rule, and the last has just the sizes for the first rule.
  check_totals(api, longest, Totals { cartons: 2_501, pieces: 2_501 * 50 })

  pack_to_plan(api, slowest, plenty)
  pack_to_plan(api, longest, scarce)

  amend(api, longest, scarce, 1_000_000)
  unfit = fetch_sheet(api, "GET", "/orders/{longest}/lists/2").unfit_cartons
  if unfit != List.filled(2_501, UnfitRow { gross_grams: 50_001_000 }) {
    panic("the unfit cartons are wrong")
  }

  amend(api, longest, scarce, 100)
  _ = fetch_sheet(api, "POST", "/orders/{longest}/lists/2/ship")
  pack_by_color(api)
  if exec.stop(server, :term, 10s) is not :exited(0) { panic("the server didn't stop cleanly") }
}
