// Runs the largest orders through the built server: 5,000 lines in 8 dimensions, nearly 2 MB, under
// 50 assortments of 50 shares.
import exec
import json { Json }
import web
import ./harness {
  Assortment, Buyer, Combination, Dimension, Line, Order, Quantity, Scheme, Share, enter_counts,
  large_request, line_count, log_in, place, start, stop,
}

data Totals { cartons: Int, pieces: Int }
data UnfitRow { gross_grams: Int }
data Summary is Json { totals: Totals, unfit_cartons: List<UnfitRow> = [] }
data PlanRow { ready: Int }
data Plan is Json { rows: List<PlanRow> }

fn fetch_summary(api: web.Client, method: Str, path: Url) -> Summary {
  json.decode<Summary>(api.request(path, large_request(method)).body)
}

fn status_of(api: web.Client, method: Str, path: Url) -> Int {
  :response(reply) = api.send(path, web.Request { method }) else panic("the server didn't reply")
  reply.status
}

fn long_value(number: Int) -> Text { number.zero_pad(33) }

// The color is dimension d6, and the size is d7.
fn garment(color: Int, size: Int) -> Combination {
  values = [0, 0, 0, 0, 0, 0, color, size]
  Map.of_pairs(List.filled_by(8, at => ("d{at}", long_value(values[at]))))
}

fn of_size(size: Int) -> Combination { Map.of_pairs([("d7", long_value(size))]) }

// As many colors as there's room for. `pieces` takes a size.
fn in_sizes(sizes: Int, pieces: fn(Int) -> Int) -> List<Quantity> {
  List.filled_by(line_count, at => Quantity {
    combination: garment(at / sizes, at % sizes),
    pieces: pieces(at % sizes),
  })
}

// The first `kept_apart` dimensions may not mix. `share` takes a rule's position, and a position in
// its ratio.
fn largest_scheme(kept_apart: Int, share: fn(Int, Int) -> Share) -> Scheme {
  Scheme {
    dimensions: List.filled_by(8, at => Dimension { name: "d{at}", may_mix: at >= kept_apart }),
    rules: List.filled_by(50, rule => :assortment(Assortment {
      name: "{rule}",
      ratio: List.filled_by(50, at => share(rule, at)),
    })),
    empty_carton_grams: 1_000,
  }
}

const usual_grams = 100

data CountedOrder { id: Text, counts: List<Quantity> }

fn place_and_count(
  api: web.Client,
  buyer: Buyer,
  take counts: List<Quantity>,
  ordered: Int,
) -> CountedOrder {
  lines =
    counts.map(count => Line { combination: count.combination, ordered, piece_grams: usual_grams })
  id = place(api, buyer, lines)
  enter_counts(api, id, counts)
  CountedOrder { id, counts }
}

// Every share names all 8 dimensions, and is found among the order's last lines.
fn slowest_order(api: web.Client) -> CountedOrder {
  scheme = largest_scheme(1, (rule, size) => Share { of: garment(99, size), pieces: 50 - rule })
  counts = in_sizes(50, _ => 100_000_000)
  place_and_count(api, Buyer { name: "slowest", scheme }, counts, ordered: 100_000_000)
}

// Each rule needs a size of its own, of which there's one piece, so no two cartons are alike.
fn longest_order(api: web.Client) -> CountedOrder {
  scheme = largest_scheme(1, (rule, at) => Share {
    of: of_size(if at < 49 { at } else { 49 + rule }),
    pieces: 1,
  })

  counts = in_sizes(99, size => if size < 49 { 1_000 } else { 1 })
  place_and_count(api, Buyer { name: "longest", scheme }, counts, ordered: 100_000_000)
}

// README.md's example of an order that's within every other limit.
fn too_large_order(api: web.Client) -> CountedOrder {
  scheme = largest_scheme(7, (rule, size) => Share {
    of: of_size(size),
    pieces: if size == rule { 100 } else { 1 },
  })

  place_and_count(api, Buyer { name: "too large", scheme }, in_sizes(50, _ => 160), ordered: 160)
}

// Amends the order to just the pieces that were counted, at this weight.
fn amend(api: web.Client, order: CountedOrder, piece_grams: Int) {
  lines = order.counts.map(count => Line {
    combination: count.combination,
    ordered: count.pieces,
    piece_grams,
  })

  request = web.Request { method: "PUT", body: :json(json.encode(Order { lines })) }
  _ = api.request("/orders/{order.id}", request)
}

fn pack_as_previewed(api: web.Client, order: CountedOrder) {
  preview = fetch_summary(api, "GET", "/orders/{order.id}/preview")
  if fetch_summary(api, "POST", "/orders/{order.id}/lists") != preview {
    panic("the preview was wrong")
  }
}

fn check_first_list(api: web.Client, order: CountedOrder, totals: Totals) {
  if fetch_summary(api, "GET", "/orders/{order.id}/lists/1").totals != totals {
    panic("a list is wrong")
  }
}

// Replaces the first list with an interim one, for a part that has every line.
fn pack_to_plan(api: web.Client, order: CountedOrder) {
  totals = fetch_summary(api, "POST", "/orders/{order.id}/lists/1/cancel").totals
  amend(api, order, usual_grams)
  shown = api.request("/orders/{order.id}/plan", large_request("GET"))
  if json.decode<Plan>(shown.body).rows.sum(row => row.ready) != totals.cartons {
    panic("a plan is wrong")
  }

  path: Url = "/orders/{order.id}/lists?interim=true&dimension=d0&value={long_value(0)}"
  if fetch_summary(api, "POST", path).totals != totals { panic("an interim list is wrong") }
}

fn cancel_and_restore(api: web.Client, order: CountedOrder, totals: Totals) {
  _ = fetch_summary(api, "POST", "/orders/{order.id}/lists/2/cancel")
  if fetch_summary(api, "POST", "/orders/{order.id}/lists/2/restore").totals != totals {
    panic("a restored list is wrong")
  }
}

// The list has this many rows, each of one carton of 50 pieces.
fn reweigh_and_ship(api: web.Client, order: CountedOrder, rows: Size) {
  amend(api, order, 1_000_000)
  unfit = fetch_summary(api, "GET", "/orders/{order.id}/lists/2").unfit_cartons
  if unfit != List.filled(rows, UnfitRow { gross_grams: 50_001_000 }) {
    panic("the unfit cartons are wrong")
  }

  amend(api, order, usual_grams)
  _ = fetch_summary(api, "POST", "/orders/{order.id}/lists/2/ship")
}

fn check_refused_whole(api: web.Client, order: CountedOrder) {
  refusals = [
    status_of(api, "GET", "/orders/{order.id}/plan"),
    status_of(api, "GET", "/orders/{order.id}/preview"),
    status_of(api, "POST", "/orders/{order.id}/lists"),
  ]

  if refusals != [507, 507, 413] { panic("the whole order wasn't refused") }
}

fn pack_by_color(api: web.Client, order: CountedOrder) {
  for color in [0, 99] {
    path: Url = "/orders/{order.id}/lists?dimension=d6&value={long_value(color)}"
    if fetch_summary(api, "POST", path).totals != Totals { cartons: 50, pieces: 50 * 149 } {
      panic("a color's list is wrong")
    }
  }
}

// The order's list outlasts a kill, and is then replaced by an interim one, which is restored.
fn take_through_lists(
  api: web.Client,
  edit server: exec.Child,
  order: CountedOrder,
  totals: Totals,
) {
  pack_as_previewed(api, order)
  _ = exec.stop(server, :kill, 0s)
  server = start()
  check_first_list(api, order, totals)
  pack_to_plan(api, order)
  cancel_and_restore(api, order, totals)
}

fn try_slowest_order(api: web.Client, edit server: exec.Child) {
  totals = Totals { cartons: 2_000_000, pieces: 5_000_000_000 }
  take_through_lists(api, edit server, slowest_order(api), totals)
}

fn try_longest_order(api: web.Client, edit server: exec.Child) {
  // 50 colors suit every rule, and the last has just the sizes for the first rule.
  (order, cartons) = (longest_order(api), 2_501)
  take_through_lists(api, edit server, order, Totals { cartons, pieces: cartons * 50 })
  reweigh_and_ship(api, order, rows: cartons)
}

fn try_too_large_order(api: web.Client) {
  order = too_large_order(api)
  check_refused_whole(api, order)
  pack_by_color(api, order)
}

fn main() {
  var server = start()
  api = log_in()
  try_slowest_order(api, edit server)
  try_longest_order(api, edit server)
  try_too_large_order(api)
  stop(server)
}
