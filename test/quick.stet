// Times large orders' lists on the built server. Every other write waits while a list is packed,
// canceled or restored, so each of those has to be quick.
import json { Json }
import random
import web
import ./harness {
  Assortment, Buyer, Combination, Dimension, Fill, Line, Quantity, Rule, Scheme, Share,
  enter_counts, large_request, line_count, log_in, place, start, stop,
}

const time_limit = 2s

data CartonRow { first: Int, last: Int, rule: Text, contents: List<Quantity> }
data Needed { rule: Text }

data Sheet is Json {
  cartons: List<CartonRow>,
  leftovers: List<Quantity>,
  next_assortments: List<Needed>,
}

// Besides a color and a size, each line has `extra` dimensions in which they all agree.
data Shape { sizes: Int, extra: Int = 0 }

fn Shape.garment(self, at: Int) -> Combination {
  common: List<(Text, Text)> = List.filled_by(@extra, each => ("d{each}", "same"))
  Map.of_pairs(common + [("color", "{at / @sizes}"), ("size", "{at % @sizes}")])
}

// An order whose lines each have a weight of their own. Three of the first are finished, and one of
// every other. Returns its id.
fn place_and_count(api: web.Client, name: Str, shape: Shape, rules: List<Rule>) -> Text {
  dimensions = shape.garment(0).keys().map(each => Dimension { name: each, may_mix: true })
  scheme = Scheme { dimensions, rules, empty_carton_grams: 800 }
  lines = List.filled_by(line_count, at => Line {
    combination: shape.garment(at),
    ordered: 1_000,
    piece_grams: at + 1,
  })

  order = place(api, Buyer { name, scheme }, lines)
  var counts = lines.map(line => Quantity { combination: line.combination, pieces: 1 })
  counts[0].pieces = 3
  enter_counts(api, order, counts)
  order
}

// Packs, cancels and restores the order's first list, and returns it.
fn time_list(api: web.Client, name: Str, order: Str) -> Sheet {
  paths: List<Url> = [
    "/orders/{order}/lists",
    "/orders/{order}/lists/1/cancel",
    "/orders/{order}/lists/1/restore",
  ]

  var sheets = List<Sheet>()
  for path in paths {
    started = Clock.monotonic()
    reply = api.request(path, large_request("POST"))
    took = Clock.monotonic() - started
    if took >= time_limit { panic("a list for {name} took {took}") }
    sheets.push(json.decode<Sheet>(reply.body))
  }

  if sheets.any(sheet => sheet != sheets[0]) { panic("a list for {name} changed") }
  sheets[0]
}

const solid: Rule = :single_size(Fill { name: "solid", max_pieces: 2 })

// The same number of pieces in each size, of any one color.
fn of_each_color(shape: Shape, pieces: Int) -> Rule {
  ratio =
    List.filled_by(shape.sizes, size => Share { of: Map.of_pairs([("size", "{size}")]), pieces })
  :assortment(Assortment { name: "{pieces}", ratio })
}

// Its shares name every dimension, and are the order's last lines.
fn of_last_color(shape: Shape, pieces: Int) -> Rule {
  ratio =
    List.filled_by(shape.sizes, at => Share { of: shape.garment(line_count - 1 - at), pieces })
  :assortment(Assortment { name: "{pieces}", ratio })
}

// The solid rule would take the pieces for each of 240,000 assortments, so none is suggested.
fn time_many_assortments(api: web.Client) {
  (name, shape) = ("many assortments", Shape { sizes: 1 })
  rules = [solid] + List.filled_by(48, at => of_each_color(shape, 52 - at))
  sheet = time_list(api, name, place_and_count(api, name, shape, rules))

  contents: List<Quantity> = [Quantity { combination: shape.garment(0), pieces: 2 }]
  expected = Sheet {
    cartons: [CartonRow { first: 1, last: 1, rule: "solid", contents }],
    leftovers: List.filled_by(line_count, at => Quantity {
      combination: shape.garment(at),
      pieces: 1,
    }),
    next_assortments: [],
  }

  if sheet != expected { panic("the list for {name} is wrong") }
}

// 48 assortments, in any order, with the solid rule and a mixed one among them.
fn time_drawn_scheme(api: web.Client, edit rng: random.Rng, shape: Shape, is_for_last: Bool) {
  var rules = List.filled_by(48, at => {
    if is_for_last { of_last_color(shape, 52 - at) } else { of_each_color(shape, 52 - at) }
  })

  match rng.below(3) {
    0 => rules.reverse()
    1 => rng.shuffle(edit rules)
    else => {}
  }

  // About 1,400 of the leftovers fit in a carton, so this may or may not take an assortment's.
  mixed: Rule = :mixed(Fill { name: "mixed", max_pieces: 1_420 + rng.below(60) })
  for rule in [solid, mixed] { rules.insert(rng.below(2) * rng.below(rules.size + 1), rule) }

  name = "{shape.sizes} sizes, {shape.extra} extra, {is_for_last}"
  _ = time_list(api, name, place_and_count(api, name, shape, rules))
}

fn main() {
  server = start()
  api = log_in()
  var rng = random.new(1)
  for sizes in [1, 2, 10, 50] {
    for extra in [0, 6] {
      for is_for_last in [false, true] {
        time_drawn_scheme(api, edit rng, Shape { sizes, extra }, is_for_last)
      }
    }
  }

  time_many_assortments(api)
  stop(server)
}
