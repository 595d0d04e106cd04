// Values that several files' tests start from.
import json
import ./combination { Combination, Label }
import ./line { Line, PieceGrams, Pieces }
import ./order { Count, OrderedLine }
import ./scheme { Rule, Scheme }

// Sizes may share a carton, and colors may not.
pub const nordic_scheme = `
  {"dimensions": [
    {"name": "color"},
    {"name": "size", "values": ["S", "M", "L"], "may_mix": true}],
  "max_gross_grams": 6000, "empty_carton_grams": 800, "over_percent": 3, "short_percent": 2.5,
  "rules": [
    {"type": "assortment", "name": "A", "ratio": [
      {"of": {"size": "S"}, "pieces": 2},
      {"of": {"size": "M"}, "pieces": 4},
      {"of": {"size": "L"}, "pieces": 2}]},
    {"type": "single_size", "name": "solid", "max_pieces": 10},
    {"type": "mixed", "name": "rest", "max_pieces": 10, "min_pieces": 8}]}
  `

pub fn buyer_json(name: Str, scheme: Str = nordic_scheme) -> Text {
  "\{\"name\": \"{name}\", \"scheme\": {scheme}}"
}

pub fn nordic() -> Scheme { json.decode<Scheme>(nordic_scheme) }

pub fn garment(color: Label, size: Label) -> Combination {
  var combination: Combination = Map()
  combination["color"] = color
  combination["size"] = size
  combination
}

pub fn ordered(pieces: Pieces, color: Label, size: Label, grams: PieceGrams = 400) -> OrderedLine {
  OrderedLine { combination: garment(color, size), ordered: pieces, piece_grams: grams }
}

pub fn navy(small: Pieces, medium: Pieces, small_grams: PieceGrams = 400) -> List<OrderedLine> {
  [ordered(small, "Navy", "S", grams: small_grams), ordered(medium, "Navy", "M")]
}

// A line for each of the Nordic scheme's sizes.
pub fn navy_lines() -> List<OrderedLine> {
  [
    ordered(100, "Navy", "S", grams: 400),
    ordered(200, "Navy", "M", grams: 450),
    ordered(100, "Navy", "L", grams: 500),
  ]
}

pub fn daily_lines(color: Label) -> List<OrderedLine> {
  [ordered(20, color, "S"), ordered(53, color, "M")]
}

pub fn navy_counts(small: Int, medium: Int, large: Int) -> List<Count> {
  [
    Count { combination: garment("Navy", "S"), pieces: small },
    Count { combination: garment("Navy", "M"), pieces: medium },
    Count { combination: garment("Navy", "L"), pieces: large },
  ]
}

pub fn stock(color: Label, size: Label, finished: Pieces, grams: PieceGrams = 100) -> Line {
  Line { combination: garment(color, size), ordered: 100, piece_grams: grams, finished }
}

// The sample's dimensions and limits, which leave 5,200 grams for garments, with other rules.
pub fn with_rules(rules: [Str]) -> Scheme {
  Scheme { ..nordic(), rules: rules.map(rule => json.decode<Rule>(rule)) }
}

// Like `with_rules`, but it takes any size, and tolerates nothing over or short.
pub fn plain_scheme(rules: [Str]) -> Scheme {
  var scheme = Scheme { ..with_rules(rules), over_percent: 0, short_percent: 0 }
  scheme.dimensions[1].values = none
  scheme
}

pub fn size_ratio(name: Str, shares: [(Int, Str)]) -> Text {
  ratio = shares.map(((pieces, size)) => "\{\"of\": \{\"size\": \"{size}\"}, \"pieces\": {pieces}}")
  "\{\"type\": \"assortment\", \"name\": \"{name}\", \"ratio\": [{ratio.join(", ")}]}"
}

pub const one_to_two: Text = size_ratio("A", [(1, "S"), (2, "M")])
pub const four_to_six: Text = size_ratio("A", [(4, "S"), (6, "M")])
pub const solid_tens = `{"type": "single_size", "name": "solid", "max_pieces": 10}`
pub const mixed_tens = `{"type": "mixed", "name": "mix", "max_pieces": 10}`

// Its last rule packs anything, so an ordinary list leaves nothing for tomorrow's assortments.
pub fn daily_scheme() -> Scheme {
  any_mix = `{"type": "mixed", "name": "mix", "max_pieces": 10, "min_pieces": 1}`
  plain_scheme([four_to_six, solid_tens, any_mix])
}
