// Generates orders in two colors, three sizes and two destinations, and schemes to pack them by.
import sim
import ./combination { Combination, Label }
import ./order { OrderedLine }
import ./scheme { Assortment, Dimension, Fill, Hundredths, Rule, Scheme, Share }

const colors: List<Label> = ["Navy", "Red"]
const sizes: List<Label> = ["S", "M", "L"]
const ports: List<Label> = ["Hamburg", "Oslo"]

fn combination_of(values: [(Label, Label)]) -> Combination { Map.of_pairs(values) }

fn draw_ratio(mixes_colors: Bool) -> List<Share> {
  by_color = Sim.below(if mixes_colors { 2 } else { 4 }) == 0
  var ratio = List<Share>()
  for size in sizes[Sim.below(2)..] {
    for color in colors.first_items(if by_color and mixes_colors { 2 } else { 1 }) {
      var of = combination_of([("size", size)])
      if by_color { of["color"] = color }
      ratio.push(Share { of, pieces: 1 + Sim.below(3) })
    }
  }

  ratio
}

pub fn draw_scheme() -> Scheme {
  mixes_colors = Sim.below(2) == 0
  var rules = List<Rule>()
  for at in 0..=Sim.below(4) {
    (name, most) = ("rule {at}", 1 + Sim.below(12))
    var fill = Fill { name, max_pieces: most }
    if Sim.below(4) > 0 { fill.min_pieces = 1 + Sim.below(most) }
    rules.push(match Sim.below(4) {
      0 => :single_size(fill)
      1 => :mixed(fill)
      else => :assortment(Assortment { name, ratio: draw_ratio(mixes_colors) })
    })
  }

  Scheme {
    dimensions: [
      Dimension { name: "color", may_mix: mixes_colors },
      Dimension { name: "size", may_mix: true },
      Dimension { name: "port", may_mix: Sim.below(4) == 0 },
    ],
    rules,
    max_gross_grams: 5 + Sim.below(40),
    empty_carton_grams: Sim.below(5),
    over_percent: Hundredths.units(Sim.below(3000)),
    short_percent: Hundredths.units(Sim.below(10_001)),
  }
}

pub fn draw_lines() -> List<OrderedLine> {
  var lines = List<OrderedLine>()
  for color in colors {
    for size in sizes {
      for destination in ports {
        if Sim.below(8) == 7 { continue }

        combination = combination_of([("color", color), ("size", size), ("port", destination)])
        line = OrderedLine { combination, ordered: Sim.below(60), piece_grams: 1 + Sim.below(6) }
        lines.insert(Sim.below(lines.size + 1), line)
      }
    }
  }

  lines
}
