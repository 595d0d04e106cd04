// Generates orders in two colors, three sizes and two destinations, with their schemes and
// histories.
import sim
import ./combination { Combination, Label }
import ./model { Model }
import ./order { Count, OrderedLine }
import ./scheme { Assortment, Dimension, Fill, Hundredths, Rule, Scheme, Share }
import ./scope { Part, Scope }

const colors: List<Label> = ["Navy", "Red"]
const sizes: List<Label> = ["S", "M", "L"]
const ports: List<Label> = ["Hamburg", "Oslo"]

fn combination_of(values: [(Label, Label)]) -> Combination { Map.of_pairs(values) }

// The same combination, with its dimensions in any order.
fn reordered(combination: Combination) -> Combination {
  var values = List<(Label, Label)>()
  for name, value in combination { values.insert(Sim.below(values.size + 1), (name, value)) }
  combination_of(values)
}

fn draw_ratio(mixes_colors: Bool) -> List<Share> {
  by_color = Sim.below(if mixes_colors { 2 } else { 4 }) == 0
  var ratio = List<Share>()
  for size in sizes[Sim.below(3)..].first_items(3 - Sim.below(3)) {
    for color in colors.first_items(if by_color and mixes_colors { 2 } else { 1 }) {
      var of = combination_of([("size", size)])
      if by_color { of["color"] = color }
      ratio.push(Share { of, pieces: 1 + Sim.below(3) })
    }
  }

  ratio
}

pub fn draw_scheme() -> Scheme {
  mixes_colors = Sim.below(2) == 0
  var rules = List<Rule>()
  for at in 0..=Sim.below(4) {
    (name, most) = ("rule {at}", 1 + Sim.below(12))
    var fill = Fill { name, max_pieces: most }
    if Sim.below(4) > 0 { fill.min_pieces = 1 + Sim.below(most) }
    rules.push(match Sim.below(4) {
      0 => :single_size(fill)
      1 => :mixed(fill)
      else => :assortment(Assortment { name, ratio: draw_ratio(mixes_colors) })
    })
  }

  Scheme {
    dimensions: [
      Dimension { name: "color", may_mix: mixes_colors },
      Dimension { name: "size", may_mix: true },
      Dimension { name: "port", may_mix: Sim.below(4) == 0 },
    ],
    rules,
    max_gross_grams: 5 + Sim.below(40),
    empty_carton_grams: Sim.below(5),
    over_percent: Hundredths.units(Sim.below(3000)),
    short_percent: Hundredths.units(Sim.below(10_001)),
  }
}

pub fn draw_lines() -> List<OrderedLine> {
  var lines = List<OrderedLine>()
  for color in colors {
    for size in sizes {
      for destination in ports {
        if Sim.below(8) == 7 and not lines.is_empty() { continue }

        combination = combination_of([("color", color), ("size", size), ("port", destination)])
        line = OrderedLine {
          combination: reordered(combination),
          ordered: Sim.below(60),
          piece_grams: 1 + Sim.below(6),
        }

        lines.insert(Sim.below(lines.size + 1), line)
      }
    }
  }

  lines
}

fn draw_counts(lines: [OrderedLine]) -> List<Count> {
  lines.map(line => Count { combination: reordered(line.combination), pieces: Sim.below(20) })
}

// Two counts of one combination, which may take back more than is left over.
fn draw_corrections(lines: [OrderedLine]) -> List<Count> {
  combination = lines[Sim.below(lines.size)].combination
  List.filled_by(2, _ => Count { combination: reordered(combination), pieces: Sim.below(12) - 8 })
}

// New lines for the model's order. Most keep what's finished and packed, or few would be accepted.
fn draw_amendment(model: Model) -> List<OrderedLine> {
  var lines = draw_lines()
  if Sim.below(4) == 3 { return lines }

  for at, earlier in model.lines {
    if model.finished[at] == 0 { continue }

    lines.retain(line => line.combination != earlier.combination)
    lines.insert(Sim.below(lines.size + 1), OrderedLine {
      combination: reordered(earlier.combination),
      ordered: max(model.packed[at] + 30 - Sim.below(33), 0),
      piece_grams: 1 + Sim.below(6),
    })
  }

  lines
}

// Its part may be one that the order doesn't have, or doesn't keep apart.
fn draw_scope() -> Scope {
  part: Part? = match Sim.below(6) {
    4 => Part { dimension: "color", value: colors[Sim.below(2)] }
    5 => Part { dimension: "port", value: ports[Sim.below(2)] }
    else => none
  }

  Scope { is_interim: Sim.below(2) == 1, part }
}

// The last three hold a position in the order's lists, which may be one past the last.
pub type Step =
  | count(List<Count>)
  | amend(Scheme, List<OrderedLine>)
  | pack(Scope)
  | ship(Int)
  | cancel(Int)
  | restore(Int)

pub const turns_per_round = 5

// Each round enters counts, makes any two changes, tries to restore a list, and packs.
pub fn draw_step(model: Model, turn: Int) -> Step {
  match turn % turns_per_round {
    0 => :count(draw_counts(model.lines))
    1 | 2 => draw_change(model)
    3 => :restore(Sim.below(model.lists.size + 1))
    else => :pack(draw_scope())
  }
}

fn draw_change(model: Model) -> Step {
  match Sim.below(8) {
    0 => :count(draw_corrections(model.lines))
    1 => :amend(model.scheme, draw_amendment(model))
    2 => :amend(draw_scheme(), draw_amendment(model))
    3 => :ship(Sim.below(model.lists.size + 1))
    4 | 5 => :pack(draw_scope())
    else => :cancel(Sim.below(model.lists.size + 1))
  }
}

// A step of a history in which most lists are canceled, and often restored. Just a few lines are
// counted at a time, so some lists have no combination in common.
pub fn draw_list_step(model: Model) -> Step {
  if model.lists.is_empty() { return draw_packing(model) }

  at = Sim.below(model.lists.size)
  match Sim.below(12) {
    0..=4 => draw_packing(model)
    5 => draw_change(model)
    else => if model.lists[at].status is :canceled { :restore(at) } else { :cancel(at) }
  }
}

fn draw_packing(model: Model) -> Step {
  if Sim.below(2) == 0 { return :pack(draw_scope()) }

  :count(draw_counts(model.lines).filter(_ => Sim.below(3) == 0))
}
