// What SPEC.md promises about cartons, in the terms that claims use. None of this runs, and it
// calls none of the code that it judges.
import ./carton { Item, Run }
import ./line { Line }
import ./scheme { Fill, Scheme, Share }

pub spec fn pieces_in(contents: [Item], line: Int) -> Int {
  contents.sum(item => if item.line == line { item.pieces } else { 0 })
}

pub spec fn pieces_packed(runs: [Run], line: Int) -> Int {
  runs.sum(run => run.cartons * pieces_in(run.contents, line))
}

spec fn is_within_weight(scheme: Scheme, lines: [Line], contents: [Item]) -> Bool {
  scheme.empty_carton_grams + grams_in(lines, contents) <= scheme.max_gross_grams
}

pub spec fn grams_in(lines: [Line], contents: [Item]) -> Int {
  contents.sum(item => item.pieces * (lines.get(item.line)?.piece_grams else 0))
}

// Both lines exist, and agree in every dimension that the buyer keeps apart.
pub spec fn may_share(scheme: Scheme, lines: [Line], one: Int, other: Int) -> Bool {
  0 <= one < lines.size and 0 <= other < lines.size and every dimension in scheme.dimensions {
    dimension.may_mix
      or lines[one].combination.get(dimension.name) == lines[other].combination.get(dimension.name)
  }
}

pub spec fn all_may_share(scheme: Scheme, lines: [Line], group: [Size]) -> Bool {
  every one in group {
    every other in group { may_share(scheme, lines, one, other) }
  }
}

pub spec fn keeps_apart(scheme: Scheme, lines: [Line], contents: [Item]) -> Bool {
  every one in contents {
    every other in contents { may_share(scheme, lines, one.line, other.line) }
  }
}

pub spec fn is_share(lines: [Line], item: Item, share: Share) -> Bool {
  item.pieces == share.pieces
    and item.line < lines.size
    and every name, value in share.of { lines[item.line].combination.get(name) == value }
}

pub spec fn holds_ratio(lines: [Line], contents: [Item], ratio: [Share]) -> Bool {
  contents.size == ratio.size and every at, share in ratio { is_share(lines, contents[at], share) }
}

pub spec fn is_filled(contents: [Item], fill: Fill) -> Bool {
  (fill.min_pieces else fill.max_pieces) <= contents.sum(item => item.pieces) <= fill.max_pieces
}

// The buyer would accept this carton under the rule at that position.
pub spec fn is_acceptable(scheme: Scheme, lines: [Line], rule: Size, contents: [Item]) -> Bool {
  is_within_weight(scheme, lines, contents)
    and keeps_apart(scheme, lines, contents)
    and rule < scheme.rules.size
    and match scheme.rules[rule] {
      :assortment(assortment) => holds_ratio(lines, contents, assortment.ratio)
      :single_size(fill) => is_filled(contents, fill) and contents.size == 1
      :mixed(fill) => is_filled(contents, fill)
    }
}

pub spec fn all_acceptable(scheme: Scheme, lines: [Line], runs: [Run]) -> Bool {
  every run in runs { is_acceptable(scheme, lines, run.rule, run.contents) }
}
