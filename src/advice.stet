// What stands between the leftovers and more cartons, just after a list has been packed.
import ./carton { Item, assortments, is_too_heavy, sharing_groups }
import ./combination { Label }
import ./line { Line, PieceGrams }
import ./piles { Pile, Stock, packable_piles }
import ./plan { make_plan }
import ./scheme { CartonPieces, Fill, Rule, Scheme }
import ./scope { Scope }

// An assortment carton, and the pieces of it that aren't among the leftovers.
pub data NextAssortment { rule: Size, contents: List<Item>, missing: List<Item> }

pub data Advice {
  next_assortments: List<NextAssortment>,
  overweight_rules: List<Label>,
  unmatched_rules: List<Label>,
}

// For each of the scheme's rules, the cartons that hold its ratio, if it has one.
type Matches = List<List<List<Item>>>

pub fn advise(scheme: Scheme, lines: [Line], scope: Scope = Scope {}) -> Advice {
  // This is most of the work for a large order, so it's done just once.
  matches: Matches = scheme.rules.map(rule => match rule {
    :assortment(assortment) => assortments(scheme, lines, assortment.ratio)
    :single_size(_) | :mixed(_) => []
  })

  Advice {
    next_assortments: if scope.is_interim {
      planned_assortments(scheme, lines, scope)
    } else {
      next_assortments(scheme, lines, scope, matches)
    },
    overweight_rules: overweight_rules(scheme, lines, matches),
    unmatched_rules: unmatched_rules(scheme, matches),
  }
}

// Packing the plan's ready cartons leaves the rest of it as it was, with the same pieces held. So
// the plan from before the list needn't be saved.
fn planned_assortments(scheme: Scheme, lines: [Line], scope: Scope) -> List<NextAssortment> {
  var found = List<NextAssortment>()
  for row in make_plan(scheme, lines) {
    if not scope.covers(lines, row.run.contents) { continue }

    if scheme.rules[row.run.rule] is :assortment(_) and row.missing() is some(missing) {
      found.push(NextAssortment { rule: row.run.rule, contents: row.run.contents, missing })
    }
  }

  found.sort_by_int(each => each.pieces_missing())
  found
}

fn NextAssortment.pieces_missing(self) -> Int { @missing.sum(item => item.pieces) }

// The assortments that are nearest to complete come first, and the scheme's preference settles a
// tie. No two share a line, so no leftover piece and no room under the surplus is counted twice.
// This is for after an ordinary list, when no rule can make a carton of what's left in its scope.
fn next_assortments(
  scheme: Scheme,
  lines: [Line],
  scope: Scope,
  matches: Matches,
) -> List<NextAssortment> {
  var candidates = possible_assortments(scheme, lines, scope, matches)
  candidates.sort_by_int(each => each.pieces_missing())

  rivals = Rivals(scheme, lines, candidates)
  var chosen = List<NextAssortment>(), is_used = List.filled(lines.size, false)
  for candidate in take candidates {
    if candidate.contents.any(item => is_used[item.line]) { continue }
    if rivals.would_take(scheme, lines, candidate) { continue }

    for item in candidate.contents { is_used[item.line] = true }
    chosen.push(candidate)
  }

  chosen
}

// Leaves out those that no further pieces would help: too heavy, or past the allowed surplus.
fn possible_assortments(
  scheme: Scheme,
  lines: [Line],
  scope: Scope,
  matches: Matches,
) -> List<NextAssortment> {
  var found = List<NextAssortment>()
  for rule, cartons in matches {
    for contents in cartons {
      if not scope.covers(lines, contents) { continue }
      if is_too_heavy(scheme, lines, contents) { continue }
      if contents.any(item => item.pieces > lines[item.line].room(scheme)) { continue }

      found.push(NextAssortment { rule, contents, missing: missing_from(lines, contents) })
    }
  }

  found
}

fn missing_from(lines: [Line], contents: [Item]) -> List<Item> {
  contents.filter_map(item => {
    Item { line: item.line, pieces: try CartonPieces.of(item.pieces - lines[item.line].leftover()) }
  })
}

// The other cartons that new pieces could go to. Asking these saves packing the whole order again
// for each of thousands of assortments.
type Rivals {
  assortments: Map<Size, List<NextAssortment>>,  // by the first line that each is missing
  stocks: Map<Size, Frozen<Stock>>,              // by each line that may mix with the stock
}

fn Rivals.new(scheme: Scheme, lines: [Line], candidates: [NextAssortment]) -> Rivals {
  var stocks = Map<Size, Frozen<Stock>>()
  for group in sharing_groups(scheme, lines, scheme.dimension_names()) {
    stock = Frozen.of(Stock(packable_piles(scheme, lines, group)))
    for line in group { stocks[line] = stock }
  }

  Rivals { assortments: candidates.group_by(each => each.missing[0].line), stocks }
}

// Whether the missing pieces would let an earlier rule make a carton. It can make none without
// them, so it would take at least one, and leave the assortment short again.
fn Rivals.would_take(self, scheme: Scheme, lines: [Line], next: NextAssortment) -> Bool {
  most_mixed = @most_in_mixed_carton(scheme, lines, next.missing)
  fills_other_carton = scheme.rules[..next.rule].any(rule => match rule {
    :assortment(_) => false
    // A share weighs no more than its whole assortment, which is within the limit.
    :single_size(fill) => next.contents.any(item => item.pieces >= fill.fewest())
    :mixed(fill) => most_mixed >= fill.fewest()
  })

  fills_other_carton or @completes_earlier_assortment(next)
}

// One assortment's lines may all mix, so they share a stock.
fn Rivals.most_in_mixed_carton(self, scheme: Scheme, lines: [Line], missing: [Item]) -> Int {
  piles =
    missing.map(item => Pile { piece_grams: lines[item.line].piece_grams, pieces: item.pieces })

  stock = @stocks.get(missing[0].line) else panic("every line is in a group")
  stock.value.most_that_fit(scheme, added: piles)
}

fn Rivals.completes_earlier_assortment(self, next: NextAssortment) -> Bool {
  next.missing.any(item => {
    @assortments.get(item.line) is some(others)
      and others.any(other => other.rule < next.rule and covers(next.missing, other.missing))
  })
}

fn covers(offered: [Item], wanted: [Item]) -> Bool {
  wanted.all(need => offered.any(item => item.line == need.line and item.pieces >= need.pieces))
}

// The rules that the weight limit keeps from packing some part of the order. That's often a mistake
// in a weight, which would otherwise go unexplained.
fn overweight_rules(scheme: Scheme, lines: [Line], matches: Matches) -> List<Label> {
  names_where(scheme, (at, rule) => match rule {
    :assortment(_) => matches[at].any(each => is_too_heavy(scheme, lines, each))
    :single_size(fill) => lines.any(line => leaves_out_heaviest(scheme, fill, [line.piece_grams]))
    :mixed(fill) => sharing_groups(scheme, lines, scheme.dimension_names()).any(group => {
      leaves_out_heaviest(scheme, fill, group.map(line => lines[line].piece_grams))
        or are_enough_but_too_heavy(scheme, fill, packable_piles(scheme, lines, group))
    })
  })
}

// Whether one of the heaviest pieces is too much, even in the emptiest carton of the lightest.
fn leaves_out_heaviest(scheme: Scheme, fill: Fill, weights: [PieceGrams]) -> Bool {
  weights.min() is some(lightest)
    and weights.max() is some(heaviest)
    and heaviest + (fill.fewest() - 1) * lightest > scheme.max_net_grams()
}

fn are_enough_but_too_heavy(scheme: Scheme, fill: Fill, piles: [Pile]) -> Bool {
  Stock(piles).most_that_fit(scheme) < fill.fewest() <= piles.sum(pile => pile.pieces)
}

// The assortments that apply to no part of the order. That's often a mistyped value in a ratio.
fn unmatched_rules(scheme: Scheme, matches: Matches) -> List<Label> {
  names_where(scheme, (at, rule) => rule is :assortment(_) and matches[at].is_empty())
}

fn names_where(scheme: Scheme, is_named: fn(Size, Rule) -> Bool) -> List<Label> {
  var names = List<Label>()
  for at, rule in scheme.rules {
    if is_named(at, rule) { names.push(rule.label()) }
  }

  names
}
