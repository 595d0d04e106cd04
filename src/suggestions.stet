// Which pieces to finish next, so that they complete another assortment.
import ./carton { Item, assortments, is_too_heavy, sharing_groups }
import ./line { Line }
import ./piles { Pile, Stock, packable_piles }
import ./plan { make_plan }
import ./scheme { CartonPieces, Scheme }
import ./scope { Scope }

// An assortment carton, and the pieces of it that aren't among the leftovers.
pub data NextAssortment { rule: Size, contents: List<Item>, missing: List<Item> }

// Packing the plan's ready cartons leaves the rest of it as it was, with the same pieces held. So
// the plan from before the list needn't be saved.
pub fn planned_assortments(scheme: Scheme, lines: [Line], scope: Scope) -> List<NextAssortment> {
  var found = List<NextAssortment>()
  for row in make_plan(scheme, lines) {
    if not scope.covers(lines, row.run.contents) { continue }

    if scheme.rules[row.run.rule] is :assortment(_) and row.missing() is some(missing) {
      found.push(NextAssortment { rule: row.run.rule, contents: row.run.contents, missing })
    }
  }

  found.sort_by_int(each => each.pieces_missing())
  found
}

fn NextAssortment.pieces_missing(self) -> Int { @missing.sum(item => item.pieces) }

// Of one rule's cartons, leaves out those that no further pieces would help: too heavy, or past the
// allowed surplus.
pub fn possible_assortments(
  scheme: Scheme,
  lines: [Line],
  scope: Scope,
  rule: Size,
  take cartons: List<List<Item>>,
) -> List<NextAssortment> {
  var found = List<NextAssortment>()
  for contents in take cartons {
    if not scope.covers(lines, contents) { continue }
    if is_too_heavy(scheme, lines, contents) { continue }
    if contents.any(item => item.pieces > lines[item.line].room(scheme)) { continue }

    missing = missing_from(lines, contents)
    found.push(NextAssortment { rule, contents, missing })
  }

  found
}

fn missing_from(lines: [Line], contents: [Item]) -> List<Item> {
  contents.filter_map(item => {
    Item { line: item.line, pieces: try CartonPieces.of(item.pieces - lines[item.line].leftover()) }
  })
}

// The assortments that are nearest to complete come first, and the scheme's preference settles a
// tie. No two share a line, so no leftover piece and no room under the surplus is counted twice.
// This is for after an ordinary list, when no rule can make a carton of what's left in its scope.
pub fn nearest_assortments(
  scheme: Scheme,
  lines: [Line],
  take candidates: List<NextAssortment>,
) -> List<NextAssortment> {
  candidates.sort_by_int(each => each.pieces_missing())

  rivals = Rivals(scheme, lines, candidates)
  var chosen = List<NextAssortment>(), is_used = List.filled(lines.size, false)
  for candidate in take candidates {
    if candidate.contents.any(item => is_used[item.line]) { continue }
    if rivals.would_take(scheme, lines, candidate) { continue }

    for item in candidate.contents { is_used[item.line] = true }
    chosen.push(candidate)
  }

  chosen
}

// The other cartons that new pieces could go to. Asking these saves packing the whole order again
// for each of thousands of assortments.
type Rivals {
  assortments: Map<Size, List<NextAssortment>>,  // by the first line that each is missing
  stocks: Map<Size, Frozen<Stock>>,              // by each line that may mix with the stock
}

fn Rivals.new(scheme: Scheme, lines: [Line], candidates: [NextAssortment]) -> Rivals {
  var stocks = Map<Size, Frozen<Stock>>()
  for group in sharing_groups(scheme, lines, scheme.dimension_names()) {
    stock = Frozen.of(Stock(packable_piles(scheme, lines, group)))
    for line in group { stocks[line] = stock }
  }

  Rivals { assortments: candidates.group_by(each => each.missing[0].line), stocks }
}

// Whether the missing pieces would let an earlier rule make a carton. It can make none without
// them, so it would take at least one, and leave the assortment short again.
fn Rivals.would_take(self, scheme: Scheme, lines: [Line], next: NextAssortment) -> Bool {
  most_mixed = @most_in_mixed_carton(scheme, lines, next.missing)
  fills_other_carton = scheme.rules[..next.rule].any(rule => match rule {
    :assortment(_) => false
    // A share weighs no more than its whole assortment, which is within the limit.
    :single_size(fill) => next.contents.any(item => item.pieces >= fill.fewest())
    :mixed(fill) => most_mixed >= fill.fewest()
  })

  fills_other_carton or @completes_earlier_assortment(next)
}

// One assortment's lines may all mix, so they share a stock.
fn Rivals.most_in_mixed_carton(self, scheme: Scheme, lines: [Line], missing: [Item]) -> Int {
  piles =
    missing.map(item => Pile { piece_grams: lines[item.line].piece_grams, pieces: item.pieces })

  stock = @stocks.get(missing[0].line) else panic("every line is in a group")
  stock.value.most_that_fit(scheme, added: piles)
}

fn Rivals.completes_earlier_assortment(self, next: NextAssortment) -> Bool {
  next.missing.any(item => {
    @assortments.get(item.line) is some(others)
      and others.any(other => other.rule < next.rule and is_enough_for(next.missing, other.missing))
  })
}

fn is_enough_for(offered: [Item], wanted: [Item]) -> Bool {
  wanted.all(need => offered.any(item => item.line == need.line and item.pieces >= need.pieces))
}
