// What stands between the leftovers and more cartons.
import ./carton { Item, assortments, is_too_heavy, sharing_groups }
import ./combination { Label }
import ./line { Line, PieceGrams }
import ./scheme { CartonPieces, Fill, Scheme }

// An assortment carton, and the pieces of it that aren't among the leftovers.
pub data NextAssortment { rule: Size, contents: List<Item>, missing: List<Item> }

// The assortments that are nearest to complete come first, and the scheme's preference settles a
// tie. No two share a line, so no leftover piece and no room under the surplus is counted twice.
pub fn next_assortments(scheme: Scheme, lines: [Line]) -> List<NextAssortment> {
  var candidates = possible_assortments(scheme, lines)
  candidates.sort_by_int(each => each.missing.sum(item => item.pieces))

  var chosen = List<NextAssortment>(), is_used = List.filled(lines.size, false)
  for candidate in take candidates {
    if candidate.contents.any(item => is_used[item.line]) { continue }

    for item in candidate.contents { is_used[item.line] = true }
    chosen.push(candidate)
  }

  chosen
}

// Leaves out those that no further pieces would help: too heavy, or past the allowed surplus.
fn possible_assortments(scheme: Scheme, lines: [Line]) -> List<NextAssortment> {
  var found = List<NextAssortment>()
  for rule, kind in scheme.rules {
    :assortment(assortment) = kind else continue
    for contents in assortments(scheme, lines, assortment.ratio) {
      if is_too_heavy(scheme, lines, contents) { continue }
      if contents.any(item => item.pieces > lines[item.line].room(scheme)) { continue }

      found.push(NextAssortment { rule, contents, missing: missing_from(lines, contents) })
    }
  }

  found
}

fn missing_from(lines: [Line], contents: [Item]) -> List<Item> {
  contents.filter_map(item => {
    Item { line: item.line, pieces: try CartonPieces.of(item.pieces - lines[item.line].leftover()) }
  })
}

// The rules that the weight limit keeps from packing some part of the order, however many pieces
// are finished. That's often a mistake in a weight, which would otherwise go unexplained.
pub fn overweight_rules(scheme: Scheme, lines: [Line]) -> List<Label> {
  overweight = scheme.rules.filter(rule => match rule {
    :assortment(assortment) => {
      assortments(scheme, lines, assortment.ratio).any(each => is_too_heavy(scheme, lines, each))
    }
    :single_size(fill) => lines.any(line => leaves_out_heaviest(scheme, fill, [line.piece_grams]))
    :mixed(fill) => {
      groups = sharing_groups(scheme, lines, scheme.dimension_names())
      groups.any(group => leaves_out_heaviest(scheme, fill, group.map(at => lines[at].piece_grams)))
    }
  })

  overweight.map(rule => rule.label())
}

// Whether one of the heaviest pieces is too much, even in the emptiest carton of the lightest.
fn leaves_out_heaviest(scheme: Scheme, fill: Fill, weights: [PieceGrams]) -> Bool {
  weights.min() is some(lightest)
    and weights.max() is some(heaviest)
    and heaviest + (fill.fewest() - 1) * lightest > scheme.max_net_grams()
}
