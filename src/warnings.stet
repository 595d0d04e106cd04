// The two warnings that a list may give about a rule. Each takes the cartons that would hold the
// rule's ratio, of which there are none unless it's an assortment.
import ./carton { Item, is_too_heavy, sharing_groups }
import ./line { Line, PieceGrams }
import ./piles { Pile, Stock, packable_piles }
import ./scheme { Fill, Rule, Scheme }

// Whether it's an assortment that applies to no part of the order. That's often a mistyped value in
// its ratio.
pub fn is_unmatched(rule: Rule, cartons: [List<Item>]) -> Bool {
  rule is :assortment(_) and cartons.is_empty()
}

// Whether the weight limit keeps the rule from packing some part of the order. That's often a
// mistake in a weight, which would otherwise go unexplained.
pub fn is_overweight(scheme: Scheme, lines: [Line], rule: Rule, cartons: [List<Item>]) -> Bool {
  match rule {
    :assortment(_) => cartons.any(each => is_too_heavy(scheme, lines, each))
    :single_size(fill) => lines.any(line => leaves_out_heaviest(scheme, fill, [line.piece_grams]))
    :mixed(fill) => sharing_groups(scheme, lines, scheme.dimension_names()).any(group => {
      leaves_out_heaviest(scheme, fill, group.map(line => lines[line].piece_grams))
        or are_enough_but_too_heavy(scheme, fill, packable_piles(scheme, lines, group))
    })
  }
}

// Whether one of the heaviest pieces is too much, even in the emptiest carton of the lightest.
fn leaves_out_heaviest(scheme: Scheme, fill: Fill, weights: [PieceGrams]) -> Bool {
  weights.min() is some(lightest)
    and weights.max() is some(heaviest)
    and heaviest + (fill.fewest() - 1) * lightest > scheme.max_net_grams()
}

fn are_enough_but_too_heavy(scheme: Scheme, fill: Fill, piles: [Pile]) -> Bool {
  Stock(piles).most_that_fit(scheme) < fill.fewest() <= piles.sum(pile => pile.pieces)
}
