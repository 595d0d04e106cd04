// An order, with its own copy of the buyer's scheme. Only this module changes one.
import json { Json }
import server/store
import ./combination { Combination, CombinationKey, Label, key_of }
import ./line { Line, PieceGrams, Pieces }
import ./refusal { invalid }
import ./scheme { Scheme }

pub data OrderedLine is Json { combination: Combination, ordered: Pieces, piece_grams: PieceGrams }
pub type OrderedLines = List<OrderedLine> where 1 <= it.size <= 5_000

pub type Order {
  pub readonly buyer: Text,
  pub readonly reference: Label,
  pub readonly scheme: Scheme,
  pub readonly lines: List<Line>,
}

pub Order is store.Row
pub Order is Equal

pub fn Order.new(
  buyer: Str,
  take reference: Label,
  take scheme: Scheme,
  ordered: [OrderedLine],
) -> Order {
  lines = new_lines(scheme, ordered)
  Order { buyer, reference, scheme, lines }
}

fn new_lines(scheme: Scheme, ordered: [OrderedLine]) -> List<Line> {
  var seen = Set<CombinationKey>()
  for at, each in ordered {
    field = "lines[{at}].combination"
    scheme.validate_combination(each.combination, field)
    if not seen.add(key_of(each.combination)) { fail invalid(field, "is already in the order") }
  }

  ordered.map(each => Line {
    combination: each.combination,
    ordered: each.ordered,
    piece_grams: each.piece_grams,
  })
}
