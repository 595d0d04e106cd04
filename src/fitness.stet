// Finds the cartons of a saved list that the buyer would reject, by its order's terms today.
import json { Json }
import ./amounts { are_distinct }
import ./carton { Item }
import ./fitness_promises { is_fit, shows_unfit }
import ./line { Line, PieceGrams }
import ./order { Order }
import ./packing_list { PackingList }
import ./promises { keeps_apart }
import ./scheme { Scheme }

pub type Reason = overweight | kept_apart

// The cartons from `first` to `last`, and what each one weighs today.
pub data UnfitRow is Json { first: Int, last: Int, gross_grams: Int, reasons: List<Reason> }

// The ratios and rules play no part, since a change to those doesn't make a carton unfit.
pub fn unfit_cartons(list: PackingList, today: Order) -> List<UnfitRow> {
  claim if are_distinct(today.lines) { result.is_empty() == is_fit(list, today) }
  claim if are_distinct(today.lines) { shows_unfit(result, list, today) }

  (scheme, packed_from) = (today.scheme, list.order.lines)
  weights = today.piece_weights(packed_from)
  var unfit = List<UnfitRow>(), first: Int = list.first_carton
  for run in list.runs {
    gross_grams = scheme.empty_carton_grams + weigh(weights, run.contents)
    var reasons = List<Reason>()
    if gross_grams > scheme.max_gross_grams { reasons.push(:overweight) }
    if not may_go_together(scheme, packed_from, run.contents) { reasons.push(:kept_apart) }
    if not reasons.is_empty() {
      unfit.push(UnfitRow { first, last: first + run.cartons - 1, gross_grams, reasons })
    }

    first += run.cartons
  }

  unfit
}

fn weigh(weights: [PieceGrams?], contents: [Item]) -> Int {
  contents.sum(item => {
    grams = weights[item.line] else panic("a line that has packed pieces stays in its order")
    item.pieces * grams
  })
}

fn may_go_together(scheme: Scheme, lines: [Line], contents: [Item]) -> Bool {
  claim result == keeps_apart(scheme, lines, contents)

  contents.all(item => {
    (first, other) = (lines[contents[0].line].combination, lines[item.line].combination)
    scheme.dimensions.all(each => each.may_mix or first.get(each.name) == other.get(each.name))
  })
}
