// What a carton has to meet when it ships: its order's terms today, which may have been amended
// since it was packed. None of this runs, and it calls none of the code that it judges.
import ./carton { Item }
import ./fitness { UnfitRow }
import ./line { Line }
import ./order { Order }
import ./packing_list { PackingList }
import ./promises { keeps_apart }
import ./sheet_promises { grams_of }

// The contents' positions are in `packed_from`, and only their combinations are read from it.
pub spec fn gross_today(today: Order, packed_from: [Line], contents: [Item]) -> Int {
  today.scheme.empty_carton_grams
    + contents.sum(item => item.pieces * piece_today(today, packed_from, item.line))
}

spec fn piece_today(today: Order, packed_from: [Line], at: Int) -> Int {
  if packed_from.get(at) is some(line) { grams_of(today.lines, line.combination) } else { 0 }
}

spec fn is_fit_carton(today: Order, packed_from: [Line], contents: [Item]) -> Bool {
  gross_today(today, packed_from, contents) <= today.scheme.max_gross_grams
    and keeps_apart(today.scheme, packed_from, contents)
}

// No carton is over the weight limit, or mixes what the buyer keeps apart.
pub spec fn is_fit(list: PackingList, today: Order) -> Bool {
  opaque

  every run in list.runs { is_fit_carton(today, list.order.lines, run.contents) }
}

// Each row that's unfit is shown, and no other.
pub spec fn shows_unfit(unfit: [UnfitRow], list: PackingList, today: Order) -> Bool {
  opaque

  (every entry in unfit {
    any at in 0..list.runs.size { is_entry(entry, list, today, at) }
  })
    and every at, run in list.runs {
      is_fit_carton(today, list.order.lines, run.contents)
        or any entry in unfit { is_entry(entry, list, today, at) }
    }
}

// It has the numbers, the weight and the faults of the row at that position.
pub spec fn is_entry(entry: UnfitRow, list: PackingList, today: Order, at: Int) -> Bool {
  run = list.runs.get(at) else return false
  is_over = entry.gross_grams > today.scheme.max_gross_grams
  is_mixed = not keeps_apart(today.scheme, list.order.lines, run.contents)
  entry.first == list.first_carton + list.runs[..at].sum(each => each.cartons)
    and entry.last - entry.first + 1 == run.cartons
    and entry.gross_grams == gross_today(today, list.order.lines, run.contents)
    and entry.reasons.has(:overweight) == is_over
    and entry.reasons.has(:kept_apart) == is_mixed
    and (is_over or is_mixed)
}
