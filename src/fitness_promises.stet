// What a carton has to meet when it ships: its order's terms today, which may have been amended
// since it was packed. None of this runs, and it calls none of the code that it judges.
import ./carton { Item }
import ./line { Line }
import ./order { Order }
import ./packing_list { PackingList }
import ./promises { keeps_apart }
import ./sheet_promises { grams_of }

// The contents' positions are in `packed_from`, and only their combinations are read from it.
pub spec fn gross_today(today: Order, packed_from: [Line], contents: [Item]) -> Int {
  today.scheme.empty_carton_grams
    + contents.sum(item => item.pieces * piece_today(today, packed_from, item.line))
}

spec fn piece_today(today: Order, packed_from: [Line], at: Int) -> Int {
  if packed_from.get(at) is some(line) { grams_of(today.lines, line.combination) } else { 0 }
}

// No carton is over the weight limit, or mixes what the buyer keeps apart.
pub spec fn is_fit(list: PackingList, today: Order) -> Bool {
  opaque

  every run in list.runs {
    gross_today(today, list.order.lines, run.contents) <= today.scheme.max_gross_grams
      and keeps_apart(today.scheme, list.order.lines, run.contents)
  }
}
