// Which lists clash, and the record of cancellations that tells. Nobody knows whether a canceled
// list's cartons were opened, so two lists clash if one was made while the other was canceled, and
// their cartons have a combination in common.
import ./carton { pieces_by_line }
import ./clash_promises { blocks, has_pieces_of, is_clear }
import ./combination { CombinationKey, key_of }
import ./packing_list { PackingList }
import ./shipment { Shipment, Shipments }

// A period for which a list was canceled. An order's lists are numbered as they're made, so each
// end of the period is given as the number of the order's newest list at that moment.
pub data Cancellation {
  began_after: Int,
  ended_after: Int? = none,  // none until the list is restored
}

pub fn begin_cancellation(edit cancellations: List<Cancellation>, newest: Int) {
  cancellations.push(Cancellation { began_after: newest })
}

pub fn end_cancellation(edit cancellations: List<Cancellation>, newest: Int) {
  for edit each in cancellations {
    if each.ended_after is none { each.ended_after = newest }
  }

  // A period in which no list was made can cause no clash, so it isn't kept.
  cancellations.retain(each => each.began_after < newest)
}

pub fn was_made_during(number: Int, cancellations: [Cancellation]) -> Bool {
  cancellations.any(each => each.began_after < number <= (each.ended_after else number))
}

// The lowest number of the packed or shipped lists that this one clashes with.
pub fn first_clash(shipments: Shipments, id: Str, number: Int, own: Shipment) -> Int? {
  claim (result is none) == is_clear(shipments, id, number, own)
  claim if result is some(found) {
    blocks(shipments, id, found, number, own)
      and every lower in 1..found { not blocks(shipments, id, lower, number, own) }
  }

  held = combinations_in(own.list)
  for other_number in 1..shipments.count_under(id) + 1 {
    invariant every other in 1..other_number { not blocks(shipments, id, other, number, own) }

    clashes = shipments.read((id, other_number), other => {
      other.status is not :canceled
        and ((number < other_number and was_made_during(other_number, own.cancellations))
          or (other_number < number and was_made_during(number, other.cancellations)))
        and held.has_any(combinations_in(other.list))
    }) else panic("an order's lists are numbered from 1, and never removed")

    if clashes { return other_number }
  }

  none
}

fn combinations_in(list: PackingList) -> Set<CombinationKey> {
  claim every key: CombinationKey { result.has(key) == has_pieces_of(list, key) }

  var keys = Set<CombinationKey>()
  for at, pieces in pieces_by_line(list.runs, list.order.lines.size) {
    if pieces > 0 { keys.add(key_of(list.order.lines[at].combination)) }
  }

  keys
}
