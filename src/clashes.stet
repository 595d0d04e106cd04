// Finds the list that a canceled one may have been packed again on. Nobody can tell whether cartons
// were opened, so two lists clash if one was made while the other was canceled, and their cartons
// have a combination in common.
import ./carton { pieces_by_line }
import ./clash_promises { blocks, has_pieces_of, is_clear }
import ./combination { CombinationKey, key_of }
import ./packing_list { PackingList }
import ./shipment { Shipment, Shipments }

// The lowest number of the packed or shipped lists that this one clashes with.
pub fn first_clash(shipments: Shipments, id: Str, number: Int, own: Shipment) -> Int? {
  claim (result is none) == is_clear(shipments, id, number, own)
  claim if result is some(found) {
    blocks(shipments, id, found, number, own)
      and every lower in 1..found { not blocks(shipments, id, lower, number, own) }
  }

  held = combinations_in(own.list)
  for other_number in 1..shipments.count_under(id) + 1 {
    invariant every other in 1..other_number { not blocks(shipments, id, other, number, own) }

    clashes = shipments.read((id, other_number), other => {
      other.status is not :canceled
        and ((number < other_number and own.was_canceled_for(other_number))
          or (other_number < number and other.was_canceled_for(number)))
        and held.has_any(combinations_in(other.list))
    }) else panic("an order's lists are numbered from 1, and never removed")

    if clashes { return other_number }
  }

  none
}

fn combinations_in(list: PackingList) -> Set<CombinationKey> {
  claim every key: CombinationKey { result.has(key) == has_pieces_of(list, key) }

  var keys = Set<CombinationKey>()
  for at, pieces in pieces_by_line(list.runs, list.order.lines.size) {
    if pieces > 0 { keys.add(key_of(list.order.lines[at].combination)) }
  }

  keys
}
