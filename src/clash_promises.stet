// What's true of the lists that clash, after any series of requests. None of this runs.
import ./clashes { was_made_during }
import ./combination { CombinationKey, identity }
import ./packing_list { PackingList }
import ./promises { pieces_packed }
import ./shipment { Shipment, Shipments }

pub spec fn has_pieces_of(list: PackingList, key: CombinationKey) -> Bool {
  any at, line in list.order.lines {
    pieces_packed(list.runs, at) > 0 and identity(line.combination) == key
  }
}

spec fn have_in_common(one: PackingList, other: PackingList) -> Bool {
  opaque

  any key: CombinationKey { has_pieces_of(one, key) and has_pieces_of(other, key) }
}

// The list with the higher number was made while the other was canceled, and they have a
// combination in common.
spec fn clash(number: Int, one: Shipment, other_number: Int, other: Shipment) -> Bool {
  (number < other_number
      and was_made_during(other_number, one.cancellations)
      and have_in_common(one.list, other.list))
    or (other_number < number
      and was_made_during(number, other.cancellations)
      and have_in_common(other.list, one.list))
}

// The list with the other number is packed or shipped, and clashes with this one.
pub spec fn blocks(
  shipments: Shipments,
  id: Text,
  other_number: Int,
  number: Int,
  own: Shipment,
) -> Bool {
  shipments.row((id, other_number)) is some(other)
    and other.status is not :canceled
    and clash(number, own, other_number, other)
}

// None of the order's lists blocks this one.
pub spec fn is_clear(shipments: Shipments, id: Text, number: Int, own: Shipment) -> Bool {
  opaque

  every other: Int {
    if 1 <= other <= shipments.count_in(:under(id)) {
      not blocks(shipments, id, other, number, own)
    }
  }
}

// Of two lists that clash, at least one is canceled.
pub spec fn has_no_live_clash(shipments: Shipments) -> Bool {
  every id: Text {
    every number: Int {
      every other_number: Int {
        if shipments.row((id, number)) is some(one) and one.status is not :canceled {
          not blocks(shipments, id, other_number, number, one)
        }
      }
    }
  }
}

// A list counts as canceled for a new one just if it is at that moment, and that never changes.
spec fn records_cancellations(before: Shipments, after: Shipments) -> Bool {
  every id: Text {
    every number: Int {
      every later: Int {
        if number < later
            and after.row((id, number)) is some(now)
            and after.row((id, later)) is not none {
          before.row((id, number)) is some(was)
            and was_made_during(later, now.cancellations)
              == if before.row((id, later)) is none {
                was.status is :canceled
              } else {
                was_made_during(later, was.cancellations)
              }
        }
      }
    }
  }
}

// An order's lists are numbered from 1, and each one's cancellations are up to date.
pub spec fn has_numbered_lists(shipments: Shipments) -> Bool {
  every id: Text {
    every number: Int {
      if shipments.row((id, number)) is some(shipment) {
        1 <= number <= shipments.count_in(:under(id))
          and is_up_to_date(shipment, shipments.count_in(:under(id)))
      }
    }
  }
}

// What each change to the lists has to keep true.
pub spec fn keeps_clashes(before: Shipments, after: Shipments) -> Bool {
  opaque

  if has_numbered_lists(before) {
    has_numbered_lists(after)
      and records_cancellations(before, after)
      and if has_no_live_clash(before) { has_no_live_clash(after) }
  }
}

pub proof fn new_list_keeps_clashes(was: Shipments, now: Shipments, id: Text, number: Int) {
  require now.differs_only_at(was, (id, number)), was.row((id, number)) is none
  require number == was.count_in(:under(id)) + 1
  require now.row((id, number)) is some(added)
    and added.status is :packed
    and added.cancellations.is_empty()

  claim keeps_clashes(was, now)

  prove every other: Text {
    now.count_in(:under(other)) == was.count_in(:under(other)) + if other == id { 1 } else { 0 }
  }
}

pub proof fn new_status_keeps_clashes(
  was: Shipments,
  now: Shipments,
  id: Text,
  number: Int,
  earlier: Shipment,
  later: Shipment,
) {
  require now.differs_only_at(was, (id, number))
  require identical(was.row((id, number)), some(earlier)),
    identical(now.row((id, number)), some(later))
  require keeps_cancellations(later, earlier, was.count_in(:under(id)))
  require earlier.status is not :canceled or is_clear(was, id, number, earlier)

  claim keeps_clashes(was, now)
}

// It's the same list, and the same lists so far were made while it was canceled.
pub spec fn keeps_cancellations(now: Shipment, earlier: Shipment, newest: Int) -> Bool {
  identical(now.list, earlier.list)
    and (every later: Int {
      if later <= newest {
        was_made_during(later, now.cancellations) == was_made_during(later, earlier.cancellations)
      }
    })
    and if is_up_to_date(earlier, newest) { is_up_to_date(now, newest) }
}

// No cancellation names a list that hasn't been made, and one goes on just if the list is canceled.
pub spec fn is_up_to_date(shipment: Shipment, newest: Int) -> Bool {
  (every each in shipment.cancellations {
    each.began_after <= newest and (each.ended_after else newest) <= newest
  })
    and (shipment.status is :canceled)
      == any each in shipment.cancellations { each.ended_after is none }
}
