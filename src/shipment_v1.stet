// A Shipment as earlier builds saved it. This is only for reading their data.
import server/store
import ./clash_promises { is_up_to_date }
import ./clashes { Cancellation, was_made_during }
import ./packing_list { PackingList }
import ./shipment { Shipment, Status }

// The list numbers above `after`, up to and including `through`.
pub data Span { after: Int, through: Int }

pub data ShipmentV1 {
  list: PackingList,
  packed_at: Moment,
  status: Status = :packed,

  // If the list is canceled, when that began. The first builds didn't save it, and 0 has every
  // later list count as made since.
  canceled_after: Int = 0,

  // The cancellations that have ended.
  missed: List<Span> = [],
}

pub ShipmentV1 is store.Row

pub fn ShipmentV1.upgraded(take self) -> Shipment {
  // It's the same list, and clashes with the same others.
  claim identical(result.list, old @list)
    and result.packed_at == old @packed_at
    and result.status == old @status
  claim every later: Int {
    was_made_during(later, result.cancellations) == (old self).was_canceled_for(later)
  }

  claim every newest: Int {
    if (old self).names_no_list_after(newest) { is_up_to_date(result, newest) }
  }

  var cancellations =
    @missed.map(span => Cancellation { began_after: span.after, ended_after: span.through })
  if @status is :canceled {
    cancellations.push(Cancellation { began_after: @canceled_after })
  }

  Shipment { list: @list, packed_at: @packed_at, status: @status, cancellations }
}

// How those builds told that a later list was made while this one was canceled.
spec fn ShipmentV1.was_canceled_for(self, later: Int) -> Bool {
  (@status is :canceled and @canceled_after < later)
    or any span in @missed { span.after < later <= span.through }
}

spec fn ShipmentV1.names_no_list_after(self, newest: Int) -> Bool {
  @canceled_after <= newest and every span in @missed { span.after < span.through <= newest }
}
