// A saved packing list, and what has become of it.
import server/store
import ./clash_promises { keeps_cancellations }
import ./clashes { Cancellation, begin_cancellation, end_cancellation }
import ./packing_list { PackingList }
import ./shipment_v1 { ShipmentV1 }

// A list counts toward the surplus unless it's canceled. A shipped one is final.
pub type Status = packed | shipped | canceled

pub data Shipment {
  list: PackingList,
  packed_at: Moment,
  status: Status = :packed,
  cancellations: List<Cancellation> = [],
}

pub Shipment is store.Row {
  version = 2
  fn upgrade(take saved: ShipmentV1) -> Shipment { saved.upgraded() }
}

// `newest` is the number of the order's newest list.
pub fn Shipment.set_status(edit self, status: Status, newest: Int) {
  claim keeps_cancellations(self, old self, newest)

  if @status is :canceled { end_cancellation(edit @cancellations, newest) }
  if status is :canceled { begin_cancellation(edit @cancellations, newest) }
  @status = status
}

// By order and list number.
pub type Shipments = store.Table<(Text, Int), Shipment>
