// A saved packing list, and what has become of it.
import server/store
import ./clash_promises { keeps_cancellations }
import ./packing_list { PackingList }

// A list counts toward the surplus unless it's canceled. A shipped one is final.
pub type Status = packed | shipped | canceled

// The list numbers above `after`, up to and including `through`.
pub data Span { after: Int, through: Int }

pub data Shipment {
  list: PackingList,
  packed_at: Moment,
  status: Status = :packed,

  // The order's newest list when this one was last canceled. It's 0 if an earlier build did that,
  // so every later list counts as made since.
  canceled_after: Int = 0,

  // The lists that were made between each cancel and its restore.
  missed: List<Span> = [],
}

// `newest` is the number of the order's newest list.
pub fn Shipment.set_status(edit self, status: Status, newest: Int) {
  claim keeps_cancellations(self, old self, newest)

  if @status is :canceled and @canceled_after < newest {
    @missed.push(Span { after: @canceled_after, through: newest })
  }

  if status is :canceled { @canceled_after = newest }
  @status = status
}

// Whether this list was canceled when the one with that higher number was made.
pub fn Shipment.was_canceled_for(self, later: Int) -> Bool {
  (@status is :canceled and @canceled_after < later)
    or @missed.any(span => span.after < later <= span.through)
}

// By order and list number.
pub type Shipments = store.Table<(Text, Int), Shipment>
