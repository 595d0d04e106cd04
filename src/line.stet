// One combination of an order, and how far it has got.
import ./combination { Combination }
import ./scheme { Grams, Scheme }

pub const max_pieces = 100_000_000

pub type Pieces = Int where 0 <= it <= max_pieces
pub type PieceGrams = Grams where it >= 1

pub data Line {
  combination: Combination,
  ordered: Pieces,
  piece_grams: PieceGrams,
  finished: Pieces = 0,
  packed: Pieces = 0,
} where packed <= finished

// A Percent's `units` are hundredths, so this many of them make 100%.
const whole = 10_000

pub spec fn is_within_surplus(pieces: Int, ordered: Int, scheme: Scheme) -> Bool {
  (pieces - ordered) * 10_000 <= ordered * scheme.over_percent.units
}

pub spec fn is_within_shortage(pieces: Int, ordered: Int, scheme: Scheme) -> Bool {
  (ordered - pieces) * 10_000 <= ordered * scheme.short_percent.units
}

pub fn Line.most_allowed(self, scheme: Scheme) -> Size {
  claim is_within_surplus(result, @ordered, scheme)
  claim not is_within_surplus(result + 1, @ordered, scheme)

  @ordered + @ordered * scheme.over_percent.units / whole
}

pub fn Line.fewest_allowed(self, scheme: Scheme) -> Size {
  claim is_within_shortage(result, @ordered, scheme)
  claim not is_within_shortage(result - 1, @ordered, scheme)

  @ordered - @ordered * scheme.short_percent.units / whole
}

pub fn Line.leftover(self) -> Size { @finished - @packed }

// How many of the ordered pieces aren't packed yet, whether or not they're finished.
pub fn Line.to_pack(self) -> Pieces { max(@ordered - @packed, 0) }

// How many more pieces the buyer would take.
pub fn Line.room(self, scheme: Scheme) -> Size { @most_allowed(scheme) - @packed }

pub fn Line.packable(self, scheme: Scheme) -> Size { min(@leftover(), @room(scheme)) }

// How many more pieces have to be packed before the buyer accepts the quantity.
pub fn Line.short_by(self, scheme: Scheme) -> Size { max(@fewest_allowed(scheme) - @packed, 0) }
