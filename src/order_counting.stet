// Entering an order's finished counts.
part of order

// Newly finished pieces, or a negative number to take back a miscount. Counts are added up, so that
// supervisors on different floors don't overwrite each other's.
pub data Count is Json { combination: Combination, pieces: CountedPieces }
pub type CountedPieces = Int where -max_pieces <= it <= max_pieces

spec fn counted_of(counts: [Count], key: CombinationKey) -> Int {
  counts.sum(count => if identity(count.combination) == key { count.pieces } else { 0 })
}

// The count at this position is for one of the lines, and leaves it a total that it can have.
spec fn can_count(lines: [Line], counts: [Count], at: Int) -> Bool {
  count = counts.get(at) else return false
  key = identity(count.combination)
  total = finished_of(lines, key) + counted_of(counts[..at], key) + count.pieces
  packed_of(lines, key) <= total <= max_pieces
    and any line in lines { identity(line.combination) == key }
}

pub fn Order.add_counts(edit self, counts: [Count]) {
  claim if are_distinct(old @lines) {
    succeeds == every at in 0..counts.size { can_count(old @lines, counts, at) }
  }

  // Each combination's finished count moves by just what was entered for it.
  claim if succeeds {
    every key: CombinationKey {
      finished_of(@lines, key) == finished_of(old @lines, key) + counted_of(counts, key)
    }
  }

  claim every key: CombinationKey { packed_of(@lines, key) == packed_of(old @lines, key) }
  claim @keeps_terms_of(old self) and @last_carton == old @last_carton

  positions = positions_of(@lines)
  for at, count in counts {
    invariant @keeps_terms_of(old self)
    invariant every key: CombinationKey {
      finished_of(@lines, key) == finished_of(old @lines, key) + counted_of(counts[..at], key)
    }

    invariant every key: CombinationKey { packed_of(@lines, key) == packed_of(old @lines, key) }
    invariant if are_distinct(old @lines) {
      are_distinct(@lines) and every done in 0..at { can_count(old @lines, counts, done) }
    }

    position = positions.get(key_of(count.combination))
      else fail invalid("counts[{at}].combination", "isn't in the order")
    field = "counts[{at}].pieces"
    finished = @lines[position].finished + count.pieces
    prove if are_distinct(old @lines) {
      can_count(old @lines, counts, at) == (@lines[position].packed <= finished <= max_pieces)
    } by {
      amounts_are_on_line(@lines, position)
    }

    if finished < @lines[position].packed {
      fail conflict(field, "not_left_over", "takes back more than is left over")
    }

    if finished > max_pieces {
      fail conflict(field, "too_many", "makes the count too large")
    }

    @lines[position].finished = finished
  }
}
