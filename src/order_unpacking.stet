// What canceling a saved list, and restoring it, do to its order's packed counts.
part of order

// Returns packed pieces to the leftovers. The runs' positions are in `packed_from`, which may be
// an earlier version of the lines. The cartons' numbers aren't used again, as they may be printed.
pub fn Order.unpack(edit self, packed_from: [Line], runs: [Run]) {
  // Just the cartons' pieces are unpacked, and every finished count stays as it was.
  claim every key: CombinationKey {
    finished_of(@lines, key) == finished_of(old @lines, key)
      and packed_of(@lines, key) == packed_of(old @lines, key) - in_runs(packed_from, runs, key)
  }

  claim @keeps_terms_of(old self) and @last_carton == old @last_carton
  claim if are_distinct(old @lines) { are_distinct(@lines) and @can_take(packed_from, runs) }

  totals = pieces_by_line_today(@lines, packed_from, runs)
    else panic("a line that has packed pieces stays in its order")
  for at, pieces in totals {
    invariant @keeps_terms_of(old self)
    invariant every key: CombinationKey {
      finished_of(@lines, key) == finished_of(old @lines, key)
        and packed_of(@lines, key)
          == packed_of(old @lines, key) - in_totals(old @lines, totals[..at], key)
    }

    @lines[at].packed -= pieces
  }

  prove if are_distinct(old @lines) { @can_take(packed_from, runs) } by {
    can_take_back(old self, self, packed_from, runs)
  }
}

// What an order has unpacked, it can take back.
proof fn can_take_back(was: Order, now: Order, packed_from: [Line], runs: [Run]) {
  require are_distinct(was.lines), now.keeps_terms_of(was)
  require every key: CombinationKey {
    finished_of(now.lines, key) == finished_of(was.lines, key)
      and packed_of(now.lines, key) == packed_of(was.lines, key) - in_runs(packed_from, runs, key)
  }

  claim are_distinct(now.lines) and now.can_take(packed_from, runs)

  prove are_distinct(now.lines)
  prove every at, line in was.lines {
    now.lines[at].finished == line.finished
      and now.lines[at].packed + in_runs(packed_from, runs, identity(line.combination))
        == line.packed
  } by {
    amounts_are_on_line(was.lines, at)
    amounts_are_on_line(now.lines, at)
  }
}

// Counts the same cartons as packed, unless the order has changed too much to take them back.
pub fn Order.undo_unpack(edit self, packed_from: [Line], runs: [Run]) {
  claim if succeeds {
    every key: CombinationKey {
      finished_of(@lines, key) == finished_of(old @lines, key)
        and packed_of(@lines, key) == packed_of(old @lines, key) + in_runs(packed_from, runs, key)
    }
  }

  claim @keeps_terms_of(old self) and @last_carton == old @last_carton
  claim if are_distinct(old @lines) and (old self).can_take(packed_from, runs) { succeeds }

  totals = pieces_by_line_today(@lines, packed_from, runs) else fail not_left_over()
  prove every at, line in @lines {
    if are_distinct(@lines) {
      totals[at] == in_runs(packed_from, runs, identity(line.combination))
    }
  } by {
    total_is_on_line(@lines, totals, at)
  }

  for at, line in @lines {
    if totals[at] > line.leftover() { fail not_left_over() }
  }

  for at, line in @lines {
    if totals[at] > line.room(@scheme) {
      fail error.conflict("That list would pass the allowed surplus.", code: "beyond_surplus")
    }
  }

  @count_as_packed(totals)
}

// Each combination in these cartons has a line, with that many left over and allowed.
pub spec fn Order.can_take(self, packed_from: [Line], runs: [Run]) -> Bool {
  opaque

  every key: CombinationKey {
    in_runs(packed_from, runs, key) <= 0 or any line in @lines {
      identity(line.combination) == key
        and line.packed + in_runs(packed_from, runs, key) <= line.finished
        and is_within_surplus(line.packed + in_runs(packed_from, runs, key), line.ordered, @scheme)
    }
  }
}

fn not_left_over() -> error.Error {
  error.conflict("Some of that list's pieces are no longer left over.", code: "not_left_over")
}

// The runs' pieces of each of today's lines. That's none if one of their lines has been dropped.
fn pieces_by_line_today(today: [Line], packed_from: [Line], runs: [Run]) -> List<Size>? {
  claim if result is some(found) {
    found.size == today.size and every key: CombinationKey {
      in_totals(today, found, key) == in_runs(packed_from, runs, key)
    }
  }

  claim if result is none {
    any key: CombinationKey {
      in_runs(packed_from, runs, key) > 0
        and every line in today { identity(line.combination) != key }
    }
  }

  prove every key: CombinationKey {
    in_runs(packed_from, runs, key) == in_runs_before(packed_from, runs, key, packed_from.size)
  } by {
    runs_add_up_by_line(packed_from, runs, key)
  }

  positions = positions_of(today)
  var totals: List<Size> = List.filled(today.size, 0)
  for at, pieces in pieces_by_line(runs, packed_from.size) {
    invariant every key: CombinationKey {
      in_totals(today, totals, key) == in_runs_before(packed_from, runs, key, at)
    }

    if pieces == 0 { continue }

    proof line_is_counted(packed_from, runs, at, packed_from.size)
    position = try positions.get(key_of(packed_from[at].combination))
    spec before = totals
    totals[position] += pieces
    proof one_total_changes(today, before, totals, position, totals.size)
  }

  totals
}
