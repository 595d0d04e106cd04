// What canceling a saved list, and restoring it, do to its order's packed counts.
part of order

// Returns packed pieces to the leftovers. The runs' positions are in `packed_from`, which may be
// an earlier version of the lines. The cartons' numbers aren't used again, as they may be printed.
pub fn Order.unpack(edit self, packed_from: [Line], runs: [Run]) {
  // Just the cartons' pieces are unpacked, and every finished count stays as it was.
  claim every key: CombinationKey {
    finished_of(@lines, key) == finished_of(old @lines, key)
      and packed_of(@lines, key) == packed_of(old @lines, key) - in_runs(packed_from, runs, key)
  }

  claim @keeps_terms_of(old self) and @last_carton == old @last_carton
  claim if are_distinct(old @lines) { are_distinct(@lines) and @can_take(packed_from, runs) }

  positions = positions_of(@lines)
  for at, pieces in pieces_by_line(runs, packed_from.size) {
    invariant @keeps_terms_of(old self)
    invariant every key: CombinationKey {
      finished_of(@lines, key) == finished_of(old @lines, key)
        and packed_of(@lines, key)
          == packed_of(old @lines, key) - in_runs_before(packed_from, runs, key, at)
    }

    if pieces == 0 { continue }

    position = positions.get(key_of(packed_from[at].combination))
      else panic("a line that has packed pieces stays in its order")
    @lines[position].packed -= pieces
  }

  prove every key: CombinationKey {
    in_runs(packed_from, runs, key) == in_runs_before(packed_from, runs, key, packed_from.size)
  } by {
    runs_add_up_by_line(packed_from, runs, key)
  }

  prove if are_distinct(old @lines) { @can_take(packed_from, runs) } by {
    can_take_back(old self, self, packed_from, runs)
  }
}

// What an order has unpacked, it can take back.
proof fn can_take_back(was: Order, now: Order, packed_from: [Line], runs: [Run]) {
  require are_distinct(was.lines), now.keeps_terms_of(was)
  require every key: CombinationKey {
    finished_of(now.lines, key) == finished_of(was.lines, key)
      and packed_of(now.lines, key) == packed_of(was.lines, key) - in_runs(packed_from, runs, key)
  }

  claim are_distinct(now.lines) and now.can_take(packed_from, runs)

  prove are_distinct(now.lines)
  prove every at, line in was.lines {
    now.lines[at].finished == line.finished
      and now.lines[at].packed + in_runs(packed_from, runs, identity(line.combination))
        == line.packed
  } by {
    amounts_are_on_line(was.lines, at)
    amounts_are_on_line(now.lines, at)
  }
}

// Undoes `unpack`, unless the order has since changed too much to take those cartons back.
pub fn Order.repack(edit self, packed_from: [Line], saved: [Run]) {
  claim if succeeds {
    every key: CombinationKey {
      finished_of(@lines, key) == finished_of(old @lines, key)
        and packed_of(@lines, key) == packed_of(old @lines, key) + in_runs(packed_from, saved, key)
    }
  }

  claim @keeps_terms_of(old self) and @last_carton == old @last_carton
  claim if are_distinct(old @lines) and (old self).can_take(packed_from, saved) { succeeds }

  runs = relocated(saved, packed_from, @lines) else fail not_left_over()
  totals = pieces_by_line(runs, @lines.size)
  prove every at, line in @lines {
    if are_distinct(@lines) {
      totals[at] == in_runs(packed_from, saved, identity(line.combination))
    }
  } by {
    runs_are_on_line(@lines, runs, at)
  }

  for at, line in @lines {
    if totals[at] > line.leftover() { fail not_left_over() }
  }

  for at, line in @lines {
    if totals[at] > line.room(@scheme) {
      fail error.conflict("That list would pass the allowed surplus.", code: "beyond_surplus")
    }
  }

  @count_as_packed(runs)
}

// Each combination in these cartons has a line, with that many left over and allowed.
pub spec fn Order.can_take(self, packed_from: [Line], runs: [Run]) -> Bool {
  opaque

  every key: CombinationKey {
    in_runs(packed_from, runs, key) <= 0 or any line in @lines {
      identity(line.combination) == key
        and line.packed + in_runs(packed_from, runs, key) <= line.finished
        and is_within_surplus(line.packed + in_runs(packed_from, runs, key), line.ordered, @scheme)
    }
  }
}

fn not_left_over() -> error.Error {
  error.conflict("Some of that list's pieces are no longer left over.", code: "not_left_over")
}

// The same cartons, with their positions in `lines`. That's none if one of their lines was dropped.
fn relocated(runs: [Run], packed_from: [Line], lines: [Line]) -> List<Run>? {
  claim if result is some(found) {
    every key: CombinationKey {
      in_runs(lines, found, key) == in_runs(packed_from, runs, key)
    }
  }

  claim if result is none {
    any key: CombinationKey {
      in_runs(packed_from, runs, key) > 0
        and every line in lines { identity(line.combination) != key }
    }
  }

  positions = positions_of(lines)
  moves = packed_from.map(line => positions.get(key_of(line.combination)))
  var moved = List<Run>()
  for done, run in runs {
    // Without this, the proof takes a long search.
    invariant every key: CombinationKey {
      in_runs(lines, moved, key) == in_runs(packed_from, runs[..done], key)
    }

    var contents = List<Item>()
    for at, item in run.contents {
      invariant every key: CombinationKey {
        in_carton(lines, contents, key) == in_carton(packed_from, run.contents[..at], key)
      }

      proof item_is_counted(packed_from, runs, done, at)
      contents.push(Item { ..item, line: try moves[item.line] })
    }

    moved.push(Run { ..run, contents })
  }

  moved
}
