// Packing an order's leftovers into new cartons.
part of order

// Packs all that the scheme and the scope allow, and gives those cartons the order's next numbers.
pub fn Order.pack(edit self, scope: Scope) -> List<Run> {
  claim all_acceptable(old @scheme, old @lines, result)
  claim stays_in_part(scope, old @lines, result)
  claim if scope.is_interim {
    follows_plan(old @lines, planned_runs(old @scheme, old @lines), result)
      and stays_within_order(old @lines, result)
  }

  claim identical(@scheme, old @scheme)
  claim @last_carton == old @last_carton + result.sum(run => run.cartons)

  // Each piece that was waiting is now in one of these cartons, or else is still left over.
  claim @lines.size == (old @lines).size
  claim every at, line in old @lines {
    identical(@lines[at], Line { ..line, packed: @lines[at].packed })
      and pieces_packed(result, at) + @lines[at].leftover() == line.finished - line.packed
  }

  claim every key: CombinationKey {
    finished_of(@lines, key) == finished_of(old @lines, key)
      and packed_of(@lines, key) == packed_of(old @lines, key) + in_runs(old @lines, result, key)
  }

  runs = cartons_for(scope, @scheme, @lines)
  totals = pieces_by_line(runs, @lines.size)
  prove every key: CombinationKey {
    in_totals(@lines, totals, key) == in_runs(@lines, runs, key)
  } by {
    runs_add_up_by_line(@lines, runs, key)
  }

  @count_as_packed(totals)
  @last_carton += runs.sum(run => run.cartons)
  runs
}

// `totals` has the newly packed pieces of each line.
fn Order.count_as_packed(edit self, totals: [Size]) {
  proved require totals.size == @lines.size
  proved require every at, line in @lines { totals[at] <= line.packable(@scheme) }
  claim @keeps_terms_of(old self) and @last_carton == old @last_carton
  claim every at, line in old @lines {
    identical(@lines[at], Line { ..line, packed: @lines[at].packed })
      and @lines[at].packed == line.packed + totals[at]
  }

  claim every key: CombinationKey {
    finished_of(@lines, key) == finished_of(old @lines, key)
      and packed_of(@lines, key) == packed_of(old @lines, key) + in_totals(old @lines, totals, key)
  }

  for at, pieces in totals {
    invariant @keeps_terms_of(old self)
    invariant every key: CombinationKey {
      finished_of(@lines, key) == finished_of(old @lines, key)
        and packed_of(@lines, key)
          == packed_of(old @lines, key) + in_totals(old @lines, totals[..at], key)
    }

    @lines[at].packed += pieces
  }
}

fn cartons_for(scope: Scope, scheme: Scheme, lines: [Line]) -> List<Run> {
  claim all_acceptable(scheme, lines, result) and stays_in_part(scope, lines, result)
  claim every at, line in lines { pieces_packed(result, at) <= line.packable(scheme) }
  claim if scope.is_interim {
    follows_plan(lines, planned_runs(scheme, lines), result) and stays_within_order(lines, result)
  }

  var runs = if scope.is_interim {
    ready_cartons(scheme, lines)
  } else {
    fill_cartons(scheme, lines)
  }

  runs.retain(run => scope.covers(lines, run.contents))
  runs
}
