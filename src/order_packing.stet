// Packing an order's leftovers into new cartons.
part of order

// Packs all that the scheme and the scope allow, and gives those cartons the order's next numbers.
pub fn Order.pack(edit self, scope: Scope) -> List<Run> {
  claim all_acceptable(old @scheme, old @lines, result)
  claim stays_in_part(scope, old @lines, result)
  claim if scope.is_interim {
    follows_plan(old @lines, planned_runs(old @scheme, old @lines), result)
      and stays_within_order(old @lines, result)
  }

  claim identical(@scheme, old @scheme)
  claim @last_carton == old @last_carton + result.sum(run => run.cartons)

  // Each piece that was waiting is now in one of these cartons, or else is still left over.
  claim @lines.size == (old @lines).size
  claim every at, line in old @lines {
    identical(@lines[at], Line { ..line, packed: @lines[at].packed })
      and pieces_packed(result, at) + @lines[at].leftover() == line.finished - line.packed
  }

  claim every key: CombinationKey {
    finished_of(@lines, key) == finished_of(old @lines, key)
      and packed_of(@lines, key) == packed_of(old @lines, key) + in_runs(old @lines, result, key)
  }

  runs = cartons_for(scope, @scheme, @lines)
  @count_as_packed(runs)
  @last_carton += runs.sum(run => run.cartons)
  runs
}

fn Order.count_as_packed(edit self, runs: [Run]) {
  proved require every at, line in @lines { pieces_packed(runs, at) <= line.packable(@scheme) }
  claim @keeps_terms_of(old self) and @last_carton == old @last_carton
  claim every at, line in old @lines {
    identical(@lines[at], Line { ..line, packed: @lines[at].packed })
      and @lines[at].packed == line.packed + pieces_packed(runs, at)
  }

  claim every key: CombinationKey {
    finished_of(@lines, key) == finished_of(old @lines, key)
      and packed_of(@lines, key) == packed_of(old @lines, key) + in_runs(old @lines, runs, key)
  }

  totals = pieces_by_line(runs, @lines.size)
  for at, pieces in totals {
    invariant @keeps_terms_of(old self)
    invariant every key: CombinationKey {
      finished_of(@lines, key) == finished_of(old @lines, key)
        and packed_of(@lines, key)
          == packed_of(old @lines, key) + in_runs_before(old @lines, runs, key, at)
    }

    @lines[at].packed += pieces
  }

  prove every key: CombinationKey {
    in_runs(old @lines, runs, key) == in_runs_before(old @lines, runs, key, totals.size)
  } by {
    runs_add_up_by_line(old @lines, runs, key)
  }
}

fn cartons_for(scope: Scope, scheme: Scheme, lines: [Line]) -> List<Run> {
  claim all_acceptable(scheme, lines, result) and stays_in_part(scope, lines, result)
  claim every at, line in lines { pieces_packed(result, at) <= line.packable(scheme) }
  claim if scope.is_interim {
    follows_plan(lines, planned_runs(scheme, lines), result) and stays_within_order(lines, result)
  }

  var runs = if scope.is_interim {
    ready_cartons(scheme, lines)
  } else {
    fill_cartons(scheme, lines)
  }

  runs.retain(run => scope.covers(lines, run.contents))
  runs
}
