// The cartons that an order's scheme would make of all the pieces still to pack, and how many of
// them the real leftovers can fill.
import ./carton { Item, Run, pieces_by_line }
import ./line { Line, Pieces }
import ./packing { fill_cartons }
import ./plan_promises { follows_plan, stays_within_order }
import ./promises { all_acceptable, pieces_in, pieces_packed }
import ./scheme { Scheme }

// `ready` is how many of the run's cartons are filled by the pieces that it's dealt. `offered` has
// what the earlier rows left spare of each of its items, as `deal` counts that.
pub data PlanRow { run: Run, ready: Pieces, offered: List<Int> }

pub fn make_plan(scheme: Scheme, lines: [Line]) -> List<PlanRow> {
  claim is_dealt(lines, planned_runs(scheme, lines), result)

  var rows = List<PlanRow>(), spare: List<Int> = lines.map(line => Int(line.leftover()))
  runs = planned_runs(scheme, lines)
  for done, run in runs {
    invariant every at, line in lines {
      spare[at] == line.finished - line.packed - pieces_packed(runs[..done], at)
    }

    rows.push(deal(edit spare, run))
  }

  rows
}

spec fn PlanRow.pieces_ready(self, line: Int) -> Int { @ready * pieces_in(@run.contents, line) }

// There's a row for each run, whose ready cartons leave all that the earlier runs need.
spec fn is_dealt(lines: [Line], runs: [Run], rows: [PlanRow]) -> Bool {
  rows.size == runs.size and every position, row in rows {
    row.run == runs[position] and row.ready <= row.run.cartons and every at, line in lines {
      row.pieces_ready(at)
        <= max(line.finished - line.packed - pieces_packed(runs[..position], at), 0)
    }
  }
}

// What an ordinary list would pack, if each line were finished exactly as ordered.
pub fn planned_runs(scheme: Scheme, lines: [Line]) -> List<Run> {
  claim all_acceptable(scheme, lines, result) and stays_within_order(lines, result)

  fill_cartons(scheme, lines.map(line => Line { ..line, finished: line.packed + line.to_pack() }))
}

// `spare` has each line's leftovers, less all that the earlier rows need. So it's negative where
// one of those is still waiting for pieces.
fn deal(edit spare: List<Int>, take run: Run) -> PlanRow {
  claim result.run == old run and result.ready <= result.run.cartons
  claim spare.size == (old spare).size
  claim every line, pieces in old spare {
    spare[line] == pieces - result.run.cartons * pieces_in(result.run.contents, line)
      and result.pieces_ready(line) <= max(pieces, 0)
  }

  offered = run.contents.map(item => spare[item.line])
  var ready: Pieces = run.cartons
  for done, item in run.contents {
    invariant ready <= run.cartons
    invariant every line, pieces in old spare {
      spare[line] == pieces - run.cartons * pieces_in(run.contents[..done], line)
        and ready * pieces_in(run.contents[..done], line) <= max(pieces, 0)
    }

    ready = min(ready, max(spare[item.line], 0) / item.pieces)
    spare[item.line] -= run.cartons * item.pieces
  }

  PlanRow { run, ready, offered }
}

// What the row's held pieces lack for one more carton. That's none if all of its cartons are ready,
// or if an earlier row would be dealt any of those pieces.
pub fn PlanRow.missing(self) -> List<Item>? {
  if @ready == @run.cartons or @offered.any(pieces => pieces < 0) { return none }

  var missing = List<Item>()
  for at, item in @run.contents {
    pieces = (@ready + 1) * item.pieces - @offered[at]
    if pieces > 0 { missing.push(Item { line: item.line, pieces }) }
  }

  missing
}

// The cartons of an interim list.
pub fn ready_cartons(scheme: Scheme, lines: [Line]) -> List<Run> {
  claim all_acceptable(scheme, lines, result) and stays_within_order(lines, result)
  claim follows_plan(lines, planned_runs(scheme, lines), result)
  claim every at, line in lines { pieces_packed(result, at) <= line.finished - line.packed }

  var runs = List<Run>()
  spec planned = planned_runs(scheme, lines)
  for done, row in make_plan(scheme, lines) {
    invariant all_acceptable(scheme, lines, runs) and follows_plan(lines, planned, runs)
    invariant every at, line in lines {
      pieces_packed(runs, at)
        <= min(pieces_packed(planned[..done], at), line.finished - line.packed)
    }

    if row.ready > 0 { runs.push(Run { ..row.run, cartons: row.ready }) }
  }

  runs
}

// Each line's pieces that are still to pack, but in none of the plan's cartons.
pub fn unplanned_pieces(lines: [Line], plan: [PlanRow]) -> List<Size> {
  planned = pieces_by_line(plan.map(row => row.run), lines.size)
  List.filled_by(lines.size, at => lines[at].to_pack() - planned[at])
}
