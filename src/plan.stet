// The cartons that an order's scheme would make of all the pieces still to pack, and how many of
// them the real leftovers can fill.
import ./carton { Item, Run, pieces_by_line }
import ./line { Line, Pieces }
import ./packing { fill_cartons }
import ./scheme { Scheme }

// `ready` is how many of the run's cartons are filled by the pieces that it's dealt. `offered` has
// what the earlier rows left spare of each of its items, as `deal` counts that.
pub data PlanRow { run: Run, ready: Pieces, offered: List<Int> }

pub fn make_plan(scheme: Scheme, lines: [Line]) -> List<PlanRow> {
  var rows = List<PlanRow>(), spare: List<Int> = lines.map(line => Int(line.leftover()))
  for run in planned_runs(scheme, lines) { rows.push(deal(edit spare, run)) }
  rows
}

// What an ordinary list would pack, if each line were finished exactly as ordered.
fn planned_runs(scheme: Scheme, lines: [Line]) -> List<Run> {
  fill_cartons(scheme, lines.map(line => Line { ..line, finished: line.packed + line.to_pack() }))
}

// `spare` has each line's leftovers, less all that the earlier rows need. So it's negative where
// one of those is still waiting for pieces.
fn deal(edit spare: List<Int>, take run: Run) -> PlanRow {
  offered = run.contents.map(item => spare[item.line])
  var ready: Pieces = run.cartons
  for item in run.contents {
    ready = min(ready, max(spare[item.line], 0) / item.pieces)
    spare[item.line] -= run.cartons * item.pieces
  }

  PlanRow { run, ready, offered }
}

// What the row's held pieces lack for one more carton. That's none if all of its cartons are ready,
// or if an earlier row would be dealt any of those pieces.
pub fn PlanRow.missing(self) -> List<Item>? {
  if @ready == @run.cartons or @offered.any(pieces => pieces < 0) { return none }

  var missing = List<Item>()
  for at, item in @run.contents {
    pieces = (@ready + 1) * item.pieces - @offered[at]
    if pieces > 0 { missing.push(Item { line: item.line, pieces }) }
  }

  missing
}

// The cartons of an interim list.
pub fn ready_cartons(scheme: Scheme, lines: [Line]) -> List<Run> {
  var runs = List<Run>()
  for row in make_plan(scheme, lines) {
    if row.ready > 0 { runs.push(Run { ..row.run, cartons: row.ready }) }
  }

  runs
}

// Each line's pieces that are still to pack, but in none of the plan's cartons.
pub fn unplanned_pieces(lines: [Line], plan: [PlanRow]) -> List<Size> {
  planned = pieces_by_line(plan.map(row => row.run), lines.size)
  List.filled_by(lines.size, at => lines[at].to_pack() - planned[at])
}
