// What an interim list, or one for a part, may hold. None of this runs, and it calls none of the
// code that it judges.
import ./carton { Run }
import ./line { Line }
import ./promises { pieces_in, pieces_packed }
import ./scope { Scope }

// Of each line that the run takes from, it leaves all that the earlier rows need.
spec fn spares_earlier(lines: [Line], earlier: [Run], run: Run) -> Bool {
  every at, line in lines {
    pieces_in(run.contents, at) == 0
      or pieces_packed(earlier, at) + run.cartons * pieces_in(run.contents, at)
        <= line.finished - line.packed
  }
}

// The run has some of the cartons of the plan's row at that position, and no earlier row's pieces.
pub spec fn is_from_row(lines: [Line], plan: [Run], at: Int, run: Run) -> Bool {
  row = plan.get(at) else return false
  run.rule == row.rule
    and run.contents == row.contents
    and run.cartons <= row.cartons
    and spares_earlier(lines, plan[..at], run)
}

pub spec fn follows_plan(lines: [Line], plan: [Run], runs: [Run]) -> Bool {
  every run in runs {
    any at in 0..plan.size { is_from_row(lines, plan, at, run) }
  }
}

// No line is packed beyond what was ordered.
pub spec fn stays_within_order(lines: [Line], runs: [Run]) -> Bool {
  every at, line in lines {
    pieces_packed(runs, at) <= max(line.ordered - line.packed, 0)
  }
}

pub spec fn stays_in_part(scope: Scope, lines: [Line], runs: [Run]) -> Bool {
  part = scope.part else return true
  every run in runs {
    every item in run.contents {
      item.line < lines.size and lines[item.line].combination.get(part.dimension) == part.value
    }
  }
}
