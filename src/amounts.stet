// How many pieces of one combination an order has, in the terms that claims use. These go by the
// combination and not by its position, which an amendment may change. None of this runs.
import ./carton { Item, Run }
import ./combination { CombinationKey, identity }
import ./line { Line }
import ./promises { pieces_in, pieces_packed }

pub spec fn finished_of(lines: [Line], key: CombinationKey) -> Int {
  lines.sum(line => if identity(line.combination) == key { line.finished } else { 0 })
}

pub spec fn packed_of(lines: [Line], key: CombinationKey) -> Int {
  lines.sum(line => if identity(line.combination) == key { line.packed } else { 0 })
}

pub spec fn is_line_of(lines: [Line], at: Int, key: CombinationKey) -> Bool {
  0 <= at < lines.size and identity(lines[at].combination) == key
}

pub spec fn in_carton(lines: [Line], contents: [Item], key: CombinationKey) -> Int {
  contents.sum(item => if is_line_of(lines, item.line, key) { item.pieces } else { 0 })
}

pub spec fn in_runs(lines: [Line], runs: [Run], key: CombinationKey) -> Int {
  runs.sum(run => run.cartons * in_carton(lines, run.contents, key))
}

pub spec fn are_distinct(lines: [Line]) -> Bool {
  every later in 0..lines.size {
    every earlier in 0..later {
      identity(lines[earlier].combination) != identity(lines[later].combination)
    }
  }
}

// A combination's amounts are those on its one line.
pub proof fn amounts_are_on_line(lines: [Line], at: Int) {
  require are_distinct(lines), 0 <= at < lines.size

  claim finished_of(lines, identity(lines[at].combination)) == lines[at].finished
  claim packed_of(lines, identity(lines[at].combination)) == lines[at].packed
}

// The part of `in_runs` that comes from the lines before `end`.
pub spec fn in_runs_before(lines: [Line], runs: [Run], key: CombinationKey, end: Int) -> Int {
  range_list(0, end).sum(at => if is_line_of(lines, at, key) { pieces_packed(runs, at) } else { 0 })
}

// Adding up carton by carton gives the same as adding up line by line.
pub proof fn runs_add_up_by_line(lines: [Line], runs: [Run], key: CombinationKey) {
  claim in_runs(lines, runs, key) == in_runs_before(lines, runs, key, lines.size)

  if runs.last() is some(last) {
    runs_add_up_by_line(lines, runs[..runs.size - 1], key)
    carton_adds_up_by_line(lines, last.contents, key, lines.size)
    last_run_adds_up(lines, runs, key, lines.size)
  }
}

spec fn in_carton_before(lines: [Line], contents: [Item], key: CombinationKey, end: Int) -> Int {
  range_list(0, end).sum(at => if is_line_of(lines, at, key) { pieces_in(contents, at) } else { 0 })
}

proof fn carton_adds_up_by_line(lines: [Line], contents: [Item], key: CombinationKey, end: Int) {
  require end >= 0

  claim in_carton_before(lines, contents, key, end) == contents.sum(item => {
    if item.line < end and is_line_of(lines, item.line, key) { item.pieces } else { 0 }
  })

  if end > 0 { carton_adds_up_by_line(lines, contents, key, end - 1) }
}

proof fn last_run_adds_up(lines: [Line], runs: [Run], key: CombinationKey, end: Int) {
  require runs.size > 0, end >= 0

  spec last = runs[runs.size - 1]
  claim in_runs_before(lines, runs, key, end)
    == in_runs_before(lines, runs[..runs.size - 1], key, end)
      + last.cartons * in_carton_before(lines, last.contents, key, end)

  if end > 0 { last_run_adds_up(lines, runs, key, end - 1) }
}

pub proof fn only_combinations_matter(
  lines: [Line],
  others: [Line],
  runs: [Run],
  key: CombinationKey,
) {
  require lines.size == others.size
  require every at, line in lines { identical(others[at].combination, line.combination) }

  claim in_runs(lines, runs, key) == in_runs(others, runs, key)

  runs_add_up_by_line(lines, runs, key)
  runs_add_up_by_line(others, runs, key)
}

// `totals` has a number of pieces for each line.
pub spec fn in_totals(lines: [Line], totals: [Size], key: CombinationKey) -> Int {
  range_list(0, totals.size).sum(at => if is_line_of(lines, at, key) { totals[at] } else { 0 })
}

// A combination's total is that of its one line.
pub proof fn total_is_on_line(lines: [Line], totals: [Size], at: Int) {
  require are_distinct(lines), totals.size == lines.size, 0 <= at < lines.size

  claim in_totals(lines, totals, identity(lines[at].combination)) == totals[at]
}

// Changing one line's total changes just its own combination's, and by as much.
pub proof fn one_total_changes(lines: [Line], was: [Size], now: [Size], changed: Int, end: Int) {
  require was.size == now.size, 0 <= changed < now.size, 0 <= end <= now.size
  require every at, pieces in was { at == changed or now[at] == pieces }

  claim every key: CombinationKey {
    in_totals(lines, now[..end], key) - in_totals(lines, was[..end], key)
      == if changed < end and is_line_of(lines, changed, key) {
        now[changed] - was[changed]
      } else {
        0
      }
  }

  if end > 0 { one_total_changes(lines, was, now, changed, end - 1) }
}

// A combination's pieces include those of each of its lines.
pub proof fn line_is_counted(lines: [Line], runs: [Run], at: Int, end: Int) {
  require 0 <= at < lines.size, end >= 0

  claim in_runs_before(lines, runs, identity(lines[at].combination), end)
    >= if at < end { pieces_packed(runs, at) } else { 0 }

  if end > 0 {
    line_is_counted(lines, runs, at, end - 1)
    prove pieces_packed(runs, end - 1) >= 0
  }
}
