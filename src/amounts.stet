// How many pieces of one combination an order has, in the terms that claims use. These go by the
// combination and not by its position, which an amendment may change. None of this runs.
import ./carton { Item, Run }
import ./combination { CombinationKey, identity }
import ./line { Line }
import ./promises { pieces_in, pieces_packed }

pub spec fn finished_of(lines: [Line], key: CombinationKey) -> Int {
  lines.sum(line => if identity(line.combination) == key { line.finished } else { 0 })
}

pub spec fn packed_of(lines: [Line], key: CombinationKey) -> Int {
  lines.sum(line => if identity(line.combination) == key { line.packed } else { 0 })
}

pub spec fn is_line_of(lines: [Line], at: Int, key: CombinationKey) -> Bool {
  0 <= at < lines.size and identity(lines[at].combination) == key
}

pub spec fn in_carton(lines: [Line], contents: [Item], key: CombinationKey) -> Int {
  contents.sum(item => if is_line_of(lines, item.line, key) { item.pieces } else { 0 })
}

pub spec fn in_runs(lines: [Line], runs: [Run], key: CombinationKey) -> Int {
  runs.sum(run => run.cartons * in_carton(lines, run.contents, key))
}

pub spec fn are_distinct(lines: [Line]) -> Bool {
  every later in 0..lines.size {
    every earlier in 0..later {
      identity(lines[earlier].combination) != identity(lines[later].combination)
    }
  }
}

// A combination's amounts are those on its one line.
pub proof fn amounts_are_on_line(lines: [Line], at: Int) {
  require are_distinct(lines), 0 <= at < lines.size

  claim finished_of(lines, identity(lines[at].combination)) == lines[at].finished
  claim packed_of(lines, identity(lines[at].combination)) == lines[at].packed
}

// The part of `in_runs` that comes from the lines before `end`.
pub spec fn in_runs_before(lines: [Line], runs: [Run], key: CombinationKey, end: Int) -> Int {
  range_list(0, end).sum(at => if is_line_of(lines, at, key) { pieces_packed(runs, at) } else { 0 })
}

// Adding up carton by carton gives the same as adding up line by line.
pub proof fn runs_add_up_by_line(lines: [Line], runs: [Run], key: CombinationKey) {
  claim in_runs(lines, runs, key) == in_runs_before(lines, runs, key, lines.size)

  if runs.last() is some(last) {
    runs_add_up_by_line(lines, runs[..runs.size - 1], key)
    carton_adds_up_by_line(lines, last.contents, key, lines.size)
    last_run_adds_up(lines, runs, key, lines.size)
  }
}

spec fn in_carton_before(lines: [Line], contents: [Item], key: CombinationKey, end: Int) -> Int {
  range_list(0, end).sum(at => if is_line_of(lines, at, key) { pieces_in(contents, at) } else { 0 })
}

proof fn carton_adds_up_by_line(lines: [Line], contents: [Item], key: CombinationKey, end: Int) {
  require end >= 0

  claim in_carton_before(lines, contents, key, end) == contents.sum(item => {
    if item.line < end and is_line_of(lines, item.line, key) { item.pieces } else { 0 }
  })

  if end > 0 { carton_adds_up_by_line(lines, contents, key, end - 1) }
}

proof fn last_run_adds_up(lines: [Line], runs: [Run], key: CombinationKey, end: Int) {
  require runs.size > 0, end >= 0

  spec last = runs[runs.size - 1]
  claim in_runs_before(lines, runs, key, end)
    == in_runs_before(lines, runs[..runs.size - 1], key, end)
      + last.cartons * in_carton_before(lines, last.contents, key, end)

  if end > 0 { last_run_adds_up(lines, runs, key, end - 1) }
}

pub proof fn only_combinations_matter(
  lines: [Line],
  others: [Line],
  runs: [Run],
  key: CombinationKey,
) {
  require lines.size == others.size
  require every at, line in lines { identical(others[at].combination, line.combination) }

  claim in_runs(lines, runs, key) == in_runs(others, runs, key)

  runs_add_up_by_line(lines, runs, key)
  runs_add_up_by_line(others, runs, key)
}

// The runs' pieces of a combination are those of its one line.
pub proof fn runs_are_on_line(lines: [Line], runs: [Run], at: Int) {
  require are_distinct(lines), 0 <= at < lines.size

  claim in_runs(lines, runs, identity(lines[at].combination)) == pieces_packed(runs, at)

  runs_add_up_by_line(lines, runs, identity(lines[at].combination))
}

// The runs have some of each combination that's in one of their cartons.
pub proof fn item_is_counted(lines: [Line], runs: [Run], run: Int, item: Int) {
  require 0 <= run < runs.size, 0 <= item < runs[run].contents.size

  claim if lines.get(runs[run].contents[item].line) is some(line) {
    in_runs(lines, runs, identity(line.combination)) > 0
  }

  if lines.get(runs[run].contents[item].line) is some(line) {
    prove in_carton(lines, runs[run].contents, identity(line.combination)) > 0
  }
}
