// A packing list, as it's stored and as people read it.
import json { Json }
import server/store
import ./advice { advise }
import ./amounts {
  are_distinct, finished_of, in_carton, in_runs, only_combinations_matter, packed_of,
}
import ./carton { Item, Run, net_grams }
import ./combination { Combination, CombinationKey, Label }
import ./line { Line }
import ./order { Order }
import ./plan { planned_runs }
import ./plan_promises { follows_plan, stays_in_part, stays_within_order }
import ./promises { all_acceptable, grams_in, is_acceptable }
import ./scheme { Scheme }
import ./scope { Scope }
import ./sheet_promises {
  adds_up, counts_leave_weights_alone, in_contents, in_leftovers, in_rows, is_good_row,
  shows_excess, shows_shortfalls, weight_of,
}

// `order` is a copy from just after the packing, so later counts and amendments don't show in it.
pub type PackingList {
  pub readonly order: Order,
  pub readonly first_carton: Size,
  pub readonly runs: List<Run>,
  pub readonly scope: Scope = Scope {},
}

pub PackingList is store.Row
pub PackingList is Equal

// The buyer would accept each carton, by the terms that it was packed under, and a list for one
// part has no piece of another. This isn't a claim on the type, since that would be tested on every
// saved list each time that the server starts.
pub spec fn PackingList.is_sound(self) -> Bool {
  opaque

  are_distinct(@order.lines)
    and all_acceptable(@order.scheme, @order.lines, @runs)
    and stays_in_part(@scope, @order.lines, @runs)
}

pub spec fn PackingList.pieces_of(self, key: CombinationKey) -> Int {
  opaque

  in_runs(@order.lines, @runs, key)
}

pub spec fn PackingList.has_carton(self, number: Int) -> Bool {
  @first_carton <= number < @first_carton + @runs.sum(run => run.cartons)
}

pub fn PackingList.pack(edit order: Order, take scope: Scope) -> PackingList {
  // The list takes the order's next carton numbers, and the order moves past all of them.
  claim result.first_carton == (old order).last_carton + 1
  claim order.last_carton + 1 == result.first_carton + result.runs.sum(run => run.cartons)

  // The order counts just the list's pieces as newly packed.
  claim every key: CombinationKey {
    finished_of(order.lines, key) == finished_of((old order).lines, key)
      and packed_of(order.lines, key) == packed_of((old order).lines, key) + result.pieces_of(key)
  }

  claim identical(result.order, order) and order.keeps_terms_of(old order)
  claim if are_distinct((old order).lines) { result.is_sound() }

  claim result.scope == old scope
  claim if result.scope.is_interim {
    follows_plan(
      (old order).lines,
      planned_runs((old order).scheme, (old order).lines),
      result.runs,
    ) and stays_within_order((old order).lines, result.runs)
  }

  first_carton = order.last_carton + 1
  runs = order.pack(scope)
  prove every key: CombinationKey {
    in_runs((old order).lines, runs, key) == in_runs(order.lines, runs, key)
  } by {
    only_combinations_matter((old order).lines, order.lines, runs, key)
  }

  PackingList { order, first_carton, runs, scope }
}

pub data Quantity { combination: Combination, pieces: Int }

// The cartons from `first` to `last`. The contents and weights are those of each one.
pub data CartonRow {
  first: Int,
  last: Int,
  rule: Text,
  contents: List<Quantity>,
  net_grams: Int,
  gross_grams: Int,
}

pub data Totals { cartons: Int, pieces: Int, net_grams: Int, gross_grams: Int }

// `beyond_surplus` is how many of the pieces the buyer won't take in any carton.
pub data Leftover { combination: Combination, pieces: Int, beyond_surplus: Int }

pub data Needed { rule: Text, missing: List<Quantity> }

pub data Sheet {
  reference: Text,
  interim: Bool,
  part: Combination?,
  cartons: List<CartonRow>,
  totals: Totals,
  leftovers: List<Leftover>,
  next_assortments: List<Needed>,
  short: List<Quantity>,
  overweight_rules: List<Label>,
  unmatched_rules: List<Label>,
}

pub Sheet is Json { writes_null = true }

// The sheet of the list that would be packed next. This packs a copy of the order.
pub fn next_sheet(take order: Order, scope: Scope) -> Sheet {
  // Each finished piece was packed before, or is in one of these cartons, or is shown as left over.
  claim every key: CombinationKey {
    packed_of((old order).lines, key)
        + in_rows(result.cartons, key)
        + in_leftovers(result.leftovers, key)
      == finished_of((old order).lines, key)
  }

  claim if are_distinct((old order).lines) {
    every row in result.cartons { is_good_row((old order).scheme, (old order).lines, row) }
  }

  sheet = PackingList.pack(edit order, scope).sheet()
  prove every row in sheet.cartons {
    weight_of((old order).lines, row.contents) == weight_of(order.lines, row.contents)
  } by {
    counts_leave_weights_alone((old order).lines, order.lines, row.contents)
  }

  sheet
}

pub fn PackingList.sheet(self) -> Sheet {
  claim every key: CombinationKey {
    in_rows(result.cartons, key) == @pieces_of(key)
      and in_leftovers(result.leftovers, key) + packed_of(@order.lines, key)
        == finished_of(@order.lines, key)
  }

  claim if @is_sound() {
    every row in result.cartons { is_good_row(@order.scheme, @order.lines, row) }
  }

  claim result.cartons.size == @runs.size and @are_numbered(result.cartons)
  claim adds_up(result.totals, result.cartons)
  claim shows_excess(result.leftovers, @order.scheme, @order.lines)
  claim shows_shortfalls(result.short, @order.scheme, @order.lines)

  (scheme, lines) = (@order.scheme, @order.lines)
  cartons = @carton_rows()
  totals = totals_of(cartons)
  advice = advise(scheme, lines, @scope)
  next_assortments = advice.next_assortments.map(next => Needed {
    rule: scheme.rules[next.rule].label(),
    missing: quantities(lines, next.missing),
  })

  Sheet {
    reference: @order.reference,
    interim: @scope.is_interim,
    part: @scope.shown_part(),
    cartons,
    totals,
    leftovers: leftovers(scheme, lines),
    next_assortments,
    short: shortfalls(scheme, lines),
    overweight_rules: advice.overweight_rules,
    unmatched_rules: advice.unmatched_rules,
  }
}

fn leftovers(scheme: Scheme, lines: [Line]) -> List<Leftover> {
  claim every key: CombinationKey {
    in_leftovers(result, key) + packed_of(lines, key) == finished_of(lines, key)
  }

  claim shows_excess(result, scheme, lines)

  lines.filter(line => line.leftover() > 0).map(line => Leftover {
    combination: line.combination,
    pieces: line.leftover(),
    beyond_surplus: line.leftover() - line.packable(scheme),
  })
}

fn shortfalls(scheme: Scheme, lines: [Line]) -> List<Quantity> {
  claim shows_shortfalls(result, scheme, lines)

  lines
    .filter(line => line.short_by(scheme) > 0)
    .map(line => Quantity { combination: line.combination, pieces: line.short_by(scheme) })
}

fn PackingList.carton_rows(self) -> List<CartonRow> {
  // Each row numbers on from the cartons before it, with one number for each of its own.
  claim result.size == @runs.size and @are_numbered(result)
  claim every key: CombinationKey { in_rows(result, key) == @pieces_of(key) }
  claim if @is_sound() {
    every row in result { is_good_row(@order.scheme, @order.lines, row) }
  }

  var rows = List<CartonRow>(), first: Int = @first_carton
  for done, run in @runs {
    invariant rows.size == done and @are_numbered(rows)
    invariant first == @first_carton + @runs[..done].sum(each => each.cartons)
    invariant every key: CombinationKey {
      in_rows(rows, key) == in_runs(@order.lines, @runs[..done], key)
    }

    rows.push(row_of(@order.scheme, @order.lines, run, first))
    first += run.cartons
  }

  rows
}

fn row_of(scheme: Scheme, lines: [Line], run: Run, first: Int) -> CartonRow {
  claim result.first == first and result.last == first + run.cartons - 1
  claim every key: CombinationKey {
    in_contents(result.contents, key) == in_carton(lines, run.contents, key)
  }

  claim if are_distinct(lines) and is_acceptable(scheme, lines, run.rule, run.contents) {
    is_good_row(scheme, lines, result)
  }

  net = net_grams(lines, run.contents)
  CartonRow {
    first,
    last: first + run.cartons - 1,
    rule: scheme.rules[run.rule].label(),
    contents: quantities(lines, run.contents),
    net_grams: net,
    gross_grams: net + scheme.empty_carton_grams,
  }
}

spec fn PackingList.are_numbered(self, rows: [CartonRow]) -> Bool {
  rows.size <= @runs.size and every at, row in rows {
    row.first == @first_carton + @runs[..at].sum(run => run.cartons)
      and row.last - row.first + 1 == @runs[at].cartons
  }
}

pub fn quantities(lines: [Line], items: [Item]) -> List<Quantity> {
  claim if are_distinct(lines) { weight_of(lines, result) == grams_in(lines, items) }

  items.map(item => Quantity { combination: lines[item.line].combination, pieces: item.pieces })
}

fn CartonRow.cartons(self) -> Int { @last - @first + 1 }

fn totals_of(rows: [CartonRow]) -> Totals {
  claim adds_up(result, rows)

  Totals {
    cartons: rows.sum(row => row.cartons()),
    pieces: rows.sum(row => row.cartons() * row.contents.sum(each => each.pieces)),
    net_grams: rows.sum(row => row.cartons() * row.net_grams),
    gross_grams: rows.sum(row => row.cartons() * row.gross_grams),
  }
}
