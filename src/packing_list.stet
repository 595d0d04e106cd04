// A packing list, as it's stored and as people read it.
import json { Json }
import server/store
import ./advice
import ./carton { Item, Run, net_grams }
import ./combination { Combination, Label }
import ./line { Line }
import ./order { Order }

// `order` is a copy from just after the packing, so later counts and amendments don't show in it.
pub type PackingList {
  pub readonly order: Order,
  pub readonly first_carton: Size,
  pub readonly runs: List<Run>,
}

pub PackingList is store.Row
pub PackingList is Equal

pub fn PackingList.pack(edit order: Order) -> PackingList {
  // The list takes the order's next carton numbers, and the order moves past all of them.
  claim result.first_carton == (old order).last_carton + 1
  claim order.last_carton + 1 == result.first_carton + result.runs.sum(run => run.cartons)

  first_carton = order.last_carton + 1
  runs = order.pack()
  PackingList { order, first_carton, runs }
}

pub data Quantity { combination: Combination, pieces: Int }

// The cartons from `first` to `last`. The contents and weights are those of each one.
pub data CartonRow {
  first: Int,
  last: Int,
  rule: Text,
  contents: List<Quantity>,
  net_grams: Int,
  gross_grams: Int,
}

pub data Totals { cartons: Int, pieces: Int, net_grams: Int, gross_grams: Int }

// `beyond_surplus` is how many of the pieces the buyer won't take in any carton.
pub data Leftover { combination: Combination, pieces: Int, beyond_surplus: Int }

pub data Needed { rule: Text, missing: List<Quantity> }

pub data Sheet is Json {
  reference: Text,
  cartons: List<CartonRow>,
  totals: Totals,
  leftovers: List<Leftover>,
  next_assortments: List<Needed>,
  short: List<Quantity>,
  overweight_rules: List<Label>,
}

pub fn PackingList.sheet(self) -> Sheet {
  (scheme, lines) = (@order.scheme, @order.lines)
  cartons = @carton_rows()
  totals = totals_of(cartons)
  leftovers = lines.filter(line => line.leftover() > 0).map(line => Leftover {
    combination: line.combination,
    pieces: line.leftover(),
    beyond_surplus: line.leftover() - line.packable(scheme),
  })

  next_assortments = advice.next_assortments(scheme, lines).map(next => Needed {
    rule: scheme.rules[next.rule].label(),
    missing: quantities(lines, next.missing),
  })

  short = lines
    .filter(line => line.short_by(scheme) > 0)
    .map(line => Quantity { combination: line.combination, pieces: line.short_by(scheme) })

  Sheet {
    reference: @order.reference,
    cartons,
    totals,
    leftovers,
    next_assortments,
    short,
    overweight_rules: advice.overweight_rules(scheme, lines),
  }
}

fn PackingList.carton_rows(self) -> List<CartonRow> {
  // Each row numbers on from the cartons before it, with one number for each of its own.
  claim result.size == @runs.size and @are_numbered(result)

  var rows = List<CartonRow>(), first: Int = @first_carton
  for done, run in @runs {
    invariant rows.size == done and @are_numbered(rows)
    invariant first == @first_carton + @runs[..done].sum(each => each.cartons)

    net = net_grams(@order.lines, run.contents)
    rows.push(CartonRow {
      first,
      last: first + run.cartons - 1,
      rule: @order.scheme.rules[run.rule].label(),
      contents: quantities(@order.lines, run.contents),
      net_grams: net,
      gross_grams: net + @order.scheme.empty_carton_grams,
    })

    first += run.cartons
  }

  rows
}

spec fn PackingList.are_numbered(self, rows: [CartonRow]) -> Bool {
  rows.size <= @runs.size and every at, row in rows {
    row.first == @first_carton + @runs[..at].sum(run => run.cartons)
      and row.last - row.first + 1 == @runs[at].cartons
  }
}

fn quantities(lines: [Line], items: [Item]) -> List<Quantity> {
  items.map(item => Quantity { combination: lines[item.line].combination, pieces: item.pieces })
}

fn CartonRow.cartons(self) -> Int { @last - @first + 1 }

fn totals_of(rows: [CartonRow]) -> Totals {
  Totals {
    cartons: rows.sum(row => row.cartons()),
    pieces: rows.sum(row => row.cartons() * row.contents.sum(each => each.pieces)),
    net_grams: rows.sum(row => row.cartons() * row.net_grams),
    gross_grams: rows.sum(row => row.cartons() * row.gross_grams),
  }
}
