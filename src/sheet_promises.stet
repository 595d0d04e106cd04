// SPEC.md's promises again, about the combinations and weights that a person reads on a list. None
// of this runs, and it calls none of the code that it judges.
import ./combination { Combination, CombinationKey, identity }
import ./line { Line, is_within_shortage, is_within_surplus }
import ./packing_list { CartonRow, Leftover, Quantity, Totals }
import ./scheme { Fill, Rule, Scheme, Share }

pub spec fn in_contents(contents: [Quantity], key: CombinationKey) -> Int {
  contents.sum(each => if identity(each.combination) == key { each.pieces } else { 0 })
}

spec fn cartons_in(row: CartonRow) -> Int { row.last - row.first + 1 }

pub spec fn in_rows(rows: [CartonRow], key: CombinationKey) -> Int {
  rows.sum(row => cartons_in(row) * in_contents(row.contents, key))
}

pub spec fn in_leftovers(leftovers: [Leftover], key: CombinationKey) -> Int {
  leftovers.sum(each => if identity(each.combination) == key { each.pieces } else { 0 })
}

pub spec fn grams_of(lines: [Line], combination: Combination) -> Int {
  lines.first_where(line => identity(line.combination) == identity(combination))?.piece_grams else 0
}

pub spec fn weight_of(lines: [Line], contents: [Quantity]) -> Int {
  contents.sum(each => each.pieces * grams_of(lines, each.combination))
}

// The buyer would accept each of the row's cartons, and it weighs what the row says.
pub spec fn is_good_row(scheme: Scheme, lines: [Line], row: CartonRow) -> Bool {
  row.net_grams == weight_of(lines, row.contents)
    and row.gross_grams == row.net_grams + scheme.empty_carton_grams
    and row.gross_grams <= scheme.max_gross_grams
    and is_kept_apart(scheme, row.contents)
    and any rule in scheme.rules { meets_rule(row, rule) }
}

spec fn is_kept_apart(scheme: Scheme, contents: [Quantity]) -> Bool {
  every one in contents {
    every other in contents {
      every each in scheme.dimensions {
        each.may_mix or one.combination.get(each.name) == other.combination.get(each.name)
      }
    }
  }
}

spec fn meets_rule(row: CartonRow, rule: Rule) -> Bool {
  match rule {
    :assortment(assortment) => row.rule == assortment.name and has_ratio(row, assortment.ratio)
    :single_size(fill) => row.rule == fill.name and has_fill(row, fill) and row.contents.size == 1
    :mixed(fill) => row.rule == fill.name and has_fill(row, fill)
  }
}

spec fn has_ratio(row: CartonRow, ratio: [Share]) -> Bool {
  row.contents.size == ratio.size and every at, share in ratio {
    row.contents[at].pieces == share.pieces
      and every name, value in share.of { row.contents[at].combination.get(name) == value }
  }
}

spec fn has_fill(row: CartonRow, fill: Fill) -> Bool {
  (fill.min_pieces else fill.max_pieces) <= row.contents.sum(each => each.pieces) <= fill.max_pieces
}

pub spec fn adds_up(totals: Totals, rows: [CartonRow]) -> Bool {
  totals.cartons == rows.sum(row => cartons_in(row))
    and totals.pieces == rows.sum(row => cartons_in(row) * row.contents.sum(each => each.pieces))
    and totals.net_grams == rows.sum(row => cartons_in(row) * row.net_grams)
    and totals.gross_grams == rows.sum(row => cartons_in(row) * row.gross_grams)
}

pub spec fn shows_excess(leftovers: [Leftover], scheme: Scheme, lines: [Line]) -> Bool {
  every each in leftovers {
    any line in lines {
      identical(each.combination, line.combination) and is_excess(each.beyond_surplus, line, scheme)
    }
  }
}

// It's the fewest of the line's finished pieces that have to stay behind.
spec fn is_excess(pieces: Int, line: Line, scheme: Scheme) -> Bool {
  pieces >= 0
    and is_within_surplus(line.finished - pieces, line.ordered, scheme)
    and (pieces == 0 or not is_within_surplus(line.finished - pieces + 1, line.ordered, scheme))
}

// Each line that's short is shown, and no other.
pub spec fn shows_shortfalls(short: [Quantity], scheme: Scheme, lines: [Line]) -> Bool {
  (every each in short {
    any line in lines { is_shortfall(each, line, scheme) }
  })
    and every line in lines {
      is_within_shortage(line.packed, line.ordered, scheme)
        or any each in short { is_shortfall(each, line, scheme) }
    }
}

// It's the fewest pieces that would bring the line within the short tolerance.
spec fn is_shortfall(short: Quantity, line: Line, scheme: Scheme) -> Bool {
  identical(short.combination, line.combination)
    and short.pieces > 0
    and is_within_shortage(line.packed + short.pieces, line.ordered, scheme)
    and not is_within_shortage(line.packed + short.pieces - 1, line.ordered, scheme)
}

pub proof fn counts_leave_weights_alone(was: [Line], now: [Line], contents: [Quantity]) {
  require was.size == now.size
  require every at, line in was {
    identical(now[at].combination, line.combination) and now[at].piece_grams == line.piece_grams
  }

  claim weight_of(was, contents) == weight_of(now, contents)

  prove every each in contents {
    grams_of(was, each.combination) == grams_of(now, each.combination)
  }
}
