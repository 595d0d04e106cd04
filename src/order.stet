// An order, with its own copy of the buyer's scheme. Only this module changes one. This file has
// its terms, and the parts have what happens to its pieces.
part order_counting, order_packing, order_unpacking

import error
import json { Json }
import server/store
import ./amounts {
  amounts_are_on_line, are_distinct, finished_of, in_runs, in_runs_before, in_totals,
  line_is_counted, one_total_changes, packed_of, runs_add_up_by_line, total_is_on_line,
}
import ./carton { Run, pieces_by_line }
import ./combination { Combination, CombinationKey, Label, identity, key_of }
import ./line { Line, PieceGrams, Pieces, is_within_surplus, max_pieces }
import ./packing { fill_cartons }
import ./plan { planned_runs, ready_cartons }
import ./plan_promises { follows_plan, stays_in_part, stays_within_order }
import ./promises { all_acceptable, pieces_packed }
import ./refusal { conflict, invalid }
import ./scheme { Scheme }
import ./scope { Scope }
import ./sheet_promises { grams_of }
import ./version { Version }

pub data OrderedLine is Json { combination: Combination, ordered: Pieces, piece_grams: PieceGrams }
pub type OrderedLines = List<OrderedLine> where 1 <= it.size <= 5_000

pub type Order {
  pub readonly buyer: Text,
  pub readonly reference: Label,
  pub readonly scheme: Scheme,
  pub readonly lines: List<Line>,
  pub readonly last_carton: Size = 0,
  pub readonly version: Version = 1,
}
  claim every line in @lines { is_within_surplus(line.packed, line.ordered, @scheme) }

pub Order is store.Row
pub Order is Equal

pub fn Order.new(
  buyer: Str,
  take reference: Label,
  take scheme: Scheme,
  ordered: [OrderedLine],
) -> Order {
  claim if succeeds {
    are_distinct(result.lines)
      and result.last_carton == 0
      and result.version == 1
      and every line in result.lines { line.finished == 0 }
  }

  claim if succeeds {
    identical(result.scheme, old scheme) and are_as_ordered(result.lines, ordered)
  }

  lines = new_lines(scheme, ordered)
  Order { buyer, reference, scheme, lines }
}

fn new_lines(scheme: Scheme, ordered: [OrderedLine]) -> List<Line> {
  claim if succeeds {
    are_distinct(result) and every line in result { line.finished == 0 }
  }

  claim if succeeds { are_as_ordered(result, ordered) }

  var seen = Set<CombinationKey>()
  for at, each in ordered {
    invariant every done in 0..at { seen.has(identity(ordered[done].combination)) }

    // Each line so far was new to `seen`, so no two of them are alike.
    invariant every later in 0..at {
      every earlier in 0..later {
        identity(ordered[earlier].combination) != identity(ordered[later].combination)
      }
    }

    field = "lines[{at}].combination"
    scheme.validate_combination(each.combination, field)
    if not seen.add(key_of(each.combination)) { fail invalid(field, "is already in the order") }
  }

  ordered.map(each => Line {
    combination: each.combination,
    ordered: each.ordered,
    piece_grams: each.piece_grams,
  })
}

spec fn are_as_ordered(lines: [Line], ordered: [OrderedLine]) -> Bool {
  lines.size == ordered.size and every at, each in ordered {
    identical(lines[at].combination, each.combination)
      and lines[at].ordered == each.ordered
      and lines[at].piece_grams == each.piece_grams
  }
}

// Whether the two differ in nothing but what has been finished and packed.
pub fn Order.has_terms_of(self, other: Order) -> Bool {
  @buyer == other.buyer
    and @version == other.version
    and @reference == other.reference
    and @scheme == other.scheme
    and @lines.map(line => terms_of(line)) == other.lines.map(line => terms_of(line))
}

// The same, for claims.
pub spec fn Order.keeps_terms_of(self, earlier: Order) -> Bool {
  @buyer == earlier.buyer
    and @version == earlier.version
    and @reference == earlier.reference
    and identical(@scheme, earlier.scheme)
    and @lines.size == earlier.lines.size
    and every at, line in earlier.lines {
      identical(@lines[at].combination, line.combination)
        and @lines[at].ordered == line.ordered
        and @lines[at].piece_grams == line.piece_grams
    }
}

fn terms_of(line: Line) -> OrderedLine {
  OrderedLine {
    combination: line.combination,
    ordered: line.ordered,
    piece_grams: line.piece_grams,
  }
}

// Where each combination is in `lines`.
fn positions_of(lines: [Line]) -> Map<CombinationKey, Size> {
  claim every key, at in result { at < lines.size and identity(lines[at].combination) == key }
  claim every line in lines { result.has(identity(line.combination)) }

  var positions = Map<CombinationKey, Size>()
  for at, line in lines { positions[key_of(line.combination)] = at }
  positions
}

// What a piece of each of an earlier version's lines weighs now, or none if the line was dropped.
pub fn Order.piece_weights(self, earlier: [Line]) -> List<PieceGrams?> {
  claim result.size == earlier.size
  claim if are_distinct(@lines) {
    every at, line in earlier {
      if result[at] is some(grams) { grams == grams_of(@lines, line.combination) }
    }
  }

  positions = positions_of(@lines)
  earlier.map(line => positions.get(key_of(line.combination)).map(at => @lines[at].piece_grams))
}

// Returns the order under new terms, with its counts kept.
pub fn Order.amended(
  self,
  take reference: Label,
  take scheme: Scheme,
  ordered: [OrderedLine],
) -> Order {
  claim if succeeds and are_distinct(@lines) {
    every key: CombinationKey {
      finished_of(result.lines, key) == finished_of(@lines, key)
        and packed_of(result.lines, key) == packed_of(@lines, key)
    }
  }

  claim if succeeds {
    result.last_carton == @last_carton
      and result.version == @version + 1
      and are_distinct(result.lines)
  }

  claim if succeeds {
    identical(result.scheme, old scheme) and are_as_ordered(result.lines, ordered)
  }

  var lines = new_lines(scheme, ordered)
  positions = positions_of(lines)
  for done, earlier in @lines {
    invariant are_as_ordered(lines, ordered)
    invariant are_distinct(lines)
    invariant every line in lines { is_within_surplus(line.packed, line.ordered, scheme) }
    invariant if are_distinct(@lines) {
      every key: CombinationKey {
        finished_of(lines, key) == finished_of(@lines[..done], key)
          and packed_of(lines, key) == packed_of(@lines[..done], key)
      }
    }

    if earlier.finished == 0 { continue }

    at = positions.get(key_of(earlier.combination)) else fail conflict(
      "lines",
      "already_finished",
      "must keep each line that has finished pieces",
    )
    if earlier.packed > lines[at].most_allowed(scheme) {
      fail conflict("lines[{at}].ordered", "already_packed", "allows less than is already packed")
    }

    // No other line had this combination, so there's nothing here to overwrite.
    prove if are_distinct(@lines) { lines[at].finished == 0 } by {
      amounts_are_on_line(lines, at)
      prove finished_of(@lines[..done], identity(earlier.combination)) == 0
    }

    lines[at].finished = earlier.finished
    lines[at].packed = earlier.packed
  }

  Order {
    buyer: @buyer,
    reference,
    scheme,
    lines,
    last_carton: @last_carton,
    version: @version + 1,
  }
}
