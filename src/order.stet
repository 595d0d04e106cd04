// An order, with its own copy of the buyer's scheme. Only this module changes one.
import error
import json { Json }
import server/store
import ./amounts {
  amounts_are_on_line, are_distinct, finished_of, in_carton, in_runs, in_runs_before,
  item_is_counted, packed_of, runs_add_up_by_line, runs_are_on_line,
}
import ./carton { Item, Run, pieces_by_line }
import ./combination { Combination, CombinationKey, Label, identity, key_of }
import ./line { Line, PieceGrams, Pieces, is_within_surplus, max_pieces }
import ./packing { fill_cartons }
import ./plan { planned_runs, ready_cartons }
import ./plan_promises { follows_plan, stays_in_part, stays_within_order }
import ./promises { all_acceptable, pieces_packed }
import ./refusal { conflict, invalid }
import ./scheme { Scheme }
import ./scope { Scope }
import ./sheet_promises { grams_of }
import ./version { Version }

pub data OrderedLine is Json { combination: Combination, ordered: Pieces, piece_grams: PieceGrams }
pub type OrderedLines = List<OrderedLine> where 1 <= it.size <= 5_000

pub type Order {
  pub readonly buyer: Text,
  pub readonly reference: Label,
  pub readonly scheme: Scheme,
  pub readonly lines: List<Line>,
  pub readonly last_carton: Size = 0,
  pub readonly version: Version = 1,
}
  claim every line in @lines { is_within_surplus(line.packed, line.ordered, @scheme) }

pub Order is store.Row
pub Order is Equal

pub fn Order.new(
  buyer: Str,
  take reference: Label,
  take scheme: Scheme,
  ordered: [OrderedLine],
) -> Order {
  claim if succeeds {
    are_distinct(result.lines)
      and result.last_carton == 0
      and result.version == 1
      and every line in result.lines { line.finished == 0 }
  }

  claim if succeeds {
    identical(result.scheme, old scheme) and are_as_ordered(result.lines, ordered)
  }

  lines = new_lines(scheme, ordered)
  Order { buyer, reference, scheme, lines }
}

fn new_lines(scheme: Scheme, ordered: [OrderedLine]) -> List<Line> {
  claim if succeeds {
    are_distinct(result) and every line in result { line.finished == 0 }
  }

  claim if succeeds { are_as_ordered(result, ordered) }

  var seen = Set<CombinationKey>()
  for at, each in ordered {
    invariant every done in 0..at { seen.has(identity(ordered[done].combination)) }

    // Each line so far was new to `seen`, so no two of them are alike.
    invariant every later in 0..at {
      every earlier in 0..later {
        identity(ordered[earlier].combination) != identity(ordered[later].combination)
      }
    }

    field = "lines[{at}].combination"
    scheme.validate_combination(each.combination, field)
    if not seen.add(key_of(each.combination)) { fail invalid(field, "is already in the order") }
  }

  ordered.map(each => Line {
    combination: each.combination,
    ordered: each.ordered,
    piece_grams: each.piece_grams,
  })
}

spec fn are_as_ordered(lines: [Line], ordered: [OrderedLine]) -> Bool {
  lines.size == ordered.size and every at, each in ordered {
    identical(lines[at].combination, each.combination)
      and lines[at].ordered == each.ordered
      and lines[at].piece_grams == each.piece_grams
  }
}

// Whether the two differ in nothing but what has been finished and packed.
pub fn Order.has_terms_of(self, other: Order) -> Bool {
  @buyer == other.buyer
    and @version == other.version
    and @reference == other.reference
    and @scheme == other.scheme
    and @lines.map(line => terms_of(line)) == other.lines.map(line => terms_of(line))
}

// The same, for claims.
pub spec fn Order.keeps_terms_of(self, earlier: Order) -> Bool {
  @buyer == earlier.buyer
    and @version == earlier.version
    and @reference == earlier.reference
    and identical(@scheme, earlier.scheme)
    and @lines.size == earlier.lines.size
    and every at, line in earlier.lines {
      identical(@lines[at].combination, line.combination)
        and @lines[at].ordered == line.ordered
        and @lines[at].piece_grams == line.piece_grams
    }
}

fn terms_of(line: Line) -> OrderedLine {
  OrderedLine {
    combination: line.combination,
    ordered: line.ordered,
    piece_grams: line.piece_grams,
  }
}

// Where each combination is in `lines`.
fn positions_of(lines: [Line]) -> Map<CombinationKey, Size> {
  claim every key, at in result { at < lines.size and identity(lines[at].combination) == key }
  claim every line in lines { result.has(identity(line.combination)) }

  var positions = Map<CombinationKey, Size>()
  for at, line in lines { positions[key_of(line.combination)] = at }
  positions
}

// What a piece of each of an earlier version's lines weighs now, or none if the line was dropped.
pub fn Order.piece_weights(self, earlier: [Line]) -> List<PieceGrams?> {
  claim result.size == earlier.size
  claim if are_distinct(@lines) {
    every at, line in earlier {
      if result[at] is some(grams) { grams == grams_of(@lines, line.combination) }
    }
  }

  positions = positions_of(@lines)
  earlier.map(line => positions.get(key_of(line.combination)).map(at => @lines[at].piece_grams))
}

// Newly finished pieces, or a negative number to take back a miscount. Counts are added up, so that
// supervisors on different floors don't overwrite each other's.
pub data Count is Json { combination: Combination, pieces: CountedPieces }
pub type CountedPieces = Int where -max_pieces <= it <= max_pieces

spec fn counted_of(counts: [Count], key: CombinationKey) -> Int {
  counts.sum(count => if identity(count.combination) == key { count.pieces } else { 0 })
}

// The count at this position is for one of the lines, and leaves it a total that it can have.
spec fn can_count(lines: [Line], counts: [Count], at: Int) -> Bool {
  count = counts.get(at) else return false
  key = identity(count.combination)
  total = finished_of(lines, key) + counted_of(counts[..at], key) + count.pieces
  packed_of(lines, key) <= total <= max_pieces
    and any line in lines { identity(line.combination) == key }
}

pub fn Order.add_counts(edit self, counts: [Count]) {
  claim if are_distinct(old @lines) {
    succeeds == every at in 0..counts.size { can_count(old @lines, counts, at) }
  }

  // Each combination's finished count moves by just what was entered for it.
  claim if succeeds {
    every key: CombinationKey {
      finished_of(@lines, key) == finished_of(old @lines, key) + counted_of(counts, key)
    }
  }

  claim every key: CombinationKey { packed_of(@lines, key) == packed_of(old @lines, key) }
  claim @keeps_terms_of(old self) and @last_carton == old @last_carton

  positions = positions_of(@lines)
  for at, count in counts {
    invariant @keeps_terms_of(old self)
    invariant every key: CombinationKey {
      finished_of(@lines, key) == finished_of(old @lines, key) + counted_of(counts[..at], key)
    }

    invariant every key: CombinationKey { packed_of(@lines, key) == packed_of(old @lines, key) }
    invariant if are_distinct(old @lines) {
      are_distinct(@lines) and every done in 0..at { can_count(old @lines, counts, done) }
    }

    position = positions.get(key_of(count.combination))
      else fail invalid("counts[{at}].combination", "isn't in the order")
    field = "counts[{at}].pieces"
    finished = @lines[position].finished + count.pieces
    prove if are_distinct(old @lines) {
      can_count(old @lines, counts, at) == (@lines[position].packed <= finished <= max_pieces)
    } by {
      amounts_are_on_line(@lines, position)
    }

    if finished < @lines[position].packed {
      fail conflict(field, "not_left_over", "takes back more than is left over")
    }

    if finished > max_pieces {
      fail conflict(field, "too_many", "makes the count too large")
    }

    @lines[position].finished = finished
  }
}

// Packs all that the scheme and the scope allow, and gives those cartons the order's next numbers.
pub fn Order.pack(edit self, scope: Scope) -> List<Run> {
  claim all_acceptable(old @scheme, old @lines, result)
  claim stays_in_part(scope, old @lines, result)
  claim if scope.is_interim {
    follows_plan(old @lines, planned_runs(old @scheme, old @lines), result)
      and stays_within_order(old @lines, result)
  }

  claim identical(@scheme, old @scheme)
  claim @last_carton == old @last_carton + result.sum(run => run.cartons)

  // Each piece that was waiting is now in one of these cartons, or else is still left over.
  claim @lines.size == (old @lines).size
  claim every at, line in old @lines {
    identical(@lines[at], Line { ..line, packed: @lines[at].packed })
      and pieces_packed(result, at) + @lines[at].leftover() == line.finished - line.packed
  }

  claim every key: CombinationKey {
    finished_of(@lines, key) == finished_of(old @lines, key)
      and packed_of(@lines, key) == packed_of(old @lines, key) + in_runs(old @lines, result, key)
  }

  runs = cartons_for(scope, @scheme, @lines)
  @count_as_packed(runs)
  @last_carton += runs.sum(run => run.cartons)
  runs
}

fn Order.count_as_packed(edit self, runs: [Run]) {
  proved require every at, line in @lines { pieces_packed(runs, at) <= line.packable(@scheme) }
  claim @keeps_terms_of(old self) and @last_carton == old @last_carton
  claim every at, line in old @lines {
    identical(@lines[at], Line { ..line, packed: @lines[at].packed })
      and @lines[at].packed == line.packed + pieces_packed(runs, at)
  }

  claim every key: CombinationKey {
    finished_of(@lines, key) == finished_of(old @lines, key)
      and packed_of(@lines, key) == packed_of(old @lines, key) + in_runs(old @lines, runs, key)
  }

  totals = pieces_by_line(runs, @lines.size)
  for at, pieces in totals {
    invariant @keeps_terms_of(old self)
    invariant every key: CombinationKey {
      finished_of(@lines, key) == finished_of(old @lines, key)
        and packed_of(@lines, key)
          == packed_of(old @lines, key) + in_runs_before(old @lines, runs, key, at)
    }

    @lines[at].packed += pieces
  }

  prove every key: CombinationKey {
    in_runs(old @lines, runs, key) == in_runs_before(old @lines, runs, key, totals.size)
  } by {
    runs_add_up_by_line(old @lines, runs, key)
  }
}

fn cartons_for(scope: Scope, scheme: Scheme, lines: [Line]) -> List<Run> {
  claim all_acceptable(scheme, lines, result) and stays_in_part(scope, lines, result)
  claim every at, line in lines { pieces_packed(result, at) <= line.packable(scheme) }
  claim if scope.is_interim {
    follows_plan(lines, planned_runs(scheme, lines), result) and stays_within_order(lines, result)
  }

  var runs = if scope.is_interim {
    ready_cartons(scheme, lines)
  } else {
    fill_cartons(scheme, lines)
  }

  runs.retain(run => scope.covers(lines, run.contents))
  runs
}

// Returns packed pieces to the leftovers. The runs' positions are in `packed_from`, which may be
// an earlier version of the lines. The cartons' numbers aren't used again, as they may be printed.
pub fn Order.unpack(edit self, packed_from: [Line], runs: [Run]) {
  // Just the cartons' pieces are unpacked, and every finished count stays as it was.
  claim every key: CombinationKey {
    finished_of(@lines, key) == finished_of(old @lines, key)
      and packed_of(@lines, key) == packed_of(old @lines, key) - in_runs(packed_from, runs, key)
  }

  claim @keeps_terms_of(old self) and @last_carton == old @last_carton
  claim if are_distinct(old @lines) { are_distinct(@lines) and @can_take(packed_from, runs) }

  positions = positions_of(@lines)
  for at, pieces in pieces_by_line(runs, packed_from.size) {
    invariant @keeps_terms_of(old self)
    invariant every key: CombinationKey {
      finished_of(@lines, key) == finished_of(old @lines, key)
        and packed_of(@lines, key)
          == packed_of(old @lines, key) - in_runs_before(packed_from, runs, key, at)
    }

    if pieces == 0 { continue }

    position = positions.get(key_of(packed_from[at].combination))
      else panic("a line that has packed pieces stays in its order")
    @lines[position].packed -= pieces
  }

  prove every key: CombinationKey {
    in_runs(packed_from, runs, key) == in_runs_before(packed_from, runs, key, packed_from.size)
  } by {
    runs_add_up_by_line(packed_from, runs, key)
  }

  prove if are_distinct(old @lines) { @can_take(packed_from, runs) } by {
    can_take_back(old self, self, packed_from, runs)
  }
}

// What an order has unpacked, it can take back.
proof fn can_take_back(was: Order, now: Order, packed_from: [Line], runs: [Run]) {
  require are_distinct(was.lines), now.keeps_terms_of(was)
  require every key: CombinationKey {
    finished_of(now.lines, key) == finished_of(was.lines, key)
      and packed_of(now.lines, key) == packed_of(was.lines, key) - in_runs(packed_from, runs, key)
  }

  claim are_distinct(now.lines) and now.can_take(packed_from, runs)

  prove are_distinct(now.lines)
  prove every at, line in was.lines {
    now.lines[at].finished == line.finished
      and now.lines[at].packed + in_runs(packed_from, runs, identity(line.combination))
        == line.packed
  } by {
    amounts_are_on_line(was.lines, at)
    amounts_are_on_line(now.lines, at)
  }
}

// Undoes `unpack`, unless the order has since changed too much to take those cartons back.
pub fn Order.repack(edit self, packed_from: [Line], saved: [Run]) {
  claim if succeeds {
    every key: CombinationKey {
      finished_of(@lines, key) == finished_of(old @lines, key)
        and packed_of(@lines, key) == packed_of(old @lines, key) + in_runs(packed_from, saved, key)
    }
  }

  claim @keeps_terms_of(old self) and @last_carton == old @last_carton
  claim if are_distinct(old @lines) and (old self).can_take(packed_from, saved) { succeeds }

  runs = relocated(saved, packed_from, @lines) else fail not_left_over()
  totals = pieces_by_line(runs, @lines.size)
  prove every at, line in @lines {
    if are_distinct(@lines) {
      totals[at] == in_runs(packed_from, saved, identity(line.combination))
    }
  } by {
    runs_are_on_line(@lines, runs, at)
  }

  for at, line in @lines {
    if totals[at] > line.leftover() { fail not_left_over() }
  }

  for at, line in @lines {
    if totals[at] > line.room(@scheme) {
      fail error.conflict("That list would pass the allowed surplus.", code: "beyond_surplus")
    }
  }

  @count_as_packed(runs)
}

// Each combination in these cartons has a line, with that many left over and allowed.
pub spec fn Order.can_take(self, packed_from: [Line], runs: [Run]) -> Bool {
  opaque

  every key: CombinationKey {
    in_runs(packed_from, runs, key) <= 0 or any line in @lines {
      identity(line.combination) == key
        and line.packed + in_runs(packed_from, runs, key) <= line.finished
        and is_within_surplus(line.packed + in_runs(packed_from, runs, key), line.ordered, @scheme)
    }
  }
}

fn not_left_over() -> error.Error {
  error.conflict("Some of that list's pieces are no longer left over.", code: "not_left_over")
}

// The same cartons, with their positions in `lines`. That's none if one of their lines was dropped.
fn relocated(runs: [Run], packed_from: [Line], lines: [Line]) -> List<Run>? {
  claim if result is some(found) {
    every key: CombinationKey {
      in_runs(lines, found, key) == in_runs(packed_from, runs, key)
    }
  }

  claim if result is none {
    any key: CombinationKey {
      in_runs(packed_from, runs, key) > 0
        and every line in lines { identity(line.combination) != key }
    }
  }

  positions = positions_of(lines)
  moves = packed_from.map(line => positions.get(key_of(line.combination)))
  var moved = List<Run>()
  for done, run in runs {
    // Without this, the proof takes a long search.
    invariant every key: CombinationKey {
      in_runs(lines, moved, key) == in_runs(packed_from, runs[..done], key)
    }

    var contents = List<Item>()
    for at, item in run.contents {
      invariant every key: CombinationKey {
        in_carton(lines, contents, key) == in_carton(packed_from, run.contents[..at], key)
      }

      proof item_is_counted(packed_from, runs, done, at)
      contents.push(Item { ..item, line: try moves[item.line] })
    }

    moved.push(Run { ..run, contents })
  }

  moved
}

// Returns the order under new terms, with its counts kept.
pub fn Order.amended(
  self,
  take reference: Label,
  take scheme: Scheme,
  ordered: [OrderedLine],
) -> Order {
  claim if succeeds and are_distinct(@lines) {
    every key: CombinationKey {
      finished_of(result.lines, key) == finished_of(@lines, key)
        and packed_of(result.lines, key) == packed_of(@lines, key)
    }
  }

  claim if succeeds {
    result.last_carton == @last_carton
      and result.version == @version + 1
      and are_distinct(result.lines)
  }

  claim if succeeds {
    identical(result.scheme, old scheme) and are_as_ordered(result.lines, ordered)
  }

  var lines = new_lines(scheme, ordered)
  positions = positions_of(lines)
  for done, earlier in @lines {
    invariant are_as_ordered(lines, ordered)
    invariant are_distinct(lines)
    invariant every line in lines { is_within_surplus(line.packed, line.ordered, scheme) }
    invariant if are_distinct(@lines) {
      every key: CombinationKey {
        finished_of(lines, key) == finished_of(@lines[..done], key)
          and packed_of(lines, key) == packed_of(@lines[..done], key)
      }
    }

    if earlier.finished == 0 { continue }

    at = positions.get(key_of(earlier.combination)) else fail conflict(
      "lines",
      "already_finished",
      "must keep each line that has finished pieces",
    )
    if earlier.packed > lines[at].most_allowed(scheme) {
      fail conflict("lines[{at}].ordered", "already_packed", "allows less than is already packed")
    }

    // No other line had this combination, so there's nothing here to overwrite.
    prove if are_distinct(@lines) { lines[at].finished == 0 } by {
      amounts_are_on_line(lines, at)
      prove finished_of(@lines[..done], identity(earlier.combination)) == 0
    }

    lines[at].finished = earlier.finished
    lines[at].packed = earlier.packed
  }

  Order {
    buyer: @buyer,
    reference,
    scheme,
    lines,
    last_carton: @last_carton,
    version: @version + 1,
  }
}
