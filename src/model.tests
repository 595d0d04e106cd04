// A slow model of an order, which packs one piece at a time and calls none of the program's code.
import ./combination { Combination, Label }
import ./fitness { Reason, UnfitRow }
import ./order { Count, OrderedLine }
import ./packing_list { CartonRow, Leftover, Needed, Quantity, Sheet, Totals }
import ./plan_routes { PlanReply }
import ./scheme { Dimension, Fill, Rule, Scheme, Share }
import ./scope { Scope }
import ./shipment { Status }

// More pieces or grams than any generated order comes near.
const plenty = 1_000_000

pub type Model {
  pub readonly scheme: Scheme,
  pub readonly lines: List<OrderedLine>,
  pub readonly finished: List<Int>,
  pub readonly packed: List<Int>,
  last_carton: Int = 0,
  pub readonly lists: List<PackedList> = [],
  clashes: List<(Int, Int)> = [],  // positions in `lists`, both ways round
}

// A list's rows have each piece's combination, since an amendment may move the lines.
pub data PackedList { rows: List<CartonRow>, status: Status = :packed }

pub fn Model.new(scheme: Scheme, lines: List<OrderedLine>) -> Model {
  zeros = List.filled(lines.size, 0)
  Model { scheme, lines, finished: zeros, packed: zeros }
}

// The name of the rule, and the line of each piece in the carton, sorted.
type Carton = (Text, List<Int>)

fn Model.is_over(self, at: Int, pieces: Int) -> Bool {
  pieces * 10_000 > @lines[at].ordered * (10_000 + @scheme.over_percent.units)
}

fn Model.is_short(self, at: Int, pieces: Int) -> Bool {
  pieces * 10_000 < @lines[at].ordered * (10_000 - @scheme.short_percent.units)
}

fn Model.grams_of(self, pieces: [Int]) -> Int { pieces.sum(at => @lines[at].piece_grams) }

// Adds one piece, unless there's none to spare or the buyer would object.
fn Model.add_piece(self, edit pieces: List<Int>, at: Int) -> Bool {
  (line, total) = (@lines[at], @packed[at] + pieces.count(other => other == at) + 1)
  grams = @scheme.empty_carton_grams + @grams_of(pieces)
  if total > @finished[at] or grams + line.piece_grams > @scheme.max_gross_grams { return false }
  if @is_over(at, total) { return false }
  for Dimension { name, may_mix, .. } in @scheme.dimensions {
    differs = pieces.any(other => @lines[other].combination.get(name) != line.combination.get(name))
    if differs and not may_mix { return false }
  }

  pieces.push(at)
  true
}

fn Model.lightest_first(self) -> List<Int> {
  List.filled_by(@lines.size, at => Int(at)).sorted_by(at => @lines[at].piece_grams)
}

// Fills a carton that already holds `pieces`.
fn Model.loose(self, fill: Fill, from: [Int], take pieces: List<Int> = []) -> List<Int>? {
  for at in from {
    while pieces.size < fill.max_pieces and @add_piece(edit pieces, at) {}
  }

  if pieces.size >= (fill.min_pieces else fill.max_pieces) { pieces } else { none }
}

fn Model.assorted(self, ratio: [Share], like: Combination) -> List<Int>? {
  var pieces = List<Int>()
  for share in ratio {
    at = try @find_share(share, like)
    for _ in 0..share.pieces {
      if not @add_piece(edit pieces, at) { return none }
    }
  }

  pieces
}

// The line that has the share's values, and is otherwise the same as `like`.
fn Model.find_share(self, share: Share, like: Combination) -> Size? {
  var wanted = copy like
  for name, value in share.of { wanted[name] = value }
  @find(wanted)
}

// One carton of the most preferred rule that can make any.
fn Model.next_carton(self) -> Carton? {
  lightest_first = @lightest_first()
  for rule in @scheme.rules {
    for skipped, at in lightest_first {
      (name, found) = match rule {
        :assortment(each) => (each.name, @assorted(each.ratio, @lines[at].combination))
        :single_size(fill) => (fill.name, @loose(fill, [at]))
        :mixed(fill) => (fill.name, @loose(fill, lightest_first[skipped..]))
      }

      if found is some(pieces) { return (name, pieces.sorted()) }
    }
  }

  none
}

fn Model.pack(edit self) -> List<Carton> {
  var cartons = List<Carton>()
  while @next_carton() is some(carton) {
    for at in carton.1 { @packed[at] += 1 }
    cartons.push(carton)
  }

  cartons
}

// A row of the plan. `missing` has the pieces that its first unfilled carton wasn't dealt.
data Planned {
  carton: Carton,
  cartons: Int,
  ready: Int = 0,
  dealt: Int = 0,
  missing: List<Int> = [],
}

// The order with just the pieces that are still to pack as its leftovers.
fn Model.as_ordered(take self) -> Model {
  for at, line in @lines { @finished[at] = max(line.ordered, @packed[at]) }
  self
}

fn Model.plan(self) -> List<Planned> {
  var complete = @as_ordered(), used = copy @packed, rows = List<Planned>()
  for carton, alike in complete.pack().group_by(each => each) {
    var row = Planned { carton, cartons: alike.size }
    for _ in alike {
      var missing = List<Int>()
      for at in carton.1 {
        used[at] += 1
        if used[at] <= @finished[at] { row.dealt += 1 } else { missing.push(at) }
      }

      if missing.is_empty() { row.ready += 1 }
      if row.missing.is_empty() { row.missing = missing }
    }

    rows.push(row)
  }

  rows
}

// Each assortment row's rule and missing pieces, if finishing those gives no earlier row any more.
fn Model.planned_assortments(self) -> List<Carton> {
  var wanted = List<Carton>()
  plan = @plan()
  for at, row in plan {
    is_assortment = @scheme.rules.any(rule => rule is :assortment(one) and one.name == row.carton.0)
    if not is_assortment or row.ready == row.cartons { continue }

    if @topped_up(row.missing).plan()[..at] == plan[..at] {
      wanted.push((row.carton.0, row.missing))
    }
  }

  wanted.sorted_by(each => each.1.size)
}

pub fn Model.compare_plan(self, plan: PlanReply) {
  shown = plan.rows.map(row => (row.rule, @pieces_of(row.contents), row.cartons, row.ready))
  expected = @plan().map(row => (row.carton.0, row.carton.1, row.cartons, row.ready))
  expect shown.sorted() == expected.sorted()
  expect shown.map(row => row.0) == expected.map(row => row.0)

  var complete = @as_ordered()
  _ = complete.pack()
  expect plan.unplanned == complete.leftovers()
    .map(left => Quantity { combination: left.combination, pieces: left.pieces })
}

fn Model.pieces_of(self, contents: [Quantity]) -> List<Int> {
  var pieces = List<Int>()
  for each in contents {
    at = @find(each.combination) else panic("not ordered")
    pieces.grow_by(each.pieces, at)
  }

  pieces.sorted()
}

fn Model.find(self, combination: Combination) -> Size? {
  @lines.find_where(line => line.combination == combination)
}

// This and the other changes return false, and change nothing, where the program should refuse.
pub fn Model.add_counts(edit self, counts: [Count]) -> Bool {
  var finished = copy @finished
  for count in counts {
    at = @find(count.combination) else return false
    finished[at] += count.pieces
    if finished[at] < @packed[at] { return false }
  }

  @finished = finished
  true
}

pub fn Model.amend(edit self, scheme: Scheme, lines: List<OrderedLine>) -> Bool {
  sources = lines.map(line => @find(line.combination))
  amended = Model {
    ..self,
    scheme,
    lines,
    finished: sources.map(source => source.map(at => @finished[at]) else 0),
    packed: sources.map(source => source.map(at => @packed[at]) else 0),
  }

  if amended.finished.sum() != @finished.sum() { return false }
  for at, pieces in amended.packed {
    if amended.is_over(at, pieces) { return false }
  }

  self = amended
  true
}

pub fn Model.ship(edit self, list: Int) -> Bool {
  if list >= @lists.size or @lists[list].status is not :packed { return false }
  if not @unfit_cartons(list).is_empty() { return false }

  @lists[list].status = :shipped
  true
}

pub fn Model.unfit_cartons(self, list: Int) -> List<UnfitRow> {
  if @lists[list].status is not :packed { return [] }

  var unfit = List<UnfitRow>()
  for row in @lists[list].rows {
    pieces = @pieces_of(row.contents)
    gross_grams = @scheme.empty_carton_grams + @grams_of(pieces)
    reasons: List<Reason> = match (gross_grams > @scheme.max_gross_grams, @mixes(pieces)) {
      (true, true) => [:overweight, :kept_apart]
      (true, false) => [:overweight]
      (false, true) => [:kept_apart]
      (false, false) => continue
    }

    unfit.push(UnfitRow { first: row.first, last: row.last, gross_grams, reasons })
  }

  unfit
}

// Whether the pieces have several values in a dimension that's kept apart.
fn Model.mixes(self, pieces: [Int]) -> Bool {
  @scheme.dimensions.any(each => {
    not each.may_mix and Set.of(pieces.map(at => @lines[at].combination.get(each.name))).size > 1
  })
}

pub fn Model.cancel(edit self, list: Int) -> Bool {
  if list >= @lists.size or @lists[list].status is not :packed { return false }

  @lists[list].status = :canceled
  for row in @lists[list].rows {
    for at in @pieces_of(row.contents) { @packed[at] -= row.last - row.first + 1 }
  }

  true
}

// Returns the error's code if the program should refuse.
pub fn Model.restore(edit self, list: Int) -> Text? {
  if @lists[list].status is not :canceled { return "already_{@lists[list].status}" }
  if @packed_again_on(list) is not none { return "packed_again" }

  var pieces = List<Int>(), restored = copy self
  for row in @lists[list].rows {
    if row.contents.any(each => @find(each.combination) is none) { return "not_left_over" }
    for _ in row.first..=row.last { pieces.append(@pieces_of(row.contents)) }
  }

  for at in pieces { restored.packed[at] += 1 }
  if pieces.any(at => restored.packed[at] > @finished[at]) { return "not_left_over" }
  if pieces.any(at => @is_over(at, restored.packed[at])) { return "beyond_surplus" }

  restored.lists[list].status = :packed
  self = restored
  none
}

// The first list that this one clashes with, of those that are packed or shipped.
pub fn Model.packed_again_on(self, list: Int) -> Int? {
  others = @clashes.filter(pair => pair.0 == list).map(pair => pair.1)
  others.filter(other => @lists[other].status is not :canceled).min()
}

fn Model.add_list(edit self, made: PackedList) {
  for at, earlier in @lists {
    is_shared = earlier.combinations().any(each => made.combinations().has(each))
    if earlier.status is :canceled and is_shared {
      @clashes.extend([(at, @lists.size), (@lists.size, at)])
    }
  }

  @lists.push(made)
}

fn PackedList.combinations(self) -> List<Combination> {
  @rows.flat_map(row => row.contents.map(each => each.combination))
}

// The cartons of a list for the whole order, and the assortments that it would suggest.
fn Model.whole_list(take self, is_interim: Bool) -> (List<Carton>, List<Carton>) {
  if is_interim {
    return (@plan().flat_map(row => List.filled(row.ready, row.carton)), @planned_assortments())
  }

  cartons = @pack()
  (cartons, @next_assortments())
}

fn Model.is_in(self, scope: Scope, at: Int) -> Bool {
  part = scope.part else return true
  @lines[at].combination.get(part.dimension) == part.value
}

pub fn Model.accepts(self, scope: Scope) -> Bool {
  part = scope.part else return true
  dimension = @scheme.dimensions.first_where(each => each.name == part.dimension) else return false
  not dimension.may_mix and @lightest_first().any(at => @is_in(scope, at))
}

// Packs a list, and expects the sheet to say the same.
pub fn Model.pack_and_compare(edit self, sheet: Sheet, scope: Scope) {
  (all_cartons, suggested) = @whole_list(scope.is_interim)
  cartons = all_cartons.filter(carton => carton.1.any(at => @is_in(scope, at)))
  for at in cartons.flat_map(carton => carton.1) { @packed[at] += 1 }
  @check_rows(sheet.cartons, cartons)
  @last_carton += cartons.size
  if not cartons.is_empty() { @add_list(PackedList { rows: sheet.cartons }) }

  expect sheet.interim == scope.is_interim
  expect sheet.part == scope.part.map(part => Map.of_pairs([(part.dimension, part.value)]))
  expect sheet.totals == @totals(cartons)
  expect sheet.leftovers == @leftovers()
  expect sheet.short == @short()
  expect sheet.overweight_rules == @overweight_rules()
  expect sheet.unmatched_rules == @unmatched_rules()
  if not scope.is_interim {
    // A part's suggestions are the whole list's, which would have packed the other parts too.
    var whole = copy self
    _ = whole.pack()
    for needed in sheet.next_assortments { whole.check_needed(needed) }
  }

  // No order is promised among one rule's assortments that are equally near.
  shown = sheet.next_assortments.map(each => (each.rule, @pieces_of(each.missing)))
  expected = suggested.filter(each => each.1.any(at => @is_in(scope, at)))
  expect shown.sorted() == expected.sorted()
  expect shown.map(each => (each.0, each.1.size)) == expected.map(each => (each.0, each.1.size))
}

fn Model.check_rows(self, rows: [CartonRow], expected: [Carton]) {
  var cartons = List<Carton>()
  for row in rows {
    pieces = @pieces_of(row.contents)
    expect row.first == @last_carton + cartons.size + 1
    expect row.net_grams == @grams_of(pieces)
    expect row.gross_grams == @grams_of(pieces) + @scheme.empty_carton_grams
    for _ in row.first..=row.last { cartons.push((row.rule, pieces)) }
  }

  expect cartons.sorted() == expected.sorted()
  expect cartons.map(carton => carton.0) == expected.map(carton => carton.0)
}

fn Model.totals(self, cartons: [Carton]) -> Totals {
  pieces = cartons.flat_map(carton => carton.1)
  Totals {
    cartons: cartons.size,
    pieces: pieces.size,
    net_grams: @grams_of(pieces),
    gross_grams: @grams_of(pieces) + cartons.size * @scheme.empty_carton_grams,
  }
}

fn Model.leftovers(self) -> List<Leftover> {
  var leftovers = List<Leftover>()
  for at, line in @lines {
    var left = Leftover { combination: line.combination, pieces: 0, beyond_surplus: 0 }
    for nth in @packed[at] + 1..=@finished[at] {
      left.pieces += 1
      if @is_over(at, nth) { left.beyond_surplus += 1 }
    }

    if left.pieces > 0 { leftovers.push(left) }
  }

  leftovers
}

fn Model.short(self) -> List<Quantity> {
  var short = List<Quantity>()
  for at, line in @lines {
    var pieces = 0
    while @is_short(at, @packed[at] + pieces) { pieces += 1 }
    if pieces > 0 {
      short.push(Quantity { combination: line.combination, pieces })
    }
  }

  short
}

data Wanted { rule: Text, pieces: List<Int>, missing: List<Int> }

// Each rule's name, with just the pieces that its carton lacks.
fn Model.next_assortments(self) -> List<Carton> {
  well_stocked = Model { ..self, finished: @lines.map(_ => plenty) }
  var wanted = List<Wanted>(), chosen = List<Carton>()
  for rule in @scheme.rules {
    :assortment(assortment) = rule else continue
    for line in @lines {
      pieces = well_stocked.assorted(assortment.ratio, line.combination) else continue
      missing = @missing_from(pieces)
      if @topped_up(missing).next_carton() == (assortment.name, pieces.sorted()) {
        wanted.push(Wanted { rule: assortment.name, pieces, missing })
      }
    }
  }

  while wanted.find_min_by(each => each.missing.size) is some(position) {
    nearest = wanted.remove(position)
    chosen.push((nearest.rule, nearest.missing))
    wanted.retain(other => not other.pieces.any(at => nearest.pieces.has(at)))
  }

  chosen
}

fn Model.missing_from(self, pieces: [Int]) -> List<Int> {
  var used = copy @packed, missing = List<Int>()
  for at in pieces {
    used[at] += 1
    if used[at] > @finished[at] { missing.push(at) }
  }

  missing.sorted()
}

fn Model.topped_up(take self, pieces: [Int]) -> Model {
  for at in pieces { @finished[at] += 1 }
  self
}

// With the pieces that are asked for, the whole scheme's next carton is of that rule. Each of them
// is needed.
fn Model.check_needed(self, needed: Needed) {
  rule = @scheme.rules.first_where(each => each is :assortment(one) and one.name == needed.rule)
  some(:assortment(assortment)) = rule else panic("only an assortment asks for pieces")
  (missing, like) = (@pieces_of(needed.missing), needed.missing[0].combination)
  var topped_up = @topped_up(missing)
  expect topped_up.assorted(assortment.ratio, like) is not none
  expect topped_up.next_carton().map(carton => carton.0) == needed.rule
  for at in missing {
    topped_up.finished[at] -= 1
    expect topped_up.assorted(assortment.ratio, like) is none
    topped_up.finished[at] += 1
  }
}

// The rules that only the weight limit keeps from packing some line, however many pieces there are,
// or from making any carton of some leftovers that may mix.
fn Model.overweight_rules(self) -> List<Label> {
  lines = @lines.map(line => OrderedLine { ..line, ordered: plenty })
  well_stocked = Model { ..self, lines, finished: lines.map(_ => plenty) }
  var names = List<Label>()
  for rule in @scheme.rules {
    name = match rule {
      :assortment(each) => each.name
      :single_size(fill) | :mixed(fill) => fill.name
    }

    is_stopped = @lightest_first().any(at => {
      well_stocked.is_stopped_by_weight(rule, at)
        or (@is_stopped_by_weight(rule, at) and not @can_pack_beside(rule, at))
    })

    if is_stopped { names.push(name) }
  }

  names
}

fn Model.is_stopped_by_weight(self, rule: Rule, at: Int) -> Bool {
  unlimited = Model { ..self, scheme: Scheme { ..@scheme, max_gross_grams: plenty } }
  not @can_pack(rule, at) and unlimited.can_pack(rule, at)
}

// Whether the rule can make a carton of any lines that may mix with this one.
fn Model.can_pack_beside(self, rule: Rule, at: Int) -> Bool {
  @lightest_first().any(other => not @mixes([at, other]) and @can_pack(rule, other))
}

// Whether the rule can make a carton that has a piece of this line.
fn Model.can_pack(self, rule: Rule, at: Int) -> Bool {
  match rule {
    :assortment(each) => @assorted(each.ratio, @lines[at].combination) is not none
    :single_size(fill) => @loose(fill, [at]) is not none
    :mixed(fill) => {
      var pieces = List<Int>()
      @add_piece(edit pieces, at) and @loose(fill, @lightest_first(), pieces) is not none
    }
  }
}

fn Model.unmatched_rules(self) -> List<Label> {
  var names = List<Label>()
  for rule in @scheme.rules {
    :assortment(each) = rule else continue
    applies =
      @lines.any(line => each.ratio.all(share => @find_share(share, line.combination) is not none))
    if not applies { names.push(each.name) }
  }

  names
}
