// Compares the sheets of generated orders with a slow model, which packs one piece at a time and
// calls none of the program's code. The orders have two colors, three sizes and two destinations.
import sim
import ./order { Count, OrderedLine }
import ./scheme { Assortment, Dimension, Fill, Hundredths, Rule, Scheme, Share }

const colors: List<Label> = ["Navy", "Red"]
const sizes: List<Label> = ["S", "M", "L"]
const ports: List<Label> = ["Hamburg", "Oslo"]

fn combination_of(values: [(Label, Label)]) -> Combination { Map.of_pairs(values) }

fn draw_ratio(mixes_colors: Bool) -> List<Share> {
  by_color = mixes_colors and Sim.below(2) == 0
  var ratio = List<Share>()
  for size in sizes[Sim.below(2)..] {
    for color in colors.first_items(if by_color { 2 } else { 1 }) {
      var of = combination_of([("size", size)])
      if by_color { of["color"] = color }
      ratio.push(Share { of, pieces: 1 + Sim.below(3) })
    }
  }

  ratio
}

fn draw_scheme() -> Scheme {
  mixes_colors = Sim.below(2) == 0
  var rules = List<Rule>()
  for at in 0..=Sim.below(4) {
    (name, most) = ("rule {at}", 1 + Sim.below(12))
    fill = Fill { name, max_pieces: most, min_pieces: 1 + Sim.below(most) }
    rules.push(match Sim.below(4) {
      0 => :single_size(fill)
      1 => :mixed(fill)
      else => :assortment(Assortment { name, ratio: draw_ratio(mixes_colors) })
    })
  }

  Scheme {
    dimensions: [
      Dimension { name: "color", may_mix: mixes_colors },
      Dimension { name: "size", may_mix: true },
      Dimension { name: "port", may_mix: Sim.below(4) == 0 },
    ],
    rules,
    max_gross_grams: 5 + Sim.below(40),
    empty_carton_grams: Sim.below(5),
    over_percent: Hundredths.units(Sim.below(3000)),
  }
}

fn draw_lines() -> List<OrderedLine> {
  var lines = List<OrderedLine>()
  for color in colors {
    for size in sizes {
      for destination in ports {
        if Sim.below(8) == 7 { continue }

        combination = combination_of([("color", color), ("size", size), ("port", destination)])
        line = OrderedLine { combination, ordered: Sim.below(60), piece_grams: 1 + Sim.below(6) }
        lines.insert(Sim.below(lines.size + 1), line)
      }
    }
  }

  lines
}

type Model { scheme: Scheme, lines: List<OrderedLine>, finished: List<Int>, packed: List<Int> }

// The name of the rule, and the line of each piece in the carton, sorted.
type Carton = (Text, List<Int>)

// Adds one piece, unless there's none to spare or the buyer would object.
fn Model.add_piece(self, edit pieces: List<Int>, at: Int) -> Bool {
  (line, total) = (@lines[at], @packed[at] + pieces.count(other => other == at) + 1)
  grams = @scheme.empty_carton_grams + pieces.sum(other => @lines[other].piece_grams)
  if total > @finished[at] or grams + line.piece_grams > @scheme.max_gross_grams { return false }
  if total * 10_000 > line.ordered * (10_000 + @scheme.over_percent.units) { return false }
  for Dimension { name, may_mix, .. } in @scheme.dimensions {
    differs = pieces.any(other => @lines[other].combination.get(name) != line.combination.get(name))
    if differs and not may_mix { return false }
  }

  pieces.push(at)
  true
}

fn Model.loose(self, fill: Fill, from: [Int]) -> List<Int>? {
  var pieces = List<Int>()
  for at in from {
    while pieces.size < fill.max_pieces and @add_piece(edit pieces, at) {}
  }

  if pieces.size >= (fill.min_pieces else fill.max_pieces) { pieces } else { none }
}

fn Model.assorted(self, ratio: [Share], like: Combination) -> List<Int>? {
  var pieces = List<Int>()
  for share in ratio {
    var wanted = copy like
    for name, value in share.of { wanted[name] = value }
    at = try @lines.find_where(line => line.combination == wanted)
    for _ in 0..share.pieces {
      if not @add_piece(edit pieces, at) { return none }
    }
  }

  pieces
}

// One carton of the most preferred rule that can make any.
fn Model.next_carton(self) -> Carton? {
  lightest_first =
    List.filled_by(@lines.size, at => Int(at)).sorted_by(at => @lines[at].piece_grams)
  for rule in @scheme.rules {
    for skipped, at in lightest_first {
      (name, found) = match rule {
        :assortment(each) => (each.name, @assorted(each.ratio, @lines[at].combination))
        :single_size(fill) => (fill.name, @loose(fill, [at]))
        :mixed(fill) => (fill.name, @loose(fill, lightest_first[skipped..]))
      }

      if found is some(pieces) { return (name, pieces.sorted()) }
    }
  }

  none
}

fn Model.pack(edit self) -> List<Carton> {
  var cartons = List<Carton>()
  while @next_carton() is some(carton) {
    for at in carton.1 { @packed[at] += 1 }
    cartons.push(carton)
  }

  cartons
}

fn Model.pieces_of(self, contents: [Quantity]) -> List<Int> {
  var pieces = List<Int>()
  for each in contents {
    at = @lines.find_where(line => line.combination == each.combination) else panic("not ordered")
    pieces.grow_by(each.pieces, at)
  }

  pieces.sorted()
}

// The pieces that are asked for make another carton of that rule, and each of them is needed.
fn Model.check_needed(self, needed: Needed) {
  rule = @scheme.rules.first_where(each => each is :assortment(one) and one.name == needed.rule)
  some(:assortment(assortment)) = rule else panic("only an assortment asks for pieces")
  (missing, like) = (@pieces_of(needed.missing), needed.missing[0].combination)
  var topped_up = copy self
  for at in missing { topped_up.finished[at] += 1 }
  expect topped_up.assorted(assortment.ratio, like) is not none
  for at in missing {
    topped_up.finished[at] -= 1
    expect topped_up.assorted(assortment.ratio, like) is none
    topped_up.finished[at] += 1
  }
}

type Rounds = Int where 2 <= it <= 3

test "each list of an order matches the model's" (rounds: Rounds) {
  (scheme, lines) = (draw_scheme(), draw_lines())
  scheme.validate()
  zeros = List.filled(lines.size, 0)
  var model = Model { scheme, lines, finished: zeros, packed: zeros }
  var order = Order("buyer", "PO", scheme, lines), last_number = 0
  for _ in 0..rounds {
    counts = lines.map(line => Count { combination: line.combination, pieces: Sim.below(20) })
    for at, count in counts { model.finished[at] += count.pieces }
    order.add_counts(counts)
    sheet = PackingList.pack(edit order).sheet()

    var cartons = List<Carton>()
    for row in sheet.cartons {
      expect row.first == last_number + 1
      last_number = row.last
      for _ in row.first..=row.last { cartons.push((row.rule, model.pieces_of(row.contents))) }
    }

    expected = model.pack()
    expect cartons.sorted() == expected.sorted()
    expect cartons.map(carton => carton.0) == expected.map(carton => carton.0)
    for at, line in lines {
      left = sheet.leftovers.filter(each => each.combination == line.combination)
      expect model.packed[at] + left.sum(each => each.pieces) == model.finished[at]
    }

    for needed in sheet.next_assortments { model.check_needed(needed) }
  }
}
