// Cartons, and which of an order's lines may go in one together.
import ./combination { Combination, Label }
import ./line { Line, Pieces }
import ./scheme { CartonPieces, Ratio, Scheme, Share }

// `line` is a position in the order's lines.
pub data Item { line: Size, pieces: CartonPieces }

pub type CartonCount = Pieces where it >= 1

// Identical cartons, which a packing list shows as one row. `rule` is a position in the scheme's
// rules, and `contents` is what each carton holds.
pub data Run { rule: Size, cartons: CartonCount, contents: List<Item> }

pub fn net_grams(lines: [Line], contents: [Item]) -> Int {
  contents.sum(item => item.pieces * lines[item.line].piece_grams)
}

pub fn is_too_heavy(scheme: Scheme, lines: [Line], contents: [Item]) -> Bool {
  net_grams(lines, contents) > scheme.max_net_grams()
}

// Every carton that holds exactly this ratio, such as one for each color and destination. There's
// none for a color that was ordered in only some of the ratio's sizes.
pub fn assortments(scheme: Scheme, lines: [Line], ratio: Ratio) -> List<List<Item>> {
  sharing_groups(scheme, lines, ratio[0].of.keys())
    .filter_map(group => assortment_in(lines, group, ratio))
}

fn assortment_in(lines: [Line], group: [Size], ratio: Ratio) -> List<Item>? {
  var contents = List<Item>()
  for share in ratio {
    line = try group.first_where(at => is_of(share, lines[at].combination))
    contents.push(Item { line, pieces: share.pieces })
  }

  contents
}

fn is_of(share: Share, combination: Combination) -> Bool {
  share.of.all((name, value) => combination.get(name) == value)
}

// Splits the lines' positions into groups that may share a carton. A group's lines differ only in
// those of the `varying` dimensions that the buyer lets mix.
pub fn sharing_groups(scheme: Scheme, lines: [Line], varying: [Label]) -> List<List<Size>> {
  fixed = scheme.dimensions.filter(each => not (each.may_mix and varying.has(each.name)))
  positions: List<Size> = List.filled_by(lines.size, at => at)
  positions.group_by(at => fixed.map(each => value_of(lines[at], each.name))).values()
}

fn value_of(line: Line, dimension: Str) -> Text {
  line.combination.get(dimension) else panic("a line has a value for every dimension")
}
