// Cartons, and which of an order's lines may go in one together.
import ./combination { Combination, Label }
import ./line { Line, Pieces }
import ./promises {
  all_may_share, grams_in, holds_ratio, keeps_apart, may_share, pieces_in, pieces_packed,
}
import ./scheme { CartonPieces, Ratio, Scheme, Share }

// `line` is a position in the order's lines.
pub data Item { line: Size, pieces: CartonPieces }

pub type CartonCount = Pieces where it >= 1

// Identical cartons, which a packing list shows as one row. `rule` is a position in the scheme's
// rules, and `contents` is what each carton holds.
pub data Run { rule: Size, cartons: CartonCount, contents: List<Item> }

pub fn pieces_by_line(runs: [Run], line_count: Size) -> List<Size> {
  claim result.size == line_count
  claim every line, pieces in result { pieces == pieces_packed(runs, line) }

  var totals: List<Size> = List.filled(line_count, 0)
  for done, run in runs {
    for at, item in run.contents {
      invariant every line, pieces in totals {
        pieces
          == pieces_packed(runs[..done], line) + run.cartons * pieces_in(run.contents[..at], line)
      }

      totals[item.line] += run.cartons * item.pieces
    }
  }

  totals
}

pub fn net_grams(lines: [Line], contents: [Item]) -> Int {
  claim result == grams_in(lines, contents)

  contents.sum(item => item.pieces * lines[item.line].piece_grams)
}

pub fn is_too_heavy(scheme: Scheme, lines: [Line], contents: [Item]) -> Bool {
  net_grams(lines, contents) > scheme.max_net_grams()
}

// Every carton that holds exactly this ratio, such as one for each color and destination. There's
// none for a color that was ordered in only some of the ratio's sizes.
pub fn assortments(scheme: Scheme, lines: [Line], ratio: Ratio) -> List<List<Item>> {
  claim every contents in result {
    holds_ratio(lines, contents, ratio) and keeps_apart(scheme, lines, contents)
  }

  likely = likely_shares(lines, ratio)
  sharing_groups(scheme, lines, ratio[0].of.keys())
    .filter_map(group => assortment_in(lines, group, ratio, likely))
}

// For each line, the position of the only share that it can be of. This saves comparing each share
// with all of a group's lines, which may be thousands.
fn likely_shares(lines: [Line], ratio: Ratio) -> List<Size?> {
  names = ratio[0].of.keys()
  var positions = Map<List<Label?>, Size>()
  for at, share in ratio { positions[names.map(name => share.of.get(name))] = at }
  lines.map(line => positions.get(names.map(name => line.combination.get(name))))
}

fn assortment_in(lines: [Line], group: [Size], ratio: Ratio, likely: [Size?]) -> List<Item>? {
  claim if result is some(found) {
    holds_ratio(lines, found, ratio) and every item in found { group.has(item.line) }
  }

  var contents = List<Item>()
  for position, share in ratio {
    line =
      try group.first_where(at => likely[at] == position and is_of(share, lines[at].combination))
    contents.push(Item { line, pieces: share.pieces })
  }

  contents
}

fn is_of(share: Share, combination: Combination) -> Bool {
  share.of.all((name, value) => combination.get(name) == value)
}

// Splits the lines' positions into groups that may share a carton. A group's lines differ only in
// those of the `varying` dimensions that the buyer lets mix.
pub fn sharing_groups(scheme: Scheme, lines: [Line], varying: [Label]) -> List<List<Size>> {
  claim every group in result { all_may_share(scheme, lines, group) }

  positions: List<Size> = List.filled_by(lines.size, at => at)
  keys = lines.map(line => fixed_values(scheme, line, varying))
  positions.group_by(at => keys[at]).values()
}

// The line's value in each dimension, or none where a group's lines may differ.
fn fixed_values(scheme: Scheme, line: Line, varying: [Label]) -> List<Label?> {
  claim result.size == scheme.dimensions.size
  claim every at, each in scheme.dimensions {
    each.may_mix or result[at] == line.combination.get(each.name)
  }

  scheme.dimensions.map(each => if each.may_mix and varying.has(each.name) {
    none
  } else {
    line.combination.get(each.name)
  })
}
