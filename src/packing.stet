// Fills cartons from an order's leftover pieces, in the scheme's order of preference.
import ./carton { Item, Run, assortments, is_too_heavy, sharing_groups }
import ./line { Line }
import ./scheme { Fill, Ratio, Scheme }

// Each rule packs all that it can before the next has a turn.
pub fn fill_cartons(scheme: Scheme, lines: [Line]) -> List<Run> {
  var packer = Packer { available: lines.map(line => line.packable(scheme)) }
  for rule, kind in scheme.rules {
    match kind {
      :assortment(assortment) => packer.pack_assortments(scheme, lines, rule, assortment.ratio)
      :single_size(fill) => for at in 0..lines.size {
        packer.pack_group(scheme, lines, rule, fill, [at])
      }
      :mixed(fill) => for group in sharing_groups(scheme, lines, scheme.dimension_names()) {
        // With the lightest first, a carton misses its minimum only if no other pieces could reach
        // it.
        packer.pack_group(scheme, lines, rule, fill, group.sorted_by(at => lines[at].piece_grams))
      }
    }
  }

  packer.runs
}

// `available` has the pieces of each line that may still be packed.
type Packer { available: List<Size>, runs: List<Run> = [] }

fn Packer.pack_assortments(edit self, scheme: Scheme, lines: [Line], rule: Size, ratio: Ratio) {
  for contents in assortments(scheme, lines, ratio) {
    if not is_too_heavy(scheme, lines, contents) { @pack_run(rule, contents) }
  }
}

fn Packer.pack_group(
  edit self,
  scheme: Scheme,
  lines: [Line],
  rule: Size,
  fill: Fill,
  group: [Size],
) {
  while @next_carton(scheme, lines, fill, group) is some(contents) { @pack_run(rule, contents) }
}

// Takes all that fits from each of the group's lines in turn. Returns none if that's too few.
fn Packer.next_carton(
  self,
  scheme: Scheme,
  lines: [Line],
  fill: Fill,
  group: [Size],
) -> List<Item>? {
  var contents = List<Item>(), count = 0, grams = 0
  for line in group {
    if @available[line] == 0 { continue }

    piece_grams = lines[line].piece_grams
    room = min(fill.max_pieces - count, (scheme.max_net_grams() - grams) / piece_grams)
    if room == 0 { break }

    pieces = min(@available[line], room)
    contents.push(Item { line, pieces })
    count += pieces
    grams += pieces * piece_grams
  }

  if count >= fill.fewest() { contents } else { none }
}

// Packs as many cartons with these contents as there are pieces for, which may be none.
fn Packer.pack_run(edit self, rule: Size, contents: List<Item>) {
  cartons = contents.map(item => @available[item.line] / item.pieces).min()
    else panic("no rule makes an empty carton")
  if cartons == 0 { return }

  for item in contents { @available[item.line] -= cartons * item.pieces }
  @runs.push(Run { rule, cartons, contents })
}
