// Fills cartons from an order's leftover pieces, in the scheme's order of preference.
import ./carton { Item, Run, assortments, is_too_heavy, sharing_groups }
import ./line { Line }
import ./promises {
  all_acceptable, all_may_share, grams_in, is_acceptable, is_filled, pieces_in, pieces_packed,
}
import ./scheme { Fill, Ratio, Scheme }

// Each rule packs all that it can before the next has a turn.
pub fn fill_cartons(scheme: Scheme, lines: [Line]) -> List<Run> {
  claim all_acceptable(scheme, lines, result)
  claim every at, line in lines { pieces_packed(result, at) <= line.packable(scheme) }

  var packer = Packer { available: lines.map(line => line.packable(scheme)) }
  spec packable = packer.available
  for rule, kind in scheme.rules {
    invariant packer.accounts_for(packable) and all_acceptable(scheme, lines, packer.runs)

    match kind {
      :assortment(assortment) => packer.pack_assortments(scheme, lines, rule, assortment.ratio)
      :single_size(fill) => for at in 0..lines.size {
        packer.pack_group(scheme, lines, rule, fill, [at])
      }
      :mixed(fill) => for group in sharing_groups(scheme, lines, scheme.dimension_names()) {
        // With the lightest first, a carton misses its minimum only if no other pieces could reach
        // it.
        packer.pack_group(scheme, lines, rule, fill, group.sorted_by(at => lines[at].piece_grams))
      }
    }
  }

  packer.runs
}

// `available` has the pieces of each line that may still be packed.
type Packer { available: List<Size>, runs: List<Run> = [] }
  claim every method {
    @available.size == (old @available).size
      and every line in 0..@available.size { @pieces_of(line) == (old self).pieces_of(line) }
  }

spec fn Packer.accounts_for(self, packable: [Size]) -> Bool {
  @available.size == packable.size and every line, pieces in packable { @pieces_of(line) == pieces }
}

spec fn Packer.pieces_of(self, line: Int) -> Int {
  (@available.get(line) else 0) + pieces_packed(@runs, line)
}

fn Packer.pack_assortments(edit self, scheme: Scheme, lines: [Line], rule: Size, ratio: Ratio) {
  proved require scheme.rules.get(rule) is some(:assortment(chosen))
    and identical(chosen.ratio, ratio)
  proved require all_acceptable(scheme, lines, @runs)
  claim all_acceptable(scheme, lines, @runs)

  for contents in assortments(scheme, lines, ratio) {
    invariant all_acceptable(scheme, lines, @runs)  // Without this, the proof takes a long search.

    if is_too_heavy(scheme, lines, contents) { continue }

    // `assortments` has seen to the ratio and the mixing, so only the weight was left to test.
    prove is_acceptable(scheme, lines, rule, contents)
    @pack_run(rule, contents)
  }
}

fn Packer.pack_group(
  edit self,
  scheme: Scheme,
  lines: [Line],
  rule: Size,
  fill: Fill,
  group: [Size],
) {
  proved require all_may_share(scheme, lines, group)
  proved require match scheme.rules.get(rule) {
    some(:single_size(chosen)) => chosen == fill and group.size == 1
    some(:mixed(chosen)) => chosen == fill
    else => false
  }

  proved require all_acceptable(scheme, lines, @runs)
  claim all_acceptable(scheme, lines, @runs)

  while @next_carton(scheme, lines, fill, group) is some(contents) {
    invariant all_acceptable(scheme, lines, @runs)

    @pack_run(rule, contents)
  }
}

// Takes all that fits from each of the group's lines in turn. Returns none if that's too few.
fn Packer.next_carton(
  self,
  scheme: Scheme,
  lines: [Line],
  fill: Fill,
  group: [Size],
) -> List<Item>? {
  claim if result is some(found) {
    is_filled(found, fill)
      and grams_in(lines, found) <= scheme.max_net_grams()
      and 1 <= found.size <= group.size
      and every item in found { group.has(item.line) }
  }

  var contents = List<Item>(), count = 0, grams = 0
  for line in group {
    invariant count == contents.sum(item => item.pieces) and count <= fill.max_pieces
    invariant grams == grams_in(lines, contents) and grams <= scheme.max_net_grams()

    if @available[line] == 0 { continue }

    piece_grams = lines[line].piece_grams
    room = min(fill.max_pieces - count, (scheme.max_net_grams() - grams) / piece_grams)
    if room == 0 { break }

    pieces = min(@available[line], room)
    contents.push(Item { line, pieces })
    count += pieces
    grams += pieces * piece_grams
  }

  if count >= fill.fewest() { contents } else { none }
}

// Packs as many cartons with these contents as there are pieces for, which may be none.
fn Packer.pack_run(edit self, rule: Size, contents: List<Item>) {
  claim every run in @runs {
    (old @runs).has(run) or (run.rule == rule and run.contents == contents)
  }

  cartons = contents.map(item => @available[item.line] / item.pieces).min()
    else panic("no rule makes an empty carton")
  if cartons == 0 { return }

  for done, item in contents {
    invariant every line, pieces in @available {
      pieces == (old @available)[line] - cartons * pieces_in(contents[..done], line)
    }

    @available[item.line] -= cartons * item.pieces
  }

  @runs.push(Run { rule, cartons, contents })
}
