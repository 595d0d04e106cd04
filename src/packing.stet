// Fills cartons from an order's leftover pieces, in the scheme's order of preference.
import ./carton { Item, Run, assortments, is_too_heavy }
import ./line { Line }
import ./scheme { Ratio, Scheme }

// Each rule packs all that it can before the next has a turn.
pub fn fill_cartons(scheme: Scheme, lines: [Line]) -> List<Run> {
  var packer = Packer { available: lines.map(line => line.packable(scheme)) }
  for rule, kind in scheme.rules {
    match kind {
      :assortment(assortment) => packer.pack_assortments(scheme, lines, rule, assortment.ratio)
      :single_size(_) | :mixed(_) => {}
    }
  }

  packer.runs
}

// `available` has the pieces of each line that may still be packed.
type Packer { available: List<Size>, runs: List<Run> = [] }

fn Packer.pack_assortments(edit self, scheme: Scheme, lines: [Line], rule: Size, ratio: Ratio) {
  for contents in assortments(scheme, lines, ratio) {
    if not is_too_heavy(scheme, lines, contents) { @pack_run(rule, contents) }
  }
}

// Packs as many cartons with these contents as there are pieces for, which may be none.
fn Packer.pack_run(edit self, rule: Size, contents: List<Item>) {
  cartons = contents.map(item => @available[item.line] / item.pieces).min()
    else panic("no rule makes an empty carton")
  if cartons == 0 { return }

  for item in contents { @available[item.line] -= cartons * item.pieces }
  @runs.push(Run { rule, cartons, contents })
}
