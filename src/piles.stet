// How many loose pieces the weight limit lets one carton take.
import ./line { Line, PieceGrams }
import ./scheme { Scheme }

// Pieces that weigh the same.
pub data Pile { piece_grams: PieceGrams, pieces: Int }

pub fn packable_piles(scheme: Scheme, lines: [Line], group: [Size]) -> List<Pile> {
  group.map(at => Pile { piece_grams: lines[at].piece_grams, pieces: lines[at].packable(scheme) })
}

// Loose pieces with running totals, so that asking what fits doesn't go through them all.
pub type Stock { steps: List<Step> }

// One pile, with the totals of those before it. The lightest comes first.
data Step { pile: Pile, pieces_before: Int, grams_before: Int }

fn Step.grams_through(self) -> Int { @grams_before + @pile.pieces * @pile.piece_grams }

pub fn Stock.new(piles: [Pile]) -> Stock {
  var steps = List<Step>(), pieces_before = 0, grams_before = 0
  for pile in piles.sorted_by(each => each.piece_grams) {
    steps.push(Step { pile, pieces_before, grams_before })
    pieces_before += pile.pieces
    grams_before += pile.pieces * pile.piece_grams
  }

  Stock { steps }
}

// How many pieces a carton takes of these and the added ones together, with the lightest first.
pub fn Stock.most_that_fit(self, scheme: Scheme, added: [Pile] = []) -> Int {
  var pieces = 0, spare_grams: Int = scheme.max_net_grams()
  for pile in added.sorted_by(each => each.piece_grams) {
    room = max(spare_grams - @grams_lighter_than(pile.piece_grams), 0) / pile.piece_grams
    taken = min(pile.pieces, room)
    pieces += taken
    spare_grams -= taken * pile.piece_grams
  }

  pieces + @most_within(spare_grams)
}

fn Stock.grams_lighter_than(self, piece_grams: PieceGrams) -> Int {
  lighter = @steps.partition_point(step => step.pile.piece_grams < piece_grams)
  @steps[..lighter].last()?.grams_through() else 0
}

fn Stock.most_within(self, grams: Int) -> Int {
  reached = @steps.partition_point(step => step.grams_before <= grams)
  last = @steps[..reached].last() else return 0
  last.pieces_before + min(last.pile.pieces, (grams - last.grams_before) / last.pile.piece_grams)
}
