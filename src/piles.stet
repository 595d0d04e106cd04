// How many loose pieces the weight limit lets one carton take.
import ./line { Line, PieceGrams }
import ./scheme { Scheme }

// Pieces that weigh the same.
pub data Pile { piece_grams: PieceGrams, pieces: Int }

pub fn packable_piles(scheme: Scheme, lines: [Line], group: [Size]) -> List<Pile> {
  group.map(at => Pile { piece_grams: lines[at].piece_grams, pieces: lines[at].packable(scheme) })
}

pub fn most_that_fit(scheme: Scheme, piles: [Pile]) -> Int {
  fullest_load(scheme, piles).sum(pile => pile.pieces)
}

// The lightest pieces, up to the weight limit, in one pile for each weight.
pub fn fullest_load(scheme: Scheme, piles: [Pile]) -> List<Pile> {
  lightest_first = piles.sorted_by(pile => pile.piece_grams)
  var load = List<Pile>(), spare_grams: Int = scheme.max_net_grams()
  for alike in lightest_first.chunks_by(pile => pile.piece_grams) {
    piece_grams = alike[0].piece_grams
    pieces = min(alike.sum(pile => pile.pieces), spare_grams / piece_grams)
    if pieces > 0 { load.push(Pile { piece_grams, pieces }) }
    spare_grams -= pieces * piece_grams
  }

  load
}
