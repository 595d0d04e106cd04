import ./samples { nordic }

type Few = Int where 0 <= it <= 6
type Light = Int where 1 <= it <= 9
type Limit = Int where 1 <= it <= 150

fn piles_of(drawn: [(Light, Few)]) -> List<Pile> {
  drawn.map(((piece_grams, pieces)) => Pile { piece_grams, pieces })
}

test "a stock takes as many as go in one at a time, with the lightest first" (
  loose: List<(Light, Few)>,
  added: List<(Light, Few)>,
  limit: Limit,
) {
  var count = 0, total = 0
  for grams in (loose + added).flat_map(((grams, pieces)) => List.filled(pieces, grams)).sorted() {
    total += grams
    if total <= limit { count += 1 }
  }

  scheme = Scheme { ..nordic(), max_gross_grams: limit, empty_carton_grams: 0 }
  expect Stock(piles_of(loose)).most_that_fit(scheme, piles_of(added)) == count
}
