import ./samples { garment, nordic }

test "tolerances of 3% over and 2.5% short are rounded in the buyer's favor" {
  (ordered, fewest, most) =
    each((0, 0, 0), (33, 33, 33), (34, 34, 35), (40, 39, 41), (100, 98, 103))
  line = Line { combination: garment("Navy", "S"), ordered, piece_grams: 1 }
  expect line.fewest_allowed(nordic()) == fewest and line.most_allowed(nordic()) == most
}
