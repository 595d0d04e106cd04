import ./advice { advise }
import ./descriptions { describe_items }
import ./samples { mixed_tens, nordic, one_to_two, size_ratio, stock, with_rules }

// Describes each, as in "A: 1 Navy S, 2 Navy M".
fn needed(scheme: Scheme, lines: [Line]) -> List<Text> {
  advise(scheme, lines, Scope {}).next_assortments.map(next => {
    "{scheme.rules[next.rule].label()}: {describe_items(lines, next.missing)}"
  })
}

test "each color is told what it lacks, with the nearest first" {
  lines = [stock("Navy", "S", 0), stock("Navy", "M", 0), stock("Red", "S", 5), stock("Red", "M", 1)]
  expect needed(with_rules([one_to_two]), lines) == ["A: 1 Red M", "A: 1 Navy S, 2 Navy M"]
}

test "of two assortments that want the same leftovers, the nearer is shown, or else the preferred" {
  with_large = size_ratio("B", [(1, "S"), (2, "L")])
  (scheme, small) = (with_rules([one_to_two, with_large]), stock("Navy", "S", 1))
  expect needed(scheme, [small, stock("Navy", "M", 0), stock("Navy", "L", 1)]) == ["B: 1 Navy L"]
  expect needed(scheme, [small, stock("Navy", "M", 1), stock("Navy", "L", 1)]) == ["A: 1 Navy M"]
}

test "nobody is asked for pieces that the buyer wouldn't take" {
  (scheme, small) = (with_rules([one_to_two]), stock("Navy", "S", 1))
  expect needed(scheme, [small, Line { ..stock("Navy", "M", 102), packed: 101 }]) == ["A: 1 Navy M"]
  expect needed(scheme, [small, Line { ..stock("Navy", "M", 102), packed: 102 }]).is_empty()
}

test "nobody is asked for pieces that an earlier single-size rule would take" {
  solid = `{"type": "single_size", "name": "solid", "max_pieces": 10, "min_pieces": 2}`
  lines = [stock("Navy", "S", 1), stock("Navy", "M", 1)]
  expect needed(with_rules([solid, one_to_two]), lines) == []
  expect needed(with_rules([solid.replace("2", "3"), one_to_two]), lines) == ["A: 1 Navy M"]
  expect needed(with_rules([one_to_two, solid]), lines) == ["A: 1 Navy M"]
}

test "nobody is asked for pieces that an earlier mixed rule would take" {
  scheme = with_rules([mixed_tens, one_to_two])
  (small, medium) = (stock("Navy", "S", 1), stock("Navy", "M", 0))
  expect needed(scheme, [small, medium, stock("Navy", "L", 7, grams: 700)]) == []

  // These are too few, too heavy or kept apart, so they don't fill the mixed carton.
  others = each(stock("Navy", "L", 6), stock("Navy", "L", 7, grams: 701), stock("Red", "L", 7))
  expect needed(scheme, [small, medium, others]) == ["A: 2 Navy M"]
}

test "nobody is asked for pieces that an earlier assortment would take, even one that isn't shown" {
  (small_only, medium_only) = (size_ratio("B", [(2, "S")]), size_ratio("C", [(2, "M")]))
  lines = [stock("Navy", "S", 1), stock("Navy", "M", 0)]
  expect needed(with_rules([one_to_two, small_only, medium_only]), lines) == ["B: 1 Navy S"]
  expect needed(with_rules([medium_only, one_to_two, small_only]), lines)
    == ["B: 1 Navy S", "C: 2 Navy M"]
}

test "nobody is asked for the pieces of an assortment that's too heavy" {
  heavy = [stock("Navy", "S", 0), stock("Navy", "M", 0), stock("Navy", "L", 0, grams: 2301)]
  expect needed(nordic(), heavy).is_empty()
}
