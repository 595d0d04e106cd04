import ./descriptions { describe_items }
import ./samples { one_to_two, solid_tens, stock, with_rules }

// Describes each run, as in "2 x A: 1 Navy S, 2 Navy M".
fn packed(scheme: Scheme, lines: [Line]) -> List<Text> {
  fill_cartons(scheme, lines).map(run => {
    "{run.cartons} x {scheme.rules[run.rule].label()}: {describe_items(lines, run.contents)}"
  })
}

test "each color makes its own assortments, until its scarcest size runs out" {
  lines = [
    stock("Navy", "M", 7),
    stock("Red", "S", 2),
    stock("Navy", "S", 9),
    stock("Red", "M", 50),
    stock("Teal", "S", 9),
  ]
  var scheme = with_rules([one_to_two])
  scheme.dimensions[0].may_mix = each(false, true)
  expect packed(scheme, lines) == ["3 x A: 1 Navy S, 2 Navy M", "2 x A: 1 Red S, 2 Red M"]
}

test "an assortment may span colors if the buyer lets them mix" {
  two_tone = `
    {"type": "assortment", "name": "B", "ratio": [
      {"of": {"color": "Navy"}, "pieces": 3}, {"of": {"color": "Red"}, "pieces": 1}]}
    `
  var scheme = with_rules([two_tone])
  scheme.dimensions[0].may_mix = true
  lines = [stock("Navy", "S", 9), stock("Red", "M", 9), stock("Red", "S", 2)]
  expect packed(scheme, lines) == ["2 x B: 3 Navy S, 1 Red S"]
}

test "an assortment may reach the weight limit, but not pass it by a gram" {
  (scheme, medium) = (with_rules([one_to_two]), stock("Navy", "M", 2, grams: 2000))
  expect packed(scheme, [stock("Navy", "S", 1, grams: 1200), medium]).size == 1
  expect packed(scheme, [stock("Navy", "S", 1, grams: 1201), medium]).is_empty()
}

test "assortments stop at the allowed surplus, counting what was packed before" {
  (scheme, small, medium) =
    (with_rules([one_to_two]), stock("Navy", "S", 500), stock("Navy", "M", 500))
  expect packed(scheme, [small, medium]) == ["51 x A: 1 Navy S, 2 Navy M"]
  expect packed(scheme, [small, Line { ..medium, packed: 99 }]) == ["2 x A: 1 Navy S, 2 Navy M"]
}

const part_solid = `{"type": "single_size", "name": "part", "max_pieces": 10, "min_pieces": 4}`
const mixed = `{"type": "mixed", "name": "mix", "max_pieces": 10, "min_pieces": 4}`

test "a single-size carton is full, unless its rule has a lower minimum" {
  lines = [stock("Navy", "S", 24), stock("Navy", "M", 3)]
  expect packed(with_rules([solid_tens]), lines) == ["2 x solid: 10 Navy S"]
  expect packed(with_rules([part_solid]), lines) == ["2 x part: 10 Navy S", "1 x part: 4 Navy S"]
}

test "heavy garments fill a carton only as far as the weight limit" {
  coats = [stock("Navy", "L", 13, grams: 1000)]
  expect packed(with_rules([solid_tens, part_solid]), coats) == ["2 x part: 5 Navy L"]
}

test "a mixed carton takes several sizes, but only one color" {
  lines = [
    stock("Navy", "S", 7),
    stock("Red", "S", 3),
    stock("Navy", "M", 6),
    stock("Navy", "L", 1),
  ]
  expect packed(with_rules([mixed]), lines)
    == ["1 x mix: 7 Navy S, 3 Navy M", "1 x mix: 3 Navy M, 1 Navy L"]
}

test "heavy pieces don't keep light ones out of a mixed carton" {
  lines = [stock("Navy", "L", 5, grams: 2600), stock("Navy", "S", 3)]
  expect packed(with_rules([mixed]), lines) == ["1 x mix: 3 Navy S, 1 Navy L"]
}

test "the order of the rules decides which gets the pieces" {
  lines = [stock("Navy", "S", 16), stock("Navy", "M", 12)]
  expect packed(with_rules([one_to_two, solid_tens]), lines)
    == ["6 x A: 1 Navy S, 2 Navy M", "1 x solid: 10 Navy S"]
  expect packed(with_rules([solid_tens, one_to_two]), lines)
    == ["1 x solid: 10 Navy S", "1 x solid: 10 Navy M", "1 x A: 1 Navy S, 2 Navy M"]
}
