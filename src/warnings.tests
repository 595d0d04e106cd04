import ./advice { advise }
import ./combination { Label }
import ./samples { nordic, one_to_two, stock, with_rules }
import ./scope { Scope }

fn overweight(scheme: Scheme, lines: [Line]) -> List<Label> {
  advise(scheme, lines, Scope {}).overweight_rules
}

fn unmatched(scheme: Scheme, lines: [Line]) -> List<Label> {
  advise(scheme, lines, Scope {}).unmatched_rules
}

test "a rule that's too heavy is named" {
  light = [stock("Navy", "S", 0), stock("Navy", "M", 0), stock("Navy", "L", 0, grams: 520)]
  expect overweight(nordic(), light).is_empty()

  heavy = [stock("Navy", "S", 0), stock("Navy", "M", 0), stock("Navy", "L", 0, grams: 2301)]
  expect overweight(nordic(), heavy) == ["A", "solid"]
  expect overweight(nordic(), heavy[2..]) == ["solid", "rest"]
}

test "a mixed rule is named if even one line is too heavy for it" {
  scheme = with_rules([`{"type": "mixed", "name": "rest", "max_pieces": 10, "min_pieces": 8}`])
  small = stock("Navy", "S", 0, grams: 100)
  expect overweight(scheme, [small, stock("Navy", "L", 0, grams: 4500)]).is_empty()
  expect overweight(scheme, [small, stock("Navy", "L", 0, grams: 4501)]) == ["rest"]
}

test "a mixed rule is named if the light pieces are gone, and the rest are too heavy by themselves" {
  scheme = with_rules([`{"type": "mixed", "name": "rest", "max_pieces": 10, "min_pieces": 8}`])
  small = Line { ..stock("Navy", "S", 103, grams: 400), packed: 103 }
  expect overweight(scheme, [small, stock("Navy", "L", 8, grams: 700)]) == ["rest"]

  // Seven are too few for a carton, whatever they weigh.
  expect overweight(scheme, [small, stock("Navy", "L", 7, grams: 700)]).is_empty()
}

test "an assortment is matched if one color has all of its sizes, whatever the counts and weights" {
  var scheme = with_rules([one_to_two])
  scheme.dimensions[0].may_mix = each(false, true)
  (small, medium) = (stock("Navy", "S", 9), stock("Red", "M", 9))
  expect unmatched(scheme, [small, medium]) == ["A"]

  unpackable = Line { ..stock("Red", "S", 0, grams: 9000), ordered: 0 }
  expect unmatched(scheme, [small, medium, unpackable]).is_empty()
}
