// What stands between the leftovers and more cartons, just after a list has been packed.
import ./carton { assortments }
import ./combination { Label }
import ./line { Line }
import ./scheme { Scheme }
import ./scope { Scope }
import ./suggestions {
  NextAssortment, nearest_assortments, planned_assortments, possible_assortments,
}
import ./warnings { is_overweight, is_unmatched }

pub data Advice {
  next_assortments: List<NextAssortment>,
  overweight_rules: List<Label>,
  unmatched_rules: List<Label>,
}

pub fn advise(scheme: Scheme, lines: [Line], scope: Scope) -> Advice {
  var overweight_rules = List<Label>(), unmatched_rules = List<Label>()
  var candidates = List<NextAssortment>()
  for at, rule in scheme.rules {
    // Matching a ratio is most of the work for a large order, so it's done once for all three.
    cartons = match rule {
      :assortment(assortment) => assortments(scheme, lines, assortment.ratio)
      :single_size(_) | :mixed(_) => []
    }

    if is_overweight(scheme, lines, rule, cartons) { overweight_rules.push(rule.label()) }
    if is_unmatched(rule, cartons) { unmatched_rules.push(rule.label()) }
    if not scope.is_interim {
      candidates.append(possible_assortments(scheme, lines, scope, at, cartons))
    }
  }

  next_assortments = if scope.is_interim {
    planned_assortments(scheme, lines, scope)
  } else {
    nearest_assortments(scheme, lines, candidates)
  }

  Advice { next_assortments, overweight_rules, unmatched_rules }
}
