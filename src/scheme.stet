// How one buyer describes orders, and how they want them packed.
import json { Json }
import ./combination { Combination, Label, max_dimensions }
import ./refusal { invalid }

pub type Grams = Int where 0 <= it <= 1_000_000
pub type CartonPieces = Int where 1 <= it <= 10_000

pub type Hundredths = Decimal(2)
pub type Percent = Hundredths where 0 <= it <= 100

// Without `values`, an order may use any, which suits colors that change each season.
pub data Dimension { name: Label, values: List<Label>? = none, may_mix: Bool = false }

// One part of an assortment, such as two pieces of size M.
pub data Share { of: Combination, pieces: CartonPieces }
pub type Ratio = List<Share> where 1 <= it.size <= 50

// A carton's pieces agree in every dimension that the ratio doesn't name.
pub data Assortment { name: Label, ratio: Ratio }

// A carton that takes `max_pieces`, or if it can't be filled that far, at least `min_pieces`.
pub data Fill { name: Label, max_pieces: CartonPieces, min_pieces: CartonPieces? = none }
  where (min_pieces else max_pieces) <= max_pieces, "min_pieces can't be more than max_pieces"

pub fn Fill.fewest(self) -> CartonPieces { @min_pieces else @max_pieces }

pub type Rule = assortment(Assortment) | single_size(Fill) | mixed(Fill)
pub Rule is Json { tag = :member("type") }

pub fn Rule.label(self) -> Label {
  match self {
    :assortment(assortment) => assortment.name
    :single_size(fill) | :mixed(fill) => fill.name
  }
}

pub type Dimensions = List<Dimension> where 1 <= it.size <= max_dimensions
pub type Rules = List<Rule> where 1 <= it.size <= 50

// The rules are in the buyer's order of preference.
pub data Scheme is Json {
  dimensions: Dimensions,
  rules: Rules,
  max_gross_grams: Grams,
  empty_carton_grams: Grams,
  over_percent: Percent = 0,
  short_percent: Percent = 0,
} where empty_carton_grams < max_gross_grams, "an empty carton must weigh less than the limit"

pub fn Scheme.dimension_names(self) -> List<Label> { @dimensions.map(each => each.name) }

pub fn Scheme.max_net_grams(self) -> Grams { @max_gross_grams - @empty_carton_grams }

// Fails unless the scheme's parts fit together.
pub fn Scheme.validate(self) {
  var dimension_names = Set<Text>(), rule_names = Set<Text>()
  for at, dimension in @dimensions {
    field = "scheme.dimensions[{at}]"
    if not dimension_names.add(dimension.name) { fail invalid(field, "repeats a name") }
    if dimension.values is some([]) { fail invalid(field, "allows no value") }
  }

  for at, rule in @rules {
    field = "scheme.rules[{at}]"
    if not rule_names.add(rule.label()) { fail invalid(field, "repeats a name") }
    if rule is :assortment(assortment) { @validate_ratio(assortment.ratio, field) }
  }
}

fn Scheme.validate_ratio(self, ratio: Ratio, rule_field: Str) {
  first = ratio[0].of
  for at, share in ratio {
    field = "{rule_field}.ratio[{at}].of"
    @validate_values(share.of, field)
    if share.of.is_empty() { fail invalid(field, "must name a dimension") }
    if Set.of(share.of.keys()) != Set.of(first.keys()) {
      fail invalid(field, "must name the same dimensions as the rest of the ratio")
    }

    if ratio[..at].any(earlier => earlier.of == share.of) {
      fail invalid(field, "is already in the ratio")
    }

    if @dimensions.any(
      each => not each.may_mix and share.of.get(each.name) != first.get(each.name)
    ) {
      fail invalid(field, "mixes what the buyer keeps apart")
    }
  }
}

// Fails unless the combination has an allowed value for each dimension, and nothing else.
pub fn Scheme.validate_combination(self, combination: Combination, field: Str) {
  @validate_values(combination, field)
  if @dimensions.first_where(each => not combination.has(each.name)) is some(missing) {
    fail invalid("{field}.{missing.name}", "is missing")
  }
}

fn Scheme.validate_values(self, values: Combination, field: Str) {
  for name, value in values {
    dimension = @dimensions.first_where(each => each.name == name)
      else fail invalid("{field}.{name}", "isn't one of the buyer's dimensions")
    if dimension.values is some(allowed) and not allowed.has(value) {
      fail invalid("{field}.{name}", "isn't one of the dimension's values")
    }
  }
}
