// The words that an order is described in.
import unicode

// A name or a value, such as "color" or "Navy". Labels are compared exactly, so stray spaces are
// refused before they can make two of one.
pub type Label = Text where is_label(it), "must have 1 to 80 characters, and no space at either end"

fn is_label(text: Str) -> Bool { 1 <= text.char_count() <= 80 and unicode.trim(text) == text }

expect is_label(each("S", "Navy blue", "নীল".repeat(26)))
expect not is_label(each("", " ", "Navy ", "x".repeat(81)))

pub const max_dimensions = 8

// A value for each dimension, by the dimension's name, as in color: Navy, size: M.
pub type Combination = Map<Label, Label>

// What a combination is looked up by, whatever order its dimensions were sent in.
pub type CombinationKey = List<(Text, Text)>

pub fn key_of(combination: Combination) -> CombinationKey {
  claim result == identity(combination)

  var key: CombinationKey = []
  for name, value in combination { key.push((name, value)) }
  key.sort()
  key
}

// How claims tell which combination a line, a count or a carton's pieces are of.
pub spec fn identity(combination: Combination) -> CombinationKey {
  opaque

  pairs_of(combination).sorted()
}

spec fn pairs_of(combination: Combination) -> [(Text, Text)] {
  combination.entry_list().map(entry => pair_of(entry))
}

spec fn pair_of(entry: MapEntry<Label, Label>) -> (Text, Text) { (entry.key, entry.value) }

// No two combinations are taken for one, and none is taken for two.
pub proof fn identity_is_exact(one: Combination, other: Combination) {
  claim (identity(one) == identity(other)) == (one == other)

  if one == other {
    permutation_of_equal_maps(one, other)
    permutation_map(one.entry_list(), other.entry_list(), entry => pair_of(entry))
    prove is_permutation(identity(one), pairs_of(one))
    prove is_permutation(identity(other), pairs_of(other))
    prove is_permutation(identity(one), identity(other))
    permutation_sorted(identity(one), identity(other), (a, b) => a < b)
  }
}
