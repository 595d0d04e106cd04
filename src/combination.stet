// The words that an order is described in.
import unicode

// A name or a value, such as "color" or "Navy". Labels are compared exactly, so stray spaces are
// refused before they can make two of one.
pub type Label = Text where is_label(it), "must have 1 to 80 characters, and no space at either end"

fn is_label(text: Str) -> Bool { 1 <= text.char_count() <= 80 and unicode.trim(text) == text }

expect is_label(each("S", "Navy blue", "নীল".repeat(26)))
expect not is_label(each("", " ", "Navy ", "x".repeat(81)))

pub const max_dimensions = 8

// A value for each dimension, by the dimension's name, as in color: Navy, size: M.
pub type Combination = Map<Label, Label>

// What a combination is looked up by, whatever order its dimensions were sent in.
pub type CombinationKey = List<(Text, Text)>

pub fn key_of(combination: Combination) -> CombinationKey {
  var key: CombinationKey = []
  for name, value in combination { key.push((name, value)) }
  key.sort()
  key
}
