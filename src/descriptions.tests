// How tests write pieces as text, so that what they expect is short and easy to read.
import ./carton { Item }
import ./line { Line }
import ./packing_list { Quantity, quantities }

// As in "4 Navy S, 6 Navy M".
pub fn describe(pieces: [Quantity]) -> Text {
  pieces.map(each => "{each.pieces} {each.combination.values().join(" ")}").join(", ")
}

pub fn describe_items(lines: [Line], items: [Item]) -> Text { describe(quantities(lines, items)) }
