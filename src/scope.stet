// What a list is asked to pack. By default that's all that the scheme allows.
import ./carton { Item }
import ./combination { Combination, Label }
import ./line { Line }
import ./refusal { invalid }
import ./scheme { Scheme }

// The lines of an order that have one value, such as those for one destination.
pub data Part { dimension: Label, value: Label }

// An interim list has just the ready cartons of the order's plan.
pub data Scope { is_interim: Bool = false, part: Part? = none }

fn Part.has(self, line: Line) -> Bool { line.combination.get(@dimension) == @value }

// Fails unless the order has this part, and no carton can hold pieces of both it and another.
pub fn Scope.validate(self, scheme: Scheme, lines: [Line]) {
  part = @part else return
  if not scheme.dimensions.any(each => each.name == part.dimension and not each.may_mix) {
    fail invalid("dimension", "isn't one that the order's scheme keeps apart")
  }

  if not lines.any(line => part.has(line)) { fail invalid("value", "isn't in the order") }
}

pub fn Scope.covers(self, lines: [Line], contents: [Item]) -> Bool {
  part = @part else return true
  contents.all(item => part.has(lines[item.line]))
}

// As a reply shows it, such as {"destination": "DE"}.
pub fn Scope.shown_part(self) -> Combination? {
  @part.map(part => Map.of_pairs([(part.dimension, part.value)]))
}
