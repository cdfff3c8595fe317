// Steps of reasoning, and the check that a chain of them has to pass. The check knows nothing of
// the solver or of the real plan. Like a reader, it has only the clues and the walls that they
// name.
import ./facts { Fact, Quantity }
import ./plan { Axis, Span }

// The comments give each rule's inputs, in order.
pub type Rule =
  | multiply  // a width and a depth
  | divide    // an area and one of its sides
  | add       // two neighbouring lengths or rectangles
  | subtract  // a whole and one of its two parts
  | scale     // a, b and c, where a is to b as c is to what's found

pub data Step { rule: Rule, inputs: List<Fact>, found: Fact }

pub fn Step.facts(self) -> List<Fact> { @inputs + [@found] }

// The walls that a quantity lies between. A length has none along the other axis.
pub fn extent(quantity: Quantity, axis: Axis) -> Span? {
  match quantity {
    :length(along, span) => if along == axis { span } else { none }
    :area(block) => block.side(axis)
  }
}

fn same_extent(a: Fact, b: Fact, axis: Axis) -> Bool {
  extent(a.quantity, axis) == extent(b.quantity, axis)
}

pub fn is_product(width: Fact, depth: Fact, area: Fact) -> Bool {
  area.quantity is :area(block)
    and width.quantity == :length(:across, block.x)
    and depth.quantity == :length(:down, block.y)
    and i128(width.value) * depth.value == area.value
}

// Whether `first` and then `second` make up `whole`, along an axis.
pub fn is_sum_along(axis: Axis, first: Fact, second: Fact, whole: Fact) -> Bool {
  a = extent(first.quantity, axis) else return false
  b = extent(second.quantity, axis) else return false
  both = extent(whole.quantity, axis) else return false
  a.from == both.from
    and a.to == b.from
    and b.to == both.to
    and same_extent(first, whole, axis.other())
    and same_extent(second, whole, axis.other())
    and whole.value - first.value == second.value
}

pub fn is_sum(a: Fact, b: Fact, whole: Fact) -> Bool {
  is_sum_along(:across, a, b, whole)
    or is_sum_along(:across, b, a, whole)
    or is_sum_along(:down, a, b, whole)
    or is_sum_along(:down, b, a, whole)
}

// Whether a and b share one extent along the axis and c and d another, while a matches c and b
// matches d along the other axis.
pub fn is_proportion_along(axis: Axis, a: Fact, b: Fact, c: Fact, d: Fact) -> Bool {
  same_extent(a, b, axis)
    and same_extent(c, d, axis)
    and same_extent(a, c, axis.other())
    and same_extent(b, d, axis.other())
    and i128(a.value) * d.value == i128(b.value) * c.value
}

// Whether the step's geometry and its arithmetic are both right.
pub fn Step.follows(self) -> Bool {
  match (@rule, @inputs[..]) {
    (:multiply, [width, depth]) => is_product(width, depth, @found)
    (:divide, [area, side]) => is_product(side, @found, area) or is_product(@found, side, area)
    (:add, [a, b]) => is_sum(a, b, @found)
    (:subtract, [whole, part]) => is_sum(part, @found, whole)
    (:scale, [a, b, c]) =>
      is_proportion_along(:across, a, b, c, @found) or is_proportion_along(:down, a, b, c, @found)
    else => false
  }
}

pub fn is_known(fact: Fact, clues: [Fact], earlier: [Step]) -> Bool {
  clues.has(fact) or earlier.any(step => step.found == fact)
}

// Whether every step follows from clues and earlier steps.
pub fn is_sound(clues: [Fact], steps: [Step]) -> Bool {
  every at in 0..steps.size {
    steps[at].follows() and steps[at].inputs.all(input => is_known(input, clues, steps[..at]))
  }
}

pub fn uses(steps: [Step], fact: Fact) -> Bool { steps.any(step => step.inputs.has(fact)) }

// Whether every clue is used, and so is every result but the last, and each result is new.
pub fn is_lean(clues: [Fact], steps: [Step]) -> Bool {
  clues.all(clue => uses(steps, clue))
    and every at in 1..steps.size { uses(steps[at..], steps[at - 1].found) }
    and every at in 0..steps.size { not is_known(steps[at].found, clues, steps[..at]) }
}
