// The proof that a chain which passes the check leaves only one answer. Wherever the walls stand,
// if the clues are true then so is everything that the chain finds.
import ./chain { Step }
import ./facts { Fact }
import ./plan { Axis, Plan, Span }

// Any way at all to place the walls. A metre may be any number of units, so this covers plans with
// any fractions in them.
pub data Walls { xs: List<Int>, ys: List<Int>, metre: Int } where metre >= 1

pub spec fn distance(positions: [Int], span: Span) -> Int {
  (positions.get(span.to) else 0) - (positions.get(span.from) else 0)
}

// A length is counted as a strip one metre wide, so that lengths and areas have the same unit.
spec fn reach(walls: Walls, fact: Fact, axis: Axis) -> Int {
  match (fact.quantity, axis) {
    (:area(block), :across) => distance(walls.xs, block.x)
    (:area(block), :down) => distance(walls.ys, block.y)
    (:length(:across, span), :across) => distance(walls.xs, span)
    (:length(:down, span), :down) => distance(walls.ys, span)
    else => walls.metre
  }
}

pub spec fn is_true(walls: Walls, fact: Fact) -> Bool {
  reach(walls, fact, :across) * reach(walls, fact, :down) == fact.value * walls.metre * walls.metre
}

// The walls of a real plan.
pub spec fn walls_of(real: Plan) -> Walls {
  Walls { xs: real.xs, ys: real.ys, metre: facts.ticks_per_metre }
}

// Whether the plan has the walls that a fact names, and they stand as far apart as it says.
pub spec fn fits(real: Plan, fact: Fact) -> Bool {
  is_true(walls_of(real), fact) and match fact.quantity {
    :length(:across, span) => span.to < real.xs.size
    :length(:down, span) => span.to < real.ys.size
    :area(block) => block.x.to < real.xs.size and block.y.to < real.ys.size
  }
}

// A rectangle is `x` by `y` units, and `x` is `a` metres.
proof fn other_side(metre: Int, x: Int, y: Int, a: Int, b: Int) {
  require metre >= 1, a >= 1, x * metre == a * metre * metre
  claim (y * metre == b * metre * metre) == (x * y == a * b * metre * metre)
}

// Two widths and two depths make four rectangles, and three of them settle the fourth.
proof fn fourth_corner(unit: Int, x: (Int, Int), y: (Int, Int), a: Int, b: Int, c: Int, d: Int) {
  require unit >= 1, a >= 1, a * d == b * c
  require x.0 * y.0 == a * unit, x.0 * y.1 == b * unit, x.1 * y.0 == c * unit
  claim x.1 * y.1 == d * unit

  // Both pairs of opposite rectangles have the same product.
  prove (x.0 * y.0) * (x.1 * y.1) == (x.0 * y.1) * (x.1 * y.0)
  prove (a * unit) * (x.1 * y.1) == (a * unit) * (d * unit)
}

proof fn product_is_sound(walls: Walls, width: Fact, depth: Fact, area: Fact) {
  require chain.is_product(width, depth, area)
  claim if is_true(walls, width) { is_true(walls, depth) == is_true(walls, area) }
  claim if is_true(walls, depth) { is_true(walls, width) == is_true(walls, area) }

  x = reach(walls, area, :across)
  y = reach(walls, area, :down)
  if is_true(walls, width) { other_side(walls.metre, x, y, width.value, depth.value) }
  if is_true(walls, depth) { other_side(walls.metre, y, x, depth.value, width.value) }
}

proof fn sum_is_sound(walls: Walls, a: Fact, b: Fact, whole: Fact) {
  require chain.is_sum(a, b, whole), is_true(walls, a)
  claim is_true(walls, b) == is_true(walls, whole)
}

proof fn proportion_is_sound(walls: Walls, axis: Axis, a: Fact, b: Fact, c: Fact, d: Fact) {
  require chain.is_proportion_along(axis, a, b, c, d)
  require is_true(walls, a), is_true(walls, b), is_true(walls, c)
  claim is_true(walls, d)

  x = (reach(walls, a, axis), reach(walls, d, axis))
  y = (reach(walls, a, axis.other()), reach(walls, d, axis.other()))
  fourth_corner(walls.metre * walls.metre, x, y, a.value, b.value, c.value, d.value)
}

proof fn step_is_sound(walls: Walls, step: Step) {
  require step.follows(), every input in step.inputs { is_true(walls, input) }
  claim is_true(walls, step.found)

  a = step.inputs[0]
  b = step.inputs[1]
  match step.rule {
    :multiply => product_is_sound(walls, a, b, step.found)
    :divide => if chain.is_product(b, step.found, a) {
      product_is_sound(walls, b, step.found, a)
    } else {
      product_is_sound(walls, step.found, b, a)
    }
    :add => sum_is_sound(walls, a, b, step.found)
    :subtract => sum_is_sound(walls, b, step.found, a)
    :scale => {
      c = step.inputs[2]
      axis: Axis = if chain.is_proportion_along(:across, a, b, c, step.found) {
        :across
      } else {
        :down
      }

      proportion_is_sound(walls, axis, a, b, c, step.found)
    }
  }
}

pub proof fn chain_is_sound(walls: Walls, clues: [Fact], steps: [Step], done: Size) {
  require chain.is_sound(clues, steps), done <= steps.size
  require every clue in clues { is_true(walls, clue) }
  claim every at in 0..done { is_true(walls, steps[at].found) }

  if done > 0 {
    chain_is_sound(walls, clues, steps, done - 1)
    step_is_sound(walls, steps[done - 1])
  }
}
