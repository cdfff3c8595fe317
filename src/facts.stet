// What can be measured on a plan.
import ./plan { Axis, Plan, Rect, Span }
import ./soundness

// A real plan's positions are in ticks, so that a wall can stand at a half or a third of a metre.
pub const ticks_per_metre = 6

// A length is the distance between two walls, so all the rooms between those walls share it.
pub type Quantity = length(Axis, Span) | area(Rect)

// A whole number of metres or square metres.
pub type Value = Int where it >= 1

pub data Fact { quantity: Quantity, value: Value }

pub fn side_of(block: Rect, axis: Axis) -> Quantity { :length(axis, block.side(axis)) }

// Divides, or returns none if that would leave a fraction.
pub fn whole_quotient(dividend: Int, divisor: Value) -> Value? {
  if dividend % divisor == 0 { Value.of(dividend / divisor) } else { none }
}

// Returns a : b in its lowest terms.
pub fn ratio(a: Fact, b: Fact) -> (Int, Int) {
  common = a.value.gcd(b.value)
  (a.value / common, b.value / common)
}

// Measures a quantity in the plan's own units, which are ticks or pixels.
pub fn size_on(floor: Plan, quantity: Quantity) -> Int {
  match quantity {
    :length(axis, span) => floor.walls(axis)[span.to] - floor.walls(axis)[span.from]
    :area(block) => floor.place(block).area()
  }
}

// Returns none if the quantity isn't a whole number on this plan.
pub fn measure(real: Plan, quantity: Quantity) -> Fact? {
  claim if result is some(fact) { fact.quantity == quantity and soundness.fits(real, fact) }

  unit = if quantity is :area(_) { ticks_per_metre * ticks_per_metre } else { ticks_per_metre }
  Fact { quantity, value: try whole_quotient(size_on(real, quantity), unit) }
}

test "a room of 3.5 m by 4 m has a depth and an area, but no whole width" {
  real = Plan([plan.rect(0, 0, 21, 24)])
  room = real.rooms[0]
  expect measure(real, side_of(room, :across)) is none
  expect measure(real, side_of(room, :down))?.value == 4
  expect measure(real, :area(room))?.value == 14
}
