// Lists the steps that an arrangement of rooms allows, before any numbers are known.
import ./chain { Rule }
import ./facts { Quantity, side_of }
import ./plan { Axis, Rect, Span }

pub data Inference { rule: Rule, inputs: List<Quantity>, output: Quantity }

// The steps that a key may take, which use only whole rooms.
pub fn all(rooms: [Rect]) -> List<Inference> {
  var found = List<Inference>()
  among(plan.blocks(rooms), (rule, inputs, output) => found.push(Inference {
    rule,
    inputs,
    output,
  }))

  found
}

// Gives `visit` the rule, the inputs and the output of each step that uses only these rectangles.
// The order settles the solver's ties, so changing it would change riddles.
pub fn among(blocks: [Rect], visit: fn(Rule, [Quantity], Quantity)) {
  for block in blocks { products(block, visit) }
  for axis in Axis.all {
    shared_walls(axis, plan.wall_positions(blocks, axis).size, visit)
    in_rows(axis.other(), blocks, visit)
  }
}

// Compares every two blocks that lie in a row along the axis, between the same two walls.
fn in_rows(along: Axis, blocks: [Rect], visit: fn(Rule, [Quantity], Quantity)) {
  usable = Set.of(blocks)
  for first in blocks {
    alongside =
      blocks.filter(third => third.side(along) == first.side(along) and not third.overlaps(first))
    for second in blocks {
      if first.side(along.other()) != second.side(along.other()) { continue }
      if not is_easy_to_compare(first, second) { continue }
      combined(along, first, second, visit)
      proportions(along, first, second, alongside, usable, visit)
    }
  }
}

// Two blocks that are apart, or a part and its whole.
fn is_easy_to_compare(a: Rect, b: Rect) -> Bool {
  a != b and (not a.overlaps(b) or a.contains(b) or b.contains(a))
}

fn products(block: Rect, visit: fn(Rule, [Quantity], Quantity)) {
  (width, depth) = (side_of(block, :across), side_of(block, :down))
  visit(:multiply, [width, depth], :area(block))
  visit(:divide, [:area(block), width], depth)
  visit(:divide, [:area(block), depth], width)
}

fn sums(first: Quantity, second: Quantity, whole: Quantity, visit: fn(Rule, [Quantity], Quantity)) {
  visit(:add, [first, second], whole)
  visit(:subtract, [whole, first], second)
  visit(:subtract, [whole, second], first)
}

fn length(axis: Axis, from: Size, to: Size) -> Quantity { :length(axis, Span { from, to }) }

// Two lengths that meet at a wall add up.
fn shared_walls(axis: Axis, wall_count: Size, visit: fn(Rule, [Quantity], Quantity)) {
  for to in 0..wall_count {
    for middle in 0..to {
      for from in 0..middle {
        sums(length(axis, from, middle), length(axis, middle, to), length(axis, from, to), visit)
      }
    }
  }
}

// Two blocks in a row along the axis make a larger one, if they touch.
fn combined(along: Axis, first: Rect, second: Rect, visit: fn(Rule, [Quantity], Quantity)) {
  if first.side(along).to != second.side(along).from { return }
  both = first.with_side(along, Span { from: first.side(along).from, to: second.side(along).to })
  sums(:area(first), :area(second), :area(both), visit)
}

// The areas of two blocks in a row along the axis are in the ratio of their lengths, and so are the
// areas of any other two blocks that run alongside them.
fn proportions(
  along: Axis,
  first: Rect,
  second: Rect,
  alongside: [Rect],
  usable: Set<Rect>,
  visit: fn(Rule, [Quantity], Quantity),
) {
  (a, b) = (Quantity.area(first), Quantity.area(second))
  (a_side, b_side) = (side_of(first, along), side_of(second, along))
  visit(:scale, [a, b, a_side], b_side)
  visit(:scale, [a_side, b_side, a], b)
  for third in alongside {
    fourth = third.with_side(along, second.side(along))
    if usable.has(fourth) { visit(:scale, [a, b, :area(third)], :area(fourth)) }
  }
}
