// Lists the steps that an arrangement of rooms allows, before any numbers are known.
import ./chain { Rule }
import ./facts { Quantity, side_of }
import ./plan { Axis, Rect, Span }

pub data Inference { rule: Rule, inputs: List<Quantity>, output: Quantity }

pub fn all(rooms: [Rect]) -> List<Inference> {
  blocks = plan.blocks(rooms)
  var found = blocks.flat_map(block => products(block))
  for axis in Axis.all {
    found += shared_walls(axis, plan.wall_positions(rooms, axis).size)
    for first in blocks {
      for second in blocks {
        if first.side(axis) != second.side(axis) or not is_easy_to_compare(first, second) {
          continue
        }

        found += combined(axis.other(), first, second)
        found += proportions(axis.other(), first, second, blocks)
      }
    }
  }

  found
}

// Two blocks that are apart, or a part and its whole.
fn is_easy_to_compare(a: Rect, b: Rect) -> Bool {
  a != b and (not a.overlaps(b) or a.contains(b) or b.contains(a))
}

fn products(block: Rect) -> List<Inference> {
  (width, depth) = (side_of(block, :across), side_of(block, :down))
  [
    Inference { rule: :multiply, inputs: [width, depth], output: :area(block) },
    Inference { rule: :divide, inputs: [:area(block), width], output: depth },
    Inference { rule: :divide, inputs: [:area(block), depth], output: width },
  ]
}

fn sums(first: Quantity, second: Quantity, whole: Quantity) -> List<Inference> {
  [
    Inference { rule: :add, inputs: [first, second], output: whole },
    Inference { rule: :subtract, inputs: [whole, first], output: second },
    Inference { rule: :subtract, inputs: [whole, second], output: first },
  ]
}

fn length(axis: Axis, from: Size, to: Size) -> Quantity { :length(axis, Span { from, to }) }

// Two lengths that meet at a wall add up.
fn shared_walls(axis: Axis, wall_count: Size) -> List<Inference> {
  var found = List<Inference>()
  for to in 0..wall_count {
    for middle in 0..to {
      for from in 0..middle {
        found += sums(length(axis, from, middle), length(axis, middle, to), length(axis, from, to))
      }
    }
  }

  found
}

// Two blocks in a row along the axis make a larger one, if they touch.
fn combined(along: Axis, first: Rect, second: Rect) -> List<Inference> {
  if first.side(along).to != second.side(along).from { return [] }
  both = first.with_side(along, Span { from: first.side(along).from, to: second.side(along).to })
  sums(:area(first), :area(second), :area(both))
}

// The areas of two blocks in a row along the axis are in the ratio of their lengths, and so are the
// areas of any other two blocks that run alongside them.
fn proportions(along: Axis, first: Rect, second: Rect, blocks: [Rect]) -> List<Inference> {
  (a, b) = (Quantity.area(first), Quantity.area(second))
  (a_side, b_side) = (side_of(first, along), side_of(second, along))
  var found: List<Inference> = [
    Inference { rule: :scale, inputs: [a, b, a_side], output: b_side },
    Inference { rule: :scale, inputs: [a_side, b_side, a], output: b },
  ]
  for third in blocks {
    fourth = third.with_side(along, second.side(along))
    if third.side(along) == first.side(along) and not third.overlaps(first) and blocks.has(fourth) {
      found.push(Inference { rule: :scale, inputs: [a, b, :area(third)], output: :area(fourth) })
    }
  }

  found
}
