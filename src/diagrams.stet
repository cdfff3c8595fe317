// Draws the small plan beside each step of the key. What the step uses is blue, and what it finds
// is orange.
import markup
import ./chain { Step }
import ./drawing { Figure, point }
import ./plan { Axis, Plan, Positions, Rect, Span }
import ./riddle { Riddle }
import ./square
import ./svg { Colour, Font, Point }
import ./facts

// The space for lengths on each side of the house.
const border = Point { x: 14, y: 14 }

pub fn size(made: Riddle) -> Point {
  Point { x: 160, y: if made.is_squared { 160 } else { 124 } }
}

fn small_plan(made: Riddle) -> Plan {
  claim if made.is_squared { square.has_side(result, 132) }

  Plan {
    rooms: made.drawn.rooms,
    xs: shrunk(made.drawn.xs, size(made).x - 2 * border.x),
    ys: shrunk(made.drawn.ys, size(made).y - 2 * border.y),
  }
}

pub fn of_step(made: Riddle, step: Step) -> Html {
  small = small_plan(made)
  var picture = drawing.block(small.place(small.outline()), :floor, :fill_only)

  // Larger blocks go underneath, so that a whole doesn't hide its parts.
  for fact in step.facts().sorted_by(fact => -facts.size_on(small, fact.quantity)) {
    :area(block) = fact.quantity else continue
    tint: Colour = if fact == step.found {
      :found_tint
    } else if fact == step.inputs[0] {
      :used_tint
    } else {
      :second_tint
    }

    picture.add(drawing.block(small.place(block), tint, :fill_only))
  }

  for room in small.rooms {
    picture.add(drawing.block(small.place(room), none, :small_room))
  }

  if step.found.quantity is :area(block) { picture.add(outline(small.place(block))) }

  var bars = List<Bar>()
  for fact in step.facts() {
    :length(axis, span) = fact.quantity else continue
    bar = place_bar(small, step, axis, span, bars)
    picture.add(draw_bar(small, bar, if fact == step.found { :found } else { :used }))
    bars.push(bar)
  }

  svg.moved(border, picture)
}

// Each wall keeps four pixels to itself, so that rounding can't bring two of them into line.
fn shrunk(walls: [Size], length: Int) -> Positions {
  last = walls.size - 1
  List.filled_by(walls.size, wall => 4 * wall + walls[wall] * (length - 4 * last) / walls[last])
}

fn outline(placed: Rect) -> Html {
  (x, y) = (placed.x, placed.y)
  corners = [(x.from, y.from), (x.to, y.from), (x.to, y.to), (x.from, y.to), (x.from, y.from)]
  svg.line(corners.map(corner => Point { x: corner.0, y: corner.1 }), :found, 2)
}

data Bar { axis: Axis, span: Span, level: Int }

// A length runs through the middle of the block that it belongs to. In a step that has no blocks,
// the lengths are stacked in the margin.
fn place_bar(small: Plan, step: Step, axis: Axis, span: Span, others: [Bar]) -> Bar {
  var level = -5
  for fact in step.facts() {
    if fact.quantity is :area(block) and block.side(axis) == span {
      side = small.place(block).side(axis.other())
      level = (side.from + side.to) / 2
    }
  }

  is_taken =
    others.any(other => other.axis == axis and other.level == level and other.span.overlaps(span))
  Bar { axis, span, level: if is_taken { level - 6 } else { level } }
}

// The tests know a bar by its width of 3.
fn draw_bar(small: Plan, bar: Bar, colour: Colour) -> Html {
  (axis, walls) = (bar.axis, small.walls(bar.axis))
  ends = [walls[bar.span.from] + 1, walls[bar.span.to] - 1]
  var picture = svg.line(ends.map(end => point(axis, end, bar.level)), colour, 3)
  if bar.level >= 0 { return picture }

  for wall in [bar.span.from, bar.span.to] {
    levels = [bar.level, small.wall_extent(axis, wall).from]
    picture.add(
      svg.line(levels.map(level => point(axis, walls[wall], level)), :grey, is_dotted: true)
    )
  }

  picture
}
