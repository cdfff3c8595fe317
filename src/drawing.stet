// Draws the floor plan with its measurements.
import markup
import ./arrows { Arrow }
import ./chain { Step }
import ./facts { Quantity }
import ./plan { Axis, Rect }
import ./riddle { Riddle }
import ./svg { Colour, Font, Point }
import ./wording

// A picture that lies between the origin and `size`.
pub data Figure { size: Point, content: Html }

// How far a label can stick out beyond its arrow's line.
const overhang = 22

pub fn point(axis: Axis, along: Int, level: Int) -> Point {
  if axis is :across { Point { x: along, y: level } } else { Point { x: level, y: along } }
}

pub fn block(placed: Rect, fill: Colour?, border: Int) -> Html {
  corner = Point { x: placed.x.from, y: placed.y.from }
  svg.box(corner, Point { x: placed.x.length(), y: placed.y.length() }, fill, border)
}

// A step's number, in a disc.
pub fn badge(centre: Point, step_index: Size) -> Html {
  number = svg.text(centre, "{step_index + 1}", Font { size: 11, colour: :paper, is_bold: true })
  Html.join([svg.disc(centre, 9, :found), number])
}

fn step_finding(steps: [Step], quantity: Quantity) -> Size? {
  steps.find_where(step => step.found.quantity == quantity)
}

// Draws the clues, and fills in the lengths and room areas that `steps` find.
pub fn floor_plan(made: Riddle, steps: [Step]) -> Figure {
  given = arrows.arrange(made.drawn, made.puzzle.clues)
  lengths = arrows.arrange(made.drawn, steps.map(step => step.found), given)
  house = made.drawn.place(made.drawn.outline())
  var parts = made.drawn.rooms.map(room => labelled_room(made, room, lengths, steps))
  parts.push(block(house, none, 5))
  for arrow in lengths { parts.push(labelled_arrow(arrow, steps)) }

  var corners: List<Point> = [Point { x: 0, y: 0 }, Point { x: house.x.to, y: house.y.to }]
  for arrow in lengths { corners.push(point(arrow.axis, arrow.label.to, arrow.level)) }
  framed(Html.join(parts), corners)
}

fn framed(content: Html, corners: [Point]) -> Figure {
  xs = corners.map(corner => corner.x).sorted()
  ys = corners.map(corner => corner.y).sorted()
  origin = Point { x: overhang - xs[0], y: overhang - ys[0] }
  size = Point {
    x: origin.x + xs[xs.size - 1] + overhang,
    y: origin.y + ys[ys.size - 1] + overhang,
  }

  Figure { size, content: svg.moved(origin, content) }
}

fn labelled_room(made: Riddle, room: Rect, lengths: [Arrow], steps: [Step]) -> Html {
  placed = made.drawn.place(room)
  var x = (placed.x.from + placed.x.to) / 2, y = (placed.y.from + placed.y.to) / 2
  for arrow in lengths {
    if arrow.place != :inside(room) { continue }
    if arrow.axis is :across { y += 5 } else { x += 20 }
  }

  is_unknown = made.puzzle.answer().quantity == :area(room)
  var picture = block(placed, if is_unknown { :unknown } else { :floor }, 2)
  picture.add(svg.text(Point { x, y: y - 14 }, made.name_of(room), Font {
    size: 12,
    colour: :grey,
  }))

  if made.puzzle.clues.first_where(clue => clue.quantity == :area(room)) is some(area) {
    picture.add(svg.text(Point { x, y: y + 8 }, wording.amount(area), Font { size: 19 }))
  } else if step_finding(steps, :area(room)) is some(index) {
    font = Font { size: 19, colour: :found, is_bold: true }
    picture.add(svg.text(Point { x, y: y + 8 }, wording.amount(steps[index].found), font))
    picture.add(badge(Point { x, y: y + 28 }, index))
  } else if is_unknown {
    picture.add(svg.text(Point { x, y: y + 11 }, "?", Font { size: 28, is_bold: true }))
  }

  picture
}

fn labelled_arrow(arrow: Arrow, steps: [Step]) -> Html {
  (axis, level) = (arrow.axis, arrow.level)
  middle = (arrow.label.from + arrow.label.to) / 2
  amount = wording.amount(arrow.fact)
  if step_finding(steps, arrow.fact.quantity) is some(index) {
    font = Font { size: 16, colour: :found, is_bold: true }
    return Html.join([
      arrow_lines(arrow, :found, clearance: arrow.label.length() / 2 - 2),
      badge(point(axis, arrow.label.from + 14, level), index),
      svg.text(point(axis, middle + 10, level), amount, font),
    ])
  }

  Html.join([
    arrow_lines(arrow, :ink, clearance: if axis is :across { 22 } else { 12 }),
    svg.text(point(axis, middle, level), amount, Font { size: 16 }),
  ])
}

// Draws the two halves of an arrow, which stop `clearance` short of the middle of its label.
fn arrow_lines(arrow: Arrow, colour: Colour, clearance: Int) -> Html {
  (axis, level, ends) = (arrow.axis, arrow.level, arrow.ends)
  gap = if ends.contains(arrow.label) { clearance } else { 0 }
  var parts = List<Html>()
  for (tip, inward, wall) in [(ends.from, 1, arrow.walls.0), (ends.to, -1, arrow.walls.1)] {
    at = point(axis, tip, level)
    barb = tip + 8 * inward
    parts.push(svg.line([point(axis, barb, level - 4), at, point(axis, barb, level + 4)], colour))
    parts.push(svg.line([at, point(axis, (ends.from + ends.to) / 2 - gap * inward, level)], colour))
    if wall != level {
      parts.push(svg.line([point(axis, tip, wall), at], :grey, is_dotted: true))
    }
  }

  Html.join(parts)
}
