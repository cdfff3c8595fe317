// Draws the floor plan with its measurements.
import markup
import ./arrows { Arrow }
import ./chain { Step }
import ./facts { Quantity }
import ./plan { Axis, Rect }
import ./riddle { Riddle }
import ./svg { Colour, Font, Point }
import ./wording

// A picture that lies between the origin and `size`.
pub data Figure { size: Point, content: Html }

// How far a label can stick out beyond its arrow's line.
const overhang = 22

// The size of a plan's smallest letters. It's raised for a plan that will be scaled down, as far as
// the smallest room has space for.
pub type Lettering = Int where usual_lettering <= it <= largest_lettering

pub const usual_lettering = 11
pub const largest_lettering = 16

const badge_radius = 9

// How much a badge's radius grows to hold its number.
fn growth(lettering: Lettering) -> Int { (lettering - usual_lettering).ceil_div(2) }

// Words or a badge. Dotted lines stay `reach` away from its centre.
data Label { centre: Point, reach: Point, content: Html }

pub fn point(axis: Axis, along: Int, level: Int) -> Point {
  if axis is :across { Point { x: along, y: level } } else { Point { x: level, y: along } }
}

fn coordinate(axis: Axis, at: Point) -> Int {
  if axis is :across { at.x } else { at.y }
}

pub fn block(placed: Rect, fill: Colour?, border: Int) -> Html {
  corner = Point { x: placed.x.from, y: placed.y.from }
  svg.box(corner, Point { x: placed.x.length(), y: placed.y.length() }, fill, border)
}

// A step's number, in a disc.
pub fn badge(centre: Point, step_index: Size, lettering: Lettering = usual_lettering) -> Html {
  font = Font { size: lettering, colour: :paper, is_bold: true }
  number = svg.text(centre, "{step_index + 1}", font)
  Html.join([svg.disc(centre, badge_radius + growth(lettering), :found), number])
}

fn badge_label(centre: Point, step_index: Size, lettering: Lettering) -> Label {
  reach = badge_radius + growth(lettering) + 2
  content = badge(centre, step_index, lettering)
  Label { centre, reach: Point { x: reach, y: reach }, content }
}

// A letter is about six tenths as wide as its font's size.
fn text_label(centre: Point, words: Str, font: Font) -> Label {
  reach = Point { x: words.char_count() * font.size * 3 / 10 + 2, y: font.size / 2 + 2 }
  Label { centre, reach, content: svg.text(centre, words, font) }
}

fn step_finding(steps: [Step], quantity: Quantity) -> Size? {
  steps.find_where(step => step.found.quantity == quantity)
}

// Draws the clues, and fills in the lengths and room areas that `steps` find.
pub fn floor_plan(made: Riddle, steps: [Step], lettering: Lettering = usual_lettering) -> Figure {
  given = arrows.arrange(made.drawn, made.puzzle.clues)
  lengths = arrows.arrange(made.drawn, steps.map(step => step.found), given)
  house = made.drawn.place(made.drawn.outline())
  var parts = List<Html>()
  var labels = lengths.flat_map(arrow => arrow_labels(arrow, steps, lettering))
  for room in made.drawn.rooms {
    is_unknown = made.puzzle.answer().quantity == :area(room)
    parts.push(block(made.drawn.place(room), if is_unknown { :unknown } else { :floor }, 2))
    for label in room_labels(made, room, lengths, steps, lettering) {
      parts.push(label.content)
      labels.push(label)
    }
  }

  parts.push(block(house, none, 5))
  for arrow in lengths {
    is_found = step_finding(steps, arrow.fact.quantity) is not none
    parts.push(arrow_lines(arrow, is_found, labels))
    parts += arrow_labels(arrow, steps, lettering).map(label => label.content)
  }

  var corners: List<Point> = [Point { x: 0, y: 0 }, Point { x: house.x.to, y: house.y.to }]
  for arrow in lengths { corners.push(point(arrow.axis, arrow.label.to, arrow.level)) }
  framed(Html.join(parts), corners)
}

fn framed(content: Html, corners: [Point]) -> Figure {
  xs = corners.map(corner => corner.x).sorted()
  ys = corners.map(corner => corner.y).sorted()
  origin = Point { x: overhang - xs[0], y: overhang - ys[0] }
  size = Point {
    x: origin.x + xs[xs.size - 1] + overhang,
    y: origin.y + ys[ys.size - 1] + overhang,
  }

  Figure { size, content: svg.moved(origin, content) }
}

fn room_labels(
  made: Riddle,
  room: Rect,
  lengths: [Arrow],
  steps: [Step],
  lettering: Lettering,
) -> List<Label> {
  placed = made.drawn.place(room)
  var x = (placed.x.from + placed.x.to) / 2, y = (placed.y.from + placed.y.to) / 2
  for arrow in lengths {
    if arrow.place != :inside(room) { continue }
    if arrow.axis is :across { y += 5 } else { x += 20 }
  }

  name_font = Font { size: max(12, lettering), colour: :grey }
  var labels: List<Label> = [text_label(Point { x, y: y - 14 }, made.name_of(room), name_font)]
  if made.puzzle.clues.first_where(clue => clue.quantity == :area(room)) is some(area) {
    labels.push(text_label(Point { x, y: y + 8 }, wording.amount(area), Font { size: 19 }))
  } else if step_finding(steps, :area(room)) is some(index) {
    font = Font { size: 19, colour: :found, is_bold: true }
    labels.push(text_label(Point { x, y: y + 8 }, wording.amount(steps[index].found), font))
    labels.push(badge_label(Point { x, y: y + 28 + growth(lettering) }, index, lettering))
  } else if made.puzzle.answer().quantity == :area(room) {
    labels.push(text_label(Point { x, y: y + 11 }, "?", Font { size: 28, is_bold: true }))
  }

  labels
}

fn arrow_labels(arrow: Arrow, steps: [Step], lettering: Lettering) -> List<Label> {
  (axis, level) = (arrow.axis, arrow.level)
  middle = (arrow.label.from + arrow.label.to) / 2
  amount = wording.amount(arrow.fact)
  index = step_finding(steps, arrow.fact.quantity)
    else return [text_label(point(axis, middle, level), amount, Font { size: 16 })]
  font = Font { size: 16, colour: :found, is_bold: true }
  [
    badge_label(
      point(axis, arrow.label.from + 14 + growth(lettering) / 2, level),
      index,
      lettering,
    ),
    text_label(point(axis, middle + 10 + growth(lettering), level), amount, font),
  ]
}

// Draws the two halves of an arrow, which stop short of its label.
fn arrow_lines(arrow: Arrow, is_found: Bool, labels: [Label]) -> Html {
  (axis, level, ends) = (arrow.axis, arrow.level, arrow.ends)
  colour: Colour = if is_found { :found } else { :ink }
  clearance = if is_found {
    arrow.label.length() / 2 - 2
  } else if axis is :across {
    22
  } else {
    12
  }

  gap = if ends.contains(arrow.label) { clearance } else { 0 }
  var parts = List<Html>()
  for (tip, inward, wall) in [(ends.from, 1, arrow.walls.0), (ends.to, -1, arrow.walls.1)] {
    at = point(axis, tip, level)
    barb = tip + 8 * inward
    parts.push(svg.line([point(axis, barb, level - 4), at, point(axis, barb, level + 4)], colour))
    parts.push(svg.line([at, point(axis, (ends.from + ends.to) / 2 - gap * inward, level)], colour))
    parts.push(guide(axis, tip, min(wall, level), max(wall, level), labels))
  }

  Html.join(parts)
}

// Draws a dotted line between two levels, with a gap for each label that's in its way.
fn guide(axis: Axis, along: Int, from: Int, to: Int, labels: [Label]) -> Html {
  gaps = labels
    .filter(label => (coordinate(axis, label.centre) - along).abs() < coordinate(axis, label.reach))
    .map(label => {
      (level, reach) =
        (coordinate(axis.other(), label.centre), coordinate(axis.other(), label.reach))
      (min(level - reach, to), level + reach)
    })

  var pieces = List<Html>(), start = from
  for (stop, restart) in gaps.sorted() + [(to, to)] {
    if start < stop {
      ends = [point(axis, along, start), point(axis, along, stop)]
      pieces.push(svg.line(ends, :grey, is_dotted: true))
    }

    start = max(start, restart)
  }

  Html.join(pieces)
}
