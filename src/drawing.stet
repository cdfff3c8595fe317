// Draws the floor plan with its measurements.
import markup
import ./arrows { Arrow }
import ./chain { Step }
import ./facts { Quantity }
import ./plan { Axis, Rect }
import ./riddle { Riddle }
import ./svg { Border, Colour, Font, Point }
import ./wording

// A picture that lies between the origin and `size`.
pub data Figure { size: Point, content: Html }

// How far a label can stick out beyond its arrow's line.
const overhang = 22

// The size of a plan's smallest letters. It's raised for a plan that will be scaled down, as far as
// the smallest room has space for.
pub type Lettering = Int where usual_lettering <= it <= largest_lettering

pub const usual_lettering = 11
pub const largest_lettering = 16

pub const badge_radius = 9

const name_size = 12
const area_font = Font { size: 19 }
const length_font = Font { size: 16 }
const question_font = Font { size: 28, is_bold: true }

// How far each of a room's labels is below the middle of the room.
table RoomLine | drop: Int {
  room_name    | -14
  area         | 8
  question     | 11
  badge        | 28
}

// A room's labels move right to clear a depth's arrow inside it, and down to clear a width's.
const clear_of_arrows = Point { x: 20, y: 5 }

// On a found length's arrow, the badge's centre is this far into the label, and the amount moves
// along to make way for it.
const badge_inset = 14
const amount_shift = 10

// An arrow's line stops this far from the middle of a given length, along either axis. It runs a
// little way into the label of a found one.
const clear_of_clue = Point { x: 22, y: 12 }
const into_found_label = 2

// How far an arrowhead's barbs go back from its tip, and out to each side.
const barb_length = 8
const barb_spread = 4

// How much a badge's radius grows to hold its number.
fn growth(lettering: Lettering) -> Int { (lettering - usual_lettering).ceil_div(2) }

// Words or a badge. Dotted lines stay `reach` away from its centre.
data Label { centre: Point, reach: Point, content: Html }

pub fn point(axis: Axis, along: Int, level: Int) -> Point {
  if axis is :across { Point { x: along, y: level } } else { Point { x: level, y: along } }
}

fn coordinate(axis: Axis, at: Point) -> Int {
  if axis is :across { at.x } else { at.y }
}

pub fn block(placed: Rect, fill: Colour?, border: Border) -> Html {
  corner = Point { x: placed.x.from, y: placed.y.from }
  svg.box(corner, Point { x: placed.x.length(), y: placed.y.length() }, fill, border)
}

// A step's number, in a disc.
pub fn badge(centre: Point, step_index: Size, lettering: Lettering = usual_lettering) -> Html {
  font = Font { size: lettering, colour: :paper, is_bold: true }
  number = svg.text(centre, "{step_index + 1}", font)
  Html.join([svg.disc(centre, badge_radius + growth(lettering), :found), number])
}

fn badge_label(centre: Point, step_index: Size, lettering: Lettering) -> Label {
  reach = badge_radius + growth(lettering) + 2
  content = badge(centre, step_index, lettering)
  Label { centre, reach: Point { x: reach, y: reach }, content }
}

// A letter is about six tenths as wide as its font's size.
fn text_label(centre: Point, words: Str, font: Font) -> Label {
  reach = Point { x: words.char_count() * font.size * 3 / 10 + 2, y: font.size / 2 + 2 }
  Label { centre, reach, content: svg.text(centre, words, font) }
}

fn as_found(font: Font) -> Font { Font { ..font, colour: :found, is_bold: true } }

fn step_finding(steps: [Step], quantity: Quantity) -> Size? {
  steps.find_where(step => step.found.quantity == quantity)
}

// Draws the clues, and fills in the lengths and room areas that `steps` find.
pub fn floor_plan(made: Riddle, steps: [Step], lettering: Lettering = usual_lettering) -> Figure {
  given = arrows.arrange(made.drawn, made.puzzle.clues)
  lengths = arrows.arrange(made.drawn, steps.map(step => step.found), given)
  house = made.drawn.place(made.drawn.outline())
  var parts = List<Html>()
  labels_by_arrow = lengths.map(arrow => arrow_labels(arrow, steps, lettering))
  var labels = labels_by_arrow.flat_map(own => own)
  for room in made.drawn.rooms {
    is_unknown = made.puzzle.answer().quantity == :area(room)
    parts.push(block(made.drawn.place(room), if is_unknown { :unknown } else { :floor }, :room))
    for label in room_labels(made, room, lengths, steps, lettering) {
      parts.push(label.content)
      labels.push(label)
    }
  }

  parts.push(block(house, none, :house))
  for at, arrow in lengths {
    is_found = step_finding(steps, arrow.fact.quantity) is not none
    parts.push(arrow_lines(arrow, is_found, labels))
    parts += labels_by_arrow[at].map(label => label.content)
  }

  var corners: List<Point> = [Point { x: 0, y: 0 }, Point { x: house.x.to, y: house.y.to }]
  for arrow in lengths { corners.push(point(arrow.axis, arrow.label.to, arrow.level)) }
  framed(Html.join(parts), corners)
}

fn framed(content: Html, corners: [Point]) -> Figure {
  xs = corners.map(corner => corner.x).sorted()
  ys = corners.map(corner => corner.y).sorted()
  origin = Point { x: overhang - xs[0], y: overhang - ys[0] }
  size = Point {
    x: origin.x + xs[xs.size - 1] + overhang,
    y: origin.y + ys[ys.size - 1] + overhang,
  }

  Figure { size, content: svg.moved(origin, content) }
}

fn room_labels(
  made: Riddle,
  room: Rect,
  lengths: [Arrow],
  steps: [Step],
  lettering: Lettering,
) -> List<Label> {
  placed = made.drawn.place(room)
  var middle = Point { x: (placed.x.from + placed.x.to) / 2, y: (placed.y.from + placed.y.to) / 2 }
  for arrow in lengths {
    if arrow.place != :inside(room) { continue }
    if arrow.axis is :across {
      middle.y += clear_of_arrows.y
    } else {
      middle.x += clear_of_arrows.x
    }
  }

  name_font = Font { size: max(name_size, lettering), colour: :grey }
  var labels: List<Label> = [text_label(on_line(middle, :room_name), made.name_of(room), name_font)]
  if made.puzzle.clues.first_where(clue => clue.quantity == :area(room)) is some(area) {
    labels.push(text_label(on_line(middle, :area), wording.amount(area), area_font))
  } else if step_finding(steps, :area(room)) is some(index) {
    amount = wording.amount(steps[index].found)
    labels.push(text_label(on_line(middle, :area), amount, as_found(area_font)))
    labels.push(badge_label(on_line(middle, :badge, lower_by: growth(lettering)), index, lettering))
  } else if made.puzzle.answer().quantity == :area(room) {
    labels.push(text_label(on_line(middle, :question), "?", question_font))
  }

  labels
}

fn on_line(middle: Point, line: RoomLine, lower_by: Int = 0) -> Point {
  Point { x: middle.x, y: middle.y + line.drop + lower_by }
}

fn arrow_labels(arrow: Arrow, steps: [Step], lettering: Lettering) -> List<Label> {
  (axis, level) = (arrow.axis, arrow.level)
  middle = (arrow.label.from + arrow.label.to) / 2
  amount = wording.amount(arrow.fact)
  index = step_finding(steps, arrow.fact.quantity)
    else return [text_label(point(axis, middle, level), amount, length_font)]
  badge_at = point(axis, arrow.label.from + badge_inset + growth(lettering) / 2, level)
  amount_at = point(axis, middle + amount_shift + growth(lettering), level)
  [badge_label(badge_at, index, lettering), text_label(amount_at, amount, as_found(length_font))]
}

// Draws the two halves of an arrow, which stop short of its label.
fn arrow_lines(arrow: Arrow, is_found: Bool, labels: [Label]) -> Html {
  (axis, level, ends) = (arrow.axis, arrow.level, arrow.ends)
  colour: Colour = if is_found { :found } else { :ink }
  clearance = if is_found {
    arrow.label.length() / 2 - into_found_label
  } else {
    coordinate(axis, clear_of_clue)
  }

  gap = if ends.contains(arrow.label) { clearance } else { 0 }
  var parts = List<Html>()
  for (tip, inward, wall) in [(ends.from, 1, arrow.walls.0), (ends.to, -1, arrow.walls.1)] {
    at = point(axis, tip, level)
    barb = tip + barb_length * inward
    head = [point(axis, barb, level - barb_spread), at, point(axis, barb, level + barb_spread)]
    parts.push(svg.line(head, colour))
    parts.push(svg.line([at, point(axis, (ends.from + ends.to) / 2 - gap * inward, level)], colour))
    parts.push(guide(axis, tip, min(wall, level), max(wall, level), labels))
  }

  Html.join(parts)
}

// Draws a dotted line between two levels, with a gap for each label that's in its way.
fn guide(axis: Axis, along: Int, from: Int, to: Int, labels: [Label]) -> Html {
  gaps = labels
    .filter(label => (coordinate(axis, label.centre) - along).abs() < coordinate(axis, label.reach))
    .map(label => {
      (level, reach) =
        (coordinate(axis.other(), label.centre), coordinate(axis.other(), label.reach))
      (min(level - reach, to), level + reach)
    })

  var pieces = List<Html>(), start = from
  for (stop, restart) in gaps.sorted() + [(to, to)] {
    if start < stop {
      ends = [point(axis, along, start), point(axis, along, stop)]
      pieces.push(svg.line(ends, :grey, is_dotted: true))
    }

    start = max(start, restart)
  }

  Html.join(pieces)
}
