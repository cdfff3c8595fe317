// Looks at a saved sheet as a reader would, by where its shapes are on the page. It shares no code
// with the modules that draw.
import ./facts { Fact, Quantity }
import ./plan { Axis, Plan, Rect, Span, rect }

// `groups` numbers the groups that the shape is in, from the outermost. `points` are on the page:
// a box's corners, a line's points, or the middle of a disc or of some letters.
pub data Shape {
  tag: Text,
  source: Text,
  words: Text,
  groups: List<Size>,
  points: List<(Int, Int)>,
}

fn number(text: Str) -> Int { text.to_int() else panic("not a number: {text}") }

pub fn attribute(source: Str, name: Str) -> Str {
  (source.cut_text(" {name}=\"").1 else "").cut('"').0
}

pub fn Shape.has(self, name: Str, value: Str) -> Bool { attribute(@source, name) == value }

fn points_of(tag: Str, source: Str) -> List<(Int, Int)> {
  names: List<Text> = match tag {
    "rect" => ["x", "y", "width", "height"]
    "text" => ["x", "y", "font-size"]
    "circle" => ["cx", "cy"]
    else => []
  }

  match names.map(name => number(attribute(source, name))) {
    [x, y, width, height] => [(x, y), (x + width, y + height)]
    [x, baseline, size] => [(x, baseline - size * 36 / 100)]
    [x, y] => [(x, y)]
    else => attribute(source, "points").words().map(pair => coordinates(pair, ","))
  }
}

fn coordinates(text: Str, separator: Str) -> (Int, Int) {
  (x, y) = text.cut_text(separator)
  (number(x), number(y else ""))
}

// Every shape has to be on the page, and every group has to be closed.
pub fn shapes(sheet: Str) -> List<Shape> {
  (width, height) = coordinates(attribute(sheet, "viewBox").trim_prefix("0 0 "), " ")
  var found = List<Shape>(), groups = List<Size>(), moves = List<(Int, Int)>()
  for at, element in sheet.split('<').list() {
    (source, content) = element.cut('>')
    tag = source.cut(' ').0
    if tag == "g" {
      groups.push(at)
      moves.push(
        coordinates(attribute(source, "transform").trim_prefix("translate(").trim_suffix(")"), " ")
      )
    } else if tag == "/g" {
      expect groups.pop() is not none and moves.pop() is not none
    }

    points =
      points_of(tag, source).map(((x, y)) => (x + moves.sum(by => by.0), y + moves.sum(by => by.1)))
    expect points.all(((x, y)) => 0 <= x <= width and 0 <= y <= height)
    if not points.is_empty() {
      letters = (content else "").trim().replace("&#39;", "'")
      found.push(Shape { tag, source, words: letters, groups, points })
    }
  }

  expect groups.is_empty()
  found
}

// What a box shows goes by the width of its border.
pub table BoxKind | border: Str {
  tint            | "0"
  diagram_room    | "1"
  room            | "2"
  house           | "5"
}

pub fn Shape.is_box(self, kind: BoxKind) -> Bool {
  @tag == "rect" and @has("stroke-width", kind.border)
}

// The shapes in the same group as this one, or in groups inside that.
pub fn Shape.group(self, page: [Shape]) -> List<Shape> {
  page.filter(shape => shape.groups.first_items(@groups.size) == @groups)
}

// The words of each label among these shapes, in order.
pub fn words_in(page: [Shape]) -> List<Text> {
  page.filter(shape => shape.tag == "text").map(shape => shape.words)
}

pub fn words(sheet: Str) -> List<Text> { words_in(shapes(sheet)) }

// The box around some points. Unlike a Rect, it can be as thin as a line.
data Edges { left: Int, top: Int, right: Int, bottom: Int }

fn edges_of(points: [(Int, Int)]) -> Edges {
  xs = points.map(point => point.0).sorted()
  ys = points.map(point => point.1).sorted()
  Edges { left: xs[0], top: ys[0], right: xs[xs.size - 1], bottom: ys[ys.size - 1] }
}

pub fn box_around(points: [(Int, Int)]) -> Rect {
  Edges { left, top, right, bottom } = edges_of(points)
  rect(left, top, right, bottom)
}

pub fn Shape.bounds(self) -> Rect { box_around(@points) }

fn along(axis: Axis, point: (Int, Int)) -> Int {
  if axis is :across { point.0 } else { point.1 }
}

// Turns two positions on the page into wall numbers.
pub fn between(seen: Plan, axis: Axis, from: Int, to: Int) -> Span {
  walls = seen.walls(axis)
  Span { from: walls.find(from) else panic("no wall"), to: walls.find(to) else panic("no wall") }
}

fn is_inside(placed: Rect, shape: Shape) -> Bool {
  (x, y) = shape.points[0]
  placed.x.from < x < placed.x.to and placed.y.from < y < placed.y.to
}

// A value on the large plan, and the step number that's beside it.
pub data Mark { fact: Fact, step: Int? }
pub data View { seen: Plan, names: List<Text>, marks: List<Mark>, asked: List<Quantity> }

pub fn large_plan(page: [Shape]) -> List<Shape> {
  (page.first_where(shape => shape.is_box(:house)) else panic("no outer wall")).group(page)
}

// Accounts for every word and number on the large plan.
pub fn view(sheet: Str) -> View {
  parts = large_plan(shapes(sheet))
  seen = Plan(parts.filter(shape => shape.is_box(:room)).map(shape => shape.bounds()))
  var result = View { seen, names: [], marks: [], asked: [] }

  // Each arrow's two heads are drawn just before its labels, and after all the rooms.
  heads = List.filled_by(parts.size, at => at).filter(at => parts[at].points.size == 3)
  in_rooms = parts[..heads.first() else parts.size].filter(shape => shape.tag == "text")
  for room in seen.rooms {
    labels = in_rooms.filter(label => is_inside(seen.place(room), label))
    result.names.push(labels[0].words)
    match labels[1..].map(label => label.words) {
      [] => {}
      ["?"] => result.asked.push(:area(room))
      [amount] => result.marks.push(mark(:area(room), amount, none))
      [amount, step] => result.marks.push(mark(:area(room), amount, number(step)))
      else => panic("a room has too many labels")
    }
  }

  expect in_rooms.all(label => seen.rooms.any(room => is_inside(seen.place(room), label)))
  for at in 0..heads.size by 2 {
    result.marks.push(read_arrow(seen, parts[heads[at]..heads.get(at + 2) else parts.size], parts))
  }

  result
}

fn mark(quantity: Quantity, amount: Str, step: Int?) -> Mark {
  digits =
    amount.strip_suffix(if quantity is :area(_) { " m²" } else { " m" }) else panic("wrong unit")
  Mark { fact: Fact { quantity, value: number(digits) }, step }
}

// Follows the dots from an arrow's tip to their other end. They may only break at a label.
fn end_of_dots(axis: Axis, tip: (Int, Int), parts: [Shape], whole_plan: [Shape]) -> (Int, Int) {
  ends = parts
    .filter(line => line.has("stroke-dasharray", "2 3"))
    .filter(line => line.points.all(end => along(axis, end) == along(axis, tip)))
    .flat_map(line => line.points)
    .sorted()
  if ends.is_empty() { return tip }
  for at in 1..ends.size - 1 by 2 {
    for (x, y) in ends[at..at + 2] {
      nearby = rect(x - 12, y - 12, x + 12, y + 12)
      expect whole_plan.any(
        label => (label.tag == "text" or label.tag == "circle") and label.ink().overlaps(nearby)
      )
    }
  }

  (first, last) = (ends[0], ends[ends.size - 1])
  expect tip == first or tip == last
  if tip == first { last } else { first }
}

fn read_arrow(seen: Plan, parts: [Shape], whole_plan: [Shape]) -> Mark {
  tips = parts.filter(shape => shape.points.size == 3).map(head => head.points[1])
  axis: Axis = if tips[0].1 == tips[1].1 { :across } else { :down }
  (from, to, level) = (along(axis, tips[0]), along(axis, tips[1]), along(axis.other(), tips[0]))

  // Each tip is on a wall, or a dotted line joins it to one.
  for tip in tips {
    start = end_of_dots(axis, tip, parts, whole_plan)
    expect seen.rooms.any(room => {
      (side, wall) = (seen.place(room).side(axis), seen.place(room).side(axis.other()))
      side.has_end(along(axis, tip)) and wall.from <= along(axis.other(), start) <= wall.to
    })
  }

  // The labels are on the arrow, or just past the end of one that's too short for them.
  labels = parts.filter(shape => shape.tag == "text")
  for label in labels {
    expect along(axis.other(), label.points[0]) == level
    expect from < along(axis, label.points[0]) < if to - from < 100 { to + 60 } else { to }
  }

  length = Quantity.length(axis, between(seen, axis, from, to))
  match labels.map(label => label.words) {
    [amount] => mark(length, amount, none)
    [step, amount] => mark(length, amount, number(step))
    else => panic("an arrow has the wrong labels")
  }
}

// About how wide a letter is in Helvetica, in hundredths of the font's size.
table letter_width(letter: Char) -> Int {
  ' ' or '.' or ',' or ':' or 'i' or 'l' or 't' or 'f' => 28
  'r' or '²' or '-' or '(' or ')' => 34
  'm' or 'M' or 'W'               => 88
  'w' or 'A'..='Z'                => 72
  else                            => 56
}

// The box around a disc or some words.
pub fn Shape.ink(self) -> Rect {
  (x, y) = @points[0]
  if @tag == "circle" {
    radius = number(attribute(@source, "r"))
    return rect(x - radius, y - radius, x + radius, y + radius)
  }

  size = number(attribute(@source, "font-size"))
  weight = if @has("font-weight", "bold") { 106 } else { 100 }
  width = @words.char_list().sum(letter => letter_width(letter)) * size * weight / 10_000
  left = match attribute(@source, "text-anchor") {
    "start" => x
    "end" => x - width
    else => x - width / 2
  }

  rect(left, y - size * 2 / 5, left + width, y + size * 2 / 5)
}

// Whether a line, or the border of a box, runs through a label's ink.
pub fn Shape.crosses(self, ink: Rect) -> Bool {
  if @tag == "rect" {
    return @bounds().overlaps(ink) and not @bounds().contains(ink)
  }

  Edges { left, top, right, bottom } = edges_of(@points)
  ink.x.from < right and left < ink.x.to and ink.y.from < bottom and top < ink.y.to
}

pub fn smallest_font(sheet: Str) -> Int {
  labels = shapes(sheet).filter(shape => shape.tag == "text")
  labels.map(label => number(attribute(label.source, "font-size"))).min() else panic("no words")
}

// Every label is on the page, in another colour than its ground, and nothing else runs over it.
pub fn expect_legible(sheet: Str) {
  page = shapes(sheet)
  var inked = List<Rect>()
  for at, label in page {
    if label.tag != "text" and label.tag != "circle" { continue }
    ink = label.ink()
    is_on_disc = label.tag == "text" and page[at - 1].tag == "circle"
    ground = if is_on_disc {
      at - 1
    } else {
      page.find_last_where(
        box => box.tag == "rect" and not box.has("fill", "none") and box.bounds().contains(ink)
      ) else panic("{label.words} runs off the page")
    }

    expect ground < at and not page[ground].has("fill", attribute(label.source, "fill"))
    if is_on_disc { continue }
    expect not page.any(
      shape => (shape.tag == "rect" or shape.tag == "polyline") and shape.crosses(ink)
    )
    expect not inked.any(other => other.overlaps(ink))
    inked.push(ink)
  }
}
