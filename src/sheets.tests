import ./puzzle { Grade }
import ./svg { Colour }
import ./viewer { Mark }
import ./arrows
import ./cards
import ./plan { Axis, Plan, Rect }

// The words of each text element, in order.
fn labels(sheet: Str) -> List<Text> {
  sheet.lines().filter_map(line => "{try (try line.strip_suffix("</text>")).cut_last('>').1}")
}

fn measurements(sheet: Str) -> List<Text> {
  labels(sheet).filter(
    label => label.words().count() == 2 and (label.ends_with(" m") or label.ends_with(" m²"))
  )
}

test "the plan shows the clues and one question mark, and no other measurement" {
  made = riddle.make(each(Grade.all), u64(each(0..5)), draft_count: 1)
  sheet = plan_sheet(made)
  expect measurements(sheet).sorted()
    == made.puzzle.clues.map(clue => wording.amount(clue)).sorted()
  expect labels(sheet).count(label => label == "?") == 1
}

test "each room is drawn where the distortion put it, with its own name and area" {
  made = riddle.make(each(Grade.all), 5, draft_count: 1)
  for room in made.drawn.rooms {
    at = made.drawn.place(room)
    sheet = plan_sheet(made)
    (_, rest) = sheet.cut_text(
      "<rect x=\"{at.x.from}\" y=\"{at.y.from}\" width=\"{at.x.length()}\" height=\"{at.y.length()}\""
    )
    inside = labels((rest else panic("the room isn't drawn")).cut_text("<rect").0)
    var expected: List<Text> = [made.name_of(room)]
    for clue in made.puzzle.clues {
      if clue.quantity == :area(room) { expected.push("{clue.value} m²") }
    }

    if made.puzzle.answer().quantity == :area(room) { expected.push("?") }
    expect inside == expected
  }
}

test "the key fills in each length and room area that it finds, and lists the steps in order" {
  made = riddle.make(each(Grade.all), u64(each(0..5)), draft_count: 1)
  sheet = key_sheet(made)
  filled_in = made.puzzle.steps
    .map(step => step.found)
    .filter(fact => if fact.quantity is :area(block) { made.drawn.rooms.has(block) } else { true })
  expect measurements(sheet).sorted()
    == (made.puzzle.clues + filled_in).map(fact => wording.amount(fact)).sorted()

  sums = made.puzzle.steps.map(step => wording.explain(made, step).sum)
  expect labels(sheet).filter(label => sums.has(label)) == sums
}

test "each given length is written on an arrow that runs between its two walls" {
  made = riddle.make(each(Grade.all), u64(each(0..5)), draft_count: 1)
  sheet = plan_sheet(made)

  // An arrowhead is a line with three points, and two of them come just before each label.
  var tips = List<List<Int>>(), shown = List<(Text, List<List<Int>>)>()
  for line in sheet.lines() {
    if line.strip_prefix("<polyline points=\"") is some(rest)
        and rest.cut('"').0.words().list() is [_, tip, _] {
      tips.push(tip.split(',').filter_map(number => number.to_int()))
    }

    for label in measurements(line) { shown.push((label, replace(edit tips, []))) }
  }

  for clue in made.puzzle.clues {
    :length(axis, span) = clue.quantity else continue
    walls = made.drawn.walls(axis)
    expect shown.any(
      ((label, ends)) => label == "{clue.value} m"
        and ends.map(end => end[Int(axis)]) == [walls[span.from], walls[span.to]]
    )
  }
}

fn expect_plan_to_show(made: Riddle, sheet: Str, marks: [Mark]) -> viewer.View {
  shown = viewer.view(sheet)
  expect shown.seen.rooms == made.drawn.rooms and shown.names == made.names
  expect shown.seen.xs.map(x => x - shown.seen.xs[0]) == made.drawn.xs.map(x => Int(x))
  expect shown.seen.ys.map(y => y - shown.seen.ys[0]) == made.drawn.ys.map(y => Int(y))
  expect shown.marks.size == marks.size and marks.all(mark => shown.marks.has(mark))
  shown
}

fn expect_values_in_place(made: Riddle) {
  var marks = made.puzzle.clues.map(fact => Mark { fact, step: none })
  expect expect_plan_to_show(made, plan_sheet(made), marks).asked == [made.puzzle.answer().quantity]

  for at, step in made.puzzle.steps {
    if step.found.quantity is :area(block) and not made.drawn.rooms.has(block) { continue }
    marks.push(Mark { fact: step.found, step: at + 1 })
  }

  expect expect_plan_to_show(made, key_sheet(made), marks).asked == []
}

test "each value is in its room or on its arrow, with its step's number" (grade: Grade, seed: u64) {
  set_time_limit(120s)
  expect_values_in_place(riddle.make(grade, seed, draft_count: 1))
}

test "values are in place on every kind of arrow" {
  set_time_limit(480s)
  var found = List<arrows.Arrow>()
  for seed in 0..120 {
    made = riddle.make(if seed % 2 == 0 { :hard } else { :fiendish }, u64(seed), draft_count: 1)
    expect_values_in_place(made)
    found += arrows.arrange(made.drawn, made.puzzle.steps.map(step => step.found))
  }

  for axis in Axis.all {
    drawn = found.filter(arrow => arrow.axis == axis)
    expect drawn.any(arrow => arrow.place is :inside(_))
    expect drawn.any(arrow => arrow.place is :near_margin)
    expect drawn.any(arrow => arrow.place is :far_margin)
    expect drawn.any(arrow => not arrow.ends.contains(arrow.label))
  }
}

fn expect_cards_in_order(made: Riddle) {
  page = viewer.shapes(key_sheet(made))
  on_plan = viewer.large_plan(page)
  badges = page.filter(shape => shape.tag == "circle" and not on_plan.has(shape))
  expect badges.size == made.puzzle.steps.size
  for at, badge in badges.sorted_by(badge => badge.points[0]) {
    cards.expect_step(badge.group(page), made, at)
  }
}

test "the key's cards are numbered in reading order, each with its own step's words and diagram" {
  made = riddle.make(each(Grade.all), u64(each(0..10)), draft_count: 1)
  expect_cards_in_order(made)
}

test "any key's cards are whole, with no line ending in a ratio or a sum" (
  grade: Grade,
  seed: u64,
) {
  set_time_limit(120s)
  expect_cards_in_order(riddle.make(grade, seed, draft_count: 1))
}

test "the puzzle sheet has no words but its heading, its plan and its footer" {
  made = riddle.make(each(Grade.all), 3, draft_count: 1)
  page = viewer.shapes(plan_sheet(made))
  on_plan = viewer.large_plan(page)
  expect page
      .filter(shape => shape.tag == "text" and not on_plan.has(shape))
      .map(shape => shape.words)
    == [
      "The Missing Room Area",
      wording.question(made),
      wording.caption(made),
      "Not to scale, so a ruler won't help. Every room is a rectangle. You need no fractions.",
    ]
}

test "no dotted line strikes through an area in the key of easy riddle 127" {
  page = viewer.large_plan(viewer.shapes(key_sheet(riddle.make(:easy, 127))))
  for guide in page.filter(shape => shape.has("stroke-dasharray", "2 3")) {
    [(left, top), (right, bottom)] = guide.points.sorted() else panic("a guide has two ends")
    for area in page.filter(shape => shape.words.ends_with(" m²")) {
      (x, y) = area.points[0]
      expect not (left - 24 < x < right + 24 and top - 7 < y < bottom + 7)
    }
  }
}

test "every label on both sheets can be read" {
  set_time_limit(120s)
  made = riddle.make(each(Grade.all), u64(each(0..60)), draft_count: 1)
  viewer.expect_legible(plan_sheet(made))
  viewer.expect_legible(key_sheet(made))
}

test "only the unknown room is highlighted" {
  made = riddle.make(each(Grade.all), 3, draft_count: 1)
  page = viewer.shapes(plan_sheet(made))
  [room] = page.filter(shape => shape.has("fill", Colour.unknown.code)) else panic("not one room")
  (x, y) = (page.first_where(shape => shape.words == "?") else panic("no question mark")).points[0]
  expect room.bounds().contains(plan.rect(x, y, x + 1, y + 1))
}

// The space that the rooms cover in the large plan, and then in each step's diagram.
fn houses(sheet: Str) -> List<Rect> {
  rooms = viewer.shapes(sheet).filter(shape => shape.is_box(2) or shape.is_box(1))
  rooms.group_by(room => room.groups).values().map(group => {
    seen = Plan(group.map(room => room.bounds()))
    seen.place(seen.outline())
  })
}

fn sides(house: Rect) -> (Int, Int) { (house.x.length(), house.y.length()) }

fn expect_square_sheets(usual: Riddle, made: Riddle) {
  (width, depth) = sides(houses(plan_sheet(usual))[0])
  large: List<(Int, Int)> = [(max(width, depth), max(width, depth))]
  expect houses(plan_sheet(made)).map(sides) == large
  on_key = houses(key_sheet(made))
  expect on_key.map(sides) == large + List.filled(made.puzzle.steps.size, (132, 132))
  expect on_key.all(house => on_key.count(other => other.overlaps(house)) == 1)

  expect_values_in_place(made)
  expect_cards_in_order(made)
  viewer.expect_legible(plan_sheet(made))
  viewer.expect_legible(key_sheet(made))
}

test "every house on any squared riddle's sheets is square" (grade: Grade, seed: u64) {
  set_time_limit(120s)
  usual = riddle.make(grade, seed, draft_count: 1)
  if usual.squared() is some(made) { expect_square_sheets(usual, made) }
}

test "square sheets can be read whether walls were stretched, moved or brought closer" {
  set_time_limit(120s)
  usual = riddle.make(:easy, u64(each(1, 25, 88, 0, 7, 35, 61, 68)))
  expect_square_sheets(usual, usual.squared() else panic("it was refused"))
}

test "a house that's square already keeps its large plans, and only its diagrams change" {
  usual = riddle.make(:easy, 88)
  made = usual.squared() else panic("it was refused")
  expect plan_sheet(made) == plan_sheet(usual)
  expect viewer.large_plan(viewer.shapes(key_sheet(made)))
    == viewer.large_plan(viewer.shapes(key_sheet(usual)))
  expect houses(key_sheet(usual))[1..].map(sides) == List.filled(4, (132, 96))
  expect houses(key_sheet(made))[1..].map(sides) == List.filled(4, (132, 132))
}

test "the keys of easy 59171 and 79 move a ratio and a length whole to the next line" {
  (seed, line) = each((59171, "51 : 34 = 3 : 2."), (79, "10 m deep."))
  expect labels(key_sheet(riddle.make(:easy, u64(seed)))).has(line)
}
