import ./arrows
import ./card_viewer
import ./maker
import ./plan { Axis, Plan, Rect }
import ./puzzle { Grade }
import ./svg { Colour }
import ./viewer { Mark }

fn expect_plan_to_show(made: Riddle, sheet: Str, marks: [Mark]) -> viewer.View {
  shown = viewer.view(sheet)
  expect shown.seen.rooms == made.drawn.rooms and shown.names == made.names
  expect shown.seen.xs.map(x => x - shown.seen.xs[0]) == made.drawn.xs.map(x => Int(x))
  expect shown.seen.ys.map(y => y - shown.seen.ys[0]) == made.drawn.ys.map(y => Int(y))
  expect shown.marks.size == marks.size and marks.all(mark => shown.marks.has(mark))
  shown
}

fn expect_values_in_place(made: Riddle) {
  var marks = made.puzzle.clues.map(fact => Mark { fact, step: none })
  expect expect_plan_to_show(made, plan_sheet(made), marks).asked == [made.puzzle.answer().quantity]

  for at, step in made.puzzle.steps {
    if step.found.quantity is :area(block) and not made.drawn.rooms.has(block) { continue }
    marks.push(Mark { fact: step.found, step: at + 1 })
  }

  expect expect_plan_to_show(made, key_sheet(made), marks).asked == []
}

test "each value is in its room or on its arrow, with its step's number" (grade: Grade, seed: u64) {
  set_time_limit(120s)
  expect_values_in_place(maker.make(grade, seed, draft_count: 1))
}

test "values are in place on the first six riddles of each grade" {
  expect_values_in_place(maker.make(each(Grade.all), u64(each(0..6)), draft_count: 1))
}

test "values are in place on every kind of arrow" {
  set_time_limit(480s)
  var found = List<arrows.Arrow>()
  for seed in 0..120 {
    made = maker.make(if seed % 2 == 0 { :hard } else { :fiendish }, u64(seed), draft_count: 1)
    expect_values_in_place(made)
    found += arrows.arrange(made.drawn, made.puzzle.steps.map(step => step.found))
  }

  for axis in Axis.all {
    drawn = found.filter(arrow => arrow.axis == axis)
    expect drawn.any(arrow => arrow.place is :inside(_))
    expect drawn.any(arrow => arrow.place is :near_margin)
    expect drawn.any(arrow => arrow.place is :far_margin)
    expect drawn.any(arrow => not arrow.ends.contains(arrow.label))
  }
}

test "the puzzle sheet has no words but its heading, its plan and its footer" {
  made = maker.make(each(Grade.all), u64(each(0..5)), draft_count: 1)
  page = viewer.shapes(plan_sheet(made))
  on_plan = viewer.large_plan(page)
  expect viewer.words_in(page.filter(shape => not on_plan.has(shape))) == [
    "The Missing Room Area",
    wording.question(made),
    wording.caption(made),
    "Not to scale, so a ruler won't help. Every room is a rectangle. You need no fractions.",
  ]
}

test "no dotted line strikes through an area in the key of easy riddle 127" {
  viewer.expect_legible(key_sheet(maker.make(:easy, 127)))
}

test "every label on both sheets can be read" {
  set_time_limit(120s)
  made = maker.make(each(Grade.all), u64(each(0..60)), draft_count: 1)
  viewer.expect_legible(plan_sheet(made))
  viewer.expect_legible(key_sheet(made))
}

test "only the unknown room is highlighted" {
  made = maker.make(each(Grade.all), 3, draft_count: 1)
  page = viewer.shapes(plan_sheet(made))
  [room] = page.filter(shape => shape.has("fill", Colour.unknown.code)) else panic("not one room")
  (x, y) = (page.first_where(shape => shape.words == "?") else panic("no question mark")).points[0]
  expect room.bounds().contains(plan.rect(x, y, x + 1, y + 1))
}

// The space that the rooms cover in the large plan, and then in each step's diagram.
fn houses(sheet: Str) -> List<Rect> {
  rooms = viewer.shapes(sheet).filter(shape => shape.is_box(:room) or shape.is_box(:diagram_room))
  rooms.group_by(room => room.groups).values().map(group => {
    seen = Plan(group.map(room => room.bounds()))
    seen.place(seen.outline())
  })
}

fn sides(house: Rect) -> (Int, Int) { (house.x.length(), house.y.length()) }

fn expect_square_sheets(usual: Riddle, made: Riddle) {
  (width, depth) = sides(houses(plan_sheet(usual))[0])
  large: List<(Int, Int)> = [(max(width, depth), max(width, depth))]
  expect houses(plan_sheet(made)).map(sides) == large
  on_key = houses(key_sheet(made))
  expect on_key.map(sides) == large + List.filled(made.puzzle.steps.size, (132, 132))
  expect on_key.all(house => on_key.count(other => other.overlaps(house)) == 1)

  expect_values_in_place(made)
  card_viewer.expect_key(key_sheet(made), made)
  viewer.expect_legible(plan_sheet(made))
  viewer.expect_legible(key_sheet(made))
}

test "every house on any squared riddle's sheets is square" (grade: Grade, seed: u64) {
  set_time_limit(120s)
  usual = maker.make(grade, seed, draft_count: 1)
  if usual.squared() is some(made) { expect_square_sheets(usual, made) }
}

test "square sheets can be read whether walls were stretched, moved or brought closer" {
  set_time_limit(120s)
  usual = maker.make(:easy, u64(each(1, 25, 88, 0, 7, 35, 61, 68)))
  expect_square_sheets(usual, usual.squared() else panic("it was refused"))
}

test "a house that's square already keeps its large plans, and only its diagrams change" {
  usual = maker.make(:easy, 88)
  made = usual.squared() else panic("it was refused")
  expect plan_sheet(made) == plan_sheet(usual)
  expect viewer.large_plan(viewer.shapes(key_sheet(made)))
    == viewer.large_plan(viewer.shapes(key_sheet(usual)))
  expect houses(key_sheet(usual))[1..].map(sides) == List.filled(4, (132, 96))
  expect houses(key_sheet(made))[1..].map(sides) == List.filled(4, (132, 132))
}
