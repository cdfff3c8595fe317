// Reads back the card that shows one step, on a key sheet or in a booklet. It shares no code with
// cards.stet or diagrams.stet.
import ./facts { Quantity }
import ./plan { Axis, Plan, Rect }
import ./riddle { Riddle }
import ./svg { Colour }
import ./viewer { Shape, between }
import ./wording

// What a step's diagram marks in a colour: the tinted blocks, and the lengths that have a bar.
fn marked(card: [Shape], colours: [Colour]) -> Set<Quantity> {
  seen = Plan(card.filter(shape => shape.is_box(:diagram_room)).map(shape => shape.bounds()))
  var found = Set<Quantity>()
  for shape in card {
    if shape.is_box(:tint) and colours.any(colour => shape.has("fill", colour.code)) {
      (x, y) = (shape.bounds().x, shape.bounds().y)
      found.add(:area(Rect {
        x: between(seen, :across, x.from, x.to),
        y: between(seen, :down, y.from, y.to),
      }))
    }

    // A bar stops a pixel short of each wall.
    if shape.has("stroke-width", "3") and colours.any(colour => shape.has("stroke", colour.code)) {
      [(left, top), (right, bottom)] = shape.points else panic("a bar has two ends")
      (axis, from, to) = if top == bottom {
        (Axis.across, left, right)
      } else {
        (Axis.down, top, bottom)
      }

      found.add(:length(axis, between(seen, axis, from - 1, to + 1)))
    }
  }

  found
}

// In a step's words, a number goes on to a sign, a unit or a full stop, and a sign goes on to a
// number. So a line can end on neither. A plus between two rooms is part of a name.
fn ends_well(line: Str) -> Bool {
  last = line.trim_suffix(" +").words().last() else panic("a line has words")
  last.bytes.any(letter => letter.is_letter() or letter == '.')
}

pub fn expect_step(card: [Shape], made: Riddle, at: Size) {
  step = made.puzzle.steps[at]
  words = wording.explain(made, step)
  lines = viewer.words_in(card)
  expect lines.join(" ") == "{at + 1} {words.goal} {words.reason} {words.sum}"
  expect lines.last() == words.sum
  expect lines[1..].filter(line => not ends_well(line)) == []
  expect Plan(card.filter(shape => shape.is_box(:diagram_room)).map(shape => shape.bounds())).rooms
    == made.drawn.rooms
  expect marked(card, [:found, :found_tint]) == Set.of([step.found.quantity])
  expect marked(card, [:used, :used_tint, :second_tint])
    == Set.of(step.inputs.map(input => input.quantity))
}

// The sheet has each step's card in reading order, and besides them only its heading and its plan.
pub fn expect_key(sheet: Str, made: Riddle) {
  page = viewer.shapes(sheet)
  on_plan = viewer.large_plan(page)
  badges = page.filter(shape => shape.tag == "circle" and not on_plan.has(shape))
  expect badges.size == made.puzzle.steps.size
  expect badges.map(badge => badge.points[0]).is_sorted()
  for at, badge in badges { expect_step(badge.group(page), made, at) }

  on_cards = badges.flat_map(badge => badge.group(page))
  expect viewer.words_in(page.filter(shape => not on_plan.has(shape) and not on_cards.has(shape)))
    == ["The Missing Room Area", wording.key_heading(made), wording.caption(made)]
}
