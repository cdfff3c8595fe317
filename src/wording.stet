// Puts a riddle's facts and steps into words.
import ./chain { Step }
import ./facts { Fact, Quantity }
import ./plan { Axis, Rect, Span }
import ./riddle { Riddle }

pub const title = "The Missing Room Area"

pub const not_to_scale =
  "Not to scale, so a ruler won't help. Every room is a rectangle. You need no fractions."

// What a step finds, why that can be done, and the arithmetic.
pub data Explanation { goal: Text, reason: Text, sum: Text }

fn noun(axis: Axis) -> Str {
  if axis is :across { "width" } else { "depth" }
}

fn adjective(axis: Axis) -> Str {
  if axis is :across { "wide" } else { "deep" }
}

fn capitalized(text: Str) -> Text { text[..1].upper_ascii() + text[1..] }

pub fn amount(fact: Fact) -> Text {
  if fact.quantity is :area(_) { "{fact.value} m²" } else { "{fact.value} m" }
}

fn block_name(made: Riddle, block: Rect) -> Text {
  rooms = made.drawn.rooms.filter(room => block.contains(room))
  if rooms.size == 1 { return "the {made.name_of(block)}" }
  if block == made.drawn.outline() { return "the house" }
  if rooms.size <= 3 { return rooms.map(room => made.name_of(room)).join(" + ") }

  // Two opposite corners are enough to tell which rectangle is meant.
  last = rooms.max_by(room => (room.y.to, room.x.to)) else panic("a block has rooms")
  "the {made.name_of(rooms[0])}-to-{made.name_of(last)} block"
}

// Many blocks can share a length. It's always named after the same one: the first that the chain
// uses it with, or else the smallest.
fn owner(made: Riddle, axis: Axis, span: Span) -> Rect? {
  for step in made.puzzle.steps {
    if not step.facts().any(fact => fact.quantity == :length(axis, span)) { continue }
    for fact in step.facts() {
      if fact.quantity is :area(block) and block.side(axis) == span { return block }
    }
  }

  plan.blocks(made.drawn.rooms)
    .filter(block => block.side(axis) == span)
    .min_by(block => made.drawn.rooms.count(room => block.contains(room)))
}

fn wall_name(made: Riddle, axis: Axis, wall: Size) -> Text {
  room = made.drawn.rooms.first_where(room => room.side(axis).has_end(wall))
    else panic("a wall has a room")
  (near, far) = if axis is :across { ("left", "right") } else { ("top", "bottom") }
  "the {made.name_of(room)}'s {if room.side(axis).from == wall { near } else { far }} wall"
}

fn describe(made: Riddle, quantity: Quantity) -> Text {
  match quantity {
    :area(block) => "the area of {block_name(made, block)}"
    :length(axis, span) => if owner(made, axis, span) is some(block) {
      "the {noun(axis)} of {block_name(made, block)}"
    } else {
      "the distance between {wall_name(made, axis, span.from)} and {wall_name(made, axis, span.to)}"
    }
  }
}

fn block_of(fact: Fact) -> Rect {
  :area(block) = fact.quantity else panic("the step's rule has an area here")
  block
}

// Gives one side of a block, and says where it came from if another block shares it.
fn side_phrase(made: Riddle, block: Rect, side: Fact) -> Text {
  :length(axis, span) = side.quantity else panic("the step's rule has a length here")
  var phrase = "{amount(side)} {adjective(axis)}"
  if owner(made, axis, span) is some(other) and other != block {
    phrase += " (like {block_name(made, other)})"
  }

  phrase
}

fn proportion_reason(made: Riddle, step: Step) -> Text {
  blocks = step.facts().filter(fact => fact.quantity is :area(_)).map(fact => block_of(fact))
  names = blocks.map(block => block_name(made, block))
  common: Axis = if blocks[0].x == blocks[1].x { :across } else { :down }
  sides = "{noun(common.other())}s"
  (from, to) = facts.ratio(step.inputs[0], step.inputs[1])
  var ratio = "{step.inputs[0].value} : {step.inputs[1].value}"
  if from != step.inputs[0].value { ratio += " = {from} : {to}" }

  is_from_sides = step.inputs[0].quantity is :length(_, _)
  (sought, given) = if is_from_sides { ("areas", sides[..]) } else { (sides[..], "areas") }
  var reason = "{names[0]} and {names[1]} are equally {adjective(common)}, "
  reason += "so their {sought} are in the ratio of their {given}, {ratio}"
  if blocks.size == 4 {
    return "{reason}. {capitalized(names[2])} and {names[3]} run alongside them, so their areas are in the same ratio"
  }

  // The lengths come in the same order as their blocks.
  for at, side in step.inputs.filter(input => input.quantity is :length(_, _)) {
    if owner(made, common.other(), blocks[at].side(common.other())) != blocks[at] {
      reason += ". {capitalized(names[at])} is {side_phrase(made, blocks[at], side)}"
    }
  }

  reason
}

fn reason_for(made: Riddle, step: Step) -> Text {
  (a, b) = (step.inputs[0], step.inputs[1])
  match (step.rule, step.found.quantity) {
    (:multiply, _) => {
      block = block_of(step.found)
      "it is {side_phrase(made, block, a)} and {side_phrase(made, block, b)}"
    }
    (:divide, _) => "it covers {amount(a)} and is {side_phrase(made, block_of(a), b)}"
    (:add, :area(_)) =>
      "{block_name(made, block_of(a))} and {block_name(made, block_of(b))} make one rectangle"
    (:subtract, :area(_)) =>
      "take {block_name(made, block_of(b))} away from {block_name(made, block_of(a))}"
    (:add, _) => "add {describe(made, a.quantity)} to {describe(made, b.quantity)}"
    (:subtract, _) => "take {describe(made, b.quantity)} from {describe(made, a.quantity)}"
    (:scale, _) => proportion_reason(made, step)
  }
}

fn arithmetic(step: Step) -> Text {
  (a, b) = (step.inputs[0].value, step.inputs[1].value)
  match step.rule {
    :multiply => "{a} × {b}"
    :divide => "{a} ÷ {b}"
    :add => "{a} + {b}"
    :subtract => "{a} − {b}"
    :scale => {
      // The ratio is in its lowest terms, so dividing first leaves no fraction.
      (from, to) = facts.ratio(step.inputs[0], step.inputs[1])
      var sum = "{step.inputs[2].value}"
      if from > 1 { sum += " ÷ {from}" }
      if to > 1 or from == 1 { sum += " × {to}" }
      sum
    }
  }
}

pub fn explain(made: Riddle, step: Step) -> Explanation {
  Explanation {
    goal: capitalized(describe(made, step.found.quantity)),
    reason: capitalized(reason_for(made, step)) + ".",
    sum: "{arithmetic(step)} = {amount(step.found)}",
  }
}

pub fn question(made: Riddle) -> Text { "What is {describe(made, made.puzzle.answer().quantity)}?" }

pub fn conclusion(made: Riddle) -> Text {
  answer = made.puzzle.answer()
  "{capitalized(describe(made, answer.quantity))} is {amount(answer)}."
}

pub fn key_heading(made: Riddle) -> Text { "Key: {conclusion(made)}" }

pub fn caption(made: Riddle) -> Text {
  "No. {made.seed} · {made.puzzle.grade.title} · {made.puzzle.steps.size} steps"
}

pub fn unconfirmed_grade(made: Riddle) -> Text {
  name = "{made.puzzle.grade.title} No. {made.seed}"
  "the grade of {name} is unconfirmed, as the search for a shortcut stopped early"
}

// What a booklet calls the riddle at this place in it.
pub fn puzzle_name(index: Size) -> Text { "Puzzle {index + 1}" }

pub fn hint(made: Riddle) -> Text {
  "First find {describe(made, made.puzzle.steps[0].found.quantity)}."
}

pub fn short_answer(made: Riddle) -> Text {
  answer = made.puzzle.answer()
  "{made.name_of(block_of(answer))} {amount(answer)}"
}

// The clues and the key as plain text.
pub fn transcript(made: Riddle) -> Text {
  var text = "{caption(made)}\n{question(made)}\n\n"
  for clue in made.puzzle.clues {
    text += "Given: {describe(made, clue.quantity)} is {amount(clue)}.\n"
  }

  for at, step in made.puzzle.steps {
    words = explain(made, step)
    text += "\n{"{at + 1}".pad_start(2)}. {words.goal}: {words.sum}\n    {words.reason}"
  }

  "{text}\n\n{conclusion(made)}"
}
