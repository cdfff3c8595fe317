// Short ways to write facts in tests. The arguments are wall numbers, and then the value.
import random
import ./facts { Fact, Value }
import ./fairness
import ./house
import ./plan { Plan, Span, rect }
import ./puzzle { Grade, Puzzle }
import ./riddle { Riddle }
import ./setter
import ./solver { Solver }
import ./ruler

pub fn width(from: Size, to: Size, value: Value) -> Fact {
  Fact { quantity: :length(:across, Span { from, to }), value }
}

pub fn depth(from: Size, to: Size, value: Value) -> Fact {
  Fact { quantity: :length(:down, Span { from, to }), value }
}

pub fn area(left: Size, top: Size, right: Size, bottom: Size, value: Value) -> Fact {
  Fact { quantity: :area(rect(left, top, right, bottom)), value }
}

// The Den and the Hall are above the Study and the Porch, and the two walls between them are
// offset.
pub fn small_riddle() -> Riddle {
  real = Plan([rect(0, 0, 24, 21), rect(24, 0, 60, 21), rect(0, 21, 42, 51), rect(42, 21, 60, 51)])
  drawn = Plan([
    rect(0, 0, 130, 100),
    rect(130, 0, 400, 100),
    rect(0, 100, 200, 220),
    rect(200, 100, 400, 220),
  ])
  clues: List<Fact> = [
    width(0, 1, 4),
    depth(1, 2, 5),
    area(0, 0, 1, 1, 14),
    area(1, 0, 3, 1, 21),
    area(0, 1, 2, 2, 35),
  ]
  steps = Solver(drawn.rooms).solve(clues, :area(drawn.rooms[3])) else panic("it can be solved")
  puzzle = Puzzle.of(clues, steps) else panic("it takes four steps")

  // Tests aren't proved, so this one looks for itself at what a Riddle requires.
  expect clues.all(clue => facts.measure(real, clue.quantity) == clue)
  expect real.rooms == drawn.rooms and ruler.is_fooled(drawn, clues, puzzle.answer())
  expect fairness.needs_every_clue(drawn, puzzle)
    and fairness.seek_shortcut(drawn, puzzle) is :ruled_out
  Riddle(1, real, puzzle, drawn, ["Den", "Hall", "Study", "Porch"], shortcut_search: :ruled_out)
}

// A puzzle as the setter leaves it.
pub fn draft(grade: Grade, seed: Int) -> (Plan, Puzzle) {
  var rng = random.new(seed)
  loop {
    real = house.divide(grade.room_count, edit rng)
    if setter.set(real, grade, edit rng) is some(puzzle) { return (real, puzzle) }
  }
}
