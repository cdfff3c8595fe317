import ./plan { rect }
import ./samples { area, depth, width }

const side_by_side: List<Rect> = [rect(0, 0, 1, 1), rect(1, 0, 2, 1)]

const four_square: List<Rect> = [
  rect(0, 0, 1, 1),
  rect(1, 0, 2, 1),
  rect(0, 1, 1, 2),
  rect(1, 1, 2, 2),
]

// Solves for the last room, and returns each step's rule and result.
fn working(rooms: [Rect], clues: [Fact]) -> Text? {
  steps = try Solver(rooms).solve(clues, :area(rooms[rooms.size - 1]))
  expect chain.is_sound(clues, steps)
  steps.map(step => "{step.rule.name} {step.found.value}").join(", ")
}

test "a shared wall carries a length to the next room" {
  expect working(side_by_side, [area(0, 0, 1, 1, 20), width(0, 1, 4), width(0, 2, 11)])
    == "subtract 7, divide 5, multiply 35"
}

test "two rooms combine into one rectangle" {
  expect working(side_by_side, [area(0, 0, 1, 1, 14), depth(0, 1, 4), width(0, 2, 9)])
    == "multiply 36, subtract 22"
}

test "a ratio gets past a depth of 3.5 m" {
  expect working(side_by_side, [area(0, 0, 1, 1, 14), width(0, 1, 4), width(1, 2, 6)]) == "scale 21"
}

test "a part is compared with its whole in one step" {
  clues = [area(0, 0, 1, 1, 14), width(0, 1, 4), width(0, 2, 10)]
  expect Solver(side_by_side).solve(clues, :area(rect(0, 0, 2, 1)))
    == [Step { rule: :scale, inputs: [clues[1], clues[2], clues[0]], found: area(0, 0, 2, 1, 35) }]
}

test "a ratio doesn't stand in for two plain steps" {
  expect working(side_by_side, [area(0, 0, 1, 1, 20), width(0, 1, 4), width(1, 2, 6)])
    == "divide 5, multiply 30"
}

test "three areas around a crossing give the fourth, by the simpler ratio" {
  clues = [area(0, 0, 1, 1, 14), area(1, 0, 2, 1, 18), area(0, 1, 1, 2, 28)]
  expect Solver(four_square).solve(clues, :area(four_square[3]))
    == [Step { rule: :scale, inputs: [clues[0], clues[2], clues[1]], found: area(1, 1, 2, 2, 36) }]
}

test "a shortcut is taken when there is one" {
  long_way: List<Fact> = [
    depth(0, 1, 5),
    area(0, 0, 1, 1, 20),
    area(0, 1, 1, 2, 12),
    width(0, 2, 11),
  ]
  expect working(four_square, long_way) == "multiply 55, scale 33, subtract 21"
  expect working(four_square, long_way + [width(1, 2, 7), depth(0, 2, 8)])
    == "subtract 3, multiply 21"
}

test "too few clues, or an answer with a fraction, give no chain" {
  expect working(side_by_side, []) is none
  expect working(side_by_side, [area(0, 0, 1, 1, 20), width(0, 1, 4)]) is none
  expect working(side_by_side, [area(0, 0, 1, 1, 14), width(0, 1, 4), width(1, 2, 5)]) is none
}
