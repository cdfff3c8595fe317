import ./model
import ./plan { rect }
import ./puzzle { Grade }
import ./samples { area, depth, draft, width }

// The Hall, the Library, the Gallery, the Kitchen and the Parlour wind around the Lounge.
const library: Rect = rect(1, 0, 3, 1)

const winding: List<Rect> = [
  rect(0, 0, 1, 2),
  library,
  rect(2, 1, 3, 3),
  rect(1, 2, 2, 3),
  rect(0, 2, 1, 3),
  rect(1, 1, 2, 2),
]

fn areas_beside_library() -> List<Fact> {
  [
    area(0, 0, 1, 2, 60),
    area(2, 1, 3, 3, 72),
    area(1, 2, 2, 3, 12),
    area(0, 2, 1, 3, 18),
    area(1, 1, 2, 2, 24),
  ]
}

test "extending the Lounge's wall finds the Library with no length, which whole rooms can't" {
  expect Grid(rect(0, 0, 3, 3)).can_solve(areas_beside_library(), :area(library))
  expect solver.Solver(winding).solve(areas_beside_library(), :area(library)) is none
}

test "a length doesn't make up for the Gallery's area" {
  clues = areas_beside_library().filter(clue => clue.value != 72) + [depth(2, 3, 3)]
  expect not Grid(rect(0, 0, 3, 3)).can_solve(clues, :area(library))
}

test "every length and rectangle has a number of its own" {
  grid = Grid(draft(each(Grade.easy, Grade.medium, Grade.hard), each(0..3)).0.outline())
  for at, quantity in grid.quantities { expect number(quantity, grid.depth_count) == at }
}

test "the model agrees on which of a draft's clues can be spared" {
  set_time_limit(120s)
  (real, puzzle) = draft(each(Grade.easy, Grade.medium, Grade.hard), each(0..20))
  (grid, unknown) = (Grid(real.outline()), puzzle.answer().quantity)
  expect puzzle.clues.filter(
    spared => grid.can_solve(puzzle.clues.filter(clue => clue != spared), unknown)
  ) == model.spare_clues(real.rooms, puzzle.clues, unknown)
}

fn fewest_steps(outline: Rect, clues: [Fact], unknown: Quantity) -> Size {
  grid = Grid(outline)
  var steps = 1
  while grid.search(clues, unknown, steps) is :ruled_out { steps += 1 }
  steps
}

test "the model agrees on the fewest steps that a draft takes" {
  set_time_limit(120s)
  (real, puzzle) = draft(each(Grade.easy, Grade.medium), each(0..40))
  (rooms, clues, unknown) = (real.rooms, puzzle.clues, puzzle.answer().quantity)
  steps = fewest_steps(real.outline(), clues, unknown)
  expect model.has_extended_chain_within(steps, rooms, clues, unknown)
  expect not model.has_extended_chain_within(steps - 1, rooms, clues, unknown)
}

// The counts in these five tests are an editor's, and don't come from the program.
test "six rooms that wind around the Lounge take 5 steps, too few for medium" {
  expect fewest_steps(rect(0, 0, 3, 3), areas_beside_library() + [depth(2, 3, 3)], :area(library))
    == 5
}

test "the clues of medium 5 take 6 steps, just enough for medium" {
  clues = [
    width(0, 2, 9),
    depth(0, 1, 3),
    area(0, 0, 1, 1, 12),
    area(2, 2, 3, 3, 40),
    area(1, 0, 2, 2, 30),
    area(2, 0, 3, 2, 48),
  ]
  expect fewest_steps(rect(0, 0, 3, 3), clues, :area(rect(0, 1, 1, 3))) == 6
}

test "a draft with a width and a depth takes 5 steps, too few for medium" {
  clues = [
    width(1, 2, 5),
    depth(0, 2, 8),
    area(2, 0, 3, 2, 40),
    area(0, 1, 1, 3, 56),
    area(0, 0, 1, 1, 48),
    area(1, 0, 2, 1, 30),
  ]
  expect fewest_steps(rect(0, 0, 3, 3), clues, :area(rect(2, 2, 3, 3))) == 5
}

test "a draft of nine rooms takes 7 steps, too few for hard" {
  clues = [
    width(3, 4, 3),
    area(1, 1, 2, 2, 24),
    area(3, 1, 4, 2, 9),
    area(2, 1, 3, 2, 9),
    area(3, 0, 5, 1, 63),
    area(0, 1, 1, 3, 42),
    area(2, 2, 5, 3, 40),
    area(1, 2, 2, 3, 32),
  ]
  expect fewest_steps(rect(0, 0, 5, 3), clues, :area(rect(0, 0, 3, 1))) == 7
}

test "a draft of twelve rooms takes 11 steps, too few for fiendish" {
  clues = [
    width(1, 2, 8),
    area(2, 1, 6, 2, 45),
    area(1, 1, 2, 2, 40),
    area(0, 2, 4, 4, 200),
    area(1, 0, 3, 1, 25),
    area(6, 3, 7, 4, 17),
    area(0, 0, 1, 2, 48),
    area(4, 2, 6, 3, 13),
    area(6, 1, 7, 2, 15),
    area(5, 0, 7, 1, 12),
    area(6, 2, 7, 3, 13),
  ]
  expect fewest_steps(rect(0, 0, 7, 4), clues, :area(rect(3, 0, 5, 1))) == 11
}

test "a fiendish shortcut that takes millions of tries is found with none" {
  set_time_limit(120s)
  clues = [
    depth(2, 3, 6),
    width(2, 4, 9),
    area(0, 4, 3, 5, 27),
    area(1, 0, 2, 1, 13),
    area(4, 0, 6, 1, 39),
    area(3, 2, 5, 3, 54),
    area(3, 3, 6, 5, 60),
    area(0, 0, 1, 2, 24),
    area(2, 0, 4, 1, 39),
    area(5, 2, 6, 3, 36),
    area(4, 1, 6, 2, 33),
  ]
  (grid, unknown) = (Grid(rect(0, 0, 6, 5)), Quantity.area(rect(1, 2, 3, 4)))
  expect grid.search(clues, unknown, 14, max_tries: 0) is :found
  expect grid.search(clues, unknown, 13, max_tries: 0) is :gave_up
}
