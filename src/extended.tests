import ./model
import ./plan { rect }
import ./puzzle { Grade }
import ./samples { area, depth, draft }

// The Hall, the Library, the Gallery, the Kitchen and the Parlour wind around the Lounge.
const library: Rect = rect(1, 0, 3, 1)

const winding: List<Rect> = [
  rect(0, 0, 1, 2),
  library,
  rect(2, 1, 3, 3),
  rect(1, 2, 2, 3),
  rect(0, 2, 1, 3),
  rect(1, 1, 2, 2),
]

fn areas_beside_library() -> List<Fact> {
  [
    area(0, 0, 1, 2, 60),
    area(2, 1, 3, 3, 72),
    area(1, 2, 2, 3, 12),
    area(0, 2, 1, 3, 18),
    area(1, 1, 2, 2, 24),
  ]
}

test "extending the Lounge's wall finds the Library with no length, which whole rooms can't" {
  expect Grid(winding).can_solve(areas_beside_library(), :area(library))
  expect solver.Solver(winding).solve(areas_beside_library(), :area(library)) is none
}

test "a length doesn't make up for the Gallery's area" {
  clues = areas_beside_library().filter(clue => clue.value != 72) + [depth(2, 3, 3)]
  expect not Grid(winding).can_solve(clues, :area(library))
}

test "every length and rectangle has a number of its own" {
  grid = Grid(draft(each(Grade.easy, Grade.medium, Grade.hard), each(0..3)).0.rooms)
  for at, quantity in grid.quantities { expect number(quantity, grid.depth_count) == at }
}

test "the model agrees on which of a draft's clues can be spared" {
  set_time_limit(120s)
  (real, made) = draft(each(Grade.easy, Grade.medium, Grade.hard), each(0..20))
  (grid, unknown) = (Grid(real.rooms), made.answer().quantity)
  expect made.clues.filter(
    spared => grid.can_solve(made.clues.filter(clue => clue != spared), unknown)
  ) == model.spare_clues(real.rooms, made.clues, unknown)
}
