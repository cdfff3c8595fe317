// What a puzzle has to withstand from a reader who extends walls.
import ./extended { Grid }
import ./plan { Plan }
import ./puzzle { Puzzle }

pub fn needs_every_clue(floor: Plan, made: Puzzle) -> Bool {
  (grid, unknown) = (Grid(floor.outline()), made.answer().quantity)
  made.clues.all(spared => not grid.can_solve(made.clues.filter(clue => clue != spared), unknown))
}
