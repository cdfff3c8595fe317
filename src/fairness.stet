// What a puzzle has to withstand from a reader who extends walls.
import ./extended { Grid }
import ./plan { Plan }
import ./puzzle { Puzzle }
import ./shortcut { Outcome }

// A few fiendish puzzles would take too much of a run's 10 seconds to search in full. The limit is
// a count and not a time, so that a number gives the same riddle on every machine.
const fiendish_tries = 1_000_000

pub fn needs_every_clue(floor: Plan, puzzle: Puzzle) -> Bool {
  (grid, unknown) = (Grid(floor.outline()), puzzle.answer().quantity)
  puzzle.clues.all(
    spared => not grid.can_solve(puzzle.clues.filter(clue => clue != spared), unknown)
  )
}

// Looks for a chain that's too short for the grade.
pub fn seek_shortcut(floor: Plan, puzzle: Puzzle) -> Outcome {
  (grid, unknown) = (Grid(floor.outline()), puzzle.answer().quantity)
  max_tries: Int? = if puzzle.grade is :fiendish { fiendish_tries } else { none }
  grid.search(puzzle.clues, unknown, puzzle.grade.fewest_steps - 1, max_tries)
}
