// A finished puzzle. Only one whose chain passes the check can exist.
import ./chain { Step }
import ./facts { Fact }
import ./soundness { Walls, is_true }

pub table Grade | title: Str | room_count: Size | fewest_steps: Size {
  easy          | "Easy"     | 4                | 3
  medium        | "Medium"   | 6                | 6
  hard          | "Hard"     | 9                | 10
  fiendish      | "Fiendish" | 12               | 15
}

// A chain of one or two steps isn't a puzzle.
pub table grade_for(step_count: Size) -> Grade? {
  0..=2   => none
  3..=5   => :easy
  6..=9   => :medium
  10..=14 => :hard
  else    => :fiendish
}

claim every grade: Grade {
  grade_for(grade.fewest_steps) == grade and grade_for(grade.fewest_steps - 1) != grade
}

pub type Puzzle {
  pub readonly clues: List<Fact>,
  pub readonly steps: List<Step>,
  pub readonly grade: Grade,
}
  claim chain.is_sound(@clues, @steps)
  claim chain.is_lean(@clues, @steps)
  claim grade_for(@steps.size) == @grade

// Returns none if the chain is too short to grade.
pub fn Puzzle.of(take clues: List<Fact>, take steps: List<Step>) -> Puzzle? {
  require chain.is_sound(clues, steps), chain.is_lean(clues, steps)

  grade = try grade_for(steps.size)
  Puzzle { clues, steps, grade }
}

pub fn Puzzle.answer(self) -> Fact { @steps[@steps.size - 1].found }

// No reader can find a house that fits the clues and disagrees with the key.
pub proof fn only_one_answer(puzzle: Puzzle, walls: Walls, rival: Fact) {
  require every clue in puzzle.clues { is_true(walls, clue) }
  claim every step in puzzle.steps { is_true(walls, step.found) }
  claim if rival.quantity == puzzle.answer().quantity and is_true(walls, rival) {
    rival.value == puzzle.answer().value
  }

  soundness.chain_is_sound(walls, puzzle.clues, puzzle.steps, puzzle.steps.size)
}

test "the grades' boundaries" {
  expect [2, 3, 5, 6, 9, 10, 14, 15].map(steps => grade_for(steps)?.name else "none").join(" ")
    == "none easy easy medium medium hard hard fiendish"
}
