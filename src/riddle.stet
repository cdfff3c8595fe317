// A puzzle with its drawing and its rooms' names, and what's proved of every one.
import ./distortion
import ./fairness
import ./plan { Plan, Rect }
import ./puzzle { Puzzle }
import ./ruler
import ./setter
import ./shortcut { Outcome }
import ./soundness { Walls, is_true, walls_of }
import ./square

// The clues, the key and the drawing all come from one house. Only proofs can read that house, so
// nothing which is printed can give it away.
pub type Riddle {
  pub readonly seed: u64,
  pub readonly puzzle: Puzzle,
  pub readonly drawn: Plan,
  pub readonly names: List<Text>,
  pub readonly shortcut_search: Outcome,  // How the search for a shortcut below the grade ended.
  pub readonly is_squared: Bool = false,  // Whether every picture is to show the house square.
  real: ProofOnly<Plan>,
}
  claim setter.is_set_on(@real, @puzzle)
  claim distortion.is_faithful(@real, @drawn)
  claim ruler.misleads(@drawn, @puzzle.clues, @puzzle.answer())
  claim fairness.needs_every_clue(@drawn, @puzzle)
  claim fairness.seek_shortcut(@drawn, @puzzle) == @shortcut_search
  claim @shortcut_search is not :found
  claim if @is_squared { square.has_side(@drawn, square.longer_side(@drawn)) }

pub fn Riddle.new(
  seed: u64,
  real: Plan,
  take puzzle: Puzzle,
  take drawn: Plan,
  take names: List<Text>,
  shortcut_search: Outcome,
) -> Riddle {
  proved require setter.is_set_on(real, puzzle), distortion.is_faithful(real, drawn)
  proved require ruler.misleads(drawn, puzzle.clues, puzzle.answer())
  proved require fairness.needs_every_clue(drawn, puzzle)
  proved require fairness.seek_shortcut(drawn, puzzle) == shortcut_search
  proved require shortcut_search is not :found

  Riddle { seed, puzzle, drawn, names, shortcut_search, real: proof_only(real) }
}

// The house that was drawn fits the clues and the key, and so there is an answer. Every other house
// that fits the clues has that answer too. The question is about a room, and isn't among the clues.
pub proof fn exactly_one_answer(made: Riddle, other: Walls) {
  claim every clue in made.puzzle.clues { is_true(walls_of(made.real), clue) }
  claim every step in made.puzzle.steps { is_true(walls_of(made.real), step.found) }
  claim if every clue in made.puzzle.clues { is_true(other, clue) } {
    is_true(other, made.puzzle.answer())
  }

  claim made.puzzle.answer().quantity is :area(room) and made.drawn.rooms.has(room)
  claim every clue in made.puzzle.clues { clue.quantity != made.puzzle.answer().quantity }

  puzzle.only_one_answer(made.puzzle, walls_of(made.real), made.puzzle.answer())
  if every clue in made.puzzle.clues { is_true(other, clue) } {
    puzzle.only_one_answer(made.puzzle, other, made.puzzle.answer())
  }
}

pub fn Riddle.is_grade_confirmed(self) -> Bool { @shortcut_search is :ruled_out }

pub fn Riddle.name_of(self, room: Rect) -> Text {
  @names[@drawn.rooms.find(room) else panic("only rooms have names")]
}

// The same riddle with its house drawn square, or none if no such drawing fooled a ruler.
pub fn Riddle.squared(self) -> Riddle? {
  claim if result is some(made) { made.is_squared and square.is_square_of(made.drawn, @drawn) }
  claim if result is some(made) {
    made.seed == @seed and made.puzzle == @puzzle and made.names == @names
  }

  drawn = try square.redraw(@drawn, @puzzle)
  Riddle { ..self, drawn, is_squared: true }
}
