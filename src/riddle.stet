// Makes a whole riddle from a seed: sets many puzzles, and keeps the most interesting.
import random { Rng }
import ./chain { Rule, Step }
import ./distortion
import ./facts { ratio }
import ./fairness
import ./house
import ./plan { Plan, Rect }
import ./puzzle { Grade, Puzzle }
import ./ruler
import ./setter
import ./shortcut { Outcome }
import ./soundness { Walls, is_true, walls_of }
import ./square

const drafts_to_compare = 60

// From the smallest kind of room to the largest.
const room_names: List<Text> = [
  "Pantry", "Larder", "Porch", "Laundry", "Snug", "Den", "Office", "Nursery", "Study",
  "Bedroom", "Kitchen", "Parlour", "Studio", "Lounge", "Library", "Hall", "Gallery", "Ballroom",
]

// The clues, the key and the drawing all come from one house. Only proofs can read that house, so
// nothing which is printed can give it away.
pub type Riddle {
  pub readonly seed: u64,
  pub readonly puzzle: Puzzle,
  pub readonly drawn: Plan,
  pub readonly names: List<Text>,
  pub readonly shortcut_search: Outcome,  // How the search for a shortcut below the grade ended.
  pub readonly is_squared: Bool = false,  // Whether every picture is to show the house square.
  real: ProofOnly<Plan>,
}
  claim setter.is_set_on(@real, @puzzle)
  claim distortion.is_faithful(@real, @drawn)
  claim ruler.misleads(@drawn, @puzzle.clues, @puzzle.answer())
  claim fairness.needs_every_clue(@drawn, @puzzle)
  claim fairness.seek_shortcut(@drawn, @puzzle) == @shortcut_search
  claim @shortcut_search is not :found
  claim if @is_squared { square.has_side(@drawn, square.longer_side(@drawn)) }

pub fn Riddle.new(
  seed: u64,
  real: Plan,
  take puzzle: Puzzle,
  take drawn: Plan,
  take names: List<Text>,
  shortcut_search: Outcome,
) -> Riddle {
  proved require setter.is_set_on(real, puzzle), distortion.is_faithful(real, drawn)
  proved require ruler.misleads(drawn, puzzle.clues, puzzle.answer())
  proved require fairness.needs_every_clue(drawn, puzzle)
  proved require fairness.seek_shortcut(drawn, puzzle) == shortcut_search
  proved require shortcut_search is not :found

  Riddle { seed, puzzle, drawn, names, shortcut_search, real: proof_only(real) }
}

// The house that was drawn fits the clues and the key, and so there is an answer. Every other house
// that fits the clues has that answer too. The question is about a room, and isn't among the clues.
pub proof fn exactly_one_answer(made: Riddle, other: Walls) {
  claim every clue in made.puzzle.clues { is_true(walls_of(made.real), clue) }
  claim every step in made.puzzle.steps { is_true(walls_of(made.real), step.found) }
  claim if every clue in made.puzzle.clues { is_true(other, clue) } {
    is_true(other, made.puzzle.answer())
  }

  claim made.puzzle.answer().quantity is :area(room) and made.drawn.rooms.has(room)
  claim every clue in made.puzzle.clues { clue.quantity != made.puzzle.answer().quantity }

  puzzle.only_one_answer(made.puzzle, walls_of(made.real), made.puzzle.answer())
  if every clue in made.puzzle.clues { is_true(other, clue) } {
    puzzle.only_one_answer(made.puzzle, other, made.puzzle.answer())
  }
}

pub fn Riddle.is_grade_confirmed(self) -> Bool { @shortcut_search is :ruled_out }

pub fn Riddle.name_of(self, room: Rect) -> Text {
  @names[@drawn.rooms.find(room) else panic("only rooms have names")]
}

// The same riddle with its house drawn square, or none if no such drawing fooled a ruler.
pub fn Riddle.squared(self) -> Riddle? {
  claim if result is some(made) { made.is_squared and square.is_square_of(made.drawn, @drawn) }
  claim if result is some(made) {
    made.seed == @seed and made.puzzle == @puzzle and made.names == @names
  }

  drawn = try square.redraw(@drawn, @puzzle)
  Riddle { ..self, drawn, is_squared: true }
}

pub fn make(grade: Grade, seed: u64, draft_count: Size = drafts_to_compare) -> Riddle {
  require draft_count >= 1
  claim result.puzzle.grade == grade and result.seed == seed

  var rng = random.stream(seed, Int(grade))
  loop {
    for (real, draft) in ranked_drafts(grade, draft_count, edit rng) {
      best = setter.shorten(real, draft) else continue
      if best.grade != grade { continue }
      drawn = distortion.distort(real, best.clues, best.answer(), edit rng) else break

      // This has to come last. A draft that can't be drawn starts a new batch, so passing over an
      // unfair one any sooner would change numbers whose riddles have no fault.
      if not fairness.needs_every_clue(drawn, best) { continue }

      // If the search gives up, the riddle stands, since a number only loses its riddle for a fault
      // that was found.
      outcome = fairness.seek_shortcut(drawn, best)
      if outcome is :found { continue }
      return Riddle(seed, real, best, drawn, name_rooms(drawn, edit rng), outcome)
    }
  }
}

// Returns a batch of drafts, with the most interesting first.
fn ranked_drafts(grade: Grade, draft_count: Size, edit rng: Rng) -> List<(Plan, Puzzle)> {
  claim every draft in result { setter.is_set_on(draft.0, draft.1) }

  var drafts = List<(Plan, Puzzle)>()
  while drafts.size < draft_count {
    real = house.divide(grade.room_count, edit rng)
    if setter.set(real, grade, edit rng) is some(draft) { drafts.push((real, draft)) }
  }

  // Without some luck in the choice, the same few shapes of puzzle would win every time.
  scores = drafts.map(((real, draft)) => interest(real.rooms, draft) + rng.below(8))
  List.filled_by(drafts.size, at => at).sorted_by(at => -scores[at]).map(at => drafts[at])
}

// A good puzzle mixes the rules and needs every room. A dull one adds up room after room, works
// with large numbers, or has an answer that's already printed on the plan.
fn interest(rooms: [Rect], draft: Puzzle) -> Int {
  rules = Rule.all.count(rule => draft.steps.any(step => step.rule == rule))
  facts = draft.clues + draft.steps.map(step => step.found)
  idle_rooms = rooms.count(room => not facts.any(fact => fact.quantity == :area(room)))
  area_sums = draft.steps.count(step => step.rule is :add and step.found.quantity is :area(_))
  large_numbers = facts.count(fact => fact.value > 100)
  echoes = draft.clues.count(clue => clue.value == draft.answer().value)
  cunning = if draft.steps.any(step => is_neat_ratio(step)) { 4 } else { 0 }
  monotony = if rules < min(4, draft.steps.size - 2) { 10 } else { 0 }
  merits = 2 * rules + cunning + draft.steps.size / 2
  merits - monotony - 3 * idle_rooms - 2 * area_sums - large_numbers - 8 * echoes
}

// A ratio such as 2 : 3, which is a pleasure to spot.
fn is_neat_ratio(step: Step) -> Bool {
  if step.rule is not :scale { return false }
  (from, to) = ratio(step.inputs[0], step.inputs[1])
  2 <= max(from, to) <= 7
}

// Names go by the drawn size, so that they suit the picture and tell nothing more than it does.
fn name_rooms(drawn: Plan, edit rng: Rng) -> List<Text> {
  chosen = rng.sample(List.filled_by(room_names.size, at => at), drawn.rooms.size).sorted()
  by_size =
    List.filled_by(drawn.rooms.size, at => at).sorted_by(at => drawn.place(drawn.rooms[at]).area())
  var names = List.filled_by(drawn.rooms.size, _ => Text())
  for rank, room in by_size { names[room] = room_names[chosen[rank]] }
  names
}
