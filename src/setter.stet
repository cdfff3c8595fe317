// Sets a puzzle on a house: picks the unknown, and erases the measurements that it doesn't need.
import random { Rng }
import ./facts { Fact, Quantity, side_of }
import ./plan { Axis, Plan }
import ./puzzle { Grade, Puzzle }
import ./shortest
import ./solver { Solver }
import ./chain
import ./soundness { fits }

// Whether the clues are true of the house, and the unknown is the area of one of its rooms.
pub spec fn is_set_on(real: Plan, puzzle: Puzzle) -> Bool {
  (every clue in puzzle.clues { fits(real, clue) })
    and puzzle.answer().quantity is :area(room)
    and real.rooms.has(room)
}

// Tries each room as the unknown, and returns the most distant one that has this grade.
pub fn set(real: Plan, grade: Grade, edit rng: Rng) -> Puzzle? {
  claim if result is some(chosen) { chosen.grade == grade and is_set_on(real, chosen) }

  search = Solver(real.rooms)
  measurements = survey(real, edit rng)

  // A tie would otherwise always go to the room at the top left.
  var rooms = copy real.rooms
  rng.shuffle(edit rooms)
  rooms
    .filter_map(room => pare_down(search, measurements, :area(room)))
    .filter(candidate => candidate.grade == grade)
    .max_by(candidate => candidate.steps.size)
}

// Gives a draft its shortest chain, which may lower its grade. Returns none if that's too short for
// any grade.
pub fn shorten(real: Plan, draft: Puzzle) -> Puzzle? {
  claim if result is some(puzzle) and is_set_on(real, draft) { is_set_on(real, puzzle) }

  unknown = draft.answer().quantity
  steps = shortest.chain_under(draft.steps.size, real.rooms, draft.clues, unknown) else return draft
  Puzzle.of(draft.clues, steps)
}

// Returns every measurement that could be a clue, in the order to try erasing them. Lengths go
// first, since a plan with few lengths makes the reader work through the areas.
fn survey(real: Plan, edit rng: Rng) -> List<Fact> {
  claim every fact in result { fits(real, fact) }

  var lengths = List<Quantity>()
  for block in plan.blocks(real.rooms) {
    for axis in Axis.all {
      outer_walls = real.outline().side(axis.other())
      side = block.side(axis.other())
      is_on_outer_wall = side.from == outer_walls.from or side.to == outer_walls.to
      if is_on_outer_wall or real.rooms.has(block) { lengths.push_unique(side_of(block, axis)) }
    }
  }

  var areas = real.rooms.map(room => Quantity.area(room))
  rng.shuffle(edit lengths)
  rng.shuffle(edit areas)
  (lengths + areas).filter_map(quantity => facts.measure(real, quantity))
}

// Erases each measurement in turn, unless the unknown can't be found without it.
fn pare_down(search: Solver, measurements: [Fact], unknown: Quantity) -> Puzzle? {
  claim if result is some(puzzle) {
    puzzle.answer().quantity == unknown and every clue in puzzle.clues { measurements.has(clue) }
  }

  var clues = measurements.filter(fact => fact.quantity != unknown)
  var steps = try search.solve(clues, unknown)
  for erased in measurements {
    others = clues.filter(clue => clue != erased)
    if chain.uses(steps, erased) { steps = search.solve(others, unknown) else continue }
    clues = others
  }

  // The search isn't exhaustive, so the clues that were erased last may have hidden a shorter
  // chain.
  again = search.solve(clues, unknown) else panic("the chain's own clues were kept")
  Puzzle.of(clues, if again.size < steps.size { again } else { steps })
}
