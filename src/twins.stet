// Tells whether two riddles are the same one in disguise.
import ./chain
import ./facts { Quantity }
import ./plan { Axis, Rect }
import ./riddle { Riddle }

// The lines of walls that something lies between along each axis. A length has none along one.
type Lines = (List<Int>, List<Int>)

// What's left of a riddle without its values, names and sizes: its rooms, clues and unknown.
pub type Pattern = (List<Lines>, List<Lines>, Lines)

// One of the eight ways to turn or mirror a plan: which of its axes comes first, and which of them
// are numbered from the far side.
data View { first: Axis, flipped: List<Axis> }

const flips: List<List<Axis>> = [[], [:across], [:down], [:across, :down]]

// Two riddles are twins exactly if their patterns are equal. Twins have the same eight views
// between them, so the least of the eight stands for all.
pub fn pattern(made: Riddle) -> Pattern {
  Axis.all.flat_map(first => flips.map(flipped => seen_from(View { first, flipped }, made))).min()
    else panic("there are eight views")
}

fn seen_from(view: View, made: Riddle) -> Pattern {
  house = made.drawn.outline()
  (
    made.drawn.rooms.map(room => view.lines(house, :area(room))).sorted(),
    made.puzzle.clues.map(clue => view.lines(house, clue.quantity)).sorted(),
    view.lines(house, made.puzzle.answer().quantity),
  )
}

fn View.lines(self, house: Rect, quantity: Quantity) -> Lines {
  (@lines_along(@first, house, quantity), @lines_along(@first.other(), house, quantity))
}

fn View.lines_along(self, axis: Axis, house: Rect, quantity: Quantity) -> List<Int> {
  span = chain.extent(quantity, axis) else return []
  last = house.side(axis).to
  if @flipped.has(axis) { [last - span.to, last - span.from] } else { [span.from, span.to] }
}
