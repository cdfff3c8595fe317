// A plan with every wall extended across the house, so that a step may use any rectangle between
// four wall lines. That allows hundreds of times more steps than whole rooms do, which is too many
// for solver.stet's maps. So each quantity has a number here. solver.stet compares the four
// searches.
import ./chain { Rule }
import ./facts { Fact, Quantity, Value }
import ./inferences
import ./plan { Rect, Span }
import ./shortcut { Outcome, Use }
import ./solver

// An inference between numbered quantities. One with two inputs repeats the second.
data GridStep { rule: Rule, inputs: [u16; 3], output: u16 }

pub type Grid { depth_count: Size, quantities: List<Quantity>, by_input: List<List<GridStep>> }

pub fn Grid.new(outline: Rect) -> Grid {
  (widths, depths) = (spans(outline.x.to), spans(outline.y.to))
  rectangles = widths.flat_map(x => depths.map(y => Rect { x, y }))
  lengths =
    widths.map(x => Quantity.length(:across, x)) + depths.map(y => Quantity.length(:down, y))
  quantities = (lengths + rectangles.map(block => Quantity.area(block))).sorted_by(
    quantity => number(quantity, depths.size)
  )
  var by_input = quantities.map(_ => List<GridStep>())
  inferences.among(rectangles, (rule, inputs, output) => {
    (a, b) = (number(inputs[0], depths.size), number(inputs[1], depths.size))
    c = if inputs.size > 2 { number(inputs[2], depths.size) } else { b }
    step = GridStep { rule, inputs: [a, b, c], output: number(output, depths.size) }
    by_input[a].push(step)
    by_input[b].push(step)
    if c != b { by_input[c].push(step) }
  })

  Grid { depth_count: depths.size, quantities, by_input }
}

// The stretch between every two walls along an axis.
fn spans(last_wall: Size) -> List<Span> {
  var found = List<Span>()
  for to in 0..=last_wall {
    for from in 0..to { found.push(Span { from, to }) }
  }

  found
}

// A span's place in that list, counting from 1.
fn place(span: Span) -> Int { span.to * (span.to - 1) / 2 + span.from + 1 }

// Quantities are laid out like a multiplication table, with the lengths in its margins and nothing
// in its corner.
fn number(quantity: Quantity, depth_count: Size) -> u16 {
  (row, column) = match quantity {
    :length(:across, span) => (place(span), 0)
    :length(:down, span) => (0, place(span))
    :area(block) => (place(block.x), place(block.y))
  }

  u16(row * (depth_count + 1) + column - 1)
}

// Returns none unless the inputs are known, and the rules allow the step with their values.
fn GridStep.value(self, known: [Fact?]) -> Value? {
  solver.work_out(@rule, [try known[@inputs[0]], try known[@inputs[1]], try known[@inputs[2]]])
}

// Works out all that follows from the clues, and lists it by number.
fn Grid.work_out_all(self, clues: [Fact]) -> List<Fact?> {
  var known = List<Fact?>.filled(@quantities.size, none), waiting = copy clues
  while waiting.pop() is some(fact) {
    at = number(fact.quantity, @depth_count)
    if known[at] is not none { continue }
    known[at] = fact
    for step in @by_input[at] {
      if known[step.output] is none and step.value(known) is some(value) {
        waiting.push(Fact { quantity: @quantities[step.output], value })
      }
    }
  }

  known
}

// Whether a chain of any length leads from the clues to the unknown.
pub fn Grid.can_solve(self, clues: [Fact], unknown: Quantity) -> Bool {
  @work_out_all(clues)[number(unknown, @depth_count)] is not none
}

// Looks for a chain of at most `max_steps` steps.
pub fn Grid.search(
  self,
  clues: [Fact],
  unknown: Quantity,
  max_steps: Size,
  max_tries: Int? = none,
) -> Outcome {
  known = @work_out_all(clues)
  uses = List.filled_by(known.size, at => @uses_of(u16(at), known))
  given = clues.map(clue => number(clue.quantity, @depth_count))
  shortcut.search(uses, given, number(unknown, @depth_count), max_steps, max_tries)
}

// The inputs that a step needs besides `fact`, in rising order. If there's one, it's repeated.
fn GridStep.inputs_besides(self, fact: u16) -> [u16; 2] {
  var lowest = u16.max_value(), highest: u16 = 0
  for input in @inputs {
    if input == fact { continue }
    lowest = min(lowest, input)
    highest = max(highest, input)
  }

  [lowest, highest]
}

// The allowed steps that take `fact` as an input.
fn Grid.uses_of(self, fact: u16, known: [Fact?]) -> List<Use> {
  var uses = List<Use>()
  for step in @by_input[fact] {
    if step.value(known) is none { continue }
    uses.push(Use { others: step.inputs_besides(fact), output: step.output })
  }

  // A ratio among four areas can often be read along either axis, so sorting brings the two copies
  // together. The key is the three numbers side by side in one Int, as that's the quickest sort for
  // a long list. The search tries facts in this order, so another could change where it gives up.
  uses.sort_by_int(use => (Int(use.others[0]) << 32) | (Int(use.others[1]) << 16) | Int(use.output))
  uses.dedup()
  uses
}
