// Searches for a short chain from the clues to an unknown. This is one of four searches, which each
// answer their own question. None of them sees where the walls stand.
//
// setter.stet asks two, which use only rectangles made of whole rooms:
// - solver.stet: what's a short chain? It's quick enough to try each clue of each draft, but may
//   miss the shortest.
// - shortest.stet: what's the shortest chain? That becomes the key.
//
// fairness.stet asks the other two, for a reader who extends walls. Neither returns a chain:
// - extended.stet: can the unknown be found at all? That shows whether a clue is spare.
// - shortcut.stet: can it be found within so many steps? That shows whether the grade holds.
//   extended.stet lists the steps for it, and it's the only search that may give up.
import ./chain { Rule, Step }
import ./facts { Fact, Quantity, Value, whole_quotient }
import ./inferences { Inference }
import ./plan { Rect }

pub type Solver { by_input: Map<Quantity, List<Inference>> }

pub fn Solver.new(rooms: [Rect]) -> Solver { Solver.of(inferences.all(rooms)) }

pub fn Solver.of(allowed: [Inference]) -> Solver {
  var by_input = Map<Quantity, List<Inference>>()
  for inference in allowed {
    for input in inference.inputs { by_input.get_or_insert(input, []).push(inference) }
  }

  Solver { by_input }
}

// A trail lists the steps that lead to a fact, by their places in the list of steps taken so far.
data Known { value: Value, trail: List<Size> }
data Candidate { step: Step, trail: List<Size>, effort: Int }

// This is Dijkstra's search: it always takes the step with the fewest steps behind it. It keeps
// only one trail for each fact, so it can miss a shorter chain in which two longer trails share
// steps. shortest.stet finds those.
pub fn Solver.solve(self, clues: [Fact], unknown: Quantity) -> List<Step>? {
  claim if result is some(steps) { steps.last()?.found.quantity == unknown }

  var known = Map<Quantity, Known>(), taken = List<Step>(), waiting = Heap<Candidate>()
  for clue in clues { @learn(clue, [], edit known, edit waiting) }

  while waiting.pop(is_better) is some(next) {
    found = next.step.found
    if known.has(found.quantity) { continue }
    trail = next.trail + [taken.size]
    taken.push(next.step)
    if found.quantity == unknown { return trail.map(at => taken[at]) }
    @learn(found, trail, edit known, edit waiting)
  }

  none
}

// Returns every inference that could be a step of some chain from these clues.
pub fn Solver.possible_inferences(self, clues: [Fact]) -> List<Inference> {
  var known = Map<Quantity, Fact>(), waiting = copy clues, possible = List<Inference>()
  while waiting.pop() is some(fact) {
    if known.has(fact.quantity) { continue }
    known[fact.quantity] = fact
    uses = @by_input.get(fact.quantity) else continue
    for inference in uses {
      inputs = inference.inputs.filter_map(input => known.get(input))
      if inputs.size < inference.inputs.size { continue }
      value = work_out(inference.rule, inputs) else continue
      possible.push(inference)
      waiting.push(Fact { quantity: inference.output, value })
    }
  }

  possible
}

fn is_better(a: Candidate, b: Candidate) -> Bool {
  (a.trail.size, a.effort) < (b.trail.size, b.effort)
}

// Records a fact, and queues the steps that it makes possible.
fn Solver.learn(
  self,
  fact: Fact,
  take trail: List<Size>,
  edit known: Map<Quantity, Known>,
  edit waiting: Heap<Candidate>,
) {
  known[fact.quantity] = Known { value: fact.value, trail }
  uses = @by_input.get(fact.quantity) else return
  for inference in uses {
    if candidate(inference, known) is some(next) { waiting.push(next, is_better) }
  }
}

fn candidate(inference: Inference, known: Map<Quantity, Known>) -> Candidate? {
  if known.has(inference.output) or not inference.inputs.all(input => known.has(input)) {
    return none
  }

  var inputs = List<Fact>(), trail = List<Size>()
  for quantity in inference.inputs {
    input = try known.get(quantity)
    inputs.push(Fact { quantity, value: input.value })
    for at in input.trail { trail.push_unique(at) }
  }

  found = Fact { quantity: inference.output, value: try work_out(inference.rule, inputs) }
  step = Step { rule: inference.rule, inputs, found }
  Candidate { effort: effort(step), step, trail }
}

// Returns none unless the result is a whole number.
pub fn work_out(rule: Rule, inputs: [Fact]) -> Value? {
  (a, b) = (inputs[0].value, inputs[1].value)
  match rule {
    :multiply => a * b
    :divide => whole_quotient(a, b)
    :add => a + b
    :subtract => Value.of(a - b)
    :scale if has_whole_side(inputs[0], inputs[2]) => none
    :scale => whole_quotient(inputs[2].value * b, a)
  }
}

// Whether these are an area and a side that divides it. A reader would then find the other side and
// go on from there, so a ratio would only make two steps count as one.
fn has_whole_side(a: Fact, b: Fact) -> Bool {
  match (a.quantity, b.quantity) {
    (:area(_), :length(_, _)) => a.value % b.value == 0
    (:length(_, _), :area(_)) => b.value % a.value == 0
    else => false
  }
}

// Between chains of one length, plain arithmetic beats a ratio, and 1 : 2 beats 7 : 9.
fn effort(step: Step) -> Int {
  if step.rule is not :scale { return 0 }
  (from, to) = facts.ratio(step.inputs[0], step.inputs[1])
  from + to
}
