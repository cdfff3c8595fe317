// A slow, plain count of the fewest steps that a puzzle needs. It's written from the rules in
// README.md and NOTES.md, and shares no code with the solver, its inferences or plan.blocks.
import ./facts { Fact, Quantity }
import ./plan { Axis, Rect, Span }

// The rectangles that a step may use.
type Reach = whole_rooms | extended_walls

// The two sides have the same sum, or else the same product. Any term can be found from the rest.
data Equation { is_sum: Bool, left: List<Quantity>, right: List<Quantity> }

fn spans(rooms: [Rect], axis: Axis) -> List<Span> {
  var found = List<Span>()
  for to in 0..=(rooms.map(room => room.side(axis).to).max() else 0) {
    for from in 0..to { found.push(Span { from, to }) }
  }

  found
}

fn is_made_of_rooms(rooms: [Rect], block: Rect) -> Bool {
  rooms.filter(room => block.contains(room)).sum(room => room.area()) == block.area()
}

fn equations(rooms: [Rect], reach: Reach) -> List<Equation> {
  blocks = spans(rooms, :across)
    .flat_map(x => spans(rooms, :down).map(y => Rect { x, y }))
    .filter(block => reach is :extended_walls or is_made_of_rooms(rooms, block))
  var found = blocks.map(block => Equation {
    is_sum: false,
    left: [:length(:across, block.x), :length(:down, block.y)],
    right: [:area(block)],
  })

  for axis in Axis.all {
    for whole in spans(rooms, axis) {
      for middle in whole.from + 1..whole.to {
        (a, b) = (Span { ..whole, to: middle }, Span { ..whole, from: middle })
        found.push(Equation {
          is_sum: true,
          left: [:length(axis, a), :length(axis, b)],
          right: [:length(axis, whole)],
        })
      }
    }

    for a in blocks {
      for b in blocks { found += in_a_row(axis, a, b, blocks) }
    }
  }

  found
}

// What follows if two blocks lie in a row along the axis, between the same two walls.
fn in_a_row(axis: Axis, a: Rect, b: Rect, blocks: [Rect]) -> List<Equation> {
  (a_side, b_side) = (a.side(axis), b.side(axis))
  is_before_or_inside = a_side.to <= b_side.from or (a != b and b.contains(a))
  if a.side(axis.other()) != b.side(axis.other()) or not is_before_or_inside { return [] }
  var found: List<Equation> = [
    Equation {
      is_sum: false,
      left: [:area(a), :length(axis, b_side)],
      right: [:area(b), :length(axis, a_side)],
    },
  ]
  if a_side.to == b_side.from {
    both = a.with_side(axis, Span { from: a_side.from, to: b_side.to })
    found.push(Equation { is_sum: true, left: [:area(a), :area(b)], right: [:area(both)] })
  }

  for c in blocks {
    d = c.with_side(axis, b_side)
    if c.side(axis) == a_side and not c.overlaps(a) and blocks.has(d) {
      found.push(Equation {
        is_sum: false,
        left: [:area(a), :area(d)],
        right: [:area(b), :area(c)],
      })
    }
  }

  found
}

// Returns none unless the other terms are known, and the step is allowed.
fn Equation.solve(self, term: Quantity, known: Map<Quantity, Int>) -> Int? {
  (own, opposite) = if @left.has(term) { (@left, @right) } else { (@right, @left) }
  var beside = if @is_sum { 0 } else { 1 }, total = beside
  for other in own.filter(other => other != term) { beside = try known.get(other) }
  for other in opposite {
    value = try known.get(other)
    total = if @is_sum { total + value } else { total * value }
  }

  if @is_sum { return total - beside }

  // A ratio of areas to lengths is only for a shared side that isn't whole.
  if @right is [area, :length(axis, span)] {
    (pair_area, pair_side) = if term == area or term == @left[1] {
      (@left[0], Quantity.length(axis, span))
    } else {
      (area, @left[1])
    }

    if (try known.get(pair_area)) % (try known.get(pair_side)) == 0 { return none }
  }

  if total % beside == 0 { total / beside } else { none }
}

// For each fact that can be found, lists what each step to it needs besides the clues. Facts are
// numbered, and the unknown is 0.
fn ways_to(
  unknown: Quantity,
  rooms: [Rect],
  clues: [Fact],
  reach: Reach,
) -> List<List<List<Size>>> {
  all_equations = equations(rooms, reach)
  var known = Map.of(clues, clue => (clue.quantity, Int(clue.value)))
  var steps = Set<(Quantity, List<Quantity>)>(), before = -1
  while steps.size > before {
    before = steps.size
    for equation in all_equations {
      terms = equation.left + equation.right
      for term in terms {
        value = equation.solve(term, known) else continue
        expect (known.get(term) else value) == value
        known[term] = value
        steps.add((term, terms.filter(other => other != term)))
      }
    }
  }

  sought = [unknown] + known.keys()
    .filter(other => other != unknown and not clues.any(clue => clue.quantity == other))
  sought.map(
    output => steps.keys()
      .filter(step => step.0 == output)
      .map(step => step.1.filter_map(input => sought.find(input)))
  )
}

// `picked[at]` is the way that was picked to `needed[at]`.
fn rests_on(fact: Size, base: Size, needed: [Size], picked: [List<Size>]) -> Bool {
  if fact == base { return true }
  inputs = picked.get(needed.find(fact) else return false) else return false
  inputs.any(input => rests_on(input, base, needed, picked))
}

// Works back from the unknown, and tries every way to each fact that's needed.
fn can_finish(
  ways: [List<List<Size>>],
  limit: Size,
  edit needed: List<Size>,
  edit picked: List<List<Size>>,
) -> Bool {
  if needed.size > limit { return false }
  fact = needed.get(picked.size) else return true
  count = needed.size
  for inputs in ways[fact] {
    if inputs.any(input => rests_on(input, fact, needed, picked)) { continue }
    for input in inputs { needed.push_unique(input) }
    picked.push(inputs)
    if can_finish(ways, limit, edit needed, edit picked) { return true }
    picked.truncate(picked.size - 1)
    needed.truncate(count)
  }

  false
}

pub fn has_chain_within(limit: Size, rooms: [Rect], clues: [Fact], unknown: Quantity) -> Bool {
  var needed: List<Size> = [0], picked = List<List<Size>>()
  can_finish(ways_to(unknown, rooms, clues, :whole_rooms), limit, edit needed, edit picked)
}

// Works forward from the clues. Each fact that comes within a step is either learned or passed over
// for good, and those before `offered[from]` are settled.
fn can_reach(
  uses: [List<(Size, List<Size>)>],
  limit: Int,
  edit is_known: [Bool],
  offered: [Size],
  from: Size,
) -> Bool {
  if offered.has(0) { return limit >= 1 }
  if limit <= 1 { return false }
  for at in from..offered.size {
    is_known[offered[at]] = true
    var more = copy offered
    for (output, inputs) in uses[offered[at]] {
      // Only the unknown is worth finding with the last step.
      if limit == 2 and output != 0 { break }
      if inputs.all(input => is_known[input]) { more.push_unique(output) }
    }

    if can_reach(uses, limit - 1, edit is_known, more, at + 1) { return true }
    is_known[offered[at]] = false
  }

  false
}

// With walls extended, there are too many ways to each fact to work back through them all.
pub fn has_extended_chain_within(
  limit: Size,
  rooms: [Rect],
  clues: [Fact],
  unknown: Quantity,
) -> Bool {
  ways = ways_to(unknown, rooms, clues, :extended_walls)
  var uses = ways.map(_ => List<(Size, List<Size>)>()), offered = List<Size>()
  for output, choices in ways {
    for inputs in choices {
      if inputs.is_empty() { offered.push_unique(output) }
      for input in inputs { uses[input].push((output, inputs)) }
    }
  }

  var is_known = List.filled(ways.size, false)
  can_reach(uses, limit, edit is_known, offered, 0)
}

fn can_find(unknown: Quantity, all_equations: [Equation], clues: [Fact]) -> Bool {
  var known = Map.of(clues, clue => (clue.quantity, Int(clue.value))), before = 0
  while known.size > before {
    before = known.size
    for equation in all_equations {
      [term] = (equation.left + equation.right).filter(other => not known.has(other)) else continue
      known[term] = equation.solve(term, known) else continue
    }
  }

  known.has(unknown)
}

// Each clue that a reader who extends walls can do without.
pub fn spare_clues(rooms: [Rect], clues: [Fact], unknown: Quantity) -> List<Fact> {
  all_equations = equations(rooms, :extended_walls)
  expect can_find(unknown, all_equations, clues)
  clues.filter(spared => can_find(unknown, all_equations, clues.filter(clue => clue != spared)))
}
