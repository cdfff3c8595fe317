// Finds the shortest chain that the rules allow. This is too slow for the thousands of searches
// that go into a riddle's drafts, so it's run on just the one that's chosen. solver.stet compares
// the four searches.
//
// Each step finds one fact, so the shortest chain is the smallest set of facts within which the
// unknown can be reached. A cut is a set of facts that no chain can avoid. The search only tries
// sets that meet every cut that it knows of, and each set that fails gives it a new cut.
import bitset { BitSet }
import ./chain { Step }
import ./facts { Fact, Quantity }
import ./inferences { Inference }
import ./plan { Rect }
import ./solver { Solver }

// The facts that one inference needs besides the clues, and the one that it gives, by number.
data Recipe { inputs: BitSet, output: Size }

type SetSearch { recipes: List<Recipe>, fact_count: Size, goal: Size, cuts: List<BitSet> = [] }

// Returns the shortest chain, or none if there's none with fewer than `limit` steps.
pub fn chain_under(limit: Size, rooms: [Rect], clues: [Fact], unknown: Quantity) -> List<Step>? {
  claim if result is some(steps) { steps.last()?.found.quantity == unknown }

  possible = Solver(rooms)
    .possible_inferences(clues)
    .filter(inference => not clues.any(clue => clue.quantity == inference.output))
  quantities = Set.of(possible.map(inference => inference.output)).keys()
  recipes = possible.map(inference => numbered(inference, quantities))
  var search = SetSearch {
    recipes,
    fact_count: quantities.size,
    goal: try quantities.find(unknown),
  }

  var best = try search.complete(BitSet(), BitSet(), limit - 1)
  while search.complete(BitSet(), BitSet(), best.count() - 1) is some(smaller) { best = smaller }

  // The solver puts the steps in order, and picks the easiest way to each fact.
  needed = best.list().map(number => quantities[number])
  Solver.of(possible.filter(inference => needed.has(inference.output))).solve(clues, unknown)
}

fn numbered(inference: Inference, quantities: [Quantity]) -> Recipe {
  Recipe {
    inputs: BitSet.of(inference.inputs.filter_map(input => quantities.find(input))),
    output: quantities.find(inference.output) else panic("every output is listed"),
  }
}

// Adds at most `spare` facts to `chosen`, none of them banned, so that the goal can be reached.
fn SetSearch.complete(edit self, chosen: BitSet, take banned: BitSet, spare: Int) -> BitSet? {
  if spare < 0 { return none }
  if @cuts.all(cut => cut.has_any(chosen)) {
    if @reaches_goal(chosen) { return chosen }
    @cuts.push(@cut_that_misses(chosen))
  }

  unmet = @cuts
    .filter(cut => not cut.has_any(chosen))
    .map(cut => without(cut, banned))
    .sorted_by(cut => cut.count())
  if count_apart(unmet) > spare { return none }
  for fact in unmet[0].list() {
    if @complete(with_fact(copy chosen, fact), copy banned, spare - 1) is some(enough) {
      return enough
    }

    banned.add(fact)  // Every set that has this fact has now been ruled out.
  }

  none
}

fn SetSearch.reaches_goal(self, allowed: BitSet) -> Bool {
  var known = BitSet(), is_growing = true
  while is_growing {
    is_growing = false
    for recipe in @recipes {
      if allowed.has(recipe.output) and known.has_all(recipe.inputs) and known.add(recipe.output) {
        is_growing = true
      }
    }
  }

  known.has(@goal)
}

// Grows a set that fails until any other fact would make it succeed. Every chain needs one of
// those.
fn SetSearch.cut_that_misses(self, take failing: BitSet) -> BitSet {
  for fact in 0..@fact_count {
    if not @reaches_goal(with_fact(copy failing, fact)) { failing.add(fact) }
  }

  failing.complement(@fact_count)
}

// Counts some cuts that have no fact in common, since each of them takes a step of its own.
fn count_apart(cuts: [BitSet]) -> Int {
  var used = BitSet(), count = 0
  for cut in cuts {
    if cut.has_any(used) { continue }
    used.add_all(cut)
    count += 1
  }

  count
}

fn with_fact(take set: BitSet, fact: Size) -> BitSet {
  set.add(fact)
  set
}

fn without(take set: BitSet, others: BitSet) -> BitSet {
  set.remove_all(others)
  set
}
