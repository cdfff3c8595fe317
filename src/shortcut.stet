// Settles whether the goal can be reached within some number of steps. shortest.stet does that for
// the key, but with walls extended it would take minutes. solver.stet compares the four searches.
//
// The search works forward from the clues, and tries each set of facts once. A cut is a set of
// facts that no chain can avoid, so cuts that have no fact in common each take a step of their own.
// The search turns back when more such cuts are unmet than it has steps left.
import bitset { BitSet }
import random { Rng }

// One use of a fact: with these two others, which may be the same, it gives the output.
pub data Use { others: [u16; 2], output: u16 }

pub type Outcome = found | ruled_out | gave_up

// Cuts can be picked in many ways, and each family of them rules out chains that the others allow.
const family_count = 8

const greedy_attempts = 100

// Some of the cuts in each family, with a bit for each.
type Cuts = [u32; family_count]

// What a reader knows. `offered` lists the facts in the order that they came within one step.
type Progress { is_known: List<Bool>, is_offered: List<Bool>, offered: List<u16> = [] }

fn Progress.new(uses: [List<Use>], clues: [u16]) -> Progress {
  var start = Progress {
    is_known: List.filled(uses.size, false),
    is_offered: List.filled(uses.size, false),
  }

  for clue in clues { start.is_offered[clue] = true }
  for clue in clues { start.learn(clue, uses) }
  start
}

fn Progress.learn(edit self, fact: u16, uses: [List<Use>]) {
  @is_known[fact] = true
  for use in uses[fact] {
    // This is the hot line, and with `and` its branches would be hard to predict.
    if @is_known[use.others[0]] & @is_known[use.others[1]] & (not @is_offered[use.output]) {
      @is_offered[use.output] = true
      @offered.push(use.output)
    }
  }
}

// Undoes learning a fact, given how many had been offered before it.
fn Progress.forget(edit self, fact: u16, offered_count: Size) {
  @is_known[fact] = false
  for withdrawn in @offered[offered_count..] { @is_offered[withdrawn] = false }
  @offered.truncate(offered_count)
}

type ForwardSearch {
  uses: [List<Use>],
  goal: u16,
  cuts_by_fact: List<Cuts>,
  progress: Progress,
  tries_left: Int?,
}

// `uses` lists each fact's uses. After `max_tries` sets of facts, if that's given, the search tries
// some greedy chains and then gives up.
pub fn search(
  uses: [List<Use>],
  clues: [u16],
  goal: u16,
  max_steps: Size,
  max_tries: Int?,
) -> Outcome {
  require 1 <= max_steps <= 32, not clues.has(goal)

  progress = Progress(uses, clues)
  var cuts_by_fact = List<Cuts>.filled(uses.size, [0; family_count])
  var unmet: Cuts = [0; family_count]
  var rng = random.new(0)
  for family in 0..family_count {
    cuts = cuts_apart(progress, uses, goal, max_steps - 1, edit rng) else return :ruled_out
    for at, cut in cuts {
      unmet[family] |= u32(1) << at
      for fact in cut { cuts_by_fact[fact][family] = u32(1) << at }
    }
  }

  var state = ForwardSearch { uses, goal, cuts_by_fact, progress, tries_left: max_tries }
  outcome = state.go_on(0, unmet, max_steps - 1)
  if outcome is not :gave_up { return outcome }
  for _ in 0..greedy_attempts {
    if greedy_length(uses, clues, goal, edit rng) is some(steps) and steps <= max_steps {
      return :found
    }
  }

  :gave_up
}

// Learns at most `spare` facts before the goal, and none that was offered before place `from`.
fn ForwardSearch.go_on(edit self, from: Size, unmet: Cuts, spare: Int) -> Outcome {
  if @progress.is_offered[@goal] { return :found }
  if @tries_left == 0 { return :gave_up }
  @tries_left = @tries_left.map(tries => tries - 1)

  offered_count = @progress.offered.size
  for at in from..offered_count {
    fact = @progress.offered[at]
    still_unmet = left_to_meet(unmet, @cuts_by_fact[fact], spare - 1) else continue
    @progress.learn(fact, @uses)
    outcome = @go_on(at + 1, still_unmet, spare - 1)
    @progress.forget(fact, offered_count)
    if outcome is not :ruled_out { return outcome }
  }

  :ruled_out
}

// Returns none if the cuts that are left would take more than `spare` steps.
fn left_to_meet(take unmet: Cuts, met: Cuts, spare: Int) -> Cuts? {
  for family in 0..family_count {
    unmet[family] &= ~met[family]
    if unmet[family].count_ones() > spare { return none }
  }

  unmet
}

// Picks cuts that have no fact in common, and don't have the goal. Returns none on finding more
// than `limit` of them.
fn cuts_apart(
  start: Progress,
  uses: [List<Use>],
  goal: u16,
  limit: Size,
  edit rng: Rng,
) -> List<List<u16>>? {
  var order = List.filled_by(uses.size, at => u16(at))
  rng.shuffle(edit order)

  var cuts = List<List<u16>>(), is_cut = List.filled(uses.size, false), reached = copy start
  while not reached.is_offered[goal] {
    if cuts.size == limit { return none }
    cut = next_cut(reached, uses, goal, is_cut, order)
    for fact in cut { is_cut[fact] = true }
    for fact in cut {
      if reached.is_offered[fact] and not reached.is_known[fact] {
        reached.learn_through(fact, is_cut, uses, goal)
      }
    }

    cuts.push(cut)
  }

  cuts
}

// Learns all that it can without coming within a step of the goal. Every chain needs one of the
// facts that it had to refuse. It never refuses one that's already in a cut.
fn next_cut(
  take reached: Progress,
  uses: [List<Use>],
  goal: u16,
  is_cut: [Bool],
  order: [u16],
) -> List<u16> {
  var is_refused = List.filled(uses.size, false), seen = 0
  while reached.offered.size > seen {
    seen = reached.offered.size
    for fact in order {
      if not reached.is_offered[fact] or reached.is_known[fact] or is_refused[fact] { continue }
      var trial = copy reached
      trial.learn_through(fact, is_cut, uses, goal)
      if trial.is_offered[goal] { is_refused[fact] = true } else { reached = trial }
    }
  }

  order.filter(fact => is_refused[fact])
}

// Learns a fact, and then each free one that it leads to, until the goal is within a step.
fn Progress.learn_through(edit self, fact: u16, is_free: [Bool], uses: [List<Use>], goal: u16) {
  var at = @offered.size
  @learn(fact, uses)
  while at < @offered.size and not @is_offered[goal] {
    if is_free[@offered[at]] { @learn(@offered[at], uses) }
    at += 1
  }
}

// The steps that lead to a fact. `luck` settles ties.
data Trail { fact: u16, steps: BitSet, length: Size, luck: Int }

fn is_better(a: Trail, b: Trail) -> Bool { (a.length, a.luck) < (b.length, b.luck) }

// Like Solver.solve, this keeps one trail to each fact, and so may miss the shortest chain. But it
// breaks ties at random, and several attempts seldom all miss.
fn greedy_length(uses: [List<Use>], clues: [u16], goal: u16, edit rng: Rng) -> Size? {
  var trails = uses.map(_ => BitSet())
  var is_known = List.filled(uses.size, false)
  var waiting = Heap<Trail>()
  for clue in clues {
    waiting.push(Trail { fact: clue, steps: BitSet(), length: 0, luck: 0 }, is_better)
  }

  var shortest_seen = List.filled(uses.size, uses.size)
  while waiting.pop(is_better) is some(next) {
    if next.fact == goal { return next.length }
    if is_known[next.fact] { continue }
    is_known[next.fact] = true
    trails[next.fact] = next.steps
    for use in uses[next.fact] {
      if is_known[use.output] or not use.others.all(other => is_known[other]) { continue }
      var steps = copy next.steps
      for other in use.others { steps.add_all(trails[other]) }
      steps.add(use.output)
      length = steps.count()
      if length > shortest_seen[use.output] { continue }
      shortest_seen[use.output] = length
      waiting.push(Trail { fact: use.output, steps, length, luck: rng.below(1000) }, is_better)
    }
  }

  none
}
