// Sets many puzzles of one grade, and ranks them by how much fun they'd be to solve.
import random { Rng }
import ./chain { Rule, Step }
import ./facts
import ./house
import ./plan { Plan, Rect }
import ./puzzle { Grade, Puzzle }
import ./setter

// Returns a batch of drafts, with the most interesting first.
pub fn ranked(grade: Grade, draft_count: Size, edit rng: Rng) -> List<(Plan, Puzzle)> {
  claim every draft in result { setter.is_set_on(draft.0, draft.1) }

  var drafts = List<(Plan, Puzzle)>()
  while drafts.size < draft_count {
    real = house.divide(grade.room_count, edit rng)
    if setter.set(real, grade, edit rng) is some(draft) { drafts.push((real, draft)) }
  }

  // Without some luck in the choice, the same few shapes of puzzle would win every time.
  scores = drafts.map(((real, draft)) => interest(real.rooms, draft) + rng.below(8))
  List.filled_by(drafts.size, at => at).sorted_by(at => -scores[at]).map(at => drafts[at])
}

// A good puzzle mixes the rules and needs every room. A dull one adds up room after room, works
// with large numbers, or has an answer that's already printed on the plan.
fn interest(rooms: [Rect], draft: Puzzle) -> Int {
  rules = Rule.all.count(rule => draft.steps.any(step => step.rule == rule))
  facts = draft.clues + draft.steps.map(step => step.found)
  idle_rooms = rooms.count(room => not facts.any(fact => fact.quantity == :area(room)))
  area_sums = draft.steps.count(step => step.rule is :add and step.found.quantity is :area(_))
  large_numbers = facts.count(fact => fact.value > 100)
  echoes = draft.clues.count(clue => clue.value == draft.answer().value)
  cunning = if draft.steps.any(step => is_neat_ratio(step)) { 4 } else { 0 }
  monotony = if rules < min(4, draft.steps.size - 2) { 10 } else { 0 }
  merits = 2 * rules + cunning + draft.steps.size / 2
  merits - monotony - 3 * idle_rooms - 2 * area_sums - large_numbers - 8 * echoes
}

// A ratio such as 2 : 3, which is a pleasure to spot.
fn is_neat_ratio(step: Step) -> Bool {
  if step.rule is not :scale { return false }
  (from, to) = facts.ratio(step.inputs[0], step.inputs[1])
  2 <= max(from, to) <= 7
}
