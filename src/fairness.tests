import ./facts { Fact }
import ./maker
import ./model
import ./puzzle { Grade }
import ./riddle { Riddle }

test "no chain at all reaches the answer with a clue left out" {
  set_time_limit(120s)
  made = maker.make(each(Grade.all), u64(each(0..5)), draft_count: 1)
  for spared in made.puzzle.clues {
    others = made.puzzle.clues.filter(clue => clue != spared)
    expect not model.has_chain_within(1000, made.drawn.rooms, others, made.puzzle.answer().quantity)
  }
}

fn spare_clues(made: Riddle) -> List<Fact> {
  model.spare_clues(made.drawn.rooms, made.puzzle.clues, made.puzzle.answer().quantity)
}

test "medium 1 and 48 and hard 23 need every clue, even if walls are extended" {
  set_time_limit(120s)
  (grade, seed) = each((Grade.medium, 1), (Grade.medium, 48), (Grade.hard, 23))
  expect spare_clues(maker.make(grade, u64(seed))) == []
}

test "any riddle needs every clue, even if walls are extended" (grade: Grade, seed: u64) {
  set_time_limit(120s)
  expect spare_clues(maker.make(grade, seed, draft_count: 1)) == []
}

fn has_shortcut(made: Riddle, max_steps: Size) -> Bool {
  unknown = made.puzzle.answer().quantity
  model.has_extended_chain_within(max_steps, made.drawn.rooms, made.puzzle.clues, unknown)
}

test "medium 1 and 30 take six steps, even if walls are extended" {
  expect not has_shortcut(maker.make(:medium, u64(each(1, 30))), 5)
}

test "hard 13 and 46 take ten steps, even if walls are extended" {
  set_time_limit(120s)
  expect not has_shortcut(maker.make(:hard, u64(each(13, 46))), 9)
}

test "any riddle up to hard keeps its grade, even if walls are extended" (seed: u64) {
  set_time_limit(120s)
  for (grade, too_few) in [(Grade.easy, 2), (Grade.medium, 5), (Grade.hard, 9)] {
    expect not has_shortcut(maker.make(grade, seed, draft_count: 1), too_few)
  }
}

// The model would take too long over fourteen steps.
test "fiendish 7 takes more than eleven steps, even if walls are extended" {
  set_time_limit(480s)
  expect not has_shortcut(maker.make(:fiendish, 7), 11)
}
