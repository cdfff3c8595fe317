import ./maker
import ./model
import ./puzzle { Grade }
import ./riddle { Riddle }

// The model has to find a chain as long as the key, so it can't pass by finding nothing.
fn expect_the_shortest_key(made: Riddle) {
  (rooms, clues, unknown) = (made.drawn.rooms, made.puzzle.clues, made.puzzle.answer().quantity)
  expect model.has_chain_within(made.puzzle.steps.size, rooms, clues, unknown)
  expect not model.has_chain_within(made.puzzle.steps.size - 1, rooms, clues, unknown)
}

test "a search of every chain finds none that's shorter than the key" {
  set_time_limit(120s)
  expect_the_shortest_key(
    maker.make(each(Grade.easy, Grade.medium, Grade.hard), u64(each(0..30)), draft_count: 2)
  )
}

test "the key of medium riddle 0 takes eight steps, where the quick solver takes nine" {
  made = maker.make(:medium, 0)
  expect made.puzzle.steps.map(step => step.found.value).sorted() == [7, 9, 10, 12, 14, 28, 66, 126]
  expect_the_shortest_key(made)
}

test "a search of every chain finds none that's shorter than a fiendish key" {
  set_time_limit(120s)
  expect_the_shortest_key(maker.make(:fiendish, u64(each(0..12)), draft_count: 1))
}

test "hard riddle 17 passes over a draft that a shortcut makes medium" {
  set_time_limit(120s)
  made = maker.make(:hard, 17)
  expect made.puzzle.steps.size >= 10
  expect_the_shortest_key(made)
}
