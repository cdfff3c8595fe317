import ./maker

test "the chosen puzzle mixes the rules" {
  made = maker.make(:medium, u64(each(0..5)))
  expect Set.of(made.puzzle.steps.map(step => step.rule)).size >= 4
}

test "easy riddles differ in length, and some need a ratio" {
  puzzles = List.filled_by(20, seed => maker.make(:easy, u64(seed)).puzzle)
  expect Set.of(puzzles.map(puzzle => puzzle.steps.size)).size > 1
  expect 0 < puzzles.count(puzzle => puzzle.steps.any(step => step.rule is :scale)) < puzzles.size
}
