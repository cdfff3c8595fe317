test "a seed always makes the same riddle, and the next seed another" {
  grade = each(Grade.all)
  expect make(grade, 7, draft_count: 3) == make(grade, 7, draft_count: 3)
  expect make(grade, 7, draft_count: 3).puzzle != make(grade, 8, draft_count: 3).puzzle
}

test "every room has a name of its own" {
  grade = each(Grade.all)
  made = make(grade, 1, draft_count: 1)
  expect Set.of(made.names).size == grade.room_count
  expect made.names.all(name => room_names.has(name))
}

test "the chosen puzzle mixes the rules" {
  made = make(:medium, u64(each(0..5)))
  expect Set.of(made.puzzle.steps.map(step => step.rule)).size >= 4
}

test "easy riddles differ in length, and some need a ratio" {
  puzzles = List.filled_by(20, seed => make(:easy, u64(seed)).puzzle)
  expect Set.of(puzzles.map(made => made.steps.size)).size > 1
  expect 0 < puzzles.count(made => made.steps.any(step => step.rule is :scale)) < puzzles.size
}

test "scaling the drawing by any one clue misses the answer by a tenth" (grade: Grade, seed: u64) {
  set_time_limit(120s)
  made = make(grade, seed, draft_count: 1)
  answer = made.puzzle.answer()
  for clue in made.puzzle.clues {
    power = if clue.quantity is :area(_) { 1 } else { 2 }
    guess = facts.size_on(made.drawn, answer.quantity) * clue.value.pow(power)
    truth = answer.value * facts.size_on(made.drawn, clue.quantity).pow(power)
    expect 10 * (guess - truth).abs() >= truth
  }
}
