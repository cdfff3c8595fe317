test "a seed always makes the same riddle, and the next seed another" {
  grade = each(Grade.all)
  (made, again) = (make(grade, 7, draft_count: 3), make(grade, 7, draft_count: 3))
  expect (made.seed, made.puzzle, made.drawn, made.names)
    == (7, again.puzzle, again.drawn, again.names)
  expect made.puzzle != make(grade, 8, draft_count: 3).puzzle
}
