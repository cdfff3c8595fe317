import ./samples { small_riddle }

test "walls that are close stay apart in a diagram" {
  expect shrunk([0, 1000, 1001, 2000], 100) == [0, 48, 52, 100]
}

test "a diagram marks each fact of its step" {
  made = small_riddle()

  // The steps are a ratio, a sum of lengths, a product and a difference of areas.
  (index, expected) =
    each((0, [1, 1, 1, 0, 1]), (1, [2, 0, 0, 0, 1]), (2, [2, 0, 0, 1, 1]), (3, [0, 1, 1, 1, 1]))
  picture = of_step(made, made.puzzle.steps[index])
  colours: List<Colour> = [:used, :used_tint, :second_tint, :found_tint, :found]
  expect colours.map(colour => picture.text().count(colour.code)) == expected
}
