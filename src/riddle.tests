import ./maker
import ./measurer { expect_a_ruler_to_miss, expect_averages_and_rounding_to_miss }
import ./plan { Axis }
import ./puzzle { Grade }

fn expect_same_but_square(usual: Riddle, made: Riddle) {
  expect (made.seed, made.puzzle, made.drawn.rooms, made.names)
    == (usual.seed, usual.puzzle, usual.drawn.rooms, usual.names)
  for axis in Axis.all {
    walls = made.drawn.walls(axis)
    expect walls.first() == 0 and walls.last() == (usual.drawn.xs + usual.drawn.ys).max()
    for wall in 1..walls.size { expect walls[wall] - walls[wall - 1] >= 28 }
  }

  expect_a_ruler_to_miss(made)
  expect_averages_and_rounding_to_miss(made)
}

test "any squared riddle is the same one, and can't be measured" (grade: Grade, seed: u64) {
  set_time_limit(120s)
  usual = maker.make(grade, seed, draft_count: 1)
  if usual.squared() is some(made) { expect_same_but_square(usual, made) }
}

test "the first 40 easy riddles can all be squared" {
  set_time_limit(120s)
  usual = maker.make(:easy, u64(each(0..40)))
  expect_same_but_square(usual, usual.squared() else panic("it was refused"))
}
