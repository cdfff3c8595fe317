import ./maker
import ./measurer { expect_a_ruler_to_miss, expect_averages_and_rounding_to_miss }
import ./plan { rect }
import ./puzzle { Grade }
import ./samples { area, depth, width }

// Two rooms side by side, drawn 50 pixels deep. The left one is 40 pixels wide.
fn drawn_with(right_width: Size) -> Plan {
  Plan([rect(0, 0, 40, 50), rect(40, 0, 40 + right_width, 50)])
}

test "a drawing that's within a tenth of the truth doesn't fool a ruler" {
  clue = each(area(0, 0, 1, 1, 20), width(0, 1, 4), depth(0, 1, 5))
  answer = area(1, 0, 2, 1, 50)
  expect not is_fooled(drawn_with(each(90, 91, 100, 109, 110)), [clue], answer)
  expect is_fooled(drawn_with(each(89, 111)), [clue], answer)
}

test "stretching all of one axis doesn't fool a ruler" {
  expect not is_fooled(drawn_with(100), [width(0, 1, 4), depth(0, 1, 10)], area(1, 0, 2, 1, 100))
}

test "two scales that err in opposite ways don't fool a ruler" {
  // The width's scale gives 50 m², and the area's gives 100 m².
  clues = [width(0, 1, 4), area(0, 0, 1, 1, 40)]
  expect not is_fooled(drawn_with(100), clues, area(1, 0, 2, 1, 75))
  expect is_fooled(drawn_with(100), clues, area(1, 0, 2, 1, each(45, 112)))
}

test "sides that round to the answer don't fool a ruler, and a half may round either way" {
  (clue, answer) = (width(0, 1, 4), area(1, 0, 2, 1, 15))
  expect not is_fooled(drawn_with(each(25, 26, 34, 35)), [clue], answer)
  expect is_fooled(drawn_with(each(24, 36)), [clue], answer)
}

test "scaling the drawing misses the answer by more than a tenth" (grade: Grade, seed: u64) {
  set_time_limit(120s)
  expect_a_ruler_to_miss(maker.make(grade, seed, draft_count: 1))
}

// One way to draw this riddle misses by exactly a tenth, which rounding can make look like more.
test "scaling hard riddle 258 misses by more than a tenth" {
  set_time_limit(120s)
  expect_a_ruler_to_miss(maker.make(:hard, 258))
}

test "the scale of easy riddle 26's given areas together doesn't give its answer" {
  made = maker.make(:easy, 26)
  expect measurer.guess_from_areas(made).round() != F64(made.puzzle.answer().value)
}

test "measuring easy riddle 92 to the nearest metre doesn't give its answer" {
  made = maker.make(:easy, 92)
  for given in made.puzzle.clues.filter(clue => clue.quantity is :length(_, _)) {
    expect measurer.rounded_side(made, :across, given) * measurer.rounded_side(made, :down, given)
      != F64(made.puzzle.answer().value)
  }
}

test "averaged scales miss by a tenth, and rounded sides miss too" (grade: Grade, seed: u64) {
  set_time_limit(120s)
  expect_averages_and_rounding_to_miss(maker.make(grade, seed, draft_count: 1))
}
