import ./facts { Fact, Quantity }
import ./maker
import ./model
import ./plan { Axis }
import ./puzzle { Grade }

// Scales the drawing by each clue, and by each width and depth together.
fn expect_a_ruler_to_miss(made: Riddle) {
  answer = made.puzzle.answer()
  var scales = List<List<Fact>>()
  for a in made.puzzle.clues {
    scales.push(if a.quantity is :area(_) { [a] } else { [a, a] })
    for b in made.puzzle.clues {
      if a.quantity is :length(:across, _) and b.quantity is :length(:down, _) {
        scales.push([a, b])
      }
    }
  }

  for scale in scales {
    var guess = facts.size_on(made.drawn, answer.quantity), truth: Int = answer.value
    for clue in scale {
      guess *= clue.value
      truth *= facts.size_on(made.drawn, clue.quantity)
    }

    expect 10 * (guess - truth).abs() > truth
  }
}

test "scaling the drawing misses the answer by more than a tenth" (grade: Grade, seed: u64) {
  set_time_limit(120s)
  expect_a_ruler_to_miss(maker.make(grade, seed, draft_count: 1))
}

test "hard riddle 258, whose Kitchen once gave a miss of exactly a tenth" {
  set_time_limit(120s)
  expect_a_ruler_to_miss(maker.make(:hard, 258))
}

fn pixels(made: Riddle, quantity: Quantity) -> F64 { F64(facts.size_on(made.drawn, quantity)) }

// Measures the unknown by the scale of all the given areas together.
fn guess_from_areas(made: Riddle) -> F64 {
  areas = made.puzzle.clues.filter(clue => clue.quantity is :area(_))
  scale = areas.sum(clue => F64(clue.value)) / areas.sum(clue => pixels(made, clue.quantity))
  scale * pixels(made, made.puzzle.answer().quantity)
}

// Measures one side of the unknown to the nearest metre, by the scale of a given length.
fn rounded_side(made: Riddle, axis: Axis, given: Fact) -> F64 {
  :area(room) = made.puzzle.answer().quantity else panic("the unknown is an area")
  (
    pixels(made, facts.side_of(room, axis)) * F64(given.value) / pixels(made, given.quantity)
  ).round()
}

test "the scale of easy riddle 26's given areas together doesn't give its answer" {
  made = maker.make(:easy, 26)
  expect guess_from_areas(made).round() != F64(made.puzzle.answer().value)
}

test "measuring easy riddle 92 to the nearest metre doesn't give its answer" {
  made = maker.make(:easy, 92)
  for given in made.puzzle.clues.filter(clue => clue.quantity is :length(_, _)) {
    expect rounded_side(made, :across, given) * rounded_side(made, :down, given)
      != F64(made.puzzle.answer().value)
  }
}

fn expect_averages_and_rounding_to_miss(made: Riddle) {
  answer = F64(made.puzzle.answer().value)
  lengths = made.puzzle.clues.filter(clue => clue.quantity is :length(_, _))
  if lengths.size < made.puzzle.clues.size {
    expect (guess_from_areas(made) - answer).abs() > answer / 10.0
  }

  for a in lengths {
    for b in lengths {
      expect rounded_side(made, :across, a) * rounded_side(made, :down, b) != answer
    }
  }
}

test "averaged scales miss by a tenth, and rounded sides miss too" (grade: Grade, seed: u64) {
  set_time_limit(120s)
  expect_averages_and_rounding_to_miss(maker.make(grade, seed, draft_count: 1))
}

fn expect_same_but_square(usual: Riddle, made: Riddle) {
  expect (made.seed, made.puzzle, made.drawn.rooms, made.names)
    == (usual.seed, usual.puzzle, usual.drawn.rooms, usual.names)
  for axis in Axis.all {
    walls = made.drawn.walls(axis)
    expect walls.first() == 0 and walls.last() == (usual.drawn.xs + usual.drawn.ys).max()
    for wall in 1..walls.size { expect walls[wall] - walls[wall - 1] >= 28 }
  }

  expect_a_ruler_to_miss(made)
  expect_averages_and_rounding_to_miss(made)
}

test "any squared riddle is the same one, and can't be measured" (grade: Grade, seed: u64) {
  set_time_limit(120s)
  usual = maker.make(grade, seed, draft_count: 1)
  if usual.squared() is some(made) { expect_same_but_square(usual, made) }
}

test "the first 40 easy riddles can all be squared" {
  set_time_limit(120s)
  usual = maker.make(:easy, u64(each(0..40)))
  expect_same_but_square(usual, usual.squared() else panic("it was refused"))
}

// The model has to find a chain as long as the key, so it can't pass by finding nothing.
fn expect_the_shortest_key(made: Riddle) {
  (rooms, clues, unknown) = (made.drawn.rooms, made.puzzle.clues, made.puzzle.answer().quantity)
  expect model.has_chain_within(made.puzzle.steps.size, rooms, clues, unknown)
  expect not model.has_chain_within(made.puzzle.steps.size - 1, rooms, clues, unknown)
}

test "a search of every chain finds none that's shorter than the key" {
  set_time_limit(120s)
  expect_the_shortest_key(
    maker.make(each(Grade.easy, Grade.medium, Grade.hard), u64(each(0..30)), draft_count: 2)
  )
}

test "medium riddle 0, whose key once took nine steps, takes eight" {
  made = maker.make(:medium, 0)
  expect made.puzzle.steps.map(step => step.found.value).sorted() == [7, 9, 10, 12, 14, 28, 66, 126]
  expect_the_shortest_key(made)
}

test "a search of every chain finds none that's shorter than a fiendish key" {
  set_time_limit(120s)
  expect_the_shortest_key(maker.make(:fiendish, u64(each(0..12)), draft_count: 1))
}

test "hard riddle 17 passes over a draft that a shortcut makes medium" {
  set_time_limit(120s)
  made = maker.make(:hard, 17)
  expect made.puzzle.steps.size >= 10
  expect_the_shortest_key(made)
}

test "no chain at all reaches the answer with a clue left out" {
  set_time_limit(120s)
  made = maker.make(each(Grade.all), u64(each(0..5)), draft_count: 1)
  for spared in made.puzzle.clues {
    others = made.puzzle.clues.filter(clue => clue != spared)
    expect not model.has_chain_within(1000, made.drawn.rooms, others, made.puzzle.answer().quantity)
  }
}

fn spare_clues(made: Riddle) -> List<Fact> {
  model.spare_clues(made.drawn.rooms, made.puzzle.clues, made.puzzle.answer().quantity)
}

test "medium 1 and 48 and hard 23 need every clue, even if walls are extended" {
  set_time_limit(120s)
  (grade, seed) = each((Grade.medium, 1), (Grade.medium, 48), (Grade.hard, 23))
  expect spare_clues(maker.make(grade, u64(seed))) == []
}

test "any riddle needs every clue, even if walls are extended" (grade: Grade, seed: u64) {
  set_time_limit(120s)
  expect spare_clues(maker.make(grade, seed, draft_count: 1)) == []
}

fn has_shortcut(made: Riddle, max_steps: Size) -> Bool {
  unknown = made.puzzle.answer().quantity
  model.has_extended_chain_within(max_steps, made.drawn.rooms, made.puzzle.clues, unknown)
}

test "medium 1 and 30 take six steps, even if walls are extended" {
  expect not has_shortcut(maker.make(:medium, u64(each(1, 30))), 5)
}

test "hard 13 and 46 take ten steps, even if walls are extended" {
  set_time_limit(120s)
  expect not has_shortcut(maker.make(:hard, u64(each(13, 46))), 9)
}

test "any riddle up to hard keeps its grade, even if walls are extended" (seed: u64) {
  set_time_limit(120s)
  for (grade, too_few) in [(Grade.easy, 2), (Grade.medium, 5), (Grade.hard, 9)] {
    expect not has_shortcut(maker.make(grade, seed, draft_count: 1), too_few)
  }
}

// The model would take too long over fourteen steps.
test "fiendish 7 takes more than eleven steps, even if walls are extended" {
  set_time_limit(480s)
  expect not has_shortcut(maker.make(:fiendish, 7), 11)
}
