import ./house
import ./samples { draft }

test "every clue and step agrees with the real house" {
  (real, puzzle) = draft(each(Grade.all), each(0..10))
  for fact in puzzle.clues + puzzle.steps.map(step => step.found) {
    expect facts.measure(real, fact.quantity) == fact
  }

  expect puzzle.answer().quantity is :area(room) and real.rooms.has(room)
  expect not puzzle.clues.has(puzzle.answer())
}

test "no clue can be spared, and solving afresh finds no shorter chain" {
  (real, puzzle) = draft(each(Grade.all), each(10..20))
  search = Solver(real.rooms)
  unknown = puzzle.answer().quantity
  for spared in puzzle.clues {
    expect search.solve(puzzle.clues.filter(clue => clue != spared), unknown) is none
  }

  expect search.solve(puzzle.clues, unknown) is some(steps) and steps.size >= puzzle.steps.size
}

test "the unknown is the most distant room that has the grade" {
  grade = each(Grade.all)
  var rng = random.new(each(0..20))
  real = house.divide(grade.room_count, edit rng)
  var same_rng = copy rng
  chosen = set(real, grade, edit rng)
  (search, measurements) = (Solver(real.rooms), survey(real, edit same_rng))
  for room in real.rooms {
    if pare_down(search, measurements, :area(room)) is some(rival) and rival.grade == grade {
      expect chosen is some(puzzle) and puzzle.steps.size >= rival.steps.size
    }
  }
}
