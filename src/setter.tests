import ./house
import ./samples { draft }

test "every clue and step agrees with the real house" {
  (real, made) = draft(each(Grade.all), each(0..10))
  for fact in made.clues + made.steps.map(step => step.found) {
    expect facts.measure(real, fact.quantity) == fact
  }

  expect made.answer().quantity is :area(room) and real.rooms.has(room)
  expect not made.clues.has(made.answer())
}

test "no clue can be spared, and solving afresh finds no shorter chain" {
  (real, made) = draft(each(Grade.all), each(10..20))
  search = Solver(real.rooms)
  unknown = made.answer().quantity
  for spared in made.clues {
    expect search.solve(made.clues.filter(clue => clue != spared), unknown) is none
  }

  expect search.solve(made.clues, unknown) is some(steps) and steps.size >= made.steps.size
}

test "the unknown is the most distant room that has the grade" {
  grade = each(Grade.all)
  var rng = random.new(each(0..20))
  real = house.divide(grade.room_count, edit rng)
  var same_rng = copy rng
  chosen = set(real, grade, edit rng)
  (search, measurements) = (Solver(real.rooms), survey(real, edit same_rng))
  for room in real.rooms {
    if pare_down(search, measurements, :area(room)) is some(rival) and rival.grade == grade {
      expect chosen is some(made) and made.steps.size >= rival.steps.size
    }
  }
}
