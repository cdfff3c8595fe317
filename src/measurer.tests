// Measures a riddle's drawing as a reader would. It calls nothing in ruler.stet.
import ./facts { Fact, Quantity }
import ./plan { Axis }
import ./riddle { Riddle }

// Scales the drawing by each clue, and by each width and depth together.
pub fn expect_a_ruler_to_miss(made: Riddle) {
  answer = made.puzzle.answer()
  var scales = List<List<Fact>>()
  for a in made.puzzle.clues {
    scales.push(if a.quantity is :area(_) { [a] } else { [a, a] })
    for b in made.puzzle.clues {
      if a.quantity is :length(:across, _) and b.quantity is :length(:down, _) {
        scales.push([a, b])
      }
    }
  }

  for scale in scales {
    var guess = facts.size_on(made.drawn, answer.quantity), truth: Int = answer.value
    for clue in scale {
      guess *= clue.value
      truth *= facts.size_on(made.drawn, clue.quantity)
    }

    expect 10 * (guess - truth).abs() > truth
  }
}

fn pixels(made: Riddle, quantity: Quantity) -> F64 { F64(facts.size_on(made.drawn, quantity)) }

// Measures the unknown by the scale of all the given areas together.
pub fn guess_from_areas(made: Riddle) -> F64 {
  areas = made.puzzle.clues.filter(clue => clue.quantity is :area(_))
  scale = areas.sum(clue => F64(clue.value)) / areas.sum(clue => pixels(made, clue.quantity))
  scale * pixels(made, made.puzzle.answer().quantity)
}

// Measures one side of the unknown to the nearest metre, by the scale of a given length.
pub fn rounded_side(made: Riddle, axis: Axis, given: Fact) -> F64 {
  :area(room) = made.puzzle.answer().quantity else panic("the unknown is an area")
  (
    pixels(made, facts.side_of(room, axis)) * F64(given.value) / pixels(made, given.quantity)
  ).round()
}

pub fn expect_averages_and_rounding_to_miss(made: Riddle) {
  answer = F64(made.puzzle.answer().value)
  lengths = made.puzzle.clues.filter(clue => clue.quantity is :length(_, _))
  if lengths.size < made.puzzle.clues.size {
    expect (guess_from_areas(made) - answer).abs() > answer / 10.0
  }

  for a in lengths {
    for b in lengths {
      expect rounded_side(made, :across, a) * rounded_side(made, :down, b) != answer
    }
  }
}
