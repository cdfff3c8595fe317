// What a reader gets by measuring the drawing. The arithmetic is in whole numbers, since rounding
// can make a miss of exactly a tenth look like more.
import ./facts { Fact }
import ./plan { Plan }
import ./soundness { distance }

// How many pixels, or square pixels, the reader measures.
spec fn reading(drawn: Plan, fact: Fact) -> Int {
  match fact.quantity {
    :length(:across, span) => distance(drawn.xs, span)
    :length(:down, span) => distance(drawn.ys, span)
    :area(block) => distance(drawn.xs, block.x) * distance(drawn.ys, block.y)
  }
}

// If `pixels` of the drawing stand for `metres`, both squared, then the unknown comes out at under
// 90% of the answer, or over 110%.
spec fn is_far_off(drawn: Plan, answer: Fact, metres: Int, pixels: Int) -> Bool {
  100 * reading(drawn, answer) * metres < 90 * answer.value * pixels
    or 100 * reading(drawn, answer) * metres > 110 * answer.value * pixels
}

// The scale may come from one area, from one length, or from a width and a depth.
pub spec fn misleads(drawn: Plan, clues: [Fact], answer: Fact) -> Bool {
  every a in clues {
    if a.quantity is :area(_) {
      is_far_off(drawn, answer, a.value, reading(drawn, a))
    } else {
      every b in clues {
        if a == b or (a.quantity is :length(:across, _) and b.quantity is :length(:down, _)) {
          is_far_off(drawn, answer, a.value * b.value, reading(drawn, a) * reading(drawn, b))
        }
      }
    }
  }
}

// Whether measuring the unknown misses the answer by more than a tenth, whichever clues are used to
// work out the scale.
pub fn is_fooled(drawn: Plan, clues: [Fact], answer: Fact) -> Bool {
  claim result == misleads(drawn, clues, answer)

  clues.all(clue => match clue.quantity {
    :area(_) => misses(drawn, answer, clue.value, facts.size_on(drawn, clue.quantity))
    :length(axis, _) => clues.all(other => {
      is_crosswise = other.quantity is :length(along, _) and along != axis
      if other != clue and not is_crosswise { return true }
      pixels = facts.size_on(drawn, clue.quantity) * facts.size_on(drawn, other.quantity)
      misses(drawn, answer, clue.value * other.value, pixels)
    })
  })
}

fn misses(drawn: Plan, answer: Fact, metres: Int, pixels: Int) -> Bool {
  claim result == is_far_off(drawn, answer, metres, pixels)

  guess = facts.size_on(drawn, answer.quantity) * metres
  truth = answer.value * pixels
  10 * (guess - truth).abs() > truth
}
