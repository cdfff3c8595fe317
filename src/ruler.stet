// What a reader gets by measuring the drawing. The arithmetic is in whole numbers, since rounding
// can make a miss of exactly a tenth look like more.
import ./facts { Fact }
import ./plan { Plan }
import ./soundness { distance }

// How many pixels, or square pixels, the reader measures.
spec fn reading(drawn: Plan, fact: Fact) -> Int {
  match fact.quantity {
    :length(:across, span) => distance(drawn.xs, span)
    :length(:down, span) => distance(drawn.ys, span)
    :area(block) => distance(drawn.xs, block.x) * distance(drawn.ys, block.y)
  }
}

type Miss = too_small | too_large

// If `pixels` of the drawing stand for `metres`, both squared, then the unknown comes out at under
// 90% of the answer, or over 110%.
spec fn is_far_off(miss: Miss, drawn: Plan, answer: Fact, metres: Int, pixels: Int) -> Bool {
  match miss {
    :too_small => 100 * reading(drawn, answer) * metres < 90 * answer.value * pixels
    :too_large => 100 * reading(drawn, answer) * metres > 110 * answer.value * pixels
  }
}

// The scale may come from one area, from one length, or from a width and a depth.
spec fn every_scale_gives(miss: Miss, drawn: Plan, clues: [Fact], answer: Fact) -> Bool {
  every a in clues {
    if a.quantity is :area(_) {
      is_far_off(miss, drawn, answer, a.value, reading(drawn, a))
    } else {
      every b in clues {
        if a == b or (a.quantity is :length(:across, _) and b.quantity is :length(:down, _)) {
          is_far_off(miss, drawn, answer, a.value * b.value, reading(drawn, a) * reading(drawn, b))
        }
      }
    }
  }
}

// The scales all err the same way, so any average of them is as far off.
pub spec fn misleads(drawn: Plan, clues: [Fact], answer: Fact) -> Bool {
  not rounds_to_answer(drawn, clues, answer)
    and (every_scale_gives(:too_small, drawn, clues, answer)
      or every_scale_gives(:too_large, drawn, clues, answer))
}

// Whether measuring the unknown's sides to the nearest metre can give the answer.
fn rounds_to_answer(drawn: Plan, clues: [Fact], answer: Fact) -> Bool {
  :area(room) = answer.quantity else panic("the unknown is an area")
  placed = drawn.place(room)
  for width in 1..=answer.value {
    if answer.value % width == 0
        and can_round_to(width, placed.x.length(), drawn, clues)
        and can_round_to(answer.value / width, placed.y.length(), drawn, clues) {
      return true
    }
  }

  false
}

// Whether some given length's scale puts `pixels` within half a metre of `metres`.
fn can_round_to(metres: Int, pixels: Int, drawn: Plan, clues: [Fact]) -> Bool {
  clues.any(clue => {
    given = facts.size_on(drawn, clue.quantity)
    clue.quantity is :length(_, _) and 2 * (pixels * clue.value - metres * given).abs() <= given
  })
}

// Whether measuring the unknown misses the answer, whichever clues are used to work out the scale.
pub fn is_fooled(drawn: Plan, clues: [Fact], answer: Fact) -> Bool {
  claim result == misleads(drawn, clues, answer)

  (always_misses(:too_small, drawn, clues, answer)
      or always_misses(:too_large, drawn, clues, answer))
    and not rounds_to_answer(drawn, clues, answer)
}

fn always_misses(miss: Miss, drawn: Plan, clues: [Fact], answer: Fact) -> Bool {
  claim result == every_scale_gives(miss, drawn, clues, answer)

  clues.all(clue => match clue.quantity {
    :area(_) => misses(miss, drawn, answer, clue.value, facts.size_on(drawn, clue.quantity))
    :length(axis, _) => clues.all(other => {
      is_crosswise = other.quantity is :length(along, _) and along != axis
      if other != clue and not is_crosswise { return true }
      pixels = facts.size_on(drawn, clue.quantity) * facts.size_on(drawn, other.quantity)
      misses(miss, drawn, answer, clue.value * other.value, pixels)
    })
  })
}

fn misses(miss: Miss, drawn: Plan, answer: Fact, metres: Int, pixels: Int) -> Bool {
  claim result == is_far_off(miss, drawn, answer, metres, pixels)

  guess = facts.size_on(drawn, answer.quantity) * metres
  truth = answer.value * pixels
  error = if miss is :too_large { guess - truth } else { truth - guess }
  10 * error > truth
}
