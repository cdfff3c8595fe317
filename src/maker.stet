// Makes a whole riddle from a seed: takes the most interesting draft that can be drawn and is fair.
import random
import ./distortion
import ./drafts
import ./fairness
import ./naming
import ./puzzle { Grade }
import ./riddle { Riddle }
import ./setter

const drafts_to_compare = 60

pub fn make(grade: Grade, seed: u64, draft_count: Size = drafts_to_compare) -> Riddle {
  require draft_count >= 1
  claim result.puzzle.grade == grade and result.seed == seed

  var rng = random.stream(seed, Int(grade))
  loop {
    for (real, draft) in drafts.ranked(grade, draft_count, edit rng) {
      best = setter.shorten(real, draft) else continue
      if best.grade != grade { continue }
      drawn = distortion.distort(real, best.clues, best.answer(), edit rng) else break

      // This has to come last. A draft that can't be drawn starts a new batch, so passing over an
      // unfair one any sooner would change numbers whose riddles have no fault.
      if not fairness.needs_every_clue(drawn, best) { continue }

      // If the search gives up, the riddle stands, since a number only loses its riddle for a fault
      // that was found.
      outcome = fairness.seek_shortcut(drawn, best)
      if outcome is :found { continue }
      return Riddle(seed, real, best, drawn, naming.name_rooms(drawn, edit rng), outcome)
    }
  }
}
