import random

// Each of these has to stay on one line, and a line may end after any of them.
const phrases: List<Text> = [
  "The", "Hall", "+", "Den-to-Office", "areas,", "(like", "Study)", "make", "deep.", "7 m",
  "120 m²", "14 m².", "2 : 3.", "51 : 34 = 3 : 2.", "21 ÷ 3 × 2 = 14 m²", "9 + 3 = 12 m",
  "234 − 93 = 141 m²",
]

// A plus only ever stands between two rooms' names, or else in a sum.
fn some_phrases(edit rng: random.Rng) -> List<Text> {
  List
    .filled_by(rng.between(1, 20), _ => phrases[rng.below(phrases.size)])
    .flat_map(phrase => if phrase == "+" { ["Snug", "+", "Porch"] } else { [phrase] })
}

type Width = Int where 1 <= it <= 60

test "each line has as many whole phrases as fit, with ordinary spaces" (seed: u64, width: Width) {
  var rng = random.new(seed)
  chosen = some_phrases(edit rng)
  var expected = List<Text>()
  for phrase in chosen {
    if edit expected.last() is some(line) and line.char_count() + 1 + phrase.char_count() <= width {
      line += " {phrase}"
    } else {
      expected.push(phrase)
    }
  }

  expect wrap(chosen.join(" "), width) == expected
}

test "a ratio's full stop counts toward its line" {
  expect wrap("their areas, 6 : 4 = 3 : 2.", 27) == ["their areas, 6 : 4 = 3 : 2."]
  expect wrap("their areas, 6 : 4 = 3 : 2.", 26) == ["their areas,", "6 : 4 = 3 : 2."]
}
