// Breaks a step's words into lines.
import unicode/wrapping

const signs: List<Text> = [":", "=", "+", "−", "×", "÷"]
const units: List<Text> = ["m", "m²"]

// This stands for a space while the lines are filled, and is as wide as one.
const no_break_space = "\u{a0}"

// Fills each line, but moves a ratio, a sum, or a number and its unit whole to the next one.
pub fn wrap(paragraph: Str, letters_per_line: Int) -> List<Text> {
  words = paragraph.words().list()
  var tied = ""
  for at, word in words {
    if at > 0 {
      tied += if belong_together(words[at - 1], word) { no_break_space } else { " " }
    }

    tied += word
  }

  wrapping
    .at_spaces(tied, F64(letters_per_line), phrase => F64(phrase.char_count()))
    .map(line => line.replace(no_break_space, " "))
}

fn belong_together(before: Str, after: Str) -> Bool {
  next = after.trim_suffix(".")
  (is_number(before) and (signs.has(next) or units.has(next)))
    or (signs.has(before) and is_number(next))
}

fn is_number(word: Str) -> Bool { word.parse_digits(10) is not none }
