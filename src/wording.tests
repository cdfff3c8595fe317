import ./puzzle { Grade }
import ./samples { small_riddle, width }

test "a small riddle, in full" {
  expect transcript(small_riddle()) == """
    No. 1 · Easy · 4 steps
    What is the area of the Porch?

    Given: the width of the Den is 4 m.
    Given: the depth of Study + Porch is 5 m.
    Given: the area of the Den is 14 m².
    Given: the area of the Hall is 21 m².
    Given: the area of the Study is 35 m².

     1. The width of the Hall: 4 ÷ 2 × 3 = 6 m
        The Den and the Hall are equally deep, so their widths are in the ratio of their areas, 14 : 21 = 2 : 3.
     2. The width of Study + Porch: 4 + 6 = 10 m
        Add the width of the Den to the width of the Hall.
     3. The area of Study + Porch: 10 × 5 = 50 m²
        It is 10 m wide and 5 m deep.
     4. The area of the Porch: 50 − 35 = 15 m²
        Take the Study away from Study + Porch.

    The area of the Porch is 15 m².
    """
}

test "a length that no block has is named by its walls" {
  expect describe(small_riddle(), width(1, 2, 3).quantity)
    == "the distance between the Den's right wall and the Study's right wall"
}

fn number(word: Str) -> Int { word.to_int() else panic("not a whole number") }

test "every printed sum is right, and stays whole from left to right" {
  made = riddle.make(each(Grade.all), u64(each(0..10)), draft_count: 3)
  for step in made.puzzle.steps {
    sum = explain(made, step).sum
    words = sum.words().list()
    var total = number(words[0])
    for at in 1..words.size - 1 by 2 {
      operand = number(words[at + 1])
      match words[at] {
        "+" => total += operand
        "−" => total -= operand
        "×" => total *= operand
        "÷" => {
          expect total % operand == 0
          total /= operand
        }
        else => { expect words[at] == "=" and total == operand }
      }
    }

    expect total == step.found.value
  }
}
