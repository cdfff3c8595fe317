import ./maker
import ./puzzle { Grade }
import ./reader { Reader, blanks }
import ./samples { small_riddle, width }

test "a small riddle, in full" {
  expect transcript(small_riddle()) == """
    No. 1 · Easy · 4 steps
    What is the area of the Porch?

    Given: the width of the Den is 4 m.
    Given: the depth of Study + Porch is 5 m.
    Given: the area of the Den is 14 m².
    Given: the area of the Hall is 21 m².
    Given: the area of the Study is 35 m².

     1. The width of the Hall: 4 ÷ 2 × 3 = 6 m
        The Den and the Hall are equally deep, so their widths are in the ratio of their areas, 14 : 21 = 2 : 3.
     2. The width of Study + Porch: 4 + 6 = 10 m
        Add the width of the Den to the width of the Hall.
     3. The area of Study + Porch: 10 × 5 = 50 m²
        It is 10 m wide and 5 m deep.
     4. The area of the Porch: 50 − 35 = 15 m²
        Take the Study away from Study + Porch.

    The area of the Porch is 15 m².
    """
}

test "a length that no block has is named by its walls" {
  expect describe(small_riddle(), width(1, 2, 3).quantity)
    == "the distance between the Den's right wall and the Study's right wall"
}

test "a ratio says where a length came from, if it was found under another name" {
  made = maker.make(:easy, 21)
  [first, second, _] = made.puzzle.steps else panic("it takes three steps")
  expect first.found.value == 6 and second.rule is :scale and second.inputs.has(first.found)
  room = explain(made, first).goal.trim_prefix("The depth of ")
  expect explain(made, second).reason.contains("6 m deep (like {room})")
}

fn number(word: Str) -> Int { word.to_int() else panic("not a whole number") }

test "every printed sum is right, and stays whole from left to right" {
  made = maker.make(each(Grade.all), u64(each(0..10)), draft_count: 3)
  for step in made.puzzle.steps {
    sum = explain(made, step).sum
    words = sum.words().list()
    var total = number(words[0])
    for at in 1..words.size - 1 by 2 {
      operand = number(words[at + 1])
      match words[at] {
        "+" => total += operand
        "−" => total -= operand
        "×" => total *= operand
        "÷" => {
          expect total % operand == 0
          total /= operand
        }
        else => { expect words[at] == "=" and total == operand }
      }
    }

    expect total == step.found.value
  }
}

fn expect_to_read_back(made: Riddle) {
  paragraphs = transcript(made).replace("The ", "the ").split_text("\n\n").map(part => part.lines())
  [heading, givens, key, ending] = paragraphs else panic("a transcript has four parts")
  var reader = Reader(made), clues = List<Fact>(), steps = List<Step>()
  for line in givens {
    [words, value] = blanks("Given: _ is _.", line) else panic("not a clue: {line}")
    clues.push(reader.learn(words, value))
  }

  for at in 0..key.size by 2 {
    [goal, sum] =
      blanks("{steps.size + 1}. _: _", key[at].trim()) else panic("not a step: {key[at]}")
    steps.push(reader.step(goal, sum, key[at + 1].trim()))
  }

  expect clues == made.puzzle.clues and steps == made.puzzle.steps
  answer = steps[steps.size - 1].found
  [unknown] = blanks("What is _?", heading[1]) else panic("not a question: {heading[1]}")
  expect reader.quantity(unknown) == answer.quantity
  expect ending == ["{unknown} is {answer.value} m²."]
  expect heading[0].lower_ascii()
    == "no. {made.seed} · {made.puzzle.grade.name} · {steps.size} steps"
}

test "a reader gets the clues and the steps back from the words" (grade: Grade, seed: u64) {
  set_time_limit(120s)
  expect_to_read_back(maker.make(grade, seed, draft_count: 1))
}

test "every kind of name and reason is read back" {
  set_time_limit(120s)
  var words = ""
  for grade in Grade.all {
    for seed in 0..20 {
      made = maker.make(grade, u64(seed), draft_count: 1)
      expect_to_read_back(made)
      words += transcript(made)
    }
  }

  phrases = "-to-| + |the house|distance between|wide (like |deep (like |It is|It covers|"
    + "one rectangle|away from|Add the|Take the width|equally wide|equally deep|"
    + "ratio of their widths|ratio of their depths|ratio of their areas|run alongside"
  for phrase in phrases.split('|') { expect words.contains(phrase) }
}

// A key seldom needs some of these, such as a distance from a top wall.
test "every length and block of a plan has a name that picks it out" {
  made = maker.make(each(Grade.all), u64(each(0..5)), draft_count: 1)
  var quantities = plan.blocks(made.drawn.rooms).map(block => Quantity.area(block))
  for axis in Axis.all {
    for to in 0..made.drawn.walls(axis).size {
      for from in 0..to { quantities.push(:length(axis, Span { from, to })) }
    }
  }

  reader = Reader(made)
  for quantity in quantities { expect reader.quantity(describe(made, quantity)) == quantity }
}
