// Chooses the riddles for a booklet, and lists them.
import ./maker
import ./puzzle { Grade }
import ./riddle { Riddle }
import ./twins
import ./wording

pub type Count = Int where 0 <= it <= 20

// How many riddles of each grade are wanted, from easy to fiendish.
pub data Counts { by_grade: List<Count> } where by_grade.size == 4 and by_grade.sum() > 0

pub fn Counts.wanted(self, grade: Grade) -> Count { @by_grade[Int(grade)] }

pub fn Counts.joined(self, separator: Str) -> Text {
  @by_grade.map(count => "{count}").join(separator)
}

pub Counts is Shown {
  fn text(self) -> Text { @joined(",") }
}

pub Counts is FromText {
  misfit = "has to be four counts such as 4,3,2,1, each 0 to 20 and not all 0"

  fn read(text: Str) -> Counts? {
    var by_grade = List<Count>()
    for digits in text.split(',') { by_grade.push(try Count.of(try digits.parse_digits(10))) }
    if by_grade.size == 4 and by_grade.sum() > 0 { Counts { by_grade } } else { none }
  }
}

// A number that was passed over, and the number of the riddle that it's a twin of.
data Twin { grade: Grade, seed: u64, original: u64 }

pub type Booklet {
  pub readonly riddles: List<Riddle>,  // Puzzle 1 comes first.
  passed_over: List<Twin>,
  next_free: u64,
}
  claim has_no_twins(@riddles)

spec fn has_no_twins(riddles: [Riddle]) -> Bool {
  every pattern: twins.Pattern { riddles.count(made => twins.pattern(made) == pattern) <= 1 }
}

pub fn choose(counts: Counts, seed: u64) -> Booklet {
  claim every grade: Grade {
    result.riddles.count(made => made.puzzle.grade == grade) == counts.wanted(grade)
  }

  claim every at in 1..result.riddles.size {
    (before, after) = (result.riddles[at - 1].puzzle, result.riddles[at].puzzle)
    Int(before.grade) <= Int(after.grade) and before.steps.size <= after.steps.size
  }

  var taken = List<Riddle>(), passed_over = List<Twin>(), most_tried: u64 = 0
  for done, grade in Grade.all {
    invariant has_no_twins(taken)
    invariant every other: Grade {
      count_of(other, taken) == if Int(other) < done { counts.wanted(other) } else { 0 }
    }

    spec earlier = taken
    var tried: u64 = 0
    while count_of(grade, taken) < counts.wanted(grade) {
      invariant has_no_twins(taken)
      invariant count_of(grade, taken) <= counts.wanted(grade)
      invariant every other: Grade {
        other == grade or count_of(other, taken) == count_of(other, earlier)
      }

      made = maker.make(grade, seed +% tried)
      tried += 1
      if find_twin(taken, made) is some(at) {
        passed_over.push(Twin { grade, seed: made.seed, original: taken[at].seed })
      } else {
        taken.push(made)
      }
    }

    most_tried = max(most_tried, tried)
  }

  // A grade goes by the steps, so this keeps the grades in order. Ties stay in the order taken.
  taken.sort_by(made => made.puzzle.steps.size)
  Booklet { riddles: taken, passed_over, next_free: seed +% most_tried }
}

fn count_of(grade: Grade, riddles: [Riddle]) -> Size {
  riddles.count(made => made.puzzle.grade == grade)
}

fn find_twin(taken: [Riddle], made: Riddle) -> Size? {
  pattern = twins.pattern(made)
  taken.find_where(other => twins.pattern(other) == pattern)
}

// What's printed for the editor: the answers, the twins and where the next booklet can start.
pub fn Booklet.listing(self) -> Text {
  var text = ""
  for index, made in @riddles {
    text += "{wording.puzzle_name(index)}: {wording.caption(made)} · {wording.short_answer(made)}\n"
  }

  for twin in @passed_over {
    text += "Passed over: {twin.grade.title} No. {twin.seed}, a twin of No. {twin.original}\n"
  }

  "{text}Next free number: {@next_free}"
}
