import ./maker
import ./plan { Span }
import ./puzzle { Grade }

test "easy 1 and 3, easy 2 and 7, and medium 22 and 25 are twins" {
  (grade, first, second) = each((Grade.easy, 1, 3), (Grade.easy, 2, 7), (Grade.medium, 22, 25))
  expect pattern(maker.make(grade, u64(first))) == pattern(maker.make(grade, u64(second)))
}

// A slow model, which turns a tracing of one riddle and lays it over the other.
data Tracing { rooms: List<Quantity>, clues: List<Quantity>, unknown: Quantity }

fn tracing_of(made: Riddle) -> Tracing {
  Tracing {
    rooms: made.drawn.rooms.map(room => Quantity.area(room)),
    clues: made.puzzle.clues.map(clue => clue.quantity),
    unknown: made.puzzle.answer().quantity,
  }
}

fn reflected(span: Span, right: Size) -> Span {
  Span { from: right - span.to, to: right - span.from }
}

fn mirror(quantity: Quantity, right: Size) -> Quantity {
  match quantity {
    :area(block) => :area(Rect { x: reflected(block.x, right), y: block.y })
    :length(:across, span) => :length(:across, reflected(span, right))
    :length(:down, _) => quantity
  }
}

// The right wall becomes the top one.
fn quarter_turn(quantity: Quantity, right: Size) -> Quantity {
  match quantity {
    :area(block) => :area(Rect { x: block.y, y: reflected(block.x, right) })
    :length(:across, span) => :length(:down, reflected(span, right))
    :length(:down, span) => :length(:across, span)
  }
}

fn Tracing.after(self, move: fn(Quantity, Size) -> Quantity) -> Tracing {
  right = @rooms.filter_map(room => if room is :area(block) { block.x.to } else { none }).max()
    else panic("no rooms")
  Tracing {
    rooms: @rooms.map(room => move(room, right)),
    clues: @clues.map(clue => move(clue, right)),
    unknown: move(@unknown, right),
  }
}

// Which of the eight positions lays the tracing over the other, if any does.
fn position_that_fits(take tracing: Tracing, other: Tracing) -> Int? {
  for position in 0..8 {
    if tracing.unknown == other.unknown
        and Set.of(tracing.rooms) == Set.of(other.rooms)
        and Set.of(tracing.clues) == Set.of(other.clues) {
      return position
    }

    tracing = if position == 3 { tracing.after(mirror) } else { tracing.after(quarter_turn) }
  }

  none
}

test "patterns are equal exactly when one riddle can be turned or mirrored into the other" {
  set_time_limit(120s)
  riddles = List.filled_by(150, seed => maker.make(:easy, u64(seed), draft_count: 10))
  (patterns, tracings) = (riddles.map(made => pattern(made)), riddles.map(made => tracing_of(made)))
  var positions = Set<Int>()
  for second in 0..riddles.size {
    for first in 0..second {
      position = position_that_fits(tracings[first], tracings[second])
      expect (patterns[first] == patterns[second]) == (position is not none)
      if position is some(found) { positions.add(found) }
    }
  }

  expect positions.size == 8
}
