// Moves the walls of a plan, so that a drawing of it can't be measured.
import random { Rng }
import ./facts { Fact, ticks_per_metre }
import ./plan { Axis, Plan, Positions, Rect, Span }
import ./ruler

const pixels_per_metre = 34.0

// Walls that don't line up are at least this many pixels apart, so that nobody thinks they do.
pub const smallest_offset = 28

// A room has space for its name, its area and two arrows.
pub fn smallest_side(axis: Axis) -> Int {
  if axis is :across { 136 } else { 100 }
}

const attempts = 2000

spec fn lines_up_alike(a: Span, b: Span, moved_a: Span, moved_b: Span) -> Bool {
  (a.from == b.from) == (moved_a.from == moved_b.from)
    and (a.from == b.to) == (moved_a.from == moved_b.to)
    and (a.to == b.to) == (moved_a.to == moved_b.to)
}

// Whether two rooms have any point in common, even a corner.
spec fn touch(a: Rect, b: Rect) -> Bool {
  a.x.from <= b.x.to and b.x.from <= a.x.to and a.y.from <= b.y.to and b.y.from <= a.y.to
}

spec fn share_wall(a: Rect, b: Rect) -> Bool {
  touch(a, b)
    and ((a.x.from < b.x.to and b.x.from < a.x.to) or (a.y.from < b.y.to and b.y.from < a.y.to))
}

spec fn sit_alike(a: Rect, b: Rect, moved_a: Rect, moved_b: Rect) -> Bool {
  lines_up_alike(a.x, b.x, moved_a.x, moved_b.x)
    and lines_up_alike(a.y, b.y, moved_a.y, moved_b.y)
    and touch(a, b) == touch(moved_a, moved_b)
    and share_wall(a, b) == share_wall(moved_a, moved_b)
}

// Whether the drawing has the same rooms, and every two of them line up and touch as they really
// do.
pub spec fn is_faithful(real: Plan, drawn: Plan) -> Bool {
  drawn.rooms == real.rooms and every a in real.rooms {
    every b in real.rooms {
      sit_alike(real.place(a), real.place(b), drawn.place(a), drawn.place(b))
    }
  }
}

// Returns the plan as it's drawn, in pixels, or none if no attempt fooled a ruler.
pub fn distort(real: Plan, clues: [Fact], answer: Fact, edit rng: Rng) -> Plan? {
  claim if result is some(drawn) { is_faithful(real, drawn) }
  claim if result is some(drawn) { ruler.misleads(drawn, clues, answer) }

  for _ in 0..attempts {
    xs = moved_walls(real, :across, edit rng)
    ys = moved_walls(real, :down, edit rng)
    drawn = Plan { rooms: real.rooms, xs, ys }
    if ruler.is_fooled(drawn, clues, answer) { return drawn }
  }

  none
}

// Stretches or shrinks each gap between walls by a factor of its own.
fn moved_walls(real: Plan, axis: Axis, edit rng: Rng) -> Positions {
  walls = real.walls(axis)
  var moved: List<Size> = [0]
  for wall in 1..walls.size {
    metres = F64(walls[wall] - walls[wall - 1]) / F64(ticks_per_metre)
    gap = (metres * pixels_per_metre * (0.55 + 0.9 * rng.float())).to_int()
      else panic("a gap is finite")
    var at = moved[wall - 1] + max(gap, smallest_offset)
    for room in real.rooms {
      side = room.side(axis)
      if side.to == wall {
        at = max(at, moved[side.from] + smallest_side(axis) + rng.below(12))
      }
    }

    moved.push(at)
  }

  moved
}
