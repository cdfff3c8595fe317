// Redraws a plan so that its house is square. Everything here is in pixels.
import random
import ./arrows
import ./distortion { smallest_offset, smallest_side }
import ./plan { Axis, Plan, Positions, Rect }
import ./puzzle { Puzzle }
import ./ruler

// How often the search tries each wall, before it lets them all stray one pixel further.
const tries_per_pixel = 200

// This is wide enough for a room's name, its area and the arrow for its width.
const narrowest_room = 100

// Whether the outer walls along one axis are at 0 and `length`.
spec fn runs_to(walls: [Int], length: Int) -> Bool { walls.first() == 0 and walls.last() == length }

pub spec fn has_side(floor: Plan, side: Int) -> Bool {
  runs_to(floor.xs, side) and runs_to(floor.ys, side)
}

pub spec fn longer_side(floor: Plan) -> Int { max(floor.xs.last() else 0, floor.ys.last() else 0) }

// Whether `floor` has the rooms and walls of `drawn`, in a square on its longer side.
pub spec fn is_square_of(floor: Plan, drawn: Plan) -> Bool {
  floor.rooms == drawn.rooms
    and floor.xs.size == drawn.xs.size
    and floor.ys.size == drawn.ys.size
    and has_side(floor, longer_side(drawn))
}

// Returns none if no square plan was found that fools a ruler.
pub fn redraw(drawn: Plan, puzzle: Puzzle) -> Plan? {
  claim if result is some(floor) { is_square_of(floor, drawn) }
  claim if result is some(floor) { misleads(floor, puzzle) }
  claim if misleads(stretched(drawn), puzzle) { result == stretched(drawn) }

  even = stretched(drawn)
  if fools_ruler(even, puzzle) { return even }

  // The stretch has undone enough of the distortion that the plan could be measured.
  // Rooms get narrower than usual only as a last resort.
  for may_narrow in [List<Rect>(), rooms_without_depth_arrows(even, puzzle)] {
    found = wander(even, puzzle, may_narrow) else continue
    return settled(found, even, puzzle, may_narrow)
  }

  none
}

// Whether an arrow goes inside a room doesn't depend on where the walls stand.
fn rooms_without_depth_arrows(floor: Plan, puzzle: Puzzle) -> List<Rect> {
  lengths = arrows.arrange(floor, puzzle.clues + puzzle.steps.map(step => step.found))
  depths = lengths.filter(arrow => arrow.axis is :down)
  floor.rooms.filter(room => depths.all(arrow => arrow.place != :inside(room)))
}

spec fn misleads(floor: Plan, puzzle: Puzzle) -> Bool {
  ruler.misleads(floor, puzzle.clues, puzzle.answer())
}

fn fools_ruler(floor: Plan, puzzle: Puzzle) -> Bool {
  claim result == misleads(floor, puzzle)

  ruler.is_fooled(floor, puzzle.clues, puzzle.answer())
}

// Whether each wall is less than half a pixel before its exact place, or at most half a pixel
// after.
spec fn is_in_proportion(moved: [Int], walls: [Int]) -> Bool {
  (side, length) = (moved.last() else 0, walls.last() else 0)
  moved.size == walls.size and every wall in 0..walls.size {
    -length < 2 * (moved[wall] * length - walls[wall] * side) <= length
  }
}

// Stretches the shorter side to match the longer one, and the inner walls in proportion.
fn stretched(drawn: Plan) -> Plan {
  claim is_square_of(result, drawn)
  claim is_in_proportion(result.xs, drawn.xs) and is_in_proportion(result.ys, drawn.ys)

  house = drawn.place(drawn.outline())
  side = max(house.x.to, house.y.to)
  Plan { rooms: drawn.rooms, xs: scaled(drawn.xs, side), ys: scaled(drawn.ys, side) }
}

// Each wall goes to the nearest pixel, with halves rounded up.
fn scaled(walls: [Size], side: Size) -> Positions {
  require walls.first() == 0
  claim runs_to(result, side) and is_in_proportion(result, walls)

  length = walls[walls.size - 1]
  walls.map(at => (2 * at * side + length) / (2 * length))
}

spec fn has_same_ends(a: [Int], b: [Int]) -> Bool {
  a.size == b.size and a.first() == b.first() and a.last() == b.last()
}

// Whether nothing but inner walls has moved.
spec fn keeps_outline(moved: Plan, floor: Plan) -> Bool {
  moved.rooms == floor.rooms
    and has_same_ends(moved.xs, floor.xs)
    and has_same_ends(moved.ys, floor.ys)
}

// Moves one inner wall after another at random, ever further from `even`, until a ruler is fooled.
fn wander(even: Plan, puzzle: Puzzle, may_narrow: [Rect]) -> Plan? {
  claim if result is some(found) { keeps_outline(found, even) and misleads(found, puzzle) }

  // The seed is fixed, so that a number always has the same pictures.
  var rng = random.new(0), floor = even
  for reach in 1..even.place(even.outline()).x.length() {
    for _ in 0..tries_per_pixel {
      for axis in Axis.all {
        for wall in 1..even.walls(axis).size - 1 {
          at = even.walls(axis)[wall] - reach + rng.below(2 * reach + 1)
          floor = with_wall_at(floor, axis, wall, at, may_narrow) else continue
          if fools_ruler(floor, puzzle) { return floor }
        }
      }
    }
  }

  none
}

// Brings each wall back toward its place in `even`, as far as it can go with a ruler still fooled.
fn settled(take floor: Plan, even: Plan, puzzle: Puzzle, may_narrow: [Rect]) -> Plan {
  claim keeps_outline(result, old floor)
  claim if misleads(old floor, puzzle) { misleads(result, puzzle) }

  loop {
    floor = one_wall_nearer(floor, even, puzzle, may_narrow) else return floor
  }
}

fn one_wall_nearer(floor: Plan, even: Plan, puzzle: Puzzle, may_narrow: [Rect]) -> Plan? {
  claim if result is some(moved) { keeps_outline(moved, floor) and misleads(moved, puzzle) }

  for axis in Axis.all {
    for wall in 1..even.walls(axis).size - 1 {
      home = even.walls(axis)[wall]
      offset = floor.walls(axis)[wall] - home
      for distance in 0..offset.abs() {
        at = home + distance * offset.sign()
        nearer = with_wall_at(floor, axis, wall, at, may_narrow) else continue
        if fools_ruler(nearer, puzzle) { return nearer }
      }
    }
  }

  none
}

// Returns none if two walls would seem to line up, or a room would be too small for its labels.
fn with_wall_at(floor: Plan, axis: Axis, wall: Size, at: Int, may_narrow: [Rect]) -> Plan? {
  claim if result is some(moved) { keeps_outline(moved, floor) }

  var walls: List<Size> = copy floor.walls(axis)
  if min(at - walls[wall - 1], walls[wall + 1] - at) < smallest_offset { return none }
  walls[wall] = at
  for room in floor.rooms {
    side = room.side(axis)
    least = if axis is :across and may_narrow.has(room) {
      narrowest_room
    } else {
      smallest_side(axis)
    }

    if walls[side.to] - walls[side.from] < least { return none }
  }

  if axis is :across { Plan { ..copy floor, xs: walls } } else { Plan { ..copy floor, ys: walls } }
}
