// Redraws a plan so that its house is square. Everything here is in pixels.
import random
import ./arrows
import ./distortion { smallest_offset, smallest_side }
import ./plan { Axis, Plan, Positions, Rect }
import ./puzzle { Puzzle }
import ./ruler

// How often the search tries each wall, before it lets them all stray one pixel further.
const tries_per_pixel = 200

// This is wide enough for a room's name, its area and the arrow for its width.
const narrowest_room = 100

// Returns none if no square plan was found that fools a ruler.
pub fn redraw(drawn: Plan, made: Puzzle) -> Plan? {
  even = stretched(drawn)
  if fools_ruler(even, made) { return even }

  // The stretch has undone enough of the distortion that the plan could be measured.
  // Rooms get narrower than usual only as a last resort.
  for may_narrow in [List<Rect>(), rooms_without_depth_arrows(even, made)] {
    found = wander(even, made, may_narrow) else continue
    return settled(found, even, made, may_narrow)
  }

  none
}

// Whether an arrow goes inside a room doesn't depend on where the walls stand.
fn rooms_without_depth_arrows(floor: Plan, made: Puzzle) -> List<Rect> {
  lengths = arrows.arrange(floor, made.clues + made.steps.map(step => step.found))
  depths = lengths.filter(arrow => arrow.axis is :down)
  floor.rooms.filter(room => depths.all(arrow => arrow.place != :inside(room)))
}

fn fools_ruler(floor: Plan, made: Puzzle) -> Bool {
  ruler.is_fooled(floor, made.clues, made.answer())
}

// Stretches the shorter side to match the longer one, and the inner walls in proportion.
fn stretched(drawn: Plan) -> Plan {
  house = drawn.place(drawn.outline())
  side = max(house.x.to, house.y.to)
  Plan { rooms: drawn.rooms, xs: scaled(drawn.xs, side), ys: scaled(drawn.ys, side) }
}

// Each wall goes to the nearest pixel, with halves rounded up.
fn scaled(walls: [Size], side: Size) -> Positions {
  require walls.first() == 0

  length = walls[walls.size - 1]
  walls.map(at => (2 * at * side + length) / (2 * length))
}

// Moves one inner wall after another at random, ever further from `even`, until a ruler is fooled.
fn wander(even: Plan, made: Puzzle, may_narrow: [Rect]) -> Plan? {
  // The seed is fixed, so that a number always has the same pictures.
  var rng = random.new(0), floor = even
  for reach in 1..even.place(even.outline()).x.length() {
    for _ in 0..tries_per_pixel {
      for axis in Axis.all {
        for wall in 1..even.walls(axis).size - 1 {
          at = even.walls(axis)[wall] - reach + rng.below(2 * reach + 1)
          floor = with_wall_at(floor, axis, wall, at, may_narrow) else continue
          if fools_ruler(floor, made) { return floor }
        }
      }
    }
  }

  none
}

// Brings each wall back toward its place in `even`, as far as it can go with a ruler still fooled.
fn settled(take floor: Plan, even: Plan, made: Puzzle, may_narrow: [Rect]) -> Plan {
  loop {
    floor = one_wall_nearer(floor, even, made, may_narrow) else return floor
  }
}

fn one_wall_nearer(floor: Plan, even: Plan, made: Puzzle, may_narrow: [Rect]) -> Plan? {
  for axis in Axis.all {
    for wall in 1..even.walls(axis).size - 1 {
      home = even.walls(axis)[wall]
      offset = floor.walls(axis)[wall] - home
      for distance in 0..offset.abs() {
        at = home + distance * offset.sign()
        nearer = with_wall_at(floor, axis, wall, at, may_narrow) else continue
        if fools_ruler(nearer, made) { return nearer }
      }
    }
  }

  none
}

// Returns none if two walls would seem to line up, or a room would be too small for its labels.
fn with_wall_at(floor: Plan, axis: Axis, wall: Size, at: Int, may_narrow: [Rect]) -> Plan? {
  var walls: List<Size> = copy floor.walls(axis)
  if min(at - walls[wall - 1], walls[wall + 1] - at) < smallest_offset { return none }
  walls[wall] = at
  for room in floor.rooms {
    side = room.side(axis)
    least = if axis is :across and may_narrow.has(room) {
      narrowest_room
    } else {
      smallest_side(axis)
    }

    if walls[side.to] - walls[side.from] < least { return none }
  }

  if axis is :across { Plan { ..copy floor, xs: walls } } else { Plan { ..copy floor, ys: walls } }
}
