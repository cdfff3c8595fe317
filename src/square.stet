// Redraws a plan so that its house is square. Everything here is in pixels.
import ./plan { Plan, Positions }

// Stretches the shorter side to match the longer one, and the inner walls in proportion.
fn stretched(drawn: Plan) -> Plan {
  house = drawn.place(drawn.outline())
  side = max(house.x.to, house.y.to)
  Plan { rooms: drawn.rooms, xs: scaled(drawn.xs, side), ys: scaled(drawn.ys, side) }
}

// Each wall goes to the nearest pixel, with halves rounded up.
fn scaled(walls: [Size], side: Size) -> Positions {
  require walls.first() == 0

  length = walls[walls.size - 1]
  walls.map(at => (2 * at * side + length) / (2 * length))
}
