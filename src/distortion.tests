import ./house

test "walls stay visibly apart, and rooms stay large enough to label" (seed: u32, axis: Axis) {
  var rng = random.new(seed)
  real = house.divide(12, edit rng)
  moved = moved_walls(real, axis, edit rng)
  expect moved.size == real.walls(axis).size
  for wall in 1..moved.size { expect moved[wall] - moved[wall - 1] >= 28 }
  for room in real.rooms {
    expect moved[room.side(axis).to] - moved[room.side(axis).from] >= smallest_side(axis)
  }
}
