type RoomCount = Int where 1 <= it <= 14

fn sample(room_count: RoomCount, seed: u32) -> Plan {
  var rng = random.new(seed)
  divide(room_count, edit rng)
}

test "the rooms fill the house, and don't overlap" (room_count: RoomCount, seed: u32) {
  house = sample(room_count, seed)
  expect house.rooms.size == room_count
  for x in 1..house.xs.size {
    for y in 1..house.ys.size {
      expect house.rooms.count(room => room.contains(rect(x - 1, y - 1, x, y))) == 1
    }
  }
}

test "every room has a whole area, and sides of 3 m or more" (room_count: RoomCount, seed: u32) {
  house = sample(room_count, seed)
  for room in house.rooms {
    expect facts.measure(house, :area(room)) is not none
    expect house.place(room).x.length() >= 18 and house.place(room).y.length() >= 18
  }
}

test "walls that line up are joined" (room_count: RoomCount, seed: u32, axis: Axis) {
  house = sample(room_count, seed)
  for wall in 0..house.walls(axis).size {
    pieces = house.rooms
      .filter(room => room.side(axis).has_end(wall))
      .map(room => room.side(axis.other()))
      .sorted_by(piece => piece.from)
    var reached = pieces[0].to
    for piece in pieces {
      expect piece.from <= reached
      reached = max(reached, piece.to)
    }
  }
}
