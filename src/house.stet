// Divides a house into rooms at random. The rectangles here are positions, in ticks.
import random { Rng }
import ./facts { ticks_per_metre }
import ./plan { Axis, Plan, Rect, Span, rect }

const shortest_side = 3 * ticks_per_metre

// A new wall across a room. `axis` is the side of the room that it divides.
data Cut { room: Size, axis: Axis, at: Size }

// Returns a plan whose rooms all have whole areas, and whose walls are all unbroken.
pub fn divide(room_count: Size, edit rng: Rng) -> Plan {
  require room_count >= 1

  loop {
    var rooms = first_rooms(room_count, edit rng)
    while rooms.size < room_count {
      cut = choose_cut(rooms, edit rng) else break
      (before, after) = halves(rooms[cut.room], cut)
      rooms[cut.room] = before
      rooms.push(after)
    }

    if rooms.size == room_count {
      return Plan(rooms.sorted_by(room => (room.y.from, room.x.from)))
    }
  }
}

// Cuts alone always leave a wall from one side of the house to the other, so some houses start as a
// pinwheel instead.
fn first_rooms(room_count: Size, edit rng: Rng) -> List<Rect> {
  area = room_count * rng.between(30, 46)
  width = (area * rng.between(110, 170) / 100).isqrt()
  depth = area / width
  if room_count >= 5 and rng.chance(0.4) { return pinwheel(width, depth, edit rng) }
  [rect(0, 0, width * ticks_per_metre, depth * ticks_per_metre)]
}

// Four rooms that wind around a fifth.
fn pinwheel(width: Int, depth: Int, edit rng: Rng) -> List<Rect> {
  (x1, x2, right) = thirds(width, edit rng)
  (y1, y2, bottom) = thirds(depth, edit rng)
  rooms: List<Rect> = [
    rect(0, 0, x2, y1),
    rect(x2, 0, right, y2),
    rect(x1, y2, right, bottom),
    rect(0, y1, x1, bottom),
    rect(x1, y1, x2, y2),
  ]
  if rng.chance(0.5) { return rooms }
  rooms.map(room => rect(right - room.x.to, room.y.from, right - room.x.from, room.y.to))
}

// Returns where each of three parts of a length ends.
fn thirds(metres: Int, edit rng: Rng) -> (Int, Int, Int) {
  shortest = shortest_side / ticks_per_metre
  first = rng.between(shortest, metres - 2 * shortest)
  second = rng.between(first + shortest, metres - shortest)
  (first * ticks_per_metre, second * ticks_per_metre, metres * ticks_per_metre)
}

fn choose_cut(rooms: [Rect], edit rng: Rng) -> Cut? {
  var cuts = List<Cut>(), weights = List<F64>()
  for index, room in rooms {
    for axis in Axis.all {
      for at in room.side(axis).from + shortest_side..=room.side(axis).to - shortest_side {
        cut = Cut { room: index, axis, at }
        weight = appeal(rooms, cut) else continue
        cuts.push(cut)
        weights.push(weight)
      }
    }
  }

  cuts[try rng.weighted(weights)]
}

// How often a cut should be chosen, or none if it isn't allowed.
fn appeal(rooms: [Rect], cut: Cut) -> F64? {
  room = rooms[cut.room]
  if halves(room, cut).0.area() % (ticks_per_metre * ticks_per_metre) != 0 { return none }

  // Nobody can tell from a distorted drawing whether two separate walls are exactly in line. So a
  // new wall is only in line with an old one if it continues it.
  wall = room.side(cut.axis.other())
  in_line = rooms
    .filter(other => other.side(cut.axis).has_end(cut.at))
    .map(other => other.side(cut.axis.other()))
  continues = in_line.any(other => other.to == wall.from or other.from == wall.to)
  if not in_line.is_empty() and not continues { return none }

  // Cutting the longer side keeps rooms from becoming corridors.
  shape = F64(room.side(cut.axis).length()) / F64(wall.length())
  shape * if continues { 2.0 } else if cut.at % ticks_per_metre == 0 { 1.0 } else { 0.3 }
}

fn halves(room: Rect, cut: Cut) -> (Rect, Rect) {
  side = room.side(cut.axis)
  (
    room.with_side(cut.axis, Span { from: side.from, to: cut.at }),
    room.with_side(cut.axis, Span { from: cut.at, to: side.to }),
  )
}
