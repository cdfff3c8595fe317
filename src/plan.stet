// Floor plans. The walls along each axis are numbered from 0, and a room names the four walls
// around it. Where the walls stand is kept apart from that, so the solver can be given the rooms
// without their sizes, and the drawing can move the walls without changing the rooms.

// Widths run across the page, and depths run down it.
pub type Axis = across | down

pub fn Axis.other(self) -> Axis {
  if self is :across { :down } else { :across }
}

// The stretch between two wall numbers, or between two positions.
pub data Span { from: Size, to: Size } where from < to

pub fn Span.length(self) -> Int { @to - @from }
pub fn Span.contains(self, inner: Span) -> Bool { @from <= inner.from and inner.to <= @to }
pub fn Span.overlaps(self, other: Span) -> Bool { @from < other.to and other.from < @to }
pub fn Span.has_end(self, end: Int) -> Bool { @from == end or @to == end }

pub data Rect { x: Span, y: Span }

pub fn rect(left: Size, top: Size, right: Size, bottom: Size) -> Rect {
  Rect { x: Span { from: left, to: right }, y: Span { from: top, to: bottom } }
}

pub fn Rect.side(self, axis: Axis) -> Span {
  if axis is :across { @x } else { @y }
}

pub fn Rect.with_side(self, axis: Axis, side: Span) -> Rect {
  if axis is :across { Rect { x: side, y: @y } } else { Rect { x: @x, y: side } }
}

pub fn Rect.area(self) -> Int { @x.length() * @y.length() }
pub fn Rect.contains(self, inner: Rect) -> Bool { @x.contains(inner.x) and @y.contains(inner.y) }
pub fn Rect.overlaps(self, other: Rect) -> Bool { @x.overlaps(other.x) and @y.overlaps(other.y) }

// Where each wall along one axis stands.
pub type Positions = List<Size>
  where every j in 0..it.size {
    every i in 0..j { it[i] < it[j] }
  }

pub data Plan { rooms: List<Rect>, xs: Positions, ys: Positions }
  where every room in rooms { room.x.to < xs.size and room.y.to < ys.size }

// Numbers the walls of rooms that are given by their positions.
pub fn Plan.new(placed: [Rect]) -> Plan {
  xs = wall_positions(placed, :across)
  ys = wall_positions(placed, :down)
  rooms = placed.map(room => Rect { x: numbered(room.x, xs), y: numbered(room.y, ys) })
  Plan { rooms, xs, ys }
}

pub fn wall_positions(rooms: [Rect], axis: Axis) -> Positions {
  var ends = List<Size>()
  for room in rooms {
    ends.push_unique(room.side(axis).from)
    ends.push_unique(room.side(axis).to)
  }

  ends.sorted()
}

fn numbered(side: Span, walls: [Size]) -> Span {
  Span { from: walls.count(at => at < side.from), to: walls.count(at => at < side.to) }
}

pub fn Plan.walls(self, axis: Axis) -> [Size] {
  if axis is :across { @xs } else { @ys }
}

// The whole house, in wall numbers.
pub fn Plan.outline(self) -> Rect { rect(0, 0, @xs.size - 1, @ys.size - 1) }

// Turns wall numbers into positions.
pub fn Plan.place(self, block: Rect) -> Rect {
  rect(@xs[block.x.from], @ys[block.y.from], @xs[block.x.to], @ys[block.y.to])
}

// The positions at which a wall starts and ends.
pub fn Plan.wall_extent(self, axis: Axis, wall: Size) -> Span {
  beside = @rooms.filter(room => room.side(axis).has_end(wall)).map(room => @place(room))
  corners = wall_positions(beside, axis.other())
  Span { from: corners[0], to: corners[corners.size - 1] }
}

// Returns every rectangle that's made of whole rooms, including the rooms themselves.
pub fn blocks(rooms: [Rect]) -> List<Rect> {
  var found = List<Rect>()
  for first in rooms {
    for last in rooms {
      if first.x.from >= last.x.to or first.y.from >= last.y.to { continue }
      block = rect(first.x.from, first.y.from, last.x.to, last.y.to)
      if rooms.all(room => block.contains(room) or not block.overlaps(room)) { found.push(block) }
    }
  }

  found
}
